import system { FakeLog, FakeStdout }
import ../core/helpers { edge_ids, network_of, node_ids }

const readme: [u8] = embed "../README.md"
const source: [u8] = embed "recovery.stet"

// A road leads through nodes 0, 1, 2 and 3, and node 4 is a longer way from 2 to 3.
fn open_fork() -> Network {
  network_of(5, [(0, 1, 10), (1, 2, 10), (2, 3, 10), (2, 4, 5), (4, 3, 10)])
}

// The turn from node 1 through node 2 to node 3 is banned.
fn fork() -> Network {
  var network = open_fork()
  network.ban(edge_ids([1, 2]))
  network
}

fn advice_for(network: Network, driven: [Int]) -> Text {
  advice(Router.new(network), NodeId(0), edge_ids(driven), NodeId(3))
}

test "README.md shows this program, and what it prints" {
  var stdout = FakeStdout.new()
  code = with Console = edit stdout, Log = FakeLog.new() { main() }
  expect code == 0
  expect stdout.out.utf8_lossy() == """
    strayed into a zone, so go on by [3, 4]
    broke a rule, so go on by [3, 4]
    the finish can't be reached

    """

  shown = readme.utf8_lossy()
  expect stdout.out.utf8_lossy().lines().all(line => shown.contains("    {line}\n"))
  expect source.utf8_lossy().cut_text("import ").1 is some(program)
    and shown.contains("import local/{program}```")
}

test "a driver who has broken no rule is just rerouted" {
  expect advice_for(fork(), [0, 1]) == "go on by [3, 4]"
}

test "a driver who has strayed into a zone has no route, and is led out by a legal turn" {
  var network = fork()
  network.add_zone(node_ids([1, 2]))
  expect Router.new(network).reroute(NodeId(0), edge_ids([0, 1]), NodeId(3)) is none
  expect advice_for(network, [0, 1]) == "strayed into a zone, so go on by [3, 4]"
  expect advice_for(network, [0, 1, 3]) == "broke a rule, so go on by [4]"
}

test "a banned turn is still a violation, and the driver isn't sent into another" {
  var network = fork()
  network.ban(edge_ids([0, 1]))
  expect Router.new(network).reroute(NodeId(0), edge_ids([0, 1]), NodeId(3)) fails Violation(
    :banned(_, 0)
  )
  expect advice_for(network, [0, 1]) == "broke a rule, so go on by [3, 4]"
}

test "a ban isn't completed, even if it began with the edge that entered the zone" {
  var network = fork()
  network.add_zone(node_ids([2]))
  expect advice_for(network, [0, 1]) == "strayed into a zone, so go on by [3, 4]"
}

test "a ban that holds the broken one isn't completed, even if there's no other way" {
  var network = fork()
  network.ban(edge_ids([0, 1]))
  network.ban(edge_ids([0, 1, 3, 4]))
  expect advice_for(network, [0, 1]) == "the finish can't be reached"
}

test "a penalty that the driver has begun is lost after a broken rule" {
  var network = open_fork()
  network.ban(edge_ids([0, 1]))
  network.penalize(edge_ids([1, 2]), 100)
  expect advice_for(network, [0, 1]) == "broke a rule, so go on by [2]"
  way = way_on(Router.new(network), NodeId(2), edge_ids([0, 1]), NodeId(3))
  expect way?.cost == 10 and way?.penalties == []
}

test "other zones stay closed to a driver who has strayed into one" {
  var network = fork()
  network.add_zone(node_ids([1, 2]))
  network.add_zone(node_ids([4]))
  expect advice_for(network, [0, 1]) == "the finish can't be reached"
  expect advice(Router.new(network), NodeId(0), edge_ids([0, 1]), NodeId(4))
    == "strayed into a zone, so go on by [3]"
}

test "edges that don't join are still reported" {
  expect advice_for(fork(), [0, 2]) fails Violation(:gap(1))
}
