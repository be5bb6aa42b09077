// A slow model of routes and rounds, which the files beside it compare the package with. It has its
// own copy of the input, and calls nothing of the package's.

pub data Link { from: Int, to: Int, cost: Int }
pub data Sequence { links: List<Int>, penalty: Int? }  // With no penalty, it's a ban.

pub data World {
  node_count: Int,
  links: List<Link> = [],
  rules: List<Sequence> = [],
  zones: List<List<Int>> = [],
}

pub fn World.exits(self, node: Int) -> List<Int> {
  List.filled_by(@links.size, link => link).filter(link => @links[link].from == node)
}

// All of a route's past that any rule could ask about, whether or not one does. For each zone,
// `stays` says in turn whether each stretch of the route was inside it.
pub data Past { node: Int, latest_links: List<Int>, stays: List<List<Bool>> }

pub fn World.past_at(self, start: Int) -> Past {
  Past { node: start, latest_links: [], stays: @zones.map(zone => [zone.has(start)]) }
}

// Returns the new past and what the step costs, or none if it's illegal.
pub fn World.step(self, past: Past, link: Int) -> (Past, i128)? {
  taken = past.latest_links + [link]
  var cost = i128(@links[link].cost), longest_rule = 1
  for rule in @rules {
    longest_rule = max(longest_rule, rule.links.size)
    if taken.ends_with(rule.links) { cost += try rule.penalty }
  }

  node = @links[link].to
  var stays = past.stays
  for at, zone in @zones {
    stays[at].push(zone.has(node))
    stays[at].dedup()
    if stays[at].ends_with([false, true, false]) { return none }
  }

  (Past { node, latest_links: taken.last_items(longest_rule - 1), stays }, cost)
}

// Returns the past that the links lead to and what they cost, or none if a step is illegal.
pub fn World.drive(self, from: Past, links: [Int]) -> (Past, i128)? {
  var past = from, total = i128(0)
  for link in links {
    (next, cost) = try @step(past, link)
    past = next
    total += cost
  }

  (past, total)
}

pub fn World.cost_along(self, start: Int, links: [Int]) -> i128? {
  @drive(@past_at(start), links).map(driven => driven.1)
}

// Each penalty is a step and a rule.
pub type Verdict =
  | priced(cost: i128, penalties: List<(Int, Int)>)
  | overflow
  | gap
  | through_zone
  | banned

pub fn World.verdict(self, start: Int, links: [Int]) -> Verdict {
  nodes = [start] + links.map(link => @links[link].to)
  for step, link in links {
    if @links[link].from != nodes[step] { return :gap }
  }

  if (World { ..self, rules: [] }).cost_along(start, links) is none { return :through_zone }
  cost = @cost_along(start, links) else return :banned
  if cost > Int.max_value() { return :overflow }

  var penalties = List<(Int, Int)>()
  for step in 0..links.size {
    for id, rule in @rules {
      if links[step..].starts_with(rule.links) { penalties.push((step, id)) }
    }
  }

  :priced(cost, penalties)
}

pub type Score = (i128, Int)  // A route's cost, and its number of links.

// Returns the least score for each past that one leg can lead to, from any of these.
pub fn World.best_after(self, starts: [(Past, Score)]) -> Map<Past, Score> {
  var by_past = Map<Past, Score>(), waiting = Deque<(Past, Score)>()
  for start in starts { waiting.push_back(start) }
  while waiting.pop_front() is some((past, score)) {
    if by_past.get(past) is some(best) and best <= score { continue }
    by_past[past] = score
    for link in @exits(past.node) {
      (next, cost) = @step(past, link) else continue
      waiting.push_back((next, (score.0 + cost, score.1 + 1)))
    }
  }

  by_past
}

// Returns the least score for each node that a legal route reaches.
pub fn World.best_from(self, start: Int) -> Map<Int, Score> {
  var by_node = Map<Int, Score>()
  for past, score in @best_after([(@past_at(start), (0, 0))]) {
    if score < by_node.get_or_insert(past.node, score) { by_node[past.node] = score }
  }

  by_node
}

// A new leg keeps the latest links, and starts afresh in the zones.
pub fn World.after_stop(self, past: Past) -> Past {
  Past { ..@past_at(past.node), latest_links: past.latest_links }
}

pub type Outcome = best(Score) | stuck(leg: Int)

// Drives each leg in every legal way, from every way that the one before could have ended.
pub fn World.best_round(self, start: Int, stops: [Int], finish: Int) -> Outcome {
  var ends: List<(Past, Score)> = [(@past_at(start), (0, 0))]
  for leg, target in stops + [finish] {
    reached = @best_after(ends).filter((past, _) => past.node == target)
    if reached.is_empty() { return :stuck(leg) }
    ends = reached.map((past, score) => (@after_stop(past), score))
  }

  :best(ends.map(end => end.1).min() else panic("the last leg was driven"))
}

// Returns none if a step is illegal.
pub fn World.leg_costs(self, start: Int, links: [Int], positions: [Int]) -> List<i128>? {
  var past = @past_at(start), costs = List<i128>(), driven = 0
  for end in positions + [links.size] {
    (next, cost) = try @drive(past, links[driven..end])
    costs.push(cost)
    past = @after_stop(next)
    driven = end
  }

  costs
}

// Returns every way to serve the stops along these nodes, by the first stop, then the second...
pub fn placements(nodes: [Int], stops: [Int]) -> List<List<Int>> {
  var ways: List<List<Int>> = [[]]
  for stop in stops {
    passes = List.filled_by(nodes.size, at => Int(at)).filter(at => nodes[at] == stop)
    ways =
      ways.flat_map(way => passes.filter(at => at >= (way.last() else 0)).map(at => way + [at]))
  }

  ways
}
