import system { FakeLog, FakeStdout }

const readme: [u8] = embed "../README.md"
const source: [u8] = embed "tour.stet"

// Ignores the layout, since README.md doesn't indent the pieces that go inside `main`.
fn squeezed(code: Str) -> Text { code.words().list().join(" ") }

test "README.md's first three examples make this program, and print what it shows" {
  var stdout = FakeStdout.new()
  code = with Console = edit stdout, Log = FakeLog.new() { main() }
  expect code == 0
  expect stdout.out.utf8_lossy() == """
    edges [0, 2, 3, 1] cost 33
    including 3 for rule 1 at step 1
    positions [2, 3] legs [15, 8, 10] cost 33
    edges [0, 2, 3, 1] cost 33

    """

  shown = readme.utf8_lossy()
  expect stdout.out.utf8_lossy().lines().all(line => shown.contains("    {line}\n"))

  examples = shown.split_text("```stet\n").map(rest => rest.cut_text("```").0)
  opening = examples[1].trim_prefix("import local/").trim_suffix("}\n")
  expect source.utf8_lossy().cut_text("import ").1 is some(program)
    and squeezed(program) == squeezed("{opening} {examples[2]} {examples[3]} }")
}
