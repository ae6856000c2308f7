import system { FakeLog, FakeStdout }

const readme: [u8] = embed "../README.md"
const program: [u8] = embed "main.stet"

test "README.md shows this program, and what it prints" {
  var stdout = FakeStdout.new()
  code = with Console = edit stdout, Log = FakeLog.new() { main() }
  expect code == 0

  // A user imports the package by the name that they added it under.
  shown = program.utf8_lossy().replace("import syntax", "import me/syntax")
  expect readme.contains("```stet\n{shown}```\n```text\n{stdout.out.utf8_lossy()}```\n")
}
