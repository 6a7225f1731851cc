import system { FakeLog, FakeStdout }

const readme: Str = embed "../README.md"
const program: Str = embed "whole_table.stet"

test "the README shows this program, with all that it prints" {
  var stdout = FakeStdout.new()
  code = with Console = edit stdout, Log = FakeLog.new() { main() }
  expect code == 0
  expect readme.contains("```text\n{stdout.out.utf8_lossy()}```")

  after_import = program.cut_text("import missing").1 else panic("it imports the package")
  expect readme.contains("```stet\nimport data/missing{after_import}```")
}
