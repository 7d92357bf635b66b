import system { FakeLog, FakeStdout }

const readme: Str = embed "../README.md"
const source: Str = embed "releasing.stet"

test "README.md shows this example" {
  (_, some(example)) = source.cut_text("import stability") else panic("it imports the package")
  expect readme.contains("```stet\nimport sync/stability{example}```")
}

test "Ann forgets the marker only once she has Bob's report" {
  var stdout = FakeStdout.new()
  code = with Console = edit stdout, Log = FakeLog.new() { main() }
  expect code == 0 and stdout.out.utf8_lossy() == "waiting for bob\nforget milk\n"
}
