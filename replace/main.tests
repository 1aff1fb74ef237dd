import system { FakeLog, FakeStdout }

const readme: [u8] = embed "../README.md"
const source: [u8] = embed "main.stet"

test "a write outlives both of the replicas that confirmed it" {
  var stdout = FakeStdout.new()
  code = with Console = edit stdout, Log = FakeLog.new() { main() }
  expect code == 0 and stdout.out.utf8_lossy() == "blue, from b, d\n"
}

test "README.md shows this program" {
  expect source.cut_bytes("import quorum").1 is some(program) and readme.contains(program)
}
