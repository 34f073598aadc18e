import system { FakeLog, FakeStdout }

const expected: [u8] = embed "expected.txt"

test "the third reading gets its own id, and not the late one or the forged one" {
  var stdout = FakeStdout.new()
  code = with Console = edit stdout, Log = FakeLog.new() { main() }
  expect code == 0
  expect stdout.out.utf8_lossy() == expected.utf8_lossy()
}
