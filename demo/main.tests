import system { FakeLog, FakeStdout }

const expected: [u8] = embed "expected.txt"

test "the third reading gets its own id, and not the late one or the forged one" {
  var stdout = FakeStdout.new()
  code = with Console = edit stdout, Log = FakeLog.new() { main() }
  expect code == 0
  expect stdout.out.utf8_lossy() == expected.utf8_lossy()
}

test "the vessel gets back in step after a message stalls" {
  var vessel = Vessel { session: Session(first_probe: 1) }, stdout = FakeStdout.new()
  var input = Input("!MSG: 1,60000:")
  expect vessel.session.poll(edit input, vessel.now) is :message_start(_)
  with Console = edit stdout {
    while vessel.now <= departure + 125s {
      vessel.listen()
      vessel.now += 100ms
    }
  }

  expect vessel.session.is_ready() and stdout.out.contains("120.0s  a message was damaged")
}

test "the vessel restarts a modem that takes its probes for the rest of a send" {
  var vessel = Vessel { session: Session(first_probe: 1) }, stdout = FakeStdout.new()
  vessel.modem.write("AT+SEND=65535:", vessel.now)
  with Console = edit stdout {
    while vessel.now <= departure + 125s {
      vessel.listen()
      vessel.now += 100ms
    }
  }

  expect vessel.session.is_ready() and stdout.out.contains("120.0s  the modem has stalled")
}
