import random
import system { FakeLog, FakeStdout }

const expected: [u8] = embed "expected.txt"

test "the third reading gets its own id, and not the late one or the forged one" {
  var stdout = FakeStdout.new()
  code = with Console = edit stdout, Log = FakeLog.new() { main() }
  expect code == 0
  expect stdout.out.utf8_lossy() == expected.utf8_lossy()
}

test "the vessel gets back in step after a message stalls" {
  var vessel = Vessel { session: Session(first_probe: 1) }, stdout = FakeStdout.new()
  var input = Input("!MSG: 1,60000:")
  expect vessel.session.poll(edit input, vessel.now) is :message_start(_)
  with Console = edit stdout {
    while vessel.now <= departure + 125s {
      vessel.listen()
      vessel.now += 100ms
    }
  }

  expect vessel.session.is_ready() and stdout.out.contains("120.0s  a message was damaged")
}

test "the vessel restarts a modem that takes its probes for the rest of a send" {
  var vessel = Vessel { session: Session(first_probe: 1) }, stdout = FakeStdout.new()
  vessel.modem.write("AT+SEND=65535:", vessel.now)
  with Console = edit stdout {
    while vessel.now <= departure + 125s {
      vessel.listen()
      vessel.now += 100ms
    }
  }

  expect vessel.session.is_ready() and stdout.out.contains("120.0s  the modem has stalled")
}

// Returns what the vessel logged.
fn Vessel.listen_for(edit self, duration: Duration) -> Text {
  var stdout = FakeStdout.new()
  end = @now + duration
  with Console = edit stdout {
    while @now < end {
      @listen()
      @now += 100ms
    }
  }

  stdout.out.utf8_lossy()
}

fn ready_vessel(read_size: Size) -> Vessel {
  var vessel = Vessel { session: Session(first_probe: 5), read_size }
  _ = vessel.listen_for(2s)
  expect vessel.session.is_ready()
  vessel
}

// It has made one read of this message.
fn receiving(message: Str) -> Vessel {
  var vessel = ready_vessel(read_size: 256)
  vessel.modem.deliver(copy message.bytes)
  expect vessel.listen_for(100ms) == ""
  vessel
}

test "a message that's all waiting after a pause arrives whole" {
  message = "0123456789".repeat(100)
  var vessel = receiving(message)
  vessel.now += 121s
  log = vessel.listen_for(1s)
  expect log.contains("message: {message}\n") and not log.contains("restarted")
}

test "a message that a reboot cut short gets the modem restarted after a pause" {
  var vessel = receiving("0123456789".repeat(100))
  vessel.modem.power_cycle()
  vessel.now += 121s
  log = vessel.listen_for(1s)
  expect log.contains("restarted") and log.contains("a message was damaged")
  expect vessel.session.is_ready()
}

test "a probe's answer that's waiting behind notices after a pause saves the modem a restart" {
  var vessel = Vessel { session: Session(first_probe: 5), read_size: 256 }
  _ = vessel.listen_for(100ms)
  for _ in 0..100 { vessel.modem.change_signal(3) }
  vessel.now += 121s
  expect not vessel.listen_for(1s).contains("restarted") and vessel.session.is_ready()
}

test "a silent modem isn't restarted until a message that's arriving has ended" {
  var vessel = Vessel { session: Session(first_probe: 5), read_size: 256 }
  vessel.modem.write("AT+SEND=65535:", vessel.now)
  _ = vessel.listen_for(100ms)

  // The simulator only sends whole messages, so the start of one is cut from a payload.
  waiting = "{"!SIG: 3\r\n".repeat(50)}!MSG: 1,12:abc"
  vessel.modem.deliver(copy waiting.bytes)
  _ = vessel.modem.read(vessel.now, "!MSG: 0,{waiting.size}:".size)
  vessel.now += 121s
  expect not vessel.listen_for(5s).contains("restarted")

  vessel.modem.change_signal(4)
  log = vessel.listen_for(3s)
  expect log.contains(`message: abc\r\n!SIG: 4`) and log.contains("restarted")
  expect vessel.session.is_ready()
}

// A command that's due at once makes the session probe.
fn Vessel.time_out(edit self) {
  if @session.is_ready() {
    @modem.write(@session.submit(:check_signal, @now).bytes(), @now)
  }
}

test "however the vessel pauses, it loses no mail, and only restarts a modem that's stuck" (
  seed: u32,
) {
  var rng = random.new(seed), vessel = ready_vessel(read_size: 256)
  var mail = List<Text>(), log = "", was_stuck = false
  vessel.read_size = [1, 16, 256][rng.below(3)]
  for _ in 0..20 {
    match rng.below(30) {
      0..=4 => {
        message = "x".repeat(rng.below(1000))
        vessel.modem.deliver(copy message.bytes)
        mail.push(message)
      }
      5..=7 => for _ in 0..rng.below(60) { vessel.modem.change_signal(3) }
      8..=12 => vessel.time_out()
      13 => {
        vessel.modem.write("AT+SEND=65535:", vessel.now)
        was_stuck = true
      }
      14..=19 => vessel.now += 1s * rng.below(300)
      else => log += vessel.listen_for(100ms * (1 + rng.below(4)))
    }
  }

  // A stuck modem only shows once it's given a command.
  vessel.read_size = 1 << 20
  log += vessel.listen_for(1s)
  vessel.time_out()
  log += vessel.listen_for(130s)
  expect log.lines().filter_map(line => line.cut_text("message: ").1) == mail.map(text => text[..])
  expect log.contains("restarted") == was_stuck and vessel.session.is_ready()
}
