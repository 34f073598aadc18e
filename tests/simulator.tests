// The simulated modem by itself.
import sim
import tasks
import satmodem/simulator { Modem }
import ./helpers { at }

fn said(edit modem: Modem, elapsed: Duration) -> Text { modem.read(at(elapsed), 1000).utf8_lossy() }

test "an outgoing payload can spell a command, and arrive a byte at a time" {
  var modem = Modem.new()
  for byte in "AT+SEND=9:\rAT+SIG?\r\r".bytes { modem.write([byte], at(0s)) }
  expect modem.sent is [payload] and payload == "\rAT+SIG?\r".bytes
  expect said(edit modem, 1s) == "+SENT: 0\r\nOK\r\n"
}

test "a slow reply holds up a probe's answer, but not a notice" {
  var modem = Modem.new()
  modem.latency = 30s
  modem.write("AT+SIG?\r", at(0s))
  modem.latency = 0s
  modem.write("AT+SYNC=4\r", at(1s))
  modem.change_signal(2)
  expect said(edit modem, 29s) == "!SIG: 2\r\n"
  expect said(edit modem, 31s) == "+SIG: 5\r\nOK\r\n+SYNC: 4\r\n"
}

test "mail rings, and is delivered when it's fetched" {
  var modem = Modem.new()
  modem.post_mail(copy "hi".bytes)
  modem.write("AT+MAIL\r", at(0s))
  expect said(edit modem, 1s) == "!RING: 1\r\n!MSG: 0,2:hi\r\n+MAIL: 0\r\nOK\r\n"
}

fn with_mail(count: Int) -> Modem {
  var modem = Modem.new()
  for _ in 0..count { modem.post_mail([]) }
  modem
}

test "the mailbox holds 65,535 messages, and posting another panics" {
  var modem = with_mail(65_535)
  expect modem.read(at(0s), Size.largest()).ends_with("!RING: 65535\r\n")
  sim.allow_panics(1)
  expect tasks.isolated(() => with_mail(65_536).signal) fails tasks.StopReport { .. }
}

test "the simulator refuses what it doesn't know, and sends nothing without a link" {
  var modem = Modem.new()
  modem.write("AT+WHAT\rAT+RADIO=0\rAT+SEND=1:x\r", at(0s))
  expect said(edit modem, 1s) == "!LINK: DOWN\r\nERROR: 1\r\nOK\r\nERROR: 2\r\n"
  expect modem.sent.is_empty()
}

test "a power cycle loses the replies that were owed" {
  var modem = Modem.new()
  modem.write("AT+POS?\r", at(0s))
  modem.power_cycle()
  expect said(edit modem, 1s) == "!BOOT\r\n"
}

test "a power cycle loses half a command" {
  var modem = Modem.new()
  modem.write(each("AT+SI", "AT+SEND=500:abc"), at(0s))
  modem.power_cycle()
  modem.write("AT+SYNC=1\r", at(0s))
  expect said(edit modem, 1s) == "!BOOT\r\n+SYNC: 1\r\n"
}

test "a send with no valid size is refused, and nothing reaches the shore" {
  var modem = Modem.new()
  modem.write(each("AT+SEND=13?cast 1: 4.2 C\r", "AT+SEND=:hi\r", "AT+SEND=65536:hi\r"), at(0s))
  expect said(edit modem, 1s) == "ERROR: 1\r\n" and modem.sent.is_empty()
}

test "a send that's longer than its size is refused once" {
  var modem = Modem.new()
  modem.write("AT+SEND=5:4.?2 C\rAT+SYNC=1\r", at(0s))
  expect said(edit modem, 1s) == "ERROR: 1\r\n+SYNC: 1\r\n" and modem.sent.is_empty()
}

test "a send that's shorter than its size is refused once, along with the probe that it runs into" {
  var modem = Modem.new()
  modem.write("AT+SEND=5:42 C\rAT+SYNC=1\rAT+SYNC=2\r", at(0s))
  expect said(edit modem, 1s) == "ERROR: 1\r\n+SYNC: 2\r\n" and modem.sent.is_empty()
}

test "a probe's number has 32 bits" {
  var modem = Modem.new()
  modem.write("AT+SYNC=4294967295\rAT+SYNC=4294967296\r", at(0s))
  expect said(edit modem, 1s) == "+SYNC: 4294967295\r\nERROR: 1\r\n"
}

// This fails by running out of time, if each read costs as much as all that's waiting.
test "4 MB of messages can be read 16 bytes at a time" {
  var modem = Modem.new(), expected = List<u8>(), heard = List<u8>()
  payload = List.filled_by(65_535, i => u8.wrap(i))
  for id in 0..64 {
    modem.deliver(payload)
    expected.extend(concat(["!MSG: {id},65535:", payload, "\r\n"]))
  }

  for _ in 0..expected.size.ceil_div(16) { heard.extend(modem.read(at(0s), 16)) }
  expect heard == expected and said(edit modem, 0s) == ""
}

// This runs out of time if any part of the modem takes time that grows faster than the traffic.
test "megabytes of any kind of command get the same replies, in pieces of any size" {
  (command, reply, times): (Text, Str, Int) = each(
    ("AT+SYNC=4294967295\r", "+SYNC: 4294967295\r\n", 400_000),
    ("AT+SEND=65535:{":\r:".repeat(21_845)}\r", "ERROR: 2\r\n", 64),
    ("AT+SEND={"?".repeat(8 << 20)}\r", "ERROR: 1\r\n", 1),
  )
  piece_size = each(16, 1 << 30)
  var modem = Modem.new(), heard = List<u8>()
  modem.change_signal(0)
  for piece in command.repeat(times).bytes.chunks(piece_size) { modem.write(piece, at(0s)) }

  expected = "!SIG: 0\r\n!LINK: DOWN\r\n{reply.repeat(times)}"
  for _ in 0..expected.size.ceil_div(piece_size) { heard.extend(modem.read(at(1s), piece_size)) }
  expect heard == expected.bytes and said(edit modem, 1s) == ""
}
