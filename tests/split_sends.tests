// A send whose payload holds a CR. If noise spoils its start, the modem takes it for several
// commands, and replies to each.
import satmodem/outbox { Outbox }
import satmodem/simulator
import ./helpers {
  Seen, at, each_ready_outbox, each_ready_session, probe, ready_session, send, write,
}
import ./simulator_helpers { Link, OutboxLink, ReadSize, ashore }

test "after a send with a CR is refused, replies are dropped until a probe is answered" {
  var line = each_ready_session()
  send(edit line.host, "4.2 C\r\n")
  code: u16 = each(1, 2)
  expect line.hear("ERROR: {code}\r\n", 1s) == [:finished(:refused(code)), probe(6)]
  expect send(edit line.host, "B") fails :out_of_step
  expect line.hear("ERROR: 1\r\n+SYNC: 6\r\n", 1100ms) == [:ready]
}

test "a refusal costs no probe if the payload has no CR" {
  var line = each_ready_session()
  send(edit line.host, "4.2 C\n")
  expect line.hear("ERROR: 1\r\n", 1s) == [:finished(:refused(1))] and line.host.is_ready()
}

test "a send with a CR costs no probe if it's carried out" {
  var line = each_ready_session()
  send(edit line.host, "4.2 C\r\n")
  expect line.hear("+SENT: 7\r\nOK\r\n", 1s) == [:finished(:answered(:sent(7)))]
  expect line.host.is_ready()
}

test "an outbox's next message waits for the probe that follows a refused send with a CR" {
  var line = each_ready_outbox()
  expect line.host.add("4.2 C\r\n", expiry: at(500ms)) == 1 and line.host.add("B") == 2
  expect line.hear("", 0s) == [write("4.2 C\r\n")]
  expect line.hear("ERROR: 1\r\n", 1s) == [:expired(1, "4.2 C\r\n"), probe(6)]
  expect line.hear("ERROR: 1\r\n+SYNC: 6\r\n", 1100ms) == [:ready, write("B")]
  expect line.hear("+SENT: 0\r\nOK\r\n", 2s) == [:delivered(2, 0)]
}

test "the message after a damaged one reaches the shore once, and is reported as delivered" {
  var link = OutboxLink {
    box: Outbox(ready_session()),
    read_size: 1,
    read_interval: 10ms,
    fates: [:damaged],
  }

  _ = link.box.add("4.2 C\r\n", expiry: at(50ms))
  _ = link.box.add("B", expiry: at(each(5s, 1h)))
  link.run(30s)
  expect ashore(link.modem) == ["B"]
  expect link.reports == [:expired(1, "4.2 C\r\n"), :delivered(2, 0)]
}

test "a send with a CR that times out is in doubt after two late ERRORs, and is retried after one" {
  var line = each_ready_outbox()
  expect line.host.add("a\rb") == 1 and line.hear("", 0s) == [write("a\rb")]
  expect line.hear("", 30s) == [probe(6)]
  late = Seen.late(:error(1))
  if each(true, false) {
    expect line.hear("ERROR: 1\r\nERROR: 1\r\n+SYNC: 6\r\n", 31s)
      == [late, late, :ready, :in_doubt(1, "a\rb", none)]
  } else {
    expect line.hear("ERROR: 1\r\n+SYNC: 6\r\n", 31s) == [late, :ready]
    expect line.hear("", 40_999ms) == [] and line.hear("", 41s) == [write("a\rb")]
  }
}

test "a send that draws two ERRORs counts as one refusal, and the third such send is the last" {
  var line = each_ready_outbox()
  refusal = "ERROR: 1\r\nERROR: 1\r\n"
  expect line.host.add("a\rb") == 1 and line.host.add("B") == 2
  expect line.hear("", 0s) == [write("a\rb")]
  expect line.hear_in_one_read(refusal, 1s) == [probe(6)]
  expect line.hear("!LINK: UP\r\n+SYNC: 6\r\n", 2s) == [:notice(:link_up), :ready, write("a\rb")]

  expect line.hear_in_one_read(refusal, 3s) == [probe(7)]
  expect line.hear("+SYNC: 7\r\n", 4s) == [:ready]
  expect line.hear("", 12_999ms) == [] and line.hear("", 13s) == [write("a\rb")]

  expect line.hear_in_one_read(refusal, 14s) == [:rejected(1, 1, "a\rb", none), probe(8)]
  expect line.hear("+SYNC: 8\r\n", 15s) == [:ready, write("B")]
}

table Piece | text: Str {
  reading   | "4.2 C"
  cr        | "\r"
  cr_lf     | "\r\n"
  command   | "AT+RADIO=1\r"
  send      | "AT+SEND=1:x\r"
}

type Pieces = List<Piece> where it.size <= 12

test "however many replies a damaged send draws, each later command gets its own outcome" (
  pieces: Pieces,
  damaged: u8,
  read_size: ReadSize,
) {
  var link = Link { read_size, read_interval: 20ms }
  link.await_ready()
  payload = pieces.map(piece => piece.text).join("")
  var request = link.session.submit(:send(payload), link.now + 5s).bytes()
  request[Int(damaged) % "AT+SEND={payload.size}:".size] = 0xff
  link.modem.write(request, link.now)
  while link.outcome is none { link.listen() }
  expect link.outcome.take() == :refused(simulator.unknown_command)

  for text in ["B", "C"] {
    id = u32(link.modem.sent.size)
    expect link.send(text) == :answered(:sent(id))
  }
}

test "a command gets its own outcome after every byte of the largest send draws an ERROR" {
  var link = Link { read_size: 4096, read_interval: 20ms }
  link.await_ready()
  var request = link.session.submit(:send("\r".repeat(65_535)), link.now + 5s).bytes()
  request[0] = 0xff
  link.modem.write(request, link.now)
  link.await_ready(10s)
  expect link.outcome.take() == :refused(simulator.unknown_command)
  expect link.send("B") == :answered(:sent(0))
}
