// A message that stays open to its limit.
import satmodem { Input, MessageHeader, Session }
import ./helpers { Conversation, Seen, at, each_ready_session, probe, send }

fn each_with_limit(message_limit: Duration) -> Conversation<Session> {
  each_ready_session(Session(first_probe: 5, message_limit: message_limit))
}

fn start(id: u32, size: u16) -> Seen { :message_start(MessageHeader { id, size }) }

test "an idle session warns once after 2 minutes, whatever the payload swallows meanwhile" {
  var line = each_ready_session()
  expect line.hear("!MSG: 1,1000:abc", 1s) == [start(1, 1000), :message_bytes("abc")]
  expect line.host.is_ready() and line.host.next_deadline() == at(121s)
  for (notice, elapsed) in [("!BOOT\r\n", 10s), ("!SIG: 3\r\n", 100s)] {
    expect line.hear(notice, elapsed) == [:message_bytes(notice)]
    expect line.host.is_ready() and line.host.next_deadline() == at(121s)
  }

  expect line.hear("", 120_999ms) == []
  expect line.hear("", 121s) == [:message_overdue]
  expect line.host.is_ready() and line.host.next_deadline() is none
  expect line.hear("", 121s + 1h) == []
  line.host.reset()
  expect line.hear("", 121s + 1h) == [:message_damaged, probe(6)]
}

test "an overdue message can still end, and one that ends in a late poll's input gets no warning" {
  var line = each_with_limit(10s)
  expect line.hear("!MSG: 1,6:ab", 1s) == [start(1, 6), :message_bytes("ab")]
  expect line.hear("", 11s) == [:message_overdue]
  expect line.hear("OK\r\n\r\n!MSG: 2,1:x\r", 12s)
    == [:message_bytes("OK\r\n"), :message_end, start(2, 1), :message_bytes("x")]
  expect line.host.next_deadline() == at(22s)
  expect line.hear("\n", 30s) == [:message_end]
  expect line.host.next_deadline() is none
}

test "`message_overdue` comes after an outcome and its late answer, and before the probe" {
  var line = each_with_limit(5s)
  send(edit line.host, "A", due: 6s)
  expect line.hear("+SENT: 7\r\n!MSG: 1,9:ab", 1s) == [start(1, 9), :message_bytes("ab")]
  expect line.hear("", 6s)
    == [:finished(:unknown(:timed_out)), :late(:answer(:sent(7))), :message_overdue, probe(6)]
  expect line.host.next_deadline() == at(8s)
}

test "a command goes on through `message_overdue`" {
  var line = each_with_limit(5s)
  send(edit line.host, "A", due: 10s)
  expect line.hear("+SENT: 7\r\n!MSG: 1,0:", 1s) == [start(1, 0)]
  expect line.host.next_deadline() == at(6s)
  expect line.hear("\r", 6s) == [:message_overdue]
  expect line.host.next_deadline() == at(10s)
  expect line.hear("\nOK\r\n", 7s) == [:message_end, :finished(:answered(:sent(7)))]
}

test "probes and late replies go on through `message_overdue`" {
  var line = each_with_limit(1s)
  send(edit line.host, "A")
  expect line.hear("", 5s) == [:finished(:unknown(:timed_out)), probe(6)]
  expect line.hear("!MSG: 1,1:", 5s) == [start(1, 1)]
  expect line.host.next_deadline() == at(6s)
  expect line.hear("x", 6s) == [:message_bytes("x"), :message_overdue]
  expect line.host.next_deadline() == at(7s)
  expect line.hear("", 7s) == [probe(7)]
  expect line.hear("\r\nERROR: 2\r\n+SYNC: 7\r\n", 8s) == [:message_end, :late(:error(2)), :ready]
}

test "a message's limit runs from the end of its header" {
  var line = each_ready_session()
  expect line.hear("!MSG: 1,1", 1s) == [] and line.host.next_deadline() is none
  expect line.hear(":", 1h) == [start(1, 1)] and line.host.next_deadline() == at(1h + 2m)
}

test "a message that's damaged or cut short by a reset gets no warning" {
  var line = each_ready_session()
  expect line.hear("!MSG: 1,0:", 1s) == [start(1, 0)]
  bytes = each("?", "")
  if bytes.is_empty() { line.host.reset() }
  expect line.hear(bytes, 1h) == [:message_damaged, probe(6)]
  expect line.host.next_deadline() == at(1h + 2s)
}

test "the largest payload is unchanged by a warning in the middle of it" {
  var line = each_ready_session()
  payload = "\nOK\r\n".repeat(13_107)
  (first, rest) = (payload[..30_000], payload[30_000..])
  expect line.hear("!MSG: 1,65535:{first}") == [start(1, 65_535), :message_bytes(first)]
  expect line.hear("", 2m) == [:message_overdue]
  expect line.hear("{rest}\r\n", 1h) == [:message_bytes(rest), :message_end]
}

test "a message that starts at the end of time isn't overdue at once" {
  var session = helpers.ready_session(), input = Input("!MSG: 1,1:")
  now = MonotonicTime.distant_future()
  expect session.poll(edit input, now) is :message_start(_)
  expect session.poll(edit input, now) is none
}
