// What an outbox does after a message is in doubt.
import satmodem { Position }
import satmodem/outbox { Outbox }
import ./helpers {
  Conversation, Seen, at, each_ready_outbox, each_sending_a, probe, ready_session, write,
}
import ./simulator_helpers { OutboxLink, SendFate }

const booted: Seen = :notice(:booted)

// A was in doubt at 1s, the session was ready again at 2s, and B is waiting.
fn each_after_doubt() -> Conversation<Outbox> {
  var line = each_sending_a()
  expect line.hear("!BOOT\r\n", 1s) == [booted, :in_doubt(1, "A", none), probe(6)]
  expect line.hear("+SYNC: 6\r\n!LINK: UP\r\n", 2s) == [:ready, :notice(:link_up)]
  expect line.host.next_deadline() == at(11s)
  line
}

test "after `in_doubt`, a send waits one retry wait, and the program's own command doesn't" {
  var line = each_after_doubt()
  _ = line.host.submit(:locate, at(8s))
  expect line.hear("", 3s) == []
  position = Position { latitude: 1, longitude: 2 }
  expect line.hear("+POS: 1,2\r\nOK\r\n", 4s) == [:finished(:answered(:position(position)))]
  expect line.hear("", 10_999ms) == []
  expect line.hear("", 11s) == [write("B")]
}

test "a boot or a reset neither shortens the wait after `in_doubt` nor starts it again" {
  var line = each_after_doubt()
  if each(true, false) {
    expect line.hear("!BOOT\r\n", 3s) == [booted, probe(7)]
  } else {
    line.host.reset()
    expect line.hear("", 3s) == [probe(7)]
  }

  expect line.hear("+SYNC: 7\r\n", 4s) == [:ready] and line.host.next_deadline() == at(11s)
  expect line.hear("", 11s) == [write("B")]
}

test "the wait after `in_doubt` covers messages that are added later, and outlasts an expiry" {
  var line = each_ready_outbox()
  expect line.host.add("A", expiry: at(1h)) == 1 and line.hear("", 0s) == [write("A")]
  expect line.hear("!BOOT\r\n", 1s) == [booted, :in_doubt(1, "A", at(1h)), probe(6)]
  expect line.hear("+SYNC: 6\r\n", 2s) == [:ready] and line.host.next_deadline() is none
  expect line.host.add("B", expiry: at(5s)) == 2 and line.host.add("A", expiry: at(1h)) == 3
  expect line.hear("", 3s) == [] and line.host.next_deadline() == at(5s)
  expect line.hear("", 5s) == [:expired(2, "B")] and line.host.next_deadline() == at(11s)
  expect line.hear("", 11s) == [write("A")]
}

test "the wait after `in_doubt` runs from the poll that returns the report" {
  var line = each_sending_a()
  line.host.reset()
  expect line.hear("", 1m) == [:in_doubt(1, "A", none), probe(6)]
  expect line.hear("+SYNC: 6\r\n", 1m) == [:ready] and line.host.next_deadline() == at(70s)
}

test "an expiry at the end of the wait after `in_doubt` comes before the next send" {
  var line = each_ready_outbox()
  expect line.host.add("A") == 1 and line.host.add("B", expiry: at(11s)) == 2
  expect line.host.add("C") == 3 and line.hear("", 0s) == [write("A")]
  expect line.hear("!BOOT\r\n", 1s) == [booted, :in_doubt(1, "A", none), probe(6)]
  expect line.hear("+SYNC: 6\r\n", 2s) == [:ready] and line.hear("", 10_999ms) == []
  expect line.hear("", 11s) == [:expired(2, "B"), write("C")]
}

test "an unknown outcome of the program's own send starts no retry wait" {
  var line = each_ready_outbox()
  _ = line.host.submit(:send("X"), at(5s))
  expect line.host.add("A") == 1 and line.hear("", 0s) == []
  expect line.hear("!BOOT\r\n", 1s) == [booted, :finished(:unknown(:modem_booted)), probe(6)]
  expect line.hear("+SYNC: 6\r\n", 2s) == [:ready, write("A")]
}

test "a modem that reboots at each send costs one message, or one copy, for each retry wait" {
  reboots_first = each(true, false)
  fate: SendFate = if reboots_first { :reboots_before } else { :reboots_after }
  var link = OutboxLink {
    box: Outbox(ready_session()),
    read_interval: 100ms,
    fates: List.filled(1000, fate),
    adds_again: not reboots_first,
  }

  for _ in 0..if reboots_first { 1000 } else { 1 } { _ = link.box.add("4.2 C") }
  link.run(1h)

  // Each try takes a retry wait, and one read to hear of the boot.
  expect link.reports.size == 357 and link.reports.all(report => report is :in_doubt(_, _, _))
  expect link.modem.sent.size == if reboots_first { 0 } else { 357 }
}
