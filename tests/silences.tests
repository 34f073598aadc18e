// A modem that answers no probe for as long as the limit.
import satmodem { MessageHeader, Session }
import satmodem/outbox { Outbox }
import ./helpers {
  Conversation, at, each_ready_outbox, each_ready_session, probe, ready_session, write,
}
import ./simulator_helpers { OutboxLink }

// Wakes at each deadline, and expects just a probe there. Probe 6 is due at 30s.
fn expect_only_probes(edit line: Conversation<Outbox>, first: Int, last: Int) {
  for number in first..=last {
    due = 30s + 2s * (number - 6)
    expect line.host.next_deadline() == at(due) and line.hear("", due) == [probe(number)]
  }
}

// A was written at time 0, and nothing has arrived. The time is 148s.
fn each_unanswered() -> Conversation<Outbox> {
  var line = each_ready_outbox()
  expect line.host.add("A") == 1 and line.hear("", 0s) == [write("A")]
  expect_only_probes(edit line, 6, 65)
  line
}

test "a silence is warned of once, just before a probe" {
  var line = each_unanswered()
  expect line.hear("", 150s) == [:modem_silent, probe(66)]
  expect_only_probes(edit line, 67, 66 + 1800)
}

test "a reset ends a silence, and the next probe starts another" {
  var line = each_unanswered()
  expect line.hear("", 150s) == [:modem_silent, probe(66)]
  line.host.reset()
  expect line.hear("", 150s) == [:in_doubt(1, "A", none)]
  expect_only_probes(edit line, 67, 126)
  expect line.hear("", 272s) == [:modem_silent, probe(127)]
}

test "`modem_silent` changes nothing, so a late reply still delivers the message" {
  var line = each_unanswered()
  expect line.poll_once("", 150s) == :modem_silent and line.host.next_deadline() == at(150s)

  // The probe is due, so it would come after the first of several reads.
  expect line.hear_in_one_read("+SENT: 7\r\n", 150s)
    == [:late(:answer(:sent(7))), :delivered(1, 7), probe(66)]
}

// The limit is 10s, and probes 6 to 10 have gone unanswered since a boot at time 0.
fn each_near_limit() -> Conversation<Session> {
  var line = each_ready_session(Session(first_probe: 5, message_limit: 10s))
  expect line.hear("!BOOT\r\n", 0s) == [:notice(:booted), probe(6)]
  for n in 1..=4 { expect line.hear("", 2s * n) == [probe(6 + n)] }
  line
}

test "`modem_silent` waits for a probe that's due while no message is open" {
  var line = each_near_limit()
  expect line.hear("!MSG: 1,2:h", 9s)
    == [:message_start(MessageHeader { id: 1, size: 2 }), :message_bytes("h")]
  expect line.hear("", 10s) == [probe(11)]
  expect line.hear("i\r\n", 11s) == [:message_bytes("i"), :message_end]
  expect line.host.next_deadline() == at(12s)
  expect line.hear("", 12s) == [:modem_silent, probe(12)]
}

test "an earlier probe's answer ends a silence" {
  var line = each_near_limit()
  expect line.hear("+SYNC: 6\r\n", 9s) == []
  for n in 0..3 {
    expect line.host.next_deadline() == at(13s + 4s * n)
    expect line.hear("", 13s + 4s * n) == [probe(11 + n)]
  }

  expect line.host.next_deadline() == at(25s)
  expect line.hear("", 25s) == [:modem_silent, probe(14)]
}

test "a boot ends a silence, and other notices, noise, replies and stray answers don't" {
  var line = each_near_limit()
  bytes = each("!BOOT\r\n", "!SIG: 3\r\n", "?\r\n", "ERROR: 1\r\n", "+SYNC: 5\r\n", "+SYNC: 11\r\n")
  _ = line.hear(bytes, 9s)
  expect line.hear("", 10s)
    == if bytes == "!BOOT\r\n" { [probe(11)] } else { [:modem_silent, probe(11)] }
}

// The program has polled just once at 10s, so probe 11 hasn't been written.
fn each_just_warned() -> Conversation<Session> {
  var line = each_near_limit()
  expect line.poll_once("", 10s) == :modem_silent
  line
}

test "an answer that's read straight after `modem_silent` gives `ready`, and saves the probe" {
  var line = each_just_warned()
  expect line.hear_in_one_read("+SYNC: 10\r\n", 10s) is [:ready]
  expect line.hear("!BOOT\r\n", 11s) == [:notice(:booted), probe(11)]
}

test "a modem that stays silent after a reset is warned of again" {
  var line = each_just_warned()
  line.host.reset()
  for n in 0..5 { expect line.hear("", 10s + 2s * n) == [probe(11 + n)] }
  expect line.hear("", 20s) == [:modem_silent, probe(16)]
}

test "`modem_silent` waits for an overdue message to end" {
  var line = each_ready_session(Session(first_probe: 5, message_limit: 10s))
  expect line.hear("!BOOT\r\n", 0s) == [:notice(:booted), probe(6)]
  expect line.hear("!MSG: 1,2:h", 1s)
    == [:message_start(MessageHeader { id: 1, size: 2 }), :message_bytes("h")]
  for n in 1..=5 { expect line.hear("", 2s * n) == [probe(6 + n)] }
  expect line.hear("", 11s) == [:message_overdue] and line.hear("", 12s) == [probe(12)]
  expect line.hear("i?\n", 13s) == [:message_bytes("i"), :message_damaged]
  expect line.hear("", 14s) == [:modem_silent, probe(13)]
}

test "a program recovers within 3 minutes when the largest send loses 60,000 bytes" {
  var link = OutboxLink {
    box: Outbox(ready_session()),
    read_interval: 1s,
    fates: [:loses_end(60_000)],
  }

  largest = "x".repeat(65_535)
  expect link.box.add(largest) == 1 and link.box.add("B") == 2
  link.run(3m)
  expect link.reports == [:in_doubt(1, largest, none), :delivered(2, 0)]
}

test "a program recovers within 3 minutes of restarting partway through the largest send" {
  var link = OutboxLink { box: Outbox(Session(first_probe: 5)), read_interval: 1s }
  link.modem.write("AT+SEND=65535:{"x".repeat(65_535)}\r"[..4096], at(0s))
  expect link.box.add("B") == 1
  link.run(3m)
  expect link.reports == [:delivered(1, 0)]
}
