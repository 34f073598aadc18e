// Adding messages to an outbox, and when it sends them.
import satmodem { MessageHeader, Position, Session }
import sim
import tasks
import satmodem/outbox { NotAdded, Outbox }
import ./helpers {
  Seen, at, busy_session, each_conversation, each_ready_outbox, each_sending_a, probe,
  ready_session, write,
}

test "a command that's submitted in response to a report goes before the next send" {
  var line = each_sending_a()
  expect line.poll_once("+SENT: 7\r\nOK\r\n", 1s) == :delivered(1, 7)
  expect line.host.submit(:locate, at(6s)).bytes().utf8_lossy() == "AT+POS?\r"
  expect line.hear("", 1s) == []

  position = Position { latitude: 1, longitude: 2 }
  expect line.hear("+POS: 1,2\r\nOK\r\n", 2s)
    == [:finished(:answered(:position(position))), write("B")]
  expect not line.host.is_ready()
  expect line.host.submit(:locate, at(7s)) fails :busy
  expect line.hear("+SENT: 8\r\nOK\r\n", 3s) == [:delivered(2, 8)]
  expect line.host.next_deadline() is none and line.host.is_empty()
}

test "a message takes up room until its report" {
  var line = each_conversation(Outbox(ready_session(first_probe: 5), max_messages: 2, max_bytes: 5))
  expect line.host.add("abc") == 1
  expect line.host.add("def") fails :full
  expect line.host.add("abcdef") fails :too_long
  expect line.host.add("de") == 2
  expect line.host.add("") fails :full
  expect line.hear("", 0s) == [write("abc")]
  expect line.host.add("x") fails :full
  expect line.hear("+SENT: 7\r\nOK\r\n", 1s) == [:delivered(1, 7), write("de")]
  expect line.host.add("xyz") == 3
}

test "an outbox says why it didn't take a message" {
  var box = Outbox(Session(first_probe: 5), max_messages: 1, max_bytes: 1)
  expect box.add("A") == 1
  expect box.add("B") fails :full
  expect box.add("CC") fails :too_long
  expect "{NotAdded.full}"
    == "the outbox has no room for the message until earlier ones are reported"
  expect "{NotAdded.too_long}"
    == "a message can't have more than 65,535 bytes, or more than the outbox's max_bytes"
}

test "by default there's room for 1,000 messages" {
  var box = Outbox(Session(first_probe: 5))
  for number in 1..=1000 { expect box.add("") == number }
  expect box.add("") fails :full
}

test "by default there's room for 1 MiB, and a message may have 65,535 bytes" {
  var box = Outbox(Session(first_probe: 5))
  expect box.add("x".repeat(65_536)) fails :too_long
  for number in 1..=16 { expect box.add("x".repeat(65_535)) == number }
  expect box.add("x".repeat(17)) fails :full
  expect box.add("x".repeat(16)) == 17
  expect box.add("x") fails :full
  expect box.add("x".repeat(65_536)) fails :too_long
}

test "each of an outbox's settings has to be positive" {
  settings = each((0, 1, 1us, 1us), (1, 0, 1us, 1us), (1, 1, 0s, 1us), (1, 1, 1us, 0s))
  sim.allow_panics(1)
  expect tasks.isolated(() => {
    Outbox(Session(first_probe: 5), settings.0, settings.1, settings.2, settings.3).is_empty()
  }) fails tasks.StopReport { .. }

  expect Outbox(Session(first_probe: 5), 1, 1, 1us, 1us).is_empty()
}

test "a message that's added before the session is ready waits for it" {
  var line = each_conversation(Outbox(Session(first_probe: 5), send_timeout: 4s))
  expect line.host.add("A") == 1
  expect line.hear("", 0s) == [probe(5)] and line.host.next_deadline() == at(2s)
  expect line.hear("+SYNC: 5\r\n", 1s) == [:ready, write("A")]
  expect line.host.next_deadline() == at(5s)
}

test "a send that was pending before the outbox was made is still the program's" {
  var line = each_conversation(Outbox(busy_session(:send("own"))))
  _ = line.host.add("A")
  expect line.hear("+SENT: 7\r\nOK\r\n", 1s) == [:finished(:answered(:sent(7))), write("A")]
}

test "a send waits for the rest of the read" {
  var line = each_sending_a()
  expect line.hear_in_one_read("+SENT: 7\r\nOK\r\n!SIG: 3\r\n", 1s)
    == [:delivered(1, 7), :notice(:signal(3)), write("B")]
}

test "the program's own late send is no message's, and a send waits for an incoming message" {
  var line = each_ready_outbox()
  _ = line.host.submit(:send("own"), at(5s))
  expect line.host.add("A") == 1
  expect line.hear("", 0s) == [] and line.host.next_deadline() == at(5s)
  expect line.hear("", 5s) == [:finished(:unknown(:timed_out)), probe(6)]

  // If the read ended at the probe's answer, the send would start before the message does.
  expect line.hear_in_one_read("+SENT: 7\r\nOK\r\n+SYNC: 6\r\n!MSG: 1,2:h", 6s) == [
    :late(:answer(:sent(7))),
    :late(:ok),
    :ready,
    :message_start(MessageHeader { id: 1, size: 2 }),
    :message_bytes("h"),
  ]
  expect line.host.next_deadline() == at(126s)
  expect line.hear("i\r\n", 7s) == [:message_bytes("i"), :message_end, write("A")]
}

test "an overdue message holds up sends, and the program isn't woken for them" {
  var line = each_ready_outbox()
  _ = line.hear("!MSG: 1,9:", 0s)
  _ = line.host.add("A")
  expect line.hear("", 120s) == [:message_overdue]
  expect line.host.next_deadline() is none

  line.host.reset()
  expect line.hear("", 120s) == [:message_damaged, probe(6)]
  expect line.hear("+SYNC: 6\r\n", 121s) == [:ready, write("A")]
}

test "a send that's given up is in doubt, even if it had its answer" {
  var line = each_sending_a()
  expect line.hear(each("", "+SENT: 7\r\n"), 1s) == []
  (bytes, event) = each(
    ("!BOOT\r\n", Seen.notice(:booted)),
    ("?\r\n", Seen.garbled),
    ("+SIG: 3\r\n", Seen.unexpected_reply),
    ("+SYNC: 5\r\n", Seen.unexpected_reply),
  )
  expect line.hear(bytes, 1s) == [event, :in_doubt(1, "A", none), probe(6)]
  expect line.hear("+SYNC: 6\r\n", 2s) == [:ready]
  expect line.hear("", 11s) == [write("B")]
}

test "a reset puts the pending send in doubt, and keeps the other messages" {
  var line = each_sending_a()
  line.host.reset()
  expect line.hear("", 1s) == [:in_doubt(1, "A", none), probe(6)]
  expect line.hear("+SYNC: 6\r\n", 2s) == [:ready]
  expect line.hear("", 11s) == [write("B")]
}
