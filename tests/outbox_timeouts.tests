// What becomes of a message whose send times out.
import satmodem { MessageHeader }
import satmodem/outbox { Outbox }
import ./helpers {
  Conversation, Seen, at, each_conversation, each_sending_a, probe, ready_session, write,
}

const late_sent: Seen = :late(:answer(:sent(7)))

fn each_timed_out() -> Conversation<Outbox> {
  var line = each_sending_a()
  expect line.hear("", 30s) == [probe(6)]
  line
}

test "a late +SENT delivers a message, even without its OK" {
  var line = each_timed_out()
  expect line.hear("+SENT: 7\r\n", 31s) == [late_sent, :delivered(1, 7)]
  expect line.hear("OK\r\n+SYNC: 6\r\n", 31s) == [:late(:ok), :ready, write("B")]
}

test "a +SENT whose OK misses the deadline delivers a message" {
  var line = each_sending_a()
  expect line.hear("+SENT: 7\r\n", 29s) == []
  expect line.hear("", 30s) == [late_sent, :delivered(1, 7), probe(6)]
}

test "a reset in response to a late +SENT doesn't undo the delivery" {
  var line = each_timed_out()
  expect line.poll_once("+SENT: 7\r\n", 31s) == late_sent
  line.host.reset()
  expect line.hear("", 31s) == [:delivered(1, 7)]
}

test "a message that's delivered late keeps its room until the report has been polled" {
  var line = each_conversation(Outbox(ready_session(first_probe: 5), max_messages: 1))
  _ = line.host.add("A")
  expect line.hear("", 0s) == [write("A")] and line.hear("", 30s) == [probe(6)]
  expect line.poll_once("+SENT: 7\r\n", 31s) == late_sent
  expect line.host.add("B") fails :full
  expect line.poll_once("", 31s) == :delivered(1, 7) and line.host.add("B") == 2
}

test "a message with no late reply is in doubt once the session is ready" {
  var line = each_timed_out()
  expect line.hear("", 32s) == [probe(7)]
  expect line.hear("+SYNC: 6\r\n+SYNC: 7\r\n", 33s) == [:ready, :in_doubt(1, "A", none)]
  expect line.hear("", 43s) == [write("B")]
}

test "a timed-out send is in doubt at once after a boot or a garbled line" {
  var line = each_timed_out()
  (bytes, event) = each(("?\r\n", Seen.garbled), ("!BOOT\r\n", Seen.notice(:booted)))
  expect line.hear("{bytes}+SENT: 7\r\nOK\r\n+SYNC: 6\r\n", 31s)
    == [event, :in_doubt(1, "A", none), :ready]
  expect line.hear("", 41s) == [write("B")]
}

test "a timed-out send is in doubt at once after a reset" {
  var line = each_timed_out()
  line.host.reset()
  expect line.host.next_deadline() == MonotonicTime.distant_past()
  expect line.hear("", 31s) == [:in_doubt(1, "A", none)]
  expect line.host.next_deadline() == at(32s)
}

test "a timed-out send is in doubt straight after mail that's damaged, or that a reset cuts short" {
  var line = each_timed_out()
  expect line.hear("!MSG: 1,0:", 31s) == [:message_start(MessageHeader { id: 1, size: 0 })]
  resets = each(0..3)
  for _ in 0..resets { line.host.reset() }
  expect line.hear(if resets == 0 { "?\n" } else { "" }, 31s)
    == [:message_damaged, :in_doubt(1, "A", none)]
}

test "a payload that spells a +SENT delivers nothing" {
  var line = each_timed_out()
  expect line.hear("!MSG: 1,10:+SENT: 9\r\n\r\n", 31s).last() == Seen.message_end
  expect line.hear("+SENT: 7\r\n", 31s) == [late_sent, :delivered(1, 7)]
}

test "a command that's submitted in response to `ready` gets its outcome after an `in_doubt`" {
  var line = each_timed_out()
  expect line.poll_once("+SYNC: 6\r\n", 31s) == :ready
  _ = line.host.submit(:send("own"), at(40s))
  expect line.hear("+SENT: 7\r\nOK\r\n", 32s)
    == [:in_doubt(1, "A", none), :finished(:answered(:sent(7)))]
  expect line.hear("", 42s) == [write("B")]
}

test "a command that's submitted in response to `ready` goes before a send that's already due" {
  var line = each_timed_out()
  expect line.hear("+SENT: 7\r\n", 31s) == [late_sent, :delivered(1, 7)]
  expect line.poll_once("+SYNC: 6\r\n", 31s) == :ready
  _ = line.host.submit(:send("own"), at(40s))
  expect line.hear("+SENT: 8\r\nOK\r\n", 32s) == [:finished(:answered(:sent(8))), write("B")]
}
