// When a message in an outbox expires, and when its report has to wait.
import satmodem { MessageHeader, Position }
import satmodem/outbox { Outbox }
import ./helpers {
  Conversation, Seen, at, each_conversation, each_ready_outbox, probe, ready_session, write,
}

const expired_a: Seen = :expired(1, "A")
const link_up: Seen = :notice(:link_up)

// A has been written at time 0, and B has no expiry.
fn each_sending_a_until(expiry: Duration) -> Conversation<Outbox> {
  var line = each_ready_outbox()
  expect line.host.add("A", expiry: at(expiry)) == 1 and line.host.add("B") == 2
  expect line.hear("", 0s) == [write("A")]
  line
}

test "a message expires during its retry wait, and the next doesn't wait" {
  var line = each_sending_a_until(15s)
  expect line.hear("ERROR: 2\r\n", 1s) == [] and line.hear("", 11s) == [write("A")]
  expect line.hear("ERROR: 2\r\n", 12s) == [] and line.host.next_deadline() == at(15s)
  expect line.hear("", 14_999ms) == []
  expect line.hear("", 15s) == [expired_a, write("B")]
}

test "an expiry comes before a retry that's due, and before the input" {
  var line = each_ready_outbox()
  _ = line.host.add("A", expiry: at(11s))
  expect line.hear("", 0s) == [write("A")] and line.hear("ERROR: 2\r\n", 1s) == []
  if each(false, true) {
    expect line.hear("!LINK: UP\r\n", 11s) == [expired_a, link_up]
  } else {
    expect line.hear("", 11s) == [expired_a]
  }

  expect line.host.next_deadline() is none
}

test "a message that's delivered in time leaves no expiry behind" {
  var line = each_ready_outbox()
  _ = line.host.add("A", expiry: at(60s))
  expect line.hear("", 0s) == [write("A")]
  expect line.hear("+SENT: 7\r\nOK\r\n", 1s) == [:delivered(1, 7)]
  expect line.host.next_deadline() is none and line.hear("", 60s) == []
}

test "a message whose expiry has passed is added, and never sent" {
  var line = each_ready_outbox()
  expect line.hear("", 10s) == []
  expect line.host.add("A", expiry: at(5s)) == 1 and line.host.add("B", expiry: at(10s)) == 2
  expect line.host.add("C") == 3
  expect line.hear("", 10s) == [expired_a, :expired(2, "B"), write("C")]
}

test "a message expires while the session isn't ready" {
  var line = each_ready_outbox()
  expect line.hear("!BOOT\r\n", 0s) == [:notice(:booted), probe(6)]
  _ = line.host.add("A", expiry: at(1s))
  expect line.host.next_deadline() == at(1s)
  expect line.hear("", 1s) == [expired_a] and line.host.next_deadline() == at(2s)
}

test "a message expires while an incoming one is open, even if that's overdue" {
  var line = each_ready_outbox()
  expect line.hear("!MSG: 1,2:h", 0s)
    == [:message_start(MessageHeader { id: 1, size: 2 }), :message_bytes("h")]
  _ = line.host.add("A", expiry: at(1s))
  expect line.host.next_deadline() == at(1s)
  expect line.hear("", 1s) == [expired_a] and line.host.next_deadline() == at(120s)

  _ = line.host.add("B", expiry: at(1h))
  expect line.hear("", 120s) == [:message_overdue] and line.host.next_deadline() == at(1h)
  expect line.hear("", 1h) == [:expired(2, "B")]
}

test "`expired` frees the message's room, and leaves the program's own command alone" {
  var line =
    each_conversation(Outbox(ready_session(first_probe: 5), max_messages: 1, max_bytes: each(1, 9)))
  _ = line.host.submit(:locate, at(5s))
  expect line.host.add("A", expiry: at(3s)) == 1
  expect line.host.add("B") fails :full
  expect line.host.next_deadline() == at(3s)
  expect line.hear("", 3s) == [expired_a] and line.host.add("B") == 2

  position = Position { latitude: 1, longitude: 2 }
  expect line.hear("+POS: 1,2\r\nOK\r\n", 4s)
    == [:finished(:answered(:position(position))), write("B")]
}

test "the next message doesn't inherit an expired one's refusals" {
  var line = each_sending_a_until(15s)
  expect line.hear("ERROR: 1\r\n", 0s) == [] and line.hear("", 10s) == [write("A")]
  expect line.hear("ERROR: 1\r\n", 10s) == [] and line.hear("", 15s) == [expired_a, write("B")]
  for elapsed in [15s, 25s] {
    expect line.hear("ERROR: 1\r\n", elapsed) == [] and line.hear("", elapsed + 10s) == [write("B")]
  }

  expect line.hear("ERROR: 1\r\n", 35s) == [:rejected(2, 1, "B", none)]
}

test "an expiry may be at either end of the clock, and having none is later than both" {
  var line = each_ready_outbox()
  _ = line.host.add("A", expiry: MonotonicTime.distant_past())
  _ = line.host.add("B", expiry: MonotonicTime.distant_future())
  _ = line.host.add("C")
  expect line.poll_once("", 0s) == expired_a

  end = MonotonicTime.distant_future() - at(0s)
  expect line.poll_once("", end) == :expired(2, "B")
  expect line.poll_once("", end) == write("C")
}

test "a send that's pending at the expiry decides the report" {
  var line = each_sending_a_until(5s)
  expect line.host.next_deadline() == at(30s) and line.hear("", 5s) == []
  match each(0..3) {
    0 => expect line.hear("+SENT: 7\r\nOK\r\n", 6s) == [:delivered(1, 7), write("B")]
    1 => {
      // A send only waits for the rest of its own read.
      expect line.hear("ERROR: 2\r\n!LINK: UP\r\n", 6s)
        == if line.read_size == 1 {
          [expired_a, write("B"), link_up]
        } else {
          [expired_a, link_up, write("B")]
        }
    }
    else => expect line.hear("?\r\n", 6s) == [:garbled, :in_doubt(1, "A", at(5s)), probe(6)]
  }
}

test "a send that has timed out decides the report, whenever the expiry falls" {
  expiry = each(5s, 30s, 31s)
  var line = each_sending_a_until(expiry)
  expect line.hear("", 30s) == [probe(6)] and line.host.next_deadline() == at(32s)
  expect line.hear("", 31s) == []
  match each(0..3) {
    0 => expect line.hear("+SENT: 7\r\n", 31s) == [:late(:answer(:sent(7))), :delivered(1, 7)]
    1 => expect line.hear("ERROR: 2\r\n+SYNC: 6\r\n", 31s)
      == [:late(:error(2)), :ready, expired_a, write("B")]
    else => {
      expect line.hear("+SYNC: 6\r\n", 31s) == [:ready, :in_doubt(1, "A", at(expiry))]
      expect line.hear("", 41s) == [write("B")]
    }
  }
}

test "a message that a reset put in doubt stays in doubt after its expiry" {
  var line = each_sending_a_until(31s)
  if each(false, true) { expect line.hear("", 30s) == [probe(6)] }
  line.host.reset()
  expect line.poll_once("", 31s) == :in_doubt(1, "A", at(31s))
}

test "a third refusal rejects a message even after its expiry" {
  var line = each_sending_a_until(21s)
  for elapsed in [0s, 10s] {
    expect line.hear("ERROR: 1\r\n", elapsed) == [] and line.hear("", elapsed + 10s) == [write("A")]
  }

  expect line.hear("ERROR: 9\r\n", 22s) == [:rejected(1, 9, "A", at(21s)), write("B")]
}

test "a message that expires behind an older one keeps its room and its turn, and is never sent" {
  var line = each_conversation(Outbox(ready_session(first_probe: 5), max_messages: 2))
  expect line.host.add("A") == 1 and line.host.add("B", expiry: at(5s)) == 2
  expect line.hear("", 0s) == [write("A")] and line.hear("ERROR: 2\r\n", 1s) == []
  expect line.host.next_deadline() == at(11s) and line.hear("", 5s) == []
  expect line.host.add("C") fails :full
  expect line.hear("", 11s) == [write("A")]
  expect line.hear("+SENT: 7\r\nOK\r\n!LINK: UP\r\n", 12s)
    == [:delivered(1, 7), :expired(2, "B"), link_up]
}

test "`expired` comes before an event that the session owes, which isn't lost" {
  var line = each_ready_outbox()
  _ = line.host.submit(:send("own"), at(5s))
  expect line.poll_once("+SENT: 7\r\n", 5s) == :finished(:unknown(:timed_out))
  _ = line.host.add("A", expiry: at(5s))
  expect line.hear("", 5s) == [expired_a, :late(:answer(:sent(7))), probe(6)]
}

test "a rejected message is handed back with its expiry, and the next doesn't wait" {
  var line = each_sending_a_until(1h)
  for elapsed in [0s, 10s] {
    expect line.hear("ERROR: 1\r\n", elapsed) == [] and line.hear("", elapsed + 10s) == [write("A")]
  }

  expect line.hear("ERROR: 1\r\n", 20s) == [:rejected(1, 1, "A", at(1h)), write("B")]
}

test "a message in doubt that's added again as it was handed back still expires" {
  var line = each_ready_outbox()
  expect line.host.add("A", expiry: at(1h)) == 1 and line.hear("", 0s) == [write("A")]
  line.host.reset()
  expect line.poll_once("", 1s) is :in_doubt(1, message, expiry)
    and line.host.add(message, expiry) == 2
  expect line.poll_once("", 1h) == :expired(2, "A")
}
