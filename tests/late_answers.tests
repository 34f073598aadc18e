// An answer that's in time, when its OK isn't.
import satmodem { Cause, Input }
import ./helpers { Conversation, Seen, at, each_conversation, events, seen }

// The send is due by 5s.
fn each_awaiting_ok() -> Conversation {
  var line = each_conversation()
  line.send("A")
  expect line.hear("+SENT: 7\r\n", 4995ms) == []
  line
}

fn each_with_only_outcome_polled() -> Conversation {
  var line = each_awaiting_ok(), input = Input("")
  expect line.session.poll(edit input, at(5s)) is :finished(:unknown(:timed_out))
  line
}

test "an answer whose OK misses the deadline is reported as late" {
  var line = each_awaiting_ok()
  expect line.hear("", 5s)
    == [:finished(:unknown(:timed_out)), :late(:answer(:sent(7))), :probe("AT+SYNC=6\r")]
  expect line.hear("OK\r\n+SYNC: 6\r\n", 5005ms) == [:late(:ok), :ready]

  line.send("B", due: 10s)
  expect line.hear("", 10s) == [:finished(:unknown(:timed_out)), :probe("AT+SYNC=7\r")]
}

test "a reset straight after the outcome drops the answer" {
  var line = each_with_only_outcome_polled()
  line.session.reset()
  expect line.hear("", 5s) == [:probe("AT+SYNC=6\r")]
}

test "the answer is the very next event, even if more has arrived" {
  var line = each_with_only_outcome_polled()
  expect line.session.next_deadline() == MonotonicTime.distant_past()
  (bytes, next) = each(("OK\r\n", Seen.late(:ok)), ("!BOOT\r\n", Seen.notice(:booted)))
  expect events(edit line.session, bytes, 5s).map(seen)
    == [:late(:answer(:sent(7))), next, :probe("AT+SYNC=6\r")]
}

test "a command that's given up for another cause drops its answer" {
  (bytes, report, cause) = each(
    ("!BOOT\r\n", Seen.notice(:booted), Cause.modem_booted),
    ("?\r\n", Seen.garbled, Cause.garbled),
    ("ERROR: 1\r\n", Seen.unexpected_reply, Cause.unexpected_reply),
  )
  var line = each_awaiting_ok()
  expect line.hear(bytes, 4999ms) == [report, :finished(:unknown(cause)), :probe("AT+SYNC=6\r")]
  expect line.hear("OK\r\n", 5s) == []
}

test "a timeout can fall at any byte of a reply, and each line is then late once, in order" {
  reply = "+SENT: 7\r\nOK\r\n".bytes
  cut = each(0..reply.size)
  var line = each_conversation()
  line.send("A")

  // The first part comes before the deadline, or in the read that's polled at it.
  early = each(cut, 0)
  expect line.hear(reply[..early], 1s) == []
  at_deadline = events(edit line.session, reply[early..cut], 5s).map(seen)
  afterward = line.hear(reply[cut..], 5s)

  outcome = Seen.finished(:unknown(:timed_out))
  answer = Seen.late(:answer(:sent(7)))
  probe = Seen.probe("AT+SYNC=6\r")
  if cut < "+SENT: 7\r\n".size {
    expect at_deadline == [outcome, probe] and afterward == [answer, :late(:ok)]
  } else {
    expect at_deadline == [outcome, answer, probe] and afterward == [:late(:ok)]
  }

  expect line.hear("+SYNC: 6\r\n", 5s) == [:ready]
}
