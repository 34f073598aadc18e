// An answer that's in time, when its OK isn't.
import satmodem { Cause, Session }
import ./helpers { Conversation, Seen, each_ready_session, probe, send }

// The send is due by 5s.
fn each_awaiting_ok() -> Conversation<Session> {
  var line = each_ready_session()
  send(edit line.host, "A")
  expect line.hear("+SENT: 7\r\n", 4995ms) == []
  line
}

fn each_with_only_outcome_polled() -> Conversation<Session> {
  var line = each_awaiting_ok()
  expect line.poll_once("", 5s) == :finished(:unknown(:timed_out))
  line
}

test "an answer whose OK misses the deadline is reported as late" {
  var line = each_awaiting_ok()
  expect line.hear("", 5s) == [:finished(:unknown(:timed_out)), :late(:answer(:sent(7))), probe(6)]
  expect line.hear("OK\r\n+SYNC: 6\r\n", 5005ms) == [:late(:ok), :ready]

  send(edit line.host, "B", due: 10s)
  expect line.hear("", 10s) == [:finished(:unknown(:timed_out)), probe(7)]
}

test "a reset straight after a timeout's outcome drops the late answer" {
  var line = each_with_only_outcome_polled()
  line.host.reset()
  expect line.hear("", 5s) == [probe(6)]
}

test "a late answer is the very next event after its timeout, even if more has arrived" {
  var line = each_with_only_outcome_polled()
  expect line.host.next_deadline() == MonotonicTime.distant_past()
  (bytes, next) = each(("OK\r\n", Seen.late(:ok)), ("!BOOT\r\n", Seen.notice(:booted)))
  expect line.hear_in_one_read(bytes, 5s) == [:late(:answer(:sent(7))), next, probe(6)]
}

test "a command that's given up for any cause but a timeout drops its answer" {
  (bytes, report, cause) = each(
    ("!BOOT\r\n", Seen.notice(:booted), Cause.modem_booted),
    ("?\r\n", Seen.garbled, Cause.garbled),
    ("ERROR: 1\r\n", Seen.unexpected_reply, Cause.unexpected_reply),
  )
  var line = each_awaiting_ok()
  expect line.hear(bytes, 4999ms) == [report, :finished(:unknown(cause)), probe(6)]
  expect line.hear("OK\r\n", 5s) == []
}

test "a timeout can fall at any byte of a reply, and each line is then late once, in order" {
  reply = "+SENT: 7\r\nOK\r\n".bytes
  cut = each(0..reply.size)
  var line = each_ready_session()
  send(edit line.host, "A")

  // The first part comes before the deadline, or in the read that's polled at it.
  early = each(cut, 0)
  expect line.hear(reply[..early], 1s) == []
  at_deadline = line.hear_in_one_read(reply[early..cut], 5s)
  afterward = line.hear(reply[cut..], 5s)

  outcome = Seen.finished(:unknown(:timed_out))
  answer = Seen.late(:answer(:sent(7)))
  if cut < "+SENT: 7\r\n".size {
    expect at_deadline == [outcome, probe(6)] and afterward == [answer, :late(:ok)]
  } else {
    expect at_deadline == [outcome, answer, probe(6)] and afterward == [:late(:ok)]
  }

  expect line.hear("+SYNC: 6\r\n", 5s) == [:ready]
}
