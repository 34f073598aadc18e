// Conversations with the modem, written out by hand.
import satmodem { Input, MessageHeader, Session }
import sim
import tasks
import ./helpers { at, busy_session, events, probe, ready_session }

test "a command is written, and answered with a typed result" {
  var session = ready_session()
  expect session.submit(:send("hi"), at(10s)).bytes().utf8_lossy() == "AT+SEND=2:hi\r"
  expect session.next_deadline() == at(10s)
  expect events(edit session, "\r\n+SENT: 31\r\n\r\nOK\r\n") is [:finished(:answered(:sent(31)))]
  expect session.is_ready() and session.next_deadline() is none
}

test "notices and messages can come between an answer and its OK" {
  var session = busy_session(:check_signal)
  [:notice(:signal(1)), :message_start(header), :message_bytes(payload), :message_end] = events(
    edit session,
    "+SIG: 4\r\n!SIG: 1\r\n!MSG: 8,6:\r\nOK\r\n\r\n",
  ) else panic("wrong events")
  expect header == MessageHeader { id: 8, size: 6 } and payload == "\r\nOK\r\n"
  expect events(edit session, "OK\r\n") is [:finished(:answered(:signal(4)))]
}

test "a command that isn't accepted gets no outcome" {
  var session = busy_session(:set_radio(true))
  expect session.submit(:locate, at(1s)) fails :busy
  expect events(edit session, "OK\r\n", 5s) is [:finished(:done)]
  expect session.submit(:send("x".repeat(65_536)), at(10s)) fails :too_long
  expect events(edit session, "", 1h) is []
}

test "a late reply isn't credited to the next command" {
  var session = busy_session(:send("first"))
  expect events(edit session, "", 10s) == [:finished(:unknown(:timed_out)), probe(2)]
  expect events(edit session, "+SENT: 1\r\nOK\r\n", 11s) is [:late(:answer(:sent(1))), :late(:ok)]
  expect session.submit(:send("second"), at(20s)) fails :out_of_step

  expect events(edit session, "+SYNC: 2\r\n", 11s) is [:ready]
  _ = session.submit(:send("second"), at(20s))
  expect events(edit session, "+SENT: 2\r\nOK\r\n", 12s) is [:finished(:answered(:sent(2)))]
}

test "a payload that spans a timeout can't answer the probe" {
  var session = busy_session(:locate)
  expect events(edit session, "!MSG: 1,12:", 10s)
    is [:message_start(_), :finished(:unknown(:timed_out)), :probe(_)]
  expect events(edit session, "\r\n+SYNC: 2\r\n\r\n", 10s) is [:message_bytes(_), :message_end]
  expect not session.is_ready()
}

test "after a timeout, a second answer to an old probe is ignored" {
  var session = busy_session(:locate)
  _ = events(edit session, "", 10s)
  expect events(edit session, "+SYNC: 1\r\n", 10s) is [] and not session.is_ready()
}

test "a reply that was read is in time, however late the poll" {
  var session = busy_session(:locate)
  expect events(edit session, "ERROR: 4\r\n", 1h) is [:finished(:refused(4))]
}

test "a stream of notices doesn't put off a timeout" {
  var session = busy_session(:locate)
  expect events(edit session, "!RING: 1\r\n", 10s)
    is [:notice(:ring(1)), :finished(:unknown(:timed_out)), :probe(_)]
}

test "a payload whose header was destroyed still isn't taken for replies" {
  var session = busy_session(:set_radio(true))
  expect events(edit session, "!M?G: 1,6:\r\nOK\r\n\r\n")
    is [:garbled, :finished(:unknown(:garbled)), :probe(_)]
}

test "a payload whose count was shortened still isn't taken for replies" {
  var session = busy_session(:set_radio(true))
  expect events(edit session, "!MSG: 1,1:abcd\r\nOK\r\n\r\n") is [
    :message_start(_),
    :message_bytes(_),
    :message_damaged,
    :finished(:unknown(:garbled)),
    :probe(_),
  ]
}

test "a boot ends the pending command" {
  var session = busy_session(:set_radio(true))
  expect events(edit session, "!BOOT\r\nOK\r\n")
    is [:notice(:booted), :finished(:unknown(:modem_booted)), :probe(_)]
}

test "a reply that nobody asked for calls for a probe" {
  var session = ready_session()
  expect events(edit session, "OK\r\n") == [:unexpected_reply, probe(2)]
}

test "replies to an earlier run of the program are dropped" {
  var session = Session(first_probe: 500)
  expect events(edit session, "OK\r\n+SYNC: 77\r\n") == [probe(500)]
  expect session.submit(:locate, at(10s)) fails :out_of_step
}

test "polling ends even at the end of time" {
  var session = busy_session(:locate), input = Input("")
  now = MonotonicTime.distant_future()
  expect session.poll(edit input, now) is :finished(:unknown(:timed_out))
  expect session.poll(edit input, now) is :probe(_)
  expect session.poll(edit input, now) is none
}

test "a stalled payload is still a payload a day later" {
  var session = ready_session()
  expect events(edit session, "!MSG: 1,500:") is [:message_start(_)]
  expect events(edit session, "", 24h) is [:message_overdue]
  expect events(edit session, "\r\nOK\r\n", 24h) is [:message_bytes(_)]
}

test "a reset ends a stalled message and the pending command, once each" {
  var session = busy_session(:fetch_mail)
  _ = events(edit session, each("!MSG: 1,500:abc", "!MSG: 1,1:a", "!MSG: 1,1:a\r"))
  for _ in 0..each(1, 2) { session.reset() }
  expect events(edit session, "") is [:message_damaged, :finished(:unknown(:reset)), :probe(_)]
  expect events(edit session, "!BOOT\r\n+SYNC: 2\r\n") is [:notice(:booted), :ready]
}

test "a reset during a probe asks for a poll at once, if it cut a message short" {
  var session = Session(first_probe: 1)
  _ = events(edit session, "!MSG: 1,500:")
  expect session.next_deadline() == at(2s)
  session.reset()
  expect session.next_deadline() == at(0s)
}

test "a reset forgets half a line" {
  var session = ready_session()
  _ = events(edit session, "!RING: 12")
  session.reset()
  expect events(edit session, "!RING: 3\r\n") is [:notice(:ring(3)), :probe(_)]
}

test "a session that owes a probe or an outcome asks for a poll at once" {
  expect Session(first_probe: 1).next_deadline() == MonotonicTime.distant_past()
  var session = busy_session(:locate)
  session.reset()
  expect session.next_deadline() == MonotonicTime.distant_past()
}

test "a session's probe interval and message limit have to be positive" {
  (interval, limit) = each((0s, 1us), (1us, 0s))
  sim.allow_panics(1)
  expect tasks.isolated(() => Session(5, interval, limit).is_ready()) fails tasks.StopReport { .. }
  expect not Session(5, probe_interval: 1us, message_limit: 1us).is_ready()
}
