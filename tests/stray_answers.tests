// A probe's answer that comes when the modem owes none.
import satmodem { MessageHeader }
import ./helpers { each_ready_session, events, probe, ready_session, send }

test "a stray answer stops commands from taking the replies owed to those before them" {
  // The answer that made the session ready was owed to an earlier run, as is the ERROR.
  var line = each_ready_session()
  send(edit line.host, "A")
  expect line.hear("ERROR: 1\r\n") == [:finished(:refused(1))]
  send(edit line.host, "B")
  expect line.hear("+SYNC: 5\r\n")
    == [:unexpected_reply, :finished(:unknown(:unexpected_reply)), probe(6)]
  expect line.hear("+SENT: 0\r\nOK\r\n+SENT: 1\r\nOK\r\n+SYNC: 6\r\n") == [:ready]
  send(edit line.host, "C")
  expect line.hear("+SENT: 2\r\nOK\r\n") == [:finished(:answered(:sent(2)))]
}

test "a ready session probes after a stray answer, but not after a payload that spells one" {
  var line = each_ready_session()
  expect line.hear("!MSG: 1,10:+SYNC: 5\r\n\r\n") == [
    :message_start(MessageHeader { id: 1, size: 10 }),
    :message_bytes("+SYNC: 5\r\n"),
    :message_end,
  ]
  expect line.host.is_ready()
  expect line.hear("+SYNC: 99\r\n") == [:unexpected_reply, probe(6)]
  expect line.hear("+SYNC: 99\r\n") == []
  expect line.hear("+SYNC: 6\r\n") == [:ready]
}

test "a stray answer of any number ends a command that has half of its reply" {
  var line = each_ready_session()
  send(edit line.host, "A")
  expect line.hear("+SENT: 7\r\n+SYNC: {each(0, 4, 5, 6, 0xffff_ffff)}\r\nOK\r\n")
    == [:unexpected_reply, :finished(:unknown(:unexpected_reply)), probe(6)]
  expect send(edit line.host, "B") fails :out_of_step
}

test "the probe that a stray answer calls for can't be answered before it's written" {
  var session = ready_session()
  expect events(edit session, "+SYNC: 1\r\n+SYNC: 1\r\n+SYNC: 2\r\n")
    == [:unexpected_reply, probe(2)]
}
