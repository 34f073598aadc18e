// What an outbox does when the modem refuses a send in time.
import satmodem { MessageHeader }
import satmodem/outbox { Outbox }
import ./helpers { at, each_conversation, each_sending_a, probe, ready_session, write }

test "a refused send is tried again after the retry wait, or once the link is up" {
  var line = each_sending_a()
  expect line.hear("ERROR: 2\r\n", 1s) == [] and line.host.next_deadline() == at(11s)
  expect line.hear("", 10_999ms) == []
  expect line.hear("", 11s) == [write("A")]
  expect line.hear("ERROR: 2\r\n", 12s) == []

  expect line.hear("!MSG: 1,11:!LINK: UP\r\n\r\n", 13s) == [
    :message_start(MessageHeader { id: 1, size: 11 }),
    :message_bytes("!LINK: UP\r\n"),
    :message_end,
  ]
  expect line.host.next_deadline() == at(22s)
  expect line.hear("!LINK: UP\r\n", 14s) == [:notice(:link_up), write("A")]
}

test "the third refusal that isn't for the link rejects a message, and the next starts afresh" {
  var line = each_sending_a()
  for index, code in [1, 2, 1] {
    expect line.hear("ERROR: {code}\r\n", 10s * index) == []
    expect line.hear("", 10s * (index + 1)) == [write("A")]
  }

  expect line.hear("ERROR: 9\r\n", 30s) == [:rejected(1, 9, "A", none), write("B")]
  expect line.hear("ERROR: 9\r\n", 30s) == [] and line.host.next_deadline() == at(40s)
}

test "having no link never rejects a message" {
  var line = each_sending_a()
  for index in 0..300 {
    expect line.hear(if index < 2 { "ERROR: 1\r\n" } else { "ERROR: 2\r\n" }, 10s * index) == []
    expect line.hear("", 10s * (index + 1)) == [write("A")]
  }
}

test "a link that came up before the refusal doesn't end the wait" {
  var line = each_sending_a()
  expect line.hear("!LINK: UP\r\nERROR: 2\r\n", 1s) == [:notice(:link_up)]
  expect line.host.next_deadline() == at(11s)
}

test "a reset keeps the retry wait, which only counts while a send could start" {
  var line = each_sending_a()
  expect line.hear("ERROR: 2\r\n", 1s) == []
  line.host.reset()
  expect line.hear("", 10s) == [probe(6)] and line.host.next_deadline() == at(12s)
  expect line.hear("+SYNC: 6\r\n", 10s) == [:ready]
  expect line.host.next_deadline() == at(11s)

  _ = line.host.submit(:set_radio(true), at(20s))
  expect line.hear("", 11s) == [] and line.host.next_deadline() == at(20s)
  expect line.hear("OK\r\n", 12s) == [:finished(:done), write("A")]
}

test "the program's own refused command doesn't count against a message" {
  var line = each_conversation(Outbox(ready_session(), retry_wait: 3s))
  _ = line.host.add("A")
  expect line.hear("", 0s) == [write("A")] and line.hear("ERROR: 1\r\n", 0s) == []
  for _ in 0..3 {
    _ = line.host.submit(:send("own"), at(5s))
    expect line.hear("ERROR: 1\r\n", 1s) == [:finished(:refused(1))]
  }

  expect line.host.next_deadline() == at(3s)
}
