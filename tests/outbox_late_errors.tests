// When a late ERROR counts as the refusal of a send that timed out.
import satmodem/outbox { Outbox }
import ./helpers {
  Conversation, Seen, at, each_conversation, each_sending_a, probe, ready_session, write,
}

fn late_error(code: u16) -> Seen { :late(:error(code)) }

fn each_with_two_probes() -> Conversation<Outbox> {
  var line = each_sending_a()
  expect line.hear("", 30s) == [probe(6)] and line.hear("", 32s) == [probe(7)]
  line
}

test "one late ERROR before the first probe's answer is the send's refusal" {
  var line = each_with_two_probes()
  expect line.hear("ERROR: 2\r\n+SYNC: 6\r\n+SYNC: 7\r\n", 33s) == [late_error(2), :ready]
  expect line.host.next_deadline() == at(43s)
  expect line.hear("", 43s) == [write("A")]
}

test "a late ERROR is no refusal if the first probe's answer never comes" {
  var line = each_with_two_probes()
  expect line.hear("ERROR: 1\r\n+SYNC: 7\r\n", 33s)
    == [late_error(1), :ready, :in_doubt(1, "A", none)]
  expect line.hear("", 43s) == [write("B")]
}

test "a late ERROR is no refusal unless it's the only reply before the first probe's answer" {
  var line = each_with_two_probes()
  expect line.hear("", 34s) == [probe(8)]
  bytes = each(
    "+SYNC: 6\r\nERROR: 1\r\n",
    "+SYNC: 6\r\nERROR: 1\r\n+SYNC: 6\r\n",
    "+SYNC: 6\r\nERROR: 1\r\n+SYNC: 7\r\n",
    "ERROR: 1\r\n+SYNC: 7\r\n+SYNC: 6\r\n",
    "ERROR: 1\r\n+SYNC: 5\r\n",
    "ERROR: 1\r\nERROR: 1\r\n+SYNC: 6\r\n",
    "OK\r\nERROR: 1\r\n+SYNC: 6\r\n",
    "ERROR: 1\r\n+SIG: 3\r\n+SYNC: 6\r\n",
  )
  expect line.hear(bytes, 35s).all(event => event is :late(_))
  expect line.hear("+SYNC: 8\r\n", 35s) == [:ready, :in_doubt(1, "A", none)]
  expect line.hear("", 45s) == [write("B")]
}

test "a late +SENT still delivers a message after an ERROR" {
  var line = each_with_two_probes()
  expect line.hear("ERROR: 1\r\n+SENT: 7\r\n+SYNC: 6\r\n", 33s)
    == [late_error(1), :late(:answer(:sent(7))), :delivered(1, 7)]
}

test "a late refusal's wait begins with the first probe's answer, and nothing later undoes it" {
  var line = each_with_two_probes()
  expect line.hear("ERROR: 2\r\n!LINK: UP\r\n", 32s) == [late_error(2), :notice(:link_up)]
  trouble = each("", "ERROR: 1\r\n", "?\r\n", "!BOOT\r\n")
  expect line.hear("+SYNC: 6\r\n{trouble}", 33s)
    .all(event => event is :late(_) | :garbled | :notice(:booted))
  expect line.hear("+SYNC: 7\r\n", 34s) == [:ready]
  expect line.host.next_deadline() == at(43s)
}

test "a link that comes up ends a late refusal's wait, even before the session is ready" {
  var line = each_with_two_probes()
  expect line.hear("ERROR: 2\r\n+SYNC: 6\r\n!LINK: UP\r\n+SYNC: 7\r\n", 33s)
    == [late_error(2), :notice(:link_up), :ready, write("A")]
}

// A has been refused twice, and its third send timed out at 50s.
fn each_on_last_try() -> Conversation<Outbox> {
  var line = each_sending_a()
  for elapsed in [0s, 10s] {
    expect line.hear("ERROR: 1\r\n", elapsed) == [] and line.hear("", elapsed + 10s) == [write("A")]
  }

  expect line.hear("", 50s) == [probe(6)]
  line
}

test "a late third refusal is reported straight after `ready`" {
  var line = each_on_last_try()
  expect line.hear("ERROR: 9\r\n+SYNC: 6\r\n", 51s)
    == [late_error(9), :ready, :rejected(1, 9, "A", none), write("B")]
}

test "a late third refusal is reported at the first probe's answer, even if that gives no event" {
  var line = each_on_last_try()
  expect line.hear("", 52s) == [probe(7)]
  expect line.hear("ERROR: 9\r\n+SYNC: 6\r\n!SIG: 3\r\n+SYNC: 7\r\n", 53s)
    == [late_error(9), :rejected(1, 9, "A", none), :notice(:signal(3)), :ready, write("B")]
}

test "a late refusal counts even if the probes' numbers wrap after the first" {
  var line = each_conversation(Outbox(ready_session(first_probe: 0xffff_fffe)))
  _ = line.host.add("A")
  expect line.hear("", 0s) == [write("A")]
  expect line.hear("", 30s) == [probe(0xffff_ffff)] and line.hear("", 32s) == [probe(0)]
  expect line.hear("ERROR: 2\r\n+SYNC: 4294967295\r\n+SYNC: 0\r\n", 33s) == [late_error(2), :ready]
  expect line.host.next_deadline() == at(43s)
}
