// Everything that puts the two ends out of step, in every state that a session can be in.
import satmodem { Cause, Session }
import ./helpers { Seen, at, busy_session, events, probe, ready_session }

type Disruption = boot | garbled_line | damaged_message | reset

fn Disruption.cause(self) -> Cause {
  match self {
    :boot => :modem_booted
    :garbled_line | :damaged_message => :garbled
    :reset => :reset
  }
}

// Returns the events that follow the report of the disruption itself.
fn disrupt(edit session: Session, disruption: Disruption, elapsed: Duration = 0s) -> List<Seen> {
  if disruption is :reset { session.reset() }
  (bytes, reports) = match disruption {
    :boot => ("!BOOT\r\n", 1)
    :garbled_line => ("?\r\n", 1)
    :damaged_message => ("!MSG: 1,0:?\r\n", 2)
    :reset => ("", 0)
  }

  var found = events(edit session, bytes, elapsed)
  following = found.split_off(reports)
  expect (disruption, found[..]) is (:boot, [:notice(:booted)])
    | (:garbled_line, [:garbled])
    | (:damaged_message, [:message_start(_), :message_damaged])
    | (:reset, [])
  following
}

// No reply is believed or reported, and no command is taken, until probe 2 is answered.
fn expect_recovery(edit session: Session, elapsed: Duration = 0s) {
  expect events(edit session, "+SIG: 1\r\nOK\r\nERROR: 1\r\n+SYNC: 1\r\n", elapsed) is []
  expect session.submit(:locate, at(1h)) fails :out_of_step
  expect events(edit session, "+SYNC: 2\r\n", elapsed) is [:ready]
  _ = session.submit(:check_signal, at(1h))
  expect events(edit session, "+SIG: 2\r\nOK\r\n", elapsed) is [:finished(:answered(:signal(2)))]
}

test "a disruption makes a ready session probe" {
  var session = ready_session()
  expect disrupt(edit session, each(Disruption.all)) == [probe(2)]
  expect_recovery(edit session)
}

test "a disruption ends the pending command, even if its answer has come" {
  disruption = each(Disruption.all)
  var session = busy_session(:check_signal)
  expect events(edit session, each("", "+SIG: 1\r\n")) is []
  expect disrupt(edit session, disruption) == [:finished(:unknown(disruption.cause())), probe(2)]
  expect_recovery(edit session)
}

test "after a timeout and then a disruption, replies are no longer reported as late" {
  var session = busy_session(:check_signal)
  expect events(edit session, "", 10s) is [:finished(:unknown(:timed_out)), :probe(_)]
  expect disrupt(edit session, each(Disruption.all), 10s) is []
  expect_recovery(edit session, 10s)
}

test "a boot or a reset brings a slow modem's next probe forward, and noise doesn't" {
  disruption = each(Disruption.all)
  var session = Session(first_probe: 1)
  for elapsed in [0s, 2s] { expect events(edit session, "", elapsed) is [:probe(_)] }
  expect events(edit session, "+SYNC: 1\r\n", 3s) is [] and session.next_deadline() == at(7s)
  expect disrupt(edit session, disruption, 3s) is []
  expect session.next_deadline() == at(if disruption is :boot | :reset { 5s } else { 7s })
}

test "other notices, whole messages and blank lines disturb nothing" {
  traffic = each(
    "!SIG: 0\r\n",
    "!RING: 1\r\n",
    "!LINK: UP\r\n",
    "!LINK: DOWN\r\n",
    "!MSG: 1,9:\r\n!BOOT\r\n\r\n",
    "\r\n",
  )
  var session = ready_session()
  _ = events(edit session, traffic)
  _ = session.submit(:set_radio(false), at(10s))
  _ = events(edit session, traffic)
  expect events(edit session, "OK\r\n") is [:finished(:done)]
}
