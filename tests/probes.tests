// Probes that are lost, damaged or slow on their way through the simulated modem.
import satmodem { Outcome, Session }
import satmodem/simulator
import ./helpers { at, events }
import ./simulator_helpers { Link, ProbeFate, ReadSize, ashore }

fn each_link() -> Link { Link { read_size: each(1, 16, 4096) } }

// A has just timed out. Only probes that are written before its reply is due meet these fates.
fn after_timeout(latency: Duration, take fates: List<ProbeFate>) -> Link {
  var link = each_link()
  link.await_ready()
  link.fates = fates
  link.clean_from = link.now + latency
  expect link.send("A", latency) == :unknown(:timed_out)
  link
}

fn expect_own_ids(edit link: Link) {
  expect link.send("B") == :answered(:sent(1))
  expect link.send("C") == :answered(:sent(2))
  expect ashore(link.modem) == ["A", "B", "C"]
}

test "commands get their own answers after the second probe is damaged" {
  var link = after_timeout(8s, [:intact, :damaged(0)])
  expect_own_ids(edit link)
}

test "commands get their own answers after the first probe is damaged" {
  var link = after_timeout(8s, [:damaged(0), :intact])
  expect_own_ids(edit link)
}

test "commands get their own answers after every probe but the first is damaged" {
  var link =
    after_timeout(60s, List.filled_by(60, i => if i == 0 { ProbeFate.intact } else { :damaged(0) }))
  expect_own_ids(edit link)
}

test "a command that the modem really refuses gets its own code after a damaged probe" {
  var link = after_timeout(8s, [:intact, :damaged(0)])
  link.await_ready()
  link.modem.change_signal(0)
  expect link.send("B") == :refused(2)
  expect link.send("C") == :refused(2)
  expect ashore(link.modem) == ["A"]
}

test "a modem that takes 30 seconds over everything can be used within 2 minutes" {
  var link = each_link()
  link.modem.latency = 30s
  link.await_ready(2m)
  expect link.send("A", latency: 30s, timeout: 60s) == :answered(:sent(0))
}

test "a session is ready within 10 seconds of an hour in which all that it wrote was lost" {
  var link = each_link()
  link.fates = List.filled(3600, ProbeFate.lost)
  link.clean_from = at(1h)

  // The modem has heard nothing, so there's nothing to read between the session's deadlines.
  while link.session.next_deadline() is some(due) and due < at(1h) {
    link.now = due
    link.listen()
  }

  link.now = at(1h)
  expect not link.session.is_ready()
  link.await_ready(10s)
  expect link.send("A") == :answered(:sent(0))
}

test "on a clean line, a new session writes one probe and is ready when it's answered" {
  var link = each_link()
  link.await_ready(101ms + 1ms * ("+SYNC: 0\r\n".size - 1) / link.read_size)
  while link.now < at(10s) { link.listen() }
  expect link.probes_written == 1 and link.session.is_ready()
}

// A send's deadline is 5 seconds, and a probe's interval is 2.
table Pace | latency: Duration {
  instant  | 0s
  quick    | 100ms
  interval | 2s
  slow     | 4s
  too_slow | 8s
  stalled  | 21s
}

// One send, and what happens to any probes before it.
type Leg { probe_pace: Pace, fates: Fates, pace: Pace, has_signal: Bool }
type Fates = List<ProbeFate> where it.size <= 8
type Legs = List<Leg> where it.size <= 6

test "whatever becomes of the probes, each send gets its own outcome" (
  legs: Legs,
  read_size: ReadSize,
) {
  var link = Link { read_size, read_interval: 20ms }
  for id, leg in legs {
    link.modem.latency = leg.probe_pace.latency
    link.fates = leg.fates
    link.await_ready(5m)
    link.modem.change_signal(if leg.has_signal { 5 } else { 0 })
    truth: Outcome = match (leg.pace, leg.has_signal) {
      (:too_slow | :stalled, _) => :unknown(:timed_out)
      (_, true) => :answered(:sent(u32(link.modem.sent.size)))
      (_, false) => :refused(simulator.no_link)
    }

    expect link.send("{id}", leg.pace.latency) == truth
  }
}

type Seconds = Int where 0 <= it <= 120

test "a modem that's always slow is back in step after about two round trips" (seconds: Seconds) {
  latency = 1s * seconds
  session = Session(first_probe: 0xffff_fff0, probe_interval: each(500ms, 2s, 7s))
  var link = Link { session, read_size: 16, read_interval: 50ms }
  link.modem.latency = latency
  link.await_ready(latency * 2 + 1s)
  expect link.send("A", latency, timeout: latency + 1s) == :answered(:sent(0))
}

test "a modem that spends 30 seconds on each probe in turn still catches up" {
  var link = Link { read_size: 16, read_interval: 100ms }
  while not link.session.is_ready() and link.now < at(15m) {
    link.modem.latency = at(30s * (link.probes_written + 1)) - link.now
    link.listen()
  }

  expect link.session.is_ready()
}

test "a long stall doesn't slow the recovery from a lost last probe" {
  var link = Link { read_size: 4096, read_interval: 100ms }
  link.await_ready()
  link.fates = List.filled_by(600, i => if i < 200 { ProbeFate.intact } else { :lost })
  link.clean_from = link.now + 10m
  expect link.send("A", latency: 10m) == :unknown(:timed_out)
  link.await_ready(10m)
  expect_own_ids(edit link)
}

// Probes and their answers count as payload until the count runs out, at a dozen bytes each.
test "a session recovers by itself when the largest payload goes missing, in either direction" {
  var link = Link { read_size: 4096, read_interval: 1s }
  link.await_ready()
  request = link.session.submit(:send("x".repeat(65_535)), link.now + 5s).bytes()
  if each(true, false) {
    link.modem.write(request[.."AT+SEND=65535:".size], link.now)
  } else {
    expect events(edit link.session, "!MSG: 1,65535:", 1s) is [:message_start(_)]
  }

  link.await_ready(3h)
  expect link.outcome.take() == :unknown(:timed_out) and link.now > at(2h)
  id = u32(link.modem.sent.size)
  expect link.send("A") == :answered(:sent(id))
}

test "a session recovers by itself when any line is cut short" {
  line = each("+SYNC: 1\r\n", "+POS: -1,2\r\n", "!MSG: 1,20:", "!MSG: 1,1:x\r\n", "OK\r\n")
  var link = Link { read_size: 16, read_interval: 100ms, session: Session(first_probe: 7) }
  link.listen()
  _ = events(edit link.session, line.bytes[..each(0..=line.size)], 100ms)
  link.await_ready(10s)
  expect link.send("A") == :answered(:sent(0))
}
