// Probes that are lost, damaged or slow on their way through the simulated modem, and sends that
// are damaged.
import satmodem { Input, Outcome, Session }
import satmodem/simulator { Modem }
import ./helpers { at }

// What the line does to a probe. Damage turns the byte at that index into 0xff.
type Fate = intact | lost | damaged(u8)

type Link {
  read_size: Size,
  read_interval: Duration = 1ms,
  session: Session = Session(first_probe: 0),
  modem: Modem = Modem.new(),
  now: MonotonicTime = at(0s),
  fates: List<Fate> = [],  // Those of the next probes. Any after them are intact.
  clean_from: MonotonicTime = MonotonicTime.distant_future(),
  probes_written: Int = 0,
  outcome: Outcome? = none,
}

fn Link.listen(edit self) {
  @now += @read_interval
  bytes = @modem.read(@now, @read_size)
  var input = Input(bytes)
  while @session.poll(edit input, @now) is some(event) {
    if event is :probe(request) { @write_probe(request.bytes()) }
    if event is :finished(outcome) { @outcome = outcome }
  }
}

fn Link.write_probe(edit self, take bytes: List<u8>) {
  @probes_written += 1
  fate: Fate = if @fates.is_empty() or @now >= @clean_from { :intact } else { @fates.remove(0) }
  if fate is :damaged(index) { bytes[Int(index) % bytes.size] = 0xff }
  if fate is not :lost { @modem.write(bytes, @now) }
}

fn Link.await_ready(edit self, limit: Duration = 2m) {
  end = @now + limit
  while not @session.is_ready() and @now < end { @listen() }
  expect @session.is_ready()
}

// Submits as soon as the session is ready. The latency is this command's alone.
fn Link.send(edit self, text: Str, latency: Duration = 100ms, timeout: Duration = 5s) -> Outcome {
  @await_ready()
  usual = replace(edit @modem.latency, latency)
  @modem.write(@session.submit(:send(text), @now + timeout).bytes(), @now)
  @modem.latency = usual
  loop {
    @listen()
    if @outcome.take() is some(outcome) { return outcome }
  }
}

fn Link.shore(self) -> List<Text> { @modem.sent.map(message => message.utf8_lossy()) }

fn each_link() -> Link { Link { read_size: each(1, 16, 4096) } }

// A has just timed out. Only probes that are written before its reply is due meet these fates.
fn after_timeout(latency: Duration, take fates: List<Fate>) -> Link {
  var link = each_link()
  link.await_ready()
  link.fates = fates
  link.clean_from = link.now + latency
  expect link.send("A", latency) == :unknown(:timed_out)
  link
}

fn Link.expect_own_ids(edit self) {
  expect @send("B") == :answered(:sent(1))
  expect @send("C") == :answered(:sent(2))
  expect @shore() == ["A", "B", "C"]
}

test "commands get their own answers after the second probe is damaged" {
  var link = after_timeout(8s, [:intact, :damaged(0)])
  link.expect_own_ids()
}

test "commands get their own answers after the first probe is damaged" {
  var link = after_timeout(8s, [:damaged(0), :intact])
  link.expect_own_ids()
}

test "commands get their own answers after every probe but the first is damaged" {
  var link =
    after_timeout(60s, List.filled_by(60, i => if i == 0 { Fate.intact } else { :damaged(0) }))
  link.expect_own_ids()
}

test "a command that the modem really refuses gets its own code after a damaged probe" {
  var link = after_timeout(8s, [:intact, :damaged(0)])
  link.await_ready()
  link.modem.change_signal(0)
  expect link.send("B") == :refused(2)
  expect link.send("C") == :refused(2)
  expect link.shore() == ["A"]
}

test "a modem that takes 30 seconds over everything can be used within 2 minutes" {
  var link = each_link()
  link.modem.latency = 30s
  link.await_ready(2m)
  expect link.send("A", latency: 30s, timeout: 60s) == :answered(:sent(0))
}

test "a session is ready within 10 seconds of an hour in which all that it wrote was lost" {
  var link = each_link()
  link.fates = List.filled(3600, Fate.lost)
  link.clean_from = at(1h)

  // The modem has heard nothing, so there's nothing to read between the session's deadlines.
  while link.session.next_deadline() is some(due) and due < at(1h) {
    link.now = due
    link.listen()
  }

  link.now = at(1h)
  expect not link.session.is_ready()
  link.await_ready(10s)
  expect link.send("A") == :answered(:sent(0))
}

test "on a clean line, a new session writes one probe and is ready when it's answered" {
  var link = each_link()
  link.await_ready(101ms + 1ms * ("+SYNC: 0\r\n".size - 1) / link.read_size)
  while link.now < at(10s) { link.listen() }
  expect link.probes_written == 1 and link.session.is_ready()
}

// A send's deadline is 5 seconds, and a probe's interval is 2.
table Pace | latency: Duration {
  instant  | 0s
  quick    | 100ms
  interval | 2s
  slow     | 4s
  too_slow | 8s
  stalled  | 21s
}

// One send, and what happens to any probes before it.
type Leg { probe_pace: Pace, fates: Fates, pace: Pace, has_signal: Bool }
type Fates = List<Fate> where it.size <= 8
type Legs = List<Leg> where it.size <= 6
type ReadSize = Int where 1 <= it <= 64

test "whatever becomes of the probes, each send gets its own outcome" (
  legs: Legs,
  read_size: ReadSize,
) {
  var link = Link { read_size, read_interval: 20ms }
  for id, leg in legs {
    link.modem.latency = leg.probe_pace.latency
    link.fates = leg.fates
    link.await_ready(5m)
    link.modem.change_signal(if leg.has_signal { 5 } else { 0 })
    truth: Outcome = match (leg.pace, leg.has_signal) {
      (:too_slow | :stalled, _) => :unknown(:timed_out)
      (_, true) => :answered(:sent(u32(link.modem.sent.size)))
      (_, false) => :refused(simulator.no_link)
    }

    expect link.send("{id}", leg.pace.latency) == truth
  }
}

table Piece | text: Str {
  reading   | "4.2 C"
  cr        | "\r"
  cr_lf     | "\r\n"
  command   | "AT+RADIO=1\r"
  send      | "AT+SEND=1:x\r"
}

type Pieces = List<Piece> where it.size <= 12

test "however many replies a damaged send draws, each later command gets its own outcome" (
  pieces: Pieces,
  damaged: u8,
  read_size: ReadSize,
) {
  var link = Link { read_size, read_interval: 20ms }
  link.await_ready()
  payload = pieces.map(piece => piece.text).join("")
  var request = link.session.submit(:send(payload), link.now + 5s).bytes()
  request[Int(damaged) % "AT+SEND={payload.size}:".size] = 0xff
  link.modem.write(request, link.now)
  while link.outcome is none { link.listen() }
  expect link.outcome.take() == :refused(simulator.unknown_command)

  for text in ["B", "C"] {
    id = u32(link.modem.sent.size)
    expect link.send(text) == :answered(:sent(id))
  }
}

test "that's so for the largest send, when every byte of it draws an ERROR" {
  var link = Link { read_size: 4096, read_interval: 20ms }
  link.await_ready()
  var request = link.session.submit(:send("\r".repeat(65_535)), link.now + 5s).bytes()
  request[0] = 0xff
  link.modem.write(request, link.now)
  link.await_ready(10s)
  expect link.outcome.take() == :refused(simulator.unknown_command)
  expect link.send("B") == :answered(:sent(0))
}

type Seconds = Int where 0 <= it <= 120

test "a modem that's always slow is back in step after about two round trips" (seconds: Seconds) {
  latency = 1s * seconds
  session = Session(first_probe: 0xffff_fff0, probe_interval: each(500ms, 2s, 7s))
  var link = Link { session, read_size: 16, read_interval: 50ms }
  link.modem.latency = latency
  link.await_ready(latency * 2 + 1s)
  expect link.send("A", latency, timeout: latency + 1s) == :answered(:sent(0))
}

test "a modem that spends 30 seconds on each probe in turn still catches up" {
  var link = Link { read_size: 16, read_interval: 100ms }
  while not link.session.is_ready() and link.now < at(15m) {
    link.modem.latency = at(30s * (link.probes_written + 1)) - link.now
    link.listen()
  }

  expect link.session.is_ready()
}

test "a long stall doesn't slow the recovery from a lost last probe" {
  var link = Link { read_size: 4096, read_interval: 100ms }
  link.await_ready()
  link.fates = List.filled_by(600, i => if i < 200 { Fate.intact } else { :lost })
  link.clean_from = link.now + 10m
  expect link.send("A", latency: 10m) == :unknown(:timed_out)
  link.await_ready(10m)
  link.expect_own_ids()
}

// Probes and their answers count as payload until the count runs out, at a dozen bytes each.
test "a session recovers by itself when the largest payload goes missing, in either direction" {
  var link = Link { read_size: 4096, read_interval: 1s }
  link.await_ready()
  request = link.session.submit(:send("x".repeat(65_535)), link.now + 5s).bytes()
  if each(true, false) {
    link.modem.write(request[.."AT+SEND=65535:".size], link.now)
  } else {
    expect helpers.events(edit link.session, "!MSG: 1,65535:", 1s) is [:message_start(_)]
  }

  link.await_ready(3h)
  expect link.outcome.take() == :unknown(:timed_out) and link.now > at(2h)
  id = u32(link.modem.sent.size)
  expect link.send("A") == :answered(:sent(id))
}

test "a session recovers by itself when any line is cut short" {
  line = each("+SYNC: 1\r\n", "+POS: -1,2\r\n", "!MSG: 1,20:", "!MSG: 1,1:x\r\n", "OK\r\n")
  var link = Link { read_size: 16, read_interval: 100ms, session: Session(first_probe: 7) }
  link.listen()
  _ = helpers.events(edit link.session, line.bytes[..each(0..=line.size)], 100ms)
  link.await_ready(10s)
  expect link.send("A") == :answered(:sent(0))
}
