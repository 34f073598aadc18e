// Connects a session or an outbox to the simulated modem, by a line that the test can spoil.
import satmodem { Input, Outcome, Session }
import satmodem/outbox { Outbox, OutboxEvent }
import satmodem/simulator { Modem }
import /demo/watchdog { Watchdog }
import ./helpers { Seen, at, seen_from_outbox }

pub type ReadSize = Int where 1 <= it <= 64

pub fn ashore(modem: Modem) -> List<Text> { modem.sent.map(message => message.utf8_lossy()) }

// What the line does to a probe. Damage turns the byte at that index into 0xff.
pub type ProbeFate = intact | lost | damaged(u8)

// A program that calls a bare session.
pub data Link {
  read_size: Size,
  read_interval: Duration = 1ms,
  session: Session = Session(first_probe: 0),
  modem: Modem = Modem.new(),
  now: MonotonicTime = at(0s),
  fates: List<ProbeFate> = [],  // Those of the next probes. Any after them are intact.
  clean_from: MonotonicTime = MonotonicTime.distant_future(),
  probes_written: Int = 0,
  outcome: Outcome? = none,
}

pub fn Link.listen(edit self) {
  @now += @read_interval
  bytes = @modem.read(@now, @read_size)
  var input = Input(bytes)
  while @session.poll(edit input, @now) is some(event) {
    if event is :probe(request) { @write_probe(request.bytes()) }
    if event is :finished(outcome) { @outcome = outcome }
  }
}

fn Link.write_probe(edit self, take bytes: List<u8>) {
  @probes_written += 1
  fate: ProbeFate = if @fates.is_empty() or @now >= @clean_from {
    :intact
  } else {
    @fates.remove(0)
  }

  if fate is :damaged(index) { bytes[Int(index) % bytes.size] = 0xff }
  if fate is not :lost { @modem.write(bytes, @now) }
}

pub fn Link.await_ready(edit self, limit: Duration = 2m) {
  end = @now + limit
  while not @session.is_ready() and @now < end { @listen() }
  expect @session.is_ready()
}

// Submits as soon as the session is ready. The latency is this command's alone.
pub fn Link.send(
  edit self,
  text: Str,
  latency: Duration = 100ms,
  timeout: Duration = 5s,
) -> Outcome {
  @await_ready()
  usual = replace(edit @modem.latency, latency)
  @modem.write(@session.submit(:send(text), @now + timeout).bytes(), @now)
  @modem.latency = usual
  loop {
    @listen()
    if @outcome.take() is some(outcome) { return outcome }
  }
}

// What becomes of an outbox's send.
pub type SendFate =
  | intact
  | damaged          // Its first byte turns into 0xff.
  | loses_end(Size)  // This many of its last bytes never arrive.
  | reboots_before   // The modem reboots, and never hears it.
  | reboots_after    // The modem carries it out, and reboots before it replies.

// A program that calls an outbox, and acts on warnings as README.md says.
pub data OutboxLink {
  box: Outbox,
  read_size: Size = 256,
  read_interval: Duration,
  modem: Modem = Modem.new(),
  watchdog: Watchdog = Watchdog.new(),
  now: MonotonicTime = at(0s),
  fates: List<SendFate> = [],  // Those of the next sends. Any after them are intact.
  adds_again: Bool = false,    // It adds each message that's in doubt again.
  reports: List<Seen> = [],
}

pub fn OutboxLink.run(edit self, duration: Duration) {
  end = @now + duration
  while @now < end {
    @read(@read_size)
    while @watchdog.next_remedy() is some(remedy) {
      match remedy {
        :read_all_waiting => @read(Size.largest())
        :power_cycle => {
          @modem.power_cycle()
          @box.reset()
          @read(@read_size)
        }
      }
    }

    @now += @read_interval
  }
}

fn OutboxLink.read(edit self, max_bytes: Size) {
  bytes = @modem.read(@now, max_bytes)
  var input = Input(bytes)
  while @box.poll(edit input, @now) is some(event) {
    @handle(event)
    if event is :session(inner) and @watchdog.observe(inner) is :stop_polling { return }
  }
}

fn OutboxLink.handle(edit self, event: OutboxEvent) {
  match event {
    :write(request) => @write_send(request)
    :session(:probe(request)) => @modem.write(request.bytes(), @now)
    :session(_) => {}
    else => @reports.push(seen_from_outbox(event))
  }

  if @adds_again and event is :in_doubt(_, message, expiry) { _ = @box.add(message, expiry) }
}

fn OutboxLink.write_send(edit self, take bytes: List<u8>) {
  fate: SendFate = if @fates.is_empty() { :intact } else { @fates.remove(0) }
  if fate is :damaged { bytes[0] = 0xff }
  if fate is :loses_end(size) { bytes.truncate(bytes.size - size) }
  if fate is not :reboots_before { @modem.write(bytes, @now) }
  if fate is :reboots_before | :reboots_after { @modem.power_cycle() }
}
