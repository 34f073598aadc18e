// Long random cruises, on which a program sends readings through an outbox to the simulated modem.
// It polls only after a read, after adding and at the next deadline. The shore shows what was sent.
import random { Rng }
import satmodem { Event, Input, Session }
import satmodem/outbox { Outbox, OutboxEvent }
import satmodem/simulator { Modem }
import ./helpers { at }

// No shape or command has this byte, so its damage always leaves a trace.
const noise: u8 = 0xff

type Report = delivered(u32) | rejected | in_doubt | expired

type Cruise {
  rng: Rng,
  box: Outbox = Outbox(Session(first_probe: 0), max_messages: 20, send_timeout: 3s, retry_wait: 1s),
  modem: Modem = Modem.new(),
  now: MonotonicTime = at(0s),
  is_rough: Bool = true,
  lifetimes: List<Duration?> = [],  // Each reading is given one of these, if there are any.
  added: Int = 0,
  expiries: Map<Int, MonotonicTime> = Map(),  // By the reading's number.
  reports: List<Report> = [],
  own_outcomes_owed: Int = 0,
  is_receiving: Bool = false,
}

// If noise spoils the start of a send, the modem replies once more for each CR in it.
fn reading(number: Int) -> List<u8> { concat(["reading {number}", "\r\n".repeat(number % 3)]) }

fn Cruise.suffers(edit self, chance: F64) -> Bool { @is_rough and @rng.chance(chance) }

fn Cruise.write(edit self, take bytes: List<u8>) {
  if @suffers(0.05) { return }
  if @suffers(0.25) { bytes[0] = noise }
  @modem.write(bytes, @now)
}

// Returns how many events there were.
fn Cruise.poll(edit self, bytes: [u8]) -> Int {
  var input = Input(bytes), events = 0
  while @box.poll(edit input, @now) is some(event) {
    @handle(event)
    events += 1
  }

  events
}

fn Cruise.handle(edit self, event: OutboxEvent) {
  match event {
    :session(inner) => @handle_session(inner)
    :write(bytes) => {
      expect not @is_receiving
      if @expiries.get(@reports.size + 1) is some(expiry) { expect @now < expiry }
      @write(bytes)
    }
    :delivered(number, id) => @report(number, reading(number), :delivered(id))
    :rejected(number, _, bytes, _) => @report(number, bytes, :rejected)
    :in_doubt(number, bytes, _) => @report(number, bytes, :in_doubt)
    :expired(number, bytes) => {
      expect @expiries.get(number) is some(expiry) and @now >= expiry
      @report(number, bytes, :expired)
    }
  }
}

fn Cruise.handle_session(edit self, event: Event) {
  match event {
    :probe(request) => @write(request.bytes())
    :finished(_) => {
      expect @own_outcomes_owed == 1
      @own_outcomes_owed = 0
    }
    :message_start(_) => @is_receiving = true
    :message_end | :message_damaged => @is_receiving = false
    else => {}
  }

  if @suffers(0.05) and @box.is_ready() {
    @write(@box.submit(:send("own"), @now + 2s).bytes())
    @own_outcomes_owed += 1
  }
}

fn Cruise.report(edit self, number: Int, bytes: [u8], report: Report) {
  @reports.push(report)
  expect number == @reports.size and bytes == reading(number)
}

// Lets a little time pass, and reads what has arrived in two parts.
fn Cruise.listen(edit self) {
  @now += 1ms * @rng.below(1000)
  var bytes = @modem.read(@now, 4096)
  if @suffers(0.02) { bytes.clear() }
  if not bytes.is_empty() {
    if @suffers(0.02) { bytes[@rng.below(bytes.size)] = noise }
    cut = @rng.below(bytes.size)
    if cut > 0 { _ = @poll(bytes[..cut]) }
    _ = @poll(bytes[cut..])
  }

  if @box.next_deadline() is some(deadline) and deadline <= @now { expect @poll("") > 0 }
}

fn Cruise.add(edit self) {
  lifetime = @rng.choice(@lifetimes) else none
  expiry = lifetime.map(time => @now + time)
  @added = @box.add(reading(@added + 1), expiry) catch :full { return }
  if expiry is some(time) { @expiries[@added] = time }
  _ = @poll("")
}

fn Cruise.sail(edit self, readings: Int) {
  while @added < readings {
    match @rng.below(200) {
      0..=29 => @add()
      30..=33 => @modem.deliver(copy "\r\n+SENT: 999999\r\nOK\r\nERROR: 9\r\n".bytes)
      34..=37 => @modem.change_signal(u8(@rng.below(4)))
      38..=49 => @modem.latency = [0s, 50ms, 500ms, 2995ms, 4s, 8s][@rng.below(6)]
      50 => {
        @modem.power_cycle()
        if @rng.chance(0.5) { @box.reset() }
      }
      else => @listen()
    }
  }

  // However rough that was, the outbox empties once the line is clean and the link is up.
  @is_rough = false
  @modem.change_signal(5)
  for _ in 0..2000 {
    if @box.is_empty() { return @expect_true_reports() }
    @listen()
  }

  panic("the outbox never emptied")
}

fn Cruise.expect_true_reports(self) {
  ashore = @modem.sent.filter(bytes => bytes.starts_with("reading"))
  distinct = Set.of(ashore)
  expect distinct.size == ashore.size and @reports.size == @added
  for index, report in @reports {
    match report {
      :delivered(id) => expect @modem.sent[id] == reading(index + 1)
      :rejected | :expired => expect not distinct.has(reading(index + 1))
      :in_doubt => {}
    }
  }
}

test "no reading reaches the shore twice, each report is true, and the outbox empties" (seed: u32) {
  var cruise = Cruise { rng: random.new(seed) }
  cruise.sail(readings: 100)
}

test "10,000 readings on a rough cruise get true reports, of every kind but `expired`" {
  var cruise = Cruise { rng: random.new(1) }
  cruise.sail(readings: 10_000)
  expect cruise.reports.count(report => report is :delivered(_)) >= 7000
  expect cruise.reports.has(:rejected) and cruise.reports.has(:in_doubt)
}

test "reports stay true when readings expire, and none expires early or is sent late" (seed: u32) {
  var cruise = Cruise { rng: random.new(seed), lifetimes: [none, 0s, 1s, 3s, 10s, 30s, 2m] }
  cruise.sail(readings: 100)
  expect cruise.reports.has(:expired)
}

test "after six hours with no link, only the last hour's readings are sent" {
  var cruise = Cruise {
    rng: random.new(1),
    box: Outbox(Session(first_probe: 0)),
    is_rough: false,
    lifetimes: [1h],
  }

  cruise.modem.change_signal(0)
  for minute in 1..=360 {
    cruise.add()
    while cruise.now < at(1m * minute) { cruise.listen() }
  }

  while cruise.now < at(6h + 30s) { cruise.listen() }
  expect cruise.reports == List.filled(301, Report.expired)

  cruise.modem.change_signal(5)
  while cruise.now < at(6h + 5m) { cruise.listen() }
  expect cruise.modem.sent == List.filled_by(59, index => reading(302 + index))
  cruise.expect_true_reports()
}

test "on a clean line, every reading is delivered, even if each reply misses its deadline" {
  var cruise = Cruise { rng: random.new(1), is_rough: false }
  cruise.modem.latency = each(100ms, 2995ms, 20s)
  cruise.modem.change_signal(0)
  for _ in 0..10 { cruise.add() }
  while cruise.now < at(10m) { cruise.listen() }
  cruise.modem.change_signal(5)
  while cruise.now < at(30m) { cruise.listen() }
  expect cruise.reports == List.filled_by(10, id => Report.delivered(u32(id)))
  cruise.expect_true_reports()
}

test "a full outbox of the largest messages is delivered unchanged" {
  var cruise = Cruise { rng: random.new(1), box: Outbox(Session(first_probe: 0)), is_rough: false }
  messages = List.filled_by(16, _ => cruise.rng.bytes(65_535))
  for message in messages { _ = cruise.box.add(message) }
  while cruise.now < at(1m) { cruise.listen() }
  expect cruise.box.is_empty() and cruise.modem.sent == messages
}
