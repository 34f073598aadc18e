// Compares an Outbox with a plain version of its rules, which polls a Session as any program would
// and looks for probe answers in the bytes. They have to agree on every event and deadline.
import random { Rng }
import satmodem { Event, Input, Reply, Session }
import satmodem/outbox { Outbox }
import ./helpers { Seen, at, events, seen, write }

const max_messages = 3
const max_bytes = 6
const send_timeout = 3s
const retry_wait = 5s

type Message {
  number: Int,
  text: Text,
  expiry: MonotonicTime?,
  refusals: List<u16> = [],
  retry_at: MonotonicTime? = none,
}

type Timeout { probes: List<u32> = [], late: List<Reply> = [], has_probe_answer: Bool = false }

type Model {
  session: Session,
  gives_expiries: Bool,
  elapsed: Duration = 0s,
  added: Int = 0,
  messages: List<Message> = [],
  is_sending: Bool = false,
  timeout: Timeout? = none,
  paused_until: MonotonicTime = at(0s),
  is_receiving: Bool = false,
  last_probe: u32 = 0,
  late_refusals: Int = 0,
  told: List<Seen> = [],
}

fn Model.report(edit self, report: fn(Message) -> Seen) {
  @told.push(report(@messages.remove(0)))
  @timeout = none
}

fn Model.doubt(edit self) {
  @report(message => :in_doubt(message.number, message.text, message.expiry))
  @paused_until = at(@elapsed + retry_wait)
}

fn Model.may_be_ashore(self) -> Bool { @is_sending or @timeout is not none }

fn Model.expire(edit self) {
  if @may_be_ashore() { return }
  while @messages.first()?.expiry is some(expiry) and expiry <= at(@elapsed) {
    @report(message => :expired(message.number, message.text))
  }
}

fn Model.refuse(edit self, code: u16) {
  @timeout = none
  @messages[0].refusals.push(code)
  @messages[0].retry_at = at(@elapsed + retry_wait)
  if @messages[0].refusals.count(each => each != 2) == 3 {
    @report(message => :rejected(message.number, code, message.text, message.expiry))
  }
}

fn Model.hear_probe_answer(edit self, number: u32) {
  edit timeout = @timeout else return
  if not timeout.probes.has(number) or replace(edit timeout.has_probe_answer, true) { return }
  if number == timeout.probes[0] and timeout.late is [:error(code)] {
    @late_refusals += 1
    @refuse(code)
  }
}

fn Model.hear_event(edit self, event: Event) {
  if event is :finished(outcome) and replace(edit @is_sending, false) {
    match outcome {
      :answered(:sent(id)) => @report(message => :delivered(message.number, id))
      :refused(code) => @refuse(code)
      :unknown(:timed_out) => @timeout = Timeout {}
      else => @doubt()
    }

    return
  }

  @told.push(seen(event))
  if event is :ready { @hear_probe_answer(@last_probe) }
  if event is :probe(request) {
    @last_probe = number_in(request.bytes().utf8_lossy(), "AT+SYNC=")
  }

  if event is :message_start(_) { @is_receiving = true }
  if event is :message_end | :message_damaged { @is_receiving = false }
  if event is :notice(:link_up) and edit @messages.first() is some(oldest) {
    oldest.retry_at = none
  }

  edit timeout = @timeout else return
  match event {
    :probe(_) => timeout.probes.push(@last_probe)
    :late(:answer(:sent(id))) => @report(message => :delivered(message.number, id))
    :late(reply) => timeout.late.push(reply)
    :ready | :notice(:booted) | :garbled | :message_damaged => @doubt()
    else => {}
  }
}

fn number_in(line: Str, prefix: Str) -> u32 {
  u32(line.trim().trim_prefix(prefix).to_int() else panic("a probe has a number"))
}

fn Model.read(edit self, bytes: [u8]) {
  var input = Input(bytes)
  loop {
    @expire()
    unread = input.rest
    event = @session.poll(edit input, at(@elapsed))
    used = unread[..unread.size - input.rest.size].utf8_lossy()
    for line in used.lines() {
      if line.starts_with("+SYNC: ") and not @is_receiving {
        number = number_in(line, "+SYNC: ")
        if not (event is some(:ready) and number == @last_probe) {
          @hear_probe_answer(number)
          @expire()
        }
      }
    }

    @hear_event(event else break)
  }

  if @could_send() and @send_at() <= at(@elapsed) {
    _ = @session.submit(:send(@messages[0].text), at(@elapsed + send_timeout))
    @messages[0].retry_at = none
    @is_sending = true
    @told.push(write(@messages[0].text))
  }
}

fn Model.could_send(self) -> Bool {
  @session.is_ready() and not @is_receiving and not @messages.is_empty()
}

fn Model.send_at(self) -> MonotonicTime { max(@messages[0].retry_at else at(0s), @paused_until) }

fn Model.next_deadline(self) -> MonotonicTime? {
  var deadlines = List<MonotonicTime>()
  if @session.next_deadline() is some(deadline) { deadlines.push(deadline) }
  if @could_send() { deadlines.push(@send_at()) }
  if not @may_be_ashore() and @messages.first()?.expiry is some(expiry) { deadlines.push(expiry) }
  deadlines.min()
}

// Some have passed already, and many fall on another deadline.
fn random_expiry(model: Model, edit rng: Rng) -> MonotonicTime? {
  if not model.gives_expiries or rng.chance(0.25) { return none }
  at(model.elapsed + 500ms * (rng.below(40) - 2))
}

fn add(edit box: Outbox, edit model: Model, text: Str, expiry: MonotonicTime?) {
  if text.size > max_bytes {
    expect box.add(text, expiry) fails :too_long
  } else if model.messages.size == max_messages
      or model.messages.sum(message => message.text.size) + text.size > max_bytes {
    expect box.add(text, expiry) fails :full
  } else {
    model.added += 1
    model.messages.push(Message { number: model.added, text, expiry })
    expect box.add(text, expiry) == model.added
  }
}

fn random_line(model: Model, edit rng: Rng) -> Text {
  // Left to chance, the first probe would seldom be answered after just one ERROR.
  if model.timeout is some(timeout) and timeout.late.size == 1 and rng.chance(0.5) {
    return "+SYNC: {timeout.probes[0]}\r\n"
  }

  match rng.below(24) {
    0..=7 if not model.session.is_ready() => "ERROR: {1 + rng.below(3)}\r\n"
    8..=15 if not model.session.is_ready() and not model.session.is_busy() => {
      "+SYNC: {model.last_probe -% u32(rng.below(3))}\r\n"
    }
    16 => "+SENT: {rng.below(99)}\r\nOK\r\n"
    17 => ["+SENT: 7\r\n", "OK\r\n", "+SIG: 3\r\n", "?\r\n", "!BOOT\r\n"][rng.below(5)]
    18 => "!LINK: UP\r\n"
    else => "\r\n"
  }
}

// Does one thing at random to both, and returns the bytes that arrive.
fn act(edit box: Outbox, edit model: Model, edit rng: Rng) -> Text {
  var bytes = ""
  match rng.below(40) {
    0..=5 => add(edit box, edit model, "abcdefg"[rng.below(8)..], random_expiry(model, edit rng))
    6 if model.session.is_ready() => {
      deadline = at(model.elapsed + 2s)
      expect box.submit(:send("own"), deadline) == model.session.submit(:send("own"), deadline)
    }
    7 if rng.chance(0.5) => {
      box.reset()
      model.session.reset()
      if model.timeout is not none and not model.is_receiving { model.doubt() }
    }
    8..=24 if model.is_receiving => bytes = if rng.chance(0.8) { "\r\n" } else { "?\n" }
    8 => bytes = "!MSG: 1,11:!LINK: UP\r\n"
    9..=24 => for _ in 0..=rng.below(3) { bytes += random_line(model, edit rng) }
    25..=29 => model.elapsed += 500ms * rng.below(6)
    else => if model.next_deadline() is some(due) {
      model.elapsed = max(model.elapsed, due - at(0s) - 1us * rng.below(2))
    }
  }

  bytes
}

fn expect_agreement(seed: u32, first_probe: u32, gives_expiries: Bool = false) -> Model {
  session = Session(first_probe, message_limit: 4s)
  var box = Outbox(session, max_messages, max_bytes, send_timeout, retry_wait)
  var model = Model { session, gives_expiries }, rng = random.new(seed)
  for _ in 0..2000 {
    known = model.told.size
    bytes = act(edit box, edit model, edit rng)
    model.read(bytes)
    expect events(edit box, bytes, model.elapsed) == model.told[known..]
    expect box.next_deadline() == model.next_deadline()
    expect box.is_empty() == model.messages.is_empty()
  }

  model
}

test "an outbox agrees with the plain rules, whatever the modem says and when" (seed: u32) {
  _ = expect_agreement(seed, first_probe: each(7, 0xffff_fff0))
}

test "runs against the plain outbox meet late refusals, and every report but `expired`" {
  model = expect_agreement(each(1, 2, 3), first_probe: 0)
  expect model.told.any(event => event is :delivered(_, _))
  expect model.told.any(event => event is :rejected(_, _, _, _))
  expect model.told.any(event => event is :in_doubt(_, _, _))
  expect model.late_refusals >= 5
}

test "an outbox agrees with the plain rules when messages have expiries" (seed: u32) {
  model = expect_agreement(seed, first_probe: 7, gives_expiries: true)
  expect model.told.any(event => event is :expired(_, _))
}
