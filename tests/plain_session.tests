// Compares a Session with a plain version of its rules, which takes whole lines and keeps a list of
// its probes. They have to agree on every event, and on when to wake up next.
import random
import satmodem { Answer, Cause, Command, Input, MessageHeader, Outcome, Reply, Session }
import ./helpers { Seen, at, events, probe }

type Asked = check_signal | set_radio | send | send_with_cr

table command_for(asked: Asked) -> Command {
  :check_signal => :check_signal
  :set_radio    => :set_radio(true)
  :send         => :send("a\nb")
  :send_with_cr => :send("a\rb")
}

type Pending { asked: Asked, deadline: MonotonicTime, answer: Answer? = none }

// Every message has this payload.
const payload = "OK\r\n+SYNC: 7\r\n"

type Message { overdue_at: MonotonicTime, has_payload: Bool = false, is_warned_of: Bool = false }

type Silence { warn_from: MonotonicTime, is_warned_of: Bool = false }

type Model {
  interval: Duration,
  message_limit: Duration,
  next_number: u32,
  now: MonotonicTime = at(0s),
  is_in_step: Bool = false,
  only_timed_out: Bool = false,
  pending: Pending? = none,
  message: Message? = none,
  outstanding: List<u32> = [],
  waiting_since: MonotonicTime = at(0s),
  wait: Duration = 0s,
  may_double: Bool = false,
  silence: Silence? = none,
  seen: List<Seen> = [],
}

fn Model.give_up(edit self, cause: Cause) {
  if @pending.take() is not none { @seen.push(:finished(:unknown(cause))) }
  @is_in_step = false
  @only_timed_out = cause is :timed_out
  if cause is :modem_booted | :reset {
    @wait = @interval
    @silence = none
  }
}

fn Model.hear_reply(edit self, reply: Reply) {
  if not @is_in_step {
    if @only_timed_out { @seen.push(:late(reply)) }
    return
  }

  pending = @pending else return @hear_unexpected()
  match (pending.asked, pending.answer, reply) {
    (:check_signal, none, :answer(:signal(_)))
        | (:send | :send_with_cr, none, :answer(:sent(_))) => {
      if reply is :answer(answer) { @pending = Pending { ..pending, answer } }
    }
    (_, some(answer), :ok) => @finish(:answered(answer))
    (:set_radio, _, :ok) => @finish(:done)
    (asked, none, :error(code)) => {
      @finish(:refused(code))
      if asked is :send_with_cr {
        @is_in_step = false
        @only_timed_out = false
      }
    }
    else => @hear_unexpected()
  }
}

fn Model.hear_unexpected(edit self) {
  @seen.push(:unexpected_reply)
  @give_up(:unexpected_reply)
}

fn Model.finish(edit self, outcome: Outcome) {
  @pending = none
  @seen.push(:finished(outcome))
}

fn Model.hear_probe_answer(edit self, number: u32) {
  if @is_in_step { return @hear_unexpected() }
  index = @outstanding.find(number) else return
  @outstanding.remove_range(0, index + 1)
  @silence = none
  if @outstanding.is_empty() {
    @is_in_step = true
    @seen.push(:ready)
  } else {
    @waiting_since = @now
    if replace(edit @may_double, false) { @wait = @wait * 2 }
  }
}

fn Model.lose_message(edit self) {
  if @message.take() is not none { @seen.push(:message_damaged) }
}

fn Model.look_at_clock(edit self) {
  if @pending is some(pending) and @now >= pending.deadline {
    @give_up(:timed_out)
    if pending.answer is some(answer) { @seen.push(:late(:answer(answer))) }
  }

  if edit @message is some(message) and @now >= message.overdue_at and not message.is_warned_of {
    message.is_warned_of = true
    @seen.push(:message_overdue)
  }

  if @is_in_step { return }
  if @outstanding.is_empty() { @wait = @interval } else if @now < @waiting_since + @wait { return }

  if edit @silence is some(silence) {
    if @now >= silence.warn_from and @message is none and not silence.is_warned_of {
      silence.is_warned_of = true
      @seen.push(:modem_silent)
    }
  } else {
    @silence = Silence { warn_from: @now + @message_limit }
  }

  @seen.push(probe(@next_number))
  @outstanding.push(@next_number)
  @next_number = @next_number +% 1
  @waiting_since = @now
  @may_double = true
}

fn Model.next_deadline(self) -> MonotonicTime? {
  var deadlines = List<MonotonicTime>()
  if @pending is some(pending) { deadlines.push(pending.deadline) }
  if not @is_in_step { deadlines.push(@waiting_since + @wait) }
  if @message is some(message) and not message.is_warned_of { deadlines.push(message.overdue_at) }
  deadlines.min()
}

table Said | line: Str          | reply: Reply {
  ok       | "OK\r\n"           | :ok
  error    | "ERROR: 300\r\n"   | :error(300)
  signal   | "+SIG: 3\r\n"      | :answer(:signal(3))
  sent     | "+SENT: 70000\r\n" | :answer(:sent(70_000))
}

// Does one thing at random to both, and returns the bytes that arrive.
fn act(edit session: Session, edit model: Model, edit rng: random.Rng) -> Text {
  match rng.below(21) {
    0..=4 => {
      pending = Pending { asked: Asked.all[rng.below(4)], deadline: model.now + 1s * rng.below(9) }
      is_free = model.is_in_step and model.pending is none
      expect session.is_ready() == is_free and session.is_busy() == (model.pending is not none)
      if is_free {
        _ = session.submit(command_for(pending.asked), pending.deadline)
        model.pending = pending
      }
    }
    5..=14 if model.message is not none => {
      return continue_message(edit session, edit model, rng.below(10))
    }
    5..=8 => {
      // Left to chance, a command would seldom get both lines of its reply.
      said: Said = if model.pending is some(pending) and rng.chance(0.5) {
        match (pending.asked, pending.answer) {
          (:check_signal, none) => :signal
          (:send | :send_with_cr, none) => :sent
          else => :ok
        }
      } else {
        Said.all[rng.below(4)]
      }

      model.hear_reply(said.reply)
      return said.line
    }
    9..=12 => {
      number = model.next_number -% [u32(0), 1, 1, 2, 2, 3, 4, 5, 65_537][rng.below(9)]
      model.hear_probe_answer(number)
      return "+SYNC: {number}\r\n"
    }
    13 => return disrupt(edit session, edit model, rng.below(3))
    14 => {
      model.message = Message { overdue_at: model.now + model.message_limit }
      model.seen.push(:message_start(MessageHeader { id: 1, size: u16(payload.size) }))
      return "!MSG: 1,{payload.size}:"
    }
    15..=17 => model.now += 500ms * rng.below(12)
    else => if model.next_deadline() is some(due) {
      model.now = max(model.now, due - 1us * rng.below(2))
    }
  }

  ""
}

fn continue_message(edit session: Session, edit model: Model, choice: Int) -> Text {
  if choice == 0 {
    session.reset()
    model.lose_message()
    model.give_up(:reset)
    ""
  } else if edit model.message is some(message) and not message.has_payload {
    message.has_payload = true
    model.seen.push(:message_bytes(payload))
    payload
  } else if choice == 1 {
    model.lose_message()
    model.give_up(:garbled)
    "?\n"
  } else {
    model.message = none
    model.seen.push(:message_end)
    "\r\n"
  }
}

fn disrupt(edit session: Session, edit model: Model, choice: Int) -> Text {
  match choice {
    0 => {
      model.seen.push(:notice(:booted))
      model.give_up(:modem_booted)
      "!BOOT\r\n"
    }
    1 => {
      model.seen.push(:garbled)
      model.give_up(:garbled)
      "+SIG: 9\r\n"
    }
    else => {
      // The reset has to forget this half of a line.
      var input = Input("+SI")
      expect session.poll(edit input, model.now) is none
      session.reset()
      model.give_up(:reset)
      ""
    }
  }
}

// Returns all that was seen.
fn expect_agreement(seed: u32, first_probe: u32, interval: Duration) -> List<Seen> {
  var rng = random.new(seed), bytes = "", all = List<Seen>()
  message_limit = [1us, 2s, 5s, 2m][rng.below(4)]
  var session = Session(first_probe, interval, message_limit)
  var model = Model { interval, message_limit, next_number: first_probe }
  for _ in 0..1000 {
    model.look_at_clock()
    found = events(edit session, bytes, model.now - at(0s))
    expect found == replace(edit model.seen, [])
    expect session.next_deadline() == model.next_deadline()
    all.append(found)
    bytes = act(edit session, edit model, edit rng)
  }

  all
}

test "a session agrees with the plain rules, whatever the modem says and when" (seed: u32) {
  _ = expect_agreement(seed, first_probe: each(7, 0xffff_fff0), interval: each(1us, 2s, 7s))
}

test "runs against the plain session meet every kind of outcome" {
  var all = List<Seen>()
  for seed in 0..40 {
    all.append(expect_agreement(u32(seed), first_probe: 0, interval: 2s))
  }

  for outcome in [Outcome.answered(:signal(3)), :answered(:sent(70_000)), :done, :refused(300)] {
    expect all.has(:finished(outcome))
  }

  for cause in Cause.all { expect all.has(:finished(:unknown(cause))) }
  for said in Said.all { expect all.has(:late(said.reply)) }
  for event in [Seen.message_end, :message_damaged, :message_overdue, :modem_silent] {
    expect all.has(event)
  }
}
