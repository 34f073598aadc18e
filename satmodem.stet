// Untangles a satellite modem's replies, notices and binary messages, which share one serial line.
//
// A Session does no input or output, and reads no clock. Give it the bytes that arrive and the
// time, and write each Request that it returns to the modem, whole and in order.

pub module

part proofs/session_rules, proofs/poll_lemmas

must only panic explicitly

import ./src/commands
import ./src/scanner { Item, Scanner, Token }
import ./src/shapes
import ./src/tracker { Disruption, OpenProbe, Silence, Tracker }

pub type Command = commands.Command
pub type Request = commands.Request
pub type Outcome = tracker.Outcome
pub type Cause = tracker.Cause
pub type Answer = shapes.Answer
pub type Reply = shapes.Reply
pub type Notice = shapes.Notice
pub type MessageHeader = shapes.MessageHeader
pub type Position = shapes.Position
pub type Latitude = shapes.Latitude
pub type Longitude = shapes.Longitude
pub type Bars = shapes.Bars

pub type Event =
  | finished(Outcome)  // Each command that `submit` accepts gets exactly one of these.
  | probe(Request)     // Write this to the modem.
  | ready              // The last probe was answered, so commands are accepted again.
  | late(Reply)        // Credited to nothing. It's a timed-out command's, or a probe's refusal.
  | notice(Notice)
  | message_start(MessageHeader)
  | message_bytes([u8])  // The next piece of the payload, as a slice of the input.
  | message_end
  | message_damaged   // This comes in place of `message_end`. Throw the pieces away.
  | message_overdue   // A warning that the message is still open at its limit. It stays open.
  | modem_silent      // A warning that no probe has been answered for as long as that limit.
  | garbled           // A line couldn't be read.
  | unexpected_reply  // A reply fitted no command, or a probe's answer came when none was owed.

// The bytes of one read from the serial line that `poll` hasn't used yet.
pub type Input { pub readonly rest: [u8] }

pub fn Input.new(bytes: [u8]) -> Input { Input { rest: bytes } }

// Why `submit` didn't take a command. Such a command gets no outcome.
pub type NotAccepted = busy | out_of_step | too_long

NotAccepted is Shown {
  fn text(self) -> Text {
    match self {
      :busy => "the last command has no outcome yet"
      :out_of_step => "the modem hasn't answered a probe yet"
      :too_long => "a message can't have more than 65,535 bytes"
    }
  }
}

pub type Session {
  internal readonly scanner: Scanner,
  internal readonly tracker: Tracker,

  // A reset cut a message short, and `poll` hasn't said so yet.
  internal readonly owes_damage_report: Bool = false,
  internal readonly message_limit: Duration,

  // When the open message started. It's none again once that ends or gets its `message_overdue`.
  internal readonly overdue_timer_start: MonotonicTime? = none,
}
  claim if @owes_damage_report { @tracker.is_disrupted() and not @scanner.is_in_message() }
  claim @tracker.waits_between_probes()
  claim if @overdue_timer_start is not none { @scanner.is_in_message() }

// The session begins by probing. It writes a new probe at this interval until the last one is
// answered, and waits longer if the modem turns out to be slow. Pick `first_probe` at random, so
// that an answer to an earlier run's probe can't pass for this one's.
//
// A message that's still open `message_limit` after it started gets one `message_overdue`. If no
// probe is answered for that long, there's one `modem_silent`.
pub fn Session.new(
  first_probe: u32,
  probe_interval: Duration = 2s,
  message_limit: Duration = 2m,
) -> Session {
  require probe_interval > 0s
  require message_limit > 0s

  claim result.is_out_of_step() and result.is_disrupted() and not result.owes_message_end()
  claim result.tracker.awaited_probe() is none and result.tracker.probe_number == first_probe

  Session {
    scanner: Scanner.new(),
    tracker: Tracker.new(first_probe, probe_interval),
    message_limit,
  }
}

// Whether the session can take a command. The modem works on one at a time.
pub fn Session.is_ready(self) -> Bool { @tracker.is_ready() }

// Whether a command has been accepted, and `poll` has yet to return its outcome.
pub fn Session.is_busy(self) -> Bool { @tracker.owes_outcome() }

// Whether `poll` has returned a `message_start`, and has yet to return that message's end.
internal fn Session.is_receiving(self) -> Bool {
  claim result == @owes_message_end()

  @owes_damage_report or @scanner.is_in_message()
}

// Starts a command, and returns the bytes to write for it.
pub fn Session.submit(edit self, command: Command, deadline: MonotonicTime) -> Request
    fails NotAccepted {
  claim never panics
  claim never allocates
  claim succeeds
    == ((old self).is_ready() and not (command is :send(bytes) and bytes.size > 65_535))
  claim if succeeds {
    @is_busy() and @tracker.command_deadline() == deadline
  } else {
    identical(self, old self)
  }

  claim identical(@scanner, (old self).scanner)
  claim @payload_left() == (old self).payload_left()
  claim @owes_message_end() == (old self).owes_message_end()

  claim if succeeds { commands.request_for(command) == result }
  claim if succeeds {
    @tracker.command_may_split() == (command is :send(payload) and payload.has('\r'))
  }

  // It waits for the kind of answer that the protocol gives this command, and for no other.
  claim if succeeds {
    every answer: Answer? { @tracker.wants(answer) == commands.fits(command, answer) }
  }

  request = commands.request_for(command) else fail :too_long
  if @is_busy() { fail :busy }
  if not @is_ready() { fail :out_of_step }
  @tracker.start(commands.kind_wanted(command), deadline, commands.may_split(command))
  request
}

// Returns the next event. Call it until it returns none, after each read and at `next_deadline`.
// The input is used up before the time is looked at, so a reply that has already been read is in
// time, however late the program is in polling.
pub fn Session.poll(edit self, edit input: Input, now: MonotonicTime) -> Event? {
  spec start = Start { session: old self, bytes: old input.rest, now }

  claim never panics
  claim never allocates
  claim terminates

  // The rules are in proofs/session_rules.stet.
  claim start.to(self, input.rest, result).keeps_the_rules()

  if @collect_owed() is some(event) { return event }

  while input.rest.size > 0 {
    invariant start.to(self, input.rest, none).is_quiet()

    spec so_far = start.to(self, input.rest, none)
    event = @read_token(edit input, now).event
    proof parts_join(so_far, self, input.rest, event)
    if event is not none { return event }
  }

  spec all_read = start.to(self, input.rest, none)
  event = @check_time(now)
  proof parts_join(all_read, self, input.rest, event)
  event
}

// What `poll_token` came to. A probe's answer only gives an event if it's the last probe's.
internal data Progress { event: Event?, answered_probe: OpenProbe? = none }

// Like `poll`, but it reads one token at most, even if that's worth no event. So a caller can act
// on an earlier probe's answer before what follows it is read.
internal fn Session.poll_token(edit self, edit input: Input, now: MonotonicTime) -> Progress {
  spec start = Start { session: old self, bytes: old input.rest, now }

  claim if result.event is none and start.bytes.size > 0 {
    start.to(self, input.rest, none).is_quiet() and input.rest.size < start.bytes.size
  } else {
    start.to(self, input.rest, result.event).keeps_the_rules()
  }

  claim start.to(self, input.rest, result.event)
    .closes_probes_by_their_answers(result.answered_probe)

  if @collect_owed() is some(event) { return Progress { event } }
  if input.rest.size > 0 {
    @read_token(edit input, now)
  } else {
    Progress { event: @check_time(now) }
  }
}

// When to call `poll` even if nothing arrives. It may be in the past. A ready session has one
// while a message is open and hasn't been warned of.
pub fn Session.next_deadline(self) -> MonotonicTime? {
  claim (result is none) == (@is_ready() and @overdue_timer_start is none)

  if @owes_damage_report { return MonotonicTime.distant_past() }
  started = @overdue_timer_start else return @tracker.next_deadline()
  overdue_at = started + @message_limit
  if @tracker.next_deadline() is some(deadline) { min(deadline, overdue_at) } else { overdue_at }
}

// Forgets a half-read line or message. The next polls end that message and any pending command.
//
// Call it only after cutting the modem's power and throwing away unread input, or the rest of a
// payload would be read as lines. That's also why a payload never times out by itself.
pub fn Session.reset(edit self) {
  claim @is_busy() == (old self).is_busy() and @is_disrupted()
  claim @owes_message_end() == (old self).owes_message_end() and @message_left() == 0
  claim identical(@scanner, Scanner.new())

  // Only a probe that `poll` returns changes which answer would make the session ready.
  claim @tracker.awaited_probe() == (old @tracker).awaited_probe()
  claim @tracker.probe_number == (old @tracker).probe_number
  claim @tracker.silence() is :ended

  if @scanner.is_in_message() { @owes_damage_report = true }
  @scanner = Scanner.new()
  @overdue_timer_start = none
  @tracker.lose_step(:reset)
}

// A token, a timeout or a reset can lead to several events, and `poll` returns one at a time.
fn Session.collect_owed(edit self) -> Event? {
  if @owes_damage_report {
    @owes_damage_report = false
    return :message_damaged
  }

  if @tracker.collect_given_up() is some(outcome) { return :finished(outcome) }
  :late(:answer(try @tracker.collect_late_answer()))
}

fn Session.read_token(edit self, edit input: Input, now: MonotonicTime) -> Progress {
  spec start = Start { session: old self, bytes: old input.rest, now }

  proved require input.rest.size > 0 and not @owes_event()

  claim input.rest.size < start.bytes.size
  claim if result.event is none { start.to(self, input.rest, none).is_quiet() }
  claim if result.event is not none { start.to(self, input.rest, result.event).keeps_the_rules() }
  claim start.to(self, input.rest, result.event)
    .closes_probes_by_their_answers(result.answered_probe)

  (size, token) = @scanner.scan(input.rest)
  input.rest = input.rest[size..]

  // A payload's bytes don't start the limit again, since they may be notices that it swallowed.
  if token is :line(:message_header(_)) { @overdue_timer_start = now }
  if token is :message_end | :message_damaged { @overdue_timer_start = none }

  prove start.session.heard(start.bytes, input.rest) == token.items()
  answered_probe = if token is :line(:probe_answer(number)) {
    @tracker.open_probe(number)
  } else {
    none
  }

  event = @interpret(token, now)

  // Taking the rules one at a time shows which of them a later change has broken.
  spec call = start.to(self, input.rest, event)
  prove call.reads_on()
  prove call.passes_on_news()
  prove call.keeps_payload_apart()
  prove call.ends_each_message_once()
  prove call.credits_what_was_said()
  prove call.reports_late_replies()
  prove call.is_ready_only_after_probe()
  prove call.loses_step_for_a_reason()
  Progress { event, answered_probe }
}

fn Session.check_time(edit self, now: MonotonicTime) -> Event? {
  spec start = Start { session: old self, bytes: [], now }

  proved require not @owes_event()

  claim start.to(self, [], result).keeps_the_rules()

  if @tracker.collect_timeout(now) is some(outcome) { return :finished(outcome) }
  if @overdue_timer_start is some(started) and now - started >= @message_limit {
    @overdue_timer_start = none
    return :message_overdue
  }

  // All that's left comes with a probe. Most reads end here, so this is only asked once for them.
  if not @tracker.is_probe_due(now) { return none }

  // A probe's answer may be waiting behind an open message, which has a warning of its own.
  if not @scanner.is_in_message() and @tracker.collect_silence(@message_limit, now) {
    return :modem_silent
  }

  :probe(commands.probe(try @tracker.collect_probe(now)))
}

fn Session.interpret(edit self, token: Token, now: MonotonicTime) -> Event? {
  proved require not @owes_damage_report

  claim news_in(result) == token.items().filter(is_news)
  claim replies_in(token.items()) == if token is :line(:reply(reply)) { [reply] } else { [] }
  claim if result is none and @is_in_step() {
    @tracker.held() == (old @tracker).held() + replies_in(token.items())
  }

  // Only an answer with the number of the last probe that was sent counts.
  claim (result is some(:ready))
    == (token is :line(:probe_answer(number)) and (old @tracker).awaited_probe() == number)

  if disruption(token) is some(cause) { @tracker.lose_step(cause) }

  match token {
    :incomplete | :line(:blank) => none
    :line(:reply(reply)) => match @tracker.on_reply(reply) {
      :held | :untrusted => none
      :finished(outcome) => :finished(outcome)
      :late => :late(reply)
      :unexpected => :unexpected_reply
    }
    :line(:probe_answer(number)) => match @tracker.on_probe_answer(number, now) {
      :back_in_step => :ready
      :still_out_of_step => none
      :stray => :unexpected_reply
    }
    :line(:notice(notice)) => :notice(notice)
    :line(:message_header(header)) => :message_start(header)
    :payload(piece) => :message_bytes(piece)
    :message_end => :message_end
    :message_damaged => :message_damaged
    :garbled => :garbled
  }
}

// What was unreadable may have been the command's reply, or the header of a payload that spells
// one. And a modem that has just booted may or may not have heard the command.
table disruption(token: Token) -> Disruption? {
  :garbled or :message_damaged => :garbled
  :line(:notice(:booted))      => :modem_booted
  else                         => none
}
