// Queues messages for the shore, and retries each one without ever sending it twice.
//
// An Outbox holds a Session, and is called in its place. Like a session, it does no input or output
// and reads no clock. Unlike one, it uses the heap.

pub module

part proofs/outbox_rules

must only panic explicitly

import ./satmodem { Command, Event, Input, NotAccepted, Outcome, Poll, Request, Session }
import ./src/commands
import ./src/delivery { Delivery }
import ./src/scanner { Item }

// Each message that `add` accepts gets exactly one report, in the order added. A report begins with
// the message's number. `rejected` and `in_doubt` end with the bytes and the expiry that `add` was
// given, so that the message can be added again.
pub type OutboxEvent =
  | session(Event)       // Anything but the outcome of one of the outbox's own sends.
  | write(List<u8>)      // Write these bytes to the modem. They're the request for a send.
  | delivered(Int, u32)  // The network gave it this id.
  // It never reached the shore. This is its last refusal's code.
  | rejected(Int, u16, List<u8>, MonotonicTime?)
  | in_doubt(Int, List<u8>, MonotonicTime?)  // It may have reached the shore.
  | expired(Int, List<u8>)                   // It never reached the shore, and its expiry has come.

// Why `add` didn't take a message. Such a message gets no number and no report.
pub type NotAdded = too_long | full

NotAdded is Shown {
  fn text(self) -> Text {
    match self {
      :too_long =>
        "a message can't have more than 65,535 bytes, or more than the outbox's max_bytes"
      :full => "the outbox has no room for the message until earlier ones are reported"
    }
  }
}

type Payload = List<u8> where it.size <= 65_535

internal data Message { bytes: Payload, expiry: MonotonicTime? }

pub type Outbox {
  internal readonly session: Session,
  internal readonly max_messages: Int,
  internal readonly max_bytes: Int,
  internal readonly send_timeout: Duration,
  internal readonly retry_wait: Duration,
  internal readonly queue: Deque<Message> = Deque(),  // Those that haven't been reported.
  internal readonly queued_bytes: Int = 0,
  internal readonly added: Int = 0,
  internal readonly oldest: Delivery = Delivery.new(),

  // No send starts before this. It outlasts the message in doubt that set it, since a modem that
  // reboots at each send would put the next in doubt too.
  internal readonly paused_until: MonotonicTime = MonotonicTime.distant_past(),
}
  claim @queued_bytes == @queue.items().sum(message => message.bytes.size)
  claim @queue.size <= @max_messages and 0 <= @queued_bytes <= @max_bytes
  claim @queue.size <= @added
  claim if @queue.is_empty() { @oldest.stage is :sendable }
  claim @stage_fits_session()

// The session may be in any state. From now on, call the outbox's methods in place of its own.
pub fn Outbox.new(
  take session: Session,
  max_messages: Int = 1000,
  max_bytes: Int = 1 << 20,
  send_timeout: Duration = 30s,
  retry_wait: Duration = 10s,
) -> Outbox {
  require max_messages > 0 and max_bytes > 0
  require send_timeout > 0s and retry_wait > 0s

  claim result.is_empty() and result.added == 0 and identical(result.session, old session)

  Outbox { session, max_messages, max_bytes, send_timeout, retry_wait }
}

// Whether every message has had its report.
pub fn Outbox.is_empty(self) -> Bool { @queue.is_empty() }

// Whether `submit` can take a command.
pub fn Outbox.is_ready(self) -> Bool { @session.is_ready() }

// Keeps a copy of the message, and returns its number, counting from 1. Call `poll` afterward.
//
// No send of it starts at or after its `expiry`. It's reported as expired then, or as soon as older
// messages have had their reports and any send of its own has been refused.
pub fn Outbox.add(edit self, message: [u8], expiry: MonotonicTime? = none) -> Int fails NotAdded {
  spec before = old self
  spec is_too_long = message.size > 65_535 or message.size > before.max_bytes
  spec fits = before.queue.size < before.max_messages
    and before.queued_bytes + message.size <= before.max_bytes

  claim if is_too_long { fails :too_long } else if fits { succeeds } else { fails :full }
  claim if succeeds {
    result == before.added + 1
      and @added == result
      and @messages() == before.messages() + [message]
      and @expiries() == before.expiries() + [expiry]
  } else {
    identical(self, before)
  }

  if message.size > min(65_535, @max_bytes) { fail :too_long }
  if @queue.size >= @max_messages or message.size > @max_bytes - @queued_bytes { fail :full }
  @queue.push_back(Message { bytes: copy message, expiry })
  @queued_bytes += message.size
  @added += 1
  @added
}

// Starts a command of the program's own, as `Session.submit` does. It fails with `busy` during one
// of the outbox's sends too.
pub fn Outbox.submit(edit self, command: Command, deadline: MonotonicTime) -> Request
    fails NotAccepted {
  @session.submit(command, deadline)
}

// Returns the next event. Call it until it returns none, after each read, after `add` and at
// `next_deadline`. A send comes last, so a command that's submitted in response to an event goes
// first.
pub fn Outbox.poll(edit self, edit input: Input, now: MonotonicTime) -> OutboxEvent? {
  spec before = old self
  spec bytes = old input.rest
  spec work = before.steps_left(bytes, now)

  claim never panics
  claim terminates

  // The rules are in proofs/outbox_rules.stet.
  claim @follows(before, result)
  claim before.expiry_allows(result, now)
  claim @pauses_after_doubt(before, result, now)
  claim if before.owes_expiry(now) { result is some(:expired(_, _)) and input.rest == bytes }
  claim @keeps_to_next_deadline(before, bytes, now, result)
  claim if result is some(:write(_)) { @has_just_sent(now) }
  claim if result is none | some(:write(_)) { input.rest.is_empty() }
  claim if result is not none { @steps_left(input.rest, now) < work }

  loop {
    invariant @follows(before, none) and @steps_left(input.rest, now) <= work
    invariant if bytes.is_empty() { input.rest.is_empty() and @is_due(now) == before.is_due(now) }
    invariant if before.owes_expiry(now) { @owes_expiry(now) and input.rest == bytes }
    decreases @steps_left(input.rest, now)

    match @step(edit input, now) {
      :event(event) => return event
      :send_ended(_) | :quiet => {}
      :idle => return none
    }
  }
}

// When to call `poll` even if nothing arrives. It may be in the past. A retry only counts if its
// send could start, and an expiry if it could be reported.
pub fn Outbox.next_deadline(self) -> MonotonicTime? {
  // Nothing but an incoming message that has been warned of leaves a queued one with no deadline.
  claim if result is none and not @is_empty() {
    @session.owes_message_end() and @session.overdue_timer_start is none
  }

  claim if @session.next_deadline() is some(due) { result is some(wakes_at) and wakes_at <= due }
  claim every now: MonotonicTime {
    if @owes_expiry(now) { result is some(wakes_at) and wakes_at <= now }
  }

  if @oldest.stage is :settled(_) { return MonotonicTime.distant_past() }

  // Whenever a send could start, the session has no deadline of its own.
  other_work = @next_send() else @session.next_deadline()
  expiry = @next_expiry() else return other_work
  if other_work is some(due) { min(due, expiry) } else { expiry }
}

// Resets the session, so read `Session.reset` first. A message whose send was under way is in
// doubt, and the others are kept, as is a retry wait.
pub fn Outbox.reset(edit self) {
  @session.reset()

  // If that cut a message short, the `message_damaged` comes first, and has the same effect.
  if not @session.is_receiving() { @oldest.on_late_replies_over() }
}

// What one step of polling came to.
internal type Step =
  | event(OutboxEvent)
  | send_ended(Outcome)  // The program isn't told, but a report may follow.
  | quiet                // Bytes were read, and they're worth no event.
  | idle

internal fn Outbox.step(edit self, edit input: Input, now: MonotonicTime) -> Step {
  spec before = old self
  spec bytes = old input.rest

  claim @follows(before, result.as_event())
  claim before.expiry_allows(result.as_event(), now)
  claim @pauses_after_doubt(before, result.as_event(), now)
  claim before.owes_expiry(now) == (result is :event(:expired(_, _)))
  claim result.uses_session_rightly(
    result.as_poll(before.session, @session, bytes, input.rest, now)
  )
  claim @goes_by_what_it_heard(before, before.session.heard(bytes, input.rest), result)
  claim if result is :send_ended(_) | :quiet {
    if bytes.is_empty() {
      input.rest.is_empty() and before.is_due(now) and @is_due(now)
    }
  } else {
    @keeps_to_next_deadline(before, bytes, now, result.as_event())
  }

  claim if result is :event(:write(_)) { @has_just_sent(now) }
  claim if result is :idle | :event(:write(_)) { input.rest.is_empty() }
  claim if result is not :idle { @steps_left(input.rest, now) < before.steps_left(bytes, now) }

  if @collect_report(now) is some(report) { return :event(report) }

  had_input = input.rest.size > 0
  if @poll_session(edit input, now) is some(step) { return step }
  if had_input { return :quiet }
  if @start_send(now) is some(request) { :event(:write(request)) } else { :idle }
}

// Tells the oldest message what the session makes of one token. Returns none if there's no event.
fn Outbox.poll_session(edit self, edit input: Input, now: MonotonicTime) -> Step? {
  progress = @session.poll_token(edit input, now)

  // This goes before the `ready` that may come with it, since it can show that a late ERROR was the
  // send's refusal, and `ready` would put the message in doubt.
  if progress.answered_probe is some(probe) { @oldest.on_probe_answer(probe, now) }

  event = try progress.event
  if event is :finished(outcome) and @oldest.stage is :sending {
    @oldest.on_outcome(outcome, now)
    return :send_ended(outcome)
  }

  observe(edit @oldest, event)
  :event(:session(event))
}

fn observe(edit oldest: Delivery, event: Event) {
  match event {
    :late(reply) => oldest.on_late_reply(reply)
    :ready | :notice(:booted) | :garbled | :message_damaged => oldest.on_late_replies_over()
    :notice(:link_up) => oldest.on_link_up()
    else => {}
  }
}

fn Outbox.collect_report(edit self, now: MonotonicTime) -> OutboxEvent? {
  if @next_expiry() is some(expiry) and now >= expiry {
    (number, message) = @remove_oldest()
    return :expired(number, message.bytes)
  }

  :settled(fate) = @oldest.stage else return none
  (number, message) = @remove_oldest()
  match fate {
    :delivered(id) => :delivered(number, id)
    :rejected(code) => :rejected(number, code, message.bytes, message.expiry)
    :in_doubt => {
      @paused_until = now + @retry_wait
      :in_doubt(number, message.bytes, message.expiry)
    }
  }
}

// Returns it with its number.
fn Outbox.remove_oldest(edit self) -> (Int, Message) {
  message = @queue.pop_front() else panic("only a queued message is reported")
  @queued_bytes -= message.bytes.size
  @oldest = Delivery.new()
  (@added - @queue.size, message)
}

// Reports come in order, so only the oldest message can expire. It can't while a send may have
// taken it to the shore, since the report would be false.
fn Outbox.next_expiry(self) -> MonotonicTime? {
  match @oldest.stage {
    :sendable | :refused(_) => @queue.first()?.expiry
    :sending | :timed_out(_) | :settled(_) => none
  }
}

// When the oldest message is due to be written, unless something other than time holds it up.
fn Outbox.next_send(self) -> MonotonicTime? {
  if @queue.is_empty() or not @session.is_ready() or @session.is_receiving() { return none }

  match @oldest.stage {
    :sendable => @paused_until
    :refused(since) => max(since + @retry_wait, @paused_until)
    :sending | :timed_out(_) | :settled(_) => none
  }
}

fn Outbox.start_send(edit self, now: MonotonicTime) -> List<u8>? {
  if now < try @next_send() { return none }
  request = @session.submit(:send(@queue[0].bytes), now + @send_timeout) catch _ {
    panic("a ready session takes any message that `add` did")
  }

  @oldest.start()
  request.bytes()
}
