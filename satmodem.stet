// Untangles a satellite modem's replies, notices and binary messages, which share one serial line.
//
// A Session does no input or output, and reads no clock. Give it the bytes that arrive and the
// time, and write each Request that it returns to the modem, whole and in order.

pub module

part terms

must only panic explicitly

import ./src/commands
import ./src/scanner { Item, Scanner, Token }
import ./src/shapes
import ./src/tracker { Tracker }

pub type Command = commands.Command
pub type Request = commands.Request
pub type Outcome = tracker.Outcome
pub type Cause = tracker.Cause
pub type Answer = shapes.Answer
pub type Reply = shapes.Reply
pub type Notice = shapes.Notice
pub type MessageHeader = shapes.MessageHeader
pub type Position = shapes.Position
pub type Latitude = shapes.Latitude
pub type Longitude = shapes.Longitude
pub type Bars = shapes.Bars

pub type Event =
  | finished(Outcome)  // Each command that `submit` accepts gets exactly one of these.
  | probe(Request)     // Write this to the modem.
  | ready              // The last probe was answered, so commands are accepted again.
  | late(Reply)        // Credited to nothing. It's a timed-out command's, or a probe's refusal.
  | notice(Notice)
  | message_start(MessageHeader)
  | message_bytes([u8])  // The next piece of the payload, as a slice of the input.
  | message_end
  | message_damaged   // This comes in place of `message_end`. Throw the pieces away.
  | garbled           // A line couldn't be read.
  | unexpected_reply  // A reply fitted no command.

// The bytes of one read from the serial line that `poll` hasn't used yet.
pub type Input { pub readonly rest: [u8] }

pub fn Input.new(bytes: [u8]) -> Input { Input { rest: bytes } }

// Why `submit` didn't take a command. Such a command gets no outcome.
pub type NotAccepted = busy | out_of_step | too_long

NotAccepted is Shown {
  fn text(self) -> Text {
    match self {
      :busy => "the last command has no outcome yet"
      :out_of_step => "the modem hasn't answered a probe yet"
      :too_long => "a message can't have more than 65,535 bytes"
    }
  }
}

pub type Session {
  internal readonly scanner: Scanner,
  internal readonly tracker: Tracker,
  owes_damage_report: Bool = false,  // A reset cut a message short, and `poll` hasn't said so yet.
}
  claim if @owes_damage_report { @tracker.is_disrupted() and not @scanner.is_in_message() }
  claim @tracker.waits_between_probes()

// The session begins by probing. It writes a new probe at this interval until the last one is
// answered, and waits longer if the modem turns out to be slow. Pick `first_probe` at random, so
// that an answer to an earlier run's probe can't pass for this one's.
pub fn Session.new(first_probe: u32, probe_interval: Duration = 2s) -> Session {
  require probe_interval > 0s

  claim result.is_out_of_step() and result.is_disrupted() and not result.owes_message_end()

  Session { scanner: Scanner.new(), tracker: Tracker.new(first_probe, probe_interval) }
}

// Whether the session can take a command. The modem works on one at a time.
pub fn Session.is_ready(self) -> Bool { @tracker.is_ready() }

// Whether a command has been accepted, and `poll` has yet to return its outcome.
pub fn Session.is_busy(self) -> Bool { @tracker.owes_outcome() }

// Starts a command, and returns the bytes to write for it.
pub fn Session.submit(edit self, command: Command, deadline: MonotonicTime) -> Request
    fails NotAccepted {
  claim never panics
  claim never allocates
  claim succeeds
    == ((old self).is_ready() and not (command is :send(bytes) and bytes.size > 65_535))
  claim if succeeds {
    @is_busy() and @tracker.command_deadline() == deadline
  } else {
    identical(self, old self)
  }

  claim identical(@scanner, (old self).scanner)
  claim @payload_left() == (old self).payload_left()
  claim @owes_message_end() == (old self).owes_message_end()

  // It waits for the kind of answer that the protocol gives this command, and for no other.
  claim if succeeds {
    every answer: Answer? { @tracker.wants(answer) == commands.fits(command, answer) }
  }

  request = commands.request_for(command) else fail :too_long
  if @is_busy() { fail :busy }
  if not @is_ready() { fail :out_of_step }
  @tracker.start(commands.kind_wanted(command), deadline)
  request
}

// Returns the next event. Call it until it returns none, after each read and at `next_deadline`.
// The input is used up before the time is looked at, so a reply that has already been read is in
// time, however late the program is in polling.
pub fn Session.poll(edit self, edit input: Input, now: MonotonicTime) -> Event? {
  spec before = old self
  spec bytes = old input.rest

  claim never panics
  claim never allocates
  claim terminates

  // It reads on from where it stopped, and returns each notice and each part of a message it meets.
  claim input.rest.size <= bytes.size and input.rest == bytes[bytes.size - input.rest.size..]
  claim identical(@scanner, before.scanner.after(used(bytes, input)))
  claim if before.owes_damage_report {
    result is some(:message_damaged) and input.rest == bytes
  } else {
    news_in(result) == before.heard(bytes, input).filter(is_news)
  }

  // After a header, as many bytes as it counts come back as the message's, and as nothing else.
  claim if result is some(:message_start(header)) { @payload_left() == header.size }
  claim if before.payload_left() > 0 {
    if result is some(:message_bytes(piece)) {
      piece.size == min(before.payload_left(), bytes.size)
        and piece == bytes[..piece.size]
        and input.rest == bytes[piece.size..]
        and @payload_left() == before.payload_left() - piece.size
        and identical(@tracker, before.tracker)
    } else {
      input.rest == bytes
        and @payload_left() == before.payload_left()
        and result is none | some(:finished(:unknown(_)) | :probe(_))
    }
  }

  // Each message that starts gets one end, and has no bytes outside those two.
  claim match result {
    some(:message_start(_)) => not before.owes_message_end() and @owes_message_end()
    some(:message_bytes(_)) => before.payload_left() > 0 and @owes_message_end()
    some(:message_end | :message_damaged) => before.owes_message_end() and not @owes_message_end()
    else => @owes_message_end() == before.owes_message_end()
  }

  // That end comes by the second byte after the payload, or with the first poll after a reset.
  claim if result is some(:message_start(header)) { @message_left() == header.size + 2 }
  claim if before.owes_message_end() and @owes_message_end() {
    @message_left() > 0
      and @message_left() == before.message_left() - (bytes.size - input.rest.size)
  }

  // A command stops being pending just when its outcome is returned, which is by its deadline.
  claim (result is some(:finished(_))) == (before.is_busy() and not @is_busy())
  claim if @is_busy() { before.is_busy() }
  claim if result is none and @is_busy() {
    @tracker.command_deadline() is some(deadline) and now < deadline
  }

  claim @tracker.command_deadline() is none
    or @tracker.command_deadline() == before.tracker.command_deadline()

  // A command's outcome is just what the replies since it was submitted spell.
  claim if result is some(:finished(outcome)) and outcome is not :unknown(_) {
    before.tracker.can_end_with(outcome)
      and before.replies_so_far(bytes, input) == outcome.replies()
      and @is_ready()
  }

  claim if @is_waiting() {
    @tracker.held() == before.replies_so_far(bytes, input)
      and @tracker.wanted() == before.tracker.wanted()
  }

  claim if before.is_ready() and @is_ready() { before.replies_so_far(bytes, input) == [] }

  // The session only falls out of step for a reason: its deadline passed before the end of the
  // reply was read, a reply fitted no outcome, or something disrupted it.
  claim if before.is_in_step() and not @is_in_step() {
    match result {
      some(:finished(:unknown(:timed_out))) => {
        before.tracker.command_deadline() is some(deadline)
          and deadline <= now
          and input.rest.is_empty()
          and before.replies_so_far(bytes, input) is [] | [:answer(_)]
      }
      some(:unexpected_reply) => before.replies_so_far(bytes, input) != []
        and every outcome: Outcome {
          not (before.tracker.can_end_with(outcome)
            and before.replies_so_far(bytes, input).is_prefix_of(outcome.replies()))
        }
      else => result is some(:notice(:booted) | :garbled | :message_damaged)
    }
  }

  // Giving a command up puts the session out of step, and only a probe's answer brings it back.
  claim if result is some(:finished(:unknown(_))) { @is_out_of_step() }
  claim if before.is_out_of_step() { @is_out_of_step() or result is some(:ready) }

  // That's the answer to the last probe that was returned, and nothing after it has been read.
  claim (result is some(:ready))
    == (before.tracker.awaited_probe() is some(number)
      and before.heard(bytes, input).has(:line(:probe_answer(number))))
  claim if result is some(:ready) {
    @is_ready()
      and before.tracker.awaited_probe() is some(number)
      and before.heard(bytes, input).last() == some(:line(:probe_answer(number)))
  }

  // Each probe has the next number.
  claim if result is some(:probe(request)) {
    request == commands.probe(before.tracker.probe_number)
      and @tracker.awaited_probe() == before.tracker.probe_number
  } else {
    @tracker.probe_number == before.tracker.probe_number
      and (result is some(:ready) or @tracker.awaited_probe() == before.tracker.awaited_probe())
  }

  // After a boot or anything unreadable, no reply is even reported until a probe is answered.
  claim if result is some(:notice(:booted) | :garbled | :message_damaged | :unexpected_reply) {
    @is_disrupted()
  }

  claim if before.is_disrupted() and result is not some(:ready) {
    @is_disrupted() and result is not some(:late(_) | :finished(:answered(_) | :done | :refused(_)))
  }

  // Each event brings polling nearer to its end, and then all of the input has been used.
  claim if result is not none {
    @events_left(input.rest, now) < before.events_left(bytes, now)
  }

  claim if result is none { input.rest.is_empty() }

  // A program that sleeps until `next_deadline` misses nothing, and doesn't wake for nothing.
  claim if now < MonotonicTime.distant_future() {
    (if result is none { not @is_due(now) })
      and (if bytes.is_empty() { (result is not none) == before.is_due(now) })
  }

  if @collect_owed() is some(event) { return event }

  while input.rest.size > 0 {
    invariant if before.payload_left() > 0 { input.rest == bytes and identical(self, before) }
    invariant @owes_message_end() == before.owes_message_end() and not @owes_damage_report
    invariant if @owes_message_end() {
      @message_left() == before.message_left() - (bytes.size - input.rest.size)
    }

    invariant @events_left(input.rest, now) <= before.events_left(bytes, now)
    invariant if bytes.is_empty() { identical(self, before) }
    invariant @is_busy() == before.is_busy() and @is_ready() == before.is_ready()
    invariant input.rest.size <= bytes.size and input.rest == bytes[bytes.size - input.rest.size..]
    invariant identical(@scanner, before.scanner.after(used(bytes, input)))
    invariant before.heard(bytes, input).filter(is_news) == []
    invariant @is_waiting() == before.is_waiting() and @tracker.wanted() == before.tracker.wanted()
    invariant if @is_in_step() { @tracker.held() == before.replies_so_far(bytes, input) }

    invariant @tracker.awaited_probe() == before.tracker.awaited_probe()
    invariant if @tracker.awaited_probe() is some(number) {
      not before.heard(bytes, input).has(:line(:probe_answer(number)))
    }

    spec earlier = used(bytes, input)
    spec rest = input.rest
    (size, token) = @scanner.scan(input.rest)
    input.rest = input.rest[size..]
    prove used(bytes, input) == earlier + rest[..size]
    proof scanner.reads_join(before.scanner, earlier, rest[..size])
    prove before.heard(bytes, input) == before.scanner.items_in(earlier) + token.items()
    prove if @is_in_step() {
      before.replies_so_far(bytes, input) == @tracker.held() + replies_in(token.items())
    }

    if @interpret(token, now) is some(event) { return event }
  }

  @tracker.check_deadline(now)
  if @collect_owed() is some(event) { return event }
  :probe(commands.probe(try @tracker.collect_probe(now)))
}

// When to call `poll` even if nothing arrives. It may be in the past.
pub fn Session.next_deadline(self) -> MonotonicTime? {
  claim (result is none) == @is_ready()

  if @owes_damage_report { MonotonicTime.distant_past() } else { @tracker.next_deadline() }
}

// Forgets a half-read line or message. The next polls end that message and any pending command.
//
// Call it only after cutting the modem's power and throwing away unread input, or the rest of a
// payload would be read as lines. That's also why a payload never times out by itself.
pub fn Session.reset(edit self) {
  claim @is_busy() == (old self).is_busy() and @is_disrupted()
  claim @owes_message_end() == (old self).owes_message_end() and @message_left() == 0

  if @scanner.is_in_message() { @owes_damage_report = true }
  @scanner = Scanner.new()
  @tracker.lose_step(:reset)
}

// A token or a reset can lead to several events, and `poll` returns one at a time.
fn Session.collect_owed(edit self) -> Event? {
  if replace(edit @owes_damage_report, false) { return :message_damaged }
  :finished(try @tracker.collect_given_up())
}

fn Session.interpret(edit self, token: Token, now: MonotonicTime) -> Event? {
  proved require not @owes_damage_report

  claim news_in(result) == token.items().filter(is_news)
  claim replies_in(token.items()) == if token is :line(:reply(reply)) { [reply] } else { [] }
  claim if result is none and @is_in_step() {
    @tracker.held() == (old @tracker).held() + replies_in(token.items())
  }

  // Only an answer with the number of the last probe that was sent counts.
  claim (result is some(:ready))
    == (token is :line(:probe_answer(number)) and (old @tracker).awaited_probe() == number)

  if disruption(token) is some(cause) { @tracker.lose_step(cause) }

  match token {
    :incomplete | :line(:blank) => none
    :line(:reply(reply)) => match @tracker.on_reply(reply) {
      :held | :untrusted => none
      :finished(outcome) => :finished(outcome)
      :late => :late(reply)
      :unexpected => :unexpected_reply
    }
    :line(:probe_answer(number)) => if @tracker.on_probe_answer(number, now) {
      :ready
    } else {
      none
    }
    :line(:notice(notice)) => :notice(notice)
    :line(:message_header(header)) => :message_start(header)
    :payload(piece) => :message_bytes(piece)
    :message_end => :message_end
    :message_damaged => :message_damaged
    :garbled => :garbled
  }
}

// What was unreadable may have been the command's reply, or the header of a payload that spells
// one. And a modem that has just booted may or may not have heard the command.
table disruption(token: Token) -> Cause? {
  :garbled or :message_damaged => :garbled
  :line(:notice(:booted))      => :modem_booted
  else                         => none
}
