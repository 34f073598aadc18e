// The rules that each call of `poll` keeps, and the terms that a Session's claims are written in.
// None of this is built.
part of satmodem

// One call. It was given `bytes`, and left `rest` of them.
internal spec data Poll {
  before: Session,
  after: Session,
  bytes: [u8],
  rest: [u8],
  now: MonotonicTime,
  event: Event?,
}

spec data Start { session: Session, bytes: [u8], now: MonotonicTime }

spec fn Start.to(self, after: Session, rest: [u8], event: Event?) -> Poll {
  Poll { before: @session, after, bytes: @bytes, rest, now: @now, event }
}

internal spec fn Poll.keeps_the_rules(self) -> Bool {
  opaque
  @reads_on()
    and @passes_on_news()
    and @keeps_payload_apart()
    and @ends_each_message_once()
    and @warns_of_overdue_message()
    and @warns_of_silence()
    and @probes_after_warning()
    and @ends_each_command_once()
    and @credits_what_was_said()
    and @reports_late_replies()
    and @loses_step_for_a_reason()
    and @reports_stray_probe_answer()
    and @is_ready_only_after_probe()
    and @numbers_each_probe()
    and @trusts_nothing_after_disruption()
    and @makes_progress()
    and @keeps_to_next_deadline()
}

internal spec fn Poll.heard(self) -> [Item] { @before.heard(@bytes, @rest) }

spec fn Poll.replies(self) -> [Reply] { @before.replies_so_far(@bytes, @rest) }

// It reads on from where it stopped, as if the bytes came one at a time.
spec fn Poll.reads_on(self) -> Bool {
  @rest.size <= @bytes.size
    and @rest == @bytes[@bytes.size - @rest.size..]
    and identical(@after.scanner, @before.scanner.after(used(@bytes, @rest)))
}

// It returns each notice, garbled line and part of a message that it reads, and makes none up.
spec fn Poll.passes_on_news(self) -> Bool {
  if @before.owes_damage_report {
    @event is some(:message_damaged) and @rest == @bytes
  } else {
    news_in(@event) == @heard().filter(is_news)
  }
}

// After a header, as many bytes as it counts come back as the message's, and as nothing else.
spec fn Poll.keeps_payload_apart(self) -> Bool {
  left = @before.payload_left()
  match @event {
    some(:message_start(header)) => left == 0 and @after.payload_left() == header.size
    some(:message_bytes(piece)) => {
      left > 0
        and piece.size == min(left, @bytes.size)
        and piece == @bytes[..piece.size]
        and @rest == @bytes[piece.size..]
        and @after.payload_left() == left - piece.size
        and identical(@after.tracker, @before.tracker)
    }
    none | some(:finished(:unknown(_)) | :late(_) | :message_overdue | :probe(_)) => {
      if left > 0 { @rest == @bytes and @after.payload_left() == left }
    }
    else => left == 0
  }
}

// Each message that starts gets one end, and has no bytes outside those two. The end comes by the
// second byte after the payload, or with the first poll after a reset.
spec fn Poll.ends_each_message_once(self) -> Bool {
  was_open = @before.owes_message_end()
  is_open = @after.owes_message_end()
  left = @after.message_left()
  is_in_order = match @event {
    some(:message_start(header)) => not was_open and is_open and left == header.size + 2
    some(:message_bytes(_)) => was_open and is_open
    some(:message_end | :message_damaged) => was_open and not is_open
    else => is_open == was_open
  }

  is_in_order
    and if was_open and is_open {
      left > 0 and left == @before.message_left() - (@bytes.size - @rest.size)
    }
}

// A message's limit runs from its start until its end or its warning. The warning comes after the
// input, an outcome and a late answer, and before a probe. It leaves commands and probes alone.
spec fn Poll.warns_of_overdue_message(self) -> Bool {
  since = @after.overdue_timer_start
  is_overdue =
    @before.overdue_timer_start is some(started) and @now - started >= @before.message_limit
  @after.message_limit == @before.message_limit and match @event {
    some(:message_start(_)) => since == @now
    some(:message_end | :message_damaged) => since is none
    some(:message_overdue) => {
      is_overdue
        and since is none
        and @rest.is_empty()
        and (if @before.tracker.command_deadline() is some(deadline) { @now < deadline })
        and not @before.owes_event()
        and identical(@after.tracker, @before.tracker)
    }
    none | some(:modem_silent | :probe(_)) =>
      since == @before.overdue_timer_start and not is_overdue
    else => since == @before.overdue_timer_start
  }
}

// A silence starts with a probe, and ends with a boot or an outstanding probe's answer. Once it has
// lasted for the limit, one warning comes just before a probe, unless a message is open.
spec fn Poll.warns_of_silence(self) -> Bool {
  has_ended = @event is some(:notice(:booted)) or @before.has_probe_answered(@heard())
  silence: Silence = if has_ended { :ended } else { @before.tracker.silence() }
  next = @after.tracker.silence()
  is_owed = silence is :since(started)
    and @now - started >= @before.message_limit
    and not @after.owes_message_end()
  match @event {
    some(:probe(_)) => not is_owed
      and next == if silence is :ended { :since(@now) } else { silence }
    some(:modem_silent) => {
      is_owed
        and next is :warned_of
        and @rest.is_empty()
        and @after.tracker.owes_another_probe(@now)
    }
    else => next == silence
  }
}

// Nothing but more input comes between that warning and its probe.
spec fn Poll.probes_after_warning(self) -> Bool {
  if @before.tracker.silence() is :warned_of
      and @before.tracker.owes_another_probe(@now)
      and not @before.owes_message_end()
      and @bytes.is_empty() {
    @event is some(:probe(_))
  }
}

// A command stops being pending just when its outcome is returned, which is by its deadline.
spec fn Poll.ends_each_command_once(self) -> Bool {
  deadline = @after.tracker.command_deadline()
  (@event is some(:finished(_))) == (@before.is_busy() and not @after.is_busy())
    and (if @after.is_busy() { @before.is_busy() })
    and (if @event is none and @after.is_busy() { deadline is some(due) and @now < due })
    and (deadline is none or deadline == @before.tracker.command_deadline())
}

// A command's outcome is just what the replies since it was submitted spell, and a session that's
// in step passes over no reply. It's then ready, unless it was refused a send that may have split.
spec fn Poll.credits_what_was_said(self) -> Bool {
  if @event is some(:finished(outcome)) and outcome is not :unknown(_) {
    @before.tracker.can_end_with(outcome)
      and @replies() == outcome.replies()
      and if @may_be_owed_more_replies() { @after.is_disrupted() } else { @after.is_ready() }
  } else if @before.is_in_step() and @after.is_in_step() {
    @after.tracker.held() == @replies()
      and @after.tracker.wanted() == @before.tracker.wanted()
      and @after.tracker.command_may_split() == @before.tracker.command_may_split()
  }
}

spec fn Poll.may_be_owed_more_replies(self) -> Bool {
  @event is some(:finished(:refused(_))) and @before.tracker.command_may_split()
}

// An answer that a command had when it timed out is the very next event. After that, each reply
// that's read is returned as late, until the session is ready or disrupted. Nothing else is late.
spec fn Poll.reports_late_replies(self) -> Bool {
  was_owed = @before.tracker.owed_as_late()
  late: [Reply] = if @before.has_only_timed_out() { was_owed + replies_in(@heard()) } else { [] }
  owed: [Reply] = if @event is some(:finished(:unknown(:timed_out))) { @replies() } else { [] }
  late_in(@event) == late
    and @after.tracker.owed_as_late() == owed
    and (if was_owed != [] { @rest == @bytes })
    and match @event {
      some(:finished(:unknown(:timed_out))) => if @before.is_waiting() {
        @after.has_only_timed_out()
      }
      some(:ready | :notice(:booted) | :garbled | :message_damaged) => true
      else => if @before.has_only_timed_out() { @after.has_only_timed_out() }
    }
}

// The session only falls out of step if a deadline passes before the end of the reply is read, if a
// reply fits no outcome, if a probe's answer is read, if a send that may have split is refused, or
// if something disrupts it.
spec fn Poll.loses_step_for_a_reason(self) -> Bool {
  if @after.is_in_step() or not @before.is_in_step() { return true }
  match @event {
    some(:finished(:unknown(:timed_out))) => {
      @before.tracker.command_deadline() is some(deadline)
        and deadline <= @now
        and @rest.is_empty()
        and @replies() is [] | [:answer(_)]
    }
    some(:finished(_)) => @may_be_owed_more_replies()
    some(:unexpected_reply) if @heard().any(is_probe_answer) => true
    some(:unexpected_reply) => {
      @replies() != [] and every outcome: Outcome {
        not (@before.tracker.can_end_with(outcome) and @replies().is_prefix_of(outcome.replies()))
      }
    }
    else => @event is some(:notice(:booted) | :garbled | :message_damaged)
  }
}

// A session that's in step passes over no probe's answer, whatever its number.
spec fn Poll.reports_stray_probe_answer(self) -> Bool {
  if @before.is_in_step() and @heard().any(is_probe_answer) { @event is some(:unexpected_reply) }
}

// Giving a command up puts the session out of step. The answer to the last probe always brings it
// back, before anything more is read, and nothing else does.
spec fn Poll.is_ready_only_after_probe(self) -> Bool {
  awaited = @before.tracker.awaited_probe()
  if @event is some(:ready) {
    @after.is_ready()
      and awaited is some(number)
      and @heard().last() == some(:line(:probe_answer(number)))
  } else {
    (if @before.is_out_of_step() or @event is some(:finished(:unknown(_))) {
      @after.is_out_of_step()
    }) and not (awaited is some(number) and @heard().has(:line(:probe_answer(number))))
  }
}

// Each probe has the next number, and is the one whose answer is awaited.
spec fn Poll.numbers_each_probe(self) -> Bool {
  number = @before.tracker.probe_number
  awaited = @after.tracker.awaited_probe()
  if @event is some(:probe(request)) {
    request == commands.probe(number) and awaited == number
  } else {
    @after.tracker.probe_number == number
      and (@event is some(:ready) or awaited == @before.tracker.awaited_probe())
  }
}

// This is for a call that reads one token at most. Only reading a probe's answer closes it, along
// with any before it, and the call says whether there were any.
spec fn Poll.closes_probes_by_their_answers(self, answered: OpenProbe?) -> Bool {
  was_oldest = @before.tracker.oldest_open_probe()
  oldest = @after.tracker.oldest_open_probe()
  if answered is none { return oldest == was_oldest }
  @before.tracker.awaited_probe() is not none
    and @heard() == [:line(:probe_answer(oldest -% 1))]
    and @event is none | some(:ready)
    and (answered is some(:oldest)) == (oldest -% 1 == was_oldest)
}

// After a boot or anything unreadable, no reply is even reported until a probe is answered.
spec fn Poll.trusts_nothing_after_disruption(self) -> Bool {
  match @event {
    some(:notice(:booted) | :garbled | :message_damaged | :unexpected_reply) =>
      @after.is_disrupted()
    some(:late(_) | :finished(:answered(_) | :done | :refused(_))) => not @before.is_disrupted()
    some(:ready) => true
    else => if @before.is_disrupted() { @after.is_disrupted() }
  }
}

// Each event brings polling nearer to its end, and then all of the input has been used.
spec fn Poll.makes_progress(self) -> Bool {
  if @event is none {
    @rest.is_empty()
  } else {
    @after.events_left(@rest, @now) < @before.events_left(@bytes, @now)
  }
}

// A program that sleeps until `next_deadline` misses nothing, and doesn't wake for nothing.
spec fn Poll.keeps_to_next_deadline(self) -> Bool {
  if @now < MonotonicTime.distant_future() {
    (if @event is none { not @after.is_due(@now) })
      and (if @bytes.is_empty() { (@event is not none) == @before.is_due(@now) })
  }
}

pub spec fn Session.is_out_of_step(self) -> Bool { not @is_ready() and not @is_busy() }

pub spec fn Session.is_disrupted(self) -> Bool { @tracker.is_disrupted() }

pub spec fn Session.payload_left(self) -> Int { @scanner.payload_left() }

pub spec fn Session.message_left(self) -> Int { @scanner.message_left() }

pub spec fn Session.owes_message_end(self) -> Bool {
  @owes_damage_report or @scanner.is_in_message()
}

pub spec fn Session.is_due(self, now: MonotonicTime) -> Bool {
  @next_deadline() is some(deadline) and deadline <= now
}

// The most events that polling this input could still return. A byte can complete one, and call for
// a probe or a warning too.
pub spec fn Session.events_left(self, input: [u8], now: MonotonicTime) -> Int {
  2 * input.size
    + Int(@owes_damage_report)
    + Int(@overdue_timer_start is not none)
    + @tracker.events_left(now)
}

// The bytes of a read that polling has used so far.
internal spec fn used(bytes: [u8], rest: [u8]) -> [u8] { bytes[..max(bytes.size - rest.size, 0)] }

// What those bytes mean to a session that had yet to read them.
internal spec fn Session.heard(self, bytes: [u8], rest: [u8]) -> [Item] {
  @scanner.items_in(used(bytes, rest))
}

// News is what a program is told of whatever has become of its commands.
internal spec fn is_news(item: Item) -> Bool {
  item is not :line(:blank | :reply(_) | :probe_answer(_))
}

internal spec fn news_in(event: Event?) -> [Item] {
  match event {
    some(:notice(notice)) => [:line(:notice(notice))]
    some(:message_start(header)) => [:line(:message_header(header))]
    some(:message_bytes(piece)) => scanner.payload_items(piece)
    some(:message_end) => [:message_end]
    some(:message_damaged) => [:message_damaged]
    some(:garbled) => [:garbled]
    some(:finished(_) | :probe(_) | :ready | :late(_) | :unexpected_reply) | none => []
    some(:message_overdue | :modem_silent) => []
  }
}

internal spec fn late_in(event: Event?) -> [Reply] {
  if event is some(:late(reply)) { [reply] } else { [] }
}

internal spec fn is_probe_answer(item: Item) -> Bool { item is :line(:probe_answer(_)) }

internal spec fn Session.has_probe_answered(self, items: [Item]) -> Bool {
  items.any(item => item is :line(:probe_answer(number)) and @tracker.is_outstanding(number))
}

internal spec fn replies_in(items: [Item]) -> [Reply] {
  items.filter_map(item => if item is :line(:reply(reply)) { some(reply) } else { none })
}

internal spec fn Session.is_waiting(self) -> Bool { @tracker.command_deadline() is not none }

internal spec fn Session.is_in_step(self) -> Bool { @is_ready() or @is_waiting() }

internal spec fn Session.has_only_timed_out(self) -> Bool {
  @is_out_of_step() and not @is_disrupted()
}

// Those that have been read since the pending command was submitted.
internal spec fn Session.replies_so_far(self, bytes: [u8], rest: [u8]) -> [Reply] {
  @tracker.held() + replies_in(@heard(bytes, rest))
}
