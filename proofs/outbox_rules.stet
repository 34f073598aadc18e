// The rules that an Outbox keeps, and the terms that its claims are written in. None of this is
// built.
part of outbox

// Those that haven't been reported, oldest first.
internal spec fn Outbox.messages(self) -> [[u8]] {
  @queue.items().map(message => message.bytes[..])
}

internal spec fn Outbox.expiries(self) -> [MonotonicTime?] {
  @queue.items().map(message => message.expiry)
}

internal spec fn Step.as_event(self) -> OutboxEvent? {
  if self is :event(event) { event } else { none }
}

// A send that's under way is the session's pending command. One that has timed out is never left
// waiting once the session is ready.
spec fn Outbox.stage_fits_session(self) -> Bool {
  match @oldest.stage {
    :sending => {
      @session.is_busy() and if @session.is_waiting() { @session.tracker.wanted() == :sent }
    }
    :timed_out(_) => @session.is_out_of_step()
    :sendable | :refused(_) | :settled(_) => true
  }
}

// Only the oldest message is written or reported, and it leaves the queue just when it's reported.
// The next one then starts with no refusals.
spec fn Outbox.follows(self, before: Outbox, event: OutboxEvent?) -> Bool {
  oldest = before.messages().first()
  oldest_number = before.added - before.queue.size + 1
  is_removed = oldest is not none
    and @messages() == before.messages()[1..]
    and @expiries() == before.expiries()[1..]
    and identical(@oldest, Delivery.new())
  is_kept = @messages() == before.messages() and @expiries() == before.expiries()
  @added == before.added and match event {
    some(:delivered(number, _)) => is_removed and number == oldest_number
    some(
      :rejected(number, _, bytes, _) | :in_doubt(number, bytes, _) | :expired(number, bytes)
    ) => {
      is_removed and number == oldest_number and oldest == bytes[..]
    }
    some(:write(bytes)) => {
      is_kept
        and not @queue.is_empty()
        and commands.request_for(:send(@queue[0].bytes)) is some(request)
        and bytes == request.bytes()
    }
    some(:session(_)) | none => is_kept
  }
}

spec fn Outbox.oldest_is_stale(self, now: MonotonicTime) -> Bool {
  @expiries() is [some(expiry), ..] and expiry <= now
}

spec fn Outbox.expiry_allows(self, event: OutboxEvent?, now: MonotonicTime) -> Bool {
  match event {
    some(:write(_)) => not @oldest_is_stale(now)
    some(:expired(_, _)) => @oldest_is_stale(now)
    some(:rejected(_, _, _, expiry) | :in_doubt(_, _, expiry)) => {
      @expiries() is [given, ..] and expiry == given
    }
    else => true
  }
}

// Nothing holds up the oldest message's expiry but a send of its own, or the report that one led
// to.
spec fn Outbox.owes_expiry(self, now: MonotonicTime) -> Bool {
  @oldest_is_stale(now) and @oldest.stage is :sendable | :refused(_)
}

// Only `in_doubt` moves the end of the pause, and nothing is written before that.
spec fn Outbox.pauses_after_doubt(
  self,
  before: Outbox,
  event: OutboxEvent?,
  now: MonotonicTime,
) -> Bool {
  @retry_wait == before.retry_wait and match event {
    some(:in_doubt(_, _, _)) => @paused_until == now + @retry_wait
    some(:write(_)) => @paused_until == before.paused_until and now >= @paused_until
    else => @paused_until == before.paused_until
  }
}

spec fn Outbox.has_just_sent(self, now: MonotonicTime) -> Bool {
  @session.tracker.command_deadline() == now + @send_timeout
    and not @session.owes_message_end()
    and @messages() is [payload, ..]
    and @session.tracker.command_may_split() == payload.has('\r')
}

// A program that sleeps until `next_deadline` misses nothing, and doesn't wake for nothing.
spec fn Outbox.keeps_to_next_deadline(
  self,
  before: Outbox,
  bytes: [u8],
  now: MonotonicTime,
  event: OutboxEvent?,
) -> Bool {
  if now < MonotonicTime.distant_future() {
    (if event is none { not @is_due(now) })
      and (if bytes.is_empty() { (event is not none) == before.is_due(now) })
  }
}

spec fn Outbox.is_due(self, now: MonotonicTime) -> Bool {
  @next_deadline() is some(deadline) and deadline <= now
}

// The most steps that polling this input could still take. A send gives the session up to three
// more events, and each report or refusal can lead to another send.
internal spec fn Outbox.steps_left(self, input: [u8], now: MonotonicTime) -> Int {
  @session.events_left(input, now)
    + 5 * (input.size + @queue.size)
    + 4 * Int(@oldest.stage is :sendable | :refused(_))
}

internal spec fn Step.as_poll(
  self,
  before: Session,
  after: Session,
  bytes: [u8],
  rest: [u8],
  now: MonotonicTime,
) -> Poll {
  event: Event? = match self {
    :event(:session(inner)) => inner
    :send_ended(outcome) => :finished(outcome)
    else => none
  }

  Poll { before, after, bytes, rest, now, event }
}

// A step polls the session by its own rules, or submits a send, or leaves it alone for a report.
internal spec fn Step.uses_session_rightly(self, call: Poll) -> Bool {
  match self {
    :event(:session(_)) | :send_ended(_) | :idle => call.keeps_the_rules()
    :quiet => call.is_quiet()
    :event(:write(_)) => {
      call.before.is_ready()
        and call.bytes.is_empty()
        and call.after.tracker.wanted() == :sent
        and call.after.tracker.held() == []
        and call.after.tracker.probe_number == call.before.tracker.probe_number
    }
    :event(_) => identical(call.after, call.before) and call.rest == call.bytes
  }
}

// What a step may conclude about the oldest message, and on what evidence.
internal spec fn Outbox.goes_by_what_it_heard(
  self,
  before: Outbox,
  heard: [Item],
  step: Step,
) -> Bool {
  earlier = before.session.tracker
  tracker = @session.tracker
  replies = earlier.held() + satmodem.replies_in(heard)
  late = earlier.owed_as_late() + satmodem.replies_in(heard)
  first_probe = earlier.oldest_open_probe()
  is_confirmed =
    earlier.awaited_probe() is not none and heard == [:line(:probe_answer(first_probe))]
  is_write = step is :event(:write(_))
  if step is :event(:expired(_, _)) {
    return before.oldest.stage is :sendable | :refused(_) and @oldest.stage is :sendable
  }

  is_report = step is :event(:delivered(_, _) | :rejected(_, _, _, _) | :in_doubt(_, _, _))
  is_report == (before.oldest.stage is :settled(_)) and match (before.oldest.stage, @oldest.stage) {
    (:settled(:delivered(id)), :sendable) => step is :event(:delivered(_, given)) and given == id
    (:settled(:rejected(code)), :sendable) =>
      step is :event(:rejected(_, given, _, _)) and given == code
    (:settled(:in_doubt), :sendable) => step is :event(:in_doubt(_, _, _))
    (:sendable | :refused(_), :sending) => is_write
    _ if is_write => false
    (:sendable | :refused(_), :sendable | :refused(_)) => true
    (:sending, :sending) | (:sending | :timed_out(_), :settled(:in_doubt)) => true
    (:sending, :settled(:delivered(id))) =>
      before.session.is_waiting() and replies == [:answer(:sent(id)), :ok]
    (:sending, :settled(:rejected(code))) =>
      before.session.is_waiting() and replies == [:error(code)]
    (:sending, :refused(_)) => before.session.is_waiting() and replies is [:error(_)]
    (:sending, :timed_out(:nothing)) => {
      before.session.is_waiting()
        and tracker.owed_as_late() == replies
        and tracker.awaited_probe() is none
        and step is :send_ended(_)
    }
    (:timed_out(_), :settled(:delivered(id))) => late == [:answer(:sent(id))]
    (:timed_out(:one_error(code)), :settled(:rejected(given))) => is_confirmed and given == code
    (:timed_out(:one_error(_)), :refused(_)) => is_confirmed
    (:timed_out(evidence), :timed_out(next)) => {
      tracker.owed_as_late() == []
        and if next is not :inconclusive {
          tracker.oldest_open_probe() == first_probe
            and (step is :event(:session(:probe(_)))
              or tracker.awaited_probe() == earlier.awaited_probe())
            and (next == evidence
              or (next is :one_error(code)
                and evidence is :nothing
                and satmodem.replies_in(heard) == [:error(code)]))
        }
    }
    else => false
  }
}
