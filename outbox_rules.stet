// The rules that an Outbox keeps, and the terms that its claims are written in. None of this is
// built.
part of outbox

// Those that haven't been reported, oldest first.
internal spec fn Outbox.messages(self) -> [[u8]] { @queue.items().map(message => message[..]) }

internal spec fn Step.as_event(self) -> OutboxEvent? {
  if self is :event(event) { event } else { none }
}

// A send that's under way is the session's pending command. One that has timed out is never left
// waiting once the session is ready.
spec fn Outbox.stage_fits_session(self) -> Bool {
  match @oldest.stage {
    :sending => {
      @session.is_busy() and if @session.is_waiting() { @session.tracker.wanted() == :sent }
    }
    :timed_out(_) => @session.is_out_of_step()
    :unsent | :refused(_) | :settled(_) => true
  }
}

// Only the oldest message is written or reported, and it leaves the queue just when it's reported.
spec fn Outbox.follows(self, before: Outbox, event: OutboxEvent?) -> Bool {
  oldest = before.messages().first()
  oldest_number = before.added - before.queue.size + 1
  is_removed = oldest is not none and @messages() == before.messages()[1..]
  is_kept = @messages() == before.messages()
  @added == before.added and match event {
    some(:delivered(number, _)) => is_removed and number == oldest_number
    some(:rejected(number, _, bytes) | :in_doubt(number, bytes)) => {
      is_removed and number == oldest_number and oldest == bytes[..]
    }
    some(:write(bytes)) => {
      is_kept
        and not @queue.is_empty()
        and commands.request_for(:send(@queue[0])) is some(request)
        and bytes == request.bytes()
    }
    some(:session(_)) | none => is_kept
  }
}

spec fn Outbox.has_just_sent(self, now: MonotonicTime) -> Bool {
  @session.tracker.command_deadline() == now + @send_timeout and not @session.owes_message_end()
}

// A program that sleeps until `next_deadline` misses nothing, and doesn't wake for nothing.
spec fn Outbox.keeps_to_next_deadline(
  self,
  before: Outbox,
  bytes: [u8],
  now: MonotonicTime,
  event: OutboxEvent?,
) -> Bool {
  if now < MonotonicTime.distant_future() {
    (if event is none { not @is_due(now) })
      and (if bytes.is_empty() { (event is not none) == before.is_due(now) })
  }
}

spec fn Outbox.is_due(self, now: MonotonicTime) -> Bool {
  @next_deadline() is some(deadline) and deadline <= now
}

// The most steps that polling this input could still take. A send gives the session up to three
// more events, and each report or refusal can lead to another send.
internal spec fn Outbox.steps_left(self, input: [u8], now: MonotonicTime) -> Int {
  @session.events_left(input, now)
    + 5 * (input.size + @queue.size)
    + 4 * Int(@oldest.stage is :unsent | :refused(_))
}
