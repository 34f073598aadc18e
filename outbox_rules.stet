// The rules that an Outbox keeps, and the terms that its claims are written in. None of this is
// built.
part of outbox

// Those that haven't been reported, oldest first.
internal spec fn Outbox.messages(self) -> [[u8]] { @queue.items().map(message => message[..]) }

internal spec fn Step.as_event(self) -> OutboxEvent? {
  if self is :event(event) { event } else { none }
}

// A send that's under way is the session's pending command. One that has timed out is never left
// waiting once the session is ready.
spec fn Outbox.stage_fits_session(self) -> Bool {
  match @oldest.stage {
    :sending => {
      @session.is_busy() and if @session.is_waiting() { @session.tracker.wanted() == :sent }
    }
    :timed_out(_) => @session.is_out_of_step()
    :unsent | :refused(_) | :settled(_) => true
  }
}

// Only the oldest message is written or reported, and it leaves the queue just when it's reported.
spec fn Outbox.follows(self, before: Outbox, event: OutboxEvent?) -> Bool {
  oldest = before.messages().first()
  oldest_number = before.added - before.queue.size + 1
  is_removed = oldest is not none and @messages() == before.messages()[1..]
  is_kept = @messages() == before.messages()
  @added == before.added and match event {
    some(:delivered(number, _)) => is_removed and number == oldest_number
    some(:rejected(number, _, bytes) | :in_doubt(number, bytes)) => {
      is_removed and number == oldest_number and oldest == bytes[..]
    }
    some(:write(bytes)) => {
      is_kept
        and not @queue.is_empty()
        and commands.request_for(:send(@queue[0])) is some(request)
        and bytes == request.bytes()
    }
    some(:session(_)) | none => is_kept
  }
}
