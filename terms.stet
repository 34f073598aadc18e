// The terms that a Session's claims are written in. None of this is built.
part of satmodem

pub spec fn Session.is_out_of_step(self) -> Bool { not @is_ready() and not @is_busy() }

pub spec fn Session.is_disrupted(self) -> Bool { @tracker.is_disrupted() }

pub spec fn Session.payload_left(self) -> Int { @scanner.payload_left() }

pub spec fn Session.message_left(self) -> Int { @scanner.message_left() }

pub spec fn Session.owes_message_end(self) -> Bool {
  @owes_damage_report or @scanner.is_in_message()
}

pub spec fn Session.is_due(self, now: MonotonicTime) -> Bool {
  @next_deadline() is some(deadline) and deadline <= now
}

// The most events that polling this input could still return. A byte can complete one, and call for
// a probe too.
pub spec fn Session.events_left(self, input: [u8], now: MonotonicTime) -> Int {
  2 * input.size + Int(@owes_damage_report) + @tracker.events_left(now)
}

// The bytes of a read that polling has used so far.
internal spec fn used(bytes: [u8], input: Input) -> [u8] {
  bytes[..max(bytes.size - input.rest.size, 0)]
}

// What those bytes mean to a session that had yet to read them.
internal spec fn Session.heard(self, bytes: [u8], input: Input) -> [Item] {
  @scanner.items_in(used(bytes, input))
}

// News is what a program is told of whatever has become of its commands.
internal spec fn is_news(item: Item) -> Bool {
  item is not :line(:blank | :reply(_) | :probe_answer(_))
}

internal spec fn news_in(event: Event?) -> [Item] {
  match event {
    some(:notice(notice)) => [:line(:notice(notice))]
    some(:message_start(header)) => [:line(:message_header(header))]
    some(:message_bytes(piece)) => scanner.payload_items(piece)
    some(:message_end) => [:message_end]
    some(:message_damaged) => [:message_damaged]
    some(:garbled) => [:garbled]
    some(:finished(_) | :probe(_) | :ready | :late(_) | :unexpected_reply) | none => []
  }
}

internal spec fn replies_in(items: [Item]) -> [Reply] {
  items.filter_map(item => if item is :line(:reply(reply)) { some(reply) } else { none })
}

internal spec fn Session.is_waiting(self) -> Bool { @tracker.command_deadline() is not none }

internal spec fn Session.is_in_step(self) -> Bool { @is_ready() or @is_waiting() }

// Those that have been read since the pending command was submitted.
internal spec fn Session.replies_so_far(self, bytes: [u8], input: Input) -> [Reply] {
  @tracker.held() + replies_in(@heard(bytes, input))
}
