// Holds a conversation with a session or an outbox, in which the test speaks for the modem.
import satmodem { Command, Event, Input, MessageHeader, Notice, Outcome, Reply, Session }
import satmodem/outbox { Outbox, OutboxEvent }

pub fn at(elapsed: Duration) -> MonotonicTime { MonotonicTime.distant_past() + elapsed }

// An event that owns what it holds. An outbox's `session(event)` is seen as that event.
pub type Seen =
  | finished(Outcome)
  | probe(Text)
  | ready
  | late(Reply)
  | notice(Notice)
  | message_start(MessageHeader)
  | message_bytes(Text)
  | message_end
  | message_damaged
  | message_overdue
  | modem_silent
  | garbled
  | unexpected_reply
  // Only an outbox gives these.
  | write(Text)
  | delivered(Int, u32)
  | rejected(Int, u16, Text, MonotonicTime?)
  | in_doubt(Int, Text, MonotonicTime?)
  | expired(Int, Text)

pub fn probe(number: Int) -> Seen { :probe("AT+SYNC={number}\r") }

pub fn write(message: Str) -> Seen { :write("AT+SEND={message.size}:{message}\r") }

pub fn seen(event: Event) -> Seen {
  match event {
    :finished(outcome) => :finished(outcome)
    :probe(request) => :probe(request.bytes().utf8_lossy())
    :ready => :ready
    :late(reply) => :late(reply)
    :notice(notice) => :notice(notice)
    :message_start(header) => :message_start(header)
    :message_bytes(piece) => :message_bytes(piece.utf8_lossy())
    :message_end => :message_end
    :message_damaged => :message_damaged
    :message_overdue => :message_overdue
    :modem_silent => :modem_silent
    :garbled => :garbled
    :unexpected_reply => :unexpected_reply
  }
}

pub fn seen_from_outbox(event: OutboxEvent) -> Seen {
  match event {
    :session(inner) => seen(inner)
    :write(bytes) => :write(bytes.utf8_lossy())
    :delivered(number, id) => :delivered(number, id)
    :rejected(number, code, bytes, expiry) => :rejected(number, code, bytes.utf8_lossy(), expiry)
    :in_doubt(number, bytes, expiry) => :in_doubt(number, bytes.utf8_lossy(), expiry)
    :expired(number, bytes) => :expired(number, bytes.utf8_lossy())
  }
}

// The program's end of the serial line.
pub trait Host {
  poll_seen(edit self, edit input: Input, now: MonotonicTime) -> Seen?
}

pub Session is Host {
  fn poll_seen(edit self, edit input: Input, now: MonotonicTime) -> Seen? {
    @poll(edit input, now).map(seen)
  }
}

pub Outbox is Host {
  fn poll_seen(edit self, edit input: Input, now: MonotonicTime) -> Seen? {
    @poll(edit input, now).map(seen_from_outbox)
  }
}

// Every event that one read leads to.
pub fn events<H: Host + Owned>(edit host: H, bytes: [u8], elapsed: Duration = 0s) -> List<Seen> {
  var input = Input(bytes), found = List<Seen>()
  while host.poll_seen(edit input, at(elapsed)) is some(event) { found.push(event) }
  expect input.rest.is_empty()
  found
}

pub data Conversation<H: Host + Owned> { host: H, read_size: Size }

// Bytes come all at once, or one at a time.
pub fn each_conversation<H: Host + Owned>(take host: H) -> Conversation<H> {
  Conversation { host, read_size: each(1 << 20, 1) }
}

// Every event that these bytes lead to. Where reads split a payload, its pieces are joined.
pub fn Conversation.hear(edit self, bytes: [u8], elapsed: Duration = 0s) -> List<Seen> {
  if bytes.is_empty() { return @hear_in_one_read(bytes, elapsed) }
  var found = List<Seen>()
  for chunk in bytes.chunks(@read_size) {
    var next = @hear_in_one_read(chunk, elapsed)
    if found.last() is some(:message_bytes(earlier))
        and next.first() is some(:message_bytes(piece)) {
      found[found.size - 1] = :message_bytes(earlier + piece)
      next.remove(0)
    }

    found.append(next)
  }

  found
}

// Use this where a probe, a timeout or a send that's due would otherwise come between two reads.
pub fn Conversation.hear_in_one_read(edit self, bytes: [u8], elapsed: Duration) -> List<Seen> {
  events(edit @host, bytes, elapsed)
}

// Polls just once, which has to use all of the bytes.
pub fn Conversation.poll_once(edit self, bytes: [u8], elapsed: Duration) -> Seen? {
  var input = Input(bytes)
  event = @host.poll_seen(edit input, at(elapsed))
  expect input.rest.is_empty()
  event
}

// Its first probe has been answered.
pub fn ready_session(first_probe: u32 = 1) -> Session {
  var session = Session(first_probe)
  expect events(edit session, "") == [probe(first_probe)]
  expect events(edit session, "+SYNC: {first_probe}\r\n") == [:ready]
  session
}

// The command is due by 10s.
pub fn busy_session(command: Command) -> Session {
  var session = ready_session()
  _ = session.submit(command, at(10s))
  session
}

// The session's first probe, number 5, has been answered.
pub fn each_ready_session(
  take session: Session = Session(first_probe: 5),
) -> Conversation<Session> {
  var line = each_conversation(session)
  expect line.hear("") == [probe(5)]
  expect line.hear("+SYNC: 5\r\n") == [:ready]
  line
}

pub fn send(edit session: Session, text: Str, due: Duration = 5s) {
  _ = session.submit(:send(text), at(due))
}

// The session's first probe, number 5, has been answered.
pub fn each_ready_outbox() -> Conversation<Outbox> {
  each_conversation(Outbox(ready_session(first_probe: 5)))
}

// A and B were added at time 0, and A has been written.
pub fn each_sending_a() -> Conversation<Outbox> {
  var line = each_ready_outbox()
  expect line.host.add("A") == 1 and line.host.add("B") == 2
  expect line.hear("", 0s) == [write("A")]
  expect line.host.next_deadline() == at(30s)
  line
}
