import satmodem { Command, Event, Input, MessageHeader, Notice, Outcome, Reply, Session }

pub fn at(elapsed: Duration) -> MonotonicTime { MonotonicTime.distant_past() + elapsed }

// Every event that one read leads to.
pub fn events(edit session: Session, bytes: [u8], elapsed: Duration = 0s) -> List<Event> {
  var input = Input(bytes), found = List<Event>()
  while session.poll(edit input, at(elapsed)) is some(event) { found.push(event) }
  expect input.rest.is_empty()
  found
}

pub fn is_probe(event: Event, number: u32) -> Bool {
  event is :probe(request) and request.bytes().utf8_lossy() == "AT+SYNC={number}\r"
}

// Its first probe has been answered.
pub fn ready_session(first_probe: u32 = 1) -> Session {
  var session = Session(first_probe)
  expect events(edit session, "") is [probe] and is_probe(probe, first_probe)
  expect events(edit session, "+SYNC: {first_probe}\r\n") is [:ready]
  session
}

// The command is due by 10s.
pub fn busy_session(command: Command) -> Session {
  var session = ready_session()
  _ = session.submit(command, at(10s))
  session
}

// An event that owns what it holds.
pub type Seen =
  | finished(Outcome)
  | probe(Text)
  | ready
  | late(Reply)
  | notice(Notice)
  | message_start(MessageHeader)
  | message_bytes(Text)
  | message_end
  | message_damaged
  | message_overdue
  | modem_silent
  | garbled
  | unexpected_reply

pub fn seen(event: Event) -> Seen {
  match event {
    :finished(outcome) => :finished(outcome)
    :probe(request) => :probe(request.bytes().utf8_lossy())
    :ready => :ready
    :late(reply) => :late(reply)
    :notice(notice) => :notice(notice)
    :message_start(header) => :message_start(header)
    :message_bytes(piece) => :message_bytes(piece.utf8_lossy())
    :message_end => :message_end
    :message_damaged => :message_damaged
    :message_overdue => :message_overdue
    :modem_silent => :modem_silent
    :garbled => :garbled
    :unexpected_reply => :unexpected_reply
  }
}

pub data Conversation { session: Session, read_size: Size }

// The session's first probe, number 5, has been answered. Bytes come all at once, or one at a time.
pub fn each_conversation(take session: Session = Session(first_probe: 5)) -> Conversation {
  var line = Conversation { session, read_size: each(1 << 20, 1) }
  expect line.hear("") == [:probe("AT+SYNC=5\r")]
  expect line.hear("+SYNC: 5\r\n") == [:ready]
  line
}

// Every event that these bytes lead to, with the pieces of a payload joined.
pub fn Conversation.hear(edit self, bytes: [u8], elapsed: Duration = 0s) -> List<Seen> {
  if bytes.is_empty() { return events(edit @session, bytes, elapsed).map(seen) }
  var found = List<Seen>()
  for chunk in bytes.chunks(@read_size) {
    for event in events(edit @session, chunk, elapsed).map(seen) {
      if event is :message_bytes(piece) and found.last() is some(:message_bytes(earlier)) {
        found[found.size - 1] = :message_bytes(earlier + piece)
      } else {
        found.push(event)
      }
    }
  }

  found
}

pub fn Conversation.send(edit self, text: Str, due: Duration = 5s) {
  _ = @session.submit(:send(text), at(due))
}
