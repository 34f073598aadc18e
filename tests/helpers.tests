import satmodem { Command, Event, Input, Session }

pub fn at(elapsed: Duration) -> MonotonicTime { MonotonicTime.distant_past() + elapsed }

// Every event that one read leads to.
pub fn events(edit session: Session, bytes: [u8], elapsed: Duration = 0s) -> List<Event> {
  var input = Input(bytes), found = List<Event>()
  while session.poll(edit input, at(elapsed)) is some(event) { found.push(event) }
  expect input.rest.is_empty()
  found
}

pub fn is_probe(event: Event, number: u32) -> Bool {
  event is :probe(request) and request.bytes().utf8_lossy() == "AT+SYNC={number}\r"
}

// Its next probe is number 2.
pub fn ready_session() -> Session {
  var session = Session(first_probe: 1)
  expect events(edit session, "") is [probe] and is_probe(probe, 1)
  expect events(edit session, "+SYNC: 1\r\n") is [:ready]
  session
}

// The command is due by 10s.
pub fn busy_session(command: Command) -> Session {
  var session = ready_session()
  _ = session.submit(command, at(10s))
  session
}
