import satmodem { Input }
import satmodem/outbox { Outbox, OutboxEvent }
import ./helpers { Seen, at, ready_session, seen }

// An outbox's event that owns what it holds.
pub type Told =
  | session(Seen)
  | write(Text)
  | delivered(Int, u32)
  | rejected(Int, u16, Text, MonotonicTime?)
  | in_doubt(Int, Text, MonotonicTime?)
  | expired(Int, Text)

pub fn told(event: OutboxEvent) -> Told {
  match event {
    :session(inner) => :session(seen(inner))
    :write(bytes) => :write(bytes.utf8_lossy())
    :delivered(number, id) => :delivered(number, id)
    :rejected(number, code, bytes, expiry) => :rejected(number, code, bytes.utf8_lossy(), expiry)
    :in_doubt(number, bytes, expiry) => :in_doubt(number, bytes.utf8_lossy(), expiry)
    :expired(number, bytes) => :expired(number, bytes.utf8_lossy())
  }
}

pub fn write(message: Str) -> Told { :write("AT+SEND={message.size}:{message}\r") }

pub fn probe(number: u32) -> Told { :session(:probe("AT+SYNC={number}\r")) }

// Every event that one read leads to.
pub fn poll_all(edit box: Outbox, bytes: [u8], elapsed: Duration) -> List<Told> {
  var input = Input(bytes), found = List<Told>()
  while box.poll(edit input, at(elapsed)) is some(event) { found.push(told(event)) }
  expect input.rest.is_empty()
  found
}

// The first event that one read leads to, which has to use all of it.
pub fn poll_one(edit box: Outbox, bytes: [u8], elapsed: Duration) -> Told? {
  var input = Input(bytes)
  event = box.poll(edit input, at(elapsed))
  expect input.rest.is_empty()
  event.map(told)
}

pub data Line { box: Outbox, read_size: Size }

// Bytes come all at once, or one at a time.
pub fn each_line(take box: Outbox) -> Line { Line { box, read_size: each(1 << 20, 1) } }

// The session's first probe, number 5, has been answered.
pub fn each_ready_line() -> Line { each_line(Outbox(ready_session(first_probe: 5))) }

// A and B were added at time 0, and A has been written.
pub fn each_sending_a() -> Line {
  var line = each_ready_line()
  expect line.box.add("A") == 1 and line.box.add("B") == 2
  expect line.hear("", 0s) == [write("A")]
  expect line.box.next_deadline() == at(30s)
  line
}

pub fn Line.hear(edit self, bytes: [u8], elapsed: Duration) -> List<Told> {
  if bytes.is_empty() { return poll_all(edit @box, bytes, elapsed) }
  var found = List<Told>()
  for chunk in bytes.chunks(@read_size) { found.append(poll_all(edit @box, chunk, elapsed)) }
  found
}
