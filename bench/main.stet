// Times a Session on each kind of traffic.
import random
import satmodem { Input, Session }

const bytes_per_run = 256 << 20

fn main() {
  var rng = random.new(1)
  notices = "!SIG: 3\r\n!RING: 12\r\n!LINK: DOWN\r\n!LINK: UP\r\n".repeat(1000)
  short_messages = "!MSG: 81,40:{"\r\nOK".repeat(10)}\r\n".repeat(1000)
  largest_message = concat(["!MSG: 81,65535:", rng.bytes(65_535), "\r\n"])

  time_traffic("notices", notices, read_size: 4096)
  time_traffic("notices, a byte at a time", notices, read_size: 1)
  time_traffic("40-byte messages", short_messages, read_size: 4096)
  time_traffic("65,535-byte messages", largest_message, read_size: 4096)
  time_traffic("noise", rng.bytes(1 << 20), read_size: 4096)
  time_commands()
}

fn time_traffic(name: Str, traffic: [u8], read_size: Int) {
  var session = Session(first_probe: 0), events = 0
  rounds = bytes_per_run / traffic.size
  start = Clock.monotonic()
  for _ in 0..rounds {
    for bytes in traffic.chunks(read_size) { events += count_events(edit session, bytes, start) }
  }

  report(name, rounds * traffic.size, events, Clock.monotonic() - start)
}

fn time_commands() {
  var session = Session(first_probe: 0), events = 0
  reply = "+POS: -64774200,-64053800\r\nOK\r\n"
  rounds = bytes_per_run / reply.size
  start = Clock.monotonic()
  for bytes in ["", "+SYNC: 0\r\n"] { _ = count_events(edit session, bytes, start) }
  for _ in 0..rounds {
    _ = session.submit(:locate, start + 1s)
    events += count_events(edit session, reply, start)
  }

  report("commands and replies", rounds * reply.size, events, Clock.monotonic() - start)
}

fn count_events(edit session: Session, bytes: [u8], now: MonotonicTime) -> Int {
  var input = Input(bytes), events = 0
  while session.poll(edit input, now) is not none { events += 1 }
  events
}

fn report(name: Str, bytes: Int, events: Int, elapsed: Duration) {
  speed = (F64(bytes) / 1e6 / elapsed.float_seconds()).to_fixed(0)
  cost = (elapsed.float_seconds() * 1e9 / F64(events)).to_fixed(0)
  Console.print("{name.pad_end(26)}{speed.pad_start(8)} MB/s{cost.pad_start(6)} ns an event")
}
