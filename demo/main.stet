// A research vessel sends three readings through the simulated modem. A squall holds up the reply
// to the second, and meanwhile a message arrives that spells a reply of its own.
import satmodem { Event, Input, Request, Session }
import satmodem/simulator { Modem }
import ./watchdog { Watchdog }

const readings: List<Text> = ["cast 1: 4.2 C", "cast 2: 3.9 C", "cast 3: 3.1 C"]
const timeout = 5s

// The demo keeps its own time, so that it needn't wait. A real program uses Clock.monotonic().
const departure = MonotonicTime.distant_past()

type Vessel {
  session: Session,
  modem: Modem = Modem.new(),
  read_size: Size = 16,
  now: MonotonicTime = departure,
  submitted: Size = 0,
  message: List<u8> = [],
  watchdog: Watchdog = Watchdog.new(),
}

fn main() {
  // A real program picks the first probe's number at random.
  var vessel = Vessel { session: Session(first_probe: 7001, probe_interval: 3s) }
  while vessel.submitted < readings.size or vessel.session.is_busy() {
    vessel.run_weather()
    vessel.listen()
    vessel.send_next_reading()
    vessel.now += 100ms
  }
}

fn Vessel.send_next_reading(edit self) {
  reading = readings.get(@submitted) else return
  if not @session.is_ready() { return }
  @write(@session.submit(:send(reading), deadline: @now + timeout))
  @submitted += 1
}

fn Vessel.listen(edit self) {
  @read(@read_size)
  while @watchdog.next_remedy() is some(remedy) {
    match remedy {
      :read_all_waiting => @read(Size.largest())
      :power_cycle => @restart_modem()
    }
  }
}

fn Vessel.read(edit self, max_bytes: Size) {
  bytes = @modem.read(@now, max_bytes)
  var input = Input(bytes)
  while @session.poll(edit input, @now) is some(event) {
    @handle(event)
    if @watchdog.observe(event) is :stop_polling { return }
  }
}

fn Vessel.handle(edit self, event: Event) {
  match event {
    :probe(request) => @write(request)
    :ready => @log("in step")
    :finished(outcome) => @log("reading {@submitted}: {outcome}")
    :late(reply) => @log("late, and credited to nothing: {reply}")
    :notice(notice) => @log("notice: {notice}")
    :message_start(_) => @message.clear()
    :message_bytes(piece) => @message.extend(piece)
    :message_end => @log("message: {printable(@message)}")
    :message_damaged => @log("a message was damaged")
    :message_overdue | :modem_silent => {}  // The watchdog acts on these.
    :garbled | :unexpected_reply => @log("trouble on the line")
  }
}

// With a real port, also discard what it has received and you haven't read.
fn Vessel.restart_modem(edit self) {
  @log("the modem has stalled, so it's being restarted")
  @modem.power_cycle()
  @session.reset()
  @read(@read_size)
}

fn Vessel.write(edit self, request: Request) {
  bytes = request.bytes()
  @log("wrote {printable(bytes)}")
  @modem.write(bytes, @now)
}

fn Vessel.run_weather(edit self) {
  match (@now - departure).ms() {
    200 => {
      @modem.change_signal(1)
      @modem.latency = 9s
    }
    2000 => @modem.deliver(copy "\r\n+SENT: 99\r\nOK\r\n".bytes)
    4000 => {
      @modem.change_signal(4)
      @modem.latency = 100ms
    }
    else => {}
  }
}

fn Vessel.log(self, text: Str) {
  Console.print("{(@now - departure).float_seconds().to_fixed(1)}s  {text}")
}

fn printable(bytes: [u8]) -> Text { bytes.map(escaped).join("") }

table escaped(byte: u8) -> Text {
  '\r'      => `\r`
  '\n'      => `\n`
  ' '..='~' => "{Char(byte)}"
  else      => "\\x{byte.hex(2)}"
}
