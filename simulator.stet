// The other end of the serial line, for demos and tests. It spells out the protocol for itself, so
// that it doesn't share the parser's mistakes, and unlike the parser it uses the heap freely.

pub module

import ./satmodem { Bars, Position }

// The codes that follow ERROR.
pub const unknown_command: u16 = 1
pub const no_link: u16 = 2

pub type Payload = List<u8> where it.size <= 65_535

// An OK follows its answer after this long, so that other traffic can come between them.
const pause_before_ok = 10ms

type Scheduled { due: MonotonicTime, line: Text }

pub type Modem {
  pub latency: Duration = 100ms,  // How long the replies to commands written from now on will take.
  pub position: Position = Position { latitude: 0, longitude: 0 },
  pub readonly signal: Bars = 5,
  // What has reached the shore. An index is a message's id.
  pub readonly sent: List<List<u8>> = [],
  is_radio_on: Bool = true,
  mailbox: Deque<Payload> = Deque(),
  next_incoming_id: u32 = 0,
  command: List<u8> = [],      // What has arrived of the next one.
  payload_left: Size? = none,  // This is none until that command's first colon.
  replies: Deque<Scheduled> = Deque(),
  to_host: Deque<u8> = Deque(),
}

pub fn Modem.new() -> Modem { Modem {} }

// Takes bytes from the host, in pieces of any size, and carries out each command that's complete.
pub fn Modem.write(edit self, bytes: [u8], now: MonotonicTime) {
  for byte in bytes {
    command = @receive(byte) else continue
    for index, line in @carry_out(command) {
      @replies.push_back(Scheduled { due: now + @latency + pause_before_ok * index, line })
    }
  }
}

// Returns what the modem has said by now. A slow reply holds up later replies, but not notices.
pub fn Modem.read(edit self, now: MonotonicTime, max_bytes: Size) -> List<u8> {
  while @replies.first() is some(next) and next.due <= now {
    if @replies.pop_front() is some(reply) { @say(reply.line) }
  }

  var bytes = List<u8>()
  while bytes.size < max_bytes and @to_host.pop_front() is some(byte) { bytes.push(byte) }
  bytes
}

pub fn Modem.change_signal(edit self, signal: Bars) {
  had_link = @has_link()
  @signal = signal
  @say("!SIG: {signal}")
  @report_link(had_link)
}

// Passes a message to the host at once.
pub fn Modem.deliver(edit self, payload: Payload) {
  @say(concat(["!MSG: {@next_incoming_id},{payload.size}:", payload]))
  @next_incoming_id += 1
}

// Leaves a message ashore until the host fetches it, and rings.
pub fn Modem.post_mail(edit self, take payload: Payload) {
  @mailbox.push_back(payload)
  @say("!RING: {u16(@mailbox.size)}")
}

// Loses whatever was on its way in either direction.
pub fn Modem.power_cycle(edit self) {
  _ = @take_command()
  @replies = Deque()
  @to_host.clear()
  @is_radio_on = true
  @say("!BOOT")
}

// Returns a command without its closing CR, once all of it has arrived.
fn Modem.receive(edit self, byte: u8) -> List<u8>? {
  if byte == '\r' and @payload_left is none | some(0) { return @take_command() }
  @command.push(byte)
  match @payload_left {
    some(left) => if left > 0 { @payload_left = left - 1 }
    none => if byte == ':' {
      @payload_left = if split_send(@command) is some((size, _)) { size } else { 0 }
    }
  }

  none
}

fn Modem.take_command(edit self) -> List<u8> {
  @payload_left = none
  replace(edit @command, [])
}

// The size that a send announces, and all that follows its colon.
fn split_send(bytes: [u8]) -> (Size, [u8])? {
  (digits, body) = (try bytes.strip_prefix("AT+SEND=")).cut(':')
  (try digits.parse_digits_max(10, 65_535), try body)
}

// Returns the lines of the reply.
fn Modem.carry_out(edit self, command: [u8]) -> List<Text> {
  (verb, argument) = command.cut('=')
  match (verb.utf8(), argument) {
    (some("AT+SIG?"), none) => ["+SIG: {@signal}", "OK"]
    (some("AT+POS?"), none) => ["+POS: {@position.latitude},{@position.longitude}", "OK"]
    (some("AT+SYNC"), some(digits)) if digits.parse_digits_max(10, 0xffff_ffff) is some(number) => {
      ["+SYNC: {number}"]
    }
    (some("AT+RADIO"), some([digit])) if digit is '0' | '1' => {
      had_link = @has_link()
      @is_radio_on = digit == '1'
      @report_link(had_link)
      ["OK"]
    }
    (some("AT+SEND"), _)
        if split_send(command) is some((size, payload)) and payload.size == size => {
      if not @has_link() { return ["ERROR: {no_link}"] }
      @sent.push(payload)
      ["+SENT: {@sent.size - 1}", "OK"]
    }
    (some("AT+MAIL"), none) => {
      if not @has_link() { return ["ERROR: {no_link}"] }
      if @mailbox.pop_front() is some(payload) { @deliver(payload) }
      ["+MAIL: {@mailbox.size}", "OK"]
    }
    else => ["ERROR: {unknown_command}"]
  }
}

fn Modem.has_link(self) -> Bool { @is_radio_on and @signal > 0 }

fn Modem.report_link(edit self, had_link: Bool) {
  if @has_link() != had_link {
    @say(if had_link { "!LINK: DOWN" } else { "!LINK: UP" })
  }
}

fn Modem.say(edit self, line: [u8]) {
  for byte in concat([line, "\r\n"]) { @to_host.push_back(byte) }
}
