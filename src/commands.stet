// Everything that can be said to the modem, and the kind of answer that each command is owed.
import ./shapes { Answer }

pub type Command =
  | check_signal
  | locate
  | send([u8])
  | fetch_mail  // If a message is waiting ashore, the modem delivers it before it answers.
  | set_radio(Bool)

pub type AnswerKind = signal | position | sent | mail

// This is none for a command that gets a bare OK.
pub table kind_wanted(command: Command) -> AnswerKind? {
  :check_signal => :signal
  :locate       => :position
  :send(_)      => :sent
  :fetch_mail   => :mail
  :set_radio(_) => none
}

pub table kind_of(answer: Answer) -> AnswerKind {
  :signal(_)   => :signal
  :position(_) => :position
  :sent(_)     => :sent
  :mail(_)     => :mail
}

// Whether a command can be carried out with this answer, or with none. The protocol is spelled out
// again here, so that claims don't share a slip in the two tables.
pub spec fn fits(command: Command, answer: Answer?) -> Bool {
  (command, answer) is (:check_signal, some(:signal(_)))
    | (:locate, some(:position(_)))
    | (:send(_), some(:sent(_)))
    | (:fetch_mail, some(:mail(_)))
    | (:set_radio(_), none)
}

// If noise spoils the count, the modem takes each CR in the payload for the end of a command.
pub fn may_split(command: Command) -> Bool { command is :send(payload) and payload.has('\r') }

// Bytes to write to the modem. It borrows a message's payload, and doesn't copy it.
pub type Request { verb: Str, number: u32? = none, payload: [u8]? = none }

// Returns none if a message is too long for the modem's 16-bit count.
pub fn request_for(command: Command) -> Request? {
  match command {
    :check_signal => Request { verb: "AT+SIG?" }
    :locate => Request { verb: "AT+POS?" }
    :send(payload) => Request { verb: "AT+SEND=", number: u32(try u16.of(payload.size)), payload }
    :fetch_mail => Request { verb: "AT+MAIL" }
    :set_radio(is_on) => Request { verb: "AT+RADIO=", number: u32(Int(is_on)) }
  }
}

pub fn probe(number: u32) -> Request { Request { verb: "AT+SYNC=", number } }

// Passes the bytes to `put` in a few pieces, without using the heap.
pub fn Request.write<E>(self, put: fn([u8]) fails E) fails E {
  put(@verb)
  if @number is some(number) { write_decimal(number, put) }
  if @payload is some(payload) {
    put(":")
    put(payload)
  }

  put("\r")
}

// Returns the same bytes in one new list.
pub fn Request.bytes(self) -> List<u8> {
  var bytes = List<u8>()
  @write(piece => bytes.extend(piece))
  bytes
}

fn write_decimal<E>(number: u32, put: fn([u8]) fails E) fails E {
  var digits = [u8(0); 10], rest = number
  for at in reverse 0..digits.size {
    digits[at] = '0' + u8(rest % 10)
    rest /= 10
    if rest == 0 { return put(digits[at..]) }
  }
}
