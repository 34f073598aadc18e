// Compares the scanner with a plain version that sees all of the input at once. That has no tree,
// and spells out the protocol for itself.
import /src/scanner { Scanner }
import /src/shapes { Line, MessageHeader, Position }

// A payload is compared byte by byte, since its pieces depend on how the input is split.
type Item = line(Line) | garbled | payload_byte(u8) | message_end | message_damaged

fn plain_items(input: [u8]) -> List<Item> {
  var rest = input, items = List<Item>()
  while not rest.is_empty() {
    if plain_header(rest) is some((header, body)) {
      payload = body.first_items(header.size)
      items.push(:line(:message_header(header)))
      for byte in payload { items.push(:payload_byte(byte)) }
      rest = body[payload.size..]
      if rest.is_empty() { break }
      items.push(if rest.starts_with("\r\n") { :message_end } else { :message_damaged })
    } else {
      items.push(if plain_line(rest.cut('\n').0) is some(line) { :line(line) } else { :garbled })
    }

    rest = rest.cut('\n').1 else panic("every input ends in a line feed")
  }

  items
}

// Returns a message's header, and all that follows it.
fn plain_header(input: [u8]) -> (MessageHeader, [u8])? {
  (fields, body) = (try input.strip_prefix("!MSG: ")).cut(':')
  (id, size) = fields.cut(',')
  header = MessageHeader {
    id: u32(try plain_number(id, 0, 4_294_967_295)),
    size: u16(try plain_number(try size, 0, 65_535)),
  }

  (header, try body)
}

fn plain_line(with_cr: [u8]) -> Line? {
  text = try (try with_cr.strip_suffix("\r")).utf8()
  match text.cut_text(": ") {
    ("", none) => :blank
    ("OK", none) => :reply(:ok)
    ("!BOOT", none) => :notice(:booted)
    ("!LINK", some("UP")) => :notice(:link_up)
    ("!LINK", some("DOWN")) => :notice(:link_down)
    ("!SIG", some(n)) => :notice(:signal(u8(try plain_number(n, 0, 5))))
    ("!RING", some(n)) => :notice(:ring(u16(try plain_number(n, 0, 65_535))))
    ("ERROR", some(n)) => :reply(:error(u16(try plain_number(n, 0, 65_535))))
    ("+SIG", some(n)) => :reply(:answer(:signal(u8(try plain_number(n, 0, 5)))))
    ("+SENT", some(n)) => :reply(:answer(:sent(u32(try plain_number(n, 0, 4_294_967_295)))))
    ("+MAIL", some(n)) => :reply(:answer(:mail(u16(try plain_number(n, 0, 65_535)))))
    ("+SYNC", some(n)) => :probe_answer(u32(try plain_number(n, 0, 4_294_967_295)))
    ("+POS", some(pair)) => :reply(:answer(:position(try plain_position(pair))))
    else => none
  }
}

fn plain_position(pair: [u8]) -> Position? {
  (north, east) = pair.cut(',')
  Position {
    latitude: i32(try plain_number(north, -90_000_000, 90_000_000)),
    longitude: i32(try plain_number(try east, -180_000_000, 180_000_000)),
  }
}

fn plain_number(text: [u8], low: Int, high: Int) -> Int? {
  number = try text.to_int()
  if low <= number <= high and not text.starts_with("+") { number } else { none }
}

fn scanned_items(input: [u8], read_size: Int) -> List<Item> {
  var scanner = Scanner.new(), items = List<Item>()
  for chunk in input.chunks(read_size) {
    var rest = chunk
    while not rest.is_empty() {
      (used, token) = scanner.scan(rest)
      rest = rest[used..]
      match token {
        :incomplete => {}
        :line(line) => items.push(:line(line))
        :garbled => items.push(:garbled)
        :payload(piece) => for byte in piece { items.push(:payload_byte(byte)) }
        :message_end => items.push(:message_end)
        :message_damaged => items.push(:message_damaged)
      }
    }
  }

  items
}

fn expect_agreement(bytes: [u8], read_size: Int) {
  input = concat([bytes, "\r\n"])
  expected = plain_items(input)
  for size in [1, read_size, input.size] { expect scanned_items(input, size) == expected }
}

const samples: List<Text> = [
  "\r\n",
  "OK\r\n",
  "ERROR: 65535\r\n",
  "+SIG: 5\r\n",
  "+POS: -90000000,180000000\r\n",
  "+SENT: 4294967295\r\n",
  "+MAIL: 65535\r\n",
  "+SYNC: 429496729\r\n",
  "!SIG: 0\r\n",
  "!RING: 6553\r\n",
  "!LINK: UP\r\n",
  "!LINK: DOWN\r\n",
  "!BOOT\r\n",
  "!MSG: 7,6:\r\nOK\r\n\r\n",
]

type Piece =
  | sample(u8)
  | cut_short(u8, u8)
  | message_spelling(u8)
  | message(List<u8>)
  | noise(List<u8>)

fn sample(pick: u8) -> [u8] { samples[Int(pick) % samples.size].bytes }

fn framed(payload: [u8]) -> List<u8> { concat(["!MSG: 1,{payload.size}:", payload, "\r\n"]) }

fn Piece.bytes(self) -> List<u8> {
  match self {
    :sample(pick) => sample(pick)
    :cut_short(pick, size) => sample(pick).first_items(size)
    :message_spelling(pick) => framed(concat(["\r\n", sample(pick)]))
    :message(payload) => framed(payload)
    :noise(bytes) => bytes
  }
}

test "the scanner and the plain parser agree on any traffic, however it's split" (
  pieces: List<Piece>,
  read_size: u8,
) {
  expect_agreement(pieces.flat_map(piece => piece.bytes()), Int(read_size) + 1)
}

test "the scanner and the plain parser agree when any byte of any shape is lost, changed or added" {
  for text in samples {
    line = concat([text, "OK\r\n"])
    for at in 0..text.size {
      expect_agreement(concat([line[..at], line[at + 1..]]), 3)
      for byte in concat(["069-+,:# \r\nK!", [u8(0), 255]]) {
        expect_agreement(concat([line[..at], [byte], line[at + 1..]]), 3)
        expect_agreement(concat([line[..at], [byte], line[at..]]), 3)
      }
    }
  }
}

test "the scanner and the plain parser agree on the largest message" {
  expect_agreement(concat([framed(List.filled_by(65_535, i => u8.wrap(i))), "OK\r\n"]), 4096)
}

test "the scanner and the plain parser agree on each number at and around every limit" {
  (before, after) = each(
    ("ERROR: ", "\r\n"),
    ("+SIG: ", "\r\n"),
    ("+POS: ", ",1\r\n"),
    ("+POS: 1,", "\r\n"),
    ("+SENT: ", "\r\n"),
    ("+MAIL: ", "\r\n"),
    ("+SYNC: ", "\r\n"),
    ("!SIG: ", "\r\n"),
    ("!RING: ", "\r\n"),
    ("!MSG: ", ",1:x\r\n"),
    ("!MSG: 1,", ":x\r\n"),
  )
  for limit in [0, 5, 255, 65_535, 90_000_000, 180_000_000, (1 << 31) - 1, (1 << 32) - 1] {
    for number in [limit, limit + 1, -limit, -limit - 1] {
      expect_agreement("{before}{number}{after}OK\r\n", 3)
      expect_agreement("{before}{number.zero_pad(30)}{after}OK\r\n", 3)
    }
  }
}
