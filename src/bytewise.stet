// What the modem's bytes mean when they're read one at a time, so that there are no reads to split.
// `scan` is proved to agree with this, and none of it is built.
part of scanner

// Like a token, but a payload is given byte by byte, since its pieces depend on the reads.
pub type Item = line(Line) | garbled | payload_byte(u8) | message_end | message_damaged

pub spec fn Token.items(self) -> [Item] {
  match self {
    :incomplete => []
    :line(line) => [:line(line)]
    :garbled => [:garbled]
    :payload(piece) => payload_items(piece)
    :message_end => [:message_end]
    :message_damaged => [:message_damaged]
  }
}

pub spec fn payload_items(piece: [u8]) -> [Item] { piece.map(byte => Item.payload_byte(byte)) }

pub spec fn Scanner.items_in(self, bytes: [u8]) -> [Item] {
  byte = bytes.last() else return []
  earlier = bytes[..bytes.size - 1]
  @items_in(earlier) + if @after(earlier).step(byte).1 is some(item) { [item] } else { [] }
}

pub spec fn Scanner.after(self, bytes: [u8]) -> Scanner {
  byte = bytes.last() else return self
  @after(bytes[..bytes.size - 1]).step(byte).0
}

spec fn Scanner.step(self, byte: u8) -> (Scanner, Item?) {
  (walk, progress) = @walk.step(shapes.tree, byte)
  skipping: Mode = if byte == '\n' { :in_line } else { :skipping_line }
  next: (Mode, Item?) = match @mode {
    :in_line => match progress {
      :incomplete => (:in_line, none)
      :mismatched => (skipping, :garbled)
      :matched(shape, numbers) => match shapes.decode(shape, numbers) {
        some(:message_header(header)) => (owing(header.size), :line(:message_header(header)))
        some(line) => (:in_line, :line(line))
        none => (skipping, :garbled)
      }
    }
    :skipping_line => (skipping, none)
    :in_payload(remaining) => (owing(remaining - 1), :payload_byte(byte))
    :before_cr if byte == '\r' => (:before_lf, none)
    :before_lf if byte == '\n' => (:in_line, :message_end)
    :before_cr | :before_lf => (skipping, :message_damaged)
  }

  (Scanner { mode: next.0, walk: if @mode is :in_line { walk } else { @walk } }, next.1)
}

spec fn owing(size: u16) -> Mode {
  if size > 0 { :in_payload(size) } else { :before_cr }
}

// Two reads mean the same as one that has the bytes of both.
pub proof fn reads_join(scanner: Scanner, first: [u8], second: [u8]) {
  claim identical(scanner.after(first + second), scanner.after(first).after(second))
  claim scanner.items_in(first + second)
    == scanner.items_in(first) + scanner.after(first).items_in(second)

  if second.size > 0 { reads_join(scanner, first, second[..second.size - 1]) }
}

// These three cover the runs of bytes that `scan` takes at once.

proof fn part_of_a_line(scanner: Scanner, bytes: [u8]) {
  require scanner.mode is :in_line

  claim if scanner.walk.after_incomplete(shapes.tree, bytes) is some(walk) {
    identical(scanner.after(bytes), Scanner { mode: :in_line, walk })
      and scanner.items_in(bytes) == []
  }

  if bytes.size > 0 { part_of_a_line(scanner, bytes[..bytes.size - 1]) }
}

proof fn skipped_bytes(scanner: Scanner, bytes: [u8]) {
  require scanner.mode is :skipping_line and not bytes.has('\n')

  claim identical(scanner.after(bytes), scanner) and scanner.items_in(bytes) == []

  if bytes.size > 0 { skipped_bytes(scanner, bytes[..bytes.size - 1]) }
}

proof fn part_of_a_payload(scanner: Scanner, bytes: [u8]) {
  require scanner.payload_left() > 0 and bytes.size <= scanner.payload_left()

  claim identical(scanner.after(bytes), Scanner {
    ..scanner,
    mode: owing(u16(scanner.payload_left() - bytes.size)),
  })

  claim scanner.items_in(bytes) == payload_items(bytes)

  if bytes.size > 0 { part_of_a_payload(scanner, bytes[..bytes.size - 1]) }
}
