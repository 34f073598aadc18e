// Splits the modem's bytes into lines and counted payloads. It knows nothing of commands.
part bytewise

import ./prefix_tree { Walk }
import ./shapes { Line }

pub type Token =
  | incomplete  // The bytes were read, and there's nothing to report yet.
  | line(Line)
  | garbled  // A line fits no shape. The rest of it is skipped.
  | payload([u8])
  | message_end
  | message_damaged  // No CR LF follows the payload, so its count was wrong or bytes were lost.

type Remaining = u16 where it > 0
type Mode = in_line | skipping_line | in_payload(Remaining) | before_cr | before_lf

pub type Scanner { mode: Mode, walk: Walk }

pub fn Scanner.new() -> Scanner { Scanner { mode: :in_line, walk: Walk.new() } }

pub fn Scanner.is_in_message(self) -> Bool { @mode is :in_payload(_) | :before_cr | :before_lf }

// How many of the next bytes belong to a message.
pub spec fn Scanner.payload_left(self) -> Int {
  if @mode is :in_payload(remaining) { Int(remaining) } else { 0 }
}

// The same, with the CR LF that closes it.
pub spec fn Scanner.message_left(self) -> Int {
  claim @payload_left() == max(result - 2, 0)
  claim result >= 0 and @is_in_message() == (result > 0)

  match @mode {
    :in_payload(remaining) => remaining + 2
    :before_cr => 2
    :before_lf => 1
    :in_line | :skipping_line => 0
  }
}

// Reads one token at most, and returns how many bytes it used. A payload is a slice of `bytes`.
pub fn Scanner.scan(edit self, bytes: [u8]) -> (Size, Token) {
  spec left = (old self).message_left()

  require bytes.size > 0

  claim 1 <= result.0 <= bytes.size

  // How the bytes are split into reads doesn't change what they mean.
  claim identical(self, (old self).after(bytes[..result.0]))
  claim result.1.items() == (old self).items_in(bytes[..result.0])

  // Only the count decides where a payload ends.
  claim if (old self).payload_left() > 0 {
    result.0 == min((old self).payload_left(), bytes.size)
      and result.1 is :payload(piece)
      and piece == bytes[..result.0]
      and @payload_left() == (old self).payload_left() - result.0
  } else if result.1 is :line(:message_header(header)) {
    @payload_left() == header.size
  } else {
    @payload_left() == 0 and result.1 is not :payload(_)
  }

  // A header opens a message, which then has only its bytes and one end.
  claim match result.1 {
    :line(:message_header(header)) => left == 0 and @message_left() == header.size + 2
    :line(_) | :garbled => left == 0 and @message_left() == 0
    :incomplete if left == 0 => @message_left() == 0
    :incomplete | :payload(_) => @message_left() == left - result.0 and @message_left() > 0
    :message_end | :message_damaged => left > 0 and @message_left() == 0
  }

  match @mode {
    :in_line => @scan_line(bytes)
    :skipping_line => {
      proof skipped_bytes(self, bytes[..bytes.find('\n') else bytes.size])
      end = bytes.find('\n') else return (bytes.size, :incomplete)
      @mode = :in_line
      (end + 1, :incomplete)
    }
    :in_payload(remaining) => {
      size = u16(min(Int(remaining), bytes.size))
      proof part_of_a_payload(self, bytes[..size])
      @expect_payload(remaining - size)
      (size, :payload(bytes[..size]))
    }
    :before_cr if bytes[0] == '\r' => {
      @mode = :before_lf
      (1, :incomplete)
    }
    :before_lf if bytes[0] == '\n' => {
      @mode = :in_line
      (1, :message_end)
    }
    :before_cr | :before_lf => {
      @skip_line_after(bytes[0])
      (1, :message_damaged)
    }
  }
}

fn Scanner.scan_line(edit self, bytes: [u8]) -> (Size, Token) {
  require bytes.size > 0
  proved require @mode is :in_line

  claim identical(self, (old self).after(bytes[..result.0]))
  claim result.1.items() == (old self).items_in(bytes[..result.0])

  (used, progress) = @walk.advance(shapes.tree, bytes)
  proof part_of_a_line(old self, bytes[..used - 1])
  decoded: Line? = match progress {
    :incomplete => return (used, :incomplete)
    :matched(shape, numbers) => shapes.decode(shape, numbers)
    :mismatched => none
  }

  line = decoded else {
    @skip_line_after(bytes[used - 1])
    return (used, :garbled)
  }

  if line is :message_header(header) { @expect_payload(header.size) }
  (used, :line(line))
}

fn Scanner.expect_payload(edit self, size: u16) {
  @mode = if size > 0 { :in_payload(size) } else { :before_cr }
}

// If the bad byte was itself the line's end, skipping would lose the next line too.
fn Scanner.skip_line_after(edit self, bad_byte: u8) {
  @mode = if bad_byte == '\n' { :in_line } else { :skipping_line }
}
