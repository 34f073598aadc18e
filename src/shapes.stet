// Everything that the modem can say: the table of shapes, and the typed value that each stands for.
//
// To add a shape, give it a row in the table and an arm in `decode`.
import ./prefix_tree { Numbers, Tree }

// A # is a decimal number. A message's header gives its id and size, and is followed by that many
// raw bytes and then CR LF.
pub table Shape  | pattern: Str {
  blank          | "\r\n"
  ok             | "OK\r\n"
  error          | "ERROR: #\r\n"
  signal         | "+SIG: #\r\n"
  position       | "+POS: #,#\r\n"
  sent           | "+SENT: #\r\n"
  mail           | "+MAIL: #\r\n"
  probe_answer   | "+SYNC: #\r\n"
  signal_changed | "!SIG: #\r\n"
  ring           | "!RING: #\r\n"
  link_up        | "!LINK: UP\r\n"
  link_down      | "!LINK: DOWN\r\n"
  booted         | "!BOOT\r\n"
  message_header | "!MSG: #,#:"
}

// This is worked out when the package is built, so a bad table stops the build.
pub const tree: Tree<Shape> = compile_table()

fn compile_table() -> Tree<Shape> {
  prefix_tree.compile(Shape.all, shape => shape.pattern) catch _ {
    panic("the table of shapes doesn't compile")
  }
}

pub type Bars = u8 where it <= 5

// These are in millionths of a degree. North and east are positive.
pub type Latitude = i32 where -90_000_000 <= it <= 90_000_000
pub type Longitude = i32 where -180_000_000 <= it <= 180_000_000

pub data Position { latitude: Latitude, longitude: Longitude }

// What a command asked for.
pub type Answer =
  | signal(Bars)
  | position(Position)
  | sent(u32)  // The id that the network gave the message.
  | mail(u16)  // How many messages are still waiting ashore.

// A command gets an answer and then `ok`, or `ok` alone if it asks for nothing, or an error code.
pub type Reply = answer(Answer) | ok | error(u16)

// What the modem says without being asked.
pub type Notice =
  | signal(Bars)
  | ring(u16)  // How many messages are waiting ashore.
  | link_up
  | link_down
  | booted

pub data MessageHeader { id: u32, size: u16 }

pub type Line =
  | blank
  | reply(Reply)
  | probe_answer(u32)
  | notice(Notice)
  | message_header(MessageHeader)

// Returns none if a number is out of its range.
pub fn decode(shape: Shape, numbers: Numbers) -> Line? {
  [first, second] = numbers
  match shape {
    :blank => :blank
    :ok => :reply(:ok)
    :error => :reply(:error(try u16.of(first)))
    :signal => :reply(:answer(:signal(try Bars.of(first))))
    :position => {
      position = Position { latitude: try Latitude.of(first), longitude: try Longitude.of(second) }
      :reply(:answer(:position(position)))
    }
    :sent => :reply(:answer(:sent(try u32.of(first))))
    :mail => :reply(:answer(:mail(try u16.of(first))))
    :probe_answer => :probe_answer(try u32.of(first))
    :signal_changed => :notice(:signal(try Bars.of(first)))
    :ring => :notice(:ring(try u16.of(first)))
    :link_up => :notice(:link_up)
    :link_down => :notice(:link_down)
    :booted => :notice(:booted)
    :message_header => {
      :message_header(MessageHeader { id: try u32.of(first), size: try u16.of(second) })
    }
  }
}
