import ./prefix_tree { Walk }

fn parse(text: Str) -> Line? {
  var walk = Walk.new()
  (used, progress) = walk.advance(tree, text)
  :matched(shape, numbers) = progress else return none
  if used == text.size { decode(shape, numbers) } else { none }
}

test parse {
  "\r\n"                  => :blank
  "OK\r\n"                => :reply(:ok)
  "ERROR: 65535\r\n"      => :reply(:error(65_535))
  "+SIG: 5\r\n"           => :reply(:answer(:signal(5)))
  "+SENT: 4294967295\r\n" => :reply(:answer(:sent(4_294_967_295)))
  "+MAIL: 0\r\n"          => :reply(:answer(:mail(0)))
  "+SYNC: 41\r\n"         => :probe_answer(41)
  "!SIG: 0\r\n"           => :notice(:signal(0))
  "!RING: 3\r\n"          => :notice(:ring(3))
  "!LINK: UP\r\n"         => :notice(:link_up)
  "!LINK: DOWN\r\n"       => :notice(:link_down)
  "!BOOT\r\n"             => :notice(:booted)
  "!MSG: 7,65535:"        => :message_header(MessageHeader { id: 7, size: 65_535 })
}

test "a position can be anywhere on the globe" {
  corner = Position {
    latitude: each(-90_000_000, 90_000_000),
    longitude: each(-180_000_000, 180_000_000),
  }

  expect parse("+POS: {corner.latitude},{corner.longitude}\r\n")
    == :reply(:answer(:position(corner)))
}

test "a number outside its range is refused" {
  text = each(
    "ERROR: 65536\r\n",
    "+SIG: 6\r\n",
    "+SIG: -1\r\n",
    "+POS: 90000001,0\r\n",
    "+POS: 0,-180000001\r\n",
    "+SENT: -1\r\n",
    "+MAIL: 65536\r\n",
    "+SYNC: 4294967296\r\n",
    "!SIG: 256\r\n",
    "!RING: 65536\r\n",
    "!MSG: -1,0:",
    "!MSG: 1,-1:",
    "!MSG: 1,65536:",
  )
  expect parse(text) is none
}
