import ./shapes { MessageHeader }

const ok: Token = :line(:reply(:ok))

fn header(id: u32, size: u16) -> Token { :line(:message_header(MessageHeader { id, size })) }

fn tokens(reads: [Str]) -> List<Token> {
  var scanner = Scanner.new(), found = List<Token>()
  for text in reads {
    var rest = text.bytes
    while rest.size > 0 {
      (used, token) = scanner.scan(rest)
      rest = rest[used..]
      if token is not :incomplete { found.push(token) }
    }
  }

  found
}

test "a payload that spells replies and headers is only a payload" {
  payload = each("\r\nOK\r\n", "OK", "\r\n+SYNC: 1\r\n", "\r\n!MSG: 2,9:", "\r", "\n")
  expect tokens(["!MSG: 1,{payload.size}:{payload}\r\nOK\r\n"])
    == [header(1, u16(payload.size)), :payload(payload), :message_end, ok]
}

test "a payload is handed over as it arrives" {
  expect tokens(["!MSG: 9,", "5:ab", "c", "de\r", "\n"])
    == [header(9, 5), :payload("ab"), :payload("c"), :payload("de"), :message_end]
}

test "a message can be empty" {
  expect tokens(["!MSG: 1,0:\r\n"]) == [header(1, 0), :message_end]
}

test "a garbled line is reported once, and the next line is read" {
  bad = each("xOK\r\n", "OKAY\r\n", "OK\n", "\n", "+SIG: 6\r\n", "!MSG: 1,70000:OK\r\n")
  expect tokens([bad, "OK\r\n"]) == [:garbled, ok]
}

test "a garbled line is reported at its first bad byte" {
  expect tokens(["+SIx"]) == [:garbled]
  expect tokens(["+SIx", "OK", "OK\r\n"]) == [:garbled]
}

test "a message that lost or gained a byte is damaged" {
  expect tokens(["!MSG: 1,3:ab\r\nOK\r\n"])
    == [header(1, 3), :payload("ab\r"), :message_damaged, ok]
  expect tokens(["!MSG: 1,1:ab\r\nOK\r\n"]) == [header(1, 1), :payload("a"), :message_damaged, ok]
  expect tokens(["!MSG: 1,1:a\r\r\nOK\r\n"]) == [header(1, 1), :payload("a"), :message_damaged, ok]
}
