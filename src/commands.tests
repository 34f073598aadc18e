fn spelling(command: Command) -> Text? { (try request_for(command)).bytes().utf8_lossy() }

test spelling {
  :check_signal         => "AT+SIG?\r"
  :locate               => "AT+POS?\r"
  :fetch_mail           => "AT+MAIL\r"
  :set_radio(false)     => "AT+RADIO=0\r"
  :set_radio(true)      => "AT+RADIO=1\r"
  :send("")             => "AT+SEND=0:\r"
  :send("\rAT+SIG?\r!") => "AT+SEND=10:\rAT+SIG?\r!\r"
}

test "a probe carries its number" (number: u32) {
  expect probe(number).bytes().utf8_lossy() == "AT+SYNC={number}\r"
}

expect probe(4_294_967_295).bytes().utf8_lossy() == "AT+SYNC=4294967295\r"

test "a message's size has to fit in 16 bits" {
  expect request_for(:send("x".repeat(65_535))) is not none
  expect request_for(:send("x".repeat(65_536))) is none
}
