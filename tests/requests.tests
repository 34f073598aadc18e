// The bytes that a session gives a program to write.
import satmodem { Command, NotAccepted, Session }
import ./helpers { at, events, probe, ready_session }

fn written(command: Command) -> List<u8> {
  var session = ready_session()
  session.submit(command, at(10s)).bytes()
}

test "a session writes the command that it was given" {
  pair: (Command, Str) = each(
    (:check_signal, "AT+SIG?\r"),
    (:locate, "AT+POS?\r"),
    (:fetch_mail, "AT+MAIL\r"),
    (:set_radio(false), "AT+RADIO=0\r"),
    (:set_radio(true), "AT+RADIO=1\r"),
  )
  expect written(pair.0).utf8_lossy() == pair.1
}

test "a send is written whole, up to the largest size" {
  size = each(0, 9, 10, 255, 256, 9999, 10_000, 65_535)
  payload = List.filled_by(size, i => u8.wrap(i))
  expect written(:send(payload)) == concat(["AT+SEND={size}:", payload, "\r"])
}

test "the first probe has the number that the program chose" (number: u32) {
  var session = Session(first_probe: number)
  expect events(edit session, "") == [probe(number)]
}

type PortClosed {}

test "a write stops at the first piece that can't be written" {
  var session = ready_session(), tries = 0
  request = session.submit(:send("hi"), at(10s))
  last = each(1..=5)
  expect request.write(_ => {
    tries += 1
    if tries == last { fail PortClosed {} }
  }) fails PortClosed {}

  expect tries == last
}

fn why_not_accepted(reason: NotAccepted) -> Text { "{reason}" }

test why_not_accepted {
  :busy        => "the last command has no outcome yet"
  :out_of_step => "the modem hasn't answered a probe yet"
  :too_long    => "a message can't have more than 65,535 bytes"
}
