// What the simulated modem makes of commands and probes that noise has damaged.
import satmodem/simulator { Modem }
import /src/commands
import ./helpers { at }

// Each way for a request to lose a byte, or to gain the noise beside one or in its place.
fn damaged_requests(payload: [u8], probe: u32, noise: u8) -> List<List<u8>> {
  var requests = [
    commands.Command.check_signal,
    :locate,
    :send(payload),
    :fetch_mail,
    :set_radio(true),
  ].filter_map(commands.request_for)
  requests.push(commands.probe(probe))

  var damaged = List<List<u8>>()
  for request in requests {
    bytes = request.bytes()
    for index in 0..bytes.size {
      damaged.push(concat([bytes[..index], bytes[index + 1..]]))
      damaged.push(concat([bytes[..index], [noise], bytes[index + 1..]]))
      damaged.push(concat([bytes[..index], [noise], bytes[index..]]))
    }
  }

  damaged
}

// The request that a modem's first line says it carried out, spelled as a session would write it.
fn carried_out(modem: Modem, line: Str) -> commands.Request? {
  match line.cut_text(": ") {
    ("+SIG", _) => commands.request_for(:check_signal)
    ("+POS", _) => commands.request_for(:locate)
    ("+SENT", _) => commands.request_for(:send(modem.sent[0]))
    ("+MAIL", _) => commands.request_for(:fetch_mail)
    ("OK", _) => commands.request_for(:set_radio(true))
    ("!LINK", _) => commands.request_for(:set_radio(false))
    ("+SYNC", some(digits)) => commands.probe(try u32.of(try digits.to_int()))
    else => none
  }
}

fn without_leading_zeros(take bytes: List<u8>) -> List<u8> {
  first = (bytes.find('=') else return bytes) + 1
  while bytes[first..] is ['0', '0'..='9', ..] { bytes.remove(first) }
  bytes
}

fn expect_obeyed_or_refused(damaged: [u8]) {
  var modem = Modem.new()
  written = concat([damaged, "AT+SYNC=7\r"])
  modem.write(written, at(0s))
  lines = modem.read(at(1s), 4096).utf8_lossy().lines().map(line => copy line)

  // With no CR inside it, a request draws one reply at most, and the probe draws the other.
  if not damaged[..damaged.size - 1].has('\r') {
    expect lines.count(line => line.cut(':').0 is "OK" | "ERROR" | "+SYNC") <= 2
  }

  // A size that has grown can leave the modem waiting for more.
  first = lines.first() else {
    expect written.starts_with("AT+SEND=")
    return
  }

  if first != "ERROR: {simulator.unknown_command}" {
    expect carried_out(modem, first) is some(request)
      and without_leading_zeros(written).starts_with(request.bytes())
  }
}

type Payload = List<u8> where it.size <= 24

test "the simulator carries out just what a damaged request spells, or refuses it" (
  payload: Payload,
  probe: u32,
  noise: u8,
) {
  for damaged in damaged_requests(payload, probe, noise) { expect_obeyed_or_refused(damaged) }
}

test "the simulator isn't misled by noise and payloads that look like the protocol" {
  payload = each("", "cast 1: 4.2 C", "\rAT+MAIL\r")
  for noise in "019:=-+ \r\n".bytes {
    for damaged in damaged_requests(payload, 4_000_000_000, noise) {
      expect_obeyed_or_refused(damaged)
    }
  }
}
