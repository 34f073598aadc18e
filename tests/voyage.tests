// Long random voyages against the simulated modem, with slow replies, hostile payloads, line noise
// and power cuts. The test knows what the modem really did, and checks each event against that.
import random { Rng }
import satmodem { Command, Event, Input, Outcome, Position, Session }
import satmodem/simulator { Modem }
import ./helpers { at }

// No shape has this byte. The protocol has no checksum, so it couldn't notice one digit that had
// turned into another.
const noise: u8 = 0xff

type Pending { truth: Outcome, deadline: MonotonicTime }

type Voyage {
  rng: Rng,
  session: Session = Session(first_probe: 0),
  modem: Modem = Modem.new(),
  now: MonotonicTime = at(0s),
  noise_rate: F64 = 0.0,
  pending: Pending? = none,
  awaited_probe: Text? = none,  // The answer to the last probe that was written.
  since_probe: List<u8> = [],   // What has arrived since that probe was written.
  posted: List<List<u8>> = [],
  received: List<List<u8>> = [],
  incoming: (u32, List<u8>)? = none,
  credited: Int = 0,
  late: Int = 0,
}

fn Voyage.submit(edit self) {
  // No two positions or ids are alike, so one that's credited to the wrong command shows.
  position = Position { latitude: @modem.position.latitude + 1, longitude: 0 }
  @modem.position = position
  choice: (Command, Outcome) = match (@rng.below(5), @modem.signal > 0) {
    (0, _) => (:locate, :answered(:position(position)))
    (1, _) => (:set_radio(true), :done)
    (2, _) => (:check_signal, :answered(:signal(@modem.signal)))
    (3, true) => (:fetch_mail, :answered(:mail(0)))
    (3, false) => (:fetch_mail, :refused(simulator.no_link))
    (_, true) => (:send("data"), :answered(:sent(u32(@modem.sent.size))))
    (_, false) => (:send("data"), :refused(simulator.no_link))
  }

  (command, truth) = choice
  deadline = @now + 1s
  request = @session.submit(command, deadline) catch :busy | :out_of_step { return }
  expect @pending is none and @awaited_probe is none
  @pending = Pending { truth, deadline }
  @modem.write(request.bytes(), @now)
}

fn Voyage.deliver_hostile_message(edit self) {
  var lines: List<Text> = ["OK", "ERROR: 9", "+SENT: 999999\r\nOK", "!BOOT"]

  // A payload that knows the probe's number, and whose header is destroyed too, can't be told from
  // the probe's answer. So a noisy voyage leaves that one out.
  if @noise_rate == 0.0 and @awaited_probe is some(answer) { lines.push(answer) }
  payload = concat([@rng.bytes(@rng.below(4)), "\r\n{lines[@rng.below(lines.size)]}\r\n"])
  @modem.deliver(payload)
  @posted.push(payload)
}

// Lets a little time pass, and reads a few bytes.
fn Voyage.listen(edit self) {
  @now += 1ms * @rng.below(100)
  var bytes = @modem.read(@now, @rng.below(24))
  for edit byte in bytes {
    if @rng.chance(@noise_rate) { byte = noise }
  }

  @since_probe.extend(bytes)

  var input = Input(bytes)
  while @session.poll(edit input, @now) is some(event) { @check(event) }
  if @pending is some(pending) { expect @now < pending.deadline }
}

fn Voyage.check(edit self, event: Event) {
  match event {
    :finished(outcome) => {
      pending = @pending.take() else panic("an outcome for no command")
      if outcome is :unknown(:timed_out) { expect @now >= pending.deadline }
      if outcome is not :unknown(_) {
        expect outcome == pending.truth
        @credited += 1
      }
    }
    :probe(request) => {
      answer = request.bytes().utf8_lossy().trim().replace("AT+SYNC=", "+SYNC: ")
      @since_probe.clear()
      @awaited_probe = answer
      @modem.write(request.bytes(), @now)
    }
    :ready => expect @awaited_probe.take() is some(answer) and @since_probe.contains("{answer}\r\n")
    :late(reply) => {
      expect reply is not :error(9) | :answer(:sent(999_999))
      @late += 1
    }
    :message_start(header) => {
      expect @incoming is none
      @incoming = (header.id, [])
    }
    :message_bytes(piece) => {
      edit message = @incoming else panic("bytes outside a message")
      message.1.extend(piece)
    }
    :message_end => {
      (id, payload) = @incoming.take() else panic("the end of no message")
      expect payload.size == @posted[id].size
      for index, byte in payload { expect byte == @posted[id][index] or byte == noise }
      @received.push(payload)
    }
    :message_damaged => expect @incoming.take() is not none
    :message_overdue => panic("no message stalls on these voyages")
    :modem_silent => panic("the modem answers some probe in time on these voyages")
    :garbled => expect @noise_rate > 0.0
    :unexpected_reply => panic("the modem never replies unasked")
    :notice(_) => {}
  }
}

fn Voyage.sail(edit self, has_power_cuts: Bool) {
  for _ in 0..1500 {
    match @rng.below(100) {
      0..=29 => @submit()
      30..=36 => @deliver_hostile_message()
      37..=39 => @modem.change_signal(u8(@rng.below(6)))
      40..=49 => @modem.latency = [0s, 50ms, 900ms, 1100ms, 3s][@rng.below(5)]
      50 if has_power_cuts => {
        @modem.power_cycle()
        @session.reset()
      }
      else => @listen()
    }
  }

  // However rough that was, the last command gets its outcome and the session recovers.
  for _ in 0..2000 {
    if @session.is_ready() and @incoming is none and @pending is none { return }
    @listen()
  }

  panic("the session never recovered")
}

test "on a clean line, each command gets its own outcome and no message is lost" (seed: u32) {
  var voyage = Voyage { rng: random.new(seed) }
  voyage.sail(has_power_cuts: false)
  for _ in 0..200 { voyage.listen() }
  expect voyage.received == voyage.posted
}

test "noise and power cuts never give a command a wrong outcome, or none" (seed: u32) {
  var voyage = Voyage { rng: random.new(seed), noise_rate: 0.005 }
  voyage.sail(has_power_cuts: true)
}

test "a voyage has both credited and late replies" {
  var voyage = Voyage { rng: random.new(1) }
  voyage.sail(has_power_cuts: false)
  expect voyage.credited >= 10 and voyage.late >= 10
}

test "a modem that's always slower than the probe interval still gets back in step" {
  var voyage = Voyage { rng: random.new(1) }
  voyage.modem.latency = 30s
  while voyage.now < at(61s) { voyage.listen() }
  expect voyage.session.is_ready()
}
