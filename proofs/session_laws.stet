// Laws about whole runs of calls on a real Session.
part of proved

pub type Call = submit(Command, MonotonicTime) | poll([u8], MonotonicTime) | reset

// Whatever is called and whatever arrives, there are as many outcomes as accepted commands, apart
// from the one that's pending.
pub fn commands_without_outcome(edit session: Session, calls: [Call]) -> Int {
  require not session.is_busy()

  claim result == Int(session.is_busy())

  var accepted = 0, outcomes = 0
  for call in calls {
    match call {
      :submit(command, deadline) => {
        _ = session.submit(command, deadline) catch _ { continue }
        accepted += 1
      }
      :poll(bytes, now) => {
        var input = Input(bytes)
        if session.poll(edit input, now) is some(:finished(_)) { outcomes += 1 }
      }
      :reset => session.reset()
    }
  }

  accepted - outcomes
}

// Whatever is called and whatever arrives, a program sees each message start, then just as many
// bytes as its header counts, and then one end. Only a damaged message can have fewer.
pub fn keeps_messages_whole(first_probe: u32, limit: Duration, calls: [Call]) -> Bool {
  require limit > 0s

  claim result

  var session = Session(first_probe, message_limit: limit), is_open = false, bytes_owed = 0
  for call in calls {
    invariant is_open == session.owes_message_end()
    invariant if session.message_left() > 0 { bytes_owed == max(session.message_left() - 2, 0) }

    match call {
      :submit(command, deadline) => _ = session.submit(command, deadline) catch _ { continue }
      :poll(bytes, now) => {
        var input = Input(bytes)
        match session.poll(edit input, now) {
          some(:message_start(header)) => {
            if replace(edit is_open, true) { return false }
            bytes_owed = header.size
          }
          some(:message_bytes(piece)) => {
            if not is_open or piece.size > bytes_owed { return false }
            bytes_owed -= piece.size
          }
          some(:message_end) => if not replace(edit is_open, false) or bytes_owed > 0 {
            return false
          }
          some(:message_damaged) => if not replace(edit is_open, false) { return false }
          else => {}
        }
      }
      :reset => session.reset()
    }
  }

  // One that's still open ends at the latest when the session is reset.
  session.reset()
  var input = Input("")
  is_open == (session.poll(edit input, MonotonicTime.distant_past()) is some(:message_damaged))
}

// A program that times each message for itself, from the events alone, finds that a warning only
// comes for a message that's open at its limit, and only once. Until it has come, `next_deadline`
// is no later than the limit, and polling can't return none at or after the limit.
pub fn warns_once_and_on_time(
  first_probe: u32,
  interval: Duration,
  limit: Duration,
  calls: [Call],
) -> Bool {
  require interval > 0s and limit > 0s

  claim result

  var session = Session(first_probe, interval, limit)
  var timer: MonotonicTime? = none
  for call in calls {
    invariant session.overdue_timer_start == timer and session.message_limit == limit

    match call {
      :submit(command, deadline) => _ = session.submit(command, deadline) catch _ { none }
      :poll(bytes, now) => {
        var input = Input(bytes)
        is_at_limit = timer is some(started) and now - started >= limit
        match session.poll(edit input, now) {
          some(:message_start(_)) => timer = now
          some(:message_end | :message_damaged) => timer = none
          some(:message_overdue) => if is_at_limit { timer = none } else { return false }
          none => if is_at_limit { return false }
          else => {}
        }
      }
      :reset => {
        session.reset()
        timer = none
      }
    }

    if timer is some(started) {
      wakes_at = session.next_deadline() else return false
      if wakes_at > started + limit { return false }
    }
  }

  true
}

// A program that times each silence for itself finds that a warning only comes once that has lasted
// for the limit, only once, with no message open, and just before a probe. Once the silence is that
// long, no probe comes while no message is open until the warning has.
pub fn warns_of_each_silence(
  first_probe: u32,
  interval: Duration,
  limit: Duration,
  calls: [Call],
) -> ProofOnly<Bool> {
  require interval > 0s and limit > 0s

  claim result

  var session = Session(first_probe, interval, limit)
  spec var timer: MonotonicTime? = none
  spec var is_warned = false
  spec var is_right = true
  for call in calls {
    invariant match session.tracker.silence() {
      :ended => timer is none and not is_warned
      :since(started) => timer == started and not is_warned
      :warned_of => timer is not none and is_warned
    }

    match call {
      :submit(command, deadline) => _ = session.submit(command, deadline) catch _ { continue }
      :poll(bytes, now) => {
        spec before = session
        var input = Input(bytes)
        event = session.poll(edit input, now)
        spec has_ended = event is some(:notice(:booted))
          or before.has_probe_answered(before.heard(bytes, input.rest))
        spec timer = if has_ended { none } else { timer }
        spec is_warned = is_warned and not has_ended
        spec is_owed = timer is some(started)
          and now - started >= limit
          and not is_warned
          and not session.owes_message_end()
        if event is some(:modem_silent) {
          var ahead = copy session
          next = ahead.poll(edit input, now)
          spec is_right = is_right and is_owed and next is some(:probe(_))
          spec is_warned = true
        }

        if event is some(:probe(_)) {
          spec is_right = is_right and not is_owed
          spec timer = timer else now
        }
      }
      :reset => {
        session.reset()
        spec timer = none
        spec is_warned = false
      }
    }
  }

  proof_only(is_right)
}

// If a command times out and nothing else goes wrong, the replies that are read from its submission
// until the session is ready again are just those that are reported as late, in the same order.
// That's so however the bytes are split into reads, and wherever the deadline falls among them.
pub fn reports_whole_reply_as_late(
  edit session: Session,
  command: Command,
  deadline: MonotonicTime,
  polls: [([u8], MonotonicTime)],
) -> ProofOnly<Bool> {
  claim result

  _ = session.submit(command, deadline) catch _ { return proof_only(true) }
  var has_timed_out = false
  spec var said: [Reply] = []
  spec var late: [Reply] = []
  spec var is_right = true
  for (bytes, now) in polls {
    invariant if has_timed_out {
      session.has_only_timed_out() and late + session.tracker.owed_as_late() == said
    } else {
      session.is_waiting() and late == [] and session.tracker.held() == said
    }

    spec before = session
    var input = Input(bytes)
    event = session.poll(edit input, now)
    spec said += satmodem.replies_in(before.heard(bytes, input.rest))
    spec late += satmodem.late_in(event)
    match event {
      some(:finished(:unknown(:timed_out))) => has_timed_out = true
      some(
        :finished(_) | :ready | :notice(:booted) | :garbled | :message_damaged | :unexpected_reply
      ) => {
        return proof_only(is_right and late == if has_timed_out { said } else { [] })
      }
      none => {
        spec is_right = is_right and late == if has_timed_out { said } else { [] }
      }
      else => {}
    }
  }

  proof_only(is_right)
}

// Once a stray probe answer has been read, no command is accepted or credited with a reply until a
// probe has been written since, and its answer has been read after that.
pub fn credits_nothing_after_stray_answer(edit session: Session, calls: [Call]) -> ProofOnly<Bool> {
  claim result

  spec var is_in_doubt = false
  spec var new_probe: u32? = none
  spec var is_right = true
  for call in calls {
    invariant if is_in_doubt {
      session.is_disrupted() and session.tracker.awaited_probe() == new_probe
    }

    match call {
      :submit(command, deadline) => {
        _ = session.submit(command, deadline) catch _ { continue }
        spec is_right = is_right and not is_in_doubt
      }
      :poll(bytes, now) => {
        spec before = session
        var input = Input(bytes)
        event = session.poll(edit input, now)
        spec heard = before.heard(bytes, input.rest)
        spec is_stray = before.is_in_step() and heard.any(satmodem.is_probe_answer)
        spec is_answered = new_probe is some(number) and heard.has(:line(:probe_answer(number)))
        spec is_in_doubt = is_stray or (is_in_doubt and not is_answered)
        spec new_probe = if is_stray { none } else { new_probe }
        if event is some(:probe(request)) {
          spec new_probe = before.tracker.probe_number
          spec is_right = is_right and request == commands.probe(before.tracker.probe_number)
        }

        if event is some(:finished(:answered(_) | :done | :refused(_))) {
          spec is_right = is_right and not is_in_doubt
        }
      }
      :reset => session.reset()
    }
  }

  proof_only(is_right)
}

// Polling until none comes to an end, whatever the session's state and whatever arrives. By then
// no command is pending past its deadline.
pub fn poll_until_none(edit session: Session, bytes: [u8], now: MonotonicTime) -> Int {
  claim terminates
  claim never panics
  claim result <= 2 * bytes.size + 4
  claim if session.is_busy() { session.next_deadline() is some(deadline) and now < deadline }

  var input = Input(bytes), events = 0
  loop {
    invariant events + session.events_left(input.rest, now) <= 2 * bytes.size + 4
    decreases session.events_left(input.rest, now)

    if session.poll(edit input, now) is none { return events }
    events += 1
  }
}

// A program with no heap can write any request.
pub fn last_byte_written(request: Request) -> u8? {
  claim never allocates

  var last: u8? = none
  request.write(piece => for byte in piece { last = byte })
  last
}

// One read from the line, and a command that the program tries to submit before it.
pub type Read { command: Command?, deadline: MonotonicTime, bytes: [u8], now: MonotonicTime }

// The notices, messages and garbled lines that a program is given depend on the bytes alone, and
// not on how they're split into reads, when they arrive, what it submits or what it's warned of.
pub fn news_ignores_reads(first_probe: u32, limit: Duration, reads: [Read]) -> ProofOnly<Bool> {
  require limit > 0s

  claim result

  var session = Session(first_probe, message_limit: limit)
  spec start = session.scanner
  spec var stream: [u8] = []
  spec var news: [Item] = []
  for at, next in reads {
    invariant has_read(session, start, stream, news)
    invariant stream == reads[..at].flat_map(each => each.bytes)

    if next.command is some(command) {
      _ = session.submit(command, next.deadline) catch _ { none }
    }

    var input = Input(next.bytes)
    spec whole = stream + next.bytes
    loop {
      invariant has_read(session, start, stream, news) and stream + input.rest == whole

      spec rest = input.rest
      event = session.poll(edit input, next.now)
      proof scanner.reads_join(start, stream, satmodem.used(rest, input.rest))
      spec stream += satmodem.used(rest, input.rest)
      spec news += satmodem.news_in(event)
      if event is none { break }
    }
  }

  proof_only(news == start.items_in(reads.flat_map(each => each.bytes)).filter(satmodem.is_news))
}

spec fn has_read(session: Session, start: Scanner, stream: [u8], news: [Item]) -> Bool {
  identical(session.scanner, start.after(stream))
    and news == start.items_in(stream).filter(satmodem.is_news)
    and (if session.owes_message_end() { session.message_left() > 0 })
}
