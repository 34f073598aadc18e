// Laws about whole runs of calls on a real Outbox.
part of proved

pub type OutboxCall = add([u8], MonotonicTime?) | other(Call)

// Whatever is called and whatever arrives, messages are numbered from 1 and reported in that order,
// once each. A report hands back the bytes that were added, and the outbox is empty just when every
// message has had one.
pub fn reports_each_message_once(edit box: Outbox, calls: [OutboxCall]) -> ProofOnly<Bool> {
  require box.added == 0

  claim result

  spec var accepted: [[u8]] = []
  spec var reports: Int = 0
  spec var is_right = true
  for call in calls {
    invariant 0 <= reports <= accepted.size and box.added == accepted.size
    invariant box.messages() == accepted[reports..]

    match call {
      :add(message, expiry) => {
        number = box.add(message, expiry) catch _ { continue }
        spec accepted += [message]
        spec is_right = is_right and number == accepted.size
      }
      :other(:submit(command, deadline)) => _ = box.submit(command, deadline) catch _ { continue }
      :other(:poll(bytes, now)) => {
        var input = Input(bytes)
        match box.poll(edit input, now) {
          some(:delivered(number, _)) => {
            spec reports += 1
            spec is_right = is_right and number == reports and number <= accepted.size
          }
          some(
            :rejected(number, _, message, _)
              | :in_doubt(number, message, _)
              | :expired(number, message)
          ) => {
            spec reports += 1
            spec is_right =
              is_right and number == reports and accepted.get(number - 1) == message[..]
          }
          some(:session(_) | :write(_)) | none => {}
        }
      }
      :other(:reset) => box.reset()
    }
  }

  proof_only(is_right and box.is_empty() == (reports == accepted.size))
}

// Whatever is called and whatever arrives, a message is only written before the expiry that it was
// added with, and only expires once that has come. One that's rejected or in doubt is handed back
// with that expiry.
pub fn keeps_to_each_expiry(edit box: Outbox, calls: [OutboxCall]) -> ProofOnly<Bool> {
  require box.added == 0

  claim result

  spec var given: [MonotonicTime?] = []
  spec var reports: Int = 0
  spec var is_right = true
  for call in calls {
    invariant 0 <= reports <= given.size and box.added == given.size
    invariant box.expiries() == given[reports..]

    match call {
      :add(message, expiry) => {
        _ = box.add(message, expiry) catch _ { continue }
        spec given += [expiry]
      }
      :other(:submit(command, deadline)) => _ = box.submit(command, deadline) catch _ { continue }
      :other(:poll(bytes, now)) => {
        var input = Input(bytes)
        match box.poll(edit input, now) {
          some(:write(_)) => {
            spec is_right = is_right and if given[reports] is some(expiry) { now < expiry }
          }
          some(:expired(number, _)) => {
            spec reports += 1
            spec is_right = is_right and given[number - 1] is some(expiry) and now >= expiry
          }
          some(:rejected(number, _, _, expiry) | :in_doubt(number, _, expiry)) => {
            spec reports += 1
            spec is_right = is_right and expiry == given[number - 1]
          }
          some(:delivered(_, _)) => {
            spec reports += 1
          }
          some(:session(_)) | none => {}
        }
      }
      :other(:reset) => box.reset()
    }
  }

  proof_only(is_right)
}

// Whatever is called and whatever arrives, no send starts until a retry wait after the last poll
// that returned `in_doubt`.
pub fn waits_after_each_doubt(edit box: Outbox, calls: [OutboxCall]) -> Bool {
  claim result

  wait = box.retry_wait
  var doubted_at: MonotonicTime? = none
  for call in calls {
    invariant if doubted_at is some(since) { box.paused_until == since + wait }

    match call {
      :add(message, expiry) => _ = box.add(message, expiry) catch _ { continue }
      :other(:submit(command, deadline)) => _ = box.submit(command, deadline) catch _ { continue }
      :other(:poll(bytes, now)) => {
        var input = Input(bytes)
        match box.poll(edit input, now) {
          some(:in_doubt(_, _, _)) => doubted_at = now
          some(:write(_)) => if doubted_at is some(since) and now < since + wait { return false }
          else => {}
        }
      }
      :other(:reset) => box.reset()
    }
  }

  true
}

// Polling an outbox until none comes to an end, whatever its state and whatever arrives.
pub fn poll_outbox_until_none(edit box: Outbox, bytes: [u8], now: MonotonicTime) {
  claim terminates

  var input = Input(bytes)
  loop {
    decreases box.steps_left(input.rest, now)

    if box.poll(edit input, now) is none { return }
  }
}
