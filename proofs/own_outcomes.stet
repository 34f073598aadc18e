// The law that no command gets another's reply, for a program that calls a real Session with bytes.
part of proved

pub type Turn =
  | submit(Command, MonotonicTime, Handling)
  | poll([u8], MonotonicTime, ProbeFate)  // The fate is that of a probe, if the poll returns one.
  | reset

// The bytes can be anything, split in any way and as late as you like, as long as the replies and
// probe answers among them are the modem's, in its order. The modem may begin with all that it owed
// an earlier run, may give the wrong kind of answer, and may refuse a send whose payload has a CR
// any number of times. Then no command is credited with a line that was another's or a probe's, and
// each outcome is unknown, or what the modem really did, as long as no probe's number is used
// twice.
pub fn gives_own_outcomes(
  first_probe: u32,
  interval: Duration,
  message_limit: Duration,
  left_over: [Item],
  turns: [Turn],
) -> ProofOnly<Bool> {
  require interval > 0s and message_limit > 0s

  claim result

  var session = Session(first_probe, interval, message_limit)
  spec var far = FarEnd.new(first_probe, left_over)
  spec var is_covered = true  // The run has met the conditions above so far.
  spec var is_right = true
  for turn in turns {
    invariant if is_covered { is_right and far.fits_session(session) }

    match turn {
      :submit(command, deadline, given) => {
        _ = session.submit(command, deadline) catch _ { continue }
        spec is_covered = is_covered and given.suits(command)
        spec far = far.after_command(given)
      }
      :poll(bytes, now, fate) => {
        spec before = session
        var input = Input(bytes)
        event = session.poll(edit input, now)
        spec call = Poll { before, after: session, bytes, rest: input.rest, now, event }
        spec is_covered = is_covered and far.could_say(call.heard())
        proof {
          if is_covered { poll_keeps_the_session(far, call, fate) }
        }

        spec far = far.after_saying(call.heard())
        spec is_right = is_right and far.handling.accounts_for(session, event)
        if event is some(:finished(outcome)) {
          spec is_right = is_right and (outcome is :unknown(_) or outcome == far.handling.truth)
        }

        if event is some(:probe(request)) {
          spec is_right = is_right and request == commands.probe(far.next_number())
          spec is_covered = is_covered and far.has_new_number()
          spec far = far.after_probe(fate)
        }
      }
      :reset => session.reset()
    }
  }

  proof_only(if is_covered { is_right })
}
