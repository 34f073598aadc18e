// The law that an outbox never sends a message twice and that its reports are true, against the
// modem of far_end.stet.
part of proved

pub type OutboxTurn =
  | add([u8], MonotonicTime?)
  | submit(Command, MonotonicTime, Handling)
  // These are for a probe or a send that it gives.
  | step([u8], MonotonicTime, ProbeFate, Handling)
  | reset

// `poll` only repeats `step` until it has an event or is idle, so these turns cover any calls of
// it. On the conditions of `gives_own_outcomes`, a message that has been written is only written
// again, or expires, if the modem refused its last send, and a report only says what the modem did
// with that send. A send that never arrives is like one that's refused, and whose ERROR is lost.
// Unlike that law, this one needs the outbox's own sends to get no wrong answer.
pub fn sends_once_and_reports_truly(
  edit box: Outbox,
  first_probe: u32,
  left_over: [Item],
  turns: [OutboxTurn],
) -> ProofOnly<Bool> {
  require box.is_empty()
  proved require has_yet_to_probe(box.session, first_probe)

  claim result

  spec var far = FarEnd.new(first_probe, left_over)
  spec var is_covered = true  // The run has met the conditions so far.
  spec var is_right = true
  for turn in turns {
    invariant if is_covered { is_right and far.fits(box) }

    match turn {
      :add(message, expiry) => _ = box.add(message, expiry) catch _ { continue }
      :submit(command, deadline, given) => {
        _ = box.submit(command, deadline) catch _ { continue }
        spec is_covered = is_covered and given.suits(command)
        spec far = far.after_command(given)
      }
      :step(bytes, now, fate, given) => {
        spec before = box
        var input = Input(bytes)
        step = box.step(edit input, now)
        spec call = step.as_poll(before.session, box.session, bytes, input.rest, now)
        spec is_covered = is_covered and far.could_say(call.heard())
        proof step_keeps_the_fit(far, before, box, step, call, fate, given)
        spec far = far.after_saying(call.heard())
        match step {
          :event(:session(:probe(_))) => {
            spec is_covered = is_covered and far.has_new_number()
            spec far = far.after_probe(fate)
          }
          :event(:write(_)) => {
            spec is_right = is_right and far.last_send is none | some(:refused(_))
            spec is_covered = is_covered and given.suits_outbox_send(before.queue[0].bytes)
            spec far = far.after_send(given)
          }
          :event(:delivered(_, id)) => {
            spec is_right = is_right and far.last_send == :answered(:sent(id))
            spec far = far.after_report()
          }
          :event(:rejected(_, code, _, _)) => {
            spec is_right = is_right and far.refused_with(code)
            spec far = far.after_report()
          }
          :event(:expired(_, _)) => {
            spec is_right = is_right and far.last_send is none | some(:refused(_))
            spec far = far.after_report()
          }
          :event(:in_doubt(_, _, _)) => {
            spec far = far.after_report()
          }
          :event(:session(:finished(outcome))) => {
            spec is_right = is_right and (outcome is :unknown(_) or outcome == far.handling.truth)
          }
          :event(:session(_)) | :send_ended(_) | :quiet | :idle => {}
        }
      }
      :reset => box.reset()
    }
  }

  proof_only(if is_covered { is_right })
}

// `Session.new` claims this.
spec fn has_yet_to_probe(session: Session, first_probe: u32) -> Bool {
  session.is_out_of_step()
    and session.tracker.awaited_probe() is none
    and session.tracker.probe_number == first_probe
}
