// The law that an outbox never sends a message twice and that its reports are true, against the
// modem of own_outcomes.stet.
part of proved

pub type OutboxTurn =
  | add([u8], MonotonicTime?)
  | submit(Command, MonotonicTime, Handling)
  // These are for a probe or a send that it gives.
  | step([u8], MonotonicTime, ProbeFate, Handling)
  | reset

// What's really so at the modem's end of the line.
spec data FarEnd {
  left_over: [Item],
  first_probe: u32,
  probes: Int,
  due: [Item],          // What the modem has yet to be heard saying.
  handling: Handling,   // What it made of the last command.
  last_send: Outcome?,  // What it did with the oldest message's last send, if there has been one.
  more_errors: [u16],   // Those that it gave that send after the first.
}

// `poll` only repeats `step` until it has an event or is idle, so these turns cover any calls of
// it. On the conditions of `gives_own_outcomes`, a message that has been written is only written
// again, or expires, if the modem refused its last send, and a report only says what the modem did
// with that send. A send that never arrives is like one that's refused, and whose ERROR is lost.
pub fn sends_once_and_reports_truly(
  edit box: Outbox,
  first_probe: u32,
  left_over: [Item],
  turns: [OutboxTurn],
) -> ProofOnly<Bool> {
  require box.is_empty()
  proved require has_yet_to_probe(box.session, first_probe)

  claim result

  spec handling = Handling { truth: :done, loses_answer: false, loses_end: false }
  spec var far = FarEnd {
    left_over,
    first_probe,
    probes: 0,
    due: left_over,
    handling,
    last_send: none,
    more_errors: [],
  }

  spec var is_covered = true  // The run has met the conditions so far.
  spec var is_right = true
  for turn in turns {
    invariant if is_covered { is_right and far.fits(box) }

    match turn {
      :add(message, expiry) => _ = box.add(message, expiry) catch _ { continue }
      :submit(command, deadline, given) => {
        _ = box.submit(command, deadline) catch _ { continue }
        spec is_covered = is_covered and given.suits(command)
        spec far = far.after_command(given)
      }
      :step(bytes, now, fate, given) => {
        spec before = box
        var input = Input(bytes)
        step = box.step(edit input, now)
        spec call = step.as_poll(before.session, box.session, bytes, input.rest, now)
        spec is_covered = is_covered and far.could_say(call.heard())
        proof step_keeps_the_fit(far, before, box, step, call, fate, given)
        spec far = far.after_saying(call.heard())
        match step {
          :event(:session(:probe(_))) => {
            spec is_covered = is_covered and far.has_new_number()
            spec far = far.after_probe(fate)
          }
          :event(:write(_)) => {
            spec is_right = is_right and far.last_send is none | some(:refused(_))
            spec is_covered = is_covered and given.suits(:send(before.queue[0].bytes))
            spec far = far.after_send(given)
          }
          :event(:delivered(_, id)) => {
            spec is_right = is_right and far.last_send == :answered(:sent(id))
            spec far = far.after_report()
          }
          :event(:rejected(_, code, _, _)) => {
            spec is_right = is_right and far.refused_with(code)
            spec far = far.after_report()
          }
          :event(:expired(_, _)) => {
            spec is_right = is_right and far.last_send is none | some(:refused(_))
            spec far = far.after_report()
          }
          :event(:in_doubt(_, _, _)) => {
            spec far = far.after_report()
          }
          :event(:session(:finished(outcome))) => {
            spec is_right = is_right and (outcome is :unknown(_) or outcome == far.handling.truth)
          }
          :event(:session(_)) | :send_ended(_) | :quiet | :idle => {}
        }
      }
      :reset => box.reset()
    }
  }

  proof_only(if is_covered { is_right })
}

// `Session.new` claims this.
spec fn has_yet_to_probe(session: Session, first_probe: u32) -> Bool {
  session.is_out_of_step()
    and session.tracker.awaited_probe() is none
    and session.tracker.probe_number == first_probe
}

spec fn FarEnd.could_say(self, heard: [Item]) -> Bool {
  heard.filter(is_asked_for).is_prefix_of(@due)
}

spec fn FarEnd.refused_with(self, code: u16) -> Bool {
  @last_send is some(:refused(first)) and (code == first or @more_errors.has(code))
}

spec fn FarEnd.after_saying(self, heard: [Item]) -> FarEnd {
  FarEnd { ..self, due: @due[min(heard.filter(is_asked_for).size, @due.size)..] }
}

spec fn FarEnd.next_number(self) -> u32 { u32.wrap(@first_probe + @probes) }

spec fn FarEnd.has_new_number(self) -> Bool {
  @probes < 1 << 32 and not @left_over.has(:line(:probe_answer(@next_number())))
}

spec fn FarEnd.after_probe(self, fate: ProbeFate) -> FarEnd {
  FarEnd { ..self, due: @due + fate.lines(@next_number()), probes: @probes + 1 }
}

spec fn FarEnd.after_command(self, handling: Handling) -> FarEnd {
  FarEnd { ..self, due: @due + as_items(handling.replies()), handling }
}

spec fn FarEnd.after_send(self, handling: Handling) -> FarEnd {
  FarEnd {
    ..@after_command(handling),
    last_send: handling.truth,
    more_errors: handling.more_errors,
  }
}

spec fn FarEnd.after_report(self) -> FarEnd { FarEnd { ..self, last_send: none } }
