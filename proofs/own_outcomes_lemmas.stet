// Why the law in own_outcomes.stet holds: nothing that the modem has yet to say could mislead the
// session. The law in true_reports.stet builds on this.
part of proved

// The answer that would make the session ready is the last line that's due, so a command starts
// with nothing ahead of it, and all that's due while it waits is its own.
spec fn FarEnd.fits_session(self, session: Session) -> Bool {
  tracker = session.tracker
  @probes >= 0
    and tracker.probe_number == @next_number()
    and if session.is_ready() {
      @due == []
    } else if session.is_waiting() {
      tracker.can_end_with(@handling.truth)
        and @handling.allows_errors(tracker.command_may_split())
        and (if @handling.wrong_answer is some(answer) {
          @handling.truth is :refused(_) or not tracker.wants(answer)
        })
        and (every item in @due { item is :line(:reply(_)) })
        and tracker.held() + satmodem.replies_in(@due) == @handling.replies()
    } else {
      every at in 0..@due.size {
        if @due[at] is :line(:probe_answer(number)) {
          ((number -% @first_probe) < @probes or @left_over.has(@due[at]))
            and (at == @due.size - 1 or tracker.awaited_probe() != number)
        }
      }
    }
}

proof fn saying_splits(far: FarEnd, heard: [Item]) {
  spec rest = far.after_saying(heard).due

  require far.could_say(heard)

  claim far.due == heard.filter(is_asked_for) + rest
  claim satmodem.replies_in(far.due) == satmodem.replies_in(heard) + satmodem.replies_in(rest)
}

proof fn poll_keeps_the_session(far: FarEnd, call: Poll, fate: ProbeFate) {
  spec next = far.after_saying(call.heard())

  require call.keeps_the_rules() or call.is_quiet()
  require far.fits_session(call.before) and far.could_say(call.heard())

  claim if call.event is not some(:probe(_)) {
    next.fits_session(call.after)
  } else if next.has_new_number() {
    next.after_probe(fate).fits_session(call.after)
  }

  claim if call.event is some(:finished(outcome)) {
    outcome is :unknown(_) or outcome == far.handling.truth
  }

  claim far.handling.accounts_for(call.after, call.event)

  saying_splits(far, call.heard())
  only_asked_for_matters(call.heard())
  if call.event is some(:ready) { prove next.due == [] }
  if call.event is some(:finished(outcome)) and call.after.is_ready() {
    nothing_follows_the_end(outcome, far.handling, next.due)
    prove next.due == []
  }

  if call.event is some(:probe(_)) and next.has_new_number() {
    prove (next.next_number() -% far.first_probe) == far.probes
    prove call.after.tracker.awaited_probe() == next.next_number()
    prove not next.due.has(:line(:probe_answer(next.next_number())))
  }
}

proof fn only_asked_for_matters(items: [Item]) {
  claim satmodem.replies_in(items.filter(is_asked_for)) == satmodem.replies_in(items)
  claim if items.last() is some(last) and is_asked_for(last) {
    items.filter(is_asked_for).last() == last
  }
}

proof fn nothing_follows_the_end(outcome: Outcome, handling: Handling, rest: [Item]) {
  claim if outcome is not :unknown(_)
      and handling.more_errors.is_empty()
      and outcome.replies() + satmodem.replies_in(rest) == handling.replies()
      and (every item in rest { item is :line(:reply(_)) }) {
    rest == []
  }
}
