// Why the law in true_reports.stet holds: what an outbox believes of its oldest message is so, and
// nothing that the modem has yet to say could mislead it.
part of proved

spec fn FarEnd.fits(self, box: Outbox) -> Bool {
  @fits_session(box.session) and @fits_stage(box.oldest.stage, box.session.tracker)
}

spec fn FarEnd.fits_stage(self, stage: Stage, tracker: Tracker) -> Bool {
  match stage {
    :sendable | :refused(_) => @last_send is none | some(:refused(_))
    :sending => {
      @last_send == @handling.truth
        and @more_errors == @handling.more_errors
        and @handling.wrong_answer is none
    }
    :timed_out(evidence) => @has_only_own_answer(tracker) and @fits_evidence(evidence, tracker)
    :settled(:delivered(id)) => @last_send == :answered(:sent(id))
    :settled(:rejected(code)) => @refused_with(code)
    :settled(:in_doubt) => true
  }
}

spec fn FarEnd.has_only_own_answer(self, tracker: Tracker) -> Bool {
  (if tracker.owed_as_late() is [:answer(answer)] { @last_send == :answered(answer) })
    and every item in @due {
      if item is :line(:reply(:answer(answer))) { @last_send == :answered(answer) }
    }
}

// An ERROR that isn't the send's own is a probe's, so the first probe's answer can't follow it.
spec fn FarEnd.fits_evidence(self, evidence: Evidence, tracker: Tracker) -> Bool {
  if evidence is :inconclusive { return true }
  first = tracker.oldest_open_probe()
  is_probing = tracker.awaited_probe() is not none
  (if is_probing { (first -% @first_probe) < @probes })
    and (if evidence is :one_error(code) and not @refused_with(code) {
      is_probing and not @due.has(:line(:probe_answer(first)))
    })
    and every at in 0..@due.size {
      if @due[at] is :line(:reply(:error(code))) and not @refused_with(code) {
        is_probing and every later in at..@due.size { @due[later] != :line(:probe_answer(first)) }
      }
    }
}

proof fn step_keeps_the_fit(
  far: FarEnd,
  before: Outbox,
  after: Outbox,
  step: outbox.Step,
  call: Poll,
  fate: ProbeFate,
  given: Handling,
) {
  spec next = far.after_saying(call.heard())

  require identical(
    call,
    step.as_poll(before.session, after.session, call.bytes, call.rest, call.now),
  )
  require if step is :event(:write(_)) {
    not before.queue.is_empty()
      and after.session.tracker.command_may_split() == before.queue[0].bytes.has('\r')
  }

  require step.uses_session_rightly(call)
    and after.goes_by_what_it_heard(before, call.heard(), step)

  claim if far.fits(before) and far.could_say(call.heard()) {
    match step {
      :event(:session(:probe(_))) => if next.has_new_number() { next.after_probe(fate).fits(after) }
      :event(:write(_)) => if given.suits_outbox_send(before.queue[0].bytes) {
        next.after_send(given).fits(after)
      }
      :event(:session(_)) | :send_ended(_) | :quiet | :idle => next.fits(after)
      :event(_) => next.after_report().fits(after)
    }
  }

  claim if far.fits(before)
      and far.could_say(call.heard())
      and call.event is some(:finished(outcome)) {
    outcome is :unknown(_) or outcome == far.handling.truth
  }

  if far.fits(before) and far.could_say(call.heard()) {
    saying_splits(far, call.heard())
    if step is :event(:session(_)) | :send_ended(_) | :quiet | :idle {
      poll_keeps_the_session(far, call, fate)
      reading_keeps_the_stage(far, before, after, step, call)
      if step is :event(:session(:probe(_))) and next.has_new_number() {
        probe_keeps_the_stage(
          next, after.oldest.stage, before.session.tracker, after.session.tracker, fate,
        )
      }
    }
  }
}

// If the step gives a probe, this is how things stand just before it's written.
proof fn reading_keeps_the_stage(
  far: FarEnd,
  before: Outbox,
  after: Outbox,
  step: outbox.Step,
  call: Poll,
) {
  spec next = far.after_saying(call.heard())
  spec tracker = if step is :event(:session(:probe(_))) {
    before.session.tracker
  } else {
    after.session.tracker
  }

  require step is :event(:session(_)) | :send_ended(_) | :quiet | :idle
  require after.goes_by_what_it_heard(before, call.heard(), step)
  require far.fits(before) and far.could_say(call.heard())

  claim next.fits_stage(after.oldest.stage, tracker)

  saying_splits(far, call.heard())
  only_asked_for_matters(call.heard())
  if after.oldest.stage is :timed_out(evidence) {
    if before.oldest.stage is :sending {
      prove every item in next.due {
        item is :line(:reply(reply)) and satmodem.replies_in(next.due).has(reply)
      }

      prove next.has_only_own_answer(tracker)
      prove next.fits_evidence(evidence, tracker)
    } else {
      prove next.has_only_own_answer(tracker)
      prove next.fits_evidence(evidence, tracker)
    }
  }
}

proof fn probe_keeps_the_stage(
  far: FarEnd,
  stage: Stage,
  before: Tracker,
  after: Tracker,
  fate: ProbeFate,
) {
  require far.fits_stage(stage, before) and far.probes >= 0 and far.has_new_number()
  require before.probe_number == far.next_number() and after.awaited_probe() is not none
  require if stage is :timed_out(evidence) {
    after.owed_as_late() == []
      and (evidence is :inconclusive or after.oldest_open_probe() == before.oldest_open_probe())
  }

  require if stage is :timed_out(_) and before.awaited_probe() is none {
    not far.due.has(:line(:probe_answer(far.next_number())))
  }

  claim far.after_probe(fate).fits_stage(stage, after)
}
