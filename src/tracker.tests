fn at(elapsed: Duration) -> MonotonicTime { MonotonicTime.distant_past() + elapsed }

// Its command is due by 10s, and its next probe is number 8.
fn waiting_for(wanted: AnswerKind?) -> Tracker {
  var tracker = Tracker.new(7, 2s)
  expect tracker.collect_probe(at(0s)) == 7 and tracker.on_probe_answer(7, at(0s)) == :back_in_step
  tracker.start(wanted, at(10s), may_split: false)
  tracker
}

fn timed_out() -> Tracker {
  var tracker = waiting_for(none)
  expect tracker.collect_timeout(at(10s)) == :unknown(:timed_out)
  tracker
}

test "an answer is held until its OK" {
  var tracker = waiting_for(:sent)
  expect tracker.on_reply(:answer(:sent(3))) == :held and tracker.owes_outcome()
  expect tracker.on_reply(:ok) == :finished(:answered(:sent(3))) and tracker.is_ready()
}

test "an error ends any command" (wanted: AnswerKind?, code: u16) {
  var tracker = waiting_for(wanted)
  expect tracker.on_reply(:error(code)) == :finished(:refused(code)) and tracker.is_ready()
}

test "a reply of the wrong kind gives the command up" {
  var tracker = waiting_for(:sent)
  expect tracker.on_reply(each(:ok, :answer(:mail(3)))) == :unexpected
  expect tracker.collect_given_up() == :unknown(:unexpected_reply)
}

test "only an OK may follow an answer" {
  var tracker = waiting_for(:sent)
  expect tracker.on_reply(:answer(:sent(3))) == :held
  expect tracker.on_reply(each(:error(1), :answer(:sent(4)))) == :unexpected
}

test "a command isn't given up before its deadline" {
  var tracker = waiting_for(none)
  expect tracker.collect_timeout(at(10s - 1us)) is none
  expect tracker.collect_given_up() is none and tracker.next_deadline() == at(10s)
  expect tracker.on_reply(:ok) == :finished(:done)
}

test "a command is given up once, for the first cause" (first: Cause, second: Cause) {
  var tracker = waiting_for(none), outcomes = List<Outcome>()
  for cause in [first, second] {
    if cause is not :timed_out {
      tracker.lose_step(cause)
    } else if tracker.collect_timeout(at(10s)) is some(outcome) {
      outcomes.push(outcome)
    }
  }

  if tracker.collect_given_up() is some(outcome) { outcomes.push(outcome) }
  expect outcomes == [:unknown(first)] and tracker.collect_given_up() is none
}

test "only the new probe's number counts, and only once it has been sent" {
  var tracker = timed_out()
  expect tracker.on_probe_answer(8, at(10s)) == :still_out_of_step
  expect tracker.collect_probe(at(10s)) == 8
  expect tracker.on_reply(:ok) == :late
  expect tracker.on_probe_answer(each(7, 9), at(10s)) == :still_out_of_step
    and not tracker.is_ready()
  expect tracker.on_probe_answer(8, at(10s)) == :back_in_step and tracker.is_ready()
}

test "an unanswered probe is followed by one with the next number" {
  var tracker = timed_out()
  expect tracker.collect_probe(at(10s)) == 8 and tracker.next_deadline() == at(12s)
  expect tracker.collect_probe(at(12s - 1us)) is none
  expect tracker.collect_probe(at(12s)) == 9
}

// It has written three probes, the last at 4s.
fn probing_from(first: u32) -> Tracker {
  var tracker = Tracker.new(first, 2s)
  for n in 0..3 { expect tracker.collect_probe(at(2s * n)) == first +% u32(n) }
  tracker
}

test "an earlier probe's answer puts the next probe off, and only the last one's counts" {
  first: u32 = each(7, 0xffff_fffe, 0xffff_ffff)
  var tracker = probing_from(first)
  expect tracker.on_probe_answer(first, at(5s)) == :still_out_of_step
    and tracker.next_deadline() == at(9s)
  expect tracker.on_probe_answer(first +% 1, at(6s)) == :still_out_of_step
    and tracker.next_deadline() == at(10s)
  expect tracker.collect_probe(at(10s - 1us)) is none
  expect tracker.on_probe_answer(first +% 2, at(10s)) == :back_in_step
}

test "the wait between probes doubles again only if another is written too soon" {
  var tracker = probing_from(7)
  _ = tracker.on_probe_answer(7, at(5s))
  expect tracker.collect_probe(at(9s)) == 10 and tracker.next_deadline() == at(13s)
  expect tracker.on_probe_answer(9, at(10s)) == :still_out_of_step
    and tracker.next_deadline() == at(18s)
}

test "an answer to no outstanding probe doesn't put the next one off" {
  var tracker = probing_from(7)
  _ = tracker.on_probe_answer(7, at(5s))
  expect tracker.on_probe_answer(each(6, 7, 10), at(6s)) == :still_out_of_step
    and tracker.next_deadline() == at(9s)
}

test "the wait between probes is the interval again once the two ends are in step" {
  var tracker = probing_from(7)
  _ = tracker.on_probe_answer(7, at(5s))
  expect tracker.on_probe_answer(9, at(5s)) == :back_in_step
  tracker.lose_step(:garbled)
  expect tracker.collect_probe(at(6s)) == 10 and tracker.next_deadline() == at(8s)
}

test "the wait between probes is the interval again after a restart, but not after noise" {
  (cause, due) = each((Cause.reset, 7s), (Cause.modem_booted, 7s), (Cause.garbled, 9s))
  var tracker = probing_from(7)
  _ = tracker.on_probe_answer(7, at(5s))
  tracker.lose_step(cause)
  expect tracker.next_deadline() == at(due)
}

test "after a garbled line, a reply isn't even reported as late" {
  var tracker = timed_out()
  tracker.lose_step(:garbled)
  expect tracker.on_reply(:ok) == :untrusted
}

test "probe numbers wrap around" {
  var tracker = Tracker.new(0xffff_ffff, 2s)
  expect tracker.collect_probe(at(0s)) == 0xffff_ffff
    and tracker.on_probe_answer(0xffff_ffff, at(0s)) == :back_in_step
  expect tracker.on_reply(:ok) == :unexpected
  expect tracker.collect_probe(at(0s)) == 0
}
