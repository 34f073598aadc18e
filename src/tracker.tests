fn at(elapsed: Duration) -> MonotonicTime { MonotonicTime.distant_past() + elapsed }

// Its command is due by 10s, and its next probe is number 8.
fn waiting_for(wanted: AnswerKind?) -> Tracker {
  var tracker = Tracker.new(7, 2s)
  expect tracker.collect_probe(at(0s)) == 7 and tracker.on_probe_answer(7)
  tracker.start(wanted, at(10s))
  tracker
}

fn timed_out() -> Tracker {
  var tracker = waiting_for(none)
  tracker.check_deadline(at(10s))
  expect tracker.collect_given_up() == :unknown(:timed_out)
  tracker
}

test "an answer is held until its OK" {
  var tracker = waiting_for(:sent)
  expect tracker.on_reply(:answer(:sent(3))) == :held and tracker.owes_outcome()
  expect tracker.on_reply(:ok) == :finished(:answered(:sent(3))) and tracker.is_ready()
}

test "an error ends any command" (wanted: AnswerKind?, code: u16) {
  var tracker = waiting_for(wanted)
  expect tracker.on_reply(:error(code)) == :finished(:refused(code)) and tracker.is_ready()
}

test "a reply of the wrong kind gives the command up" {
  var tracker = waiting_for(:sent)
  expect tracker.on_reply(each(:ok, :answer(:mail(3)))) == :unexpected
  expect tracker.collect_given_up() == :unknown(:unexpected_reply)
}

test "only an OK may follow an answer" {
  var tracker = waiting_for(:sent)
  expect tracker.on_reply(:answer(:sent(3))) == :held
  expect tracker.on_reply(each(:error(1), :answer(:sent(4)))) == :unexpected
}

test "a command isn't given up before its deadline" {
  var tracker = waiting_for(none)
  tracker.check_deadline(at(10s - 1us))
  expect tracker.collect_given_up() is none and tracker.next_deadline() == at(10s)
  expect tracker.on_reply(:ok) == :finished(:done)
}

test "a command is given up once, for the first cause" (first: Cause, second: Cause) {
  var tracker = waiting_for(none)
  tracker.lose_step(first)
  tracker.lose_step(second)
  expect tracker.collect_given_up() == :unknown(first)
  expect tracker.collect_given_up() is none
}

test "only the new probe's number counts, and only once it has been sent" {
  var tracker = timed_out()
  expect not tracker.on_probe_answer(8)
  expect tracker.collect_probe(at(10s)) == 8
  expect tracker.on_reply(:ok) == :late
  expect not tracker.on_probe_answer(each(7, 9)) and not tracker.is_ready()
  expect tracker.on_probe_answer(8) and tracker.is_ready()
}

test "an unanswered probe is repeated with the same number" {
  var tracker = timed_out()
  expect tracker.collect_probe(at(10s)) == 8 and tracker.next_deadline() == at(12s)
  expect tracker.collect_probe(at(12s - 1us)) is none
  expect tracker.collect_probe(at(12s)) == 8
}

test "after a garbled line, a reply isn't even reported as late" {
  var tracker = timed_out()
  tracker.lose_step(:garbled)
  expect tracker.on_reply(:ok) == :untrusted
}

test "probe numbers wrap around" {
  var tracker = Tracker.new(0xffff_ffff, 2s)
  expect tracker.collect_probe(at(0s)) == 0xffff_ffff and tracker.on_probe_answer(0xffff_ffff)
  expect tracker.on_reply(:ok) == :unexpected
  expect tracker.collect_probe(at(0s)) == 0
}
