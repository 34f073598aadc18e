// Decides which command a reply belongs to. It knows nothing of bytes.
//
// Replies don't name their command, so the only evidence is that the modem answers in order. Once a
// command has been given up, the two ends are out of step, as the next reply may be its answer. A
// probe with a new number mends that: whatever was still owed comes before the probe's answer.
//
// Only the last probe that was written will do. A damaged probe is refused just as a command is,
// so after an earlier one's answer there may still be an ERROR to come.
import ./commands { AnswerKind }
import ./shapes { Answer, Reply }

// Why a command was given up.
pub type Cause = timed_out | garbled | unexpected_reply | modem_booted | reset

// Any cause but a plain timeout.
pub type Disruption = Cause where it is not :timed_out

pub type Outcome =
  | answered(Answer)
  | done  // The command asked for nothing, and the modem carried it out.
  | refused(u16)
  | unknown(Cause)  // The modem may have carried the command out, or may do so yet.

// What the modem says to end a command with this outcome.
pub spec fn Outcome.replies(self) -> [Reply] {
  match self {
    :answered(answer) => [:answer(answer), :ok]
    :done => [:ok]
    :refused(code) => [:error(code)]
    :unknown(_) => []
  }
}

// What a reply turned out to be.
pub type Verdict =
  | held  // It's the pending command's answer, which is kept until its OK.
  | finished(Outcome)
  | late
  | unexpected
  | untrusted

// What a probe's answer turned out to be.
pub type ProbeVerdict = back_in_step | still_out_of_step | stray

// Of the probes that could still be answered, the one that was written first, or any other.
pub type OpenProbe = oldest | later

type Pending {
  wanted: AnswerKind?,
  deadline: MonotonicTime,
  may_split: Bool,  // Noise could turn it into several commands, each with a reply.
  answer: Answer? = none,
}
  claim if @answer is some(answer) { @wanted == commands.kind_of(answer) }

// A silence starts when a probe is written, and ends when the modem answers one or restarts.
pub type Silence = ended | since(MonotonicTime) | warned_of

// What becomes of the replies that are read while the two ends are out of step. After a disruption,
// the scanner may be inside a payload whose header it missed, so they aren't even reported as late.
type LateReplies = reported | dropped

// The probes that have been written since the two ends fell out of step.
type Probing {
  oldest: u32,                   // The first of them that could still be answered.
  quiet_since: MonotonicTime,    // When one was last written or answered.
  patience: Duration,            // How long after that another is due.
  has_backed_off: Bool = false,  // The patience has doubled since the last one was written.
  silence: Silence,
  late_replies: LateReplies,
}

fn Probing.is_due(self, now: MonotonicTime) -> Bool { now - @quiet_since >= @patience }

// The two ends are in step in the first two of these. `collect_timeout` and `lose_step` are the
// only ways out of step, and the last probe's answer is the only way back.
type Phase =
  | ready
  | waiting(Pending)
  | giving_up(Disruption)     // The command's outcome is decided, and hasn't been collected.
  | late_answer_owed(Answer)  // The command timed out with this answer, and without its OK.
  | probe_due(LateReplies)
  | probe_sent(Probing)

pub type Tracker {
  phase: Phase,
  probe_interval: Duration,
  pub readonly probe_number: u32,  // The next probe's. Each has its own.
}

// It starts out of step, since the modem may still be answering an earlier run of the program.
pub fn Tracker.new(first_probe: u32, probe_interval: Duration) -> Tracker {
  Tracker { phase: :probe_due(:dropped), probe_interval, probe_number: first_probe }
}

pub fn Tracker.is_ready(self) -> Bool { @phase is :ready }

pub fn Tracker.owes_outcome(self) -> Bool { @phase is :waiting(_) | :giving_up(_) }

// Returns none unless the probe with this number has been written, and could still be answered.
pub fn Tracker.open_probe(self, number: u32) -> OpenProbe? {
  :probe_sent(probing) = @phase else return none
  is_last = number == @probe_number -% 1
  if not is_last and number -% probing.oldest >= @probe_number -% probing.oldest { return none }
  if number == probing.oldest { :oldest } else { :later }
}

// The first probe that could still be answered, whether or not it has been written. When one is
// answered, this moves just past it, and nothing else changes it.
pub spec fn Tracker.oldest_open_probe(self) -> u32 {
  if @phase is :probe_sent(probing) { probing.oldest } else { @probe_number }
}

// Whether this probe has been written, and could still be answered.
pub spec fn Tracker.is_outstanding(self, number: u32) -> Bool {
  oldest = @oldest_open_probe()
  @awaited_probe() == number or number -% oldest < @probe_number -% oldest
}

pub spec fn Tracker.command_deadline(self) -> MonotonicTime? {
  if @phase is :waiting(pending) { pending.deadline } else { none }
}

pub spec fn Tracker.wanted(self) -> AnswerKind? {
  if @phase is :waiting(pending) { pending.wanted } else { none }
}

pub spec fn Tracker.command_may_split(self) -> Bool {
  @phase is :waiting(pending) and pending.may_split
}

// Whether the pending command can be carried out with this answer, or with none.
pub spec fn Tracker.wants(self, answer: Answer?) -> Bool {
  @phase is :waiting(pending) and match answer {
    some(given) => pending.wanted == commands.kind_of(given)
    none => pending.wanted is none
  }
}

// The replies that the pending command has had so far.
pub spec fn Tracker.held(self) -> [Reply] {
  if @phase is :waiting(pending) and pending.answer is some(answer) {
    [:answer(answer)]
  } else {
    []
  }
}

// Those that a command had when it timed out, and that have yet to be reported as late.
pub spec fn Tracker.owed_as_late(self) -> [Reply] {
  if @phase is :late_answer_owed(answer) { [:answer(answer)] } else { [] }
}

// Whether the modem can end the pending command with this outcome.
pub spec fn Tracker.can_end_with(self, outcome: Outcome) -> Bool {
  match outcome {
    :answered(answer) => @wants(answer)
    :done => @wants(none)
    :refused(_) => @phase is :waiting(_)
    :unknown(_) => false
  }
}

// Something worse than a timeout has gone wrong, and no probe has mended it yet.
pub spec fn Tracker.is_disrupted(self) -> Bool {
  @phase is :giving_up(_)
    | :probe_due(:dropped)
    | :probe_sent(Probing { late_replies: :dropped, .. })
}

pub spec fn Tracker.awaited_probe(self) -> u32? {
  if @phase is :probe_sent(_) { @probe_number -% 1 } else { none }
}

pub spec fn Tracker.silence(self) -> Silence {
  if @phase is :probe_sent(probing) { probing.silence } else { :ended }
}

pub spec fn Tracker.owes_another_probe(self, now: MonotonicTime) -> Bool {
  @phase is :probe_sent(probing) and probing.is_due(now)
}

// If a probe could wait no time at all, the next would be due at once, and polling would never end.
pub spec fn Tracker.waits_between_probes(self) -> Bool {
  @probe_interval > 0s and (if @phase is :probe_sent(probing) { probing.patience > 0s })
}

// The most events that there could be to collect at this time, if nothing more arrives.
pub spec fn Tracker.events_left(self, now: MonotonicTime) -> Int {
  outcome = @owes_outcome()
  late_answer = @phase is :waiting(_) | :late_answer_owed(_)
  silence_warning = @owes_another_probe(now) and @silence() is :since(_)
  probe = @phase is not :ready | :probe_sent(_) or @owes_another_probe(now)
  Int(outcome) + Int(late_answer) + Int(silence_warning) + Int(probe)
}

pub fn Tracker.start(edit self, wanted: AnswerKind?, deadline: MonotonicTime, may_split: Bool) {
  require @is_ready()

  @phase = :waiting(Pending { wanted, deadline, may_split })
}

pub fn Tracker.on_reply(edit self, reply: Reply) -> Verdict {
  verdict: Verdict = match edit @phase {
    :waiting(pending) => pending.accept(reply)
    :ready => :unexpected
    :giving_up(_) => :untrusted
    :late_answer_owed(_) => :late
    :probe_due(late_replies) => late_replies.verdict()
    :probe_sent(probing) => probing.late_replies.verdict()
  }

  match verdict {
    :finished(outcome) => @finish(outcome)
    :unexpected => @lose_step(:unexpected_reply)
    :held | :late | :untrusted => {}
  }

  verdict
}

fn LateReplies.verdict(self) -> Verdict {
  if self is :reported { :late } else { :untrusted }
}

fn Tracker.finish(edit self, outcome: Outcome) {
  may_have_split = outcome is :refused(_) and @phase is :waiting(pending) and pending.may_split
  @phase = :ready

  // If noise garbled the send, this refusal was of its first piece, and more replies are to come.
  if may_have_split { @lose_step(:garbled) }
}

fn Pending.accept(edit self, reply: Reply) -> Verdict {
  match (@answer, reply) {
    (none, :answer(answer)) if @wanted == commands.kind_of(answer) => {
      @answer = answer
      :held
    }
    (none, :error(code)) => :finished(:refused(code))
    (none, :ok) if @wanted is none => :finished(:done)
    (some(answer), :ok) => :finished(:answered(answer))
    else => :unexpected
  }
}

pub fn Tracker.on_probe_answer(edit self, number: u32, now: MonotonicTime) -> ProbeVerdict {
  is_open = @open_probe(number) is not none
  match edit @phase {
    // No probe is owed an answer, so the one that put the two ends in step may have been an earlier
    // run's, with more of that run's replies behind it.
    :ready | :waiting(_) => {
      @lose_step(:unexpected_reply)
      :stray
    }
    :probe_sent(_) if number == @probe_number -% 1 => {
      @phase = :ready
      :back_in_step
    }
    :probe_sent(probing) => {
      if is_open {
        probing.silence = :ended
        probing.back_off(number, now)
      }

      :still_out_of_step
    }
    :giving_up(_) | :late_answer_owed(_) | :probe_due(_) => :still_out_of_step
  }
}

// An earlier probe's answer shows that the modem is slower than the probes, and at that pace it
// would never answer the last one. Silence shows no such thing, so a dead line is probed steadily.
// The patience doubles once for each probe, or a burst of answers would make it enormous.
fn Probing.back_off(edit self, answered: u32, now: MonotonicTime) {
  @oldest = answered +% 1
  @quiet_since = now
  if not replace(edit @has_backed_off, true) { @patience = @patience * 2 }
}

// Gives up the pending command, if there is one, and takes no other until a probe is answered.
pub fn Tracker.lose_step(edit self, cause: Disruption) {
  match edit @phase {
    :ready | :late_answer_owed(_) | :probe_due(_) => @phase = :probe_due(:dropped)
    :waiting(_) => @phase = :giving_up(cause)
    :giving_up(_) => {}
    :probe_sent(probing) => {
      probing.late_replies = :dropped

      // A modem that has restarted has no backlog to wait for.
      if cause is :modem_booted | :reset {
        probing.patience = @probe_interval
        probing.silence = :ended
      }
    }
  }
}

// Gives up the pending command if its deadline has come, and returns its outcome.
pub fn Tracker.collect_timeout(edit self, now: MonotonicTime) -> Outcome? {
  :waiting(pending) = @phase else return none
  if now < pending.deadline { return none }
  @phase = if pending.answer is some(answer) {
    :late_answer_owed(answer)
  } else {
    :probe_due(:reported)
  }

  :unknown(:timed_out)
}

// Returns the outcome of a command that `lose_step` gave up, just once.
pub fn Tracker.collect_given_up(edit self) -> Outcome? {
  :giving_up(cause) = @phase else return none
  @phase = :probe_due(:dropped)
  :unknown(cause)
}

// Returns the answer that a command had when it timed out, just once.
pub fn Tracker.collect_late_answer(edit self) -> Answer? {
  :late_answer_owed(answer) = @phase else return none
  @phase = :probe_due(:reported)
  answer
}

pub fn Tracker.is_probe_due(self, now: MonotonicTime) -> Bool {
  @phase is :probe_due(_) or (@phase is :probe_sent(probing) and probing.is_due(now))
}

// Returns true just once for each silence, if it has lasted for the limit and a probe is due.
pub fn Tracker.collect_silence(edit self, limit: Duration, now: MonotonicTime) -> Bool {
  if edit @phase is :probe_sent(probing)
      and probing.is_due(now)
      and probing.silence is :since(started)
      and now - started >= limit {
    probing.silence = :warned_of
    return true
  }

  false
}

// Returns the number of a probe to write now.
pub fn Tracker.collect_probe(edit self, now: MonotonicTime) -> u32? {
  probing = match @phase {
    :probe_due(late_replies) => Probing {
      oldest: @probe_number,
      quiet_since: now,
      patience: @probe_interval,
      silence: :since(now),
      late_replies,
    }
    :probe_sent(last) if last.is_due(now) => {
      silence: Silence = if last.silence is :ended { :since(now) } else { last.silence }
      Probing { ..last, quiet_since: now, has_backed_off: false, silence }
    }
    :probe_sent(_) | :ready | :waiting(_) | :giving_up(_) | :late_answer_owed(_) => return none
  }

  @phase = :probe_sent(probing)
  replace(edit @probe_number, @probe_number +% 1)
}

// When there will next be something to do, even if no bytes arrive.
pub fn Tracker.next_deadline(self) -> MonotonicTime? {
  match @phase {
    :ready => none
    :waiting(pending) => pending.deadline
    :giving_up(_) | :late_answer_owed(_) | :probe_due(_) => MonotonicTime.distant_past()
    :probe_sent(probing) => probing.quiet_since + probing.patience
  }
}
