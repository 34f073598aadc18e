// Decides which command a reply belongs to. It knows nothing of bytes.
//
// Replies don't name their command, so the only evidence is that the modem answers in order. Once a
// command has been given up, the two ends are out of step, as the next reply may be its answer. A
// probe with a new number mends that: whatever was still owed comes before the probe's answer.
import ./commands { AnswerKind }
import ./shapes { Answer, Reply }

// Why a command was given up.
pub type Cause = timed_out | garbled | unexpected_reply | modem_booted | reset

pub type Outcome =
  | answered(Answer)
  | done  // The command asked for nothing, and the modem carried it out.
  | refused(u16)
  | unknown(Cause)  // The modem may have carried the command out, or may do so yet.

// What a reply turned out to be.
pub type Verdict =
  | held  // It's the pending command's answer, which is kept until its OK.
  | finished(Outcome)
  | late
  | unexpected
  | untrusted

type Pending { wanted: AnswerKind?, deadline: MonotonicTime, answer: Answer? = none }

type Phase =
  | ready
  | waiting(Pending)
  | giving_up(Cause)  // The command's outcome is decided, and hasn't been collected.
  | probe_due
  | probe_sent(MonotonicTime)

pub type Tracker {
  phase: Phase,
  probe_interval: Duration,
  pub readonly probe_number: u32,  // This goes up each time that a probe is answered.

  // After anything but a plain timeout, the scanner may be inside a payload whose header it missed.
  // What looks like a reply then isn't even reported as late.
  trusts_late_replies: Bool,
}

// It starts out of step, since the modem may still be answering an earlier run of the program.
pub fn Tracker.new(first_probe: u32, probe_interval: Duration) -> Tracker {
  Tracker {
    phase: :probe_due,
    probe_interval,
    probe_number: first_probe,
    trusts_late_replies: false,
  }
}

pub fn Tracker.is_ready(self) -> Bool { @phase is :ready }

pub fn Tracker.owes_outcome(self) -> Bool { @phase is :waiting(_) | :giving_up(_) }

pub spec fn Tracker.command_deadline(self) -> MonotonicTime? {
  if @phase is :waiting(pending) { pending.deadline } else { none }
}

pub spec fn Tracker.awaited_probe(self) -> u32? {
  if @phase is :probe_sent(_) { @probe_number } else { none }
}

pub fn Tracker.start(edit self, wanted: AnswerKind?, deadline: MonotonicTime) {
  require @is_ready()

  @phase = :waiting(Pending { wanted, deadline })
}

pub fn Tracker.on_reply(edit self, reply: Reply) -> Verdict {
  verdict: Verdict = match edit @phase {
    :waiting(pending) => pending.accept(reply)
    :ready => :unexpected
    :giving_up(_) | :probe_due | :probe_sent(_) => {
      if @trusts_late_replies { :late } else { :untrusted }
    }
  }

  if verdict is :finished(_) { @phase = :ready }
  if verdict is :unexpected { @lose_step(:unexpected_reply) }
  verdict
}

fn Pending.accept(edit self, reply: Reply) -> Verdict {
  match (@answer, reply) {
    (none, :answer(answer)) if @wanted == commands.kind_of(answer) => {
      @answer = answer
      :held
    }
    (none, :error(code)) => :finished(:refused(code))
    (none, :ok) if @wanted is none => :finished(:done)
    (some(answer), :ok) => :finished(:answered(answer))
    else => :unexpected
  }
}

// Returns whether that put the two ends back in step.
pub fn Tracker.on_probe_answer(edit self, number: u32) -> Bool {
  if @phase is not :probe_sent(_) or number != @probe_number { return false }
  @phase = :ready
  @probe_number = @probe_number +% 1
  true
}

// Gives up the pending command, if there is one, and takes no other until a probe is answered.
pub fn Tracker.lose_step(edit self, cause: Cause) {
  @trusts_late_replies = cause is :timed_out
  match @phase {
    :ready => @phase = :probe_due
    :waiting(_) => @phase = :giving_up(cause)
    :giving_up(_) | :probe_due | :probe_sent(_) => {}
  }
}

pub fn Tracker.check_deadline(edit self, now: MonotonicTime) {
  if @phase is :waiting(pending) and now >= pending.deadline { @lose_step(:timed_out) }
}

// Returns the outcome of a command that has been given up, just once.
pub fn Tracker.collect_given_up(edit self) -> Outcome? {
  :giving_up(cause) = @phase else return none
  @phase = :probe_due
  :unknown(cause)
}

// Returns the number of a probe to write now. A repeat keeps its number, or a modem that's slower
// than the interval could never answer the current one.
pub fn Tracker.collect_probe(edit self, now: MonotonicTime) -> u32? {
  is_due = match @phase {
    :probe_due => true
    :probe_sent(sent_at) => now - sent_at >= @probe_interval
    :ready | :waiting(_) | :giving_up(_) => false
  }

  if not is_due { return none }
  @phase = :probe_sent(now)
  @probe_number
}

// When there will next be something to do, even if no bytes arrive.
pub fn Tracker.next_deadline(self) -> MonotonicTime? {
  match @phase {
    :ready => none
    :waiting(pending) => pending.deadline
    :giving_up(_) | :probe_due => MonotonicTime.distant_past()
    :probe_sent(sent_at) => sent_at + @probe_interval
  }
}
