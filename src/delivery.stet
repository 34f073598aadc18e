// Decides what has become of an outbox's oldest message. It knows nothing of bytes or of the queue.
import ./shapes { Reply }
import ./tracker { OpenProbe, Outcome }

const no_link: u16 = 2
const max_refusals = 3  // The last of these rejects a message.

pub type Fate = delivered(u32) | rejected(u16) | in_doubt

// What has been heard since a send timed out.
pub type Evidence =
  | nothing
  | one_error(u16)  // It's the send's refusal, or a damaged probe's.
  | inconclusive    // No ERROR can count any more, though a +SENT would.

pub type Stage =
  | sendable                // It's new, or the link has come up since its last refusal.
  | sending                 // The session's pending command is its send.
  | refused(MonotonicTime)  // The retry wait began at this time.
  | timed_out(Evidence)
  | settled(Fate)

type Refusals = Int where 0 <= it < max_refusals

pub type Delivery {
  pub readonly stage: Stage = :sendable,
  refusals: Refusals = 0,  // Those for having no link aren't counted.
}

pub fn Delivery.new() -> Delivery { Delivery {} }

pub fn Delivery.start(edit self) { @stage = :sending }

// This takes the outcome of the message's own send.
pub fn Delivery.on_outcome(edit self, outcome: Outcome, now: MonotonicTime) {
  match outcome {
    :answered(:sent(id)) => @stage = :settled(:delivered(id))
    :refused(code) => @refuse(code, now)
    :unknown(:timed_out) => @stage = :timed_out(:nothing)
    :unknown(_) => @stage = :settled(:in_doubt)
    :answered(_) | :done => panic("a session only gives a send its own kind of answer")
  }
}

// Only probes have been written since the send, so a late +SENT can only be its own.
pub fn Delivery.on_late_reply(edit self, reply: Reply) {
  :timed_out(evidence) = @stage else return
  @stage = match (evidence, reply) {
    (_, :answer(:sent(id))) => :settled(:delivered(id))
    (:nothing, :error(code)) => :timed_out(:one_error(code))
    else => :timed_out(:inconclusive)
  }
}

// The modem answers in order, so all that it says before the first probe's answer is about the
// send. If that answer was skipped, an ERROR may have come in its place.
pub fn Delivery.on_probe_answer(edit self, probe: OpenProbe, now: MonotonicTime) {
  match @stage {
    :timed_out(:one_error(code)) if probe is :oldest => @refuse(code, now)
    :timed_out(_) => @stage = :timed_out(:inconclusive)
    else => {}
  }
}

// No late reply can come any more, or none could be trusted.
pub fn Delivery.on_late_replies_over(edit self) {
  if @stage is :timed_out(_) { @stage = :settled(:in_doubt) }
}

pub fn Delivery.on_link_up(edit self) {
  if @stage is :refused(_) { @stage = :sendable }
}

fn Delivery.refuse(edit self, code: u16, now: MonotonicTime) {
  refusals = if code == no_link { @refusals } else { @refusals + 1 }
  if refusals < max_refusals {
    @refusals = refusals
    @stage = :refused(now)
  } else {
    @stage = :settled(:rejected(code))
  }
}
