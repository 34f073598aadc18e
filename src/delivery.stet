// Decides what has become of an outbox's oldest message. It knows nothing of bytes or of the queue.
import ./shapes { Reply }
import ./tracker { Outcome }

const no_link: u16 = 2
const max_refusals = 3

pub type Fate = delivered(u32) | rejected(u16) | in_doubt

pub type Stage =
  | unsent                  // It goes as soon as a send can start.
  | sending                 // The session's pending command is its send.
  | refused(MonotonicTime)  // The retry wait began at this time.
  | timed_out               // A late reply may yet say what became of its send.
  | settled(Fate)

pub type Delivery {
  pub readonly stage: Stage = :unsent,
  refusals: Int = 0,  // Those for having no link aren't counted.
}

pub fn Delivery.new() -> Delivery { Delivery {} }

pub fn Delivery.start(edit self) { @stage = :sending }

// This takes the outcome of the message's own send.
pub fn Delivery.on_outcome(edit self, outcome: Outcome, now: MonotonicTime) {
  match outcome {
    :answered(:sent(id)) => @stage = :settled(:delivered(id))
    :refused(code) => @refuse(code, now)
    :unknown(:timed_out) => @stage = :timed_out
    :unknown(_) => @stage = :settled(:in_doubt)
    :answered(_) | :done => panic("a session only gives a send its own kind of answer")
  }
}

// Only probes have been written since the send, so a late +SENT can only be its own.
pub fn Delivery.on_late_reply(edit self, reply: Reply) {
  if @stage is :timed_out and reply is :answer(:sent(id)) { @stage = :settled(:delivered(id)) }
}

// No late reply can come any more, or none could be trusted.
pub fn Delivery.on_late_replies_over(edit self) {
  if @stage is :timed_out { @stage = :settled(:in_doubt) }
}

pub fn Delivery.on_link_up(edit self) {
  if @stage is :refused(_) { @stage = :unsent }
}

fn Delivery.refuse(edit self, code: u16, now: MonotonicTime) {
  if code != no_link { @refusals += 1 }
  @stage = if @refusals < max_refusals { :refused(now) } else { :settled(:rejected(code)) }
}
