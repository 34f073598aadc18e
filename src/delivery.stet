// Decides what has become of an outbox's oldest message. It knows nothing of bytes or of the queue.
import ./tracker { Outcome }

pub type Fate = delivered(u32) | in_doubt

pub type Stage =
  | unsent   // It goes as soon as a send can start.
  | sending  // The session's pending command is its send.
  | settled(Fate)

pub type Delivery { pub readonly stage: Stage = :unsent }

pub fn Delivery.new() -> Delivery { Delivery {} }

pub fn Delivery.start(edit self) { @stage = :sending }

// This takes the outcome of the message's own send.
pub fn Delivery.on_outcome(edit self, outcome: Outcome) {
  match outcome {
    :answered(:sent(id)) => @stage = :settled(:delivered(id))
    :refused(_) | :unknown(_) => @stage = :settled(:in_doubt)
    :answered(_) | :done => panic("a session only gives a send its own kind of answer")
  }
}
