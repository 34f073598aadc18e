// Decides when `message_overdue` or `modem_silent` calls for a power cycle. Copy this file into
// your program, and call it as `Vessel.listen` in main.stet does. With an outbox, give it the event
// inside each `session(event)`.
//
// A session only knows the input that it has been given. So if the program pauses, either warning
// can come while sound mail or a probe's answer is still waiting, and a power cycle would lose it.
import satmodem { Event }

pub type Polling = poll_on | stop_polling

pub type Remedy =
  // Read all that has arrived, without waiting, and poll it as one Input. In pieces, a new probe
  // could come between them, and the last one's answer would then not give `ready`.
  | read_all_waiting
  // Cut the modem's power, discard unread input, call `reset`, and poll again.
  | power_cycle

pub type Watchdog {
  seems_stuck: Bool = false,   // A warning stands, and no sound message is arriving.
  is_silent: Bool = false,     // There's been no `ready` since `modem_silent`.
  has_read_all: Bool = false,  // The waiting input has had its chance to clear the warning.
}

pub fn Watchdog.new() -> Watchdog { Watchdog {} }

// Give it each of the session's events. It stops the polling at a warning, since the next poll
// could write a probe before the last one's answer has been read.
pub fn Watchdog.observe(edit self, event: Event) -> Polling {
  match event {
    :message_overdue | :modem_silent => {
      @seems_stuck = true
      if event is :modem_silent { @is_silent = true }
      return :stop_polling
    }
    :message_start(_) => @seems_stuck = false

    // A modem that can't hear the program can still pass on mail, so only `ready` ends a silence.
    :message_end | :message_damaged => @seems_stuck = @is_silent
    :ready => {
      @seems_stuck = false
      @is_silent = false
    }
    else => {}
  }

  :poll_on
}

// After polling each read, carry out what this returns until it returns none.
pub fn Watchdog.next_remedy(edit self) -> Remedy? {
  if not @seems_stuck {
    @has_read_all = false
    none
  } else if not @has_read_all {
    @has_read_all = true
    :read_all_waiting
  } else {
    self = Watchdog.new()
    :power_cycle
  }
}
