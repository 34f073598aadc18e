// The law that no command gets another's reply, for a program that calls a real Session with bytes.
part of proved

// What the modem makes of a command, and which lines of its reply never arrive.
pub type Handling {
  truth: Outcome,
  loses_answer: Bool,
  loses_end: Bool,

  // The codes of the ERRORs that arrive after a refusal, if noise split the command at its CRs.
  more_errors: List<u16> = [],
}

pub type ProbeFate = answered | refused(u16) | lost

pub type Turn =
  | submit(Command, MonotonicTime, Handling)
  | poll([u8], MonotonicTime, ProbeFate)  // The fate is that of a probe, if the poll returns one.
  | reset

// The bytes can be anything, split in any way and as late as you like, as long as the replies and
// probe answers among them are the modem's, in its order. The modem may begin with all that it owed
// an earlier run, and may refuse a send whose payload has a CR any number of times. Then each
// command's outcome is unknown, or what the modem really did, as long as no probe's number is used
// twice.
pub fn gives_own_outcomes(
  first_probe: u32,
  interval: Duration,
  message_limit: Duration,
  left_over: [Item],
  turns: [Turn],
) -> ProofOnly<Bool> {
  require interval > 0s and message_limit > 0s

  claim result

  var session = Session(first_probe, interval, message_limit)
  var handling = Handling { truth: :done, loses_answer: false, loses_end: false }
  spec var due: [Item] = left_over  // What the modem has yet to be heard saying.
  spec var probes: Int = 0
  spec var is_covered = true  // The run has met the conditions above so far.
  spec var is_right = true
  for at, turn in turns {
    invariant 0 <= probes <= at
      and session.tracker.probe_number == (first_probe + probes) % (1 << 32)
    invariant if is_covered {
      is_right and is_due(session, due, handling, left_over, first_probe, probes)
    }

    match turn {
      :submit(command, deadline, given) => {
        _ = session.submit(command, deadline) catch _ { continue }
        handling = given
        spec is_covered = is_covered and handling.suits(command)
        spec due += as_items(handling.replies())
      }
      :poll(bytes, now, fate) => {
        spec before = session
        var input = Input(bytes)
        event = session.poll(edit input, now)
        spec heard = before.heard(bytes, input.rest)
        spec said = heard.filter(is_asked_for)
        proof only_asked_for_matters(heard)
        spec is_covered = is_covered and said.is_prefix_of(due)
        spec rest = due[min(said.size, due.size)..]
        prove if is_covered { due == said + rest }
        prove if is_covered {
          satmodem.replies_in(due) == satmodem.replies_in(heard) + satmodem.replies_in(rest)
        }

        prove if is_covered and event is some(:ready) { rest == [] }
        prove if is_covered and event is some(:finished(_)) and session.is_ready() {
          rest == []
        } by {
          if event is some(:finished(outcome)) { nothing_follows_the_end(outcome, handling, rest) }
        }

        spec due = rest
        prove if is_covered and event is not some(:probe(_)) {
          is_due(session, due, handling, left_over, first_probe, probes)
        }

        if event is some(:finished(outcome)) {
          spec is_right = is_right and (outcome is :unknown(_) or outcome == handling.truth)
        }

        if event is some(:probe(request)) {
          spec number = u32.wrap(first_probe + probes)
          spec is_new = probes < 1 << 32 and not left_over.has(:line(:probe_answer(number)))
          spec is_covered = is_covered and is_new
          prove if is_new { (number -% first_probe) == probes }
          prove session.tracker.awaited_probe() == number
          prove if is_covered { not due.has(:line(:probe_answer(number))) }
          spec is_right = is_right and request == commands.probe(number)
          spec due += fate.lines(number)
          spec probes += 1
          prove if is_covered {
            is_due(session, due, handling, left_over, first_probe, probes)
          }
        }
      }
      :reset => session.reset()
    }
  }

  proof_only(if is_covered { is_right })
}

spec fn Handling.suits(self, command: Command) -> Bool {
  can_end(command, @truth) and @allows_errors(command is :send(payload) and payload.has('\r'))
}

// The refusal that counts as the truth is the first that arrives.
spec fn Handling.allows_errors(self, may_split: Bool) -> Bool {
  @more_errors.is_empty() or (may_split and @truth is :refused(_) and not @loses_end)
}

spec fn can_end(command: Command, outcome: Outcome) -> Bool {
  match outcome {
    :answered(answer) => commands.fits(command, answer)
    :done => commands.fits(command, none)
    :refused(_) => true
    :unknown(_) => false
  }
}

spec fn Handling.replies(self) -> [Reply] {
  answer: [Reply] = if @truth is :answered(given) and not @loses_answer {
    [:answer(given)]
  } else {
    []
  }

  end: Reply = if @truth is :refused(code) { :error(code) } else { :ok }
  if @loses_end { answer } else { answer + [end] + @more_errors.map(code => Reply.error(code)) }
}

spec fn ProbeFate.lines(self, number: u32) -> [Item] {
  match self {
    :answered => [:line(:probe_answer(number))]
    :refused(code) => [:line(:reply(:error(code)))]
    :lost => []
  }
}

spec fn as_items(replies: [Reply]) -> [Item] {
  claim satmodem.replies_in(result) == replies

  replies.map(reply => Item.line(:reply(reply)))
}

spec fn is_asked_for(item: Item) -> Bool { item is :line(:reply(_) | :probe_answer(_)) }

// The answer that would make the session ready is the last line that's due, so a command starts
// with nothing ahead of it, and all that's due while it waits is its own.
spec fn is_due(
  session: Session,
  due: [Item],
  handling: Handling,
  left_over: [Item],
  first_probe: u32,
  probes: Int,
) -> Bool {
  if session.is_ready() {
    due == []
  } else if session.is_waiting() {
    session.tracker.can_end_with(handling.truth)
      and handling.allows_errors(session.tracker.command_may_split())
      and (every item in due { item is :line(:reply(_)) })
      and session.tracker.held() + satmodem.replies_in(due) == handling.replies()
  } else {
    every at in 0..due.size {
      if due[at] is :line(:probe_answer(number)) {
        ((number -% first_probe) < probes or left_over.has(due[at]))
          and (at == due.size - 1 or session.tracker.awaited_probe() != number)
      }
    }
  }
}

proof fn only_asked_for_matters(items: [Item]) {
  claim satmodem.replies_in(items.filter(is_asked_for)) == satmodem.replies_in(items)
  claim if items.last() is some(last) and is_asked_for(last) {
    items.filter(is_asked_for).last() == last
  }
}

proof fn nothing_follows_the_end(outcome: Outcome, handling: Handling, rest: [Item]) {
  claim if outcome is not :unknown(_)
      and handling.more_errors.is_empty()
      and outcome.replies() + satmodem.replies_in(rest) == handling.replies()
      and (every item in rest { item is :line(:reply(_)) }) {
    rest == []
  }
}
