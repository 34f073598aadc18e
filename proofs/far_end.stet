// The modem as the laws see it: what it makes of each request, and what it has yet to say. It
// shares no code with the simulator.
part of proved

// What the modem makes of a command, and which lines of its reply never arrive.
pub type Handling {
  truth: Outcome,
  loses_answer: Bool,
  loses_end: Bool,

  // The codes of the ERRORs that arrive after a refusal, if noise split the command at its CRs.
  more_errors: List<u16> = [],

  // An answer that breaks the protocol, and arrives in place of any right one. It's of a kind that
  // the command didn't ask for, or it comes before a refusal.
  wrong_answer: Answer? = none,
}

pub type ProbeFate = answered | refused(u16) | lost

// What's really so at the modem's end of the line.
spec data FarEnd {
  left_over: [Item],
  first_probe: u32,
  probes: Int,
  due: [Item],          // What the modem has yet to be heard saying.
  handling: Handling,   // What it made of the last command.
  last_send: Outcome?,  // What it did with the last send of an outbox's oldest message, if any.
  more_errors: [u16],   // Those that it gave that send after the first.
}

// It begins with all that it owed an earlier run.
spec fn FarEnd.new(first_probe: u32, left_over: [Item]) -> FarEnd {
  FarEnd {
    left_over,
    first_probe,
    probes: 0,
    due: left_over,
    handling: Handling { truth: :done, loses_answer: false, loses_end: false },
    last_send: none,
    more_errors: [],
  }
}

spec fn FarEnd.could_say(self, heard: [Item]) -> Bool {
  heard.filter(is_asked_for).is_prefix_of(@due)
}

spec fn FarEnd.refused_with(self, code: u16) -> Bool {
  @last_send is some(:refused(first)) and (code == first or @more_errors.has(code))
}

spec fn FarEnd.after_saying(self, heard: [Item]) -> FarEnd {
  FarEnd { ..self, due: @due[min(heard.filter(is_asked_for).size, @due.size)..] }
}

spec fn FarEnd.next_number(self) -> u32 { u32.wrap(@first_probe + @probes) }

spec fn FarEnd.has_new_number(self) -> Bool {
  @probes < 1 << 32 and not @left_over.has(:line(:probe_answer(@next_number())))
}

spec fn FarEnd.after_probe(self, fate: ProbeFate) -> FarEnd {
  FarEnd { ..self, due: @due + fate.lines(@next_number()), probes: @probes + 1 }
}

spec fn FarEnd.after_command(self, handling: Handling) -> FarEnd {
  FarEnd { ..self, due: @due + as_items(handling.replies()), handling }
}

spec fn FarEnd.after_send(self, handling: Handling) -> FarEnd {
  FarEnd {
    ..@after_command(handling),
    last_send: handling.truth,
    more_errors: handling.more_errors,
  }
}

spec fn FarEnd.after_report(self) -> FarEnd { FarEnd { ..self, last_send: none } }

spec fn Handling.suits(self, command: Command) -> Bool {
  can_end(command, @truth)
    and @allows_errors(command is :send(payload) and payload.has('\r'))
    and if @wrong_answer is some(answer) {
      @truth is :refused(_) or not commands.fits(command, answer)
    }
}

// An outbox believes a late +SENT, so its reports are only true of a modem that keeps the protocol.
spec fn Handling.suits_outbox_send(self, payload: [u8]) -> Bool {
  @suits(:send(payload)) and @wrong_answer is none
}

// The refusal that counts as the truth is the first that arrives.
spec fn Handling.allows_errors(self, may_split: Bool) -> Bool {
  @more_errors.is_empty() or (may_split and @truth is :refused(_) and not @loses_end)
}

spec fn can_end(command: Command, outcome: Outcome) -> Bool {
  match outcome {
    :answered(answer) => commands.fits(command, answer)
    :done => commands.fits(command, none)
    :refused(_) => true
    :unknown(_) => false
  }
}

spec fn Handling.replies(self) -> [Reply] {
  answer: [Reply] = if @wrong_answer is some(wrong) {
    [:answer(wrong)]
  } else if @truth is :answered(given) and not @loses_answer {
    [:answer(given)]
  } else {
    []
  }

  end: Reply = if @truth is :refused(code) { :error(code) } else { :ok }
  if @loses_end { answer } else { answer + [end] + @more_errors.map(code => Reply.error(code)) }
}

// Each line that the session is holding for a command, or has just made its outcome from, is one
// that arrived for that command.
spec fn Handling.accounts_for(self, session: Session, event: Event?) -> Bool {
  session.tracker.held().is_prefix_of(@replies())
    and if event is some(:finished(outcome)) { outcome.replies().is_prefix_of(@replies()) }
}

spec fn ProbeFate.lines(self, number: u32) -> [Item] {
  match self {
    :answered => [:line(:probe_answer(number))]
    :refused(code) => [:line(:reply(:error(code)))]
    :lost => []
  }
}

spec fn as_items(replies: [Reply]) -> [Item] {
  claim satmodem.replies_in(result) == replies

  replies.map(reply => Item.line(:reply(reply)))
}

spec fn is_asked_for(item: Item) -> Bool { item is :line(:reply(_) | :probe_answer(_)) }
