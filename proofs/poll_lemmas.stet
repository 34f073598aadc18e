// A call of `poll` reads tokens that are worth no event, and then does one more thing. Each of
// those parts is proved by itself, and this joins them, which keeps every search short.
part of satmodem

spec fn Session.owes_event(self) -> Bool {
  @owes_damage_report or (@is_busy() and not @is_waiting()) or @tracker.owed_as_late() != []
}

// What holds partway through a call, while nothing that has been read is worth an event.
internal spec fn Poll.is_quiet(self) -> Bool {
  opaque
  @event is none
    and not @before.owes_event()
    and not @after.owes_event()
    and @reads_on()
    and @passes_on_news()
    and @ends_each_message_once()
    and @warns_of_silence()
    and (if not @before.has_probe_answered(@heard()) {
      @after.tracker.oldest_open_probe() == @before.tracker.oldest_open_probe()
    })
    and @credits_what_was_said()
    and @reports_late_replies()
    and @reports_stray_probe_answer()
    and @is_ready_only_after_probe()
    and @after.is_ready() == @before.is_ready()
    and @after.is_disrupted() == @before.is_disrupted()
    and @after.payload_left() == @before.payload_left()
    and @after.tracker.command_deadline() == @before.tracker.command_deadline()
    and @after.tracker.awaited_probe() == @before.tracker.awaited_probe()
    and @after.tracker.probe_number == @before.tracker.probe_number
    and @after.message_limit == @before.message_limit
    and @after.overdue_timer_start == @before.overdue_timer_start
    and (if @before.owes_message_end() { identical(@after.tracker, @before.tracker) })
    and @after.events_left(@rest, @now) <= @before.events_left(@bytes, @now)
    and if @before.payload_left() > 0 or @bytes.is_empty() {
      @rest == @bytes and identical(@after, @before)
    }
}

proof fn parts_join(first: Poll, after: Session, rest: [u8], event: Event?) {
  spec second = Poll { before: first.after, after, bytes: first.rest, rest, now: first.now, event }
  spec whole = Poll { ..first, after, rest, event }

  require first.is_quiet()

  claim if second.is_quiet() { whole.is_quiet() }
  claim if second.keeps_the_rules() { whole.keeps_the_rules() }

  if second.reads_on() { reading_joins(first, second, whole) }

  // Taking the rules one at a time shows which of them a later change has broken.
  if second.keeps_the_rules() {
    prove whole.reads_on()
    prove whole.passes_on_news()
    prove whole.keeps_payload_apart()
    prove whole.ends_each_message_once()
    prove whole.warns_of_overdue_message()
    prove whole.warns_of_silence()
    prove whole.probes_after_warning()
    prove whole.ends_each_command_once()
    prove whole.credits_what_was_said()
    prove whole.reports_late_replies()
    prove whole.loses_step_for_a_reason()
    prove whole.reports_stray_probe_answer()
    prove whole.is_ready_only_after_probe()
    prove whole.numbers_each_probe()
    prove whole.trusts_nothing_after_disruption()
    prove whole.makes_progress()
    prove whole.keeps_to_next_deadline()
  }
}

proof fn reading_joins(first: Poll, second: Poll, whole: Poll) {
  require first.reads_on() and second.reads_on()
  require identical(second.before, first.after) and second.bytes == first.rest
  require identical(whole.before, first.before) and whole.bytes == first.bytes
  require identical(whole.after, second.after) and whole.rest == second.rest

  claim whole.reads_on()
  claim whole.heard() == first.heard() + second.heard()
  claim whole.replies() == first.replies() + replies_in(second.heard())

  prove used(whole.bytes, whole.rest)
    == used(first.bytes, first.rest) + used(second.bytes, second.rest)

  scanner.reads_join(
    first.before.scanner,
    used(first.bytes, first.rest),
    used(second.bytes, second.rest),
  )
}
