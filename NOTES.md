# Notes

## Open questions
None.

## Rules that must always hold
1. A message's bytes are never mistaken for replies, whatever they spell.
2. Every command gets exactly one outcome.
3. After a timeout, no reply is credited to a new command until a numbered probe has been answered.
4. A command is never given the reply to another command or to a probe.
5. How the serial line splits the bytes into reads doesn't change what they mean.
6. Nothing that arrives can crash the parser, hang it or make its state grow.
7. Once the line is clean, the session gets back in step by itself, even if the modem is always
   slower than the probe interval.
8. Each `message_start` is followed by one `message_end` or one `message_damaged`.
9. Polling until none, with the same time in each call, comes to an end.
10. A session takes 160 bytes at most.
11. A program that polls only after each read and at `next_deadline()` is warned on time, and just
    once, of each message that stays open to its limit. The warning never changes what any byte means.
12. If a command times out and nothing else goes wrong, each line of its reply that arrives is reported
    as late exactly once, in order, wherever the deadline falls among its bytes.
13. After a stray probe answer, no reply is credited to a command until a new probe has been answered.
14. An outbox never sends a message to shore twice. It writes one again only after a refusal that's
    known to be that send's own.
15. Each message that an outbox accepts gets exactly one report, in the order added, and it's true: a
    delivered message has its own id, and a rejected or expired one never reached shore.
16. Once the line is clean and the link is up, a program that polls only after each read, after adding
    and at the next deadline empties its outbox, if it acts on both warnings as README.md says.
17. An outbox uses the heap in proportion to its room. A program without one needs no heap.
18. No send of a message starts at or after its expiry.
19. No message expires early, and one with no expiry never does.
20. An outbox never sends while an incoming message is open, even an overdue one.
21. However many ERRORs a refused send draws, no later command is given one, unless its payload spells
    a probe. Noise that adds a CR to a request with none is a limit.
22. An outbox starts no send within one retry wait of an `in_doubt`.
23. A program that polls only after each read and at the next deadline gets each `modem_silent` on time,
    and just once.

The protocol has no checksum, so noise that leaves no trace can break rules 1, 4, 14, 15 and 21.
[README.md](README.md#noise) gives those limits.

## Other rules
- A new session takes no command until a probe has been answered.
- A garbled line, a damaged message, a reply that fits no command, `!BOOT` and `reset` each act like
  a timeout: the pending command ends as `unknown`, and a probe has to be answered.
- A send with a CR that times out is like any other. Each reply that it draws is reported as late.
- A probe's answer is stray if the session is ready or waiting for a command's reply. Whatever its
  number, it counts as a reply that fits no command.
- A reply is reported as `late` only if nothing but a timeout has gone wrong. Otherwise it's dropped,
  since it may be part of a payload.
- If an answer's `OK` misses the deadline, the command ends as `unknown(timed_out)`, and the very next
  event is that answer, as `late`. A reset between the two drops it. So does giving the command up for
  any other cause.
- A reply that's in the input given to `poll` is in time, even if the deadline has passed.
- Each probe has the next number, which wraps at 32 bits. Only the answer to the last one written
  makes the session ready. Until then, each wait of one probe interval, by default 2 seconds,
  calls for another. Probes don't slow down in a silence, however long it lasts.
- The answer to an earlier probe that's still outstanding starts that wait again, and doubles it,
  once at most for each probe written. Any other number is ignored. The wait is the interval again
  after `ready`, `!BOOT` or `reset`.
- Only its count or `reset` ends a payload. `message_overdue` is just a warning, in any state.
- `message_limit`, by default 2 minutes, must be positive. It runs from the time given to the poll that
  returns `message_start` until the CR LF after the payload, and arriving bytes don't start it again.
  A message that ends in the input given to `poll`, or that a reset has cut short, gets no warning.
- When several things fall due together, the order is the outcome, its late answer, `message_overdue`
  or `modem_silent`, and then the probe.
- A probe is outstanding until it or a later one is answered, even after a boot or a reset. No other
  answer ends a silence, and nor does a notice, a reply or a message.
- Input that's given to the poll after `modem_silent` is read before the probe. If it makes the session
  ready, that probe isn't written.
- A garbled line is reported once, and skipped through its LF. A bare LF, an unknown notice and a
  number out of range all count as garbled. Blank lines, leading zeros and `-0` are allowed.
- An outbox's message takes up room until `poll` returns its report, and its report comes before any
  other event. The exception is a reset that cuts an incoming message short, where `message_damaged`
  comes before the `in_doubt` that the reset causes.
- `expired` comes first too, even if that puts it between a command's timeout and its late answer.
- The next deadline only counts the oldest message's expiry, and not while its send is pending or has
  timed out, since there would be nothing to report.
- A third refusal rejects a message even if its expiry came during that send.
- While a report is waiting to be polled, as after a reset, the outbox's next deadline is in the past.
- A `!LINK: UP` only ends a refusal's wait, and only once it has begun. After a late ERROR, the wait
  begins when the first probe's answer is read, even if the session isn't ready yet.
- That answer doesn't count if it comes after a later probe's, since the modem answers in order.
- Each message has its own count of refusals, which includes a late one that counts. A reset or a boot
  keeps it. The message after a rejected or expired one only waits out an earlier `in_doubt`.
- The simulator refuses a malformed command with code 1. A send ends at the first CR after the bytes
  that it counts, and is malformed unless that CR comes straight after them.
- The simulator's mailbox holds 65,535 messages, and posting another panics.
