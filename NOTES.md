# Notes

## Rules that must always hold
1. A message's bytes are never mistaken for replies, whatever they spell.
2. Every command gets exactly one outcome.
3. A command is never given the reply to another command or to a probe. So after a timeout, a stray
   probe answer or the refusal of a send whose payload holds a CR, no reply is credited to a command
   until a new numbered probe has been answered. That holds however many ERRORs a refused send draws,
   unless its payload spells a probe, or noise adds a CR to a request that had none.
4. How the serial line splits the bytes into reads doesn't change what they mean.
5. Nothing that arrives can crash the parser, hang it or make its state grow.
6. Once the line is clean, the session gets back in step by itself, even if the modem is always
   slower than the probe interval.
7. Each `message_start` is followed by one `message_end` or one `message_damaged`.
8. Polling until none, with the same time in each call, comes to an end.
9. A session takes 160 bytes at most.
10. A program that polls only after each read and at `next_deadline()` gets each `message_overdue` and
    each `modem_silent` on time, and just once. A warning never changes what any byte means.
11. If a command times out and nothing else goes wrong, each line of its reply that arrives is reported
    as late exactly once, in order, wherever the deadline falls among its bytes.
12. An outbox never sends a message to shore twice. It writes one again only after a refusal that's
    known to be that send's own.
13. Each message that an outbox accepts gets exactly one report, in the order added, and it's true: a
    delivered message has its own id, and a rejected or expired one never reached shore.
14. Once the line is clean and the link is up, a program that polls only after each read, after adding
    and at the next deadline empties its outbox, if it acts on both warnings as README.md says.
15. An outbox uses the heap in proportion to its room. A program without one needs no heap.
16. No send of a message starts at or after its expiry, and it doesn't expire before then. A message
    with no expiry never expires.
17. An outbox never sends while an incoming message is open, even an overdue one.
18. An outbox starts no send within one retry wait of an `in_doubt`.

The protocol has no checksum, so noise that leaves no trace can break rules 1, 3, 12 and 13.
[README.md](README.md#noise) gives those limits.

## Other rules
These are the ones that neither SPEC.md nor README.md gives.

**Replies**
- A probe's answer is stray if the session is ready or waiting for a command's reply. Whatever its
  number, it counts as a reply that fits no command.
- If an answer's `OK` misses the deadline, the command ends as `unknown(timed_out)`, and the very next
  event is that answer, as `late`. A reset between the two drops it. So does giving the command up for
  any other cause.
- A reply that's in the input given to `poll` is in time, even if the deadline has passed.
- A garbled line is reported once, and skipped through its LF. A bare LF, an unknown notice and a
  number out of range all count as garbled. Blank lines, leading zeros and `-0` are allowed.

**Probes**
- Each probe has the next number, which wraps at 32 bits.
- A probe is outstanding until it or a later one is answered, even after a boot or a reset.
- The answer to an earlier probe that's still outstanding starts the wait for the next probe again, and
  doubles it, once at most for each probe written. Any other number is ignored. The wait is the probe
  interval again after `ready`, `!BOOT` or `reset`.

**Warnings**
- `message_limit` runs from the time given to the poll that returns `message_start` until the CR LF
  after the payload. A message that ends in the input given to `poll`, or that a reset has cut short,
  gets no warning.
- When several things fall due together, the order is the input, the outcome, its late answer,
  `message_overdue` or `modem_silent`, and then the probe.
- Input that's given to the poll after `modem_silent` is read before the probe. If it makes the session
  ready, that probe isn't written.

**The outbox**
- A report comes before any other event. The exception is a reset that cuts an incoming message short,
  where `message_damaged` comes before the `in_doubt` that the reset causes.
- `expired` comes before the poll reads its input, even if the session isn't ready, an incoming message
  is open, or that puts it between a command's timeout and its late answer.
- The next deadline only counts the oldest message's expiry, and not while its send is pending or has
  timed out, since there would be nothing to report.
- While a report is waiting to be polled, as after a reset, the next deadline is in the past.
- A `!LINK: UP` only ends a refusal's wait once that has begun. After a late ERROR, the wait begins
  when the first probe's answer is read, even if the session isn't ready yet. That answer doesn't count
  if it comes after a later probe's, since the modem answers in order.
- A message's count of refusals includes a late one that counts, and a reset or a boot keeps it. The
  third rejects the message even if its expiry came during that send.

**The simulator**
- It refuses a malformed command with code 1. A send ends at the first CR after the bytes that it
  counts, and is malformed unless that CR comes straight after them.
- Its mailbox holds 65,535 messages, and posting another panics.
