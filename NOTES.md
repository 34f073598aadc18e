# Notes

## Open questions
None.

## Rules that must always hold
1. A message's bytes are never mistaken for replies, whatever they spell.
2. Every command gets exactly one outcome.
3. After a timeout, no reply is credited to a new command until a numbered probe has been answered.
4. A command is never given the reply to another command or to a probe.
5. How the serial line splits the bytes into reads doesn't change what they mean.
6. Nothing that arrives can crash the parser, hang it or make its state grow.
7. Once the line is clean, the session gets back in step by itself, even if the modem is always
   slower than the probe interval.
8. Each `message_start` is followed by one `message_end` or one `message_damaged`.
9. Polling until none, with the same time in each call, comes to an end.
10. A session takes a few hundred bytes at most.

## Other rules
- A new session takes no command until a probe has been answered.
- A garbled line, a damaged message, a reply that fits no command, `!BOOT` and `reset` each act like
  a timeout: the pending command ends as `unknown`, and a probe has to be answered.
- A reply is reported as `late` only if nothing but a timeout has gone wrong. Otherwise it's dropped,
  since it may be part of a payload.
- An answer whose `OK` misses the deadline is dropped, and its command ends as `unknown`.
- A reply that's in the input given to `poll` is in time, even if the deadline has passed.
- Each probe has the next number, which wraps at 32 bits. Only the answer to the last one written
  makes the session ready. Until then, each silence of one probe interval, by default 2 seconds,
  calls for another.
- The answer to an earlier probe that's still outstanding starts that wait again, and doubles it,
  once at most for each probe written. Any other number is ignored. The wait is the interval again
  after `ready`, `!BOOT` or `reset`.
- A payload never times out. Only its count or `reset` ends it.
- A garbled line is reported once, and skipped through its LF. A bare LF, an unknown notice and a
  number out of range all count as garbled. Blank lines and leading zeros are allowed.
- The simulator refuses a malformed command with code 1. A send ends at the first CR after the bytes
  that it counts, and is malformed unless that CR comes straight after them.
- The simulator's mailbox holds 65,535 messages, and posting another panics.
