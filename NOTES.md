# Notes

## Open questions
- **Should messages carry a checksum?** Without one, noise can break rule 1 unnoticed. If
  `!MSG: 1,16:a\r\n+SENT: 99\r\nOK\r\n` loses its 6, a pending send is answered with id 99. No parser
  can tell, so the only cure is to change the protocol.
- **Should a stalled message raise an alarm?** If the modem reboots inside a payload while the session
  is idle, the session stays ready with no deadline, and up to 64 KB of later notices and mail become
  that payload. The program has to time it. The alternative is a new event after a silence of a chosen
  length. Ending the payload by itself would break rule 1.
- **Should probes slow down when nothing answers?** They don't, so that a dead line is usable within
  seconds of coming back. But a modem that spends 2 minutes on each probe in turn needs nearly 4 hours
  to catch up. Slowing down would trade the first for the second.
- **Should an answer whose `OK` misses the deadline be reported as `late`?** It's dropped, so the
  program sees `late(ok)` and never learns the send's id, though it would if the answer were late too.
- **Should a probe's answer that nobody awaits put the session out of step?** It's ignored, though it
  shows that `ready` came too soon, as when two runs share a `first_probe`. Probing again would catch
  some of the wrong outcomes that follow, but not those that come before it.
- **Should the simulator's full mailbox fail, and not panic?** `post_mail` could then fail for every caller.

## Rules that must always hold
1. A message's bytes are never mistaken for replies, whatever they spell.
2. Every command gets exactly one outcome.
3. After a timeout, no reply is credited to a new command until a numbered probe has been answered.
4. A command is never given the reply to another command or to a probe.
5. How the serial line splits the bytes into reads doesn't change what they mean.
6. Nothing that arrives can crash the parser, hang it or make its state grow.
7. Once the line is clean, the session gets back in step by itself, even if the modem is always
   slower than the probe interval.
8. Each `message_start` is followed by one `message_end` or one `message_damaged`.
9. Polling until none, with the same time in each call, comes to an end.
10. A session takes a few hundred bytes at most.

## Other rules
- A new session takes no command until a probe has been answered.
- A garbled line, a damaged message, a reply that fits no command, `!BOOT` and `reset` each act like
  a timeout: the pending command ends as `unknown`, and a probe has to be answered.
- A reply is reported as `late` only if nothing but a timeout has gone wrong. Otherwise it's dropped,
  since it may be part of a payload.
- An answer whose `OK` misses the deadline is dropped, and its command ends as `unknown`.
- A reply that's in the input given to `poll` is in time, even if the deadline has passed.
- Each probe has the next number, which wraps at 32 bits. Only the answer to the last one written
  makes the session ready. Until then, each silence of one probe interval, by default 2 seconds,
  calls for another.
- The answer to an earlier probe that's still outstanding starts that wait again, and doubles it,
  once at most for each probe written. Any other number is ignored. The wait is the interval again
  after `ready`, `!BOOT` or `reset`.
- A payload never times out. Only its count or `reset` ends it.
- A garbled line is reported once, and skipped through its LF. A bare LF, an unknown notice and a
  number out of range all count as garbled. Blank lines, leading zeros and `-0` are allowed.
- The simulator refuses a malformed command with code 1. A send ends at the first CR after the bytes
  that it counts, and is malformed unless that CR comes straight after them.
- The simulator's mailbox holds 65,535 messages, and posting another panics.
