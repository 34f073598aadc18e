# Reviews

## 2027-01-08, of 1a3c714 (messages can expire)
**No bug found.** These were tried from a separate program that adds the package:
- README.md's two programs and the demo, which print what's shown.
- 3,000 cruises with a million messages in all, on lines of 32 bytes to 16 KB a second. They had tied,
  unsorted, past and absent expiries, payloads that spell replies and commands, lost and damaged
  requests, slow replies, the program's own commands, resets between any two events, and probe numbers
  that wrap. Every report was true and in order, nothing went twice or late, and every outbox emptied.
- 5 million random steps with no expiry, beside the version before expiries. Events and deadlines matched.
- Numbers at and past their limits, 50 MB lines, and queues of a million messages or of the largest
  ones. The time for a poll doesn't grow with the queue, and a million messages expire in 15 ms.

### For the owner to decide
Each of these was seen, and could hurt a user. README.md or NOTES.md allows them all.

1. **One message can stop every expiry, and fresh readings are then turned away.** These are the open
   questions in NOTES.md. I added a reading a minute, each with an hour to live, for a day with no link.
   Normally all are accepted, and the last 59 are delivered when the link is back. In each case below,
   nothing expired all day, about 440 readings failed with `full`, and none was ever delivered:
   - One older message had no expiry, or had one of 48 hours.
   - The serial line went dead just before the first send, and the program didn't reset.
2. **One damaged byte in a send whose payload has a CR can make the next message's report false.** Add
   `4.2 C\r\n`, to expire during its send, and then `B`. Change that send's first byte to 0xff, and read a
   byte at a time. `B` reaches the shore twice. If it expires before its retry, it's reported as
   `expired` though it's ashore. This is the limit on noise that splits a command, but readings that end
   in CR LF are ordinary, and the same run came out right when the first message didn't expire.
3. **A send that loses bytes can be `delivered` with the wrong ones.** With 10 bytes lost from
   `0123456789abcdefghij`, the shore got `012defghij\rAT+SYNC=6`. With 60,000 lost from the largest
   message, there was no report for 2.6 hours, despite an expiry of one. README.md's advice for lost
   bytes "in either direction" is to act on `message_overdue`, which never comes for a send.
4. **Noise from the modem can forge mail or a reply.**
   - `!MSG: 1,8:abc` and then a reboot gives the message `abc!BOOT`, with `message_end` and no warning.
   - `?!MSG: 1,18:\r\n!MSG: 9,4:fake\r\n\r\n` gives `garbled`, and then the whole message `fake`.
   - If a header is lost whole during a send, and its payload is `ERROR: 2`, that send goes ashore twice.
5. **`in_doubt` hands back the bytes but not the expiry.** A program that adds them again, as README.md
   suggests, makes the message with no expiry of item 1. One that keeps the old expiry can get `expired`,
   and log that the shore never got a reading that arrived under its first number.

### What's called proved
Each of these slips, made in a copy, left all 97 claims proved. The tests caught each one.
- `Outbox.poll` turns every `in_doubt` into `rejected`.
- The outbox drops the outcome of every command that the program submits itself.
- `Outbox.new` raises a smaller `max_messages` to 1,000.

## 2027-01-08, of 7b0e585 (a second look, at the session and at restarts)
**No bug found.** These were tried from a separate program that adds the package:
- 6,000 voyages on lines of 30 bytes to 11 KB a second each way, with payloads that spell replies. The
  program restarted 32,000 times with replies owed or a request half written, the modem rebooted 29,000
  times while a request was being written, and an outbox took over a session in use 29,000 times.
  All 329,000 outcomes and 630,000 reports were true, nothing went twice, and every outbox emptied.
  The same voyages caught a slip that was planted in a copy.
- Modems that queue commands while busy, and ones that drop them. Each got back in step, and README.md's
  13 minutes and nearly 4 hours are right.
- Every flipped bit and lost byte in a position's reply. Each gave exactly one outcome.
- The shortest and longest durations at both ends of the clock, and an empty message.
- 10 million messages through a default outbox, in 2 MB of memory. A poll takes the same time whatever
  the oldest message's size. `stet release` passes, and the benchmark is in line with README.md.

### For the owner to decide
Each of these was seen, and could hurt a user. README.md or NOTES.md allows them all.

6. **A message in doubt has no retry wait, so adding it again can send it without end.** I rebooted the
   simulated modem just after each send, as a weak supply might, and added the message again as
   README.md suggests. In an hour the shore got 32,727 copies of one reading, where README.md warns of
   two. If the reboot comes before the send goes, a queue of 1,000 is all in doubt within 110 seconds,
   with none ashore.
7. **Acting on `message_overdue` can destroy mail that was sound.** In both cases the fetched mail was
   gone for good after the power cycle that README.md advises:
   - The program paused for 121 seconds during a message of 1,000 bytes, and read 256 at a time as
     README.md's programs do. All of it had arrived. With reads of 4,096 it ended normally.
   - A message of 40,000 bytes came at 2,400 baud, with the default limit.
8. **A restart partway through writing a send can silence the next run.** With 4,096 of 65,535 bytes
   written, the new run's probes were taken as the rest, and nothing was sent for 1.8 hours. No event
   says so, and neither program in README.md times it. With 13 of 50 written, the shore got a message
   that ended in `AT+SYNC=3000000000\rAT+SYNC=3000000001`.
9. **Probes pile up behind a stall, even if the modem is faster than the probe interval.** README.md only
   warns of a slower one. With probes held for an hour, and not lost, a modem that takes 100 ms on each
   at 9,600 baud was usable 3.6 minutes after the stall ended. At 1 second each it took 31 minutes, or
   3 hours after a stall of 6.
10. **The outbox and the program's own commands can each shut the other out.** A program that asked for
    the position again on each `finished` sent none of 1,000 messages in an hour. One that asked after
    polling, whenever `is_ready()`, never found it ready in that hour, while the backlog went out.
11. **More noise that leaves no trace:**
    - Of 248 single flipped bits in `+POS: -64774200,-64053800\r\nOK\r\n`, 52 give a wrong position as
      `answered`. So do 18 of 31 lost bytes, one of which moves the vessel from 64° south to 64° north.
    - One flipped bit turns `set_radio(true)` into off, with the outcome `done`. An outbox then retries
      for good. So it does if the modem reboots during the write of `log:\rAT+RADIO=0\r`, whose
      remainder is carried out.
    - If a send's reply is lost, probe 6 is refused and probe 7 arrives as 6, the send goes ashore twice.
12. **A `first_probe` that's used again can make a report false.** With 0, add `B`, and give the outbox
    an earlier run's `+SYNC: 0\r\n` and then its `+SENT: 4\r\nOK\r\n`. It reports `delivered(1, 4)`,
    though the modem goes on to refuse `B`.

## What the owner decided, 2027-01-08
Cases 2, 5 and 6 are mended. Cases 3 and 8 now get `modem_silent`, and README.md has new advice for
case 1 and for the pause in case 7. The rest stand as limits, as do the wrong bytes in cases 3 and 8.
