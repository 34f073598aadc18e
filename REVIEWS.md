# Reviews

## 2027-01-08, of 1a3c714 (messages can expire)
**No bug found.** These were tried from a separate program that adds the package:
- README.md's two programs and the demo, which print what's shown.
- 3,000 cruises with a million messages in all, on lines of 32 bytes to 16 KB a second. They had tied,
  unsorted, past and absent expiries, payloads that spell replies and commands, lost and damaged
  requests, slow replies, the program's own commands, resets between any two events, and probe numbers
  that wrap. Every report was true and in order, nothing went twice or late, and every outbox emptied.
- 5 million random steps with no expiry, beside the version before expiries. Events and deadlines matched.
- Numbers at and past their limits, 50 MB lines, and queues of a million messages or of the largest
  ones. The time for a poll doesn't grow with the queue, and a million messages expire in 15 ms.

### For the owner to decide
Each of these was seen, and could hurt a user. README.md or NOTES.md allows them all.

1. **One message can stop every expiry, and fresh readings are then turned away.** These are the open
   questions in NOTES.md. I added a reading a minute, each with an hour to live, for a day with no link.
   Normally all are accepted, and the last 59 are delivered when the link is back. In each case below,
   nothing expired all day, about 440 readings failed with `full`, and none was ever delivered:
   - One older message had no expiry, or had one of 48 hours.
   - The serial line went dead just before the first send, and the program didn't reset.
2. **One damaged byte in a send whose payload has a CR can make the next message's report false.** Add
   `4.2 C\r\n`, to expire during its send, and then `B`. Change that send's first byte to 0xff, and read a
   byte at a time. `B` reaches the shore twice. If it expires before its retry, it's reported as
   `expired` though it's ashore. This is the limit on noise that splits a command, but readings that end
   in CR LF are ordinary, and the same run came out right when the first message didn't expire.
3. **A send that loses bytes can be `delivered` with the wrong ones.** With 10 bytes lost from
   `0123456789abcdefghij`, the shore got `012defghij\rAT+SYNC=6`. With 60,000 lost from the largest
   message, there was no report for 2.6 hours, despite an expiry of one. README.md's advice for lost
   bytes "in either direction" is to act on `message_overdue`, which never comes for a send.
4. **Noise from the modem can forge mail or a reply.**
   - `!MSG: 1,8:abc` and then a reboot gives the message `abc!BOOT`, with `message_end` and no warning.
   - `?!MSG: 1,18:\r\n!MSG: 9,4:fake\r\n\r\n` gives `garbled`, and then the whole message `fake`.
   - If a header is lost whole during a send, and its payload is `ERROR: 2`, that send goes ashore twice.
5. **`in_doubt` hands back the bytes but not the expiry.** A program that adds them again, as README.md
   suggests, makes the message with no expiry of item 1. One that keeps the old expiry can get `expired`,
   and log that the shore never got a reading that arrived under its first number.

### What's called proved
Each of these slips, made in a copy, left all 97 claims proved. The tests caught each one.
- `Outbox.poll` turns every `in_doubt` into `rejected`.
- The outbox drops the outcome of every command that the program submits itself.
- `Outbox.new` raises a smaller `max_messages` to 1,000.
