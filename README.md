# satmodem
A satellite modem sends its replies, its notices and your incoming binary mail down one serial line,
and a reply can come long after its command timed out. This Stet package untangles them into typed
events, so that mail is never taken for a reply and no command gets another's. It does no input or
output and reads no clock: you give it the bytes and the time, and write what it returns. The modem is
invented, and a simulated one is included.

- **Use an `Outbox` to get messages ashore.** It queues them, retries each without sending it twice,
  and reports what became of it. It uses the heap, and you can still submit other commands through it.
- **Use a bare `Session` if you have no heap, or want to decide on retries yourself.** It runs one
  command at a time, and gives each exactly one outcome.

Add the package with `stet add PATH vessel/satmodem`, where PATH is this folder. Either example below
can then be your src/main.stet, which `stet run` runs. They leave out one thing that a real program
needs, which is to [act on warnings](#act-on-both-warnings).

## Using a session
This sends one reading, while mail arrives that spells a reply:

```stet
import vessel/satmodem { Input, Session }
import vessel/satmodem/simulator { Modem }

fn main() {
  var modem = Modem.new()  // This stands in for your serial port.
  var session = Session(first_probe: u32(Random.below(1 << 32)))
  loop {
    // With a real port, wait here for bytes, until session.next_deadline() at the latest.
    bytes = modem.read(Clock.monotonic(), max_bytes: 256)
    now = Clock.monotonic()
    var input = Input(bytes)
    while session.poll(edit input, now) is some(event) {
      match event {
        :probe(request) => modem.write(request.bytes(), now)
        :ready => {
          modem.write(session.submit(:send("4.2 C"), deadline: now + 5s).bytes(), now)
          modem.deliver(copy "+SENT: 99".bytes)
        }
        :message_bytes(piece) => Console.print("mail: {piece.utf8_lossy()}")
        :finished(outcome) => return Console.print("outcome: {outcome}")
        else => {}
      }
    }
  }
}
```

```
mail: +SENT: 99
outcome: answered(sent(0))
```

Replies don't name their command. So at the start, and after a timeout or any other trouble, a session
is *out of step*. It gives up any pending command, and writes a numbered *probe* every `probe_interval`,
by default 2 seconds. The modem answers in order, so once the last probe is answered no old reply is
left, and the session is ready for a command.

- After each read, and at `next_deadline()` even if the session is ready, call `poll` until it returns
  none. Give those calls the same time, or a slow write could call for probes without end.
- Write each `Request` whole and in order. `request.write(piece => …)` needs no heap.
- If `submit` fails, with `busy`, `out_of_step` or `too_long`, there's no outcome to wait for.
- **Pick `first_probe` at random for each run.** If an earlier run's probe had the same number, its
  answer is believed, and the replies owed to that run can then make an outcome or a report false.

| Event | Meaning |
|-|-|
| `finished(outcome)` | The command is `answered(answer)`, `done`, `refused(code)` or `unknown(cause)`. **An unknown command may still have been carried out.** |
| `probe(request)`, `ready` | Write this probe. Commands are accepted again after `ready`. |
| `late(reply)` | A reply missed its deadline, and was credited to nothing. An error may be the refusal of a damaged probe, so **don't resend because of it.** |
| `notice(notice)` | The modem says `signal(bars)`, `ring(waiting)`, `link_up`, `link_down` or `booted`. |
| `message_start(header)`, `message_bytes(piece)` | Mail is arriving. Each piece is a slice of your input. |
| `message_end`, `message_damaged` | The mail is complete, or its pieces should be thrown away. |
| `message_overdue`, `modem_silent` | These are [warnings](#act-on-both-warnings) that the modem may be stuck. |
| `garbled`, `unexpected_reply` | A line made no sense, or was an answer that nobody was owed. |

[demo/main.stet](demo/main.stet) handles all of them, and prints [this](demo/expected.txt). Run it with
`stet run demo/main.stet`.

## Using an outbox
An outbox takes over a session, in any state. Call its `poll`, `submit`, `next_deadline` and `reset` in
place of the session's, and **poll after `add` too.** This sends two readings on a bad day:

```stet
import vessel/satmodem { Input, Session }
import vessel/satmodem/outbox { Outbox }
import vessel/satmodem/simulator { Modem }

fn main() {
  var modem = Modem.new()
  var box = Outbox(Session(first_probe: u32(Random.below(1 << 32))))
  start = Clock.monotonic()
  for reading in ["4.2 C", "3.9 C"] { _ = box.add(reading, expiry: start + 1h) }

  // This keeps its own time, so that it needn't wait.
  for second in 0..30 {
    now = start + 1s * second
    if second == 0 { modem.change_signal(0) }  // There's no link at first.
    if second == 5 { modem.change_signal(4) }
    if second == 7 { modem.power_cycle() }  // Then the modem reboots during a send.

    bytes = modem.read(now, max_bytes: 256)
    var input = Input(bytes)
    while box.poll(edit input, now) is some(event) {
      match event {
        :write(request) => modem.write(request, now)
        :session(:probe(request)) => modem.write(request.bytes(), now)
        :session(_) => {}
        :delivered(number, id) => Console.print("{second}s: {number} is delivered as {id}")
        :in_doubt(number, reading, expiry) => {
          again = box.add(reading, expiry)
          Console.print("{second}s: {number} is in doubt, and added again as {again}")
        }
        :rejected(number, _, _, _) | :expired(number, _) => Console.print("{number} never went")
      }
    }
  }

  Console.print("ashore: {modem.sent.map(message => message.utf8_lossy()).join(", ")}")
}
```

```
6s: 1 is delivered as 0
7s: 2 is in doubt, and added again as 3
18s: 3 is delivered as 2
ashore: 4.2 C, 3.9 C, 3.9 C
```

`add` copies a message and returns its number, counting from 1. It fails with `too_long` for more than
65,535 bytes or `max_bytes`, and otherwise with `full` if there's no room. Only the oldest message is
tried, and each takes up room until its *report*, which is one of the last four events here:

| Event | Meaning |
|-|-|
| `session(event)` | This is any event of the session, except the outcomes of the outbox's sends. |
| `write(bytes)` | Write this request for a send, as you would a probe. |
| `delivered(number, id)` | The message reached the shore. |
| `rejected(number, code, bytes, expiry)` | It never did. It was refused three times, and this is the last code. Code 2, no link, doesn't count, and is retried without limit. |
| `in_doubt(number, bytes, expiry)` | It may have, so [you have to choose](#decide-about-a-message-in-doubt). |
| `expired(number, bytes)` | It never did, and its [expiry](#give-every-message-an-expiry) has come. |

| Setting | Default | Meaning |
|-|-|-|
| `max_messages`, `max_bytes` | 1,000 and 1 MiB | This is the room, and the heap is used in proportion to it. |
| `send_timeout` | 30 seconds | A send has this long for its reply. Allow for writing your largest message too. |
| `retry_wait` | 10 seconds | A refused message waits this long, or until `!LINK: UP`. Sends also pause this long after `in_doubt`. |

## How not to lose or repeat a message
### Act on both warnings
If you don't, the line can be useless for hours, and an outbox can stop for good. A warning comes once
for each stall, and changes nothing by itself.
- **`message_overdue`** says that incoming mail is still open `message_limit` after its start. If the
  modem reboots inside a payload, up to 64 KB of later notices and mail are taken for the rest of it.
- **`modem_silent`** says that a *silence* has lasted that long. One starts when a probe is written, and
  ends at a boot, a reset or any outstanding probe's answer. If a send loses bytes, or your program
  restarts while writing one, the modem takes up to 64 KB of probes for the rest of it. The warning
  comes just before the next probe that's due while no mail is open.

The cure is a power cycle. But if your program has paused, sound mail or a probe's answer may still be
waiting, and a power cycle would lose that mail for good. So copy
[demo/watchdog.stet](demo/watchdog.stet), import `vessel/satmodem` in it, and call it as the demo's
`Vessel.listen` does. It works with a session or an outbox, and takes you through these steps:
1. Stop polling at the warning, read all that has arrived, and poll that as one `Input`.
2. Carry on if that ends the overdue mail or gives `ready`. After `modem_silent` only `ready` will do,
   but if new mail is arriving, hold off until it ends or is overdue.
3. Otherwise power-cycle the modem, discard unread input and call `reset()`, which ends any open mail as
   damaged and any pending command as unknown. **Don't reset without cutting the power,** or the rest of
   a payload that was only slow would be read as lines.

**Set `message_limit` to suit your line,** or those steps will destroy mail that's only slow, and keep
restarting a slow modem. It's 2 minutes by default, and arriving bytes don't start it again. Make it
longer than your modem ever takes to answer, and than your largest mail takes with its pauses. At 10
bits a byte, 65,535 bytes take 68 seconds at 9,600 baud, 137 at 4,800 and 273 at 2,400. For the last,
you might use `Session(first_probe, message_limit: 10m)`.

### Decide about a message in doubt
The modem can't be asked whether a message went, so the outbox hands it back and goes on to the next.
- If losing it is worse, add it again **with the expiry that came back.** It always fits if you do so at
  once. It gets a new number and goes last, and a later `expired` or `rejected` speaks only of that
  number. **Each adding again can cost another copy ashore,** as it does in the example. That's up to
  360 an hour by default, if the modem reboots after every send. So put a serial number or a time in
  each reading, and have the shore drop repeats.
- If a second copy is worse, log it, and only add it again once the shore says that it's missing.

### Give every message an expiry
An expiry is a time on the same clock as your deadlines, and there's none by default. No send of the
message starts from then on, even if that time had passed when you added it. `next_deadline()` counts
it, so you need no timer. Reports stay true and in order, so two things can hold up `expired`:
- **A send of the message is pending, or has timed out.** It may be ashore, so it only expires if it
  would otherwise be retried. On a dead line, nothing expires until you act on `modem_silent`.
- **An older message has had no report.** While the link is down, one with a long expiry, or none,
  holds up all that are behind it.

Meanwhile the outbox can fill, and turn fresh readings away. So if you don't give expiries, give it room
for the longest outage.

### Save what has to outlive the program
The queue is only in memory. If readings must survive a restart, save each yourself until its report.
After a restart, treat the oldest that had no report as in doubt.

## What's proved
Where these speak of a line or a header, that's as the parser reads it. That outcomes and reports are
true, and that nothing is sent twice, rests on two assumptions:
- The replies and probe answers that are read are the modem's own, in its order and once at most. It
  replies once to each request, apart from more ERRORs after refusing a send whose payload holds a CR.
  [Noise](#noise) can break that.
- No probe's number is used twice, counting any that an earlier run was still owed an answer to.

**A session** ([its rules](proofs/session_rules.stet), and [laws about whole runs](proofs/session_laws.stet))
- Each accepted command gets exactly one outcome, at the latest when you poll until none at or after
  its deadline. It takes its own kind of answer, and no other.
- That outcome is unknown, or [just what the modem did](proofs/own_outcomes.stet) with that command.
  Replies may be late, lost, of the wrong kind or left over from an earlier run, and probes may be lost
  or refused.
- A session only falls out of step for a timeout, a reset, a boot, a garbled line, damaged mail, an
  answer that nobody was owed, or the refusal of a send whose payload holds a CR. It then accepts and
  credits no command until the last probe's answer is read, which always makes it ready.
- If a command times out and nothing else goes wrong, each reply that's read between its submission and
  `ready` is reported as late exactly once, in order. After any other trouble, none is.
- Once a header has been read, the bytes that it counts are returned unchanged as mail, unless you
  reset, and have no effect on any command or probe. Each `message_start` gets exactly one end, by the
  second byte after its payload or the first poll after a reset. A `message_end` follows all its bytes.
- Without a reset, the notices, mail and garbled lines that you're given depend on the bytes alone, and
  not on how they're split into reads.
- Neither warning comes early or twice. `message_overdue` comes if you poll until none at the limit.
  Once a silence is that long, no probe comes ahead of `modem_silent` unless mail is open.
- `poll` and `submit` never panic or allocate, and `Request.write` doesn't allocate. Polling with the
  same time returns none after at most two events for each byte and four more.

**An outbox** ([its rules](proofs/outbox_rules.stet), and [laws](proofs/outbox_laws.stet))
- `add` fails just as described, and then changes nothing. The queue never exceeds its room.
- Messages are reported in order, once at most, and only leave the queue with their reports. Any bytes
  or expiry that a report hands back are the ones that were added.
- A message is only written again if the modem refused its last send. `delivered` has that send's own
  id, a `rejected` or `expired` message never reached the shore, and a command of your own never gets
  another's outcome. That's [proved](proofs/true_reports.stet) of what the outbox decides, if it was
  given a new session and its sends get no answer that breaks the protocol.
- Only the oldest message is written, and never while mail is open, at or after its expiry, or within
  `retry_wait` of the last poll that returned `in_doubt`.
- No message expires early, or if it has no expiry. Once the oldest one's has come, if it's waiting for
  a send, the next poll returns `expired`. No message inherits another's refusals, or their wait.
- `poll` never panics, and polling with the same time returns none in the end.

**For both,** a poll with no input has an event just when `next_deadline()` has come, and once it returns
none, any deadline is in the future. That holds for any time before `distant_future()`. Only a ready
session has no deadline, and an outbox with a message queued has one unless overdue mail is open.

## What's only tested
- The scanner turns bytes into the right lines and numbers. It's compared with a plain parser, on
  generated and damaged input. The spelling of requests and the simulator have tests of their own.
- A session agrees with a plain model on when probes are due, which are outstanding, and the cause that
  an unknown outcome names.
- An outbox agrees with a plain model on when it retries, rejects or doubts a message, and on the order
  of events. Its `poll` passes on its decisions and the session's events unchanged, and each of your own
  commands gets an outcome.
- The defaults are as given here, and your settings are the ones that are used.
- Once the line is clean, a session gets back in step, and an outbox empties if the link is up and you
  act on warnings. That's tried with lost, damaged and slow probes, split sends, hostile payloads and
  power cuts, on random voyages of up to 10,000 readings.
- The demo's watchdog loses no waiting mail, however the program pauses.
- A `Session` takes 160 bytes at most. The compiler checks that it owns no heap.

`Session.new` and `Outbox.new` check at run time that each of their durations and sizes is positive, and
panic if one isn't.

## Finer points
[NOTES.md](NOTES.md) has the rules that are finer still.

### The protocol
A command ends in CR, and all that the modem says ends in CR LF. Numbers are decimal. The modem answers
each command once at most. There is one fixed table of shapes, and a program can't pass in its own.

| Command | Written | Reply, unless it's `ERROR: code` |
|-|-|-|
| `check_signal` | `AT+SIG?` | `+SIG: bars`, then `OK` |
| `locate` | `AT+POS?` | `+POS: latitude,longitude`, then `OK` |
| `send(bytes)` | `AT+SEND=size:bytes` | `+SENT: id`, then `OK` |
| `fetch_mail` | `AT+MAIL` | A message if one is waiting, `+MAIL: waiting`, then `OK` |
| `set_radio(is_on)` | `AT+RADIO=0` or `=1` | `OK` |

The probe `AT+SYNC=number` gets just `+SYNC: number`. Between any two lines may come `!SIG: bars`,
`!RING: waiting`, `!LINK: UP`, `!LINK: DOWN`, `!BOOT`, or a message, `!MSG: id,size:bytes`. Bars go from
0 to 5, and positions are in millionths of a degree. Ids and probe numbers have 32 bits, and sizes, codes
and waiting counts have 16.

### When an outbox sends
A send starts when the session is ready, no mail is open, and polling has nothing else to return. So a
command that you submit in response to an event goes first, and one that you submit during a send fails
with `busy`. Either can shut the other out: a command after each outcome leaves no turn for sends, and a
backlog leaves none for a command that waits until polling is over.

If a send times out, its message waits for the first of these:
- A late `+SENT` delivers it, even without its `OK`.
- The first probe since the timeout is answered, and the only late reply so far is one `ERROR`. That
  counts as the send's refusal, and no other late `ERROR` does.
- The session becomes ready, or there's a boot, a reset, a garbled line or damaged mail. The message is
  then in doubt, as it is if its send is given up for any cause but a timeout.

Nothing shortens the pause after `in_doubt`. It covers messages that are added later, but not your own
commands.

### A slow modem
If the modem's answers always take longer than the probe interval, getting back in step takes about two
round trips. Probes don't slow down in a silence, so that a dead line is usable within seconds of coming
back, but that lets them pile up. A modem that spends 30 seconds on each in turn needs 13 minutes to
catch up, and one that spends 2 minutes needs nearly 4 hours. Give such a modem a `probe_interval`
that's longer than it takes. Probes that are held up and not lost pile up even for a fast modem: after
an hour's stall, it needs about 4 minutes at 100 ms each, or 31 at a second each.

### Noise
The protocol has no checksum, so **noise that leaves no trace can make an outcome or a report false, or
get a message sent twice.**

**On the way to the modem,** it's safe for a request to be lost, or refused once. If the start of a send
is damaged, the modem takes each CR in its payload for the end of a command, and may refuse it many
times. The session probes after such a refusal, so that's safe too. These aren't:
- **One valid request turns into another.** The modem carries that out, and its reply is believed. A
  send's payload or size can change. `set_radio(true)` can turn the radio off, and an outbox then retries
  for good. A probe's number can turn into a later probe's, or for an outbox into an earlier one's.
- **One request splits in two,** and the next command can get the second reply. That happens if a CR
  appears in a command or between two. It also happens if a damaged size, or bytes that a payload gains,
  leave a valid send that ends at a CR inside its payload.
- **A payload spells a command.** That's carried out if the send's start is damaged, or the modem reboots
  while you write it. If it's a probe, its answer could make the session ready too soon. If it's a send,
  and the real one times out, an outbox takes its late `+SENT` for its own.

**On the way from the modem,** these go unnoticed:
- **A line stays well formed, or a payload's byte changes.** One lost byte can move a position from 64°
  south to 64° north.
- **A header is garbled,** even by a stray byte before it, or the session starts after it. No reply is
  believed until a probe is answered, but the payload could spell a notice, mail or that answer, and
  would be believed. A random `first_probe` makes the answer hard to guess.
- **A header is lost whole, its size changes, or a payload loses or gains bytes.** If the count then runs
  out at a CR LF inside that payload or a later one, what follows could spell a reply too, and a pending
  command would take it.

**In either direction, a payload that's cut short takes what follows as the rest of it,** and may still
look complete. So mail can end in `!BOOT`. A send that loses bytes can be `delivered` with probes in
their place, and one that a restart interrupts can reach the shore with the next run's. There's no
warning if the count runs out before `message_limit`. An idle session doesn't probe, so it stays ready
and takes later notices and mail for the payload. One that's probing recovers when the count runs out,
which for the largest payload takes two to three hours.

### Size and speed
The table of shapes is compiled into one constant prefix tree of about 32 KB when the package is built.
Numbers are read as they pass, and nothing is buffered. [bench/main.stet](bench/main.stet) was run by
hand. Depending on the machine, one core reads 270 to 720 MB/s of replies and notices, or 60 to 120 MB/s
a byte at a time. A piece of a payload takes under 20 ns, whatever its size.
