# satmodem
A Stet package that untangles a satellite modem's command replies, unsolicited notices and counted
binary messages, which share one serial line, including replies that come long after their command
timed out. The modem is invented, and a simulated one is included.

A table of reply shapes is compiled into a prefix tree when the package is built. Numbers are read
as they pass, and payloads are handed over as slices of your input, so nothing is buffered. A
`Session` is 160 bytes at most, beside one constant tree of about 32 KB. It does no input or output of
its own. An optional [outbox](#the-outbox) queues messages, and retries them without sending one twice.

## Using it
Add it with `stet add PATH vessel/satmodem`, where PATH is this folder. This sends one message:

```stet
import vessel/satmodem { Input, Session }
import vessel/satmodem/simulator { Modem }

fn main() {
  var modem = Modem.new()  // This stands in for your serial port.
  var session = Session(first_probe: u32(Random.below(1 << 32)))
  loop {
    now = Clock.monotonic()
    if session.is_ready() {
      request = session.submit(:send("4.2 C"), deadline: now + 5s)
      modem.write(request.bytes(), now)
    }

    // With a real port, wait here for bytes, until session.next_deadline() at the latest.
    bytes = modem.read(now, max_bytes: 256)
    read_at = Clock.monotonic()
    var input = Input(bytes)
    while session.poll(edit input, read_at) is some(event) {
      match event {
        :probe(request) => modem.write(request.bytes(), now)
        :finished(outcome) => return Console.print("{outcome}")  // answered(sent(0))
        else => {}  // A real program gives every event to a watchdog too.
      }
    }
  }
}
```

- After each read, and at `next_deadline()`, call `poll` until it returns none. Give those calls the
  same time, or a write that's slower than the probe interval would call for probes without end.
- Write each `Request` whole and in order. `request.write(piece => …)` needs no heap.
- `submit` takes one command at a time. It fails with `busy`, `out_of_step` or `too_long`, and then
  there's no outcome to wait for.
- If a send whose payload holds a CR is refused, whatever the code, the session probes before it takes
  another command, and drops replies meanwhile. [Noise](#noise) may have split that send into several.
- [Act on both warnings](#acting-on-a-warning), `message_overdue` and `modem_silent`, or the line can be
  useless for hours.
- Pick `first_probe` at random for each run. If an earlier run's probe had the same number, its answer
  is believed, and a command can then get a reply that was owed to that run. A probe's answer that
  comes while the session is ready or busy makes it probe again, but that can't catch a wrong outcome
  that came before it.

| Event | Meaning |
|-|-|
| `finished(outcome)` | The command is `answered(answer)`, `done`, `refused(code)` or `unknown(cause)`. **An unknown command may still have been carried out.** |
| `probe(request)`, `ready` | Write this probe. Commands are accepted again once the last one written is answered. |
| `late(reply)` | A reply came after a timeout, or an answer was in time and its `OK` wasn't. It was credited to nothing. An error may be the refusal of a damaged probe, so don't resend because of it. |
| `notice(notice)` | `signal(bars)`, `ring(waiting)`, `link_up`, `link_down` or `booted`. |
| `message_start(header)`, `message_bytes(piece)` | A message is arriving. |
| `message_end`, `message_damaged` | It's complete, or its pieces should be thrown away. |
| `message_overdue` | The message is still open at its limit. See [below](#a-message-that-stays-open). |
| `modem_silent` | No probe has been answered for as long as that limit. See [below](#a-modem-that-goes-silent). |
| `garbled`, `unexpected_reply` | A line made no sense, or was a reply or a probe's answer that nobody was owed, so the session will probe. |

[demo/main.stet](demo/main.stet) handles all of them, as a vessel meets a squall, and prints
[this](demo/expected.txt). Run it with `stet build demo/main.stet -o tmp/demo && tmp/demo`.

### A message that stays open
If the modem reboots inside a payload, up to 64 KB of later notices and mail are taken for the rest of
it. So a message that has had no end `message_limit` after its `message_start` gets one
`message_overdue`. `next_deadline()` counts that limit, so **wake for it even if the session is ready.**

It's only a warning. The message stays open, and commands and probes go on. Unless you have a reason to
wait longer, [act on it](#acting-on-a-warning). If you do wait, there's no second warning.

The limit is 2 minutes by default. It's for the whole message, and arriving bytes don't start it again.
So allow for your largest message at the line's slowest rate, with room for pauses. At 10 bits a byte,
65,535 bytes take 68 seconds at 9,600 baud, 137 at 4,800 and 273 at 2,400. For the last, you might use
`Session(first_probe, message_limit: 10m)`.

### A modem that goes silent
If a send loses bytes, or your program restarts partway through writing one, the modem takes up to 64 KB
of probes for the rest of it. A *silence* starts when a probe is written, and ends at a boot, a reset or
any outstanding probe's answer. Once one has lasted `message_limit`, you get one `modem_silent`, just
before the next probe that's due while no incoming message is open.

It adds no deadline and changes nothing else, so probes go on. [Act on it](#acting-on-a-warning). If the
modem stays silent after your reset, you're warned again. Make the limit longer than your modem ever
takes to answer, or you'd keep restarting one that's only slow.

### Acting on a warning
A session only knows the input that you've given it. So if your program pauses, either warning can come
while sound mail or a probe's answer is still waiting, and a power cycle would lose that mail for good.
Copy [demo/watchdog.stet](demo/watchdog.stet), which takes these steps, and call it as the demo does.
1. **Use up all waiting input first.** Stop polling at the warning, read all that has arrived, and poll
   that as one `Input`. In pieces, a new probe could come between them, and the last one's answer would
   then not give `ready`.
2. **Don't power-cycle if that ends the overdue message or gives `ready`.** After `modem_silent`, only
   `ready` will do, since a modem that can't hear you can still pass on mail. If a new message is arriving
   then, hold off until it ends or is overdue.
3. Otherwise power-cycle the modem, discard unread input and call `reset()`. That gives `message_damaged`
   if a message is open, and ends any pending command as unknown. The session then probes. Don't reset
   without cutting the power, or the rest of a payload that was only slow would be read as lines.

## The outbox
An `Outbox` takes over a session, in any state. Add messages to it, and call its `poll`, `submit`,
`next_deadline` and `reset` in place of the session's. Here it sends three readings on a bad day:

```stet
import vessel/satmodem { Input, Session }
import vessel/satmodem/outbox { Outbox }
import vessel/satmodem/simulator { Modem }

fn main() {
  var modem = Modem.new()
  var box = Outbox(Session(first_probe: u32(Random.below(1 << 32))))

  // This keeps its own time, so that it needn't wait. A real program uses Clock.monotonic(), and
  // waits for bytes until box.next_deadline() at the latest.
  start = MonotonicTime.distant_past()
  for reading in ["4.2 C", "3.9 C", "3.1 C"] { _ = box.add(reading, expiry: start + 1h) }
  for second in 0..=90 {
    now = start + 1s * second
    match second {
      0 => modem.change_signal(0)  // There's no link at first.
      14 => modem.latency = 40s    // Then a reply takes longer than the send timeout.
      15 => modem.change_signal(4)
      16 => modem.latency = 100ms
      57 => modem.power_cycle()  // And the modem reboots during a send.
      else => {}
    }

    bytes = modem.read(now, max_bytes: 256)
    var input = Input(bytes)
    while box.poll(edit input, now) is some(event) {
      match event {
        :write(request) => {
          Console.print("{second}s  {request.utf8_lossy().trim()}")
          modem.write(request, now)
        }
        :delivered(number, id) => Console.print("{second}s  {number} delivered as {id}")
        :rejected(number, code, _, _) => Console.print("{second}s  {number} rejected with {code}")
        :in_doubt(number, reading, expiry) => {
          again = box.add(reading, expiry)
          Console.print("{second}s  {number} in doubt, and added again as {again}")
        }
        :expired(number, _) => Console.print("{second}s  {number} expired")
        :session(:probe(request)) => modem.write(request.bytes(), now)
        :session(_) => {}  // A real program gives each of these to a watchdog too.
      }
    }
  }

  Console.print("ashore: {modem.sent.map(message => message.utf8_lossy()).join(", ")}")
}
```

```
1s  AT+SEND=5:4.2 C
12s  AT+SEND=5:4.2 C
15s  AT+SEND=5:4.2 C
55s  1 delivered as 0
56s  AT+SEND=5:3.9 C
57s  2 in doubt, and added again as 4
67s  AT+SEND=5:3.1 C
68s  3 delivered as 2
68s  AT+SEND=5:3.9 C
69s  4 delivered as 3
ashore: 4.2 C, 3.9 C, 3.1 C, 3.9 C
```

- Poll until none after each read, **after `add`,** and at `next_deadline()`.
- `add` copies a message, and returns its number, counting from 1. It fails with `too_long` for more
  than 65,535 bytes or `max_bytes`, and otherwise with `full` if it doesn't fit. A message takes up
  room until its report, and may be given an [expiry](#a-message-that-expires).
- Only the oldest message is tried. Its send starts when the session is ready, no incoming message is
  open, and polling has nothing else to return. So a command that you submit in response to an event
  goes first, and one that you submit during a send fails with `busy`. Either can shut the other out: a
  command after each outcome leaves no turn for sends, and a backlog leaves none for a command that
  waits until polling is over.
- **Act on `message_overdue` and `modem_silent`,** [as above](#acting-on-a-warning). Nothing is sent
  while that message stays open or that silence lasts, which can be for good.
- **The queue is only in memory, and doesn't outlive the program.** If readings have to, save each
  yourself until its report. After a restart, treat the oldest that had no report as in doubt.
- **The [limits on noise](#noise) apply to these rules too.** Noise that leaves no trace can make a report
  false, or get a message sent twice.

| Event | Meaning |
|-|-|
| `session(event)` | Any event of the session, late replies included, except the outcomes of the outbox's sends. |
| `write(bytes)` | Write this request for a send, whole and in order, as you would a probe. |
| `delivered(number, id)` | The message reached the shore. |
| `rejected(number, code, bytes, expiry)` | It never did. It was refused three times for something other than the link, and this is the last code. |
| `in_doubt(number, bytes, expiry)` | It may have. See [below](#a-message-in-doubt). |
| `expired(number, bytes)` | It never reached the shore, and its [expiry](#a-message-that-expires) has come. |

| Setting | Default | Meaning |
|-|-|-|
| `max_messages`, `max_bytes` | 1,000 and 1 MiB | The room. The outbox uses the heap in proportion to it. |
| `send_timeout` | 30 seconds | How long a send has for its reply. Allow for writing your largest message too. |
| `retry_wait` | 10 seconds | The wait after a refusal, unless `!LINK: UP` ends it, and after `in_doubt`. Code 2, no link, is retried without limit. |

After a timeout, a message waits for the first of these:
- A late `+SENT` delivers it, even without its `OK`.
- The first probe since the timeout is answered, and the only late reply so far is one `ERROR`. That
  can't have been a damaged probe's, so it counts as the send's refusal. No other late `ERROR` does.
- The session becomes ready, or there's a boot, a reset, a garbled line or a damaged message. The
  message is then in doubt, as it is if its send is given up for any cause but a timeout.

### A message in doubt
The modem can't be asked whether it went, so the outbox goes on to the next. Like `rejected`, the report
hands back the message's bytes, and the expiry that it was given, or none. Choose by which would cost
more:
- If losing it is worse, add it again **with that expiry,** as in `box.add(bytes, expiry)`. It gets a new
  number and goes last. **Each adding again can cost another copy ashore,** which is up to 360 an hour by
  default if the modem reboots after every send. So put a serial number or a time in each reading, and
  have the shore drop repeats.
- If a second copy is worse, log it, and only add it again once the shore says that it's missing.

Its report frees its room, so it always fits if you add it again at once. Above, reading 2 did arrive,
so the shore gets it twice. **A later `expired` or `rejected` speaks only of the new number.** The
reading may still be ashore under an earlier one.

No send starts for one `retry_wait` from the time given to the poll that returned `in_doubt`, even of a
message that's added later. Neither `!LINK: UP`, a boot, a reset nor an expiry shortens that. Your own
commands aren't held up.

### A message that expires
An expiry is a time on the same clock as your deadlines, and there's none by default. This gives a
reading an hour to live:

```stet
number = box.add("4.2 C", expiry: now + 1h)
```

No send of it starts at or after that time. The first poll from then on gives `expired(number, bytes)`
before it reads its input, even if the session isn't ready or an incoming message is open. That frees
the message's room, and the next one gets its turn. `next_deadline()` counts the expiry, so you need
no timer. `add` takes a message even if its expiry has passed.

Reports stay true and in order, so two things can make one later than the expiry:
- **A send of the message is pending, or has timed out.** It may have reached the shore, so it's
  delivered, rejected or in doubt as usual. It only expires if it would otherwise be retried.
- **An older message has had no report.** This one keeps its room until then. So while the link is down,
  a message with no expiry holds up the reports behind it, and the outbox can fill.

So **give every message an expiry, or else give the outbox room for the longest outage.** A long expiry
holds up shorter ones behind it in the same way.

## The protocol
There is one fixed table of shapes, and a program can't pass in its own. A command ends in CR, and
all that the modem says ends in CR LF. Numbers are decimal. The modem answers in order, and each
command once at most.

| Command | Written | Reply, unless it's `ERROR: code` |
|-|-|-|
| `check_signal` | `AT+SIG?` | `+SIG: bars`, then `OK` |
| `locate` | `AT+POS?` | `+POS: latitude,longitude`, then `OK` |
| `send(bytes)` | `AT+SEND=size:bytes` | `+SENT: id`, then `OK` |
| `fetch_mail` | `AT+MAIL` | A message if one is waiting, `+MAIL: waiting`, then `OK` |
| `set_radio(is_on)` | `AT+RADIO=0` or `=1` | `OK` |

The probe `AT+SYNC=number` gets just `+SYNC: number`. Between any two lines may come `!SIG: bars`,
`!RING: waiting`, `!LINK: UP`, `!LINK: DOWN`, `!BOOT`, or a message, `!MSG: id,size:bytes`.

Bars go from 0 to 5, and positions are in millionths of a degree. Ids and probe numbers have 32
bits, and sizes, codes and waiting counts have 16. [NOTES.md](NOTES.md) has the finer rules.

## Noise
Any number of probes may be lost, or so damaged that the modem refuses them, and each later command
still gets its own outcome. Once the line is clean, the session gets back in step by itself. If the
modem is always slower than the probe interval, that takes about two round trips. Probes don't slow down
in silence, so that a dead line is usable within seconds of coming back. So if the modem spends longer
than the interval on each in turn, they pile up: 30 seconds each takes 13 minutes, and 2 minutes each
takes nearly 4 hours. For such a modem, pass a `probe_interval` and a `message_limit` that are longer
than it takes. Probes that are held up and not lost pile up too, even for a fast modem.

There's no checksum, so there are limits. **On the way to the modem,** each command or probe has to
arrive intact, be lost, or be refused once. A send whose payload holds a CR may be refused any number of
times, as it is if `AT+SEND=size:` is damaged and the modem takes each CR for the end of a command. Any
command that its payload spells is then carried out. These kinds of noise can give a command a wrong
outcome:
- **Noise that turns one valid command into another.** The modem carries out the other, and its reply
  is believed. That includes a change to a send's payload or size, and a probe whose number turns
  into a later probe's. For an outbox, so does one whose number turns into an earlier probe's, since
  a damaged probe's `ERROR` could then pass for a send's.
- **Noise that splits one in two.** The modem replies twice, and the second reply can be credited to
  the next command. That happens if a CR appears in a command or between two. It also happens to a
  send whose payload holds a CR, if a damaged size leaves a valid, shorter send that ends at that CR.
  That one is carried out, so no probe follows it. Bytes that a payload gains can do the same.
- **Noise that splits a send whose payload spells a probe or a send.** That probe's answer could make the
  session ready while replies are still to come, though a random `first_probe` makes it hard to guess.
  And if the split send times out, an outbox takes the other's late `+SENT` for its own.

**On the way from the modem,** noise that leaves a line well formed, or changes a payload's byte, goes
unnoticed. A payload is only kept apart if its header is read as it was sent:
- **If the header is garbled,** even by a stray byte before it, or the session starts after it, nothing
  says where the payload ends. No reply is believed then until a probe is answered, but notices and
  messages are still delivered, so that real mail isn't lost. **Such a payload could spell a notice, a
  message or a probe's answer,** and would be believed. A random `first_probe` makes that answer hard
  to guess.
- **If the damage leaves no trace, the payload could spell a reply too,** and a pending command would
  take it. That can happen if a header is lost whole, if its size changes, or if a payload loses or
  gains bytes, so that a count runs out at a CR LF inside that payload or a later one.

If a payload loses bytes in either direction, what follows is taken as the rest of it, probes and their
answers included, and the message may still look complete. **So a send that loses bytes can be
`delivered` with a probe in their place.** The session recovers once the count runs out, which for the
largest payload takes about two to three hours of probing at the default interval. So
[act on](#acting-on-a-warning) `modem_silent` for a send, and `message_overdue` for an incoming message.
An idle session doesn't probe: it stays ready, and takes later notices and messages, even `!BOOT`, for
that payload. If the count runs out before the limit, there's no warning.

## What's proved
Apart from the last group, these are about `Session`'s own `submit`, `poll` and `reset`.
[proofs/session_rules.stet](proofs/session_rules.stet) has the rules for one call of `poll`, and [proved.stet](proofs/proved.stet) has the
laws about whole runs. Where they speak of a line or a header, that's as the parser reads it. That it
reads them rightly is only tested.

That outcomes and reports are true, and that nothing is sent twice, is proved on two assumptions:
- The replies and probe answers that are read are the modem's own, in its order and once at most. It
  replies once to each request, apart from more ERRORs after refusing a send whose payload holds a CR.
  [Noise](#noise) can break that.
- No probe's number is used twice, counting any that the modem still owed an earlier run an answer to.
  There are 2^32 numbers.

**Commands**
- Each accepted command gets exactly one outcome, at the latest when you poll until none at or after
  its deadline.
- Each outcome is unknown, or else just what the modem did with that command. That holds even if replies
  are late or left over from an earlier run, lines are lost, probes are refused, and a refused send with
  a CR draws any number of ERRORs ([own_outcomes.stet](proofs/own_outcomes.stet)).
- A command takes its own kind of answer and no other. It's only given up for a reset, a boot, a
  garbled line, a damaged message, a reply that doesn't fit, a stray probe answer, or a deadline that
  passes before its whole reply is read.
- After any of those, even on an idle session, no command is accepted until the answer to the last
  probe is read. That answer always makes the session ready. Until then, replies are only reported as
  late if nothing but a timeout has gone wrong.
- The same goes for the refusal of a send whose payload holds a CR. After any other refusal, and after a
  command that's carried out, the session is ready at once.
- Any probe answer that's read while the session is ready or waiting for a reply gives
  `unexpected_reply`. No command is then accepted or credited until a new probe has been answered.
- If a command times out and nothing else goes wrong, each reply that's read between its submission and
  `ready` is reported as late exactly once, in order. An answer that it had in time is the very next
  event after its outcome, unless you call `reset`.

**Messages and notices**
- Once a message's header has been read, as many bytes as it counts are returned unchanged as the
  message's, unless you call `reset`. They have no effect on any command or probe.
- Each `message_start` gets exactly one end, by the second byte after its payload or the first poll
  after a reset. Until one of those comes, it stays open. A `message_end` follows all of its bytes.
- `message_overdue` only comes for a message that's open at its limit, and only once. Until it comes or
  the message ends, `next_deadline()` is no later than the limit, and `poll` doesn't return none at or
  after the limit.
- The warning comes after the input is used up and after any outcome or late answer that's due, and
  before a probe. It has no effect on any command or probe, or on how any byte is read.
- How the bytes are split into reads doesn't change the lines that are read. Without a reset, the
  notices, messages and garbled lines that you're given depend on the bytes alone.

**Silences**
- `modem_silent` only comes once a silence has lasted `message_limit`, only once for each, and never while
  a message is open. The next poll gives a probe, if it has the same time and no input.
- Once a silence is that long, no probe comes ahead of its warning unless a message is open. Which probes
  are outstanding, and when the next is due, is only tested.

**Polling**
- `poll` and `submit` never panic or allocate, and each call of `poll` ends. `Request.write` doesn't
  allocate either.
- If you keep polling with the same time, and call nothing else, `poll` returns none after at most two
  events for each byte and four more.
- With no input, `poll` has an event just when `next_deadline()` has come. Once it returns none, any
  deadline is in the future. Both hold for any time before `distant_future()`. Only a ready session has
  no deadline.

**The outbox** ([outbox_rules.stet](proofs/outbox_rules.stet), [outbox_laws.stet](proofs/outbox_laws.stet))
- `add` fails just as described above, and then changes nothing. The queue never exceeds its room. That
  the room and the other settings are the ones you gave is only tested.
- Messages are numbered from 1, and reported in that order, once at most. One only leaves the queue
  with its report, and `rejected`, `in_doubt` and `expired` hand back the bytes that were added. The
  first two hand back its expiry too.
- Only the oldest message is written, and only when the input is used up and no incoming message is
  open. Its deadline is `send_timeout` later.
- A message is only written again if the modem refused its last send. `delivered` has that send's own
  id, a `rejected` or `expired` message never reached the shore, and a command of your own never gets
  another's outcome ([true_reports.stet](proofs/true_reports.stet)). That's proved of what the outbox decides,
  if it was given a new session. It's only tested that `poll` passes those decisions on unchanged, and
  that each of your own commands gets an outcome at all.
- No poll at or after a message's expiry writes it. It never expires earlier, or if it was given none.
- Once the oldest message's expiry has come, if it's waiting for its first send or a retry, then
  `next_deadline()` has come too, and `poll` returns `expired` without reading any input.
- After any report, the next message inherits neither the refusals nor the wait that followed one.
- No send starts within `retry_wait` of the last poll that returned `in_doubt`.
- `poll` never panics. If you keep polling with the same time, and call nothing else, it returns none in
  the end.
- As with a session, a `poll` with no input has an event just when `next_deadline()` has come, and once it
  returns none, any deadline is in the future. While a message is queued there's always a deadline,
  unless an overdue incoming message is open.

## What's only tested
- That bytes become the right lines and numbers. The scanner is compared with a plain parser, on
  generated and damaged input, and on each number at its limits.
- The spelling of commands and probes, up to the largest send.
- The simulator, including that it carries out only what a damaged request spells, and that it keeps
  up with megabytes of traffic.
- When probes are written, that `modem_silent` adds no deadline, and the cause that an unknown outcome
  names. A session is compared with a plain model of its rules.
- The defaults for `probe_interval` and `message_limit`.
- That the session gets back in step after probes that are lost, damaged or slow, and after lines and
  payloads that are cut short.
- That later commands get their own outcomes after a split send whose payload spells other commands.
- That the parts work together and recover, on random voyages with slow replies, hostile payloads,
  noise and power cuts.
- When an outbox retries, rejects or doubts a message, where each report comes among the events, that it
  passes on the session's other events, and its defaults. It's compared with a plain model of its rules,
  both with expiries and without.
- That an outbox empties once the line is clean and the link is up, on random cruises of up to 10,000
  readings, with lost and damaged lines, slow replies and power cuts. It only does if you act on
  `message_overdue` and `modem_silent`, which have tests of their own.
- That a program which acts on warnings as the demo does loses no waiting mail, however it pauses.
- That a `Session` takes 160 bytes at most. The compiler checks that it owns no heap.

It's checked at run time that `probe_interval` and `message_limit` are positive, and `Session.new`
panics if either isn't. So does `Outbox.new`, for its four settings.

Speed was measured by hand, with [bench/main.stet](bench/main.stet). Depending on the machine, one core
reads 270 to 720 MB/s of replies and notices, or 60 to 120 MB/s a byte at a time. A piece of a payload
takes under 20 ns, whatever its size.
