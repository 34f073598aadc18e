// A send whose payload holds a CR. If noise spoils its start, the modem takes it for several
// commands, and replies to each.
import satmodem { Input }
import satmodem/outbox { Outbox }
import satmodem/simulator { Modem }
import ./helpers { at, each_conversation, ready_session }
import ./outbox_helpers { Told, each_ready_line, probe, told, write }

test "after such a send is refused, replies are dropped until a probe is answered" {
  var line = each_conversation()
  line.send("4.2 C\r\n")
  code: u16 = each(1, 2)
  expect line.hear("ERROR: {code}\r\n", 1s) == [:finished(:refused(code)), :probe("AT+SYNC=6\r")]
  expect line.send("B") fails :out_of_step
  expect line.hear("ERROR: 1\r\n+SYNC: 6\r\n", 1100ms) == [:ready]
}

test "a refusal costs no probe if the payload has no CR" {
  var line = each_conversation()
  line.send("4.2 C\n")
  expect line.hear("ERROR: 1\r\n", 1s) == [:finished(:refused(1))] and line.session.is_ready()
}

test "nor does a send that's carried out" {
  var line = each_conversation()
  line.send("4.2 C\r\n")
  expect line.hear("+SENT: 7\r\nOK\r\n", 1s) == [:finished(:answered(:sent(7)))]
  expect line.session.is_ready()
}

test "an outbox's next message waits for that probe" {
  var line = each_ready_line()
  expect line.box.add("4.2 C\r\n", expiry: at(500ms)) == 1 and line.box.add("B") == 2
  expect line.hear("", 0s) == [write("4.2 C\r\n")]
  expect line.hear("ERROR: 1\r\n", 1s) == [:expired(1, "4.2 C\r\n"), probe(6)]
  expect line.hear("ERROR: 1\r\n+SYNC: 6\r\n", 1100ms) == [:session(:ready), write("B")]
  expect line.hear("+SENT: 0\r\nOK\r\n", 2s) == [:delivered(2, 0)]
}

test "the message after a damaged one reaches the shore once, and is reported as delivered" {
  var box = Outbox(ready_session()), modem = Modem.new(), reports = List<Told>()
  _ = box.add("4.2 C\r\n", expiry: at(50ms))
  _ = box.add("B", expiry: at(each(5s, 1h)))
  for tick in 0..3000 {
    now = at(10ms * tick)
    bytes = modem.read(now, max_bytes: 1)
    var input = Input(bytes)
    while box.poll(edit input, now) is some(event) {
      match event {
        :write(request) if tick == 0 => modem.write(concat([[u8(0xff)], request[1..]]), now)
        :write(request) => modem.write(request, now)
        :session(:probe(request)) => modem.write(request.bytes(), now)
        :session(_) => {}
        else => reports.push(told(event))
      }
    }
  }

  expect modem.sent.map(message => message.utf8_lossy()) == ["B"]
  expect reports == [:expired(1, "4.2 C\r\n"), :delivered(2, 0)]
}
