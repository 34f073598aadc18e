// Every command against every reply.
import satmodem { Answer, Command, Position }
import ./helpers { busy_session, events }

// A command, the reply that the protocol gives it, and what that reply says.
type Exchange { command: Command, reply: Str, answer: Answer? }

fn each_exchange() -> Exchange {
  position = Position { latitude: -64, longitude: 63 }
  each(
    Exchange { command: :check_signal, reply: "+SIG: 3\r\nOK\r\n", answer: :signal(3) },
    Exchange { command: :locate, reply: "+POS: -64,63\r\nOK\r\n", answer: :position(position) },
    Exchange { command: :send("hi"), reply: "+SENT: 3\r\nOK\r\n", answer: :sent(3) },
    Exchange { command: :fetch_mail, reply: "+MAIL: 3\r\nOK\r\n", answer: :mail(3) },
    Exchange { command: :set_radio(true), reply: "OK\r\n", answer: none },
    Exchange { command: :set_radio(false), reply: "OK\r\n", answer: none },
  )
}

test "each command takes its own kind of reply, and no other" {
  own = each_exchange()
  reply = each_exchange().reply
  var session = busy_session(own.command)
  found = events(edit session, reply)
  if reply == own.reply {
    expect found is [:finished(outcome)]
      and outcome == if own.answer is some(answer) { :answered(answer) } else { :done }
    expect session.is_ready()
  } else {
    expect found is [:unexpected_reply, :finished(:unknown(:unexpected_reply)), :probe(_)]
  }
}

test "each command can be refused" {
  var session = busy_session(each_exchange().command)
  expect events(edit session, "ERROR: 7\r\n") is [:finished(:refused(7))] and session.is_ready()
}

test "a fetch delivers the waiting message, and then says how many are left" {
  var session = busy_session(:fetch_mail)
  expect events(edit session, "!MSG: 4,2:hi\r\n+MAIL: 1\r\nOK\r\n")
      is [:message_start(_), :message_bytes(piece), :message_end, :finished(:answered(:mail(1)))]
    and piece == "hi"
}
