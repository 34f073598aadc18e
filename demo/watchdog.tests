import satmodem { MessageHeader }

const start: Event = :message_start(MessageHeader { id: 1, size: 1 })

// The program has been told to read all that's waiting.
fn warned_of(warning: Event) -> Watchdog {
  var watchdog = Watchdog.new()
  expect watchdog.observe(warning) == :stop_polling
  expect watchdog.next_remedy() == :read_all_waiting
  watchdog
}

test "a warning that the waiting input doesn't clear calls for one power cycle" {
  var watchdog = warned_of(each(:message_overdue, :modem_silent))
  expect watchdog.observe(:notice(:signal(3))) == :poll_on
  expect watchdog.next_remedy() == :power_cycle

  // The reset ends any open message.
  expect watchdog.observe(:message_damaged) == :poll_on and watchdog.next_remedy() is none
}

test "a warning that the waiting input clears costs nothing, and the next gets its own chance" {
  (warning, cure): (Event, Event) = each(
    (:message_overdue, :message_end),
    (:message_overdue, :message_damaged),
    (:modem_silent, :ready),
  )
  var watchdog = warned_of(warning)
  expect watchdog.observe(cure) == :poll_on and watchdog.next_remedy() is none
  expect watchdog.observe(warning) == :stop_polling and watchdog.next_remedy() == :read_all_waiting
}

test "mail from a silent modem only puts the power cycle off until it ends or is overdue" {
  var watchdog = warned_of(:modem_silent)
  expect watchdog.observe(start) == :poll_on and watchdog.next_remedy() is none
  _ = watchdog.observe(each(:message_end, :message_damaged, :message_overdue))
  expect watchdog.next_remedy() == :read_all_waiting
  expect watchdog.next_remedy() == :power_cycle
}
