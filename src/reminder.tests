test "reminders that were missed come to one, and the next is on time" {
  start = Clock.monotonic()
  var reminder = Reminder(start)
  expect reminder.take_due(start + 35s)
  expect not reminder.take_due(start + 39s)
  expect reminder.take_due(start + 40s)
}
