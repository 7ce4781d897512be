// Times the lines that say why a long wait is still going on.

const interval = 10s

pub type Reminder { pub readonly due_at: MonotonicTime }

pub fn Reminder.new(began_at: MonotonicTime) -> Reminder {
  Reminder { due_at: began_at + interval }
}

// Returns whether one is due, and then takes it as given. Those that were missed, as while the
// terminal had stalled, come to just one.
pub fn Reminder.take_due(edit self, now: MonotonicTime) -> Bool {
  if now < @due_at { return false }
  @due_at += (now - @due_at).round_down(interval) + interval
  true
}
