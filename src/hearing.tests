// How far behind the runner may be after some rounds. In each it's busy, and then waits with a
// limit of 20 ms, and does or doesn't get events.
fn lag_after(rounds: [(Duration, Duration, Bool)]) -> Duration {
  var now = Clock.monotonic(), hearing = Hearing(now)
  for (busy, waited, has_events) in rounds {
    now += busy + waited
    hearing.note_wait(now - waited, now, 20ms, has_events)
  }

  now - hearing.span(now).earliest
}

test lag_after {
  [(0s, 19ms, true)]                  => 0s
  [(1s, 0s, true)]                    => 1s      // It was busy.
  [(0s, 1s, true)]                    => 1s      // It was paused.
  [(0s, 1s, false), (0s, 0s, true)]   => 1s      // Its timer was noticed first.
  [(1s, 0s, true), (9ms, 0s, true)]   => 1009ms  // There's more than one read can take.
  [(1s, 0s, false), (0s, 0s, true)]   => 1s      // A program's output cut the wait short.
  [(1s, 2ms, false), (0s, 3ms, true)] => 0s
}
