// Works out how long ago an event may have happened. The kernel doesn't say, and they queue up
// while the runner is busy, can't print, or has been paused.

// A pause only shows as a wait that ends late. So while it matters, no wait is longer than this.
pub const heartbeat = 20ms

// How late a wait may end, and still have been listening throughout.
const leeway = 5ms

// A wait that's cut shorter than this may not have looked at the queue.
const shortest_look = 1ms

// When something happened, as far as can be told.
pub data Span { earliest: MonotonicTime, latest: MonotonicTime }

pub type Hearing {
  // No event that's still to be handled is taken to be older than this. It trails the clock by the
  // time that the runner hasn't been listening, since it last found the queue empty.
  pub readonly heard_until: MonotonicTime,
}

pub fn Hearing.new(now: MonotonicTime) -> Hearing { Hearing { heard_until: now } }

// Call this after each wait for events, with the time limit that it had.
pub fn Hearing.note_wait(
  edit self,
  began_at: MonotonicTime,
  now: MonotonicTime,
  limit: Duration,
  has_events: Bool,
) {
  waited = now - began_at
  if waited - leeway > limit { return }
  @heard_until = if has_events or waited < shortest_look { @heard_until + waited } else { now }
}

// When the events that the last wait returned happened.
pub fn Hearing.span(self, now: MonotonicTime) -> Span {
  Span { earliest: @heard_until, latest: now }
}

// How long to listen, if at all, to find out whether the runner is really as far behind as it
// seems.
pub fn Hearing.time_to_check(self, now: MonotonicTime) -> Duration? {
  if now - @heard_until > heartbeat { shortest_look * 2 } else { none }
}
