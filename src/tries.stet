// Times the tries of one copy's `ready` line. Whether a try counts is up to the plan.

pub const usual_timeout = 5s
const retry_delay = 100ms

pub type Tries { pub readonly next_at: MonotonicTime }

pub fn Tries.new(started_at: MonotonicTime) -> Tries { Tries { next_at: started_at } }

pub fn Tries.failed(edit self, now: MonotonicTime) { @next_at = now + retry_delay }
