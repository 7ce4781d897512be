// Gathers changes that come close together, and says when they're over.
import ./hearing { Span }
import ./reminder { Reminder }
import ./saves { Subject }

pub data Timing {
  settle: Duration = 200ms,     // how long a burst has to be quiet
  storm_files: Int = 20,        // how many files make it a storm
  storm_settle: Duration = 2s,  // how long a storm has to be quiet
}

// A file that's rewritten without end mustn't hold everything up for good. So once a burst has had
// no new file for this long, changes to its old ones stop extending it. A storm gets longer, since
// a rebase rewrites the same files many times.
const patience = 5s
const storm_patience = 1m

type Arrival { subject: Subject, at: MonotonicTime }

// What a burst has from its first change on.
type Activity { began_at: MonotonicTime, last_changed: Subject, reminder: Reminder }

pub type Burst {
  timing: Timing,
  pub readonly files: Set<Subject> = Set(),  // A blind spot counts as one file.
  pub readonly is_storm: Bool = false,
  last_change: MonotonicTime,
  extended_at: MonotonicTime,
  // When each of the files first changed, oldest first, less those that have been discounted.
  arrivals: List<Arrival> = [],
  activity: Activity? = none,
}

pub fn Burst.new(timing: Timing, now: MonotonicTime) -> Burst {
  Burst { timing, last_change: now, extended_at: now }
}

pub fn Burst.add(edit self, subject: Subject, time: Span) {
  claim @files.has(subject) and @files.has_all(old @files)
  claim @arrivals.size == (old @arrivals).size + if (old @files).has(subject) { 0 } else { 1 }
  claim @is_storm == (old @is_storm or @arrivals.size >= @timing.storm_files)

  // A new file always gets its full quiet time.
  claim if not (old @files).has(subject) { @ends_at() >= time.latest + @timing.settle }
  claim if not (old @files).has(subject) and @is_storm {
    @ends_at() >= time.latest + @timing.storm_settle
  }

  // So does an old one, for 5 s after the last new one, or for a minute in a storm.
  claim @last_news()
    == if (old @files).has(subject) { old @last_news() } else { max(@extended_at, time.latest) }
  claim @extended_at == old @extended_at
  claim if time.latest <= (old @last_news()) + 5s { @ends_at() >= time.latest + @timing.settle }
  claim if time.latest <= (old @last_news()) + 1m and @is_storm {
    @ends_at() >= time.latest + @timing.storm_settle
  }

  // It ends once it has been quiet for that long.
  claim @ends_at()
    <= time.latest
      + if @is_storm { max(@timing.settle, @timing.storm_settle) } else { @timing.settle }

  @last_change = time.latest
  @activity = Activity {
    began_at: @began_at() else time.earliest,
    last_changed: subject,
    reminder: @activity?.reminder else Reminder(time.latest),
  }

  if @files.add(subject) { @arrivals.push(Arrival { subject, at: time.latest }) }
  if @arrivals.size >= @timing.storm_files { @is_storm = true }
}

// The earliest that its first change may have been, if it has had one.
pub fn Burst.began_at(self) -> MonotonicTime? { @activity?.began_at }

// Returns the newest file that still counts.
pub fn Burst.newest(self) -> read Subject? { (try @arrivals.last()).subject }

// Stops counting the newest file as a new one, or toward a storm. It stays among the files.
pub fn Burst.discount_newest(edit self) {
  claim identical(@files, old @files) and @is_storm == old @is_storm
  claim @arrivals == (old @arrivals).first_items(max((old @arrivals).size - 1, 0))

  // The file before it keeps its quiet time, and so does the last extension.
  claim @ends_at() >= min(old @ends_at(), @extended_at + @timing.settle)
  claim if @arrivals.last() is some(newest) {
    @ends_at() >= min(old @ends_at(), newest.at + 5s + @timing.settle)
  }

  _ = @arrivals.pop()
}

// Starts the quiet time again, because more changes may be on their way.
pub fn Burst.extend(edit self, now: MonotonicTime) {
  claim @ends_at() >= now + @timing.settle

  @last_change = now
  @extended_at = now
}

// Makes it a storm however few files it has, and starts the quiet time again.
pub fn Burst.extend_as_storm(edit self, now: MonotonicTime) {
  claim @is_storm and @ends_at() >= now + @timing.storm_settle

  @is_storm = true
  @extend(now)
}

fn Burst.last_news(self) -> MonotonicTime {
  if @arrivals.last() is some(newest) { max(@extended_at, newest.at) } else { @extended_at }
}

pub fn Burst.ends_at(self) -> MonotonicTime {
  if @is_storm {
    min(@last_change, @last_news() + storm_patience) + max(@timing.settle, @timing.storm_settle)
  } else {
    min(@last_change, @last_news() + patience) + @timing.settle
  }
}

// When it next needs looking at, if nothing changes until then.
pub fn Burst.wakes_at(self) -> MonotonicTime {
  if @activity?.reminder is some(reminder) { min(reminder.due_at, @ends_at()) } else { @ends_at() }
}

// Returns the file that changed last, if it's time to say that the burst is still going on.
pub fn Burst.take_reminder(edit self, now: MonotonicTime) -> Subject? {
  claim identical(self, Burst { ..old self, activity: @activity })

  edit activity = @activity else return none
  if activity.reminder.take_due(now) { activity.last_changed } else { none }
}
