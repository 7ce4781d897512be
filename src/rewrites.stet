// Follows a burst's events, to tell a file that was rewritten in one go from one that may have held
// something else for a while. Looking at the file can't, since it may be back by the time it's
// read.
import system
import unix
import ./hearing { Span }
import ./visits { Visits }

// How long a file may take to be rewritten, or to come and go, without having been put back.
const one_go = 50ms

type Stage =
  | untouched
  | gone
  | being_written
  | saved
  | astray  // It may have held something else.

type Rewrite { stage: Stage, began_at: MonotonicTime }

pub type Rewrites { files: Map<Text, Rewrite> = Map(), visits: Visits = Visits(one_go) }

pub fn Rewrites.new() -> Rewrites { Rewrites {} }

// The first row that matches wins. `is_late` says whether it's been over `one_go` since it began.
table next_stage(stage: Stage, event: unix.ChangeKind, is_late: Bool) -> Stage {
  :being_written                        | :closed_after_write     | _     => :saved
  _                                     | :closed_after_write     | _     => stage
  :untouched                            | :removed or :moved_away | _     => :gone
  :untouched or :gone or :being_written | :created or :written    | false => :being_written
  :untouched or :gone                   | :moved_here             | false => :saved
  _                                     | _                       | _     => :astray
}

// `touched` is the watched files that the event has changed.
pub fn Rewrites.follow(edit self, event: unix.Change, touched: [Text], time: Span) {
  @follow_visits(event, touched, time)
  if event.kind is :metadata_changed { return }

  // A close ends a save, even if it has changed nothing itself.
  if event.kind is :closed_after_write {
    edit rewrite = @files.get(system.decode_file_name(event.name)) else return
    return rewrite.advance(event.kind, time.latest)
  }

  for path in touched {
    @files.get_or_insert(path, Rewrite { stage: :untouched, began_at: time.earliest })
      .advance(event.kind, time.latest)
  }
}

fn Rewrites.follow_visits(edit self, event: unix.Change, touched: [Text], time: Span) {
  if event.kind is not :removed | :moved_away {
    for path in touched { @visits.arrive(path, time.earliest) }
  } else if event.is_folder {
    @visits.leave_with(system.decode_file_name(event.name), time.latest)
  } else {
    for path in touched { @visits.leave(path, time.latest) }
  }
}

fn Rewrite.advance(edit self, event: unix.ChangeKind, now: MonotonicTime) {
  @stage = next_stage(@stage, event, now - @began_at > one_go)
}

pub fn Rewrites.has_strayed(self, path: Str) -> Bool { @files.get(path)?.stage is some(:astray) }

pub fn Rewrites.has_lingered(self, path: Str) -> Bool { @visits.has_lingered(path) }
