// Follows a burst's events, to tell a file that was rewritten in one go from one that may have held
// something else for a while. Looking at the file can't, since it may be back by the time it's
// read.
import system
import unix
import ./hearing { Span }
import ./visits { Visits }

// How long a file may take to be rewritten, or to come and go, without having been put back.
const one_go = 50ms

type Stage =
  | untouched
  | gone
  | being_written
  | listed  // It was found in a new folder. The same save may be reported again.
  | saved
  | astray  // It may have held something else.

// What can be seen of a file without reading it.
pub data Glimpse {
  inode: Int,
  modified: system.FileTime,
  changed: system.FileTime,
  has_other_mode: Bool,
}

type Rewrite {
  stage: Stage = :untouched,
  began_at: MonotonicTime = MonotonicTime.distant_past(),  // when it left that stage
  last: Glimpse? = none,  // from its last event, unless that was a write
}

pub type Rewrites { files: Map<Text, Rewrite> = Map(), visits: Visits = Visits(one_go) }

pub fn Rewrites.new() -> Rewrites { Rewrites {} }

// The first row that matches wins. `is_late` says whether it's been over `one_go` since it began.
table next_stage(stage: Stage, event: unix.ChangeKind, is_late: Bool) -> Stage {
  :being_written                 | :closed_after_write                    | _     => :saved
  _                              | :closed_after_write                    | _     => stage
  :untouched or :gone or :listed | :removed or :moved_away                | false => :gone
  :untouched or :gone or :listed or :being_written | :created or :written | false => :being_written
  :untouched or :gone or :listed | :moved_here                            | false => :saved
  _                              | _                                      | _     => :astray
}

// Whether it's too long ago for the events to show what happened in one go.
pub fn is_unsure(time: Span) -> Bool { time.latest - time.earliest > one_go }

// `touched` is the watched files that the event has changed.
pub fn Rewrites.follow<E>(
  edit self,
  event: unix.Change,
  touched: [Text],
  time: Span,
  look_at: fn(Str) -> Glimpse? fails E,
) {
  @follow_visits(event, touched, time)

  // A close ends a save, even if it has changed nothing itself.
  if event.kind is :closed_after_write {
    path = system.decode_file_name(event.name)
    edit rewrite = @files.get(path) else return
    return rewrite.advance(event, time, look_at(path))
  }

  for path in touched {
    glimpse = if event.kind is :written { none } else { look_at(path) }  // Writes come in floods.
    @files.get_or_insert(path, Rewrite {}).advance(event, time, glimpse)
  }
}

// Takes it that files have lingered in this folder.
pub fn Rewrites.suspect(edit self, folder: Str, time: Span) {
  @visits.arrive(folder, time.earliest)
}

fn Rewrites.follow_visits(edit self, event: unix.Change, touched: [Text], time: Span) {
  if event.kind is not :removed | :moved_away {
    for path in touched { @visits.arrive(path, time.earliest) }
  } else if event.is_folder {
    @visits.leave_with(system.decode_file_name(event.name), time.latest)
  } else {
    for path in touched { @visits.leave(path, time.latest) }
  }
}

fn Rewrite.advance(edit self, event: unix.Change, time: Span, glimpse: Glimpse?) {
  if @stage is :untouched { @began_at = time.earliest }
  is_late = time.latest - @began_at > one_go
  before = replace(edit @last, glimpse)
  if event.kind is not :metadata_changed {
    @stage = next_stage(@stage, event.kind, is_late)
    if event.was_listed and @stage is :being_written { @stage = :listed }
    return
  }

  // A touch and a chmod are the same event, and several that are queued come as one. A touch leaves
  // both times equal. Only a rewrite may have another mode for a moment.
  may_hide_chmod = is_unsure(time) and glimpse?.modified != glimpse?.changed
  is_chmod = before?.has_other_mode == true or glimpse?.has_other_mode == true
  is_in_rewrite = @stage is not :untouched and not is_late
  if may_hide_chmod or (is_chmod and not is_in_rewrite) { @stage = :astray }
}

// `glimpse` is from after the file was read. If it has been touched since its last event, what was
// read may not be what the burst wrote.
pub fn Rewrites.has_strayed(self, path: Str, glimpse: Glimpse?) -> Bool {
  rewrite = @files.get(path) else return false
  rewrite.stage is :astray or (rewrite.stage is not :untouched and rewrite.last != glimpse)
}

pub fn Rewrites.has_lingered(self, path: Str) -> Bool { @visits.has_lingered(path) }
