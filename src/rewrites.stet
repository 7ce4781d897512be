// Follows a burst's events, to tell which files may have been put back: those that were other than
// they end for more than an instant. Reading them can't, since they may be back by then.
import system
import unix
import ./hearing { Span }
import ./visits { Visits }

// How long a file may take to be rewritten, or to come and go, without having been put back.
const one_go = 50ms

type Stage =
  | untouched
  | gone
  | being_written
  | listed  // It was found in a new folder. The same save may be reported again.
  | saved
  | put_back  // It may have been other than it ends.

// What can be seen of a file without reading it.
pub data Glimpse {
  inode: Int,
  modified: system.FileTime,
  changed: system.FileTime,
  has_other_mode: Bool,  // than before the burst
  has_other_time: Bool,
}

type Rewrite {
  stage: Stage = :untouched,
  began_at: MonotonicTime = MonotonicTime.distant_past(),  // when it left that stage
  touched_at: MonotonicTime? = none,  // if its last event was a change of metadata
  last: Glimpse? = none,  // from its last event, unless that was a write
}

pub type Rewrites { files: Map<Text, Rewrite> = Map(), visits: Visits = Visits(one_go) }

pub fn Rewrites.new() -> Rewrites { Rewrites {} }

// What one event says has been done to a file.
type Deed =
  | touch
  | chmod
  | write    // or its creation
  | listing  // in a new folder
  | close
  | quick_mapping  // A save through a mapping has ended, in one go.
  | slow_mapping
  | move_in
  | removal  // or a move away
  | unknown  // Its events were lost.

// The first row that matches wins. `is_late` says whether it's been over `one_go` since it began.
table next_stage(stage: Stage, deed: Deed, is_late: Bool) -> Stage {
  _                         | :touch               | _     => stage
  :untouched                | :quick_mapping       | _     => :saved
  _                         | :quick_mapping       | _     => :put_back
  _                         | :slow_mapping        | _     => :put_back
  :being_written or :listed | :close               | true  => :put_back
  :being_written            | :close               | false => :saved
  _                         | :close               | _     => stage
  _                         | :chmod or :unknown   | _     => :put_back
  _                         | _                    | true  => :put_back
  :saved or :put_back       | _                    | _     => :put_back
  _                         | :write               | _     => :being_written
  _                         | :listing             | _     => :listed
  :being_written            | :removal or :move_in | _     => :put_back
  _                         | :removal             | _     => :gone
  _                         | :move_in             | _     => :saved
}

// Whether it's too long ago for the events to show what happened in one go.
pub fn is_unsure(time: Span) -> Bool { time.latest - time.earliest > one_go }

// `touched` is the watched files that the event has changed.
pub fn Rewrites.follow<E>(
  edit self,
  event: unix.Change,
  touched: [Text],
  time: Span,
  look_at: fn(Str) -> Glimpse? fails E,
) {
  @follow_visits(event, touched, time)

  // A close ends a save, even if it has changed nothing itself.
  if event.kind is :closed_after_write and touched.is_empty() {
    path = system.decode_file_name(event.name)
    edit rewrite = @files.get(path) else return
    return rewrite.advance(event, time, look_at(path))
  }

  for path in touched {
    glimpse = if event.kind is :written { none } else { look_at(path) }  // Writes come in floods.
    @files.get_or_insert(path, Rewrite {}).advance(event, time, glimpse)
  }
}

fn Rewrites.follow_visits(edit self, event: unix.Change, touched: [Text], time: Span) {
  if event.kind is not :removed | :moved_away {
    for path in touched { @visits.arrive(path, time.earliest) }
  } else if event.is_folder {
    @visits.leave_with(system.decode_file_name(event.name), time.latest)
  } else {
    for path in touched { @visits.leave(path, time.latest) }
  }
}

fn Rewrite.advance(edit self, event: unix.Change, time: Span, glimpse: Glimpse?) {
  if @stage is :untouched { @began_at = time.earliest }
  is_late = time.latest - @began_at > one_go
  @stage = next_stage(@stage, @deed_of(event, time, glimpse, is_late), is_late)
  @last = glimpse
  @touched_at = if event.kind is :metadata_changed { time.latest } else { none }
}

fn Rewrite.deed_of(self, event: unix.Change, time: Span, glimpse: Glimpse?, is_late: Bool) -> Deed {
  match event.kind {
    :created | :written => if event.was_listed { :listing } else { :write }
    :metadata_changed => if @may_have_had_chmod(time, glimpse, is_late) { :chmod } else { :touch }
    :closed_after_write => if glimpse is some(file) and @ends_mapping(time, file) {
      if file.was_mapped_in_one_go() { :quick_mapping } else { :slow_mapping }
    } else {
      :close
    }
    :moved_here => :move_in
    :removed | :moved_away => :removal
    :events_lost | :watch_ended | :unreadable => :unknown
  }
}

// A touch and a chmod are the same event, and several that are queued come as one. A touch leaves
// both times equal. Only a rewrite may have another mode for a moment.
fn Rewrite.may_have_had_chmod(self, time: Span, glimpse: Glimpse?, is_late: Bool) -> Bool {
  if is_unsure(time) and glimpse?.modified != glimpse?.changed { return true }
  is_in_rewrite = @stage is not :untouched and not is_late
  not is_in_rewrite and (@last?.has_other_mode == true or glimpse?.has_other_mode == true)
}

// Whether a close is the end of a save through a mapping, and not of a write, a touch or nothing.
fn Rewrite.ends_mapping(self, time: Span, file: Glimpse) -> Bool {
  ends_touch = @touched_at is some(at) and time.earliest - at <= one_go
  @stage is :untouched | :saved and not ends_touch and file.modified != @last?.modified
}

// The save began when the file's time moved. If that hasn't, it was only noticed for its bytes.
fn Glimpse.was_mapped_in_one_go(self) -> Bool {
  @has_other_time and (Clock.now() - @modified.moment()).abs() <= one_go
}

// `glimpse` is from after the file was read. If it has been touched since its last event, what was
// read may not be what the burst wrote.
pub fn Rewrites.was_put_back(self, path: Str, glimpse: Glimpse?) -> Bool {
  rewrite = @files.get(path) else return false
  rewrite.stage is :put_back or (rewrite.stage is not :untouched and rewrite.last != glimpse)
}

// The same, of a file that's missing as it was before the burst.
pub fn Rewrites.was_put_back_as_missing(self, path: Str) -> Bool { @visits.was_put_back(path) }
