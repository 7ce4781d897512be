// Follows each save, from the kernel's events to its outcome at the end of its burst.
import tasks
import unix
import ./config { Config }
import ./hearing { Hearing, Span }
import ./rewrites { Rewrites }
import ./saves { Outcome, Save, Subject }
import ./tree { Tree }

pub type Watcher {
  pub readonly tree: Tree,
  pub readonly hearing: Hearing,
  events: List<unix.Change> = [],  // what `listen` found, until `next` has been through them
  events_followed: Size = 0,
  rewrites: Rewrites = Rewrites(),  // since `confirm` was last called
}

// What one event means for a burst.
pub data Notice {
  time: Span,
  touched: List<Text>,  // the watched files that it has changed
  blind_spot: Subject?,
  may_have_removed: Bool,  // anything at all
}

pub fn Watcher.open(config: Config) -> Watcher {
  Watcher { tree: Tree.open(config), hearing: Hearing(Clock.monotonic()) }
}

// Waits for events, which `next` then gives. A cancel loses nothing.
pub fn Watcher.listen(edit self, limit: Duration) {
  began_at = Clock.monotonic()
  events = tasks.limit_waits(limit, () => @tree.wait())
  @hearing.note_wait(began_at, Clock.monotonic(), limit, has_events: not events.is_empty())
  @events.append(events)
}

// Follows the next event that `listen` found. Call it until it returns none.
pub fn Watcher.next(edit self) -> Notice? {
  if @events_followed == @events.size {
    (@events, @events_followed) = ([], 0)
    return none
  }

  if @events_followed == 0 { @tree.follow_logs(@events) }
  event = @events[@events_followed]
  @events_followed += 1
  touched = @tree.take_in(event)
  time = @hearing.span(Clock.monotonic())
  @rewrites.follow(event, touched, time, path => @tree.glimpse(path))
  Notice {
    time,
    touched,
    blind_spot: @tree.blind_spot(event, rewrites.is_unsure(time)),
    may_have_removed: event.kind is :removed | :moved_away | :events_lost,
  }
}

// Finds out how each of a burst's files has ended. The next burst is compared with that.
pub fn Watcher.confirm(edit self, burst_files: Set<Subject>) -> List<Save> {
  // It gives each blind spot, each file that the tree confirms as the tree found it, and no more.
  claim if succeeds {
    every subject in burst_files { is_accounted_for(subject, result) }
  }

  claim if succeeds {
    every save in result { burst_files.has(save.subject) and is_as_found(save) }
  }

  // A log's creation is reported before its writer is seen to have it open.
  @tree.find_logs()
  var saves = List<Save>()
  subjects =
    burst_files.keys().sorted_by(subject => if subject is :file(path) { path[..] } else { "" })
  for at, subject in subjects {
    invariant every done in subjects[..at] { is_accounted_for(done, saves) }

    outcome: Outcome = match subject {
      :file(path) => @tree.confirm(path, @rewrites) else continue
      :folder(_) | :lost_events => :put_back(:missing)
    }

    saves.push(Save { subject, outcome })
  }

  @rewrites = Rewrites()
  saves
}

pub spec fn is_accounted_for(subject: Subject, saves: [Save]) -> Bool {
  saves.any(save => save.subject == subject)
    or (subject is :file(path) and Tree.confirm(_, path, _) returned none)
}

pub spec fn is_as_found(save: Save) -> Bool {
  if save.subject is :file(file) {
    any Tree.confirm(_, path, _) returned outcome { path == file and outcome == save.outcome }
  } else {
    save.outcome is :put_back(:missing)
  }
}
