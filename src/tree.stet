// Watches the files below the current folder that some rule is about.
import file_details
import file_watch { TreeWatch }
import io
import sorted { SortedMap }
import system
import unix
import ./config { Config }
import ./fingerprint
import ./logs { Logs }
import ./mappings { Close, Mappings }
import ./rewrites { Glimpse, Rewrites }
import ./saves { Outcome, Subject }
import ./sighting { Sighting }

pub type WatchError = folder_gone | too_many_folders

pub WatchError is Shown {
  fn text(self) -> LogLine {
    match self {
      :folder_gone => "the folder was removed or moved"
      :too_many_folders =>
        "out of inotify watches: ignore some folders, or raise the system's limit"
    }
  }
}

type Listing { entries: List<io.Entry>, at: Moment }

pub type Tree {
  config: Config,
  top: io.Folder,
  watch: TreeWatch,
  // The watched files as of the last burst. The kernel doesn't say what was in a folder that has
  // moved away, nor what changed while its queue was full, so those are worked out from this.
  known: SortedMap<Text, Sighting> = SortedMap.new(),
  // These aren't in `known`, so one that's closed counts as changed, in case it was being saved.
  logs: Logs = Logs(),
  mappings: Mappings,
  // The links, as of the start, through which an edit would be missed.
  pub readonly links: List<Subject> = [],
}
  claim @known.is_valid()

pub fn Tree.open(config: Config) -> Tree {
  // The watch begins before the listing, so that nothing can change unseen between the two.
  watch = file_watch.watch_tree_filtered(
    ".",
    [],
    (name, is_folder) => is_ignored(config, name, is_folder),
  ) catch io.Error { reason: :too_many, .. } {
    fail WatchError.too_many_folders
  }

  var tree = Tree { config, top: io.Folder.open_to_read("."), watch, mappings: Mappings() }
  listing = tree.list()
  tree.find_logs()
  for entry in listing.entries { _ = tree.leave_out_if_log(entry.name, entry.stat) }
  for file in tree.watched_files(listing).iter() {
    _ = tree.known.put(file.key, tree.sight(file.key, file.value, listing.at))
  }

  tree.links = listing.entries
    .filter(entry => entry.stat.kind is :link and tree.hides_edits(entry.name))
    .map(entry => Subject.file(entry.name))
  tree
}

// Finds the logs that are open now, and watches any name again that's no longer one of theirs.
pub fn Tree.find_logs(edit self) { @forget(@logs.search(path => look_at(@top, path))) }

// Call this before `take_in` for these events.
pub fn Tree.follow_logs(edit self, events: [unix.Change]) {
  @forget(@logs.follow(events, path => is_wanted(@config, path), path => look_at(@top, path)))
}

// Returns whether it's a log.
fn Tree.leave_out_if_log(edit self, path: Str, stat: io.Stat) -> Bool {
  is_log = @logs.recognize(path, stat)
  if is_log { _ = @known.remove(path) }
  is_log
}

fn Tree.forget(edit self, paths: [Text]) {
  for path in paths { _ = @known.remove(path) }
}

fn is_ignored(config: Config, name: [u8], is_folder: Bool) -> Bool {
  config.ignored.has(system.decode_file_name(name), is_folder)
}

fn has_rule(config: Config, path: Str) -> Bool {
  config.programs.any(program => program.action_for(path) is not none)
}

// A link to a folder is ignored just if that folder would be, as by `ignore = node_modules/`.
fn Tree.hides_edits(self, link: Str) -> Bool {
  is_folder = target_of(link)?.kind is some(:folder)
  (is_folder or has_rule(@config, link)) and not @config.ignored.has(link, is_folder)
}

// Returns none if the link leads nowhere, in a circle, or to something that's out of reach.
fn target_of(link: Str) -> io.Stat? {
  top: Path = "."
  io.stat((try top.inside(link)).any_links()) catch _ { none }
}

fn is_wanted(config: Config, path: Str) -> Bool {
  has_rule(config, path) and not config.ignored.has(path)
}

fn Tree.is_watched(self, path: Str) -> Bool { is_wanted(@config, path) and not @logs.has(path) }

fn Tree.list(self) -> Listing {
  at = Clock.now()
  entries = @top.walk(
    enter: folder => not @config.ignored.has(folder, is_folder: true),
    on_failure: (folder, _) => warn_unreadable(folder),
  )
  Listing { entries, at }
}

fn Tree.watched_files(self, listing: Listing) -> SortedMap<Text, io.Stat> {
  var files = SortedMap<Text, io.Stat>.new()
  for entry in listing.entries {
    if entry.stat.kind is not :folder and @is_watched(entry.name) {
      _ = files.put(entry.name, entry.stat)
    }
  }

  files
}

fn Tree.sight(self, path: Str, stat: io.Stat, at: Moment) -> Sighting {
  Sighting { stat, at, contents: @mappings.read(@top, path, stat) }
}

fn warn_unreadable(folder: Str) { Log.line("nudge: can't read {folder}, so it isn't watched") }

// Returns none if there's no file that can be reached by this path without following a link.
fn look_at(top: io.Folder, path: Str) -> io.Stat? {
  stat = try stat_of(top, path)
  if stat.kind is :folder { none } else { stat }
}

fn stat_of(top: io.Folder, path: Str) -> io.Stat? {
  top.stat(path) catch io.Error { reason: :link | :denied, .. } { none }
}

pub fn Tree.file_count(self) -> Int { @known.size }

// The watch only notices the folder's removal within a wait that lasts for 200 ms after it's
// emptied. So call this after any that had to be shorter.
pub fn Tree.check_folder(self) {
  if file_details.metadata_of(@top).links == 0 { fail WatchError.folder_gone }
}

// Waits for events. A cancel or a time limit loses none.
pub fn Tree.wait(edit self) -> List<unix.Change> {
  @mappings.note_wait()
  events = @watch.next_skipping(
    (name, is_folder) => is_ignored(@config, name, is_folder)
  ) catch io.Error { reason: :too_many, .. } {
    fail WatchError.too_many_folders
  }

  events else []
}

// Takes note of an event, and returns the watched files that it has changed.
pub fn Tree.take_in(edit self, event: unix.Change) -> List<Text> {
  path = system.decode_file_name(event.name)
  match event.kind {
    :watch_ended => fail WatchError.folder_gone
    :events_lost => return @differences()
    :unreadable => warn_unreadable(path)
    :removed | :moved_away if event.is_folder => {
      return sorted.with_prefix(@known.iter(), "{path}/").map((file, _) => copy file)
    }
    :closed_after_write => if @is_watched(path) {
      close = Close { path, stat: look_at(@top, path), was_listed: event.was_listed }
      if @mappings.note_close(@top, close, @known.get(path)) { return [path] }
    }
    :created | :written | :metadata_changed | :moved_here | :removed | :moved_away => {
      if event.is_folder or not @is_watched(path) { return [] }
      if event.kind is :written { @mappings.note_write(path) }
      return [path]
    }
  }

  []
}

// Returns where files with a rule may have come and gone with no event of their own. A new folder's
// files are only reported from when its own event is read, and are listed if it's still there.
pub fn Tree.blind_spot(self, event: unix.Change, is_late: Bool) -> Subject? {
  spot: Subject = match event.kind {
    :events_lost => :lost_events
    :created | :moved_here if event.is_folder and is_late => {
      folder = system.decode_file_name(event.name)
      if stat_of(@top, folder)?.kind is some(:folder) { return none }
      :folder(folder)
    }
    else => return none
  }

  if @config.programs.any(program => program.action_for_save(spot) is not none) {
    spot
  } else {
    none
  }
}

fn Tree.differences(self) -> List<Text> {
  found = @watched_files(@list())
  var changed = List<Text>()
  for file in found.iter() {
    if @has_changed(file.key, file.value) { changed.push(file.key) }
  }

  changed + @known.keys().filter(path => not found.has(path))
}

fn Tree.has_changed(self, path: Str, stat: io.Stat) -> Bool {
  last = @known.get(path) else return true
  if stat != last.stat { return true }

  // A Stat doesn't show a change of mode, or a write that puts the time back, as `cp -p` does.
  @metadata(path) is some(file) and file.changed.moment() > last.at
}

fn Tree.metadata(self, path: Str) -> unix.Metadata? {
  file_details.metadata_in(@top, path) catch io.Error { reason: :link | :denied, .. } { none }
}

// Returns none for a file that's missing, or that can't turn out to be unchanged.
pub fn Tree.glimpse(self, path: Str) -> Glimpse? {
  before = try @known.get(path)
  mode = try before.fingerprint()?.mode
  file = try @metadata(path)
  Glimpse {
    inode: file.inode,
    modified: file.modified,
    changed: file.changed,
    has_other_mode: file.mode != mode,
    has_other_time: file.modified != before.stat.modified,
  }
}

// Whether something that this burst has touched wasn't there before it, and isn't there now.
pub fn Tree.has_come_and_gone(self, subject: Subject) -> Bool {
  :file(path) = subject else return true
  not @known.has(path) and look_at(@top, path) is none
}

// Takes note of a file's state at the end of a burst that touched it. Returns none if it came and
// went in an instant, as an editor's temporary file does, or has turned out to be a log.
pub fn Tree.confirm(edit self, path: Str, rewrites: Rewrites) -> Outcome? {
  // It's only taken to be as it was if it has just been read, and has the fingerprint that it had.
  claim if succeeds and result is some(:unchanged | :put_back(:there)) {
    (old @known).get(path)?.fingerprint() is some(before)
      and last fingerprint.of(_, read_path, _) returned now
      and read_path == path
      and now == before
  }

  // The next burst compares it with what was read now, and no other file's record is changed.
  claim if succeeds and result is not none and @known.get(path) is some(kept) {
    last fingerprint.of returned now and kept.fingerprint() == now
  }

  claim every other: Text {
    if other != path { @known.get(other) == (old @known).get(other) }
  }

  stat = look_at(@top, path) else {
    @mappings.note_sighting(path, none)
    if @known.remove(path) is not none { return :changed }
    return if rewrites.was_put_back_as_missing(path) { :put_back(:missing) } else { none }
  }

  if @leave_out_if_log(path, stat) { return none }
  found = @sight(path, stat, Clock.now())
  @mappings.note_sighting(path, found)
  before = @known.get(path)?.fingerprint()
  is_unchanged = before is not none and before == found.fingerprint()
  was_put_back = is_unchanged and rewrites.was_put_back(path, @glimpse(path))
  _ = @known.put(path, found)
  if not is_unchanged { :changed } else if was_put_back { :put_back(:there) } else { :unchanged }
}
