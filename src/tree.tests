import file_details
import system { Disks, FakeDisk }
import tasks
import unix { FakeWatch }

fn project() -> FakeDisk {
  var disk = FakeDisk.new()
  for path in ["src/a.c", "src/lib/b.c", "src/vendor/v.c", "notes"] {
    disk.files[path] = copy "same".bytes
  }

  disk.files["src/library.c"] = []

  disk
}

with Fs, Disk, Disks, FileInfo, FileControl = project(), Watch = FakeWatch.new()

fn open() -> Tree {
  Tree.open(config.parse("ignore = vendor/ skip.c\n[a]\nrun = a\nrestart = *.c"))
}

// Returns the files that the queued events have touched.
fn Tree.read_events(edit self) -> Set<Text> {
  var touched = Set<Text>()
  loop {
    events = tasks.limit_waits(1s, () => @wait())
    if events.is_empty() { return touched }
    for event in events { touched.extend(@take_in(event)) }
  }
}

// Ends a burst. `earlier` is what the events that were already read touched.
fn Tree.outcomes(edit self, earlier: Set<Text> = Set()) -> Map<Text, Outcome> {
  var outcomes = Map<Text, Outcome>()
  for path in earlier.union(@read_events()).keys().sorted() {
    if @confirm(path, Rewrites()) is some(outcome) { outcomes[path] = outcome }
  }

  outcomes
}

fn Tree.changes(edit self) -> List<Text> {
  outcomes = @outcomes()
  expect outcomes.all((_, outcome) => outcome is :changed)
  outcomes.keys()
}

test "only files that have a rule and aren't ignored are changes" {
  var tree = open()
  expect tree.file_count() == 3
  top = io.Folder.open_to_edit(".")
  for path in ["src/a.c", "src/new.c", "src/vendor/v.c", "notes"] { top.save(path, "x") }
  io.remove("src/lib/b.c")
  expect tree.changes() == ["src/a.c", "src/lib/b.c", "src/new.c"]
}

test "a file that comes and goes is no change" {
  var tree = open()
  io.save("src/temporary.c", "x")
  io.rename("src/temporary.c", "src/a.c")
  expect tree.changes() == ["src/a.c"]
}

test "opening a file and writing nothing is no change" {
  var tree = open()
  _ = io.open_to_write("src/a.c")
  expect tree.changes() == []
}

test "moving a folder changes each file in it" {
  var tree = open()
  io.rename("src/lib", "moved")
  expect tree.changes() == ["moved/b.c", "src/lib/b.c"]
}

test "when events are lost, the changes are found by looking" {
  var tree = open()
  io.save("src/a.c", "x")
  io.save("src/new.c", "x")
  io.remove("src/lib/b.c")
  expect tree.take_in(unix.Change { id: -1, kind: :events_lost })
    == ["src/a.c", "src/new.c", "src/lib/b.c"]
}

test "lost events hide no change of mode, and no write that keeps the size and time" {
  check_changes([
    (:write(:source), :ends_burst),
    (each(Edit.change_mode(:source), :copy_over(:source)), :loses_events),
  ])
}

test "a file is unchanged if it's as the last burst left it, however it got there" {
  check_changes([
    (:write(:inner), :ends_burst),
    each(
      (Edit.resave(:inner), Reaction.reads_events),
      (:change_mode(:inner), :falls_behind),
      (:move(:folder, :other), :reads_events),
    ),
    (each(Edit.copy_over(:inner), :change_mode(:inner), :move(:other, :folder)), :ends_burst),
    (:resave(:inner), each(Reaction.all)),
  ])
}

test "running out of watches is explained" {
  Watch.add.answer_next(:failed(:too_many))
  expect open() fails WatchError.too_many_folders
}

// Any of these may come to be a file, a folder or a link.
table Place | path: Str {
  source    | "src/a.c"
  folder    | "src/lib"
  inner     | "src/lib/b.c"
  similar   | "src/library.c"
  top       | "src"
  other     | "lib"
  moved     | "lib/b.c"
  ignored   | "src/vendor"
  skipped   | "src/lib/skip.c"
  no_rule   | "notes"
}

type Edit =
  | write(Place)
  | move(Place, Place)
  | remove(Place)
  | save(Place)    // through a temporary file
  | resave(Place)  // the same way, with the bytes that it has
  | swap(Place, Place)
  | change_mode(Place)
  | copy_over(Place)  // as `cp -p` does, with the same size and time
  | link(Place)
  | open_only(Place)

// What the runner does after an edit.
type Reaction = falls_behind | reads_events | ends_burst | loses_events

fn is_covered(path: Str) -> Bool {
  names = path.split('/').list()
  names.any(name => name.ends_with(".c"))
    and not names.has("skip.c")
    and not names[..names.size - 1].has("vendor")
}

// The contents and mode of each file that has a rule. A link has no contents.
fn snapshot(top: io.Folder) -> Map<Text, (Text?, Int)> {
  var files = Map<Text, (Text?, Int)>()
  for entry in top.walk(enter: _ => true) {
    if entry.stat.kind is :folder or not is_covered(entry.name) { continue }
    contents: Text? = if entry.stat.kind is :file { top.read_text(entry.name) } else { none }
    files[entry.name] = (contents, file_details.metadata_in(top, entry.name)?.mode else 0)
  }

  files
}

fn make_parent(top: io.Folder, place: Place) {
  if place.path.cut_last('/') is (parent, some(_)) { top.make_folders(parent) }
}

// Returns the places at and below which it has changed every file. It fails if it can't be made.
fn Edit.make(self, top: io.Folder, contents: Str) -> List<Place> {
  match self {
    :write(place) | :save(place) | :link(place) | :move(_, place) => make_parent(top, place)
    else => {}
  }

  match self {
    :write(place) => top.open_to_write(place.path).write_at(0, contents)
    :save(place) => top.save(place.path, contents)
    :resave(place) => top.save(place.path, top.read(place.path))
    :remove(place) => top.remove_tree(place.path)
    :link(place) => file_details.make_symlink_below(top, place.path, "lib")
    :change_mode(place) => {
      stat = top.stat(place.path) else return []
      if stat.kind is :link { return [] }
      mode = file_details.metadata_in(top, place.path)?.mode else 0
      file_details.set_metadata(top, place.path, mode: (mode ^ 1) & 0o777)
      if stat.kind is :folder { return [] }
    }
    :copy_over(place) => {
      stat = top.stat(place.path) else return []
      top.open_to_write(place.path).write_at(0, contents)
      file_details.set_metadata(top, place.path, modified: stat.modified)
    }
    :move(from, to) => if from != to { top.rename(from.path, to.path) }
    :swap(first, second) => if first != second and not top.swap(first.path, second.path) {
      return []
    }
    :open_only(place) => _ = top.open_to_write(place.path, create: false)
  }

  match self {
    :open_only(_) => []
    :move(from, to) | :swap(from, to) => if from == to { [] } else { [from, to] }
    :write(place) | :save(place) | :remove(place) | :link(place) => [place]
    :change_mode(place) | :copy_over(place) | :resave(place) => [place]
  }
}

fn Place.has(self, path: Str) -> Bool { path == @path or path.starts_with("{@path}/") }

// Makes the edits, and checks the changes of each burst against snapshots of the disk.
fn check_changes(edits: [(Edit, Reaction)]) {
  top = io.Folder.open_to_edit(".")
  var tree = open(), before = snapshot(top), are_events_lost = false
  var edited = Set<Text>(), touched = Set<Text>()
  for index, (change, reaction) in edits {
    _ = tasks.sleep(10ms)  // a tick of the disk's clock
    had = snapshot(top)
    places = change.make(top, index.zero_pad(4)) catch _ { [] }
    after = snapshot(top)
    edited.extend((had.keys() + after.keys()).filter(path => places.any(place => place.has(path))))
    if reaction is :reads_events { touched.add_all(tree.read_events()) }
    if reaction is :loses_events {
      _ = tree.read_events()
      touched.extend(tree.take_in(unix.Change { id: -1, kind: :events_lost }))
      are_events_lost = true
    }

    if reaction is not :ends_burst and index < edits.size - 1 { continue }

    // Only a file that was there neither before nor after may stop counting toward a storm.
    for path in edited {
      expect tree.has_come_and_gone(:file(path)) == not (before.has(path) or after.has(path))
    }

    // A file that came and went is no change. If events were lost, one that's as it was needn't be.
    found = tree.outcomes(touched)
    expect found.keys() == edited.keys().sorted().filter(path => {
      is_hidden = are_events_lost and before.get(path) == after.get(path) and not found.has(path)
      (before.has(path) or after.has(path)) and not is_hidden
    })

    for path, outcome in found {
      has_bytes = after.get(path) is some((some(contents), _)) and contents != ""
      expect (outcome is :unchanged) == (has_bytes and before.get(path) == after.get(path))
    }

    expect tree.file_count() == after.size

    before = after
    are_events_lost = false
    edited.clear()
    touched.clear()
  }
}

test "however files and folders come, go and move, a burst has just the files that were edited" (
  edits: [(Edit, Reaction); 10],
) {
  check_changes(edits)
}
