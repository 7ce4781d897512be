import system { Disks, FakeDisk }
import tasks
import unix { FakeWatch }

fn project() -> FakeDisk {
  var disk = FakeDisk.new()
  for path in ["src/a.c", "src/lib/b.c", "src/library.c", "src/vendor/v.c", "notes"] {
    disk.files[path] = []
  }

  disk
}

with Fs, Disk, Disks, FileInfo, FileControl = project(), Watch = FakeWatch.new()

fn open() -> Tree {
  Tree.open(config.parse("ignore = vendor/\n[a]\nrun = a\nrestart = *.c"))
}

// Returns the files that have changed since the last call.
fn Tree.changes(edit self) -> List<Text> {
  var touched = Set<Text>()
  loop {
    events = tasks.limit_waits(1s, () => @wait())
    if events.is_empty() {
      return touched.keys().sorted().filter(path => @confirm(path))
    }

    for event in events { touched.extend(@touched_by(event)) }
  }
}

test "only files that have a rule and aren't ignored are changes" {
  var tree = open()
  expect tree.file_count() == 3
  top = io.Folder.open_to_edit(".")
  for path in ["src/a.c", "src/new.c", "src/vendor/v.c", "notes"] { top.save(path, "x") }
  io.remove("src/lib/b.c")
  expect tree.changes() == ["src/a.c", "src/lib/b.c", "src/new.c"]
}

test "a file that comes and goes is no change" {
  var tree = open()
  io.save("src/temporary.c", "x")
  io.rename("src/temporary.c", "src/a.c")
  expect tree.changes() == ["src/a.c"]
}

test "opening a file and writing nothing is no change" {
  var tree = open()
  _ = io.open_to_write("src/a.c")
  expect tree.changes() == []
}

test "moving a folder changes each file in it" {
  var tree = open()
  io.rename("src/lib", "moved")
  expect tree.changes() == ["moved/b.c", "src/lib/b.c"]
}

test "when events are lost, the changes are found by looking" {
  var tree = open()
  io.save("src/a.c", "x")
  io.save("src/new.c", "x")
  io.remove("src/lib/b.c")
  expect tree.touched_by(unix.Change { id: -1, kind: :events_lost })
    == ["src/a.c", "src/new.c", "src/lib/b.c"]
}

test "running out of watches is explained" {
  Watch.add.answer_next(:failed(:too_many))
  expect open() fails WatchError.too_many_folders
}
