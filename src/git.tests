import system { Disks, FakeDisk }
import tasks
import unix { FakeProcess }

with Fs, Disk, Disks, FileInfo, FileControl = FakeDisk.new(), Process = FakeProcess.new()

test "git is busy while its lock is fresh" {
  expect not is_busy()
  io.make_folders(".git")
  expect not is_busy()
  io.save(".git/index.lock", "")
  expect is_busy()
  _ = tasks.sleep(31s)
  expect not is_busy()
}

test "a linked work tree has its lock elsewhere" {
  io.make_folders("main/worktrees/a")
  io.save(".git", "gitdir: main/worktrees/a\n")
  expect not is_busy()
  io.save("main/worktrees/a/index.lock", "")
  expect is_busy()
}
