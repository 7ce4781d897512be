import system { FakeDisk }

with Fs, Disk, FileInfo, FileControl = FakeDisk.new()

fn fingerprint_of(path: Str) -> Fingerprint? {
  top = io.Folder.open_to_read(".")
  of(top, path, top.stat(path) else panic("the test has made {path}"))
}

test "a fingerprint differs for a byte at either end, and for each bit of the mode" {
  Fs.files["a"] = List.filled(200_000, u8(0))
  before = fingerprint_of("a")
  expect before is not none and fingerprint_of("a") == before
  if each(true, false) {
    io.open_to_write("a").write_at(each(0, 199_999), "x")
  } else {
    mode = before?.mode else 0
    file_details.chmod("a", mode ^ (1 << each(0..12)))
  }

  expect fingerprint_of("a") != before
}

test "only a file of 1 to 16,777,216 bytes has one, even if its size has just changed" {
  (size, has_one) = each((0, false), (1, true), (16_777_216, true), (16_777_217, false))
  top = io.Folder.open_to_read(".")
  Fs.files["a"] = [1]
  earlier = top.stat("a") else panic("it has just been made")
  Fs.files["a"] = List.filled(size, u8(1))
  expect (fingerprint_of("a") is not none) == has_one
  expect of(top, "a", earlier) == fingerprint_of("a")
}

test "a link, a pipe and a file that can't be read have none" {
  io.save("a", "text")
  file_details.make_symlink("a", "link")
  file_details.make_pipe("pipe", 0o644)
  expect fingerprint_of("link") is none and fingerprint_of("pipe") is none
  file_details.chmod("a", 0o200)
  expect fingerprint_of("a") is none
}
