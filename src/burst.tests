fn Burst.save(edit self, path: Str, at: MonotonicTime) {
  @add(:file(path), Span { earliest: at, latest: at })
}

// Changes the files in turn, 100 ms apart, and returns how long the burst lasts.
fn length(paths: [Text]) -> Duration {
  start = Clock.monotonic()
  var burst = Burst(Timing {}, start)
  for index, path in paths { burst.save(path, start + 100ms * index) }
  burst.ends_at() - start
}

fn different(count: Size) -> List<Text> { List.filled_by(count, index => "file{index}") }

fn same(count: Size) -> List<Text> { List.filled_by(count, _ => "log") }

test "each change extends a burst" {
  expect length(["a"]) == 200ms
  expect length(["a", "b", "a"]) == 400ms
}

test "twenty files are a storm, which has to be quiet for longer" {
  expect length(different(19)) == 1800ms + 200ms
  expect length(different(20)) == 1900ms + 2s
  expect length(different(5000)) == 499_900ms + 2s
}

test "a file that's discounted makes no storm, and isn't new when it comes back" {
  start = Clock.monotonic()
  var burst = Burst(Timing {}, start)
  burst.save("status", start + 100ms)
  for index, path in different(100) + different(100) {
    burst.save(path, start + 100ms * (index + 2))
    if burst.newest() == :file(path) { burst.discount_newest() }
  }

  expect burst.ends_at() - start == 100ms + 5s + 200ms and burst.files.size == 101
}

test "a file that never rests holds things up for a limited time" {
  expect length(same(1000)) == 5s + 200ms
  expect length(different(20) + same(1000)) == 2s + 1m + 2s
}

test "a burst's reminders name its last file, and those that were missed come to one" {
  start = Clock.monotonic()
  var burst = Burst(Timing {}, start)
  burst.save("a", start)
  expect burst.take_reminder(start + 35s) == :file("a")
  expect burst.take_reminder(start + 39s) is none
  expect burst.take_reminder(start + 40s) == :file("a")
}
