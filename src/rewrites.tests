import unix { ChangeKind }

// Whether a file was put back after these events, which come this far apart.
fn was_put_back(kinds: [ChangeKind], gap: Duration) -> Bool {
  start = Clock.monotonic()
  var rewrites = Rewrites()
  for index, kind in kinds {
    time = Span { earliest: start + gap * index, latest: start + gap * index }
    rewrites.follow(unix.Change { id: 1, kind, name: copy "a".bytes }, ["a"], time, _ => none)
  }

  rewrites.was_put_back("a", none)
}

// What the kernel reports of one save.
fn events_of_save(way: Int) -> List<ChangeKind> {
  match way {
    0 => [:written, :written, :closed_after_write]
    1 => [:moved_here]
    2 => [:removed, :created, :written, :metadata_changed, :closed_after_write]
    else => [:moved_away, :moved_here]
  }
}

test "one quick save doesn't put a file back, but two do, however quick they are" {
  first = events_of_save(each(0..4))
  expect not was_put_back(first, 1ms)
  expect was_put_back(first + events_of_save(each(0..4)), 0s)
}

test was_put_back {
  [:written, :written], 50ms                                => false
  [:written, :written], 51ms                                => true
  [:removed, :created], 51ms                                => true
  [:moved_away, :moved_here], 51ms                          => true
  [:written, :closed_after_write], 50ms                     => false
  [:written, :closed_after_write], 51ms                     => true
  [:moved_here, :metadata_changed, :closed_after_write], 1s => false
  [:metadata_changed, :closed_after_write, :metadata_changed], 1s => false
  [:metadata_changed, :closed_after_write, :written], 1s    => false
  [:events_lost], 0s                                        => true
}
