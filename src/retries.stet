// Cuts chains of retries. Failed builds that write each other's files would otherwise set each
// other off without end.

// What the builds that are under way mean for a burst, since any of them may have made its changes.
pub data Builds {
  is_any_under_way: Bool,
  chained_retries: Size,  // how long the chain would be, if the burst had a failed build retried
  may_retry: Bool,
}

// `chains` has the number of retries that led to each build that's under way.
pub fn Builds.new(chains: [Size], program_count: Size) -> Builds {
  // The one with the fewest is taken to be the writer, so that a long build's output counts however
  // many retries it has set off.
  shortest = chains.min()
  chained_retries = if shortest is some(retries) { retries + 1 } else { 0 }
  Builds {
    is_any_under_way: shortest is not none,
    chained_retries,
    // A chain with more retries than there are programs has come round in a circle.
    may_retry: chained_retries <= program_count,
  }
}
