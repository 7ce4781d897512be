// Says which saves count as changes.

// How a file that a burst has touched compares with how it was before that burst.
pub type Outcome =
  | changed
  | unchanged  // It has the same bytes and permissions.
