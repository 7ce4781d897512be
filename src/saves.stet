// Says which saves count as changes.

// How a file that a burst has touched compares with how it was before that burst.
pub type Outcome =
  | changed
  | unchanged  // It has the same bytes and permissions.

pub data Save { path: Text, outcome: Outcome }

// Which saves of its files a program has a use for.
pub type Interest =
  | changes
  | any_save  // It has ended by itself or its build has failed, and a save is how to try again.

pub table counts(interest: Interest, outcome: Outcome) -> Bool {
  _         | :changed => true
  :any_save | _        => true
  _         | _        => false
}
