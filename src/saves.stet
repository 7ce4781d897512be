// Says which saves count as changes.
import ./plan { Action }

// How a file that a burst has touched compares with how it was before that burst.
pub type Outcome =
  | changed
  | unchanged  // It has the same bytes and permissions.
  | restored   // It has too, but may have held something else in between.

pub data Save { path: Text, outcome: Outcome }

// Which saves of its files a program has a use for, besides those that change them.
pub type Interest =
  | only_changes
  | restored_sources  // Its build may have read them in between.
  | restored_files  // It may have done so itself, as it was getting ready.
  | any_save  // It has ended by itself or its build has failed, and a save is how to try again.

pub table counts(interest: Interest, outcome: Outcome, action: Action) -> Bool {
  _                 | :changed  | _        => true
  :restored_sources | :restored | :rebuild => true
  :restored_files   | :restored | _        => true
  :any_save         | _         | _        => true
  _                 | _         | _        => false
}
