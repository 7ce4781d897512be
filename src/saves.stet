// Says which saves count as changes.
import ./plan { Action }

// How a file that a burst has touched compares with how it was before that burst.
pub type Outcome =
  | changed
  | unchanged           // It has the same bytes and permissions.
  | put_back(Presence)  // It ends as it was too, but may have been otherwise in between.

// How a file was both before a burst and after it. One that's missing has come and gone.
pub type Presence = there | missing

pub data Save { path: Text, outcome: Outcome }

// Which saves of its files a program has a use for, besides those that change them.
pub data Interest {
  is_building: Bool,  // Its build may have read its sources in between.
  is_loading: Bool,   // It may have read any of its files itself, as it was getting ready.
  needs_retry: Bool,  // It has ended by itself or its build has failed, and a save tries again.
}

pub fn Interest.counts(self, outcome: Outcome, action: Action) -> Bool {
  may_have_read = @is_loading or (@is_building and action is :rebuild)
  match outcome {
    :changed => true
    :unchanged => @needs_retry
    :put_back(:there) => @needs_retry or may_have_read
    :put_back(:missing) => may_have_read
  }
}
