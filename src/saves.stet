// What a burst has done to each file. Whether that counts for a program is up to its Intake.

// What a save is about. The last two are blind spots, in which files may have come and gone unseen.
pub type Subject =
  | file(Text)
  | folder(Text)  // It came and went before it could be watched.
  | lost_events   // The kernel's queue was full.

// How a file that a burst has touched compares with how it was before that burst.
pub type Outcome =
  | changed
  | unchanged           // It has the same bytes and permissions.
  | put_back(Presence)  // It ends as it was too, but may have been otherwise in between.

// How a file was both before a burst and after it. One that's missing has come and gone.
pub type Presence = there | missing

pub data Save { subject: Subject, outcome: Outcome }

pub fn Save.is_there_as_it_was(self) -> Bool { @outcome is :unchanged | :put_back(:there) }
