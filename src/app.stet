// The desk, and where the clerk is on the screen.
import ./desk { Desk }

pub data App {
  desk: Desk,
  // The catalog's file name.
  title: Text,
  // The selected field of the pair in hand.
  field: Size = 0,
  // The selected verdict of a conflict, once the clerk has moved to one.
  choice: Size? = none,
  // The view leaves the disk to main, which acts on the first of these and reports in the second.
  wants_clean_copy: Bool = false,
  save_failure: Text? = none,
}
