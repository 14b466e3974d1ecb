// The desk, and where the clerk is on the screen.
import ./desk { Desk }
import ./ranking { Candidate }

pub type Screen = pair | queue

pub data App {
  desk: Desk,
  // The catalog's file name.
  title: Text,
  screen: Screen = :pair,
  // The pairs on the queue screen, and the selected one.
  listed: List<Candidate> = [],
  row: Size = 0,
  // The selected field of the pair in hand.
  field: Size = 0,
  // The selected verdict of a conflict, once the clerk has moved to one.
  choice: Size? = none,
  // The view leaves the disk to main, which acts on the first of these and reports in the second.
  wants_clean_copy: Bool = false,
  save_failure: Text? = none,
}

pub fn App.go_to_pair(edit self) { @screen = :pair }

pub fn App.go_to_queue(edit self) {
  @listed = @desk.queue
  @row = @listed.find_where(candidate => candidate.pair == @desk.focus?.pair) else 0
  @screen = :queue
}
