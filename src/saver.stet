// Keeps the review on the disk in step with the one on the screen.
import io
import extra/term_ui as ui
import ./app { App }
import ./catalog { Naming }
import ./clean_copy { CleanCopy, File }
import ./desk { Desk }
import ./review { Review }
import ./workspace { Workspace }

pub const retry_interval = 2s

// What a review has when it opens that its folder doesn't.
pub type Unsaved = nothing | new_naming | carried_answers(report: File)

pub type Saver {
  space: Workspace,
  naming: Naming,
  // The desk's revision when the review was last saved or opened.
  saved_revision: Int = 0,
  // Whether the review has to be saved even if the clerk takes no step.
  is_opening_unsaved: Bool,
  // These are written with the next save.
  unsaved_files: List<File>,
}

// A missing snapshot is saved at once beside a review that's already there. For a new one it waits
// for the first step, so that only looking at a catalog saves nothing.
pub fn Saver.new(
  take space: Workspace,
  take naming: Naming,
  unsaved: Unsaved,
  catalog_text: Str,
) -> Saver {
  var unsaved_files = List<File>(), is_opening_unsaved = unsaved is not :nothing
  if unsaved is :carried_answers(report) { unsaved_files.push(report) }
  if space.missing_snapshot(catalog_text) is some(snapshot) {
    unsaved_files.push(snapshot)
    if workspace.has_review(space.folder) { is_opening_unsaved = true }
  }

  Saver { space, naming, is_opening_unsaved, unsaved_files }
}

// The review comes last, so that it's never there without the files that go with it.
fn Saver.write_files(edit self, decisions: Review) {
  for file in @unsaved_files { @space.save_once(file) }
  @unsaved_files = []
  @space.save_review(decisions, @naming)
}

pub fn Saver.save_review(edit self, edit state: App) {
  if state.desk.revision == @saved_revision and not @is_opening_unsaved { return }
  @write_files(state.desk.decisions) catch e {
    state.save_failure = match e {
      io.Error(error) => "{error.unquoted()}"
      workspace.Displaced(displaced) => "{displaced}"
    }

    return
  }

  @saved_revision = state.desk.revision
  @is_opening_unsaved = false
  state.save_failure = none
}

// Returns what to tell the clerk.
fn Saver.save_clean_copy(self, work: Desk) -> Text {
  clean = CleanCopy(work.parts, work.decisions)
  place = @space.save_clean_copy(clean.files) catch e { return "Couldn't save a clean copy: {e}" }
  var notice = "Saved {clean.row_count.with_noun("part", "parts")} in {place}."
  undecided = work.progress.open + work.progress.postponed
  if undecided > 0 {
    notice.add(" Not yet decided: {undecided.with_noun("pair", "pairs")}.")
  }

  if clean.repeated_numbers > 0 {
    notice.add(
      " On more than one row: {clean.repeated_numbers.with_noun("part number", "part numbers")}."
    )
  }

  notice
}

// Runs after each pass of the view, so a step is saved before the next key is read. If that fails,
// the clerk is told and can carry on, and it's tried again.
pub fn Saver.catch_up(edit self, edit state: App) {
  if state.save_failure is none or ui.every("retry", retry_interval) { @save_review(edit state) }
  if replace(edit state.wants_clean_copy, false) {
    state.desk.notice = @save_clean_copy(state.desk)
  }
}
