// Opens a catalog's review: a new one, the one that was left, or one that's carried over.
import ./carry_over
import ./carry_report
import ./catalog { Catalog, Headings, Naming }
import ./matching { Matching }
import ./review { Review }
import ./saver { Unsaved }
import ./workspace { Workspace }

pub data CarryFailure { message: Text }

// What a sitting starts with. `notice` is for its first screen.
pub data Opening {
  parts: Catalog,
  decisions: Review,
  naming: Naming,
  space: Workspace,
  unsaved: Unsaved,
  notice: Text,
}

fn moved_numbers_notice(parts: Catalog) -> Text {
  " The part numbers are now those under {parts.columns[parts.number_column].name}."
}

// Opens the folder's review, or a new one if it has none.
pub fn open_review(headings: Headings, contents: [u8], folder: Path) -> Opening {
  sheet = catalog.read_sheet(contents)

  // A new review's columns are tried first, so that a command that's refused leaves no folder.
  if not workspace.has_review(folder) { _ = sheet.name_columns(headings) }
  space = workspace.open(folder, contents)
  (decisions, remembered) = space.resume_or_begin(sheet)
  naming = sheet.name_columns(headings, remembered)
  parts = Catalog(sheet, naming)
  var notice = if decisions.steps.is_empty() {
    "Each answer is saved as you give it, in {folder.display()}."
  } else {
    step_count = decisions.steps.count(step => not step.is_follow_up())
    "Resumed after {step_count.with_noun("step", "steps")}."
  }

  if headings.part_number is none and naming.part_number != remembered.part_number {
    notice.add(moved_numbers_notice(parts))
  }

  unsaved: Unsaved = if naming == remembered { :nothing } else { :new_naming }
  Opening { parts, decisions, naming, space, unsaved, notice }
}

fn why_unusable(reason: workspace.Unusable) -> Text {
  match reason {
    :missing => "it has no review. Give --from the folder that has the earlier review.json"
    :needs_resuming =>
      "it has no sound snapshot of its catalog. Resume it once with its own file, and try again"
    :refused(refusal) =>
      "{refusal.message()}. Restore it from a backup, or start afresh without --from"
  }
}

// Starts a new review from the one in `from`. No folder is made until the answers are carried.
pub fn carry_review(headings: Headings, contents: [u8], folder: Path, from: Path) -> Opening {
  sheet = catalog.read_sheet(contents)
  if workspace.has_review(folder) { fail workspace.Refusal.not_new }
  (earlier_parts, earlier, remembered) = workspace.load_earlier(
    from
  ) catch workspace.Unusable(reason) {
    fail CarryFailure { message: "can't carry over from {from.display()}: {why_unusable(reason)}" }
  }

  naming = sheet.name_columns(headings, matching.carry_naming(remembered, earlier_parts, sheet))
  parts = Catalog(sheet, naming)
  found = Matching(earlier_parts, parts)
  outcome = carry_over.carry(earlier_parts, earlier, found, parts)
  report = carry_report.file(earlier_parts, found, parts, outcome)
  report_path: Path = "{folder}/{report.name}"
  space = workspace.open_new(folder, contents)
  if space.is_taken(report) {
    fail CarryFailure {
      message: "{report_path.display()} is in the way. Move it, or name another --folder",
    }
  }

  var notice = carry_report.summary(outcome)
  if not outcome.uncarried.is_empty() { notice.add(" See {report_path.display()}.") }
  if headings.part_number is none
      and found.columns[earlier_parts.number_column] != parts.number_column {
    notice.add(moved_numbers_notice(parts))
  }

  Opening {
    parts,
    decisions: outcome.decisions,
    naming,
    space,
    unsaved: :carried_answers(report),
    notice,
  }
}
