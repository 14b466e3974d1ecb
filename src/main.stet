// partsreview FILE
//
// Reads a parts file, resumes its review, and saves each step that the clerk takes on the screen.
import cli
import file_trees
import io
import screen_io { ScreenIo }
import system
import terminal
import extra/term_ui as ui
import ./app { App }
import ./catalog { Catalog, Naming }
import ./clean_copy { CleanCopy, File }
import ./desk { Desk }
import ./likeness
import ./look
import ./review { Review }
import ./view
import ./workspace { Workspace }

// The review is the only file that's ever replaced, and it isn't saved unless it could be loaded
// first. A catalog that lies in its place can't be.
claim never uses files except [
  io.read,
  io.list_names,
  io.make_folders,
  io.lock,
  io.save_new,
  file_trees.save_tree_with,
  file_trees.TreeWriter.add_file,
  Workspace.save_review,
]

claim before file_trees.save_tree_with(_, options, _) { not options.replace_target }
claim before Workspace.save_review(_, _, _) { Workspace.load_review returned _ }

// Reviews likely duplicates in FILE, a parts catalog in CSV. FILE is never changed. A review
// remembers the columns that you name.
data Options {
  file: cli.File?,
  sample: Bool,  // practice on a made-up catalog
  folder: cli.File?,  // keep the review and its clean copies here, and not in reviews/NAME
  number: Text?,  // the column that has the part numbers
  descriptions: List<Text> = [],  // a column that describes the parts
  others: List<Text> = [],  // a column to treat as if its heading weren't recognized
  min_score: likeness.Score = 50,  // queue the pairs that score at least this, out of 100
} where sample == (file is none), "give either a FILE or --sample"

Options is cli.Cli {
  file as "FILE",
  folder as "--folder DIR",
  number as "--number COLUMN",
  descriptions as "--description COLUMN",
  others as "--other COLUMN"
}

// How long the program has to finish after a signal such as SIGTERM.
const time_to_stop = 5s

const retry_interval = 2s

// From about this size, the wait before the first screen is long enough to notice.
const slow_record_count = 20_000

type Failure { message: Text }

// Keeps the review on the disk in step with the one on the screen. `saved_revision` is none while
// there's something to save besides steps, such as newly named columns.
type Saver {
  space: Workspace,
  naming: Naming,
  saved_revision: Int?,
  unsaved_files: List<File> = [],
}

// The review comes last, so that it's never there without the files that go with it.
fn Saver.write_files(edit self, decisions: Review) {
  for file in @unsaved_files { @space.save_once(file) }
  @unsaved_files = []
  @space.save_review(decisions, @naming)
}

fn Saver.save_review(edit self, edit state: App) {
  if state.desk.revision == @saved_revision { return }
  @write_files(state.desk.decisions) catch e {
    state.save_failure = "{e.unquoted()}"
    return
  }

  @saved_revision = state.desk.revision
  state.save_failure = none
}

// Returns what to tell the clerk.
fn Saver.save_clean_copy(self, work: Desk) -> Text {
  clean = CleanCopy(work.parts, work.decisions)
  place = @space.save_clean_copy(clean.files) catch e { return "Couldn't save a clean copy: {e}" }
  var notice = "Saved {clean.row_count.with_noun("part", "parts")} in {place}."
  undecided = work.progress.open + work.progress.postponed
  if undecided > 0 {
    notice.add(" Not yet decided: {undecided.with_noun("pair", "pairs")}.")
  }

  if clean.repeated_numbers > 0 {
    notice.add(
      " On more than one row: {clean.repeated_numbers.with_noun("part number", "part numbers")}."
    )
  }

  notice
}

// Runs after each pass of the view, so a step is saved before the next key is read. If that fails,
// the clerk is told and can carry on, and it's tried again.
fn Saver.catch_up(edit self, edit state: App) {
  if state.save_failure is none or ui.every("retry", retry_interval) { @save_review(edit state) }
  if replace(edit state.wants_clean_copy, false) {
    state.desk.notice = @save_clean_copy(state.desk)
  }
}

fn run_on_screen(edit state: App, edit saver: Saver) -> ui.Ending {
  (ending, received) = terminal.full_screen(time_to_stop, screen => with ScreenIo = screen.io() {
    // With the mouse off, a part number can be selected and copied as usual.
    options = ui.Options { theme: look.theme, uses_mouse: false, uses_alt: false }
    ui.run_without_undo(options, (edit provider) => with ui.View = edit provider {
      view.show(edit state, Clock.now())
      saver.catch_up(edit state)
    })
  }) catch e {
    fail Failure { message: "can't use the terminal: {e}" }
  }

  // If a signal stopped the program, it exits by that signal once main has returned.
  if received is some(signal) { Signals.exit_with_signal(signal) }
  ending
}

fn review_catalog(options: Options, title: Str, contents: [u8], folder: Path) -> ui.Ending {
  headings = catalog.Headings {
    part_number: options.number,
    descriptions: options.descriptions,
    others: options.others,
  }

  sheet = catalog.read_sheet(contents)

  // A new review's columns are tried first, so that a command that's refused leaves no folder.
  if not workspace.has_review(folder) { _ = sheet.name_columns(headings) }
  space = workspace.open(folder, contents)
  (decisions, remembered) = space.load_review(sheet)
  naming = sheet.name_columns(headings, remembered)
  parts = Catalog(sheet, naming)
  if options.sample { space.save_sample() }
  var saver = Saver { space, naming, saved_revision: if naming == remembered { 0 } else { none } }
  if saver.space.missing_snapshot(contents.utf8() else panic("it was read as text"))
      is some(snapshot) {
    saver.unsaved_files.push(snapshot)
    if workspace.has_review(folder) { saver.saved_revision = none }
  }

  if parts.records.size >= slow_record_count {
    io.print_error("Ranking {parts.records.size.with_commas()} records...")
  }

  var state = App { desk: Desk(parts, decisions, options.min_score), title }
  state.desk.notice = if state.desk.decisions.steps.is_empty() {
    "Each answer is saved as you give it, in {folder.display()}."
  } else {
    "Resumed after {state.desk.decisions.steps.size.with_noun("step", "steps")}."
  }

  if options.number is none and naming.part_number != remembered.part_number {
    heading = state.desk.parts.columns[state.desk.parts.number_column].name
    state.desk.notice.add(" The part numbers are now those under {heading}.")
  }

  ending = run_on_screen(edit state, edit saver)
  as_cleanup(() => saver.save_review(edit state))
  if state.save_failure is some(reason) {
    fail Failure { message: "your latest answers couldn't be saved: {reason}" }
  }

  ending
}

fn file_name(path: Str) -> Str { path.cut_last('/').1 else path }

fn without_extension(name: Str) -> Str {
  stem = name.cut_last('.').0
  if stem is "" | "." | ".." { name } else { stem }
}

fn main() -> u8 {
  options = cli.read<Options>("partsreview") catch e { return cli.report(e) }
  title = if options.file is some(file) { file_name(file.text()) } else { "made-up-sample" }
  folder: Path = if options.folder is some(named) {
    named.path()
  } else {
    "reviews/{without_extension(title)}"
  }

  ending = {
    contents = if options.file is some(file) {
      io.read(file.path())
    } else {
      workspace.sample_for(folder)
    }

    review_catalog(options, title, contents, folder)
  } catch e {
    message: Text = match e {
      Failure(failure) => failure.message
      catalog.Problem(problem) => "can't read {title}: {problem.message()}"
      io.Error(error) => "{error.unquoted()}"
      workspace.Refusal(refusal) =>
        "can't use {folder.display()}: {refusal.message()}. For a new review, name another --folder"
    }

    return io.report(1, "partsreview: {system.unquoted_line(message)}")
  }

  match ending {
    :quit => 0
    :interrupted => 130  // as a shell reports Ctrl-C
  }
}
