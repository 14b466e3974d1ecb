// partsreview FILE
//
// Reads the command, opens its review, runs that on the screen, and reports what went wrong.
import cli
import file_trees
import io
import screen_io { ScreenIo }
import system
import terminal
import extra/term_ui as ui
import ./app { App }
import ./catalog
import ./desk { Desk }
import ./likeness
import ./look
import ./opening { Opening }
import ./saver { Saver }
import ./view
import ./workspace { Workspace }

// The review is the only file that's ever replaced, and it isn't saved unless it could be loaded
// first, or was found to be missing. A catalog that lies in its place is neither.
claim never uses files except [
  files.read,
  io.Folder.open_or_create,
  io.Folder.lock,
  io.Folder.save_new,
  file_trees.save_tree_in_with,
  file_trees.TreeWriter.add_file,
  Workspace.save_review,
]

claim before file_trees.save_tree_in_with(_, _, options, _) { not options.replace_target }

// Apart from the sample, nothing is saved except by the calls that first check the folder.
claim never uses io.Folder.save_new except [Workspace.save_once, Workspace.save_sample]
claim never uses file_trees.save_tree_in_with except [Workspace.save_clean_copy]

claim before Workspace.save_review(_, _, _) {
  Workspace.resume_or_begin returned _ or workspace.open_new returned _
}

// Reviews likely duplicates in FILE, a parts catalog in CSV. FILE is never changed. A review
// remembers the columns that you name.
data Options {
  file: cli.File?,
  sample: Bool,  // practice on a made-up catalog
  folder: cli.File?,  // keep the review and its clean copies here, and not in reviews/NAME
  from: cli.File?,  // start a new review with the answers of the earlier one in this folder
  number: Text?,  // the column that has the part numbers
  descriptions: List<Text> = [],  // a column that describes the parts
  others: List<Text> = [],  // a column to treat as if its heading weren't recognized
  min_score: likeness.Score = 50,  // queue the pairs that score at least this, out of 100
} where sample == (file is none), "give either a FILE or --sample"

Options is cli.Cli {
  file as "FILE",
  folder as "--folder DIR",
  from as "--from DIR",
  number as "--number COLUMN",
  descriptions as "--description COLUMN",
  others as "--other COLUMN"
}

// How long the program has to finish after a signal such as SIGTERM.
const time_to_stop = 5s

// From about this size, the wait before the first screen is long enough to notice.
const slow_record_count = 20_000

type Failure { message: Text }

fn run_on_screen(edit state: App, edit saver: Saver) -> ui.Ending {
  (ending, received) = terminal.full_screen(time_to_stop, screen => with ScreenIo = screen.io() {
    // With the mouse off, a part number can be selected and copied as usual.
    options = ui.Options { theme: look.theme, uses_mouse: false, uses_alt: false }
    ui.run_without_undo(options, (edit provider) => with ui.View = edit provider {
      view.show(edit state, Clock.now())
      saver.catch_up(edit state)
    })
  }) catch e {
    fail Failure { message: "can't use the terminal: {e}" }
  }

  // If a signal stopped the program, it exits by that signal once main has returned.
  if received is some(signal) { Signals.exit_with_signal(signal) }
  ending
}

fn Options.headings(self) -> catalog.Headings {
  catalog.Headings { part_number: @number, descriptions: @descriptions, others: @others }
}

fn review_catalog(options: Options, title: Str, contents: [u8], folder: Path) -> ui.Ending {
  Opening { parts, decisions, naming, space, unsaved, notice } = match options.from {
    some(from) => opening.carry_review(options.headings(), contents, folder, from.path())
    none => opening.open_review(options.headings(), contents, folder)
  }

  if options.sample { space.save_sample() }
  text = contents.utf8() else panic("the catalog was read as text")
  var saver = Saver(space, naming, unsaved, text)
  if parts.records.size >= slow_record_count {
    io.print_error("Ranking {parts.records.size.with_commas()} records...")
  }

  var state = App { desk: Desk(parts, decisions, options.min_score), title }
  state.desk.notice = notice
  ending = run_on_screen(edit state, edit saver)
  as_cleanup(() => saver.save_review(edit state))
  if state.save_failure is some(reason) {
    fail Failure { message: "your latest answers couldn't be saved: {reason}" }
  }

  ending
}

fn file_name(path: Str) -> Str { path.cut_last('/').1 else path }

fn without_extension(name: Str) -> Str {
  stem = name.cut_last('.').0
  if stem is "" | "." | ".." { name } else { stem }
}

fn remedy(refusal: workspace.Refusal, folder: Path) -> Text {
  match refusal {
    :other_catalog => "To carry its answers over, add --from {folder.display()} and name a new --folder. To start afresh, just name the --folder"
    :not_new => "To resume that, leave out --from. To carry over, name a new --folder"
    :in_use | :damaged(_) => "For a new review, name another --folder"
  }
}

fn main() -> u8 {
  options = cli.read<Options>("partsreview") catch e { return cli.report(e) }
  title = if options.file is some(file) { file_name(file.text()) } else { "made-up-sample" }
  folder: Path = if options.folder is some(named) {
    named.path()
  } else {
    "reviews/{without_extension(title)}"
  }

  ending = {
    contents = if options.file is some(file) {
      io.read(file.path())
    } else {
      workspace.sample_for(folder)
    }

    review_catalog(options, title, contents, folder)
  } catch e {
    message: Text = match e {
      Failure(failure) => failure.message
      opening.CarryFailure(failure) => failure.message
      catalog.Problem(problem) => "can't read {title}: {problem.message()}"
      io.Error(error) => "{error.unquoted()}"
      workspace.Refusal(refusal) =>
        "can't use {folder.display()}: {refusal.message()}. {remedy(refusal, folder)}"
    }

    return io.report(1, "partsreview: {system.unquoted_line(message)}")
  }

  match ending {
    :quit => 0
    :interrupted => 130  // as a shell reports Ctrl-C
  }
}
