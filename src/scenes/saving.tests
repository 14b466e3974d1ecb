// What's saved and when, and what's never overwritten.
import io
import server/scenarios { read_file, run_command, start_command, write_file }
import ../keyboard { escape }
import ../saver
import ./helpers {
  Presses, Stop, bolts, expect_shown, halt, play, press, quit, save_sitting, screen, start, text_of,
  two_pairs, type_slowly,
}

fn rename(from: Path, to: Path) {
  scenarios.main_host().run_function(() => io.rename(from, to))
}

// Every name below a folder, with what it holds if it's a file.
fn contents_of(folder: Path) -> List<(Text, Text?)> {
  entries = scenarios.main_host().run_function(() => io.walk(folder, _ => true))
  entries.map(entry => (entry.name, read_file("{folder.display()}/{entry.name}")))
}

// How reviews/parts may stop being the place of a review that's open.
type Upset = folder_renamed | parent_renamed | folder_removed | review_replaced
type Successor = nothing | empty_folder | open_review | closed_review

// Begins another review of the same file in reviews/parts, unless that's still locked.
fn displace(upset: Upset, successor: Successor) {
  host = scenarios.main_host()
  match upset {
    :folder_renamed => rename("reviews/parts", "reviews/jan")
    :parent_renamed => rename("reviews", "archive")
    :folder_removed => host.run_function(() => io.remove_tree("reviews/parts"))
    :review_replaced => {
      press(start("parts.csv --folder other", "2 to review"), "nn", "Rejected D and E")
      return write_file("reviews/parts/review.json", text_of("other/review.json"))
    }
  }

  if successor is :empty_folder { host.run_function(() => io.make_folders("reviews/parts")) }
  if successor is :open_review | :closed_review {
    other = start("parts.csv", "2 to review")
    press(other, "n", "Rejected A and B")
    if successor is :closed_review { expect quit(other) == 0 }
  }
}

test "saving says where the copy is, what's undecided and how many part numbers are repeated"
    with scenarios {
  play(() => {
    rows = two_pairs.replace("description", "name")
    write_file("exports/jan.v2.csv", "{rows}D,Gate valve brass\n")
    program = start("exports/jan.v2.csv", "3 to review")
    press(
      program,
      "ys",
      "Saved 4 parts in reviews/jan.v2/clean-1. Not yet decided: 2 pairs. On more than",
    )
    expect_shown(program, ["\none row: 1 part number."])
    press(program, "yn", "Every pair has been reviewed.")
    expect_shown(program, ["Press s to save a clean catalog of 3 parts."])
  })
}

test "the catalog is kept with the first answer, or as soon as an older review is resumed"
    with scenarios {
  play(() => {
    write_file("parts.csv", bolts)
    expect quit(start("parts.csv", "2 to review")) == 0
    expect read_file("reviews/parts/snapshot-1") is none
    _ = save_sitting("", "y", 1)
    expect read_file("reviews/parts/snapshot-1") == bolts

    scenarios.remove_file("reviews/parts/snapshot-1")
    halt(start("parts.csv", "Resumed after 1 step"), each(Stop.all))
    expect read_file("reviews/parts/snapshot-1") == bolts
  })
}

test "a full disk is reported, and the review is saved once there's room" with scenarios {
  play(() => {
    write_file("parts.csv", bolts)
    program = start("parts.csv", "2 to review")
    scenarios.set_disk_fault(:full)
    press(program, "y", "Your review isn't saved")
    scenarios.set_disk_fault(:ok)
    press(program, "", "Accepted A and B")
    scenarios.set_disk_fault(:full)
    press(program, "y", "Your review isn't saved")
    expect quit(program) == 1
    scenarios.set_disk_fault(:ok)
    expect quit(start("parts.csv", "Resumed after 1 step")) == 0
  })
}

test "a catalog that lies where the review would go isn't overwritten" with scenarios {
  play(() => {
    write_file("review.json", bolts)
    expect run_command("review.json --folder .", has_terminal: true).exit_code == 1
    expect read_file("review.json") == bolts
  })
}

test "a catalog inside the folder isn't touched, even under a name that the program uses"
    with scenarios {
  play(() => {
    path = each(
      "work/parts.csv",
      "work/sample.csv",
      "work/snapshot-1",
      "work/clean-1",
      "work/clean-1/catalog.csv",
    )
    write_file(path, bolts)
    program = start("{path} --folder work", "2 to review")
    press(program, "ys", "Saved 3 parts")
    press(program, "ys", "Saved 2 parts")
    expect quit(program) == 0
    expect read_file(path) == bolts
  })
}

test "two clerks can't overwrite each other's review" with scenarios {
  play(() => {
    write_file("parts.csv", bolts)
    first = start("parts.csv", "2 to review")
    second = start_command("parts.csv", has_terminal: true)
    press(first, "y", "1 to review")
    expect second.wait_for_exit(5s) == 1
    expect screen(second).contains("another copy of this program")
    expect quit(start("parts.csv --folder mine", "2 to review")) == 0
    expect quit(first) == 0
  })
}

test "a review that's left open doesn't overwrite a newer one under its folder's name"
    with scenarios {
  play(() => {
    write_file("parts.csv", two_pairs)
    first = start("parts.csv", "2 to review")
    press(first, "y", "Accepted A and B")
    rename("reviews/parts", "reviews/jan")
    write_file("parts.csv", "{two_pairs}F,Flat washer M8\n")
    second = start("parts.csv --from reviews/jan", "Carried 1")
    press(second, "n", "Rejected D and E")
    expect quit(second) == 0

    before = contents_of("reviews")
    press(first, "y", "Your review isn't saved")
    type_slowly(first, "s")
    expect quit(first) == 1 and contents_of("reviews") == before
    resumed = start("parts.csv", "5 records → 4 parts")
    press(resumed, "l", "rejected  D")
  })
}

test "a review that has lost its place writes nothing anywhere, whatever is pressed" (
  upset: Upset,
  successor: Successor,
  has_saved: Bool,
  presses: Presses,
) with scenarios {
  set_time_limit(120s)
  play(() => {
    write_file("parts.csv", two_pairs)
    program = start("parts.csv", "2 to review")
    if has_saved { press(program, "y", "Accepted A and B") }
    displace(upset, successor)

    before = contents_of(".")
    press(program, "s", "Couldn't save a clean copy")
    press(program, "y", "Your review isn't saved")
    for one in presses { type_slowly(program, "{one.keys}s") }
    scenarios.wait(saver.retry_interval * 2)
    type_slowly(program, escape)
    expect quit(program) == 1 and contents_of(".") == before
  })
}

test "a review that lost its place is saved once its folder is back, or the other review is gone"
    with scenarios {
  play(() => {
    write_file("parts.csv", two_pairs)
    program = start("parts.csv", "2 to review")
    press(program, "y", "Accepted A and B")
    upset = each(Upset.folder_renamed, :review_replaced)
    displace(upset, :closed_review)
    press(program, "y", "Your review isn't saved")
    if upset is :folder_renamed {
      rename("reviews/parts", "reviews/feb")
      rename("reviews/jan", "reviews/parts")
    } else {
      scenarios.remove_file("reviews/parts/review.json")
    }

    press(program, "", "Accepted D and E")
    expect quit(program) == 0 and quit(start("parts.csv", "Resumed after 2 steps")) == 0
  })
}
