// The command itself. The tests of what a review does are in scenes/.
import io
import server/scenarios {
  CommandResult, HostProcess, read_file, run_command, start_command, write_file,
}
import ./keyboard { control_c, down, escape, open_row, right }
import ./saver
import ./scenes/helpers {
  Presses, Stop, bolts, expect_shown, halt, play, press, quit, save_sitting, screen, start, text_of,
  two_pairs, type_slowly,
}

test "two clerks can't overwrite each other's review" with scenarios {
  play(() => {
    write_file("parts.csv", bolts)
    first = start("parts.csv", "2 to review")
    second = start_command("parts.csv", has_terminal: true)
    press(first, "y", "1 to review")
    expect second.wait_for_exit(5s) == 1
    expect screen(second).contains("another copy of this program")
    expect quit(start("parts.csv --folder mine", "2 to review")) == 0
    expect quit(first) == 0
  })
}

test "a full disk is reported, and the review is saved once there's room" with scenarios {
  play(() => {
    write_file("parts.csv", bolts)
    program = start("parts.csv", "2 to review")
    scenarios.set_disk_fault(:full)
    press(program, "y", "Your review isn't saved")
    scenarios.set_disk_fault(:ok)
    press(program, "", "Accepted A and B")
    scenarios.set_disk_fault(:full)
    press(program, "y", "Your review isn't saved")
    expect quit(program) == 1
    scenarios.set_disk_fault(:ok)
    expect quit(start("parts.csv", "Resumed after 1 step")) == 0
  })
}

test "the sample opens, and can be resumed" with scenarios {
  play(() => {
    program = start("--sample", "SURE")
    press(program, "y{control_c}", "")
    expect program.wait_for_exit(5s) == 130
    expect quit(start("--sample", "Resumed after 1 step")) == 0
  })
}

test "what can't be opened is refused with a reason" with scenarios {
  play(() => {
    write_file("ragged.csv", "sku,name\nA,bolt, hex\n")
    write_file("parts.csv", bolts)
    expect run_command("").exit_code == 2
    expect run_command("parts.csv --sample").exit_code == 2
    expect run_command("missing.csv").stderr.contains("no such file")
    expect run_command("parts.csv").stderr.contains("can't use the terminal")
    expect run_command("ragged.csv") == CommandResult {
      exit_code: 1,
      stderr: "partsreview: can't read ragged.csv: line 2 has 3 cells, but the heading row has 2\n",
    }
  })
}

test "a catalog that lies where the review would go isn't overwritten" with scenarios {
  play(() => {
    write_file("review.json", bolts)
    expect run_command("review.json --folder .", has_terminal: true).exit_code == 1
    expect read_file("review.json") == bolts
  })
}

test "a catalog inside the folder isn't touched, even under a name that the program uses"
    with scenarios {
  play(() => {
    path = each(
      "work/parts.csv",
      "work/sample.csv",
      "work/snapshot-1",
      "work/clean-1",
      "work/clean-1/catalog.csv",
    )
    write_file(path, bolts)
    program = start("{path} --folder work", "2 to review")
    press(program, "ys", "Saved 3 parts")
    press(program, "ys", "Saved 2 parts")
    expect quit(program) == 0
    expect read_file(path) == bolts
  })
}

test "the catalog is kept with the first answer, or as soon as an older review is resumed"
    with scenarios {
  play(() => {
    write_file("parts.csv", bolts)
    expect quit(start("parts.csv", "2 to review")) == 0
    expect read_file("reviews/parts/snapshot-1") is none
    _ = save_sitting("", "y", 1)
    expect read_file("reviews/parts/snapshot-1") == bolts

    scenarios.remove_file("reviews/parts/snapshot-1")
    halt(start("parts.csv", "Resumed after 1 step"), each(Stop.all))
    expect read_file("reviews/parts/snapshot-1") == bolts
  })
}

test "`a` accepts the sample's sure pairs, and one `u` takes them all back" with scenarios {
  play(() => {
    program = start("--sample", "104 to review")
    press(program, "a", "Accepted 50 sure pairs.")
    expect_shown(program, ["11 to review", "→ 46 parts", "P-1030", "P-1048", "85 LIKELY"])
    press(program, "u", "Undone: accepted 50 sure pairs.")
    expect_shown(program, ["104 to review", "→ 96 parts"])
  })
}

// The queue is A–B, A–C, B–C and D–E at 100, and F–G at 85.
const hardware = """
  sku,description,price
  A,Hex nut M8 zinc,0.10
  B,NUT HEX M8 ZN,0.12
  C,"Hex nut, zinc, M8",0.11
  D,Ball bearing 6204,4.00
  E,BRG BALL 6204,4.20
  F,NUT WING M5,0.40
  G,"Wing nut, brass, M5",0.42

  """

fn start_hardware() -> HostProcess {
  write_file("parts.csv", hardware)
  start("parts.csv", "5 to review")
}

// The part numbers of the pair in hand, as in "AB".
fn in_hand(program: HostProcess) -> Text {
  shown = screen(program)
  row = shown.lines().first_where(line => line.contains(" sku ")) else panic("a pair is in hand")
  row.words().filter(word => word.size == 1 and word[0].is_letter()).join("")
}

// What the list says of each pair, by its first word.
fn statuses(program: HostProcess) -> List<Text> {
  press(program, "l", "5 pairs")
  rows = screen(program).lines()[2..7].map(row => copy row)
  press(program, escape, "Why")
  rows.filter_map(
    row => row.words().first_where(word => word[0].is_letter()).map(word => copy word)
  )
}

test "what `a` accepts is saved with its picks and one time, and undone after resuming"
    with scenarios {
  play(() => {
    first = start_hardware()
    press(first, "{down.repeat(2)}{right}", "Keeping price from B")
    press(first, "a", "Accepted 3 sure pairs.")
    expect_shown(first, ["1 to review", "→ 4 parts"])
    expect in_hand(first) == "FG"
    expect statuses(first) == ["accepted", "accepted", "joined", "accepted", "to"]

    press(first, "s", "Saved 4 parts")
    expect text_of("reviews/parts/clean-1/catalog.csv").lines()[1] == `A,"Hex nut, zinc, M8",0.12`
    merges = text_of("reviews/parts/clean-1/merges.txt")
    accepted = merges.lines().filter(line => line.contains("accepted"))
    expect accepted.map(line => line.cut_text(" at ").0) == [
      `  accepted "A" (line 2) = "B" (line 3)`,
      `  accepted "A" (line 2) = "C" (line 4)`,
      `  accepted "D" (line 5) = "E" (line 6)`,
    ]
    expect accepted.all(line => line.cut_text(" at ").1 == accepted[0].cut_text(" at ").1)

    if each(false, true) { expect quit(first) == 0 } else { halt(first, :power_cut) }
    second = start("parts.csv", "Resumed after 1 step.")
    press(second, "u", "Undone: accepted 3 sure pairs.")
    expect_shown(second, ["5 to review", "→ 7 parts", "● 0.12"])
    expect in_hand(second) == "AB"
  })
}

test "`a` starts with the pair in hand" with scenarios {
  play(() => {
    program = start_hardware()
    press(program, "{open_row(2)}a", "Accepted 3 sure pairs.")
    expect statuses(program) == ["accepted", "joined", "accepted", "accepted", "to"]
    press(program, "u", "Undone")
    expect in_hand(program) == "BC"
  })
}

test "`a` leaves a postponed pair alone" with scenarios {
  play(() => {
    program = start_hardware()
    press(program, "{open_row(3)}pa", "Accepted 2 sure pairs.")
    expect_shown(program, ["1 to review  1 postponed", "→ 5 parts"])
    press(program, "u", "Undone")
    expect_shown(program, ["4 to review", "→ 7 parts"])
    expect statuses(program) == ["to", "to", "to", "postponed", "to"]
  })
}

test "an `a` with nothing to accept is no step to undo" with scenarios {
  play(() => {
    program = start_hardware()
    press(program, "yya", "Accepted 1 sure pair.")
    press(program, "a", "No sure pairs to accept.")
    press(program, "u", "→ 5 parts")
    expect in_hand(program) == "DE"
    press(program, "u", "→ 6 parts")
    expect in_hand(program) == "AC"
  })
}

test "one of the answers that `a` gave can be changed from the list" with scenarios {
  play(() => {
    program = start_hardware()
    press(program, "a{open_row(3)}n", "Rejected D and E.")
    expect_shown(program, ["→ 5 parts"])
    press(program, "u", "→ 4 parts")
    expect statuses(program)[3] == "accepted"
    press(program, "u", "→ 7 parts")
  })
}

test "the answers that `a` gave carry over, and it doesn't accept a pair that's asked again"
    with scenarios {
  play(() => {
    first = start_hardware()
    press(first, "a", "Accepted 3 sure pairs.")
    expect quit(first) == 0
    write_file("feb.csv", hardware.replace("BRG BALL 6204", `"Bearing, ball, 6204"`))
    program = start("feb.csv --from reviews/parts", "Carried 2, to ask again 1, dropped 0.")
    expect in_hand(program) == "DE" and screen(program).contains("100 SURE")
    press(program, "a", "No sure pairs to accept.")
    press(program, "u", "There's nothing to undo.")
    expect_shown(program, ["2 to review", "→ 5 parts"])
  })
}

const contactor = "Contactor 3 pole 24V"
const bearing = "Ball bearing 6204"

// Three records, A to C. Each of `sources` has a maker and a maker's number.
fn start_three(description: Str, sources: [Str; 3]) -> HostProcess {
  rows = List.filled_by(3, at => "{"ABC"[at..at + 1]},{description},{sources[at]}\n")
  write_file("parts.csv", "sku,description,Maker,MPN\n{rows.join("")}")
  start("parts.csv", "3 to review")
}

test "`a` doesn't join different makers through a blank, and `y` is warned but may" with scenarios {
  play(() => {
    (description, first, last, what) = each(
      (contactor, "Siemens,3RT2015", "ABB,AF09-30", "makers and maker's numbers"),
      (bearing, "SKF,", "FAG,", "makers"),
      (bearing, ",6204-2RS", ",6204-ZZ", "maker's numbers"),
    )
    program = start_three(description, [first, ",", last])
    press(program, "a", "Accepted 1 sure pair. Left 1 with a warning for you to review.")
    expect_shown(program, ["→ 2 parts", "100 SURE", "would join A and C, whose {what} differ"])
    expect in_hand(program) == "BC"
    press(program, "y", "→ 1 part")
  })
}

test "a placeholder, or a longer name for one maker, brings no warning" with scenarios {
  play(() => {
    program = start_three(bearing, ["SKF,", "N/A,", "SKF GmbH,"])
    press(program, "a", "Accepted 2 sure pairs.")
    expect screen(program).contains("→ 1 part") and not screen(program).contains("warning")
  })
}

fn o_rings(description: Str, prefix: Str, count: Size, price: Str) -> Text {
  List.filled_by(count, at => "{prefix}{10 + at},{description},{10 + at},{price}\n").join("")
}

test "an exact duplicate comes first, although many variants share its description" with scenarios {
  play(() => {
    rows = o_rings("O-ring NBR black", "P", 27, "0.10")
    write_file("parts.csv", "sku,description,Size mm,price\n{rows}DUP,O-ring NBR black,11,0.10\n")
    program = start("parts.csv", "to review")
    expect_shown(program, ["100 SURE", "P11", "DUP"])
    press(program, "a", "Accepted 1 sure pair.")
    expect_shown(program, ["→ 27 parts"])
  })
}

test "`a` finds every duplicate among many sizes, or many brands" with scenarios {
  play(() => {
    sizes = "sku,description,Size mm,price\n"
      + o_rings("O-ring NBR black", "P", 100, "0.10")
      + o_rings(`"Black O-ring, NBR"`, "Q", 100, "0.12")
    brands = List.filled_by(30, at => ",{bearing},{"{at + 10}".repeat(4)}\n").join("")
    (text, count) = each((sizes, 100), ("sku,description,Brand\n{brands}{brands}", 30))
    write_file("parts.csv", text)
    program = start("parts.csv", "to review")
    press(program, "a", "Accepted {count} sure pairs.")
    expect_shown(program, ["→ {count} parts"])
  })
}

fn rename(from: Path, to: Path) {
  scenarios.main_host().run_function(() => io.rename(from, to))
}

// Every name below a folder, with what it holds if it's a file.
fn contents_of(folder: Path) -> List<(Text, Text?)> {
  entries = scenarios.main_host().run_function(() => io.walk(folder, _ => true))
  entries.map(entry => (entry.name, read_file("{folder.display()}/{entry.name}")))
}

test "a review that's left open doesn't overwrite a newer one under its folder's name"
    with scenarios {
  play(() => {
    write_file("parts.csv", two_pairs)
    first = start("parts.csv", "2 to review")
    press(first, "y", "Accepted A and B")
    rename("reviews/parts", "reviews/jan")
    write_file("parts.csv", "{two_pairs}F,Flat washer M8\n")
    second = start("parts.csv --from reviews/jan", "Carried 1")
    press(second, "n", "Rejected D and E")
    expect quit(second) == 0

    before = contents_of("reviews")
    press(first, "y", "Your review isn't saved")
    type_slowly(first, "s")
    expect quit(first) == 1 and contents_of("reviews") == before
    resumed = start("parts.csv", "5 records → 4 parts")
    press(resumed, "l", "rejected  D")
  })
}

// How reviews/parts may stop being the place of a review that's open.
type Upset = folder_renamed | parent_renamed | folder_removed | review_replaced
type Successor = nothing | empty_folder | open_review | closed_review

// Begins another review of the same file in reviews/parts, unless that's still locked.
fn displace(upset: Upset, successor: Successor) {
  host = scenarios.main_host()
  match upset {
    :folder_renamed => rename("reviews/parts", "reviews/jan")
    :parent_renamed => rename("reviews", "archive")
    :folder_removed => host.run_function(() => io.remove_tree("reviews/parts"))
    :review_replaced => {
      press(start("parts.csv --folder other", "2 to review"), "nn", "Rejected D and E")
      return write_file("reviews/parts/review.json", text_of("other/review.json"))
    }
  }

  if successor is :empty_folder { host.run_function(() => io.make_folders("reviews/parts")) }
  if successor is :open_review | :closed_review {
    other = start("parts.csv", "2 to review")
    press(other, "n", "Rejected A and B")
    if successor is :closed_review { expect quit(other) == 0 }
  }
}

test "a review that has lost its place writes nothing anywhere, whatever is pressed" (
  upset: Upset,
  successor: Successor,
  has_saved: Bool,
  presses: Presses,
) with scenarios {
  set_time_limit(120s)
  play(() => {
    write_file("parts.csv", two_pairs)
    program = start("parts.csv", "2 to review")
    if has_saved { press(program, "y", "Accepted A and B") }
    displace(upset, successor)

    before = contents_of(".")
    press(program, "s", "Couldn't save a clean copy")
    press(program, "y", "Your review isn't saved")
    for one in presses { type_slowly(program, "{one.keys}s") }
    scenarios.wait(saver.retry_interval * 2)
    type_slowly(program, escape)
    expect quit(program) == 1 and contents_of(".") == before
  })
}

test "a review that lost its place is saved once its folder is back, or the other review is gone"
    with scenarios {
  play(() => {
    write_file("parts.csv", two_pairs)
    program = start("parts.csv", "2 to review")
    press(program, "y", "Accepted A and B")
    upset = each(Upset.folder_renamed, :review_replaced)
    displace(upset, :closed_review)
    press(program, "y", "Your review isn't saved")
    if upset is :folder_renamed {
      rename("reviews/parts", "reviews/feb")
      rename("reviews/jan", "reviews/parts")
    } else {
      scenarios.remove_file("reviews/parts/review.json")
    }

    press(program, "", "Accepted D and E")
    expect quit(program) == 0 and quit(start("parts.csv", "Resumed after 2 steps")) == 0
  })
}

test "saving says where the copy is, what's undecided and how many part numbers are repeated"
    with scenarios {
  play(() => {
    rows = two_pairs.replace("description", "name")
    write_file("exports/jan.v2.csv", "{rows}D,Gate valve brass\n")
    program = start("exports/jan.v2.csv", "3 to review")
    press(
      program,
      "ys",
      "Saved 4 parts in reviews/jan.v2/clean-1. Not yet decided: 2 pairs. On more than",
    )
    expect_shown(program, ["\none row: 1 part number."])
    press(program, "yn", "Every pair has been reviewed.")
    expect_shown(program, ["Press s to save a clean catalog of 3 parts."])
  })
}

test "`a` leaves a sure pair that --min-score keeps out of the queue" with scenarios {
  play(() => {
    write_file("parts.csv", "sku,name\nA,Hex blot M8x40 znic\nB,Hex bolt M8x40 zinc\n")
    expect quit(start("parts.csv", "94 SURE")) == 0
    program = start("parts.csv --min-score 95", "No likely duplicates were found.")
    press(program, "a", "No sure pairs to accept.")
  })
}
