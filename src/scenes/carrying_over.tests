// Starting a review from an earlier one, with --from.
import server/scenarios { HostProcess, read_file, run_command, start_command, write_file }
import ../keyboard { down, end, enter, open_row, right }
import ./helpers {
  earlier_catalog, earlier_review, halt, play, press, quit, save_sitting, screen, start, text_of,
}

const jan = """
  sku,description,price
  A,Hex nut M8 zinc,0.10
  B,NUT HEX M8 ZN,0.12
  C,"Hex nut, zinc, M8",0.11
  D,Hex nut M8 zinc,0.30

  """

// Accepts A–B with B's price, accepts B–C, rejects A–D and postpones C–D. Then deletes the file.
fn review_jan() {
  write_file("jan.csv", jan)
  program = start("jan.csv", "6 to review")
  press(program, "{down.repeat(2)}{right}y", "Accepted A and B")
  press(program, "{open_row(3)}y", "Accepted B and C")
  press(program, "{open_row(2)}n", "Rejected A and D")
  press(program, "{open_row(5)}p", "Postponed C and D")
  expect quit(program) == 0
  scenarios.remove_file("jan.csv")
}

fn carry_jan_to(feb: Str, expected: Str) -> HostProcess {
  review_jan()
  scenarios.move_clock(24h)
  write_file("feb.csv", feb)
  start("feb.csv --from reviews/jan", expected)
}

const carried_files = ["review.json", "snapshot-1", "carry-over.txt"]

fn files_in(folder: Str) -> List<Text?> { carried_files.map(name => read_file("{folder}/{name}")) }

test "answers and picks outlast new prices, new rows and a new order" with scenarios {
  play(() => {
    feb = """
      price,sku,description
      4.00,E,Ball bearing 6204
      0.30,D,Hex nut M8 zinc
      0.11,C,"Hex nut, zinc, M8"
      0.15,B,NUT HEX M8 ZN
      0.10,A,Hex nut M8 zinc

      """
    var program = carry_jan_to(feb, "Carried 4, to ask again 0, dropped 0.")
    if each(false, true) {
      halt(program, :power_cut)
      program = start("feb.csv", "Resumed")
    }

    expect screen(program).contains("1 to review  1 postponed  5 records → 3 parts")
    press(program, "u", "There's nothing to undo.")
    press(program, "s", "Saved 3 parts")
    expect text_of("reviews/feb/clean-1/catalog.csv").ends_with("\n0.15,A,\"Hex nut, zinc, M8\"\n")
    expect text_of("reviews/feb/clean-1/part-map.csv")
      .ends_with("\nC,A,merged,4,4\nB,A,merged,5,4\nA,A,survivor,6,4\n")
    accepted = text_of("reviews/feb/clean-1/merges.txt")
      .lines()
      .filter(line => line.contains("accepted"))
      .map(line => copy line)
    expect accepted.map(line => line.cut_text(" at ").0)
      == [`  accepted "B" (line 5) = "A" (line 6)`, `  accepted "C" (line 4) = "B" (line 5)`]
    for line in accepted {
      time = line.cut_text(" at ").1 else panic("it has a time")
      expect text_of("reviews/jan/review.json").contains(time)
    }

    press(program, "{open_row(5)}n", "5 records → 4 parts")
    press(program, "u", "5 records → 3 parts")
    expect read_file("feb.csv") == feb
  })
}

test "a file that's changed in place is carried over to another folder, with its namings"
    with scenarios {
  play(() => {
    original = "Teil,Text,Preis\nA,Hex nut M8 zinc,0.10\nB,NUT HEX M8 ZN,0.12\n"
    write_file("teile.csv", original)
    first = start("teile.csv --number Teil --description Text", "1 to review")
    press(first, "y", "Accepted")
    expect quit(first) == 0
    before = read_file("reviews/teile/review.json")

    write_file("teile.csv", original.replace("0.12", "0.15"))
    for (options, reason) in [
      ("", "add --from reviews/teile and name a new --folder"),
      ("--from reviews/teile", "it already has a review"),
      ("--from reviews/nope --folder reviews/next", "reviews/nope: it has no review"),
    ] {
      refused = run_command("teile.csv {options}")
      expect refused.exit_code == 1 and refused.stderr.contains(reason)
    }

    expect run_command("reviews/next").stderr.contains("no such file or folder")
    next = start(
      "teile.csv --from reviews/teile --folder reviews/next",
      "Carried 1, to ask again 0, dropped 0.",
    )
    press(next, "s", "Saved 1 part")
    expect text_of("reviews/next/clean-1/part-map.csv").contains("\nB,A,merged")
    expect read_file("reviews/teile/review.json") == before
      and read_file("reviews/teile/snapshot-1") == original
  })
}

test "answers on a record that's gone are listed as dropped, and the rest still conflict"
    with scenarios {
  play(() => {
    program = carry_jan_to(
      jan.replace("B,NUT HEX M8 ZN,0.12\n", ""),
      "Carried 2, to ask again 0, dropped 2.",
    )
    for names in [`"A" (line 2) and "B" (line 3)`, `"B" (line 3) and "C" (line 4)`] {
      expect text_of("reviews/feb/carry-over.txt")
        .contains("{names}: accepted, and now dropped, since \"B\" (line 3) wasn't found")
    }

    expect screen(program).contains("1 to review  1 postponed  3 records → 3 parts")
    press(program, "y", "Accepted A and C")
    press(program, "y", "A and D can't be both different")
  })
}

test "a changed pair is asked again, even after resuming or another carrying over" with scenarios {
  play(() => {
    feb = jan.replace("A,Hex nut M8", "A,Hex nut M10")
    counts = "Carried 3, to ask again 1, dropped 0."
    var program = carry_jan_to(feb, counts), screens = Set<Text>()
    for name in ["review.json", "snapshot-1"] { scenarios.remove_file("reviews/jan/{name}") }
    write_file("mar.csv", feb)
    for sitting in 0..3 {
      if sitting == 1 { program = start("feb.csv", "Resumed") }
      if sitting == 2 { program = start("mar.csv --from reviews/feb", counts) }
      expect screen(program).contains("2 to review  1 postponed  4 records → 3 parts")
      press(program, "l", "5 pairs")
      listed = screen(program)
      expect listed.lines()[2..7]
          .map(line => line.words().filter(word => word is "A" | "B" | "C" | "D").join(""))
        == ["BC", "BD", "CD", "AB", "AD"]
      expect ["100 to review B", "45 to review A", "45 rejected  A"].all(
        row => listed.contains(row)
      )
      press(program, open_row(3), "You accepted this pair before")
      expect screen(program).contains(`A was "Hex nut M8 zinc"`)
      screens.add(screen(program).lines()[1..20].join("\n"))
      expect quit(program) == 0
    }

    expect screens.size == 1
  })
}

test "a new column or a repeated number matters only if it casts doubt on a record" with scenarios {
  play(() => {
    (added, counts, parts) = each(
      (",Stock|,5|,6|,7|,8", "Carried 4, to ask again 0, dropped 0.", 2),
      (",Thread Size|,|,|,M10|,", "Carried 3, to ask again 1, dropped 0.", 3),
      ("||||\nB,Ball bearing 6204,4.00", "Carried 4, to ask again 0, dropped 0.", 3),
      ("||||\nB,NUT HEX M8 ZN,4.00", "Carried 2, to ask again 0, dropped 2.", 5),
    )
    endings = added.split('|').list()
    program =
      carry_jan_to(List.filled_by(5, at => "{jan.lines()[at]}{endings[at]}\n").join(""), counts)
    expect screen(program).contains("→ {parts} parts")
    expect text_of("reviews/feb/carry-over.txt")
        .contains(`"B" (line 3) and "C" (line 4): accepted, and now asked again`)
      == added.contains("M10")
  })
}

test "an answer that was taken back doesn't return when its conflict is gone" with scenarios {
  play(() => {
    two = "sku,name\nA,Hex nut M8 zinc\nB,Hex nut M8 zinc\n"
    write_file("jan.csv", "{two}C,Hex nut M8 zinc\n")
    write_file("feb.csv", two)
    press(
      start("jan.csv", "3 to review"),
      "nyy{end}{enter}",
      "Accepted B and C. Took back 1 answer.",
    )
    program = start("feb.csv --from reviews/jan", "Carried 0, to ask again 0, dropped 2.")
    expect screen(program).contains("1 to review")
  })
}

test "new namings add to the carried ones, and the clerk is told if the part numbers move"
    with scenarios {
  play(() => {
    write_file("parts.csv", "Teil,Text,Art\nA,Hex nut M8,\nB,Hex nut M8,\n")
    _ = save_sitting("--number Teil --description Text", "y", 1)
    write_file("feb.csv", "Art,Text,sku\n,Hex nut M8,A\nzinc,Hex nut M8,B\n")
    program = start(
      "feb.csv --from reviews/parts --description Art",
      "Carried 0, to ask again 1, dropped 0.",
    )
    expect screen(program).contains("those under sku") and quit(program) == 0
    expect quit(start("feb.csv", "Only on the right: zinc")) == 0
  })
}

test "a review from before snapshots is carried over once it's been resumed" with scenarios {
  play(() => {
    write_file("parts.csv", earlier_catalog)
    write_file("reviews/parts/review.json", earlier_review)
    command = "parts.csv --from reviews/parts --folder next"
    refused = run_command(command)
    expect refused.exit_code == 1 and refused.stderr.contains("Resume it once with its own file")
    expect run_command("next").stderr.contains("no such file or folder")
    expect quit(start("parts.csv", "Resumed after 3 steps")) == 0
    expect quit(start(command, "Carried 3, to ask again 0, dropped 0.")) == 0
  })
}

test "a carrying over that's refused says what to do, and changes nothing" with scenarios {
  play(() => {
    review_jan()
    for path in ["feb.csv", "work/carry-over.txt"] { write_file(path, jan) }
    write_file("torn/review.json", text_of("reviews/jan/review.json").first_bytes(99))
    before = ["reviews/jan", "work", "torn"].map(folder => files_in(folder))
    for (command, advice) in [
      ("feb.csv --from torn", "Restore it from a backup"),
      ("feb.csv --from work", "Give --from the folder"),
      ("feb.csv --from reviews/jan/review.json", "Give --from the folder"),
      ("feb.csv --from reviews/jan --number Nope", "no column called Nope"),
      ("feb.csv --from reviews/jan --folder torn", "name a new --folder"),
      ("feb.csv --from reviews/jan --folder reviews/jan/", "name a new --folder"),
      ("work/carry-over.txt --from reviews/jan --folder work", "Move it, or name another --folder"),
    ] {
      refused = run_command(command)
      expect refused.exit_code == 1 and refused.stderr.contains(advice)
      expect ["reviews/jan", "work", "torn"].map(folder => files_in(folder)) == before
      expect run_command("reviews/feb").stderr.contains("no such file or folder")
    }
  })
}

test "of two clerks who carry over to one folder at once, just one gets it" with scenarios {
  play(() => {
    review_jan()
    write_file("feb.csv", jan)
    programs = [0, 1].map(_ => start_command("feb.csv --from reviews/jan", has_terminal: true))
    expect programs.filter_map(program => program.wait_for_exit(2s)) == [1]
    expect programs.count(program => screen(program).contains("Carried 4")) == 1
  })
}

test "a carrying over that's cut short leaves the whole review, or can be run again"
    with scenarios {
  set_time_limit(120s)
  play(() => {
    review_jan()
    write_file("feb.csv", jan.replace("A,Hex nut M8", "A,Hex nut M10"))
    before = files_in("reviews/jan")
    expect quit(start("feb.csv --from reviews/jan --folder whole", "Carried 3")) == 0
    var is_saved = false, calls = 0
    while not is_saved {
      command = "feb.csv --from reviews/jan --folder cut-{calls}"
      scenarios.set_disk_fault(:error_after(calls), optional: true)
      program = start_command(command, has_terminal: true)
      _ = program.wait_for_exit(1s)
      halt(program, :power_cut)
      scenarios.set_disk_fault(:ok)
      is_saved = read_file("cut-{calls}/review.json") is not none
      if not is_saved { expect quit(start(command, "Carried 3")) == 0 }
      expect files_in("cut-{calls}") == files_in("whole") and files_in("reviews/jan") == before
      calls += 1
    }

    expect calls > carried_files.size
  })
}
