// Accepting all the sure pairs with `a`.
import server/scenarios { HostProcess, write_file }
import ../keyboard { down, escape, open_row, right }
import ./helpers { expect_shown, halt, play, press, quit, screen, start, text_of }

// The queue is A–B, A–C, B–C and D–E at 100, and F–G at 85.
const hardware = """
  sku,description,price
  A,Hex nut M8 zinc,0.10
  B,NUT HEX M8 ZN,0.12
  C,"Hex nut, zinc, M8",0.11
  D,Ball bearing 6204,4.00
  E,BRG BALL 6204,4.20
  F,NUT WING M5,0.40
  G,"Wing nut, brass, M5",0.42

  """

fn start_hardware() -> HostProcess {
  write_file("parts.csv", hardware)
  start("parts.csv", "5 to review")
}

// The part numbers of the pair in hand, as in "AB".
fn in_hand(program: HostProcess) -> Text {
  shown = screen(program)
  row = shown.lines().first_where(line => line.contains(" sku ")) else panic("a pair is in hand")
  row.words().filter(word => word.size == 1 and word[0].is_letter()).join("")
}

// What the list says of each pair, by its first word.
fn statuses(program: HostProcess) -> List<Text> {
  press(program, "l", "5 pairs")
  rows = screen(program).lines()[2..7].map(row => copy row)
  press(program, escape, "Why")
  rows.filter_map(
    row => row.words().first_where(word => word[0].is_letter()).map(word => copy word)
  )
}

const bearing = "Ball bearing 6204"

// Three records, A to C. Each of `sources` has a maker and a maker's number.
fn start_three(description: Str, sources: [Str; 3]) -> HostProcess {
  rows = List.filled_by(3, at => "{"ABC"[at..at + 1]},{description},{sources[at]}\n")
  write_file("parts.csv", "sku,description,Maker,MPN\n{rows.join("")}")
  start("parts.csv", "3 to review")
}

fn o_rings(description: Str, prefix: Str, count: Size, price: Str) -> Text {
  List.filled_by(count, at => "{prefix}{10 + at},{description},{10 + at},{price}\n").join("")
}

test "`a` accepts the sample's sure pairs, and one `u` takes them all back" with scenarios {
  play(() => {
    program = start("--sample", "104 to review")
    press(program, "a", "Accepted 50 sure pairs.")
    expect_shown(program, ["11 to review", "→ 46 parts", "P-1030", "P-1048", "85 LIKELY"])
    press(program, "u", "Undone: accepted 50 sure pairs.")
    expect_shown(program, ["104 to review", "→ 96 parts"])
  })
}

test "what `a` accepts is saved with its picks and one time, and undone after resuming"
    with scenarios {
  play(() => {
    first = start_hardware()
    press(first, "{down.repeat(2)}{right}", "Keeping price from B")
    press(first, "a", "Accepted 3 sure pairs.")
    expect_shown(first, ["1 to review", "→ 4 parts"])
    expect in_hand(first) == "FG"
    expect statuses(first) == ["accepted", "accepted", "joined", "accepted", "to"]

    press(first, "s", "Saved 4 parts")
    expect text_of("reviews/parts/clean-1/catalog.csv").lines()[1] == `A,"Hex nut, zinc, M8",0.12`
    merges = text_of("reviews/parts/clean-1/merges.txt")
    accepted = merges.lines().filter(line => line.contains("accepted"))
    expect accepted.map(line => line.cut_text(" at ").0) == [
      `  accepted "A" (line 2) = "B" (line 3)`,
      `  accepted "A" (line 2) = "C" (line 4)`,
      `  accepted "D" (line 5) = "E" (line 6)`,
    ]
    expect accepted.all(line => line.cut_text(" at ").1 == accepted[0].cut_text(" at ").1)

    if each(false, true) { expect quit(first) == 0 } else { halt(first, :power_cut) }
    second = start("parts.csv", "Resumed after 1 step.")
    press(second, "u", "Undone: accepted 3 sure pairs.")
    expect_shown(second, ["5 to review", "→ 7 parts", "● 0.12"])
    expect in_hand(second) == "AB"
  })
}

test "`a` starts with the pair in hand" with scenarios {
  play(() => {
    program = start_hardware()
    press(program, "{open_row(2)}a", "Accepted 3 sure pairs.")
    expect statuses(program) == ["accepted", "joined", "accepted", "accepted", "to"]
    press(program, "u", "Undone")
    expect in_hand(program) == "BC"
  })
}

test "`a` leaves a postponed pair alone" with scenarios {
  play(() => {
    program = start_hardware()
    press(program, "{open_row(3)}pa", "Accepted 2 sure pairs.")
    expect_shown(program, ["1 to review  1 postponed", "→ 5 parts"])
    press(program, "u", "Undone")
    expect_shown(program, ["4 to review", "→ 7 parts"])
    expect statuses(program) == ["to", "to", "to", "postponed", "to"]
  })
}

test "`a` leaves a sure pair that --min-score keeps out of the queue" with scenarios {
  play(() => {
    write_file("parts.csv", "sku,name\nA,Hex blot M8x40 znic\nB,Hex bolt M8x40 zinc\n")
    expect quit(start("parts.csv", "94 SURE")) == 0
    program = start("parts.csv --min-score 95", "No likely duplicates were found.")
    press(program, "a", "No sure pairs to accept.")
  })
}

test "an `a` with nothing to accept is no step to undo" with scenarios {
  play(() => {
    program = start_hardware()
    press(program, "yya", "Accepted 1 sure pair.")
    press(program, "a", "No sure pairs to accept.")
    press(program, "u", "→ 5 parts")
    expect in_hand(program) == "DE"
    press(program, "u", "→ 6 parts")
    expect in_hand(program) == "AC"
  })
}

test "one of the answers that `a` gave can be changed from the list" with scenarios {
  play(() => {
    program = start_hardware()
    press(program, "a{open_row(3)}n", "Rejected D and E.")
    expect_shown(program, ["→ 5 parts"])
    press(program, "u", "→ 4 parts")
    expect statuses(program)[3] == "accepted"
    press(program, "u", "→ 7 parts")
  })
}

test "the answers that `a` gave carry over, and it doesn't accept a pair that's asked again"
    with scenarios {
  play(() => {
    first = start_hardware()
    press(first, "a", "Accepted 3 sure pairs.")
    expect quit(first) == 0
    write_file("feb.csv", hardware.replace("BRG BALL 6204", `"Bearing, ball, 6204"`))
    program = start("feb.csv --from reviews/parts", "Carried 2, to ask again 1, dropped 0.")
    expect in_hand(program) == "DE" and screen(program).contains("100 SURE")
    press(program, "a", "No sure pairs to accept.")
    press(program, "u", "There's nothing to undo.")
    expect_shown(program, ["2 to review", "→ 5 parts"])
  })
}

const contactor = "Contactor 3 pole 24V"

test "`a` doesn't join different makers through a blank, and `y` is warned but may" with scenarios {
  play(() => {
    (description, first, last, what) = each(
      (contactor, "Siemens,3RT2015", "ABB,AF09-30", "makers and maker's numbers"),
      (bearing, "SKF,", "FAG,", "makers"),
      (bearing, ",6204-2RS", ",6204-ZZ", "maker's numbers"),
    )
    program = start_three(description, [first, ",", last])
    press(program, "a", "Accepted 1 sure pair. Left 1 with a warning for you to review.")
    expect_shown(program, ["→ 2 parts", "100 SURE", "would join A and C, whose {what} differ"])
    expect in_hand(program) == "BC"
    press(program, "y", "→ 1 part")
  })
}

test "a placeholder, or a longer name for one maker, brings no warning" with scenarios {
  play(() => {
    program = start_three(bearing, ["SKF,", "N/A,", "SKF GmbH,"])
    press(program, "a", "Accepted 2 sure pairs.")
    expect screen(program).contains("→ 1 part") and not screen(program).contains("warning")
  })
}

test "an exact duplicate comes first, although many variants share its description" with scenarios {
  play(() => {
    rows = o_rings("O-ring NBR black", "P", 27, "0.10")
    write_file("parts.csv", "sku,description,Size mm,price\n{rows}DUP,O-ring NBR black,11,0.10\n")
    program = start("parts.csv", "to review")
    expect_shown(program, ["100 SURE", "P11", "DUP"])
    press(program, "a", "Accepted 1 sure pair.")
    expect_shown(program, ["→ 27 parts"])
  })
}

test "`a` finds every duplicate among many sizes, or many brands" with scenarios {
  play(() => {
    sizes = "sku,description,Size mm,price\n"
      + o_rings("O-ring NBR black", "P", 100, "0.10")
      + o_rings(`"Black O-ring, NBR"`, "Q", 100, "0.12")
    brands = List.filled_by(30, at => ",{bearing},{"{at + 10}".repeat(4)}\n").join("")
    (text, count) = each((sizes, 100), ("sku,description,Brand\n{brands}{brands}", 30))
    write_file("parts.csv", text)
    program = start("parts.csv", "to review")
    press(program, "a", "Accepted {count} sure pairs.")
    expect_shown(program, ["→ {count} parts"])
  })
}
