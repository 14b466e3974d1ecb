import ./catalog
import ./keyboard { down, end, enter, left, open_row, right }
import ./recheck { Recheck }
import ./review { Inheritance, Review }
import ./view { app_of, bolts, frame_after, render, same_nuts, screen_after }

// A and B were accepted before, when A had these values under Notes, a column that's gone.
fn asked_again_after(keys: Str, earlier: [Text] = ["M8"]) -> Text {
  parts = catalog.parse("sku,name\nA,Hex nut M10 zinc\nB,Hex nut M8 zinc\n")
  changes = earlier.map(was => Change { record: 0, heading: "Notes", was, now: "" })
  decisions = Review(2, [], Inheritance { rechecks: [Recheck { pair: Pair.of(0, 1), changes }] })
  var state = App { desk: Desk(parts, decisions, 90), title: "parts.csv" }
  var session = ui.Session.new((80, 24), look.theme)
  session.send_keys(keys, uses_alt: false)
  render(edit session, edit state).text()
}

test "two records are side by side, with the reasons" {
  screen = screen_after(bolts, "")
  expect screen.lines()
    .any(line => line.contains("  BOLT HEX M8x40 ZN") and line.contains("● Hex bolt, zinc"))
  expect screen.contains("100 SURE")
    and screen.contains("ZN = zinc")
    and screen.contains("1 to review")
}

test "a size that differs is red on both sides" {
  frame = frame_after("sku,name\nA,Hex bolt M8\nB,Hex bolt M10\n", "")
  red = frame.runs()
    .flat_map(row => row)
    .filter(run => run.style.color is :red and run.style.underline)
  expect red.map(run => run.text) == ["M8", "M10"] and frame.text().contains("DOUBTFUL")
}

test "on a small terminal, the reasons leave room for the records" {
  var state = app_of("sku,name\nA,Nut M8 brass red LH\nB,Wing nut M10 nylon blue RH\n", 0)
  var session = ui.Session.new((60, 16), look.theme)
  screen = render(edit session, edit state).text()
  expect screen.contains("Nut M8 brass") and screen.contains("Different thread")
}

test "the arrows pick a value" {
  expect screen_after(bolts, "").contains("● 7")
  screen = screen_after(bolts, "{down}{down}{right}")
  expect screen.contains("● 9") and not screen.contains("● 7")
  expect screen_after(bolts, "{down}{down}{right}{left}").contains("● 7")
}

test "single keys answer and undo" {
  expect screen_after(bolts, "y").contains("clean catalog of 1 part")
  expect screen_after(bolts, "n").contains("clean catalog of 2 parts")
  expect screen_after(bolts, "p").contains("You postponed this pair.")
  expect screen_after(bolts, "yu").contains("Undone: accepted A1 and B2.")
}

test "postponing a rejected pair leaves it rejected, so joining it is still a conflict" {
  keys = "n{open_row(0)}p"
  listed = screen_after(same_nuts, "{keys}l")
  expect listed.lines()[2].contains("rejected") and listed.contains("2 to review  0 postponed")
  expect screen_after(same_nuts, keys).contains("A and B are still rejected.")
  expect screen_after(same_nuts, "{keys}yy").contains("A and B can't be both different")
}

test "postponing an accepted pair leaves it merged, and is no step to undo" {
  keys = "y{open_row(0)}p"
  screen = screen_after(same_nuts, keys)
  expect screen.contains("3 records → 2 parts") and screen.contains("A and B are still accepted.")
  expect screen_after(same_nuts, "{keys}u").contains("3 records → 3 parts")
}

test "a pair that's asked again is queued, and says why until it's accepted or rejected" {
  (keys, is_asked) =
    each(("", true), ("p", true), ("yl{enter}", false), ("nl{enter}", false), ("yu", true))
  screen = asked_again_after(keys)
  expect screen.contains("45 DOUBTFUL")
  expect screen.contains("You accepted this pair before") == is_asked
  expect screen.contains(`A was "M8" under Notes`) == is_asked
}

test "long changes don't hide a clash, and can be read in full" {
  notes = List.filled_by(9, at => "{"Supplied in boxes. ".repeat(30)}End{at}")
  screen = asked_again_after("", notes)
  expect screen.contains("Different thread: M10 vs M8") and screen.contains("Hex nut M10 zinc")
  expect asked_again_after("v{end}", notes).contains("End8")
}
