import ./keyboard { down, enter, escape, home }
import ./view { app_of, nuts, render, screen_after }

// A catalog of like records with these part numbers. Each was accepted with the next, and the clerk
// has just called the first and the last different.
fn app_in_conflict(numbers: [Text]) -> App {
  var state = app_of("sku,name\n" + numbers.map(number => "{number},Wing nut M8\n").join(""))
  for second in 1..numbers.size {
    state.desk.open(Pair.of(second - 1, second))
    state.desk.answer(:same, Moment.epoch())
  }

  state.desk.open(Pair.of(0, numbers.size - 1))
  state.desk.answer(:different, Moment.epoch())
  state
}

test "a conflict is shown, and other keys don't get past it" {
  expect screen_after(nuts, "ypn").contains("which you called different")
  screen = screen_after(nuts, "ypnyynu")
  expect screen.contains("A and C can't be both different") and screen.contains("A = B = C")
  expect screen_after(nuts, "ypny{each(enter, escape)}").contains("Nothing was changed.")
  expect screen_after(nuts, "ypny{down}{enter}").contains("clean catalog of 1 part")
}

test "calling joined records different is a conflict too" {
  expect screen_after(nuts, "yyl{down}{down}{enter}n")
    .contains("Just now you called these different")
}

test "a conflict tells apart records that share a part number" {
  screen = screen_after("sku,name,bin\nX,Wing nut M8,1\nX,Wing nut M8,2\nX,Wing nut M8,3\n", "nyy")
  expect screen.contains("X (line 2) = X (line 4) = X (line 3)")
}

test "a long chain leaves room for the answer that would be taken back" {
  var state = app_in_conflict(List.filled_by(100, at => "PART-{at.zero_pad(6)}"))
  var session = ui.Session.new((80, 24), look.theme)
  expect render(edit session, edit state).text().contains("PART-000099  Wing nut M8")
}

type Number = Int where 0 <= it < 4
type Numbers = List<Number> where 3 <= it.size <= 12

test "in any conflict, the chosen answer's two records are on the screen, named as no others are" (
  drawn: Numbers,
  is_long: Bool,
) {
  kinds = ["", "A-1", "B-2", "LONG-PART-NUMBER-0003"]
  numbers =
    List.filled_by(if is_long { 60 } else { drawn.size }, at => copy kinds[drawn[at % drawn.size]])
  var state = app_in_conflict(numbers), session = ui.Session.new((80, 24), look.theme)
  pairs = state.desk.dispute?.pairs() else panic("there's a conflict")
  var named = Map<Text, Size>()
  session.send_keys(home, uses_alt: false)
  for pair in pairs.first_items(13) {
    lines = render(edit session, edit state).text().lines().map(line => copy line)
    at = lines.find_where(line => line.contains("> ")) else panic("an answer is chosen")
    for offset, record in [pair.first, pair.second] {
      line = lines[at + 1 + offset]
      expect line.contains(numbers[record]) and line.contains("Wing nut M8")
      expect named.get_or_insert(line.cut_text("Wing").0, record) == record
    }

    session.send_keys(down, uses_alt: false)
  }
}
