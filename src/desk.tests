// The queue is A and B, then A and C, then B and C, and last the valves.
const nuts =
  "sku,name,bin\nA,Wing nut M8,1\nB,Wing nut M8,2\nC,Wing nut M8,3\nD,Valve,4\n,Valve,5\n"

const now = Moment.epoch()

fn desk_of(text: Str = nuts) -> Desk {
  parts = catalog.parse(text)
  Desk(parts, Review.empty(parts.records.size), 50)
}

fn Desk.in_hand(self) -> Text { @focus.map(focus => @names(focus.pair)) else "" }

fn Desk.kept_bin(self) -> Text {
  @focus.map(focus => copy focus.merged.value(@parts, 2)) else ""
}

test "a pair that others have joined isn't asked about" {
  var desk = desk_of()
  expect desk.in_hand() == "A and B"
  desk.answer(:same, now)
  desk.answer(:same, now)
  expect desk.status(Pair.of(1, 2)) is :joined and desk.in_hand() == "D and line 6"
  desk.answer(:different, now)
  expect desk.focus is none and desk.progress == Progress { merged_away: 2 }
}

test "postponed pairs come back in turn, with their picks" {
  var desk = desk_of()
  desk.pick(Pick { column: 2, record: 1 })
  for _ in 0..4 { desk.answer(:later, now) }
  expect desk.in_hand() == "A and B" and desk.kept_bin() == "2" and desk.progress.postponed == 4
  desk.answer(:later, now)
  expect desk.in_hand() == "A and C"
}

test "undo takes back an answer, and then its picks" {
  var desk = desk_of()
  desk.pick(Pick { column: 2, record: 1 })
  desk.answer(:same, now)
  expect desk.in_hand() == "A and C" and desk.kept_bin() == "2"
  desk.undo()
  expect desk.in_hand() == "A and B" and desk.kept_bin() == "2" and desk.decisions.steps.is_empty()
  desk.undo()
  expect desk.kept_bin() == "1"
  desk.undo()
  expect desk.notice == "There's nothing to undo."
}

test "a blank part number can't be picked" {
  var desk = desk_of()
  desk.open(Pair.of(3, 4))
  desk.pick(Pick { column: 0, record: 4 })
  expect desk.focus?.merged.sources[0] == 3
}

test "a conflict is foreseen, changes nothing until it's settled, and is undone in one step" {
  var desk = desk_of()
  desk.answer(:different, now)
  desk.answer(:same, now)
  before = copy desk.decisions
  expect desk.focus?.called_different == Pair.of(0, 1)

  desk.answer(:same, now)
  expect desk.dispute?.pairs() == [Pair.of(0, 2), Pair.of(1, 2), Pair.of(0, 1)]
  desk.settle(Pair.of(1, 2))
  expect desk.dispute is none and desk.decisions == before

  desk.answer(:same, now)
  desk.settle(Pair.of(0, 2))
  expect desk.status(Pair.of(1, 2)) is :same and desk.in_hand() == "A and C"
  desk.undo()
  expect desk.decisions == before
}

test "every conflict that an answer causes has to be settled" {
  var desk = desk_of("sku,name\n" + "X,Wing nut M8\n".repeat(4))
  answers: [(Size, Size, Verdict); 5] = [
    (0, 1, :same),
    (1, 2, :same),
    (0, 3, :different),
    (1, 3, :different),
    (2, 3, :same),
  ]
  for (a, b, verdict) in answers {
    desk.open(Pair.of(a, b))
    desk.answer(verdict, now)
  }

  desk.settle(Pair.of(0, 3))
  expect desk.dispute?.conflict.apart == Pair.of(1, 3) and desk.decisions.steps.size == 4
  desk.settle(Pair.of(1, 3))
  expect desk.dispute is none and desk.progress.merged_away == 3
}

test "the clerk is warned before M8 and M10 meet through a record with no thread" {
  var desk = desk_of(
    each(
      "sku,name\nA,Eye bolt M8\nB,Eye bolt\nC,Eye bolt M10\n",
      "sku,name,Thread Size\nA,Eye bolt zinc,M8\nB,Eye bolt zinc,\nC,Eye bolt zinc,M10\n",
    )
  )
  expect desk.focus?.mismatch is none
  desk.answer(:same, now)
  expect desk.in_hand() == "B and C" and desk.focus?.mismatch == Pair.of(0, 2)
}
