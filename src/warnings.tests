import extra/term_ui as ui
import ./desk { Desk }
import ./keyboard { end, enter }
import ./look
import ./scores/helpers { first_score }
import ./view { app_of, render, screen_after }

data Source { part_number: Str, maker: Str, maker_number: Str }

fn bearings(sources: [Source]) -> Text {
  rows = sources.map(one => "{one.part_number},Ball bearing 6204,{one.maker},{one.maker_number}\n")
  "sku,name,Maker,MPN\n{rows.join("")}"
}

const two_makers =
  "sku,name,Maker,bin\nA,Hex bolt zinc,SKF,M8\nB,Hex bolt zinc,,\nC,Hex bolt zinc,FAG,M10\n"

// What follows each "Accepting would join" on the screen.
fn warnings_on(screen: Str) -> List<Text> {
  screen.lines()
    .filter_map(line => line.cut_text("Accepting would join ").1)
    .map(rest => copy rest.trim_suffix("│").trim())
}

test "a pair that `a` leaves shows each of its warnings, with sizes above makers" {
  screen = screen_after(two_makers, "a")
  expect screen.contains("Accepted 1 sure pair. Left 1 with a warning for you to review.")
  expect screen.contains("Line 3, in a cluster of 2") and screen.contains("Line 4")
  expect warnings_on(screen)
    == ["A and C, whose sizes or kinds differ", "A and C, whose makers differ"]
}

test "only the warning about makers can name the pair in hand" {
  screen = screen_after(two_makers, "al{end}{enter}")
  expect screen.contains("85 LIKELY") and warnings_on(screen) == ["A and C, whose makers differ"]
}

test "two records that were called different aren't also said to differ in size" {
  rejected = "al{end}{enter}n"
  expect warnings_on(screen_after(two_makers, rejected))
    == ["A and C, which you called different", "A and C, whose makers differ"]
  expect screen_after(two_makers, "{rejected}a")
    .contains("No sure pairs to accept. Left 1 with a warning for you to review.")
  expect screen_after(two_makers, "{rejected}ay").contains("A and C can't be both different")
}

test "a maker or maker's number that's blank or a placeholder differs from nothing" {
  nothing = each("", " ", "\u{a0}", "\u{200b}", "-", "\u{2014}", "N/A", "unknown", "TBD\u{200b}")
  skf = Source { part_number: "", maker: "SKF", maker_number: "6204-2RS" }
  blank = Source { part_number: "", maker: nothing, maker_number: nothing }
  expect screen_after(bearings([skf, blank, blank]), "a").contains("3 records → 1 part")
}

// The part numbers, makers and maker's numbers that records of one bearing may have.
const part_numbers = ["", "", "P1", "P2"]
const maker_names = ["", "", "SKF", "SKF GmbH", "SKF AB", "FAG", "Bosch", "Busch"]
const maker_numbers = ["", "", "", "6204-2RS", "6204 2rs", "62042RS", "6204-ZZ"]

fn are_sure(a: Source, b: Source) -> Bool { first_score(bearings([a, b])) >= 90 }

// What keeps two of those records from being sure, going by their scores alone.
fn what_differs(a: Source, b: Source) -> Str? {
  if are_sure(a, b) { return none }
  if are_sure(Source { ..a, maker: "" }, b) { return "makers" }
  if are_sure(Source { ..a, maker_number: "" }, b) { return "maker's numbers" }
  "makers and maker's numbers"
}

// The warnings that would be true of a pair. Two lone records need none.
fn true_warnings(work: Desk, sources: [Source], pair: Pair) -> List<Text> {
  if work.decisions.is_joined(pair) { return [] }
  members = work.decisions.members_around(pair)
  var warnings = List<Text>()
  for at, b in members {
    for a in members[..at] {
      if members.size == 2 or work.decisions.is_joined(Pair.of(a, b)) { continue }
      what = what_differs(sources[a], sources[b]) else continue
      warnings.push("Accepting would join {work.parts.names(Pair.of(a, b))}, whose {what} differ")
    }
  }

  warnings
}

type Bearing = Int where 0 <= it < 6
type Acceptances = List<(Bearing, Bearing)> where it.size <= 4

test "records that their makers keep from being sure are joined only by `y`, after a warning" (
  drawn: [[u8; 3]; 6],
  acceptances: Acceptances,
) {
  sources = drawn[..].map(one => Source {
    part_number: part_numbers[one[0] % part_numbers.size],
    maker: maker_names[one[1] % maker_names.size],
    maker_number: maker_numbers[one[2] % maker_numbers.size],
  })

  var state = app_of(bearings(sources)), session = ui.Session.new((120, 40), look.theme)
  for (a, b) in acceptances {
    if a == b { continue }
    state.desk.open(Pair.of(a, b))
    screen = render(edit session, edit state).text()
    warnings = true_warnings(state.desk, sources, Pair.of(a, b))
    expect screen.contains("Accepting would join") == not warnings.is_empty()
    expect warnings.is_empty() or warnings.any(warning => screen.contains(warning))
    state.desk.answer(:same, Moment.epoch())
    expect state.desk.decisions.is_joined(Pair.of(a, b))
  }

  before = copy state.desk.decisions
  state.desk.accept_sure_pairs(Moment.epoch())
  expect state.desk.queue.size == 15
  for candidate in state.desk.queue {
    pair = candidate.pair
    if state.desk.decisions.is_joined(pair) {
      expect candidate.score >= 90 or before.is_joined(pair)
    } else {
      expect candidate.score < 90 or not true_warnings(state.desk, sources, pair).is_empty()
    }
  }
}
