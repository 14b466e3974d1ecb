import extra/tui { Frame }
import ./catalog
import ./desk { Desk }
import ./keyboard { down, end, enter, escape, home, left, open_row, page_down, right }
import ./likeness
import ./merge
import ./pair { Pair }
import ./profile { Profile }
import ./recheck { Change, Recheck }
import ./review { Inheritance, Review }

const bolts = "sku,name,bin\nA1,BOLT HEX M8x40 ZN,7\nB2,\"Hex bolt, zinc, M8 x 40\",9\n"
const nuts = "sku,name\nA,Wing nut brass M8\nB,Wing nut M8\nC,Wing nut nylon M8\n"

fn app_of(text: Str, min_score: Int = 40) -> App {
  parts = catalog.parse(text)
  App { desk: Desk(parts, Review.empty(parts.records.size), min_score), title: "parts.csv" }
}

fn render(edit session: ui.Session, edit state: App) -> Frame {
  session.render((edit provider) => with ui.View = edit provider {
    show(edit state, Moment.epoch())
  })
}

fn frame_after(text: Str, keys: Str) -> Frame {
  var state = app_of(text), session = ui.Session.new((80, 24), look.theme)
  session.send_keys(keys, uses_alt: false)
  render(edit session, edit state)
}

fn screen_after(text: Str, keys: Str) -> Text { frame_after(text, keys).text() }

test "two records are side by side, with the reasons" {
  screen = screen_after(bolts, "")
  expect screen.lines()
    .any(line => line.contains("  BOLT HEX M8x40 ZN") and line.contains("● Hex bolt, zinc"))
  expect screen.contains("100 SURE")
    and screen.contains("ZN = zinc")
    and screen.contains("1 to review")
}

test "a size that differs is red on both sides" {
  frame = frame_after("sku,name\nA,Hex bolt M8\nB,Hex bolt M10\n", "")
  red = frame.runs()
    .flat_map(row => row)
    .filter(run => run.style.color is :red and run.style.underline)
  expect red.map(run => run.text) == ["M8", "M10"] and frame.text().contains("DOUBTFUL")
}

test "the arrows pick a value" {
  expect screen_after(bolts, "").contains("● 7")
  screen = screen_after(bolts, "{down}{down}{right}")
  expect screen.contains("● 9") and not screen.contains("● 7")
  expect screen_after(bolts, "{down}{down}{right}{left}").contains("● 7")
}

test "single keys answer and undo" {
  expect screen_after(bolts, "y").contains("clean catalog of 1 part")
  expect screen_after(bolts, "n").contains("clean catalog of 2 parts")
  expect screen_after(bolts, "p").contains("You postponed this pair.")
  expect screen_after(bolts, "yu").contains("Undone: accepted A1 and B2.")
}

test "a conflict is shown, and other keys don't get past it" {
  expect screen_after(nuts, "ypn").contains("which you called different")
  screen = screen_after(nuts, "ypnyynu")
  expect screen.contains("A and C can't be both different") and screen.contains("A = B = C")
  expect screen_after(nuts, "ypny{each(enter, escape)}").contains("Nothing was changed.")
  expect screen_after(nuts, "ypny{down}{enter}").contains("clean catalog of 1 part")
}

test "an answer can be changed from the list of pairs" {
  screen = screen_after(nuts, "yyl")
  expect screen.count("accepted") == 2 and screen.count("joined") == 1
  expect screen_after(nuts, "yyl{enter}").contains("You accepted this pair.")
  expect screen_after(nuts, "yyl{enter}n").contains("3 records → 2 parts")
}

test "calling joined records different is a conflict too" {
  expect screen_after(nuts, "yyl{down}{down}{enter}n")
    .contains("Just now you called these different")
}

test "a large cluster shows each value once, and the arrows change which survives" {
  text = "sku,name,unit\n" + "X,Wing nut M8,each\n".repeat(39) + "Y,Wing nut M8,box\n"
  merged = "y".repeat(39)
  expect screen_after(text, "{merged}c").contains("40 records X  Wing nut M8")

  opened = "{merged}c{enter}{down}{down}"
  expect screen_after(text, opened).contains("39× X, X")
  expect screen_after(text, "{opened}{each(left, right)}").contains("● box")
  expect screen_after(text, "{opened}{right}u").contains("● each")
}

test "a record is split off from a cluster's own pairs" {
  text = "{nuts}D,Valve 1 in\nE,Valve 1 in\n"
  expect screen_after(text, "yyyc{enter}l").contains("3 pairs")
  expect screen_after(text, "yyyc{enter}l{enter}n").contains("5 records → 3 parts")
}

type Dimension = Int where 1 <= it <= 120

const messy = "sku,name,bin\nA,Wing nut M8,1\n,Wing nut,\nA,Nut wing M10,3\n,WING NUT,\nE,\"Écrou\nwing nut\",5\n"

test "whatever is pressed, a cluster is shown as it would be saved" (
  choices: List<u8>,
  columns: Dimension,
  rows: Dimension,
) {
  var state = app_of(messy, 0), session = ui.Session.new((columns, rows), look.theme)
  _ = render(edit session, edit state)
  for choice in choices.first_items(60) {
    events = session.active_events().filter(event => event is not :key(:char('q'), _))
    session.send_event(events[choice % events.size])
    _ = render(edit session, edit state)

    saved = merge.clusters(state.desk.parts, state.desk.decisions)
    if state.screen is :cluster | :cluster_field { expect saved.has(state.clusters[state.cluster]) }
    if state.desk.focus is some(focus) {
      var accepted = copy state.desk
      accepted.answer(:same, Moment.epoch())
      if accepted.dispute is none {
        expect merge.clusters(accepted.parts, accepted.decisions).has(focus.merged)
      }
    }
  }
}

// A pair's score, straight from its two records.
fn own_score(parts: catalog.Catalog, pair: Pair) -> Int {
  likeness.compare(Profile(parts, pair.first), Profile(parts, pair.second)).score
}

test "whatever is pressed, each pair is shown with its own score, and a conflict changes nothing" (
  choices: List<u8>,
) {
  var state = app_of(messy, 0), session = ui.Session.new((100, 30), look.theme)
  session.send_keys(each("", "nyy"), uses_alt: false)
  _ = render(edit session, edit state)
  for choice in choices.first_items(60) {
    events = session.active_events().filter(event => event is not :key(:char('q'), _))
    event = events[choice % events.size]
    before = copy state.desk
    session.send_event(event)
    lines = render(edit session, edit state).text().lines().map(line => copy line)

    parts = state.desk.parts
    if before.dispute is not none and event is not :key(:enter, _) {
      expect state.desk.decisions == before.decisions
    }

    if state.desk.dispute is not none {
      expect lines[2].contains("can't be both different and in one cluster")
    } else if state.screen is :pair and state.desk.focus is some(focus) {
      score = own_score(parts, focus.pair)
      expect lines[1].starts_with(" {score} {likeness.band(score).name.upper_ascii()} ")
      expect lines[3].words().filter_map(word => word.trim_suffix(",").to_int()).first()
        == parts.records[focus.pair.first].line
      expect lines[3].contains("Line {parts.records[focus.pair.second].line}")
    } else if state.screen is :queue {
      scores = state.listed.map(candidate => own_score(parts, candidate.pair))
      expect scores.reversed().is_sorted()
      for at, candidate in state.listed {
        expect lines[at + 2].words().filter_map(word => word.to_int()).first() == scores[at]
        expect [candidate.pair.first, candidate.pair.second].all(record => {
          lines[at + 2].contains(
            "{state.desk.parts.name(record)} {parts.description(record).cut('\n').0}"
          )
        })
      }
    }
  }
}

test "on a small terminal, the reasons leave room for the records" {
  var state = app_of("sku,name\nA,Nut M8 brass red LH\nB,Wing nut M10 nylon blue RH\n", 0)
  var session = ui.Session.new((60, 16), look.theme)
  screen = render(edit session, edit state).text()
  expect screen.contains("Nut M8 brass") and screen.contains("Different thread")
}

test "a conflict tells apart records that share a part number" {
  screen = screen_after("sku,name,bin\nX,Wing nut M8,1\nX,Wing nut M8,2\nX,Wing nut M8,3\n", "nyy")
  expect screen.contains("X (line 2) = X (line 4) = X (line 3)")
}

// A catalog of like records with these part numbers. Each was accepted with the next, and the clerk
// has just called the first and the last different.
fn app_in_conflict(numbers: [Text]) -> App {
  var state = app_of("sku,name\n" + numbers.map(number => "{number},Wing nut M8\n").join(""))
  for second in 1..numbers.size {
    state.desk.open(Pair.of(second - 1, second))
    state.desk.answer(:same, Moment.epoch())
  }

  state.desk.open(Pair.of(0, numbers.size - 1))
  state.desk.answer(:different, Moment.epoch())
  state
}

test "a long chain leaves room for the answer that would be taken back" {
  var state = app_in_conflict(List.filled_by(100, at => "PART-{at.zero_pad(6)}"))
  var session = ui.Session.new((80, 24), look.theme)
  expect render(edit session, edit state).text().contains("PART-000099  Wing nut M8")
}

type Number = Int where 0 <= it < 4
type Numbers = List<Number> where 3 <= it.size <= 12

test "in any conflict, the chosen answer's two records are on the screen, named as no others are" (
  drawn: Numbers,
  is_long: Bool,
) {
  kinds = ["", "A-1", "B-2", "LONG-PART-NUMBER-0003"]
  numbers =
    List.filled_by(if is_long { 60 } else { drawn.size }, at => copy kinds[drawn[at % drawn.size]])
  var state = app_in_conflict(numbers), session = ui.Session.new((80, 24), look.theme)
  pairs = state.desk.dispute?.pairs() else panic("there's a conflict")
  var named = Map<Text, Size>()
  session.send_keys(home, uses_alt: false)
  for pair in pairs.first_items(13) {
    lines = render(edit session, edit state).text().lines().map(line => copy line)
    at = lines.find_where(line => line.contains("> ")) else panic("an answer is chosen")
    for offset, record in [pair.first, pair.second] {
      line = lines[at + 1 + offset]
      expect line.contains(numbers[record]) and line.contains("Wing nut M8")
      expect named.get_or_insert(line.cut_text("Wing").0, record) == record
    }

    session.send_keys(down, uses_alt: false)
  }
}

const same_nuts = "sku,name\nA,Hex nut M8 zinc\nB,Hex nut M8 zinc\nC,Hex nut M8 zinc\n"

test "postponing a rejected pair leaves it rejected, so joining it is still a conflict" {
  keys = "n{open_row(0)}p"
  listed = screen_after(same_nuts, "{keys}l")
  expect listed.lines()[2].contains("rejected") and listed.contains("2 to review  0 postponed")
  expect screen_after(same_nuts, keys).contains("A and B are still rejected.")
  expect screen_after(same_nuts, "{keys}yy").contains("A and B can't be both different")
}

test "postponing an accepted pair leaves it merged, and is no step to undo" {
  keys = "y{open_row(0)}p"
  screen = screen_after(same_nuts, keys)
  expect screen.contains("3 records → 2 parts") and screen.contains("A and B are still accepted.")
  expect screen_after(same_nuts, "{keys}u").contains("3 records → 3 parts")
}

test "the ends of two long notes can be read, on the pair and in its cluster" {
  note = "Supplied in boxes for general use in the workshop and on site. ".repeat(10)
  text = "sku,name,Notes\nA,Hex nut M8 zinc,{note}Right hand.\nB,Hex nut M8 zinc,{note}Left hand.\n"
  on_notes = "{each("", "yc{enter}")}{down}{down}"
  screen = screen_after(text, "{on_notes}v{end}")
  expect screen.contains("Right") and screen.contains("Left") and screen.count("hand.") == 2
  expect screen_after(text, on_notes).contains("v\u{a0}view")
  expect screen_after(text, "{on_notes}v{end}{escape}") == screen_after(text, on_notes)
}

type WordCount = Int where 1 <= it <= 150
type Room = Int where 0 <= it <= 30

table Gap    | text: Str {
  space      | " "
  line_break | "\n"
  nothing    | ""
}

// Characters that are all different, so each can be looked for wherever a line breaks.
fn ideographs(record: Size, count: WordCount) -> List<Char> {
  List.filled_by(
    count,
    at => Char.of(u32(0x4e00 + 200 * record + at)) else panic("it's an ideograph"),
  )
}

test "all of any value comes into view by scrolling, and reading it changes nothing" (
  values: [(WordCount, Gap); 3],
  room: (Room, Room),
  is_by_page: Bool,
) {
  var text = "sku,name,Notes\n", unseen = List<Char>()
  for record, (count, gap) in values {
    marks = ideographs(record, count)
    text.add("N{record},Wing nut M8,\"{marks.map(mark => "note{mark}").join(gap.text)}\"\n")
    unseen.append(marks)
  }

  // On the last pair, the note that survives is from the third record of the cluster.
  opening = each("yyl{end}{enter}", "yyc{enter}")
  var state = app_of(text), session = ui.Session.new((50 + room.0, 12 + room.1), look.theme)
  session.send_keys("{opening}{down}{down}", uses_alt: false)
  _ = render(edit session, edit state)
  before = copy state.desk
  session.send_keys("v", uses_alt: false)
  var last = ""
  loop {
    screen = render(edit session, edit state).text()
    if screen == last { break }
    unseen.retain(mark => not screen.contains("{mark}"))
    last = screen
    session.send_keys(if is_by_page { page_down } else { down }, uses_alt: false)
  }

  expect unseen.is_empty()
  expect state.desk.decisions == before.decisions and state.desk.focus == before.focus
}

// A and B were accepted before, when A had these values under Notes, a column that's gone.
fn asked_again_after(keys: Str, earlier: [Text] = ["M8"]) -> Text {
  parts = catalog.parse("sku,name\nA,Hex nut M10 zinc\nB,Hex nut M8 zinc\n")
  changes = earlier.map(was => Change { record: 0, heading: "Notes", was, now: "" })
  decisions = Review(2, [], Inheritance { rechecks: [Recheck { pair: Pair.of(0, 1), changes }] })
  var state = App { desk: Desk(parts, decisions, 90), title: "parts.csv" }
  var session = ui.Session.new((80, 24), look.theme)
  session.send_keys(keys, uses_alt: false)
  render(edit session, edit state).text()
}

test "a pair that's asked again is queued, and says why until it's accepted or rejected" {
  (keys, is_asked) =
    each(("", true), ("p", true), ("yl{enter}", false), ("nl{enter}", false), ("yu", true))
  screen = asked_again_after(keys)
  expect screen.contains("45 DOUBTFUL")
  expect screen.contains("You accepted this pair before") == is_asked
  expect screen.contains(`A was "M8" under Notes`) == is_asked
}

test "long changes don't hide a clash, and can be read in full" {
  notes = List.filled_by(9, at => "{"Supplied in boxes. ".repeat(30)}End{at}")
  screen = asked_again_after("", notes)
  expect screen.contains("Different thread: M10 vs M8") and screen.contains("Hex nut M10 zinc")
  expect asked_again_after("v{end}", notes).contains("End8")
}

test "`a` is among the pair's keys, which still take two rows" {
  rows = screen_after(bolts, "").replace("\u{a0}", " ").lines().last_items(2).map(row => copy row)
  expect rows[0].starts_with("y accept  n reject  p postpone  a accept all sure  ")
  expect rows[1].starts_with("v view in full")
}

test "`a` accepts a pair that scores 94, and not one that scores 85" {
  (name, score, notice) = each(
    ("Hex blot M8x40 znic", "94 SURE", "Accepted 1 sure pair."),
    ("Hex bolt M8x40", "85 LIKELY", "No sure pairs to accept."),
  )
  text = "sku,name\nA,{name}\nB,Hex bolt M8x40 zinc\n"
  expect screen_after(text, "").contains(score)
  expect screen_after(text, "a").contains(notice)
  expect screen_after(text, "aa").contains("No sure pairs to accept.")
}

test "`a` does nothing in a list, a cluster, a field or a conflict" {
  keys = each("l", "c", "yc{enter}", "v", "nyy")
  text = "{same_nuts}D,Ball bearing 6204\nE,BRG BALL 6204\n"
  expect screen_after(text, "{keys}a") == screen_after(text, keys)
}

// The part numbers, makers and maker's numbers that records of one bearing may have.
const part_numbers = ["", "", "P1", "P2"]
const makers = ["", "", "SKF", "SKF GmbH", "SKF AB", "FAG", "Bosch", "Busch"]
const maker_numbers = ["", "", "", "6204-2RS", "6204 2rs", "62042RS", "6204-ZZ"]

data Source { part_number: Str, maker: Str, maker_number: Str }

fn bearings(sources: [Source]) -> Text {
  rows = sources.map(one => "{one.part_number},Ball bearing 6204,{one.maker},{one.maker_number}\n")
  "sku,name,Maker,MPN\n{rows.join("")}"
}

fn are_sure(a: Source, b: Source) -> Bool {
  parts = catalog.parse(bearings([a, b]))
  likeness.compare(Profile(parts, 0), Profile(parts, 1)).score >= 90
}

// What keeps two of those records from being sure, going by their scores alone.
fn what_differs(a: Source, b: Source) -> Str? {
  if are_sure(a, b) { return none }
  if are_sure(Source { ..a, maker: "" }, b) { return "makers" }
  if are_sure(Source { ..a, maker_number: "" }, b) { return "maker's numbers" }
  "makers and maker's numbers"
}

// The warnings that would be true of a pair. Two lone records need none.
fn true_warnings(work: Desk, sources: [Source], pair: Pair) -> List<Text> {
  if work.decisions.is_joined(pair) { return [] }
  members = work.decisions.members_around(pair)
  var warnings = List<Text>()
  for at, b in members {
    for a in members[..at] {
      if members.size == 2 or work.decisions.is_joined(Pair.of(a, b)) { continue }
      what = what_differs(sources[a], sources[b]) else continue
      warnings.push("Accepting would join {work.parts.names(Pair.of(a, b))}, whose {what} differ")
    }
  }

  warnings
}

type Bearing = Int where 0 <= it < 6
type Acceptances = List<(Bearing, Bearing)> where it.size <= 4

test "records that their makers keep from being sure are joined only by `y`, after a warning" (
  drawn: [[u8; 3]; 6],
  acceptances: Acceptances,
) {
  sources = drawn[..].map(one => Source {
    part_number: part_numbers[one[0] % part_numbers.size],
    maker: makers[one[1] % makers.size],
    maker_number: maker_numbers[one[2] % maker_numbers.size],
  })

  var state = app_of(bearings(sources)), session = ui.Session.new((120, 40), look.theme)
  for (a, b) in acceptances {
    if a == b { continue }
    state.desk.open(Pair.of(a, b))
    screen = render(edit session, edit state).text()
    warnings = true_warnings(state.desk, sources, Pair.of(a, b))
    expect screen.contains("Accepting would join") == not warnings.is_empty()
    expect warnings.is_empty() or warnings.any(warning => screen.contains(warning))
    state.desk.answer(:same, Moment.epoch())
    expect state.desk.decisions.is_joined(Pair.of(a, b))
  }

  before = copy state.desk.decisions
  state.desk.accept_sure_pairs(Moment.epoch())
  expect state.desk.queue.size == 15
  for candidate in state.desk.queue {
    pair = candidate.pair
    if state.desk.decisions.is_joined(pair) {
      expect candidate.score >= 90 or before.is_joined(pair)
    } else {
      expect candidate.score < 90 or not true_warnings(state.desk, sources, pair).is_empty()
    }
  }
}

test "a maker or maker's number that's blank or a placeholder differs from nothing" {
  nothing = each("", " ", "\u{a0}", "\u{200b}", "-", "\u{2014}", "N/A", "unknown", "TBD\u{200b}")
  skf = Source { part_number: "", maker: "SKF", maker_number: "6204-2RS" }
  blank = Source { part_number: "", maker: nothing, maker_number: nothing }
  expect screen_after(bearings([skf, blank, blank]), "a").contains("3 records → 1 part")
}

const two_makers =
  "sku,name,Maker,bin\nA,Hex bolt zinc,SKF,M8\nB,Hex bolt zinc,,\nC,Hex bolt zinc,FAG,M10\n"

// What follows each "Accepting would join" on the screen.
fn warnings_on(screen: Str) -> List<Text> {
  screen.lines()
    .filter_map(line => line.cut_text("Accepting would join ").1)
    .map(rest => copy rest.trim_suffix("│").trim())
}

test "a pair that `a` leaves shows each of its warnings, with sizes above makers" {
  screen = screen_after(two_makers, "a")
  expect screen.contains("Accepted 1 sure pair. Left 1 with a warning for you to review.")
  expect screen.contains("Line 3, in a cluster of 2") and screen.contains("Line 4")
  expect warnings_on(screen)
    == ["A and C, whose sizes or kinds differ", "A and C, whose makers differ"]
}

test "only the warning about makers can name the pair in hand" {
  screen = screen_after(two_makers, "al{end}{enter}")
  expect screen.contains("85 LIKELY") and warnings_on(screen) == ["A and C, whose makers differ"]
}

test "two records that were called different aren't also said to differ in size" {
  rejected = "al{end}{enter}n"
  expect warnings_on(screen_after(two_makers, rejected))
    == ["A and C, which you called different", "A and C, whose makers differ"]
  expect screen_after(two_makers, "{rejected}a")
    .contains("No sure pairs to accept. Left 1 with a warning for you to review.")
  expect screen_after(two_makers, "{rejected}ay").contains("A and C can't be both different")
}
