// What goes across the screens. Each screen's own tests are beside it, and use these helpers.
import extra/tui { Frame }
import ./catalog
import ./desk { Desk }
import ./keyboard { down, end, enter, escape, page_down }
import ./likeness
import ./merge
import ./pair { Pair }
import ./profile { Profile }
import ./review { Review }

pub const bolts = "sku,name,bin\nA1,BOLT HEX M8x40 ZN,7\nB2,\"Hex bolt, zinc, M8 x 40\",9\n"
pub const nuts = "sku,name\nA,Wing nut brass M8\nB,Wing nut M8\nC,Wing nut nylon M8\n"
pub const same_nuts = "sku,name\nA,Hex nut M8 zinc\nB,Hex nut M8 zinc\nC,Hex nut M8 zinc\n"
const messy = "sku,name,bin\nA,Wing nut M8,1\n,Wing nut,\nA,Nut wing M10,3\n,WING NUT,\nE,\"Écrou\nwing nut\",5\n"

pub fn app_of(text: Str, min_score: Int = 40) -> App {
  parts = catalog.parse(text)
  App { desk: Desk(parts, Review.empty(parts.records.size), min_score), title: "parts.csv" }
}

pub fn render(edit session: ui.Session, edit state: App) -> Frame {
  session.render((edit provider) => with ui.View = edit provider {
    show(edit state, Moment.epoch())
  })
}

pub fn frame_after(text: Str, keys: Str) -> Frame {
  var state = app_of(text), session = ui.Session.new((80, 24), look.theme)
  session.send_keys(keys, uses_alt: false)
  render(edit session, edit state)
}

pub fn screen_after(text: Str, keys: Str) -> Text { frame_after(text, keys).text() }

test "an answer can be changed from the list of pairs" {
  screen = screen_after(nuts, "yyl")
  expect screen.count("accepted") == 2 and screen.count("joined") == 1
  expect screen_after(nuts, "yyl{enter}").contains("You accepted this pair.")
  expect screen_after(nuts, "yyl{enter}n").contains("3 records → 2 parts")
}

test "`a` is among the pair's keys, which still take two rows" {
  rows = screen_after(bolts, "").replace("\u{a0}", " ").lines().last_items(2).map(row => copy row)
  expect rows[0].starts_with("y accept  n reject  p postpone  a accept all sure  ")
  expect rows[1].starts_with("v view in full")
}

test "`a` accepts a pair that scores 94, and not one that scores 85" {
  (name, score, notice) = each(
    ("Hex blot M8x40 znic", "94 SURE", "Accepted 1 sure pair."),
    ("Hex bolt M8x40", "85 LIKELY", "No sure pairs to accept."),
  )
  text = "sku,name\nA,{name}\nB,Hex bolt M8x40 zinc\n"
  expect screen_after(text, "").contains(score)
  expect screen_after(text, "a").contains(notice)
  expect screen_after(text, "aa").contains("No sure pairs to accept.")
}

test "`a` does nothing in a list, a cluster, a field or a conflict" {
  keys = each("l", "c", "yc{enter}", "v", "nyy")
  text = "{same_nuts}D,Ball bearing 6204\nE,BRG BALL 6204\n"
  expect screen_after(text, "{keys}a") == screen_after(text, keys)
}

test "the ends of two long notes can be read, on the pair and in its cluster" {
  note = "Supplied in boxes for general use in the workshop and on site. ".repeat(10)
  text = "sku,name,Notes\nA,Hex nut M8 zinc,{note}Right hand.\nB,Hex nut M8 zinc,{note}Left hand.\n"
  on_notes = "{each("", "yc{enter}")}{down}{down}"
  screen = screen_after(text, "{on_notes}v{end}")
  expect screen.contains("Right") and screen.contains("Left") and screen.count("hand.") == 2
  expect screen_after(text, on_notes).contains("v\u{a0}view")
  expect screen_after(text, "{on_notes}v{end}{escape}") == screen_after(text, on_notes)
}

type WordCount = Int where 1 <= it <= 150
type Room = Int where 0 <= it <= 30

table Gap    | text: Str {
  space      | " "
  line_break | "\n"
  nothing    | ""
}

// Characters that are all different, so each can be looked for wherever a line breaks.
fn ideographs(record: Size, count: WordCount) -> List<Char> {
  List.filled_by(
    count,
    at => Char.of(u32(0x4e00 + 200 * record + at)) else panic("it's an ideograph"),
  )
}

test "all of any value comes into view by scrolling, and reading it changes nothing" (
  values: [(WordCount, Gap); 3],
  room: (Room, Room),
  is_by_page: Bool,
) {
  var text = "sku,name,Notes\n", unseen = List<Char>()
  for record, (count, gap) in values {
    marks = ideographs(record, count)
    text.add("N{record},Wing nut M8,\"{marks.map(mark => "note{mark}").join(gap.text)}\"\n")
    unseen.append(marks)
  }

  // On the last pair, the note that survives is from the third record of the cluster.
  opening = each("yyl{end}{enter}", "yyc{enter}")
  var state = app_of(text), session = ui.Session.new((50 + room.0, 12 + room.1), look.theme)
  session.send_keys("{opening}{down}{down}", uses_alt: false)
  _ = render(edit session, edit state)
  before = copy state.desk
  session.send_keys("v", uses_alt: false)
  var last = ""
  loop {
    screen = render(edit session, edit state).text()
    if screen == last { break }
    unseen.retain(mark => not screen.contains("{mark}"))
    last = screen
    session.send_keys(if is_by_page { page_down } else { down }, uses_alt: false)
  }

  expect unseen.is_empty()
  expect state.desk.decisions == before.decisions and state.desk.focus == before.focus
}

type Dimension = Int where 1 <= it <= 120

test "whatever is pressed, a cluster is shown as it would be saved" (
  choices: List<u8>,
  columns: Dimension,
  rows: Dimension,
) {
  var state = app_of(messy, 0), session = ui.Session.new((columns, rows), look.theme)
  _ = render(edit session, edit state)
  for choice in choices.first_items(60) {
    events = session.active_events().filter(event => event is not :key(:char('q'), _))
    session.send_event(events[choice % events.size])
    _ = render(edit session, edit state)

    saved = merge.clusters(state.desk.parts, state.desk.decisions)
    if state.screen is :cluster | :cluster_field { expect saved.has(state.clusters[state.cluster]) }
    if state.desk.focus is some(focus) {
      var accepted = copy state.desk
      accepted.answer(:same, Moment.epoch())
      if accepted.dispute is none {
        expect merge.clusters(accepted.parts, accepted.decisions).has(focus.merged)
      }
    }
  }
}

// A pair's score, straight from its two records.
fn own_score(parts: catalog.Catalog, pair: Pair) -> Int {
  likeness.compare(Profile(parts, pair.first), Profile(parts, pair.second)).score
}

test "whatever is pressed, each pair is shown with its own score, and a conflict changes nothing" (
  choices: List<u8>,
) {
  var state = app_of(messy, 0), session = ui.Session.new((100, 30), look.theme)
  session.send_keys(each("", "nyy"), uses_alt: false)
  _ = render(edit session, edit state)
  for choice in choices.first_items(60) {
    events = session.active_events().filter(event => event is not :key(:char('q'), _))
    event = events[choice % events.size]
    before = copy state.desk
    session.send_event(event)
    lines = render(edit session, edit state).text().lines().map(line => copy line)

    parts = state.desk.parts
    if before.dispute is not none and event is not :key(:enter, _) {
      expect state.desk.decisions == before.decisions
    }

    if state.desk.dispute is not none {
      expect lines[2].contains("can't be both different and in one cluster")
    } else if state.screen is :pair and state.desk.focus is some(focus) {
      score = own_score(parts, focus.pair)
      expect lines[1].starts_with(" {score} {likeness.band(score).name.upper_ascii()} ")
      expect lines[3].words().filter_map(word => word.trim_suffix(",").to_int()).first()
        == parts.records[focus.pair.first].line
      expect lines[3].contains("Line {parts.records[focus.pair.second].line}")
    } else if state.screen is :queue {
      scores = state.listed.map(candidate => own_score(parts, candidate.pair))
      expect scores.reversed().is_sorted()
      for at, candidate in state.listed {
        expect lines[at + 2].words().filter_map(word => word.to_int()).first() == scores[at]
        expect [candidate.pair.first, candidate.pair.second].all(record => {
          lines[at + 2].contains(
            "{state.desk.parts.name(record)} {parts.description(record).cut('\n').0}"
          )
        })
      }
    }
  }
}
