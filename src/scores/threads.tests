// M8 and M10 are never a sure match, wherever and however they're written.
import ../catalog { Headings }
import ../likeness { Score, band }
import ./helpers { Diameter, Phrase, first_score, score_of }

// A column of each role, and two whose headings aren't recognized.
const any_headings = ["sku", "name", "thread", "mfr", "mpn", "Thread Size", "Dia"]

// Scores two bolts that share a maker's number, and each have some more text in one column.
fn score_bolts(left: (Size, Text), right: (Size, Text)) -> Score {
  var text = "{any_headings.join("|")}\n"
  for (column, extra) in [left, right] {
    var cells: List<Text> = ["", "Hex bolt zinc", "", "", "B7", "", ""]
    cells[column].add(" {extra}")
    text.add("{cells.join("|")}\n")
  }

  first_score(text)
}

// Ways to write a thread, and what may come just before it. A _ stands for its diameter.
const thread_spellings = ["M_", "m _", "M-_", "M_x40", "M _ x 40", "M-_x40", "Ｍ_", "\u{41c}_"]

// What both bolts may say as well.
const distractions = ["", "M10", "M6 hole", "M8/M10", "grade 8, 10 pack"]

test "no wording makes two threads a sure match" (
  before: List<Phrase>,
  after: List<Phrase>,
  a: Diameter,
  b: Diameter,
) {
  (start, end) =
    (before.map(phrase => phrase.text).join(" "), after.map(phrase => phrase.text).join(" "))
  score = score_of("{start} M{a} {end}|B7", "{start} M{b} {end}|B7", "name|mpn")
  expect (band(score) is :sure) == (a == b)
}

test "a thread counts although it's spaced, dashed or stuck to something" {
  cell = each("DIN 934 M _", "M-_", "4xM_", "HBM_X40")
  (left, right) = (cell.replace("_", "8"), cell.replace("_", "10"))
  expect band(score_of("Hex bolt zinc|{left}", "Hex bolt zinc|{right}", "name|Notes")) is :likely
}

const thread_leads = [
  "", "DIN 934 ", "8.8 ", "A2 ", "2 m ", "4x", "4 x ", "M70x", "HB-", "(", "nut,",
]

test "two threads are never a sure match, however they're written" (a: Diameter, b: Diameter) {
  written = thread_leads[..].flat_map(lead => thread_spellings.map(one => "{lead}{one}"))
  for text in written + ["HBM_X40", "boltm_x40"] {
    (left, right) = (text.replace("_", "{a}"), text.replace("_", "{b}"))
    for column in 0..any_headings.size {
      expect (band(score_bolts((column, left), (column, right))) is :sure) == (a == b)
    }
  }
}

test "two threads are never a sure match, whichever columns give them" (a: Diameter, b: Diameter) {
  for left in 0..any_headings.size {
    for right in 0..any_headings.size {
      is_sure = band(score_bolts((left, "M{a}"), (right, "M{b}"))) is :sure
      if a != b { expect not is_sure } else if left == right { expect is_sure }
    }
  }
}

test "a serial number isn't a thread, and bins in different columns don't outweigh a description" {
  rows = each(
    "M1001|Hex bolt zinc||\nM1002|Hex bolt zinc||",
    "M001|Hex bolt zinc||\nM002|Hex bolt zinc||",
    "M3|Hex bolt M8|M5|\nM4|Hex bolt M8||M6",
  )
  expect first_score("sku|name|Bin|Old bin\n{rows}\n") == 100
}

test "a bin called M10 doesn't hide the M8 in a part number" {
  text = "sku|name|Bin\nHB-M8|Hex bolt zinc|M10\nHB-M10|Hex bolt zinc|M10\n"
  expect band(first_score(text)) is :likely
}

test "part numbers that give different threads hold a pair at 85, unless they're only M and digits" {
  description = each("Bolt, M6 hole", "Hex bolt M8x40 zinc", "Hex bolt M8")
  (left, right, expected) = each(
    ("HB-M8", "HB-M10", 85),
    ("M8x40", "M10x40", 85),
    ("M-3", "M-4", 85),
    ("M2.5", "M3.5", 85),
    ("AD-M8-M10", "AD-M8", 85),
    ("HB-M8", "BOLT-M8", 100),
    ("HB-M8", "B7", 100),
    ("HB-M1001", "HB-M1002", 100),
    ("M3", "M4", 100),
    (" m3", "Ｍ４ ", 100),
    ("HB-M8", "M4", 100),
  )
  expect first_score("sku|name\n{left}|{description}\n{right}|{description}\n") == expected
}

test "no description outweighs the threads in part numbers, however they're written" (
  a: Diameter,
  b: Diameter,
) {
  for distraction in distractions {
    for spelling in thread_spellings {
      rows =
        [a, b].map(size => "HB-{spelling.replace("_", "{size}")}|Hex bolt zinc {distraction}\n")
      expect first_score("sku|name\n{rows.join("")}") == if a == b { 100 } else { 85 }
    }
  }
}

test "M8 and M10 aren't sure, even if the name gives both or a column repeats their numbers" {
  expect score_of("Bolt 8.8 M 8|grade 8, 10 pack", "Bolt 8.8 M 10|grade 8, 10 pack", "name|size")
    == 85
  expect score_of("Hex bolt M8/M10|Zinc M8", "Hex bolt M8/M10|Zinc M10", "name|description") == 85
}

test "naming a column doesn't make a sure match of M8 and M10" {
  (left, right, headings) = each(
    ("HB-M8|Hex bolt zinc||M10", "HB-M10|Hex bolt zinc||M10", Headings { descriptions: ["Bin"] }),
    ("A|Hex bolt M8/M10|M8|", "B|Hex bolt M8/M10|M10|", Headings { descriptions: ["Thread"] }),
    ("A|Bolt, M6 hole|M8|", "B|Bolt, M6 hole|M10|", Headings { part_number: "Thread" }),
    ("A|Bolt, M6 hole|M8|", "B|Bolt, M6 hole||M10", Headings { others: ["Thread"] }),
    (
      "A|Bolt grade 8, 10 pack||HBM8X40",
      "B|Bolt grade 8, 10 pack||HBM10X40",
      Headings { descriptions: ["Bin"] },
    ),
  )
  expect first_score("sku|name|Thread|Bin\n{left}\n{right}\n", headings) == 85
}

type Place = Int where 0 <= it < 7
type Places = List<Place> where it.size <= 2

fn bolt_row(thread: (Place, Text), distraction: (Place, Str)) -> Text {
  var cells: List<Text> = ["", "Hex bolt zinc", "", "", "B7", "", ""]
  cells[distraction.0].add("; {distraction.1}")
  cells[thread.0].add("; {thread.1}")
  cells.join("|")
}

test "no way of naming columns makes a sure match of an M8 bolt and an M10 bolt" (
  places: [Place; 3],
  number: Place?,
  described: Places,
  others: Places,
) {
  (left, right, shared) = (places[0], places[1], places[2])
  headings = Headings {
    part_number: number.map(at => copy any_headings[at]),
    descriptions: described.map(at => copy any_headings[at]),
    others: others.map(at => copy any_headings[at]),
  }

  for distraction in distractions {
    // A bolt's own thread has a cell to itself.
    if distraction != "" and (shared == left or shared == right) { continue }
    for spelling in ["M_", "8.8 M _", "HBM_X40"] {
      a = bolt_row((left, spelling.replace("_", "8")), (shared, distraction))
      b = bolt_row((right, spelling.replace("_", "10")), (shared, distraction))
      text = "{any_headings.join("|")}\n{a}\n{b}\n"
      named = first_score(text, headings) catch _ { return }

      // A thread under a recognized heading outweighs what may be serial numbers and bins.
      is_outweighed = distraction.contains("M") and band(first_score(text)) is :sure
      expect is_outweighed or band(named) is not :sure
    }
  }
}

test "true duplicates stay sure when columns are named, or their threads change columns" {
  rows = each(
    "A|Hex bolt zinc M8||M5\nB|Hex bolt zinc|M8|M5",
    "HB-M8|Hex bolt zinc M8||\nB|Hex bolt zinc M8|M8|",
    "M1001|Hex bolt zinc M8||M5\nM1002|Hex bolt zinc M8||",
    "A|Cable 2 m 3 core||M5\nB|Cable 2 m 3 core||",
  )
  headings = Headings { part_number: "Teil", descriptions: ["Text", "Gewinde"] }
  expect first_score("Teil|Text|Gewinde|Bin\n{rows}\n", headings) == 100
  expect score_of("Thread adapter M8 M10|", "Thread adapter|M8 M10", "name|size") == 100
}
