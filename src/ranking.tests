import graph
import ./fixtures { profiles_of }
import ./sample

test "on the sample, the index finds what comparing every pair would, in the same order" {
  profiles = profiles_of(sample.text())
  var expected = List<Candidate>()
  for first in 0..profiles.size {
    for second in first + 1..profiles.size {
      expected.push(score(profiles, Pair { first, second }))
    }
  }

  expected.retain(candidate => candidate.score >= 50)
  expected.sort_by(candidate => -candidate.score)
  expect rank(profiles, 50) == expected
}

test "on the sample, every duplicate is queued, and every sure match is a duplicate" {
  rows = sample.rows()
  queue = rank(profiles_of(sample.text()), 50)
  for first, row in rows {
    for second in first + 1..rows.size {
      found = queue.first_where(candidate => candidate.pair == Pair { first, second })
      if row.part == rows[second].part {
        expect found is not none
      } else {
        expect found.map(candidate => likeness.band(candidate.score)) != :sure
      }
    }
  }
}

// Ways to write four words. Some keep neither end of the word.
const spellings = [
  ["grommet", "GRMT", "gromet"],
  ["rubber", "RBR", "ruber"],
  ["plug", "PLG", "pulg"],
  ["washer", "WSHR", "wahser"],
]

type Spelling = Int where 0 <= it < 3

table Dimension | text: Str {
  missing       | ""
  metric        | "20 mm"
  converted     | "2 cm"
  plain         | "20"
  thread        | "M8"
}

data Entry { words: [Spelling?; 4], is_reversed: Bool, size: Dimension }
type Entries = List<Entry> where it.size <= 12

fn Entry.text(self) -> Text {
  var terms: List<Text> = [@size.text]
  for word, spelling in @words {
    if spelling is some(at) { terms.push(spellings[word][at]) }
  }

  if @is_reversed { terms.reverse() }
  terms.join(" ")
}

test "a pair is queued even if every word is abbreviated or misspelled" {
  (left, right) = each(("GRMT RBR", "Rubber grommet"), ("Pulg, rubber", "RBR PLG"))
  expect rank(profiles_of("sku|name\nA|{left}\nB|Valve\nC|{right}\n"), 50)
      .map(candidate => candidate.pair)
    == [Pair.of(0, 2)]
}

test "in a small catalog, the index misses no likely pair, however it's spelled" (
  entries: Entries,
) {
  profiles = profiles_of("sku,name\n" + entries.map(entry => ",{entry.text()}\n").join(""))
  var expected = List<Candidate>()
  for first in 0..profiles.size {
    for second in first + 1..profiles.size {
      given = likeness.compare(profiles[first], profiles[second]).score
      if given >= 70 {
        expected.push(Candidate { pair: Pair { first, second }, score: given })
      }
    }
  }

  expect rank(profiles, 70) == expected.sorted_by(candidate => -candidate.score)
}

test "each of many identical records is paired with the next" {
  queue = rank(profiles_of("sku,name\n" + ",Hex bolt M8\n".repeat(100)), 50)
  for first in 0..99 {
    expect queue.any(candidate => candidate.pair == Pair.of(first, first + 1))
  }
}

test "a repeated part number is queued, and so is a pair that's already known" {
  profiles = profiles_of("sku,name\nA,bolt\nB,valve\nA,gasket\n")
  expect rank(profiles, 50, [Pair.of(0, 1)]).map(candidate => candidate.pair)
    == [Pair.of(0, 2), Pair.of(0, 1)]
}

expect rank([], 50).is_empty()

test "two spellings of a part are paired, although each was entered many times" {
  text = "sku,name\n" + ",Hex bolt zinc M8\n".repeat(26) + ",Hex bolr zinc M8\n".repeat(26)
  expect rank(profiles_of(text), 90).any(one => one.pair.first < 26 <= one.pair.second)
}

type RowCount = Int where 1 <= it <= 40
type Groups = List<(Entry, RowCount)> where it.size <= 5

test "however often records are repeated, accepting the queue merges every likely pair" (
  groups: Groups,
  is_interleaved: Bool,
) {
  var rows = List<(Int, Text)>()
  for (entry, row_count) in groups {
    for turn in 0..row_count { rows.push((turn, ",Cap {entry.text()}\n")) }
  }

  if is_interleaved { rows.sort_by_int(row => row.0) }
  profiles = profiles_of("sku,name\n" + rows.map(row => row.1).join(""))
  var clusters = graph.UnionFind.new()
  for candidate in rank(profiles, 70) {
    _ = clusters.union(candidate.pair.first, candidate.pair.second)
  }

  labels = clusters.labels(profiles.size)
  for first in 0..profiles.size {
    for second in first + 1..profiles.size {
      if labels[first] != labels[second] {
        expect score(profiles, Pair { first, second }).score < 70
      }
    }
  }
}

// Two families of `count` parts, whose first members have these part and maker's numbers.
fn two_families(count: Size, first: Str, second: Str) -> List<Profile> {
  var text = "sku,mpn,name\n"
  for (numbers, name) in [(first, "Ball bearing sealed steel"), (second, "Deep groove race unit")] {
    text.add("{numbers},{name}\n")
    for size in 1..count { text.add(",,{name} {size}\n") }
  }

  profiles_of(text)
}

test "records that share a maker's number are queued, although each has closer relatives" {
  expect rank(two_families(40, "A,Z9", "B,Z9"), 70).any(one => one.pair == Pair.of(0, 40))
}

test "every two records that share a number are scored, whatever else is in the catalog" (
  groups: Groups,
  numbers: List<(u8, Spelling, Bool)>,
) {
  var rows = List<[Text; 3]>()
  for family, (entry, row_count) in groups {
    for size in 0..row_count {
      rows.push(["", "", "{entry.text()} {"jqvz"[family % 4..]} {size}"])
    }
  }

  if rows.is_empty() { return }
  for (row, number, is_makers) in numbers.first_items(neighbor_count) {
    rows[row % rows.size][if is_makers { 1 } else { 0 }] = "N{number}"
  }

  text = "sku,mpn,name\n" + rows.map(row => row.join(",") + "\n").join("")
  queued = Set.of(rank(profiles_of(text), 0).map(candidate => candidate.pair))
  for second, row in rows {
    for first, other in rows[..second] {
      if [0, 1].any(column => row[column] != "" and row[column] == other[column]) {
        expect queued.has(Pair { first, second })
      }
    }
  }
}

// What may tell apart the records that share a description. `cells` are those under sku, name,
// Width, Height, Brand, MPN and "Bore mm". A * stands for the wording, an N for the variant's
// number, and a _ for where a unit may be written.
table Variation | cells: Str {
  bore          | "|*|||||N_"
  two_bores     | "|*|||||N_ x 200_"
  brand         | "|*|||BNNNN||"
  maker_number  | "|*||||K-N|"
  split_number  | "|*||||S|"
  part_number   | "HB-MN|*|||||"
  column_order  | "|*|O|||"
}

// Wordings that are sure with each other, and then one that has their words and sizes but isn't.
const wordings = [
  ["O-ring NBR black", "Black O-ring, NBR", "ORING BLK NITRILE", "O-ring NBR black X"],
  ["Steel shim 20x3", "SHIM STL 20 x 3", "20 x 3 steel shim", "Steel shim 3x20"],
  ["Glass fuse 5A 250V", "FUSE 250V 5A GLASS", "Fuse, glass, 5 amp, 250 V", "Glass fuse 5V 250A"],
  ["Steel pin 20 mm", "Steel pin 2 cm", "PIN STL 20MM", "Steel pin 20 in"],
  ["Steel pin 20 mm", "Steel pin 20", "PIN STL 20", "Steel pin 20 L"],
  [
    "Nylon bush ID 10 OD 12",
    "Bush, nylon, ID 10, OD 12",
    "NYL BUSH ID10 OD12",
    "Nylon bush OD 10 ID 12",
  ],
]

type Variant = Int where 0 <= it < 30
type Repeats = List<(Variant, Spelling, Bool)> where it.size <= 6

fn Variation.row(self, variant: Variant, wording: Str, has_unit: Bool) -> Text {
  // Each variant has its own way to part six digits, or to share them between two columns.
  split = List.filled_by(5, at => "{at + 1}{if (variant >> at) % 2 == 1 { "-" } else { "" }}")
  columns = [0, 1].map(
    side => [0, 1, 2, 3, 4]
      .filter(at => ((variant + 1) >> at) % 2 == side)
      .map(at => "{71 + at}")
      .join(" ")
  )

  cells = @cells
    .replace("S", "{split.join("")}6")
    .replace("O", columns.join("|"))
    .replace("N", "{variant + 10}")
    .replace("_", if has_unit { " mm" } else { "" })
  "{cells.replace("*", wording)}\n"
}

test "a variant's rows are linked by sure pairs, whatever tells it from the many others" (
  repeats: Repeats,
  has_lookalikes: Bool,
) {
  set_time_limit(120s)
  (variation, ways) = (each(Variation.all), each(wordings))
  var rows = List<(Variant?, Text)>()
  for variant in 0..30 {
    if has_lookalikes { rows.push((none, variation.row(variant, ways[3], false))) }
  }

  for variant in 0..30 { rows.push((variant, variation.row(variant, ways[0], false))) }
  for (variant, way, has_unit) in repeats {
    rows.push((variant, variation.row(variant, ways[way], has_unit)))
  }

  profiles =
    profiles_of("sku|name|Width|Height|Brand|MPN|Bore mm\n" + rows.map(row => row.1).join(""))
  var clusters = graph.UnionFind.new()
  for candidate in rank(profiles, 90) {
    (a, b) = (candidate.pair.first, candidate.pair.second)
    if rows[a].0 == rows[b].0 { _ = clusters.union(a, b) }
  }

  labels = clusters.labels(profiles.size)
  for second, row in rows {
    for first, other in rows[..second] {
      if row.0 is not none and row.0 == other.0 { expect labels[first] == labels[second] }
    }
  }
}
