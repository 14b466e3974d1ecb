// A single letter that makes another part, as in 316L and X-Large.
import ../likeness { band }
import ./helpers { Whole, score_of }

test "a letter after a number isn't overlooked, although it could be a unit" {
  (headings, left, right) = each(
    ("name", "Pipe stainless 316 DN25", "Pipe stainless 316L DN25"),
    ("name|Material", "Pipe DN25|316", "Pipe DN25|316L"),
    ("name", "Patch cable Cat6 2m", "Patch cable Cat 6 A 2m"),
    ("name", "Roller bearing 22210", "Roller bearing 22210K"),
    ("name", "Fuse glass 5 250V", "Fuse glass 5A 250V"),
  )
  expect score_of(left, right, headings) == 85
}

test "a unit after a number changes nothing if both records have it, or if it's several letters" {
  (headings, left, right) = each(
    ("name", "Patch cable Cat6A 2m", "CABLE PATCH CAT6A 2 M"),
    ("name", "Hex bolt M8x40mm zinc", "Hex bolt M8x40 zinc"),
    ("name|Voltage (V)", "Power relay DPDT|24", "Power relay DPDT|24V"),
    ("name|Voltage", "Power relay 24V|24", "Power relay 24V|"),
  )
  expect score_of(left, right, headings) == 100
}

const unit_letters = ["A", "g", "k", "K", "L", "l", "m", "M", "R", "V", "W", "Ω", "Ｖ"]
const longer_units = ["mm", "in", "\"", "'", "ft", "mA", "kV", "amp", "ohm", "kΩ", "㎜", "°", "%"]

// A _ stands for the number.
const lettered_rows = ["Steel part _||", "Steel part|_|", "_ steel part||B7", "Steel part _|_|B7"]

test "a number is never sure beside itself with one more letter, whichever letter and column" (
  whole: Whole,
) {
  number = each("{whole}", "{whole}.5", "-{whole}", "1234567890123456789{whole}")
  for row in lettered_rows {
    bare = row.replace("_", number)
    for code in u8('A')..=u8('Z') {
      lettered = row.replace("_", "{number}{Char(code)}")
      expect row.contains("B7") or band(score_of(bare, lettered, "name|Grade|mpn")) is not :sure
    }

    for letter in unit_letters {
      [close, spaced] =
        ["", " "].map(gap => row.replace("_", "{number}{gap}{letter}")) else panic("there are two")
      expect score_of(bare, close, "name|Grade|mpn") == 85
      expect score_of(bare, spaced, "name|Grade|mpn") == 85
      expect score_of(close, spaced, "name|Grade|mpn") == 100
    }

    for unit in longer_units {
      expect score_of(bare, row.replace("_", "{number} {unit}"), "name|Grade|mpn") == 100
    }
  }
}

test "a number isn't bare if its heading or another mention gives it that unit" {
  (heading, left, right, expected) = each(
    ("Rating (A)", "Glass fuse|5", "Glass fuse|5A", 100),
    ("Rating (A)", "Glass fuse|5", "Glass fuse 5 A|", 100),
    ("Rating (A) max", "Glass fuse|5", "Glass fuse|5A", 100),
    ("Rating (W)", "Film resistor|1/2", "Film resistor|1/2W", 100),
    ("Length (m)", "Patch cable|2", "Patch cable 2m|", 100),
    ("Length (mm)", "Patch cable|2000", "Patch cable 2m|", 100),
    ("Value (kΩ)", "Film resistor|10", "Film resistor|10k", 100),
    ("Size (L)", "Oil can|5", "Oil can|5 l", 100),
    ("Rating", "Glass fuse 5|5 amp", "Glass fuse 5A|", 100),
    ("Rating", "Film resistor 1/2|1/2W", "Film resistor 1/2W|", 100),
    ("Rating", "Glass fuse|5", "Glass fuse 5 amp|5A", 85),
    ("Rating", "Film resistor|1/2", "Film resistor|1/2W", 85),
    ("Rating (A)", "Glass fuse|5", "Glass fuse|5V", 85),
    ("Length (L)", "Steel pipe|316", "Steel pipe|316L", 85),
    ("Length", "Steel rope|2x6", "Steel rope|2mx6", 85),
    ("Material", "Steel pipe 316|316L", "Steel pipe 316|316", 85),
    ("Notes", "Steel pipe DN25|316", "Steel pipe DN25|316L", 100),
    ("Notes", "Steel pipe 316|316L", "Steel pipe 316L|316L", 85),
  )
  expect score_of(left, right, "name|{heading}") == expected
}

test "a cable's length doesn't hide the A of Cat6A" {
  row = each("Patch cable _ 6m|", "Patch cable _|6m", "Patch cable _|6", "6m patch cable _|6m")
  headings = "name|{each("Length", "Length (m)")}|mpn"
  expect score_of("{row.replace("_", "Cat6")}|B7", "{row.replace("_", "Cat6A")}|B7", headings) <= 85
}

test "a letter between two numbers isn't overlooked, unless the other record has it as well" {
  (left, right, expected) = each(
    ("Glass fuse 5A250V|", "Glass fuse 5 250V|", 85),
    ("Roller bearing 24130K30|", "Roller bearing 24130 30|", 85),
    ("Steel pipe 316L L1000|", "Steel pipe 316 L1000|", 85),
    ("Glass fuse 5A250V|", "Glass fuse 5A 250V|", 96),
    ("Hex bolt DIN933A2|", "Hex bolt DIN 933, A2|", 100),
    ("Hex bolt DIN933A2|", "Hex bolt DIN 933|A2", 100),
    ("Hex bolt DIN933M8|", "Hex bolt DIN 933|M8", 100),
  )
  expect score_of("{left}|B7", "{right}|B7", "name|Material|mpn") == expected
}

test "X-Large is XL, and isn't Large" {
  (row, headings) = each(("Nitrile gloves, _", "name"), ("Nitrile gloves|_", "name|Size"))
  written = row.replace("_", each("X-Large", "X Large", "XLarge", "Extra Large"))
  expect band(score_of(written, row.replace("_", "XL"), headings)) is :sure
  expect score_of(written, row.replace("_", "Large"), headings) <= 45
}

test "X-Small is XS, XX-Large isn't X-Large, and any other lone x keeps a pair from being sure" {
  expect band(score_of("Nitrile gloves, X-Small", "Nitrile gloves, XS")) is :sure
  expect score_of("Nitrile gloves, XX-Large", "Nitrile gloves, X-Large") <= 45
  expect band(score_of("Nitrile gloves, X-LG", "Nitrile gloves, LG")) is not :sure
  expect score_of("Hex bolt M8 x 40 zinc", "Hex bolt M8 40 zinc") == 100
}

// Ways to write Large or Small with this many Xs before it.
fn clothing_sizes(base: Str, x_count: Size) -> List<Text> {
  short = if base == "Large" { "LRG" } else { "SM" }
  if x_count == 0 { return [base, short] }
  xs = "X".repeat(x_count)
  joints = ["-", " ", "", " - ", "\u{2011}", "\u{2013}", "\u{a0}"]
  joints[..].map(joint => "{xs}{joint}{base}") + [
    "{xs}{base[..1]}",
    "{xs.lower_ascii()}-{short}",
    "{xs}{short}",
    "{"Extra ".repeat(x_count)}{base}",
    "{"extra-".repeat(x_count)}{base}",
    "{"Extra".repeat(x_count)}{base}",
  ]
}

test "two clothing sizes are sure if they're the same, and else contradict, however they're written" {
  set_time_limit(120s)
  (row, headings) = each(("Nitrile gloves, _, blue", "name"), ("Nitrile gloves|_", "name|Size"))
  var all = List<(Str, Size, Text)>()
  for base in ["Large", "Small"] {
    for x_count in 0..=4 {
      for text in clothing_sizes(base, x_count) {
        all.push((base, x_count, row.replace("_", text)))
      }
    }
  }

  for at, a in all {
    for b in all[..at] {
      score = score_of(a.2, b.2, headings)
      expect if (a.0, a.1) == (b.0, b.1) { score == 100 } else { score <= 45 }
    }
  }
}

test "a slip in X-Large leaves it a sure match for XL, and not for Large" {
  slip = "Nitrile gloves, {each("X-Lagre", "X Larg", "XLagre", "Extra Larrge")}"
  expect band(score_of(slip, "Nitrile gloves, {each("X-Large", "XL")}")) is :sure
  expect band(score_of(slip, "Nitrile gloves, Large")) is not :sure
}

// What a record may say, and whether it begins with a number or a thread.
table Term | text: Str | is_size: Bool {
  code     | "LG"      | false
  male     | "male"    | false
  filler   | "and"     | false
  comma    | ", 100"   | false
  plain    | "40"      | true
  thread   | "M8"      | true
  spaced   | "M 10"    | true
  gauge    | "#6"      | true
  fraction | "3/8 in"  | true
  diameter | "Ø12"     | true
}

type Terms = List<Term> where it.size <= 4

test "an x that only one record has keeps a pair from being sure, unless a size follows it" (
  terms: Terms,
) {
  (row, headings) =
    each(("Steel tee fitting; _|B7", "name|mpn"), ("Steel tee fitting|_", "name|Size"))
  texts = terms.map(term => "{term.text};")
  without = row.replace("_", texts.join(" "))
  for at in 0..=terms.size {
    for x in ["x ", "X-", "× "] {
      with_x = row.replace("_", "{texts[..at].join(" ")} {x}{texts[at..].join(" ")}")
      expect score_of(with_x, without, headings)
        == if terms.get(at)?.is_size else false { 100 } else { 85 }
      expect score_of(with_x, with_x, headings) == 100
    }
  }
}

test "an x counts although both records have another, but not if a column only repeats it" {
  (left, right, expected) = each(
    ("Gloves X-LG x 100|", "Gloves LG x 100|", 85),
    ("Gloves X-LG 100|", "Gloves LG x 100|", 85),
    ("Hex bolt M8x40 X|", "Hex bolt M8x40|", 85),
    ("Tee male x female|X-LG", "Tee male x female|LG", 85),
    ("Nitrile gloves LG|X-LG", "Nitrile gloves LG|LG", 85),
    ("Nitrile gloves X-LG|X-LG", "Nitrile gloves X-LG|", 100),
    ("Nitrile gloves X-LG|", "Nitrile gloves|X LG", 100),
    ("X-LG nitrile gloves|", "Nitrile gloves, X-LG|", 100),
    ("Tee male x female|", "Tee male × female|", 100),
    ("Nitrile gloves * Large *|", "Nitrile gloves Large|", 100),
  )
  expect score_of(left, right, "name|Size") == expected
}

test "an x changes nothing under a heading that isn't recognized" {
  expect score_of("Nitrile gloves blue|X", "Nitrile gloves blue|", "name|In stock") == 100
}
