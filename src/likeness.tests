import unicode
import ./scores/helpers { Diameter, Whole, first_score, in_digits, score_of }

test "abbreviations, typos, word order and units are seen past" {
  (left, right) = each(
    ("BOLT HEX M8x40 ZN", "Hex bolt, zinc, M8 x 40"),
    ("SHCS M6X20 SS", "Socket head cap screw, stainless steel, M6 x 20 mm"),
    ("Flat wahser M10 zinc plated", "WSHR FLT M10 ZP"),
    ("M8 x 40 heaxgon bolt", "BOLT HX M8x40"),
    ("Plate 2 x 3 cm", "Plate 20 x 30 mm"),
    ("lockwasher M8 zinc", "Lock washer, zinc, M8"),
    ("CAP CER 100NF 50V", "Ceramic capacitor 50 V 0.1µF"),
    ("BRG BALL 6204-2RS", "Ball bearing 6204 2RS"),
    ("O-ring 20x3x20 NBR", "oring nitrile 20 x 3 x 20 mm"),
  )
  expect band(score_of(left, right)) is :sure
}

test "a different size, material or side is doubtful" {
  (left, right) = each(
    ("Hex bolt, zinc, M8 x 40", "Hex bolt, zinc, M10 x 40"),
    ("Hex bolt, zinc, M8 x 40", "Hex bolt, zinc, M8 x 45"),
    ("Hex bolt, zinc, M8 x 10", "Hex bolt, zinc, M10 x 8"),
    ("Hex bolt M8x40 A2", "Hex bolt M8x40 A4"),
    ("Ball bearing 6204-2RS", "Ball bearing 6205-2RS"),
    ("Ball valve brass 1/2\"", "Ball valve brass 1 1/2\""),
    ("Steel plate 20x20x3", "Steel plate 20x3x3"),
    ("Steel plate 20 x 3 cm", "Steel plate 20 x 30 mm"),
    ("Circlip internal 20 mm", "Circlip external 20 mm"),
    ("Hex nut M8 brass", "Hex nut M8 nylon"),
    ("Door hinge LH 80 mm", "Door hinge RH 80 mm"),
    ("Work glove, nitrile, small", "Work glove, nitrile, XL"),
  )
  expect band(score_of(left, right)) is :doubtful
}

test "a pair that leaves something open is queued, but isn't sure" {
  (left, right) = each(
    ("Hex bolt, zinc, M8 x 40", "Hex bolt, zinc"),
    ("Hex bolt, zinc, M8 x 40", "Hex bolt, zinc, M8x1x40"),
    ("Hex nut M8 zinc", "Hex lock nut M8 zinc"),
    ("Hex bolt M8x40", "Carriage bolt M8x40"),
    ("Cable shielded 2 m", "Cable unshielded 2 m"),
    ("Bottle 500 ml, cap", "Bottle 500 ml, no cap"),
    ("Bushing 10x12x20", "Bushing 10x20x12"),
    ("Converter 12V to 5V", "Converter 5V to 12V"),
    ("Hex bolt", "Hex bolt"),
    ("Wood screw #10 x 10mm", "Wood screw 10"),
    ("Panel lamp 12mm 12V", "Panel lamp 12"),
  )
  expect band(score_of(left, right)) is :likely | :possible
}

test "blank descriptions aren't alike" { expect score_of("", "") == 0 }

test "a maker's number counts for a lot, but never outweighs a size" {
  headings = "name|mfr|mpn"
  expect band(score_of("Bearing|SKF|62-A", "Ball race|SKF GmbH|62a", headings)) is :likely
  expect band(score_of("Bearing|SKF|62-A", "Ball race|NSK|62a", headings)) is :doubtful
  expect band(score_of("Bolt M8x40|Acme|1", "Bolt M8x40|Acme|2", headings)) is :likely
  expect score_of("Bolt M8x40|Acme|B7", "Bolt M10x40|Acme|B7", headings) == 55
}

test "an inch fraction or a gauge doesn't pass for millimeters" {
  (left, right) =
    each(("Shim steel 1/2", "Shim steel 0.5mm"), ("Washer flat #10 zinc", "Washer flat 10mm zinc"))
  expect band(score_of(left, right)) is not :sure
}

test "a size with its unit left out is a sure match for one that has it" {
  (left, right) = each(
    ("BALL VALVE 1/2 BRASS", "Ball valve brass 1/2 in"),
    ("Hex bolt 8 x 40", "Hex bolt 8mm x 40mm"),
  )
  expect band(score_of(left, right)) is :sure
}

// Ways to write a size, and what each could mean. A _ stands for the whole part of its number.
table Writing  | text: Str  | meanings: Str {
  bare         | "_.5"      | "mm m in ft volt gauge"
  fraction     | "_ 1/2"    | "in ft volt"
  dashed       | "_-1/2"    | "in ft volt"
  one_sign     | "_½"       | "in ft volt"
  gauge        | "#_.5"     | "gauge"
  spaced_gauge | "# _.5"    | "gauge"
  millimeters  | "_.5mm"    | "mm"
  meters       | "_.5 m"    | "m"
  inches       | "_ 1/2 in" | "in"
  feet         | "_.5 ft"   | "ft"
  volts        | "_.5V"     | "volt"
}

test "a number is the same size in two writings only if it could mean the same" (whole: Whole) {
  for a in Writing.all {
    for b in Writing.all {
      // The program takes any two numbers without a unit to agree.
      has_no_unit = [a, b].all(one => one is not :millimeters | :meters | :inches | :feet | :volts)
      could_agree = has_no_unit or a.meanings.words().any(unit => b.meanings.words().has(unit))
      has_lone_letter = [a, b].any(one => one is :meters | :volts)
        and [a, b].any(one => one is not :millimeters | :meters | :inches | :feet | :volts)
      (left, right) = (a.text.replace("_", "{whole}"), b.text.replace("_", "{whole}"))
      for (row, headings) in [("Shim steel _", "name"), ("Shim steel|_", "name|size")] {
        score = score_of(row.replace("_", left), row.replace("_", right), headings)
        expect (band(score) is :sure) == (could_agree and not has_lone_letter)
      }
    }
  }
}

test "a fraction or a gauge doesn't take millimeters from the sizes beside it" (whole: Whole) {
  writing = each(Writing.fraction, :dashed, :one_sign, :gauge, :spaced_gauge)
  row = each("Shim steel _ x 200mm", "Shim steel M100 x _", "Shim steel 200mm x _")
  written = writing.text.replace("_", "{whole}")
  expect band(score_of(row.replace("_", written), row.replace("_", "{whole}.5mm"))) is not :sure
}

test "different codes aren't sure, though they look like typos" {
  (left, right) = each(
    ("Relay SPDT 24V coil", "Relay DPDT 24V coil"),
    ("Nipple brass 1/2 BSPT", "Nipple brass 1/2 BSPP"),
    ("Nipple brass 1/2 NPT", "Nipple brass 1/2 NPTF"),
  )
  expect band(score_of(left, right)) is :likely
}

test "a typo in a word that the program knows is still sure" {
  expect band(score_of("Flat wahser M8 zinc", "Flat washer M8 zinc")) is :sure
}

// No word that the program knows can be spelled with these, and most of them are a typo apart.
type CodeLetter = j | q | v
type Code = List<CodeLetter> where 3 <= it.size <= 5

fn spell(code: Code) -> Text { code.map(letter => letter.name).join("") }

test "two unknown words are a sure match only if they're equal, or a number ties the records" (
  first: Code,
  second: Code,
) {
  (a, b) = (spell(first), spell(second))
  for other in [b, "{a}j", "q{a[1..]}", "{a[..a.size - 1]}v"] {
    (left, right) = ("Relay {a} 24V coil", "Relay {other} 24V coil")
    expect (band(score_of(left, right)) is :sure) == (a == other)
    expect band(score_of("{left}|R7", "{right}|R7", "name|mpn")) is :sure
  }
}

test "a guess at a maker's name is no surer than one in a description" {
  headings = "name|mfr|mpn"
  expect band(score_of("Relay 24V coil|Bosch|", "Relay 24V coil|Busch|", headings)) is :likely
  expect score_of("Relay 24V coil|Bosch|R7", "Relay 24V coil|Busch|R7", headings) == 100
  expect score_of("Relay 24V coil|Bosch|", "Relay 24V coil|Bosch GmbH|", headings) == 100
}

test "a plain number doesn't hide the gauge, fraction or unit that another column gives it" {
  (left, right) = each(
    ("Washer flat 10|#10", "Washer flat 10|10mm"),
    ("Washer flat 10|#10", "Washer flat 10mm|"),
    ("Washer flat #10|", "Washer flat 10|10mm"),
    ("Shim steel 0.5|1/2", "Shim steel 0.5mm|"),
    ("Shim steel 10|10 in", "Shim steel 10mm|"),
  )
  headings = "name|{each("description", "size")}"
  expect band(score_of(left, right, headings)) is :doubtful
  expect band(score_of(left, left, headings)) is :sure
}

test "sizes in wide digits, small digits or one sign aren't overlooked" {
  (left, right) = each(
    ("Hex bolt zinc Ｍ８", "Hex bolt zinc Ｍ１０"),
    ("Drill bit steel ³\u{2044}₁₆ in", "Drill bit steel ⁵\u{2044}₁₆ in"),
    ("Pump motor ⅓ HP", "Pump motor ⅔ HP"),
    ("Steel pin 10㎜", "Steel pin 10㎝"),
  )
  expect band(score_of(left, right)) is :doubtful
}

test "no numeral in Unicode is taken for punctuation" {
  ranges = unicode.category_ranges("N") else panic("numbers are a category")
  for range in ranges.chunks(2) {
    for code in range[0]..=range[1] {
      numeral = Char.of(u32(code)) else panic("a numeral is a character")
      expect band(score_of("Steel dowel pin {numeral}", "Steel dowel pin")) is not :sure
    }
  }
}

test "a size is the same in any script's digits" (a: Diameter, b: Diameter) {
  zero = each(0x660, 0x966, 0xff10)  // Arabic, Devanagari and full-width
  for other in [a, b] {
    score = score_of(in_digits("Hex bolt M{a} x 12.5", zero), "Hex bolt M{other} x 12.5")
    expect (band(score) is :sure) == (a == other)
  }
}

test "a regulator for -12V isn't one for 12V" {
  (left, right) = each(
    ("REGULATOR,LINEAR,-12V", "REGULATOR,LINEAR,12V"),
    ("Linear regulator (-12V)", "Linear regulator (+12V)"),
  )
  expect band(score_of(left, right)) is :doubtful
}

test "a milliohm isn't a megohm" {
  expect band(score_of("Film resistor 10 mΩ", "Film resistor 10 MΩ")) is :doubtful
  expect score_of("Resistor {each("10M", "10M ohm", "10 MOHM")}", "Resistor 10 MΩ") >= 50
}

test "two numbers side by side aren't read as one" {
  (left, right) = each(
    ("BOLT,HEX,M8,40MM", "Hex bolt M8 x 40"),
    ("Pipe sch 40 1/2 in", "Pipe 1/2 in sch 40"),
    ("Hex bolt grade 5 1/2-13", "Hex bolt 1/2-13 grade 5"),
  )
  expect score_of(left, right) >= 50
}

test "a thread or a standard's number is read the same, whatever size follows it" (
  diameter: Diameter,
  number: Whole,
) {
  standards = ["grade", "GR.", "class", "sch", "Schedule", "DIN", "ISO", "AISI"]
  sizes = ["1/2 in", "3/8-16", "M 8", "M-8", "40mm", "100"]
  for size in sizes {
    for standard in standards {
      code = "{standard} {number}"
      expect score_of("Steel stud {code} {size}", "Steel stud {code}; {size}") == 100
    }

    for separator in [",", ", ", " "] {
      expect score_of("Steel stud M{diameter}{separator}{size}", "Steel stud M{diameter}; {size}")
        == 100
    }
  }
}

test "a comma is still a decimal mark in a small thread" {
  thread = each("M1,6", "M2,5", "M 3,5")
  expect score_of("Hex nut {thread}x8", "Hex nut {thread.replace(",", ".")} x 8") == 100
}

test "one slip in any known word of a description leaves it a sure match" {
  text = each(
    "Socket head screw stainless steel M6 x 20",
    "Spring washer galvanized steel M8",
    "Hydraulic valve assembly brass 1/2 in",
  )
  for word in text.words().filter(word => word.size >= 5) {
    for at in 1..word.size - 1 {
      (start, end) = (word[..at], word[at + 2..])
      (a, b) = (word[at..at + 1], word[at + 1..at + 2])
      for slip in ["{b}{a}", "{a}", "{a}{a}{b}", "{a}q"] {
        expect band(score_of(text.replace(word, "{start}{slip}{end}"), text)) is :sure
      }
    }
  }
}

test "maker's numbers whose digits are split differently hold a pair at 85" {
  (left, right, expected) = each(
    ("R1.5K", "R15K", 85),
    ("1-11", "11-1", 85),
    ("6204-2RS", "62042RS", 85),
    ("0.986.452", "0 986 452", 100),
    ("AB-12", "ab12", 100),
  )
  expect score_of("Resistor metal film|{left}", "Resistor metal film|{right}", "name|mpn")
    == expected
}

test "part numbers that are split differently don't lift a pair above 85, or hold one back" {
  (right, expected) = each(("Resistor metal film", 100), ("Resistor metal film axial", 85))
  expect first_score("sku|name\n1-11|Resistor metal film\n11-1|{right}\n") == expected
}

const gaps = ["", "-", ".", " ", "/", " - ", "\u{a0}", "\u{2013}", "\u{2212}", "．"]

// Writes AB1203C with a drawn gap before each character, and says which of its digits are parted.
fn punctuated(drawn: [u8?; 7]) -> (Text, List<Bool>) {
  chosen = drawn.map(gap => gaps[(gap else 0) % gaps.size])
  text = List.filled_by(7, at => "{chosen[at]}{"AB1203C"[at..at + 1]}").join("")
  (text, chosen[3..6].map(gap => gap != ""))
}

test "two numbers are shared just if their digits are split alike, however they're punctuated" (
  first: [u8?; 7],
  second: [u8?; 7],
) {
  ((a, a_splits), (b, b_splits)) = (punctuated(first), punctuated(second))
  zero = each(0x30, 0x660)
  (left, right) = (in_digits(a, zero), in_digits(b.lower_ascii(), zero))
  for name in [
    "Relay SPDT 24V coil",
    "Relay SPDT 24V",
    "Relay DPDT 24V coil",
    "Realy SPDT 24V coil",
    "Relay 12V",
    "Valve",
  ] {
    with_numbers = "sku|name\n<|Relay SPDT 24V coil\n>|{name}\n"
    [given, shared, apart] = [(left[..], right[..]), ("X", "X"), ("X", "Y")].map(
      ((one, other)) => first_score(with_numbers.replace("<", one).replace(">", other))
    ) else panic("there are three scores")
    expect given == if a_splits == b_splits { shared } else { max(apart, min(shared, 85)) }
    expect score_of("Relay SPDT 24V coil|{left}", "{name}|{right}", "name|mpn")
      == if a_splits == b_splits { shared } else { min(shared, 85) }
  }
}

test "X-Large is XL, and isn't Large" {
  (row, headings) = each(("Nitrile gloves, _", "name"), ("Nitrile gloves|_", "name|Size"))
  written = row.replace("_", each("X-Large", "X Large", "XLarge", "Extra Large"))
  expect band(score_of(written, row.replace("_", "XL"), headings)) is :sure
  expect score_of(written, row.replace("_", "Large"), headings) <= 45
}

test "X-Small is XS, XX-Large isn't X-Large, and any other lone x keeps a pair from being sure" {
  expect band(score_of("Nitrile gloves, X-Small", "Nitrile gloves, XS")) is :sure
  expect score_of("Nitrile gloves, XX-Large", "Nitrile gloves, X-Large") <= 45
  expect band(score_of("Nitrile gloves, X-LG", "Nitrile gloves, LG")) is not :sure
  expect score_of("Hex bolt M8 x 40 zinc", "Hex bolt M8 40 zinc") == 100
}

// Ways to write Large or Small with this many Xs before it.
fn clothing_sizes(base: Str, x_count: Size) -> List<Text> {
  short = if base == "Large" { "LRG" } else { "SM" }
  if x_count == 0 { return [base, short] }
  xs = "X".repeat(x_count)
  joints = ["-", " ", "", " - ", "\u{2011}", "\u{2013}", "\u{a0}"]
  joints[..].map(joint => "{xs}{joint}{base}") + [
    "{xs}{base[..1]}",
    "{xs.lower_ascii()}-{short}",
    "{xs}{short}",
    "{"Extra ".repeat(x_count)}{base}",
    "{"extra-".repeat(x_count)}{base}",
    "{"Extra".repeat(x_count)}{base}",
  ]
}

test "two clothing sizes are sure if they're the same, and else contradict, however they're written" {
  set_time_limit(120s)
  (row, headings) = each(("Nitrile gloves, _, blue", "name"), ("Nitrile gloves|_", "name|Size"))
  var all = List<(Str, Size, Text)>()
  for base in ["Large", "Small"] {
    for x_count in 0..=4 {
      for text in clothing_sizes(base, x_count) {
        all.push((base, x_count, row.replace("_", text)))
      }
    }
  }

  for at, a in all {
    for b in all[..at] {
      score = score_of(a.2, b.2, headings)
      expect if (a.0, a.1) == (b.0, b.1) { score == 100 } else { score <= 45 }
    }
  }
}

test "a slip in X-Large leaves it a sure match for XL, and not for Large" {
  slip = "Nitrile gloves, {each("X-Lagre", "X Larg", "XLagre", "Extra Larrge")}"
  expect band(score_of(slip, "Nitrile gloves, {each("X-Large", "XL")}")) is :sure
  expect band(score_of(slip, "Nitrile gloves, Large")) is not :sure
}

// What a record may say, and whether it begins with a number or a thread.
table Term | text: Str | is_size: Bool {
  code     | "LG"      | false
  male     | "male"    | false
  filler   | "and"     | false
  comma    | ", 100"   | false
  plain    | "40"      | true
  thread   | "M8"      | true
  spaced   | "M 10"    | true
  gauge    | "#6"      | true
  fraction | "3/8 in"  | true
  diameter | "Ø12"     | true
}

type Terms = List<Term> where it.size <= 4

test "an x that only one record has keeps a pair from being sure, unless a size follows it" (
  terms: Terms,
) {
  (row, headings) =
    each(("Steel tee fitting; _|B7", "name|mpn"), ("Steel tee fitting|_", "name|Size"))
  texts = terms.map(term => "{term.text};")
  without = row.replace("_", texts.join(" "))
  for at in 0..=terms.size {
    for x in ["x ", "X-", "× "] {
      with_x = row.replace("_", "{texts[..at].join(" ")} {x}{texts[at..].join(" ")}")
      expect score_of(with_x, without, headings)
        == if terms.get(at)?.is_size else false { 100 } else { 85 }
      expect score_of(with_x, with_x, headings) == 100
    }
  }
}

test "an x counts although both records have another, but not if a column only repeats it" {
  (left, right, expected) = each(
    ("Gloves X-LG x 100|", "Gloves LG x 100|", 85),
    ("Gloves X-LG 100|", "Gloves LG x 100|", 85),
    ("Hex bolt M8x40 X|", "Hex bolt M8x40|", 85),
    ("Tee male x female|X-LG", "Tee male x female|LG", 85),
    ("Nitrile gloves LG|X-LG", "Nitrile gloves LG|LG", 85),
    ("Nitrile gloves X-LG|X-LG", "Nitrile gloves X-LG|", 100),
    ("Nitrile gloves X-LG|", "Nitrile gloves|X LG", 100),
    ("X-LG nitrile gloves|", "Nitrile gloves, X-LG|", 100),
    ("Tee male x female|", "Tee male × female|", 100),
    ("Nitrile gloves * Large *|", "Nitrile gloves Large|", 100),
  )
  expect score_of(left, right, "name|Size") == expected
}

test "an x changes nothing under a heading that isn't recognized" {
  expect score_of("Nitrile gloves blue|X", "Nitrile gloves blue|", "name|In stock") == 100
}

test "a letter after a number isn't overlooked, although it could be a unit" {
  (headings, left, right) = each(
    ("name", "Pipe stainless 316 DN25", "Pipe stainless 316L DN25"),
    ("name|Material", "Pipe DN25|316", "Pipe DN25|316L"),
    ("name", "Patch cable Cat6 2m", "Patch cable Cat 6 A 2m"),
    ("name", "Roller bearing 22210", "Roller bearing 22210K"),
    ("name", "Fuse glass 5 250V", "Fuse glass 5A 250V"),
  )
  expect score_of(left, right, headings) == 85
}

test "a unit after a number changes nothing if both records have it, or if it's several letters" {
  (headings, left, right) = each(
    ("name", "Patch cable Cat6A 2m", "CABLE PATCH CAT6A 2 M"),
    ("name", "Hex bolt M8x40mm zinc", "Hex bolt M8x40 zinc"),
    ("name|Voltage (V)", "Power relay DPDT|24", "Power relay DPDT|24V"),
    ("name|Voltage", "Power relay 24V|24", "Power relay 24V|"),
  )
  expect score_of(left, right, headings) == 100
}

const unit_letters = ["A", "g", "k", "K", "L", "l", "m", "M", "R", "V", "W", "Ω", "Ｖ"]
const longer_units = ["mm", "in", "\"", "'", "ft", "mA", "kV", "amp", "ohm", "kΩ", "㎜", "°", "%"]

// A _ stands for the number.
const lettered_rows = ["Steel part _||", "Steel part|_|", "_ steel part||B7", "Steel part _|_|B7"]

test "a number is never sure beside itself with one more letter, whichever letter and column" (
  whole: Whole,
) {
  number = each("{whole}", "{whole}.5", "-{whole}", "1234567890123456789{whole}")
  for row in lettered_rows {
    bare = row.replace("_", number)
    for code in u8('A')..=u8('Z') {
      lettered = row.replace("_", "{number}{Char(code)}")
      expect row.contains("B7") or band(score_of(bare, lettered, "name|Grade|mpn")) is not :sure
    }

    for letter in unit_letters {
      [close, spaced] =
        ["", " "].map(gap => row.replace("_", "{number}{gap}{letter}")) else panic("there are two")
      expect score_of(bare, close, "name|Grade|mpn") == 85
      expect score_of(bare, spaced, "name|Grade|mpn") == 85
      expect score_of(close, spaced, "name|Grade|mpn") == 100
    }

    for unit in longer_units {
      expect score_of(bare, row.replace("_", "{number} {unit}"), "name|Grade|mpn") == 100
    }
  }
}

test "a number isn't bare if its heading or another mention gives it that unit" {
  (heading, left, right, expected) = each(
    ("Rating (A)", "Glass fuse|5", "Glass fuse|5A", 100),
    ("Rating (A)", "Glass fuse|5", "Glass fuse 5 A|", 100),
    ("Rating (A) max", "Glass fuse|5", "Glass fuse|5A", 100),
    ("Rating (W)", "Film resistor|1/2", "Film resistor|1/2W", 100),
    ("Length (m)", "Patch cable|2", "Patch cable 2m|", 100),
    ("Length (mm)", "Patch cable|2000", "Patch cable 2m|", 100),
    ("Value (kΩ)", "Film resistor|10", "Film resistor|10k", 100),
    ("Size (L)", "Oil can|5", "Oil can|5 l", 100),
    ("Rating", "Glass fuse 5|5 amp", "Glass fuse 5A|", 100),
    ("Rating", "Film resistor 1/2|1/2W", "Film resistor 1/2W|", 100),
    ("Rating", "Glass fuse|5", "Glass fuse 5 amp|5A", 85),
    ("Rating", "Film resistor|1/2", "Film resistor|1/2W", 85),
    ("Rating (A)", "Glass fuse|5", "Glass fuse|5V", 85),
    ("Length (L)", "Steel pipe|316", "Steel pipe|316L", 85),
    ("Length", "Steel rope|2x6", "Steel rope|2mx6", 85),
    ("Material", "Steel pipe 316|316L", "Steel pipe 316|316", 85),
    ("Notes", "Steel pipe DN25|316", "Steel pipe DN25|316L", 100),
    ("Notes", "Steel pipe 316|316L", "Steel pipe 316L|316L", 85),
  )
  expect score_of(left, right, "name|{heading}") == expected
}

test "a cable's length doesn't hide the A of Cat6A" {
  row = each("Patch cable _ 6m|", "Patch cable _|6m", "Patch cable _|6", "6m patch cable _|6m")
  headings = "name|{each("Length", "Length (m)")}|mpn"
  expect score_of("{row.replace("_", "Cat6")}|B7", "{row.replace("_", "Cat6A")}|B7", headings) <= 85
}

test "a letter between two numbers isn't overlooked, unless the other record has it as well" {
  (left, right, expected) = each(
    ("Glass fuse 5A250V|", "Glass fuse 5 250V|", 85),
    ("Roller bearing 24130K30|", "Roller bearing 24130 30|", 85),
    ("Steel pipe 316L L1000|", "Steel pipe 316 L1000|", 85),
    ("Glass fuse 5A250V|", "Glass fuse 5A 250V|", 96),
    ("Hex bolt DIN933A2|", "Hex bolt DIN 933, A2|", 100),
    ("Hex bolt DIN933A2|", "Hex bolt DIN 933|A2", 100),
    ("Hex bolt DIN933M8|", "Hex bolt DIN 933|M8", 100),
  )
  expect score_of("{left}|B7", "{right}|B7", "name|Material|mpn") == expected
}

// The scores with no maker's numbers, a shared one, one that's split differently, and two others.
fn scores_by_number(left: Str, right: Str) -> List<Score> {
  [("", ""), ("K-12", "K-12"), ("K1-2", "K12"), ("K12", "Z99")].map(
    ((a, b)) => score_of("{left}|{a}", "{right}|{b}", "name|MPN")
  )
}

test "a shared number lifts some ceilings and not others, and a split one lifts none past 85" {
  bolt = "Hex bolt M8x40 zinc"
  (left, right, expected): (Str, Str, [Score; 4]) = each(
    (bolt, "Hex bolt M10x40 zinc", [45, 55, 55, 45]),
    (bolt, "Carriage bolt M8x40 zinc", [65, 94, 85, 60]),
    (bolt, "Hex bolt M8 zinc", [75, 85, 85, 66]),
    (bolt, "Hex bolt M8x40", [85, 96, 85, 66]),
    ("Hex bolt", "Hex bolt", [75, 100, 85, 75]),
    ("O-ring NBR 20x3", "O-ring NBR 3x20", [60, 60, 60, 60]),
    ("Seamless pipe stainless 316 DN25", "Welded pipe stainless 316L DN25", [65, 85, 85, 62]),
  )
  expect scores_by_number(left, right) == expected
}
