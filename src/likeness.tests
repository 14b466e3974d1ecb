import ./scores/helpers { first_score, in_digits, score_of }

test "abbreviations, typos, word order and units are seen past" {
  (left, right) = each(
    ("BOLT HEX M8x40 ZN", "Hex bolt, zinc, M8 x 40"),
    ("SHCS M6X20 SS", "Socket head cap screw, stainless steel, M6 x 20 mm"),
    ("Flat wahser M10 zinc plated", "WSHR FLT M10 ZP"),
    ("M8 x 40 heaxgon bolt", "BOLT HX M8x40"),
    ("Plate 2 x 3 cm", "Plate 20 x 30 mm"),
    ("lockwasher M8 zinc", "Lock washer, zinc, M8"),
    ("CAP CER 100NF 50V", "Ceramic capacitor 50 V 0.1µF"),
    ("BRG BALL 6204-2RS", "Ball bearing 6204 2RS"),
    ("O-ring 20x3x20 NBR", "oring nitrile 20 x 3 x 20 mm"),
  )
  expect band(score_of(left, right)) is :sure
}

test "a different size, material or side is doubtful" {
  (left, right) = each(
    ("Hex bolt, zinc, M8 x 40", "Hex bolt, zinc, M10 x 40"),
    ("Hex bolt, zinc, M8 x 40", "Hex bolt, zinc, M8 x 45"),
    ("Hex bolt, zinc, M8 x 10", "Hex bolt, zinc, M10 x 8"),
    ("Hex bolt M8x40 A2", "Hex bolt M8x40 A4"),
    ("Ball bearing 6204-2RS", "Ball bearing 6205-2RS"),
    ("Ball valve brass 1/2\"", "Ball valve brass 1 1/2\""),
    ("Steel plate 20x20x3", "Steel plate 20x3x3"),
    ("Steel plate 20 x 3 cm", "Steel plate 20 x 30 mm"),
    ("Circlip internal 20 mm", "Circlip external 20 mm"),
    ("Hex nut M8 brass", "Hex nut M8 nylon"),
    ("Door hinge LH 80 mm", "Door hinge RH 80 mm"),
    ("Work glove, nitrile, small", "Work glove, nitrile, XL"),
  )
  expect band(score_of(left, right)) is :doubtful
}

test "a pair that leaves something open is queued, but isn't sure" {
  (left, right) = each(
    ("Hex bolt, zinc, M8 x 40", "Hex bolt, zinc"),
    ("Hex bolt, zinc, M8 x 40", "Hex bolt, zinc, M8x1x40"),
    ("Hex nut M8 zinc", "Hex lock nut M8 zinc"),
    ("Hex bolt M8x40", "Carriage bolt M8x40"),
    ("Cable shielded 2 m", "Cable unshielded 2 m"),
    ("Bottle 500 ml, cap", "Bottle 500 ml, no cap"),
    ("Bushing 10x12x20", "Bushing 10x20x12"),
    ("Converter 12V to 5V", "Converter 5V to 12V"),
    ("Hex bolt", "Hex bolt"),
    ("Wood screw #10 x 10mm", "Wood screw 10"),
    ("Panel lamp 12mm 12V", "Panel lamp 12"),
  )
  expect band(score_of(left, right)) is :likely | :possible
}

test "blank descriptions aren't alike" { expect score_of("", "") == 0 }

test "a maker's number counts for a lot, but never outweighs a size" {
  headings = "name|mfr|mpn"
  expect band(score_of("Bearing|SKF|62-A", "Ball race|SKF GmbH|62a", headings)) is :likely
  expect band(score_of("Bearing|SKF|62-A", "Ball race|NSK|62a", headings)) is :doubtful
  expect band(score_of("Bolt M8x40|Acme|1", "Bolt M8x40|Acme|2", headings)) is :likely
  expect score_of("Bolt M8x40|Acme|B7", "Bolt M10x40|Acme|B7", headings) == 55
}

test "different codes aren't sure, though they look like typos" {
  (left, right) = each(
    ("Relay SPDT 24V coil", "Relay DPDT 24V coil"),
    ("Nipple brass 1/2 BSPT", "Nipple brass 1/2 BSPP"),
    ("Nipple brass 1/2 NPT", "Nipple brass 1/2 NPTF"),
  )
  expect band(score_of(left, right)) is :likely
}

test "a typo in a word that the program knows is still sure" {
  expect band(score_of("Flat wahser M8 zinc", "Flat washer M8 zinc")) is :sure
}

// No word that the program knows can be spelled with these, and most of them are a typo apart.
type CodeLetter = j | q | v
type Code = List<CodeLetter> where 3 <= it.size <= 5

fn spell(code: Code) -> Text { code.map(letter => letter.name).join("") }

test "two unknown words are a sure match only if they're equal, or a number ties the records" (
  first: Code,
  second: Code,
) {
  (a, b) = (spell(first), spell(second))
  for other in [b, "{a}j", "q{a[1..]}", "{a[..a.size - 1]}v"] {
    (left, right) = ("Relay {a} 24V coil", "Relay {other} 24V coil")
    expect (band(score_of(left, right)) is :sure) == (a == other)
    expect band(score_of("{left}|R7", "{right}|R7", "name|mpn")) is :sure
  }
}

test "a guess at a maker's name is no surer than one in a description" {
  headings = "name|mfr|mpn"
  expect band(score_of("Relay 24V coil|Bosch|", "Relay 24V coil|Busch|", headings)) is :likely
  expect score_of("Relay 24V coil|Bosch|R7", "Relay 24V coil|Busch|R7", headings) == 100
  expect score_of("Relay 24V coil|Bosch|", "Relay 24V coil|Bosch GmbH|", headings) == 100
}

test "one slip in any known word of a description leaves it a sure match" {
  text = each(
    "Socket head screw stainless steel M6 x 20",
    "Spring washer galvanized steel M8",
    "Hydraulic valve assembly brass 1/2 in",
  )
  for word in text.words().filter(word => word.size >= 5) {
    for at in 1..word.size - 1 {
      (start, end) = (word[..at], word[at + 2..])
      (a, b) = (word[at..at + 1], word[at + 1..at + 2])
      for slip in ["{b}{a}", "{a}", "{a}{a}{b}", "{a}q"] {
        expect band(score_of(text.replace(word, "{start}{slip}{end}"), text)) is :sure
      }
    }
  }
}

test "maker's numbers whose digits are split differently hold a pair at 85" {
  (left, right, expected) = each(
    ("R1.5K", "R15K", 85),
    ("1-11", "11-1", 85),
    ("6204-2RS", "62042RS", 85),
    ("0.986.452", "0 986 452", 100),
    ("AB-12", "ab12", 100),
  )
  expect score_of("Resistor metal film|{left}", "Resistor metal film|{right}", "name|mpn")
    == expected
}

test "part numbers that are split differently don't lift a pair above 85, or hold one back" {
  (right, expected) = each(("Resistor metal film", 100), ("Resistor metal film axial", 85))
  expect first_score("sku|name\n1-11|Resistor metal film\n11-1|{right}\n") == expected
}

const gaps = ["", "-", ".", " ", "/", " - ", "\u{a0}", "\u{2013}", "\u{2212}", "．"]

// Writes AB1203C with a drawn gap before each character, and says which of its digits are parted.
fn punctuated(drawn: [u8?; 7]) -> (Text, List<Bool>) {
  chosen = drawn.map(gap => gaps[(gap else 0) % gaps.size])
  text = List.filled_by(7, at => "{chosen[at]}{"AB1203C"[at..at + 1]}").join("")
  (text, chosen[3..6].map(gap => gap != ""))
}

test "two numbers are shared just if their digits are split alike, however they're punctuated" (
  first: [u8?; 7],
  second: [u8?; 7],
) {
  ((a, a_splits), (b, b_splits)) = (punctuated(first), punctuated(second))
  zero = each(0x30, 0x660)
  (left, right) = (in_digits(a, zero), in_digits(b.lower_ascii(), zero))
  for name in [
    "Relay SPDT 24V coil",
    "Relay SPDT 24V",
    "Relay DPDT 24V coil",
    "Realy SPDT 24V coil",
    "Relay 12V",
    "Valve",
  ] {
    with_numbers = "sku|name\n<|Relay SPDT 24V coil\n>|{name}\n"
    [given, shared, apart] = [(left[..], right[..]), ("X", "X"), ("X", "Y")].map(
      ((one, other)) => first_score(with_numbers.replace("<", one).replace(">", other))
    ) else panic("there are three scores")
    expect given == if a_splits == b_splits { shared } else { max(apart, min(shared, 85)) }
    expect score_of("Relay SPDT 24V coil|{left}", "{name}|{right}", "name|mpn")
      == if a_splits == b_splits { shared } else { min(shared, 85) }
  }
}

// The scores with no maker's numbers, a shared one, one that's split differently, and two others.
fn scores_by_number(left: Str, right: Str) -> List<Score> {
  [("", ""), ("K-12", "K-12"), ("K1-2", "K12"), ("K12", "Z99")].map(
    ((a, b)) => score_of("{left}|{a}", "{right}|{b}", "name|MPN")
  )
}

test "a shared number lifts some ceilings and not others, and a split one lifts none past 85" {
  bolt = "Hex bolt M8x40 zinc"
  (left, right, expected): (Str, Str, [Score; 4]) = each(
    (bolt, "Hex bolt M10x40 zinc", [45, 55, 55, 45]),
    (bolt, "Carriage bolt M8x40 zinc", [65, 94, 85, 60]),
    (bolt, "Hex bolt M8 zinc", [75, 85, 85, 66]),
    (bolt, "Hex bolt M8x40", [85, 96, 85, 66]),
    ("Hex bolt", "Hex bolt", [75, 100, 85, 75]),
    ("O-ring NBR 20x3", "O-ring NBR 3x20", [60, 60, 60, 60]),
    ("Seamless pipe stainless 316 DN25", "Welded pipe stainless 316L DN25", [65, 85, 85, 62]),
  )
  expect scores_by_number(left, right) == expected
}
