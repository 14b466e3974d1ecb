// Abbreviations and typos, and how far a guess at one can be trusted.
import ../likeness { band }
import ./helpers { score_of }

test "abbreviations, typos, word order and units are seen past" {
  (left, right) = each(
    ("BOLT HEX M8x40 ZN", "Hex bolt, zinc, M8 x 40"),
    ("SHCS M6X20 SS", "Socket head cap screw, stainless steel, M6 x 20 mm"),
    ("Flat wahser M10 zinc plated", "WSHR FLT M10 ZP"),
    ("M8 x 40 heaxgon bolt", "BOLT HX M8x40"),
    ("Plate 2 x 3 cm", "Plate 20 x 30 mm"),
    ("lockwasher M8 zinc", "Lock washer, zinc, M8"),
    ("CAP CER 100NF 50V", "Ceramic capacitor 50 V 0.1µF"),
    ("BRG BALL 6204-2RS", "Ball bearing 6204 2RS"),
    ("O-ring 20x3x20 NBR", "oring nitrile 20 x 3 x 20 mm"),
  )
  expect band(score_of(left, right)) is :sure
}

test "a typo in a word that the program knows is still sure" {
  expect band(score_of("Flat wahser M8 zinc", "Flat washer M8 zinc")) is :sure
}

test "one slip in any known word of a description leaves it a sure match" {
  text = each(
    "Socket head screw stainless steel M6 x 20",
    "Spring washer galvanized steel M8",
    "Hydraulic valve assembly brass 1/2 in",
  )
  for word in text.words().filter(word => word.size >= 5) {
    for at in 1..word.size - 1 {
      (start, end) = (word[..at], word[at + 2..])
      (a, b) = (word[at..at + 1], word[at + 1..at + 2])
      for slip in ["{b}{a}", "{a}", "{a}{a}{b}", "{a}q"] {
        expect band(score_of(text.replace(word, "{start}{slip}{end}"), text)) is :sure
      }
    }
  }
}

test "different codes aren't sure, though they look like typos" {
  (left, right) = each(
    ("Relay SPDT 24V coil", "Relay DPDT 24V coil"),
    ("Nipple brass 1/2 BSPT", "Nipple brass 1/2 BSPP"),
    ("Nipple brass 1/2 NPT", "Nipple brass 1/2 NPTF"),
  )
  expect band(score_of(left, right)) is :likely
}

// No word that the program knows can be spelled with these, and most of them are a typo apart.
type CodeLetter = j | q | v
type Code = List<CodeLetter> where 3 <= it.size <= 5

fn spell(code: Code) -> Text { code.map(letter => letter.name).join("") }

test "two unknown words are a sure match only if they're equal, or a number ties the records" (
  first: Code,
  second: Code,
) {
  (a, b) = (spell(first), spell(second))
  for other in [b, "{a}j", "q{a[1..]}", "{a[..a.size - 1]}v"] {
    (left, right) = ("Relay {a} 24V coil", "Relay {other} 24V coil")
    expect (band(score_of(left, right)) is :sure) == (a == other)
    expect band(score_of("{left}|R7", "{right}|R7", "name|mpn")) is :sure
  }
}
