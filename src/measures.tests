import ./pieces as lexer

fn measures_in(text: Str) -> List<Measure> {
  find_all(lexer.split(text)).map(found => found.measure)
}

fn listed(text: Str) -> Text {
  measures_in(text).map(measure => "{measure.kind.noun} {measure.number}").join(", ")
}

fn agree(left: Str, right: Str) -> Bool {
  [a] = measures_in(left) else panic("{left} isn't one measure")
  [b] = measures_in(right) else panic("{right} isn't one measure")
  a.agrees_with(b)
}

test "a bolt's size is read however it's written" {
  text = each("M8x40", "m 8 X 40", "M8 × 40mm", "M8x1.25x40", "M8-1.25 x 40", "M08x40.0ZN")
  expect listed(text) == "thread 8, length 40"
}

test "a fine pitch is kept" { expect listed("M8x1x40") == "thread 8, length 1, number 40" }

test "letters that begin something else aren't a unit" {
  expect listed("40 M8") == "number 40, thread 8"
  expect listed("M8x40 A2") == "thread 8, length 40, number 2"
  expect listed("DIN 933 M 8 x 40") == "number 933, thread 8, length 40"
  expect listed("8mmx40mm") == "length 8, length 40"
  expect listed("6204-2RS") == "number 6204, number 2"
}

test "a small unit covers the dimensions before it" {
  expect listed("6204 20 x 47 x 14 mm") == "number 6204, length 20, length 47, length 14"
  expect listed("6 x 100 m") == "number 6, length 100"
}

test "fractions are read" {
  expect listed(each("1 1/2\"", "1-1/2 in", "1½ inch", "1.50in")) == "length 1.5"
  expect listed("1/4-20 1/2\"") == "number 0.25, number 20, length 0.5"
  expect listed("230/400V") == "number 230, voltage 400"
}

test "a number after # has no unit, unless the # means pounds" {
  expect listed("#10 in stainless") == "number 10"
  expect listed("# 10 1/2 in") == "number 10, length 0.5"
  expect listed("150# 2 in") == "number 150, length 2"
}

test "the same size agrees in any unit" {
  (left, right) = each(
    ("1/2\"", "12.7 mm"),
    ("0.1uF", "100 nF"),
    ("10k", "10,000 ohm"),
    ("2,5 m", "250cm"),
    ("24", "24 V"),
  )
  expect agree(left, right) and agree(right, left)
}

test "different sizes don't agree" {
  (left, right) = each(
    ("M8", "M10"),
    ("M8", "8"),
    ("M8", "8 mm"),
    ("10 mm", "10 in"),
    ("1.5", "15"),
    ("12V", "-12V"),
    ("24V", "24A"),
    ("0.0000001 mm", "0.0000002 mm"),
    ("123456789012345678901 mm", "123456789012345678902 mm"),
  )
  expect not agree(left, right) and not agree(right, left)
}

test "only numbers that are joined by an x are dimensions" {
  expect measures_in("6204 20x47mmx14").map(measure => measure.is_dimension)
    == [false, true, true, true]
}

table Fragment | text: Str {
  m            | "M"
  x            | "x"
  one          | "1"
  two          | "2"
  point        | "."
  slash        | "/"
  dash         | "-"
  space        | " "
  mm           | "mm"
}

test "every number is part of exactly one measure" (fragments: List<Fragment>) {
  all = lexer.split(fragments.map(fragment => fragment.text).join(""))
  found = find_all(all)
  for at, piece in all {
    if piece.kind is :number { expect found.count(one => one.first <= at < one.end) == 1 }
  }
}

test "a size is the same in wide digits, small digits or one sign" {
  (left, right) =
    each(("Ｍ１０", "M10"), ("１．５㎜", "1.5 mm"), ("1³\u{2044}₁₆ in", "1 3/16 in"), ("⅔", "2/3"))
  expect agree(left, right)
}

test "an exponent isn't a size" { expect listed("2.5mm² 3m³") == "length 2.5, length 3" }

test "a dash is a minus at the start of a term, and only there" (number: u8) {
  for lead in ["", "out ", "out,", "out;", "out:", "out=", "out(", "out[", "+5V/"] {
    expect measures_in("{lead}-{number}V").last()?.number == "-{number}"
  }

  for lead in ["out", "5", "5V", "5\"", "5%", "(out)", "[out]", "No.", "+/"] {
    expect measures_in("{lead}-{number}V").last()?.number == "{number}"
  }
}

test "two resistances agree only if they're equal, whatever their prefixes" (number: u8) {
  prefixes = ["m", "", "k", "M"]
  for a, one in prefixes {
    for b, other in prefixes {
      for ohm in ["Ω", "\u{2126}", "Ohm", "ohms"] {
        (left, right) = ("{Int(number) + 1} {one}{ohm}", "{Int(number) + 1} {other}Ω")
        expect agree(left, right) == (a == b)
        expect agree(left, right.replace(" ", "000 ")) == (a == b + 1)
      }
    }
  }
}

test "in capitals, MOHM could be either, so it isn't a unit" {
  expect listed("10 MOHM") == "number 10"
}
