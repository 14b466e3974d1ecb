// What part numbers, makers and maker's numbers do to a score.
import ../likeness { band }
import ./helpers { first_score, in_digits, score_of }

test "a maker's number counts for a lot, but never outweighs a size" {
  headings = "name|mfr|mpn"
  expect band(score_of("Bearing|SKF|62-A", "Ball race|SKF GmbH|62a", headings)) is :likely
  expect band(score_of("Bearing|SKF|62-A", "Ball race|NSK|62a", headings)) is :doubtful
  expect band(score_of("Bolt M8x40|Acme|1", "Bolt M8x40|Acme|2", headings)) is :likely
  expect score_of("Bolt M8x40|Acme|B7", "Bolt M10x40|Acme|B7", headings) == 55
}

test "a guess at a maker's name is no surer than one in a description" {
  headings = "name|mfr|mpn"
  expect band(score_of("Relay 24V coil|Bosch|", "Relay 24V coil|Busch|", headings)) is :likely
  expect score_of("Relay 24V coil|Bosch|R7", "Relay 24V coil|Busch|R7", headings) == 100
  expect score_of("Relay 24V coil|Bosch|", "Relay 24V coil|Bosch GmbH|", headings) == 100
}

test "maker's numbers whose digits are split differently hold a pair at 85" {
  (left, right, expected) = each(
    ("R1.5K", "R15K", 85),
    ("1-11", "11-1", 85),
    ("6204-2RS", "62042RS", 85),
    ("0.986.452", "0 986 452", 100),
    ("AB-12", "ab12", 100),
  )
  expect score_of("Resistor metal film|{left}", "Resistor metal film|{right}", "name|mpn")
    == expected
}

test "part numbers that are split differently don't lift a pair above 85, or hold one back" {
  (right, expected) = each(("Resistor metal film", 100), ("Resistor metal film axial", 85))
  expect first_score("sku|name\n1-11|Resistor metal film\n11-1|{right}\n") == expected
}

const gaps = ["", "-", ".", " ", "/", " - ", "\u{a0}", "\u{2013}", "\u{2212}", "．"]

// Writes AB1203C with a drawn gap before each character, and says which of its digits are parted.
fn punctuated(drawn: [u8?; 7]) -> (Text, List<Bool>) {
  chosen = drawn.map(gap => gaps[(gap else 0) % gaps.size])
  text = List.filled_by(7, at => "{chosen[at]}{"AB1203C"[at..at + 1]}").join("")
  (text, chosen[3..6].map(gap => gap != ""))
}

test "two numbers are shared just if their digits are split alike, however they're punctuated" (
  first: [u8?; 7],
  second: [u8?; 7],
) {
  ((a, a_splits), (b, b_splits)) = (punctuated(first), punctuated(second))
  zero = each(0x30, 0x660)
  (left, right) = (in_digits(a, zero), in_digits(b.lower_ascii(), zero))
  for name in [
    "Relay SPDT 24V coil",
    "Relay SPDT 24V",
    "Relay DPDT 24V coil",
    "Realy SPDT 24V coil",
    "Relay 12V",
    "Valve",
  ] {
    with_numbers = "sku|name\n<|Relay SPDT 24V coil\n>|{name}\n"
    [given, shared, apart] = [(left[..], right[..]), ("X", "X"), ("X", "Y")].map(
      ((one, other)) => first_score(with_numbers.replace("<", one).replace(">", other))
    ) else panic("there are three scores")
    expect given == if a_splits == b_splits { shared } else { max(apart, min(shared, 85)) }
    expect score_of("Relay SPDT 24V coil|{left}", "{name}|{right}", "name|mpn")
      == if a_splits == b_splits { shared } else { min(shared, 85) }
  }
}
