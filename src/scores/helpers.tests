// The tests in this folder score two records from their text, with a file for each subject.
import ../catalog { Headings }
import ../fixtures { profiles_of }
import ../likeness { Score, compare }

// The score of a catalog's first two records.
pub fn first_score(text: Str, headings: Headings = Headings {}) -> Score {
  profiles = profiles_of(text, headings)
  compare(profiles[0], profiles[1]).score
}

// Each record is the cells that follow its part number, with a | between them.
pub fn score_of(left: Str, right: Str, headings: Str = "name") -> Score {
  profiles = profiles_of("sku|{headings}\n1|{left}\n2|{right}\n")
  score = compare(profiles[0], profiles[1]).score
  expect score == compare(profiles[1], profiles[0]).score
  score
}

pub type Diameter = Int where 1 <= it <= 64

pub type Whole = Int where 1 <= it <= 99

pub table Phrase | text: Str {
  bolt           | "bolt"
  hex            | "HEX"
  zinc           | "zn"
  length         | "x 40"
  standard       | "DIN 933"
  grade          | "8.8"
  pack           | "10 pack"
  eight          | "8"
  comma          | ", "
}

// `zero` is the code of a script's 0.
pub fn in_digits(text: Str, zero: Int) -> Text {
  var written = ""
  for char in text.chars {
    digit = char.to_digit(10).map(value => Char.of(u32(zero + value)) else panic("it's a digit"))
    written.push_char(digit else char)
  }

  written
}
