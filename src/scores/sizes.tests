// The ways to write a size, and which of them agree.
import unicode
import ../likeness { band }
import ./helpers { Diameter, Whole, in_digits, score_of }

// Ways to write a size, and what each could mean. A _ stands for the whole part of its number.
table Writing  | text: Str  | meanings: Str {
  bare         | "_.5"      | "mm m in ft volt gauge"
  fraction     | "_ 1/2"    | "in ft volt"
  dashed       | "_-1/2"    | "in ft volt"
  one_sign     | "_½"       | "in ft volt"
  gauge        | "#_.5"     | "gauge"
  spaced_gauge | "# _.5"    | "gauge"
  millimeters  | "_.5mm"    | "mm"
  meters       | "_.5 m"    | "m"
  inches       | "_ 1/2 in" | "in"
  feet         | "_.5 ft"   | "ft"
  volts        | "_.5V"     | "volt"
}

test "a size with its unit left out is a sure match for one that has it" {
  (left, right) = each(
    ("BALL VALVE 1/2 BRASS", "Ball valve brass 1/2 in"),
    ("Hex bolt 8 x 40", "Hex bolt 8mm x 40mm"),
  )
  expect band(score_of(left, right)) is :sure
}

test "an inch fraction or a gauge doesn't pass for millimeters" {
  (left, right) =
    each(("Shim steel 1/2", "Shim steel 0.5mm"), ("Washer flat #10 zinc", "Washer flat 10mm zinc"))
  expect band(score_of(left, right)) is not :sure
}

test "a number is the same size in two writings only if it could mean the same" (whole: Whole) {
  for a in Writing.all {
    for b in Writing.all {
      // The program takes any two numbers without a unit to agree.
      has_no_unit = [a, b].all(one => one is not :millimeters | :meters | :inches | :feet | :volts)
      could_agree = has_no_unit or a.meanings.words().any(unit => b.meanings.words().has(unit))
      has_lone_letter = [a, b].any(one => one is :meters | :volts)
        and [a, b].any(one => one is not :millimeters | :meters | :inches | :feet | :volts)
      (left, right) = (a.text.replace("_", "{whole}"), b.text.replace("_", "{whole}"))
      for (row, headings) in [("Shim steel _", "name"), ("Shim steel|_", "name|size")] {
        score = score_of(row.replace("_", left), row.replace("_", right), headings)
        expect (band(score) is :sure) == (could_agree and not has_lone_letter)
      }
    }
  }
}

test "a fraction or a gauge doesn't take millimeters from the sizes beside it" (whole: Whole) {
  writing = each(Writing.fraction, :dashed, :one_sign, :gauge, :spaced_gauge)
  row = each("Shim steel _ x 200mm", "Shim steel M100 x _", "Shim steel 200mm x _")
  written = writing.text.replace("_", "{whole}")
  expect band(score_of(row.replace("_", written), row.replace("_", "{whole}.5mm"))) is not :sure
}

test "a plain number doesn't hide the gauge, fraction or unit that another column gives it" {
  (left, right) = each(
    ("Washer flat 10|#10", "Washer flat 10|10mm"),
    ("Washer flat 10|#10", "Washer flat 10mm|"),
    ("Washer flat #10|", "Washer flat 10|10mm"),
    ("Shim steel 0.5|1/2", "Shim steel 0.5mm|"),
    ("Shim steel 10|10 in", "Shim steel 10mm|"),
  )
  headings = "name|{each("description", "size")}"
  expect band(score_of(left, right, headings)) is :doubtful
  expect band(score_of(left, left, headings)) is :sure
}

test "sizes in wide digits, small digits or one sign aren't overlooked" {
  (left, right) = each(
    ("Hex bolt zinc Ｍ８", "Hex bolt zinc Ｍ１０"),
    ("Drill bit steel ³\u{2044}₁₆ in", "Drill bit steel ⁵\u{2044}₁₆ in"),
    ("Pump motor ⅓ HP", "Pump motor ⅔ HP"),
    ("Steel pin 10㎜", "Steel pin 10㎝"),
  )
  expect band(score_of(left, right)) is :doubtful
}

test "no numeral in Unicode is taken for punctuation" {
  ranges = unicode.category_ranges("N") else panic("numbers are a category")
  for range in ranges.chunks(2) {
    for code in range[0]..=range[1] {
      numeral = Char.of(u32(code)) else panic("a numeral is a character")
      expect band(score_of("Steel dowel pin {numeral}", "Steel dowel pin")) is not :sure
    }
  }
}

test "a size is the same in any script's digits" (a: Diameter, b: Diameter) {
  zero = each(0x660, 0x966, 0xff10)  // Arabic, Devanagari and full-width
  for other in [a, b] {
    score = score_of(in_digits("Hex bolt M{a} x 12.5", zero), "Hex bolt M{other} x 12.5")
    expect (band(score) is :sure) == (a == other)
  }
}

test "a regulator for -12V isn't one for 12V" {
  (left, right) = each(
    ("REGULATOR,LINEAR,-12V", "REGULATOR,LINEAR,12V"),
    ("Linear regulator (-12V)", "Linear regulator (+12V)"),
  )
  expect band(score_of(left, right)) is :doubtful
}

test "a milliohm isn't a megohm" {
  expect band(score_of("Film resistor 10 mΩ", "Film resistor 10 MΩ")) is :doubtful
  expect score_of("Resistor {each("10M", "10M ohm", "10 MOHM")}", "Resistor 10 MΩ") >= 50
}

test "two numbers side by side aren't read as one" {
  (left, right) = each(
    ("BOLT,HEX,M8,40MM", "Hex bolt M8 x 40"),
    ("Pipe sch 40 1/2 in", "Pipe 1/2 in sch 40"),
    ("Hex bolt grade 5 1/2-13", "Hex bolt 1/2-13 grade 5"),
  )
  expect score_of(left, right) >= 50
}

test "a thread or a standard's number is read the same, whatever size follows it" (
  diameter: Diameter,
  number: Whole,
) {
  standards = ["grade", "GR.", "class", "sch", "Schedule", "DIN", "ISO", "AISI"]
  sizes = ["1/2 in", "3/8-16", "M 8", "M-8", "40mm", "100"]
  for size in sizes {
    for standard in standards {
      code = "{standard} {number}"
      expect score_of("Steel stud {code} {size}", "Steel stud {code}; {size}") == 100
    }

    for separator in [",", ", ", " "] {
      expect score_of("Steel stud M{diameter}{separator}{size}", "Steel stud M{diameter}; {size}")
        == 100
    }
  }
}

test "a comma is still a decimal mark in a small thread" {
  thread = each("M1,6", "M2,5", "M 3,5")
  expect score_of("Hex nut {thread}x8", "Hex nut {thread.replace(",", ".")} x 8") == 100
}
