// What a heading says about the sizes under it, and what counts under one that isn't recognized.
import ../likeness { band }
import ./helpers { Whole, score_of }

test "sizes in columns of their own count" {
  headings = "name|width|height|thread"
  expect band(score_of("Plate M8|20|30|", "Plate|20 mm|30 mm|M8", headings)) is :sure
  expect band(score_of("Plate|20|30|M8", "Plate|20|30|M10", headings)) is :doubtful
  expect band(score_of("Plate|20|30|M8", "Plate|30|20|M8", headings)) is :doubtful
}

test "a pin of 2 under Length (in) isn't 2 mm long" {
  expect band(score_of("Steel pin|2", "Steel pin 2 mm|", "name|Length (in)")) is :doubtful
  expect band(score_of("Steel pin|2", "Steel pin 50.8 mm|", "name|Length (in)")) is :sure
}

test "a unit in a size column's heading means what it would in the cell" (a: Whole, b: Whole) {
  units = ["mm", "cm", "m", "in", "ft", "kg"]
  for one in units {
    for other in units {
      for second in [a, b, a * 10] {
        expected = score_of("Steel pin {a} {one}", "Steel pin {second} {other}")
        headings = "name|Size ({one})|Size ({other.upper_ascii()})"
        expect score_of("Steel pin|{a}|", "Steel pin||{second}", headings) == expected
        expect score_of("Steel pin|{a}|", "Steel pin|{second} {other}|", headings) == expected
      }
    }
  }
}

test "a letter in brackets that stands for the heading isn't a unit" {
  headings = "name|{each("Length (L)", "Width (W)")}"
  expect score_of("Steel pin|40", "Steel pin 40 mm|", headings) == 100
}

test "a size column takes its unit from round brackets, and any other column from its heading's end" {
  (heading, expected) = each(
    ("Length (in)", 45),
    ("Length [in]", 85),
    ("Reach (in.)", 85),
    ("Length in", 100),
    ("Length (in.)", 100),  // README.md gives this as a limit.
  )
  expect score_of("Dowel pin steel|2", "Dowel pin steel|2 mm", "name|{heading}") == expected
}

test "a unit that ends a size column's heading keeps its numbers from being bare" {
  (heading, expected) = each(("Voltage (V.)", 100), ("Voltage", 85))
  expect score_of("Power relay DPDT|24", "Power relay DPDT|24V", "name|{heading}") == expected
}

test "a width isn't a thickness, though the number is the same" {
  (left, right) = each(
    ("Steel plate|20||", "Steel plate||20|"),
    ("Steel plate|20|20|", "Steel plate|20||"),
    ("Steel plate thickness 10 width 12|||B7", "Steel plate|10|12|B7"),
  )
  expect band(score_of(left, right, "name|width|thickness|mpn")) is :likely
}

const dimensions = ["length", "width", "thickness", "diameter"]

type Inches = Int where 1 <= it <= 3

// A record that has these sizes in the columns for `dimensions`, or else in its description.
fn plate(sizes: [Inches?; 4], is_in_columns: Bool) -> Text {
  cells = sizes.map(size => size.map(inches => "{inches} in") else "")
  if is_in_columns { return "Steel plate cut|{cells.join("|")}|B7" }
  named =
    List.filled_by(4, at => if sizes[at] is none { "" } else { "{dimensions[at]} {cells[at]}" })
  "Steel plate cut {named.join(" ")}|||||B7"
}

test "a sure match has the same size for each dimension, wherever it gives them" (
  sizes: [Inches?; 4],
  drawn: [Inches?; 4],
) {
  var others: List<[Inches?; 4]> = [drawn]
  for i in 0..4 {
    for j in 0..4 {
      var moved = sizes, repeated = sizes
      moved.swap(i, j)
      repeated[i] = sizes[j]
      others.extend([moved, repeated])
    }
  }

  headings = "name|{dimensions.join("|")}|mpn"
  for other in others {
    for (is_left_in_columns, is_right_in_columns) in [(true, true), (false, true), (false, false)] {
      score =
        score_of(plate(sizes, is_left_in_columns), plate(other, is_right_in_columns), headings)
      if sizes != other {
        expect band(score) is not :sure
      } else if is_left_in_columns == is_right_in_columns {
        expect band(score) is :sure
      }
    }
  }
}

test "a size may be repeated under a heading that names the same dimension, or none" {
  headings = "name|Length (mm)|Length (in)|Size|Width"
  (left, right) = each(
    ("Steel pin|50.8|2||", "Steel pin||2||"),
    ("Steel pin|50.8|||", "Steel pin||2||"),
    ("Steel pin|50.8|||", "Steel pin|||2 in|"),
    ("Steel plate|20|||20", "Steel plate 20 x 20||||"),
    ("Steel plate 20 x 20|20|||20", "Steel plate 20 x 20||||"),
  )
  expect band(score_of(left, right, headings)) is :sure
}

test "different threads or sizes under a heading that isn't recognized are likely, and not sure" {
  (heading, left, right) = each(
    ("Thread Size", "Hex bolt zinc|M8", "Hex bolt zinc|M10"),
    ("Dia", "Hex bolt zinc|M8", "Hex bolt zinc|M10"),
    ("Long Description", "Hex bolt zinc|Bolt, M8 x 40", "Hex bolt zinc|Bolt, M10 x 40"),
    ("Overall Length", "Hex bolt zinc M8|40 mm", "Hex bolt zinc M8|60 mm"),
  )
  expect band(score_of(left, right, "description|{heading}")) is :likely
}

test "blanks, equal sizes and plain numbers change nothing under an unrecognized heading" {
  (headings, left, right) = each(
    ("Thread Size", "Hex bolt zinc|M8", "Hex bolt zinc|M8"),
    ("Thread Size", "Hex bolt zinc|M8", "Hex bolt zinc|"),
    ("Overall Length", "Hex bolt zinc M8|40 mm", "Hex bolt zinc M8|4 cm"),
    ("Price|Bin", "BOLT HEX M8x40 ZN|0.30|B42", "Hex bolt, zinc, M8 x 40|0.28|B10"),
  )
  expect score_of(left, right, "description|{headings}") == 100
}

// What a cell might hold. Cells that give the same sizes have the same `sizes`.
table Cell    | text: Str             | sizes: Str {
  blank       | ""                    | ""
  price       | "0.30"                | ""
  bin         | "B42"                 | ""
  date        | "1/2/2026"            | ""
  order       | "PO #1234-5"          | ""
  discount    | "10%"                 | ""
  count       | "60"                  | ""
  m8          | "M8"                  | "M8"
  m8_coarse   | "m8 x 1.25"           | "M8"
  m8_fine     | "M8x1"                | "M8 fine"
  m10         | "thread M10"          | "M10"
  short       | "40 mm"               | "40"
  short_in_cm | "60 pieces of 4 cm"   | "40"
  long        | "60 mm, 40 pieces"    | "60"
  volts       | "40V"                 | "40 V"
  wide        | "20 x 30 mm"          | "20 by 30"
  tall        | "30 x 20 mm"          | "30 by 20"
  narrow_bore | "ID 10mm length 12mm" | "bore 10"
  wide_bore   | "length 10mm ID 12mm" | "bore 12"
  unc         | "1/4-20"              | "1/4 coarse"
  unc_named   | "1/4-20 UNC"          | "1/4 coarse"
  unf         | "1/4-28"              | "1/4 fine"
  numbered    | "#10-32"              | "no. 10"
  npt         | "1/2 NPT"             | "NPT"
  npt_in      | "1/2 in npt"          | "NPT"
  bspt        | "1/2 BSPT"            | "BSPT"
}

test "under an unrecognized heading, different sizes stop a pair being sure, and nothing else does" {
  (left, right) = each(
    ("Hex bolt zinc M8", "BOLT HEX M8 ZN"),
    ("Hex bolt zinc", "Hex bolt"),
    ("Hex bolt zinc M8", "Hex bolt zinc M10"),
  )
  without = score_of(left, right)
  for a in Cell.all {
    for b in Cell.all {
      score = score_of("{left}|{a.text}", "{right}|{b.text}", "name|Notes")
      do_differ = a.sizes != b.sizes and not a.sizes.is_empty() and not b.sizes.is_empty()
      expect score == if do_differ { min(without, 85) } else { without }
    }
  }
}

test "a unit at the end of a heading that isn't recognized makes its plain numbers cast doubt" {
  (heading, right, expected) = each(
    ("Length mm", "60", 85),
    ("Length_mm", "60", 85),
    ("Overall length (mm)", "60", 85),
    ("Bore [in]", "60", 85),
    ("Price (EUR)", "60", 100),
    ("Price per m", "60", 100),
    ("Qty in", "60", 100),
    ("Length (mm)", "60", 45),
    ("Length mm", "4 cm", 100),
    ("Length mm", "", 100),
  )
  expect score_of("Hex bolt zinc M8|40", "Hex bolt zinc M8|{right}", "name|{heading}") == expected
}

// What a cell might hold. An N stands for its number, and a _ for where a unit could be written.
const unit_cells = [
  "", "N_", "N.5_", "N 1/2_", "N½_", "-N_", "N_ x 20_", "20_ x N_", "about N_", "N cm", "N%", "#N",
  "MN", "HBMNX40_", "1/4-N",
]

// Checks that cells score under `heading` as they do under Notes with `unit` written in them.
fn expect_unit_is_implied(heading: Str, unit: Str, left: Str, right: Str) {
  (a, b) = ("Hex bolt zinc|{left}", "Hex bolt zinc|{right}")
  expected = score_of(a.replace("_", " {unit}"), b.replace("_", " {unit}"), "name|Notes")
  expect score_of(a.replace("_", ""), b.replace("_", ""), "name|{heading}") == expected
  expect score_of(a.replace("_", ""), b.replace("_", " {unit}"), "name|{heading}") == expected
}

test "a unit that ends an unrecognized heading means what it would in the cell" (
  a: (u8, Whole),
  b: (u8, Whole),
) {
  [left, right] = [a, b].map(
    ((cell, number)) => unit_cells[cell % unit_cells.size].replace("N", "{number}")
  ) else panic("there are two cells")
  anywhere = [
    "mm", "MM", "cm", "inch", "ft", "kg", "kW", "µF", "mΩ", "MΩ", "㎜", "mm²", "ft.", "°", "%",
  ]
  only_in_brackets = ["in", "IN", "in.", "m", "g", "V", "A", "Ω"]
  for unit in anywhere[..] + only_in_brackets[..] {
    for form in ["Spec (U)", "Spec[U]", "Spec (max) [ U ] ", "(U)"] {
      expect_unit_is_implied(form.replace("U", unit), unit, left, right)
    }

    for form in ["Spec U", "max_spec_U", "Spec (max)\u{a0}U "] {
      expect_unit_is_implied(
        form.replace("U", unit),
        if anywhere.has(unit) { unit } else { "" },
        left,
        right,
      )
    }

    for form in ["U", "SpecU", "Price/U", "Price (EUR/U)", "Price (per U)", "Spec (U) code"] {
      expect_unit_is_implied(form.replace("U", unit), "", left, right)
    }
  }
}
