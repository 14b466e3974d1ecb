// The bands and the ceilings. The tests of each subject are in scores/.
import ./scores/helpers { score_of }

test "a different size, material or side is doubtful" {
  (left, right) = each(
    ("Hex bolt, zinc, M8 x 40", "Hex bolt, zinc, M10 x 40"),
    ("Hex bolt, zinc, M8 x 40", "Hex bolt, zinc, M8 x 45"),
    ("Hex bolt, zinc, M8 x 10", "Hex bolt, zinc, M10 x 8"),
    ("Hex bolt M8x40 A2", "Hex bolt M8x40 A4"),
    ("Ball bearing 6204-2RS", "Ball bearing 6205-2RS"),
    ("Ball valve brass 1/2\"", "Ball valve brass 1 1/2\""),
    ("Steel plate 20x20x3", "Steel plate 20x3x3"),
    ("Steel plate 20 x 3 cm", "Steel plate 20 x 30 mm"),
    ("Circlip internal 20 mm", "Circlip external 20 mm"),
    ("Hex nut M8 brass", "Hex nut M8 nylon"),
    ("Door hinge LH 80 mm", "Door hinge RH 80 mm"),
    ("Work glove, nitrile, small", "Work glove, nitrile, XL"),
  )
  expect band(score_of(left, right)) is :doubtful
}

test "a pair that leaves something open is queued, but isn't sure" {
  (left, right) = each(
    ("Hex bolt, zinc, M8 x 40", "Hex bolt, zinc"),
    ("Hex bolt, zinc, M8 x 40", "Hex bolt, zinc, M8x1x40"),
    ("Hex nut M8 zinc", "Hex lock nut M8 zinc"),
    ("Hex bolt M8x40", "Carriage bolt M8x40"),
    ("Cable shielded 2 m", "Cable unshielded 2 m"),
    ("Bottle 500 ml, cap", "Bottle 500 ml, no cap"),
    ("Bushing 10x12x20", "Bushing 10x20x12"),
    ("Converter 12V to 5V", "Converter 5V to 12V"),
    ("Hex bolt", "Hex bolt"),
    ("Wood screw #10 x 10mm", "Wood screw 10"),
    ("Panel lamp 12mm 12V", "Panel lamp 12"),
  )
  expect band(score_of(left, right)) is :likely | :possible
}

test "blank descriptions aren't alike" { expect score_of("", "") == 0 }

// The scores with no maker's numbers, a shared one, one that's split differently, and two others.
fn scores_by_number(left: Str, right: Str) -> List<Score> {
  [("", ""), ("K-12", "K-12"), ("K1-2", "K12"), ("K12", "Z99")].map(
    ((a, b)) => score_of("{left}|{a}", "{right}|{b}", "name|MPN")
  )
}

test "a shared number lifts some ceilings and not others, and a split one lifts none past 85" {
  bolt = "Hex bolt M8x40 zinc"
  (left, right, expected): (Str, Str, [Score; 4]) = each(
    (bolt, "Hex bolt M10x40 zinc", [45, 55, 55, 45]),
    (bolt, "Carriage bolt M8x40 zinc", [65, 94, 85, 60]),
    (bolt, "Hex bolt M8 zinc", [75, 85, 85, 66]),
    (bolt, "Hex bolt M8x40", [85, 96, 85, 66]),
    ("Hex bolt", "Hex bolt", [75, 100, 85, 75]),
    ("O-ring NBR 20x3", "O-ring NBR 3x20", [60, 60, 60, 60]),
    ("Seamless pipe stainless 316 DN25", "Welded pipe stainless 316L DN25", [65, 85, 85, 62]),
  )
  expect scores_by_number(left, right) == expected
}
