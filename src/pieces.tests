fn spelled(text: Str) -> Text { split(text).map(piece => piece.text).join(" ") }

test "spacing and case don't matter" {
  expect spelled(each("M8x40", "m 8 X 40", "M8×40", "M8*40")) == "m 8 x 40"
}

test "numbers are read as people write them" {
  expect spelled("1,5 0,125 10,000 1,234.5 .5 1½ ¾") == "1.5 0.125 10000 1234.5 .5 1.5 .75"
  expect spelled("No.5, 6, 1x.5") == "no . 5 , 6 , 1 x .5"
}

test "accents and signs are spelled plainly" {
  expect spelled("Écrou Ø8 10µF 4kΩ 2\u{2033}") == "ecrou Ø 8 10 uf 4 kohm 2 \""
}

test "the pieces are in order, and only spaces lie between them" (text: Text) {
  var at: Size = 0
  for piece in split(text) {
    expect at <= piece.start < piece.end and text[at..piece.start].chars.all(c => c.is_space())
    at = piece.end
  }

  expect text[at..].chars.all(c => c.is_space())
}
