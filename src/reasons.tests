import ./fixtures { profiles_of }
import ./likeness

fn explained(text: Str) -> Explanation {
  parts = catalog.parse(text)
  profiles = profiles_of(text)
  explain(parts, profiles, Pair.of(0, 1), likeness.compare(profiles[0], profiles[1]).evidence)
}

test "a match is spelled out" {
  explanation =
    explained("sku|name|mfr\n1|BOLT HEX M8x40 ZN|ACME\n2|Hex bolr, zinc, M8 x 4 cm|Acme\n")
  expect explanation.reasons.map(reason => reason.text) == [
    "Same sizes: M8, 40 = 4 cm",
    "Same words, reordered: hex, ZN = zinc",
    "Likely typos: bolt ~ bolr",
    "Also the same: maker",
  ]
}

test "an abbreviation of several words is spelled out once" {
  explanation = explained("sku|name\n1|SHCS\n2|Skt hd cap screw\n")
  expect explanation.reasons.map(reason => reason.text)
    == ["Same words: SHCS = socket head cap screw"]
}

test "what speaks against a match comes first, and is marked" {
  explanation = explained("sku|name|mpn\n1|Nut M8 brass|A\n2|Wing nut M10 nylon|B\n")
  expect explanation.reasons.map(reason => reason.text) == [
    "Different thread: M8 vs M10",
    "Different material: brass vs nylon",
    "Only on the right: Wing",
    "Not the same: maker's number",
    "Same words: nut",
  ]
  expect explanation.right_marks.last_where(mark => mark.span.start == 9)?.tone == :clashes
}

test "any two descriptions can be explained" (left: Text, right: Text) {
  dialect = catalog.parse("sku,name\n").dialect
  expect not explained(dialect.write([["sku", "name"], ["1", left], ["2", right]])).reasons
    .is_empty()
}

test "numbers that may have traded meanings are named and marked, and aren't called the same" {
  reordered = explained("sku|name\n1|MOTOR 1PH 3HP 230V\n2|MOTOR 3PH 1HP 230V\n")
  expect reordered.reasons.map(reason => reason.text)
    == ["The sizes are in a different order: 1, 3", "Same sizes: 230V", "Same words: motor, ph, hp"]

  reworded = explained("sku|name\n1|ID 10mm length 12mm\n2|length 10mm ID 12mm\n")
  expect reworded.reasons.map(reason => reason.text)
    == ["The sizes may go with different words: 10mm, 12mm", "Same words, reordered: id, length"]
  expect reworded.right_marks.filter(mark => mark.tone is :clashes).map(mark => mark.span.start)
    == [7, 15]
}

test "sizes that differ under a heading that isn't recognized are named with their column" {
  (left, right, expected) = each(
    ("M8|", "M10|", "Thread Size: M8 vs M10"),
    ("|Bolt M8 x 40, boxed", "|M8x60", "Notes: M8 x 40 vs M8x60"),
    ("M8|", "|M10", "Thread Size and Notes: M8 vs M10"),
  )
  explanation =
    explained("sku|name|Thread Size|Notes\nA|Hex bolt zinc|{left}\nB|Hex bolt zinc|{right}\n")
  expect explanation.reasons.map(reason => reason.text)
    == ["Different sizes under {expected}", "Same words: hex, bolt, zinc"]
}

test "a guess between unknown words is pointed out" {
  explanation = explained("sku|name|mfr\n1|Relay SPDT coil|Bosch\n2|Relay DPDT coil|Busch\n")
  expect explanation.reasons.map(reason => reason.text) == [
    "Unknown words, which may be different codes: SPDT vs DPDT",
    "Same words: relay, coil",
    "Likely typos: spdt ~ dpdt",
    "Spelled alike, but not the same: maker",
  ]
}

test "a size that's another dimension in the other record is pointed out" {
  explanation = explained("sku|name|Length\n1|Steel pin Ø10|\n2|Steel pin|10\n")
  expect explanation.reasons.map(reason => reason.text)
    == ["10 is the diameter on the left, and the length on the right", "Same words: steel, pin"]
}

test "steel isn't said to be on one side only because stainless is misspelled" {
  explanation = explained("sku|name\n1|Stianless steel bolt M8\n2|Stainless steel bolt M8\n")
  expect explanation.reasons.map(reason => reason.text)
    == ["Same sizes: M8", "Same words: bolt", "Likely typos: stianless ~ stainless"]
}

test "plain numbers that differ under a heading with a unit are named with their column" {
  explanation = explained("sku|name|Length mm\nA|Hex bolt zinc M8|40\nB|Hex bolt zinc M8|60\n")
  expect explanation.reasons[0].text == "Different sizes under Length mm: 40 vs 60"
}

test "numbers whose digits are split differently are both shown, and aren't called the same" {
  explanation = explained(
    "sku|name|mpn|Mfr PN\n1-11|Resistor metal film|R1.5K|\n11-1|Resistor metal film|n/a|R15K\n"
  )
  expect explanation.reasons.map(reason => reason.text) == [
    "Maker's numbers with their digits split differently: R1.5K vs R15K",
    "Part numbers with their digits split differently: 1-11 vs 11-1",
    "Same words: resistor, metal, film",
  ]
}

test "the threads in two part numbers are shown, once" {
  description = each("Bolt, M6 hole", "Hex bolt M8x40 zinc", "Hex bolt zinc")
  explanation = explained("sku|name\nHB-M8|{description}\nHB-M10|{description}\n")
  expect explanation.reasons.filter(reason => reason.tone is :clashes).map(reason => reason.text)
    == ["Different sizes under sku: M8 vs M10"]
}

test "X-Large is quoted whole, and a lone x is pointed out" {
  (left, right, expected) = each(
    ("X-Large", "Large", "Different size: X-Large vs Large"),
    ("Extra Large", "XL", "Same words: nitrile, gloves, Extra Large = XL"),
    ("LG", "X-LG", "Only on the right: X"),
  )
  explanation = explained("sku|name\nA|Nitrile gloves {left}\nB|Nitrile gloves {right}\n")
  expect explanation.reasons[0].text == expected
}

test "a number that has a letter in just one record is shown both ways, and isn't called the same" {
  (left, right, values, same) = each(
    ("Pipe stainless 316 DN25|", "Pipe stainless 316L DN25|", "316 vs 316L", "25"),
    ("Pipe DN25|316L", "Pipe DN25|316", "316L vs 316", "25"),
    ("Patch cable Cat6 2m|", "Patch cable Cat 6 A 2m|", "6 vs 6 A", "2m"),
    ("Fuse glass 5 250V|", "Fuse glass 5A 250V|5A", "5 vs 5A", "250V"),
  )
  explanation = explained("sku|name|Material\nA|{left}\nB|{right}\n")
  expect explanation.reasons[..2].map(reason => reason.text)
    == ["A letter on one side only: {values}", "Same sizes: {same}"]
  expect [explanation.left_marks, explanation.right_marks].all(marks => marks.last()?.tone == :lone)
}
