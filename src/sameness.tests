import ./fixtures { profiles_of }

// The keys that two records share. Each has a description and a maker.
fn shared_keys(left: Str, right: Str) -> Text {
  profiles = profiles_of("sku|name|Maker\nA|{left}\nB|{right}\n")
  (a, b) = (profiles[0], profiles[1])
  var shared = List<Text>()
  if rough_key(a) == rough_key(b) { shared.push("rough") }
  if description_key(a) == description_key(b) { shared.push("description") }
  measurings = Measuring.all.filter(way => duplicate_key(a, way) == duplicate_key(b, way))
  if not measurings.is_empty() { shared.push("duplicate") }
  if measurings.any(way => layout_key(a, way) == layout_key(b, way)) { shared.push("layout") }
  shared.join(" ")
}

test "each key overlooks its own kinds of difference" {
  (left, right, expected) = each(
    ("Steel shim 20x3|", "SHIM STL 20 x 3|", "rough description duplicate layout"),
    ("Steel shim 20x3|SKF", "Steel shim 20x3|FAG", "rough description"),
    ("Steel shim 20x3|", "Steel shim 3x20|", "rough duplicate"),
    ("Steel pin 20 mm|", "Steel pin 20|", "rough duplicate layout"),
    ("Steel pin 20 mm|", "Steel pin 2 cm|", "duplicate layout"),
    ("Fuse 5A 250V|", "Fuse 250V 5A|", "rough duplicate layout"),
    ("Steel pin 20 mm|", "Brass pin 20 mm|", ""),
  )
  expect shared_keys(left, right) == expected
}
