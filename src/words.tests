expect meanings("zn") == ["zinc"]
expect meanings("brgs") == ["bearing"]
expect meanings("bolts") == ["bolt"]
expect meanings("brass") == ["brass"]
expect meanings("shcs") == ["socket", "head", "cap", "screw"]
expect meanings("plated").is_empty()

test "typos are seen past" {
  (a, b) =
    each(("washer", "wahser"), ("bolt", "bolr"), ("grommet", "gromet"), ("stainless", "stianles"))
  expect resemblance(a, b) == :typo and resemblance(b, a) == :typo
}

test "abbreviations that aren't listed are guessed" {
  (a, b) = each(("cap", "capacitor"), ("grmt", "grommet"))
  expect resemblance(a, b) == :abbreviation and resemblance(b, a) == :abbreviation
}

test "different words stay different" {
  (a, b) = each(("bolt", "belt"), ("male", "female"), ("nut", "net"), ("rod", "round"), ("a", "ab"))
  expect resemblance(a, b) is none and resemblance(b, a) is none
}

type Letter = u8 where 'a' <= it <= 'c'

// The textbook definition of the distance between two words.
fn distance(a: [u8], b: [u8]) -> Int {
  if a.is_empty() or b.is_empty() { return a.size + b.size }
  var best = distance(a[1..], b[1..]) + if a[0] == b[0] { 0 } else { 1 }
  best = min(best, 1 + min(distance(a[1..], b), distance(a, b[1..])))
  if a.size > 1 and b.size > 1 and a[0] == b[1] and a[1] == b[0] {
    best = min(best, 1 + distance(a[2..], b[2..]))
  }

  best
}

test "typos are counted as the textbook counts them" (first: List<Letter>, second: List<Letter>) {
  (a, b) = (
    first.first_items(6).map(letter => u8(letter)),
    second.first_items(6).map(letter => u8(letter)),
  )
  for limit in 0..=2 {
    expect is_within_typos(a, b, limit) == (distance(a, b) <= limit)
  }
}
