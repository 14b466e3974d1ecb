// Two records, by their positions in the catalog. The earlier one always comes first, so a pair has
// just one spelling.
pub data Pair { first: Size, second: Size } where first < second

pub fn Pair.of(a: Size, b: Size) -> Pair {
  require a != b

  Pair { first: min(a, b), second: max(a, b) }
}

pub fn Pair.has(self, record: Size) -> Bool { @first == record or @second == record }

expect Pair.of(5, 2) == Pair.of(2, 5)
