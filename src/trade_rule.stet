// The rule about numbers that may have traded meanings, for claims. It's written apart from the
// code that looks for them, and shares only what makes two sizes agree and one span come before
// another.
part of trades

// Whether these are a size that each record gives just once.
spec fn is_shared_size(left: Wording, right: Wording, at: Link) -> Bool {
  at.left < left.sizes.size
    and at.right < right.sizes.size
    and (every i, size in left.sizes {
      size.measure.agrees_with(right.sizes[at.right].measure) == (i == at.left)
    })
    and every j, size in right.sizes {
      left.sizes[at.left].measure.agrees_with(size.measure) == (j == at.right)
    }
}

spec fn is_same_word(a: Word, b: Word, respellings: [(Str, Str)]) -> Bool {
  a.text == b.text or any pair in respellings { pair.0 == a.text and pair.1 == b.text }
}

// Whether these are a word that each record has just once.
spec fn is_shared_word(left: Wording, right: Wording, respellings: [(Str, Str)], at: Link) -> Bool {
  at.left < left.words.size
    and at.right < right.words.size
    and (every i, word in left.words {
      is_same_word(word, right.words[at.right], respellings) == (i == at.left)
    })
    and every j, word in right.words {
      is_same_word(left.words[at.left], word, respellings) == (j == at.right)
    }
}

spec fn have_like_units(a: Measure, b: Measure) -> Bool {
  if a.kind is :thread or b.kind is :thread { return a.kind == b.kind }
  a.kind == b.kind or a.kind is :number or b.kind is :number or (a.is_dimension and b.is_dimension)
}

// Whether two shared sizes are different numbers that neither their units nor a heading tell apart.
spec fn could_be_confused(left: Wording, right: Wording, a: Link, b: Link) -> Bool {
  if not (is_shared_size(left, right, a) and is_shared_size(left, right, b)) { return false }
  (left_a, left_b) = (left.sizes[a.left], left.sizes[b.left])
  (right_a, right_b) = (right.sizes[a.right], right.sizes[b.right])
  share_a_cell =
    left_a.span.column == left_b.span.column or right_a.span.column == right_b.span.column
  has_heading = (left_a.span.column == right_a.span.column
      and left.detail_columns.has(left_a.span.column))
    or (left_b.span.column == right_b.span.column and left.detail_columns.has(left_b.span.column))
  a.left < b.left
    and not left_a.measure.agrees_with(left_b.measure)
    and (have_like_units(left_a.measure, left_b.measure)
      or have_like_units(right_a.measure, right_b.measure))
    and (share_a_cell or not has_heading)
}

spec fn have_swapped_units(left: Wording, right: Wording, a: Link, b: Link) -> Bool {
  (first, second) = (left.sizes[a.left].measure.kind, left.sizes[b.left].measure.kind)
  first != second
    and right.sizes[a.right].measure.kind == second
    and right.sizes[b.right].measure.kind == first
}

spec fn is_between(span: Span, a: Span, b: Span) -> Bool { a.is_before(span) and span.is_before(b) }

spec fn keeps_side(left: Wording, right: Wording, word: Link, size: Link) -> Bool {
  left.words[word.left].span.is_before(left.sizes[size.left].span)
    == right.words[word.right].span.is_before(right.sizes[size.right].span)
}

spec fn names_a_size(left: Wording, right: Wording, word: Link) -> Bool {
  words.names_size(left.words[word.left].text) or words.names_size(right.words[word.right].text)
}

spec fn are_in_written_order(all: [Word]) -> Bool {
  every at, word in all {
    every earlier in all[..at] { not word.span.is_before(earlier.span) }
  }
}

// Whether two shared words have kept their places around two shared sizes. They may be one word.
spec fn keep_places(
  left: Wording,
  right: Wording,
  a: Link,
  b: Link,
  one: Link,
  other: Link,
) -> Bool {
  (left_a, left_b) = (left.sizes[a.left].span, left.sizes[b.left].span)
  (right_a, right_b) = (right.sizes[a.right].span, right.sizes[b.right].span)
  (left_one, left_other) = (left.words[one.left].span, left.words[other.left].span)
  (right_one, right_other) = (right.words[one.right].span, right.words[other.right].span)
  is_other_in_place = keeps_side(left, right, other, a) and keeps_side(left, right, other, b)
  are_swapped = one.left < other.left and right_other.is_before(right_one)

  // If any word lies between the sizes, none may pass them.
  is_parted = is_between(left_one, left_a, left_b) or is_between(right_one, right_a, right_b)
  if is_parted and not is_other_in_place { return false }

  // Nor may two words between them change order.
  are_both_between = is_between(left_one, left_a, left_b) and is_between(left_other, left_a, left_b)
  if are_both_between and are_swapped and are_in_written_order(left.words) { return false }

  // Two words never pass them in opposite directions.
  are_on_either_side = left_one.is_before(left_a) != left_other.is_before(left_a)
  if are_on_either_side
      and not keeps_side(left, right, one, a)
      and not keeps_side(left, right, other, a) {
    return false
  }

  // A word such as ID keeps its side, and its order with others like it.
  not names_a_size(left, right, one)
    or (keeps_side(left, right, one, a) and not (names_a_size(left, right, other) and are_swapped))
}

// Whether any two sizes that could be confused come in the same order in both records, with the
// words in the same places.
pub spec fn keep_their_meanings(left: Wording, right: Wording, respellings: [(Str, Str)]) -> Bool {
  every a: Link {
    every b: Link {
      if could_be_confused(left, right, a, b) {
        not right.sizes[b.right].span.is_before(right.sizes[a.right].span)
          and not have_swapped_units(left, right, a, b)
          and every one: Link {
            every other: Link {
              if is_shared_word(left, right, respellings, one)
                  and is_shared_word(left, right, respellings, other) {
                keep_places(left, right, a, b, one, other)
              }
            }
          }
      }
    }
  }
}

spec fn come_in_order(a: Span, b: Span, c: Span, d: Span) -> Bool {
  a.is_before(b) and b.is_before(c) and c.is_before(d)
}

// Whether one record reads like "ID 10 length 12" or "10 teeth 12 bore", and the other has each of
// those numbers beside the other word.
spec fn is_trade(left: Wording, right: Wording, a: Link, b: Link, one: Link, other: Link) -> Bool {
  (left_a, left_b) = (left.sizes[a.left].span, left.sizes[b.left].span)
  (right_a, right_b) = (right.sizes[a.right].span, right.sizes[b.right].span)
  (left_one, left_other) = (left.words[one.left].span, left.words[other.left].span)
  (right_one, right_other) = (right.words[one.right].span, right.words[other.right].span)
  reads_so = come_in_order(left_one, left_a, left_other, left_b)
    or come_in_order(left_a, left_one, left_b, left_other)
  reads_so
    and (come_in_order(right_one, right_b, right_other, right_a)
      or come_in_order(right_other, right_a, right_one, right_b)
      or come_in_order(right_b, right_one, right_a, right_other)
      or come_in_order(right_a, right_other, right_b, right_one))
}

// The harm that the rule is meant to prevent.
pub spec fn have_traded(left: Wording, right: Wording, respellings: [(Str, Str)]) -> Bool {
  any a: Link {
    any b: Link {
      could_be_confused(left, right, a, b) and any one: Link {
        any other: Link {
          is_shared_word(left, right, respellings, one)
            and is_shared_word(left, right, respellings, other)
            and is_trade(left, right, a, b, one, other)
        }
      }
    }
  }
}
