// Finds sizes that two records share, but that may have traded meanings, as they have in
// "1PH 3HP" and "3PH 1HP".
//
// Text doesn't settle which word a number belongs to. So if units don't tell two numbers apart,
// they have to come in the same order in both records, with the words in the same places.
import ./measures { Measure }
import ./profile { GivenSize, Span, Wording }
import ./words

// One size, as each record gives it.
pub data Match { left: GivenSize, right: GivenSize }

// Unless the sizes are reordered, it's their words or units that have moved.
pub data Trades { matches: List<Match> = [], is_reordered: Bool = false }

// The positions of one term in the left record's list and in the right one's.
data Link { left: Size, right: Size }

// Links each term to at most one other, in its own column if it can. They're in the left's order.
fn link_up(left: [Span], right: [Span], is_match: fn(Size, Size) -> Bool) -> List<Link> {
  var links = List<Link>()
  var is_left_free = List.filled(left.size, true), is_right_free = List.filled(right.size, true)
  for is_in_own_column in [true, false] {
    for i, span in left {
      for j, other in right {
        if not is_left_free[i] { break }
        is_candidate = is_right_free[j] and (span.column == other.column) == is_in_own_column
        if is_candidate and is_match(i, j) {
          (is_left_free[i], is_right_free[j]) = (false, false)
          links.push(Link { left: i, right: j })
        }
      }
    }
  }

  links.sort_by_int(link => link.left)
  links
}

// A word that both records have.
data SharedWord { left: Span, right: Span, names_size: Bool }

// A size that both records have, and how the words that they share lie around it.
data SharedSize {
  left: read GivenSize,
  right: read GivenSize,
  // Whether both give it in one column such as Width, whose heading says what it means.
  is_under_heading: Bool,
  // How many words come before it in the left record, and which ones are on its other side in the
  // right record.
  words_before: Size,
  has_word_moved_back: Bool,
  has_word_moved_ahead: Bool,
  has_name_moved: Bool,
}

fn SharedSize.new(
  left: GivenSize,
  right: GivenSize,
  is_under_heading: Bool,
  all: [SharedWord],
) -> SharedSize {
  var words_before: Size = 0, back = false, ahead = false, has_name_moved = false
  for word in all {
    was_before = word.left.is_before(left.span)
    if was_before { words_before += 1 }
    if was_before == word.right.is_before(right.span) { continue }
    if was_before { back = true } else { ahead = true }
    if word.names_size { has_name_moved = true }
  }

  SharedSize {
    left,
    right,
    is_under_heading,
    words_before,
    has_word_moved_back: back,
    has_word_moved_ahead: ahead,
    has_name_moved,
  }
}

fn SharedSize.has_word_moved(self) -> Bool { @has_word_moved_back or @has_word_moved_ahead }

// A plain number could be in any unit, though it's never a thread.
fn is_told_apart_by_units(a: Measure, b: Measure) -> Bool {
  if a.kind == b.kind { return false }
  if a.kind is :thread or b.kind is :thread { return true }
  a.kind is not :number and b.kind is not :number and not (a.is_dimension and b.is_dimension)
}

fn could_trade(a: SharedSize, b: SharedSize) -> Bool {
  is_told_apart_by_heading = (a.is_under_heading or b.is_under_heading)
    and a.left.span.column != b.left.span.column
    and a.right.span.column != b.right.span.column
  is_told_apart = is_told_apart_by_units(a.left.measure, b.left.measure)
    and is_told_apart_by_units(a.right.measure, b.right.measure)
  is_equal =
    a.left.measure.agrees_with(b.left.measure) and a.right.measure.agrees_with(b.right.measure)
  not (is_told_apart_by_heading or is_told_apart or is_equal)
}

// As the A has in "2 pole 3A" and "2A 3 pole".
fn has_unit_moved(a: SharedSize, b: SharedSize) -> Bool {
  a.left.measure.kind != a.right.measure.kind
    and a.left.measure.kind == b.right.measure.kind
    and b.left.measure.kind == a.right.measure.kind
}

// The positions of the words that come, on the right, before the word that they follow on the left.
fn find_out_of_order(all: [SharedWord]) -> List<Size> {
  var positions = List<Size>()
  for at in 1..all.size {
    if all[at].right.is_before(all[at - 1].right) { positions.push(at) }
  }

  positions
}

// `a` comes before `b` in both records.
fn have_words_moved(a: SharedSize, b: SharedSize, all: [SharedWord], out_of_order: [Size]) -> Bool {
  if a.words_before < b.words_before {
    return a.has_word_moved()
      or b.has_word_moved()
      or out_of_order.any(at => a.words_before < at < b.words_before)
  }

  // It takes two words to trade, so "NBR" alone may move past the whole of "20 x 3".
  a.has_name_moved
    or (a.has_word_moved_back and a.has_word_moved_ahead)
    or all.any(word => a.right.span.is_before(word.right) and word.right.is_before(b.right.span))
}

// The sizes that could trade with another, and seem to have. `a` is the earlier one on the left.
fn suspects(sizes: [SharedSize], seem_traded: fn(SharedSize, SharedSize) -> Bool) -> List<Match> {
  var is_suspect = List.filled(sizes.size, false), matches = List<Match>()
  for j, b in sizes {
    for i, a in sizes[..j] {
      if seem_traded(a, b) and could_trade(a, b) { (is_suspect[i], is_suspect[j]) = (true, true) }
    }
  }

  for at, size in sizes {
    if is_suspect[at] { matches.push(Match { left: size.left, right: size.right }) }
  }

  matches
}

// `respellings` has the words that are spelled one way on the left and another on the right.
pub fn find(left: Wording, right: Wording, respellings: [(Str, Str)] = []) -> Trades {
  if left.sizes.size < 2 or right.sizes.size < 2 { return Trades {} }
  size_links = link_up(
    left.sizes.map(size => size.span),
    right.sizes.map(size => size.span),
    (i, j) => left.sizes[i].measure.agrees_with(right.sizes[j].measure),
  )
  if size_links.size < 2 { return Trades {} }

  word_links = link_up(
    left.words.map(word => word.span),
    right.words.map(word => word.span),
    (i, j) => {
      (a, b) = (left.words[i].text[..], right.words[j].text[..])
      a == b or respellings.has((a, b))
    },
  )

  shared_words = word_links.map(link => {
    (a, b) = (left.words[link.left], right.words[link.right])
    SharedWord {
      left: a.span,
      right: b.span,
      names_size: words.names_size(a.text) or words.names_size(b.text),
    }
  })

  sizes = size_links.map(link => {
    (a, b) = (left.sizes[link.left], right.sizes[link.right])
    is_under_heading = a.span.column == b.span.column and left.detail_columns.has(a.span.column)
    SharedSize(a, b, is_under_heading, shared_words)
  })

  reordered = suspects(sizes, (a, b) => b.right.span.is_before(a.right.span))
  if not reordered.is_empty() { return Trades { matches: reordered, is_reordered: true } }

  // These words needn't stand by their numbers, as they don't in "10 x 12, ID x OD".
  have_names_traded = not find_out_of_order(shared_words.filter(word => word.names_size)).is_empty()
  out_of_order = find_out_of_order(shared_words)
  Trades {
    matches: suspects(sizes, (a, b) => {
      have_names_traded
        or has_unit_moved(a, b)
        or have_words_moved(a, b, shared_words, out_of_order)
    }),
  }
}
