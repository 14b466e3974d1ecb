// Finds sizes that two records share, but that may have traded meanings, as they have in
// "1PH 3HP" and "3PH 1HP".
//
// Text doesn't settle which word a number belongs to. So if units don't tell two numbers apart,
// they have to come in the same order in both records, with the words in the same places.
part trade_rule, proofs/trades

import ./cell { GivenSize, Span, Word, Wording }
import ./measures { Measure }
import ./words

// One size, as each record gives it.
pub data Match { left: GivenSize, right: GivenSize }

// Unless the sizes are reordered, it's their words or units that have moved.
pub data Trades { matches: List<Match> = [], is_reordered: Bool = false }

// The positions of one term in the left record's list and in the right one's.
data Link { left: Size, right: Size }

// Links each term to at most one other, in its own column if it can. They're in the left's order.
fn link_up<T>(
  left: [T],
  right: [T],
  column_of: fn(T) -> Size,
  is_match: fn(T, T) -> Bool,
) -> List<Link> {
  claim every link in result {
    link.left < left.size
      and link.right < right.size
      and is_match(left[link.left], right[link.right])
  }

  // Two terms that match aren't both left out.
  claim every i, term in left {
    every j, other in right {
      if is_match(term, other) {
        any link in result { link.left == i or link.right == j }
      }
    }
  }

  claim every at, link in result {
    every earlier in result[..at] { earlier.left <= link.left }
  }

  var links = List<Link>()
  var is_left_free = List.filled(left.size, true), is_right_free = List.filled(right.size, true)
  for round, is_in_own_column in [true, false] {
    invariant accounts_for(links, is_left_free, is_right_free)
    invariant is_linked_up_to(
      round,
      0,
      0,
      left,
      right,
      is_left_free,
      is_right_free,
      column_of,
      is_match,
    )

    for i, term in left {
      invariant is_linked_up_to(
        round,
        i,
        0,
        left,
        right,
        is_left_free,
        is_right_free,
        column_of,
        is_match,
      )

      for j, other in right {
        if not is_left_free[i] { break }
        is_candidate =
          is_right_free[j] and (column_of(term) == column_of(other)) == is_in_own_column
        if is_candidate and is_match(term, other) {
          (is_left_free[i], is_right_free[j]) = (false, false)
          links.push(Link { left: i, right: j })
        }
      }
    }
  }

  links.sort_by_int(link => link.left)
  links
}

// A word that both records have.
data SharedWord { left: Span, right: Span, names_size: Bool }

// A size that both records have, and how the words that they share lie around it.
data SharedSize {
  left: read GivenSize,
  right: read GivenSize,
  // Whether both give it in one column such as Width, whose heading says what it means.
  is_under_heading: Bool,
  // How many words come before it in the left record, and which ones are on its other side in the
  // right record.
  words_before: Size,
  has_word_moved_back: Bool,
  has_word_moved_ahead: Bool,
  has_name_moved: Bool,
}

fn SharedSize.new(
  left: GivenSize,
  right: GivenSize,
  is_under_heading: Bool,
  all: [SharedWord],
) -> SharedSize {
  claim result.left == left
    and result.right == right
    and result.is_under_heading == is_under_heading
  claim sums_up(result, all)

  var words_before: Size = 0, back = false, ahead = false, has_name_moved = false
  for word in all {
    was_before = word.left.is_before(left.span)
    if was_before { words_before += 1 }
    if was_before == word.right.is_before(right.span) { continue }
    if was_before { back = true } else { ahead = true }
    if word.names_size { has_name_moved = true }
  }

  SharedSize {
    left,
    right,
    is_under_heading,
    words_before,
    has_word_moved_back: back,
    has_word_moved_ahead: ahead,
    has_name_moved,
  }
}

fn SharedSize.has_word_moved(self) -> Bool { @has_word_moved_back or @has_word_moved_ahead }

// A plain number could be in any unit, though it's never a thread.
fn is_told_apart_by_units(a: Measure, b: Measure) -> Bool {
  if a.kind == b.kind { return false }
  if a.kind is :thread or b.kind is :thread { return true }
  a.kind is not :number and b.kind is not :number and not (a.is_dimension and b.is_dimension)
}

fn could_trade(a: SharedSize, b: SharedSize) -> Bool {
  is_told_apart_by_heading = (a.is_under_heading or b.is_under_heading)
    and a.left.span.column != b.left.span.column
    and a.right.span.column != b.right.span.column
  is_told_apart = is_told_apart_by_units(a.left.measure, b.left.measure)
    and is_told_apart_by_units(a.right.measure, b.right.measure)
  is_equal =
    a.left.measure.agrees_with(b.left.measure) and a.right.measure.agrees_with(b.right.measure)
  not (is_told_apart_by_heading or is_told_apart or is_equal)
}

fn has_moved<T: Equal>(a: SharedSize, b: SharedSize, mark_of: fn(Measure) -> T) -> Bool {
  mark_of(a.left.measure) != mark_of(a.right.measure)
    and mark_of(a.left.measure) == mark_of(b.right.measure)
    and mark_of(b.left.measure) == mark_of(a.right.measure)
}

// As the A has in "2 pole 3A" and "2A 3 pole", or the # in "#8 10" and "8 #10".
fn has_unit_moved(a: SharedSize, b: SharedSize) -> Bool {
  has_moved(a, b, measure => measure.kind) or has_moved(a, b, measure => measure.notation is :gauge)
}

// The positions of the words that come, on the right, before the word that they follow on the left.
fn find_out_of_order(all: [SharedWord]) -> List<Size> {
  claim every at in 1..all.size {
    if all[at].right.is_before(all[at - 1].right) { result.has(at) }
  }

  var positions = List<Size>()
  for at in 1..all.size {
    if all[at].right.is_before(all[at - 1].right) { positions.push(at) }
  }

  positions
}

// `a` comes before `b` in both records.
fn have_words_moved(a: SharedSize, b: SharedSize, all: [SharedWord], out_of_order: [Size]) -> Bool {
  if a.words_before < b.words_before {
    return a.has_word_moved()
      or b.has_word_moved()
      or out_of_order.any(at => a.words_before < at < b.words_before)
  }

  // It takes two words to trade, so "NBR" alone may move past the whole of "20 x 3".
  a.has_name_moved
    or (a.has_word_moved_back and a.has_word_moved_ahead)
    or all.any(word => a.right.span.is_before(word.right) and word.right.is_before(b.right.span))
}

// The sizes that could trade with another, and seem to have. `a` is the earlier one on the left.
fn suspects(sizes: [SharedSize], seem_traded: fn(SharedSize, SharedSize) -> Bool) -> List<Match> {
  claim if result.is_empty() {
    every j, b in sizes {
      every i in 0..j { not (seem_traded(sizes[i], b) and could_trade(sizes[i], b)) }
    }
  }

  var is_suspect = List.filled(sizes.size, false), matches = List<Match>()
  for j, b in sizes {
    for i, a in sizes[..j] {
      invariant every done in 0..j {
        every k in 0..done {
          if seem_traded(sizes[k], sizes[done]) and could_trade(sizes[k], sizes[done]) {
            is_suspect[done]
          }
        }
      }

      if seem_traded(a, b) and could_trade(a, b) { (is_suspect[i], is_suspect[j]) = (true, true) }
    }
  }

  for at, size in sizes {
    if is_suspect[at] { matches.push(Match { left: size.left, right: size.right }) }
  }

  matches
}

// `respellings` has the words that are spelled one way on the left and another on the right.
pub fn find(left: Wording, right: Wording, respellings: [(Str, Str)] = []) -> Trades {
  claim if result.matches.is_empty() { keep_their_meanings(left, right, respellings) }

  if left.sizes.size < 2 or right.sizes.size < 2 { return Trades {} }
  size_links = link_up(
    left.sizes,
    right.sizes,
    size => size.span.column,
    (a, b) => a.measure.agrees_with(b.measure),
  )
  if size_links.size < 2 { return Trades {} }

  word_links = link_up(
    left.words,
    right.words,
    word => word.span.column,
    (a, b) => a.text == b.text or respellings.has((a.text[..], b.text[..])),
  )

  shared_words = word_links.map(link => {
    (a, b) = (left.words[link.left], right.words[link.right])
    SharedWord {
      left: a.span,
      right: b.span,
      names_size: words.names_size(a.text) or words.names_size(b.text),
    }
  })

  sizes = size_links.map(link => {
    (a, b) = (left.sizes[link.left], right.sizes[link.right])
    is_under_heading = a.span.column == b.span.column and left.detail_columns.has(a.span.column)
    SharedSize(a, b, is_under_heading, shared_words)
  })

  prove every at: Link {
    if is_shared_size(left, right, at) { size_links.has(at) }
  }

  prove every at: Link {
    if is_shared_word(left, right, respellings, at) { word_links.has(at) }
  }

  // This ties the summaries of words that the code compares to the records that the rule is about.
  prove are_words_of(shared_words, word_links, left, right)

  // The same goes for the sizes.
  prove every at, link in size_links { is_size_of(sizes[at], link, left, right, shared_words) }

  reordered = suspects(sizes, (a, b) => b.right.span.is_before(a.right.span))
  if not reordered.is_empty() { return Trades { matches: reordered, is_reordered: true } }

  // These words needn't stand by their numbers, as they don't in "10 x 12, ID x OD".
  have_names_traded = not find_out_of_order(shared_words.filter(word => word.names_size)).is_empty()
  out_of_order = find_out_of_order(shared_words)
  matches = suspects(sizes, (a, b) => {
    have_names_traded or has_unit_moved(a, b) or have_words_moved(a, b, shared_words, out_of_order)
  })

  proof if matches.is_empty() {
    prove every i, a in size_links {
      every j, b in size_links {
        every p, one in word_links {
          every q, other in word_links {
            if could_be_confused(left, right, a, b) { keep_places(left, right, a, b, one, other) }
          }
        }
      }
    } by {
      prove i < j and could_trade(sizes[i], sizes[j])
      names_stay_in_order(shared_words, p, q)
      places_are_kept(
        left,
        right,
        shared_words,
        word_links,
        out_of_order,
        sizes[i],
        sizes[j],
        a,
        b,
        p,
        q,
      )
    }
  }

  Trades { matches }
}
