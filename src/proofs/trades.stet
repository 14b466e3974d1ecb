// Why `find` sees every breach of the rule in trade_rule.
part of trades

// Whether every term that's no longer free has a link.
spec fn accounts_for(links: [Link], is_left_free: [Bool], is_right_free: [Bool]) -> Bool {
  (every i, is_free in is_left_free {
    is_free or any link in links { link.left == i }
  })
    and every j, is_free in is_right_free {
      is_free or any link in links { link.right == j }
    }
}

// Whether no two terms that match are both free, of those that `link_up` tries before `i` and `j`.
spec fn is_linked_up_to<T: Exact>(
  round: Int,
  i: Int,
  j: Int,
  left: [T],
  right: [T],
  is_left_free: [Bool],
  is_right_free: [Bool],
  column_of: fn(T) -> Size,
  is_match: fn(T, T) -> Bool,
) -> Bool {
  is_left_free.size == left.size and is_right_free.size == right.size and every a, term in left {
    every b, other in right {
      own_round = if column_of(term) == column_of(other) { 0 } else { 1 }
      is_tried = own_round < round or (own_round == round and (a < i or (a == i and b < j)))
      if is_tried and is_match(term, other) { not (is_left_free[a] and is_right_free[b]) }
    }
  }
}

// Whether a size's counts and flags take in all of these words.
spec fn sums_up(size: SharedSize, all: [SharedWord]) -> Bool {
  size.words_before == all.count(word => word.left.is_before(size.left.span))
    and every word in all {
      (was_before, is_before) =
        (word.left.is_before(size.left.span), word.right.is_before(size.right.span))
      was_before == is_before
        or ((if was_before { size.has_word_moved_back } else { size.has_word_moved_ahead })
          and (size.has_name_moved or not word.names_size))
    }
}

spec fn are_words_of(all: [SharedWord], links: [Link], left: Wording, right: Wording) -> Bool {
  all.size == links.size and every at, link in links {
    link.left < left.words.size
      and link.right < right.words.size
      and all[at].left == left.words[link.left].span
      and all[at].right == right.words[link.right].span
      and all[at].names_size == names_a_size(left, right, link)
  }
}

spec fn is_size_of(
  size: SharedSize,
  link: Link,
  left: Wording,
  right: Wording,
  all: [SharedWord],
) -> Bool {
  link.left < left.sizes.size
    and link.right < right.sizes.size
    and size.left == left.sizes[link.left]
    and size.right == right.sizes[link.right]
    and size.is_under_heading
      == (size.left.span.column == size.right.span.column
        and left.detail_columns.has(size.left.span.column))
    and sums_up(size, all)
}

proof fn word_between_is_counted(all: [SharedWord], a: Span, b: Span) {
  require a.is_before(b)
  claim all.count(word => word.left.is_before(a)) <= all.count(word => word.left.is_before(b))
  claim if any word in all { is_between(word.left, a, b) } {
    all.count(word => word.left.is_before(a)) < all.count(word => word.left.is_before(b))
  }
}

// In a list that's in order, the words before a span are the first ones.
proof fn count_is_position(all: [SharedWord], span: Span, at: Size) {
  require at < all.size
  require every j, word in all {
    every i in 0..j { not word.left.is_before(all[i].left) }
  }

  claim all[at].left.is_before(span) == (at < all.count(word => word.left.is_before(span)))
}

// If two words have changed order, so have two neighbors between them.
proof fn swap_shows_in_neighbors(all: [SharedWord], p: Size, q: Size) {
  require p < q < all.size
  decreases q
  claim if all[q].right.is_before(all[p].right) {
    any at in p + 1..q + 1 { all[at].right.is_before(all[at - 1].right) }
  }

  if p + 1 < q { swap_shows_in_neighbors(all, p, q - 1) }
}

proof fn names_stay_in_order(all: [SharedWord], p: Size, q: Size) {
  require p < all.size, q < all.size

  spec names = all.filter(word => word.names_size)

  require every at in 1..names.size { not names[at].right.is_before(names[at - 1].right) }

  claim if p < q and all[p].names_size and all[q].names_size {
    not all[q].right.is_before(all[p].right)
  }

  prove every j, name in names {
    every i in 0..j { not name.right.is_before(names[i].right) }
  }
}

// `first` and `second` are the sizes at `a` and `b`, and `p` and `q` are the positions of two
// words.
proof fn places_are_kept(
  left: Wording,
  right: Wording,
  all: [SharedWord],
  links: [Link],
  out_of_order: [Size],
  first: SharedSize,
  second: SharedSize,
  a: Link,
  b: Link,
  p: Size,
  q: Size,
) {
  require are_words_of(all, links, left, right), p < all.size, q < all.size
  require every j, link in links {
    every earlier in links[..j] { earlier.left <= link.left }
  }

  require is_size_of(first, a, left, right, all), is_size_of(second, b, left, right, all)
  require every at in 1..all.size {
    if all[at].right.is_before(all[at - 1].right) { out_of_order.has(at) }
  }

  require not have_words_moved(first, second, all, out_of_order)
  require if p < q and all[p].names_size and all[q].names_size {
    not all[q].right.is_before(all[p].right)
  }

  claim keep_places(left, right, a, b, links[p], links[q])

  if is_between(all[p].left, first.left.span, second.left.span) {
    word_between_is_counted(all, first.left.span, second.left.span)
    if p < q and are_in_written_order(left.words) {
      count_is_position(all, first.left.span, p)
      count_is_position(all, second.left.span, q)
      swap_shows_in_neighbors(all, p, q)
    }
  }
}

pub proof fn rule_prevents_trades(left: Wording, right: Wording, respellings: [(Str, Str)]) {
  claim if keep_their_meanings(left, right, respellings) {
    not have_traded(left, right, respellings)
  }
}
