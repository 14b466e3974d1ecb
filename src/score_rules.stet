// The terms in which claims state the rules about scores. They're written apart from the code that
// compares two records, so that one slip can't change both.
import ./identity { Identifier }
import ./profile { Aside, GivenSize, Profile, Word }
import ./words

// Whether `sizes` has a metric thread that `others` doesn't.
pub spec fn has_own_thread(sizes: [GivenSize], others: [GivenSize]) -> Bool {
  any size in sizes {
    size.measure.kind is :thread and every theirs in others {
      theirs.measure.kind is not :thread or theirs.measure.amount != size.measure.amount
    }
  }
}

pub spec fn are_different_threads(a: [GivenSize], b: [GivenSize]) -> Bool {
  not a.is_empty() and not b.is_empty() and (has_own_thread(a, b) or has_own_thread(b, a))
}

pub spec fn have_different_stray_threads(left: Profile, right: Profile) -> Bool {
  are_different_threads(left.stray_threads, right.stray_threads)
}

pub spec fn gives_in_same_column(threads: [GivenSize], thread: GivenSize) -> Bool {
  any own in threads {
    own.span.column == thread.span.column and own.measure.amount == thread.measure.amount
  }
}

// Whether a reassigned column gives a thread, and one record has M8, say, in a column where the
// other doesn't, while the other has M10 in a column where the first doesn't.
pub spec fn have_different_reassigned_threads(left: Profile, right: Profile) -> Bool {
  (left.has_reassigned_thread or right.has_reassigned_thread) and any a in left.threads {
    any b in right.threads {
      a.measure.amount != b.measure.amount
        and not gives_in_same_column(right.threads, a)
        and not gives_in_same_column(left.threads, b)
    }
  }
}

pub spec fn bears_out(sizes: [GivenSize], others: [GivenSize]) -> Bool {
  every size in others {
    any own in sizes { own.measure.agrees_with(size.measure) }
  }
}

pub spec fn have_same_asides(left: [Aside], right: [Aside]) -> Bool {
  every a in left {
    every b in right {
      if a.span.column == b.span.column {
        bears_out(a.wording.sizes, b.wording.sizes) and bears_out(b.wording.sizes, a.wording.sizes)
      }
    }
  }
}

// Whether `own` has a number with one letter after it, and `other` gives that size no unit, nor the
// letter as a word if `own` does.
pub spec fn has_own_letter(own: Profile, other: Profile) -> Bool {
  any one in own.lettered {
    not (one.word is some(word) and other.has_word(word))
      and (any theirs in other.sizes { theirs.measure.agrees_with(one.size.measure) })
      and every measure in other.with_units { not measure.agrees_with(one.size.measure) }
  }
}

spec fn is_shared(a: Identifier, b: Identifier) -> Bool {
  a.plain != "" and a.plain == b.plain and a.splits == b.splits
}

pub spec fn share_a_number(left: Profile, right: Profile) -> Bool {
  is_shared(left.identity.part_number, right.identity.part_number)
    or is_shared(left.identity.maker_number, right.identity.maker_number)
}

// Whether the word at `at` is spelled out in `others`: as it is, as two words, or with its neighbor
// as one.
pub spec fn is_spelled_in(others: [Word], own: [Word], at: Int) -> Bool {
  0 <= at < own.size and any j, other in others {
    other.text == own[at].text
      or (j > 0 and own[at].text == others[j - 1].text + other.text)
      or (at > 0 and other.text == own[at - 1].text + own[at].text)
      or (at + 1 < own.size and other.text == own[at].text + own[at + 1].text)
  }
}

spec fn is_informed_guess(a: Word, b: Word) -> Bool {
  (words.is_known(a.text) or words.is_known(b.text))
    and words.resemblance(a.text, b.text) is not none
}

// Whether each word of either record is in the other, or is a slip away from one there, where the
// program knows one of the two.
pub spec fn have_same_words(left: [Word], right: [Word]) -> Bool {
  (every at, word in left {
    is_spelled_in(right, left, at) or any other in right { is_informed_guess(word, other) }
  })
    and every at, word in right {
      is_spelled_in(left, right, at) or any other in left { is_informed_guess(other, word) }
    }
}
