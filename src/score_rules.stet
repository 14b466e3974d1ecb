// The terms in which claims state the rules about scores. They're written apart from the code that
// compares two records, so that one slip can't change both.
import ./cell { Aside, GivenSize, Source, Thread, Word }
import ./identity { Identifier }
import ./profile { Profile }
import ./words

// Whether `sizes` has a metric thread that `others` doesn't.
pub spec fn has_own_thread(sizes: [GivenSize], others: [GivenSize]) -> Bool {
  any size in sizes {
    size.measure.kind is :thread and every theirs in others {
      theirs.measure.kind is not :thread or theirs.measure.amount != size.measure.amount
    }
  }
}

// The same, for the threads that were found in these sources.
spec fn has_own_thread_from(sources: [Source], threads: [Thread], others: [Thread]) -> Bool {
  any own in threads {
    sources.has(own.source) and own.size.measure.kind is :thread and every theirs in others {
      not sources.has(theirs.source)
        or theirs.size.measure.kind is not :thread
        or theirs.size.measure.amount != own.size.measure.amount
    }
  }
}

// Whether both records have threads from these sources, and either has one that the other lacks.
pub spec fn are_different_threads(sources: [Source], a: [Thread], b: [Thread]) -> Bool {
  (any thread in a { sources.has(thread.source) })
    and (any thread in b { sources.has(thread.source) })
    and (has_own_thread_from(sources, a, b) or has_own_thread_from(sources, b, a))
}

pub spec fn have_different_number_threads(left: Profile, right: Profile) -> Bool {
  are_different_threads([:part_number], left.threads, right.threads)
}

// Whether the records give threads only outside the compared columns, and those differ.
pub spec fn have_different_stray_threads(left: Profile, right: Profile) -> Bool {
  (every size in left.sizes { size.measure.kind is not :thread })
    and (every size in right.sizes { size.measure.kind is not :thread })
    and are_different_threads([:part_number, :elsewhere], left.threads, right.threads)
}

pub spec fn gives_in_same_column(threads: [Thread], thread: Thread) -> Bool {
  any own in threads {
    own.size.span.column == thread.size.span.column
      and own.size.measure.amount == thread.size.measure.amount
  }
}

spec fn has_reassigned_thread(record: Profile) -> Bool {
  any thread in record.threads { thread.is_reassigned }
}

// Whether a reassigned column gives a thread, and one record has M8, say, in a column where the
// other doesn't, while the other has M10 in a column where the first doesn't.
pub spec fn have_different_reassigned_threads(left: Profile, right: Profile) -> Bool {
  (has_reassigned_thread(left) or has_reassigned_thread(right)) and any a in left.threads {
    any b in right.threads {
      a.size.measure.amount != b.size.measure.amount
        and not gives_in_same_column(right.threads, a)
        and not gives_in_same_column(left.threads, b)
    }
  }
}

pub spec fn bears_out(sizes: [GivenSize], others: [GivenSize]) -> Bool {
  every size in others {
    any own in sizes { own.measure.agrees_with(size.measure) }
  }
}

pub spec fn have_same_asides(left: [Aside], right: [Aside]) -> Bool {
  every a in left {
    every b in right {
      if a.span.column == b.span.column {
        bears_out(a.wording.sizes, b.wording.sizes) and bears_out(b.wording.sizes, a.wording.sizes)
      }
    }
  }
}

// Whether `own` has a number with one letter after it, and `other` gives that size no unit, nor the
// letter as a word if `own` does.
pub spec fn has_own_letter(own: Profile, other: Profile) -> Bool {
  any one in own.units.lettered {
    not (one.word is some(word) and other.has_word(word))
      and (any theirs in other.sizes { theirs.measure.agrees_with(one.size.measure) })
      and every measure in other.units.all { not measure.agrees_with(one.size.measure) }
  }
}

spec fn is_shared(a: Identifier, b: Identifier) -> Bool {
  a.plain != "" and a.plain == b.plain and a.splits == b.splits
}

pub spec fn share_a_number(left: Profile, right: Profile) -> Bool {
  is_shared(left.identity.part_number, right.identity.part_number)
    or is_shared(left.identity.maker_number, right.identity.maker_number)
}

// Whether the word at `at` is spelled out in `others`: as it is, as two words, or with its neighbor
// as one.
pub spec fn is_spelled_in(others: [Word], own: [Word], at: Int) -> Bool {
  0 <= at < own.size and any j, other in others {
    other.text == own[at].text
      or (j > 0 and own[at].text == others[j - 1].text + other.text)
      or (at > 0 and other.text == own[at - 1].text + own[at].text)
      or (at + 1 < own.size and other.text == own[at].text + own[at + 1].text)
  }
}

spec fn is_informed_guess(a: Word, b: Word) -> Bool {
  (words.is_known(a.text) or words.is_known(b.text))
    and words.resemblance(a.text, b.text) is not none
}

// Whether each word of either record is in the other, or is a slip away from one there, where the
// program knows one of the two.
pub spec fn have_same_words(left: [Word], right: [Word]) -> Bool {
  (every at, word in left {
    is_spelled_in(right, left, at) or any other in right { is_informed_guess(word, other) }
  })
    and every at, word in right {
      is_spelled_in(left, right, at) or any other in left { is_informed_guess(other, word) }
    }
}
