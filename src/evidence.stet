// Gathers all that speaks for or against two records being the same part.
import ./cell { GivenSize, Span, Word }
import ./identity { Agreements }
import ./profile { Dimension, Profile }
import ./score_rules {
  bears_out, have_different_number_threads, have_different_stray_threads, have_same_asides,
  have_same_words,
}
import ./size_matching
import ./threads
import ./trades { Trades }
import ./word_matching { Partner }
import ./words

// How one record's words and sizes fared. `partners` has an entry for each of its words, and
// `own_x` is a lone x that the other record lacks.
pub data Side { partners: List<Partner?>, lone_sizes: List<GivenSize>, own_x: Span? }

pub fn Side.has_lone_word(self) -> Bool { @partners.any(partner => partner is none) }

pub data Evidence {
  left: Side,
  right: Side,
  // Pairs of sizes, and of words such as two materials, that can't both be true of one part.
  clashes: List<(GivenSize, GivenSize)>,
  rivals: List<(words.Trait, Word, Word)>,
  trades: Trades = Trades {},
  // Words that were guessed to be the same, though neither is known. They may be different codes.
  blind_guesses: List<(Word, Word)>,
  // Sizes that differ in columns which may not describe the part at all, as a bin called M8
  // doesn't.
  misgivings: List<(Span, Span)>,
  // Numbers that have a letter in one record and are bare in the other, as 316L and 316 are.
  lone_letters: List<(GivenSize, GivenSize)>,
  // A size that's the width in one record, say, and the thickness in the other.
  renamed: (Dimension, Dimension)?,
  identities: Agreements,
  // Whether just one record has a word such as "width", so that a number may mean something else.
  has_lone_size_name: Bool,
  // Whether there's so little to go on, as with just "hex bolt", that agreeing means little.
  is_vague: Bool,
}

pub fn Evidence.is_contradictory(self) -> Bool { not @clashes.is_empty() or not @rivals.is_empty() }

fn find_misgivings(left: Profile, right: Profile) -> List<(Span, Span)> {
  claim if result.is_empty() { have_same_asides(left.asides, right.asides) }
  claim if have_different_stray_threads(left, right) { not result.is_empty() }
  claim if have_different_number_threads(left, right) { not result.is_empty() }

  var misgivings = size_matching.find_different_asides(left.asides, right.asides)
  if threads.find_in_part_numbers(left, right) is some(spans) { misgivings.push(spans) }

  // The two threads may also be in different columns.
  if misgivings.is_empty() and threads.find_stray(left, right) is some(spans) {
    misgivings.push(spans)
  }

  misgivings
}

// Leaves out the trades, which take the longest to find.
pub fn gather(left: Profile, right: Profile) -> Evidence {
  claim if result.blind_guesses.is_empty()
      and not result.left.has_lone_word()
      and not result.right.has_lone_word() {
    have_same_words(left.words, right.words)
  }

  claim if result.left.lone_sizes.is_empty() and result.right.lone_sizes.is_empty() {
    bears_out(left.sizes, right.sizes) and bears_out(right.sizes, left.sizes)
  }

  (of_left, of_right) = word_matching.match_words(left.words, right.words)
  left_sizes = size_matching.lone_sizes(left.sizes, right.sizes)
  right_sizes = size_matching.lone_sizes(right.sizes, left.sizes)
  var clashes = size_matching.find_clashes(left_sizes, right_sizes)
  if clashes.is_empty() { clashes = size_matching.find_detail_clashes(left, right) }

  var misgivings = find_misgivings(left, right)
  do_sizes_agree = left_sizes.is_empty()
    and right_sizes.is_empty()
    and clashes.is_empty()
    and misgivings.is_empty()
  if do_sizes_agree and threads.find_hidden(left, right) is some(spans) { misgivings.push(spans) }

  Evidence {
    has_lone_size_name: word_matching.has_lone_size_name(left.words, of_left)
      or word_matching.has_lone_size_name(right.words, of_right),
    rivals: word_matching.find_rivals(left.words, right.words, of_left, of_right),
    blind_guesses: word_matching.find_blind_guesses(left.words, right.words, of_left),
    left: Side {
      partners: of_left,
      lone_sizes: left_sizes,
      own_x: size_matching.find_own_x(left.lone_xs, right.lone_xs),
    },
    right: Side {
      partners: of_right,
      lone_sizes: right_sizes,
      own_x: size_matching.find_own_x(right.lone_xs, left.lone_xs),
    },
    clashes,
    misgivings,
    lone_letters: size_matching.find_lone_letters(left, right),
    renamed: size_matching.find_renamed(left, right),
    is_vague: max(left.term_count(), right.term_count()) < 3,
    identities: identity.compare(left.identity, right.identity),
  }
}

// Whether the records give different sizes or kinds, in any column.
pub fn is_mismatch(left: Profile, right: Profile) -> Bool {
  evidence = gather(left, right)
  evidence.is_contradictory() or not evidence.misgivings.is_empty()
}
