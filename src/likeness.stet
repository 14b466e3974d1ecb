// Compares two records, and scores how likely they are to be the same part.
import ./identity { Agreements, Identifier, Tie }
import ./measures { Measure }
import ./profile { Aside, Dimension, GivenSize, LoneX, Profile, Span, Word, Wording }
import ./score_rules {
  are_different_threads, bears_out, gives_in_same_column, has_own_letter, has_own_thread,
  have_different_reassigned_threads, have_different_stray_threads, have_same_asides,
  have_same_words, share_a_number,
}
import ./trades { Trades }
import ./word_matching { Partner }
import ./words

pub type Score = Int where 0 <= it <= 100

pub type Band = sure | likely | possible | doubtful

pub table band(score: Score) -> Band {
  90..=100 => :sure
  70..=89  => :likely
  50..=69  => :possible
  else     => :doubtful
}

// How one record's words and sizes fared. `partners` has an entry for each of its words, and
// `own_x` is a lone x that the other record lacks.
pub data Side { partners: List<Partner?>, lone_sizes: List<GivenSize>, own_x: Span? }

pub data Evidence {
  left: Side,
  right: Side,
  // Pairs of sizes, and of words such as two materials, that can't both be true of one part.
  clashes: List<(GivenSize, GivenSize)>,
  rivals: List<(words.Trait, Word, Word)>,
  trades: Trades = Trades {},
  // Words that were guessed to be the same, though neither is known. They may be different codes.
  blind_guesses: List<(Word, Word)>,
  // Sizes that differ in columns which may not describe the part at all, as a bin called M8
  // doesn't.
  misgivings: List<(Span, Span)>,
  // Numbers that have a letter in one record and are bare in the other, as 316L and 316 are.
  lone_letters: List<(GivenSize, GivenSize)>,
  // A size that's the width in one record, say, and the thickness in the other.
  renamed: (Dimension, Dimension)?,
  identities: Agreements,
  // Whether just one record has a word such as "width", so that a number may mean something else.
  has_lone_size_name: Bool,
  // Whether there's so little to go on, as with just "hex bolt", that agreeing means little.
  is_vague: Bool,
}

pub data Comparison { evidence: Evidence, score: Score }

fn count_agreeing(sizes: [GivenSize], measure: Measure) -> Int {
  sizes.count(size => size.measure.agrees_with(measure))
}

// The sizes that `others` lacks, or has fewer times, as 20x3x3 has fewer twenties than 20x20x3.
fn lone_sizes(sizes: [GivenSize], others: [GivenSize]) -> List<GivenSize> {
  lone =
    sizes.filter(size => count_agreeing(others, size.measure) < count_agreeing(sizes, size.measure))
  if not lone.is_empty() or sizes.size <= others.size { return lone }

  // One plain 10 can't stand for both of #10 x 10mm, or of 10mm 10V.
  sizes.filter(size => {
    others.any(other => other.measure.kind is :number and other.measure.agrees_with(size.measure))
  })
}

fn contradicts(a: Measure, b: Measure) -> Bool {
  if a.kind == b.kind or a.looks_like(b) { return not a.agrees_with(b) }
  (a.kind is :number or b.kind is :number) and a.number != b.number
}

fn find_clashes(left: [GivenSize], right: [GivenSize]) -> List<(GivenSize, GivenSize)> {
  var clashes = List<(GivenSize, GivenSize)>(), rest = copy right
  for size in left {
    at = rest.find_where(
      other => other.measure.kind == size.measure.kind and contradicts(size.measure, other.measure)
    )
      else rest.find_where(other => contradicts(size.measure, other.measure))
      else continue
    clashes.push((size, rest.remove(at)))
  }

  clashes
}

// The sizes in a column such as Width that the other record's same column doesn't bear out.
fn disputed_details(details: [GivenSize], others: [GivenSize]) -> List<GivenSize> {
  details.filter(size => {
    beside = others.filter(other => other.span.column == size.span.column)
    not beside.is_empty() and count_agreeing(beside, size.measure) == 0
  })
}

pub fn has_same_sizes(a: Wording, b: Wording) -> Bool {
  claim if result { bears_out(a.sizes, b.sizes) and bears_out(b.sizes, a.sizes) }

  lone_sizes(a.sizes, b.sizes).is_empty()
    and lone_sizes(b.sizes, a.sizes).is_empty()
    and trades.find(a, b).matches.is_empty()
}

fn find_unmatched(sizes: [GivenSize], others: [GivenSize]) -> Span? {
  sizes.first_where(size => count_agreeing(others, size.measure) == 0)?.span
}

// Finds a thread on each side, if both give some and either has one that the other lacks.
fn find_different_threads(left: [GivenSize], right: [GivenSize]) -> (Span, Span)? {
  claim if are_different_threads(left, right) { result is not none }

  if left.is_empty() or right.is_empty() { return none }
  (a, b) = (find_unmatched(left, right), find_unmatched(right, left))
  if a is none and b is none { none } else { (a else left[0].span, b else right[0].span) }
}

fn has_dimension(record: Profile, other: Dimension) -> Bool {
  record.dimensions.any(
    own => own.name == other.name and own.size.measure.agrees_with(other.size.measure)
  )
}

fn find_renamed(left: Profile, right: Profile) -> (Dimension, Dimension)? {
  for a in left.dimensions {
    if has_dimension(right, a) { continue }
    for b in right.dimensions {
      if a.size.measure.agrees_with(b.size.measure) and not has_dimension(left, b) { return (a, b) }
    }
  }

  none
}

fn find_misgivings(left: Profile, right: Profile) -> List<(Span, Span)> {
  claim if result.is_empty() { have_same_asides(left.asides, right.asides) }
  claim if have_different_stray_threads(left, right) { not result.is_empty() }
  claim if are_different_threads(left.number_threads, right.number_threads) {
    not result.is_empty()
  }

  var misgivings = List<(Span, Span)>()
  for a in left.asides {
    for b in right.asides {
      if a.span.column == b.span.column and not has_same_sizes(a.wording, b.wording) {
        misgivings.push((a.span, b.span))
      }
    }
  }

  if find_different_threads(left.number_threads, right.number_threads) is some(spans) {
    misgivings.push(spans)
  }

  // The two threads may also be in different columns.
  if misgivings.is_empty()
      and find_different_threads(left.stray_threads, right.stray_threads) is some(spans) {
    misgivings.push(spans)
  }

  misgivings
}

// The threads that `others` doesn't give in the same column.
fn unshared_threads(threads: [GivenSize], others: [GivenSize]) -> List<GivenSize> {
  claim every thread in threads { gives_in_same_column(others, thread) or result.has(thread) }

  threads.filter(
    thread => not others.any(
      other => other.span.column == thread.span.column
        and other.measure.amount == thread.measure.amount
    )
  )
}

// Whether the sizes include this thread, or else have no thread but do have its number.
fn allows_thread(sizes: [GivenSize], thread: GivenSize) -> Bool {
  count_agreeing(sizes, thread.measure) > 0
    or (sizes.all(size => size.measure.kind is not :thread)
      and sizes.any(size => size.measure.number == thread.measure.number))
}

// Finds two threads that differ although the records' sizes agree. A thread among those sizes
// usually outweighs them, since they may only be bins or serial numbers. It doesn't once a column
// with a thread is reassigned, since the bin may then be the one among the sizes.
fn find_hidden_threads(left: Profile, right: Profile) -> (Span, Span)? {
  claim if have_different_reassigned_threads(left, right) { result is not none }

  of_left = unshared_threads(left.threads, right.threads)
  of_right = unshared_threads(right.threads, left.threads)
  is_reassigned = left.has_reassigned_thread or right.has_reassigned_thread
  has_moved = of_left.any(thread => count_agreeing(of_right, thread.measure) > 0)
  for i, a in of_left {
    invariant if is_reassigned {
      every done in of_left[..i] {
        every b in of_right { done.measure.amount == b.measure.amount }
      }
    }

    for j, b in of_right {
      invariant if is_reassigned {
        every done in of_right[..j] { a.measure.amount == done.measure.amount }
      }

      if a.measure.amount == b.measure.amount { continue }

      // As when both are called "Bolt M8/M10", and another column says which.
      is_choice = not has_moved and allows_thread(left.sizes, a) and allows_thread(right.sizes, b)
      if is_reassigned or is_choice { return (a.span, b.span) }
    }
  }

  none
}

// Words may be reordered around an x, so it's only their number that has to be the same.
fn find_own_x(xs: [LoneX], others: [LoneX]) -> Span? {
  if xs.size <= others.size { return none }
  xs.first_where(x => others.all(other => other.next != x.next))?.span else xs[xs.size - 1].span
}

// Pairs each number that has a letter in `own` with the same number, if `other` has it only bare.
fn find_bare(own: Profile, other: Profile) -> List<(GivenSize, GivenSize)> {
  claim if has_own_letter(own, other) { not result.is_empty() }

  var found = List<(GivenSize, GivenSize)>()
  for lettered in own.lettered {
    size = lettered.size
    if lettered.word is some(word) and other.has_word(word) { continue }
    if other.with_units.any(measure => measure.agrees_with(size.measure)) { continue }
    bare = other.sizes.first_where(one => one.measure.agrees_with(size.measure)) else continue
    if found.all(earlier => earlier.1 != bare) { found.push((size, bare)) }
  }

  found
}

// Leaves out the trades, which take the longest to find.
fn gather(left: Profile, right: Profile) -> Evidence {
  claim if result.blind_guesses.is_empty()
      and not result.left.has_lone_word()
      and not result.right.has_lone_word() {
    have_same_words(left.words, right.words)
  }

  (of_left, of_right) = word_matching.match_words(left.words, right.words)
  left_sizes = lone_sizes(left.sizes, right.sizes)
  right_sizes = lone_sizes(right.sizes, left.sizes)
  var clashes = find_clashes(left_sizes, right_sizes)
  if clashes.is_empty() {
    clashes = find_clashes(
      disputed_details(left.details, right.details),
      disputed_details(right.details, left.details),
    )
  }

  var misgivings = find_misgivings(left, right)
  do_sizes_agree = left_sizes.is_empty()
    and right_sizes.is_empty()
    and clashes.is_empty()
    and misgivings.is_empty()
  if do_sizes_agree and find_hidden_threads(left, right) is some(spans) { misgivings.push(spans) }

  Evidence {
    has_lone_size_name: word_matching.has_lone_size_name(left.words, of_left)
      or word_matching.has_lone_size_name(right.words, of_right),
    rivals: word_matching.find_rivals(left.words, right.words, of_left, of_right),
    blind_guesses: word_matching.find_blind_guesses(left.words, right.words, of_left),
    left: Side {
      partners: of_left,
      lone_sizes: left_sizes,
      own_x: find_own_x(left.lone_xs, right.lone_xs),
    },
    right: Side {
      partners: of_right,
      lone_sizes: right_sizes,
      own_x: find_own_x(right.lone_xs, left.lone_xs),
    },
    clashes,
    misgivings,
    lone_letters: find_bare(left, right) + find_bare(right, left).map(((b, a)) => (a, b)),
    renamed: find_renamed(left, right),
    is_vague: max(term_count(left), term_count(right)) < 3,
    identities: identity.compare(left.identity, right.identity),
  }
}

fn Evidence.is_contradictory(self) -> Bool { not @clashes.is_empty() or not @rivals.is_empty() }

// Whether the records give different sizes or kinds, in any column.
pub fn is_mismatch(left: Profile, right: Profile) -> Bool {
  evidence = gather(left, right)
  evidence.is_contradictory() or not evidence.misgivings.is_empty()
}

fn Side.has_lone_word(self) -> Bool { @partners.any(partner => partner is none) }

table credit(guess: words.Guess?) -> Score {
  none                => 100
  some(:typo)         => 85
  some(:abbreviation) => 80
}

fn term_count(record: Profile) -> Int { record.words.size + record.sizes.size }

fn matched_points(side: Side, record: Profile) -> Int {
  side.partners.sum(partner => if partner is some(found) { Int(credit(found.guess)) } else { 0 })
    + 100 * (record.sizes.size - side.lone_sizes.size)
}

// The share of both records' words and sizes that have a match, adjusted for makers and numbers.
fn resemblance(evidence: Evidence, left: Profile, right: Profile) -> Score {
  claim if evidence.identities.maker is :different
      or evidence.identities.maker_number is :different {
    result <= 85
  }

  terms = term_count(left) + term_count(right)
  matched = matched_points(evidence.left, left) + matched_points(evidence.right, right)
  share: Score = if terms == 0 { 0 } else { matched / terms }
  tie = evidence.identities.tie()
  var points = share
  if tie is not :untied { points += (100 - points) * 7 / 10 }
  if evidence.identities.maker is :different { points = points * 85 / 100 }
  if evidence.identities.maker_number is :different { points = points * 75 / 100 }

  // A split number never lifts a pair past 85, but doesn't hold back one that's there already.
  if tie is :split { min(points, max(share, 85)) } else { points }
}

// All that holds a pair down, however alike it is otherwise. Each column has the most that the pair
// can then score with that Tie, so a shared number excuses the doubts that have 100. It also keeps
// a contradiction in the queue, since one of the records may have a mistake in it.
table Doubt              | untied: Score | split: Score | shared: Score {
  contradiction          | 45            | 55           | 55
  reordered_sizes        | 60            | 60           | 60
  lone_word_on_each_side | 65            | 85           | 100
  traded_sizes           | 75            | 75           | 75
  lone_size              | 75            | 85           | 85
  vague_descriptions     | 75            | 85           | 100
  misgiving              | 85            | 85           | 85
  other_dimension        | 85            | 85           | 85
  lone_x                 | 85            | 85           | 85
  lone_letter            | 85            | 85           | 85
  split_maker_number     | 85            | 85           | 85
  lone_word              | 85            | 85           | 100
  blind_guess            | 85            | 85           | 100
  other_maker            | 85            | 85           | 100
}

fn Doubt.limit(self, tie: Tie) -> Score {
  match tie {
    :untied => @untied
    :split => @split
    :shared => @shared
  }
}

fn Doubt.is_raised_by(self, evidence: Evidence) -> Bool {
  (left, right) = (evidence.left, evidence.right)
  match self {
    :contradiction => evidence.is_contradictory()
    :reordered_sizes => evidence.trades.is_reordered
    :lone_word_on_each_side => left.has_lone_word() and right.has_lone_word()
    :traded_sizes => not evidence.trades.matches.is_empty()
    :lone_size => not left.lone_sizes.is_empty() or not right.lone_sizes.is_empty()
    :vague_descriptions => evidence.is_vague
    :misgiving => not evidence.misgivings.is_empty()
    :other_dimension => evidence.renamed is not none or evidence.has_lone_size_name
    :lone_x => left.own_x is not none or right.own_x is not none
    :lone_letter => not evidence.lone_letters.is_empty()
    :split_maker_number => evidence.identities.maker_number is :alike
    :lone_word => left.has_lone_word() or right.has_lone_word()
    :blind_guess => not evidence.blind_guesses.is_empty()
    :other_maker => evidence.identities.maker is :alike | :different
  }
}

// The lowest limit that a pair's doubts set.
fn ceiling(evidence: Evidence) -> Score {
  claim every doubt in Doubt.all {
    if doubt.is_raised_by(evidence) { result <= doubt.limit(evidence.identities.tie()) }
  }

  tie = evidence.identities.tie()
  var lowest: Score = 100
  for doubt in Doubt.all {
    if doubt.is_raised_by(evidence) { lowest = min(lowest, doubt.limit(tie)) }
  }

  lowest
}

pub fn compare(left: Profile, right: Profile) -> Comparison {
  // In a sure match, each record has every size that the other has.
  claim if band(result.score) is :sure {
    bears_out(left.sizes, right.sizes) and bears_out(right.sizes, left.sizes)
  }

  // An M8 bolt and an M10 bolt never look like a sure match.
  claim if has_own_thread(left.sizes, right.sizes) or has_own_thread(right.sizes, left.sizes) {
    band(result.score) is not :sure
  }

  // Nor do they if other columns give the threads.
  claim if have_different_stray_threads(left, right) { band(result.score) is not :sure }

  // The part numbers HB-M8 and HB-M10 hold a pair at 85, whatever the descriptions say.
  claim if are_different_threads(left.number_threads, right.number_threads) { result.score <= 85 }

  // Nor are M8 and M10 sure if the clerk's naming of columns has made their descriptions agree.
  claim if have_different_reassigned_threads(left, right) { band(result.score) is not :sure }

  // In a sure match, two cells under a heading that isn't recognized have each other's sizes.
  claim if band(result.score) is :sure { have_same_asides(left.asides, right.asides) }

  // In a sure match, numbers that could be confused come in the same order among the same words.
  claim if band(result.score) is :sure {
    trades.keep_their_meanings(
      left.wording,
      right.wording,
      word_matching.respellings(left.words, right.words, result.evidence.left.partners),
    )
  }

  // "ID 10 length 12" and "ID 12 length 10" never look like a sure match.
  claim if trades.have_traded(
    left.wording,
    right.wording,
    word_matching.respellings(left.words, right.words, result.evidence.left.partners),
  ) {
    band(result.score) is not :sure
  }

  // Without a shared number, no guess between two unknown words makes a sure match, as of SPDT and
  // DPDT. Nor does one between makers' names.
  claim if band(result.score) is :sure and not share_a_number(left, right) {
    have_same_words(left.words, right.words)
      and (left.identity.maker.starts_with(right.identity.maker)
        or right.identity.maker.starts_with(left.identity.maker))
  }

  // The maker's numbers R1.5K and R15K hold a pair at 85, even with a shared part number.
  claim if left.identity.maker_number.plain != ""
      and left.identity.maker_number.plain == right.identity.maker_number.plain {
    left.identity.maker_number.splits == right.identity.maker_number.splits or result.score <= 85
  }

  // 316 and 316L hold a pair at 85, even with a shared number.
  claim if has_own_letter(left, right) or has_own_letter(right, left) { result.score <= 85 }

  // X-LG and LG aren't a sure match, even with a shared number.
  claim if left.lone_xs.size != right.lone_xs.size { result.score <= 85 }

  // Records whose makers would bring a warning are never a sure match themselves.
  claim if identity.find_maker_difference(left.identity, right.identity) is not none {
    band(result.score) is not :sure
  }

  var evidence = gather(left, right)
  respelled = word_matching.respellings(left.words, right.words, evidence.left.partners)
  proof trades.rule_prevents_trades(left.wording, right.wording, respelled)
  evidence.trades = trades.find(left.wording, right.wording, respelled)
  score = min(resemblance(evidence, left, right), ceiling(evidence))
  Comparison { evidence, score }
}
