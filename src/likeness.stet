// Scores how likely two records are to be the same part. The score is how much they resemble each
// other, held down by any doubts about them.
import ./evidence { Evidence, Side, gather }
import ./identity { Tie }
import ./profile { Profile }
import ./score_rules {
  bears_out, has_own_letter, has_own_thread, have_different_number_threads,
  have_different_reassigned_threads, have_different_stray_threads, have_same_asides,
  have_same_words, share_a_number,
}
import ./trades
import ./word_matching { respellings }
import ./words

pub type Score = Int where 0 <= it <= 100

pub type Band = sure | likely | possible | doubtful

pub table band(score: Score) -> Band {
  90..=100 => :sure
  70..=89  => :likely
  50..=69  => :possible
  else     => :doubtful
}

pub data Comparison { evidence: Evidence, score: Score }

table credit(guess: words.Guess?) -> Score {
  none                => 100
  some(:typo)         => 85
  some(:abbreviation) => 80
}

fn matched_points(side: Side, record: Profile) -> Int {
  side.partners.sum(partner => if partner is some(found) { Int(credit(found.guess)) } else { 0 })
    + 100 * (record.sizes.size - side.lone_sizes.size)
}

// The share of both records' words and sizes that have a match, adjusted for makers and numbers.
fn resemblance(evidence: Evidence, left: Profile, right: Profile) -> Score {
  claim if evidence.identities.maker is :different
      or evidence.identities.maker_number is :different {
    result <= 85
  }

  terms = left.term_count() + right.term_count()
  matched = matched_points(evidence.left, left) + matched_points(evidence.right, right)
  share: Score = if terms == 0 { 0 } else { matched / terms }
  tie = evidence.identities.tie()
  var points = share
  if tie is not :untied { points += (100 - points) * 7 / 10 }
  if evidence.identities.maker is :different { points = points * 85 / 100 }
  if evidence.identities.maker_number is :different { points = points * 75 / 100 }

  // A split number never lifts a pair past 85, but doesn't hold back one that's there already.
  if tie is :split { min(points, max(share, 85)) } else { points }
}

// All that holds a pair down, however alike it is otherwise. Each column has the most that the pair
// can then score with that Tie, so a shared number excuses the doubts that have 100. It also keeps
// a contradiction in the queue, since one of the records may have a mistake in it.
table Doubt              | untied: Score | split: Score | shared: Score {
  contradiction          | 45            | 55           | 55
  reordered_sizes        | 60            | 60           | 60
  lone_word_on_each_side | 65            | 85           | 100
  traded_sizes           | 75            | 75           | 75
  lone_size              | 75            | 85           | 85
  vague_descriptions     | 75            | 85           | 100
  misgiving              | 85            | 85           | 85
  other_dimension        | 85            | 85           | 85
  lone_x                 | 85            | 85           | 85
  lone_letter            | 85            | 85           | 85
  split_maker_number     | 85            | 85           | 85
  lone_word              | 85            | 85           | 100
  blind_guess            | 85            | 85           | 100
  other_maker            | 85            | 85           | 100
}

fn Doubt.limit(self, tie: Tie) -> Score {
  match tie {
    :untied => @untied
    :split => @split
    :shared => @shared
  }
}

fn Doubt.is_raised_by(self, evidence: Evidence) -> Bool {
  (left, right) = (evidence.left, evidence.right)
  match self {
    :contradiction => evidence.is_contradictory()
    :reordered_sizes => evidence.trades.is_reordered
    :lone_word_on_each_side => left.has_lone_word() and right.has_lone_word()
    :traded_sizes => not evidence.trades.matches.is_empty()
    :lone_size => not left.lone_sizes.is_empty() or not right.lone_sizes.is_empty()
    :vague_descriptions => evidence.is_vague
    :misgiving => not evidence.misgivings.is_empty()
    :other_dimension => evidence.renamed is not none or evidence.has_lone_size_name
    :lone_x => left.own_x is not none or right.own_x is not none
    :lone_letter => not evidence.lone_letters.is_empty()
    :split_maker_number => evidence.identities.maker_number is :alike
    :lone_word => left.has_lone_word() or right.has_lone_word()
    :blind_guess => not evidence.blind_guesses.is_empty()
    :other_maker => evidence.identities.maker is :alike | :different
  }
}

// The lowest limit that a pair's doubts set.
fn ceiling(evidence: Evidence) -> Score {
  claim every doubt in Doubt.all {
    if doubt.is_raised_by(evidence) { result <= doubt.limit(evidence.identities.tie()) }
  }

  tie = evidence.identities.tie()
  var lowest: Score = 100
  for doubt in Doubt.all {
    if doubt.limit(tie) < lowest and doubt.is_raised_by(evidence) { lowest = doubt.limit(tie) }
  }

  lowest
}

pub fn compare(left: Profile, right: Profile) -> Comparison {
  // In a sure match, each record has every size that the other has.
  claim if band(result.score) is :sure {
    bears_out(left.sizes, right.sizes) and bears_out(right.sizes, left.sizes)
  }

  // An M8 bolt and an M10 bolt never look like a sure match.
  claim if has_own_thread(left.sizes, right.sizes) or has_own_thread(right.sizes, left.sizes) {
    band(result.score) is not :sure
  }

  // Nor do they if other columns give the threads.
  claim if have_different_stray_threads(left, right) { band(result.score) is not :sure }

  // The part numbers HB-M8 and HB-M10 hold a pair at 85, whatever the descriptions say.
  claim if have_different_number_threads(left, right) { result.score <= 85 }

  // Nor are M8 and M10 sure if the clerk's naming of columns has made their descriptions agree.
  claim if have_different_reassigned_threads(left, right) { band(result.score) is not :sure }

  // In a sure match, two cells under a heading that isn't recognized have each other's sizes.
  claim if band(result.score) is :sure { have_same_asides(left.asides, right.asides) }

  // In a sure match, numbers that could be confused come in the same order among the same words.
  claim if band(result.score) is :sure {
    trades.keep_their_meanings(
      left.wording,
      right.wording,
      respellings(left.words, right.words, result.evidence.left.partners),
    )
  }

  // "ID 10 length 12" and "ID 12 length 10" never look like a sure match.
  claim if trades.have_traded(
    left.wording,
    right.wording,
    respellings(left.words, right.words, result.evidence.left.partners),
  ) {
    band(result.score) is not :sure
  }

  // Without a shared number, no guess between two unknown words makes a sure match, as of SPDT and
  // DPDT. Nor does one between makers' names.
  claim if band(result.score) is :sure and not share_a_number(left, right) {
    have_same_words(left.words, right.words)
      and (left.identity.maker.starts_with(right.identity.maker)
        or right.identity.maker.starts_with(left.identity.maker))
  }

  // The maker's numbers R1.5K and R15K hold a pair at 85, even with a shared part number.
  claim if left.identity.maker_number.plain != ""
      and left.identity.maker_number.plain == right.identity.maker_number.plain {
    left.identity.maker_number.splits == right.identity.maker_number.splits or result.score <= 85
  }

  // 316 and 316L hold a pair at 85, even with a shared number.
  claim if has_own_letter(left, right) or has_own_letter(right, left) { result.score <= 85 }

  // X-LG and LG aren't a sure match, even with a shared number.
  claim if left.lone_xs.size != right.lone_xs.size { result.score <= 85 }

  // Records whose makers would bring a warning are never a sure match themselves.
  claim if identity.find_maker_difference(left.identity, right.identity) is not none {
    band(result.score) is not :sure
  }

  var evidence = gather(left, right)
  respelled = respellings(left.words, right.words, evidence.left.partners)

  // The claim about "ID 10 length 12" follows from the one before it.
  proof trades.rule_prevents_trades(left.wording, right.wording, respelled)
  evidence.trades = trades.find(left.wording, right.wording, respelled)
  score = min(resemblance(evidence, left, right), ceiling(evidence))
  Comparison { evidence, score }
}
