// Gives each word of one record a partner in the other, and says what the rest tell about the pair.
part proofs/word_matching

import ./cell { Word }
import ./score_rules { is_spelled_in }
import ./words

// The word in the other record that a word matches. With no guess, they mean exactly the same.
pub data Partner { at: Size, guess: words.Guess? = none }

// Matches equal words first, so that a guess never takes another word's partner.
pub fn match_words(left: [Word], right: [Word]) -> (List<Partner?>, List<Partner?>) {
  claim are_exact_unless_guessed(result.0, left, right)
    and are_exact_unless_guessed(result.1, right, left)
  claim are_guesses_listed(left, right, result.0, result.1)

  var of_left =
    left.map(word => right.find_where(other => other.text == word.text).map(at => Partner { at }))
  var of_right =
    right.map(word => left.find_where(other => other.text == word.text).map(at => Partner { at }))
  match_compounds(left, right, edit of_left, edit of_right)
  match_compounds(right, left, edit of_right, edit of_left)
  for i, word in left {
    for j, other in right {
      if of_left[i] is not none or of_right[j] is not none { continue }
      guess = words.resemblance(word.text, other.text) else continue
      of_left[i] = Partner { at: j, guess }
      of_right[j] = Partner { at: i, guess }
    }
  }

  (of_left, of_right)
}

// Matches "lockwasher" with "lock washer".
fn match_compounds(
  joined: [Word],
  split: [Word],
  edit of_joined: [Partner?],
  edit of_split: [Partner?],
) {
  proved require are_exact(of_joined, joined, split), are_exact(of_split, split, joined)
  claim are_exact(of_joined, joined, split) and are_exact(of_split, split, joined)

  for i, word in joined {
    for j in 1..split.size {
      if of_joined[i] is not none or of_split[j - 1] is not none or of_split[j] is not none {
        continue
      }

      if word.text.strip_prefix(split[j - 1].text) is some(rest) and rest == split[j].text {
        of_joined[i] = Partner { at: j }
        of_split[j - 1] = Partner { at: i }
        of_split[j] = Partner { at: i }
      }
    }
  }
}

// The words that match although they're spelled differently.
pub fn respellings(left: [Word], right: [Word], of_left: [Partner?]) -> List<(Str, Str)> {
  var pairs = List<(Str, Str)>()
  for at, word in left {
    if of_left[at] is some(partner) and right[partner.at].text != word.text {
      pairs.push((word.text, right[partner.at].text))
    }
  }

  pairs
}

pub fn find_blind_guesses(left: [Word], right: [Word], of_left: [Partner?]) -> List<(Word, Word)> {
  claim if result.is_empty() {
    every at, word in left {
      if of_left.get(at) is some(some(partner)) and partner.guess is not none {
        words.is_known(word.text)
          or (right.get(partner.at) is some(other) and words.is_known(other.text))
      }
    }
  }

  var guesses = List<(Word, Word)>()
  for at, word in left {
    partner = of_left[at] else continue
    other = right[partner.at]
    if partner.guess is not none and not (words.is_known(word.text) or words.is_known(other.text)) {
      guesses.push((word, other))
    }
  }

  guesses
}

pub fn find_rivals(
  left: [Word],
  right: [Word],
  of_left: [Partner?],
  of_right: [Partner?],
) -> List<(words.Trait, Word, Word)> {
  var rivals = List<(words.Trait, Word, Word)>()
  for i, word in left {
    if of_left[i] is not none { continue }
    group = words.trait_of(word.text) else continue
    for j, other in right {
      if of_right[j] is none and words.trait_of(other.text) == group {
        rivals.push((group, word, other))
      }
    }
  }

  rivals
}

pub fn has_lone_size_name(all: [Word], partners: [Partner?]) -> Bool {
  for at, word in all {
    if partners[at] is none and words.names_size(word.text) { return true }
  }

  false
}
