// What's known of the words' partners while they're being matched.
part of word_matching

// Whether each word that has a partner with no guess is spelled out in the other record.
spec fn are_exact_unless_guessed(partners: [Partner?], own: [Word], others: [Word]) -> Bool {
  partners.size == own.size and every at, partner in partners {
    if partner is some(found) {
      found.at < others.size and (found.guess is not none or is_spelled_in(others, own, at))
    }
  }
}

spec fn are_exact(partners: [Partner?], own: [Word], others: [Word]) -> Bool {
  are_exact_unless_guessed(partners, own, others)
    and every partner in partners { partner?.guess is none }
}

// Whether each guess is between two words that resemble each other, and is on the left's list.
spec fn are_guesses_listed(
  left: [Word],
  right: [Word],
  of_left: [Partner?],
  of_right: [Partner?],
) -> Bool {
  are_alike = every i, partner in of_left {
    if partner is some(found) and found.guess is not none {
      i < left.size
        and found.at < right.size
        and words.resemblance(left[i].text, right[found.at].text) is not none
    }
  }

  are_alike and every j, partner in of_right {
    if partner is some(found) and found.guess is not none {
      found.at < of_left.size
        and of_left[found.at] is some(back)
        and back.at == j
        and back.guess is not none
    }
  }
}
