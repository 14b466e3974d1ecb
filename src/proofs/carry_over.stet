// The terms of the claims about carrying over, and why it merges nothing new.
part of carry_over

spec fn are_found(found: Matching, pair: Pair) -> Bool {
  found.records.get(pair.first) is some(some(_)) and found.records.get(pair.second) is some(some(_))
}

// Whether an earlier pair's records were found as those of `moved`.
spec fn is_now(found: Matching, pair: Pair, moved: Pair) -> Bool {
  found.records.get(pair.first) is some(some(a))
    and found.records.get(pair.second) is some(some(b))
    and moved.first == min(a, b)
    and moved.second == max(a, b)
}

spec fn is_unchanged(found: Matching, record: Int) -> Bool {
  found.changes.get(record) is some(changes) and changes.size == 0
}

// Whether two newer records were in one cluster of the earlier review, and neither has changed.
spec fn were_merged(earlier: Review, found: Matching, a: Int, b: Int) -> Bool {
  found.origins.get(a) is some(some(i))
    and found.origins.get(b) is some(some(j))
    and earlier.labels.get(i) is some(label)
    and earlier.labels.get(j) == label
    and is_unchanged(found, i)
    and is_unchanged(found, j)
}

spec fn accept_nothing_new(steps: [Step], earlier: Review, found: Matching) -> Bool {
  every step in steps {
    if step is :decide(decision) and decision.verdict is :same {
      were_merged(earlier, found, decision.pair.first, decision.pair.second)
    }
  }
}

spec fn should_be_carried(found: Matching, pair: Pair, verdict: Verdict) -> Bool {
  are_found(found, pair)
    and if verdict is :same {
      is_unchanged(found, pair.first) and is_unchanged(found, pair.second)
    }
}

// Whether an earlier answer stands among the newer steps, on the same two records.
spec fn is_carried(steps: [Step], found: Matching, pair: Pair, verdict: Verdict) -> Bool {
  any at, step in steps {
    step is :decide(decision)
      and is_now(found, pair, decision.pair)
      and review.stands(steps, at, decision.pair, verdict)
  }
}

// Whether an earlier answer is listed as asked again, or as dropped if a record wasn't found.
spec fn is_listed(uncarried: [Uncarried], found: Matching, pair: Pair, verdict: Verdict) -> Bool {
  any answer in uncarried {
    answer.pair == pair and answer.verdict == verdict and match answer.recheck {
      some(again) => is_now(found, pair, again.pair)
      none => not are_found(found, pair)
    }
  }
}

// A newer record's earlier cluster, or a label of its own if it's new or has changed.
spec fn earlier_label(earlier: Review, found: Matching, record: Int) -> Int {
  if found.origins.get(record) is some(some(from))
      and is_unchanged(found, from)
      and earlier.labels.get(from) is some(label) {
    label
  } else {
    -1 - record
  }
}

// Those labels go along with every accepted pair, and a review joins no more than such labels do.
proof fn chains_merge_nothing_new(earlier: Review, found: Matching, newer: Review) {
  require accept_nothing_new(newer.steps, earlier, found)
  claim every a, label in newer.labels {
    every b, other in newer.labels {
      if a != b and label == other { were_merged(earlier, found, a, b) }
    }
  }

  labels = List.filled_by(newer.labels.size, record => earlier_label(earlier, found, record))
  prove review.joins_accepted(labels, newer.rulings)
}
