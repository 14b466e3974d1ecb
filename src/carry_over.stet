// Starts a review of a newer export from the answers and picks of an earlier review.
part proofs/carry_over

import ./catalog { Catalog }
import ./matching { Matching }
import ./merge
import ./pair { Pair }
import ./recheck { Change, Recheck }
import ./review { Decision, Inheritance, Pick, Review, Step, Verdict }

// An answer on two earlier records that's asked again, or dropped if it has no `recheck`.
pub data Uncarried { pair: Pair, verdict: Verdict, recheck: Recheck? }

// The answers that stand in `decisions` are those that were carried.
pub data Outcome { decisions: Review, uncarried: List<Uncarried> }

fn follow_pair(found: Matching, pair: Pair) -> Pair? {
  Pair.of(try found.records[pair.first], try found.records[pair.second])
}

// Where an answer's pair is now, if the answer is carried.
fn carried_to(found: Matching, pair: Pair, verdict: Verdict) -> Pair? {
  is_unchanged = found.changes[pair.first].is_empty() and found.changes[pair.second].is_empty()
  if verdict is :same and not is_unchanged { none } else { follow_pair(found, pair) }
}

// A blank can't survive as a part number, even if it was picked while its column had another role.
fn follow_picks(found: Matching, newer: Catalog, picks: [Pick]) -> List<Pick> {
  picks
    .filter_map(pick => some(Pick {
      column: try found.columns[pick.column],
      record: try found.records[pick.record],
    }))
    .filter(
      pick => pick.column != newer.number_column or not newer.part_number(pick.record).is_blank()
    )
}

// `older` has the changes that an earlier carrying over found.
fn ask_again(found: Matching, pair: Pair, older: [Change]) -> Recheck? {
  moved = try follow_pair(found, pair)
  changes = older.map(change => Change {
    ..change,
    record: found.records[change.record] else panic("a change is to a record of its pair"),
  })

  Recheck { pair: moved, changes: changes + found.changes[pair.first] + found.changes[pair.second] }
}

// Sorts the answers that stand into those that are carried and the rest, keeping their order.
fn sort_answers(earlier: Review, found: Matching, newer: Catalog) -> (List<Step>, List<Uncarried>) {
  claim accept_nothing_new(result.0, earlier, found)
  claim every pair, ruling in earlier.rulings {
    if should_be_carried(found, pair, ruling.verdict) {
      is_carried(result.0, found, pair, ruling.verdict)
    } else {
      is_listed(result.1, found, pair, ruling.verdict)
    }
  }

  var carried = List<Step>(), uncarried = List<Uncarried>()
  for at, step in earlier.steps {
    invariant accept_nothing_new(carried, earlier, found)
    invariant every done, ruling in earlier.rulings {
      if ruling.step < at and should_be_carried(found, done, ruling.verdict) {
        is_carried(carried, found, done, ruling.verdict)
      }
    }

    invariant every done, ruling in earlier.rulings {
      if ruling.step < at and not should_be_carried(found, done, ruling.verdict) {
        is_listed(uncarried, found, done, ruling.verdict)
      }
    }

    :decide(decision) = step else continue
    (pair, verdict) = (decision.pair, decision.verdict)
    if earlier.rulings.get(pair)?.step != at { continue }
    match carried_to(found, pair, verdict) {
      some(moved) => carried.push(:decide(Decision {
        pair: moved,
        verdict,
        at: decision.at,
        // The picks that count are carried by themselves, since they outlast their answers.
        picks: if verdict is :later { follow_picks(found, newer, decision.picks) } else { [] },
        withdrawn: decision.withdrawn.filter_map(other => follow_pair(found, other)),
      }))
      none => uncarried.push(Uncarried { pair, verdict, recheck: ask_again(found, pair, []) })
    }
  }

  (carried, uncarried)
}

// The newer records whose part numbers survived in a cluster, and haven't lost to another since.
fn find_survivors(parts: Catalog, earlier: Review, found: Matching, newer: Catalog) -> Set<Size> {
  var survivors = Set<Size>(), lost_numbers = Set<Text>()
  for cluster in merge.clusters(parts, earlier) {
    survivor = cluster.sources[parts.number_column]
    if cluster.members.size == 1 and not earlier.inherited.survivors.has(survivor) { continue }
    match found.records[survivor] {
      some(record) => survivors.add(record)
      none => lost_numbers.add(parts.part_number(survivor))
    }
  }

  // A number can outlast its record, as when the newer file has two rows that might be it.
  for record, origin in found.origins {
    if origin is none and lost_numbers.has(newer.part_number(record)) { survivors.add(record) }
  }

  survivors
}

// `earlier` is the review of `parts`, and `found` matches those with `newer`.
pub fn carry(parts: Catalog, earlier: Review, found: Matching, newer: Catalog) -> Outcome {
  // Two records are merged only if the earlier review had them merged, and neither has changed.
  claim every a, label in result.decisions.labels {
    every b, other in result.decisions.labels {
      if a != b and label == other { were_merged(earlier, found, a, b) }
    }
  }

  // No answer vanishes, and none is asked again or dropped without cause.
  claim every pair, ruling in earlier.rulings {
    if should_be_carried(found, pair, ruling.verdict) {
      is_carried(result.decisions.steps, found, pair, ruling.verdict)
    } else {
      is_listed(result.uncarried, found, pair, ruling.verdict)
    }
  }

  // What's listed as asked again is kept with the review, and nothing that's carried can be undone.
  claim every answer in result.uncarried {
    if answer.recheck is some(again) { result.decisions.inherited.rechecks.has(again) }
  }

  claim result.decisions.inherited.step_count == result.decisions.steps.size

  var (steps, uncarried) = sort_answers(earlier, found, newer)
  for one in earlier.open_rechecks() {
    uncarried.push(Uncarried {
      pair: one.pair,
      verdict: :same,
      recheck: ask_again(found, one.pair, one.changes),
    })
  }

  for pick in follow_picks(found, newer, earlier.picks()) { steps.push(:pick(pick)) }
  inherited = Inheritance {
    step_count: steps.size,
    survivors: find_survivors(parts, earlier, found, newer),
    rechecks: uncarried.filter_map(answer => answer.recheck),
  }

  decisions = Review(found.origins.size, steps, inherited) catch _ {
    panic("leaving answers out can't cause a conflict")
  }

  proof chains_merge_nothing_new(earlier, found, decisions)
  Outcome { decisions, uncarried }
}
