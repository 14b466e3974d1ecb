// The clerk's decisions, and the clusters that follow from them.
//
// A review is worked out afresh from its steps whenever they change, so undoing a step or resuming
// from a file can't leave anything stale behind.
import graph
import json { Json }
import ./pair { Pair }
import ./recheck { Recheck }

pub type Verdict = same | different | later

// This record's value in this column should survive in its cluster.
pub data Pick { column: Size, record: Size }

pub data Decision {
  pair: Pair,
  verdict: Verdict,
  at: Moment,
  // These count only if the verdict is `same`.
  picks: List<Pick> = [],
  // The pairs whose earlier verdicts the clerk took back, to settle a conflict with this one.
  withdrawn: List<Pair> = [],
  // For each pick in a cluster that came between opening the pair and answering it, how many of
  // `picks` had been made by then. Undo needs this to take them all back in order.
  interruptions: List<Size> = [],
  // Whether the same key gave the step before it too.
  is_follow_up: Bool = false,
}

// One thing that the clerk did. One undo takes back a step along with its follow-ups.
pub type Step = decide(Decision) | pick(Pick)

pub Step is Json

pub fn Step.is_follow_up(self) -> Bool { self is :decide(decision) and decision.is_follow_up }

// Whether these are one step and its follow-ups.
pub spec fn is_one_move(steps: [Step]) -> Bool {
  steps.size > 0 and every at, step in steps { step.is_follow_up() == (at > 0) }
}

// What a review starts with if it's carried over from an earlier one.
pub data Inheritance {
  // The first steps are the carried answers and picks, which can't be undone.
  step_count: Size = 0,
  // The records whose part numbers survived in earlier clusters.
  survivors: Set<Size> = Set(),
  rechecks: List<Recheck> = [],
}

pub Inheritance is Json

// A verdict that still stands, and the position of the step that gave it.
pub data Ruling { verdict: Verdict, step: Size }

// The records of `apart` are called different, but accepted pairs join each record in `chain` to
// the next, from one of them to the other.
pub data Conflict { apart: Pair, chain: List<Size> }

// Whether a step answers a pair, or takes back its answer.
spec fn is_about(step: Step, pair: Pair) -> Bool {
  step is :decide(decision) and (decision.pair == pair or decision.withdrawn.has(pair))
}

// Whether the step at `at` answers a pair, and is the clerk's last word on it.
pub spec fn stands(steps: [Step], at: Int, pair: Pair, verdict: Verdict) -> Bool {
  0 <= at < steps.size
    and steps[at] is :decide(decision)
    and decision.pair == pair
    and decision.verdict == verdict
    and every later in at + 1..steps.size { not is_about(steps[later], pair) }
}

// Whether the rulings are all of the answers that stand, and no others.
spec fn follow_from(rulings: Map<Pair, Ruling>, steps: [Step]) -> Bool {
  are_all_given = every pair, ruling in rulings { stands(steps, ruling.step, pair, ruling.verdict) }
  is_none_left_out = every at, step in steps {
    if step is :decide(decision) and stands(steps, at, decision.pair, decision.verdict) {
      rulings.get(decision.pair) is some(ruling)
        and ruling.step == at
        and ruling.verdict == decision.verdict
    }
  }

  are_all_given and is_none_left_out
}

// Whether these labels give the two records of each accepted pair the same one.
pub spec fn joins_accepted(labels: [Int], rulings: Map<Pair, Ruling>) -> Bool {
  every pair, ruling in rulings {
    pair.second < labels.size
      and if ruling.verdict is :same { labels[pair.first] == labels[pair.second] }
  }
}

// Whether records share a label only where the accepted pairs force them to. That's so if every
// other way of joining those pairs also puts each record with the one that it's labeled by.
spec fn joins_nothing_else(labels: [Size], rulings: Map<Pair, Ruling>) -> Bool {
  every other: List<Int> {
    if other.size == labels.size and joins_accepted(other, rulings) {
      every record, label in labels { label < other.size and other[label] == other[record] }
    }
  }
}

// Whether these labels go along with every answer that stands in a history.
spec fn honors(labels: [Int], steps: [Step]) -> Bool {
  every at, step in steps {
    if step is :decide(decision) and stands(steps, at, decision.pair, decision.verdict) {
      decision.pair.second < labels.size and match decision.verdict {
        :same => labels[decision.pair.first] == labels[decision.pair.second]
        :different => labels[decision.pair.first] != labels[decision.pair.second]
        :later => true
      }
    }
  }
}

// Whether no way of clustering the records goes along with a history.
pub spec fn is_contradictory(record_count: Int, steps: [Step]) -> Bool {
  every labels: List<Int> { labels.size != record_count or not honors(labels, steps) }
}

// `labels` names each record's cluster by the earliest record in it.
pub type Review {
  pub readonly steps: List<Step>,
  pub readonly rulings: Map<Pair, Ruling>,
  pub readonly labels: List<Size>,
  pub readonly inherited: Inheritance,
}
  claim @inherited.step_count <= @steps.size
  claim follow_from(@rulings, @steps)
  // The clusters never go against the clerk's last word on a pair.
  claim honors(@labels, @steps)
  claim every record, label in @labels { label <= record }
  // Every pair that's accepted is merged, and records are merged only by a chain of those.
  claim joins_accepted(@labels, @rulings)
  claim joins_nothing_else(@labels, @rulings)
  // Two records that are called different are never in one cluster.
  claim every pair, ruling in @rulings {
    if ruling.verdict is :different { @labels[pair.first] != @labels[pair.second] }
  }

fn rulings_after(steps: [Step]) -> Map<Pair, Ruling> {
  claim follow_from(result, steps)

  var rulings = Map<Pair, Ruling>()
  for step, action in steps {
    invariant follow_from(rulings, steps[..step])

    :decide(decision) = action else continue
    spec before = rulings
    for at, pair in decision.withdrawn {
      invariant every other: Pair {
        rulings.get(other)
          == if decision.withdrawn[..at].has(other) { none } else { before.get(other) }
      }

      _ = rulings.swap_remove(pair)
    }

    rulings[decision.pair] = Ruling { verdict: decision.verdict, step }
  }

  rulings
}

fn label_clusters(record_count: Size, rulings: Map<Pair, Ruling>) -> List<Size> {
  require every pair, _ in rulings { pair.second < record_count }
  claim result.size == record_count
  claim every record, label in result { label <= record }
  claim joins_accepted(result, rulings)
  claim joins_nothing_else(result, rulings)

  var sets = graph.UnionFind.new()
  for pair, ruling in rulings {
    invariant every done, given in rulings {
      if not _rest.has(done) and given.verdict is :same {
        sets.smallest_in_set(done.first) == sets.smallest_in_set(done.second)
      }
    }

    invariant every other: List<Int> {
      if other.size == record_count and joins_accepted(other, rulings) {
        every record in 0..record_count {
          0 <= sets.smallest_in_set(record) <= record
            and other[sets.smallest_in_set(record)] == other[record]
        }
      }
    }

    if ruling.verdict is :same { _ = sets.union(pair.first, pair.second) }
  }

  sets.labels(record_count)
}

// The shortest run of accepted pairs that leads from one record of `ends` to the other.
fn chain_between(ends: Pair, rulings: Map<Pair, Ruling>) -> List<Size> {
  var links = Map<Size, List<Size>>()
  for pair, ruling in rulings {
    if ruling.verdict is not :same { continue }
    links.get_or_insert(pair.first, []).push(pair.second)
    links.get_or_insert(pair.second, []).push(pair.first)
  }

  // The search starts at the far end, so that following `toward_end` gives the chain in order.
  var toward_end = Map.of_pairs([(ends.second, ends.second)]), waiting = Deque<Size>()
  waiting.push_back(ends.second)
  while waiting.pop_front() is some(record) {
    for next in links[record] {
      if toward_end.has(next) { continue }
      toward_end[next] = record
      waiting.push_back(next)
    }
  }

  var chain: List<Size> = [ends.first]
  while chain[chain.size - 1] != ends.second { chain.push(toward_end[chain[chain.size - 1]]) }
  chain
}

// Fails with a Conflict if the steps contradict each other.
pub fn Review.new(
  record_count: Size,
  take steps: List<Step> = [],
  take inherited: Inheritance = Inheritance {},
) -> Review {
  require inherited.step_count <= steps.size
  claim if succeeds {
    result.steps == old steps
      and result.labels.size == record_count
      and identical(result.inherited, old inherited)
  }

  claim if fails { is_contradictory(record_count, old steps) }

  rulings = rulings_after(steps)
  labels = label_clusters(record_count, rulings)
  for pair, ruling in rulings {
    if ruling.verdict is :different and labels[pair.first] == labels[pair.second] {
      fail Conflict { apart: pair, chain: chain_between(pair, rulings) }
    }
  }

  Review { steps, rulings, labels, inherited }
}

pub fn Review.empty(record_count: Size) -> Review {
  Review(record_count) catch _ { panic("there's no conflict without steps") }
}

pub fn Review.add_all(edit self, take steps: List<Step>) {
  // Steps that would cause a conflict change nothing.
  claim if fails { identical(self, old self) } else { @steps == old @steps + old steps }
  claim @labels.size == old @labels.size and identical(@inherited, old @inherited)

  // They're refused only for a real conflict.
  claim if fails { is_contradictory(@labels.size, @steps + old steps) }

  self = Review(@labels.size, (copy @steps) + steps, copy @inherited)
}

pub fn Review.add(edit self, take step: Step) {
  // A step that would cause a conflict changes nothing.
  claim if fails { identical(self, old self) } else { @steps == old @steps + [old step] }
  claim @labels.size == old @labels.size and identical(@inherited, old @inherited)

  // A step is refused only for a real conflict.
  claim if fails { is_contradictory(@labels.size, @steps + [old step]) }

  @add_all([step])
}

// How many steps are left after an undo.
pub fn Review.last_move_start(self) -> Size {
  claim @inherited.step_count <= result <= @steps.size
  claim (result == @steps.size) == (@steps.size == @inherited.step_count)
  claim result == @inherited.step_count or not @steps[result].is_follow_up()
  claim every at in result + 1..@steps.size { @steps[at].is_follow_up() }

  carried = @inherited.step_count
  carried + (@steps[carried..].find_last_where(step => not step.is_follow_up()) else 0)
}

// Takes back the last step with its follow-ups and returns them, unless it was carried over. It can
// fail only if a saved review was edited by hand.
pub fn Review.undo(edit self) -> List<Step> {
  claim if succeeds {
    @steps + result == old @steps and @steps.size == (old self).last_move_start()
  }

  claim if succeeds and result.is_empty() {
    old @steps.size == old @inherited.step_count and identical(self, old self)
  }

  claim @labels.size == old @labels.size and identical(@inherited, old @inherited)
  claim if fails {
    identical(self, old self)
      and @steps.size > 0
      and is_contradictory(@labels.size, @steps[..@last_move_start()])
  }

  if @steps.size == @inherited.step_count { return [] }
  var steps = copy @steps
  undone = steps.split_off(@last_move_start())
  self = Review(@labels.size, steps, copy @inherited)
  undone
}

// A review is settled by its history alone. So it's as the clerk left it once its steps are read
// back, and as it was before a step once that's undone.
pub proof fn history_settles_review(a: Review, b: Review) {
  require a.steps == b.steps, a.labels.size == b.labels.size
  claim a.labels == b.labels
  claim every pair: Pair { a.rulings.get(pair) == b.rulings.get(pair) }
}

// The clusters depend on nothing but the accepted pairs.
pub proof fn accepted_pairs_settle_clusters(a: Review, b: Review) {
  require a.labels.size == b.labels.size
  require every pair, ruling in a.rulings {
    if ruling.verdict is :same { b.rulings.get(pair) == ruling }
  }

  require every pair, ruling in b.rulings {
    if ruling.verdict is :same { a.rulings.get(pair) == ruling }
  }

  claim a.labels == b.labels
}

// A move that was just added can always be undone, and that restores every answer and cluster.
pub fn undo_restores(before: Review, move: List<Step>) -> ProofOnly<Bool> {
  proved require is_one_move(move)
  claim succeeds and result

  var after = copy before
  after.add_all(move) catch _ { return proof_only(identical(after, before)) }
  prove after.last_move_start() == before.steps.size
  prove after.steps[..before.steps.size] == before.steps
  undone = after.undo()
  proof_only(
    undone == move
      and after.steps == before.steps
      and after.labels == before.labels
      and every pair: Pair { after.rulings.get(pair) == before.rulings.get(pair) }
  )
}

pub fn Review.verdict(self, pair: Pair) -> Verdict? {
  claim match result {
    some(verdict) => any at in 0..@steps.size { stands(@steps, at, pair, verdict) }
    none => every at in 0..@steps.size {
      every verdict: Verdict { not stands(@steps, at, pair, verdict) }
    }
  }

  @rulings.get(pair)?.verdict
}

// The decision that gave a pair its standing verdict.
pub fn Review.decision(self, pair: Pair) -> Decision? {
  ruling = try @rulings.get(pair)
  :decide(decision) = @steps[ruling.step] else panic("a ruling comes from a decision")
  decision
}

// The pairs that are still to be asked again, since no step has accepted or rejected them.
pub fn Review.open_rechecks(self) -> List<Recheck> {
  if @inherited.rechecks.is_empty() { return [] }
  var settled = Set<Pair>()
  for step in @steps {
    if step is :decide(decision) and decision.verdict is not :later { settled.add(decision.pair) }
  }

  @inherited.rechecks.filter(one => not settled.has(one.pair))
}

pub fn Review.is_joined(self, pair: Pair) -> Bool { @labels[pair.first] == @labels[pair.second] }

pub fn Review.rejected_pairs(self) -> List<Pair> {
  @rulings.filter_map((pair, ruling) => if ruling.verdict is :different {
    some(pair)
  } else {
    none
  })
}

// The records in the same cluster as either record of a pair, in the file's order.
pub fn Review.members_around(self, pair: Pair) -> List<Size> {
  var members = List<Size>()
  for record, label in @labels {
    if label == @labels[pair.first] or label == @labels[pair.second] { members.push(record) }
  }

  members
}

// The picks that a step makes count. Those on a pair that wasn't accepted don't.
pub spec fn picks_in(step: Step) -> [Pick] {
  if step is :pick(pick) { return [pick] }
  if step is :decide(decision) and decision.verdict is :same { decision.picks } else { [] }
}

// The picks that count, oldest first.
pub fn Review.picks(self) -> List<Pick> {
  claim result == @steps.flat_map(step => picks_in(step))

  var picks = List<Pick>()
  for step in @steps {
    match step {
      :decide(decision) => if decision.verdict is :same { picks.extend(decision.picks) }
      :pick(pick) => picks.push(pick)
    }
  }

  picks
}
