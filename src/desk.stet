// The clerk's work: the queue, the pair in hand, and what each answer does. It knows nothing about
// the screen or the disk.
import ./bulk
import ./catalog { Catalog }
import ./likeness { Score }
import ./merge { Cluster }
import ./notices
import ./pair { Pair }
import ./profile { Profile }
import ./ranking { Candidate }
import ./reasons { Explanation }
import ./recheck { Recheck }
import ./review { Conflict, Decision, Pick, Review, Step, Verdict }
import ./warnings { Index, Joining, Warning }

// A pair is `joined` if other accepted pairs have put its records in one cluster.
pub type Status = open | postponed | same | joined | different

pub data Progress { open: Size = 0, postponed: Size = 0, merged_away: Size = 0 }

// What will be recorded with the answer, as a Decision has it.
pub data Draft { picks: List<Pick> = [], interruptions: List<Size> = [] }

// The pair in hand.
pub data Focus {
  pair: Pair,
  score: Score,
  explanation: Explanation,
  // The cluster that accepting the pair would make.
  merged: Cluster,
  draft: Draft,
  warnings: List<Warning>,
  recheck: Recheck?,
}

// An answer that's waiting for a conflict to be settled.
pub data Dispute { decision: Decision, conflict: Conflict }

// The verdicts that can't all stand: each link of the chain, and then the one between its ends.
pub fn Dispute.pairs(self) -> List<Pair> {
  chain = @conflict.chain
  List.filled_by(chain.size - 1, at => Pair.of(chain[at], chain[at + 1])) + [@conflict.apart]
}

pub type Desk {
  pub readonly parts: Catalog,
  profiles: List<Profile>,
  pub readonly queue: List<Candidate>,
  pub readonly decisions: Review,
  // This goes up whenever `decisions` changes.
  pub readonly revision: Int = 0,
  pub readonly progress: Progress = Progress {},
  pub readonly focus: Focus? = none,
  pub readonly dispute: Dispute? = none,
  // What just happened, for the status line.
  pub notice: Text = "",
}
  // Every score, in the queue or in hand, is worked out from that pair's own records in the
  // catalog.
  claim @profiles.size == @parts.records.size
  claim every record, profile in @profiles { identical(profile, Profile(@parts, record)) }
  claim ranking.is_ranked(@queue, @profiles)
  claim if @focus is some(focus) { ranking.is_own_score(@profiles, focus.pair, focus.score) }
  // No change to the review goes unnoticed by the code that saves it.
  claim every method {
    @revision >= old @revision
      and if @revision == old @revision { identical(@decisions, old @decisions) }
  }

pub fn Desk.new(take parts: Catalog, take decisions: Review, min_score: Score) -> Desk {
  claim identical(result.decisions, old decisions)

  // A pair that was answered in an earlier sitting is queued, whatever it scores now.
  claim every step in result.decisions.steps {
    if step is :decide(decision) {
      any candidate in result.queue { candidate.pair == decision.pair }
    }
  }

  // So is one that's asked again.
  claim every one in result.decisions.inherited.rechecks {
    any candidate in result.queue { candidate.pair == one.pair }
  }

  profiles = List.filled_by(parts.records.size, record => Profile(parts, record))
  var known = List<Pair>()
  for at, step in decisions.steps {
    invariant every done in decisions.steps[..at] {
      if done is :decide(decision) { known.has(decision.pair) }
    }

    if step is :decide(decision) { known.push(decision.pair) }
  }

  known.append(decisions.inherited.rechecks.map(one => one.pair))
  var desk = Desk { queue: ranking.rank(profiles, min_score, known), parts, profiles, decisions }
  desk.count_progress()
  desk.advance()
  desk
}

pub fn Desk.status(self, pair: Pair) -> Status {
  match @decisions.verdict(pair) {
    some(:same) => :same
    some(:different) => :different
    some(:later) => if @decisions.is_joined(pair) { :joined } else { :postponed }
    none => if @decisions.is_joined(pair) { :joined } else { :open }
  }
}

fn Desk.count_progress(edit self) {
  var progress = Progress {}
  for candidate in @queue {
    status = @status(candidate.pair)
    if status is :open { progress.open += 1 }
    if status is :postponed { progress.postponed += 1 }
  }

  for record, label in @decisions.labels {
    if label != record { progress.merged_away += 1 }
  }

  @progress = progress
}

fn Desk.note_change(edit self) {
  @revision += 1
  @count_progress()
}

// Those of `members` that are in this record's cluster.
fn Desk.side_of(self, record: Size, members: [Size]) -> List<Size> {
  members.filter(member => @decisions.labels[member] == @decisions.labels[record])
}

// `members` are the records of both of the pair's clusters.
fn Desk.find_warnings(self, pair: Pair, members: [Size]) -> List<Warning> {
  if @decisions.is_joined(pair) { return [] }
  records = @side_of(pair.first, members)
  other = Index(@profiles, @side_of(pair.second, members))
  rejected = @decisions.rejected_pairs()
  Joining {
    pair,
    records,
    other,
    profiles: @profiles,
    labels: @decisions.labels,
    rejected,
  }.warnings()
}

fn Desk.show(edit self, pair: Pair, take draft: Draft) {
  claim @focus?.pair == pair

  comparison = likeness.compare(@profiles[pair.first], @profiles[pair.second])
  members = @decisions.members_around(pair)
  @focus = Focus {
    pair,
    score: comparison.score,
    explanation: reasons.explain(@parts, @profiles, pair, comparison.evidence),
    warnings: @find_warnings(pair, members),
    recheck: @decisions.open_rechecks().first_where(one => one.pair == pair),
    merged: Cluster(
      @parts,
      members,
      @decisions.picks() + draft.picks,
      @decisions.inherited.survivors,
    ),
    draft,
  }
}

// The picks that were made before a pair was postponed.
fn Desk.postponed_picks(self, pair: Pair) -> List<Pick> {
  if @status(pair) is :postponed { @decisions.decision(pair)?.picks else [] } else { [] }
}

fn Desk.take_up(edit self, pair: Pair) { @show(pair, Draft { picks: @postponed_picks(pair) }) }

// The pair that's already in hand keeps its picks.
pub fn Desk.open(edit self, pair: Pair) {
  if @focus?.pair != pair { @take_up(pair) }
}

// Goes to the likeliest open pair, or else to the one that was postponed longest ago.
fn Desk.advance(edit self) {
  claim every candidate in @queue {
    if @status(candidate.pair) is :open {
      @focus is some(focus) and @status(focus.pair) is :open and focus.score >= candidate.score
    }
  }

  // The clerk isn't told that the work is done while a pair is waiting.
  claim (@focus is none)
    == every candidate in @queue { @status(candidate.pair) is not :open | :postponed }

  next = @queue.first_where(candidate => @status(candidate.pair) is :open)?.pair
    else @queue
      .filter(candidate => @status(candidate.pair) is :postponed)
      .min_by(candidate => @decisions.rulings[candidate.pair].step)?.pair
  prove every candidate in @queue {
    if @status(candidate.pair) is :open {
      any first in @queue {
        next == first.pair and @status(first.pair) is :open and first.score >= candidate.score
      }
    }
  }

  if next is some(pair) { @take_up(pair) } else { @focus = none }
}

fn Desk.attempt(edit self, take decision: Decision) {
  // An answer is either recorded, or held in a dispute with nothing changed.
  claim match @dispute {
    some(dispute) => dispute.decision == old decision and identical(@decisions, old @decisions)
    none => @decisions.steps == old @decisions.steps + [:decide(old decision)]
  }

  @decisions.add(:decide(decision)) catch conflict {
    @dispute = Dispute { decision, conflict }
    return
  }

  @dispute = none
  @notice =
    notices.text(@parts, :answered(decision.pair, decision.verdict, decision.withdrawn.size))
  @note_change()
  @advance()
}

pub fn Desk.answer(edit self, verdict: Verdict, now: Moment) {
  // Postponing never changes an accepted or rejected answer, or any cluster.
  claim if verdict is :later {
    @decisions.labels == old @decisions.labels and every pair, ruling in old @decisions.rulings {
      ruling.verdict is :later or @decisions.rulings.get(pair) == ruling
    }
  }

  focus = @focus else return
  standing = @decisions.verdict(focus.pair)
  if verdict is not :later and standing == verdict {
    @notice = notices.text(@parts, :repeated_answer(focus.pair))
    @advance()
  } else if verdict is :later and standing is some(given) and given is not :later {
    @notice = notices.text(@parts, :moved_past_answer(focus.pair, given))
    @advance()
  } else {
    spec before = @decisions
    @attempt(Decision {
      pair: focus.pair,
      verdict,
      at: now,
      picks: focus.draft.picks,
      interruptions: focus.draft.interruptions,
    })

    proof if verdict is :later { review.accepted_pairs_settle_clusters(before, @decisions) }
  }
}

// Whether a pair has no answer, isn't asked again, and scores 90 or more on its own two records.
spec fn may_go_unseen(pair: Pair, decisions: Review, profiles: [Profile]) -> Bool {
  opaque
  not decisions.rulings.has(pair)
    and (every one in decisions.open_rechecks() { one.pair != pair })
    and any score in 90..=100 { ranking.is_own_score(profiles, pair, score) }
}

// The sure pairs that are still to review, and aren't asked again. The pair in hand comes first.
fn Desk.sure_pairs(self) -> List<Pair> {
  claim every pair in result { may_go_unseen(pair, @decisions, @profiles) }

  asked_again = Set.of(@decisions.open_rechecks().map(one => one.pair))
  var pairs = List<Pair>()
  for candidate in @queue {
    pair = candidate.pair
    if likeness.band(candidate.score) is :sure
        and @status(pair) is :open
        and not asked_again.has(pair) {
      if pair == @focus?.pair { pairs.insert(0, pair) } else { pairs.push(pair) }
    }
  }

  pairs
}

fn Desk.acceptance(self, pair: Pair, now: Moment, is_follow_up: Bool) -> Step {
  draft = if @focus is some(focus) and focus.pair == pair { focus.draft } else { Draft {} }
  :decide(Decision {
    pair,
    verdict: :same,
    at: now,
    picks: draft.picks,
    interruptions: draft.interruptions,
    is_follow_up,
  })
}

// Accepts the sure pairs as one move, apart from any that would bring a warning.
pub fn Desk.accept_sure_pairs(edit self, now: Moment) {
  spec count = old @decisions.steps.size

  // It only adds acceptances, of pairs that are sure and that the clerk has left open.
  claim @decisions.steps.size >= count and @decisions.steps[..count] == old @decisions.steps
  claim every step in @decisions.steps[count..] {
    step is :decide(decision)
      and decision.verdict is :same
      and decision.at == now
      and may_go_unseen(decision.pair, old @decisions, @profiles)
  }

  // They're one move to undo. If there are none, even the picks in hand stay.
  claim if @decisions.steps.size == count {
    identical(@decisions, old @decisions) and identical(@focus, old @focus)
  } else {
    review.is_one_move(@decisions.steps[count..]) and not @has_pick_to_undo()
  }

  // No answer that the clerk gave is overruled or lost.
  claim every pair, ruling in old @decisions.rulings { @decisions.rulings.get(pair) == ruling }

  plan = bulk.plan(@decisions, @profiles, @sure_pairs())
  @notice = notices.text(@parts, :accepted_sure_pairs(plan.accepted.size, plan.held_back_count))
  if plan.accepted.is_empty() { return }
  steps = List.filled_by(plan.accepted.size, at => @acceptance(plan.accepted[at], now, at > 0))
  prove every step in steps {
    step is :decide(decision)
      and decision.verdict is :same
      and decision.at == now
      and may_go_unseen(decision.pair, @decisions, @profiles)
  }

  prove review.is_one_move(steps)
  spec added = steps
  @decisions.add_all(steps) catch _ { panic("a pair that would cause a conflict is held back") }
  prove @decisions.steps[count..] == added
  @note_change()
  @advance()
}

// Takes back one of the dispute's verdicts. If that's an earlier one, the new answer is tried
// again, and may meet another conflict. Nothing is recorded until all of them are settled.
pub fn Desk.settle(edit self, withdrawn: Pair) {
  dispute = @dispute else return
  if withdrawn == dispute.decision.pair { return @drop_dispute() }
  @attempt(Decision { ..dispute.decision, withdrawn: dispute.decision.withdrawn + [withdrawn] })
}

pub fn Desk.drop_dispute(edit self) {
  @dispute = none
  @notice = notices.text(@parts, :dropped_dispute)
}

// A merged part has to keep a part number, or the map would lead nowhere.
pub fn Desk.can_survive(self, pick: Pick) -> Bool {
  pick.column != @parts.number_column or not @parts.part_number(pick.record).is_blank()
}

// Records a pick in a cluster that already exists.
pub fn Desk.pick_in_cluster(edit self, pick: Pick) {
  require @can_survive(pick)

  @decisions.add(:pick(pick)) catch _ { panic("a pick changes no verdict") }
  @notice = notices.text(@parts, :picked_in_cluster(pick))
  @note_change()
  focus = @focus else return
  @show(focus.pair, Draft {
    ..focus.draft,
    interruptions: focus.draft.interruptions + [focus.draft.picks.size],
  })
}

// Picks a value from one record of the pair in hand.
pub fn Desk.pick(edit self, pick: Pick) {
  focus = @focus else return
  if not @can_survive(pick) {
    @notice = notices.text(@parts, :picked_blank_number)
  } else if @decisions.is_joined(focus.pair) {
    @pick_in_cluster(pick)
  } else {
    @notice = notices.text(@parts, :picked_on_pair(pick))
    @show(focus.pair, Draft { ..focus.draft, picks: focus.draft.picks + [pick] })
  }
}

// How many of the draft's picks were made before the review's last step.
fn Desk.older_picks(self, focus: Focus) -> Size {
  focus.draft.interruptions.last() else @postponed_picks(focus.pair).size
}

// Whether the clerk's last key picked a value that isn't yet saved with an answer.
spec fn Desk.has_pick_to_undo(self) -> Bool {
  @focus is some(focus) and focus.draft.picks.size > @older_picks(focus)
}

pub fn Desk.undo(edit self) {
  // Without such a pick, the last move is taken back, unless a review was edited by hand.
  spec kept = old @decisions.steps[..@decisions.last_move_start()]
  claim if not (old self).has_pick_to_undo() {
    @decisions.steps == kept or review.is_contradictory(@decisions.labels.size, kept)
  }

  claim @decisions.labels.size == old @decisions.labels.size

  if @focus is some(focus) and focus.draft.picks.size > @older_picks(focus) {
    last = focus.draft.picks.size - 1
    @notice = notices.text(@parts, :undid_pick(focus.draft.picks[last]))
    return @show(focus.pair, Draft { ..focus.draft, picks: focus.draft.picks[..last] })
  }

  undone = @decisions.undo() catch _ {
    @notice = notices.text(@parts, :undo_refused)
    return
  }

  step = undone.first() else {
    @notice = notices.text(@parts, :nothing_to_undo)
    return
  }

  @note_change()
  match step {
    :decide(decision) => {
      @notice = notices.text(@parts, :undid_answers(decision.pair, decision.verdict, undone.size))
      @show(decision.pair, Draft { picks: decision.picks, interruptions: decision.interruptions })
    }
    :pick(pick) => {
      @notice = notices.text(@parts, :undid_pick(pick))
      focus = @focus else return
      var draft = copy focus.draft
      _ = draft.interruptions.pop()
      @show(focus.pair, draft)
    }
  }
}

// If the sure pairs change a review at all, one undo restores every step, answer and cluster.
pub fn undo_restores_sure_pairs(before: Desk, now: Moment) -> ProofOnly<Bool> {
  claim result

  var after = copy before
  after.accept_sure_pairs(now)
  if after.decisions.steps.size > before.decisions.steps.size {
    prove after.decisions.last_move_start() == before.decisions.steps.size
    prove not review.is_contradictory(before.decisions.labels.size, before.decisions.steps)
    after.undo()
  }

  proof review.history_settles_review(after.decisions, before.decisions)
  proof_only(
    after.decisions.steps == before.decisions.steps
      and after.decisions.labels == before.decisions.labels
      and every pair: Pair {
        after.decisions.rulings.get(pair) == before.decisions.rulings.get(pair)
      }
  )
}
