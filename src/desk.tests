import json
import ./evidence
import ./fixtures { decide }
import ./model { Answer, Model }

// The queue is A and B, then A and C, then B and C, and last the valves.
const nuts =
  "sku,name,bin\nA,Wing nut M8,1\nB,Wing nut M8,2\nC,Wing nut M8,3\nD,Valve,4\n,Valve,5\n"

const now = Moment.epoch()

fn desk_of(text: Str = nuts) -> Desk {
  parts = catalog.parse(text)
  Desk(parts, Review.empty(parts.records.size), 50)
}

fn Desk.in_hand(self) -> Text { @focus.map(focus => @parts.names(focus.pair)) else "" }

fn Desk.kept_bin(self) -> Text {
  @focus.map(focus => copy focus.merged.value(@parts, 2)) else ""
}

fn Desk.warned_pair(self, cause: warnings.Cause) -> Pair? {
  (try @focus).warnings.first_where(warning => warning.cause == cause)?.pair
}

test "a pair that others have joined isn't asked about" {
  var desk = desk_of()
  expect desk.in_hand() == "A and B"
  desk.answer(:same, now)
  desk.answer(:same, now)
  expect desk.status(Pair.of(1, 2)) is :joined and desk.in_hand() == "D and line 6"
  desk.answer(:different, now)
  expect desk.focus is none and desk.progress == Progress { merged_away: 2 }
}

test "postponed pairs come back in turn, with their picks" {
  var desk = desk_of()
  desk.pick(Pick { column: 2, record: 1 })
  for _ in 0..4 { desk.answer(:later, now) }
  expect desk.in_hand() == "A and B" and desk.kept_bin() == "2" and desk.progress.postponed == 4
  desk.answer(:later, now)
  expect desk.in_hand() == "A and C"
}

test "undo takes back an answer, and then its picks" {
  var desk = desk_of()
  desk.pick(Pick { column: 2, record: 1 })
  desk.answer(:same, now)
  expect desk.in_hand() == "A and C" and desk.kept_bin() == "2"
  desk.undo()
  expect desk.in_hand() == "A and B" and desk.kept_bin() == "2" and desk.decisions.steps.is_empty()
  desk.undo()
  expect desk.kept_bin() == "1"
  desk.undo()
  expect desk.notice == "There's nothing to undo."
}

test "undo takes back picks on a pair and picks in a cluster in the order that they were made" {
  var desk = desk_of()
  desk.answer(:same, now)
  desk.pick(Pick { column: 0, record: 2 })
  desk.pick_in_cluster(Pick { column: 2, record: 1 })
  desk.pick(Pick { column: 1, record: 2 })
  if each(false, true) {
    desk.answer(:same, now)
    desk = Desk(desk.parts, Review(5, desk.decisions.steps), 50)
    desk.undo()
  }

  for undone in [
    "keeping name from C",
    "keeping bin from B",
    "keeping sku from C",
    "accepted A and B",
  ] {
    desk.undo()
    expect desk.notice == "Undone: {undone}."
  }
}

test "opening the pair that's already in hand keeps its picks" {
  var desk = desk_of()
  desk.pick(Pick { column: 2, record: 1 })
  desk.open(Pair.of(0, 1))
  expect desk.kept_bin() == "2"
}

test "a blank part number can't be picked" {
  var desk = desk_of()
  desk.open(Pair.of(3, 4))
  desk.pick(Pick { column: 0, record: 4 })
  expect desk.focus?.merged.sources[0] == 3
}

test "a part number that's only a no-break space can't be picked" {
  var desk = desk_of("sku,name\nA,Wing nut M8\n\u{a0},Wing nut M8\n")
  desk.pick(Pick { column: 0, record: 1 })
  expect desk.focus?.merged.sources[0] == 0 and desk.in_hand() == "A and line 3"
}

test "a conflict is foreseen, changes nothing until it's settled, and is undone in one step" {
  var desk = desk_of()
  desk.answer(:different, now)
  desk.answer(:same, now)
  before = copy desk.decisions
  expect desk.warned_pair(:called_different) == Pair.of(0, 1)

  desk.answer(:same, now)
  expect desk.dispute?.pairs() == [Pair.of(0, 2), Pair.of(1, 2), Pair.of(0, 1)]
  desk.settle(Pair.of(1, 2))
  expect desk.dispute is none and desk.decisions == before

  desk.answer(:same, now)
  desk.settle(Pair.of(0, 2))
  expect desk.status(Pair.of(1, 2)) is :same and desk.in_hand() == "A and C"
  desk.undo()
  expect desk.decisions == before
}

test "every conflict that an answer causes has to be settled" {
  var desk = desk_of("sku,name\n" + "X,Wing nut M8\n".repeat(4))
  answers: [(Size, Size, Verdict); 5] = [
    (0, 1, :same),
    (1, 2, :same),
    (0, 3, :different),
    (1, 3, :different),
    (2, 3, :same),
  ]
  for (a, b, verdict) in answers {
    desk.open(Pair.of(a, b))
    desk.answer(verdict, now)
  }

  desk.settle(Pair.of(0, 3))
  expect desk.dispute?.conflict.apart == Pair.of(1, 3) and desk.decisions.steps.size == 4
  desk.settle(Pair.of(1, 3))
  expect desk.dispute is none and desk.progress.merged_away == 3
}

test "the clerk is warned before M8 and M10 meet through a record with no thread" {
  var desk = desk_of(
    each(
      "sku,name\nA,Eye bolt M8\nB,Eye bolt\nC,Eye bolt M10\n",
      "sku,name,Thread Size\nA,Eye bolt zinc,M8\nB,Eye bolt zinc,\nC,Eye bolt zinc,M10\n",
    )
  )
  expect desk.warned_pair(:mismatch) is none
  desk.answer(:same, now)
  expect desk.in_hand() == "B and C" and desk.warned_pair(:mismatch) == Pair.of(0, 2)
}

test "the sure pairs are accepted as one step, with the picks on the pair in hand" {
  var desk = desk_of()
  desk.pick(Pick { column: 2, record: 1 })
  before = copy desk
  desk.accept_sure_pairs(now)
  expect desk.notice == "Accepted 2 sure pairs." and desk.in_hand() == "D and line 6"
  expect desk.decisions.picks() == [Pick { column: 2, record: 1 }]
  desk.undo()
  expect desk.notice == "Undone: accepted 2 sure pairs."
  expect desk.decisions == before.decisions and desk.focus == before.focus
}

test "picks on a pair that isn't sure are dropped if others are accepted, and otherwise stay" {
  var desk = desk_of()
  desk.open(Pair.of(3, 4))
  for (notice, bin) in [("Accepted 2 sure pairs.", "4"), ("No sure pairs to accept.", "5")] {
    desk.pick(Pick { column: 2, record: 4 })
    desk.accept_sure_pairs(now)
    expect desk.notice == notice and desk.in_hand() == "D and line 6" and desk.kept_bin() == bin
  }
}

test "a sure pair is left to review if it would join records that were called different" {
  var desk = desk_of()
  desk.answer(:different, now)
  for notice in ["Accepted 1 sure pair.", "No sure pairs to accept."] {
    desk.accept_sure_pairs(now)
    expect desk.notice == "{notice} Left 1 with a warning for you to review."
    expect desk.in_hand() == "B and C" and desk.warned_pair(:called_different) == Pair.of(0, 1)
    expect desk.dispute is none and desk.decisions.labels == [0, 1, 0, 3, 4]
  }
}

test "a sure pair is left to review if it would join M8 and M10 through a record with no thread" {
  var desk =
    desk_of("sku,name,Thread Size\nA,Eye bolt zinc,M8\nB,Eye bolt zinc,\nC,Eye bolt zinc,M10\n")
  desk.accept_sure_pairs(now)
  expect desk.notice == "Accepted 1 sure pair. Left 1 with a warning for you to review."
  expect desk.in_hand() == "B and C" and desk.warned_pair(:mismatch) == Pair.of(0, 2)
}

test "a saved postponement that replaced an answer still stands, until it's undone" {
  verdict = each(Verdict.same, :different)
  steps = [verdict, :later].map(given => decide(0, 1, given))
  var desk = Desk(catalog.parse(nuts), Review(5, steps), 50)
  expect desk.status(Pair.of(0, 1)) is :postponed and desk.progress.merged_away == 0
  desk.undo()
  expect desk.decisions.verdict(Pair.of(0, 1)) == verdict
}

// With a least score of 0, all ten pairs are queued, at several different scores.
const mixed =
  "sku,name,bin\nA,Wing nut,\n,Wing nut M8,1\nC,Nut wing M8 brass,2\nD,Wing nut M8,3\nE,Nut M10,4\n"

// Here half of the pairs are sure. M8 and M10 contradict each other, and brass isn't sure with any.
const alike = "sku,name,bin\nA,Wing nut zinc,M8\n,Wing nut zinc,1\nC,Wing nut zinc,M10\n"
  + "D,Nut wing znic,3\nE,Wing nut zinc brass,4\n"

type Record = Int where 0 <= it < 5
type Column = Int where 0 <= it < 3

// `settles` chooses what to take back in each conflict. Once it runs out, the clerk gives up.
type Move =
  | answer(Verdict, settles: List<u8>)
  | accept_sure_pairs
  | pick(Column, is_left: Bool)
  | pick_in_cluster(Column, Record)
  | open(Record, Record)
  | undo
  | resume

// What the clerk did, with all that it takes to put things back as they were.
type Done = answered(before: Model, pair: Pair, draft: List<Pick>) | drafted | picked

// Works at a real desk, and keeps track of what NOTES.md says should come of it.
type Clerk {
  desk: Desk,
  model: Model,
  in_hand: Pair? = none,
  draft: List<Pick> = [],
  past: List<Done> = [],
}

fn Clerk.status(self, pair: Pair) -> Status {
  verdict = @model.answer_on(pair)?.verdict
  if verdict == :same { return :same }
  if verdict == :different { return :different }
  if @model.is_joined(pair) { return :joined }
  if verdict == :later { :postponed } else { :open }
}

fn Clerk.take_up(edit self, pair: Pair?) {
  @in_hand = pair
  @draft = []
  if pair is some(one) and @status(one) is :postponed {
    @draft = @model.answer_on(one)?.picks else []
  }

  // Picks that weren't saved with an answer are dropped, so there's no undoing them.
  unsaved = @past.split_off((@past.find_last_where(done => done is :answered(_, _, _)) else -1) + 1)
  @past.append(unsaved.filter(done => done is :picked))
}

fn Clerk.move_on(edit self) {
  open = @desk.queue.map(candidate => candidate.pair).filter(pair => @status(pair) is :open)
  postponed = @model.answers.map(answer => answer.pair).filter(pair => @status(pair) is :postponed)
  @take_up((open + postponed).first())
}

fn Clerk.answer(edit self, verdict: Verdict, settles: [u8]) {
  @desk.answer(verdict, now)
  pair = @in_hand else return
  if verdict is not :later and @model.answer_on(pair)?.verdict == verdict { return @move_on() }
  if verdict is :later and @status(pair) is :same | :different { return @move_on() }

  var after = copy @model, choices = settles
  after.give(Answer { pair, verdict, picks: @draft })
  while after.has_conflict() {
    dispute = @desk.dispute else panic("the conflict isn't shown")
    shown = dispute.pairs()
    answers = shown.filter_map(one => after.answer_on(one))
    expect shown.has(pair) and answers.size == shown.size
    expect Model { record_count: 5, answers }.has_conflict()
    @expect_agreement()

    choice = choices.first() else return @desk.drop_dispute()
    choices = choices[1..]
    withdrawn = shown[choice % shown.size]
    @desk.settle(withdrawn)
    if withdrawn == pair { return }
    after.take_back(withdrawn)
  }

  @past.push(:answered(replace(edit @model, after), pair, @draft))
  @move_on()
}

fn Clerk.is_sure(self, pair: Pair) -> Bool {
  likeness.compare(Profile(@desk.parts, pair.first), Profile(@desk.parts, pair.second)).score >= 90
}

fn Clerk.would_mismatch(self, pair: Pair) -> Bool {
  @model.cluster_of(pair.first).any(a => @model.cluster_of(pair.second).any(b => {
    evidence.is_mismatch(Profile(@desk.parts, a), Profile(@desk.parts, b))
  }))
}

fn Clerk.accept_sure_pairs(edit self) {
  @desk.accept_sure_pairs(now)
  before = copy @model
  listed = @desk.queue.map(candidate => candidate.pair)
  var accepted = List<Answer>(), warned = 0
  for pair in listed.filter(one => one == @in_hand) + listed.filter(one => one != @in_hand) {
    if @status(pair) is not :open or not @is_sure(pair) { continue }
    answer = Answer { pair, verdict: :same, picks: if pair == @in_hand { @draft } else { [] } }
    var after = copy @model
    after.give(answer)
    if after.has_conflict() or @would_mismatch(pair) {
      warned += 1
    } else {
      @model = after
      accepted.push(answer)
    }
  }

  expect @desk.notice.contains("Left {warned} with a warning") == (warned > 0)
  first = accepted.first() else {
    expect @desk.notice.starts_with("No sure pairs to accept.")
    return
  }

  expect @desk.notice.starts_with("Accepted {accepted.size} sure pair")
  if first.pair != @in_hand { @take_up(first.pair) }
  @past.push(:answered(before, first.pair, first.picks))
  @move_on()
}

fn Clerk.count_pick(edit self, pick: Pick) {
  @model.picks.push(pick)
  @past.push(:picked)
}

fn is_blank_number(pick: Pick) -> Bool { pick == Pick { column: 0, record: 1 } }

fn Clerk.pick(edit self, column: Size, is_left: Bool) {
  pair = @in_hand else return
  pick = Pick { column, record: if is_left { pair.first } else { pair.second } }
  @desk.pick(pick)
  if is_blank_number(pick) { return }
  if @model.is_joined(pair) { return @count_pick(pick) }
  @draft.push(pick)
  @past.push(:drafted)
}

fn Clerk.undo(edit self) {
  @desk.undo()
  match @past.pop() {
    some(:answered(before, pair, draft)) => (@model, @in_hand, @draft) = (before, pair, draft)
    some(:drafted) => _ = @draft.pop()
    some(:picked) => _ = @model.picks.pop()
    none => expect @desk.notice == "There's nothing to undo."
  }
}

fn Clerk.resume(edit self) {
  steps = json.decode<List<Step>>(json.encode(@desk.decisions.steps))
  resumed = Desk(@desk.parts, Review(5, steps), 0)
  expect resumed.queue == @desk.queue
  @desk = resumed
  @move_on()
}

fn Clerk.make(edit self, move: Move) {
  match move {
    :answer(verdict, settles) => @answer(verdict, settles)
    :accept_sure_pairs => @accept_sure_pairs()
    :pick(column, is_left) => @pick(column, is_left)
    :pick_in_cluster(column, record) => {
      pick = Pick { column, record }
      if not is_blank_number(pick) {
        @desk.pick_in_cluster(pick)
        @count_pick(pick)
      }
    }
    :open(a, b) => if a != b {
      @desk.open(Pair.of(a, b))
      if @in_hand != Pair.of(a, b) { @take_up(Pair.of(a, b)) }
    }
    :undo => @undo()
    :resume => @resume()
  }

  expect @desk.dispute is none
  @expect_agreement()
}

fn Clerk.cluster(self, members: [Size], picks: [Pick]) -> Cluster {
  rows = @desk.parts.records.map(record => record.cells)
  Cluster {
    members,
    sources: List.filled_by(3, column => model.survivor(rows, members, picks, column)),
  }
}

fn Clerk.expect_agreement(self) {
  statuses = @desk.queue.map(candidate => @status(candidate.pair))
  expect @desk.queue.map(candidate => @desk.status(candidate.pair)) == statuses
  clusters = @model.clusters().map(members => @cluster(members, @model.picks))
  expect merge.clusters(@desk.parts, @desk.decisions) == clusters
  expect @desk.progress == Progress {
    open: statuses.count(status => status is :open),
    postponed: statuses.count(status => status is :postponed),
    merged_away: 5 - clusters.size,
  }

  expect @desk.focus?.pair == @in_hand
  (some(focus), some(pair)) = (@desk.focus, @in_hand) else return
  var accepted = copy @model
  accepted.give(Answer { pair, verdict: :same, picks: @draft })
  expect focus.draft.picks == @draft
  expect focus.merged == @cluster(accepted.cluster_of(pair.first), accepted.picks)
  expect (@desk.warned_pair(:called_different) is not none) == accepted.has_conflict()
}

// Makes the moves, and then undoes them all.
fn expect_plain_outcome(text: Str, moves: [Move]) {
  parts = catalog.parse(text)
  var clerk = Clerk { desk: Desk(parts, Review.empty(5), 0), model: Model { record_count: 5 } }
  expect clerk.desk.queue.size == 10
  clerk.move_on()
  for move in moves { clerk.make(move) }
  while not clerk.past.is_empty() { clerk.make(:undo) }
  expect clerk.desk.decisions == Review.empty(5)
}

test "whatever the clerk does, the desk agrees with a plain model" (moves: List<Move>) {
  expect_plain_outcome(mixed, moves)
}

test "the desk agrees with a plain model where many pairs are sure" (moves: List<Move>) {
  expect desk_of(alike).sure_pairs().size == 5
  expect_plain_outcome(alike, moves)
}
