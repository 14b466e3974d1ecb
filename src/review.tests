import ./fixtures { decide }

test "accepted pairs grow into a cluster" {
  review = Review(5, [decide(3, 4, :same), decide(1, 4, :same), decide(0, 2, :later)])
  expect review.labels == [0, 1, 2, 1, 1]
  expect review.members_around(Pair.of(0, 3)) == [0, 1, 3, 4]
}

test "different records can't be joined through a third until the clerk settles it" {
  var review = Review(3, [decide(0, 2, :different), decide(0, 1, :same)])
  expect review.add(decide(1, 2, :same)) fails Conflict { apart: Pair.of(0, 2), chain: [0, 1, 2] }

  (withdrawn, labels) = each((Pair.of(0, 2), [0, 0, 0]), (Pair.of(0, 1), [0, 1, 1]))
  review.add(decide(1, 2, :same, withdrawn: [withdrawn]))
  expect review.labels.map(label => Int(label)) == labels and review.verdict(withdrawn) is none

  _ = review.undo()
  expect review.labels == [0, 0, 2] and review.verdict(Pair.of(0, 2)) == :different
}

test "records that are already joined can't be called different either" {
  var review = Review(3, [decide(0, 1, :same), decide(1, 2, :same)])
  expect review.add(decide(0, 2, :different)) fails Conflict {
    apart: Pair.of(0, 2),
    chain: [0, 1, 2],
  }
}

type Record = Int where 0 <= it < 5
type Move = answer(Record, Record, Verdict, choice: u8) | undo

// Spreads the smallest label along the accepted pairs until it has reached everywhere.
fn plain_labels(verdicts: Map<Pair, Verdict>) -> List<Size> {
  var labels: List<Size> = [0, 1, 2, 3, 4]
  for _ in 0..5 {
    for pair, verdict in verdicts {
      if verdict is not :same { continue }
      smallest = min(labels[pair.first], labels[pair.second])
      labels[pair.first] = smallest
      labels[pair.second] = smallest
    }
  }

  labels
}

fn is_consistent(verdicts: Map<Pair, Verdict>) -> Bool {
  labels = plain_labels(verdicts)
  verdicts.all(
    (pair, verdict) => verdict is not :different or labels[pair.first] != labels[pair.second]
  )
}

// Gives an answer, and takes back one of the other verdicts in each conflict that it meets.
fn answer(
  edit review: Review,
  edit verdicts: Map<Pair, Verdict>,
  pair: Pair,
  verdict: Verdict,
  choice: u8,
) {
  verdicts[pair] = verdict
  var withdrawn = List<Pair>()
  loop {
    review.add(decide(pair.first, pair.second, verdict, withdrawn: withdrawn)) catch conflict {
      chain = conflict.chain
      expect not is_consistent(verdicts) and verdicts.get(conflict.apart) == :different
      expect chain.first() == conflict.apart.first and chain.last() == conflict.apart.second
      links = List.filled_by(chain.size - 1, at => Pair.of(chain[at], chain[at + 1]))
      expect links.all(link => verdicts.get(link) == :same)

      options = (links + [conflict.apart]).filter(option => option != pair)
      withdrawn.push(options[choice % options.size])
      _ = verdicts.swap_remove(options[choice % options.size])
      continue
    }

    expect is_consistent(verdicts)
    return
  }
}

test "answers, conflicts and undo match a plain model" (moves: List<Move>) {
  var review = Review(5), verdicts = Map<Pair, Verdict>(), past = List<Map<Pair, Verdict>>()
  for move in moves {
    match move {
      :answer(a, b, verdict, choice) => if a != b {
        past.push(verdicts)
        answer(edit review, edit verdicts, Pair.of(a, b), verdict, choice)
      }
      :undo => {
        expect review.undo().is_empty() == past.is_empty()
        verdicts = past.pop() else Map()
      }
    }

    expect review.labels == plain_labels(verdicts) and review.rulings.size == verdicts.size
    expect verdicts.all((pair, verdict) => review.verdict(pair) == verdict)
  }
}

test "a carried answer can be changed, but not undone" {
  carried = Review(2, [decide(0, 1, :same)], Inheritance { step_count: 1 })
  var review = copy carried
  review.add(decide(0, 1, :different))
  expect review.labels == [0, 1]
  expect review.undo() == [decide(0, 1, :different)]
  expect review.undo().is_empty()
  expect review == carried
}

fn follow_up(a: Size, b: Size) -> Step {
  :decide(Decision { pair: Pair.of(a, b), verdict: :same, at: Moment.epoch(), is_follow_up: true })
}

test "a step is undone with its follow-ups, and with nothing else" {
  first: List<Step> = [decide(0, 1, :same), follow_up(1, 2)]
  second: List<Step> = [decide(3, 4, :same), follow_up(4, 5), follow_up(5, 6)]
  var review = Review(7, first)
  review.add_all(second)
  expect review.labels == [0, 0, 0, 3, 3, 3, 3]
  expect review.undo() == second
  expect review == Review(7, first)
  expect review.undo() == first
}

test "a follow-up in a review that was edited by hand takes no carried answer with it" {
  var review = Review(3, [decide(0, 1, :same), follow_up(1, 2)], Inheritance { step_count: 1 })
  expect review.undo() == [follow_up(1, 2)]
}
