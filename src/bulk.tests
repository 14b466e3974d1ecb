import ./evidence
import ./fixtures { decide, profiles_of }
import ./model { Answer, Model }
import ./review { Verdict }

const threads = ["", "", "", "M8", "M10"]

type Record = Int where 0 <= it < 12
type Thread = Int where 0 <= it < 5

// The pairs of records in one cluster that contradict each other.
fn mismatches(plain: Model, profiles: [Profile]) -> List<Pair> {
  var found = List<Pair>()
  for members in plain.clusters() {
    for at, b in members {
      for a in members[..at] {
        if evidence.is_mismatch(profiles[a], profiles[b]) { found.push(Pair.of(a, b)) }
      }
    }
  }

  found
}

test "a pair is held back just if it would cause a conflict or a new mismatch" (
  drawn: [Thread; 12],
  answers: List<(Record, Record, Verdict)>,
  offered: List<(Record, Record)>,
) {
  profiles =
    profiles_of("sku,name,bin\n" + drawn.map(at => ",Eye bolt zinc,{threads[at]}\n").join(""))
  var decisions = Review(12), plain = Model { record_count: 12 }
  for (a, b, verdict) in answers.first_items(8) {
    if a == b { continue }
    pair = Pair.of(a, b)
    decisions.add(decide(a, b, verdict)) catch _ { continue }
    plain.give(Answer { pair, verdict })
  }

  // Like any sure pairs, these are no mismatches themselves, and haven't been answered.
  pairs = offered
    .filter(((a, b)) => a != b and not evidence.is_mismatch(profiles[a], profiles[b]))
    .map(((a, b)) => Pair.of(a, b))
    .filter(pair => plain.answer_on(pair) is none)
  var expected = Plan {}
  for pair in pairs {
    if plain.is_joined(pair) { continue }
    var after = copy plain
    after.give(Answer { pair, verdict: :same })
    if after.has_conflict() or mismatches(after, profiles).size > mismatches(plain, profiles).size {
      expected.held_back_count += 1
    } else {
      expected.accepted.push(pair)
      plain = after
    }
  }

  expect plan(decisions, profiles, pairs) == expected
}
