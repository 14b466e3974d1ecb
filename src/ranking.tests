import ./catalog
import ./sample

fn profiles_of(text: Str) -> List<Profile> {
  parts = catalog.parse(text)
  List.filled_by(parts.records.size, record => Profile(parts, record))
}

test "on the sample, the index finds what comparing every pair would, in the same order" {
  profiles = profiles_of(sample.text())
  var expected = List<Candidate>()
  for first in 0..profiles.size {
    for second in first + 1..profiles.size {
      expected.push(score(profiles, Pair { first, second }))
    }
  }

  expected.retain(candidate => candidate.score >= 50)
  expected.sort_by(candidate => -candidate.score)
  expect rank(profiles, 50) == expected
}

test "on the sample, every duplicate is queued, and every sure match is a duplicate" {
  rows = sample.rows()
  queue = rank(profiles_of(sample.text()), 50)
  for first, row in rows {
    for second in first + 1..rows.size {
      found = queue.first_where(candidate => candidate.pair == Pair { first, second })
      if row.part == rows[second].part {
        expect found is not none
      } else {
        expect found.map(candidate => likeness.band(candidate.score)) != :sure
      }
    }
  }
}

test "each of many identical records is paired with the next" {
  queue = rank(profiles_of("sku,name\n" + ",Hex bolt M8\n".repeat(100)), 50)
  for first in 0..99 {
    expect queue.any(candidate => candidate.pair == Pair.of(first, first + 1))
  }
}

test "a repeated part number is queued, and so is a pair that's already known" {
  profiles = profiles_of("sku,name\nA,bolt\nB,valve\nA,gasket\n")
  expect rank(profiles, 50, [Pair.of(0, 1)]).map(candidate => candidate.pair)
    == [Pair.of(0, 2), Pair.of(0, 1)]
}

expect rank([], 50).is_empty()
