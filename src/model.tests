// A slow, plain version of a review, written from NOTES.md. It shares no code with the real one,
// and keeps only how things stand, with no history.
import unicode
import ./pair { Pair }
import ./review { Pick, Verdict }

pub data Answer { pair: Pair, verdict: Verdict, picks: List<Pick> = [] }

// `answers` are those that stand, and `picks` those that count. Both have the oldest first.
pub data Model { record_count: Size, answers: List<Answer> = [], picks: List<Pick> = [] }

pub fn Model.answer_on(self, pair: Pair) -> Answer? {
  @answers.first_where(answer => answer.pair == pair)
}

pub fn Model.take_back(edit self, pair: Pair) { @answers.retain(answer => answer.pair != pair) }

pub fn Model.give(edit self, take answer: Answer) {
  @take_back(answer.pair)
  if answer.verdict is :same { @picks.extend(answer.picks) }
  @answers.push(answer)
}

// The records that accepted pairs lead to from this one, in the file's order.
pub fn Model.cluster_of(self, record: Size) -> List<Size> {
  var members: List<Size> = [record]
  for _ in 0..@record_count {
    for answer in @answers {
      if answer.verdict is :same and members.any(member => answer.pair.has(member)) {
        members.push_unique(answer.pair.first)
        members.push_unique(answer.pair.second)
      }
    }
  }

  members.sorted()
}

pub fn Model.clusters(self) -> List<List<Size>> {
  var all = List<List<Size>>()
  for record in 0..@record_count { all.push_unique(@cluster_of(record)) }
  all
}

pub fn Model.is_joined(self, pair: Pair) -> Bool { @cluster_of(pair.first).has(pair.second) }

pub fn Model.has_conflict(self) -> Bool {
  @answers.any(answer => answer.verdict is :different and @is_joined(answer.pair))
}

// Whose value survives among some records. `rows` has their cells, with descriptions in column 1.
pub fn survivor(rows: [List<Text>], members: [Size], picks: [Pick], column: Size) -> Size {
  for pick in reverse picks {
    if pick.column == column and members.has(pick.record) { return pick.record }
  }

  var filled = members.filter(record => not rows[record][column].is_blank())
  if column == 1 {
    filled.sort_by_int(record => -unicode.trim(rows[record][column]).char_count())
  }

  filled.first() else members[0]
}
