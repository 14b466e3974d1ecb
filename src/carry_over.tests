import ./carry_model { Export, Heading, Listed, Plain }
import ./clean_copy { CleanCopy }
import ./fixtures { decide }
import ./model { Answer, Model }

const nuts = "sku,name,bin/A,nut,1/B,nut,2/C,nut,3/D,nut,4"
const reversed = "bin,name,sku/8,nut,D/7,nut,C/6,nut,B/5,nut,A"

// A review with its catalog, whose rows are written with a / between them.
data Work { parts: Catalog, decisions: Review }

fn Work.new(rows: Str) -> Work {
  parts = catalog.parse(rows.replace("/", "\n"))
  Work { decisions: Review.empty(parts.records.size), parts }
}

fn Work.answer(edit self, a: Size, b: Size, verdict: Verdict, take picks: List<Pick> = []) {
  @decisions.add(decide(a, b, verdict, picks))
}

fn Work.carry_to(edit self, rows: Str) {
  newer = Work(rows).parts
  @decisions = carry(@parts, @decisions, Matching(@parts, newer), newer).decisions
  @parts = newer
}

fn Work.merged(self) -> List<Text> {
  merge.clusters(@parts, @decisions)
    .filter(one => one.members.size > 1)
    .map(one => one.cells(@parts).join(","))
}

test "a pick outlasts the answer that it came with, and gives the new value" {
  var work = Work(nuts)
  work.answer(0, 1, :same, [Pick { column: 2, record: 1 }])
  work.answer(1, 2, :same)
  work.carry_to(reversed.replace("/5,nut,A", ""))
  expect work.merged() == ["6,nut,C"]
}

test "a picked blank doesn't become a part number" {
  var work = Work("sku,name,ID/A,nut,1/,nut,")
  work.answer(0, 1, :same, [Pick { column: 2, record: 1 }])
  work.carry_to("ID,name/A,nut/,nut")
  expect work.merged() == ["A,nut"]
}

test "of two survivors the earlier wins, and the other isn't preferred again" {
  var work = Work(nuts)
  work.answer(0, 1, :same)
  work.answer(2, 3, :same)
  work.carry_to(reversed)
  expect work.merged() == ["8,nut,C", "6,nut,A"]
  work.answer(0, 3, :same)
  expect work.merged() == ["8,nut,C"]
  work.carry_to(nuts)
  expect work.merged() == ["C,nut,1"]
}

test "a survivor stays preferred while its pair waits to be asked again" {
  var work = Work("sku,name/A,nut/B,nut")
  work.answer(0, 1, :same)
  work.carry_to("sku,name/A,pin/B,nut")
  work.carry_to("sku,name/B,nut/A,nut")
  expect work.merged().is_empty()
  expect work.decisions.open_rechecks()[0].changes.map(change => "{change.record} {change.was}")
    == ["1 nut", "1 pin"]
  work.answer(0, 1, :same)
  expect work.merged() == ["A,nut"]
}

test "a number that survived is preferred even if its record isn't found" {
  var work = Work("sku,name/A,nut/B,nut")
  work.answer(0, 1, :same)
  work.carry_to("sku,name/B,nut/A,nut/A,nut")
  work.answer(0, 2, :same)
  expect work.merged() == ["A,nut"]
}

test "a shared number that survived in one cluster doesn't reverse another" {
  var work = Work("sku,name/X,nut/Y,nut/Z,pin/X,pin")
  work.answer(0, 1, :same)
  work.answer(2, 3, :same)
  work.carry_to("sku,name/X,pin/Z,pin{each("", "/X,nut")}")
  expect work.merged() == ["Z,pin"]
}

test "rows with one number and the same cells aren't found again, so their answer is dropped" {
  var work = Work("sku,name/A,nut/A,nut")
  work.answer(0, 1, :same)
  outcome = carry(work.parts, work.decisions, Matching(work.parts, work.parts), work.parts)
  expect outcome.uncarried == [Uncarried { pair: Pair.of(0, 1), verdict: :same, recheck: none }]
  expect outcome.decisions.labels == [0, 1]
}

type Place = Int where 0 <= it < 12

// An answer takes back whatever it conflicts with.
type Move = answer(Place, Place, Verdict, picked: Place?) | pick(column: Place, record: Place)

type Edit =
  | set(Place, Heading, value: Place)
  | repeat(Place)
  | remove(Place)
  | reverse_rows
  | reverse_columns
  | add_or_remove(Heading)

type Edits = List<Edit> where it.size <= 3

fn edited(take file: Export, edits: [Edit]) -> Export {
  for one in edits {
    match one {
      :set(at, heading, value) => {
        values = heading.values.split(',').list()
        record = at % file.rows.size
        file.rows[record][Int(heading)] = values[value % values.size]
      }
      :repeat(at) => if file.rows.size < 7 { file.rows.insert(0, file.rows[at % file.rows.size]) }
      :remove(at) => if file.rows.size > 3 { _ = file.rows.remove(at % file.rows.size) }
      :reverse_rows => file.rows.reverse()
      :reverse_columns => file.headings.reverse()
      :add_or_remove(:sku | :title) => {}
      :add_or_remove(heading) => match file.headings.find(heading) {
        some(at) => _ = file.headings.remove(at)
        none => file.headings.push(heading)
      }
    }
  }

  file
}

fn make(move: Move, edit work: Work, edit plain: Plain) {
  (records, columns) = (plain.file.rows.size, plain.file.headings.size)
  match move {
    :pick(column, record) => {
      pick = Pick { column: column % columns, record: record % records }
      if work.parts.part_number(pick.record) == "" { return }
      work.decisions.add(:pick(pick))
      plain.model.picks.push(pick)
    }
    :answer(a, gap, verdict, picked) => {
      pair = Pair.of(a % records, (a + 1 + gap % (records - 1)) % records)
      var decision = Decision { pair, verdict, at: Moment.epoch() }
      if picked is some(column) and work.parts.part_number(pair.second) != "" {
        decision.picks.push(Pick { column: column % columns, record: pair.second })
      }

      plain.model.give(Answer { pair, verdict, picks: decision.picks })
      while plain.model.has_conflict() {
        decision.withdrawn.push(plain.model.answers.remove(0).pair)
      }

      if verdict is not :later { plain.to_ask.retain(other => other != pair) }
      work.decisions.add(:decide(decision))
    }
  }
}

fn expect_agreement(work: Work, plain: Plain) {
  standing = work.decisions.rulings.entry_list().sorted_by(entry => entry.value.step)
  expect standing.map(entry => (entry.key, entry.value.verdict))
    == plain.model.answers.map(answer => (answer.pair, answer.verdict))
  expect plain.model.answers.all(
    answer => answer.verdict is not :later
      or work.decisions.decision(answer.pair)?.picks == answer.picks
  )
  expect work.decisions.open_rechecks().map(one => one.pair) == plain.to_ask
  expect merge.clusters(work.parts, work.decisions) == plain.model.clusters().map(members => {
    merge.Cluster {
      members,
      sources: plain.file.headings.map(heading => plain.survivor(members, heading)),
    }
  })
}

test "through any run of answers and exports, carrying over agrees with a plain model" (
  months: List<(List<Move>, Edits)>,
) {
  rows = ["A,nut,,1", "B,nut,,2", "C,nut,,M8", "C,Nut,,", ",nut,Acme,1"]
  file = Export {
    headings: Heading.all.map(heading => heading),
    rows: rows.map(row => row.split(',').map(cell => copy cell)),
  }

  var work = Work(file.text()), plain = Plain { file, model: Model { record_count: rows.size } }
  for (moves, edits) in months {
    for move in moves { make(move, edit work, edit plain) }
    expect_agreement(work, plain)

    // Carrying over to the very same file changes nothing in a clean copy, if every record is
    // found.
    var same = copy work
    same.carry_to(plain.file.text())
    expect plain.file.has_indistinct_records()
      or CleanCopy(same.parts, same.decisions) == CleanCopy(work.parts, work.decisions)

    plain = plain.carry_to(edited(plain.file, edits))
    newer = catalog.parse(plain.file.text())
    outcome = carry(work.parts, work.decisions, Matching(work.parts, newer), newer)
    expect plain.listed == outcome.uncarried.map(answer => {
      Listed { pair: answer.pair, verdict: answer.verdict, is_dropped: answer.recheck is none }
    })

    work = Work { parts: newer, decisions: outcome.decisions }
    expect_agreement(work, plain)
  }
}
