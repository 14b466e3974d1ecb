import csv
import ./fixtures { decide }
import ./model { Answer, Model }
import ./pair { Pair }
import ./review { Pick, Step, Verdict }

test "a merge can be traced in all three files" {
  parts = catalog.parse("sku,name,unit\nA,BLT M8,ea\nB,Nut,ea\nC,\"Bolt, M8\",ea\nB,Valve,ea\n")
  steps: List<Step> = [
    decide(0, 1, :same),
    decide(1, 2, :different),
    decide(0, 2, :same, withdrawn: [Pair.of(0, 1)]),
    :pick(Pick { column: 0, record: 2 }),
  ]
  clean = CleanCopy(parts, Review(4, steps))
  expect clean.row_count == 3 and clean.repeated_numbers == 1
  expect clean.files[0].contents == "sku,name,unit\nC,\"Bolt, M8\",ea\nB,Nut,ea\nB,Valve,ea\n"
  expect clean.files[1].contents.lines() == [
    "old_part_number,surviving_part_number,outcome,original_line,clean_row",
    "A,C,merged,2,2",
    "B,B,unchanged,3,3",
    "C,C,survivor,4,2",
    "B,B,unchanged,5,4",
  ]
  expect clean.files[2].contents.lines() == [
    "4 records became 3.",
    "",
    `"C" (line 4) stands for 2 records`,
    `  accepted "A" (line 2) = "C" (line 4) at 1970-01-01T00:00:00.000Z`,
    `    which settled a conflict by taking back the answer on "A" (line 2) and "B" (line 3)`,
    "  sku",
    `    kept    "C" from "C" (line 4)`,
    `    dropped "A" from "A" (line 2)`,
    "  name",
    `    kept    "Bolt, M8" from "C" (line 4)`,
    `    dropped "BLT M8" from "A" (line 2)`,
  ]
}

type Record = Int where 0 <= it < 6
type Column = Int where 0 <= it < 2
type Move = accept(Record, Record) | pick(Column, Record)

test "every old number leads to its cluster's row, which has the picked values" (
  moves: List<Move>,
) {
  parts = catalog.parse("sku,name\n0,a\n1,b\n2,c\n3,d\n4,e\n5,f\n")
  var decisions = Review(6), picks = List<Pick>()
  for move in moves {
    match move {
      :accept(a, b) => if a != b { decisions.add(decide(a, b, :same)) }
      :pick(column, record) => {
        decisions.add(:pick(Pick { column, record }))
        picks.push(Pick { column, record })
      }
    }
  }

  clean = CleanCopy(parts, decisions)
  (rows, map) = (csv.rows(clean.files[0].contents, ','), csv.rows(clean.files[1].contents, ','))
  expect rows.size - 1 == Set.of(decisions.labels).size and map.size == 7
  for record, label in decisions.labels {
    entry = map[record + 1]
    row = rows[(entry[4].to_int() else panic("a row is a number")) - 1]
    expect entry[0] == "{record}" and entry[1] == row[0]
    for column in 0..2 {
      pick = picks.last_where(one => one.column == column and decisions.labels[one.record] == label)
      expect row[column] == parts.cell(pick?.record else label, column)
    }
  }
}

// `json` is how merges.txt quotes it.
table Cell      | text: Str     | json: Str {
  empty         | ""            | `""`
  spaces        | "  "          | `"  "`
  no_break      | "\u{a0}"      | "\"\u{a0}\""
  word          | "nuts"        | `"nuts"`
  padded        | " pin  "      | `" pin  "`
  accented      | "çà"          | `"çà"`
  formula       | "=1+2"        | `"=1+2"`
  inches        | `1/2" tee`    | `"1/2\" tee"`
  quoted        | `"A"`         | `"\"A\""`
  separators    | "a,b;c\td|e"  | `"a,b;c\td|e"`
  two_lines     | "hex\nbolt"   | `"hex\nbolt"`
  two_dos_lines | "hex\r\nbolt" | `"hex\r\nbolt"`
}

// Any of these may be a rejection or a postponement that splits a cluster.
type Action =
  | answer(Record, Record, Verdict, picks: List<(Column, Record)>, choice: u8)
  | pick_alone(Column, Record)
  | undo

// An answer, with the time that merges.txt should give it and the answers that it took back.
data Given { pair: Pair, at: Moment, withdrawn: List<Pair> }

// A real review, and what it should come to.
data Sitting { decisions: Review, model: Model, given: List<Given> = [] }

fn Sitting.answer(edit self, take answer: Answer, at: Moment, choice: u8) {
  var decision = Decision { pair: answer.pair, verdict: answer.verdict, at, picks: answer.picks }
  @model.give(answer)
  while @model.has_conflict() {
    others = @model.answers.filter(other => other.pair != decision.pair)
    decision.withdrawn.push(others[choice % others.size].pair)
    @model.take_back(others[choice % others.size].pair)
  }

  @decisions.add(:decide(decision))
  @given.push(Given { pair: decision.pair, at, withdrawn: decision.withdrawn })
}

fn sitting_after(actions: [Action]) -> Sitting {
  var sitting = Sitting { decisions: Review(6), model: Model { record_count: 6 } }
  var past = List<(Model, List<Given>)>()
  for second, action in actions.first_items(30) {
    match action {
      :answer(a, b, verdict, picks, choice) => if a != b {
        past.push((sitting.model, sitting.given))
        chosen = picks.first_items(3).map(((column, record)) => Pick { column, record })
        answer = Answer { pair: Pair.of(a, b), verdict, picks: chosen }
        sitting.answer(answer, Moment.from_seconds(second), choice)
      }
      :pick_alone(column, record) => {
        past.push((sitting.model, sitting.given))
        sitting.decisions.add(:pick(Pick { column, record }))
        sitting.model.picks.push(Pick { column, record })
      }
      :undo => if past.pop() is some((model, given)) {
        _ = sitting.decisions.undo()
        (sitting.model, sitting.given) = (model, given)
      }
    }
  }

  sitting
}

// A catalog of six records, each with a part number and a description.
data Original { cells: [[Cell; 2]; 6] }

fn Original.rows(self) -> List<List<Text>> { @cells.map(row => row.map(cell => copy cell.text)) }

fn Original.text(self) -> Text {
  var text = "sku,name\n"
  for row in @cells {
    text.add(row.map(cell => "\"{cell.text.replace(`"`, `""`)}\"").join(",") + "\n")
  }

  text
}

fn Original.line(self, record: Size) -> Int {
  2 + @cells[..record].sum(row => 1 + row.sum(cell => cell.text.count("\n")))
}

fn Original.cite(self, record: Size) -> Text { "{@cells[record][0].json} (line {@line(record)})" }

fn Original.source(self, expected: Model, record: Size, column: Size) -> Size {
  model.survivor(@rows(), expected.cluster_of(record), expected.picks, column)
}

test "whatever the answers and the cells, the catalog and the map are as a plain model has them" (
  original: Original,
  actions: List<Action>,
) {
  sitting = sitting_after(actions)
  clean = CleanCopy(catalog.parse(original.text()), sitting.decisions)
  (rows, map) = (csv.rows(clean.files[0].contents, ','), csv.rows(clean.files[1].contents, ','))
  clusters = sitting.model.clusters()
  expect rows[0] == ["sku", "name"] and rows.size == clusters.size + 1 and map.size == 7
  expect clean.row_count == clusters.size

  for at, members in clusters {
    sources = List.filled_by(2, column => original.source(sitting.model, members[0], column))
    expect rows[at + 1] == List.filled_by(2, column => original.rows()[sources[column]][column])
    for record in members {
      outcome = if members.size == 1 {
        "unchanged"
      } else if record == sources[0] {
        "survivor"
      } else {
        "merged"
      }

      expect map[record + 1] == [
        original.cells[record][0].text,
        rows[at + 1][0],
        outcome,
        "{original.line(record)}",
        "{at + 2}",
      ]
    }
  }

  numbers = rows[1..].map(row => row[0]).filter(number => not number.is_blank())
  expect clean.repeated_numbers
    == Set.of(numbers).count(number => numbers.count(other => other == number) > 1)
}

// The paragraph of merges.txt that's about one cluster.
fn Original.account(self, sitting: Sitting, members: [Size]) -> List<Text> {
  var lines: List<Text> = [
    "",
    "{@cite(@source(sitting.model, members[0], 0))} stands for {members.size} records",
  ]
  for answer in sitting.model.answers {
    if answer.verdict is not :same or not members.has(answer.pair.first) { continue }
    given = sitting.given.last_where(one => one.pair == answer.pair) else panic("it was given")
    lines.push("  accepted {@cite(answer.pair.first)} = {@cite(answer.pair.second)} at {given.at}")
    for pair in given.withdrawn {
      lines.push(
        "    which settled a conflict by taking back the answer on {@cite(pair.first)} and {@cite(pair.second)}"
      )
    }
  }

  for column, name in ["sku", "name"] {
    source = @source(sitting.model, members[0], column)
    others = members.filter(record => @cells[record][column] != @cells[source][column])
    if others.is_empty() { continue }
    lines.extend(["  {name}", "    kept    {@cells[source][column].json} from {@cite(source)}"])
    for record in others.filter(other => @cells[other][column] is not :empty) {
      lines.push("    dropped {@cells[record][column].json} from {@cite(record)}")
    }
  }

  lines
}

test "merges.txt gives just the accepted pairs that stand, and every value that was dropped" (
  original: Original,
  actions: List<Action>,
) {
  sitting = sitting_after(actions)
  clean = CleanCopy(catalog.parse(original.text()), sitting.decisions)
  clusters = sitting.model.clusters()
  var expected: List<Text> = ["6 records became {clusters.size}."]
  for members in clusters {
    if members.size > 1 { expected.append(original.account(sitting, members)) }
  }

  expect clean.files[2].contents == expected.join("\n") + "\n"
}
