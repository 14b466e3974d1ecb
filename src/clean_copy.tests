import csv
import ./pair { Pair }
import ./review { Pick, Step, Verdict }

fn decide(a: Size, b: Size, verdict: Verdict, take withdrawn: List<Pair> = []) -> Step {
  :decide(Decision { pair: Pair.of(a, b), verdict, at: Moment.epoch(), withdrawn })
}

test "a merge can be traced in all three files" {
  parts = catalog.parse("sku,name,unit\nA,BLT M8,ea\nB,Nut,ea\nC,\"Bolt, M8\",ea\nB,Valve,ea\n")
  steps: List<Step> = [
    decide(0, 1, :same),
    decide(1, 2, :different),
    decide(0, 2, :same, [Pair.of(0, 1)]),
    :pick(Pick { column: 0, record: 2 }),
  ]
  clean = CleanCopy(parts, Review(4, steps))
  expect clean.row_count == 3 and clean.repeated_numbers == 1
  expect clean.files[0].contents == "sku,name,unit\nC,\"Bolt, M8\",ea\nB,Nut,ea\nB,Valve,ea\n"
  expect clean.files[1].contents.lines() == [
    "old_part_number,surviving_part_number,outcome,original_line,clean_row",
    "A,C,merged,2,2",
    "B,B,unchanged,3,3",
    "C,C,survivor,4,2",
    "B,B,unchanged,5,4",
  ]
  expect clean.files[2].contents.lines() == [
    "4 records became 3.",
    "",
    `"C" (line 4) stands for 2 records`,
    `  accepted "A" (line 2) = "C" (line 4) at 1970-01-01T00:00:00.000Z`,
    `    which settled a conflict by taking back the answer on "A" (line 2) and "B" (line 3)`,
    "  sku",
    `    kept    "C" from "C" (line 4)`,
    `    dropped "A" from "A" (line 2)`,
    "  name",
    `    kept    "Bolt, M8" from "C" (line 4)`,
    `    dropped "BLT M8" from "A" (line 2)`,
  ]
}

type Record = Int where 0 <= it < 6
type Column = Int where 0 <= it < 2
type Move = accept(Record, Record) | pick(Column, Record)

test "every old number leads to its cluster's row, which has the picked values" (
  moves: List<Move>,
) {
  parts = catalog.parse("sku,name\n0,a\n1,b\n2,c\n3,d\n4,e\n5,f\n")
  var decisions = Review(6), picks = List<Pick>()
  for move in moves {
    match move {
      :accept(a, b) => if a != b { decisions.add(decide(a, b, :same)) }
      :pick(column, record) => {
        decisions.add(:pick(Pick { column, record }))
        picks.push(Pick { column, record })
      }
    }
  }

  clean = CleanCopy(parts, decisions)
  (rows, map) = (csv.rows(clean.files[0].contents, ','), csv.rows(clean.files[1].contents, ','))
  expect rows.size - 1 == Set.of(decisions.labels).size and map.size == 7
  for record, label in decisions.labels {
    entry = map[record + 1]
    row = rows[(entry[4].to_int() else panic("a row is a number")) - 1]
    expect entry[0] == "{record}" and entry[1] == row[0]
    for column in 0..2 {
      pick = picks.last_where(one => one.column == column and decisions.labels[one.record] == label)
      expect row[column] == parts.cell(pick?.record else label, column)
    }
  }
}
