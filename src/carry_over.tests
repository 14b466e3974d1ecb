const nuts = "sku,name,bin/A,nut,1/B,nut,2/C,nut,3/D,nut,4"
const reversed = "bin,name,sku/8,nut,D/7,nut,C/6,nut,B/5,nut,A"

// A review with its catalog, whose rows are written with a / between them.
data Work { parts: Catalog, decisions: Review }

fn Work.new(rows: Str) -> Work {
  parts = catalog.parse(rows.replace("/", "\n"))
  Work { decisions: Review.empty(parts.records.size), parts }
}

fn Work.answer(edit self, a: Size, b: Size, verdict: Verdict, take picks: List<Pick> = []) {
  @decisions.add(:decide(Decision { pair: Pair.of(a, b), verdict, at: Moment.epoch(), picks }))
}

fn Work.carry_to(edit self, rows: Str) {
  newer = Work(rows).parts
  @decisions = carry(@parts, @decisions, Matching(@parts, newer), newer).decisions
  @parts = newer
}

fn Work.merged(self) -> List<Text> {
  merge.clusters(@parts, @decisions)
    .filter(one => one.members.size > 1)
    .map(one => one.cells(@parts).join(","))
}

test "a pick outlasts the answer that it came with, and gives the new value" {
  var work = Work(nuts)
  work.answer(0, 1, :same, [Pick { column: 2, record: 1 }])
  work.answer(1, 2, :same)
  work.carry_to(reversed.replace("/5,nut,A", ""))
  expect work.merged() == ["6,nut,C"]
}

test "a picked blank doesn't become a part number" {
  var work = Work("sku,name,ID/A,nut,1/,nut,")
  work.answer(0, 1, :same, [Pick { column: 2, record: 1 }])
  work.carry_to("ID,name/A,nut/,nut")
  expect work.merged() == ["A,nut"]
}

test "of two survivors the earlier wins, and the other isn't preferred again" {
  var work = Work(nuts)
  work.answer(0, 1, :same)
  work.answer(2, 3, :same)
  work.carry_to(reversed)
  expect work.merged() == ["8,nut,C", "6,nut,A"]
  work.answer(0, 3, :same)
  expect work.merged() == ["8,nut,C"]
  work.carry_to(nuts)
  expect work.merged() == ["C,nut,1"]
}

test "a survivor stays preferred while its pair waits to be asked again" {
  var work = Work("sku,name/A,nut/B,nut")
  work.answer(0, 1, :same)
  work.carry_to("sku,name/A,pin/B,nut")
  work.carry_to("sku,name/B,nut/A,nut")
  expect work.merged().is_empty()
  expect work.decisions.open_rechecks()[0].changes.map(change => "{change.record} {change.was}")
    == ["1 nut", "1 pin"]
  work.answer(0, 1, :same)
  expect work.merged() == ["A,nut"]
}

test "a number that survived is preferred even if its record isn't found" {
  var work = Work("sku,name/A,nut/B,nut")
  work.answer(0, 1, :same)
  work.carry_to("sku,name/B,nut/A,nut/A,nut")
  work.answer(0, 2, :same)
  expect work.merged() == ["A,nut"]
}

test "a shared number that survived in one cluster doesn't reverse another" {
  var work = Work("sku,name/X,nut/Y,nut/Z,pin/X,pin")
  work.answer(0, 1, :same)
  work.answer(2, 3, :same)
  work.carry_to("sku,name/X,pin/Z,pin{each("", "/X,nut")}")
  expect work.merged() == ["Z,pin"]
}
