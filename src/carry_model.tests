// A slow, plain version of carrying over, written from the rules. It shares no code with the real
// one, and knows what each of its few cells means without reading it.
import ./model { Answer, Model }
import ./pair { Pair }
import ./review { Pick, Verdict }

pub table Heading | is_compared: Bool | values: Str {
  sku             | false             | "A,B,C,a,"
  title           | true              | "nut,Nut,wing nut"
  brand           | true              | ",Acme"
  bin             | false             | ",1,2,M8,by M8,M10"
}

table thread_in(bin: Str) -> Int? {
  "M8" or "by M8" => 8
  "M10"           => 10
  else            => none
}

// Each row has a cell for every Heading, though the file has only those in `headings`.
pub data Export { headings: List<Heading>, rows: List<List<Text>> }

fn Export.cell(self, record: Size, heading: Heading) -> Text {
  if @headings.has(heading) { @rows[record][Int(heading)] } else { "" }
}

pub fn Export.text(self) -> Text {
  var text = "{@headings.map(heading => heading.name).join(",")}\n"
  for record in 0..@rows.size {
    text.add("{@headings.map(heading => @cell(record, heading)).join(",")}\n")
  }

  text
}

// The records that have the same cells under these headings as one of `other`.
fn Export.like(self, other: Export, record: Size, headings: [Heading]) -> List<Size> {
  var found = List<Size>()
  for own in 0..@rows.size {
    if headings.all(heading => @cell(own, heading) == other.cell(record, heading)) {
      found.push(own)
    }
  }

  found
}

// Whether two records have the same part number and compared cells.
pub fn Export.has_indistinct_records(self) -> Bool {
  List
    .filled_by(@rows.size, record => @like(self, record, [:sku, :title, :brand]))
    .any(alike => alike.size > 1)
}

fn find(earlier: Export, newer: Export, record: Size) -> Size? {
  is_unclear = earlier.cell(record, :sku) == ""
    or earlier.like(earlier, record, [:sku]).size > 1
    or newer.like(earlier, record, [:sku]).size > 1
  headings: List<Heading> = if is_unclear { [:sku, :title, :brand] } else { [:sku] }
  if earlier.like(earlier, record, headings).size > 1 { return none }
  if newer.like(earlier, record, headings) is [only] { only } else { none }
}

fn find_pair(earlier: Export, newer: Export, pair: Pair) -> Pair? {
  Pair.of(try find(earlier, newer, pair.first), try find(earlier, newer, pair.second))
}

fn has_changed(earlier: Export, newer: Export, record: Size) -> Bool {
  found = find(earlier, newer, record) else return false
  Heading.all.any(heading => {
    (was, now) = (earlier.cell(record, heading), newer.cell(found, heading))
    if heading.is_compared { was != now } else { thread_in(was) != thread_in(now) }
  })
}

fn find_picks(earlier: Export, newer: Export, picks: [Pick]) -> List<Pick> {
  picks.filter_map(pick => some(Pick {
    column: try newer.headings.find(earlier.headings[pick.column]),
    record: try find(earlier, newer, pick.record),
  }))
}

// An earlier answer that wasn't carried.
pub data Listed { pair: Pair, verdict: Verdict, is_dropped: Bool }

pub data Plain {
  file: Export,
  model: Model,
  to_ask: List<Pair> = [],
  preferred: List<Size> = [],
  listed: List<Listed> = [],
}

pub fn Plain.survivor(self, members: [Size], heading: Heading) -> Size {
  picked = @model.picks.last_where(
    pick => @file.headings[pick.column] == heading and members.has(pick.record)
  )
  picked?.record
    else members.first_where(record => heading is :sku and @preferred.has(record))
    else model.survivor(@file.rows, members, [], Int(heading))
}

fn Plain.preferred_in(self, newer: Export) -> List<Size> {
  var preferred = List<Size>()
  found = List.filled_by(@file.rows.size, record => find(@file, newer, record))
  for members in @model.clusters() {
    survivor = @survivor(members, :sku)
    if @file.cell(survivor, :sku) == "" or (members.size == 1 and not @preferred.has(survivor)) {
      continue
    }

    match found[survivor] {
      some(record) => preferred.push(record)
      none =>
        preferred.append(newer.like(@file, survivor, [:sku]).filter(one => not found.has(one)))
    }
  }

  preferred
}

pub fn Plain.carry_to(self, newer: Export) -> Plain {
  var next = Plain {
    file: newer,
    model: Model { record_count: newer.rows.size, picks: find_picks(@file, newer, @model.picks) },
    preferred: @preferred_in(newer),
  }

  for at, answer in @model.answers + @to_ask.map(pair => Answer { pair, verdict: :same }) {
    (pair, verdict) = (answer.pair, answer.verdict)
    moved = find_pair(@file, newer, pair) else {
      next.listed.push(Listed { pair, verdict, is_dropped: true })
      continue
    }

    is_changed = has_changed(@file, newer, pair.first) or has_changed(@file, newer, pair.second)
    if at >= @model.answers.size or (verdict is :same and is_changed) {
      next.listed.push(Listed { pair, verdict, is_dropped: false })
      next.to_ask.push(moved)
    } else {
      next.model.answers.push(Answer {
        pair: moved,
        verdict,
        picks: find_picks(@file, newer, answer.picks),
      })
    }
  }

  next
}
