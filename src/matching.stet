// Finds an earlier catalog's columns and records again in a newer export, and what changed in them.
import ./catalog { Catalog, Naming, Role, Sheet, plain_spelling }
import ./cell
import ./recheck { Change }
import ./size_matching

// Says where each earlier heading is among the newer ones. Equal headings are matched first, so
// that a respelled one never takes another's place.
fn match_columns(earlier: [Text], newer: [Text]) -> List<Size?> {
  var places: List<Size?> = List.filled(earlier.size, none)
  for is_exact in [true, false] {
    spellings = newer.map(name => if is_exact { copy name } else { plain_spelling(name) })
    for at, name in earlier {
      wanted = if is_exact { copy name } else { plain_spelling(name) }
      if wanted.is_empty() and not is_exact { continue }
      for place, spelling in spellings {
        if places[at] is none and spelling == wanted and not places.has(place) {
          places[at] = place
        }
      }
    }
  }

  places
}

fn headings(parts: Catalog) -> List<Text> { parts.columns.map(column => column.name) }

// The namings whose headings remain, by their places in the newer file.
pub fn carry_naming(naming: Naming, earlier: Catalog, newer: Sheet) -> Naming {
  places = match_columns(headings(earlier), newer.names)
  Naming {
    part_number: if naming.part_number is some(at) { places[at] } else { none },
    descriptions: naming.descriptions.filter_map(at => places[at]),
    others: naming.others.filter_map(at => places[at]),
  }
}

// A column as one of the files has it. `at` and `role` are none if that file lacks it.
data Side { at: Size? = none, role: Role? = none, unit: Text = "" }

fn Side.new(parts: Catalog, place: Size?) -> Side {
  at = place else return Side {}
  Side { at, role: parts.columns[at].role, unit: parts.columns[at].trailing_unit }
}

// A column of either file.
data Link { heading: Text, earlier: Side, newer: Side }

fn Link.is_compared(self) -> Bool {
  [@earlier.role, @newer.role].any(
    role => role is some(:description | :detail | :maker | :maker_number)
  )
}

// A column that a file lacks is blank there, and is then the same as any other blank.
fn Link.cell(self, side: Side, cells: [Text]) -> Str {
  at = side.at else return ""
  if (@earlier.at is none or @newer.at is none) and cells[at].is_blank() { "" } else { cells[at] }
}

fn Link.change(self, record: Size, earlier_cells: [Text], newer_cells: [Text]) -> Change? {
  (was, now) = (@cell(@earlier, earlier_cells), @cell(@newer, newer_cells))
  if was == now and @earlier.unit == @newer.unit { return none }
  has_changed = (was != now and @is_compared())
    or not size_matching.has_same_sizes(
      cell.read_aside(0, @earlier.unit, was),
      cell.read_aside(0, @newer.unit, now),
    )
  if has_changed { Change { record, heading: @heading, was, now } } else { none }
}

// Leaves out the columns that have nothing but part numbers.
fn link_columns(earlier: Catalog, newer: Catalog, places: [Size?]) -> List<Link> {
  var links = List<Link>()
  for at, column in earlier.columns {
    links.push(Link {
      heading: column.name,
      earlier: Side(earlier, at),
      newer: Side(newer, places[at]),
    })
  }

  for at, column in newer.columns {
    if not places.has(at) {
      links.push(Link { heading: column.name, earlier: Side {}, newer: Side(newer, at) })
    }
  }

  links.filter(
    link => link.is_compared() or link.earlier.role == :other or link.newer.role == :other
  )
}

// The records of each file that have something in common.
data Holders { earlier: List<Size> = [], newer: List<Size> = [] }

fn Holders.is_one_each(self) -> Bool { @earlier.size == 1 and @newer.size == 1 }

// Returns each earlier record that's found, with its place in the newer file.
fn find_records(earlier: Catalog, newer: Catalog, compared: [Link]) -> List<(Size, Size)> {
  var by_number = Map<Text, Holders>(), found = List<(Size, Size)>()
  for record in 0..earlier.records.size {
    by_number.get_or_insert(earlier.part_number(record), Holders {}).earlier.push(record)
  }

  for record in 0..newer.records.size {
    by_number.get_or_insert(newer.part_number(record), Holders {}).newer.push(record)
  }

  for number, holders in by_number {
    if holders.is_one_each() and not number.is_blank() {
      found.push((holders.earlier[0], holders.newer[0]))
      continue
    }

    var by_cells = Map<List<Text>, Holders>()
    for record in holders.earlier {
      cells = compared.map(link => copy link.cell(link.earlier, earlier.records[record].cells))
      by_cells.get_or_insert(cells, Holders {}).earlier.push(record)
    }

    for record in holders.newer {
      cells = compared.map(link => copy link.cell(link.newer, newer.records[record].cells))
      by_cells.get_or_insert(cells, Holders {}).newer.push(record)
    }

    for _, alike in by_cells {
      if alike.is_one_each() { found.push((alike.earlier[0], alike.newer[0])) }
    }
  }

  found
}

// `columns` and `records` say where each earlier one is now, and `origins` where each newer record
// was. `changes` has a list for each earlier record, whose entries give its newer place.
pub type Matching {
  pub readonly columns: List<Size?>,
  pub readonly records: List<Size?>,
  pub readonly origins: List<Size?>,
  pub readonly changes: List<List<Change>>,
}
  // No two earlier records are found as one.
  claim every from, place in @records {
    if place is some(to) { to < @origins.size and @origins[to] == from }
  }

pub fn Matching.new(earlier: Catalog, newer: Catalog) -> Matching {
  columns = match_columns(headings(earlier), headings(newer))
  links = link_columns(earlier, newer, columns)
  var records: List<Size?> = List.filled(earlier.records.size, none)
  var origins: List<Size?> = List.filled(newer.records.size, none)
  var changes = List.filled(earlier.records.size, List<Change>())
  for (from, to) in find_records(earlier, newer, links.filter(link => link.is_compared())) {
    invariant every done, place in records {
      if place is some(at) { at < origins.size and origins[at] == done }
    }

    if origins[to] is not none { panic("a record has one part number and one set of cells") }
    records[from] = to
    origins[to] = from
    changes[from] = links.filter_map(
      link => link.change(to, earlier.records[from].cells, newer.records[to].cells)
    )
  }

  Matching { columns, records, origins, changes }
}
