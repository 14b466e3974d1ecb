// What the ranking knows about one record.
import unicode
import ./catalog { Catalog, Column }
import ./identity { Identity }
import ./measures { Found, Measure }
import ./pieces { Piece }
import ./words

// Where in its record a word or a size was written, so that it can be quoted and colored.
pub data Span { column: Size, start: Size, end: Size }

pub fn Span.is_before(self, other: Span) -> Bool { (@column, @start) < (other.column, other.start) }

pub data Word { text: Text, span: Span }
pub data GivenSize { measure: Measure, span: Span }

// A size that's known to be the width, say, or the diameter.
pub data Dimension { name: Text, size: GivenSize }

// Every word and size in the order that they were written, including those that are repeated.
pub data Wording {
  words: List<Word> = [],
  sizes: List<GivenSize> = [],
  detail_columns: List<Size> = [],
}

// A cell that gives threads or sizes with units, under a heading that isn't recognized. The span
// runs from the first of them to the last.
pub data Aside { span: Span, wording: Wording }

// A size whose unit is one letter. If the letter runs into a number, it's also read as this `word`.
pub data Lettered { size: GivenSize, word: Text? = none }

// An x that may be part of a name, as in X-LG, since no size follows it. `next` is what does.
pub data LoneX { span: Span, next: Text }

// Where a thread was found. A part number that's only M and digits counts as `elsewhere`, since it
// may just be one of a series.
pub type Source = compared_column | part_number | elsewhere

// `is_reassigned` is its column's.
pub data Thread { size: GivenSize, source: Source, is_reassigned: Bool }

pub data Profile {
  words: List<Word> = [],
  sizes: List<GivenSize> = [],
  // The sizes in columns such as Length, which are also compared column by column.
  details: List<GivenSize> = [],
  dimensions: List<Dimension> = [],
  lone_xs: List<LoneX> = [],
  // The sizes whose unit is one letter, and all those that have a unit, written or from a heading.
  // Unlike `sizes`, these include the mentions that repeat another.
  lettered: List<Lettered> = [],
  with_units: List<Measure> = [],
  // This is left empty if there are no two sizes that could trade meanings.
  wording: Wording = Wording {},
  asides: List<Aside> = [],
  // All that may be a thread in any column, with those of the compared columns first.
  threads: List<Thread> = [],
  identity: Identity = Identity {},
}

fn GivenSize.new(column: Size, all: [Piece], found: Found) -> GivenSize {
  span = Span { column, start: all[found.first].start, end: all[found.end - 1].end }
  GivenSize { measure: found.measure, span }
}

pub fn GivenSize.is_thread(self) -> Bool { @measure.kind is :thread }

fn is_dash(piece: Piece) -> Bool {
  piece.text.chars.all(char => unicode.category(char).label == "Pd")
}

// The position after `at`, and after any dash that follows it.
fn next_past_dash(all: [Piece], at: Size) -> Size {
  if all.get(at + 1) is some(piece) and is_dash(piece) { at + 2 } else { at + 1 }
}

// Reads X-Large or Extra Extra Small as one word, and returns it with the position of its last
// piece. The first x in "2 x X-Large" is no part of it.
fn read_extra_size(all: [Piece], at: Size) -> (Text, Size)? {
  if all[at].kind is not :letters { return none }
  var (count, rest) = words.split_extras(all[at].text)
  if not rest.is_empty() { return none }
  var last = next_past_dash(all, at)
  while all[at].text == "extra" and all.get(last)?.text == "extra" {
    (count, last) = (count + 1, next_past_dash(all, last))
  }

  (try words.extra_size(count, (try all.get(last)).text), last)
}

fn read_wording(column: Size, all: [Piece], sizes: [Found]) -> Wording {
  var wording = Wording {}, is_in_size = List.filled(all.size, false)
  for found in sizes {
    for at in found.first..found.end { is_in_size[at] = true }
    wording.sizes.push(GivenSize(column, all, found))
  }

  for at, piece in all {
    span = Span { column, start: piece.start, end: piece.end }
    if words.is_diameter(piece.text) {
      wording.words.push(Word { text: "dia", span })
    } else if piece.kind is :letters and not is_in_size[at] {
      if read_extra_size(all, at) is some((text, last)) {
        for taken in at..=last { is_in_size[taken] = true }
        wording.words.push(Word { text, span: Span { ..span, end: all[last].end } })
      } else {
        for text in words.meanings(piece.text) { wording.words.push(Word { text, span }) }
      }
    }
  }

  wording
}

pub fn Profile.term_count(self) -> Int { @words.size + @sizes.size }

pub fn Profile.has_word(self, text: Str) -> Bool { @words.any(word => word.text == text) }

// Whether a size comes after "dia", and no size comes before that, as one does in "10 dia 40 long".
fn is_diameter(all: [Piece], sizes: [Found], at: Size) -> Bool {
  before = sizes[at].first - 1
  words.is_diameter(all.get(before)?.text else "") and sizes.get(at - 1)?.end != before
}

// How many other dimensions have this size. A width of 20 doesn't repeat a length of 20.
fn Profile.count_other_dimensions(self, name: Str, measure: Measure) -> Int {
  others =
    @dimensions.filter(other => other.name != name and other.size.measure.agrees_with(measure))
  Set.of(others.map(other => other.name)).size
}

// Finds an earlier mention of a size, after skipping those that are `taken`.
fn find_repeated(earlier: [GivenSize], measure: Measure, taken: Int) -> Size? {
  var to_skip = taken
  for at, size in earlier {
    if not size.measure.agrees_with(measure) { continue }
    if to_skip == 0 { return at }
    to_skip -= 1
  }

  none
}

// An asterisk is read as an x too, but away from numbers it's only punctuation.
fn find_lone_xs(column: Size, cell: Str, all: [Piece], sizes: [Found]) -> List<LoneX> {
  var lone = List<LoneX>()
  for at, piece in all {
    is_x = piece.text == "x" and (piece.kind is :letters or cell[piece.start..piece.end] == "×")
    if not is_x or read_extra_size(all, at) is not none { continue }
    var next = next_past_dash(all, at)
    if words.is_diameter(all.get(next)?.text else "") { next += 1 }
    if sizes.any(found => found.first <= next < found.end) { continue }
    span = Span { column, start: piece.start, end: piece.end }
    lone.push(LoneX { span, next: all.get(next)?.text else "" })
  }

  lone
}

// The size that a plain number stands for under a heading such as "Voltage (V)". The L of
// "Length (L)" isn't liters.
fn with_heading_unit(heading: Column, all: [Piece], found: Found) -> Measure? {
  measure = try (measures.under_heading(all, found, heading.unit)
    else measures.under_heading(all, found, heading.trailing_unit))
  if heading.dimension is none or measure.kind is :length { measure } else { none }
}

fn Profile.add_units(
  edit self,
  column: Size,
  heading: Column,
  cell: Str,
  all: [Piece],
  found: Found,
) {
  is_lettered = found.is_lettered(cell, all)
  if is_lettered {
    @lettered.push(Lettered { size: GivenSize(column, all, found) })
  }

  if measures.with_wedged_letter(all, found) is some(wedged) and wedged.is_lettered(cell, all) {
    @lettered.push(Lettered { size: GivenSize(column, all, wedged), word: all[found.end].text })
    @with_units.push(wedged.measure)
  }

  // A number that's too long to be a size is kept as a plain one, even if it has a letter.
  if is_lettered or found.measure.kind is not :number {
    @with_units.push(found.measure)
  } else if with_heading_unit(heading, all, found) is some(measure) {
    @with_units.push(measure)
  }
}

fn Profile.add_thread(edit self, take size: GivenSize, source: Source, heading: Column) {
  @threads.push(Thread { size, source, is_reassigned: heading.is_reassigned })
}

fn Profile.add_text(edit self, column: Size, heading: Column, cell: Str) {
  is_detail = heading.role is :detail
  all = pieces.split(cell)
  found = measures.find_all(all, heading.unit)
  Wording { words: written, sizes, .. } = take read_wording(column, all, found)
  for thread in measures.possible_threads(all, found) {
    @add_thread(GivenSize(column, all, thread), :compared_column, heading)
  }

  for one in found { @add_units(column, heading, cell, all, one) }

  earlier_count = @sizes.size
  for position, given in sizes {
    if is_detail { @details.push(given) }
    dimension: Text? = if is_diameter(all, found, position) {
      "diameter"
    } else {
      heading.dimension
    }

    var taken = 0
    if dimension is some(name) {
      taken = @count_other_dimensions(name, given.measure)
      @dimensions.push(Dimension { name, size: given })
    }

    // A column such as Thread often repeats what the description says. The mention that says more
    // is kept, or a bare 10 would hide whether it's #10 or 10mm.
    match find_repeated(@sizes[..earlier_count], given.measure, taken) {
      some(at) => if @sizes[at].measure.is_bare() and not given.measure.is_bare() {
        @sizes[at] = given
      }
      none => @sizes.push(given)
    }
  }

  for word in written {
    if not words.is_label(word.text) and not @has_word(word.text) { @words.push(word) }
  }

  // As with a size, one that only repeats an earlier column's doesn't count again.
  @lone_xs.append(
    find_lone_xs(column, cell, all, found).filter(x => @lone_xs.all(seen => seen.next != x.next))
  )

  @wording.words.append(written)
  @wording.sizes.append(sizes)
  if is_detail { @wording.detail_columns.push(column) }
}

// Reads a cell that isn't compared, whose only sizes are threads and those with units.
pub fn read_aside(column: Size, heading_unit: Str, cell: Str) -> Wording {
  all = pieces.split(cell)
  found = measures.find_unmistakable(all, heading_unit)
  if found.is_empty() { Wording {} } else { read_wording(column, all, found) }
}

fn Profile.add_aside(edit self, column: Size, heading: Column, cell: Str) {
  wording = read_aside(column, heading.trailing_unit, cell)
  last = wording.sizes.last() else return
  span = Span { ..wording.sizes[0].span, end: last.span.end }
  for size in wording.sizes {
    if size.is_thread() { @add_thread(size, :elsewhere, heading) }
  }

  @asides.push(Aside { span, wording })
}

fn is_only_m_and_digits(cell: Str, all: [Piece]) -> Bool {
  all is [m, number]
    and m.text == "m"
    and cell[m.end..number.end].char_list().all(char => unicode.is_digit(char))
}

fn Profile.add_threads_in_code(edit self, column: Size, heading: Column, cell: Str) {
  all = pieces.split(cell)
  for found in measures.find_threads_in_code(all) {
    is_telling = heading.role is :part_number and not is_only_m_and_digits(cell, all)
    @add_thread(
      GivenSize(column, all, found),
      if is_telling { :part_number } else { :elsewhere },
      heading,
    )
  }
}

pub fn Profile.new(parts: Catalog, record: Size) -> Profile {
  var profile = Profile {}
  for at, column in parts.columns {
    cell = parts.cell(record, at)
    match column.role {
      :description | :detail => profile.add_text(at, column, cell)
      :part_number | :maker | :maker_number => {
        profile.identity.add(at, column.role, cell)
        profile.add_threads_in_code(at, column, cell)
      }
      :other => profile.add_aside(at, column, cell)
    }
  }

  // "Stainless steel" says no more than "stainless", even with a slip in it.
  if profile.words.any(word => words.is_typo(word.text, "stainless")) {
    profile.words.retain(word => not words.is_typo(word.text, "steel"))
  }

  profile.threads.sort_by_int(thread => if thread.source is :compared_column { 0 } else { 1 })
  thread_count = profile.wording.sizes.count(size => size.is_thread())
  if max(thread_count, profile.wording.sizes.size - thread_count) < 2 {
    profile.wording = Wording {}
  }

  profile
}

test "a record's words and sizes come from its description and its details" {
  parts = catalog.parse(
    "sku,name,thread,material,mfr,mpn,bin\nA-1,BLT HX M8x40,M8,stainless steel,N/A,hb 8/40,C7"
  )
  profile = Profile(parts, 0)
  expect profile.words.map(word => word.text) == ["bolt", "hex", "stainless"]
  expect profile.sizes.map(size => size.measure.number) == ["8", "40"]
  expect profile.sizes[1].span == Span { column: 1, start: 10, end: 12 }
  given = profile.identity
  expect (given.part_number.plain, given.maker, given.maker_number.plain) == ("a1", "", "hb840")
}
