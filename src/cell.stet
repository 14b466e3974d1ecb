// What one cell says: its words, sizes and threads, each with where it was written.
import unicode
import ./catalog { Column }
import ./measures { Found, Measure }
import ./pieces { Piece }
import ./words

// Where in its record a word or a size was written, so that it can be quoted and colored.
pub data Span { column: Size, start: Size, end: Size }

pub fn Span.is_before(self, other: Span) -> Bool { (@column, @start) < (other.column, other.start) }

pub data Word { text: Text, span: Span }
pub data GivenSize { measure: Measure, span: Span }

pub fn GivenSize.is_thread(self) -> Bool { @measure.kind is :thread }

// Every word and size in the order that they were written, including those that are repeated.
pub data Wording {
  words: List<Word> = [],
  sizes: List<GivenSize> = [],
  detail_columns: List<Size> = [],
}

// A cell that gives threads or sizes with units, under a heading that isn't recognized. The span
// runs from the first of them to the last.
pub data Aside { span: Span, wording: Wording }

// A size whose unit is one letter. If the letter runs into a number, it's also read as this `word`.
pub data Lettered { size: GivenSize, word: Text? = none }

// The sizes that have a unit, written or from a heading, and those whose unit is one letter.
pub data Units { all: List<Measure> = [], lettered: List<Lettered> = [] }

// An x that may be part of a name, as in X-LG, since no size follows it. `next` is what does.
pub data LoneX { span: Span, next: Text }

// Where a thread was found. A part number that's only M and digits counts as `elsewhere`, since it
// may just be one of a series.
pub type Source = compared_column | part_number | elsewhere

// `is_reassigned` is its column's.
pub data Thread { size: GivenSize, source: Source, is_reassigned: Bool }

pub fn Wording.append(edit self, take more: Wording) {
  Wording { words: written, sizes, detail_columns } = take more
  @words.append(written)
  @sizes.append(sizes)
  @detail_columns.append(detail_columns)
}

fn GivenSize.new(column: Size, all: [Piece], found: Found) -> GivenSize {
  span = Span { column, start: all[found.first].start, end: all[found.end - 1].end }
  GivenSize { measure: found.measure, span }
}

fn is_dash(piece: Piece) -> Bool {
  piece.text.chars.all(char => unicode.category(char).label == "Pd")
}

// The position after `at`, and after any dash that follows it.
fn next_past_dash(all: [Piece], at: Size) -> Size {
  if all.get(at + 1) is some(piece) and is_dash(piece) { at + 2 } else { at + 1 }
}

// Reads X-Large or Extra Extra Small as one word, and returns it with the position of its last
// piece. The first x in "2 x X-Large" is no part of it.
fn read_extra_size(all: [Piece], at: Size) -> (Text, Size)? {
  if all[at].kind is not :letters { return none }
  var (count, rest) = words.split_extras(all[at].text)
  if not rest.is_empty() { return none }
  var last = next_past_dash(all, at)
  while all[at].text == "extra" and all.get(last)?.text == "extra" {
    (count, last) = (count + 1, next_past_dash(all, last))
  }

  (try words.extra_size(count, (try all.get(last)).text), last)
}

fn read_wording(column: Size, all: [Piece], sizes: [Found]) -> Wording {
  // A piece that belongs to a size, or to an X-Large that began earlier, is no word of its own.
  var wording = Wording {}, is_read = List.filled(all.size, false)
  for found in sizes {
    for at in found.first..found.end { is_read[at] = true }
    wording.sizes.push(GivenSize(column, all, found))
  }

  for at, piece in all {
    span = Span { column, start: piece.start, end: piece.end }
    if words.is_diameter(piece.text) {
      wording.words.push(Word { text: "dia", span })
    } else if piece.kind is :letters and not is_read[at] {
      if read_extra_size(all, at) is some((text, last)) {
        for taken in at..=last { is_read[taken] = true }
        wording.words.push(Word { text, span: Span { ..span, end: all[last].end } })
      } else {
        for text in words.meanings(piece.text) { wording.words.push(Word { text, span }) }
      }
    }
  }

  wording
}

// A cell of a description or size column. `found` has its sizes.
pub type Compared {
  column: Size,
  heading: read Column,
  text: Str,
  all: List<Piece>,
  found: List<Found>,
}

pub fn Compared.new(column: Size, heading: Column, text: Str) -> Compared {
  all = pieces.split(text)
  Compared { column, heading, text, found: measures.find_all(all, heading.unit_in_brackets), all }
}

fn Compared.given(self, found: Found) -> GivenSize { GivenSize(@column, @all, found) }

pub fn Compared.wording(self) -> Wording {
  var wording = read_wording(@column, @all, @found)
  if @heading.role is :detail { wording.detail_columns.push(@column) }
  wording
}

// Which way the size at this position is measured, if that's known. It's a diameter if it comes
// after "dia" and no size comes before that, as one does in "10 dia 40 long".
pub fn Compared.dimension_at(self, position: Size) -> Text? {
  before = @found[position].first - 1
  is_diameter =
    words.is_diameter(@all.get(before)?.text else "") and @found.get(position - 1)?.end != before
  if is_diameter { "diameter" } else { @heading.dimension }
}

pub fn Compared.threads(self) -> List<Thread> {
  measures.possible_threads(@all, @found).map(found => Thread {
    size: @given(found),
    source: :compared_column,
    is_reassigned: @heading.is_reassigned,
  })
}

// An asterisk is read as an x too, but away from numbers it's only punctuation.
pub fn Compared.lone_xs(self) -> List<LoneX> {
  var lone = List<LoneX>()
  for at, piece in @all {
    is_x = piece.text == "x" and (piece.kind is :letters or @text[piece.start..piece.end] == "×")
    if not is_x or read_extra_size(@all, at) is not none { continue }
    var next = next_past_dash(@all, at)
    if words.is_diameter(@all.get(next)?.text else "") { next += 1 }
    if @found.any(found => found.first <= next < found.end) { continue }
    span = Span { column: @column, start: piece.start, end: piece.end }
    lone.push(LoneX { span, next: @all.get(next)?.text else "" })
  }

  lone
}

// The size that a plain number stands for under a heading such as "Voltage (V)". The L of
// "Length (L)" isn't liters.
fn Compared.with_heading_unit(self, found: Found) -> Measure? {
  measure = try (measures.under_heading(@all, found, @heading.unit_in_brackets)
    else measures.under_heading(@all, found, @heading.trailing_unit))
  if @heading.dimension is none or measure.kind is :length { measure } else { none }
}

pub fn Compared.add_units_to(self, edit units: Units) {
  for found in @found {
    is_lettered = found.is_lettered(@text, @all)
    if is_lettered { units.lettered.push(Lettered { size: @given(found) }) }
    if measures.with_wedged_letter(@all, found) is some(wedged)
        and wedged.is_lettered(@text, @all) {
      units.lettered.push(Lettered { size: @given(wedged), word: @all[found.end].text })
      units.all.push(wedged.measure)
    }

    // A number that's too long to be a size is kept as a plain one, even if it has a letter.
    if is_lettered or found.measure.kind is not :number {
      units.all.push(found.measure)
    } else if @with_heading_unit(found) is some(measure) {
      units.all.push(measure)
    }
  }
}

// Reads a cell that isn't compared, whose only sizes are threads and those with units.
pub fn read_aside(column: Size, heading_unit: Str, cell: Str) -> Wording {
  all = pieces.split(cell)
  found = measures.find_unmistakable(all, heading_unit)
  if found.is_empty() { Wording {} } else { read_wording(column, all, found) }
}

fn is_only_m_and_digits(cell: Str, all: [Piece]) -> Bool {
  all is [m, number]
    and m.text == "m"
    and cell[m.end..number.end].char_list().all(char => unicode.is_digit(char))
}

// The threads in a part number, a maker or a maker's number.
pub fn threads_in_code(column: Size, heading: Column, cell: Str) -> List<Thread> {
  all = pieces.split(cell)
  measures.find_threads_in_code(all).map(found => {
    is_telling = heading.role is :part_number and not is_only_m_and_digits(cell, all)
    Thread {
      size: GivenSize(column, all, found),
      source: if is_telling { :part_number } else { :elsewhere },
      is_reassigned: heading.is_reassigned,
    }
  })
}
