// What the ranking knows about one record, gathered from all of its cells.
import ./catalog { Catalog, Column }
import ./cell { Aside, Compared, GivenSize, LoneX, Span, Thread, Units, Word, Wording }
import ./identity { Identity }
import ./measures { Measure }
import ./words

// A size that's known to be the width, say, or the diameter.
pub data Dimension { name: Text, size: GivenSize }

pub data Profile {
  // What the compared columns say. These three leave out what only repeats an earlier column.
  words: List<Word> = [],
  sizes: List<GivenSize> = [],
  lone_xs: List<LoneX> = [],
  // The sizes in columns such as Length, which are also compared column by column.
  details: List<GivenSize> = [],
  dimensions: List<Dimension> = [],
  units: Units = Units {},
  // This is left empty if there are no two sizes that could trade meanings.
  wording: Wording = Wording {},
  asides: List<Aside> = [],
  // All that may be a thread in any column, with those of the compared columns first.
  threads: List<Thread> = [],
  identity: Identity = Identity {},
}

pub fn Profile.term_count(self) -> Int { @words.size + @sizes.size }

pub fn Profile.has_word(self, text: Str) -> Bool { @words.any(word => word.text == text) }

// How many other dimensions have this size. A width of 20 doesn't repeat a length of 20.
fn Profile.count_other_dimensions(self, name: Str, measure: Measure) -> Int {
  others =
    @dimensions.filter(other => other.name != name and other.size.measure.agrees_with(measure))
  Set.of(others.map(other => other.name)).size
}

// Finds an earlier mention of a size, after skipping those that are `taken`.
fn find_repeated(earlier: [GivenSize], measure: Measure, taken: Int) -> Size? {
  var to_skip = taken
  for at, size in earlier {
    if not size.measure.agrees_with(measure) { continue }
    if to_skip == 0 { return at }
    to_skip -= 1
  }

  none
}

fn Profile.add_sizes(edit self, compared: Compared, sizes: [GivenSize]) {
  earlier_count = @sizes.size
  for position, given in sizes {
    var taken = 0
    if compared.dimension_at(position) is some(name) {
      taken = @count_other_dimensions(name, given.measure)
      @dimensions.push(Dimension { name, size: given })
    }

    // A column such as Thread often repeats what the description says. The mention that says more
    // is kept, or a bare 10 would hide whether it's #10 or 10mm.
    match find_repeated(@sizes[..earlier_count], given.measure, taken) {
      some(at) => if @sizes[at].measure.is_bare() and not given.measure.is_bare() {
        @sizes[at] = given
      }
      none => @sizes.push(given)
    }
  }
}

fn Profile.add_words(edit self, written: [Word]) {
  for word in written {
    if not words.is_label(word.text) and not @has_word(word.text) { @words.push(word) }
  }
}

fn Profile.add_lone_xs(edit self, xs: [LoneX]) {
  @lone_xs.append(xs.filter(x => @lone_xs.all(seen => seen.next != x.next)))
}

fn Profile.add_compared(edit self, column: Size, heading: Column, text: Str) {
  compared = Compared(column, heading, text)
  wording = compared.wording()
  @add_words(wording.words)
  @add_sizes(compared, wording.sizes)
  @add_lone_xs(compared.lone_xs())
  if heading.role is :detail { @details.extend(wording.sizes) }
  compared.add_units_to(edit @units)
  @threads.append(compared.threads())
  @wording.append(wording)
}

fn Profile.add_aside(edit self, column: Size, heading: Column, text: Str) {
  wording = cell.read_aside(column, heading.trailing_unit, text)
  last = wording.sizes.last() else return
  span = Span { ..wording.sizes[0].span, end: last.span.end }
  for size in wording.sizes {
    if size.is_thread() {
      @threads.push(Thread { size, source: :elsewhere, is_reassigned: heading.is_reassigned })
    }
  }

  @asides.push(Aside { span, wording })
}

// "Stainless steel" says no more than "stainless", even with a slip in it.
fn Profile.drop_steel_beside_stainless(edit self) {
  if @words.any(word => words.is_typo(word.text, "stainless")) {
    @words.retain(word => not words.is_typo(word.text, "steel"))
  }
}

// A thread can trade meanings only with another thread.
fn has_sizes_that_could_trade(wording: Wording) -> Bool {
  thread_count = wording.sizes.count(size => size.is_thread())
  max(thread_count, wording.sizes.size - thread_count) >= 2
}

pub fn Profile.new(parts: Catalog, record: Size) -> Profile {
  var profile = Profile {}
  for at, column in parts.columns {
    text = parts.cell(record, at)
    match column.role {
      :description | :detail => profile.add_compared(at, column, text)
      :part_number | :maker | :maker_number => {
        profile.identity.add(at, column.role, text)
        profile.threads.append(cell.threads_in_code(at, column, text))
      }
      :other => profile.add_aside(at, column, text)
    }
  }

  profile.drop_steel_beside_stainless()
  profile.threads.sort_by_int(thread => if thread.source is :compared_column { 0 } else { 1 })
  if not has_sizes_that_could_trade(profile.wording) { profile.wording = Wording {} }
  profile
}

test "a record's words and sizes come from its description and its details" {
  parts = catalog.parse(
    "sku,name,thread,material,mfr,mpn,bin\nA-1,BLT HX M8x40,M8,stainless steel,N/A,hb 8/40,C7"
  )
  profile = Profile(parts, 0)
  expect profile.words.map(word => word.text) == ["bolt", "hex", "stainless"]
  expect profile.sizes.map(size => size.measure.number) == ["8", "40"]
  expect profile.sizes[1].span == Span { column: 1, start: 10, end: 12 }
  given = profile.identity
  expect (given.part_number.plain, given.maker, given.maker_number.plain) == ("a1", "", "hb840")
}
