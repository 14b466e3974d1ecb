// Finds where two records' sizes fail to bear each other out.
import ./cell { Aside, GivenSize, LoneX, Span, Wording }
import ./measures { Measure }
import ./profile { Dimension, Profile }
import ./score_rules { bears_out, has_own_letter, have_same_asides }
import ./trades

pub fn count_agreeing(sizes: [GivenSize], measure: Measure) -> Int {
  sizes.count(size => size.measure.agrees_with(measure))
}

// The sizes that `others` lacks, or has fewer times, as 20x3x3 has fewer twenties than 20x20x3.
pub fn lone_sizes(sizes: [GivenSize], others: [GivenSize]) -> List<GivenSize> {
  lone =
    sizes.filter(size => count_agreeing(others, size.measure) < count_agreeing(sizes, size.measure))
  if not lone.is_empty() or sizes.size <= others.size { return lone }

  // One plain 10 can't stand for both of #10 x 10mm, or of 10mm 10V.
  sizes.filter(size => {
    others.any(other => other.measure.kind is :number and other.measure.agrees_with(size.measure))
  })
}

fn contradicts(a: Measure, b: Measure) -> Bool {
  if a.kind == b.kind or a.looks_like(b) { return not a.agrees_with(b) }
  (a.kind is :number or b.kind is :number) and a.number != b.number
}

pub fn find_clashes(left: [GivenSize], right: [GivenSize]) -> List<(GivenSize, GivenSize)> {
  var clashes = List<(GivenSize, GivenSize)>(), rest = copy right
  for size in left {
    at = rest.find_where(
      other => other.measure.kind == size.measure.kind and contradicts(size.measure, other.measure)
    )
      else rest.find_where(other => contradicts(size.measure, other.measure))
      else continue
    clashes.push((size, rest.remove(at)))
  }

  clashes
}

// The sizes in a column such as Width that the other record's same column doesn't bear out.
fn disputed_details(details: [GivenSize], others: [GivenSize]) -> List<GivenSize> {
  details.filter(size => {
    column = size.span.column
    others.any(other => other.span.column == column)
      and not others.any(
        other => other.span.column == column and other.measure.agrees_with(size.measure)
      )
  })
}

// Finds the sizes that contradict each other within a column such as Width.
pub fn find_detail_clashes(left: Profile, right: Profile) -> List<(GivenSize, GivenSize)> {
  find_clashes(
    disputed_details(left.details, right.details),
    disputed_details(right.details, left.details),
  )
}

pub fn has_same_sizes(a: Wording, b: Wording) -> Bool {
  claim if result { bears_out(a.sizes, b.sizes) and bears_out(b.sizes, a.sizes) }

  lone_sizes(a.sizes, b.sizes).is_empty()
    and lone_sizes(b.sizes, a.sizes).is_empty()
    and trades.find(a, b).matches.is_empty()
}

// Finds the cells under a heading that isn't recognized whose sizes differ.
pub fn find_different_asides(left: [Aside], right: [Aside]) -> List<(Span, Span)> {
  claim if result.is_empty() { have_same_asides(left, right) }

  var different = List<(Span, Span)>()
  for a in left {
    for b in right {
      if a.span.column == b.span.column and not has_same_sizes(a.wording, b.wording) {
        different.push((a.span, b.span))
      }
    }
  }

  different
}

fn has_dimension(record: Profile, other: Dimension) -> Bool {
  record.dimensions.any(
    own => own.name == other.name and own.size.measure.agrees_with(other.size.measure)
  )
}

pub fn find_renamed(left: Profile, right: Profile) -> (Dimension, Dimension)? {
  for a in left.dimensions {
    if has_dimension(right, a) { continue }
    for b in right.dimensions {
      if a.size.measure.agrees_with(b.size.measure) and not has_dimension(left, b) { return (a, b) }
    }
  }

  none
}

// Words may be reordered around an x, so it's only their number that has to be the same.
pub fn find_own_x(xs: [LoneX], others: [LoneX]) -> Span? {
  if xs.size <= others.size { return none }
  xs.first_where(x => others.all(other => other.next != x.next))?.span else xs[xs.size - 1].span
}

// Pairs each number that has a letter in `own` with the same number, if `other` has it only bare.
fn find_bare(own: Profile, other: Profile) -> List<(GivenSize, GivenSize)> {
  claim if has_own_letter(own, other) { not result.is_empty() }

  var found = List<(GivenSize, GivenSize)>()
  for lettered in own.units.lettered {
    size = lettered.size
    if lettered.word is some(word) and other.has_word(word) { continue }
    if other.units.all.any(measure => measure.agrees_with(size.measure)) { continue }
    bare = other.sizes.first_where(one => one.measure.agrees_with(size.measure)) else continue
    if found.all(earlier => earlier.1 != bare) { found.push((size, bare)) }
  }

  found
}

pub fn find_lone_letters(left: Profile, right: Profile) -> List<(GivenSize, GivenSize)> {
  find_bare(left, right) + find_bare(right, left).map(((b, a)) => (a, b))
}
