// Finds the sizes and ratings in a description, such as M8, 1/2", 24 V or a plain 6204.
import unicode
import ./pieces { Piece }

pub table Kind | noun: Str {
  number       | "number"
  thread       | "thread"
  length       | "length"
  voltage      | "voltage"
  current      | "current"
  power        | "power"
  resistance   | "resistance"
  capacitance  | "capacitance"
  mass         | "mass"
  volume       | "volume"
  degrees      | "degrees"
  percentage   | "percentage"
}

// How a plain number is written, as in 0.5, 1/2 and #10, which limits the units it could be in.
pub type Notation = decimal | fraction | gauge

pub data Measure {
  kind: Kind,
  // The number as it was written, without its unit or any needless zeros.
  number: Text,
  // The size in millionths of its kind's smallest unit. A plain number has no unit, and has 0.
  amount: i128 = 0,
  notation: Notation = :decimal,
  // Whether a length was given in a metric unit.
  is_metric: Bool = false,
  // Whether it's one of several dimensions, as in 20x47x14, whose order means something.
  is_dimension: Bool = false,
}

// A plain number looks like the same number in any unit, since people leave units out. But it
// never stands for a thread, or M8 x 10 could pass for M10 x 8.
pub fn Measure.looks_like(self, other: Measure) -> Bool {
  if @kind is :number or other.kind is :number {
    @number == other.number and @kind is not :thread and other.kind is not :thread
  } else {
    @kind == other.kind and @amount == other.amount
  }
}

// Whether nothing about it hints at a unit.
pub fn Measure.is_bare(self) -> Bool { @kind is :number and @notation is :decimal }

fn Measure.allows_unit_of(self, other: Measure) -> Bool {
  if @kind is not :number { return true }
  match @notation {
    :decimal => true
    :fraction => other.kind is not :length or not other.is_metric
    :gauge => other.kind is :number
  }
}

pub fn Measure.agrees_with(self, other: Measure) -> Bool {
  @looks_like(other) and @allows_unit_of(other) and other.allows_unit_of(self)
}

// A measure, and the pieces `first..end` that spell it.
pub data Found { measure: Measure, first: Size, end: Size }

// Whether its unit is written in `text` as one letter, which may as well end a grade, as in 316L.
// The x of 2mx6 doesn't count.
pub fn Found.is_lettered(self, text: Str, pieces: [Piece]) -> Bool {
  last = pieces[@end - 1]
  letters = text[last.start..last.end].char_list()
  last.kind is :letters
    and unicode.is_letter(letters[0])
    and letters.size == if last.text.ends_with("x") { 2 } else { 1 }
}

const micrometers_per_inch = 25_400

// A unit's kind, and how many of that kind's smallest unit it holds.
table unit_named(name: Str) -> (Kind, Int)? {
  "um" or "micron"                     => (:length, 1)
  "mm" or "millimeter" or "millimetre" => (:length, 1_000)
  "cm"                                 => (:length, 10_000)
  "m" or "meter" or "meters" or "metre" or "metres" => (:length, 1_000_000)
  "\"" or "in" or "inch" or "inches"   => (:length, micrometers_per_inch)
  "'" or "ft" or "foot" or "feet"      => (:length, 304_800)
  "mv"                                 => (:voltage, 1)
  "v" or "volt" or "volts"             => (:voltage, 1_000)
  "kv"                                 => (:voltage, 1_000_000)
  "ma"                                 => (:current, 1)
  "a" or "amp" or "amps"               => (:current, 1_000)
  "w" or "watt" or "watts"             => (:power, 1)
  "kw"                                 => (:power, 1_000)
  "milliohm"                           => (:resistance, 1)
  "r" or "ohm" or "ohms"               => (:resistance, 1_000)
  "k" or "kohm" or "kohms"             => (:resistance, 1_000_000)
  "megohm"                             => (:resistance, 1_000_000_000)
  "pf"                                 => (:capacitance, 1)
  "nf"                                 => (:capacitance, 1_000)
  "uf"                                 => (:capacitance, 1_000_000)
  "g" or "gram" or "grams"             => (:mass, 1)
  "kg"                                 => (:mass, 1_000)
  "ml"                                 => (:volume, 1)
  "l" or "liter" or "litre"            => (:volume, 1_000)
  "°"                                  => (:degrees, 1)
  "%"                                  => (:percentage, 1)
  else                                 => none
}

// The pitch that a metric thread has unless it says otherwise, so M8x1.25 is just M8.
table coarse_pitch(diameter: Str) -> Str? {
  "3"          => "0.5"
  "4"          => "0.7"
  "5"          => "0.8"
  "6"          => "1"
  "8"          => "1.25"
  "10"         => "1.5"
  "12"         => "1.75"
  "14" or "16" => "2"
  "20"         => "2.5"
  else         => none
}

const million = 1_000_000

fn without_needless_zeros(number: Str) -> Text {
  var (whole, places) = (number.cut('.').0, number.cut('.').1 else "")
  while whole.starts_with("0") { whole = whole[1..] }
  while places.ends_with("0") { places = places[..places.size - 1] }
  "{if whole.is_empty() { "0" } else { whole }}{if places.is_empty() { "" } else { "." }}{places}"
}

// Returns none for a number that's too long or too exact to be a size.
fn millionths(number: Str) -> Int? {
  (whole, places) = number.cut('.')
  if (places else "").size > 6 { return none }
  "{whole}{(places else "").pad_end(6, '0')}".to_int()
}

// A number that has no amount in millionths is kept as a plain one, which is compared by its
// digits.
fn in_unit(number: Str, kind: Kind, scale: Int) -> Measure {
  count = millionths(number) else return Measure { kind: :number, number }
  is_metric = kind is :length and scale % micrometers_per_inch != 0
  Measure { kind, number, amount: i128(count) * scale, is_metric }
}

// Gives a plain number the unit that its neighbors or its heading imply, if it could be in that
// unit.
fn Measure.imply_unit(edit self, kind: Kind, scale: Int) {
  implied = Measure { ..in_unit(@number, kind, scale), is_dimension: @is_dimension }
  if @allows_unit_of(implied) { self = implied }
}

fn text_at(pieces: [Piece], at: Int) -> Str { pieces.get(at)?.text else "" }

fn is_number_at(pieces: [Piece], at: Int) -> Bool { pieces.get(at)?.kind == :number }

// Whether nothing lies between this piece and the next.
fn touches_next(pieces: [Piece], at: Int) -> Bool {
  pieces.get(at) is some(piece) and pieces.get(at + 1)?.start == piece.end
}

// Reads a common fraction, such as 3/8 or 1/3, as its decimal places. 230/400 isn't one.
fn read_fraction(pieces: [Piece], at: Int) -> Text? {
  if text_at(pieces, at + 1) != "/" { return none }
  above = try text_at(pieces, at).to_int()
  below = try text_at(pieces, at + 2).to_int()
  if below is not 2 | 3 | 4 | 8 | 16 | 32 | 64 or not 0 < above < below { return none }
  (above * million / below).zero_pad(6)
}

// A # marks a gauge in "#10" and "# 10", but means pounds in "150# 2 in".
fn is_gauge(pieces: [Piece], at: Size) -> Bool {
  is_pounds = is_number_at(pieces, at - 2)
    and touches_next(pieces, at - 2)
    and not touches_next(pieces, at - 1)
  text_at(pieces, at - 1) == "#" and not is_pounds
}

// Whether a number names a standard or a grade, so that what follows it is another size.
fn is_designation(pieces: [Piece], at: Int) -> Bool {
  word = text_at(pieces, if text_at(pieces, at - 1) == "." { at - 2 } else { at - 1 })
  word is "grade" | "gr" | "class" | "sch" | "schedule" | "din" | "iso" | "aisi"
}

// Reads 40, 3/8, 1 1/2 or 1-1/2, and returns it with the position that follows.
fn read_magnitude(pieces: [Piece], at: Size) -> (Text, Size) {
  if read_fraction(pieces, at) is some(places) {
    return (without_needless_zeros(".{places}"), at + 3)
  }

  whole = pieces[at].text
  fraction_at = if text_at(pieces, at + 1) == "-" { at + 2 } else { at + 1 }

  // The 20 in 1/4-20 is a count of threads, and the 10 in #10 is a gauge.
  is_whole_part = not whole.contains(".")
    and not (text_at(pieces, at - 1) == "-" and touches_next(pieces, at - 1))
    and not is_gauge(pieces, at)
    and not is_designation(pieces, at)
  if is_whole_part and read_fraction(pieces, fraction_at) is some(places) {
    return (without_needless_zeros("{whole}.{places}"), fraction_at + 3)
  }

  (without_needless_zeros(whole), at + 1)
}

// Letters that run into a number begin something else, as in "40 A2" or "40 M8". But in "8mmx40"
// they're a unit and an x.
fn unit_at(pieces: [Piece], at: Size) -> (Kind, Int)? {
  piece = try pieces.get(at)
  if piece.text.strip_suffix("x") is some(name) and is_number_at(pieces, at + 1) {
    return unit_named(name)
  }

  if piece.kind is :letters and touches_next(pieces, at) and is_number_at(pieces, at + 1) {
    return none
  }

  // The M in "8.8 M 8 x 40" or "DIN 934 M 8" isn't meters, and nor is that in "10M ohm".
  is_spaced_thread = find_diameter(pieces, at) is some(diameter)
    and (text_at(pieces, diameter + 1) == "x" or is_designation(pieces, at - 1))
  is_prefix = piece.text == "m" and text_at(pieces, at + 1) is "ohm" | "ohms"
  if is_spaced_thread or is_prefix { none } else { unit_named(piece.text) }
}

// A dash is a minus in "regulator -12V" and "regulator,-12V", and not in "6204-2RS" or "+/-5%".
fn has_minus(pieces: [Piece], at: Size) -> Bool {
  begins_term = not touches_next(pieces, at - 2)
    or (text_at(pieces, at - 2) is "," | ";" | ":" | "=" | "(" | "[" | "/"
      and text_at(pieces, at - 3) != "+")
  text_at(pieces, at - 1) == "-" and touches_next(pieces, at - 1) and begins_term
}

fn read_quantity(pieces: [Piece], at: Size) -> Found {
  (magnitude, end) = read_magnitude(pieces, at)
  if is_gauge(pieces, at) {
    measure = Measure { kind: :number, number: magnitude, notation: :gauge }
    return Found { measure, first: at - 1, end }
  }

  notation: Notation = if end > at + 1 or pieces[at].is_fraction { :fraction } else { :decimal }
  is_negative = has_minus(pieces, at)
  number = if is_negative { "-{magnitude}" } else { magnitude }
  first = if is_negative { at - 1 } else { at }
  match unit_at(pieces, end) {
    some((kind, scale)) => Found { measure: in_unit(number, kind, scale), first, end: end + 1 }
    none => Found { measure: Measure { kind: :number, number, notation }, first, end }
  }
}

// Where the diameter is, if the piece at `at` is the M of M8, M 8 or M-8.
fn find_diameter(pieces: [Piece], at: Int) -> Size? {
  if text_at(pieces, at) != "m" { return none }
  is_dashed =
    text_at(pieces, at + 1) == "-" and touches_next(pieces, at) and touches_next(pieces, at + 1)
  next = if is_dashed { at + 2 } else { at + 1 }
  if is_number_at(pieces, next) { next } else { none }
}

// `at` is where the diameter is.
fn read_thread(pieces: [Piece], first: Size, at: Size) -> Found {
  diameter = without_needless_zeros(pieces[at].text)
  has_usual_pitch = text_at(pieces, at + 1) is "x" | "-"
    and is_number_at(pieces, at + 2)
    and coarse_pitch(diameter) == without_needless_zeros(pieces[at + 2].text)
    and unit_at(pieces, at + 3) is none
  Found {
    measure: in_unit(diameter, :thread, 1),
    first,
    end: if has_usual_pitch { at + 3 } else { at + 1 },
  }
}

// Whether only an x lies between two measures. It may be stuck to the first one's unit.
fn is_times(pieces: [Piece], before: Found, after: Found) -> Bool {
  (after.first == before.end or after.first == before.end + 1)
    and (text_at(pieces, after.first - 1) == "x"
      or (after.first == before.end and text_at(pieces, after.first - 1).ends_with("x")))
}

// The unit in "20 x 3 cm" belongs to both numbers. Meters and feet aren't shared, since "6 x 100 m"
// is a thin rope, and a fraction is never given a metric unit.
fn share_units(pieces: [Piece], edit all: [Found]) {
  var scale: Int? = none
  for at in reverse 1..all.size {
    if all[at].measure.kind is not :number
        and unit_at(pieces, all[at].end - 1) is some((kind, own)) {
      scale = if kind is :length and own <= micrometers_per_inch { own } else { none }
    }

    is_plain = all[at - 1].measure.kind is :number and all[at - 1].end == all[at - 1].first + 1
    if not is_plain or not is_times(pieces, all[at - 1], all[at]) { scale = none }
    if scale is some(shared) { all[at - 1].measure.imply_unit(:length, shared) }
  }
}

// The L of "Length (L)" and the W of "Width (W)" aren't liters and watts.
fn unit_in_heading(name: Str) -> (Kind, Int)? {
  unit = try unit_named(name)
  if name.size > 1 or unit.0 is :length { unit } else { none }
}

// Plain numbers are in `heading_unit`, if that names one.
pub fn find_all(pieces: [Piece], heading_unit: Str = "") -> List<Found> {
  var all = List<Found>(), at: Size = 0
  while at < pieces.size {
    diameter = find_diameter(pieces, at)
    if diameter is none and not is_number_at(pieces, at) {
      at += 1
      continue
    }

    var found = diameter.map(next => read_thread(pieces, at, next)) else read_quantity(pieces, at)
    if all.size > 0 and is_times(pieces, all[all.size - 1], found) {
      edit before = all[all.size - 1].measure

      // What follows a metric thread is in millimeters.
      if before.kind is :thread and found.measure.kind is :number {
        found.measure.imply_unit(:length, 1_000)
      }

      before.is_dimension = true
      found.measure.is_dimension = true
    }

    at = found.end
    all.push(found)
  }

  share_units(pieces, edit all)
  if unit_in_heading(heading_unit) is some((kind, scale)) {
    for edit found in all {
      if found.measure.kind is :number { found.measure.imply_unit(kind, scale) }
    }
  }

  all
}

// What follows the diameter of an inch thread: the -20 of 1/4-20, the NPT of 1/2 NPT, or both.
// It's returned with the position that follows.
fn read_inch_thread(pieces: [Piece], diameter: Found) -> (Text, Size)? {
  could_have_count = match diameter.measure.notation {
    :fraction => true
    :gauge => diameter.measure.number.size <= 2  // A longer one is a reference, as in #1234-5.
    :decimal => false
  }

  var form = "", end = diameter.end
  if could_have_count and text_at(pieces, end) == "-" and is_number_at(pieces, end + 1) {
    form = "-{pieces[end + 1].text}"
    end += 2
  }

  // A count of threads already says whether it's UNC or UNF.
  standard = text_at(pieces, end)
  if standard is "npt" | "nptf" | "bsp" | "bspp" | "bspt"
      or (standard is "unc" | "unf" and form.is_empty()) {
    form.add(" {standard}")
    end += 1
  }

  if form.is_empty() { none } else { (form, end) }
}

// The thread that a number may be, though it reads as something else: the M could mean meters in
// "8.8 M 8", and could end a word in HBM8X40.
fn possible_thread(pieces: [Piece], found: Found) -> Found? {
  at = found.first
  if found.end != at + 1 { return none }
  for m in [at - 1, at - 2] {
    if find_diameter(pieces, m) == at and not touches_next(pieces, m - 1) {
      return read_thread(pieces, m, at)
    }
  }

  word = text_at(pieces, at - 1)
  is_glued = word.ends_with("m") and unit_named(word) is none and touches_next(pieces, at - 1)
  has_length = text_at(pieces, at + 1) == "x" and is_number_at(pieces, at + 2)
  if is_glued and has_length { read_thread(pieces, at - 1, at) } else { none }
}

// The metric threads among some measures, and those that their numbers may be.
pub fn possible_threads(pieces: [Piece], all: [Found]) -> List<Found> {
  all.filter_map(found => if found.measure.kind is :thread {
    some(copy found)
  } else {
    possible_thread(pieces, found)
  })
}

// The size that a plain number would be if its cell gave the heading's unit.
pub fn under_heading(pieces: [Piece], found: Found, heading_unit: Str) -> Measure? {
  (kind, scale) = try unit_named(heading_unit)
  is_plain = is_number_at(pieces, found.end - 1) and found.measure.notation is not :gauge
  if not is_plain or kind is :percentage { return none }
  Measure { ..in_unit(found.measure.number, kind, scale), is_dimension: found.measure.is_dimension }
}

// A plain number with the letter that's stuck between it and the next, if that could be its unit,
// as in 5A250V.
pub fn with_wedged_letter(pieces: [Piece], found: Found) -> Found? {
  at = found.end
  is_wedged =
    touches_next(pieces, at - 1) and touches_next(pieces, at) and is_number_at(pieces, at + 1)
  if not is_wedged or found.measure.kind is not :number or pieces[at].text == "m" { return none }
  Found {
    measure: try under_heading(pieces, found, pieces[at].text),
    first: found.first,
    end: at + 1,
  }
}

// Finds only what can't be a price, a discount, a date or a count: threads, and sizes with units.
// An inch thread comes out as one plain number that spells all of it, such as "0.25-20". Other
// plain numbers count as if `heading_unit` were written after them, if that names a unit.
pub fn find_unmistakable(pieces: [Piece], heading_unit: Str = "") -> List<Found> {
  var all = List<Found>()
  for found in find_all(pieces) {
    if all.last() is some(last) and found.first < last.end { continue }
    if read_inch_thread(pieces, found) is some((form, end)) {
      measure = Measure { kind: :number, number: found.measure.number + form }
      all.push(Found { measure, first: found.first, end })
    } else if possible_thread(pieces, found) is some(thread) {
      all.push(thread)
    } else if found.measure.kind is not :number | :percentage {
      all.push(found)
    } else if under_heading(pieces, found, heading_unit) is some(measure) {
      all.push(Found { ..found, measure })
    }
  }

  all
}

// Finds the metric threads in a code such as HB-M8. M1001 and M001 are only serial numbers.
pub fn find_threads_in_code(pieces: [Piece]) -> List<Found> {
  find_unmistakable(pieces).filter(found => {
    diameter = pieces[found.first..found.end].first_where(piece => piece.kind is :number)
      else panic("a measure has a number")
    found.measure.kind is :thread and diameter.text.cut('.').0.size <= 2
  })
}
