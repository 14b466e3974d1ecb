// What the words in a description mean, and when two of them are the same word.

// Each row has a full form, and then its abbreviations.
const abbreviation_rows = [
  "hex: hx hexagon hexagonal",
  "bolt: blt",
  "screw: scr scrw",
  "washer: wshr wsh wash",
  "head: hd",
  "socket: skt soc sckt",
  "countersunk: csk",
  "socket head cap screw: shcs",
  "flat: flt",
  "lock: lk lck locking",
  "spring: spg sprg",
  "bearing: brg",
  "valve: vlv",
  "gasket: gskt",
  "bracket: brkt",
  "coupling: cplg",
  "elbow: elb",
  "fitting: ftg",
  "assembly: assy asm",
  "cable: cbl",
  "connector: conn",
  "switch: sw",
  "relay: rly",
  "motor: mtr",
  "resistor: res",
  "ceramic: cer",
  "filter: fltr",
  "hydraulic: hyd",
  "pneumatic: pneu",
  "threaded: thd thrd",
  "o ring: oring",
  "zinc: zn zp bzp",
  "galvanized: galv hdg galvanised",
  "stainless: ss sst inox",
  "steel: stl",
  "aluminum: al alu alum aluminium",
  "brass: brs",
  "copper: cu",
  "nylon: nyl",
  "nitrile: nbr buna",
  "viton: fkm fpm",
  "black: blk",
  "white: wht",
  "blue: blu",
  "green: grn",
  "yellow: yel ylw",
  "gray: grey gry",
  "left hand: lh",
  "right hand: rh",
  "female: fem",
  "small: sm sml",
  "medium: med",
  "large: lrg",
  "grade: gr",
]

// Words that say nothing about which part is meant.
const filler = Set.of("and the x by plated pltd".words().map(word => copy word))

// Nor do these, but they can say what a number means, as in "type 2 size 3".
const labels = Set.of("of for with finish type size dia".words().map(word => copy word))

pub fn is_label(word: Str) -> Bool { labels.has(word) }

// Words that say what a number measures, even if they don't stand beside it.
const size_names = Set.of(
  """
    id od dia bore radius l w h d t length long width wide height high depth deep thickness thick
    teeth pole phase ph hp input output inlet outlet inner outer male female
    """.words()
    .map(word => copy word)
)

pub fn names_size(word: Str) -> Bool { size_names.has(word) }

// Whether a piece of text means "dia".
pub fn is_diameter(text: Str) -> Bool { text is "dia" | "diameter" | "Ø" | "ø" | "⌀" }

// A part has only one word from each of these groups, so two different ones speak against a match.
pub table Trait | members: Str {
  item          | "bolt screw nut washer stud rivet pin bearing belt valve elbow tee gasket hose cable resistor capacitor fuse relay"
  material      | "steel stainless brass aluminum copper bronze nylon pvc nitrile viton silicone epdm"
  finish        | "zinc galvanized chrome nickel anodized"
  color         | "black white red blue green yellow brown gray orange"
  side          | "left right"
  position      | "front rear upper lower inner outer internal external"
  gender        | "male female"
  size          | "small medium large"
}

fn index_abbreviations() -> Map<Text, Text> {
  var index = Map<Text, Text>()
  for row in abbreviation_rows {
    (full, short_forms) = row.cut(':')
    for short in (short_forms else panic("a row has no colon")).words() { index[short] = full }
  }

  index
}

fn index_traits() -> Map<Text, Trait> {
  var index = Map<Text, Trait>()
  for group in Trait.all {
    for member in group.members.words() { index[member] = group }
  }

  index
}

// The listed forms that are long enough to be misspelled, such as "hexagon" for "hex".
fn index_long_forms() -> Map<Text, List<Text>> {
  var index = Map<Text, List<Text>>()
  for form, full in index_abbreviations() {
    if form.size >= 6 { index.get_or_insert(full, []).push(form) }
  }

  index
}

fn index_known_words() -> Set<Text> {
  var known = Set.of(index_traits().keys())
  for _, full in index_abbreviations() { known.extend(full.words().map(word => copy word)) }
  known
}

const long_forms = index_long_forms()
const full_forms = index_abbreviations()
const traits = index_traits()
const known_words = index_known_words()

// Whether a word is a size such as XS, XL or XXL.
fn is_extra_size(word: Str) -> Bool {
  word.starts_with("x") and word[word.skip(0, "x")..] is "s" | "l"
}

// Whether a word is a trait, or has abbreviations listed.
pub fn is_known(word: Str) -> Bool { known_words.has(word) or is_extra_size(word) }

pub fn trait_of(word: Str) -> Trait? {
  if is_extra_size(word) { :size } else { traits.get(word) }
}

// Counts the "x"s or "extra"s that some letters begin with, and returns the rest too.
pub fn split_extras(letters: Str) -> (Size, Str) {
  var count = letters.skip(0, "x"), rest = letters[count..]
  while rest.strip_prefix("extra") is some(after) { (count, rest) = (count + 1, after) }
  (count, rest)
}

// The size that Large or Small is after that many extras, even if it's abbreviated or has a slip.
pub fn extra_size(count: Size, base: Str) -> Text? {
  if count == 0 { return none }
  full = full_forms.get(base) else base
  size = try ["large", "small"].first_where(one => one[0] == full.get(0) and is_typo(full, one))
  "{"x".repeat(count)}{size[..1]}"
}

// Without its s, a slip such as "brsas" would be too far from "brass".
fn singular(word: Str) -> Str {
  is_plural = word.size > 3
    and word.ends_with("s")
    and not word.ends_with("ss")
    and not is_typo(word, "brass")
  if is_plural { word[..word.size - 1] } else { word }
}

// Returns the words that a run of lower-case letters stands for, which may be none or several.
pub fn meanings(letters: Str) -> List<Text> {
  if filler.has(letters) { return [] }
  if is_extra_size(letters) { return [letters] }
  (count, base) = split_extras(letters)
  if extra_size(count, base) is some(size) { return [size] }
  full = full_forms.get(letters) else full_forms.get(singular(letters)) else singular(letters)
  full.words().map(word => copy word)
}

// Whether at most `limit` letters have to be added, dropped, changed or swapped to turn a into b.
fn is_within_typos(a: [u8], b: [u8], limit: Int) -> Bool {
  if (a.size - b.size).abs() > limit { return false }
  var same: Size = 0
  while same < a.size and same < b.size and a[same] == b[same] { same += 1 }
  if same == a.size or same == b.size { return true }
  if limit == 0 { return false }

  (x, y) = (a[same..], b[same..])
  is_swapped = x.size > 1 and y.size > 1 and x[0] == y[1] and x[1] == y[0]
  is_within_typos(x[1..], y[1..], limit - 1)
    or is_within_typos(x[1..], y, limit - 1)
    or is_within_typos(x, y[1..], limit - 1)
    or (is_swapped and is_within_typos(x[2..], y[2..], limit - 1))
}

table typos_allowed(letter_count: Int) -> Int {
  0..=3 => 0
  4..=7 => 1
  else  => 2
}

// Two changes at the start tend to make another word, as they make "unshielded" of "shielded".
// A word counts as a typo for itself.
pub fn is_typo(a: Str, b: Str) -> Bool {
  allowed = typos_allowed(max(a.size, b.size))
  is_within_typos(a, b, if a.get(0) == b.get(0) { allowed } else { min(allowed, 1) })
}

fn misspells_long_form(written: Str, word: Str) -> Bool {
  long_forms.get(word) is some(forms) and forms.any(form => is_typo(written, form))
}

// Whether `short` is the start of `long`, as in "cap" for "capacitor", or keeps its first letter
// and some of its consonants, as in "grmt" for "grommet".
fn abbreviates(short: [u8], long: [u8]) -> Bool {
  if not 3 <= short.size < long.size or short[0] != long[0] { return false }
  if long.starts_with(short) { return true }

  var rest = long[1..]
  for letter in short[1..] {
    if "aeiou".bytes.has(letter) { return false }
    at = rest.find(letter) else return false
    rest = rest[at + 1..]
  }

  true
}

pub type Guess = typo | abbreviation

// Guesses whether two different words were meant to be the same one.
pub fn resemblance(a: Str, b: Str) -> Guess? {
  guess: Guess = if abbreviates(a, b) or abbreviates(b, a) {
    :abbreviation
  } else if is_typo(a, b) or misspells_long_form(a, b) or misspells_long_form(b, a) {
    :typo
  } else {
    return none
  }

  // A belt isn't a misspelled bolt.
  if trait_of(a) is not none and trait_of(b) is not none { none } else { guess }
}
