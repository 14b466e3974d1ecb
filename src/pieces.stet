// Splits a description into runs of letters, numbers and symbols, so that "M8x40" and "m8 X 40"
// come out the same.
import text_search
import unicode

pub type Kind = letters | number | symbol

// `text` is in lower case and has no accents, and a number's decimal mark is a point. `start` and
// `end` are byte offsets in the description. A fraction such as ½ is spelled as decimal places.
pub data Piece { kind: Kind, text: Text, start: Size, end: Size, is_fraction: Bool = false }

const digits = ascii_set("0123456789")

// It looks just like the M of M8.
const cyrillic_m = "\u{41c}"

// Signs that have a plainer spelling: primes, curly quotes, a minus, a dash and a fraction's slash.
table respelled(char: Char) -> Str? {
  '×' or '*'               => "x"
  '\u{2033}' or '\u{201d}' => "\""
  '\u{2032}' or '\u{2019}' => "'"
  '\u{2212}' or '\u{2013}' => "-"
  '\u{2044}'               => "/"
  else                     => none
}

table fraction_value(char: Char) -> Str? {
  '¼'  => ".25"
  '⅓'  => ".333333"
  '⅔'  => ".666666"
  '½'  => ".5"
  '¾'  => ".75"
  '⅛'  => ".125"
  '⅜'  => ".375"
  '⅝'  => ".625"
  '⅞'  => ".875"
  else => none
}

fn has_digit_at(text: Str, at: Int) -> Bool { text.get(at) is some(byte) and byte.is_digit() }

// A comma groups thousands in 10,000, but is a decimal mark in 1,5 and 0,125.
fn groups_thousands(text: Str, at: Size, whole: Str) -> Bool {
  text.get(at) == ',' and text.skip(at + 1, digits) == at + 4 and not whole.starts_with("0")
}

// Whether the comma after a thread's diameter is a decimal mark, as in M2,5 and not M8,40 or
// M2,1/2.
fn has_tenths(text: Str, at: Size, whole: Str) -> Bool {
  whole is "0" | "1" | "2" | "3" | "4"
    and text.skip(at + 1, digits) == at + 2
    and text.get(at + 2) != '/'
}

fn read_number(text: Str, start: Size, is_after_m: Bool) -> Piece {
  var end = text.skip(start, digits), number = copy text[start..end]
  if is_after_m and text.get(end) == ',' and not has_tenths(text, end, number) {
    return Piece { kind: :number, text: number, start, end }
  }

  while groups_thousands(text, end, number) {
    number.add(text[end + 1..end + 4])
    end += 4
  }

  if text.get(end) is some('.' | ',') and has_digit_at(text, end + 1) {
    places_end = text.skip(end + 1, digits)
    number.add(".{text[end + 1..places_end]}")
    end = places_end
  } else if text.decode_char(end) is some((char, size)) and fraction_value(char) is some(places) {
    return Piece { kind: :number, text: number + places, start, end: end + size, is_fraction: true }
  }

  Piece { kind: :number, text: number, start, end }
}

fn is_small_digit(char: Char) -> Bool { char is '⁰' | '¹' | '²' | '³' | '⁴'..='⁹' | '₀'..='₉' }

// Reads the 16 of a fraction that's set in small digits, or one numeral such as ⑫ or Ⅳ.
fn read_numeral(text: Str, start: Size, size: Size) -> Piece {
  small = unicode.split_prefix_where(text[start..], is_small_digit).0
  end = start + max(small.size, size)
  Piece { kind: :number, text: unicode.nfkc(text[start..end]), start, end }
}

// Signs such as ㎜ stand for letters.
fn is_letter(char: Char) -> Bool { unicode.is_letter(char) or char is '\u{3380}'..='\u{33df}' }

// The sign for a diameter is a letter to Unicode, but isn't part of a word unless it's inside one.
fn starts_word(char: Char) -> Bool { is_letter(char) and char is not 'Ø' | 'ø' }

// Only their case tells mΩ from MΩ. In capitals, MOHM could be either.
fn spell_out_prefix(written: Str, take folded: Text) -> Text {
  if folded is not "mohm" | "mohms" or written.starts_with("MOHM") { return folded }
  if written.starts_with("m") { "milliohm" } else { "megohm" }
}

fn read_letters(text: Str, start: Size) -> Piece {
  var end = start
  for char in text[start..].chars {
    is_accent = char is '\u{300}'..='\u{36f}'
    if not (is_letter(char) or is_accent) { break }
    end += char.utf8_size()
  }

  // The M in 4xM8 begins a thread.
  for m in ["M", "m", cyrillic_m] {
    if text[start..end].strip_suffix(m) is some(rest) and rest.last_bytes(1) is "x" | "X" {
      end = start + rest.size
    }
  }

  letters = text[start..end]
  folded = if letters.is_ascii() {
    letters.lower_ascii()
  } else if letters == cyrillic_m {
    "m"
  } else {
    text_search.fold(unicode.nfkc(letters)).replace("μ", "u").replace("ω", "ohm")
  }

  Piece { kind: :letters, text: spell_out_prefix(letters, folded), start, end }
}

fn split_narrow(text: Str) -> List<Piece> {
  var pieces = List<Piece>(), at: Size = 0
  while text.decode_char(at) is some((char, size)) {
    // The point belongs to the number in ".5", and not in "No.5".
    follows_text = pieces.last() is some(last) and last.end == at and last.kind is not :symbol
    is_bare_point = char == '.'
      and has_digit_at(text, at + 1)
      and (not follows_text or pieces.last()?.text == "x")

    // The ² of mm² belongs to its unit.
    is_exponent = is_small_digit(char) and follows_text and pieces.last()?.kind == :letters

    piece = if char is '0'..='9' or is_bare_point or fraction_value(char) is not none {
      read_number(text, at, is_after_m: follows_text and pieces.last()?.text == "m")
    } else if starts_word(char) {
      read_letters(text, at)
    } else if unicode.category(char) is :other_number | :letter_number and not is_exponent {
      read_numeral(text, at, size)
    } else {
      Piece {
        kind: :symbol,
        text: "{respelled(char) else text[at..at + size]}",
        start: at,
        end: at + size,
      }
    }

    at = piece.end
    if not char.is_space() { pieces.push(piece) }
  }

  pieces
}

// The ASCII for a full-width character, or for a digit of any script.
fn narrowed(char: Char) -> Char {
  if unicode.digit_value(char) is some(value) { return Char(u8('0') + u8(value)) }
  if char is '！'..='～' { Char(u8(Int(char) - 0xfee0)) } else { char }
}

pub fn split(text: Str) -> List<Piece> {
  if text.is_ascii() { return split_narrow(text) }

  // `origins` says where in the text each byte of `narrow` came from.
  var narrow = "", origins = List<Size>()
  for (at, char) in unicode.char_indices(text) {
    narrow.push_char(narrowed(char))
    origins.grow_to(narrow.size, at)
  }

  origins.push(text.size)
  split_narrow(narrow)
    .map(piece => Piece { ..piece, start: origins[piece.start], end: origins[piece.end] })
}
