// A record's part number, maker and maker's number, and how far two records agree in those.
import text_search
import unicode
import ./catalog { Role, plain_spelling }
import ./words

// A part number or a maker's number. `splits` says where in `plain` two digits had punctuation or
// space between them, which tells R1.5K from R15K.
pub data Identifier { plain: Text = "", splits: List<Size> = [], column: Size = 0 }

// These are spelled plainly, and are empty if the record doesn't give them.
pub data Identity {
  part_number: Identifier = Identifier {},
  maker: Text = "",
  maker_number: Identifier = Identifier {},
}

// What people type in a cell that they can't fill in. Two of these don't make a match.
const placeholders = ["na", "none", "null", "unknown", "tbd", "generic", "various", "0"]

fn maker_name(cell: Str) -> Text {
  var plain = ""
  for char in plain_spelling(cell).chars {
    if Int(char) < 128 or not "{char}".is_blank() { plain.push_char(char) }
  }

  if placeholders.has(plain) { "" } else { plain }
}

const minus_sign = '\u{2212}'

fn is_separator(char: Char) -> Bool {
  if Int(char) < 128 { return char is not 'a'..='z' | '0'..='9' }
  unicode.category(char).label.starts_with("P") or char == minus_sign or "{char}".is_blank()
}

fn Identifier.new(column: Size, cell: Str) -> Identifier {
  var plain = "", splits = List<Size>(), ends_in_digit = false, is_parted = false
  for char in text_search.fold(cell).chars {
    if is_separator(char) {
      is_parted = true
      continue
    }

    if ends_in_digit and is_parted and unicode.is_digit(char) { splits.push(plain.size) }
    plain.push_char(char)
    (ends_in_digit, is_parted) = (unicode.is_digit(char), false)
  }

  if placeholders.has(plain) { Identifier {} } else { Identifier { plain, splits, column } }
}

// Of several columns with one role, the first that says anything counts.
pub fn Identity.add(edit self, column: Size, role: Role, cell: Str) {
  match role {
    :part_number => @part_number = Identifier(column, cell)
    :maker => if @maker.is_empty() { @maker = maker_name(cell) }
    :maker_number => if @maker_number.plain.is_empty() { @maker_number = Identifier(column, cell) }
    :description | :detail | :other => {}
  }
}

// Two makers are `alike` if one's name is guessed to be a typo or an abbreviation of the other's.
// Two numbers are if they differ only in where their digits are split.
pub type Agreement = same | alike | different | unknown

fn agreement(a: Str, b: Str) -> Agreement {
  if a.is_empty() or b.is_empty() { :unknown } else if a == b { :same } else { :different }
}

fn number_agreement(a: Identifier, b: Identifier) -> Agreement {
  plain = agreement(a.plain, b.plain)
  if plain is :same and a.splits != b.splits { :alike } else { plain }
}

// One maker has many spellings, such as "SKF" and "SKF GmbH".
fn maker_agreement(a: Str, b: Str) -> Agreement {
  exact = agreement(a, b)
  if exact is not :different { return exact }
  if a.starts_with(b) or b.starts_with(a) { return :same }
  if words.resemblance(a, b) is none { :different } else { :alike }
}

pub data Agreements { part_number: Agreement, maker: Agreement, maker_number: Agreement }

pub fn compare(left: Identity, right: Identity) -> Agreements {
  Agreements {
    part_number: number_agreement(left.part_number, right.part_number),
    maker: maker_agreement(left.maker, right.maker),
    maker_number: number_agreement(left.maker_number, right.maker_number),
  }
}

// Whether a part number or a maker's number ties two records together. It's `split` if it would but
// for where its digits are parted, as with 6204-2RS and 62042RS.
pub type Tie = untied | split | shared

pub fn Agreements.tie(self) -> Tie {
  // Two makers may use the same number by chance.
  maker_number: Agreement = if @maker is :different { :unknown } else { @maker_number }
  if @part_number is :same or maker_number is :same { return :shared }
  if @part_number is :alike or maker_number is :alike { :split } else { :untied }
}

pub table MakerDifference | noun: Str {
  makers                  | "makers"
  numbers                 | "maker's numbers"
  both                    | "makers and maker's numbers"
}

// Which of the makers and maker's numbers would keep two records from being sure, however alike
// they were otherwise.
pub fn find_maker_difference(left: Identity, right: Identity) -> MakerDifference? {
  found = compare(left, right)
  do_makers_differ =
    found.maker is :different or (found.maker is :alike and found.tie() is not :shared)
  if found.maker_number is :alike | :different {
    if do_makers_differ { :both } else { :numbers }
  } else {
    if do_makers_differ { :makers } else { none }
  }
}
