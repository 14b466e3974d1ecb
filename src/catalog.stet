// A parts file: its records, what its columns mean, and how to write another one like it.
import csv
import text_search
import unicode
import ./pair { Pair }
import ./pieces

// What a column says about a part. An `other` one may be a price or a bin, so it can only cast
// doubt on a match.
pub type Role = part_number | description | detail | maker | maker_number | other

// `line` is where the record starts in the file. It tells records apart even if they share a part
// number.
pub data Record { line: Size, cells: List<Text> }

pub table LineEnding | text: Str {
  lf                 | "\n"
  crlf               | "\r\n"
  cr                 | "\r"
}

// How the file was written, so that the clean copy can be loaded wherever the original could.
pub data Dialect { separator: csv.Separator, line_ending: LineEnding, has_byte_order_mark: Bool }

// A heading gives a unit in two ways, which often agree. Either may be empty, or name no unit.
pub data Column {
  name: Text,
  role: Role,
  // Which way a part is measured, if the heading says, as Width does and Size doesn't.
  dimension: Text?,
  // What's in the first round brackets, wherever they are, with only its case changed. The plain
  // numbers of a compared column are converted from this unit.
  unit_in_brackets: Text,
  // What the heading ends in, as "Bore [in]", "Length_mm" and "Reach (in.)" do. The plain numbers
  // of an `other` column are converted from this unit. In a compared column it converts nothing,
  // but like the other it keeps a number from being bare, so that 24 is sure beside 24V.
  trailing_unit: Text,
  // Whether it would have another role if the clerk had named no columns.
  is_reassigned: Bool = false,
}

pub type Catalog {
  pub readonly columns: List<Column>,
  pub readonly records: List<Record>,
  pub readonly number_column: Size,
  pub readonly dialect: Dialect,
}

// A parts file as it's written, before its columns are given their roles.
pub data Sheet { names: List<Text>, records: List<Record>, dialect: Dialect }

// The columns that one command names.
pub data Headings {
  part_number: Text? = none,
  descriptions: List<Text> = [],
  others: List<Text> = [],
}

// The columns that the clerk has named so far. They go by position, since a heading can be typed in
// many ways.
pub data Naming {
  part_number: Size? = none,
  descriptions: List<Size> = [],
  others: List<Size> = [],
}

pub fn Naming.columns(self) -> List<Size> {
  var all = @descriptions + @others
  if @part_number is some(at) { all.push(at) }
  all
}

pub type Problem =
  | not_utf8
  | empty
  | malformed(csv.ParseError)
  | wrong_cell_count(line: Size, found: Size, expected: Size)
  | no_such_column(Text)
  | no_part_number
  | no_description
  | other_has_part_numbers(Text)
  | other_is_last_description(Text)
  | other_is_described(Text)

pub fn Problem.message(self) -> Text {
  match self {
    :not_utf8 => "it isn't UTF-8 text. Export it again as CSV UTF-8"
    :empty => "it's empty"
    :malformed(error) => "line {error.line}: {error.kind.message()}"
    :wrong_cell_count(line, found, expected) =>
      "line {line} has {found.with_noun("cell", "cells")}, but the heading row has {expected}"
    :no_such_column(name) => "it has no column called {name}"
    :no_part_number => "can't tell which column has the part numbers. Name it with --number"
    :no_description => "can't tell which column describes the parts. Name it with --description"
    :other_has_part_numbers(name) => "--other can't name {name}, which has the part numbers"
    :other_is_last_description(name) =>
      "--other can't name {name}, the last column that describes the parts"
    :other_is_described(name) => "--other and --description both name {name}"
  }
}

const byte_order_mark = "\u{feff}"

// The headings that are recognized, as `heading_key` spells them. Where several columns could hold
// the part number, the one that's listed first here wins.
const part_number_headings = [
  "partnumber", "partno", "partnum", "partnr", "partid", "partcode", "pn", "sku", "itemnumber",
  "itemno", "itemcode", "itemid", "materialnumber", "articlenumber", "stockcode", "number", "code",
  "id", "part", "item",
]

const dimension_headings = ["length", "width", "height", "thickness", "diameter"]

table role_of_heading(key: Str) -> Role {
  "description" or "desc" or "descr" or "name" or "title" or "shorttext" => :description
  "partname" or "itemname" or "partdescription" or "itemdescription" => :description
  "size" or "thread" or "dimensions" or "material" or "finish" or "grade" => :detail
  "color" or "colour" or "value" or "rating" or "voltage" or "package" => :detail
  "manufacturer" or "maker" or "mfr" or "mfg" or "brand" or "make" => :maker
  "mpn" or "manufacturerpartnumber" or "mfrpartnumber" or "mfrpartno" => :maker_number
  "mfgpartnumber" or "mfgpartno" or "mfrpn" or "makernumber" => :maker_number
  else => :other
}

// Keeps just the letters and digits, in lower case, so that "AB-12" and "ab 12" are spelled alike.
pub fn plain_spelling(text: Str) -> Text {
  var plain = ""
  for char in text_search.fold(text).chars {
    if char is 'a'..='z' | '0'..='9' or Int(char) >= 128 { plain.push_char(char) }
  }

  plain
}

// Leaves out a unit in brackets, as in "Length (mm)".
fn heading_key(heading: Str) -> Text { plain_spelling(heading.cut('(').0) }

// What a heading ends in, if that could be a unit, spelled as it would be read in a cell.
fn find_trailing_unit(heading: Str) -> Text? {
  text = unicode.trim(heading)
  is_bracketed = text.ends_with(")") or text.ends_with("]")
  written = if is_bracketed {
    try text[..text.size - 1].cut_last(if text.ends_with(")") { '(' } else { '[' }).1
  } else {
    unicode.split_suffix_where(text, char => not char.is_space() and char != '_').1
  }

  all = pieces.split(written)
  unit = try all.first()
  if written == text or all[1..].any(piece => piece.text is not "." | "²" | "³") { return none }

  // As in "Qty in" and "Price per m".
  could_be_word = unit.text == "in"
    or (written[unit.start..unit.end].char_list() is [only] and unicode.is_letter(only))
  if could_be_word and not is_bracketed { none } else { unit.text }
}

fn find_unit_in_brackets(heading: Str) -> Text? {
  (try heading.cut('(').1).cut(')').0.trim().lower_ascii()
}

fn Column.new(name: Str) -> Column {
  key = heading_key(name)
  is_dimension = dimension_headings.has(key)
  Column {
    name,
    role: if is_dimension { :detail } else { role_of_heading(key) },
    dimension: if is_dimension { key } else { none },
    unit_in_brackets: find_unit_in_brackets(name) else "",
    trailing_unit: find_trailing_unit(name) else "",
  }
}

fn find_named(names: [Text], wanted: Str) -> Size {
  names.find(wanted)
    else names.find_where(name => plain_spelling(name) == plain_spelling(wanted))
    else fail Problem.no_such_column(wanted)
}

// Goes by the headings alone.
fn find_number_column(names: [Text], skipped: [Size] = []) -> Size? {
  for key in part_number_headings {
    for at, name in names {
      if heading_key(name) == key and not skipped.has(at) { return at }
    }
  }

  none
}

fn has_description(columns: [Column]) -> Bool { columns.any(column => column.role is :description) }

// Also returns which column has the part numbers.
fn assign_roles(names: [Text], naming: Naming) -> (List<Column>, Size) {
  usual_number_column = find_number_column(names)
  number_column = naming.part_number else usual_number_column else fail Problem.no_part_number
  var columns = names.map(name => Column(name))
  for at, edit column in columns {
    usual: Role = if at == usual_number_column { :part_number } else { column.role }
    if naming.descriptions.has(at) { column.role = :description }
    if naming.others.has(at) { column.role = :other }
    if at == number_column { column.role = :part_number }
    column.is_reassigned = column.role != usual
  }

  if not has_description(columns) { fail Problem.no_description }
  (columns, number_column)
}

// Adds a command's columns to those that were named earlier, which give way where they clash. Fails
// unless the result makes a catalog.
pub fn Sheet.name_columns(self, headings: Headings, earlier: Naming = Naming {}) -> Naming {
  number = headings.part_number.map(wanted => find_named(@names, wanted))
  described = headings.descriptions.map(wanted => find_named(@names, wanted))
  others = headings.others.map(wanted => find_named(@names, wanted))
  if others.first_where(at => described.has(at)) is some(at) {
    fail Problem.other_is_described(@names[at])
  }

  var naming = copy earlier
  for at in described { naming.descriptions.push_unique(at) }
  naming.descriptions.retain(at => at != number)
  naming.others.retain(at => at != number and not described.has(at))
  if number is not none {
    naming.part_number = number
  } else if earlier.part_number is some(at) and described.has(at) {
    next = find_number_column(@names, naming.columns()) else fail Problem.no_part_number
    naming.part_number = next
  }

  var (columns, number_column) = assign_roles(@names, naming)
  for at in others {
    if at == number_column { fail Problem.other_has_part_numbers(@names[at]) }
    columns[at].role = :other
    if not has_description(columns) { fail Problem.other_is_last_description(@names[at]) }
    naming.descriptions.retain(column => column != at)
    naming.others.push_unique(at)
  }

  naming
}

pub fn Catalog.new(take sheet: Sheet, naming: Naming) -> Catalog {
  Sheet { names, records, dialect } = take sheet
  (columns, number_column) = assign_roles(names, naming)
  Catalog { columns, records, number_column, dialect }
}

// Inch marks, as in 1/2" pipe, often come without the quotes that CSV asks for.
const leniency = csv.Leniency { quotes: :allow_bare, allow_lone_cr: true }

const separators: [csv.Separator; 4] = [',', ';', '\t', '|']

// Picks the separator that makes the most headings. The rows below them aren't a safe guide, since
// a description may hold anything.
fn find_separator(text: Str) -> csv.Separator {
  var best = separators[0], most_headings = 0
  for separator in separators {
    repaired = csv.repair(text, separator, leniency)
    var reader = csv.reader(repaired, separator)
    has_headings = reader.next() catch _ { false }
    if has_headings and reader.row.size > most_headings {
      (best, most_headings) = (separator, reader.row.size)
    }
  }

  best
}

fn read_rows(text: Str, separator: csv.Separator) -> List<Record> {
  repaired = csv.repair(text, separator, leniency)
  var reader = csv.reader(repaired, separator), rows = List<Record>()
  while reader.next() catch e { fail Problem.malformed(e) } {
    rows.push(Record { line: reader.line, cells: reader.row })
  }

  rows
}

const line_breaks = ascii_set("\r\n")

// Goes by the first line break that isn't inside a heading, as one is in "Part\nnumber".
fn find_line_ending(text: [u8], headings: Record) -> LineEnding {
  var to_skip = 0
  if headings.line == 1 {
    to_skip = headings.cells.sum(cell => cell.bytes.count(byte => line_breaks.has(byte)))
  }

  for at, byte in text {
    if not line_breaks.has(byte) { continue }
    if to_skip > 0 {
      to_skip -= 1
    } else if byte == '\n' {
      return :lf
    } else {
      return if text.get(text.skip(at, "\r")) == '\n' { :crlf } else { :cr }
    }
  }

  :lf
}

pub fn read_sheet(contents: [u8]) -> Sheet {
  text = contents.utf8() else fail Problem.not_utf8
  separator = find_separator(text)
  var records = read_rows(text, separator)
  if records.is_empty() { fail Problem.empty }
  dialect = Dialect {
    separator,
    line_ending: find_line_ending(text, records[0]),
    has_byte_order_mark: text.starts_with(byte_order_mark),
  }

  names = records.remove(0).cells
  for record in records {
    if record.cells.size != names.size {
      fail Problem.wrong_cell_count(record.line, record.cells.size, names.size)
    }
  }

  Sheet { names, records, dialect }
}

// Reads a catalog as a new review would have it.
pub fn parse(contents: [u8], headings: Headings = Headings {}) -> Catalog {
  sheet = read_sheet(contents)
  naming = sheet.name_columns(headings)
  Catalog(sheet, naming)
}

pub fn Catalog.cell(self, record: Size, column: Size) -> Str { @records[record].cells[column] }

pub fn Catalog.part_number(self, record: Size) -> Str { @cell(record, @number_column) }

// A record's part number, or its line if it has none.
pub fn Catalog.name(self, record: Size) -> Text {
  number = @part_number(record)
  if number.is_blank() { "line {@records[record].line}" } else { number }
}

// Names for some records that tell them apart, even if they share a part number.
pub fn Catalog.distinct_names(self, records: [Size]) -> List<Text> {
  var counts = Map<Text, Int>()
  for record in records { counts.increment(@name(record)) }
  records.map(record => {
    name = @name(record)
    if counts[name] > 1 { "{name} (line {@records[record].line})" } else { name }
  })
}

pub fn Catalog.names(self, pair: Pair) -> Text {
  @distinct_names([pair.first, pair.second]).join(" and ")
}

// All that a row says about its part, for a list.
pub fn Catalog.summarize(self, cells: [Text]) -> Text {
  var values = List<Text>()
  for at, column in @columns {
    value = unicode.trim(cells[at])
    if column.role is :description | :detail and not value.is_empty() { values.push(value) }
  }

  values.join(", ")
}

pub fn Catalog.description(self, record: Size) -> Text { @summarize(@records[record].cells) }

// Writes rows as the original file was written. Cells aren't altered in any way.
pub fn Dialect.write(self, rows: [List<Text>]) -> Text {
  var writer = csv.Writer.for_programs(@separator, line_ending: :lf)
  var text: Text = if @has_byte_order_mark { byte_order_mark } else { "" }
  for row in rows {
    writer.write_row(row)
    text.add(writer.take_text().trim_suffix("\n"))  // The writer has no way to end a row with CR.
    text.add(@line_ending.text)
  }

  text
}
