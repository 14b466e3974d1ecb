// What the ranking knows about one record.
import ./catalog { Catalog, plain_spelling }
import ./measures { Measure }
import ./pieces
import ./words

// Where in its record a word or a size was written, so that it can be quoted and colored.
pub data Span { column: Size, start: Size, end: Size }

pub data Word { text: Text, span: Span }
pub data GivenSize { measure: Measure, span: Span }

// The last three are spelled plainly, and are empty if the record doesn't give them.
pub data Profile {
  words: List<Word> = [],
  sizes: List<GivenSize> = [],
  // The sizes in columns such as Length, which are also compared column by column.
  details: List<GivenSize> = [],
  part_number: Text = "",
  maker: Text = "",
  maker_number: Text = "",
}

// What people type in a cell that they can't fill in. Two of these don't make a match.
const placeholders = ["na", "none", "null", "unknown", "tbd", "generic", "various", "0"]

fn identifier(cell: Str) -> Text {
  plain = plain_spelling(cell)
  if placeholders.has(plain) { "" } else { plain }
}

fn Profile.has_word(self, text: Str) -> Bool { @words.any(word => word.text == text) }

fn Profile.add_text(edit self, column: Size, cell: Str, is_detail: Bool) {
  all = pieces.split(cell)
  var is_in_size = List.filled(all.size, false)
  earlier_count = @sizes.size
  for found in measures.find_all(all) {
    for at in found.first..found.end { is_in_size[at] = true }

    span = Span { column, start: all[found.first].start, end: all[found.end - 1].end }
    given = GivenSize { measure: found.measure, span }
    if is_detail { @details.push(given) }

    // A column such as Thread often repeats what the description says.
    is_repeat = @sizes[..earlier_count].any(size => size.measure.agrees_with(found.measure))
    if not is_repeat { @sizes.push(given) }
  }

  for at, piece in all {
    if piece.kind is not :letters or is_in_size[at] { continue }
    span = Span { column, start: piece.start, end: piece.end }
    for text in words.meanings(piece.text) {
      if not @has_word(text) { @words.push(Word { text, span }) }
    }
  }
}

pub fn Profile.new(parts: Catalog, record: Size) -> Profile {
  var profile = Profile {}
  for at, column in parts.columns {
    cell = parts.cell(record, at)
    match column.role {
      :description => profile.add_text(at, cell, is_detail: false)
      :detail => profile.add_text(at, cell, is_detail: true)
      :part_number => profile.part_number = identifier(cell)
      :maker => if profile.maker.is_empty() { profile.maker = identifier(cell) }
      :maker_number => if profile.maker_number.is_empty() {
        profile.maker_number = identifier(cell)
      }
      :other => {}
    }
  }

  // "Stainless steel" says no more than "stainless".
  if profile.has_word("stainless") { profile.words.retain(word => word.text != "steel") }
  profile
}

test "a record's words and sizes come from its description and its details" {
  parts = catalog.parse(
    "sku,name,thread,material,mfr,mpn,bin\nA-1,BLT HX M8x40,M8,stainless steel,N/A,hb 8/40,C7"
  )
  profile = Profile(parts, 0)
  expect profile.words.map(word => word.text) == ["bolt", "hex", "stainless"]
  expect profile.sizes.map(size => size.measure.number) == ["8", "40"]
  expect profile.sizes[1].span == Span { column: 1, start: 10, end: 12 }
  expect (profile.part_number, profile.maker, profile.maker_number) == ("a1", "", "hb840")
}
