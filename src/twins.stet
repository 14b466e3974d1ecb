// Finds the records that say the same as an earlier one, however many others resemble them.
//
// Twins have the same words, sizes, maker and maker's number, and the same sizes under headings
// that aren't recognized. They needn't be one part, as 20x3 and 3x20 aren't, so a record is scored
// against several of its twins.
import ./cell { GivenSize }
import ./identity { Identifier }
import ./profile { Profile }

const twins_to_score = 12

// By its amount, 20 mm is the same as 2 cm, and by its number, as a plain 20.
type Spelling = amount | number

fn Spelling.spell(self, size: GivenSize) -> Text {
  measure = size.measure
  if self is :number or measure.kind is :number { return measure.number }
  "{measure.kind} {measure.amount}"
}

fn Spelling.list(self, sizes: [GivenSize]) -> Text {
  sizes.map(size => @spell(size)).sorted().join(",")
}

// This is the same for twins.
fn content_of(record: Profile, spelling: Spelling) -> Text {
  words = record.words.map(word => word.text).sorted().join(" ")
  asides = record.asides.map(one => (one.span.column, Spelling.amount.list(one.wording.sizes)))
  number = record.identity.maker_number
  "{words}|{spelling.list(record.sizes)}|{record.identity.maker}|{number.plain}|{number.splits}|{asides}"
}

// And this for the twins that give their sizes in the same order and columns. Units tell 5A from
// 250V in any order.
fn layout_of(record: Profile, spelling: Spelling) -> Text {
  var sizes = copy record.sizes
  if spelling is :amount { sizes.sort_by_int(size => Int(size.measure.kind)) }
  details = record.details.map(size => (size.span.column, spelling.spell(size)))
  threads = spelling.list(record.threads.map(thread => thread.size))
  "{sizes.map(size => spelling.spell(size))}|{details}|{threads}|{record.lone_xs.size}"
}

// A twin that differs from an earlier one only in its part number is scored against just that one.
// Any other is scored against the latest before it, and the latest with its layout, so that the
// rest can't crowd those out.
fn link_up(profiles: [Profile], twins: [Size], spelling: Spelling, edit found: [List<Size>]) {
  var firsts = Map<Profile, Size>(), earlier = List<Size>(), by_layout = Map<Text, List<Size>>()
  for record in twins {
    var unnumbered = copy profiles[record]
    unnumbered.identity.part_number = Identifier {}
    first = firsts.get_or_insert(unnumbered, record)
    if first != record {
      found[record].push_unique(first)
      continue
    }

    edit alike = by_layout.get_or_insert(layout_of(profiles[record], spelling), [])
    for other in earlier.last_items(twins_to_score) { found[record].push_unique(other) }
    for other in alike.last_items(twins_to_score) { found[record].push_unique(other) }
    earlier.push(record)
    alike.push(record)
  }
}

// For each record, the earlier twins to score it against.
pub fn find(profiles: [Profile]) -> List<List<Size>> {
  var found = List.filled(profiles.size, List<Size>())
  for spelling in Spelling.all {
    var groups = Map<Text, List<Size>>()
    for record, one in profiles {
      groups.get_or_insert(content_of(one, spelling), []).push(record)
    }

    for _, twins in groups {
      if twins.size > 1 { link_up(profiles, twins, spelling, edit found) }
    }
  }

  found
}
