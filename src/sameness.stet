// The ways in which the search takes records to be the same. Records are the same in one of them if
// they have the same key. No key is a score, so each only chooses which records are compared.
//
// | Key         | Words        | Sizes                          | Also                            |
// | rough       | in any order | numbers, in any order          |                                 |
// | description | in any order | numbers and amounts, in order  |                                 |
// | duplicate   | in any order | numbers or amounts, any order  | maker, maker's number, asides   |
// | layout      |              | numbers or amounts, in order   | size columns, threads, lone xs  |
import ./cell { GivenSize }
import ./profile { Profile }

// By its amount, 20 mm is the same as 2 cm, and by its number, as a plain 20.
pub type Measuring = by_amount | by_number

fn Measuring.spell(self, size: GivenSize) -> Text {
  measure = size.measure
  if self is :by_number or measure.kind is :number { return measure.number }
  "{measure.kind} {measure.amount}"
}

pub fn Measuring.in_any_order(self, sizes: [GivenSize]) -> Text {
  sizes.map(size => @spell(size)).sorted().join(",")
}

fn words_in_any_order(record: Profile) -> Text {
  record.words.map(word => word.text[..]).sorted().join(" ")
}

// Records with the same rough key count as that much closer in the index.
pub fn rough_key(record: Profile) -> Text {
  "{words_in_any_order(record)}|{Measuring.by_number.in_any_order(record.sizes)}"
}

// Records with the same description may still be variants, whose maker or another column differs.
pub fn description_key(record: Profile) -> Text {
  var key = words_in_any_order(record)
  for size in record.sizes {
    key.add("|{size.measure.kind} {size.measure.number} {size.measure.amount}")
  }

  key
}

// Exact duplicates have the same key, by at least one way of measuring.
pub fn duplicate_key(record: Profile, measuring: Measuring) -> Text {
  sizes = measuring.in_any_order(record.sizes)
  asides =
    record.asides.map(one => (one.span.column, Measuring.by_amount.in_any_order(one.wording.sizes)))
  (maker, number) = (record.identity.maker, record.identity.maker_number)
  "{words_in_any_order(record)}|{sizes}|{maker}|{number.plain}|{number.splits}|{asides}"
}

// Among records with one duplicate key, this tells 20x3 from 3x20, and a width from a height. Units
// tell 5A from 250V in any order.
pub fn layout_key(record: Profile, measuring: Measuring) -> Text {
  var sizes = copy record.sizes
  if measuring is :by_amount { sizes.sort_by_int(size => Int(size.measure.kind)) }
  details = record.details.map(size => (size.span.column, measuring.spell(size)))
  threads = record.threads.map(thread => measuring.spell(thread.size)).sorted()
  "{sizes.map(size => measuring.spell(size))}|{details}|{threads}|{record.lone_xs.size}"
}
