// Finds the records that may be exact duplicates of an earlier one, however many others resemble
// them.
//
// Those have the same duplicate key. They needn't all be one part, as 20x3 and 3x20 aren't, so a
// record is scored against several of them.
import ./identity { Identifier }
import ./profile { Profile }
import ./sameness { Measuring }

// How many records are taken from each of two lists. Some limit has to keep a large group from
// being compared pair by pair, and with this one the two come to about as many as the 25 neighbors
// that a record gets from the index.
const latest_to_score = 12

// A record that differs from an earlier one only in its part number is scored against just that
// one. Any other is scored against the latest before it in its group, and the latest with its
// layout, so that the rest can't crowd those out.
fn choose_in_group(
  profiles: [Profile],
  group: [Size],
  measuring: Measuring,
  edit found: [List<Size>],
) {
  var firsts = Map<Profile, Size>(), earlier = List<Size>(), by_layout = Map<Text, List<Size>>()
  for record in group {
    var unnumbered = copy profiles[record]
    unnumbered.identity.part_number = Identifier {}
    first = firsts.get_or_insert(unnumbered, record)
    if first != record {
      found[record].push_unique(first)
      continue
    }

    edit alike = by_layout.get_or_insert(sameness.layout_key(profiles[record], measuring), [])
    for other in earlier.last_items(latest_to_score) { found[record].push_unique(other) }
    for other in alike.last_items(latest_to_score) { found[record].push_unique(other) }
    earlier.push(record)
    alike.push(record)
  }
}

// For each record, the earlier ones to score it against.
pub fn find(profiles: [Profile]) -> List<List<Size>> {
  var found = List.filled(profiles.size, List<Size>())
  for measuring in Measuring.all {
    var groups = Map<Text, List<Size>>()
    for record, one in profiles {
      groups.get_or_insert(sameness.duplicate_key(one, measuring), []).push(record)
    }

    for _, group in groups {
      if group.size > 1 { choose_in_group(profiles, group, measuring, edit found) }
    }
  }

  found
}
