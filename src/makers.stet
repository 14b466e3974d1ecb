// Finds two records, one in each of two clusters, whose makers or maker's numbers would keep their
// own pair from being sure.
//
// A large cluster has few makers and numbers, so a few of its records stand for the rest.
import ./identity { Identifier, MakerDifference }
import ./pair { Pair }
import ./profile { Profile }

pub data MakerClash { pair: Pair, difference: MakerDifference }

// A shared part number can excuse a slip in a maker's name. So each maker and maker's number has up
// to two samples, with different part numbers, since no record shares both.
pub type Makers {
  samples: List<Size> = [],
  part_numbers: Map<(Text, Identifier), List<Identifier>> = Map(),
}

pub fn Makers.new(profiles: [Profile], records: [Size]) -> Makers {
  var makers = Makers {}
  makers.add(profiles, records)
  makers
}

pub fn Makers.add(edit self, profiles: [Profile], records: [Size]) {
  for record in records {
    one = profiles[record].identity
    if one.maker.is_empty() and one.maker_number.plain.is_empty() { continue }
    edit sampled = @part_numbers.get_or_insert((one.maker, one.maker_number), [])
    if sampled.size < 2 and not sampled.has(one.part_number) {
      sampled.push(one.part_number)
      @samples.push(record)
    }
  }
}

// Finds the first of `others` that clashes with one of these records.
pub fn Makers.find_clash(self, profiles: [Profile], others: [Size]) -> MakerClash? {
  for a in Makers(profiles, others).samples {
    for b in @samples {
      if identity.find_maker_difference(profiles[a].identity, profiles[b].identity)
          is some(difference) {
        return MakerClash { pair: Pair.of(a, b), difference }
      }
    }
  }

  none
}
