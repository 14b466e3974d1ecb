// What speaks against joining two clusters, beyond what their pair's own reasons say.
//
// The screen shows a pair's warnings, and `a` leaves any pair that has one. Both go through every
// Check, so one that's added here counts for both.
import ./identity { MakerDifference }
import ./makers { Makers }
import ./outlines { Outlines }
import ./pair { Pair }
import ./profile { Profile }

// These are in the order that the screen lists them. `cost` ranks how long each can take.
table Check        | cost: Int {
  called_different | 1
  mismatch         | 3
  makers           | 2
}

const cheapest_first = Check.all.sorted_by(check => check.cost)

pub type Cause = called_different | mismatch | makers(MakerDifference)

// `pair` has a record from each of the two clusters.
pub data Warning { pair: Pair, cause: Cause }

// A cluster, arranged so that a record needn't be compared with every member.
pub type Index { size: Size, outlines: Outlines, makers: Makers }

pub fn Index.new(profiles: [Profile], members: [Size]) -> Index {
  Index {
    size: members.size,
    outlines: Outlines(profiles, members),
    makers: Makers(profiles, members),
  }
}

pub fn Index.add(edit self, profiles: [Profile], records: [Size]) {
  @size += records.size
  @outlines.add(profiles, records)
  @makers.add(profiles, records)
}

// The two clusters that accepting `pair` would join. One has these `records`, and `other` is the
// other one.
pub data Joining {
  pair: Pair,
  records: [Size],
  other: read Index,
  profiles: [Profile],
  labels: [Size],
  // The pairs that were called different, or at least all of those that have one of `records`.
  rejected: [Pair],
}

fn Joining.find_called_different(self) -> Pair? {
  sides = [@labels[@pair.first], @labels[@pair.second]]
  @rejected.first_where(
    one => one != @pair and sides.has(@labels[one.first]) and sides.has(@labels[one.second])
  )
}

fn Joining.run(self, check: Check) -> Warning? {
  match check {
    :called_different => Warning { pair: try @find_called_different(), cause: :called_different }
    // A record that gives no thread matches both M8 and M10, so the rest of each cluster counts.
    :mismatch => Warning {
      pair: try @other.outlines.find_mismatch(@profiles, @records, except: @pair),
      cause: :mismatch,
    }
    :makers => {
      // Two lone records need no warning, since their reasons say what differs.
      if @records.size == 1 and @other.size == 1 { return none }
      clash = try @other.makers.find_clash(@profiles, @records)
      Warning { pair: clash.pair, cause: :makers(clash.difference) }
    }
  }
}

pub fn Joining.has_warning(self) -> Bool { cheapest_first.any(check => @run(check) is not none) }

// Two records that were called different aren't also said to be a mismatch.
pub fn Joining.warnings(self) -> List<Warning> {
  all = Check.all.filter_map(check => @run(check))
  all.filter(
    one => one.cause is not :mismatch or not all.has(Warning { ..one, cause: :called_different })
  )
}
