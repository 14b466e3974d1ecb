// Works out which of many pairs can be accepted in turn, with nobody looking at each.
//
// A pair is held back if its screen would warn that accepting it joins two records which were
// called different, which contradict each other, or whose makers or maker's numbers differ.
import ./makers { Makers }
import ./outlines { Outlines }
import ./pair { Pair }
import ./profile { Profile }
import ./review { Review }

// The pairs that are neither accepted nor held back were joined by their turn.
pub data Plan { accepted: List<Pair> = [], held_back_count: Size = 0 }

// The clusters as they grow. Of two that are joined, the larger keeps its label, so that no record
// is moved or looked at often.
type Clusters {
  labels: List<Size>,
  // These three go by label. A cluster gets its outlines and makers when they're first needed.
  members: List<List<Size>>,
  outlines: Map<Size, Outlines> = Map(),
  makers: Map<Size, Makers> = Map(),
  // The records that each one was called different from.
  apart: Map<Size, List<Size>>,
  // The labels of clusters that were found to bring a warning, as they will however they grow.
  barred: Set<Pair> = Set(),
}

fn Clusters.new(decisions: Review) -> Clusters {
  var members = List.filled(decisions.labels.size, List<Size>()), apart = Map<Size, List<Size>>()
  for record, label in decisions.labels { members[label].push(record) }
  for pair, ruling in decisions.rulings {
    if ruling.verdict is not :different { continue }
    apart.get_or_insert(pair.first, []).push(pair.second)
    apart.get_or_insert(pair.second, []).push(pair.first)
  }

  Clusters { labels: decisions.labels, members, apart }
}

fn Clusters.is_joined(self, pair: Pair) -> Bool { @labels[pair.first] == @labels[pair.second] }

fn Clusters.are_called_different(self, smaller: Size, larger: Size) -> Bool {
  @members[smaller].any(record => {
    @apart.get(record) is some(others) and others.any(other => @labels[other] == larger)
  })
}

// Returns false, and joins nothing, if the pair brings a warning.
fn Clusters.join(edit self, profiles: [Profile], pair: Pair) -> Bool {
  (a, b) = (@labels[pair.first], @labels[pair.second])
  if @barred.has(Pair.of(a, b)) { return false }
  (smaller, larger) = if @members[a].size < @members[b].size { (a, b) } else { (b, a) }
  if not @outlines.has(larger) {
    @outlines[larger] = Outlines(profiles, @members[larger])
    @makers[larger] = Makers(profiles, @members[larger])
  }

  if @are_called_different(smaller, larger)
      or @makers[larger].find_clash(profiles, @members[smaller]) is not none
      or @outlines[larger].find_mismatch(profiles, @members[smaller], except: pair) is not none {
    @barred.add(Pair.of(a, b))
    return false
  }

  moved = replace(edit @members[smaller], [])
  for record in moved { @labels[record] = larger }
  _ = @outlines.swap_remove(smaller)
  @outlines[larger].add(profiles, moved)
  _ = @makers.swap_remove(smaller)
  @makers[larger].add(profiles, moved)
  @members[larger].append(moved)
  true
}

pub fn plan(decisions: Review, profiles: [Profile], pairs: [Pair]) -> Plan {
  claim every pair in result.accepted { pairs.has(pair) }

  var clusters = Clusters(decisions), outcome = Plan {}
  for pair in pairs {
    if clusters.is_joined(pair) { continue }
    if clusters.join(profiles, pair) {
      outcome.accepted.push(pair)
    } else {
      outcome.held_back_count += 1
    }
  }

  outcome
}
