// Works out which of many pairs can be accepted in turn, with nobody looking at each.
//
// A pair is held back if its screen would have a warning.
import ./pair { Pair }
import ./profile { Profile }
import ./review { Review }
import ./warnings { Index, Joining }

// The pairs that are neither accepted nor held back were joined by their turn.
pub data Plan { accepted: List<Pair> = [], held_back_count: Size = 0 }

// The clusters as they grow. Of two that are joined, the larger keeps its label, so that no record
// is moved or looked at often.
type Clusters {
  labels: List<Size>,
  // These two go by label. A cluster gets its index when that's first needed.
  members: List<List<Size>>,
  indexes: Map<Size, Index> = Map(),
  // Each record's pairs that were called different.
  rejected: Map<Size, List<Pair>>,
  // The labels of clusters that were found to bring a warning, as they will however they grow.
  barred: Set<Pair> = Set(),
}

fn Clusters.new(decisions: Review) -> Clusters {
  var members = List.filled(decisions.labels.size, List<Size>()), rejected = Map<Size, List<Pair>>()
  for record, label in decisions.labels { members[label].push(record) }
  for pair in decisions.rejected_pairs() {
    for record in [pair.first, pair.second] { rejected.get_or_insert(record, []).push(pair) }
  }

  Clusters { labels: decisions.labels, members, rejected }
}

fn Clusters.is_joined(self, pair: Pair) -> Bool { @labels[pair.first] == @labels[pair.second] }

fn Clusters.has_warning(
  self,
  profiles: [Profile],
  pair: Pair,
  smaller: Size,
  larger: Size,
) -> Bool {
  records = @members[smaller]
  var rejected = List<Pair>()
  for record in records {
    if @rejected.get(record) is some(pairs) { rejected.extend(pairs) }
  }

  Joining {
    pair,
    records,
    other: @indexes[larger],
    profiles,
    labels: @labels,
    rejected,
  }.has_warning()
}

// Returns false, and joins nothing, if the pair brings a warning.
fn Clusters.join(edit self, profiles: [Profile], pair: Pair) -> Bool {
  (a, b) = (@labels[pair.first], @labels[pair.second])
  if @barred.has(Pair.of(a, b)) { return false }
  (smaller, larger) = if @members[a].size < @members[b].size { (a, b) } else { (b, a) }
  if not @indexes.has(larger) { @indexes[larger] = Index(profiles, @members[larger]) }
  if @has_warning(profiles, pair, smaller, larger) {
    @barred.add(Pair.of(a, b))
    return false
  }

  moved = replace(edit @members[smaller], [])
  for record in moved { @labels[record] = larger }
  _ = @indexes.swap_remove(smaller)
  @indexes[larger].add(profiles, moved)
  @members[larger].append(moved)
  true
}

pub fn plan(decisions: Review, profiles: [Profile], pairs: [Pair]) -> Plan {
  claim every pair in result.accepted { pairs.has(pair) }

  var clusters = Clusters(decisions), outcome = Plan {}
  for pair in pairs {
    if clusters.is_joined(pair) { continue }
    if clusters.join(profiles, pair) {
      outcome.accepted.push(pair)
    } else {
      outcome.held_back_count += 1
    }
  }

  outcome
}
