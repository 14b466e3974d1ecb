// Decides whose value survives in each field of a cluster.
import unicode
import ./catalog { Catalog }
import ./review { Pick, Review }

fn filled_size(cell: Str) -> Int {
  if cell.is_blank() { 0 } else { unicode.trim(cell).char_count() }
}

// Without a pick, the longest description survives, since it has the fewest abbreviations. In any
// other column it's the earliest value that isn't blank, but the part numbers of an earlier
// review's `survivors` come before the rest.
fn usual_source(parts: Catalog, members: [Size], column: Size, survivors: Set<Size>) -> Size {
  require members.size > 0

  if column == parts.number_column {
    preferred = members.first_where(
      record => survivors.has(record) and not parts.part_number(record).is_blank()
    )
    if preferred is some(record) { return record }
  }

  var best = members[0]
  for record in members {
    (size, best_size) =
      (filled_size(parts.cell(record, column)), filled_size(parts.cell(best, column)))
    can_improve = best_size == 0 or parts.columns[column].role is :description
    if can_improve and size > best_size { best = record }
  }

  best
}

// Whether the pick at `at` is for one of these members, and no later one overrules it.
spec fn is_last_pick(picks: [Pick], at: Int, members: [Size]) -> Bool {
  0 <= at < picks.size and members.has(picks[at].record) and every later in at + 1..picks.size {
    picks[later].column != picks[at].column or not members.has(picks[later].record)
  }
}

// Whether a cluster has the value of the clerk's last pick among its members, in each column.
pub spec fn keeps_picks(cluster: Cluster, picks: [Pick]) -> Bool {
  every at, pick in picks {
    if pick.column < cluster.sources.size and is_last_pick(picks, at, cluster.members) {
      cluster.sources[pick.column] == pick.record
    }
  }
}

// Returns the member whose value survives in a column.
pub fn source(
  parts: Catalog,
  members: [Size],
  picks: [Pick],
  column: Size,
  survivors: Set<Size>,
) -> Size {
  require members.size > 0
  claim members.has(result)

  // The clerk's latest pick among these members wins.
  claim every at, pick in picks {
    is_latest = every later in picks[at + 1..] {
      later.column != column or not members.has(later.record)
    }

    if pick.column == column and members.has(pick.record) and is_latest { result == pick.record }
  }

  match picks.last_where(pick => pick.column == column and members.has(pick.record)) {
    some(pick) => pick.record
    none => usual_source(parts, members, column, survivors)
  }
}

// One row of the clean catalog. `sources` says which member each column's value comes from.
pub data Cluster { members: List<Size>, sources: List<Size> }

pub fn Cluster.new(
  parts: Catalog,
  take members: List<Size>,
  picks: [Pick],
  survivors: Set<Size>,
) -> Cluster {
  require members.size > 0
  claim result.members == old members and result.sources.size == parts.columns.size
  claim every record in result.sources { result.members.has(record) }
  claim keeps_picks(result, picks)

  sources =
    List.filled_by(parts.columns.size, column => source(parts, members, picks, column, survivors))
  Cluster { members, sources }
}

pub fn Cluster.value(self, parts: Catalog, column: Size) -> Str {
  parts.cell(@sources[column], column)
}

pub fn Cluster.cells(self, parts: Catalog) -> List<Text> {
  List.filled_by(@sources.size, column => copy @value(parts, column))
}

// Lists the records that have each label.
fn members_by_label(labels: [Size]) -> List<List<Size>> {
  claim result.size == labels.size
  claim every record, label in labels { label < result.size and result[label].has(record) }
  claim every label, members in result {
    every record in members { record < labels.size and labels[record] == label }
  }

  var groups = List.filled(labels.size, List<Size>())
  for record, label in labels { groups[label].push(record) }
  groups
}

spec fn is_within_one_cluster(cluster: Cluster, labels: [Size]) -> Bool {
  every record in cluster.members {
    every from in cluster.sources {
      record < labels.size and from < labels.size and labels[from] == labels[record]
    }
  }
}

// Whether a cluster's members are all of the records that have some label, and no others.
spec fn is_whole(cluster: Cluster, labels: [Size]) -> Bool {
  cluster.members.size > 0
    and every record in cluster.members { record < labels.size }
    and every record, label in labels {
      cluster.members.has(record) == (label == labels[cluster.members[0]])
    }
}

// Lists the picks for the records that have each label, in their order.
fn picks_by_label(picks: [Pick], labels: [Size]) -> List<List<Pick>> {
  claim result.size == labels.size
  claim every pick in picks { pick.record < labels.size }
  claim every label, own in result {
    own == picks.filter(pick => labels.get(pick.record) == label)
  }

  var groups = List.filled(labels.size, List<Pick>())
  for at, pick in picks {
    invariant every label, own in groups {
      own == picks[..at].filter(one => labels.get(one.record) == label)
    }

    groups[labels[pick.record]].push(pick)
  }

  groups
}

// Leaving out other clusters' picks changes nothing for this one.
proof fn other_picks_are_ignored(cluster: Cluster, picks: [Pick], labels: [Size], label: Size) {
  require every record in cluster.members { labels.get(record) == label }
  require keeps_picks(cluster, picks.filter(pick => labels.get(pick.record) == label))
  claim keeps_picks(cluster, picks)
}

// Returns every cluster, even of one record, in the order of their earliest records.
pub fn clusters(parts: Catalog, decisions: Review) -> List<Cluster> {
  // No record is lost.
  claim every record in 0..decisions.labels.size {
    any cluster in result { cluster.members.has(record) }
  }

  // Each value in a row comes from a record that the review has put with all of that row's members.
  claim every cluster in result { is_within_one_cluster(cluster, decisions.labels) }

  // A row stands for one whole cluster, and no cluster has two rows.
  claim every cluster in result { is_whole(cluster, decisions.labels) }
  claim every at, cluster in result {
    every earlier in result[..at] { not earlier.members.has(cluster.members[0]) }
  }

  // Each row has the values that the clerk picked last.
  claim every cluster in result {
    keeps_picks(cluster, decisions.steps.flat_map(step => review.picks_in(step)))
  }

  counted = decisions.picks()
  picks = picks_by_label(counted, decisions.labels)
  groups = members_by_label(decisions.labels)
  var all = List<Cluster>()
  for label, members in groups {
    invariant every record, own in decisions.labels {
      if own < label {
        any cluster in all { cluster.members.has(record) }
      }
    }

    invariant every cluster in all {
      is_whole(cluster, decisions.labels) and decisions.labels[cluster.members[0]] < label
    }

    if members.is_empty() { continue }
    cluster = Cluster(parts, members, picks[label], decisions.inherited.survivors)
    proof other_picks_are_ignored(cluster, counted, decisions.labels, label)
    all.push(cluster)
  }

  all
}
