// What the clerk saves: the clean catalog, the map of part numbers, and an account of each merge.
import json
import ./catalog { Catalog }
import ./merge { Cluster }
import ./review { Decision, Review }

pub data File { name: Text, contents: Text }

// `repeated_numbers` counts the part numbers that are still on more than one row.
pub data CleanCopy { files: List<File>, row_count: Size, repeated_numbers: Size }

fn catalog_text(parts: Catalog, clusters: [Cluster]) -> Text {
  var rows: List<List<Text>> = [parts.columns.map(column => column.name)]
  for cluster in clusters { rows.push(cluster.cells(parts)) }
  parts.dialect.write(rows)
}

// The positions settle which record is meant if the original repeats a part number or lacks one.
// `clean_row` counts the headings as row 1, as a spreadsheet does.
fn map_text(parts: Catalog, clusters: [Cluster]) -> Text {
  var rows = List.filled(parts.records.size, List<Text>())
  for at, cluster in clusters {
    survivor = cluster.sources[parts.number_column]
    for record in cluster.members {
      outcome = if cluster.members.size == 1 {
        "unchanged"
      } else if record == survivor {
        "survivor"
      } else {
        "merged"
      }

      rows[record] = [
        parts.part_number(record),
        parts.part_number(survivor),
        outcome,
        "{parts.records[record].line}",
        "{at + 2}",
      ]
    }
  }

  rows.insert(0, [
    "old_part_number", "surviving_part_number", "outcome", "original_line", "clean_row",
  ])
  parts.dialect.write(rows)
}

pub fn cite(parts: Catalog, record: Size) -> Text {
  "{json.quote(parts.part_number(record))} (line {parts.records[record].line})"
}

fn account_of(parts: Catalog, cluster: Cluster, accepted: [Decision]) -> Text {
  var text = "{cite(parts, cluster.sources[parts.number_column])} stands for {cluster.members.size} records\n"
  for decision in accepted {
    text.add(
      "  accepted {cite(parts, decision.pair.first)} = {cite(parts, decision.pair.second)} at {decision.at}\n"
    )
    for pair in decision.withdrawn {
      text.add(
        "    which settled a conflict by taking back the answer on {cite(parts, pair.first)} and {cite(parts, pair.second)}\n"
      )
    }
  }

  for column, source in cluster.sources {
    kept = parts.cell(source, column)
    if cluster.members.all(record => parts.cell(record, column) == kept) { continue }
    text.add(
      "  {parts.columns[column].name}\n    kept    {json.quote(kept)} from {cite(parts, source)}\n"
    )
    for record in cluster.members {
      value = parts.cell(record, column)
      if value != kept and not value.is_empty() {
        text.add("    dropped {json.quote(value)} from {cite(parts, record)}\n")
      }
    }
  }

  text
}

fn merges_text(parts: Catalog, decisions: Review, clusters: [Cluster]) -> Text {
  var accepted = List.filled(parts.records.size, List<Decision>())
  for at, step in decisions.steps {
    if step is :decide(decision)
        and decision.verdict is :same
        and decisions.rulings.get(decision.pair)?.step == at {
      accepted[decisions.labels[decision.pair.first]].push(decision)
    }
  }

  var text = "{parts.records.size.with_noun("record", "records")} became {clusters.size}.\n"
  for cluster in clusters {
    if cluster.members.size == 1 { continue }
    text.add("\n{account_of(parts, cluster, accepted[decisions.labels[cluster.members[0]]])}")
  }

  text
}

fn count_repeated_numbers(parts: Catalog, clusters: [Cluster]) -> Size {
  var counts = Map<Text, Int>()
  for cluster in clusters { counts.increment(cluster.value(parts, parts.number_column)) }
  counts.count((number, count) => count > 1 and not number.is_blank())
}

pub fn CleanCopy.new(parts: Catalog, decisions: Review) -> CleanCopy {
  clusters = merge.clusters(parts, decisions)
  CleanCopy {
    files: [
      File { name: "catalog.csv", contents: catalog_text(parts, clusters) },
      File { name: "part-map.csv", contents: map_text(parts, clusters) },
      File { name: "merges.txt", contents: merges_text(parts, decisions, clusters) },
    ],
    row_count: clusters.size,
    repeated_numbers: count_repeated_numbers(parts, clusters),
  }
}
