// The clusters, and one cluster's fields. A cluster is shown a field at a time, with each distinct
// value once, so that one of hundreds of records is as easy to read as one of three.
import extra/term_ui as ui
import extra/tui
import ./app { App }
import ./desk { Desk }
import ./look
import ./merge { Cluster }
import ./review { Pick }

// More names than these wouldn't fit on a row.
const max_names = 20

fn cluster_row(work: Desk, cluster: Cluster, is_selected: Bool) {
  ui.row(gap: 1, () => {
    look.pointer(is_selected)
    ui.label("{cluster.members.size} records", style: look.muted, align: :right, width: :fixed(12))
    ui.label(
      "{work.parts.name(cluster.sources[work.parts.number_column])}  {work.parts.summarize(cluster.cells(work.parts))}",
      width: :fill,
    )
  })
}

pub fn show_list(edit state: App) {
  selected = state.cluster
  var row = selected
  ui.panel(
    "{state.clusters.size.with_noun("cluster", "clusters")}, largest first",
    height: :fill,
    () => {
      if state.clusters.is_empty() { ui.text("A cluster starts when you accept a pair.") }
      row = ui.list(
        "clusters",
        state.clusters.size,
        selected,
        at => cluster_row(state.desk, state.clusters[at], at == selected),
      )
    },
  )

  state.cluster = row
  if row < state.clusters.size and ui.is_pressed(:enter) { state.screen = :cluster }
}

// The members that have each value that could survive in a column.
fn choices(work: Desk, cluster: Cluster, column: Size) -> List<List<Size>> {
  var holders = Map<Text, List<Size>>()
  for record in cluster.members {
    if work.can_survive(Pick { column, record }) {
      holders.get_or_insert(work.parts.cell(record, column), []).push(record)
    }
  }

  holders.values()
}

fn field_row(work: Desk, cluster: Cluster, column: Size, is_selected: Bool) {
  count = choices(work, cluster, column).size
  ui.row(gap: 1, () => {
    look.pointer(is_selected)
    ui.label(work.parts.columns[column].name, width: :fixed(16))
    ui.text(look.or_blank(cluster.value(work.parts, column)), width: :fill)
    if count > 1 { ui.label("{count} values", style: look.differs) }
  })
}

fn choice_row(work: Desk, holders: [Size], column: Size, is_kept: Bool) {
  names = holders.first_items(max_names).map(record => work.parts.name(record)).join(", ")
  ui.row(gap: 1, () => {
    look.bullet(is_kept)
    ui.text(look.or_blank(work.parts.cell(holders[0], column)), width: :weighted(2))
    ui.label(
      if holders.size > 1 { "{holders.size}× {names}" } else { names },
      style: look.muted,
      width: :fill,
    )
  })
}

pub fn show_cluster(edit state: App) {
  cluster = state.clusters[state.cluster]
  selected = state.field
  var column = selected
  ui.panel("The merged record of this cluster of {cluster.members.size}", height: :fill, () => {
    column = ui.list(
      "merged fields",
      cluster.sources.size,
      selected,
      at => field_row(state.desk, cluster, at, at == selected),
    )
  })

  state.field = column
  values = choices(state.desk, cluster, column)
  kept = values.find_where(holders => holders.has(cluster.sources[column]))
  ui.panel(state.desk.parts.columns[column].name, height: :fill, () => {
    _ = ui.list(
      "values",
      values.size,
      kept else 0,
      takes_focus: false,
      at => choice_row(state.desk, values[at], column, at == kept),
    )
  })

  for (key, step) in [(tui.Key.left, -1), (tui.Key.right, 1)] {
    if values.size > 1 and ui.is_pressed(key) {
      state.pick_in_cluster(Pick {
        column,
        record: values[((kept else 0) + step).floor_mod(values.size)][0],
      })
    }
  }
}

// Shows the selected field alone, so that its values can be scrolled through without picking one.
pub fn show_field(state: App) {
  (cluster, column) = (state.clusters[state.cluster], state.field)
  values = choices(state.desk, cluster, column)
  ui.panel(state.desk.parts.columns[column].name, height: :fill, () => {
    ui.scroll_list("whole values", values.size, at => {
      choice_row(state.desk, values[at], column, values[at].has(cluster.sources[column]))
    })
  })
}
