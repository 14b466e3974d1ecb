// A list of pairs with their answers, from which any can be opened and answered again.
import extra/term_ui as ui
import extra/tui { Style }
import ./app { App }
import ./desk { Desk, Status }
import ./look
import ./ranking { Candidate }

table status_label(status: Status) -> (Str, Style) {
  :open      => ("to review", look.plain)
  :postponed => ("postponed", Style { color: :yellow })
  :same      => ("accepted", Style { color: :green })
  :joined    => ("joined", look.muted)
  :different => ("rejected", Style { color: :red })
}

fn pair_row(work: Desk, candidate: Candidate, is_selected: Bool) {
  (status, style) = status_label(work.status(candidate.pair))
  ui.row(gap: 1, () => {
    look.pointer(is_selected)
    ui.label(
      "{candidate.score}",
      style: look.score_style(candidate.score),
      align: :right,
      width: :fixed(3),
    )
    ui.label(status, style: style, width: :fixed(9))
    for record in [candidate.pair.first, candidate.pair.second] {
      ui.label("{work.parts.name(record)} {work.parts.description(record)}", width: :fill)
    }
  })
}

pub fn show(edit state: App) {
  selected = state.row
  var row = selected
  ui.panel("{state.listed.size.with_noun("pair", "pairs")}, likeliest first", height: :fill, () => {
    row = ui.list(
      "pairs",
      state.listed.size,
      selected,
      at => pair_row(state.desk, state.listed[at], at == selected),
    )
  })

  state.row = row
  if row < state.listed.size and ui.is_pressed(:enter) {
    state.desk.open(state.listed[row].pair)
    state.go_to_pair()
  }
}
