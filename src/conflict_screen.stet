// Shows the answers that contradict each other, and has the clerk take one back.
import extra/term_ui as ui
import ./app { App }
import ./desk { Desk, Dispute }
import ./look
import ./pair { Pair }

// A longer chain is cut short, to leave room for the answers.
const max_chain_rows = 2

// `names` has one for each record of the chain.
fn name_in(dispute: Dispute, names: [Text], record: Size) -> Str {
  names[dispute.conflict.chain.find(record) else panic("a conflict's records are in its chain")]
}

fn verdict_item(work: Desk, dispute: Dispute, names: [Text], pair: Pair, is_selected: Bool) {
  is_apart = pair == dispute.conflict.apart
  time = if pair == dispute.decision.pair { "Just now" } else { "Earlier" }
  ui.row(gap: 1, () => {
    look.pointer(is_selected)
    style = if is_apart { look.alarm } else { look.tone_style(:agrees) }
    ui.label(
      "{time} you called these {if is_apart { "different" } else { "the same" }}",
      style: style,
    )
  })

  for record in [pair.first, pair.second] {
    ui.label("    {name_in(dispute, names, record)}  {work.parts.description(record)}")
  }
}

pub fn show(edit state: App) {
  dispute = state.desk.dispute else return
  pairs = dispute.pairs()
  names = state.desk.parts.distinct_names(dispute.conflict.chain)

  // It starts on the new answer, so that a stray Enter can't take back an earlier one.
  var choice: Size = state.choice else pairs.find(dispute.decision.pair) else 0
  ui.panel("Conflict", height: :fill, padding: (1, 0), border_style: look.alarm, () => {
    ui.text(
      "{names[0]} and {names[names.size - 1]} can't be both different and in one cluster.",
      style: look.strong,
    )
    ui.column(height: :at_most(max_chain_rows), () => ui.text(names.join(" = ")))
    ui.text("Which of these answers do you take back?")
    ui.separator()
    selected = choice
    choice = ui.list("verdicts", pairs.size, selected, at => {
      verdict_item(state.desk, dispute, names, pairs[at], at == selected)
    })
  })

  state.choice = choice
  if ui.is_pressed(:enter) {
    state.choice = none
    state.desk.settle(pairs[choice])
  } else if ui.is_pressed(:escape) {
    state.choice = none
    state.desk.drop_dispute()
  }
}
