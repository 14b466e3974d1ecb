// The frame around every screen, and the keys that work on most of them.
import extra/term_ui as ui
import extra/tui { Style }
import ./app { App }
import ./cluster_screen
import ./conflict_screen
import ./look
import ./pair_screen
import ./queue_screen

fn counted(count: Int, noun: Str) -> Text {
  "{count.with_commas()} {noun}{if count == 1 { "" } else { "s" }}"
}

fn title_bar(state: App) {
  progress = state.desk.progress
  ui.row(gap: 2, padding: (1, 0), style: Style { reverse: true }, () => {
    ui.label(state.title, style: look.strong, width: :fill)
    ui.label("{progress.open.with_commas()} to review")
    ui.label("{progress.postponed.with_commas()} postponed")
    ui.label(
      "{counted(state.desk.parts.records.size, "record")} → {counted(parts_left(state), "part")}"
    )
  })
}

fn parts_left(state: App) -> Int {
  state.desk.parts.records.size - state.desk.progress.merged_away
}

fn finished(state: App) {
  ui.panel("", height: :fill, () => {
    ui.spacer()
    headline = if state.desk.queue.is_empty() {
      "No likely duplicates were found."
    } else {
      "Every pair has been reviewed."
    }

    ui.text(headline, style: look.strong, align: :center)
    ui.text(
      "Press s to save a clean catalog of {parts_left(state).with_noun("part", "parts")}.",
      align: :center,
    )
    ui.spacer()
  })
}

fn status_line(state: App) {
  match state.save_failure {
    some(reason) => ui.text("Your review isn't saved: {reason}", style: look.alarm)
    none => if state.desk.notice.is_empty() { ui.label("") } else { ui.text(state.desk.notice) }
  }
}

fn show_pair(edit state: App, now: Moment) {
  var last_row = List<(Str, Str)>()
  if state.desk.focus is none {
    finished(state)
    status_line(state)
  } else {
    pair_screen.show(edit state, now)
    status_line(state)
    look.keys([
      ("y", "accept"),
      ("n", "reject"),
      ("p", "postpone"),
      ("a", "accept all sure"),
      ("↑↓", "field"),
      ("←→", "keep left/right"),
    ])
    last_row.push(("v", "view in full"))
    if ui.is_pressed(:char('v')) { state.screen = :pair_field }
  }

  last_row.extend([
    ("u", "undo"),
    ("l", "list pairs"),
    ("c", "clusters"),
    ("s", "save a clean copy"),
    ("q", "quit"),
  ])
  look.keys(last_row)
  if ui.is_pressed(:char('a')) { state.desk.accept_sure_pairs(now) }
}

fn show_queue(edit state: App) {
  queue_screen.show(edit state)
  status_line(state)
  look.keys([("↑↓", "choose"), ("Enter", "open, to answer it again"), ("Esc", "back")])
  if ui.is_pressed(:escape) { state.go_to_pair() }
}

fn show_clusters(edit state: App) {
  cluster_screen.show_list(edit state)
  status_line(state)
  look.keys([("↑↓", "choose"), ("Enter", "open"), ("Esc", "back")])
  if ui.is_pressed(:escape) { state.go_to_pair() }
}

fn show_cluster(edit state: App) {
  cluster_screen.show_cluster(edit state)
  status_line(state)
  look.keys([
    ("↑↓", "field"),
    ("←→", "keep another value"),
    ("v", "view in full"),
    ("u", "undo"),
    ("l", "its pairs, to split it"),
    ("Esc", "back"),
  ])
  if ui.is_pressed(:char('v')) { state.screen = :cluster_field }
  if ui.is_pressed(:escape) { state.screen = :clusters }
}

fn show_field(edit state: App) {
  is_pair = state.screen is :pair_field
  if is_pair { pair_screen.show_field(state) } else { cluster_screen.show_field(state) }
  status_line(state)
  look.keys([
    ("↑↓", "scroll"),
    ("PgUp PgDn", "page"),
    ("Home End", "top or bottom"),
    ("Esc", "back"),
  ])
  if ui.is_pressed(:escape) {
    state.screen = if is_pair { :pair } else { :cluster }
  }
}

// This runs again after every key, so the state changes only inside a handler.
pub fn show(edit state: App, now: Moment) {
  title_bar(state)
  if state.desk.dispute is not none {
    conflict_screen.show(edit state)
    look.keys([("↑↓", "choose"), ("Enter", "take it back"), ("Esc", "change nothing")])
    return
  }

  match state.screen {
    :pair => show_pair(edit state, now)
    :queue => show_queue(edit state)
    :clusters => show_clusters(edit state)
    :cluster => show_cluster(edit state)
    :pair_field | :cluster_field => show_field(edit state)
  }

  if ui.is_pressed(:char('u')) { state.undo() }
  if ui.is_pressed(:char('l')) { state.go_to_queue() }
  if ui.is_pressed(:char('c')) { state.go_to_clusters() }
  if ui.is_pressed(:char('s')) { state.wants_clean_copy = true }
  if ui.is_pressed(:char('q')) { ui.quit() }
}
