// Two records side by side, with the reasons for and against merging them.
import unicode
import extra/term_ui as ui
import extra/tui { Run, Style, StyledRange }
import ./app { App }
import ./desk { Desk, Focus, Status }
import ./likeness
import ./look
import ./pair { Pair }
import ./reasons { Mark, Tone }
import ./recheck { Change }
import ./review { Pick }
import ./warnings { Cause }

const max_name_width = 16

table status_note(status: Status) -> Str {
  :open      => ""
  :postponed => "You postponed this pair."
  :same      => "You accepted this pair."
  :joined    => "These are in one cluster through other pairs."
  :different => "You rejected this pair."
}

fn verdict_line(work: Desk, focus: Focus) {
  style = look.score_style(focus.score)
  ui.row(gap: 1, () => {
    ui.label(" {focus.score} {likeness.band(focus.score).name.upper_ascii()} ", style: Style {
      ..style,
      bold: true,
      reverse: true,
    })

    ui.progress_bar(focus.score, 100, style: style, width: :fixed(12))
    ui.label(status_note(work.status(focus.pair)), width: :fill)
  })
}

fn heading(work: Desk, focus: Focus, record: Size) -> Text {
  labels = work.decisions.labels
  size = focus.merged.members.count(member => labels[member] == labels[record])
  "Line {work.parts.records[record].line}{if size > 1 { ", in a cluster of {size}" } else { "" }}"
}

// A description is colored word by word, and any other value as a whole if the two differ.
fn value_runs(value: Str, other: Str, marks: [Mark], column: Size) -> List<Run> {
  if value.is_blank() { return [Run { text: "(blank)", style: look.muted }] }
  ranges = marks.filter(mark => mark.span.column == column).map(mark => {
    StyledRange { start: mark.span.start, end: mark.span.end, style: look.tone_style(mark.tone) }
  })

  if not ranges.is_empty() { return tui.styled_runs(value, ranges) }
  [Run { text: value, style: if value == other { look.plain } else { look.differs } }]
}

fn field_row(work: Desk, focus: Focus, column: Size, is_selected: Bool, name_width: Size) {
  left = work.parts.cell(focus.pair.first, column)
  right = work.parts.cell(focus.pair.second, column)
  kept = focus.merged.value(work.parts, column)
  ui.row(gap: 1, () => {
    look.pointer(is_selected)
    ui.label(work.parts.columns[column].name, width: :fixed(name_width))
    look.bullet(left == kept and right != kept)
    ui.styled_text(value_runs(left, right, focus.explanation.left_marks, column), width: :fill)
    ui.separator()
    look.bullet(right == kept and left != kept)
    ui.styled_text(value_runs(right, left, focus.explanation.right_marks, column), width: :fill)
  })

  // Another record of the cluster may hold the value that survives.
  if kept != left and kept != right {
    ui.row(gap: 1, () => {
      ui.label("", width: :fixed(name_width + 2))
      look.bullet(true)
      source = Run {
        text: "  from {work.parts.name(focus.merged.sources[column])}",
        style: look.muted,
      }

      ui.styled_text([Run { text: look.or_blank(kept) }, source], width: :fill)
    })
  }
}

fn headings(work: Desk, focus: Focus, name_width: Size) {
  ui.row(gap: 1, style: look.muted, () => {
    ui.label("", width: :fixed(name_width + 4))
    ui.label(heading(work, focus, focus.pair.first), width: :fill)
    ui.label("", width: :fixed(3))
    ui.label(heading(work, focus, focus.pair.second), width: :fill)
  })
}

// Returns the selected field.
fn fields(work: Desk, focus: Focus, selected: Size) -> Size {
  widest = work.parts.columns.map(column => unicode.display_width(column.name)).max() else 0
  name_width = min(widest, max_name_width)
  headings(work, focus, name_width)
  ui.list("fields", work.parts.columns.size, selected, column => {
    field_row(work, focus, column, column == selected, name_width)
  })
}

table tone_sign(tone: Tone) -> Str {
  :agrees  => "+"
  :alike   => "~"
  :lone    => "?"
  :clashes => "!"
}

fn reason_line(tone: Tone, text: Str) {
  style = Style { ..look.tone_style(tone), underline: false }
  ui.row(gap: 1, () => {
    ui.label(tone_sign(tone), style: style)
    ui.text(text, style: if tone is :clashes { style } else { look.plain }, width: :fill)
  })
}

fn quoted(value: Str) -> Text {
  if value.is_empty() { "blank" } else { "\"{value}\"" }
}

fn earlier_value(work: Desk, pair: Pair, change: Change, shown: Str) -> Text {
  names = work.parts.distinct_names([pair.first, pair.second])
  "{names[if change.record == pair.first { 0 } else { 1 }]} was {quoted(shown)} under {change.heading}"
}

fn clause(cause: Cause) -> Text {
  match cause {
    :called_different => "which you called different"
    :mismatch => "whose sizes or kinds differ"
    :makers(difference) => "whose {difference.noun} differ"
  }
}

fn reason_lines(work: Desk, focus: Focus) {
  if focus.recheck is not none {
    reason_line(:lone, "You accepted this pair before, but it has changed. v shows how in full")
  }

  for warning in focus.warnings {
    reason_line(
      :clashes,
      "Accepting would join {work.parts.names(warning.pair)}, {clause(warning.cause)}",
    )
  }

  // However much has changed, it doesn't crowd out what speaks against the match.
  all = focus.explanation.reasons
  clash_count = all.partition_point(reason => reason.tone is :clashes)
  for reason in all[..clash_count] { reason_line(reason.tone, reason.text) }
  for change in focus.recheck?.changes else [] {
    reason_line(:lone, earlier_value(work, focus.pair, change, change.excerpt()))
  }

  for reason in all[clash_count..] { reason_line(reason.tone, reason.text) }
}

pub fn show(edit state: App, now: Moment) {
  focus = state.desk.focus else return
  var field = state.field
  verdict_line(state.desk, focus)
  ui.with_size((_, rows) => {
    ui.panel("Where values differ, ● marks the one that survives", height: :fill, () => {
      field = fields(state.desk, focus, state.field)
    })

    // The reasons never crowd out the records.
    ui.panel(
      "Why",
      height: :at_most(rows / 2),
      padding: (1, 0),
      () => reason_lines(state.desk, focus),
    )
  })

  state.field = field

  pair = focus.pair
  if ui.is_pressed(:left) { state.desk.pick(Pick { column: field, record: pair.first }) }
  if ui.is_pressed(:right) { state.desk.pick(Pick { column: field, record: pair.second }) }
  if ui.is_pressed(:char('y')) { state.desk.answer(:same, now) }
  if ui.is_pressed(:char('n')) { state.desk.answer(:different, now) }
  if ui.is_pressed(:char('p')) { state.desk.answer(:later, now) }
}

// Shows the selected field alone, so that its values can be scrolled through. If the pair is asked
// again, all of its changes follow, since some may be in columns that are gone.
pub fn show_field(state: App) {
  focus = state.desk.focus else return
  ui.panel(state.desk.parts.columns[state.field].name, height: :fill, () => {
    headings(state.desk, focus, name_width: 0)
    ui.scroll("whole field", () => {
      field_row(state.desk, focus, state.field, is_selected: false, name_width: 0)
      for change in focus.recheck?.changes else [] {
        ui.separator()
        ui.text(
          "{earlier_value(state.desk, focus.pair, change, change.was)}, and became {quoted(change.now)}"
        )
      }
    })
  })
}
