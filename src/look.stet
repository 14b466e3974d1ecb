// The styles and small widgets that the screens share.
import extra/term_ui as ui
import extra/tui { Run, Style }
import ./likeness { Band, Score }
import ./reasons { Tone }

pub const plain = Style {}
pub const muted = Style { dim: true }
pub const strong = Style { bold: true }
pub const accent = Style { color: :cyan, bold: true }
pub const differs = Style { color: :yellow }
pub const alarm = Style { color: :red, bold: true }

// Reverse video would garble the colors in a row, so a pointer marks the selection.
pub const theme = ui.Theme { selection: strong, inactive_selection: plain }

// Differences are underlined too, for a terminal without colors.
pub table tone_style(tone: Tone) -> Style {
  :agrees  => Style { color: :green }
  :alike   => Style { color: :cyan }
  :lone    => Style { color: :yellow, underline: true }
  :clashes => Style { color: :red, bold: true, underline: true }
}

pub table band_color(band: Band) -> tui.Color {
  :sure     => :green
  :likely   => :cyan
  :possible => :yellow
  :doubtful => :red
}

pub fn score_style(score: Score) -> Style { Style { color: band_color(likeness.band(score)) } }

pub fn pointer(is_selected: Bool) {
  ui.label(if is_selected { ">" } else { "" }, style: accent, width: :fixed(1))
}

// Marks the value that survives.
pub fn bullet(is_kept: Bool) {
  ui.label(if is_kept { "●" } else { "" }, style: accent, width: :fixed(1))
}

pub fn or_blank(value: Str) -> Str {
  if value.is_blank() { "(blank)" } else { value }
}

// Lists keys and what they do.
pub fn keys(entries: [(Str, Str)]) {
  var runs = List<Run>()
  for (key, action) in entries {
    // A line can't break at a no-break space, so each key stays beside its action.
    runs.push(Run { text: key, style: accent })
    runs.push(Run { text: " {action}".replace(" ", "\u{a0}") + "  " })
  }

  ui.styled_text(runs)
}
