// How things look on more than one screen.
import unicode
import extra/term_ui as ui
import extra/tui { Run, Style }
import ./marks { Grade }

pub const heading = Style { bold: true }
pub const muted = Style { dim: true }
pub const warning = Style { color: :yellow }

pub table grade_style(grade: Grade) -> Style {
  :mistaken       => Style { color: :red, bold: true }
  :prompted       => Style { color: :magenta, bold: true }
  :early or :late => Style { color: :yellow, bold: true }
  :on_cue         => Style { color: :green, bold: true }
}

// A long title gets a second row, which keeps its end, since that tells an act's scenes apart.
pub fn title_label(title: Str, style: Style = Style {}) {
  ui.with_size(height: :fit, (columns, _) => {
    first_row = tui.wrap([Run { text: title }], max(columns, 1)).first() else return
    start = first_row.map(run => run.text).join("")
    rest = title.trim_prefix(start)
    ui.label(start.trim_end(), style: style)
    if not rest.is_empty() {
      ui.label(unicode.truncate_start(rest, columns), style: style)
    }
  })
}
