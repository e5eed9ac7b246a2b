// What the screens show, and what each key does.
import extra/term_ui as ui
import ./app { App }
import ./notes { Note }
import ./stage_view
import ./styles { grade_style, heading, muted, title_label }

// On a shorter screen, the scene needs the five rows that would be left blank.
const min_rows_for_margins = 16

// This runs again after every key or timer, so the state only changes inside a handler.
pub fn show(edit app: App) {
  ui.with_size((_, rows) => {
    margin = if rows < min_rows_for_margins { 0 } else { 1 }
    ui.column(height: :fill, gap: margin, padding: (2, margin), () => {
      match app.screen {
        :cast => choose_roles(edit app)
        :menu => choose_exercise(edit app)
        :stage(_) => stage_view.show(edit app)
        :notes(_) => read_notes(edit app)
      }

      ui.key_help()
    })
  })
}

fn choose_roles(edit app: App) {
  roles = app.part.script.roles
  ui.label("Pick Up Your Cue: who are you playing?", style: heading)
  app.selected_role = ui.list("roles", roles.size, app.selected_role, role => {
    ui.label("[{if app.part.roles.has(role) { "x" } else { " " }}] {roles[role]}")
  })

  if ui.is_pressed(:char(' '), help: "take or drop a role") { app.toggle_role() }
  if ui.is_pressed(:enter, help: "go on") { app.confirm_roles() }
  if ui.is_pressed(:char('q'), help: "quit") { ui.quit() }
}

fn choose_exercise(edit app: App) {
  names = app.part.roles.map(role => app.part.script.roles[role]).join(" and ")
  ui.label("You're playing {names}. What shall we rehearse?", style: heading)
  selected = ui.list("menu", app.menu_size(), app.selected_row(), row => {
    (title, detail) = app.describe(app.choice_at(row))
    ui.row(gap: 2, () => {
      title_label(title)
      ui.label(detail)
    })
  })

  app.choice = app.choice_at(selected)

  show_warning(app)
  ui.text(
    "When you hear your cue, break in by typing the first three words of your speech, and then Enter. Your first letter is what's timed.",
    style: muted,
  )
  if ui.is_pressed(:enter, help: "start") { app.start() }
  if ui.is_pressed(:escape, help: "change roles") { app.screen = :cast }
  if ui.is_pressed(:char('q'), help: "quit") { ui.quit() }
}

fn read_notes(edit app: App) {
  :notes(notes) = app.screen else return
  ui.column(() => {
    ui.label("Notes on {app.describe(app.choice).0}", style: heading)
    ui.text(notes.tally)
    ui.text(trouble_tally(app.trouble_count))
    show_warning(app)
  })

  if notes.items.is_empty() {
    ui.text("No notes.", style: grade_style(:on_cue))
    ui.spacer()
  } else {
    ui.scroll_list("notes", notes.items.size, index => show_note(notes.items[index]))
  }

  if ui.is_pressed(:char('r'), help: "run it again") { app.start() }
  if ui.is_pressed(:escape, help: "menu") { app.screen = :menu }
  if ui.is_pressed(:char('q'), help: "quit") { ui.quit() }
}

fn show_warning(app: App) {
  if app.list.warning() is some(warning) { ui.text(warning, style: styles.warning) }
}

fn trouble_tally(count: Size) -> Text {
  if count == 0 { return "You have no trouble spots." }
  "You have {count.with_noun("trouble spot", "trouble spots")}."
}

fn show_note(note: Note) {
  ui.row(gap: 2, () => {
    style = grade_style(note.grade else :early)
    ui.label((note.grade?.label else "stray").upper_ascii(), style: style, width: :fixed(8))
    ui.column(width: :fill, () => {
      ui.text(note.place, style: muted)
      for line in note.lines { ui.text(line) }
      ui.label("")
    })
  })
}
