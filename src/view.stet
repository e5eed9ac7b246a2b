// What the screen shows, and what each key does.
import extra/term_ui as ui
import extra/tui { Style }
import ./app { App }

const heading = Style { bold: true }

// This runs again after every key or timer, so the state only changes inside a handler.
pub fn show(edit app: App) {
  ui.column(gap: 1, padding: (2, 1), () => choose_roles(edit app))
}

fn choose_roles(edit app: App) {
  ui.label("Pick Up Your Cue: who are you playing?", style: heading)
  app.selected_role = ui.list("roles", app.script.roles.size, app.selected_role, role => {
    ui.label("[{if app.roles.has(role) { "x" } else { " " }}] {app.script.roles[role]}")
  })

  if ui.is_pressed(:char(' '), help: "take or drop a role") { app.toggle_role() }
  if ui.is_pressed(:char('q'), help: "quit") { ui.quit() }
  ui.key_help()
}
