// The frame around every screen, and the keys that work on all of them.
import extra/term_ui as ui
import extra/tui { Style }
import ./app { App }
import ./dialogs
import ./squad_view

// This runs again after every key, so change the state only inside a handler.
pub fn show(edit state: App) {
  // A notice lasts until the next key.
  ui.intercept_keys(_ => {
    state.notice = none
    false
  })

  ui.label("Four on Court", style: Style { bold: true })
  squad_view.show(edit state)
  if state.dialog is none { dialogs.notice_line(state.notice) } else { ui.label("") }
  if ui.is_pressed(:char('q'), help: "quit") { ui.quit() }
  ui.key_help()
  dialogs.show(edit state)
}
