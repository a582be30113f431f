// The frame around every screen, and the keys that work on all of them.
import extra/term_ui as ui
import extra/tui { Style }
import ./app { App, Screen }
import ./board_view
import ./card_view
import ./clock
import ./dialogs
import ./points
import ./squad_view

const program_name = "Four on Court"

// This runs again after every key, so change the state only inside a handler.
pub fn show(edit state: App) {
  // A notice lasts until the next key.
  ui.intercept_keys(_ => {
    state.notice = none
    false
  })

  title_bar(state)
  if state.save_problem is some(problem) {
    ui.label(problem, style: Style { color: :red, reverse: true })
  }

  match state.screen {
    :board => board_view.show(edit state)
    :squad => squad_view.show(edit state)
    :card => card_view.show(state.plan)
  }

  if state.dialog is none { dialogs.notice_line(state.notice) } else { ui.label("") }
  handle_keys(edit state)
  ui.key_help()
  dialogs.show(edit state)
}

fn handle_keys(edit state: App) {
  for screen in Screen.all {
    if ui.is_pressed(:char(screen.key)) { state.screen = screen }
  }

  if ui.is_pressed(:char('L')) { state.dialog = :limit("") }
  if ui.is_pressed(:char('G')) { state.dialog = :game_length("") }
  if ui.is_pressed(:char('u')) { state.undo() }
  if ui.is_pressed(:char('?'), help: "keys") { state.dialog = :help }
  if ui.is_pressed(:char('q'), help: "quit") { ui.quit() }
}

// The program's name is only there if everything else fits beside it.
fn title_bar(state: App) {
  limit = points.text(state.plan.limit_half_points)
  setup = "Limit {limit}  Game {clock.text(60 * state.plan.game_minutes)}"
  tabs_width = Screen.all.sum(screen => tab(screen).size + 1)
  ui.with_size(height: :fixed(1), (columns, _) => ui.row(gap: 1, () => {
    if program_name.size + 1 + tabs_width + 1 + setup.size <= columns {
      ui.label(program_name, style: Style { bold: true })
    }

    for screen in Screen.all {
      ui.label(tab(screen), style: Style { reverse: screen == state.screen })
    }

    ui.spacer()
    ui.label(setup)
  }))
}

fn tab(screen: Screen) -> Text { " {screen.key} {screen.title} " }
