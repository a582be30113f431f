// The squad's screen, where players are entered.
import extra/term_ui as ui
import ./app { App }
import ./forms { PlayerForm }
import ./points

const columns = [
  ui.TableColumn { title: "#", width: :fixed(2), align: :right },
  ui.TableColumn { title: "Name" },
  ui.TableColumn { title: "Class", width: :fixed(5), align: :right },
]

pub fn show(edit state: App) {
  ui.panel("Squad", height: :fill, () => player_table(edit state))
  if ui.is_pressed(:char('n'), help: "new player") { state.dialog = :add_player(PlayerForm {}) }
}

fn player_table(edit state: App) {
  if state.plan.players.is_empty() { return ui.text("Press n to add your first player.") }

  state.player = ui.table_list(
    "players",
    columns,
    state.plan.players.size,
    state.player,
    (row, column) => {
      player = state.plan.players[row]
      cells: [Text; 3] = ["{player.shirt}", player.name, points.text(player.half_points)]
      ui.label(cells[column], align: columns[column].align)
    },
  )
}
