// The squad's screen, where players are entered, with each one's minutes, rest and teammates.
import extra/term_ui as ui
import extra/tui { Style }
import ./app { App }
import ./clock
import ./forms { PlayerForm }
import ./plan { Plan }
import ./points
import ./workload

const columns = [
  ui.TableColumn { title: "#", width: :fixed(2), align: :right },
  ui.TableColumn { title: "Name" },
  ui.TableColumn { title: "Class", width: :fixed(5), align: :right },
  ui.TableColumn { title: "Minutes", width: :fixed(7), align: :right },
  ui.TableColumn { title: "Max run", width: :fixed(7), align: :right },
  ui.TableColumn { title: "Min rest", width: :fixed(8), align: :right },
]

pub fn show(edit state: App) {
  if ui.is_pressed(:char('n'), help: "new player") { state.dialog = :add_player(PlayerForm {}) }
  if state.plan.players.is_empty() {
    return ui.panel("Squad", height: :fill, () => ui.text("Press n to add your first player."))
  }

  ui.row(() => {
    ui.panel("Squad", width: :fill, () => player_table(edit state))
    ui.panel("On court with", width: :percent(30), () => teammates(state.plan, state.player))
  })

  if ui.is_pressed(:enter, help: "edit") {
    state.dialog = :edit_player(PlayerForm.of(state.plan.players[state.player]))
  }

  if ui.is_pressed(:char('x'), help: "remove") { state.remove_player() }
  if ui.is_pressed(:char('k')) { state.move_cursor(-1, 0) }
  if ui.is_pressed(:char('j')) { state.move_cursor(1, 0) }
}

fn player_table(edit state: App) {
  played = workload.seconds_played(state.plan)
  state.player = ui.table_list("players", columns, played.size, state.player, (row, column) => {
    player = state.plan.players[row]
    text = match column {
      0 => "{player.shirt}"
      1 => player.name
      2 => points.text(player.half_points)
      3 => clock.text(played[row])
      4 => time_or_dash(workload.longest_run(state.plan, row))
      else => time_or_dash(workload.shortest_rest(state.plan, row))
    }

    ui.label(text, align: columns[column].align)
  })

  if not state.plan.shifts.is_empty() {
    game = clock.text(60 * state.plan.game_minutes)
    ui.label("Minutes total {clock.text(played.sum())}, four times {game}", style: Style {
      dim: true,
    })
  }
}

fn time_or_dash(seconds: Int?) -> Text { seconds.map(time => clock.text(time)) else "-" }

// Those who share the most time come first.
fn teammates(plan: Plan, player: Size) {
  var times = List<(Size, Int)>()
  for teammate in 0..plan.players.size {
    if teammate != player {
      times.push((teammate, workload.seconds_together(plan, player, teammate)))
    }
  }

  for (teammate, seconds) in times.sorted_by(((_, seconds)) => -seconds) {
    style = Style { dim: seconds == 0 }
    ui.row(gap: 1, () => {
      ui.label(plan.players[teammate].label(), style: style, width: :fill)
      ui.label(clock.text(seconds), style: style)
    })
  }
}
