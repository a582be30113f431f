// The rotation board, which has a row for each player and a column for each shift.
import unicode
import extra/term_ui as ui
import extra/tui { Color, Frame, Style }
import ./app { App }
import ./card
import ./clock
import ./lineup { plays, swapped }
import ./plan { Plan }
import ./points
import ./wording { Status }
import ./workload

const step_seconds = 30
const header_rows = 2
const footer_rows = 2
const min_name_width = 10
const shirt_and_class_width = "99  99.5 ".size
const workload_width = " 999:59  off 99:59".size
const muted = Style { dim: true }

table status_color(status: Status) -> Color {
  :approved                             => :green
  :draft                                => :yellow
  :player_out or :over or :over_and_out => :red
}

pub fn show(edit state: App) {
  if state.plan.shifts.is_empty() {
    ui.text("The board needs four players. Press 2 to add them to the squad.")
    return ui.spacer()
  }

  ui.canvas((edit frame) => draw_grid(edit frame, state))
  shift_details(state)
  handle_keys(edit state)
}

fn handle_keys(edit state: App) {
  if ui.is_pressed(:up) or ui.is_pressed(:char('k')) { state.move_cursor(-1, 0) }
  if ui.is_pressed(:down) or ui.is_pressed(:char('j')) { state.move_cursor(1, 0) }
  if ui.is_pressed(:left) or ui.is_pressed(:char('h')) { state.move_cursor(0, -1) }
  if ui.is_pressed(:right) or ui.is_pressed(:char('l')) { state.move_cursor(0, 1) }
  if state.held is not none and ui.is_pressed(:escape, help: "put down") { state.held = none }
  if ui.is_pressed(:char(' '), help: if state.held is none { "pick up" } else { "swap" }) {
    state.pick()
  }

  if ui.is_pressed(:enter, help: "offers") { state.suggest() }
  if ui.is_pressed(:char('a'), help: "approve") { state.toggle_approval() }
  if ui.is_pressed(:char('o')) { state.open_absence() }
  if ui.is_pressed(:char('c')) { state.copy_lineup() }
  if ui.is_pressed(:char('v')) { state.paste_lineup() }
  if ui.is_pressed(:char('s'), help: "split") { state.split_shift() }
  if ui.is_pressed(:char('x')) { state.remove_shift() }
  if ui.is_pressed(:char('t')) { state.dialog = :shift_length("") }
  if ui.is_pressed(:char('+')) or ui.is_pressed(:char('=')) { state.lengthen_shift(step_seconds) }
  if ui.is_pressed(:char('-')) { state.lengthen_shift(-step_seconds) }
  if ui.is_pressed(:char('<')) { state.move_shift(:earlier) }
  if ui.is_pressed(:char('>')) { state.move_shift(:later) }
}

fn shift_details(state: App) {
  color = status_color(wording.status(state.plan, state.shift))
  ui.label(wording.shift_heading(state.plan, state.shift), style: Style { color, bold: true })

  // A line that's too wide even without names is wrapped, since cutting it would hide a change.
  ui.with_size(height: :fit, (columns, _) => {
    for line in card.fallback_lines(state.plan, state.shift, columns) { ui.text(line) }
  })
}

// The players and shifts that there's room for, and how wide to draw them.
data Layout { name_width: Int, shift_width: Int, players: Window, shifts: Window }
data Window { first: Int, end: Int }

// Keeps the cursor near the middle of what's shown.
fn window(count: Size, room: Int, cursor: Size) -> Window {
  size = min(max(room, 1), count)
  first = (cursor - size / 2).clamp(0, count - size)
  Window { first, end: first + size }
}

// Names get whatever width the shifts don't need.
fn lay_out(state: App, frame: Frame) -> Layout {
  plan = state.plan
  shift_width = max(clock.text(60 * plan.game_minutes).size, "draft".size) + 1
  room = frame.columns - shirt_and_class_width - workload_width
  longest = plan.players.map(player => unicode.display_width(player.name)).max() else 0
  name_width = max(min(longest, room - plan.shifts.size * shift_width), min_name_width)
  Layout {
    name_width,
    shift_width,
    players: window(plan.players.size, frame.rows - header_rows - footer_rows, state.player),
    shifts: window(plan.shifts.size, (room - name_width) / shift_width, state.shift),
  }
}

fn Layout.shift_column(self, at: Int) -> Int {
  shirt_and_class_width + @name_width + (at - @shifts.first) * @shift_width
}

fn Layout.player_row(self, player: Int) -> Int { header_rows + player - @players.first }

// Text that runs past the edge ends in an ellipsis, so that 16:00 can't be read as 1.
fn put(edit frame: Frame, column: Int, row: Int, text: Str, style: Style) {
  frame.put(column, row, unicode.truncate(text, frame.columns - column), style)
}

fn draw_grid(edit frame: Frame, state: App) {
  layout = lay_out(state, frame)
  draw_margins(edit frame, state.plan, layout)
  for player in layout.players.first..layout.players.end {
    draw_player(edit frame, state, layout, player)
  }

  for at in layout.shifts.first..layout.shifts.end { draw_shift(edit frame, state, layout, at) }
  draw_workload(edit frame, state, layout)
}

// Each player's minutes, and how long they'll have been on or off when the cursor's shift starts.
fn draw_workload(edit frame: Frame, state: App, layout: Layout) {
  column = layout.shift_column(layout.shifts.end) + 1
  played = workload.seconds_played(state.plan)
  put(edit frame, column, 0, "  Game  Before", muted)
  put(edit frame, column, 1, "  mins  shift {state.shift + 1}", muted)
  for player in layout.players.first..layout.players.end {
    row = layout.player_row(player)
    put(edit frame, column, row, clock.text(played[player]).pad_start(6), Style {})
    spell = workload.spell_before(state.plan, state.shift, player) else continue
    text = (if spell.is_on_court { "on " } else { "off" }) + clock.text(spell.seconds).pad_start(6)
    put(edit frame, column + 8, row, text, Style { dim: not spell.is_on_court })
  }

  put(
    edit frame,
    column,
    layout.player_row(layout.players.end),
    clock.text(played.sum()).pad_start(6),
    muted,
  )
}

// Names the rows above and below the players, and says what has been scrolled out of sight.
fn draw_margins(edit frame: Frame, plan: Plan, layout: Layout) {
  footer = layout.player_row(layout.players.end)
  put(edit frame, 3, 0, "Shift" + hidden(layout.shifts, plan.shifts.size, "←", "→"), muted)
  put(edit frame, 3, 1, "Starts", muted)
  put(edit frame, 3, footer, "Points", muted)
  put(edit frame, 2, footer + 1, hidden(layout.players, plan.players.size, "↑", "↓"), muted)
}

fn hidden(shown: Window, count: Size, before: Str, after: Str) -> Text {
  var text = ""
  if shown.first > 0 { text.add(" {before}{shown.first}") }
  if shown.end < count { text.add(" {after}{count - shown.end}") }
  text
}

fn draw_player(edit frame: Frame, state: App, layout: Layout, player: Size) {
  member = state.plan.players[player]
  shirt = "{member.shirt}".pad_start(2)
  name = unicode.fit(member.name, layout.name_width)
  class = points.text(member.half_points).pad_start(4)
  style = Style { reverse: player == state.player }
  put(edit frame, 0, layout.player_row(player), "{shirt} {name} {class}", style)
}

fn draw_shift(edit frame: Frame, state: App, layout: Layout, at: Size) {
  plan = state.plan
  four = plan.shifts[at].lineup
  status = wording.status(plan, at)
  style = Style { color: status_color(status) }
  column = layout.shift_column(at) + 1
  width = layout.shift_width - 1
  footer = layout.player_row(layout.players.end)
  out = plan.who_is_out(at)

  number = unicode.center("{at + 1}", width)
  put(edit frame, column, 0, number, Style { reverse: at == state.shift })
  put(edit frame, column, 1, unicode.center(clock.text(plan.start(at)), width), muted)
  for player in layout.players.first..layout.players.end {
    (text, cell_style) = cell(state, at, player, out, style)
    row = layout.player_row(player)
    put(edit frame, column, row, unicode.center(text, width), cell_style)
    if at == state.shift and player == state.player {
      put(edit frame, column - 1, row, "[", Style { bold: true })
      put(edit frame, column + width, row, "]", Style { bold: true })
    }
  }

  put(edit frame, column, footer, unicode.center(points.text(plan.half_points(four)), width), style)
  put(edit frame, column, footer + 1, unicode.center(status.mark, width), style)
}

// While a player is held, each possible partner's cell shows the total after that swap.
fn cell(state: App, at: Size, player: Size, out: [Bool], on_court: Style) -> (Text, Style) {
  plan = state.plan
  four = plan.shifts[at].lineup
  if at == state.shift and state.held == player {
    return ("held", Style { color: :cyan, reverse: true })
  }

  if at == state.shift and state.swap_with_held(player) is some((off, on)) and not out[on] {
    after = swapped(four, off, on)
    total = points.text(plan.half_points(after))
    return if plan.fits(after) {
      (total, Style { color: :green })
    } else {
      ("{total}!", Style { color: :red })
    }
  }

  if plays(four, player) {
    return (if out[player] { "■OUT■" } else { "■■■" }, on_court)
  }

  if out[player] { ("out", Style {}) } else { ("·", muted) }
}
