// Types at the view with no terminal, for the tests of each screen.
import extra/term_ui as ui
import extra/tui { Frame }
import ./app { App }
import ./plan { Plan }
import ./samples
import ./view

pub const down = "\x1b[B"
pub const right = "\x1b[C"
pub const escape = "\x1b"
pub const clear = "\x15"  // Ctrl-U, which empties a field

// The keys that take the cursor right by this many shifts, and down by this many players.
pub fn move_by(shifts: Int, players: Int) -> Text { "l".repeat(shifts) + "j".repeat(players) }

// The keys that put the cursor on this row of this shift, from anywhere on the example's board.
// Both count from 1, as on the screen.
pub fn go(shift: Int, row: Int) -> Text {
  "h".repeat(12) + "k".repeat(8) + move_by(shift - 1, row - 1)
}

// The keys that mark the player in this row out. They leave the cursor in the first shift.
pub fn mark(row: Int, from: Str, back: Str = "") -> Text {
  "{go(1, row)}o{clear}{from}\r{clear}{back}\r"
}

pub data Driver { state: App, session: ui.Session }

pub fn Driver.new(take plan: Plan, size: (Int, Int) = (80, 24)) -> Driver {
  Driver { state: App.new(plan), session: ui.Session.new(size) }
}

pub fn Driver.frame(edit self) -> Frame {
  @session.render((edit provider) => with ui.View = edit provider { view.show(edit @state) })
}

// Types the keys, and returns the text on the screen.
pub fn Driver.press(edit self, keys: Str) -> Text {
  @session.send_keys(keys, uses_alt: false)
  @frame().text()
}

// Who plays this shift, which counts from 1.
pub fn Driver.names(self, shift: Int) -> Text { samples.names(@state.plan, shift - 1) }

// The same words on one line, with one space between each two.
pub fn squeezed(text: Str) -> Text { text.words().list().join(" ") }

// Says whether a line has these words in a row, however they're spaced.
pub fn shows(screen: Str, words: Str) -> Bool {
  screen.lines().any(line => squeezed(line).contains(words))
}
