// Types at the view with no terminal, for the tests of each screen.
import extra/term_ui as ui
import extra/tui { Frame }
import ./app { App }
import ./plan { Plan }
import ./view

pub const down = "\x1b[B"
pub const right = "\x1b[C"
pub const escape = "\x1b"

pub data Driver { state: App, session: ui.Session }

pub fn Driver.new(take plan: Plan, size: (Int, Int) = (80, 24)) -> Driver {
  Driver { state: App.new(plan), session: ui.Session.new(size) }
}

pub fn Driver.frame(edit self) -> Frame {
  @session.render((edit provider) => with ui.View = edit provider { view.show(edit @state) })
}

// Types the keys, and returns the text on the screen.
pub fn Driver.press(edit self, keys: Str) -> Text {
  @session.send_keys(keys, uses_alt: false)
  @frame().text()
}

// Says whether a line has these words in a row, however they're spaced.
pub fn shows(screen: Str, words: Str) -> Bool {
  screen.lines().any(line => line.words().list().join(" ").contains(words))
}
