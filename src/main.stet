// four-on-court FILE [--card]
//
// A rotation board for wheelchair rugby. The plan is saved in FILE after every change.
import cli
import io
import json
import screen_io { ScreenIo }
import terminal
import unix
import extra/term_ui as ui
import ./app { App }
import ./card
import ./plan_file { PlanFile }
import ./view

// There's only one way to change a file, and its claims say what it may replace.
claim never uses files except [files.read, io.sync_parent, PlanFile.save]

// Plans wheelchair rugby lineups that stay within the classification limit, and keeps them in FILE.
data Options {
  file: cli.File,
  card: Bool,  // print the bench card and exit
}

Options is cli.Cli { file as "FILE" }

// How long the program has to finish after a signal such as SIGTERM.
const time_to_stop = 5s
const retry_interval = 2s

type State { app: App, file: PlanFile }

// The coach can keep working after a failure, while the save is tried again on a timer.
fn autosave(edit state: State) {
  if state.app.save_problem is not none and not ui.every("retry", retry_interval) { return }
  state.file.save(state.app.plan) catch e {
    state.app.save_problem = "Not saved: {e}"
    return
  }

  state.app.save_problem = none
}

// Takes over the terminal, runs the view until it ends, and then puts the terminal back. Returns
// the exit code, and the signal that stopped it, if one did.
fn run_on_screen(edit state: State) -> (u8, unix.SignalKind?) {
  // Esc and a quick second key are two keys here, since nothing uses Alt. With the mouse left
  // alone, the terminal can still select text.
  options = ui.Options { uses_alt: false, uses_mouse: false }
  (ending, received) = terminal.full_screen(time_to_stop, screen => with ScreenIo = screen.io() {
    ui.run(edit state, options, (edit draft, edit provider) => with ui.View = edit provider {
      view.show(edit draft.app)
      autosave(edit draft)
    })
  }) catch e {
    return (io.report(1, "four-on-court: can't use the terminal: {e}"), none)
  }

  match ending {
    :quit => (0, received)
    :interrupted => (130, received)  // as a shell reports Ctrl-C
  }
}

fn run_board(path: Path) -> u8 {
  // However the board ends, its plan passes the last check of the file, or else is printed.
  claim if succeeds {
    PlanFile.finish returned _
      or (Console.print called and result == 1 and not Signals.exit_with_signal called)
  }

  (file, plan) = plan_file.open(path)
  var state = State { app: App.new(plan), file }
  (exit_code, received) = run_on_screen(edit state)
  state.file.finish(state.app.plan) catch e {
    Console.print(json.encode(state.app.plan))
    return io.report(1, "four-on-court: can't save the plan, so it's printed above: {e}")
  }

  // If a signal stopped the program, it exits by that signal once main has returned.
  if received is some(signal) { Signals.exit_with_signal(signal) }
  exit_code
}

fn print_card(path: Path) -> u8 {
  claim never uses files except [files.read]
  claim if succeeds {
    any io.read(from, _) returned contents {
      from == path and any plan_file.decode(bytes) returned plan {
        bytes == contents and io.printed() is some(out) and card.is_card(out, plan)
      }
    }
  }

  io.write_stdout(card.text(plan_file.decode(io.read(path))))
  0
}

fn main() -> u8 {
  options = cli.read<Options>("four-on-court") catch e { return cli.report(e) }
  path = options.file.path()
  (if options.card { print_card(path) } else { run_board(path) }) catch e {
    match e {
      io.Error(problem) => io.report(1, "four-on-court: {problem}")
      json.Error(problem) => io.report(1, "four-on-court: that file isn't a valid plan: {problem}")
    }
  }
}
