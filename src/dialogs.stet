// The dialogs that open over a screen.
import extra/term_ui as ui
import extra/tui { Style }
import ./app { App, Notice }
import ./forms { PlayerForm }
import ./points

const width: ui.Length = :fixed(60)

pub fn show(edit state: App) {
  edit dialog = state.dialog else return
  outcome = match edit dialog {
    :add_player(form) => player_form("New player", edit form, state.notice)
    :limit(typed) => framed("Limit for the four on court", state.notice, () => {
      field("Points", edit typed, points.text(state.plan.limit_half_points))
    })
  }

  match outcome {
    :open => {}
    :submitted => state.submit()
    :canceled => state.dialog = none
  }
}

pub fn notice_line(notice: Notice?) {
  shown = notice else return ui.label("")
  ui.label(shown.text, style: Style {
    color: if shown.is_problem { :red } else { :cyan },
    bold: true,
  })
}

type Outcome = open | submitted | canceled

// Draws a dialog around `body`, which returns true when the coach submits it.
fn framed(title: Str, notice: Notice?, body: fn() -> Bool) -> Outcome {
  var outcome = Outcome.open
  ui.dialog(title, title, width: width, () => {
    if body() { outcome = :submitted }
    if ui.is_pressed(:escape, help: "cancel") { outcome = :canceled }
    notice_line(notice)
  })

  outcome
}

// Returns true when Enter is pressed in it.
fn field(title: Str, edit value: Text, example: Str) -> Bool {
  var is_entered = false
  ui.row(gap: 1, () => {
    ui.label(title, width: :fixed(8))
    is_entered = ui.text_input(title, edit value, placeholder: example)
  })

  is_entered
}

fn player_form(title: Str, edit form: PlayerForm, notice: Notice?) -> Outcome {
  framed(title, notice, () => {
    if field("Shirt", edit form.shirt, "0 to 99, then Enter") { ui.focus("Name") }
    if field("Name", edit form.name, "") { ui.focus("Class") }
    field("Class", edit form.class, "such as 2.5")
  })
}
