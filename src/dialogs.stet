// The dialogs that open over a screen.
import extra/term_ui as ui
import extra/tui { Style }
import ./app { App, Offers }
import ./clock
import ./forms { AbsenceForm, PlayerForm }
import ./lineup { Lineup }
import ./notices { Notice }
import ./offer_cells { OfferColumn, offer_cell }
import ./plan { Plan }
import ./player { Player }
import ./points
import ./substitutions { Move }
import ./wording

const width: ui.Length = :fixed(80)
const max_offer_rows = 10

const offer_columns = OfferColumn.all.map(column => match column {
  :off | :on => ui.TableColumn { title: column.title }
  :points => ui.TableColumn { title: column.title, width: :fixed(6), align: :right }
})

const help_text = """
  Anywhere  1 2 3    board, squad, bench card
            arrows   move, as do h j k l
            L  G     set the limit, set the game's length
            u  q     undo, quit (every change is saved)
  Board     Space    pick a player up, then swap with another
            Enter    substitutions that fit, for this player
            a        approve this shift, or withdraw that
            o        mark this player out, or clear that
            c  v     copy this lineup, paste it
            s  x     split this shift, remove it
            t  + -   type its length, or change it by 30 seconds
            <  >     move this shift earlier, later
  Squad     n  x     new player, remove this one
            Enter    edit this player

  To print the card: four-on-court FILE --card
  """

pub fn show(edit state: App) {
  edit dialog = state.dialog else return
  outcome = match edit dialog {
    :add_player(form) => player_form("New player", edit form, state.notice)
    :edit_player(form) => player_form("Edit player", edit form, state.notice)
    :limit(typed) => framed("Limit for the four on court", state.notice, () => {
      field("Points", edit typed, points.text(state.plan.limit_half_points))
    })
    :game_length(typed) => framed("Length of the game", state.notice, () => {
      field("Minutes", edit typed, "{state.plan.game_minutes}")
    })
    :shift_length(typed) => framed("Length of shift {state.shift + 1}", state.notice, () => {
      field("Time", edit typed, clock.text(state.plan.shifts[state.shift].seconds))
    })
    :absence(form) => absence_form(state.plan.players[state.player], edit form, state.notice)
    :help => framed("Keys", none, () => {
      for line in help_text.lines() { ui.label(line) }
      ui.is_pressed(:enter) or ui.is_pressed(:char('?'))
    })
    :offers(offers) => offer_list(state.plan, state.shift, edit offers)
  }

  match outcome {
    :open => {}
    :submitted => state.submit()
    :drafted(four) => state.set_lineup(four)
    :canceled => state.dialog = none
  }
}

pub fn notice_line(notice: Notice?) {
  shown = notice else return ui.label("")
  style = Style { color: if shown.is_problem { :red } else { :cyan }, bold: true }
  if shown.wraps { ui.text(shown.text, style: style) } else { ui.label(shown.text, style: style) }
}

type Outcome = open | submitted | drafted(Lineup) | canceled

// Draws a dialog around `body`, which returns true when the coach submits it.
fn framed(title: Str, notice: Notice?, body: fn() -> Bool) -> Outcome {
  var outcome = Outcome.open
  ui.dialog(title, title, width: width, () => {
    if body() { outcome = :submitted }
    if ui.is_pressed(:escape, help: "cancel") { outcome = :canceled }
    notice_line(notice)
  })

  outcome
}

// Returns true when Enter is pressed in it.
fn field(title: Str, edit value: Text, example: Str) -> Bool {
  var is_entered = false
  ui.row(gap: 1, () => {
    ui.label(title, width: :fixed(8))
    is_entered = ui.text_input(title, edit value, placeholder: example)
  })

  is_entered
}

fn player_form(title: Str, edit form: PlayerForm, notice: Notice?) -> Outcome {
  framed(title, notice, () => {
    if field("Shirt", edit form.shirt, "0 to 99, then Enter") { ui.focus("Name") }
    if field("Name", edit form.name, "") { ui.focus("Class") }
    field("Class", edit form.class, "such as 2.5")
  })
}

fn absence_form(player: Player, edit form: AbsenceForm, notice: Notice?) -> Outcome {
  framed("Absence of {player.label()}", notice, () => {
    if field("Out from", edit form.from, "no absence") { ui.focus("Back at") }
    field("Back at", edit form.back, "the rest of the game")
  })
}

fn offer_list(plan: Plan, at: Size, edit offers: Offers) -> Outcome {
  var draft: Lineup? = none
  outcome = framed(move_title(plan, offers.move), none, () => {
    if offers.over_limit is some(four) {
      excess = points.text(plan.half_points(four) - plan.limit_half_points)
      ui.label("That swap alone is {excess} over the limit.", style: Style { color: :red })
      if ui.is_pressed(:char('d'), help: "swap anyway, as a draft") { draft = four }
    }

    if offers.lineups.is_empty() {
      ui.label(why_no_offers(plan, at, offers.move))
      return false
    }

    offer_table(plan, plan.shifts[at].lineup, edit offers)
    ui.is_pressed(:enter, help: "substitute")
  })

  if draft is some(four) { :drafted(four) } else { outcome }
}

fn why_no_offers(plan: Plan, at: Size, move: Move) -> Text {
  if move.on is some(on) and plan.who_is_out(at)[on] {
    wording.out_for_shift([plan.players[on]])
  } else {
    "No change of one or two players does this within the limit."
  }
}

fn offer_table(plan: Plan, from: Lineup, edit offers: Offers) {
  count = offers.lineups.size
  if ui.is_pressed(:char('k')) { offers.selected = max(offers.selected - 1, 0) }
  if ui.is_pressed(:char('j')) { offers.selected = min(offers.selected + 1, count - 1) }

  height: ui.Length = :at_most(min(count, max_offer_rows) + 1)
  offers.selected = ui.table_list(
    "offers",
    offer_columns,
    count,
    offers.selected,
    height: height,
    (row, column) => ui.with_size(height: :fixed(1), (room, _) => {
      text = offer_cell(plan, from, offers.lineups[row], OfferColumn.all[column], room)
      ui.label(text, align: offer_columns[column].align)
    }),
  )
}

fn move_title(plan: Plan, move: Move) -> Text {
  var parts = List<Text>()
  if move.off is some(off) { parts.push("{plan.players[off].label()} off") }
  if move.on is some(on) { parts.push("{plan.players[on].label()} on") }
  parts.join(", ")
}
