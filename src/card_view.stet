// The bench card's screen.
import extra/term_ui as ui
import extra/tui { Style }
import ./card
import ./plan { Plan }

pub fn show(plan: Plan) {
  ui.scroll_list("card", card.section_count(plan), at => {
    for row, line in card.section(plan, at) { ui.text(line, style: Style { bold: row == 0 }) }
    ui.label("")
  })

  if ui.is_pressed(:char('k')) { ui.scroll_by("card", -1) }
  if ui.is_pressed(:char('j')) { ui.scroll_by("card", 1) }
}
