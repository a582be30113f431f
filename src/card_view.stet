// The bench card's screen.
import unicode
import extra/term_ui as ui
import extra/tui { Style }
import ./card
import ./plan { Plan }
import ./player { Player }

const indent_width = 4

pub fn show(plan: Plan) {
  ui.scroll_list("card", card.section_count(plan), at => {
    lines = card.section(plan, at)
    ui.with_size(height: :fit, (columns, _) => {
      for number, line in lines {
        for row in wrapped(line, plan.players, columns) {
          ui.label(row, style: Style { bold: number == 0 })
        }
      }
    })

    ui.label("")
  })

  if ui.is_pressed(:char('k')) { ui.scroll_by("card", -1) }
  if ui.is_pressed(:char('j')) { ui.scroll_by("card", 1) }
}

// Breaks a line at its spaces, and indents every row but the first.
fn wrapped(line: Str, players: [Player], columns: Size) -> List<Text> {
  if unicode.display_width(line) <= columns { return [line] }

  indent = " ".repeat(min(indent_width, columns / 2))
  var rows = List<Text>(), row = "", rest = line
  while not rest.is_empty() {
    gap = rest[..rest.skip(0, " ")]
    word = first_word(rest[gap.size..], players)
    rest = rest[gap.size + word.size..]
    if row.is_empty() or unicode.display_width("{row}{gap}{word}") <= columns {
      row.add(gap)
    } else {
      rows.push(replace(edit row, copy indent))
    }

    // This only starts a new row in a word that's too wide for a row of its own.
    for letter in unicode.graphemes(word) {
      if unicode.display_width("{row}{letter}") > columns and not row.is_blank() {
        rows.push(replace(edit row, copy indent))
      }

      row.add(letter)
    }
  }

  rows + [row]
}

// A shirt and its whole name count as one word.
fn first_word(text: Str, players: [Player]) -> Str {
  named = players.first_where(player => text.starts_with(player.label()))
  label_size = named.map(player => player.label().size) else 0
  text[..label_size + text[label_size..].find_or_end(' ')]
}
