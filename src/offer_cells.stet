// The text in the cells of the offers' dialog.
import unicode
import ./lineup { Lineup, coming_on, going_off, only_in, total_class }
import ./plan { Plan }
import ./points

pub table OfferColumn | title: Str {
  off                 | "Off"
  on                  | "On"
  points              | "Points"
}

// What one column says of the offer to go from one lineup to another.
pub fn offer_cell(plan: Plan, from: Lineup, to: Lineup, column: OfferColumn, width: Size) -> Text {
  claim match column {
    :off => lists_shirts(result, plan, going_off(from, to))
    :on => lists_shirts(result, plan, coming_on(from, to))
    :points => result == points.written(total_class(to, plan.players))
  }

  match column {
    :off => short_labels(plan, only_in(from, to), width)
    :on => short_labels(plan, only_in(to, from), width)
    :points => points.text(plan.half_points(to))
  }
}

// The text has an entry for each of these players and for nobody else, which begins with their
// shirt.
spec fn lists_shirts(text: [u8], plan: Plan, players: [Size]) -> Bool {
  any entries: List<Text> {
    text == entries.join(", ")
      and entries.size == players.size
      and every i, entry in entries { has_shirt(entry, plan, players[i]) }
  }
}

spec fn has_shirt(entry: [u8], plan: Plan, at: Size) -> Bool {
  player = plan.players.get(at) else return false
  entry == player.called(false) or entry.starts_with(player.called(false) + " ")
}

// Such as "#1 Ann, #5 Ed". Names are cut short to fit `width`, or left out, so that one long name
// can't hide the next player.
fn short_labels(plan: Plan, players: [Size], width: Size) -> Text {
  claim lists_shirts(result, plan, players)

  var entries = List<Text>()
  for done, at in players {
    invariant entries.size == done
      and every i, entry in entries { has_shirt(entry, plan, players[i]) }

    shirt = "#{plan.players[at].shirt}"
    room = (width + ", ".size) / players.size - ", ".size - shirt.size - " ".size
    entries.push(
      if room < 2 { shirt } else { "{shirt} {unicode.truncate(plan.players[at].name, room)}" }
    )
  }

  entries.join(", ")
}
