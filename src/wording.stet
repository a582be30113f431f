// Phrases that more than one screen uses.
import unicode
import ./clock
import ./lineup { Lineup, coming_on, going_off, is_legal, only_in, total_class }
import ./plan { Plan, is_available, span_of }
import ./player { Player }
import ./points

pub table Status | mark: Str | label: Str {
  approved       | "OK"      | "approved"
  draft          | "draft"   | "DRAFT"
  player_out     | "OUT!"    | "PLAYER OUT"
  over           | "OVER"    | "OVER THE LIMIT"
  over_and_out   | "OVER!"   | "OVER THE LIMIT"
}

pub fn status(plan: Plan, at: Size) -> Status {
  require at < plan.shifts.size

  claim (result is :approved) == plan.shifts[at].is_approved
  claim (result is :over | :over_and_out)
    == not is_legal(plan.shifts[at].lineup, plan.players, plan.limit_half_points)
  claim (result is :player_out | :over_and_out)
    == not is_available(plan.shifts[at].lineup, plan.absences, plan.shifts, at)

  shift = plan.shifts[at]
  if shift.is_approved { return :approved }
  match (plan.fits(shift.lineup), plan.holds_absent(at)) {
    (true, false) => :draft
    (true, true) => :player_out
    (false, false) => :over
    (false, true) => :over_and_out
  }
}

// Such as "8:00-16:00".
pub fn shift_times(plan: Plan, at: Size) -> Text {
  require at < plan.shifts.size

  (start, end) = plan.span(at)
  "{clock.text(start)}-{clock.text(end)}"
}

// Such as "Shift 2  8:00-16:00  7.5 of 8.0  approved".
pub fn shift_heading(plan: Plan, at: Size) -> Text {
  require at < plan.shifts.size

  claim is_shift_heading(result, plan, at)

  span = shift_times(plan, at)
  total = points.text(plan.half_points(plan.shifts[at].lineup))
  limit = points.text(plan.limit_half_points)
  "Shift {at + 1}  {span}  {total} of {limit}  {status(plan, at).label}"
}

pub spec fn is_shift_heading(line: [u8], plan: Plan, at: Int) -> Bool {
  shift = plan.shifts.get(at) else return false
  (start, end) = span_of(plan.shifts, at)
  total = total_class(shift.lineup, plan.players)
  verdict = if total > plan.limit_half_points {
    "OVER THE LIMIT"
  } else if not is_available(shift.lineup, plan.absences, plan.shifts, at) {
    "PLAYER OUT"
  } else if shift.is_approved {
    "approved"
  } else {
    "DRAFT"
  }

  span = clock.written(start) + "-" + clock.written(end)
  share = points.written(total) + " of " + points.written(plan.limit_half_points)
  line == "Shift " + signed_decimal(at + 1) + "  " + span + "  " + share + "  " + verdict
}

pub fn labels(players: [Player]) -> Text { players.map(player => player.label()).join(", ") }

pub fn out_for_shift(players: [Player]) -> Text {
  "{labels(players)} {if players.size == 1 { "is" } else { "are" }} out for this shift."
}

pub table OfferColumn | title: Str {
  off                 | "Off"
  on                  | "On"
  points              | "Points"
}

// What one column says of the offer to go from one lineup to another.
pub fn offer_cell(plan: Plan, from: Lineup, to: Lineup, column: OfferColumn, width: Size) -> Text {
  claim match column {
    :off => lists_shirts(result, plan, going_off(from, to))
    :on => lists_shirts(result, plan, coming_on(from, to))
    :points => result == points.written(total_class(to, plan.players))
  }

  match column {
    :off => short_labels(plan, only_in(from, to), width)
    :on => short_labels(plan, only_in(to, from), width)
    :points => points.text(plan.half_points(to))
  }
}

// The text has an entry for each of these players and for nobody else, which begins with their
// shirt.
spec fn lists_shirts(text: [u8], plan: Plan, players: [Size]) -> Bool {
  any entries: List<Text> {
    text == entries.join(", ")
      and entries.size == players.size
      and every i, entry in entries { has_shirt(entry, plan, players[i]) }
  }
}

spec fn has_shirt(entry: [u8], plan: Plan, at: Size) -> Bool {
  player = plan.players.get(at) else return false
  entry == player.called(false) or entry.starts_with(player.called(false) + " ")
}

// Such as "#1 Ann, #5 Ed". Names are cut short to fit `width`, or left out, so that one long name
// can't hide the next player.
fn short_labels(plan: Plan, players: [Size], width: Size) -> Text {
  claim lists_shirts(result, plan, players)

  var entries = List<Text>()
  for done, at in players {
    invariant entries.size == done
      and every i, entry in entries { has_shirt(entry, plan, players[i]) }

    shirt = "#{plan.players[at].shirt}"
    room = (width + ", ".size) / players.size - ", ".size - shirt.size - " ".size
    entries.push(
      if room < 2 { shirt } else { "{shirt} {unicode.truncate(plan.players[at].name, room)}" }
    )
  }

  entries.join(", ")
}
