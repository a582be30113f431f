// Phrases that more than one screen uses.
import unicode
import ./clock
import ./lineup { Lineup, is_legal, total_class }
import ./plan { Plan, start_of }
import ./points

pub table Status | mark: Str | label: Str {
  approved       | "OK"      | "approved"
  draft          | "draft"   | "DRAFT"
  over           | "OVER"    | "OVER THE LIMIT"
}

pub fn status(plan: Plan, at: Size) -> Status {
  require at < plan.shifts.size

  claim (result is :approved) == plan.shifts[at].is_approved
  claim (result is :over)
    == not is_legal(plan.shifts[at].lineup, plan.players, plan.limit_half_points)

  shift = plan.shifts[at]
  if shift.is_approved { :approved } else if plan.fits(shift.lineup) { :draft } else { :over }
}

// Such as "Shift 2  8:00-16:00  7.5 of 8.0  approved".
pub fn shift_heading(plan: Plan, at: Size) -> Text {
  require at < plan.shifts.size

  claim is_shift_heading(result, plan, at)

  span = "{clock.text(plan.start(at))}-{clock.text(plan.start(at + 1))}"
  total = points.text(plan.half_points(plan.shifts[at].lineup))
  limit = points.text(plan.limit_half_points)
  "Shift {at + 1}  {span}  {total} of {limit}  {status(plan, at).label}"
}

pub spec fn is_shift_heading(line: [u8], plan: Plan, at: Int) -> Bool {
  shift = plan.shifts.get(at) else return false
  start = start_of(plan.shifts, at)
  total = total_class(shift.lineup, plan.players)
  verdict = if total > plan.limit_half_points {
    "OVER THE LIMIT"
  } else if shift.is_approved {
    "approved"
  } else {
    "DRAFT"
  }

  span = clock.written(start) + "-" + clock.written(start + shift.seconds)
  share = points.written(total) + " of " + points.written(plan.limit_half_points)
  line == "Shift " + signed_decimal(at + 1) + "  " + span + "  " + share + "  " + verdict
}

// Names the players who are in `four` and not in `other`, such as "#1 Ann, #5 Ed". Names are cut
// short to fit `width`, so that one long name can't hide the next player.
pub fn players_only_in(plan: Plan, four: Lineup, other: Lineup, width: Int) -> Text {
  labels = lineup.only_in(four, other).map(player => plan.players[player].label())
  labels.map(label => unicode.truncate(label, (width + 2) / labels.size - 2)).join(", ")
}
