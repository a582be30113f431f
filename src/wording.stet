// Phrases that more than one screen uses.
import unicode
import ./clock
import ./lineup { Lineup }
import ./plan { Plan }
import ./points

pub table Status | mark: Str | label: Str {
  approved       | "OK"      | "approved"
  draft          | "draft"   | "DRAFT"
  over           | "OVER"    | "OVER THE LIMIT"
}

pub fn status(plan: Plan, at: Size) -> Status {
  shift = plan.shifts[at]
  if shift.is_approved { :approved } else if plan.fits(shift.lineup) { :draft } else { :over }
}

// Such as "Shift 2  8:00-16:00  7.5 of 8.0  approved".
pub fn shift_heading(plan: Plan, at: Size) -> Text {
  span = "{clock.text(plan.start(at))}-{clock.text(plan.start(at + 1))}"
  total = points.text(plan.half_points(plan.shifts[at].lineup))
  limit = points.text(plan.limit_half_points)
  "Shift {at + 1}  {span}  {total} of {limit}  {status(plan, at).label}"
}

// Names the players who are in `four` and not in `other`, such as "#1 Ann, #5 Ed". Names are cut
// short to fit `width`, so that one long name can't hide the next player.
pub fn players_only_in(plan: Plan, four: Lineup, other: Lineup, width: Int) -> Text {
  labels = lineup.only_in(four, other).map(player => plan.players[player].label())
  labels.map(label => unicode.truncate(label, (width + 2) / labels.size - 2)).join(", ")
}
