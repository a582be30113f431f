// Phrases that more than one screen uses.
import ./clock
import ./plan { Plan }
import ./points

pub table Status | mark: Str | label: Str {
  approved       | "OK"      | "approved"
  draft          | "draft"   | "DRAFT"
  over           | "OVER"    | "OVER THE LIMIT"
}

pub fn status(plan: Plan, at: Size) -> Status {
  shift = plan.shifts[at]
  if shift.is_approved { :approved } else if plan.fits(shift.lineup) { :draft } else { :over }
}

// Such as "Shift 2  8:00-16:00  7.5 of 8.0  approved".
pub fn shift_heading(plan: Plan, at: Size) -> Text {
  span = "{clock.text(plan.start(at))}-{clock.text(plan.start(at + 1))}"
  total = points.text(plan.half_points(plan.shifts[at].lineup))
  limit = points.text(plan.limit_half_points)
  "Shift {at + 1}  {span}  {total} of {limit}  {status(plan, at).label}"
}
