// Phrases that more than one screen uses.
import ./clock
import ./lineup { is_legal, total_class }
import ./plan { Plan, is_available, span_of }
import ./player { Player }
import ./points

pub table Status | mark: Str | label: Str {
  approved       | "OK"      | "approved"
  draft          | "draft"   | "DRAFT"
  player_out     | "OUT!"    | "PLAYER OUT"
  over           | "OVER"    | "OVER THE LIMIT"
  over_and_out   | "OVER!"   | "OVER THE LIMIT"
}

pub fn status(plan: Plan, at: Size) -> Status {
  require at < plan.shifts.size

  claim (result is :approved) == plan.shifts[at].is_approved
  claim (result is :over | :over_and_out)
    == not is_legal(plan.shifts[at].lineup, plan.players, plan.limit_half_points)
  claim (result is :player_out | :over_and_out)
    == not is_available(plan.shifts[at].lineup, plan.absences, plan.shifts, at)

  shift = plan.shifts[at]
  if shift.is_approved { return :approved }
  match (plan.fits(shift.lineup), plan.holds_absent(at)) {
    (true, false) => :draft
    (true, true) => :player_out
    (false, false) => :over
    (false, true) => :over_and_out
  }
}

// Such as "8:00-16:00".
pub fn shift_times(plan: Plan, at: Size) -> Text {
  require at < plan.shifts.size

  (start, end) = plan.span(at)
  "{clock.text(start)}-{clock.text(end)}"
}

// Such as "Shift 2  8:00-16:00  7.5 of 8.0  approved".
pub fn shift_heading(plan: Plan, at: Size) -> Text {
  require at < plan.shifts.size

  claim is_shift_heading(result, plan, at)

  span = shift_times(plan, at)
  total = points.text(plan.half_points(plan.shifts[at].lineup))
  limit = points.text(plan.limit_half_points)
  "Shift {at + 1}  {span}  {total} of {limit}  {status(plan, at).label}"
}

pub spec fn is_shift_heading(line: [u8], plan: Plan, at: Int) -> Bool {
  shift = plan.shifts.get(at) else return false
  (start, end) = span_of(plan.shifts, at)
  total = total_class(shift.lineup, plan.players)
  verdict = if total > plan.limit_half_points {
    "OVER THE LIMIT"
  } else if not is_available(shift.lineup, plan.absences, plan.shifts, at) {
    "PLAYER OUT"
  } else if shift.is_approved {
    "approved"
  } else {
    "DRAFT"
  }

  span = clock.written(start) + "-" + clock.written(end)
  share = points.written(total) + " of " + points.written(plan.limit_half_points)
  line == "Shift " + signed_decimal(at + 1) + "  " + span + "  " + share + "  " + verdict
}

pub fn labels(players: [Player]) -> Text { players.map(player => player.label()).join(", ") }

pub fn out_for_shift(players: [Player]) -> Text {
  "{labels(players)} {if players.size == 1 { "is" } else { "are" }} out for this shift."
}
