// Who plays each shift, and how a lineup gains or loses its approval.
part of plan

// What the coach approved was the old lineup, so a different one is a draft.
pub fn Plan.set_lineup(edit self, at: Size, four: Lineup) {
  require at < @shifts.size, four[3] < @players.size

  claim fails == brings_on_absent(old self, at, four)
  claim if succeeds { is_lineup_set(old self, self, at, four) } else { self == old self }

  @refuse_any_out(at, only_in(four, @shifts[at].lineup))
  if four != @shifts[at].lineup {
    @shifts[at] = Shift { seconds: @shifts[at].seconds, lineup: four }
  }
}

pub fn Plan.approve(edit self, at: Size) {
  require at < @shifts.size

  claim succeeds == can_field(old self, at, (old @shifts)[at].lineup)
  claim if succeeds { is_approval_set(old self, self, at, true) } else { self == old self }

  @refuse_any_out(at, @shifts[at].lineup)
  if not @fits(@shifts[at].lineup) { fail Refusal.over_limit }
  @shifts[at].is_approved = true
}

pub fn Plan.withdraw_approval(edit self, at: Size) {
  require at < @shifts.size

  claim is_approval_set(old self, self, at, false)

  @shifts[at].is_approved = false
}

fn Plan.refuse_any_out(self, at: Size, players: [Size]) {
  named = @out_among(at, players)
  if not named.is_empty() { fail Refusal.players_out(named) }
}

pub fn Plan.set_limit(edit self, half_points: HalfPoints) {
  claim @limit_half_points == half_points
  claim @players == old @players and @game_minutes == old @game_minutes
  claim @absences == old @absences
  claim is_withdrawn_over_limit(old @shifts, @shifts, @players, half_points)

  @shifts = approvals_withdrawn_over_limit(@shifts, @players, half_points)
  @limit_half_points = half_points
}

// Withdraws the approval of each shift that's over the limit.
fn approvals_withdrawn_over_limit(
  shifts: [Shift],
  players: [Player],
  limit: HalfPoints,
) -> List<Shift> {
  shifts.map(shift => Shift {
    ..shift,
    is_approved: shift.is_approved and fits(shift.lineup, players, limit),
  })
}

// Withdraws the approval of each shift that holds someone who's out.
fn approvals_withdrawn_for_absences(shifts: [Shift], absences: [Absence]) -> List<Shift> {
  proved require every away in absences { away.is_possible(max_game_seconds) }

  claim result.size == shifts.size and has_same_starts(result, shifts)
  claim every at, shift in shifts {
    is_approved = shift.is_approved and is_available(shift.lineup, absences, shifts, at)
    result[at] == Shift { ..shift, is_approved }
  }

  var checked = List<Shift>()
  for at, (start, end) in spans(shifts) {
    shift = shifts[at]
    holds_absent =
      absences.any(away => plays(shift.lineup, away.player) and away.overlaps(start, end))
    checked.push(Shift { ..shift, is_approved: shift.is_approved and not holds_absent })
  }

  checked
}

// ---- Terms for the claims ----

// These four are within the limit, and none of them is out for any of the seconds in `start..end`.
pub spec fn can_play(plan: Plan, four: Lineup, start: Int, end: Int) -> Bool {
  is_legal(four, plan.players, plan.limit_half_points)
    and every away in plan.absences { not (four.has(away.player) and away.meets(start, end)) }
}

// These four can play the whole of this shift.
pub spec fn can_field(plan: Plan, at: Int, four: Lineup) -> Bool {
  (start, end) = span_of(plan.shifts, at)
  can_play(plan, four, start, end)
}

// One of these four is out for the shift, and isn't on court in it already.
pub spec fn brings_on_absent(plan: Plan, at: Size, four: Lineup) -> Bool {
  shift = plan.shifts.get(at) else return false
  four.any(player => is_out(plan, at, player) and not shift.lineup.has(player))
}

// This shift has these four, and is only still approved if it had them before. Nothing else
// differs.
pub spec fn is_lineup_set(before: Plan, after: Plan, at: Size, four: Lineup) -> Bool {
  shift = before.shifts.get(at) else return false
  is_approved = shift.is_approved and shift.lineup == four
  has_same_setup(after, before)
    and after.shifts == before.shifts.with_item_at(at, Shift { ..shift, lineup: four, is_approved })
}

pub spec fn is_approval_set(before: Plan, after: Plan, at: Size, is_approved: Bool) -> Bool {
  shift = before.shifts.get(at) else return false
  has_same_setup(after, before)
    and after.shifts == before.shifts.with_item_at(at, Shift { ..shift, is_approved })
}

// The shifts are the same, except that just those that are over the limit have lost their approval.
pub spec fn is_withdrawn_over_limit(
  before: [Shift],
  after: [Shift],
  players: [Player],
  limit: Int,
) -> Bool {
  after.size == before.size and every at, shift in before {
    after[at].seconds == shift.seconds
      and after[at].lineup == shift.lineup
      and after[at].is_approved == (shift.is_approved and is_legal(shift.lineup, players, limit))
  }
}
