// Changing when the shifts are played. Together they always fill the game.
part of plan

// Makes two shifts of one, with the same lineup. The first gets any odd second.
pub fn Plan.halve_shift(edit self, at: Size) {
  require at < @shifts.size

  claim fails == ((old @shifts)[at].seconds == 1)
  claim if succeeds { is_halved(old self, self, at) } else { self == old self }

  shift = @shifts[at]
  if shift.seconds < 2 { fail Refusal.too_short }
  second_half = shift.seconds / 2
  @shifts[at].seconds = shift.seconds - second_half
  @shifts.insert(at + 1, Shift { ..shift, seconds: second_half })
}

// The shift's time goes to the one before it, or to the next if it's the first.
pub fn Plan.remove_shift(edit self, at: Size) {
  require at < @shifts.size

  claim fails == (old @shifts.size == 1)
  claim if succeeds { is_removed(old self, self, at) } else { self == old self }

  if @shifts.size == 1 { fail Refusal.only_shift }
  removed = @shifts.remove(at)
  @shifts[max(at - 1, 0)].seconds += removed.seconds
  @shifts = approvals_withdrawn_for_absences(@shifts, @absences)
}

// The next shift makes up the difference, or the one before if this is the last.
pub fn Plan.resize_shift(edit self, at: Size, seconds: Int) {
  require at < @shifts.size

  claim succeeds == can_resize(old @shifts, at, seconds)
  claim if succeeds { is_resized(old self, self, at, seconds) } else { self == old self }

  if @shifts.size == 1 { fail Refusal.only_shift }
  neighbor = if at + 1 < @shifts.size { at + 1 } else { at - 1 }
  both = @shifts[at].seconds + @shifts[neighbor].seconds
  if seconds < 1 { fail Refusal.too_short }
  if seconds >= both { fail Refusal.no_time_in(neighbor) }
  @shifts[at].seconds = seconds
  @shifts[neighbor].seconds = both - seconds
  @shifts = approvals_withdrawn_for_absences(@shifts, @absences)
}

pub table Direction | step: Int {
  earlier           | -1
  later             | 1
}

// The shift trades places with its neighbor. Absences stay at their times, so either of the two can
// lose its approval.
pub fn Plan.move_shift(edit self, at: Size, direction: Direction) {
  require at < @shifts.size

  claim succeeds == can_move(old @shifts, at, direction)
  claim if succeeds {
    is_moved(old self, self, at, place_after(at, direction))
  } else {
    self == old self
  }

  to = at + direction.step
  if to < 0 { fail Refusal.already_first }
  if to == @shifts.size { fail Refusal.already_last }
  @shifts.swap(at, to)
  @shifts = approvals_withdrawn_for_absences(@shifts, @absences)
}

// Drops any shifts that would start after the game has ended, and has the last one end with it.
// That never moves a shift into an absence, since each absence starts before the old game's end.
pub fn Plan.set_game_minutes(edit self, minutes: GameMinutes) {
  claim @game_minutes == minutes
  claim @players == old @players and @limit_half_points == old @limit_half_points
  claim is_fitted(old @shifts, @shifts, 60 * minutes)

  // Just the absences that start in time are kept, and only a return that's past the end changes.
  claim every away: Absence {
    @absences.has(away) == any before in old @absences {
      is_late = before.back_at_second is some(back) and back > 60 * minutes
      before.from_second < 60 * minutes
        and away == if is_late { Absence { ..before, back_at_second: none } } else { before }
    }
  }

  @shifts = fitted_to_game(@shifts, 60 * minutes)
  @absences = absence.fitted(@absences, 60 * minutes)
  @game_minutes = minutes
}

fn fitted_to_game(shifts: [Shift], game_seconds: ShiftSeconds) -> List<Shift> {
  claim is_fitted(shifts, result, game_seconds)
  claim shifts.is_empty() or result.sum(shift => shift.seconds) == game_seconds

  var kept = List<Shift>()
  for at, (start, end) in spans(shifts) {
    // The prover can find these, but only by a long search.
    invariant kept == shifts[..at] and start_of(shifts, at) < game_seconds
    invariant shifts.is_empty() or at < shifts.size

    if end >= game_seconds or at == shifts.size - 1 {
      kept.push(Shift { ..shifts[at], seconds: game_seconds - start })
      break
    }

    kept.push(shifts[at])
  }

  kept
}

// ---- Terms for the claims ----

// The shift has the same four and the same approval, and now lasts this long.
spec fn is_same_but_length(before: Shift, after: Shift, seconds: Int) -> Bool {
  after.lineup == before.lineup
    and after.is_approved == before.is_approved
    and after.seconds == seconds
}

// Shift `at` of the new plan has the same four, and lasts this long. It has kept its approval,
// unless it now holds anyone who's out.
spec fn is_retimed(before: Shift, plan: Plan, at: Int, seconds: Int) -> Bool {
  after = plan.shifts.get(at) else return false
  after.lineup == before.lineup
    and after.is_approved
      == (before.is_approved and is_available(before.lineup, plan.absences, plan.shifts, at))
    and after.seconds == seconds
}

pub spec fn is_halved(before: Plan, after: Plan, at: Size) -> Bool {
  whole = before.shifts.get(at) else return false
  first = after.shifts.get(at) else return false
  second = after.shifts.get(at + 1) else return false
  has_same_setup(after, before)
    and after.shifts == before.shifts[..at] + [first, second] + before.shifts[at + 1..]
    and is_same_but_length(whole, first, whole.seconds - second.seconds)
    and is_same_but_length(whole, second, whole.seconds / 2)
}

pub spec fn is_removed(before: Plan, after: Plan, at: Size) -> Bool {
  removed = before.shifts.get(at) else return false
  heir = if at == 0 { 0 } else { at - 1 }
  has_same_setup(after, before)
    and after.shifts.size == before.shifts.size - 1
    and every i, shift in before.shifts.without(at) {
      is_retimed(shift, after, i, shift.seconds + if i == heir { removed.seconds } else { 0 })
    }
}

spec fn resized_neighbor(shifts: [Shift], at: Size) -> Int {
  if at == shifts.size - 1 { at - 1 } else { at + 1 }
}

// There's a shift to trade with, and both would last at least a second.
pub spec fn can_resize(shifts: [Shift], at: Size, seconds: Int) -> Bool {
  shift = shifts.get(at) else return false
  partner = shifts.get(resized_neighbor(shifts, at)) else return false
  seconds >= 1 and partner.seconds - (seconds - shift.seconds) >= 1
}

pub spec fn is_resized(before: Plan, after: Plan, at: Size, seconds: Int) -> Bool {
  resized = before.shifts.get(at) else return false
  has_same_setup(after, before)
    and after.shifts.size == before.shifts.size
    and every i, shift in before.shifts {
      if i == at {
        is_retimed(shift, after, i, seconds)
      } else if i == resized_neighbor(before.shifts, at) {
        is_retimed(shift, after, i, shift.seconds - (seconds - resized.seconds))
      } else {
        after.shifts[i] == shift
      }
    }
}

pub spec fn place_after(at: Int, direction: Direction) -> Int {
  if direction is :earlier { at - 1 } else { at + 1 }
}

pub spec fn can_move(shifts: [Shift], at: Int, direction: Direction) -> Bool {
  0 <= place_after(at, direction) < shifts.size
}

// Each of these two shifts is where the other was. All the rest are as they were, at the same
// times.
pub spec fn is_moved(before: Plan, after: Plan, at: Int, to: Int) -> Bool {
  has_same_setup(after, before)
    and after.shifts.size == before.shifts.size
    and every i, shift in before.shifts {
      if i == at {
        is_retimed(shift, after, to, shift.seconds)
      } else if i == to {
        is_retimed(shift, after, at, shift.seconds)
      } else {
        after.shifts[i] == shift and start_of(after.shifts, i) == start_of(before.shifts, i)
      }
    }
}

// Just the shifts that start before the game ends are kept, and only the last of them is retimed.
pub spec fn is_fitted(before: [Shift], after: [Shift], game_seconds: Int) -> Bool {
  after.size <= before.size and every at, shift in before {
    start = start_of(before, at)
    (at < after.size) == (start < game_seconds)
      and (if at < after.size - 1 { after[at] == shift })
      and (if at == after.size - 1 { is_same_but_length(shift, after[at], game_seconds - start) })
  }
}
