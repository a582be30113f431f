// Minutes, rest and time spent together. All times are seconds on the game clock.
import ./lineup { plays }
import ./plan { Plan, Shift, is_moved }

// Returns each player's time on court.
pub fn seconds_played(plan: Plan) -> List<Int> {
  claim result.size == plan.players.size
  claim every player, seconds in result { seconds == time_on_court(plan.shifts, player) }
  claim if plan.players.size >= 4 { result.sum() == 4 * 60 * plan.game_minutes }

  var totals = List.filled(plan.players.size, 0)
  for at, shift in plan.shifts {
    invariant totals.sum() == 4 * plan.shifts[..at].sum(earlier => earlier.seconds)
    invariant every player, seconds in totals {
      seconds == time_on_court(plan.shifts[..at], player)
    }

    [a, b, c, d] = shift.lineup
    totals[a] += shift.seconds
    totals[b] += shift.seconds
    totals[c] += shift.seconds
    totals[d] += shift.seconds
  }

  totals
}

pub spec fn time_on_court(shifts: [Shift], player: Int) -> Int {
  shifts.sum(shift => if shift.lineup.any(each => each == player) { shift.seconds } else { 0 })
}

pub fn seconds_together(plan: Plan, player: Size, teammate: Size) -> Int {
  claim result == time_together(plan.shifts, player, teammate)

  plan.shifts
    .filter(shift => plays(shift.lineup, player) and plays(shift.lineup, teammate))
    .sum(shift => shift.seconds)
}

spec fn time_together(shifts: [Shift], player: Size, teammate: Size) -> Int {
  shifts.sum(shift => {
    if shift.lineup.has(player) and shift.lineup.has(teammate) { shift.seconds } else { 0 }
  })
}

// Nobody has gained or lost time on court, or time with any teammate.
pub spec fn has_same_workload(before: Plan, after: Plan) -> Bool {
  every player: Size {
    time_on_court(after.shifts, player) == time_on_court(before.shifts, player)
      and every teammate: Size {
        time_together(after.shifts, player, teammate)
          == time_together(before.shifts, player, teammate)
      }
  }
}

pub proof fn move_keeps_workload(before: Plan, after: Plan, at: Size, to: Size) {
  require at < before.shifts.size, to < before.shifts.size, is_moved(before, after, at, to)

  claim has_same_workload(before, after)

  // Only two terms of each sum have changed, and they've traded places.
  prove after.shifts
    == before.shifts.with_item_at(at, after.shifts[at]).with_item_at(to, after.shifts[to])
}

// An unbroken time on court, or on the bench.
pub data Spell { is_on_court: Bool, seconds: Int }

// The player is on court for all of the shifts `from..to`, or on the bench for all of them.
spec fn is_unbroken(shifts: [Shift], player: Size, from: Int, to: Int, is_on_court: Bool) -> Bool {
  0 <= from < to <= shifts.size
    and every at in from..to { shifts[at].lineup.has(player) == is_on_court }
}

// The player comes off before `from`, and stays off until they come back on at `to`.
spec fn is_rest(shifts: [Shift], player: Size, from: Int, to: Int) -> Bool {
  0 < from < to < shifts.size
    and is_unbroken(shifts, player, from, to, false)
    and shifts[from - 1].lineup.has(player)
    and shifts[to].lineup.has(player)
}

spec fn duration(shifts: [Shift], from: Int, to: Int) -> Int {
  if 0 <= from <= to <= shifts.size { shifts[from..to].sum(shift => shift.seconds) } else { 0 }
}

// How long the player will have been playing or resting when a shift starts. None for the first.
pub fn spell_before(plan: Plan, at: Size, player: Size) -> Spell? {
  require at <= plan.shifts.size

  claim (result is none) == (at == 0)
  claim if result is some(spell) {
    any from in 0..at {
      is_unbroken(plan.shifts, player, from, at, spell.is_on_court)
        and not is_unbroken(plan.shifts, player, from - 1, at, spell.is_on_court)
        and spell.seconds == duration(plan.shifts, from, at)
    }
  }

  if at == 0 { return none }
  is_on_court = plays(plan.shifts[at - 1].lineup, player)
  var from = at - 1
  while from > 0 and plays(plan.shifts[from - 1].lineup, player) == is_on_court {
    invariant is_unbroken(plan.shifts, player, from, at, is_on_court)

    from -= 1
  }

  Spell { is_on_court, seconds: plan.shifts[from..at].sum(shift => shift.seconds) }
}

pub fn longest_run(plan: Plan, player: Size) -> Int? {
  claim is_longest_run(plan.shifts, player, plan.shifts.size, result)

  var longest: Int? = none, run = 0
  spec var from = 0
  for at, shift in plan.shifts {
    invariant is_longest_run(plan.shifts, player, at, longest)
    invariant 0 <= from <= at and run == duration(plan.shifts, from, at)
    invariant from == at or is_unbroken(plan.shifts, player, from, at, true)
    invariant from == 0 or not plan.shifts[from - 1].lineup.has(player)

    if plays(shift.lineup, player) {
      run += shift.seconds
      longest = max(longest else 0, run)
    } else {
      run = 0
      spec from = at + 1
    }
  }

  longest
}

// In the shifts before `end`, some run lasts this long and none lasts longer.
spec fn is_longest_run(shifts: [Shift], player: Size, end: Int, longest: Int?) -> Bool {
  (every from in 0..end {
    every to in 0..=end {
      if is_unbroken(shifts, player, from, to, true) {
        longest is some(seconds) and duration(shifts, from, to) <= seconds
      }
    }
  })
    and if longest is some(seconds) {
      any from in 0..end {
        any to in 0..=end {
          is_unbroken(shifts, player, from, to, true) and duration(shifts, from, to) == seconds
        }
      }
    }
}

// Only a break between two spells on court counts.
pub fn shortest_rest(plan: Plan, player: Size) -> Int? {
  claim is_shortest_rest(plan.shifts, player, plan.shifts.size, result)

  var shortest: Int? = none, rest = 0, has_played = false
  spec var from = 0
  for at, shift in plan.shifts {
    // The answer is right for the shifts so far, and `rest` is the time off since shift `from`.
    invariant is_shortest_rest(plan.shifts, player, at, shortest)
    invariant 0 <= from <= at and rest == duration(plan.shifts, from, at)
    invariant from == at or is_unbroken(plan.shifts, player, from, at, false)
    invariant has_played == (from > 0) and (from == 0 or plan.shifts[from - 1].lineup.has(player))

    if plays(shift.lineup, player) {
      if has_played and rest > 0 { shortest = min(shortest else rest, rest) }
      has_played = true
      rest = 0
      spec from = at + 1
    } else {
      rest += shift.seconds
    }
  }

  shortest
}

// In the shifts before `end`, some rest lasts this long and none is shorter.
spec fn is_shortest_rest(shifts: [Shift], player: Size, end: Int, shortest: Int?) -> Bool {
  (every from in 0..end {
    every to in 0..end {
      if is_rest(shifts, player, from, to) {
        shortest is some(seconds) and seconds <= duration(shifts, from, to)
      }
    }
  })
    and if shortest is some(seconds) {
      any from in 0..end {
        any to in 0..end {
          is_rest(shifts, player, from, to) and duration(shifts, from, to) == seconds
        }
      }
    }
}
