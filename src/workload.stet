// Minutes, rest and time spent together. All times are seconds on the game clock.
import ./lineup { plays }
import ./plan { Plan, Shift }

// Returns each player's time on court.
pub fn seconds_played(plan: Plan) -> List<Int> {
  claim result.size == plan.players.size
  claim every player, seconds in result { seconds == time_on_court(plan.shifts, player) }
  claim if plan.players.size >= 4 { result.sum() == 4 * 60 * plan.game_minutes }

  var totals = List.filled(plan.players.size, 0)
  for at, shift in plan.shifts {
    invariant totals.sum() == 4 * plan.shifts[..at].sum(earlier => earlier.seconds)
    invariant every player, seconds in totals {
      seconds == time_on_court(plan.shifts[..at], player)
    }

    [a, b, c, d] = shift.lineup
    totals[a] += shift.seconds
    totals[b] += shift.seconds
    totals[c] += shift.seconds
    totals[d] += shift.seconds
  }

  totals
}

spec fn time_on_court(shifts: [Shift], player: Int) -> Int {
  shifts.sum(shift => if shift.lineup.any(each => each == player) { shift.seconds } else { 0 })
}

pub fn seconds_together(plan: Plan, player: Size, teammate: Size) -> Int {
  plan.shifts
    .filter(shift => plays(shift.lineup, player) and plays(shift.lineup, teammate))
    .sum(shift => shift.seconds)
}

// An unbroken time on court, or on the bench.
pub data Spell { is_on_court: Bool, seconds: Int }

fn spells(shifts: [Shift], player: Size) -> List<Spell> {
  shifts.chunks_by(shift => plays(shift.lineup, player)).map(run => Spell {
    is_on_court: plays(run[0].lineup, player),
    seconds: run.sum(shift => shift.seconds),
  })
}

// How long the player will have been playing or resting when a shift starts. None for the first.
pub fn spell_before(plan: Plan, at: Size, player: Size) -> Spell? {
  spells(plan.shifts[..at], player).last()
}

pub fn longest_run(plan: Plan, player: Size) -> Int? {
  spells(plan.shifts, player).filter(spell => spell.is_on_court).map(spell => spell.seconds).max()
}

// Only a break between two spells on court counts.
pub fn shortest_rest(plan: Plan, player: Size) -> Int? {
  all = spells(plan.shifts, player)
  if all.size < 3 { return none }
  all[1..all.size - 1].filter(spell => not spell.is_on_court).map(spell => spell.seconds).min()
}
