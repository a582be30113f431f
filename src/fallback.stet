// What to do when a player has to come off.
import ./lineup { Lineup, changes, is_legal, newcomer, plays, replaced_count, total_class }
import ./plan { Plan, can_field }
import ./workload { time_on_court }

// Returns the lineup within the limit that does without `lost` and anyone who's out for the shift,
// and changes the fewest players. Ties go to the most points, then to the four with the fewest
// minutes, and then by the order of the squad.
pub fn find(plan: Plan, at: Size, lost: Size) -> Lineup? {
  require at < plan.shifts.size

  claim (result is none) == is_impossible(plan, at, lost)
  claim if result is some(found) {
    does_without(plan, at, lost, found) and every other: Lineup {
      if does_without(plan, at, lost, other) {
        replaced_count(plan.shifts[at].lineup, found)
          <= replaced_count(plan.shifts[at].lineup, other)
      }
    }
  }

  claim if result is some(found) { is_best(plan, at, lost, found) }

  from = plan.shifts[at].lineup
  size = plan.players.size
  out = plan.who_is_out(at)
  played = workload.seconds_played(plan)
  var best: Candidate? = none
  for a in 0..size {
    for b in a + 1..size {
      // Skipping these two passes over no lineup that's better.
      invariant is_best_so_far(plan, at, from, lost, best, (a, b, 0, 0))

      if out[a] or out[b] or needs_more_changes(from, best, a, b) { continue }
      for c in b + 1..size {
        // Nor does skipping these three.
        invariant is_best_so_far(plan, at, from, lost, best, (a, b, c, 0))

        if out[c] or is_hopeless(plan, from, best, a, b, c) { continue }
        for d in c + 1..size {
          invariant is_best_so_far(plan, at, from, lost, best, (a, b, c, d))

          four: Lineup = [a, b, c, d]

          // This step makes the proof much quicker to find.
          prove does_without(plan, at, lost, four)
            == (not plays(four, lost) and plan.fits(four) and not out[d])
          if plays(four, lost) or not plan.fits(four) or out[d] { continue }
          rank = (
            changes(from, four),
            -plan.half_points(four),
            played[a] + played[b] + played[c] + played[d],
          )
          if best is some(leader) and leader.rank <= rank { continue }
          best = Candidate { lineup: four, rank }
        }
      }
    }
  }

  best?.lineup
}

spec fn does_without(plan: Plan, at: Int, lost: Size, four: Lineup) -> Bool {
  can_field(plan, at, four) and not four.has(lost)
}

pub spec fn is_impossible(plan: Plan, at: Int, lost: Size) -> Bool {
  every four: Lineup { not does_without(plan, at, lost, four) }
}

pub spec fn is_best(plan: Plan, at: Int, lost: Size, four: Lineup) -> Bool {
  shift = plan.shifts.get(at) else return false
  does_without(plan, at, lost, four) and every other: Lineup {
    if does_without(plan, at, lost, other) { is_preferred(plan, shift.lineup, four, other) }
  }
}

// The whole order of preference. No two lineups tie in it, so it leaves only one answer.
spec fn is_preferred(plan: Plan, from: Lineup, four: Lineup, other: Lineup) -> Bool {
  (merit(plan, from, four), in_squad_order(four))
    <= (merit(plan, from, other), in_squad_order(other))
}

spec fn merit(plan: Plan, from: Lineup, four: Lineup) -> (Int, Int, Int) {
  (
    replaced_count(from, four),
    -total_class(four, plan.players),
    four.sum(player => time_on_court(plan.shifts, player)),
  )
}

spec fn in_squad_order(four: Lineup) -> (Int, Int, Int, Int) {
  (four[0], four[1], four[2], four[3])
}

// A lower rank is better, and it begins with the number of changes.
data Candidate { lineup: Lineup, rank: (Int, Int, Int) }

// Says whether these two already need more changes than the best lineup.
fn needs_more_changes(from: Lineup, best: Candidate?, a: Size, b: Size) -> Bool {
  claim every four: Lineup {
    if result and (four[0], four[1]) == (a, b) {
      best is some(leader) and leader.rank.0 < replaced_count(from, four)
    }
  }

  best is some(leader) and newcomer(from, a) + newcomer(from, b) > leader.rank.0
}

// Says whether these three are already over the limit, or need more changes than the best lineup.
fn is_hopeless(plan: Plan, from: Lineup, best: Candidate?, a: Size, b: Size, c: Size) -> Bool {
  claim every four: Lineup {
    if result
        and (four[0], four[1], four[2]) == (a, b, c)
        and is_legal(four, plan.players, plan.limit_half_points) {
      best is some(leader) and leader.rank.0 < replaced_count(from, four)
    }
  }

  half_points =
    plan.players[a].half_points + plan.players[b].half_points + plan.players[c].half_points
  newcomers = newcomer(from, a) + newcomer(from, b) + newcomer(from, c)
  half_points > plan.limit_half_points or (best is some(leader) and newcomers > leader.rank.0)
}

// No lineup that the search has passed on its way to `next` is better than `best`.
spec fn is_best_so_far(
  plan: Plan,
  at: Int,
  from: Lineup,
  lost: Size,
  best: Candidate?,
  next: (Int, Int, Int, Int),
) -> Bool {
  if best is some(leader)
      and not (does_without(plan, at, lost, leader.lineup)
        and leader.rank == merit(plan, from, leader.lineup)
        and in_squad_order(leader.lineup) < next) {
    return false
  }

  every other: Lineup {
    if in_squad_order(other) < next and does_without(plan, at, lost, other) {
      best is some(leader) and is_preferred(plan, from, leader.lineup, other)
    }
  }
}
