// Takes a player out of the shifts that they can't play. That has three steps:
//
// 1. `Plan.set_absence` splits their shifts where the absence starts and ends, and makes drafts of
//    those inside it. So the other two steps only have to touch drafts that lie in the absence.
// 2. `split_for_fallbacks` splits those further, until each one either has a fallback or has no
//    second that any four could play. Its file says why that's enough.
// 3. Each of them that has a fallback takes it. So the player is only left on court when nobody
//    could have played instead.
import ./absence { Absence }
import ./fallback
import ./lineup { plays }
import ./plan {
  Plan, has_same_setup, has_same_starts, is_absence_set, is_changed_only_during,
  is_on_court_while_out, span_of,
}
import ./splitting { has_no_lineup }

// How many shifts took a fallback, and which had none.
pub data Report { mended: Size = 0, unmended: List<Size> = [] }

pub fn mark_out(edit plan: Plan, away: Absence) -> Report {
  require away.player < plan.players.size, away.from_second >= 0

  claim succeeds == away.is_possible(60 * plan.game_minutes)
  claim if succeeds { is_marked_out(old plan, plan, away) } else { plan == old plan }

  // The report names just the shifts that still hold them while they're out.
  claim if succeeds {
    every at in 0..plan.shifts.size {
      result.unmended.has(at) == is_on_court_while_out(plan, at, away.player)
    }
  }

  plan.set_absence(away)

  // Whether a shift has a fallback doesn't depend on how others are mended, so this can go first.
  splitting.split_for_fallbacks(edit plan, away)

  // Which fallback it has does, since ties go by the minutes as mended so far.
  spec split = plan
  var report = Report {}
  for at in 0..plan.shifts.size {
    invariant is_mended_before(split, plan, away.player, at)

    // The report has just the shifts so far that were left, and none of those had a fallback.
    invariant every earlier in report.unmended { earlier < at }
    invariant every earlier in 0..at {
      is_left = is_on_court_while_out(plan, earlier, away.player)
      report.unmended.has(earlier) == is_left
        and if is_left { fallback.is_impossible(split, earlier, away.player) }
    }

    if not (plays(plan.shifts[at].lineup, away.player) and plan.who_is_out(at)[away.player]) {
      continue
    }

    if fallback.find(plan, at, away.player) is some(four) {
      plan.set_lineup(at, four)
      report.mended += 1
    } else {
      report.unmended.push(at)
    }
  }

  report
}

// ---- Terms for the claims ----

// The player has this absence, and nothing outside it has changed. They're only left on court in it
// where no four could play even one second of the shift.
pub spec fn is_marked_out(before: Plan, after: Plan, away: Absence) -> Bool {
  is_absence_set(before, after, away.player, away)
    and is_changed_only_during(before.shifts, after.shifts, away)
    and every at in 0..after.shifts.size {
      (start, end) = span_of(after.shifts, at)
      if is_on_court_while_out(after, at, away.player) { has_no_lineup(after, start, end) }
    }
}

// The plans only differ in the lineups of drafts before `end` that held the player while out.
spec fn is_mended_before(split: Plan, plan: Plan, player: Size, end: Int) -> Bool {
  has_same_setup(plan, split)
    and plan.shifts.size == split.shifts.size
    and has_same_starts(plan.shifts, split.shifts)
    and every at, shift in split.shifts {
      if at < end and is_on_court_while_out(split, at, player) {
        not plan.shifts[at].is_approved
      } else {
        plan.shifts[at] == shift
      }
    }
}
