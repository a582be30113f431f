// Splits the shifts that have no fallback as a whole, but have one for part of their time.
//
// A fallback has to last a whole shift, so one minute without a substitute can rule out all eight.
// Mending promises more than "no fallback": it only leaves the player on court if no four could
// play even one second. The two mean the same in a shift that's *all or nothing*, which is one that
// some four can play throughout, or else that no four can play at all. So the aim here is to make
// every shift that needs mending all or nothing.
//
// 1. A shift is *steady* if nobody leaves or returns partway through it. The same players are then
//    available in each of its seconds, so it's all or nothing.
// 2. Splitting a shift wherever an absence starts or ends in it makes each part steady
//    (`parts_are_steady`).
// 3. A shift is *ready* if it needs no mending, or is all or nothing as it is, or has all of those
//    times on the list to be split. `times_to_split` makes one shift ready. It leaves a shift
//    whole if it has a fallback, which is "all", or if no part would have one, which is "nothing".
// 4. Once every shift is ready, splitting at the listed times reaches the aim
//    (`parts_are_all_or_nothing`).
import ./absence { Absence, has_edges }
import ./fallback
import ./lineup { Lineup, plays }
import ./plan {
  Plan, Shift, can_play, has_same_setup, is_divided, is_edge, is_on_court_while_out, is_within,
  span_of, spans, start_of,
}

// Splits each shift that has the absent player on court and no fallback, wherever an absence starts
// or ends in it, provided that a part then has a fallback.
pub fn split_for_fallbacks(edit plan: Plan, away: Absence) {
  proved require plan.absences.has(away)
  proved require every at in 0..plan.shifts.size {
    (start, end) = span_of(plan.shifts, at)
    if is_on_court_while_out(plan, at, away.player) { away.covers(start, end) }
  }

  claim has_same_setup(plan, old plan) and is_divided(old plan.shifts, plan.shifts)

  // A shift that still has no fallback has none for any second of it.
  claim every at in 0..plan.shifts.size {
    (start, end) = span_of(plan.shifts, at)
    if is_on_court_while_out(plan, at, away.player)
        and fallback.is_impossible(plan, at, away.player) {
      has_no_lineup(plan, start, end)
    }
  }

  var times = List<Int>()
  for at, (start, end) in spans(plan.shifts) {
    invariant every earlier in 0..at { is_ready(plan, earlier, away.player, times) }

    if plays(plan.shifts[at].lineup, away.player) and away.overlaps(start, end) {
      times.append(times_to_split(plan, at, start, end, away))
    }
  }

  plan.split_at_times(away.player, times)
  proof parts_are_all_or_nothing(old plan, plan, away.player, times)
}

// Returns the times at which to split this shift, which is played in `start..end`. There are none
// if it has a fallback as it is, or if no part of it would have one.
fn times_to_split(plan: Plan, at: Size, start: Int, end: Int, away: Absence) -> List<Int> {
  proved require is_on_court_while_out(plan, at, away.player)
  proved require (start, end) == span_of(plan.shifts, at)
  proved require plan.absences.has(away) and away.covers(start, end)

  claim is_all_or_nothing(plan, at) or has_edges(result, plan.absences, start, end)

  edges = absence.edges_within(plan.absences, start, end)
  if edges.is_empty() or fallback.find(plan, at, away.player) is not none { return [] }

  // `fallback.find` only takes a whole shift, so the parts have to exist before it can be asked
  // about them. They're made in a copy, since the shift has to stay whole if they don't help.
  var trial = copy plan
  trial.split_at_times(away.player, edges)
  proof parts_are_steady(plan, trial, at, away.player, edges)
  if has_fallback_during(trial, start, end, away) { edges } else { [] }
}

// Says whether any of the shifts that are played in `start..end` has a fallback.
fn has_fallback_during(plan: Plan, start: Int, end: Int, away: Absence) -> Bool {
  proved require plan.absences.has(away) and away.covers(start, end)
  proved require 0 <= start and end <= 60 * plan.game_minutes and is_steady(plan, start, end)

  claim result or has_no_lineup(plan, start, end)

  for at, (from, to) in spans(plan.shifts) {
    invariant has_no_lineup(plan, start, min(start_of(plan.shifts, at), end))

    if from < end and start < to and fallback.find(plan, at, away.player) is not none {
      return true
    }
  }

  false
}

// ---- Terms for the claims ----

// No four can play even one of the seconds in `start..end`.
pub spec fn has_no_lineup(plan: Plan, start: Int, end: Int) -> Bool {
  every second in start..end {
    every four: Lineup { not can_play(plan, four, second, second + 1) }
  }
}

// If any four can play one second of the shift, then some four can play all of it.
spec fn is_all_or_nothing(plan: Plan, at: Int) -> Bool {
  (start, end) = span_of(plan.shifts, at)
  has_no_lineup(plan, start, end) or any four: Lineup { can_play(plan, four, start, end) }
}

// Nobody leaves or returns partway through a shift that's played in `start..end`.
spec fn is_steady(plan: Plan, start: Int, end: Int) -> Bool {
  every at in 0..plan.shifts.size {
    (from, to) = span_of(plan.shifts, at)
    if from < end and start < to {
      every away in plan.absences {
        if away.meets(from, to) { away.covers(from, to) }
      }
    }
  }
}

// The shift needs no splitting, or else these times have all that it needs.
spec fn is_ready(plan: Plan, at: Int, player: Size, times: [Int]) -> Bool {
  (start, end) = span_of(plan.shifts, at)
  not is_on_court_while_out(plan, at, player)
    or is_all_or_nothing(plan, at)
    or has_edges(times, plan.absences, start, end)
}

// ---- Lemmas ----

// Step 2 of the outline. `split` is the plan once it has been split at these times.
proof fn parts_are_steady(plan: Plan, split: Plan, at: Size, player: Size, times: [Int]) {
  spec span = span_of(plan.shifts, at)
  spec (start, end) = (span.0, span.1)

  require at < plan.shifts.size and plan.shifts[at].lineup.has(player)
  require has_same_setup(split, plan) and is_divided(plan.shifts, split.shifts)
  require has_edges(times, plan.absences, start, end)
  require every second in times { is_edge(split.shifts, player, second) }

  claim is_steady(split, start, end)

  // A part that shares any time with the shift is one of its own parts.
  prove every part in 0..split.shifts.size {
    (from, to) = span_of(split.shifts, part)
    if from < end and start < to {
      start <= from and to <= end and split.shifts[part].lineup.has(player)
    }
  } by {
    starts_rise(plan.shifts)
  }
}

// Step 4 of the outline.
proof fn parts_are_all_or_nothing(plan: Plan, split: Plan, player: Size, times: [Int]) {
  require has_same_setup(split, plan) and is_divided(plan.shifts, split.shifts)
  require every second in times { is_edge(split.shifts, player, second) }
  require every at in 0..plan.shifts.size { is_ready(plan, at, player, times) }

  claim every part in 0..split.shifts.size {
    if is_on_court_while_out(split, part, player) { is_all_or_nothing(split, part) }
  }

  // A part is all or nothing if its whole shift was, or else because it's steady.
  prove every at in 0..plan.shifts.size {
    every part in 0..split.shifts.size {
      if is_within(split.shifts, part, plan.shifts, at)
          and is_on_court_while_out(plan, at, player) {
        is_all_or_nothing(split, part)
      }
    }
  } by {
    if not is_all_or_nothing(plan, at) { parts_are_steady(plan, split, at, player, times) }
  }
}

proof fn starts_rise(shifts: [Shift]) {
  claim every later in 0..=shifts.size {
    every at in 0..=later { start_of(shifts, at) <= start_of(shifts, later) }
  }
}
