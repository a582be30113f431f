// Splits the shifts that have no fallback as a whole, but have one for part of their time.
import ./absence { Absence, has_edges }
import ./fallback
import ./lineup { Lineup, plays }
import ./plan {
  Plan, Shift, can_play, has_same_setup, is_divided, is_edge, is_on_court_while_out, is_within,
  span_of, spans, start_of,
}

// Each such shift that holds the absent player is split wherever an absence starts or ends in it.
pub fn split_for_fallbacks(edit plan: Plan, away: Absence) {
  proved require plan.absences.has(away)
  proved require every at in 0..plan.shifts.size {
    (start, end) = span_of(plan.shifts, at)
    if is_on_court_while_out(plan, at, away.player) { away.covers(start, end) }
  }

  claim has_same_setup(plan, old plan) and is_divided(old plan.shifts, plan.shifts)

  // A shift that still has no fallback has none for any second of it.
  claim every at in 0..plan.shifts.size {
    (start, end) = span_of(plan.shifts, at)
    if is_on_court_while_out(plan, at, away.player)
        and fallback.is_impossible(plan, at, away.player) {
      has_no_lineup(plan, start, end)
    }
  }

  var times = List<Int>()
  for at, (start, end) in spans(plan.shifts) {
    invariant every earlier in 0..at { is_ready(plan, earlier, away, times) }

    edges = absence.edges_within(plan.absences, start, end)
    if not edges.is_empty()
        and plays(plan.shifts[at].lineup, away.player)
        and away.overlaps(start, end)
        and fallback.find(plan, at, away.player) is none {
      var trial = copy plan
      trial.split_at_times(away.player, edges)
      proof parts_are_steady(plan, trial, at, away.player, edges)
      if has_fallback_during(trial, start, end, away) { times.append(edges) }
    }
  }

  plan.split_at_times(away.player, times)
  proof parts_are_all_or_nothing(old plan, plan, away, times)
}

// Says whether any of the shifts that are played in `start..end` has a fallback.
fn has_fallback_during(plan: Plan, start: Int, end: Int, away: Absence) -> Bool {
  proved require plan.absences.has(away) and away.covers(start, end)
  proved require 0 <= start and end <= 60 * plan.game_minutes and is_steady(plan, start, end)

  claim result or has_no_lineup(plan, start, end)

  for at, (from, to) in spans(plan.shifts) {
    invariant has_no_lineup(plan, start, min(start_of(plan.shifts, at), end))

    if from < end and start < to and fallback.find(plan, at, away.player) is not none {
      return true
    }
  }

  false
}

pub spec fn has_no_lineup(plan: Plan, start: Int, end: Int) -> Bool {
  every second in start..end {
    every four: Lineup { not can_play(plan, four, second, second + 1) }
  }
}

// If any four can play one second of the shift, then some four can play all of it.
spec fn is_all_or_nothing(plan: Plan, at: Int) -> Bool {
  (start, end) = span_of(plan.shifts, at)
  has_no_lineup(plan, start, end) or any four: Lineup { can_play(plan, four, start, end) }
}

// The shift needs no splitting, or else these times have all that it needs.
spec fn is_ready(plan: Plan, at: Int, away: Absence, times: [Int]) -> Bool {
  (start, end) = span_of(plan.shifts, at)
  not is_on_court_while_out(plan, at, away.player)
    or is_all_or_nothing(plan, at)
    or has_edges(times, plan.absences, start, end)
}

// Nobody leaves or returns partway through a shift that's played in `start..end`.
spec fn is_steady(plan: Plan, start: Int, end: Int) -> Bool {
  every at in 0..plan.shifts.size {
    (from, to) = span_of(plan.shifts, at)
    if from < end and start < to {
      every away in plan.absences {
        if away.meets(from, to) { away.covers(from, to) }
      }
    }
  }
}

proof fn parts_are_steady(plan: Plan, split: Plan, at: Size, player: Size, times: [Int]) {
  spec span = span_of(plan.shifts, at)
  spec (start, end) = (span.0, span.1)

  require at < plan.shifts.size and plan.shifts[at].lineup.has(player)
  require has_same_setup(split, plan) and is_divided(plan.shifts, split.shifts)
  require has_edges(times, plan.absences, start, end)
  require every second in times { is_edge(split.shifts, player, second) }

  claim is_steady(split, start, end)

  prove every part in 0..split.shifts.size {
    (from, to) = span_of(split.shifts, part)
    if from < end and start < to {
      start <= from and to <= end and split.shifts[part].lineup.has(player)
    }
  } by {
    starts_rise(plan.shifts)
  }
}

proof fn starts_rise(shifts: [Shift]) {
  claim every later in 0..=shifts.size {
    every at in 0..=later { start_of(shifts, at) <= start_of(shifts, later) }
  }
}

proof fn parts_are_all_or_nothing(plan: Plan, split: Plan, away: Absence, times: [Int]) {
  require has_same_setup(split, plan) and is_divided(plan.shifts, split.shifts)
  require every second in times { is_edge(split.shifts, away.player, second) }
  require every at in 0..plan.shifts.size { is_ready(plan, at, away, times) }

  claim every part in 0..split.shifts.size {
    if is_on_court_while_out(split, part, away.player) { is_all_or_nothing(split, part) }
  }

  // A part is all or nothing if its whole shift was, or else because it's steady.
  prove every at in 0..plan.shifts.size {
    every part in 0..split.shifts.size {
      if is_within(split.shifts, part, plan.shifts, at)
          and is_on_court_while_out(plan, at, away.player) {
        is_all_or_nothing(split, part)
      }
    }
  } by {
    if not is_all_or_nothing(plan, at) { parts_are_steady(plan, split, at, away.player, times) }
  }
}
