import ./clock
import ./model
import ./samples { Injuries, Injury, Sample, approve_where, example, names, plan_with }
import ./workload

// Such as "8:00 Amara Ben Gus Hana, approved".
fn summary(plan: Plan, at: Size) -> Text {
  status = if plan.shifts[at].is_approved { "approved" } else { "draft" }
  "{clock.text(plan.start(at))} {names(plan, at)}, {status}"
}

test "losing Amara from 10:00 splits one shift, and mends three" {
  var plan = example()
  expect mark_out(edit plan, Absence { player: 0, from_second: 600 }) == Report { mended: 3 }
  expect List.filled_by(plan.shifts.size, at => summary(plan, at)) == [
    "0:00 Amara Ben Carmen Dev, approved",
    "5:00 Eli Farah Gus Hana, approved",
    "8:00 Amara Ben Gus Hana, approved",
    "10:00 Ben Eli Gus Hana, draft",
    "13:00 Carmen Dev Eli Farah, approved",
    "16:00 Ben Carmen Dev Eli, draft",
    "24:00 Eli Farah Gus Hana, draft",
    "28:00 Dev Eli Farah Gus, draft",
  ]

  expect plan.half_points(plan.shifts[each(3, 5, 7)].lineup) == 15
  played = workload.seconds_played(plan)
  expect played[0] == 7 * 60 and played[4] == 25 * 60 and played.sum() == 128 * 60
}

test "an absence inside a shift makes three of it" {
  var plan = example()
  away = Absence { player: 1, from_second: 18 * 60, back_at_second: 20 * 60 }
  expect mark_out(edit plan, away) == Report { mended: 1 } and plan.shifts.size == 9
  expect summary(plan, 4) == "16:00 Amara Ben Carmen Dev, approved"
  expect summary(plan, 5) == "18:00 Amara Carmen Dev Gus, draft"
  expect summary(plan, 6) == "20:00 Amara Ben Carmen Dev, approved"
}

test "a shift with no fallback is still split, and keeps its four as a draft" {
  var plan = plan_with([4, 4, 4, 4])
  plan.approve(3)
  expect mark_out(edit plan, Absence { player: 0, from_second: 1800 }) == Report { unmended: [4] }
  expect summary(plan, 3) == "24:00 Ann Bo Cy Di, approved"
  expect summary(plan, 4) == "30:00 Ann Bo Cy Di, draft"
}

test "equal substitutes take turns, since each tie goes by the minutes as mended so far" {
  var plan = plan_with([4, 4, 4, 4, 4, 4])
  _ = mark_out(edit plan, Absence { player: 0, from_second: 0 })
  expect plan.shifts.map(shift => shift.lineup[3]) == [4, 5, 4, 5]
}

// The shift that's being played in each second of the game.
fn by_second(plan: Plan) -> List<Size> {
  var playing = List<Size>()
  for at, shift in plan.shifts { playing.grow_by(shift.seconds, at) }
  playing
}

// Says whether another player's absence starts or ends at this time.
fn is_others_edge(plan: Plan, lost: Size, second: Int) -> Bool {
  plan.absences.any(away => {
    away.player != lost
      and model.is_away(plan, away.player, second - 1) != model.is_away(plan, away.player, second)
  })
}

// Where the shifts that have no fallback have to be split, in a plan that has the absence already.
fn cuts_for_bench(plan: Plan, lost: Size) -> List<Int> {
  var cuts = List<Int>()
  for at, shift in plan.shifts {
    seconds = List.filled_by(shift.seconds, passed => plan.start(at) + passed)
    if shift.lineup.has(lost)
        and model.is_out(plan, at, lost)
        and model.fallback(plan, at, lost) is none
        and seconds.any(second => model.has_lineup(plan, second)) {
      cuts.append(seconds[1..].filter(second => is_others_edge(plan, lost, second)))
    }
  }

  cuts
}

test "mending does just what the rules say, second by second" (
  sample: Sample,
  earlier: Injuries,
  injury: Injury,
) {
  var before = sample.plan_after(earlier)
  approve_where(edit before, at => at % 3 != 2)
  away = injury.absence(before)
  var after = copy before
  report = mark_out(edit after, away)
  expect after.absences.filter(other => other.player == away.player) == [away]

  // This gets the same shifts by hand, and then takes the model's fallbacks one at a time.
  var so_far = copy before, expected = Report {}
  so_far.set_absence(away)
  cuts = cuts_for_bench(so_far, away.player)
  for second in cuts {
    at = by_second(so_far)[second]
    so_far.halve_shift(at)
    so_far.resize_shift(at, second - so_far.start(at))
  }

  // A new shift starts just at those cuts, and where the absence starts or ends with the player on
  // court.
  (old_shifts, new_shifts) = (by_second(before), by_second(after))
  expect new_shifts.size == 60
  for second in 1..60 {
    is_edge = away.from_second == second or away.back_at_second == second
    is_cut = is_edge and before.shifts[old_shifts[second]].lineup.has(away.player)
    expect (new_shifts[second] != new_shifts[second - 1])
      == (is_cut or cuts.has(second) or old_shifts[second] != old_shifts[second - 1])
  }

  for second, at in new_shifts {
    (was, now) = (before.shifts[old_shifts[second]], after.shifts[at])
    if not (was.lineup.has(away.player) and model.is_away(after, away.player, second)) {
      expect now.lineup == was.lineup and now.is_approved == was.is_approved
    } else if second == after.start(at) {
      expect so_far.shifts[at].lineup == was.lineup and not now.is_approved
      if model.fallback(so_far, at, away.player) is some(four) {
        expect now.lineup[..] == four
        so_far.set_lineup(at, now.lineup)
        expected.mended += 1
      } else {
        expect now.lineup == was.lineup
        expected.unmended.push(at)
      }
    }
  }

  expect report == expected
}

test "a player is only left on court while out in seconds that no four could play" (
  sample: Sample,
  earlier: Injuries,
  injury: Injury,
) {
  var plan = sample.plan_after(earlier)
  away = injury.absence(plan)
  _ = mark_out(edit plan, away)
  for second, court in model.timeline(plan) {
    if court.has(away.player) and model.is_away(plan, away.player, second) {
      expect not model.has_lineup(plan, second)
    }
  }
}
