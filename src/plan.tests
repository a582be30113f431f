import ./model
import ./samples { Injuries, Sample, approve_where, club, names, plan_with }

fn Plan.approvals(self) -> List<Bool> { @shifts.map(shift => shift.is_approved) }

test "the fourth player brings four quarters, as drafts" {
  expect plan_with([4, 4, 4]).shifts.is_empty()
  quarter = Shift { seconds: 480, lineup: [0, 1, 2, 3] }
  expect plan_with([4, 4, 4, 4]).shifts == [quarter, quarter, quarter, quarter]
}

test "a lineup can be approved at the limit, but not half a point over it" {
  var plan = club()
  plan.approve(0)
  plan.set_lineup(1, [0, 1, 2, 7])
  expect plan.half_points(plan.shifts[1].lineup) == 17
  expect plan.approve(1) fails :over_limit
  expect plan.approvals() == [true, false, false, false]
}

test "a lineup that changes has to be approved again" {
  var plan = club()
  plan.approve(0)
  plan.set_lineup(0, [0, 1, 2, 3])
  expect plan.shifts[0].is_approved
  plan.set_lineup(0, [1, 2, 3, 4])
  expect not plan.shifts[0].is_approved
}

test "a lower limit withdraws only the approvals that are over it, and for good" {
  var plan = club()
  plan.set_lineup(1, [1, 2, 3, 4])
  plan.approve(0)
  plan.approve(1)
  plan.set_limit(15)
  expect plan.approvals() == [false, true, false, false]
  plan.set_limit(16)
  expect plan.approvals() == [false, true, false, false]
}

fn Plan.lengths(self) -> List<Int> { @shifts.map(shift => shift.seconds) }

test "a shift splits into halves that keep its approval, down to a second" {
  var plan = club()
  plan.approve(0)
  plan.resize_shift(0, 3)
  plan.halve_shift(0)
  expect plan.lengths() == [2, 1, 957, 480, 480]
  expect plan.approvals() == [true, true, false, false, false]
  expect plan.halve_shift(1) fails :too_short
}

test "a removed shift's time goes to its neighbor" {
  var plan = club()
  plan.remove_shift(2)
  expect plan.lengths() == [480, 960, 480]
  plan.remove_shift(0)
  expect plan.lengths() == [1440, 480]
  plan.remove_shift(1)
  expect plan.remove_shift(0) fails :only_shift
  expect plan.resize_shift(0, 60) fails :only_shift
}

test "a shift trades time with its neighbor, and leaves both at least a second" {
  var plan = club()
  plan.resize_shift(0, 959)
  plan.resize_shift(3, 60)
  expect plan.lengths() == [959, 1, 900, 60]
  expect plan.resize_shift(0, 960) fails :no_time_in(1)
  expect plan.resize_shift(0, 0) fails :too_short
}

test "a new game length stretches the last shift, or cuts the plan off" {
  (minutes, lengths) = each<(GameMinutes, List<Int>)>(
    (35, [480, 480, 480, 660]),
    (24, [480, 480, 480]),
    (9, [480, 60]),
    (1, [60]),
  )
  var plan = club()
  plan.set_game_minutes(minutes)
  expect plan.lengths() == lengths
}

test "a higher class withdraws the approvals that it puts over the limit" {
  var plan = club()
  plan.set_lineup(1, [1, 2, 3, 4])
  plan.approve(0)
  plan.approve(1)
  plan.update_player(3, Player { ..plan.players[3], half_points: 2 })
  expect plan.approvals() == [false, true, false, false]
  expect plan.update_player(3, Player { ..plan.players[3], shirt: 1 }) fails :shirt_taken(_)
}

test "removing a player leaves the same people in each shift" {
  var plan = club()
  plan.set_lineup(1, [1, 2, 3, 6])
  plan.approve(1)
  expect plan.remove_player(6) fails :still_plays(1)
  plan.remove_player(4)
  expect names(plan, 1) == "Bo Cy Di Gus"
  expect plan.shifts[1].is_approved
}

test "an absence has to start in the game, and end after that and no later than the game" {
  var plan = club()
  expect plan.set_absence(Absence { player: 0, from_second: 1920 }) fails :out_too_late
  from_ten = Absence { player: 0, from_second: 600 }
  expect plan.set_absence(Absence { ..from_ten, back_at_second: each(0, 600) }) fails :back_too_soon
  expect plan.set_absence(Absence { ..from_ten, back_at_second: 1921 }) fails :back_too_late
  expect plan == club()

  last_second = Absence { player: 0, from_second: 1919, back_at_second: 1920 }
  plan.set_absence(from_ten)
  plan.set_absence(last_second)
  expect plan.absences == [last_second]
}

test "a player is out for just the shifts that share a second with their absence" {
  (from_second, back_at_second, expected) = each<(Int, Int?, List<Bool>)>(
    (480, 960, [false, true, false, false]),
    (479, 961, [true, true, true, false]),
    (960, none, [false, false, true, true]),
  )
  var plan = club()
  plan.set_absence(Absence { player: 4, from_second, back_at_second })
  expect List.filled_by(4, at => plan.who_is_out(at)[4]) == expected
}

test "someone who's out can't be brought on or approved, but may be left on court" {
  var plan = club()
  plan.approve(3)
  for player in [1, 4] { plan.set_absence(Absence { player, from_second: 1440 }) }
  expect not plan.shifts[3].is_approved
  expect plan.approve(3) fails :players_out([Player { shirt: 2, .. }])
  expect plan.set_lineup(3, [1, 2, 3, 4]) fails :players_out([Player { shirt: 5, .. }])
  plan.set_lineup(3, [1, 2, 3, 5])
  plan.set_lineup(2, [1, 2, 3, 4])
  plan.approve(2)
}

test "a shift that's timed or grown into an absence keeps its four, and loses its approval" {
  var plan = club()
  plan.set_lineup(1, [1, 2, 3, 4])
  for at in 0..4 { plan.approve(at) }
  plan.set_absence(Absence { player: 0, from_second: 480, back_at_second: 960 })
  match each(0..4) {
    0 => plan.resize_shift(0, 481)
    1 => plan.remove_shift(1)
    2 => plan.resize_shift(1, 479)
    else => plan.resize_shift(0, 479)
  }

  for at, shift in plan.shifts {
    holds_ann = shift.lineup.has(0) and plan.start(at) < 960 and plan.start(at + 1) > 480
    expect shift.is_approved != holds_ann and (shift.lineup == first_four or at == 1)
  }
}

test "a shorter game drops the absences that start too late, and any return past its end" {
  var plan = club()
  on_time = Absence { player: 4, from_second: 1199, back_at_second: 1200 }
  plan.set_absence(on_time)
  plan.set_absence(Absence { player: 5, from_second: 1200 })
  plan.set_absence(Absence { player: 6, from_second: 0, back_at_second: 1201 })
  plan.set_game_minutes(20)
  plan.set_game_minutes(32)
  expect plan.absences == [on_time, Absence { player: 6, from_second: 0 }]
}

test "an absence stays with its player when the squad is edited" {
  var plan = club()
  for player in 4..7 { plan.set_absence(Absence { player, from_second: player }) }
  plan.update_player(6, Player { ..plan.players[6], shirt: 70 })
  plan.remove_player(5)
  expect plan.absences.map(away => (plan.players[away.player].name, away.from_second))
    == [("Ed", 4), ("Gus", 6)]
}

test "a shift trades places with its neighbor, and each takes its four, length and approval" {
  var plan = club()
  plan.set_lineup(1, [1, 2, 3, 4])
  plan.resize_shift(1, 60)
  plan.approve(1)
  [a, b, c, d] = copy plan.shifts else panic("there aren't four quarters")
  if each(true, false) { plan.move_shift(1, :later) } else { plan.move_shift(2, :earlier) }
  expect plan.shifts == [a, c, b, d]
}

test "a shift can't be moved past either end of the game" {
  var plan = club()
  plan.set_game_minutes(each(32, 1))
  before = copy plan
  expect plan.move_shift(0, :earlier) fails :already_first
  expect plan.move_shift(plan.shifts.size - 1, :later) fails :already_last
  expect plan == before
}

test "a move trades two stretches of the game, and only an absence withdraws an approval" (
  sample: Sample,
  injuries: Injuries,
  drafts: u32,  // a bit for each shift, of which absences can make 18
) {
  var before = sample.plan_after(injuries)
  approve_where(edit before, at => (drafts >> at) & 1 == 0)
  courts = model.timeline(before)
  for at in 1..before.shifts.size {
    var after = copy before
    after.move_shift(at, :earlier)
    (start, middle, end) = (before.start(at - 1), before.start(at), before.start(at + 1))
    expect model.timeline(after)
      == courts[..start] + courts[middle..end] + courts[start..middle] + courts[end..]
    expect after.shifts[..at - 1] == before.shifts[..at - 1]
    expect after.shifts[at + 1..] == before.shifts[at + 1..] and after.absences == before.absences
    for (from, to) in [(at, at - 1), (at - 1, at)] {
      shift = before.shifts[from]
      is_approved =
        shift.is_approved and not shift.lineup.any(player => model.is_out(after, to, player))
      expect after.shifts[to] == Shift { ..shift, is_approved }
    }
  }
}
