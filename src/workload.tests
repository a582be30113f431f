import ./model
import ./samples { Sample, Stint, StintSeconds, club }

// Ann plays 0:00-4:00, 8:00-24:00 and 31:00-32:00, and Ed plays while she rests.
fn rotation() -> Plan {
  var plan = club()
  plan.halve_shift(3)
  plan.resize_shift(3, 420)
  plan.halve_shift(0)
  for at in [1, 4] { plan.set_lineup(at, [1, 2, 3, 4]) }
  plan
}

expect seconds_played(rotation()) == [1260, 1920, 1920, 1920, 660, 0, 0, 0]

test "time together counts only the shifts that both play" {
  expect seconds_together(rotation(), 0, 1) == 1260 and seconds_together(rotation(), 4, 1) == 660
  expect seconds_together(rotation(), 0, 4) == 0
}

test "a run on court goes on from one shift to the next" {
  expect longest_run(rotation(), 0) == 960 and longest_run(rotation(), 1) == 1920
  expect longest_run(rotation(), 7) is none
}

test "time before a player's first shift or after the last isn't a rest" {
  expect shortest_rest(rotation(), 0) == 240 and shortest_rest(rotation(), 4) == 960
  expect shortest_rest(rotation(), each(1, 7)) is none
}

test "a player comes to a shift from a spell on court or on the bench" {
  expect spell_before(rotation(), 0, 0) is none
  expect spell_before(rotation(), 4, 0) == Spell { is_on_court: true, seconds: 960 }
  expect spell_before(rotation(), 4, 4) == Spell { is_on_court: false, seconds: 960 }
  expect spell_before(rotation(), 4, 7) == Spell { is_on_court: false, seconds: 1440 }
}

fn expect_agrees_with_model(plan: Plan, player: Size) {
  trail = model.trail(plan, player)
  runs = trail.split('.').map(run => run.size).filter(size => size > 0)
  rests = trail.trim_chars(".").split('x').map(rest => rest.size).filter(size => size > 0)
  expect seconds_played(plan)[player] == runs.sum()
  expect longest_run(plan, player) == runs.max()
  expect shortest_rest(plan, player) == rests.min()

  var start = 0
  for at, shift in plan.shifts {
    so_far = trail.bytes[..start]
    expect spell_before(plan, at, player) == so_far.last().map(mark => Spell {
      is_on_court: mark == 'x',
      seconds: start - 1 - (so_far.find_last_where(other => other != mark) else -1),
    })

    start += shift.seconds
  }
}

test "every player's times are those of a stopwatch that follows the game" (sample: Sample) {
  plan = sample.plan()
  timeline = model.timeline(plan)
  for player in 0..plan.players.size {
    expect_agrees_with_model(plan, player)
    for teammate in 0..plan.players.size {
      together = timeline.count(court => court.has(player) and court.has(teammate))
      expect seconds_together(plan, player, teammate) == together
    }
  }
}

test "runs and rests are right however a player's seven shifts fall" {
  lengths: List<StintSeconds> = [6, 2, 5, 1, 4, 3, 6]
  for pattern in 0..1 << 7 {
    // A pick of 0 takes Ann, and a pick of 1 passes over her.
    stints =
      List.filled_by(7, at => Stint { seconds: lengths[at], picks: [u8((pattern >> at) & 1); 4] })
    plan = Sample { classes: [4, 4, 4, 4, 4], limit: 16, stints }.plan()
    expect_agrees_with_model(plan, 0)
  }
}
