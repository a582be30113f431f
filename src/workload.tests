import ./samples { club }

// Ann plays 0:00-4:00, 8:00-24:00 and 31:00-32:00, and Ed plays while she rests.
fn rotation() -> Plan {
  var plan = club()
  plan.split_shift(3)
  plan.resize_shift(3, 420)
  plan.split_shift(0)
  for at in [1, 4] { plan.set_lineup(at, [1, 2, 3, 4]) }
  plan
}

expect seconds_played(rotation()) == [1260, 1920, 1920, 1920, 660, 0, 0, 0]

test "time together counts only the shifts that both play" {
  expect seconds_together(rotation(), 0, 1) == 1260 and seconds_together(rotation(), 4, 1) == 660
  expect seconds_together(rotation(), 0, 4) == 0
}

test "a run on court goes on from one shift to the next" {
  expect longest_run(rotation(), 0) == 960 and longest_run(rotation(), 1) == 1920
  expect longest_run(rotation(), 7) is none
}

test "time before a player's first shift or after the last isn't a rest" {
  expect shortest_rest(rotation(), 0) == 240 and shortest_rest(rotation(), 4) == 960
  expect shortest_rest(rotation(), each(1, 7)) is none
}

test "a player comes to a shift from a spell on court or on the bench" {
  expect spell_before(rotation(), 0, 0) is none
  expect spell_before(rotation(), 4, 0) == Spell { is_on_court: true, seconds: 960 }
  expect spell_before(rotation(), 4, 4) == Spell { is_on_court: false, seconds: 960 }
  expect spell_before(rotation(), 4, 7) == Spell { is_on_court: false, seconds: 1440 }
}
