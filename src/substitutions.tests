import ./model
import ./samples { Injuries, Sample, club }

test "Ed for Bo is a point over, so it's offered with the second changes that pay for it" {
  // Ann for Flo, Cy for Hal, Ann for Gus and Ann for Hal.
  expect offers(club(), 0, Move { off: 1, on: 4 })
    == [[2, 3, 4, 5], [0, 3, 4, 7], [2, 3, 4, 6], [2, 3, 4, 7]]
}

test "a single change comes before any pair" {
  found = offers(club(), 0, Move { on: 4 })
  expect found[0] == [1, 2, 3, 4] and changes([0, 1, 2, 3], found[1]) == 2
}

test "the offers are the model's, in order and each once" (
  sample: Sample,
  injuries: Injuries,
  shift: u8,
  a: u8?,
  b: u8?,
) {
  plan = sample.plan_after(injuries)
  at = shift % plan.shifts.size
  from = plan.shifts[at].lineup
  move = Move { off: a.map(n => from[n % 4]), on: b.map(n => n % plan.players.size) }
  expected = model.legal_lineups(plan, at).filter(group => {
    1 <= model.changed(from, group) <= 2
      and not group.any(player => move.off == player)
      and (move.on is none or group.any(player => move.on == player))
  })

  found = offers(plan, at, move).map(four => copy four[..])
  expect found.sorted() == expected.sorted()
  expect found.map(four => (model.changed(from, four), -model.total(plan, four))).is_sorted()
}
