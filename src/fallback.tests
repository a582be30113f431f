import ./absence { Absence }
import ./model
import ./samples { Injuries, Sample, Stints, club, plan_with }

test "one change is enough, and it uses as much of the limit as it can" {
  expect find(club(), 0, 0) == some([1, 2, 3, 4])
  expect find(club(), 0, 1) == some([0, 2, 3, 6])
}

test "losing a low pointer can force two, three or four changes" {
  expect find(club(), 0, 3) == some([0, 1, 6, 7])
  expect find(plan_with([1, 5, 5, 5, 4, 4, 3]), 0, 0) == some([1, 4, 5, 6])
  expect find(plan_with([1, 5, 5, 5, 4, 4, 4, 4]), 0, 0) == some([4, 5, 6, 7])
}

test "there's none if nobody is on the bench, or if nothing fits" {
  expect find(plan_with([4, 4, 4, 4]), 0, 0) is none
  expect find(plan_with([4, 4, 4, 4, 5]), 0, 0) is none
}

test "of two equal substitutes, the one with fewer minutes comes on" {
  var plan = plan_with([4, 4, 4, 4, 4, 4])
  expect find(plan, 0, 0) == some([1, 2, 3, 4])
  plan.set_lineup(3, [0, 1, 2, 4])
  expect find(plan, 0, 0) == some([1, 2, 3, 5])
}

test "of lineups that tie in every other way, the one that's first in the squad wins" {
  // Any of Bo, Cy and Di could go off too, and any two of Ed, Flo and Gus could come on.
  expect find(plan_with([1, 5, 5, 5, 3, 3, 3]), 0, 0) == some([1, 2, 4, 5])
}

test "nobody who's out comes on, and anyone who's out and still on court goes off too" {
  var plan = club()
  plan.set_absence(Absence { player: 4, from_second: 0, back_at_second: 480 })
  expect find(plan, 0, 0) == some([1, 2, 3, 5]) and find(plan, 1, 0) == some([1, 2, 3, 4])
  plan.set_absence(Absence { player: 1, from_second: 0 })
  expect find(plan, 0, 0) == some([2, 3, 5, 6])
}

fn expect_agrees_with_model(plan: Plan) {
  for at, shift in plan.shifts {
    for lost in shift.lineup {
      found = find(plan, at, lost).map(four => copy four[..])
      expect found == model.fallback(plan, at, lost)
    }
  }
}

test "each fallback is the very lineup that the model picks" (sample: Sample) {
  expect_agrees_with_model(sample.plan())
}

test "while players are out, each fallback is the model's" (sample: Sample, injuries: Injuries) {
  expect_agrees_with_model(sample.plan_after(injuries))
}

// With so few classes, most fallbacks are settled by minutes or by the order of the squad.
type CloseClass = Int where 3 <= it <= 5

test "in a squad that's full of ties, each fallback is the model's" (
  classes: [CloseClass; 8],
  stints: Stints,
) {
  expect_agrees_with_model(
    Sample { classes: classes.map(class => class), limit: 16, stints }.plan()
  )
}
