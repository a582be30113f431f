import ./lineup { first_four }
import ./model
import ./samples { Sample, Stints, club, plan_with }

test "one change is enough, and it uses as much of the limit as it can" {
  expect find(club(), first_four, 0) == some([1, 2, 3, 4])
  expect find(club(), first_four, 1) == some([0, 2, 3, 6])
}

test "losing a low pointer can force two, three or four changes" {
  expect find(club(), first_four, 3) == some([0, 1, 6, 7])
  expect find(plan_with([1, 5, 5, 5, 4, 4, 3]), first_four, 0) == some([1, 4, 5, 6])
  expect find(plan_with([1, 5, 5, 5, 4, 4, 4, 4]), first_four, 0) == some([4, 5, 6, 7])
}

test "there's none if nobody is on the bench, or if nothing fits" {
  expect find(plan_with([4, 4, 4, 4]), first_four, 0) is none
  expect find(plan_with([4, 4, 4, 4, 5]), first_four, 0) is none
}

test "of two equal substitutes, the one with fewer minutes comes on" {
  var plan = plan_with([4, 4, 4, 4, 4, 4])
  expect find(plan, first_four, 0) == some([1, 2, 3, 4])
  plan.set_lineup(3, [0, 1, 2, 4])
  expect find(plan, first_four, 0) == some([1, 2, 3, 5])
}

test "of lineups that tie in every other way, the one that's first in the squad wins" {
  // Any of Bo, Cy and Di could go off too, and any two of Ed, Flo and Gus could come on.
  expect find(plan_with([1, 5, 5, 5, 3, 3, 3]), first_four, 0) == some([1, 2, 4, 5])
}

fn expect_agrees_with_model(plan: Plan) {
  for shift in plan.shifts {
    for lost in shift.lineup {
      found = find(plan, shift.lineup, lost).map(four => copy four[..])
      expect found == model.fallback(plan, shift.lineup, lost)
    }
  }
}

test "each fallback is the very lineup that the model picks" (sample: Sample) {
  expect_agrees_with_model(sample.plan())
}

// With so few classes, most fallbacks are settled by minutes or by the order of the squad.
type CloseClass = Int where 3 <= it <= 5

test "so is each fallback for a squad that's full of ties" (
  classes: [CloseClass; 8],
  stints: Stints,
) {
  expect_agrees_with_model(
    Sample { classes: classes.map(class => class), limit: 16, stints }.plan()
  )
}
