import ./lineup { first_four }
import ./model
import ./samples { Sample, club, plan_with }

test "one change is enough, and it uses as much of the limit as it can" {
  expect find(club(), first_four, 0) == some([1, 2, 3, 4])
  expect find(club(), first_four, 1) == some([0, 2, 3, 6])
}

test "losing a low pointer can force two, three or four changes" {
  expect find(club(), first_four, 3) == some([0, 1, 6, 7])
  expect find(plan_with([1, 5, 5, 5, 4, 4, 3]), first_four, 0) == some([1, 4, 5, 6])
  expect find(plan_with([1, 5, 5, 5, 4, 4, 4, 4]), first_four, 0) == some([4, 5, 6, 7])
}

test "there's none if nobody is on the bench, or if nothing fits" {
  expect find(plan_with([4, 4, 4, 4]), first_four, 0) is none
  expect find(plan_with([4, 4, 4, 4, 5]), first_four, 0) is none
}

test "of two equal substitutes, the one with fewer minutes comes on" {
  var plan = plan_with([4, 4, 4, 4, 4, 4])
  expect find(plan, first_four, 0) == some([1, 2, 3, 4])
  plan.set_lineup(3, [0, 1, 2, 4])
  expect find(plan, first_four, 0) == some([1, 2, 3, 5])
}

test "a fallback is as good as the model's best" (sample: Sample) {
  plan = sample.plan()
  from = plan.shifts[0].lineup
  for lost in from {
    options = model.legal_lineups(plan).filter(group => not group.has(lost))
    best = options.map(group => (model.changed(from, group), -model.total(plan, group))).min()
    found = find(plan, from, lost)
    expect found.map(four => (model.changed(from, four), -model.total(plan, four))) == best
    if found is some(four) { expect options.has(copy four[..]) }
  }
}
