import ./samples { club, plan_with }

fn Plan.approvals(self) -> List<Bool> { @shifts.map(shift => shift.is_approved) }

test "the fourth player brings four quarters, as drafts" {
  expect plan_with([4, 4, 4]).shifts.is_empty()
  quarter = Shift { seconds: 480, lineup: [0, 1, 2, 3] }
  expect plan_with([4, 4, 4, 4]).shifts == [quarter, quarter, quarter, quarter]
}

test "a lineup can be approved at the limit, but not half a point over it" {
  var plan = club()
  plan.approve(0)
  plan.set_lineup(1, [0, 1, 2, 7])
  expect plan.half_points(plan.shifts[1].lineup) == 17
  expect plan.approve(1) fails :over_limit
  expect plan.approvals() == [true, false, false, false]
}

test "a lineup that changes has to be approved again" {
  var plan = club()
  plan.approve(0)
  plan.set_lineup(0, [0, 1, 2, 3])
  expect plan.shifts[0].is_approved
  plan.set_lineup(0, [1, 2, 3, 4])
  expect not plan.shifts[0].is_approved
}

test "a lower limit withdraws only the approvals that are over it, and for good" {
  var plan = club()
  plan.set_lineup(1, [1, 2, 3, 4])
  plan.approve(0)
  plan.approve(1)
  plan.set_limit(15)
  expect plan.approvals() == [false, true, false, false]
  plan.set_limit(16)
  expect plan.approvals() == [false, true, false, false]
}
