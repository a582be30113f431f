// Moving the shifts of the example plan, by the keys that a coach would press.
import ./driver { Driver, escape, shows }
import ./samples { example }

test "> moves a shift later, and the cursor follows it on the same player" {
  var coach = Driver(example())
  expect shows(coach.press("2"), "3 Amara 3.5 22:00 8:00")
  screen = coach.press("1jj>")
  expect screen.contains("Moved to 3:00-8:00.") and coach.state.player == 2
  expect shows(screen, "Shift 2 3:00-8:00 8.0 of 8.0 approved")
  expect shows(coach.press("h"), "Shift 1 0:00-3:00 8.0 of 8.0 approved")
  expect coach.names(1) == "Eli Farah Gus Hana"
  expect coach.names(2) == "Amara Ben Carmen Dev"
  expect shows(coach.press("2"), "3 Amara 3.5 22:00 10:00")
}

test "< moves a shift earlier, and undo puts it and the cursor back" {
  var coach = Driver(example())
  expect shows(coach.press("2"), "9 Carmen 2.0 16:00 11:00")
  expect shows(coach.press("1lllll<"), "Shift 5 16:00-20:00 8.0 of 8.0 DRAFT")
  expect shows(coach.press("l"), "Shift 6 20:00-28:00 8.0 of 8.0 approved")
  expect coach.names(5) == "Eli Farah Gus Hana"
  expect coach.names(6) == "Amara Ben Carmen Dev"
  expect coach.press("3").contains("Shifts approved: 5 of 7")
  expect shows(coach.press("2"), "9 Carmen 2.0 16:00 8:00")
  expect shows(coach.press("1hhu"), "Shift 6 24:00-28:00") and coach.state.plan == example()
}

test "a shift can be moved to the end of the game and back, but no further" {
  var coach = Driver(example())
  screen = coach.press(">>>>>>")
  expect shows(screen, "Starts 0:00 3:00 8:00 11:00 19:00 23:00 27:00")
  expect shows(screen, "OK OK OK OK draft draft OK")
  expect coach.names(7) == "Amara Ben Carmen Dev"

  moved = copy coach.state.plan
  expect coach.press(">").contains("This is the last shift, so it can't move later.")
  expect coach.state.plan == moved and coach.state.history.size == 6
  expect coach.press("<<<<<<").contains("Moved to 0:00-5:00.") and coach.state.plan == example()
}

test "< on the first shift changes nothing, and says why" {
  var coach = Driver(example())
  expect coach.press(" <").contains("This is the first shift, so it can't move earlier.")
  expect coach.state.plan == example() and coach.state.shift == 0 and coach.state.held == 0
  expect coach.press("u").contains("nothing to undo")
}

test "shifts that are alike aren't joined, and trading them leaves nothing to undo" {
  var coach = Driver(example())
  screen = coach.press("s>")
  expect screen.contains("Moved to 2:30-5:00.") and shows(screen, "Shift 2 2:30-5:00")
  expect coach.state.plan.shifts.size == 8
  _ = coach.press("u")
  expect coach.state.plan == example()
}

test "a draft that's over the limit can be moved, and is still marked" {
  var coach = Driver(example())
  expect shows(coach.press("jjj j d>"), "Shift 2 3:00-8:00 10.5 of 8.0 OVER THE LIMIT")
  expect coach.names(2) == "Amara Ben Carmen Eli"
  expect shows(coach.press("h"), "Shift 1 0:00-3:00 8.0 of 8.0 approved")
}

test "a move puts down the held player, and keeps the copied lineup" {
  var coach = Driver(example())
  expect coach.press("c ").contains("held") and not coach.press(">").contains("held")
  expect shows(coach.press("lv"), "Shift 3 8:00-13:00 8.0 of 8.0 DRAFT")
  expect coach.names(3) == "Amara Ben Carmen Dev"
}

test "neither key moves a shift on another screen, or while a dialog is open" {
  var coach = Driver(example())
  _ = coach.press("l" + each("2", "3", "\r", "?", "t", "o", "L", "G") + each("<", ">") + escape)
  expect coach.state.plan == example() and coach.state.shift == 1
}
