import ./driver { Driver, escape }
import ./samples { club }

test "? lists the keys" {
  var coach = Driver(club())
  expect coach.press("?").contains("split this shift")
  expect not coach.press(each(escape, "?", "\r")).contains("split this shift")
}
