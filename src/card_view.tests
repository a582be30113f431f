import ./driver { Driver, shows }
import ./samples { club }

test "the card scrolls, and follows a change to the limit" {
  var coach = Driver(club())
  expect shows(coach.press("3"), "Lose #1 Ann -> on #5 Ed (7.5)")
  expect shows(coach.press("L7\r"), "Lose #1 Ann -> on #6 Flo (7.0)")
  expect shows(coach.press("j".repeat(40)), "Total 128:00")
}
