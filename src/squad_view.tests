import ./driver { Driver, clear, escape, shows }
import ./plan { Plan }
import ./samples { Sample, club }

test "a player is added" {
  var coach = Driver(Plan.new())
  expect coach.press("").contains("Press n to add")
  expect shows(coach.press("n7\r Zoë Quinn \r2.5\r"), "7 Zoë Quinn 2.5")
  expect coach.state.dialog is none and not coach.session.has_quit()
}

test "a mistake leaves the form open, to be corrected" {
  (keys, message) = each(
    ("n100\rBo\r1\r", "A shirt number is from 0 to 99."),
    ("n8\r \r1\r", "Type the player's name."),
    ("n8\r\u{200e}Bo\r1\r", "That name has a hidden character."),
    ("n8\rBo\r1.2\r", "Points go in halves"),
    ("n7\rBo\r1\r", "Ann already wears 7."),
  )
  var coach = Driver(Plan.new())
  _ = coach.press("n7\rAnn\r2\r")
  expect coach.press(keys).contains(message) and coach.state.dialog is not none
  expect not coach.press(escape).contains(message) and coach.state.plan.players.size == 1
}

test "the squad shows minutes, runs, rest and time with the selected player" {
  var coach = Driver(club())
  screen = coach.press("l jjjj 2kkk")
  expect shows(screen, "1 Ann 3.5 24:00 16:00 8:00") and shows(screen, "8 Hal 1.0 0:00 - -")
  expect shows(screen, "#3 Cy 32:00")
    and shows(screen, "#1 Ann 24:00")
    and shows(screen, "#5 Ed 8:00")
  expect screen.contains("Minutes total 128:00, four times 32:00")
}

test "the teammates who share the most time come first" {
  var coach = Driver(club())
  screen = coach.press("l jjjj 2kkk")
  listed = screen.split('#').list()[2..].map(rest => rest.words().get(1) else "")
  expect listed == ["Cy", "Di", "Ann", "Ed", "Flo", "Gus", "Hal"]
}

test "a player is reclassified, and the coach is told what that withdrew" {
  var coach = Driver(club())
  screen = coach.press("a2jjj\r\r\r{clear}1\r")
  expect shows(screen, "4 Di 1.0") and screen.contains("No longer approved: shift 1.")
}

test "only a player who's in no shift is removed" {
  var coach = Driver(club())
  expect coach.press("2x").contains("That player is in shift 1.")
  expect not coach.press("jjjjjjjx").contains("Hal") and coach.state.player == 6
}

test "each player's row and teammates show their own times" (sample: Sample, choice: u8) {
  plan = sample.plan()
  at = choice % plan.players.size
  var coach = Driver(plan)
  screen = coach.press("2" + "j".repeat(at))
  for other, player in plan.players {
    times = [
      clock.text(workload.seconds_played(plan)[other]),
      time_or_dash(workload.longest_run(plan, other)),
      time_or_dash(workload.shortest_rest(plan, other)),
    ]
    expect shows(screen, "{player.name} {points.text(player.half_points)} {times.join(" ")}")

    together = clock.text(workload.seconds_together(plan, at, other))
    expect shows(screen, "{player.label()} {together}") == (other != at)
  }
}
