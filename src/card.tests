import ./lineup { first_four }
import ./player { Player }
import ./samples { club, plan_with }

test "the card gives each shift's change, lineup and fallbacks, and marks what isn't approved" {
  var plan = plan_with([7, 4, 4, 1, 6, 3])
  plan.remove_shift(3)
  plan.approve(0)
  plan.set_lineup(1, [1, 2, 3, 4])
  plan.set_lineup(2, [0, 1, 3, 4])
  expect text(plan) == """
    BENCH CARD  Limit 8.0  Game 32:00
    Shifts approved: 1 of 3

    Shift 1  0:00-8:00  8.0 of 8.0  approved
      Court:  #1 Ann, #2 Bo, #3 Cy, #4 Di
      Lose #1 Ann -> on #5 Ed (7.5)
      Lose #2 Bo  -> on #6 Flo (7.5)
      Lose #3 Cy  -> on #6 Flo (7.5)
      Lose #4 Di  -> NO FALLBACK within the limit

    Shift 2  8:00-16:00  7.5 of 8.0  DRAFT
      Off:    #1 Ann
      On:     #5 Ed
      Court:  #2 Bo, #3 Cy, #4 Di, #5 Ed
      Lose #2 Bo -> on #6 Flo (7.0)
      Lose #3 Cy -> on #6 Flo (7.0)
      Lose #4 Di -> NO FALLBACK within the limit
      Lose #5 Ed -> on #1 Ann (8.0)

    Shift 3  16:00-32:00  9.0 of 8.0  OVER THE LIMIT
      Off:    #3 Cy
      On:     #1 Ann
      Court:  #1 Ann, #2 Bo, #4 Di, #5 Ed
      Lose #1 Ann -> on #3 Cy (7.5)
      Lose #2 Bo  -> on #3 Cy, #6 Flo; also off #5 Ed (7.5)
      Lose #4 Di  -> NO FALLBACK within the limit
      Lose #5 Ed  -> on #3 Cy (8.0)

    Player  Class  Minutes
    #1 Ann    3.5    24:00
    #2 Bo     2.0    32:00
    #3 Cy     2.0    16:00
    #4 Di     0.5    32:00
    #5 Ed     3.0    24:00
    #6 Flo    1.5     0:00
    Total           128:00

    """
}

test "a fallback that's too wide gives shirts alone" {
  var plan = club()
  plan.update_player(6, Player { ..plan.players[6], name: "Gus".repeat(20) })
  expect fallback_lines(plan, first_four, 80)[3] == "  Lose #4 Di  -> on #7, #8; also off #3 (8.0)"
}

expect text(plan_with([4])).contains("no shifts until the squad has four players")
