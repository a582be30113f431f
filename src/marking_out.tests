// Taking players out of the example plan, by the keys that a coach would press.
import ./app { App }
import ./card
import ./driver { Driver, escape, go, mark, shows, squeezed }
import ./samples { example, plan_with }

fn out_lines(state: App) -> List<Text> { copy card.section(state.plan, 0)[2..] }

test "marking a player out says how many shifts were mended, and one undo takes it all back" {
  var coach = Driver(example())
  expect coach.press(mark(1, "10:00")).contains("Mended 3 shifts.")
  expect card.text(coach.state.plan).contains("Shifts approved: 4 of 8\nOut: #3 Amara from 10:00\n")
  _ = coach.press("u")
  expect coach.state.plan == example()
}

test "the form opens with the player's absence, or else with the shift's start" {
  var coach = Driver(example())
  screen = coach.press(go(3, 2) + "o")
  expect screen.contains("#7 Ben") and shows(screen, "Out from 8:00")
  expect shows(screen, "Back at the rest of the game")
  reopened = coach.press(escape + mark(2, "18", "20:30") + "o")
  expect shows(reopened, "Out from 18:00") and shows(reopened, "Back at 20:30")
}

test "clearing an absence that isn't there changes nothing" {
  var coach = Driver(example())
  _ = coach.press(mark(1, each("", " "), each("", "soon")))
  expect coach.state.dialog is none
    and coach.state.plan == example()
    and coach.state.history.is_empty()
}

test "a substitute who's out is in no fallback or offer, and can't be swapped or pasted in" {
  var coach = Driver(example())
  screen = coach.press(mark(5, "0:00", "4:00"))
  expect screen.contains("Mended 0 shifts.") and coach.state.plan.shifts == example().shifts
  expect shows(screen, "Lose #3 Amara -> on #15 Farah (7.0)")
  expect shows(screen, "Lose #12 Dev -> on #15 Farah, #21 Gus; also off #3 Amara (8.0)")
  expect shows(coach.press(go(3, 1)), "Lose #3 Amara -> on #4 Eli (7.5)")

  _ = coach.press(go(1, 1) + "\r")
  some(:offers(offers)) = copy coach.state.dialog else panic("there are no offers")
  expect offers.lineups.size == 12 and not offers.lineups.any(four => four.has(4))

  // For Amara either way round, for Ben (which is over the limit too), and with shift 2's lineup.
  keys = each(" jjjj ", "jjjj kkkk ", "j jjj ", "lchv")
  expect coach.press(escape + keys).contains("#4 Eli is out for this shift.")
  _ = coach.press("d")
  expect coach.state.dialog is none and coach.state.plan.shifts == example().shifts
}

test "a paste that brings on two players who are out names both" {
  var coach = Driver(example())
  screen = coach.press(mark(5, "0:00", "5:00") + mark(6, "0:00", "5:00") + "lchv")
  expect screen.contains("#4 Eli, #15 Farah are out for this shift.")
  expect coach.state.plan.shifts == example().shifts
}

test "removing a player removes their absence, and one undo brings both back" {
  var coach = Driver(example())
  _ = coach.press("2n5\rIvy\r1.0\r1" + mark(9, "10:00") + "2x")
  expect not card.text(coach.state.plan).contains("Ivy")
  _ = coach.press("u")
  expect out_lines(coach.state) == ["Out: #5 Ivy from 10:00"]
}

test "a shift that can't be mended is named, and has no fallbacks" {
  var coach = Driver(example())
  _ = coach.press(mark(4, "24:00") + mark(8, "24:00"))
  expect coach.names(6) == "Ben Carmen Farah Gus" and coach.names(7) == coach.names(6)
  expect coach.press(mark(7, "28:00"))
    .contains("Mended 0 shifts. Couldn't mend shift 7: no fallback.")
  screen = coach.press(go(7, 1))
  expect coach.names(7) == "Ben Carmen Farah Gus"
  expect screen.contains("PLAYER OUT") and screen.count("NO FALLBACK") == 4
  expect out_lines(coach.state)
    == ["Out: #12 Dev from 24:00", "Out: #21 Gus from 28:00", "Out: #2 Hana from 24:00"]
}

// Gus and Hana are out for this time. Without one of them or Dev, no four are within the limit.
fn light_bench_out(from: Str, back: Str) -> Text { mark(7, from, back) + mark(8, from, back) }

test "a shift with no fallback is mended from when the bench is back, and one undo takes it back" {
  var coach = Driver(example())
  _ = coach.press(light_bench_out("16:00", "17:00"))
  before = copy coach.state.plan
  expect coach.press(mark(4, "16:00", "24:00"))
    .contains("Mended 1 shift. Couldn't mend shift 5: no fallback.")
  expect coach.state.plan.shifts.size == 8
  expect shows(coach.press(go(5, 1)), "Shift 5 16:00-17:00 8.0 of 8.0 PLAYER OUT")
  expect coach.names(5) == "Amara Ben Carmen Dev"
  expect shows(coach.press("l"), "Shift 6 17:00-24:00 8.0 of 8.0 DRAFT")
  expect coach.names(6) == "Ben Carmen Eli Hana"

  _ = coach.press("u")
  expect coach.state.plan == before and before.shifts == example().shifts
  expect before.absences.map(away => away.player) == [6, 7]
}

test "a shift with no fallback in its middle is mended on both sides" {
  var coach = Driver(example())
  expect coach.press(light_bench_out("18:00", "19:00") + mark(4, "16:00", "24:00"))
    .contains("Mended 2 shifts. Couldn't mend shift 6: no fallback.")
  expect coach.state.plan.shifts.size == 9 and coach.names(6) == "Amara Ben Carmen Dev"
  (shift, times) = each((5, "16:00-18:00"), (7, "19:00-24:00"))
  expect shows(coach.press(go(shift, 1)), "Shift {shift} {times} 8.0 of 8.0 DRAFT")
  expect coach.names(shift) == "Ben Carmen Eli Hana"
}

test "each part of a split shift takes its own fallback" {
  var coach = Driver(example())
  _ = coach.press(light_bench_out("16:00", "17:00") + mark(5, "20:00", "21:00"))
  expect coach.press(mark(4, "16:00", "24:00"))
    .contains("Mended 3 shifts. Couldn't mend shift 5: no fallback.")
  expect coach.state.plan.shifts.size == 10
  for (shift, times, names) in [
    (6, "17:00-20:00", "Ben Carmen Eli Hana"),
    (7, "20:00-21:00", "Ben Carmen Farah Gus"),
    (8, "21:00-24:00", "Ben Carmen Eli Hana"),
  ] {
    expect shows(coach.press(go(shift, 1)), "Shift {shift} {times} 8.0 of 8.0 DRAFT")
    expect coach.names(shift) == names
  }
}

test "a shift that has a fallback isn't split at another player's absence" {
  var coach = Driver(example())
  _ = coach.press(mark(7, "16:00", "17:00") + mark(4, "16:00", "24:00"))
  expect shows(coach.press(go(5, 1)), "Shift 5 16:00-24:00 8.0 of 8.0 DRAFT")
  expect coach.state.plan.shifts.size == 7 and coach.names(5) == "Ben Carmen Eli Hana"
}

test "a shift is left whole if no part of it would have a fallback" {
  var coach = Driver(example())
  _ = coach.press(light_bench_out("16:00", "24:00") + mark(5, "20:00", "21:00"))
  expect coach.press(mark(4, "16:00", "24:00"))
    .contains("Mended 0 shifts. Couldn't mend shift 5: no fallback.")
  expect coach.state.plan.shifts.size == 7
}

test "every shift that can't be mended is named, even on a narrow screen" {
  var coach = Driver(plan_with([4, 4, 4, 4]), size: (40, 24))
  words = squeezed(coach.press("sssslllllsss" + mark(1, "0")))
  expect words.contains("Couldn't mend shifts 1, 2, 3, 4, 5, 6, 7, 8, 9, 10, 11: no fallback.")
}

test "an impossible absence is refused, and the form stays open" {
  (from, back, message) = each(
    ("32:00", "", "has to start before the game ends"),
    ("10:00", "10:00", "has to be after the absence starts"),
    ("10:00", "32:01", "past the game's end"),
    ("soon", "", "Type minutes"),
    ("10:00", "soon", "Type minutes"),
    ("4294967295", "", "has to start before the game ends"),
  )
  var coach = Driver(example())
  screen = coach.press(mark(1, from, back))
  expect screen.contains(message) and screen.contains("Out from") and coach.state.plan == example()
  _ = coach.press(escape + mark(1, "31:59", "32:00"))
  expect out_lines(coach.state) == ["Out: #3 Amara from 31:59, back at 32:00"]
}

test "a shift that's timed into an absence can't be approved until that's submitted again" {
  var coach = Driver(example())
  expect coach.press(mark(5, "0:00", "4:00") + "t3:30\r")
    .contains("Shift 2 has #4 Eli on court while out, so it isn't approved.")
  screen = coach.press("la")
  expect shows(screen, "Shift 2 3:30-8:00 8.0 of 8.0 PLAYER OUT")
  expect coach.names(2) == "Eli Farah Gus Hana"
  expect screen.contains("#4 Eli is out for this shift.")
  expect shows(screen, "Lose #15 Farah -> on #3 Amara, #9 Carmen; also off #4 Eli (8.0)")

  expect shows(coach.press("o\r\r"), "Shift 2 3:30-4:00 7.0 of 8.0 DRAFT")
  expect shows(coach.press("l"), "Shift 3 4:00-8:00 8.0 of 8.0 DRAFT")
  expect coach.names(2) == "Carmen Farah Gus Hana"
  expect coach.names(3) == "Eli Farah Gus Hana"
}

test "each way to move a shift into an absence says so, and a change elsewhere doesn't" {
  (keys, shift) = each(("-", 2), ("x", 1), ("t1\r", 2))
  var coach = Driver(example())
  expect coach.press(mark(5, "0:00", "5:00") + keys).contains("Shift {shift} has #4 Eli on court")
  expect not coach.press("lll+").contains("on court while out")

  // It's a draft by now, and this retimes it again.
  expect coach.press("G6\r").contains("Shift {shift} has #4 Eli on court")
}

test "a shift that's moved into an absence loses its approval, whichever of the two has the cursor" {
  (keys, times) = each((">", "3:00-8:00"), ("l<", "0:00-3:00"))
  var coach = Driver(example())
  _ = coach.press(mark(5, "0:00", "4:00"))
  before = copy coach.state.plan
  screen = coach.press(keys)
  expect squeezed(screen)
    .contains("Moved to {times}. Shift 1 has #4 Eli on court while out, so it isn't approved.")
  expect shows(screen, "OUT! OK OK OK OK draft draft")
  expect coach.names(1) == "Eli Farah Gus Hana"
  expect coach.state.plan.absences == before.absences

  // Moving it back doesn't approve it, but undo does.
  expect shows(coach.press(go(1, 1) + ">"), "OK draft OK OK OK draft draft")
  _ = coach.press("uu")
  expect coach.state.plan == before
}

test "a move names both shifts if both hold someone who's out, though no start has changed" {
  var coach = Driver(example())
  _ = coach.press(go(6, 1) + "a" + mark(1, "24:00", "28:00") + mark(5, "28:00") + go(7, 1) + "a")
  words = squeezed(coach.press("<"))
  expect words.contains("Moved to 24:00-28:00. Shift 6 has #3 Amara on court while out")
  expect words.contains("Shift 7 has #4 Eli on court while out, so it isn't approved.")
  expect words.contains("OK OK OK OK OK OUT! OUT!")
  expect not coach.press(go(1, 1) + ">").contains("on court while out")
}

test "a move names a shift that holds someone who's out, even if the two are alike" {
  var coach = Driver(plan_with([4, 4, 4, 4]))
  _ = coach.press(mark(1, "0:00", "8:00"))
  before = copy coach.state.plan
  expect squeezed(coach.press(">"))
    .contains("Moved to 8:00-16:00. Shift 1 has #1 Ann on court while out, so it isn't approved.")
  expect coach.state.plan == before
}

test "a shorter game drops a late absence and a late return, and a longer one doesn't undo that" {
  var coach = Driver(example())
  expect coach.press(mark(2, "18:00", "26:00") + mark(7, "28:00") + "G20\r")
    .contains("Dropped 2 shifts from the end. Dropped the absence of #21 Gus.")
  _ = coach.press("G32\r")
  expect out_lines(coach.state) == ["Out: #7 Ben from 18:00"]
}
