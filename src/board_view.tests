import ./absence { Absence }
import ./driver { Driver, clear, down, escape, move_by, right, shows, squeezed }
import ./model
import ./samples { Injuries, Sample, club, example, plan_with }

test "the board shows who plays each shift, and its points" {
  var plan = club()
  plan.set_lineup(1, [1, 2, 3, 4])
  plan.set_lineup(2, [0, 1, 2, 7])
  var coach = Driver(plan)
  screen = coach.press("a{down}{right}")
  expect shows(screen, "Starts 0:00 8:00 16:00 24:00")
  expect shows(screen, "1 Ann 3.5 ■■■ · ■■■ ■■■") and shows(screen, "2 Bo 2.0 ■■■ [ ■■■ ] ■■■ ■■■")
  expect shows(screen, "Points 8.0 7.5 8.5 8.0") and shows(screen, "OK draft OVER draft")
  expect shows(screen, "Shift 2 8:00-16:00 7.5 of 8.0 DRAFT")
}

test "a shift is approved and withdrawn, unless it's over the limit" {
  var coach = Driver(club())
  expect shows(coach.press("a"), "8.0 of 8.0 approved")
  expect shows(coach.press("a"), "8.0 of 8.0 DRAFT")
  expect shows(coach.press("L7.5\r"), "8.0 of 7.5 OVER THE LIMIT")
  expect coach.press("a").contains("can't be approved")
}

test "the coach is told which approvals a lower limit has withdrawn" {
  var coach = Driver(club())
  expect coach.press("allaL7.25\r").contains("Points go in halves")
  expect coach.press("{clear}7\r").contains("No longer approved: shifts 1, 3.")
}

test "a long squad scrolls, and the cursor stops at the edges" {
  var coach = Driver(plan_with(List.filled(30, 4)), size: (40, 16))
  screen = coach.press("j".repeat(40) + "l".repeat(9))
  expect shows(screen, "30 Flo 2.0") and shows(screen, "[ · ]") and screen.contains("↑")
  expect shows(coach.press("k".repeat(40) + "h".repeat(9)), "1 Ann 2.0 [ ■■■ ]")
}

test "a narrow board keeps the cursor's shift in the middle, and counts those out of sight" {
  var coach = Driver(example(), size: (60, 24))
  expect squeezed(coach.press("lll").lines()[1]) == "Shift ←2 →2 3 4 5 Game Before"
}

test "with fewer than four players, the board asks for more" {
  var coach = Driver(plan_with([4, 4, 4]))
  expect coach.press("1ajl").contains("The board needs four players.")
}

test "a swap that fits is made at once, in the cursor's shift alone" {
  var coach = Driver(club())
  screen = coach.press("lj ")
  expect shows(screen, "7 Gus 1.5 · 7.5 ·") and shows(screen, "5 Ed 3.0 · 9.0! ·")
  expect shows(coach.press("jjjjj "), "Points 8.0 7.5 8.0 8.0")
  expect coach.state.lineup() == [0, 2, 3, 6] and coach.state.held is none
}

test "a swap that doesn't fit offers the pairs that do" {
  var coach = Driver(club())
  screen = coach.press("j jjj ")
  expect screen.contains("#2 Bo off, #5 Ed on") and screen.contains("1.0 over the limit")
  expect shows(screen, "#1 Ann, #2 Bo #5 Ed, #6 Flo 8.0")
  _ = coach.press("{down}\r")
  expect coach.state.lineup() == [0, 3, 4, 7] and coach.state.dialog is none
}

test "a swap that doesn't fit can be canceled, or made as a draft" {
  var coach = Driver(club())
  expect shows(coach.press("aj jjj {escape}"), "8.0 of 8.0 approved")
  expect shows(coach.press(" kkk d"), "9.0 of 8.0 OVER THE LIMIT")
}

test "a held player is put down by Esc, by a second Space or by leaving the shift" {
  var coach = Driver(club())
  expect coach.press(" ").contains("held")
  expect not coach.press(each(escape, " ", "l")).contains("held") and coach.state.plan == club()
}

test "Enter lists the ways to move a player, or says that there are none" {
  var coach = Driver(club())
  expect shows(coach.press("\r"), "#1 Ann #5 Ed 7.5")

  coach = Driver(plan_with([4, 4, 4, 4, 7]))
  expect coach.press("jjjj\r\r").contains("No change of one or two players")
}

test "shifts are split, timed and removed" {
  var coach = Driver(club())
  expect shows(coach.press("s"), "Starts 0:00 4:00 8:00 16:00 24:00")
  expect shows(coach.press("++-"), "Starts 0:00 4:30 8:00 16:00 24:00")
  expect coach.press("t8\r").contains("no time for shift 2")
  expect shows(coach.press("{clear}2:40\r"), "Starts 0:00 2:40 8:00 16:00 24:00")
  expect shows(coach.press("llllx"), "Shift 4 16:00-32:00")
}

test "= lengthens a shift as + does, and both shifts stay approved" {
  var coach = Driver(example())
  screen = coach.press("=")
  expect shows(screen, "Shift 1 0:00-5:30 8.0 of 8.0 approved")
  expect shows(screen, "Amara 3.5 [ ■■■ ] · ■■■ · ■■■ · ■■■ 22:30")
  expect shows(screen, "Eli 3.0 · ■■■ · ■■■ · ■■■ · 9:30")
  expect shows(coach.press("l"), "Shift 2 5:30-8:00 8.0 of 8.0 approved")
}

test "the only shift can't be removed" {
  var coach = Driver(example())
  expect not coach.press("xxxxxx").contains("The only shift")
  screen = coach.press("x")
  expect screen.contains("The only shift has to last the whole game.")
  expect shows(screen, "Shift 1 0:00-32:00 8.0 of 8.0 DRAFT")
  expect coach.names(1) == "Amara Dev Farah Gus"
}

test "a shift of one second can't be split" {
  var coach = Driver(example())
  expect coach.press("t0:01\rs").contains("A shift has to last at least a second.")
  expect coach.state.plan.shifts.size == 7
}

test "the first shifts follow a game length and a limit that were set before the squad" {
  var coach = Driver(Plan.new())
  screen = coach.press("G21\rL7.5\rn1\rAnn\r2\rn2\rBo\r2\rn3\rCy\r2\rn4\rDi\r2\r1")
  expect shows(screen, "Starts 0:00 5:15 10:30 15:45")
  expect shows(screen, "Points 8.0 8.0 8.0 8.0 84:00") and shows(screen, "OVER OVER OVER OVER")
}

test "a shorter game says what it dropped" {
  var coach = Driver(club())
  expect coach.press("lllG{each("0", "1000", "20:30", "long")}\r")
    .contains("1 to 999 whole minutes")
  screen = coach.press("{clear}12\r")
  expect screen.contains("Dropped 2 shifts") and shows(screen, "Shift 2 8:00-12:00")
}

test "the board shows minutes, and rest before the cursor's shift" {
  var coach = Driver(club())
  screen = coach.press("l jjjj l")
  expect shows(screen, "1 Ann 3.5 ■■■ · ■■■ ■■■ 24:00 off 8:00")
  expect shows(screen, "2 Bo 2.0 ■■■ ■■■ ■■■ ■■■ 32:00 on 16:00")
  expect shows(screen, "Points 8.0 7.5 8.0 8.0 128:00")
}

test "twelve players and the fallbacks for the cursor's shift fit on a standard terminal" {
  var coach = Driver(plan_with([7, 4, 4, 1, 6, 5, 3, 2, 7, 7, 7, 7]))
  screen = coach.press("")
  expect shows(screen, "1 Ann 3.5") and shows(screen, "12 Lou 3.5")
  expect shows(screen, "Lose #4 Di -> on #7 Gus, #8 Hal; also off #3 Cy (8.0)")
}

test "the longest fallback is shown whole on a narrow screen too" {
  var coach =
    Driver(plan_with([1, 5, 5, 5, 7, 7, 7, 7, 7, 4, 4, 4, 4]), size: (each(80, 60, 36), 24))
  words = squeezed(coach.press(""))
  expect words.contains("-> on #10, #11, #12, #13; also off #2, #3, #4 (8.0)")
  expect words.contains("Lose #4 ")
}

test "a lineup is copied to another shift, as a draft" {
  var coach = Driver(club())
  expect coach.press("v").contains("copy a lineup first")
  screen = coach.press(" jjjj acllv")
  expect shows(screen, "Points 7.5 8.0 7.5 8.0") and shows(screen, "OK draft draft draft")
}

test "a copied lineup is forgotten when a player is removed" {
  var coach = Driver(club())
  expect coach.press(" jjjjjjj cu2x1v").contains("copy a lineup first")
}

test "changes are undone one at a time, and refused ones don't count" {
  var coach = Driver(club())
  expect shows(coach.press("aL7\raslllxuu"), "Shift 1 0:00-8:00 8.0 of 7.0")
  expect shows(coach.press("u"), "8.0 of 8.0 approved")
  expect coach.press("uu").contains("nothing to undo") and coach.state.plan == club()
}

test "each key acts on the cursor's shift, wherever that is" (sample: Sample, shift: u8) {
  var plan = sample.plan()
  plan.set_game_minutes(3)
  at = shift % plan.shifts.size
  for keys in ["a", "s", "x", "+", "-", "t0:02\r", "v"] {
    var expected = copy plan
    match keys {
      "a" => expected.approve(at)
      "s" => expected.halve_shift(at)
      "x" => expected.remove_shift(at)
      "+" => expected.resize_shift(at, plan.shifts[at].seconds + 30)
      "-" => expected.resize_shift(at, plan.shifts[at].seconds - 30)
      "v" => expected.set_lineup(at, plan.shifts[0].lineup)
      else => expected.resize_shift(at, 2)
    } catch _ {}  // A change that's refused leaves the plan as it was.

    var coach = Driver(plan)
    _ = coach.press("c" + "l".repeat(at) + keys)
    expect coach.state.plan == expected
  }
}

fn expect_board_shows(plan: Plan, at: Size, row: Size) {
  four = plan.shifts[at].lineup
  var coach = Driver(plan, size: (60, 18))
  screen = coach.press(move_by(at, row))

  member = plan.players[row]
  line = screen.lines().first_where(each => each.contains("[")) else panic("there's no cursor")
  expect shows(line, "{member.shirt} {member.name} {model.points_text(member.half_points)}")
  expect shows(line, if four.has(row) { "[ ■■■ ]" } else { "[ · ]" })

  played = clock.text(model.trail(plan, row).count("x"))
  spell = workload.spell_before(plan, at, row).map(last => {
    " {if last.is_on_court { "on" } else { "off" }} {clock.text(last.seconds)}"
  })

  expect squeezed(line).ends_with(" {played}{spell else ""}")

  expect screen.contains(wording.shift_heading(plan, at))
  for fallback in card.fallback_lines(plan, at, 60) {
    if fallback.char_count() <= 60 {
      expect screen.contains(fallback)
    } else {
      expect squeezed(screen).contains(squeezed(fallback))
    }
  }
}

test "the board shows the plan, however it's scrolled" (sample: Sample, shift: u8, player: u8) {
  plan = sample.plan()
  expect_board_shows(plan, shift % plan.shifts.size, player % plan.players.size)
}

test "the board shows the plan when a fallback is one column too wide" {
  var plan = plan_with([5, 5, 0, 6, 5, 3, 1, 6, 6])
  plan.set_limit(14)
  plan.set_lineup(0, [2, 3, 7, 8])
  expect card.fallback_lines(plan, 0, 60)[0].char_count() == 61
  expect_board_shows(plan, 0, 0)
}

test "each column in sight has its own shift's start, points and mark" (sample: Sample, shift: u8) {
  plan = sample.plan()
  at = shift % plan.shifts.size
  var coach = Driver(plan, size: (60, 18))
  screen = coach.press("l".repeat(at) + "a")
  in_sight = screen.lines()[1].words().filter_map(word => word.to_int()).map(number => number - 1)
  expect in_sight.has(at)

  var starts = "Starts", totals = "Points", marks = List<Text>()
  for each in in_sight {
    total = model.total(plan, plan.shifts[each].lineup)
    starts.add(" {clock.text(plan.start(each))}")
    totals.add(" {model.points_text(total)}")
    marks.push(if total > sample.limit { "OVER" } else if each == at { "OK" } else { "draft" })
  }

  expect shows(screen, "{starts} mins") and shows(screen, "{totals} 4:00")
  expect shows(screen, marks.join(" "))
}

test "sixteen minutes on court don't read as one at the edge of a narrow screen" {
  var coach = Driver(club(), size: (39, 24))
  screen = coach.press("ll")
  expect shows(screen, "1 Ann 3.5 [ ■■■ ] 32:00 on")
  expect not screen.lines().any(line => line.ends_with(" 1"))
}

// The numbers in each row of the grid, apart from any that end in an ellipsis.
fn grid_numbers(state: App, columns: Size) -> List<List<Text>> {
  var frame = Frame.new((columns, 12))
  draw_grid(edit frame, state)
  frame.text().lines().map(line => {
    line.words()
      .filter(word => word[0].is_digit() and not word.ends_with("…"))
      .map(word => "{word}")
  })
}

test "at any width, a number on the board is whole or ends in an ellipsis" {
  var plan = club()
  plan.set_game_minutes(each(32, 999))
  plan.set_lineup(1, [1, 2, 3, 4])
  state = App { ..App.new(plan), shift: each(0..4), held: each(none, some(1)) }
  whole = grid_numbers(state, 200)
  for columns in 1..=80 {
    for row, numbers in grid_numbers(state, columns) {
      for number in numbers { expect whole[row].has(number) }
    }
  }
}

test "the board shows who's out, and marks a shift that holds one even if it's over the limit" {
  var plan = club()
  plan.set_lineup(3, [0, 1, 2, 7])
  plan.set_absence(Absence { player: 1, from_second: 960 })
  plan.set_absence(Absence { player: 4, from_second: 0, back_at_second: 481 })
  var coach = Driver(plan)
  screen = coach.press("")
  expect shows(screen, "2 Bo 2.0 ■■■ ■■■ ■OUT■ ■OUT■") and shows(screen, "5 Ed 3.0 out out · ·")
  expect shows(screen, "draft draft OUT! OVER!")

  // While Ann is held, Ed isn't shown as a swap.
  holding = coach.press(" ")
  expect shows(holding, "5 Ed 3.0 out out · ·") and shows(holding, "6 Flo 2.5 7.0 · · ·")
}

test "the cursor's cell and its shift's heading say who's out" (
  sample: Sample,
  injuries: Injuries,
  shift: u8,
) {
  plan = sample.plan_after(injuries)
  at = shift % plan.shifts.size
  four = plan.shifts[at].lineup
  var coach = Driver(plan, size: (60, 18))
  is_marked = coach.press("l".repeat(at)).contains("PLAYER OUT")
  expect is_marked
    == (four.any(player => model.is_out(plan, at, player))
      and model.total(plan, four) <= sample.limit)

  for player in 0..plan.players.size {
    expect shows(coach.frame().text(), match (four.has(player), model.is_out(plan, at, player)) {
      (true, true) => "[■OUT■]"
      (true, false) => "[ ■■■ ]"
      (false, true) => "[ out ]"
      (false, false) => "[ · ]"
    })

    _ = coach.press("j")
  }
}
