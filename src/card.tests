import ./absence { Absence }
import ./driver { squeezed }
import ./model
import ./player { Player }
import ./samples { Injuries, Sample, club, plan_with }

test "the card gives each shift's change, lineup and fallbacks, and marks what isn't approved" {
  var plan = plan_with([7, 4, 4, 1, 6, 3])
  plan.remove_shift(3)
  plan.approve(0)
  plan.set_lineup(1, [1, 2, 3, 4])
  plan.set_lineup(2, [0, 1, 3, 4])
  expect text(plan) == """
    BENCH CARD  Limit 8.0  Game 32:00
    Shifts approved: 1 of 3

    Shift 1  0:00-8:00  8.0 of 8.0  approved
      Court:  #1 Ann, #2 Bo, #3 Cy, #4 Di
      Lose #1 Ann -> on #5 Ed (7.5)
      Lose #2 Bo  -> on #6 Flo (7.5)
      Lose #3 Cy  -> on #6 Flo (7.5)
      Lose #4 Di  -> NO FALLBACK within the limit

    Shift 2  8:00-16:00  7.5 of 8.0  DRAFT
      Off:    #1 Ann
      On:     #5 Ed
      Court:  #2 Bo, #3 Cy, #4 Di, #5 Ed
      Lose #2 Bo -> on #6 Flo (7.0)
      Lose #3 Cy -> on #6 Flo (7.0)
      Lose #4 Di -> NO FALLBACK within the limit
      Lose #5 Ed -> on #1 Ann (8.0)

    Shift 3  16:00-32:00  9.0 of 8.0  OVER THE LIMIT
      Off:    #3 Cy
      On:     #1 Ann
      Court:  #1 Ann, #2 Bo, #4 Di, #5 Ed
      Lose #1 Ann -> on #3 Cy (7.5)
      Lose #2 Bo  -> on #3 Cy, #6 Flo; also off #5 Ed (7.5)
      Lose #4 Di  -> NO FALLBACK within the limit
      Lose #5 Ed  -> on #3 Cy (8.0)

    Player  Class  Minutes
    #1 Ann    3.5    24:00
    #2 Bo     2.0    32:00
    #3 Cy     2.0    16:00
    #4 Di     0.5    32:00
    #5 Ed     3.0    24:00
    #6 Flo    1.5     0:00
    Total           128:00

    """
}

test "a fallback that's too wide gives shirts alone" {
  var plan = club()
  plan.update_player(6, Player { ..plan.players[6], name: "Gus".repeat(20) })
  expect fallback_lines(plan, 0, 80)[3] == "  Lose #4 Di  -> on #7, #8; also off #3 (8.0)"
}

expect text(plan_with([4])).contains("no shifts until the squad has four players")

// The line of a section that has this label, or nothing.
fn line_of(section: Str, label: Str) -> Str {
  section.lines().first_where(line => line.starts_with("  {label}")) else ""
}

test "a coach who has only the card fields each shift and each fallback" (
  sample: Sample,
  injuries: Injuries,
) {
  plan = sample.plan_after(injuries)
  printed = text(plan)
  sections = printed.split_text("\n\n").list()
  var court = model.named_in(plan, line_of(sections[1], "Court:"))
  for at, shift in plan.shifts {
    words = sections[at + 1]
    court = model.follow(plan, court, off: line_of(words, "Off:"), on: line_of(words, "On:"))
    expect court == shift.lineup[..] and court == model.named_in(plan, line_of(words, "Court:"))
    for lost in court {
      (loss, orders) = line_of(words, "Lose #{plan.players[lost].shirt} ").cut_text(" -> ")
      (on, also_off) = (orders else panic("no line for {lost}")).cut_text("also off")
      if model.fallback(plan, at, lost) is some(four) {
        expect model.follow(plan, court, off: "{loss} {also_off else ""}", on: on) == four
        expect (also_off else on).ends_with("({model.points_text(model.total(plan, four))})")
      } else {
        expect on == "NO FALLBACK within the limit"
      }
    }
  }
}

test "the card counts the approved shifts, and has everyone's minutes" (
  sample: Sample,
  approves: [Bool; 10],
) {
  var plan = sample.plan(), approved = 0
  for at in 0..plan.shifts.size {
    if approves[at] and plan.fits(plan.shifts[at].lineup) {
      plan.approve(at)
      approved += 1
    }
  }

  expect section(plan, 0) == [
    "BENCH CARD  Limit {model.points_text(sample.limit)}  Game 1:00",
    "Shifts approved: {approved} of {sample.stints.size}",
  ]

  var rows: List<Text> = ["Player Class Minutes"]
  for at, player in plan.players {
    seconds = model.trail(plan, at).count("x")
    time = if seconds == 60 { "1:00" } else { "0:{seconds.zero_pad(2)}" }
    rows.push("#{player.shirt} {player.name} {model.points_text(player.half_points)} {time}")
  }

  rows.push("Total 4:00")
  expect section(plan, plan.shifts.size + 1).map(line => squeezed(line)) == rows
}

test "the card lists absences in the order of the squad, and marks the shifts that hold one" {
  var plan = club()
  plan.set_lineup(3, [0, 1, 2, 4])
  plan.set_absence(Absence { player: 6, from_second: 65, back_at_second: 1920 })
  plan.set_absence(Absence { player: 1, from_second: 960 })
  expect section(plan, 0)[1..]
    == ["Shifts approved: 0 of 4", "Out: #2 Bo from 16:00", "Out: #7 Gus from 1:05, back at 32:00"]

  expect section(plan, 2)[0].ends_with("8.0 of 8.0  DRAFT")
  expect section(plan, 3)[0].ends_with("8.0 of 8.0  PLAYER OUT")
  expect section(plan, 4)[0].ends_with("10.5 of 8.0  OVER THE LIMIT")
}
