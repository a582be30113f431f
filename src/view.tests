import extra/term_ui as ui
import ./driver { Driver, clear, down, escape, right, shows }
import ./model
import ./plan { Plan }
import ./plan_file
import ./player { Name, Player }
import ./samples { Sample, club, plan_with }
import ./substitutions
import ./workload
import ./card

test "? lists the keys" {
  var coach = Driver(club())
  screen = coach.press("?")
  expect screen.contains("split this shift") and shows(screen, "o mark this player out")
  expect not coach.press(each(escape, "?", "\r")).contains("split this shift")
}

test "the list of keys is whole on a standard terminal" {
  var coach = Driver(club(), size: (80, 24))
  screen = coach.press("?")
  expect shows(screen, "Anywhere 1 2 3 board, squad, bench card")
  expect shows(screen, "< > move this shift earlier, later")
  expect shows(screen, "To print the card: four-on-court FILE --card") and not screen.contains("…")
}

test "the title bar drops the program's name before it cuts anything else" {
  (keys, setup, whole_width) =
    each(("", "Limit 8.0  Game 32:00", 71), ("L99.5\rG999\r", "Limit 99.5  Game 999:00", 73))
  columns = each(59..=80)
  var coach = Driver(club(), size: (columns, 24))
  screen = coach.press(keys)
  bar = screen.lines()[0]
  expect bar.contains("1 Board   2 Squad   3 Bench card") and bar.ends_with(setup)
  expect bar.starts_with("Four on Court") == (columns >= whole_width) and not bar.contains("…")
}

const keystrokes: List<Text> = [
  "1", "1", "2", "3", "j", "j", "jjj", "k", "l", "l", "h", " ", " ", " jjjj ", "\r", "\r", "d", "a",
  "a", "c", "v", "s", "x", "+", "-", "u", "u", "?", "\t", "2jjjjjjjx", "o", "<", ">", ">",
]

// These are typed whole, since random keys seldom fill a form in.
const filled_forms: List<Text> = [
  "t0:01\r",
  "t3\r",
  "L7\r",
  "L9.5\r",
  "G1\r",
  "G40\r",
  "2n20\rMo\r0.5\r",
  "2n21\r李娜\r3.5\r",
  "2\r\r\r{clear}3\r",
  "o\r\r",
  "o\r\r",
  "o{clear}0:04\r{clear}0:20\r",
  "o{clear}5\r{clear}12\r",
  "o{clear}\r\r",
]

const inputs: List<Text> = keystrokes + [escape, down] + filled_forms

type Columns = Int where 1 <= it <= 120
type Rows = Int where 1 <= it <= 40
type SquadSize = Int where 0 <= it <= 8

fn expect_rules_hold(plan: Plan) {
  for shift in plan.shifts {
    expect Set.of(shift.lineup).size == 4
    expect not shift.is_approved or model.total(plan, shift.lineup) <= plan.limit_half_points
  }

  for at, shift in plan.shifts {
    expect not shift.is_approved or not shift.lineup.any(player => model.is_out(plan, at, player))
  }

  expect plan.players.size < 4 or workload.seconds_played(plan).sum() == 240 * plan.game_minutes
  expect plan_file.decode(plan_file.encode(plan)) == plan
}

test "any keys on any screen keep the rules, and can all be undone" (
  squad: SquadSize,
  size: (Columns, Rows),
  choices: [u8; 40],
) {
  start = plan_with(club().players[..squad].map(player => player.half_points))
  var coach = Driver(start, size: size)
  for choice in choices {
    _ = coach.press(inputs[choice % inputs.size])
    expect_rules_hold(coach.state.plan)
  }

  _ = coach.press(escape + "u".repeat(coach.state.history.size))
  expect coach.state.plan == start
}

// A player's shirt can be edited, so they're known by their position, unless a removal has moved
// it.
fn approved_lineups(plan: Plan, by_shirt: Bool) -> Set<List<Int>> {
  Set.of(plan.shifts.filter(shift => shift.is_approved).map(shift => {
    shift.lineup.map(player => if by_shirt { Int(plan.players[player].shirt) } else { Int(player) })
  }))
}

test "no key but a or u approves a lineup, and open offers are never out of date" (
  sample: Sample,
  choices: [u8; 40],
) {
  var coach = Driver(sample.plan())
  _ = coach.press("al".repeat(sample.stints.size) + "h".repeat(sample.stints.size / 2))
  for choice in choices {
    keys = inputs[choice % inputs.size]
    before = copy coach.state.plan
    _ = coach.press(keys)
    if keys is not "a" | "u" {
      by_shirt = coach.state.plan.players.size < before.players.size
      expect approved_lineups(before, by_shirt)
        .has_all(approved_lineups(coach.state.plan, by_shirt))
    }

    if coach.state.dialog is some(:offers(shown)) {
      expect shown.lineups == substitutions.offers(coach.state.plan, coach.state.shift, shown.move)
      for four in shown.lineups {
        expect not four.any(player => model.is_out(coach.state.plan, coach.state.shift, player))
      }
    }
  }
}

table arrow_for(letter: Char) -> Str {
  'k'  => "\x1b[A"
  'j'  => down
  'l'  => right
  else => "\x1b[D"
}

test "h, j, k and l do what the arrows do, wherever nothing is being typed" {
  // The board, a held player, both kinds of offers, the squad, the card and the list of keys.
  place = each("", " ", "\r", "j jjj ", "2", "3", "?")
  var by_letter = Driver(club()), by_arrow = Driver(club())
  expect by_letter.press(place) == by_arrow.press(place)

  // These go past each end of every list.
  for letter in ("kh" + "j".repeat(25) + "kklllllhk").chars {
    expect by_letter.press("{letter}") == by_arrow.press(arrow_for(letter))
    expect ui.highlighted_text(by_letter.frame()) == ui.highlighted_text(by_arrow.frame())
  }
}

test "any name is saved as it is, is whole on the card, and can be drawn on every screen" (
  name: Name,
) {
  var plan = club()
  plan.update_player(0, Player { ..plan.players[0], name })
  expect plan_file.decode(plan_file.encode(plan)) == plan

  // A line for losing Ann, and Ann's row of minutes.
  lines = card.text(plan).lines()
  expect lines.count(line => line.starts_with("  Lose #1 {name} ")) == 4
  expect lines.any(line => line.starts_with("#1 {name} ") and line.ends_with(" 3.5    32:00"))

  var coach = Driver(plan)
  for keys in ["", "\r", escape + "o", escape + "2", "\r", escape + "3"] {
    expect coach.press(keys).contains("Four")
  }
}
