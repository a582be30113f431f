import extra/term_ui as ui
import ./absence { Absence }
import ./driver { Driver, down, move_by, shows }
import ./model
import ./player { Player }
import ./samples { Sample, club }

data ShownOffer { off: Text, on: Text, points: Text }

// Looks from "Off" onward, since the board's own "Points" can show beside the dialog.
fn column_of(line: Str, title: Str) -> Size {
  board = line.cut_text("Off").0
  board.char_count() + line[board.size..].cut_text(title).0.char_count()
}

fn cell(line: Str, from: Size, to: Size) -> Text {
  line.char_list()[from..to].map(char => "{char}").join("")
}

// Reads the offers on the screen, by the titles of their columns.
fn shown_offers(screen: Str) -> List<ShownOffer> {
  lines = screen.lines()
  at = lines.find_where(line => line.contains("Off") and line.contains("Points")) else return []
  (off, on, points) =
    (column_of(lines[at], "Off"), column_of(lines[at], "On"), column_of(lines[at], "Points"))
  var offers = List<ShownOffer>()
  for line in lines[at + 1..] {
    if not cell(line, off, on).starts_with("#") { break }
    offers.push(ShownOffer {
      off: cell(line, off, on),
      on: cell(line, on, points),
      points: cell(line, points, points + "Points".size).trim(),
    })
  }

  offers
}

// Long names, and shirts that take two digits and aren't in the squad's order.
fn with_long_labels(take plan: Plan) -> Plan {
  var renamed = plan
  for at, player in copy renamed.players {
    renamed.update_player(at, Player { ..player, shirt: 90 - at, name: player.name.repeat(12) })
  }

  renamed
}

// Opens the offers for a player in a shift, chooses one, and compares what it said with what it
// did.
fn expect_offer_is_as_shown(plan: Plan, at: Size, player: Size, choice: Size, columns: Int) {
  var coach = Driver(plan, size: (columns, 30))
  offers = shown_offers(coach.press(move_by(at, player) + "\r"))
  from = plan.shifts[at].lineup
  expect offers.is_empty() == not model.legal_lineups(plan, at).any(group => {
    model.changed(from, group) <= 2 and group.has(player) != from.has(player)
  })

  if offers.is_empty() { return }

  row = choice % offers.size
  _ = coach.press(down.repeat(row) + "\r")
  four = coach.state.plan.shifts[at].lineup
  expect model.follow(plan, from, off: offers[row].off, on: offers[row].on) == four[..]
  expect four.has(player) != from.has(player) and model.total(plan, four) <= plan.limit_half_points
  expect offers[row].points == model.points_text(model.total(plan, four))
}

type Columns = Int where 36 <= it <= 100

test "the offer that's chosen makes just the changes in its Off and On columns" (
  sample: Sample,
  shift: u8,
  player: u8,
  choice: u8,
  columns: Columns,
) {
  plan = with_long_labels(sample.plan())
  expect_offer_is_as_shown(
    plan,
    shift % plan.shifts.size,
    player % plan.players.size,
    choice,
    columns,
  )
}

test "a long name doesn't hide the other half of a pair on a narrow screen" {
  expect_offer_is_as_shown(with_long_labels(club()), 0, 3, 0, each(36, 50, 64, 80))
}

test "j and k move through the offers" {
  var coach = Driver(club())
  _ = coach.press("\rjjjk\r")
  expect coach.state.lineup() == [1, 2, 3, 6]
}

test "the tenth offer is in sight when it's selected on a short screen" {
  var coach = Driver(club(), size: (80, 10))
  expect shows(coach.press("\r" + down.repeat(9)), "#1 Ann, #2 Bo #5 Ed, #7 Gus 7.0")
  _ = coach.press("\r")
  expect coach.state.lineup() == [2, 3, 4, 6]
}

test "the selected offer is highlighted and its columns are named, however short the screen is" {
  plan = club()
  var coach = Driver(plan, size: (each(36, 80), each(6..=16)))
  _ = coach.press(each("\r", "j jjj "))
  some(:offers(offers)) = copy coach.state.dialog else panic("there are no offers")
  from = Set.of(plan.shifts[0].lineup)
  for four in offers.lineups {
    moved = from.union(Set.of(four)).difference(from.intersection(Set.of(four)))
    frame = coach.frame()
    expect Set.of(model.named_in(plan, ui.highlighted_text(frame))) == moved
    expect shows(frame.text(), "Off On Points")
    _ = coach.press(down)
  }
}

test "Enter on a substitute who's out says so, and offers nothing" {
  var plan = club()
  plan.set_absence(Absence { player: 4, from_second: 0 })
  var coach = Driver(plan)
  expect coach.press("jjjj\r\r").contains("#5 Ed is out for this shift.")
    and coach.state.plan == plan
}
