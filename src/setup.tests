// The limit's dialog and a player's form change what they're asked to, and nothing else.
import ./app { App }
import ./card
import ./driver { Driver, clear, escape, mark, move_by }
import ./model
import ./plan { Shift }
import ./player { Player }
import ./samples { Class, Injuries, Limit, Sample, approve_where, example }

test "a higher limit changes nothing else" {
  var coach = Driver(example())
  _ = coach.press("L8.5\r")
  plan = coach.state.plan
  expect plan.limit_half_points == 17 and plan.shifts == example().shifts
  expect plan.shifts.map(shift => shift.is_approved) == [true, true, true, true, true, false, false]
  expect plan.players == example().players and plan.game_minutes == 32 and plan.absences.is_empty()
}

test "a player who's renamed keeps their absence" {
  var coach = Driver(example())
  _ = coach.press(mark(5, "0:00", "5:00") + "2\r\r{clear}Elias\r\r")
  expect card.text(coach.state.plan)
    .contains("Shifts approved: 5 of 7\nOut: #4 Elias from 0:00, back at 5:00\n")
}

// A game with absences and approvals, a copied lineup, and the cursor somewhere in it.
data Scene { sample: Sample, injuries: Injuries, shift: u8, player: u8 }

fn Scene.driver(self) -> Driver {
  var plan = @sample.plan_after(@injuries)
  approve_where(edit plan, at => at % 3 != 2)
  var coach = Driver(plan)
  _ = coach.press("c" + move_by(@shift % plan.shifts.size, @player % plan.players.size))
  coach
}

// The plan has this squad and this limit, and has lost just the approvals that are now over it.
fn expect_only_setup_changed(before: App, after: App, players: [Player], limit: Int) {
  (was, now) = (before.plan, after.plan)
  expect now.players == players and now.limit_half_points == limit
  expect now.absences == was.absences and now.game_minutes == was.game_minutes
  expect now.shifts == was.shifts.map(shift => Shift {
    ..shift,
    is_approved: shift.is_approved and model.total(now, shift.lineup) <= limit,
  })

  expect after.dialog is none and after.screen == before.screen and after.shift == before.shift
  expect after.history.size == if now == was { 0 } else { 1 }
  if players.size == was.players.size {
    expect after.player == before.player and after.copied == before.copied
  }
}

test "a new limit only withdraws the approvals that it puts over" (scene: Scene, limit: Limit) {
  var coach = scene.driver()
  before = copy coach.state
  _ = coach.press("L{model.points_text(limit)}\r")
  expect_only_setup_changed(before, coach.state, before.plan.players, limit)
}

// The fields that are typed over. The rest are left as the form opens.
data Edits { shirt: Bool, name: Bool, class: Class? }

test "editing a player only changes what's typed, and the approvals that it puts over" (
  scene: Scene,
  edits: Edits,
) {
  var coach = scene.driver()
  _ = coach.press("2")
  before = copy coach.state
  var players = copy before.plan.players
  edit player = players[before.player]
  _ = coach.press("\r")
  if edits.shirt {
    player.shirt = 50
    _ = coach.press("{clear}50")
  }

  _ = coach.press("\r")
  if edits.name {
    player.name = "Mo"
    _ = coach.press("{clear}Mo")
  }

  _ = coach.press("\r")
  if edits.class is some(class) {
    player.half_points = class
    _ = coach.press(clear + model.points_text(class))
  }

  _ = coach.press("\r")
  expect_only_setup_changed(before, coach.state, players, before.plan.limit_half_points)
}

test "adding a player changes no shift or absence" (scene: Scene, class: Class) {
  var coach = scene.driver()
  _ = coach.press("2")
  before = copy coach.state
  _ = coach.press("n50\rMo\r{model.points_text(class)}\r")
  players = before.plan.players + [Player { shirt: 50, name: "Mo", half_points: class }]
  expect_only_setup_changed(before, coach.state, players, before.plan.limit_half_points)
}

test "either dialog changes nothing if it's canceled, even after it was refused" (scene: Scene) {
  var coach = scene.driver()
  _ = coach.press("2")
  before = copy coach.state
  for keys in ["L", "L3", "L3.2\r", "\r", "\r\r\r{clear}9", "\r\r{clear}\r\r", "n", "n1\rMo\r1\r"] {
    _ = coach.press(keys)
    expect coach.state.dialog is not none
    _ = coach.press(escape)
    expect_only_setup_changed(
      before, coach.state, before.plan.players, before.plan.limit_half_points,
    )
  }
}
