// Plans for tests to start from, and helpers for any plan.
import ./absence { Absence }
import ./lineup { Lineup }
import ./plan { Plan }
import ./plan_file
import ./player { Player }
import ./points { HalfPoints }

const first_names: List<Text> = [
  "Ann", "Bo", "Cy", "Di", "Ed", "Flo", "Gus", "Hal", "Ivy", "Jo", "Kit", "Lou",
]

// The players wear 1, 2, 3 and so on, and the first four are drafted for every quarter.
pub fn plan_with(classes: [HalfPoints]) -> Plan {
  var plan = Plan.new()
  for at, half_points in classes {
    plan.add_player(Player { shirt: at + 1, name: first_names[at % first_names.size], half_points })
  }

  plan
}

// Ann 3.5, Bo 2.0, Cy 2.0 and Di 0.5 are on court, with exactly 8 points.
// Ed 3.0, Flo 2.5, Gus 1.5 and Hal 1.0 are on the bench.
pub fn club() -> Plan { plan_with([7, 4, 4, 1, 6, 5, 3, 2]) }

const example_file: [u8] = embed "../example.json"

// The plan that README.md shows. Its squad is Amara, Ben, Carmen, Dev, Eli, Farah, Gus and Hana,
// with the club's classes.
pub fn example() -> Plan { plan_file.decode(example_file) }

// Who plays a shift, such as "Amara Ben Carmen Dev".
pub fn names(plan: Plan, at: Size) -> Text {
  plan.shifts[at].lineup.map(player => plan.players[player].name).join(" ")
}

// Tries to approve each of the chosen shifts. Those that are refused stay drafts.
pub fn approve_where(edit plan: Plan, is_chosen: fn(Size) -> Bool) {
  for at in 0..plan.shifts.size {
    if is_chosen(at) {
      plan.approve(at) catch _ {}
    }
  }
}

// Generated squads have real classes, so that the limit often matters.
pub type Class = Int where 0 <= it <= 7
pub type Limit = Int where 6 <= it <= 20
pub type Classes = List<Class> where 4 <= it.size <= 9

// A generated game lasts a minute, so that a model can go through it second by second. Shifts have
// only a few lengths, so that players' minutes often tie.
pub type StintSeconds = Int where 1 <= it <= 6
pub data Stint { seconds: StintSeconds, picks: [u8; 4] }
pub type Stints = List<Stint> where 1 <= it.size <= 10
pub data Sample { classes: Classes, limit: Limit, stints: Stints }

// Each stint is a shift, and the last one runs to the end of the game.
pub fn Sample.plan(self) -> Plan {
  var plan = plan_with(@classes.map(class => class))
  plan.set_limit(@limit)
  plan.set_game_minutes(1)
  for at, stint in @stints {
    if at < @stints.size - 1 {
      plan.halve_shift(at)
      plan.resize_shift(at, stint.seconds)
    }

    plan.set_lineup(at, stint.lineup(@classes.size))
  }

  plan
}

// An absence in a generated game. One that would end after the game has no return.
pub data Injury { pick: u8, from: u8, seconds: u8 }
pub type Injuries = List<Injury> where it.size <= 4

pub fn Injury.absence(self, plan: Plan) -> Absence {
  from_second = Int(@from) % 60
  back = from_second + 1 + Int(@seconds) % 60
  back_at_second: Int? = if back <= 60 { back } else { none }
  Absence { player: @pick % plan.players.size, from_second, back_at_second }
}

// Nothing is mended, so some of those who are out are still on court.
pub fn Sample.plan_after(self, injuries: [Injury]) -> Plan {
  var plan = @plan()
  for injury in injuries { plan.set_absence(injury.absence(plan)) }
  plan
}

fn Stint.lineup(self, squad_size: Size) -> Lineup {
  var bench = List.filled_by(squad_size, player => player), four: [Size; 4] = [0; 4]
  for slot, pick in @picks { four[slot] = bench.remove(pick % bench.size) }
  four.sort()
  four
}
