// Plans for tests to start from.
import ./plan { Plan }
import ./player { Player }
import ./points { HalfPoints }

const names: List<Text> = [
  "Ann", "Bo", "Cy", "Di", "Ed", "Flo", "Gus", "Hal", "Ivy", "Jo", "Kit", "Lou",
]

// The players wear 1, 2, 3 and so on, and the first four are drafted for every quarter.
pub fn plan_with(classes: [HalfPoints]) -> Plan {
  var plan = Plan.new()
  for at, half_points in classes {
    plan.add_player(Player { shirt: at + 1, name: names[at % names.size], half_points })
  }

  plan
}

// Ann 3.5, Bo 2.0, Cy 2.0 and Di 0.5 are on court, with exactly 8 points.
// Ed 3.0, Flo 2.5, Gus 1.5 and Hal 1.0 are on the bench.
pub fn club() -> Plan { plan_with([7, 4, 4, 1, 6, 5, 3, 2]) }

// Generated squads have real classes, so that the limit often matters.
pub type Class = Int where 0 <= it <= 7
pub type Limit = Int where 6 <= it <= 20
pub type Classes = List<Class> where 4 <= it.size <= 9
pub data Sample { classes: Classes, limit: Limit, starters: [u8; 4] }

pub fn Sample.plan(self) -> Plan {
  var plan = plan_with(@classes.map(class => class))
  plan.set_limit(@limit)

  var bench = List.filled_by(@classes.size, player => player), four: [Size; 4] = [0; 4]
  for slot, pick in @starters { four[slot] = bench.remove(pick % bench.size) }
  four.sort()
  plan.set_lineup(0, four)
  plan
}
