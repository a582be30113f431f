// A slow, plain reading of the spec, which calls none of the code that it checks.
import ./plan { Plan }

// Every way to choose four players, within the limit.
pub fn legal_lineups(plan: Plan) -> List<List<Size>> {
  var groups: List<List<Size>> = [[]]
  for player in 0..plan.players.size {
    for group in copy groups {
      if group.size < 4 { groups.push(group + [player]) }
    }
  }

  groups.filter(group => group.size == 4 and total(plan, group) <= plan.limit_half_points)
}

pub fn total(plan: Plan, group: [Size]) -> Int {
  group.sum(player => plan.players[player].half_points)
}

pub fn changed(from: [Size], to: [Size]) -> Int { Set.of(from).difference(Set.of(to)).size }

// The four on court in each second of the game.
pub fn timeline(plan: Plan) -> List<List<Size>> {
  plan.shifts.flat_map(shift => List.filled(shift.seconds, copy shift.lineup[..]))
}

// A character for each second of the game, which is x if the player is on court and . if not.
pub fn trail(plan: Plan, player: Size) -> Text {
  timeline(plan).map(court => if court.has(player) { "x" } else { "." }).join("")
}

// The fewest changes, the most points, the fewest minutes, and then the order of the squad.
pub fn fallback(plan: Plan, from: [Size], lost: Size) -> List<Size>? {
  played = List.filled_by(plan.players.size, player => trail(plan, player).count("x"))
  legal_lineups(plan)
    .filter(group => not group.has(lost))
    .sorted()
    .min_by(group => (changed(from, group), -total(plan, group), group.sum(each => played[each])))
}
