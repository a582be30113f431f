// A slow, plain reading of the spec, which calls none of the code that it checks.
import ./plan { Plan }

// Every way to choose four players, within the limit.
pub fn legal_lineups(plan: Plan) -> List<List<Size>> {
  var groups: List<List<Size>> = [[]]
  for player in 0..plan.players.size {
    for group in copy groups {
      if group.size < 4 { groups.push(group + [player]) }
    }
  }

  groups.filter(group => group.size == 4 and total(plan, group) <= plan.limit_half_points)
}

pub fn total(plan: Plan, group: [Size]) -> Int {
  group.sum(player => plan.players[player].half_points)
}

pub fn changed(from: [Size], to: [Size]) -> Int { Set.of(from).difference(Set.of(to)).size }
