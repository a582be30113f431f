// A slow, plain reading of the spec, which calls none of the code that it checks.
import ./plan { Plan }

const digits = ascii_set("0123456789")

pub fn is_away(plan: Plan, player: Size, second: Int) -> Bool {
  plan.absences.any(away => {
    back = away.back_at_second else (60 * plan.game_minutes)
    away.player == player and away.from_second <= second < back
  })
}

// Goes through the shift second by second.
pub fn is_out(plan: Plan, at: Size, player: Size) -> Bool {
  start = plan.shifts[..at].sum(shift => shift.seconds)
  for second in start..start + plan.shifts[at].seconds {
    if is_away(plan, player, second) { return true }
  }

  false
}

// Every way to choose four players who aren't out for the shift, within the limit.
pub fn legal_lineups(plan: Plan, at: Size) -> List<List<Size>> {
  lineups_without(plan, player => is_out(plan, at, player))
}

// Says whether any four within the limit could play this one second.
pub fn has_lineup(plan: Plan, second: Int) -> Bool {
  not lineups_without(plan, player => is_away(plan, player, second)).is_empty()
}

fn lineups_without(plan: Plan, is_left_out: fn(Size) -> Bool) -> List<List<Size>> {
  var groups: List<List<Size>> = [[]]
  for player in 0..plan.players.size {
    if is_left_out(player) { continue }
    for group in copy groups {
      if group.size < 4 { groups.push(group + [player]) }
    }
  }

  groups.filter(group => group.size == 4 and total(plan, group) <= plan.limit_half_points)
}

pub fn total(plan: Plan, group: [Size]) -> Int {
  group.sum(player => plan.players[player].half_points)
}

pub fn changed(from: [Size], to: [Size]) -> Int { Set.of(from).difference(Set.of(to)).size }

// The four on court in each second of the game.
pub fn timeline(plan: Plan) -> List<List<Size>> {
  plan.shifts.flat_map(shift => List.filled(shift.seconds, copy shift.lineup[..]))
}

// A character for each second of the game, which is x if the player is on court and . if not.
pub fn trail(plan: Plan, player: Size) -> Text {
  timeline(plan).map(court => if court.has(player) { "x" } else { "." }).join("")
}

// The fewest changes, the most points, the fewest minutes, and then the order of the squad.
pub fn fallback(plan: Plan, at: Size, lost: Size) -> List<Size>? {
  from = plan.shifts[at].lineup
  played = List.filled_by(plan.players.size, player => trail(plan, player).count("x"))
  legal_lineups(plan, at)
    .filter(group => not group.has(lost))
    .sorted()
    .min_by(group => (changed(from, group), -total(plan, group), group.sum(each => played[each])))
}

// The players whose shirts are in these words, such as "#1 Ann, #5 Ed".
pub fn named_in(plan: Plan, words: Str) -> List<Size> {
  words.split('#').list()[1..].map(rest => {
    shirt = rest[..rest.skip(0, digits)].to_int()
    plan.players.find_where(player => shirt == player.shirt) else panic("nobody wears #{rest}")
  })
}

// Who's on court once a coach has called off and sent on the players who are named.
pub fn follow(plan: Plan, court: [Size], off: Str, on: Str) -> List<Size> {
  called_off = named_in(plan, off)
  expect called_off.all(player => court.has(player))
  (court.filter(player => not called_off.has(player)) + named_in(plan, on)).sorted()
}

pub fn points_text(half_points: Int) -> Text { (F64(half_points) / 2.0).to_fixed(1) }
