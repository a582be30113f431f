// The four on court.
import ./player { Player }

// Four positions in the list of players. They're kept in order, so they all differ, and there's
// only one way to write each lineup.
pub type Lineup = [Size; 4] where it[0] < it[1] < it[2] < it[3], "must be four players, in order"

pub const first_four: Lineup = [0, 1, 2, 3]

pub fn plays(four: Lineup, player: Int) -> Bool {
  claim result == four.any(each => each == player)

  four[0] == player or four[1] == player or four[2] == player or four[3] == player
}

pub fn half_points(four: Lineup, players: [Player]) -> Int {
  require four[3] < players.size

  claim result == total_class(four, players)

  players[four[0]].half_points
    + players[four[1]].half_points
    + players[four[2]].half_points
    + players[four[3]].half_points
}

// The classification rule, as claims state it. It shares no code with `half_points`.
pub spec fn is_legal(four: Lineup, players: [Player], limit: Int) -> Bool {
  four[3] < players.size and four.sum(player => players[player].half_points) <= limit
}

// A lineup's total, as claims state it.
pub spec fn total_class(four: Lineup, players: [Player]) -> Int {
  if four[3] < players.size { four.sum(player => players[player].half_points) } else { 0 }
}

pub fn fits(four: Lineup, players: [Player], limit: Int) -> Bool {
  claim result == is_legal(four, players, limit)

  four[3] < players.size and half_points(four, players) <= limit
}

// Returns the lineup with `on` in place of `off`.
pub fn swapped(four: Lineup, off: Size, on: Size) -> Lineup {
  require plays(four, off), not plays(four, on)

  claim every player: Size {
    plays(result, player) == (player == on or (plays(four, player) and player != off))
  }

  [a, b, c, d] = four
  (low, middle, high) = if off == a {
    (b, c, d)
  } else if off == b {
    (a, c, d)
  } else if off == c {
    (a, b, d)
  } else {
    (a, b, c)
  }

  if on < low { return [on, low, middle, high] }
  if on < middle { return [low, on, middle, high] }
  if on < high { [low, middle, on, high] } else { [low, middle, high, on] }
}

// How many players have to go off to get from one lineup to another, as claims state it.
pub spec fn replaced_count(from: Lineup, to: Lineup) -> Int {
  from.count(player => not to.has(player))
}

pub fn changes(from: Lineup, to: Lineup) -> Int {
  claim result == replaced_count(from, to)

  newcomer(from, to[0]) + newcomer(from, to[1]) + newcomer(from, to[2]) + newcomer(from, to[3])
}

// 1 for a player who would have to come on, or else 0.
pub fn newcomer(from: Lineup, player: Int) -> Int {
  if plays(from, player) { 0 } else { 1 }
}

// The players who are in `four` and not in `other`.
pub fn only_in(four: Lineup, other: Lineup) -> List<Size> {
  claim result == going_off(four, other) and result == coming_on(other, four)

  four.filter(player => not plays(other, player))
}

// Who has to go off and who has to come on to get from one lineup to another, as claims state it.
pub spec fn going_off(from: Lineup, to: Lineup) -> [Size] {
  from.filter(player => not to.has(player))
}

pub spec fn coming_on(from: Lineup, to: Lineup) -> [Size] {
  to.filter(player => not from.has(player))
}

// A coach who makes those changes ends up with the very lineup that was meant. Nobody is called off
// from the bench or sent on from the court, and nobody is named who doesn't have to move.
pub proof fn changes_give_the_lineup(from: Lineup, to: Lineup, player: Size) {
  spec off = going_off(from, to)
  spec on = coming_on(from, to)
  claim to.has(player) == (on.has(player) or (from.has(player) and not off.has(player)))
  claim if off.has(player) { from.has(player) }
  claim if on.has(player) { not from.has(player) }
  claim off.size == replaced_count(from, to) and on.size == off.size
}

// Returns the same four people, once somebody else has been removed from the list of players.
pub fn renumbered(four: Lineup, removed: Size) -> Lineup {
  require not plays(four, removed)

  [a, b, c, d] = four
  [moved_up(a, removed), moved_up(b, removed), moved_up(c, removed), moved_up(d, removed)]
}

pub fn moved_up(player: Size, removed: Size) -> Size {
  if player > removed { player - 1 } else { player }
}
