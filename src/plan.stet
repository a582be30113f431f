// The plan for one game. Only this module can change it, so its claims hold everywhere.
import json { Json }
import ./lineup { Lineup, first_four, fits, is_legal, plays }
import ./player { Player }
import ./points { HalfPoints }

pub type GameMinutes = Int where 1 <= it <= 999
pub type ShiftSeconds = Int where 1 <= it <= 999 * 60

// A shift that isn't approved is a draft, and may be over the limit.
pub data Shift { seconds: ShiftSeconds, lineup: Lineup, is_approved: Bool = false }

// The defaults are the sport's usual ones: 8 points, and four quarters of 8 minutes.
pub type Plan {
  pub readonly limit_half_points: HalfPoints = 16,
  pub readonly game_minutes: GameMinutes = 32,
  pub readonly players: List<Player> = [],
  pub readonly shifts: List<Shift> = [],
}
  // allow(slow-guard): there are only 100 shirts, so a longer list soon has a repeat.
  claim shirts_differ(@players), "two players have the same shirt"
  claim every shift in @shifts { shift.lineup[3] < @players.size }, "a lineup has an unknown player"
  claim every shift in @shifts {
    if shift.is_approved { is_legal(shift.lineup, @players, @limit_half_points) }
  },
    "an approved lineup is over the limit"

  // There are no shifts until there are four players to fill them.
  claim if @players.size >= 4 { @shifts.sum(shift => shift.seconds) == 60 * @game_minutes },
    "the shifts don't add up to the game's length"

pub Plan is Json { is_saved = true }

// Why a change wasn't made.
pub type Refusal =
  | shirt_taken(Player)
  | still_plays(shift: Size)
  | over_limit
  | only_shift
  | too_short
  | no_time_in(shift: Size)

spec fn shirts_differ(players: [Player]) -> Bool {
  every i in 0..players.size {
    every j in 0..players.size { i == j or players[i].shirt != players[j].shirt }
  }
}

pub fn Plan.new() -> Plan { Plan {} }

pub fn Plan.half_points(self, four: Lineup) -> Int { lineup.half_points(four, @players) }

pub fn Plan.fits(self, four: Lineup) -> Bool { fits(four, @players, @limit_half_points) }

// The squad, the limit and the game's length are the same in both plans.
spec fn has_same_setup(plan: Plan, other: Plan) -> Bool {
  plan.players == other.players
    and plan.limit_half_points == other.limit_half_points
    and plan.game_minutes == other.game_minutes
}

// When a shift starts, in seconds. Just past the last shift, this is when the game ends.
pub fn Plan.start(self, at: Size) -> Int {
  require at <= @shifts.size

  claim result == start_of(@shifts, at)

  @shifts[..at].sum(shift => shift.seconds)
}

pub spec fn start_of(shifts: [Shift], at: Int) -> Int {
  if 0 <= at <= shifts.size { shifts[..at].sum(shift => shift.seconds) } else { 0 }
}

// The fourth player completes a lineup, which is then drafted for all four quarters.
pub fn Plan.add_player(edit self, player: Player) {
  claim fails == (old @players).any(other => other.shirt == player.shirt)
  claim if succeeds { @players == old @players + [player] } else { self == old self }
  claim @limit_half_points == old @limit_half_points and @game_minutes == old @game_minutes
  claim if succeeds and @players.size == 4 {
    @shifts.size == 4 and every shift in @shifts {
      4 * shift.seconds == 60 * @game_minutes and not shift.is_approved
    }
  } else {
    @shifts == old @shifts
  }

  if @players.first_where(other => other.shirt == player.shirt) is some(wearer) {
    fail Refusal.shirt_taken(wearer)
  }

  @players.push(player)
  if @players.size == 4 {
    quarter = Shift { seconds: @game_minutes * 15, lineup: first_four }
    @shifts = [quarter, quarter, quarter, quarter]
  }
}

pub fn Plan.update_player(edit self, at: Size, player: Player) {
  require at < @players.size

  claim fails == any i, other in old @players { i != at and other.shirt == player.shirt }
  claim @limit_half_points == old @limit_half_points and @game_minutes == old @game_minutes
  claim if succeeds {
    @players == (old @players).with_item_at(at, player)
      and is_rechecked(old @shifts, @shifts, @players, @limit_half_points)
  } else {
    self == old self
  }

  if @players.find_where(other => other.shirt == player.shirt) is some(wearer) and wearer != at {
    fail Refusal.shirt_taken(@players[wearer])
  }

  @players[at] = player
  @shifts = rechecked(@shifts, @players, @limit_half_points)
}

// Only a player who's in no shift can be removed, so no lineup is left short.
pub fn Plan.remove_player(edit self, at: Size) {
  require at < @players.size

  claim fails == (old @shifts).any(shift => shift.lineup.has(at))
  claim if succeeds { @players == (old @players).without(at) } else { self == old self }
  claim @limit_half_points == old @limit_half_points and @game_minutes == old @game_minutes

  // The same people play each shift, though their positions in the list may have changed.
  claim @shifts.size == old @shifts.size
  claim every i, shift in @shifts {
    every slot in 0..4 {
      @players[shift.lineup[slot]] == (old @players)[(old @shifts)[i].lineup[slot]]
    }
  }

  claim every i, shift in @shifts {
    shift.seconds == (old @shifts)[i].seconds and shift.is_approved == (old @shifts)[i].is_approved
  }

  if @shifts.find_where(shift => plays(shift.lineup, at)) is some(shift) {
    fail Refusal.still_plays(shift)
  }

  _ = @players.remove(at)
  @shifts = @shifts.map(shift => Shift { ..shift, lineup: lineup.renumbered(shift.lineup, at) })
}

pub fn Plan.approve(edit self, at: Size) {
  require at < @shifts.size

  claim succeeds == is_legal((old @shifts)[at].lineup, @players, @limit_half_points)
  claim if succeeds { is_approval_set(old self, self, at, true) } else { self == old self }

  if not @fits(@shifts[at].lineup) { fail Refusal.over_limit }
  @shifts[at].is_approved = true
}

pub fn Plan.withdraw_approval(edit self, at: Size) {
  require at < @shifts.size

  claim is_approval_set(old self, self, at, false)

  @shifts[at].is_approved = false
}

pub spec fn is_approval_set(before: Plan, after: Plan, at: Size, is_approved: Bool) -> Bool {
  shift = before.shifts.get(at) else return false
  has_same_setup(after, before)
    and after.shifts == before.shifts.with_item_at(at, Shift { ..shift, is_approved })
}

// What the coach approved was the old lineup, so a different one is a draft.
pub fn Plan.set_lineup(edit self, at: Size, four: Lineup) {
  require at < @shifts.size, four[3] < @players.size

  claim is_lineup_set(old self, self, at, four)

  if four != @shifts[at].lineup {
    @shifts[at] = Shift { seconds: @shifts[at].seconds, lineup: four }
  }
}

// This shift has these four, and is only still approved if it had them before. Nothing else
// differs.
pub spec fn is_lineup_set(before: Plan, after: Plan, at: Size, four: Lineup) -> Bool {
  shift = before.shifts.get(at) else return false
  is_approved = shift.is_approved and shift.lineup == four
  has_same_setup(after, before)
    and after.shifts == before.shifts.with_item_at(at, Shift { ..shift, lineup: four, is_approved })
}

// Makes two shifts of one, with the same lineup. The first gets any odd second.
pub fn Plan.split_shift(edit self, at: Size) {
  require at < @shifts.size

  claim fails == ((old @shifts)[at].seconds == 1)
  claim if succeeds { is_split(old self, self, at) } else { self == old self }

  shift = @shifts[at]
  if shift.seconds < 2 { fail Refusal.too_short }
  second_half = shift.seconds / 2
  @shifts[at].seconds = shift.seconds - second_half
  @shifts.insert(at + 1, Shift { ..shift, seconds: second_half })
}

pub spec fn is_split(before: Plan, after: Plan, at: Size) -> Bool {
  whole = before.shifts.get(at) else return false
  first = after.shifts.get(at) else return false
  second = after.shifts.get(at + 1) else return false
  has_same_setup(after, before)
    and after.shifts == before.shifts[..at] + [first, second] + before.shifts[at + 1..]
    and is_retimed(whole, first, whole.seconds - second.seconds)
    and is_retimed(whole, second, whole.seconds / 2)
}

// The shift has the same four and the same approval, and now lasts this long.
spec fn is_retimed(before: Shift, after: Shift, seconds: Int) -> Bool {
  after.lineup == before.lineup
    and after.is_approved == before.is_approved
    and after.seconds == seconds
}

// The shift's time goes to the one before it, or to the next if it's the first.
pub fn Plan.remove_shift(edit self, at: Size) {
  require at < @shifts.size

  claim fails == (old @shifts.size == 1)
  claim if succeeds { is_removed(old self, self, at) } else { self == old self }

  if @shifts.size == 1 { fail Refusal.only_shift }
  removed = @shifts.remove(at)
  @shifts[max(at - 1, 0)].seconds += removed.seconds
}

pub spec fn is_removed(before: Plan, after: Plan, at: Size) -> Bool {
  removed = before.shifts.get(at) else return false
  heir = if at == 0 { 0 } else { at - 1 }
  has_same_setup(after, before)
    and after.shifts.size == before.shifts.size - 1
    and every i, shift in before.shifts.without(at) {
      is_retimed(
        shift,
        after.shifts[i],
        shift.seconds + if i == heir { removed.seconds } else { 0 },
      )
    }
}

// The next shift makes up the difference, or the one before if this is the last.
pub fn Plan.resize_shift(edit self, at: Size, seconds: Int) {
  require at < @shifts.size

  claim succeeds == can_resize(old @shifts, at, seconds)
  claim if succeeds { is_resized(old self, self, at, seconds) } else { self == old self }

  if @shifts.size == 1 { fail Refusal.only_shift }
  neighbor = if at + 1 < @shifts.size { at + 1 } else { at - 1 }
  both = @shifts[at].seconds + @shifts[neighbor].seconds
  if seconds < 1 { fail Refusal.too_short }
  if seconds >= both { fail Refusal.no_time_in(neighbor) }
  @shifts[at].seconds = seconds
  @shifts[neighbor].seconds = both - seconds
}

spec fn trading_partner(shifts: [Shift], at: Size) -> Int {
  if at == shifts.size - 1 { at - 1 } else { at + 1 }
}

// There's a shift to trade with, and both would last at least a second.
pub spec fn can_resize(shifts: [Shift], at: Size, seconds: Int) -> Bool {
  shift = shifts.get(at) else return false
  partner = shifts.get(trading_partner(shifts, at)) else return false
  seconds >= 1 and partner.seconds - (seconds - shift.seconds) >= 1
}

pub spec fn is_resized(before: Plan, after: Plan, at: Size, seconds: Int) -> Bool {
  resized = before.shifts.get(at) else return false
  has_same_setup(after, before)
    and after.shifts.size == before.shifts.size
    and every i, shift in before.shifts {
      if i == at {
        is_retimed(shift, after.shifts[i], seconds)
      } else if i == trading_partner(before.shifts, at) {
        is_retimed(shift, after.shifts[i], shift.seconds - (seconds - resized.seconds))
      } else {
        after.shifts[i] == shift
      }
    }
}

// Drops any shifts that would start after the game has ended, and has the last one end with it.
pub fn Plan.set_game_minutes(edit self, minutes: GameMinutes) {
  claim @game_minutes == minutes
  claim @players == old @players and @limit_half_points == old @limit_half_points
  claim is_fitted(old @shifts, @shifts, 60 * minutes)

  @shifts = fitted(@shifts, 60 * minutes)
  @game_minutes = minutes
}

// Just the shifts that start before the game ends are kept, and only the last of them is retimed.
spec fn is_fitted(before: [Shift], after: [Shift], game_seconds: Int) -> Bool {
  after.size <= before.size and every at, shift in before {
    start = start_of(before, at)
    (at < after.size) == (start < game_seconds)
      and (if at < after.size - 1 { after[at] == shift })
      and (if at == after.size - 1 { is_retimed(shift, after[at], game_seconds - start) })
  }
}

fn fitted(shifts: [Shift], game_seconds: ShiftSeconds) -> List<Shift> {
  claim is_fitted(shifts, result, game_seconds)
  claim shifts.is_empty() or result.sum(shift => shift.seconds) == game_seconds

  var kept = List<Shift>(), left = game_seconds
  for at, shift in shifts {
    // The prover can find these, but only by a long search.
    invariant kept == shifts[..at] and left == game_seconds - start_of(shifts, at)
    invariant shifts.is_empty() or at < shifts.size

    if shift.seconds >= left or at == shifts.size - 1 {
      kept.push(Shift { ..shift, seconds: left })
      break
    }

    kept.push(shift)
    left -= shift.seconds
  }

  kept
}

pub fn Plan.set_limit(edit self, half_points: HalfPoints) {
  claim @limit_half_points == half_points
  claim @players == old @players and @game_minutes == old @game_minutes
  claim is_rechecked(old @shifts, @shifts, @players, half_points)

  @shifts = rechecked(@shifts, @players, half_points)
  @limit_half_points = half_points
}

// The shifts are the same, except that just those that are over the limit have lost their approval.
spec fn is_rechecked(before: [Shift], after: [Shift], players: [Player], limit: Int) -> Bool {
  after.size == before.size and every at, shift in before {
    after[at].seconds == shift.seconds
      and after[at].lineup == shift.lineup
      and after[at].is_approved == (shift.is_approved and is_legal(shift.lineup, players, limit))
  }
}

fn rechecked(shifts: [Shift], players: [Player], limit: HalfPoints) -> List<Shift> {
  shifts.map(shift => Shift {
    ..shift,
    is_approved: shift.is_approved and fits(shift.lineup, players, limit),
  })
}
