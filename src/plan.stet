// The plan for one game. Only this module can change it, so its claims hold everywhere.
import json { Json }
import ./absence { Absence }
import ./clock { max_game_seconds }
import ./lineup { Lineup, first_four, fits, is_legal, only_in, plays }
import ./player { Player }
import ./points { HalfPoints }

// These two are saved, so they keep the very words that saved/ has recorded (see AGENTS.md).
pub type GameMinutes = Int where 1 <= it <= 999
pub type ShiftSeconds = Int where 1 <= it <= 999 * 60

expect ShiftSeconds.of(max_game_seconds) is not none
  and ShiftSeconds.of(max_game_seconds + 1) is none

// A shift that isn't approved is a draft, and may be over the limit.
pub data Shift { seconds: ShiftSeconds, lineup: Lineup, is_approved: Bool = false }

// The defaults are the sport's usual ones: 8 points, and four quarters of 8 minutes.
pub type Plan {
  pub readonly limit_half_points: HalfPoints = 16,
  pub readonly game_minutes: GameMinutes = 32,
  pub readonly players: List<Player> = [],
  pub readonly shifts: List<Shift> = [],
  pub readonly absences: List<Absence> = [],
}
  // allow(slow-guard): there are only 100 shirts, so a longer list soon has a repeat.
  claim shirts_differ(@players), "two players have the same shirt"
  claim every shift in @shifts { shift.lineup[3] < @players.size }, "a lineup has an unknown player"
  claim every shift in @shifts {
    if shift.is_approved { is_legal(shift.lineup, @players, @limit_half_points) }
  },
    "an approved lineup is over the limit"

  // There are no shifts until there are four players to fill them.
  claim if @players.size >= 4 { @shifts.sum(shift => shift.seconds) == 60 * @game_minutes },
    "the shifts don't add up to the game's length"

  claim every away in @absences { away.player < @players.size }, "an absence has an unknown player"
  // allow(slow-guard): there are only 100 players, so a longer list soon has a repeat.
  claim has_one_each(@absences), "a player has two absences"
  claim every away in @absences { away.is_possible(60 * @game_minutes) },
    "an absence has impossible times"
  // allow(slow-guard): it only finds the starts of approved shifts whose players have an absence.
  claim every at, shift in @shifts {
    if shift.is_approved { is_available(shift.lineup, @absences, @shifts, at) }
  },
    "an approved lineup has a player who's out"

pub Plan is Json { is_saved = true }

// Why a change wasn't made.
pub type Refusal =
  | shirt_taken(Player)
  | still_plays(shift: Size)
  | over_limit
  | only_shift
  | too_short
  | no_time_in(shift: Size)
  | players_out(List<Player>)
  | out_too_late
  | back_too_soon
  | back_too_late
  | already_first
  | already_last

spec fn shirts_differ(players: [Player]) -> Bool {
  every i in 0..players.size {
    every j in 0..players.size { i == j or players[i].shirt != players[j].shirt }
  }
}

spec fn has_one_each(absences: [Absence]) -> Bool {
  every i in 0..absences.size {
    every j in 0..absences.size { i == j or absences[i].player != absences[j].player }
  }
}

// None of these four is out for the shift.
pub spec fn is_available(four: Lineup, absences: [Absence], shifts: [Shift], at: Int) -> Bool {
  every away in absences {
    not (four.has(away.player) and away.meets(start_of(shifts, at), start_of(shifts, at + 1)))
  }
}

pub spec fn is_out(plan: Plan, at: Int, player: Int) -> Bool {
  (start, end) = span_of(plan.shifts, at)
  any away in plan.absences { away.player == player and away.meets(start, end) }
}

pub fn Plan.new() -> Plan { Plan {} }

pub fn Plan.half_points(self, four: Lineup) -> Int { lineup.half_points(four, @players) }

pub fn Plan.fits(self, four: Lineup) -> Bool { fits(four, @players, @limit_half_points) }

// The squad, its absences, the limit and the game's length are the same in both plans.
pub spec fn has_same_setup(plan: Plan, other: Plan) -> Bool {
  plan.players == other.players
    and plan.absences == other.absences
    and plan.limit_half_points == other.limit_half_points
    and plan.game_minutes == other.game_minutes
}

// When a shift starts, in seconds. Just past the last shift, this is when the game ends.
pub fn Plan.start(self, at: Size) -> Int {
  require at <= @shifts.size

  claim result == start_of(@shifts, at)

  @shifts[..at].sum(shift => shift.seconds)
}

pub spec fn start_of(shifts: [Shift], at: Int) -> Int {
  if 0 <= at <= shifts.size { shifts[..at].sum(shift => shift.seconds) } else { 0 }
}

pub spec fn span_of(shifts: [Shift], at: Int) -> Span {
  (start_of(shifts, at), start_of(shifts, at + 1))
}

pub spec fn has_same_starts(shifts: [Shift], others: [Shift]) -> Bool {
  every at in 0..=shifts.size { start_of(shifts, at) == start_of(others, at) }
}

// When a shift starts and when it ends, in seconds on the game clock.
pub type Span = (Int, Int)

pub fn Plan.span(self, at: Size) -> Span {
  require at < @shifts.size

  claim result == span_of(@shifts, at)

  start = @start(at)
  (start, start + @shifts[at].seconds)
}

// Every shift's span. A loop should use this, since `Plan.span` adds up all the earlier shifts.
pub fn spans(shifts: [Shift]) -> List<Span> {
  claim result.size == shifts.size and every at, span in result { span == span_of(shifts, at) }

  var found = List<Span>(), start = 0
  for shift in shifts {
    found.push((start, start + shift.seconds))
    start += shift.seconds
  }

  found
}

pub fn Plan.absence_of(self, player: Size) -> Absence? {
  claim every away in @absences { (away.player == player) == (result == away) }
  claim if result is some(away) { @absences.has(away) }

  @absences.first_where(away => away.player == player)
}

// Says of each player whether they're out for this shift.
pub fn Plan.who_is_out(self, at: Size) -> List<Bool> {
  require at < @shifts.size

  claim result.size == @players.size
  claim every player, is_away in result { is_away == is_out(self, at, player) }

  var out = List.filled(@players.size, false)
  if @absences.is_empty() { return out }  // Finding a shift's start takes time.

  (start, end) = @span(at)
  for away in @absences {
    if away.overlaps(start, end) { out[away.player] = true }
  }

  out
}

// Says whether any of the shift's four is out for it.
pub fn Plan.holds_absent(self, at: Size) -> Bool {
  require at < @shifts.size

  claim result == not is_available(@shifts[at].lineup, @absences, @shifts, at)

  out = @who_is_out(at)
  @shifts[at].lineup.any(player => out[player])
}

// Those of these players who are out for the shift.
pub fn Plan.out_among(self, at: Size, players: [Size]) -> List<Player> {
  require at < @shifts.size

  claim result.is_empty() == not players.any(player => is_out(self, at, player))

  out = @who_is_out(at)
  players.filter(player => out[player]).map(player => @players[player])
}

fn Plan.refuse_any_out(self, at: Size, players: [Size]) {
  named = @out_among(at, players)
  if not named.is_empty() { fail Refusal.players_out(named) }
}

// The fourth player completes a lineup, which is then drafted for all four quarters.
pub fn Plan.add_player(edit self, player: Player) {
  claim fails == (old @players).any(other => other.shirt == player.shirt)
  claim if succeeds { @players == old @players + [player] } else { self == old self }
  claim @absences == old @absences
  claim @limit_half_points == old @limit_half_points and @game_minutes == old @game_minutes
  claim if succeeds and @players.size == 4 {
    @shifts.size == 4 and every shift in @shifts {
      4 * shift.seconds == 60 * @game_minutes and not shift.is_approved
    }
  } else {
    @shifts == old @shifts
  }

  if @players.first_where(other => other.shirt == player.shirt) is some(wearer) {
    fail Refusal.shirt_taken(wearer)
  }

  @players.push(player)
  if @players.size == 4 {
    quarter = Shift { seconds: @game_minutes * 15, lineup: first_four }
    @shifts = [quarter, quarter, quarter, quarter]
  }
}

pub fn Plan.update_player(edit self, at: Size, player: Player) {
  require at < @players.size

  claim fails == any i, other in old @players { i != at and other.shirt == player.shirt }
  claim @absences == old @absences
  claim @limit_half_points == old @limit_half_points and @game_minutes == old @game_minutes
  claim if succeeds {
    @players == (old @players).with_item_at(at, player)
      and is_withdrawn_over_limit(old @shifts, @shifts, @players, @limit_half_points)
  } else {
    self == old self
  }

  if @players.find_where(other => other.shirt == player.shirt) is some(wearer) and wearer != at {
    fail Refusal.shirt_taken(@players[wearer])
  }

  @players[at] = player
  @shifts = approvals_withdrawn_over_limit(@shifts, @players, @limit_half_points)
}

// Only a player who's in no shift can be removed, so no lineup is left short.
pub fn Plan.remove_player(edit self, at: Size) {
  require at < @players.size

  claim fails == (old @shifts).any(shift => shift.lineup.has(at))
  claim if succeeds { @players == (old @players).without(at) } else { self == old self }
  claim @limit_half_points == old @limit_half_points and @game_minutes == old @game_minutes

  // The same people play each shift, though their positions in the list may have changed.
  claim @shifts.size == old @shifts.size
  claim every i, shift in @shifts {
    every slot in 0..4 {
      @players[shift.lineup[slot]] == (old @players)[(old @shifts)[i].lineup[slot]]
    }
  }

  claim every i, shift in @shifts {
    shift.seconds == (old @shifts)[i].seconds and shift.is_approved == (old @shifts)[i].is_approved
  }

  // Everyone else keeps their absence, and nobody gains one.
  claim if succeeds {
    every away: Absence {
      player = if away.player < at { away.player } else { away.player + 1 }
      @absences.has(away) == any kept in old @absences {
        kept.player == player and kept == Absence { ..away, player: kept.player }
      }
    }
  }

  if @shifts.find_where(shift => plays(shift.lineup, at)) is some(shift) {
    fail Refusal.still_plays(shift)
  }

  _ = @players.remove(at)
  @shifts = @shifts.map(shift => Shift { ..shift, lineup: lineup.renumbered(shift.lineup, at) })
  @absences = absence.renumbered(@absences, at)
}

pub fn Plan.approve(edit self, at: Size) {
  require at < @shifts.size

  claim succeeds == can_field(old self, at, (old @shifts)[at].lineup)
  claim if succeeds { is_approval_set(old self, self, at, true) } else { self == old self }

  @refuse_any_out(at, @shifts[at].lineup)
  if not @fits(@shifts[at].lineup) { fail Refusal.over_limit }
  @shifts[at].is_approved = true
}

// These four are within the limit, and none of them is out for the shift.
pub spec fn can_field(plan: Plan, at: Int, four: Lineup) -> Bool {
  is_legal(four, plan.players, plan.limit_half_points)
    and is_available(four, plan.absences, plan.shifts, at)
}

pub fn Plan.withdraw_approval(edit self, at: Size) {
  require at < @shifts.size

  claim is_approval_set(old self, self, at, false)

  @shifts[at].is_approved = false
}

pub spec fn is_approval_set(before: Plan, after: Plan, at: Size, is_approved: Bool) -> Bool {
  shift = before.shifts.get(at) else return false
  has_same_setup(after, before)
    and after.shifts == before.shifts.with_item_at(at, Shift { ..shift, is_approved })
}

// What the coach approved was the old lineup, so a different one is a draft.
pub fn Plan.set_lineup(edit self, at: Size, four: Lineup) {
  require at < @shifts.size, four[3] < @players.size

  claim fails == brings_on_absent(old self, at, four)
  claim if succeeds { is_lineup_set(old self, self, at, four) } else { self == old self }

  @refuse_any_out(at, only_in(four, @shifts[at].lineup))
  if four != @shifts[at].lineup {
    @shifts[at] = Shift { seconds: @shifts[at].seconds, lineup: four }
  }
}

// One of these four is out for the shift, and isn't on court in it already.
pub spec fn brings_on_absent(plan: Plan, at: Size, four: Lineup) -> Bool {
  shift = plan.shifts.get(at) else return false
  four.any(player => is_out(plan, at, player) and not shift.lineup.has(player))
}

// This shift has these four, and is only still approved if it had them before. Nothing else
// differs.
pub spec fn is_lineup_set(before: Plan, after: Plan, at: Size, four: Lineup) -> Bool {
  shift = before.shifts.get(at) else return false
  is_approved = shift.is_approved and shift.lineup == four
  has_same_setup(after, before)
    and after.shifts == before.shifts.with_item_at(at, Shift { ..shift, lineup: four, is_approved })
}

// Makes two shifts of one, with the same lineup. The first gets any odd second.
pub fn Plan.halve_shift(edit self, at: Size) {
  require at < @shifts.size

  claim fails == ((old @shifts)[at].seconds == 1)
  claim if succeeds { is_halved(old self, self, at) } else { self == old self }

  shift = @shifts[at]
  if shift.seconds < 2 { fail Refusal.too_short }
  second_half = shift.seconds / 2
  @shifts[at].seconds = shift.seconds - second_half
  @shifts.insert(at + 1, Shift { ..shift, seconds: second_half })
}

pub spec fn is_halved(before: Plan, after: Plan, at: Size) -> Bool {
  whole = before.shifts.get(at) else return false
  first = after.shifts.get(at) else return false
  second = after.shifts.get(at + 1) else return false
  has_same_setup(after, before)
    and after.shifts == before.shifts[..at] + [first, second] + before.shifts[at + 1..]
    and is_same_but_length(whole, first, whole.seconds - second.seconds)
    and is_same_but_length(whole, second, whole.seconds / 2)
}

// The shift has the same four and the same approval, and now lasts this long.
spec fn is_same_but_length(before: Shift, after: Shift, seconds: Int) -> Bool {
  after.lineup == before.lineup
    and after.is_approved == before.is_approved
    and after.seconds == seconds
}

// The same of shift `at` in the new plan, but it's no longer approved if it holds anyone who's out.
spec fn is_retimed(before: Shift, plan: Plan, at: Int, seconds: Int) -> Bool {
  after = plan.shifts.get(at) else return false
  after.lineup == before.lineup
    and after.is_approved
      == (before.is_approved and is_available(before.lineup, plan.absences, plan.shifts, at))
    and after.seconds == seconds
}

// The shift's time goes to the one before it, or to the next if it's the first.
pub fn Plan.remove_shift(edit self, at: Size) {
  require at < @shifts.size

  claim fails == (old @shifts.size == 1)
  claim if succeeds { is_removed(old self, self, at) } else { self == old self }

  if @shifts.size == 1 { fail Refusal.only_shift }
  removed = @shifts.remove(at)
  @shifts[max(at - 1, 0)].seconds += removed.seconds
  @shifts = approvals_withdrawn_for_absences(@shifts, @absences)
}

pub spec fn is_removed(before: Plan, after: Plan, at: Size) -> Bool {
  removed = before.shifts.get(at) else return false
  heir = if at == 0 { 0 } else { at - 1 }
  has_same_setup(after, before)
    and after.shifts.size == before.shifts.size - 1
    and every i, shift in before.shifts.without(at) {
      is_retimed(shift, after, i, shift.seconds + if i == heir { removed.seconds } else { 0 })
    }
}

// The next shift makes up the difference, or the one before if this is the last.
pub fn Plan.resize_shift(edit self, at: Size, seconds: Int) {
  require at < @shifts.size

  claim succeeds == can_resize(old @shifts, at, seconds)
  claim if succeeds { is_resized(old self, self, at, seconds) } else { self == old self }

  if @shifts.size == 1 { fail Refusal.only_shift }
  neighbor = if at + 1 < @shifts.size { at + 1 } else { at - 1 }
  both = @shifts[at].seconds + @shifts[neighbor].seconds
  if seconds < 1 { fail Refusal.too_short }
  if seconds >= both { fail Refusal.no_time_in(neighbor) }
  @shifts[at].seconds = seconds
  @shifts[neighbor].seconds = both - seconds
  @shifts = approvals_withdrawn_for_absences(@shifts, @absences)
}

spec fn resized_neighbor(shifts: [Shift], at: Size) -> Int {
  if at == shifts.size - 1 { at - 1 } else { at + 1 }
}

// There's a shift to trade with, and both would last at least a second.
pub spec fn can_resize(shifts: [Shift], at: Size, seconds: Int) -> Bool {
  shift = shifts.get(at) else return false
  partner = shifts.get(resized_neighbor(shifts, at)) else return false
  seconds >= 1 and partner.seconds - (seconds - shift.seconds) >= 1
}

pub spec fn is_resized(before: Plan, after: Plan, at: Size, seconds: Int) -> Bool {
  resized = before.shifts.get(at) else return false
  has_same_setup(after, before)
    and after.shifts.size == before.shifts.size
    and every i, shift in before.shifts {
      if i == at {
        is_retimed(shift, after, i, seconds)
      } else if i == resized_neighbor(before.shifts, at) {
        is_retimed(shift, after, i, shift.seconds - (seconds - resized.seconds))
      } else {
        after.shifts[i] == shift
      }
    }
}

pub table Direction | step: Int {
  earlier           | -1
  later             | 1
}

// The shift trades places with its neighbor. Absences stay at their times, so either of the two can
// lose its approval.
pub fn Plan.move_shift(edit self, at: Size, direction: Direction) {
  require at < @shifts.size

  claim succeeds == can_move(old @shifts, at, direction)
  claim if succeeds {
    is_moved(old self, self, at, place_after(at, direction))
  } else {
    self == old self
  }

  to = at + direction.step
  if to < 0 { fail Refusal.already_first }
  if to == @shifts.size { fail Refusal.already_last }
  @shifts.swap(at, to)
  @shifts = approvals_withdrawn_for_absences(@shifts, @absences)
}

pub spec fn place_after(at: Int, direction: Direction) -> Int {
  if direction is :earlier { at - 1 } else { at + 1 }
}

pub spec fn can_move(shifts: [Shift], at: Int, direction: Direction) -> Bool {
  0 <= place_after(at, direction) < shifts.size
}

// Each of these two shifts is where the other was. All the rest are as they were, at the same
// times.
pub spec fn is_moved(before: Plan, after: Plan, at: Int, to: Int) -> Bool {
  has_same_setup(after, before)
    and after.shifts.size == before.shifts.size
    and every i, shift in before.shifts {
      if i == at {
        is_retimed(shift, after, to, shift.seconds)
      } else if i == to {
        is_retimed(shift, after, at, shift.seconds)
      } else {
        after.shifts[i] == shift and start_of(after.shifts, i) == start_of(before.shifts, i)
      }
    }
}

// Drops any shifts that would start after the game has ended, and has the last one end with it.
// That never moves a shift into an absence, since each absence starts before the old game's end.
pub fn Plan.set_game_minutes(edit self, minutes: GameMinutes) {
  claim @game_minutes == minutes
  claim @players == old @players and @limit_half_points == old @limit_half_points
  claim is_fitted(old @shifts, @shifts, 60 * minutes)

  // Just the absences that start in time are kept, and only a return that's past the end changes.
  claim every away: Absence {
    @absences.has(away) == any before in old @absences {
      is_late = before.back_at_second is some(back) and back > 60 * minutes
      before.from_second < 60 * minutes
        and away == if is_late { Absence { ..before, back_at_second: none } } else { before }
    }
  }

  @shifts = fitted(@shifts, 60 * minutes)
  @absences = absence.fitted(@absences, 60 * minutes)
  @game_minutes = minutes
}

// Just the shifts that start before the game ends are kept, and only the last of them is retimed.
spec fn is_fitted(before: [Shift], after: [Shift], game_seconds: Int) -> Bool {
  after.size <= before.size and every at, shift in before {
    start = start_of(before, at)
    (at < after.size) == (start < game_seconds)
      and (if at < after.size - 1 { after[at] == shift })
      and (if at == after.size - 1 { is_same_but_length(shift, after[at], game_seconds - start) })
  }
}

fn fitted(shifts: [Shift], game_seconds: ShiftSeconds) -> List<Shift> {
  claim is_fitted(shifts, result, game_seconds)
  claim shifts.is_empty() or result.sum(shift => shift.seconds) == game_seconds

  var kept = List<Shift>()
  for at, (start, end) in spans(shifts) {
    // The prover can find these, but only by a long search.
    invariant kept == shifts[..at] and start_of(shifts, at) < game_seconds
    invariant shifts.is_empty() or at < shifts.size

    if end >= game_seconds or at == shifts.size - 1 {
      kept.push(Shift { ..shifts[at], seconds: game_seconds - start })
      break
    }

    kept.push(shifts[at])
  }

  kept
}

pub fn Plan.set_limit(edit self, half_points: HalfPoints) {
  claim @limit_half_points == half_points
  claim @players == old @players and @game_minutes == old @game_minutes
  claim @absences == old @absences
  claim is_withdrawn_over_limit(old @shifts, @shifts, @players, half_points)

  @shifts = approvals_withdrawn_over_limit(@shifts, @players, half_points)
  @limit_half_points = half_points
}

// The shifts are the same, except that just those that are over the limit have lost their approval.
pub spec fn is_withdrawn_over_limit(
  before: [Shift],
  after: [Shift],
  players: [Player],
  limit: Int,
) -> Bool {
  after.size == before.size and every at, shift in before {
    after[at].seconds == shift.seconds
      and after[at].lineup == shift.lineup
      and after[at].is_approved == (shift.is_approved and is_legal(shift.lineup, players, limit))
  }
}

fn approvals_withdrawn_over_limit(
  shifts: [Shift],
  players: [Player],
  limit: HalfPoints,
) -> List<Shift> {
  shifts.map(shift => Shift {
    ..shift,
    is_approved: shift.is_approved and fits(shift.lineup, players, limit),
  })
}

// Replaces any absence that the player had. A shift that holds them is split where the absence
// starts or ends, and the parts inside it become drafts.
pub fn Plan.set_absence(edit self, away: Absence) {
  require away.player < @players.size, away.from_second >= 0

  claim succeeds == away.is_possible(60 * @game_minutes)
  claim if succeeds { is_absence_set(old self, self, away.player, away) } else { self == old self }
  claim if succeeds { is_changed_only_during(old @shifts, @shifts, away) }

  if away.from_second >= 60 * @game_minutes { fail Refusal.out_too_late }
  if away.back_at_second is some(back) {
    if back <= away.from_second { fail Refusal.back_too_soon }
    if back > 60 * @game_minutes { fail Refusal.back_too_late }
  }

  match @absences.find_where(other => other.player == away.player) {
    some(at) => @absences[at] = away
    none => @absences.push(away)
  }

  @shifts = with_edge_at(@shifts, away.player, away.from_second)
  if away.back_at_second is some(back) { @shifts = with_edge_at(@shifts, away.player, back) }
  @shifts = approvals_withdrawn_for_absences(@shifts, @absences)
}

// Splits the shifts that have the player on court at each of these times.
pub fn Plan.split_at_times(edit self, player: Size, times: [Int]) {
  claim has_same_setup(self, old self) and is_divided(old @shifts, @shifts)
  claim every second in times { is_edge(@shifts, player, second) }

  for second in times { @shifts = with_edge_at(@shifts, player, second) }
}

pub fn Plan.clear_absence(edit self, player: Size) {
  claim is_absence_set(old self, self, player, none) and @shifts == old @shifts

  @absences.retain(away => away.player != player)
}

// The player has just this absence, or none. Apart from that, only the shifts may differ.
pub spec fn is_absence_set(before: Plan, after: Plan, player: Size, away: Absence?) -> Bool {
  after.players == before.players
    and after.limit_half_points == before.limit_half_points
    and after.game_minutes == before.game_minutes
    and every other: Absence {
      after.absences.has(other)
        == if other.player == player { away == other } else { before.absences.has(other) }
    }
}

// Each new shift lies within an old one, and has its lineup and its approval. The only exception is
// a draft that lies wholly in the absence, at a time when the player was going to be on court.
pub spec fn is_changed_only_during(before: [Shift], after: [Shift], away: Absence) -> Bool {
  every at, part in after {
    any from, whole in before {
      (start, end) = span_of(after, at)
      is_within(after, at, before, from)
        and if whole.lineup.has(away.player) and away.meets(start, end) {
          away.covers(start, end) and not part.is_approved
        } else {
          is_same_but_length(whole, part, part.seconds)
        }
    }
  }
}

pub spec fn is_within(parts: [Shift], at: Int, shifts: [Shift], from: Int) -> Bool {
  (start, end) = span_of(shifts, from)
  (part_start, part_end) = span_of(parts, at)
  start <= part_start and part_end <= end
}

// Each part lies within one of the shifts, and has its lineup and its approval.
pub spec fn is_divided(shifts: [Shift], parts: [Shift]) -> Bool {
  every at, part in parts {
    any from, whole in shifts {
      is_within(parts, at, shifts, from) and is_same_but_length(whole, part, part.seconds)
    }
  }
}

// No shift that has the player on court has this time inside it.
pub spec fn is_edge(shifts: [Shift], player: Size, second: Int) -> Bool {
  every at, shift in shifts {
    (start, end) = span_of(shifts, at)
    not (shift.lineup.has(player) and start < second < end)
  }
}

// If the player is on court in a shift that has this time inside it, that shift becomes two.
fn with_edge_at(shifts: [Shift], player: Size, second: Int) -> List<Shift> {
  claim result.sum(shift => shift.seconds) == shifts.sum(shift => shift.seconds)
  claim is_divided(shifts, result) and is_edge(result, player, second)

  var parts = List<Shift>()
  for at, (start, end) in spans(shifts) {
    invariant start_of(parts, parts.size) == start_of(shifts, at)
    invariant is_divided(shifts, parts) and is_edge(parts, player, second)

    shift = shifts[at]
    if plays(shift.lineup, player) and start < second < end {
      parts.push(Shift { ..shift, seconds: second - start })
      parts.push(Shift { ..shift, seconds: end - second })
    } else {
      parts.push(shift)
    }
  }

  parts
}

// Withdraws the approval of each shift that holds someone who's out.
fn approvals_withdrawn_for_absences(shifts: [Shift], absences: [Absence]) -> List<Shift> {
  proved require every away in absences { away.is_possible(max_game_seconds) }

  claim result.size == shifts.size and has_same_starts(result, shifts)
  claim every at, shift in shifts {
    is_approved = shift.is_approved and is_available(shift.lineup, absences, shifts, at)
    result[at] == Shift { ..shift, is_approved }
  }

  var checked = List<Shift>()
  for at, (start, end) in spans(shifts) {
    shift = shifts[at]
    holds_absent =
      absences.any(away => plays(shift.lineup, away.player) and away.overlaps(start, end))
    checked.push(Shift { ..shift, is_approved: shift.is_approved and not holds_absent })
  }

  checked
}
