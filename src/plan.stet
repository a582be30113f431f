// The plan for one game. Only this module can change it, so its claims hold everywhere.
//
// This file says what a plan is. Each part has one kind of change to it, with the code first and
// then the terms that its claims use.
part plan/squad, plan/lineups, plan/times, plan/absences

import json { Json }
import ./absence { Absence }
import ./clock { max_game_seconds }
import ./lineup { Lineup, first_four, fits, is_legal, only_in, plays }
import ./player { Player }
import ./points { HalfPoints }

// These two are saved, so they keep the very words that saved/ has recorded (see AGENTS.md).
pub type GameMinutes = Int where 1 <= it <= 999
pub type ShiftSeconds = Int where 1 <= it <= 999 * 60

expect ShiftSeconds.of(max_game_seconds) is not none
  and ShiftSeconds.of(max_game_seconds + 1) is none

// A shift that isn't approved is a draft, and may be over the limit.
pub data Shift { seconds: ShiftSeconds, lineup: Lineup, is_approved: Bool = false }

// The defaults are the sport's usual ones: 8 points, and four quarters of 8 minutes.
pub type Plan {
  pub readonly limit_half_points: HalfPoints = 16,
  pub readonly game_minutes: GameMinutes = 32,
  pub readonly players: List<Player> = [],
  pub readonly shifts: List<Shift> = [],
  pub readonly absences: List<Absence> = [],
}
  // allow(slow-guard): there are only 100 shirts, so a longer list soon has a repeat.
  claim shirts_differ(@players), "two players have the same shirt"
  claim every shift in @shifts { shift.lineup[3] < @players.size }, "a lineup has an unknown player"
  claim every shift in @shifts {
    if shift.is_approved { is_legal(shift.lineup, @players, @limit_half_points) }
  },
    "an approved lineup is over the limit"

  // There are no shifts until there are four players to fill them.
  claim if @players.size >= 4 { @shifts.sum(shift => shift.seconds) == 60 * @game_minutes },
    "the shifts don't add up to the game's length"

  claim every away in @absences { away.player < @players.size }, "an absence has an unknown player"
  // allow(slow-guard): there are only 100 players, so a longer list soon has a repeat.
  claim has_one_each(@absences), "a player has two absences"
  claim every away in @absences { away.is_possible(60 * @game_minutes) },
    "an absence has impossible times"
  // allow(slow-guard): it only finds the starts of approved shifts whose players have an absence.
  claim every at, shift in @shifts {
    if shift.is_approved { is_available(shift.lineup, @absences, @shifts, at) }
  },
    "an approved lineup has a player who's out"

pub Plan is Json { is_saved = true }

// Why a change wasn't made.
pub type Refusal =
  | shirt_taken(Player)
  | still_plays(shift: Size)
  | over_limit
  | only_shift
  | too_short
  | no_time_in(shift: Size)
  | players_out(List<Player>)
  | out_too_late
  | back_too_soon
  | back_too_late
  | already_first
  | already_last

pub fn Plan.new() -> Plan { Plan {} }

pub fn Plan.half_points(self, four: Lineup) -> Int { lineup.half_points(four, @players) }

pub fn Plan.fits(self, four: Lineup) -> Bool { fits(four, @players, @limit_half_points) }

// When a shift starts and when it ends, in seconds on the game clock.
pub type Span = (Int, Int)

// When a shift starts. Just past the last shift, this is when the game ends.
pub fn Plan.start(self, at: Size) -> Int {
  require at <= @shifts.size

  claim result == start_of(@shifts, at)

  @shifts[..at].sum(shift => shift.seconds)
}

pub fn Plan.span(self, at: Size) -> Span {
  require at < @shifts.size

  claim result == span_of(@shifts, at)

  start = @start(at)
  (start, start + @shifts[at].seconds)
}

// Every shift's span. A loop should use this, since `Plan.span` adds up all the earlier shifts.
pub fn spans(shifts: [Shift]) -> List<Span> {
  claim result.size == shifts.size and every at, span in result { span == span_of(shifts, at) }

  var found = List<Span>(), start = 0
  found.reserve(shifts.size)
  for shift in shifts {
    found.push((start, start + shift.seconds))
    start += shift.seconds
  }

  found
}

// ---- Terms for the claims ----

spec fn shirts_differ(players: [Player]) -> Bool {
  every i in 0..players.size {
    every j in 0..players.size { i == j or players[i].shirt != players[j].shirt }
  }
}

spec fn has_one_each(absences: [Absence]) -> Bool {
  every i in 0..absences.size {
    every j in 0..absences.size { i == j or absences[i].player != absences[j].player }
  }
}

// None of these four is out for the shift. This runs whenever a plan is read, so it only works out
// the shift's times once it has found an absence of one of the four.
pub spec fn is_available(four: Lineup, absences: [Absence], shifts: [Shift], at: Int) -> Bool {
  every away in absences {
    not (four.has(away.player) and away.meets(start_of(shifts, at), start_of(shifts, at + 1)))
  }
}

pub spec fn start_of(shifts: [Shift], at: Int) -> Int {
  if 0 <= at <= shifts.size { shifts[..at].sum(shift => shift.seconds) } else { 0 }
}

pub spec fn span_of(shifts: [Shift], at: Int) -> Span {
  (start_of(shifts, at), start_of(shifts, at + 1))
}

pub spec fn has_same_starts(shifts: [Shift], others: [Shift]) -> Bool {
  every at in 0..=shifts.size { start_of(shifts, at) == start_of(others, at) }
}

// The squad, its absences, the limit and the game's length are the same in both plans.
pub spec fn has_same_setup(plan: Plan, other: Plan) -> Bool {
  plan.players == other.players
    and plan.absences == other.absences
    and plan.limit_half_points == other.limit_half_points
    and plan.game_minutes == other.game_minutes
}
