// Who's out for a shift, and setting or clearing an absence. That can split shifts, but changes no
// lineup, which is left to src/mending.stet.
part of plan

pub fn Plan.absence_of(self, player: Size) -> Absence? {
  claim every away in @absences { (away.player == player) == (result == away) }
  claim if result is some(away) { @absences.has(away) }

  @absences.first_where(away => away.player == player)
}

// Says of each player whether they're out for this shift.
pub fn Plan.who_is_out(self, at: Size) -> List<Bool> {
  require at < @shifts.size

  claim result.size == @players.size
  claim every player, is_away in result { is_away == is_out(self, at, player) }

  var out = List.filled(@players.size, false)
  if @absences.is_empty() { return out }  // Finding a shift's start takes time.

  (start, end) = @span(at)
  for away in @absences {
    if away.overlaps(start, end) { out[away.player] = true }
  }

  out
}

// Says whether any of the shift's four is out for it.
pub fn Plan.holds_absent(self, at: Size) -> Bool {
  require at < @shifts.size

  claim result == not is_available(@shifts[at].lineup, @absences, @shifts, at)

  out = @who_is_out(at)
  @shifts[at].lineup.any(player => out[player])
}

// Those of these players who are out for the shift.
pub fn Plan.out_among(self, at: Size, players: [Size]) -> List<Player> {
  require at < @shifts.size

  claim result.is_empty() == not players.any(player => is_out(self, at, player))

  out = @who_is_out(at)
  players.filter(player => out[player]).map(player => @players[player])
}

// Replaces any absence that the player had. A shift that holds them is split where the absence
// starts or ends, and the parts inside it become drafts.
pub fn Plan.set_absence(edit self, away: Absence) {
  require away.player < @players.size, away.from_second >= 0

  claim succeeds == away.is_possible(60 * @game_minutes)
  claim if succeeds { is_absence_set(old self, self, away.player, away) } else { self == old self }
  claim if succeeds { is_changed_only_during(old @shifts, @shifts, away) }

  if away.from_second >= 60 * @game_minutes { fail Refusal.out_too_late }
  if away.back_at_second is some(back) {
    if back <= away.from_second { fail Refusal.back_too_soon }
    if back > 60 * @game_minutes { fail Refusal.back_too_late }
  }

  match @absences.find_where(other => other.player == away.player) {
    some(at) => @absences[at] = away
    none => @absences.push(away)
  }

  @shifts = with_edge_at(@shifts, away.player, away.from_second)
  if away.back_at_second is some(back) { @shifts = with_edge_at(@shifts, away.player, back) }
  @shifts = approvals_withdrawn_for_absences(@shifts, @absences)
}

pub fn Plan.clear_absence(edit self, player: Size) {
  claim is_absence_set(old self, self, player, none) and @shifts == old @shifts

  @absences.retain(away => away.player != player)
}

// Splits the shifts that have the player on court at each of these times.
pub fn Plan.split_at_times(edit self, player: Size, times: [Int]) {
  claim has_same_setup(self, old self) and is_divided(old @shifts, @shifts)
  claim every second in times { is_edge(@shifts, player, second) }

  for second in times { @shifts = with_edge_at(@shifts, player, second) }
}

// If the player is on court in a shift that has this time inside it, that shift becomes two.
fn with_edge_at(shifts: [Shift], player: Size, second: Int) -> List<Shift> {
  claim result.sum(shift => shift.seconds) == shifts.sum(shift => shift.seconds)
  claim is_divided(shifts, result) and is_edge(result, player, second)

  var parts = List<Shift>()
  for at, (start, end) in spans(shifts) {
    invariant start_of(parts, parts.size) == start_of(shifts, at)
    invariant is_divided(shifts, parts) and is_edge(parts, player, second)

    shift = shifts[at]
    if plays(shift.lineup, player) and start < second < end {
      parts.push(Shift { ..shift, seconds: second - start })
      parts.push(Shift { ..shift, seconds: end - second })
    } else {
      parts.push(shift)
    }
  }

  parts
}

// ---- Terms for the claims ----

pub spec fn is_out(plan: Plan, at: Int, player: Int) -> Bool {
  (start, end) = span_of(plan.shifts, at)
  any away in plan.absences { away.player == player and away.meets(start, end) }
}

pub spec fn is_on_court_while_out(plan: Plan, at: Int, player: Size) -> Bool {
  shift = plan.shifts.get(at) else return false
  shift.lineup.has(player) and is_out(plan, at, player)
}

// The player has just this absence, or none. Apart from that, only the shifts may differ.
pub spec fn is_absence_set(before: Plan, after: Plan, player: Size, away: Absence?) -> Bool {
  after.players == before.players
    and after.limit_half_points == before.limit_half_points
    and after.game_minutes == before.game_minutes
    and every other: Absence {
      after.absences.has(other)
        == if other.player == player { away == other } else { before.absences.has(other) }
    }
}

// Each new shift lies within an old one, and has its lineup and its approval. The only exception is
// a draft that lies wholly in the absence, at a time when the player was going to be on court.
pub spec fn is_changed_only_during(before: [Shift], after: [Shift], away: Absence) -> Bool {
  every at, part in after {
    any from, whole in before {
      (start, end) = span_of(after, at)
      is_within(after, at, before, from)
        and if whole.lineup.has(away.player) and away.meets(start, end) {
          away.covers(start, end) and not part.is_approved
        } else {
          is_same_but_length(whole, part, part.seconds)
        }
    }
  }
}

pub spec fn is_within(parts: [Shift], at: Int, shifts: [Shift], from: Int) -> Bool {
  (start, end) = span_of(shifts, from)
  (part_start, part_end) = span_of(parts, at)
  start <= part_start and part_end <= end
}

// Each part lies within one of the shifts, and has its lineup and its approval.
pub spec fn is_divided(shifts: [Shift], parts: [Shift]) -> Bool {
  every at, part in parts {
    any from, whole in shifts {
      is_within(parts, at, shifts, from) and is_same_but_length(whole, part, part.seconds)
    }
  }
}

// No shift that has the player on court has this time inside it.
pub spec fn is_edge(shifts: [Shift], player: Size, second: Int) -> Bool {
  every at, shift in shifts {
    (start, end) = span_of(shifts, at)
    not (shift.lineup.has(player) and start < second < end)
  }
}
