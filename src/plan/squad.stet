// Adding, editing and removing players.
part of plan

// The fourth player completes a lineup, which is then drafted for all four quarters.
pub fn Plan.add_player(edit self, player: Player) {
  claim fails == (old @players).any(other => other.shirt == player.shirt)
  claim if succeeds { @players == old @players + [player] } else { self == old self }
  claim @absences == old @absences
  claim @limit_half_points == old @limit_half_points and @game_minutes == old @game_minutes
  claim if succeeds and @players.size == 4 {
    @shifts.size == 4 and every shift in @shifts {
      4 * shift.seconds == 60 * @game_minutes and not shift.is_approved
    }
  } else {
    @shifts == old @shifts
  }

  if @players.first_where(other => other.shirt == player.shirt) is some(wearer) {
    fail Refusal.shirt_taken(wearer)
  }

  @players.push(player)
  if @players.size == 4 {
    quarter = Shift { seconds: @game_minutes * 15, lineup: first_four }
    @shifts = [quarter, quarter, quarter, quarter]
  }
}

pub fn Plan.update_player(edit self, at: Size, player: Player) {
  require at < @players.size

  claim fails == any i, other in old @players { i != at and other.shirt == player.shirt }
  claim @absences == old @absences
  claim @limit_half_points == old @limit_half_points and @game_minutes == old @game_minutes
  claim if succeeds {
    @players == (old @players).with_item_at(at, player)
      and is_withdrawn_over_limit(old @shifts, @shifts, @players, @limit_half_points)
  } else {
    self == old self
  }

  if @players.find_where(other => other.shirt == player.shirt) is some(wearer) and wearer != at {
    fail Refusal.shirt_taken(@players[wearer])
  }

  @players[at] = player
  @shifts = approvals_withdrawn_over_limit(@shifts, @players, @limit_half_points)
}

// Only a player who's in no shift can be removed, so no lineup is left short.
pub fn Plan.remove_player(edit self, at: Size) {
  require at < @players.size

  claim fails == (old @shifts).any(shift => shift.lineup.has(at))
  claim if succeeds { @players == (old @players).without(at) } else { self == old self }
  claim @limit_half_points == old @limit_half_points and @game_minutes == old @game_minutes

  // The same people play each shift, though their positions in the list may have changed.
  claim @shifts.size == old @shifts.size
  claim every i, shift in @shifts {
    every slot in 0..4 {
      @players[shift.lineup[slot]] == (old @players)[(old @shifts)[i].lineup[slot]]
    }
  }

  claim every i, shift in @shifts {
    shift.seconds == (old @shifts)[i].seconds and shift.is_approved == (old @shifts)[i].is_approved
  }

  // Everyone else keeps their absence, and nobody gains one.
  claim if succeeds {
    every away: Absence {
      player = if away.player < at { away.player } else { away.player + 1 }
      @absences.has(away) == any kept in old @absences {
        kept.player == player and kept == Absence { ..away, player: kept.player }
      }
    }
  }

  if @shifts.find_where(shift => plays(shift.lineup, at)) is some(shift) {
    fail Refusal.still_plays(shift)
  }

  _ = @players.remove(at)
  @shifts = @shifts.map(shift => Shift { ..shift, lineup: lineup.renumbered(shift.lineup, at) })
  @absences = absence.renumbered(@absences, at)
}
