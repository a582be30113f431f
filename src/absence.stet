// A time when a player can't be on court. All times are seconds on the game clock.
import ./clock { max_game_seconds }
import ./lineup { moved_up }

// With no return, it lasts for the rest of the game.
pub data Absence { player: Size, from_second: Int, back_at_second: Int? = none }

pub spec fn Absence.is_possible(self, game_seconds: Int) -> Bool {
  0 <= @from_second < game_seconds
    and if @back_at_second is some(back) { @from_second < back <= game_seconds }
}

// At least one of the seconds in `start..end` is in the absence, as claims state it.
pub spec fn Absence.meets(self, start: Int, end: Int) -> Bool {
  max(start, @from_second) < min(end, @back_at_second else end)
}

// All of those seconds are.
pub spec fn Absence.covers(self, start: Int, end: Int) -> Bool {
  @from_second <= start and end <= (@back_at_second else end)
}

pub fn Absence.overlaps(self, start: Int, end: Int) -> Bool {
  claim if start < end and @is_possible(max_game_seconds) { result == @meets(start, end) }

  @from_second < end and not (@back_at_second is some(back) and back <= start)
}

// Returns the times inside `start..end` at which any of the absences starts or ends, once each.
pub fn edges_within(absences: [Absence], start: Int, end: Int) -> List<Int> {
  claim has_edges(result, absences, start, end)

  var edges = List<Int>()
  for away in absences {
    if start < away.from_second < end { edges.push_unique(away.from_second) }
    if away.back_at_second is some(back) and start < back < end { edges.push_unique(back) }
  }

  edges
}

// All of those times are among these.
pub spec fn has_edges(times: [Int], absences: [Absence], start: Int, end: Int) -> Bool {
  every away in absences {
    (if start < away.from_second < end { times.has(away.from_second) })
      and (if away.back_at_second is some(back) and start < back < end { times.has(back) })
  }
}

// Returns the absences that start before the game ends, without any return that's past its end.
pub fn fitted(absences: [Absence], game_seconds: Int) -> List<Absence> {
  absences.filter(absence => absence.from_second < game_seconds).map(absence => {
    is_back_too_late = absence.back_at_second is some(back) and back > game_seconds
    if is_back_too_late { Absence { ..absence, back_at_second: none } } else { absence }
  })
}

// Returns everyone else's absences, once a player has been removed from the list of players.
pub fn renumbered(absences: [Absence], removed: Size) -> List<Absence> {
  absences
    .filter(absence => absence.player != removed)
    .map(absence => Absence { ..absence, player: moved_up(absence.player, removed) })
}
