// The state of the interface, and what the coach can do to it. Nothing here draws or uses a port.
//
// This file has the state, and the one way that it changes the plan and undoes that. The parts have
// the board's actions, and what submitting each dialog does.
part app/board, app/submit

import ./absence { Absence }
import ./clock
import ./forms { AbsenceForm, Mistake, PlayerForm }
import ./lineup { Lineup, is_legal, plays, swapped }
import ./mending { Report, is_marked_out }
import ./notices { Notice }
import ./plan {
  Direction, Plan, Refusal, Span, brings_on_absent, can_field, can_move, can_resize, is_absence_set,
  is_approval_set, is_fitted, is_halved, is_lineup_set, is_moved, is_out, is_removed, is_resized,
  is_withdrawn_over_limit, place_after, spans,
}
import ./player { Player }
import ./points
import ./substitutions { Move, is_offerable }
import ./workload { has_same_workload }

pub table Screen | key: Char | title: Str {
  board          | '1'       | "Board"
  squad          | '2'       | "Squad"
  card           | '3'       | "Bench card"
}

pub type Dialog =
  | add_player(PlayerForm)
  | edit_player(PlayerForm)
  | limit(Text)
  | game_length(Text)
  | shift_length(Text)
  | absence(AbsenceForm)
  | offers(Offers)
  | help

// Substitutions to choose from. `over_limit` is the plain swap that the coach tried, if any.
pub data Offers {
  move: Move,
  lineups: List<Lineup>,
  selected: Size = 0,
  over_limit: Lineup? = none,
}

// The plan as it was before a change, and the shift that the cursor was in.
pub data Version { plan: Frozen<Plan>, shift: Size }

pub data App {
  plan: Plan,
  history: List<Version> = [],
  screen: Screen,
  // The cursor, as positions in the plan's players and shifts. Each is 0 while there are none.
  player: Size = 0,
  shift: Size = 0,
  // A player who has been picked up in the cursor's shift, to swap with another.
  held: Size? = none,
  copied: Lineup? = none,
  dialog: Dialog? = none,
  notice: Notice? = none,
  // This is shown for as long as the plan can't be saved.
  save_problem: Text? = none,
}

pub fn App.new(take plan: Plan) -> App {
  App { screen: if plan.shifts.is_empty() { :squad } else { :board }, plan }
}

// The lineup of the cursor's shift.
pub fn App.lineup(self) -> Lineup { @plan.shifts[@shift].lineup }

// The cursor stops at the edges.
pub fn App.move_cursor(edit self, players: Int, shifts: Int) {
  if shifts != 0 { @held = none }
  @player = max(min(@player + players, @plan.players.size - 1), 0)
  @shift = max(min(@shift + shifts, @plan.shifts.size - 1), 0)
}

pub fn App.remove_player(edit self) {
  claim is_undoable(old self, self)
  claim if (old @plan.shifts).any(shift => shift.lineup.has(old @player)) {
    @plan == old @plan
  } else {
    @plan.players == (old @plan.players).without(old @player)
  }

  at = @player
  _ = @change((edit next) => next.remove_player(at))
}

pub fn App.undo(edit self) {
  claim if (old @history).last() is some(version) {
    @plan == version.plan and @history + [version] == old @history
  } else {
    @plan == old @plan
  }

  version = @history.pop() else return @tell(notices.nothing_to_undo)
  @shift = version.shift
  @switch_to(version.plan)
}

// Makes a change to the plan and closes any dialog, or else says why it can't.
fn App.change(edit self, make: fn(edit Plan) fails Refusal | Mistake) -> Bool {
  var changed = copy @plan
  make(edit changed) catch e {
    @tell(match e {
      Refusal(refusal) => notices.refused(refusal)
      Mistake(mistake) => notices.mistaken(mistake)
    })

    return false
  }

  if changed != @plan {
    @history.push(Version { plan: Frozen.of(@plan), shift: @shift })
  }

  @switch_to(changed)
  true
}

// Calls `change` for the cursor's shift.
fn App.change_shift(edit self, make: fn(edit Plan, Size) fails Refusal | Mistake) {
  at = @shift
  _ = @change((edit next) => make(edit next, at))
}

// Calls `change` for one that can put approved lineups over the limit, and names those.
fn App.change_points(edit self, make: fn(edit Plan) fails Refusal | Mistake) {
  before = copy @plan.shifts
  if @change(make) { @tell(notices.over_limit_now(before, @plan.shifts)) }
}

// Calls `change` for one that can put a shift at a time when one of its four is out, and warns of
// that in each shift that it retimes.
fn App.change_times(
  edit self,
  make: fn(edit Plan) fails Refusal | Mistake,
  moved: [Int] = [],
) -> Bool {
  before = spans(@plan.shifts)
  if not @change(make) { return false }

  @tell(notices.on_court_while_out(@plan, retimed(before, spans(@plan.shifts), moved)))
  true
}

// Returns the shifts whose span is new, and those that were `moved`, since the spans don't show
// that two shifts of one length have traded places. Both lists of spans are in order.
fn retimed(before: [Span], after: [Span], moved: [Int]) -> List<Size> {
  var found = List<Size>(), passed = 0
  for at, span in after {
    while passed < before.size and before[passed] < span { passed += 1 }
    if before.get(passed) != span or moved.has(at) { found.push(at) }
  }

  found
}

// Drops whatever refers to positions in the old plan, since a player or a shift may have gone.
fn App.switch_to(edit self, take plan: Plan) {
  if plan.players.size != @plan.players.size { @copied = none }
  @plan = plan
  @move_cursor(0, 0)
  @held = none
  @dialog = none
}

// This goes in front of anything else that the same key has said, so what an action did comes
// before the warnings that it caused.
fn App.tell(edit self, notice: Notice?) { @notice = notices.joined(notice, @notice) }

// ---- Terms for the claims ----

// A change to the plan is the next thing that undo takes back, and nothing else counts as one.
spec fn is_undoable(before: App, after: App) -> Bool {
  if after.plan == before.plan { return after.history == before.history }
  version = after.history.last() else return false
  version.plan == before.plan and after.history == before.history + [version]
}
