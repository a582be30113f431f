// The state of the interface, and what the coach can do to it. Nothing here draws or uses a port.
import ./absence { Absence }
import ./clock
import ./forms { AbsenceForm, Mistake, PlayerForm }
import ./lineup { Lineup, is_legal, plays, swapped }
import ./mending { Report, is_marked_out }
import ./notices { Notice }
import ./plan {
  Direction, Plan, Refusal, brings_on_absent, can_field, can_move, can_resize, is_absence_set,
  is_approval_set, is_lineup_set, is_out, is_withdrawn_over_limit, is_removed, is_resized,
  is_halved, is_moved, place_after, spans,
}
import ./player { Player }
import ./points
import ./substitutions { Move, is_offerable }
import ./workload { has_same_workload }

pub table Screen | key: Char | title: Str {
  board          | '1'       | "Board"
  squad          | '2'       | "Squad"
  card           | '3'       | "Bench card"
}

pub type Dialog =
  | add_player(PlayerForm)
  | edit_player(PlayerForm)
  | limit(Text)
  | game_length(Text)
  | shift_length(Text)
  | absence(AbsenceForm)
  | offers(Offers)
  | help

// Substitutions to choose from. `over_limit` is the plain swap that the coach tried, if any.
pub data Offers {
  move: Move,
  lineups: List<Lineup>,
  selected: Size = 0,
  over_limit: Lineup? = none,
}

// The plan as it was before a change, and the shift that the cursor was in.
pub data Version { plan: Frozen<Plan>, shift: Size }

pub data App {
  plan: Plan,
  history: List<Version> = [],
  screen: Screen,
  // The cursor, as positions in the plan's players and shifts. Each is 0 while there are none.
  player: Size = 0,
  shift: Size = 0,
  // A player who has been picked up in the cursor's shift, to swap with another.
  held: Size? = none,
  copied: Lineup? = none,
  dialog: Dialog? = none,
  notice: Notice? = none,
  // This is shown for as long as the plan can't be saved.
  save_problem: Text? = none,
}

pub fn App.new(take plan: Plan) -> App {
  App { screen: if plan.shifts.is_empty() { :squad } else { :board }, plan }
}

// The lineup of the cursor's shift.
pub fn App.lineup(self) -> Lineup { @plan.shifts[@shift].lineup }

// The cursor stops at the edges.
pub fn App.move_cursor(edit self, players: Int, shifts: Int) {
  if shifts != 0 { @held = none }
  @player = max(min(@player + players, @plan.players.size - 1), 0)
  @shift = max(min(@shift + shifts, @plan.shifts.size - 1), 0)
}

// Makes a change to the plan and closes any dialog, or else says why it can't.
fn App.change(edit self, make: fn(edit Plan) fails Refusal | Mistake) -> Bool {
  var changed = copy @plan
  make(edit changed) catch e {
    @tell(match e {
      Refusal(refusal) => notices.refused(refusal)
      Mistake(mistake) => notices.mistaken(mistake)
    })

    return false
  }

  if changed != @plan {
    @history.push(Version { plan: Frozen.of(@plan), shift: @shift })
  }

  @switch_to(changed)
  true
}

// Calls `change` for the cursor's shift.
fn App.change_shift(edit self, make: fn(edit Plan, Size) fails Refusal | Mistake) {
  at = @shift
  _ = @change((edit next) => make(edit next, at))
}

// Calls `change` for one that can put approved lineups over the limit, and names those.
fn App.change_points(edit self, make: fn(edit Plan) fails Refusal | Mistake) {
  before = copy @plan.shifts
  if @change(make) { @tell(notices.over_limit_now(before, @plan.shifts)) }
}

// Calls `change` for one that can put a shift at a time when one of its four is out, and warns of
// that in each shift whose span is new or that was `moved`. The spans alone wouldn't show that two
// shifts of one length have traded places.
fn App.change_times(
  edit self,
  make: fn(edit Plan) fails Refusal | Mistake,
  moved: [Int] = [],
) -> Bool {
  before = Set.of(spans(@plan.shifts))
  if not @change(make) { return false }

  var retimed = List<Size>()
  for at, span in spans(@plan.shifts) {
    if moved.has(at) or not before.has(span) { retimed.push(at) }
  }

  @tell(notices.on_court_while_out(@plan, retimed))
  true
}

// This goes in front of anything else that the same key has said, so what an action did comes
// before the warnings that it caused.
fn App.tell(edit self, notice: Notice?) { @notice = notices.joined(notice, @notice) }

// A change to the plan is the next thing that undo takes back, and nothing else counts as one.
spec fn is_undoable(before: App, after: App) -> Bool {
  if after.plan == before.plan { return after.history == before.history }
  version = after.history.last() else return false
  version.plan == before.plan and after.history == before.history + [version]
}

pub fn App.undo(edit self) {
  claim if (old @history).last() is some(version) {
    @plan == version.plan and @history + [version] == old @history
  } else {
    @plan == old @plan
  }

  version = @history.pop() else return @tell(notices.nothing_to_undo)
  @shift = version.shift
  @switch_to(version.plan)
}

// Drops whatever refers to positions in the old plan, since a player or a shift may have gone.
fn App.switch_to(edit self, take plan: Plan) {
  if plan.players.size != @plan.players.size { @copied = none }
  @plan = plan
  @move_cursor(0, 0)
  @held = none
  @dialog = none
}

// Acts on what was typed into the open dialog.
pub fn App.submit(edit self) {
  claim is_undoable(old self, self)
  claim if old @dialog is some(:offers(offers))
      and offers.lineups.get(offers.selected) is some(four) {
    is_lineup_tried(old @plan, @plan, old @shift, four)
  }

  // The limit that lineups are held to is the one that the coach typed.
  claim @plan.limit_half_points
    == if old @dialog is some(:limit(typed)) and points.parse(typed) is some(limit) {
      limit
    } else {
      old @plan.limit_half_points
    }

  // So is the length of the game, or of the cursor's shift.
  claim @plan.game_minutes
    == if old @dialog is some(:game_length(typed)) and whole_minutes(typed) is some(minutes) {
      minutes
    } else {
      old @plan.game_minutes
    }

  claim if old @dialog is some(:shift_length(typed)) {
    if clock.parse(typed) is some(seconds) and can_resize(old @plan.shifts, old @shift, seconds) {
      is_resized(old @plan, @plan, old @shift, seconds)
    } else {
      @plan == old @plan
    }
  }

  // A player's form changes just that player, to the shirt, name and class that were typed.
  claim @plan.players == old @plan.players
    or (old @dialog is some(:add_player(form))
      and @plan.players.last() is some(added)
      and form.describes(added)
      and @plan.players == old @plan.players + [added])
    or (old @dialog is some(:edit_player(form))
      and @plan.players.get(old @player) is some(edited)
      and form.describes(edited)
      and @plan.players == (old @plan.players).with_item_at(old @player, edited))

  // A form that describes a player is only refused if somebody else has that shirt.
  claim every player: Player {
    match old @dialog {
      some(:add_player(form)) => if form.describes(player) {
        @plan.players.has(player) or (old @plan.players).any(other => other.shirt == player.shirt)
      }
      some(:edit_player(form)) => if form.describes(player) {
        @plan.players.has(player) or any at, other in old @plan.players {
          at != old @player and other.shirt == player.shirt
        }
      }
      else => true
    }
  }

  // Beyond that, a new limit or an edited player only withdraws the approvals that it puts over.
  claim if old @dialog is some(:limit(_) | :edit_player(_)) {
    @plan.absences == old @plan.absences
      and is_withdrawn_over_limit(
        old @plan.shifts,
        @plan.shifts,
        @plan.players,
        @plan.limit_half_points,
      )
  }

  // A new player changes no absence, and no shift unless they complete the first lineup.
  claim if old @dialog is some(:add_player(_)) {
    @plan.absences == old @plan.absences
      and (@plan.shifts == old @plan.shifts
        or (old @plan.players.size == 3 and @plan.players.size == 4))
  }

  claim if old @dialog is some(:absence(form)) {
    is_absence_submitted(old @plan, @plan, old @player, form)
  }

  // Whatever is typed or chosen, it approves no lineup on the coach's behalf. An absence can split
  // shifts, so the claim above says that of it by their times.
  claim old @dialog is some(:absence(_)) or every at, shift in @plan.shifts {
    if shift.is_approved {
      (old @plan.shifts).get(at) is some(before)
        and before.is_approved
        and before.lineup == shift.lineup
    }
  }

  match copy @dialog else return {
    :add_player(form) => if @change((edit next) => next.add_player(form.read())) {
      @player = @plan.players.size - 1
    }
    :edit_player(form) => {
      at = @player
      @change_points((edit next) => next.update_player(at, form.read()))
    }
    :limit(typed) => @change_points((edit next) => next.set_limit(forms.read_points(typed)))
    :game_length(typed) => @set_game_length(typed)
    :shift_length(typed) => {
      at = @shift
      _ = @change_times((edit next) => next.resize_shift(at, forms.read_seconds(typed)))
    }
    :absence(form) => @submit_absence(form)
    :help => @dialog = none
    :offers(offers) => if offers.lineups.get(offers.selected) is some(four) { @set_lineup(four) }
  }
}

// An empty start clears the player's absence, a possible one is set, and anything else is refused.
spec fn is_absence_submitted(before: Plan, after: Plan, player: Size, form: AbsenceForm) -> Bool {
  if form.from.is_blank() {
    return is_absence_set(before, after, player, none) and after.shifts == before.shifts
  }

  from_second = clock.parse(form.from) else return after == before
  back_at_second: Int? = if form.back.is_blank() { none } else { clock.parse(form.back) }
  if back_at_second is none and not form.back.is_blank() { return after == before }

  away = Absence { player, from_second, back_at_second }
  if away.is_possible(60 * before.game_minutes) {
    is_marked_out(before, after, away)
  } else {
    after == before
  }
}

pub fn App.open_absence(edit self) {
  @dialog = :absence(match @plan.absence_of(@player) {
    some(away) => AbsenceForm.of(away)
    none => AbsenceForm { from: clock.text(@plan.start(@shift)) }
  })
}

fn App.submit_absence(edit self, form: AbsenceForm) {
  player = @player
  var report: Report? = none
  _ = @change((edit next) => match form.read(player) {
    some(away) => report = mending.mark_out(edit next, away)
    none => next.clear_absence(player)
  })

  @tell(report.map(done => notices.mended(done)))
}

// This gives the bounds itself, so that a slip in the code's own can't change it too.
spec fn whole_minutes(typed: Str) -> Int? {
  seconds = try clock.parse(typed)
  if seconds % 60 == 0 and 1 <= seconds / 60 <= 999 { seconds / 60 } else { none }
}

pub fn App.remove_player(edit self) {
  claim is_undoable(old self, self)
  claim if (old @plan.shifts).any(shift => shift.lineup.has(old @player)) {
    @plan == old @plan
  } else {
    @plan.players == (old @plan.players).without(old @player)
  }

  at = @player
  _ = @change((edit next) => next.remove_player(at))
}

pub fn App.toggle_approval(edit self) {
  claim is_undoable(old self, self)
  claim (old @plan.shifts).get(old @shift) is some(shift)
    and is_approval_set(
      old @plan,
      @plan,
      old @shift,
      not shift.is_approved and can_field(old @plan, old @shift, shift.lineup),
    )

  @change_shift((edit next, at) => {
    if next.shifts[at].is_approved { next.withdraw_approval(at) } else { next.approve(at) }
  })
}

pub fn App.set_lineup(edit self, four: Lineup) {
  claim is_undoable(old self, self)
  claim is_lineup_tried(old @plan, @plan, old @shift, four)

  @change_shift((edit next, at) => next.set_lineup(at, four))
}

// The shift has these four, unless that would bring on someone who's out.
spec fn is_lineup_tried(before: Plan, after: Plan, at: Size, four: Lineup) -> Bool {
  if brings_on_absent(before, at, four) {
    after == before
  } else {
    is_lineup_set(before, after, at, four)
  }
}

pub fn App.copy_lineup(edit self) {
  @copied = @lineup()
  @tell(notices.copied)
}

pub fn App.paste_lineup(edit self) {
  claim is_undoable(old self, self)
  claim if old @copied is some(four) {
    is_lineup_tried(old @plan, @plan, old @shift, four)
  } else {
    @plan == old @plan
  }

  @set_lineup(@copied else return @tell(notices.nothing_copied))
}

pub fn App.split_shift(edit self) {
  claim is_undoable(old self, self)
  claim if (old @plan.shifts)[old @shift].seconds > 1 {
    is_halved(old @plan, @plan, old @shift)
  } else {
    @plan == old @plan
  }

  @change_shift((edit next, at) => next.halve_shift(at))
}

pub fn App.remove_shift(edit self) {
  claim is_undoable(old self, self)
  claim if old @plan.shifts.size > 1 {
    is_removed(old @plan, @plan, old @shift)
  } else {
    @plan == old @plan
  }

  at = @shift
  _ = @change_times((edit next) => next.remove_shift(at))
}

pub fn App.lengthen_shift(edit self, seconds: Int) {
  spec wanted = (old @plan.shifts)[old @shift].seconds + seconds
  claim is_undoable(old self, self)
  claim if can_resize(old @plan.shifts, old @shift, wanted) {
    is_resized(old @plan, @plan, old @shift, wanted)
  } else {
    @plan == old @plan
  }

  at = @shift
  _ = @change_times((edit next) => next.resize_shift(at, next.shifts[at].seconds + seconds))
}

// The cursor follows the shift, so that it can be moved again.
pub fn App.move_shift(edit self, direction: Direction) {
  claim is_undoable(old self, self)
  claim @copied == old @copied
  claim if old @player < @plan.players.size { @player == old @player }
  claim if can_move(old @plan.shifts, old @shift, direction) {
    @shift == place_after(old @shift, direction)
      and is_moved(old @plan, @plan, old @shift, @shift)
      and @held is none
  } else {
    @plan == old @plan and @shift == old @shift
  }

  claim has_same_workload(old @plan, @plan)

  (from, to) = (@shift, @shift + direction.step)
  if not @change_times((edit next) => next.move_shift(from, direction), moved: [from, to]) {
    return
  }

  @shift = to
  proof workload.move_keeps_workload(old @plan, @plan, from, to)
  @tell(notices.moved(@plan, to))
}

fn App.set_game_length(edit self, typed: Str) {
  before = copy @plan
  if @change_times((edit next) => next.set_game_minutes(forms.read_game_minutes(typed))) {
    @tell(notices.dropped(before, @plan))
  }
}

// Returns who goes off and who comes on if this player is swapped with the held one. That takes one
// from the court and one from the bench.
pub fn App.swap_with_held(self, player: Size) -> (Size, Size)? {
  claim (result is not none)
    == (@held is some(held) and @lineup().has(held) != @lineup().has(player))
  claim if result is some((off, on)) {
    @lineup().has(off) and ((@held == off and player == on) or (@held == on and player == off))
  }

  held = try @held
  if plays(@lineup(), held) == plays(@lineup(), player) { return none }
  if plays(@lineup(), held) { (held, player) } else { (player, held) }
}

// Picks up the cursor's player, or swaps them with the one who's held. A swap that doesn't fit
// opens the pairs that would pay for it.
pub fn App.pick(edit self) {
  claim is_undoable(old self, self)

  // A swap that brings on someone who's out is refused, and isn't offered as a draft. Any other is
  // made if it fits. Otherwise the plan is left alone, and the coach gets the offers.
  claim if (old self).swap_with_held(old @player) is some((off, on)) {
    four = swapped((old self).lineup(), off, on)
    if is_out(old @plan, old @shift, on) {
      @plan == old @plan and @dialog == old @dialog
    } else if is_legal(four, @plan.players, @plan.limit_half_points) {
      is_lineup_set(old @plan, @plan, old @shift, four)
    } else {
      @plan == old @plan and is_offering(self, Move { off, on })
    }
  } else {
    @plan == old @plan
  }

  (off, on) = @swap_with_held(@player) else {
    @held = if @held == @player { none } else { @player }
    return
  }

  if @plan.who_is_out(@shift)[on] {
    return @tell(notices.refused(:players_out([@plan.players[on]])))
  }

  four = swapped(@lineup(), off, on)
  if @plan.fits(four) { @set_lineup(four) } else { @offer(Move { off, on }, over_limit: four) }
}

// Offers the ways to take the cursor's player off, or to bring them on.
pub fn App.suggest(edit self) {
  claim @plan == old @plan and @shift == old @shift and @player == old @player
  claim is_offering(
    self,
    if @lineup().has(@player) { Move { off: @player } } else { Move { on: @player } },
  )

  @offer(if plays(@lineup(), @player) { Move { off: @player } } else { Move { on: @player } })
}

// The dialog lists just the substitutions that make this move in the cursor's shift.
spec fn is_offering(app: App, move: Move) -> Bool {
  app.dialog is some(:offers(offers)) and offers.move == move and every four: Lineup {
    offers.lineups.has(four) == is_offerable(app.plan, app.shift, move, four)
  }
}

fn App.offer(edit self, move: Move, over_limit: Lineup? = none) {
  @held = none
  @dialog = :offers(Offers { move, lineups: substitutions.offers(@plan, @shift, move), over_limit })
}
