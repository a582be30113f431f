// The state of the interface, and what the coach can do to it. Nothing here draws or uses a port.
import ./forms { Mistake, PlayerForm }
import ./lineup { Lineup, plays, swapped }
import ./plan { Plan, Refusal }
import ./substitutions { Move }

pub table Screen | key: Char | title: Str {
  board          | '1'       | "Board"
  squad          | '2'       | "Squad"
  card           | '3'       | "Bench card"
}

pub type Dialog =
  | add_player(PlayerForm)
  | edit_player(PlayerForm)
  | limit(Text)
  | game_length(Text)
  | shift_length(Text)
  | offers(Offers)
  | help

// Substitutions to choose from. `over_limit` is the plain swap that the coach tried, if any.
pub data Offers {
  move: Move,
  lineups: List<Lineup>,
  selected: Size = 0,
  over_limit: Lineup? = none,
}

// What the last key did, or why it did nothing.
pub data Notice { text: Text, is_problem: Bool = false }

// The plan as it was before a change, and the shift that the cursor was in.
pub data Version { plan: Frozen<Plan>, shift: Size }

pub data App {
  plan: Plan,
  history: List<Version> = [],
  screen: Screen,
  // The cursor, as positions in the plan's players and shifts. Each is 0 while there are none.
  player: Size = 0,
  shift: Size = 0,
  // A player who has been picked up in the cursor's shift, to swap with another.
  held: Size? = none,
  copied: Lineup? = none,
  dialog: Dialog? = none,
  notice: Notice? = none,
  // This is shown for as long as the plan can't be saved.
  save_problem: Text? = none,
}

pub fn App.new(take plan: Plan) -> App {
  App { screen: if plan.shifts.is_empty() { :squad } else { :board }, plan }
}

// The lineup of the cursor's shift.
pub fn App.lineup(self) -> Lineup { @plan.shifts[@shift].lineup }

// The cursor stops at the edges.
pub fn App.move_cursor(edit self, players: Int, shifts: Int) {
  if shifts != 0 { @held = none }
  @player = max(min(@player + players, @plan.players.size - 1), 0)
  @shift = max(min(@shift + shifts, @plan.shifts.size - 1), 0)
}

// Makes a change to the plan and closes any dialog, or else says why it can't.
fn App.change(edit self, make: fn(edit Plan) fails Refusal | Mistake) -> Bool {
  var changed = copy @plan
  make(edit changed) catch e {
    @warn(match e {
      Refusal(refusal) => explain(refusal)
      Mistake(mistake) => mistake.message
    })

    return false
  }

  if changed != @plan {
    @history.push(Version { plan: Frozen.of(@plan), shift: @shift })
  }

  @switch_to(changed)
  true
}

pub fn App.undo(edit self) {
  version = @history.pop() else return @warn("There's nothing to undo.")
  @shift = version.shift
  @switch_to(version.plan)
}

// Drops whatever refers to positions in the old plan, since a player or a shift may have gone.
fn App.switch_to(edit self, take plan: Plan) {
  if plan.players.size != @plan.players.size { @copied = none }
  @plan = plan
  @move_cursor(0, 0)
  @held = none
  @dialog = none
}

// The same, for a change to the cursor's shift.
fn App.change_shift(edit self, make: fn(edit Plan, Size) fails Refusal | Mistake) {
  at = @shift
  _ = @change((edit next) => make(edit next, at))
}

// The same, for a change that can put approved lineups over the limit.
fn App.change_points(edit self, make: fn(edit Plan) fails Refusal | Mistake) {
  before = copy @plan.shifts
  if not @change(make) { return }

  var withdrawn = List<Text>()
  for at, shift in before {
    if shift.is_approved and not @plan.shifts[at].is_approved { withdrawn.push("{at + 1}") }
  }

  if not withdrawn.is_empty() {
    noun = if withdrawn.size == 1 { "shift" } else { "shifts" }
    @warn("Over the limit now. No longer approved: {noun} {withdrawn.join(", ")}.")
  }
}

fn App.warn(edit self, text: Str) { @notice = Notice { text, is_problem: true } }

fn explain(refusal: Refusal) -> Text {
  match refusal {
    :shirt_taken(wearer) => "{wearer.name} already wears {wearer.shirt}."
    :still_plays(shift) =>
      "That player is in shift {shift + 1}. Swap them out of every shift first."
    :over_limit => "That lineup is over the limit, so it can't be approved."
    :only_shift => "The only shift has to last the whole game."
    :too_short => "A shift has to last at least a second."
    :no_time_in(shift) => "That would leave no time for shift {shift + 1}."
  }
}

// Acts on what was typed into the open dialog.
pub fn App.submit(edit self) {
  match copy @dialog else return {
    :add_player(form) => if @change((edit next) => next.add_player(form.read())) {
      @player = @plan.players.size - 1
    }
    :edit_player(form) => {
      at = @player
      @change_points((edit next) => next.update_player(at, form.read()))
    }
    :limit(typed) => @change_points((edit next) => next.set_limit(forms.read_points(typed)))
    :game_length(typed) => @set_game_length(typed)
    :shift_length(typed) =>
      @change_shift((edit next, at) => next.resize_shift(at, forms.read_seconds(typed)))
    :help => @dialog = none
    :offers(offers) => if offers.lineups.get(offers.selected) is some(four) { @set_lineup(four) }
  }
}

pub fn App.remove_player(edit self) {
  at = @player
  _ = @change((edit next) => next.remove_player(at))
}

pub fn App.toggle_approval(edit self) {
  @change_shift((edit next, at) => {
    if next.shifts[at].is_approved { next.withdraw_approval(at) } else { next.approve(at) }
  })
}

pub fn App.set_lineup(edit self, four: Lineup) {
  @change_shift((edit next, at) => next.set_lineup(at, four))
}

pub fn App.copy_lineup(edit self) {
  @copied = @lineup()
  @notice = Notice { text: "Copied this lineup. Press v in another shift to use it there." }
}

pub fn App.paste_lineup(edit self) {
  @set_lineup(@copied else return @warn("Press c to copy a lineup first."))
}

pub fn App.split_shift(edit self) { @change_shift((edit next, at) => next.split_shift(at)) }

pub fn App.remove_shift(edit self) { @change_shift((edit next, at) => next.remove_shift(at)) }

pub fn App.lengthen_shift(edit self, seconds: Int) {
  @change_shift((edit next, at) => next.resize_shift(at, next.shifts[at].seconds + seconds))
}

fn App.set_game_length(edit self, typed: Str) {
  before = @plan.shifts.size
  _ = @change((edit next) => next.set_game_minutes(forms.read_game_minutes(typed)))
  dropped = before - @plan.shifts.size
  if dropped > 0 {
    @warn("Dropped {dropped.with_noun("shift", "shifts")} from the end.")
  }
}

// Returns who goes off and who comes on if this player is swapped with the held one. That takes one
// from the court and one from the bench.
pub fn App.swap_with_held(self, player: Size) -> (Size, Size)? {
  held = try @held
  if plays(@lineup(), held) == plays(@lineup(), player) { return none }
  if plays(@lineup(), held) { (held, player) } else { (player, held) }
}

// Picks up the cursor's player, or swaps them with the one who's held. A swap that doesn't fit
// opens the pairs that would pay for it.
pub fn App.pick(edit self) {
  (off, on) = @swap_with_held(@player) else {
    @held = if @held == @player { none } else { @player }
    return
  }

  four = swapped(@lineup(), off, on)
  if @plan.fits(four) { @set_lineup(four) } else { @offer(Move { off, on }, over_limit: four) }
}

// Offers the ways to take the cursor's player off, or to bring them on.
pub fn App.suggest(edit self) {
  @offer(if plays(@lineup(), @player) { Move { off: @player } } else { Move { on: @player } })
}

fn App.offer(edit self, move: Move, over_limit: Lineup? = none) {
  @held = none
  @dialog = :offers(Offers { move, lineups: substitutions.offers(@plan, @shift, move), over_limit })
}
