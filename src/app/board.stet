// What the board's keys do to the cursor's shift.
part of app

// ---- Its lineup ----

pub fn App.toggle_approval(edit self) {
  claim is_undoable(old self, self)
  claim (old @plan.shifts).get(old @shift) is some(shift)
    and is_approval_set(
      old @plan,
      @plan,
      old @shift,
      not shift.is_approved and can_field(old @plan, old @shift, shift.lineup),
    )

  @change_shift((edit next, at) => {
    if next.shifts[at].is_approved { next.withdraw_approval(at) } else { next.approve(at) }
  })
}

pub fn App.set_lineup(edit self, four: Lineup) {
  claim is_undoable(old self, self)
  claim is_lineup_tried(old @plan, @plan, old @shift, four)

  @change_shift((edit next, at) => next.set_lineup(at, four))
}

pub fn App.copy_lineup(edit self) {
  @copied = @lineup()
  @tell(notices.copied)
}

pub fn App.paste_lineup(edit self) {
  claim is_undoable(old self, self)
  claim if old @copied is some(four) {
    is_lineup_tried(old @plan, @plan, old @shift, four)
  } else {
    @plan == old @plan
  }

  @set_lineup(@copied else return @tell(notices.nothing_copied))
}

// Returns who goes off and who comes on if this player is swapped with the held one. That takes one
// from the court and one from the bench.
pub fn App.swap_with_held(self, player: Size) -> (Size, Size)? {
  claim (result is not none)
    == (@held is some(held) and @lineup().has(held) != @lineup().has(player))
  claim if result is some((off, on)) {
    @lineup().has(off) and ((@held == off and player == on) or (@held == on and player == off))
  }

  held = try @held
  if plays(@lineup(), held) == plays(@lineup(), player) { return none }
  if plays(@lineup(), held) { (held, player) } else { (player, held) }
}

// Picks up the cursor's player, or swaps them with the one who's held. A swap that doesn't fit
// opens the pairs that would pay for it.
pub fn App.pick(edit self) {
  claim is_undoable(old self, self)

  // A swap that brings on someone who's out is refused, and isn't offered as a draft. Any other is
  // made if it fits. Otherwise the plan is left alone, and the coach gets the offers.
  claim if (old self).swap_with_held(old @player) is some((off, on)) {
    four = swapped((old self).lineup(), off, on)
    if is_out(old @plan, old @shift, on) {
      @plan == old @plan and @dialog == old @dialog
    } else if is_legal(four, @plan.players, @plan.limit_half_points) {
      is_lineup_set(old @plan, @plan, old @shift, four)
    } else {
      @plan == old @plan and is_offering(self, Move { off, on })
    }
  } else {
    @plan == old @plan
  }

  (off, on) = @swap_with_held(@player) else {
    @held = if @held == @player { none } else { @player }
    return
  }

  if @plan.who_is_out(@shift)[on] {
    return @tell(notices.refused(:players_out([@plan.players[on]])))
  }

  four = swapped(@lineup(), off, on)
  if @plan.fits(four) { @set_lineup(four) } else { @offer(Move { off, on }, over_limit: four) }
}

// Offers the ways to take the cursor's player off, or to bring them on.
pub fn App.suggest(edit self) {
  claim @plan == old @plan and @shift == old @shift and @player == old @player
  claim is_offering(
    self,
    if @lineup().has(@player) { Move { off: @player } } else { Move { on: @player } },
  )

  @offer(if plays(@lineup(), @player) { Move { off: @player } } else { Move { on: @player } })
}

fn App.offer(edit self, move: Move, over_limit: Lineup? = none) {
  @held = none
  @dialog = :offers(Offers { move, lineups: substitutions.offers(@plan, @shift, move), over_limit })
}

pub fn App.open_absence(edit self) {
  @dialog = :absence(match @plan.absence_of(@player) {
    some(away) => AbsenceForm.of(away)
    none => AbsenceForm { from: clock.text(@plan.start(@shift)) }
  })
}

// ---- Its times ----

pub fn App.split_shift(edit self) {
  claim is_undoable(old self, self)
  claim if (old @plan.shifts)[old @shift].seconds > 1 {
    is_halved(old @plan, @plan, old @shift)
  } else {
    @plan == old @plan
  }

  @change_shift((edit next, at) => next.halve_shift(at))
}

pub fn App.remove_shift(edit self) {
  claim is_undoable(old self, self)
  claim if old @plan.shifts.size > 1 {
    is_removed(old @plan, @plan, old @shift)
  } else {
    @plan == old @plan
  }

  at = @shift
  _ = @change_times((edit next) => next.remove_shift(at))
}

pub fn App.lengthen_shift(edit self, seconds: Int) {
  spec wanted = (old @plan.shifts)[old @shift].seconds + seconds
  claim is_undoable(old self, self)
  claim if can_resize(old @plan.shifts, old @shift, wanted) {
    is_resized(old @plan, @plan, old @shift, wanted)
  } else {
    @plan == old @plan
  }

  at = @shift
  _ = @change_times((edit next) => next.resize_shift(at, next.shifts[at].seconds + seconds))
}

// The cursor follows the shift, so that it can be moved again.
pub fn App.move_shift(edit self, direction: Direction) {
  claim is_undoable(old self, self)
  claim @copied == old @copied
  claim if old @player < @plan.players.size { @player == old @player }
  claim if can_move(old @plan.shifts, old @shift, direction) {
    @shift == place_after(old @shift, direction)
      and is_moved(old @plan, @plan, old @shift, @shift)
      and @held is none
  } else {
    @plan == old @plan and @shift == old @shift
  }

  claim has_same_workload(old @plan, @plan)

  (from, to) = (@shift, @shift + direction.step)
  if not @change_times((edit next) => next.move_shift(from, direction), moved: [from, to]) {
    return
  }

  @shift = to
  proof workload.move_keeps_workload(old @plan, @plan, from, to)
  @tell(notices.moved(@plan, to))
}

// ---- Terms for the claims ----

// The shift has these four, unless that would bring on someone who's out.
spec fn is_lineup_tried(before: Plan, after: Plan, at: Size, four: Lineup) -> Bool {
  if brings_on_absent(before, at, four) {
    after == before
  } else {
    is_lineup_set(before, after, at, four)
  }
}

// The dialog lists just the substitutions that make this move in the cursor's shift.
spec fn is_offering(app: App, move: Move) -> Bool {
  app.dialog is some(:offers(offers)) and offers.move == move and every four: Lineup {
    offers.lineups.has(four) == is_offerable(app.plan, app.shift, move, four)
  }
}
