// What submitting a dialog does. Below `submit`, each dialog has its promise and then its code.
part of app

// Acts on what was typed into the open dialog.
pub fn App.submit(edit self) {
  claim is_undoable(old self, self)
  claim match old @dialog {
    some(:limit(typed)) => is_limit_submitted(old @plan, @plan, typed)
    some(:game_length(typed)) => is_game_length_submitted(old @plan, @plan, typed)
    some(:shift_length(typed)) => is_shift_length_submitted(old @plan, @plan, old @shift, typed)
    some(:add_player(form)) => is_new_player_submitted(old @plan, @plan, form)
    some(:edit_player(form)) => is_edited_player_submitted(old @plan, @plan, old @player, form)
    some(:absence(form)) => is_absence_submitted(old @plan, @plan, old @player, form)
    some(:offers(offers)) => is_offer_submitted(old @plan, @plan, old @shift, offers)
    some(:help) | none => @plan == old @plan
  }

  // An absence can split shifts, so its own promise says this by their times.
  claim old @dialog is some(:absence(_)) or approves_nothing(old @plan, @plan)

  match copy @dialog else return {
    :limit(typed) => @submit_limit(typed)
    :game_length(typed) => @submit_game_length(typed)
    :shift_length(typed) => @submit_shift_length(typed)
    :add_player(form) => @submit_new_player(form)
    :edit_player(form) => @submit_edited_player(form)
    :absence(form) => @submit_absence(form)
    :offers(offers) => @submit_offer(offers)
    :help => @dialog = none
  }
}

// Whatever is typed or chosen, no lineup is approved on the coach's behalf.
spec fn approves_nothing(before: Plan, after: Plan) -> Bool {
  every at, shift in after.shifts {
    if shift.is_approved {
      before.shifts.get(at) is some(was) and was.is_approved and was.lineup == shift.lineup
    }
  }
}

// ---- The limit ----

// The limit is the one that was typed. That only withdraws the approvals that it puts over.
spec fn is_limit_submitted(before: Plan, after: Plan, typed: Str) -> Bool {
  limit = points.parse(typed) else return after == before
  after.limit_half_points == limit
    and after.players == before.players
    and after.absences == before.absences
    and after.game_minutes == before.game_minutes
    and is_withdrawn_over_limit(before.shifts, after.shifts, after.players, limit)
}

fn App.submit_limit(edit self, typed: Str) {
  @change_points((edit next) => next.set_limit(forms.read_points(typed)))
}

// ---- The game's length ----

// The game lasts as long as was typed, and its shifts are cut off or stretched to fit.
spec fn is_game_length_submitted(before: Plan, after: Plan, typed: Str) -> Bool {
  minutes = whole_minutes(typed) else return after == before
  after.game_minutes == minutes
    and after.players == before.players
    and after.limit_half_points == before.limit_half_points
    and is_fitted(before.shifts, after.shifts, 60 * minutes)
}

// This gives the bounds itself, so that a slip in the code's own can't change it too.
spec fn whole_minutes(typed: Str) -> Int? {
  seconds = try clock.parse(typed)
  if seconds % 60 == 0 and 1 <= seconds / 60 <= 999 { seconds / 60 } else { none }
}

fn App.submit_game_length(edit self, typed: Str) {
  before = copy @plan
  if @change_times((edit next) => next.set_game_minutes(forms.read_game_minutes(typed))) {
    @tell(notices.dropped(before, @plan))
  }
}

// ---- A shift's length ----

// The shift lasts as long as was typed, if its neighbor can make up the difference.
spec fn is_shift_length_submitted(before: Plan, after: Plan, at: Size, typed: Str) -> Bool {
  if clock.parse(typed) is some(seconds) and can_resize(before.shifts, at, seconds) {
    is_resized(before, after, at, seconds)
  } else {
    after == before
  }
}

fn App.submit_shift_length(edit self, typed: Str) {
  at = @shift
  _ = @change_times((edit next) => next.resize_shift(at, forms.read_seconds(typed)))
}

// ---- A new player ----

// A form that describes a player adds them, unless somebody has that shirt. That changes nothing
// else, except that the fourth player brings the first shifts.
spec fn is_new_player_submitted(before: Plan, after: Plan, form: PlayerForm) -> Bool {
  is_accepted = any player: Player {
    form.describes(player) and every other in before.players { other.shirt != player.shirt }
  }

  if not is_accepted { return after == before }
  added = after.players.last() else return false
  form.describes(added)
    and after.players == before.players + [added]
    and after.absences == before.absences
    and after.limit_half_points == before.limit_half_points
    and after.game_minutes == before.game_minutes
    and (after.shifts == before.shifts or after.players.size == 4)
}

fn App.submit_new_player(edit self, form: PlayerForm) {
  if @change((edit next) => next.add_player(form.read())) { @player = @plan.players.size - 1 }
}

// ---- An edited player ----

// A form that describes a player replaces this one, unless somebody else has that shirt. That only
// withdraws the approvals that it puts over the limit.
spec fn is_edited_player_submitted(before: Plan, after: Plan, at: Size, form: PlayerForm) -> Bool {
  is_accepted = any player: Player {
    form.describes(player)
      and every i, other in before.players { i == at or other.shirt != player.shirt }
  }

  if not is_accepted { return after == before }
  edited = after.players.get(at) else return false
  form.describes(edited)
    and after.players == before.players.with_item_at(at, edited)
    and after.absences == before.absences
    and after.limit_half_points == before.limit_half_points
    and after.game_minutes == before.game_minutes
    and is_withdrawn_over_limit(before.shifts, after.shifts, after.players, after.limit_half_points)
}

fn App.submit_edited_player(edit self, form: PlayerForm) {
  at = @player
  @change_points((edit next) => next.update_player(at, form.read()))
}

// ---- An absence ----

// An empty start clears the player's absence, a possible one is set, and anything else is refused.
spec fn is_absence_submitted(before: Plan, after: Plan, player: Size, form: AbsenceForm) -> Bool {
  if form.from.is_blank() {
    return is_absence_set(before, after, player, none) and after.shifts == before.shifts
  }

  from_second = clock.parse(form.from) else return after == before
  back_at_second: Int? = if form.back.is_blank() { none } else { clock.parse(form.back) }
  if back_at_second is none and not form.back.is_blank() { return after == before }

  away = Absence { player, from_second, back_at_second }
  if away.is_possible(60 * before.game_minutes) {
    is_marked_out(before, after, away)
  } else {
    after == before
  }
}

fn App.submit_absence(edit self, form: AbsenceForm) {
  player = @player
  var report: Report? = none
  _ = @change((edit next) => match form.read(player) {
    some(away) => report = mending.mark_out(edit next, away)
    none => next.clear_absence(player)
  })

  @tell(report.map(done => notices.mended(done)))
}

// ---- An offer ----

// The shift takes the selected lineup, if there is one.
spec fn is_offer_submitted(before: Plan, after: Plan, at: Size, offers: Offers) -> Bool {
  four = offers.lineups.get(offers.selected) else return after == before
  is_lineup_tried(before, after, at, four)
}

fn App.submit_offer(edit self, offers: Offers) {
  if offers.lineups.get(offers.selected) is some(four) { @set_lineup(four) }
}
