// What the coach is told after a key. Every notice is worded here.
import ./forms { Mistake }
import ./mending { Report }
import ./plan { Plan, Refusal, Shift }
import ./wording

// What the last key did, or why it did nothing. One that has to be read to its end `wraps`.
pub type Notice {
  pub readonly text: Text,
  pub readonly is_problem: Bool = false,
  pub readonly wraps: Bool = false,
}

pub const copied = Notice { text: "Copied this lineup. Press v in another shift to use it there." }
pub const nothing_copied = problem("Press c to copy a lineup first.")
pub const nothing_to_undo = problem("There's nothing to undo.")

pub fn mistaken(mistake: Mistake) -> Notice { problem(mistake.message) }

pub fn refused(refusal: Refusal) -> Notice {
  problem(explain(refusal), wraps: refusal is :players_out(_))
}

fn explain(refusal: Refusal) -> Text {
  match refusal {
    :shirt_taken(wearer) => "{wearer.name} already wears {wearer.shirt}."
    :still_plays(shift) =>
      "That player is in shift {shift + 1}. Swap them out of every shift first."
    :over_limit => "That lineup is over the limit, so it can't be approved."
    :only_shift => "The only shift has to last the whole game."
    :too_short => "A shift has to last at least a second."
    :no_time_in(shift) => "That would leave no time for shift {shift + 1}."
    :players_out(players) => wording.out_for_shift(players)
    :out_too_late => "An absence has to start before the game ends."
    :back_too_soon => "The return has to be after the absence starts."
    :back_too_late => "The return can't be past the game's end."
    :already_first => "This is the first shift, so it can't move earlier."
    :already_last => "This is the last shift, so it can't move later."
  }
}

pub fn moved(plan: Plan, to: Size) -> Notice {
  Notice { text: "Moved to {wording.shift_times(plan, to)}." }
}

pub fn mended(report: Report) -> Notice {
  text = "Mended {report.mended.with_noun("shift", "shifts")}."
  if report.unmended.is_empty() { return Notice { text, wraps: true } }
  problem("{text} Couldn't mend {shift_numbers(report.unmended)}: no fallback.", wraps: true)
}

// Names the shifts that have lost their approval to a new limit or class.
pub fn over_limit_now(before: [Shift], after: [Shift]) -> Notice? {
  var withdrawn = List<Size>()
  for at, shift in before {
    if shift.is_approved and not after[at].is_approved { withdrawn.push(at) }
  }

  if withdrawn.is_empty() { return none }
  problem("Over the limit now. No longer approved: {shift_numbers(withdrawn)}.")
}

// Says which shifts and absences a shorter game has dropped.
pub fn dropped(before: Plan, after: Plan) -> Notice? {
  count = before.shifts.size - after.shifts.size
  var notice: Notice? = none
  if count > 0 {
    notice = problem("Dropped {count.with_noun("shift", "shifts")} from the end.")
  }

  too_late = before.absences.filter(away => after.absence_of(away.player) is none)
  labels = too_late.map(away => before.players[away.player].label())
  joined(notice, warnings(labels.map(label => "Dropped the absence of {label}.")))
}

// Names each of these shifts that holds someone who's out.
pub fn on_court_while_out(plan: Plan, shifts: [Size]) -> Notice? {
  warnings(shifts.filter(at => plan.holds_absent(at)).map(at => {
    names = wording.labels(plan.out_among(at, plan.shifts[at].lineup))
    "Shift {at + 1} has {names} on court while out, so it isn't approved."
  }))
}

// One notice that says both, in this order.
pub fn joined(first: Notice?, second: Notice?) -> Notice? {
  start = first else return second
  end = second else return first
  Notice {
    text: "{start.text} {end.text}",
    is_problem: start.is_problem or end.is_problem,
    wraps: start.wraps or end.wraps,
  }
}

fn problem(text: Str, wraps: Bool = false) -> Notice { Notice { text, is_problem: true, wraps } }

fn warnings(sentences: [Text]) -> Notice? {
  if sentences.is_empty() { none } else { problem(sentences.join(" "), wraps: true) }
}

// Such as "shifts 1, 3".
fn shift_numbers(shifts: [Size]) -> Text {
  noun = if shifts.size == 1 { "shift" } else { "shifts" }
  "{noun} {shifts.map(at => "{at + 1}").join(", ")}"
}
