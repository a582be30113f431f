// The bench card, as plain text. It has a heading, a section for each shift and everyone's minutes.
import unicode
import ./absence { Absence }
import ./clock
import ./fallback
import ./lineup { Lineup, coming_on, going_off, only_in, total_class }
import ./plan { Plan }
import ./points
import ./wording
import ./workload

pub fn text(plan: Plan) -> Text {
  claim is_card(result, plan)

  var sections = List<List<Text>>()
  for at in 0..section_count(plan) {
    invariant sections.size == at and every i, lines in sections { is_section(lines, plan, i) }

    sections.push(section(plan, at))
  }

  sections.map(lines => lines.join("\n")).join("\n\n") + "\n"
}

// Every section is there, once and in order.
pub spec fn is_card(card: [u8], plan: Plan) -> Bool {
  any sections: List<List<Text>> {
    card == sections.map(lines => lines.join("\n")).join("\n\n") + "\n"
      and sections.size == plan.shifts.size + 2
      and every at, lines in sections { is_section(lines, plan, at) }
  }
}

// The card's own heading and its table of minutes are left to the tests.
spec fn is_section(lines: [Text], plan: Plan, at: Int) -> Bool {
  opaque
  if 1 <= at <= plan.shifts.size { is_shift_section(lines, plan, at - 1) }
}

pub fn section_count(plan: Plan) -> Size { plan.shifts.size + 2 }

// Returns the lines of one section, so that a screen only has to work out those that it shows.
pub fn section(plan: Plan, at: Size) -> List<Text> {
  claim is_section(result, plan, at)

  if at == 0 { return heading(plan) }
  if at <= plan.shifts.size { shift_lines(plan, at - 1) } else { minutes(plan) }
}

fn heading(plan: Plan) -> List<Text> {
  limit = points.text(plan.limit_half_points)
  approved = plan.shifts.count(shift => shift.is_approved)
  var lines: List<Text> = [
    "BENCH CARD  Limit {limit}  Game {clock.text(60 * plan.game_minutes)}",
    if plan.shifts.is_empty() {
      "There are no shifts until the squad has four players."
    } else {
      "Shifts approved: {approved} of {plan.shifts.size}"
    },
  ]

  for player in 0..plan.players.size {
    if plan.absence_of(player) is some(away) { lines.push(absence_line(plan, away)) }
  }

  lines
}

// Such as "Out: #7 Ben from 18:00, back at 20:00".
fn absence_line(plan: Plan, away: Absence) -> Text {
  back = away.back_at_second.map(second => ", back at {clock.text(second)}") else ""
  "Out: {plan.players[away.player].label()} from {clock.text(away.from_second)}{back}"
}

// A shift has its heading, then who goes off and on if anyone does, its four, and their fallbacks.
spec fn is_shift_section(lines: [Text], plan: Plan, at: Int) -> Bool {
  shift = plan.shifts.get(at) else return false
  four = shift.lineup
  before = if at > 0 { plan.shifts[at - 1].lineup } else { four }
  court = if before == four { 1 } else { 3 }
  lines.size == court + 5
    and wording.is_shift_heading(lines[0], plan, at)
    and (if before != four {
      lines[1] == "  Off:    " + roll_call(plan, going_off(before, four), true)
        and lines[2] == "  On:     " + roll_call(plan, coming_on(before, four), true)
    })
    and lines[court] == "  Court:  " + roll_call(plan, four, true)
    and every slot in 0..4 {
      is_fallback_line(lines[court + 1 + slot], plan, at, four[slot], true)
    }
}

fn shift_lines(plan: Plan, at: Size) -> List<Text> {
  require at < plan.shifts.size

  claim is_shift_section(result, plan, at)

  four = plan.shifts[at].lineup
  var lines: List<Text> = [wording.shift_heading(plan, at)]
  if at > 0 and plan.shifts[at - 1].lineup != four {
    before = plan.shifts[at - 1].lineup
    lines.push("  Off:    {listed(plan, only_in(before, four), with_names: true)}")
    lines.push("  On:     {listed(plan, only_in(four, before), with_names: true)}")
  }

  lines.push("  Court:  {listed(plan, four, with_names: true)}")
  lines + fallback_lines(plan, at)
}

// Returns a line for each of the four. If that would be wider than `width`, it gives the changes by
// shirt alone, so that none of them is cut off.
pub fn fallback_lines(plan: Plan, at: Size, width: Int? = none) -> List<Text> {
  require at < plan.shifts.size

  claim result.size == 4
  claim every slot, line in result {
    lost = plan.shifts[at].lineup[slot]
    is_fallback_line(line, plan, at, lost, true)
      or (width is not none and is_fallback_line(line, plan, at, lost, false))
  }

  four = plan.shifts[at].lineup
  longest = four.map(player => unicode.display_width(plan.players[player].label())).max() else 0
  label_width = if width is some(columns) { min(longest, columns / 5) } else { longest }
  var lines = List<Text>()
  for lost in four {
    lines.push(fallback_line(plan, at, lost, label_width, width))
  }

  lines
}

fn fallback_line(plan: Plan, at: Size, lost: Size, label_width: Int, width: Int?) -> Text {
  require at < plan.shifts.size

  claim is_fallback_line(result, plan, at, lost, true)
    or (width is not none and is_fallback_line(result, plan, at, lost, false))

  // Only the name is cut to fit, and never the shirt.
  shirt = "#{plan.players[lost].shirt} "
  start = "  Lose {shirt}{unicode.fit(plan.players[lost].name, label_width - shirt.size)} -> "
  next = fallback.find(plan, at, lost) else return start + "NO FALLBACK within the limit"
  four = plan.shifts[at].lineup
  line = start + instruction(plan, four, next, lost, with_names: true)
  if width is some(columns) and unicode.display_width(line) > columns {
    start + instruction(plan, four, next, lost, with_names: false)
  } else {
    line
  }
}

// The line begins with the lost player's shirt. It ends with the changes that make their fallback,
// or says that there's none.
spec fn is_fallback_line(line: [u8], plan: Plan, at: Int, lost: Size, with_names: Bool) -> Bool {
  opaque
  shift = plan.shifts.get(at) else return false
  player = plan.players.get(lost) else return false
  line.starts_with("  Lose " + player.called(false) + " ")
    and if fallback.is_impossible(plan, at, lost) {
      line.ends_with(" -> NO FALLBACK within the limit")
    } else {
      any to: Lineup {
        fallback.is_best(plan, at, lost, to)
          and line.ends_with(" -> " + orders(plan, shift.lineup, to, lost, with_names))
      }
    }
}

spec fn orders(plan: Plan, from: Lineup, to: Lineup, lost: Size, with_names: Bool) -> [u8] {
  others = going_off(from, to).filter(player => player != lost)
  "on "
    + roll_call(plan, coming_on(from, to), with_names)
    + (if others.is_empty() { "" } else { "; also off " + roll_call(plan, others, with_names) })
    + " ("
    + points.written(total_class(to, plan.players))
    + ")"
}

// Such as "on #7 Gus, #8 Hal; also off #3 Cy (8.0)".
fn instruction(plan: Plan, from: Lineup, to: Lineup, lost: Size, with_names: Bool) -> Text {
  claim result == orders(plan, from, to, lost, with_names)

  var words = "on {listed(plan, only_in(to, from), with_names)}"
  others = only_in(from, to).filter(player => player != lost)
  if not others.is_empty() { words.add("; also off {listed(plan, others, with_names)}") }
  "{words} ({points.text(plan.half_points(to))})"
}

spec fn roll_call(plan: Plan, players: [Size], with_names: Bool) -> [u8] {
  players
    .map(at => if at < plan.players.size { plan.players[at].called(with_names) } else { "" })
    .join(", ")
}

fn listed(plan: Plan, players: [Size], with_names: Bool) -> Text {
  claim result == roll_call(plan, players, with_names)

  players
    .map(at => if with_names { plan.players[at].label() } else { "#{plan.players[at].shirt}" })
    .join(", ")
}

fn minutes(plan: Plan) -> List<Text> {
  played = workload.seconds_played(plan)
  var rows: List<List<Text>> = [["Player", "Class", "Minutes"]]
  for at, player in plan.players {
    rows.push([player.label(), points.text(player.half_points), clock.text(played[at])])
  }

  rows.push(["Total", "", clock.text(played.sum())])
  unicode.format_table(rows, [:left, :right, :right]).lines().map(line => "{line}")
}
