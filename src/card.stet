// The bench card, as plain text. It has a heading, a section for each shift and everyone's minutes.
import unicode
import ./clock
import ./fallback
import ./lineup { Lineup, only_in }
import ./plan { Plan }
import ./points
import ./wording
import ./workload

pub fn text(plan: Plan) -> Text {
  List.filled_by(section_count(plan), at => section(plan, at).join("\n")).join("\n\n") + "\n"
}

pub fn section_count(plan: Plan) -> Size { plan.shifts.size + 2 }

// Returns the lines of one section, so that a screen only has to work out those that it shows.
pub fn section(plan: Plan, at: Size) -> List<Text> {
  if at == 0 { return heading(plan) }
  if at <= plan.shifts.size { shift_lines(plan, at - 1) } else { minutes(plan) }
}

fn heading(plan: Plan) -> List<Text> {
  limit = points.text(plan.limit_half_points)
  approved = plan.shifts.count(shift => shift.is_approved)
  [
    "BENCH CARD  Limit {limit}  Game {clock.text(60 * plan.game_minutes)}",
    if plan.shifts.is_empty() {
      "There are no shifts until the squad has four players."
    } else {
      "Shifts approved: {approved} of {plan.shifts.size}"
    },
  ]
}

fn shift_lines(plan: Plan, at: Size) -> List<Text> {
  four = plan.shifts[at].lineup
  var lines: List<Text> = [wording.shift_heading(plan, at)]
  if at > 0 and plan.shifts[at - 1].lineup != four {
    before = plan.shifts[at - 1].lineup
    lines.push("  Off:    {listed(plan, only_in(before, four), with_names: true)}")
    lines.push("  On:     {listed(plan, only_in(four, before), with_names: true)}")
  }

  lines.push("  Court:  {listed(plan, four, with_names: true)}")
  lines + fallback_lines(plan, four)
}

// Returns a line for each of the four. If that would be wider than `width`, it gives the changes by
// shirt alone, so that none of them is cut off.
pub fn fallback_lines(plan: Plan, four: Lineup, width: Int? = none) -> List<Text> {
  longest = four.map(player => unicode.display_width(plan.players[player].label())).max() else 0
  label_width = if width is some(columns) { min(longest, columns / 5) } else { longest }
  four.map(lost => {
    start = "  Lose {unicode.fit(plan.players[lost].label(), label_width)} -> "
    next = fallback.find(plan, four, lost) else return start + "NO FALLBACK within the limit"
    line = start + instruction(plan, four, next, lost, with_names: true)
    if width is some(columns) and unicode.display_width(line) > columns {
      start + instruction(plan, four, next, lost, with_names: false)
    } else {
      line
    }
  })
}

// Such as "on #7 Gus, #8 Hal; also off #3 Cy (8.0)".
fn instruction(plan: Plan, from: Lineup, to: Lineup, lost: Size, with_names: Bool) -> Text {
  var words = "on {listed(plan, only_in(to, from), with_names)}"
  others = only_in(from, to).filter(player => player != lost)
  if not others.is_empty() { words.add("; also off {listed(plan, others, with_names)}") }
  "{words} ({points.text(plan.half_points(to))})"
}

fn listed(plan: Plan, players: [Size], with_names: Bool) -> Text {
  players
    .map(at => if with_names { plan.players[at].label() } else { "#{plan.players[at].shirt}" })
    .join(", ")
}

fn minutes(plan: Plan) -> List<Text> {
  played = workload.seconds_played(plan)
  var rows: List<List<Text>> = [["Player", "Class", "Minutes"]]
  for at, player in plan.players {
    rows.push([player.label(), points.text(player.half_points), clock.text(played[at])])
  }

  rows.push(["Total", "", clock.text(played.sum())])
  unicode.format_table(rows, [:left, :right, :right]).lines().map(line => "{line}")
}
