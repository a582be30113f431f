// Takes a player out of the shifts that they can't play.
import ./absence { Absence }
import ./fallback
import ./lineup { plays }
import ./plan { Plan }

// How many shifts took a fallback, and which had none.
pub data Report { mended: Size = 0, unmended: List<Size> = [] }

// Sets the absence, and gives each shift that holds the player during it its fallback for losing
// them. Each fallback is found in the plan as it has been mended so far.
pub fn mark_out(edit plan: Plan, away: Absence) -> Report {
  require away.player < plan.players.size, away.from_second >= 0

  plan.set_absence(away)
  var report = Report {}
  for at in 0..plan.shifts.size {
    if not (plays(plan.shifts[at].lineup, away.player) and plan.who_is_out(at)[away.player]) {
      continue
    }

    if fallback.find(plan, at, away.player) is some(four) {
      plan.set_lineup(at, four)
      report.mended += 1
    } else {
      report.unmended.push(at)
    }
  }

  report
}
