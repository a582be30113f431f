import sim
import system { FakeDisk }
import tasks
import ./absence { Absence }
import ./samples { club }

with Fs, Disk, FileInfo, FileControl = FakeDisk.new()

test "a plan reads back as it was saved" {
  var plan = club()
  plan.approve(1)
  plan.halve_shift(1)
  plan.set_absence(Absence { player: 4, from_second: 60, back_at_second: each(none, some(90)) })
  expect decode(encode(plan)) == plan
}

test "a file that breaks a rule is refused" {
  (from, to, message) = each(
    (`"limit_half_points":16`, `"limit_half_points":15`, "an approved lineup is over the limit"),
    (`"game_minutes":32`, `"game_minutes":33`, "don't add up"),
    (`[0,1,2,3]`, `[0,1,2,8]`, "unknown player"),
    (`[0,1,2,3]`, `[0,1,3,3]`, "must be four players"),
    (`"shirt":2`, `"shirt":1`, "same shirt"),
    (`"Ann"`, `"\u001b[2J"`, "control characters"),
    (`"game_minutes"`, `"game_hours"`, "isn't known to this version"),
    (`"player":5`, `"player":8`, "an absence has an unknown player"),
    (`"player":5`, `"player":4`, "two absences"),
    (`"player":5`, `"player":0`, "an approved lineup has a player who's out"),
    (`"from_second":479`, `"from_second":-1`, "impossible times"),
    (`"from_second":479`, `"from_second":1920`, "impossible times"),
    (`"back_at_second":90`, `"back_at_second":60`, "impossible times"),
    (`"back_at_second":90`, `"back_at_second":1921`, "impossible times"),
  )
  var plan = club()
  plan.approve(0)
  plan.set_absence(Absence { player: 4, from_second: 60, back_at_second: 90 })
  plan.set_absence(Absence { player: 5, from_second: 479 })
  problem = {
    _ = decode(json.encode(plan).replace(from, to))
    ""
  } catch e {
    "{e}"
  }

  expect problem.contains(message)
}

test "once the disk works again, a failed save doesn't stop the next one" {
  var file = open("plan.json").0, plan = club()
  file.save(plan)
  simulate(() => {
    for limit in [10, 11] {
      plan.set_limit(limit)
      file.save(plan) catch _ {}
    }
  })

  file.save(club())
  expect open("plan.json").1 == club()
}

test "a crash or a power loss leaves the last plan that was saved, or the one being saved" {
  var file = open("plan.json").0, changed = club()
  file.save(club())
  changed.approve(0)
  is_saved = simulate(() => sim.with_crashes(() => {
    {
      var reopened = open("plan.json").0
      reopened.save(changed)
      true
    } catch _ {
      false
    }
  }))

  Disk.restart(Sim.below(9))
  found = open("plan.json").1
  expect found == changed or (found == club() and not is_saved)
}

test "what someone else has saved is left alone, even after a save that failed" {
  var file = open("plan.json").0, plan = club()
  if each(true, false) { file.save(plan) }
  plan.set_limit(10)
  simulate(() => file.save(plan) catch _ {})

  theirs = each("", "shopping list", encode(Plan.new()))
  io.save("plan.json", theirs)
  plan.set_limit(11)
  for _ in 0..2 {
    expect file.save(plan) fails io.Error { reason: :changed, .. }
  }

  expect io.read_text("plan.json") == theirs
}

// There are only three plans, so that the file often comes back to what it held before.
type Version = Int where 0 <= it <= 2
type Step = save(Version) | replace(Version) | delete

fn plan_for(version: Version) -> Plan {
  var plan = club()
  plan.set_limit(16 + version)
  plan
}

fn in_file() -> Plan? { decode(try file_changes.snapshot("plan.json").bytes) }

test "a save works just if the file is as this run left it, and has never held another's work" (
  steps: List<Step>,
) {
  io.save("plan.json", encode(plan_for(0)))
  var file = open("plan.json").0, mine = plan_for(0), is_saved = true, has_met_other = false
  for step in steps {
    match step {
      :replace(version) => io.save("plan.json", encode(plan_for(version)))
      :delete => io.remove("plan.json")
      :save(version) => {
        (plan, found) = (plan_for(version), in_file())
        if is_saved and plan == mine { continue }

        if found is some(other) and other != mine { has_met_other = true }
        is_saved = found == mine and not has_met_other
        if is_saved {
          file.save(plan)
          mine = plan
          expect in_file() == plan
        } else {
          expect file.save(plan) fails io.Error { .. }
          expect in_file() == found
        }
      }
    }
  }
}

// Opens the file, and says whether a change to it was saved.
fn open_and_save(version: Version) -> (PlanFile, Bool) {
  var file = open("plan.json").0
  file.save(plan_for(version)) catch _ { return (file, false) }
  (file, true)
}

test "of two runs that save at the same moment, the one that's refused never saves afterwards" {
  io.save("plan.json", encode(plan_for(0)))
  (one, other) = simulate(only: [], () => tasks.all(() => open_and_save(1), () => open_and_save(2)))
  io.save("plan.json", encode(plan_for(0)))
  for (opened, was_saved) in [one, other] {
    var file = copy opened
    if not was_saved {
      expect file.save(plan_for(1)) fails io.Error { reason: :changed, .. }
    }
  }

  expect in_file() == plan_for(0)
}

test "a file that's moved away in the middle of a save is saved once it's back" {
  io.save("plan.json", encode(plan_for(0)))
  var file = open("plan.json").0
  _ = simulate(
    only: [],
    () => tasks.all(
      () => file.save(plan_for(1)) catch _ {},
      () => {
        _ = tasks.sleep(Duration.from_ms(Sim.below(3)))
        io.rename("plan.json", "away.json")
      },
    ),
  )

  if not io.exists("plan.json") { io.rename("away.json", "plan.json") }
  file.save(plan_for(2))
  expect in_file() == plan_for(2)
}

const example: [u8] = embed "../example.json"

// It was saved before there were absences.
expect decode(example).shifts.size == 7 and decode(example).absences.is_empty()
