// These tests run the real main on a simulated machine, with a disk and terminals.
import tasks
import extra/tui
import server/scenarios {
  HostProcess, becomes_true, main_host, read_file, run_command, start_command, write_file,
}
import ./driver { Driver, mark }
import ./plan { Plan }
import ./samples { club, example }

fn screen(program: HostProcess) -> Text {
  var pane = tui.Pane.new(80, 24, 0)
  _ = pane.push(program.terminal_output().bytes)
  pane.frame(0).text()
}

// Types the keys, and waits for the screen to show the text.
fn press(program: HostProcess, keys: Str, expected: Str) {
  program.type_text(keys)
  expect becomes_true(5s, () => screen(program).contains(expected))
}

fn start() -> HostProcess {
  program = start_command("plan.json", has_terminal: true)
  press(program, "", "Four on Court")
  program
}

fn saved_plan() -> Plan {
  plan_file.decode(read_file("plan.json") else panic("nothing is saved"))
}

fn write_plan(plan: Plan) { write_file("plan.json", plan_file.encode(plan)) }

fn with_saved(plan: Plan, scene: fn()) {
  scenarios.run(main, autostart: false, () => {
    write_plan(plan)
    scene()
  })
}

// The plan that the program printed as it ended, if any.
fn printed_json(program: HostProcess) -> Text? {
  output = program.terminal_output()
  after_screen = try output.cut_text("\x1b[?1049l").1
  start = try after_screen.find('{')
  after_screen[start..].lines()[0]
}

fn printed_plan(program: HostProcess) -> Plan? { plan_file.decode(try printed_json(program)) }

test "a new plan is saved, and is there the next time" with scenarios {
  scenarios.run(main, autostart: false, () => {
    first = start()
    press(first, "n7\rAnn\r2\r", "2.0")
    first.type_text("q")
    expect first.wait_for_exit(1s) == 0
    press(start(), "", "Ann")
  })
}

test "an absence is saved, printed and cleared" with scenarios {
  with_saved(example(), () => {
    first = start()
    press(first, mark(2, "18", "20"), "Mended 1 shift.")
    first.type_text("q")
    expect first.wait_for_exit(1s) == 0
    expect run_command("plan.json --card").stdout
      .contains("\nOut: #7 Ben from 18:00, back at 20:00\n")

    mended = saved_plan().shifts
    second = start()
    second.type_text(mark(2, "", "20") + "q")
    expect second.wait_for_exit(1s) == 0
    expect not run_command("plan.json --card").stdout.contains("Out:")
    expect mended.size == 9 and saved_plan().shifts == mended
  })
}

test "a moved shift is saved, and the printed card follows the new order" with scenarios {
  with_saved(example(), () => {
    program = start()
    press(program, ">", "Moved to 3:00-8:00.")
    expect saved_plan().shifts[1] == example().shifts[0]
    program.type_text("q")
    expect program.wait_for_exit(1s) == 0
    third_shift = """
      Shift 3  8:00-13:00  8.0 of 8.0  approved
        Off:    #9 Carmen, #12 Dev
        On:     #21 Gus, #2 Hana
      """
    expect run_command("plan.json --card").stdout.contains(third_shift)
  })
}

test "a change that's on the screen survives however the program ends" with scenarios {
  with_saved(club(), () => {
    program = start()
    press(program, "a", "approved")
    program.signal(each(:kill, :term, :hup))
    expect saved_plan().shifts[0].is_approved
  })
}

test "the terminal is put back after q or SIGTERM" with scenarios {
  with_saved(club(), () => {
    program = start()
    if each(true, false) { program.type_text("q") } else { program.signal(:term) }
    expect becomes_true(1s, () => program.terminal_output().contains("\x1b[?1049l"))
  })
}

test "Ctrl-C isn't a success" with scenarios {
  with_saved(club(), () => {
    program = start()
    program.type_text("a\x03")
    expect program.wait_for_exit(1s) == 130 and saved_plan().shifts[0].is_approved
  })
}

test "of two copies that change one plan at once, one saves and the other says that it can't"
    with scenarios {
  with_saved(club(), () => {
    copies = [start(), start()]
    copies[0].type_text("L7\rq")
    copies[1].type_text("L9\rq")
    codes = copies.map(program => program.wait_for_exit(5s))
    expect codes == [0, 1] or codes == [1, 0]
    (limit, loser) = if codes[0] == 0 { (14, copies[1]) } else { (18, copies[0]) }
    expect saved_plan().limit_half_points == limit
    expect loser.terminal_output().contains("\"limit_half_points\":{32 - limit}")
  })
}

test "a second window that was refused doesn't save when the first one undoes its change"
    with scenarios {
  with_saved(example(), () => {
    (first, second) = (start(), start())
    press(first, ">", "Moved to 3:00-8:00.")
    press(second, "x", "Not saved")
    press(first, "u", "Shift 1  0:00-5:00")
    expect tasks.sleep(5s) is :woke
    expect saved_plan() == example() and screen(second).contains("Not saved")

    second.type_text("q")
    expect second.wait_for_exit(1s) == 1 and printed_plan(second)?.shifts.size == 6
    first.type_text(">q")
    expect first.wait_for_exit(1s) == 0 and saved_plan().shifts[1] == example().shifts[0]
  })
}

test "a failed save is shown until a retry works" with scenarios {
  with_saved(club(), () => {
    program = start()
    main_host().edit_disk(disk => disk.free_bytes = 0)
    press(program, "a", "Not saved")
    expect saved_plan() == club()
    main_host().edit_disk(disk => disk.free_bytes = 1 << 30)
    expect becomes_true(5s, () => not screen(program).contains("Not saved"))
    expect saved_plan().shifts[0].is_approved
  })
}

test "undo doesn't make a plan count as saved, once someone else has replaced the file"
    with scenarios {
  with_saved(club(), () => {
    program = start()
    press(program, "L9\r", "Limit 9.0")
    write_plan(club())
    press(program, "a", "Not saved")
    program.type_text("uq")
    expect program.wait_for_exit(1s) == 1 and saved_plan() == club()
    expect program.terminal_output().contains("\"limit_half_points\":18")
  })
}

fn delete_file() {
  main_host().edit_disk(disk => _ = disk.files.swap_remove("plan.json"))
}

test "a changed plan is printed at the end if its file is gone, or holds another" with scenarios {
  with_saved(example(), () => {
    program = start()
    press(program, ">", "Moved to 3:00-8:00.")
    changed = saved_plan()
    expect changed.shifts[0].lineup == [4, 5, 6, 7]

    is_deleted = each(true, false)
    if is_deleted { delete_file() } else { write_plan(example()) }
    left = read_file("plan.json")
    expect (left is none) == is_deleted

    if each(true, false) {
      program.type_text(each("q", "\x03"))
    } else {
      program.signal(each(:term, :int, :hup))
    }

    expect program.wait_for_exit(1s) == 1 and printed_plan(program) == changed
    reason = if is_deleted { "no such file" } else { "it has changed" }
    expect program.terminal_output().contains(reason) and read_file("plan.json") == left
  })
}

test "a printed plan that's copied into a new file gives the same card" with scenarios {
  with_saved(example(), () => {
    program = start()
    press(program, ">", "Moved to 3:00-8:00.")
    before = run_command("plan.json --card")
    delete_file()
    program.type_text("q")
    expect program.wait_for_exit(1s) == 1
    write_file("new.json", printed_json(program) else panic("nothing was printed"))
    expect before.exit_code == 0 and run_command("new.json --card") == before
  })
}

type Event = move | set_limit | undo | delete | replace | put_back | fill_disk | free_disk | wait
type Events = List<Event> where it.size <= 6
type Stop = quit | ctrl_c | signal

test "however a run goes and ends, a changed plan is either in the file or printed" (
  events: Events,
  stop: Stop,
) with scenarios {
  with_saved(example(), () => {
    program = start()

    // This gets the same keys, and so has the plan that the coach sees.
    var coach = Driver(example()), has_changed = false
    for event in events {
      match event {
        :move | :set_limit | :undo => {
          keys = if event is :move { ">" } else if event is :undo { "u" } else { "L9\r" }
          _ = coach.press(keys)
          program.type_text(keys)
        }
        :delete => delete_file()
        :replace => write_plan(club())
        :put_back => write_plan(example())
        :fill_disk => main_host().edit_disk(disk => disk.free_bytes = 0)
        :free_disk => main_host().edit_disk(disk => disk.free_bytes = 1 << 30)
        :wait => _ = tasks.sleep(3s)
      }

      _ = tasks.sleep(100ms)
      if coach.state.plan != example() { has_changed = true }
    }

    before = read_file("plan.json")
    match stop {
      :quit => program.type_text("q")
      :ctrl_c => program.type_text("\x03")
      :signal => program.signal(:term)
    }

    code = program.wait_for_exit(1s)
    if printed_plan(program) is some(printed) {
      expect has_changed and printed == coach.state.plan and code == 1
      expect read_file("plan.json") == before
    } else {
      expect code == match stop {
        :quit => 0
        :ctrl_c => 130
        :signal => 143
      }

      expect if has_changed {
        saved_plan() == coach.state.plan
      } else {
        read_file("plan.json") == before
      }
    }
  })
}

test "a run that changed nothing ends quietly, even if its file is gone" with scenarios {
  with_saved(example(), () => {
    program = start()
    delete_file()
    program.type_text("q")
    expect program.wait_for_exit(1s) == 0 and printed_plan(program) is none
    expect read_file("plan.json") is none
  })
}

test "a plan is saved once its missing file is back" with scenarios {
  with_saved(example(), () => {
    program = start()
    delete_file()
    press(program, ">", "Not saved")
    write_plan(example())
    expect becomes_true(5s, () => saved_plan().shifts[1] == example().shifts[0])
    program.type_text("q")
    expect program.wait_for_exit(1s) == 0 and printed_plan(program) is none
  })
}

test "a file that isn't a plan is left alone" with scenarios {
  scenarios.run(main, autostart: false, () => {
    write_file("plan.json", "shopping list")
    program = start_command("plan.json", has_terminal: true)
    expect program.wait_for_exit(1s) == 1 and read_file("plan.json") == "shopping list"
  })
}

test "--card needs a file but no terminal, and the board needs a terminal" with scenarios {
  with_saved(club(), () => {
    printed = run_command("plan.json --card")
    expect printed.exit_code == 0 and printed.stdout == card.text(club())
    expect run_command("other.json --card").exit_code == 1
    board = run_command("plan.json")
    expect board.exit_code == 1 and board.stderr.contains("can't use the terminal")
  })
}
