import ./driver { Driver, shows }
import ./player { Name }
import ./samples { club, example }

test "the card scrolls, and follows a change to the limit" {
  var coach = Driver(club())
  expect shows(coach.press("3"), "Lose #1 Ann -> on #5 Ed (7.5)")
  expect shows(coach.press("L7\r"), "Lose #1 Ann -> on #6 Flo (7.0)")
  expect shows(coach.press("j".repeat(40)), "Total 128:00")
}

fn with_full_names() -> Plan {
  var plan = example()
  for (at, name) in [
    (0, "Amara Okonkwo"),
    (3, "Devendra Patel"),
    (4, "Eli Thompson"),
    (7, "Hana Kobayashi"),
  ] {
    plan.update_player(at, Player { ..plan.players[at], name })
  }

  plan
}

test "a long fallback goes on below, indented, with the shirt beside its name" {
  var coach = Driver(with_full_names())
  screen = coach.press("3")
  rows = screen.lines()
  at = rows.find_where(row => row.contains("Lose #12")) else panic("Devendra has no fallback")
  expect rows[at].ends_with("-> on #4 Eli Thompson, #2 Hana Kobayashi; also off")
  expect rows[at + 1] == "    #3 Amara Okonkwo (8.0)"
}

test "a card with wrapped lines scrolls a row at a time, down and back up" {
  var whole = Driver(with_full_names(), size: (60, 400))
  var coach = Driver(with_full_names(), size: (61, 24))
  screen = whole.press("3")
  top = coach.press("3")
  expect coach.press("j".repeat(60)).lines()[1].starts_with(screen.lines()[61])
  expect coach.press("k".repeat(59)) != top and coach.press("k") == top
}

fn without_spaces(text: Str) -> Text { text.replace(" ", "") }

test "at any width the screen has the whole card, and no name is parted from its shirt" {
  plan = with_full_names()
  var coach = Driver(plan, size: (each(24, 36, 47, 60, 80), 400))
  screen = coach.press("3")
  printed = card.text(plan)
  expect without_spaces(screen.replace("\n", ""))
    .contains(without_spaces(printed.replace("\n", "")))
  for player in plan.players {
    expect screen.count(player.label()) == printed.count(player.label())
  }
}

test "whatever a name holds, the rows fit, are indented and lose nothing" (name: Name, width: u8) {
  var plan = club()
  plan.update_player(0, Player { ..plan.players[0], name })
  columns = 12 + width % 80
  for line in card.text(plan).lines() {
    rows = wrapped(line, plan.players, columns)
    expect without_spaces(rows.join("")) == without_spaces(line)
    expect rows.all(row => unicode.display_width(row) <= columns)
    expect rows[1..].all(row => row.starts_with("    "))
    if unicode.display_width(line) <= columns { expect rows == [line] }
  }
}
