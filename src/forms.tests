// What the form says of this name, or nothing if it takes it.
fn complaint(name: Str) -> Str {
  _ = PlayerForm { shirt: "1", name, class: "2" }.read() catch e { return e.message }
  ""
}

test "the form asks for a name just when none was typed" (typed: Text, hidden: Bool) {
  name = if hidden { "{typed}\u{202c}{typed}" } else { typed }
  expect (complaint(name) == "Type the player's name.") == name.is_blank()
}
