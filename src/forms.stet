// What the coach types into a dialog, and how it's read.
import unicode
import ./absence { Absence }
import ./clock
import ./plan { GameMinutes }
import ./player { Name, Player, Shirt }
import ./points { HalfPoints }

pub table Mistake | message: Str {
  bad_shirt       | "A shirt number is from 0 to 99."
  no_name         | "Type the player's name."
  bad_name        | "That name has a hidden character. Clear it, and type it again."
  bad_points      | "Points go in halves, such as 2 or 2.5, up to 99.5."
  bad_time        | "Type minutes, or minutes and seconds, such as 4 or 4:30."
  bad_game        | "A game is from 1 to 999 whole minutes."
}

pub data PlayerForm { shirt: Text = "", name: Text = "", class: Text = "" }

pub fn PlayerForm.of(player: Player) -> PlayerForm {
  PlayerForm { shirt: "{player.shirt}", name: player.name, class: points.text(player.half_points) }
}

pub spec fn PlayerForm.describes(self, player: Player) -> Bool {
  @shirt.trim().to_int() == player.shirt
    and unicode.trim(@name) == player.name
    and points.parse(@class) == player.half_points
}

pub fn PlayerForm.read(self) -> Player {
  claim if succeeds {
    @describes(result)
  } else {
    every player: Player { not @describes(player) }
  }

  number = @shirt.trim().to_int() else fail Mistake.bad_shirt
  Player {
    shirt: Shirt.of(number) else fail Mistake.bad_shirt,
    name: read_name(@name),
    half_points: read_points(@class),
  }
}

fn read_name(typed: Str) -> Name {
  name = unicode.trim(typed)
  if name.is_blank() { fail Mistake.no_name }
  Name.of(name) else fail Mistake.bad_name
}

pub data AbsenceForm { from: Text, back: Text = "" }

pub fn AbsenceForm.of(away: Absence) -> AbsenceForm {
  AbsenceForm {
    from: clock.text(away.from_second),
    back: away.back_at_second.map(second => clock.text(second)) else "",
  }
}

// Returns none if the start was emptied, whatever the return is.
pub fn AbsenceForm.read(self, player: Size) -> Absence? {
  if @from.is_blank() { return none }
  Absence {
    player,
    from_second: read_seconds(@from),
    back_at_second: if @back.is_blank() { none } else { read_seconds(@back) },
  }
}

pub fn read_points(typed: Str) -> HalfPoints { points.parse(typed) else fail Mistake.bad_points }

pub fn read_seconds(typed: Str) -> Int { clock.parse(typed) else fail Mistake.bad_time }

pub fn read_game_minutes(typed: Str) -> GameMinutes {
  seconds = clock.parse(typed) else fail Mistake.bad_game
  if seconds % 60 != 0 { fail Mistake.bad_game }
  GameMinutes.of(seconds / 60) else fail Mistake.bad_game
}
