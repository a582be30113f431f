// What the coach types into a dialog, and how it's read.
import unicode
import ./player { Name, Player, Shirt }
import ./points { HalfPoints }

pub table Mistake | message: Str {
  bad_shirt       | "A shirt number is from 0 to 99."
  bad_name        | "Type the player's name."
  bad_points      | "Points go in halves, such as 2 or 2.5, up to 99.5."
}

pub data PlayerForm { shirt: Text = "", name: Text = "", class: Text = "" }

pub fn PlayerForm.read(self) -> Player {
  number = @shirt.trim().to_int() else fail Mistake.bad_shirt
  Player {
    shirt: Shirt.of(number) else fail Mistake.bad_shirt,
    name: Name.of(unicode.trim(@name)) else fail Mistake.bad_name,
    half_points: read_points(@class),
  }
}

pub fn read_points(typed: Str) -> HalfPoints { points.parse(typed) else fail Mistake.bad_points }
