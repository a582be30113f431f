// A member of the squad.
import ./points { HalfPoints }

pub type Shirt = Int where 0 <= it <= 99

// Names are printed on the bench card, so they can't hold control characters.
pub type Name = Text where is_name(it), "a name can't be blank or hold control characters"

pub data Player { shirt: Shirt, name: Name, half_points: HalfPoints }

pub fn is_name(text: Str) -> Bool {
  not text.is_blank() and not text.chars.any(char => char.is_unsafe_to_print())
}

pub fn Player.label(self) -> Text { "#{@shirt} {@name}" }

// How the bench card refers to a player, as claims state it.
pub spec fn Player.called(self, with_name: Bool) -> [u8] {
  "#" + signed_decimal(@shirt) + if with_name { " " + @name.bytes } else { "" }
}
