// Times on the game clock, in seconds.

pub const max_game_seconds = 999 * 60

pub fn text(seconds: Int) -> Text {
  require seconds >= 0

  claim result == written(seconds)

  "{seconds / 60}:{(seconds % 60).zero_pad(2)}"
}

// A time as a coach reads it, such as 4:05.
pub spec fn written(seconds: Int) -> [u8] {
  signed_decimal(seconds / 60) + ":" + zero_padded(seconds % 60, 2)
}

// Reads whole minutes, such as "4", or minutes and seconds, such as "4:30".
pub fn parse(typed: Str) -> Int? {
  (before, after) = typed.trim().cut(':')
  minutes = try u32.of(try before.parse_digits(10))
  digits = after else "00"
  seconds = try digits.parse_digits(10)
  if digits.size == 2 and seconds < 60 { 60 * Int(minutes) + Int(seconds) } else { none }
}

expect parse("4") == 240 and parse(" 4:30 ") == 270 and parse("0:01") == 1
expect parse(each("", ":30", "4:", "4:5", "4:60", "4.5", "-4", "1:00:00", "99999999999")) is none
expect text(0) == "0:00" and text(65) == "1:05" and text(7680) == "128:00"

test "every time in the longest game reads back as it's shown" {
  for seconds in 0..=max_game_seconds { expect parse(text(seconds)) == seconds }
}
