// Times on the game clock, in seconds.

pub fn text(seconds: Int) -> Text {
  require seconds >= 0

  "{seconds / 60}:{(seconds % 60).zero_pad(2)}"
}

expect text(0) == "0:00" and text(65) == "1:05" and text(7680) == "128:00"
