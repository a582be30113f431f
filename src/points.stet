// Classification points. They're kept as whole half points, so that a total is always exact.

// A player's class or the limit, from 0 to 99.5 points.
pub type HalfPoints = Int where 0 <= it <= 199

// Reads "2", "2.0", "2.5" or ".5". Anything between two half points is refused, and never rounded.
pub fn parse(typed: Str) -> HalfPoints? {
  (whole, fraction) = typed.trim().cut('.')
  half = match fraction else "0" {
    "0" | "00" => 0
    "5" | "50" => 1
    else => return none
  }

  if whole.is_empty() and half == 1 { return 1 }
  count = try u8.of(try whole.parse_digits(10))
  HalfPoints.of(2 * Int(count) + half)
}

pub fn text(half_points: Int) -> Text {
  require half_points >= 0

  claim result == written(half_points)

  "{half_points / 2}.{half_points % 2 * 5}"
}

// Points as a coach reads them, such as 7.5 or 8.0.
pub spec fn written(half_points: Int) -> [u8] {
  signed_decimal(half_points / 2) + if half_points % 2 == 0 { ".0" } else { ".5" }
}
