expect parse("2") == 4 and parse("2.0") == 4 and parse(" 2.5 ") == 5 and parse("3.50") == 7
expect parse(".5") == 1 and parse("0") == 0 and parse("99.5") == 199
expect text(0) == "0.0" and text(1) == "0.5" and text(16) == "8.0" and text(17) == "8.5"

test "anything but whole half points is refused" {
  expect parse(each("", ".", "2.", "2.25", "2.05", "8.4", "-1", "-0.5", "100", "2.5.0", "x"))
    is none
  expect parse("99999999999999999999") is none
}

test "every value reads back as it's shown" {
  for half_points in 0..=199 { expect parse(text(half_points)) == half_points }
}
