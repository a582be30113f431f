expect parse("2") == 4 and parse("2.0") == 4 and parse(" 2.5 ") == 5 and parse("3.50") == 7
expect parse(".5") == 1 and parse("0") == 0 and parse("99.5") == 199
expect text(0) == "0.0" and text(1) == "0.5" and text(16) == "8.0" and text(17) == "8.5"

test "anything but whole half points is refused" {
  expect parse(each("", ".", "2.", "2.25", "2.05", "8.4", "-1", "-0.5", "100", "2.5.0", "x"))
    is none
  expect parse("99999999999999999999") is none
}

test "every value reads back as it's shown" {
  for half_points in 0..=199 { expect parse(text(half_points)) == half_points }
}

test "of all numbers with up to two decimals, just the half points are taken, at their value" {
  for hundredths in 0..=101 * 100 {
    typed = "{hundredths / 100}.{(hundredths % 100).zero_pad(2)}"
    expected: Int? = if hundredths % 50 == 0 and hundredths < 100 * 100 {
      hundredths / 50
    } else {
      none
    }

    expect parse(typed) == expected
    if hundredths % 10 == 0 { expect parse(typed[..typed.size - 1]) == expected }
    if hundredths % 100 == 0 { expect parse("{hundredths / 100}") == expected }
  }
}
