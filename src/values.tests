import ./curve { full_light }
import ./matrix { units_per_candela }

test "numbers are in the units that linking uses" {
  expect parse(:curve, "0.00000001\n 1") == fixed.encode([1, full_light])
  expect parse(:matrix, "1 0 0 0 0 0 0 0 -0.5")
    == fixed.encode([units_per_candela, 0, 0, 0, 0, 0, 0, 0, -50_000])
}

test "what's shown can be typed back exactly" (numbers: [i32; 9]) {
  bytes = fixed.encode(numbers)
  for kind in [Kind.curve, Kind.matrix] { expect parse(kind, show(kind, bytes) else "") == bytes }
}

test "a number is never rounded or cut to fit" {
  expect parse(:curve, "0 0.123456789") fails :bad_number("0.123456789", 8)
  expect parse(:curve, "0 half") fails :bad_number("half", 8)
  expect parse(:curve, "0 21.47483648") fails :too_large("21.47483648")
}

test "a known tag's form is checked, even in hex" {
  expect parse(:curve, "1") fails :not_a_curve
  expect parse_hex(:curve, "00000000 00000000 00") fails :not_a_curve
  expect parse(:matrix, "1 2 3 4 5 6 7 8 9 10") fails :not_a_matrix
  expect parse_hex(:text, "ff") fails :not_text
  expect parse_hex(:unknown, "f") fails :not_hex
  expect parse_hex(:unknown, "ff 00") == [0xff, 0]
}

test "a name can't control the terminal, and damage isn't shown as a value" {
  expect show(:text, "a\u{1b}[2J") == "a\u{fffd}[2J"
  expect show(each(Kind.all), [0xff]) is none
}
