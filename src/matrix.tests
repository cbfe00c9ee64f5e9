test "a matrix whose primaries lie in one plane can't be inverted" {
  expect not Matrix { red: [1, 2, 3], green: [4, 5, 6], blue: [7, 8, 9] }.is_invertible()
  expect not Matrix { red: [0, 0, 0], green: [0, 1, 0], blue: [0, 0, 1] }.is_invertible()
}

test "one unit in the last place decides, where floats would lose it" {
  n = i32.max_value()
  expect Matrix { red: [n, n - 1, 0], green: [n - 1, n - 2, 0], blue: [0, 0, 1] }.is_invertible()
  expect not Matrix { red: [n, n - 1, 0], green: [n, n - 1, 0], blue: [0, 0, 1] }.is_invertible()
}

test "mixing adds up the primaries" {
  matrix = Matrix { red: [4, 2, 0], green: [3, 7, 1], blue: [2, 1, 9] }
  expect matrix.mix([100, 10, 1]) == [432, 271, 19]
}

test "unmixing undoes mixing" (matrix: Matrix, lights: [Light; 3]) {
  if not matrix.is_invertible() { return }
  for channel, amount in matrix.unmix(matrix.mix(lights)) {
    expect amount.numerator == amount.denominator * lights[channel]
  }
}

test "the largest entries don't overflow" {
  low = i32.min_value()
  high = i32.max_value()
  color = Matrix { red: [low; 3], green: [low; 3], blue: [low; 3] }.mix([full_light; 3])
  matrix = Matrix { red: [low, high, high], green: [high, low, high], blue: [high, high, low] }
  for amount in matrix.unmix(color) {
    expect amount.numerator / amount.denominator == -3 * full_light
  }
}
