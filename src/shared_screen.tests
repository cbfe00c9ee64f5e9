import ./fixtures { diagonal, screen_of }

fn shared(first: Screen, shares: [Share; 3], white: Int) -> SharedScreen? {
  SharedScreen.of(first, shares, Integer.from_int(white))
}

fn in_candelas(color: BigColor) -> List<F64> {
  color.xyz.filter_map(top => top.divide_to_float(color.divisor.mul_int(candela)))
}

test "each primary gets its own share of the original white, and then all are scaled" {
  // The primaries become (15, 10, 15), (1, 22, 3) and (0, 0, 30), so white's luminance is 32.
  screen = shared(screen_of(diagonal(10, 20, 30)), [5000, 1000, 0], 64) else panic("it has one")
  expect in_candelas(screen.color_of([65_535, 0, 0])) == [30.0, 20.0, 30.0]
  expect in_candelas(screen.color_of([0, 65_535, 0])) == [2.0, 44.0, 6.0]
  expect in_candelas(screen.color_of([0, 0, 65_535])) == [0.0, 0.0, 60.0]
}

test "white is what 255,255,255 shows, wherever the curves end" {
  first = screen_of(diagonal(1, 3, 7), [10_000_000, 40_000_000])
  screen = shared(first, [0; 3], 60) else panic("it has one")
  expect in_candelas(screen.color_of(white_signal)) == [20.0, 60.0, 140.0]
  expect in_candelas(screen.color_of([0; 3])) == [5.0, 15.0, 35.0]
}

test "a white with no positive luminance can't be scaled" {
  expect shared(screen_of(diagonal(1, -1, 1)), [0; 3], 1) is none
  expect shared(screen_of(diagonal(1, 1, 1), [0, 0]), [0; 3], 1) is none
}
