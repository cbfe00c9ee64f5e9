test "samples are joined by straight lines" {
  curve = Curve([0, 10_000_000, 40_000_000, 100_000_000])
  expect curve.light_at(0) == 0
  expect curve.light_at(21_845) == 10_000_000
  expect curve.light_at(21_845 + 4369) == 16_000_000
  expect curve.light_at(65_535) == 100_000_000
  expect curve.drive_for(16_000_000, 0) == 21_845 + 4369
}

test "the smallest step backward is refused, wherever it is" {
  expect Curve([1, 0, 5, 9]) fails :backward(2, 4)
  expect Curve([0, 5, 4, 9]) fails :backward(3, 4)
  expect Curve([0, 5, 9, 8]) fails :backward(4, 4)
}

test "a curve needs two samples, from 0 to 1" {
  expect Curve([]) fails :wrong_size
  expect Curve([7]) fails :wrong_size
  expect Curve([-1, 7]) fails :out_of_range
  expect Curve([0, 100_000_001]) fails :out_of_range
}

test "on a flat stretch, the drive changes as little as it can" {
  curve = Curve([0, 50_000_000, 50_000_000, 100_000_000])
  expect curve.drive_for(50_000_000, 0) == 21_845
  expect curve.drive_for(50_000_000, 30_000) == 30_000
  expect curve.drive_for(50_000_000, 65_535) == 43_690
}

test "light beyond either end gets that end" {
  curve = Curve([10_000_000, 90_000_000])
  expect curve.drive_for(0, 500) == 0
  expect curve.drive_for(full_light, 500) == 65_535
}
