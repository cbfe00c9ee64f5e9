import ./fixtures { diagonal, profile_of }

test "a signal goes through each channel's own curve, and then the matrix" {
  var profile = profile_of(diagonal(2, 3, 5))
  profile.set(tags.curve(:green), fixed.encode([10, 20]))
  expect Screen.from_profile(profile).color_of([65_535, 0, 0]) == [200_000_000, 30, 0]
  expect faults(profile).is_empty()
}

test "a backward curve in any channel blocks the profile" {
  signature = tags.curve(each(Channel.all))
  var profile = profile_of(diagonal(1, 1, 1))
  profile.set(signature, fixed.encode([0, 2, 1]))
  expect faults(profile) == [Fault { signature, reason: :curve(:backward(3, 3)) }]
  expect Screen.from_profile(profile) fails Fault { reason: :curve(:backward(3, 3)), .. }
}

test "a matrix needs exactly nine numbers" {
  var profile = profile_of(diagonal(1, 1, 1))
  profile.set(tags.matrix, List.filled(each(0, 32, 35, 37, 40), u8(1)))
  expect Screen.from_profile(profile) fails Fault { reason: :malformed, .. }
}

test "every fault is listed" {
  var profile = profile_of(diagonal(1, 0, 1), [5, 4])
  expect profile.remove(tags.curve(:green))
  profile.set(tags.curve(:blue), [1, 2, 3])
  expect faults(profile).map(fault => fault.text()) == [
    "curve rcrv runs backward at sample 2 of 2",
    "tag gcrv is missing",
    "tag bcrv has the wrong size",
    "matrix mtrx can't be inverted",
  ]
}
