import ./fixtures { diagonal, screen_of }

// Returns none if a screen falls short.
fn shares_for(matrices: [Matrix]) -> [Share; 3]? {
  screens = matrices.map(matrix => screen_of(matrix))
  if screens.any(screen => needs_more_than_all_white(screen, matrices[0])) { return none }
  least_shares(screens, matrices[0])
}

// For the red of an even diagonal, with a share s of white, this needs s - (1 + s) * stray / 30,000
// of its green.
fn greenish_red(stray: i32) -> Matrix {
  Matrix { red: [30_000, stray, 0], green: [0, 30_000, 0], blue: [0, 0, 30_000] }
}

test "a share is the least step that's enough, and exactly none of a channel isn't negative" {
  (stray, share) = each((0, 0), (1, 1), (5999, 2500), (6000, 2500), (6001, 2501), (15_000, 10_000))
  expect shares_for([diagonal(1, 1, 1), greenish_red(i32(stray))]) == some([share, 0, 0])
}

test "a screen falls short if 100% isn't enough" {
  expect shares_for([diagonal(1, 1, 1), greenish_red(15_001)]) is none
}

test "a screen that can't mix the first's white falls short" {
  expect shares_for([diagonal(1, 1, 1), diagonal(1, 1, -1)]) is none
}

test "each primary goes by the screen that's worst at it" {
  reddish_blue = Matrix { red: [11, 0, 0], green: [0, 11, 0], blue: [1, 0, 11] }
  expect shares_for([diagonal(1, 1, 1), greenish_red(6000), reddish_blue, greenish_red(1)])
    == some([2500, 0, 1000])
}
