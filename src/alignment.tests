import ./curve { Light }
import ./fixtures { diagonal, screen_of }
import ./matrix { Matrix }

// A screen whose white has this many units of X, Y and Z.
fn even(units: i32, samples: [i32] = fixtures.straight) -> Screen {
  screen_of(diagonal(units, units, units), samples)
}

fn whole(n: Int) -> Integer { Integer.from_int(n) }

fn reaches_of(numbers: [Int]) -> List<Reach> { numbers.map(n => some(whole(n))) }

test "the shared white is the lowest reach, which may need all of a channel" {
  aligned = Alignment([even(8_099_999), even(8_000_000)], none, false)
  expect aligned.reaches == reaches_of([80, 80])
  expect aligned.shared.white == whole(80)
  expect aligned.tables(Grid { steps: 2 })[1].entries[7] == [65_535; 3]
}

test "a reach goes by the channel that runs out first, at the top of its curve" {
  weak_blue = screen_of(diagonal(9_000_000, 9_000_000, 6_000_000), [0, 50_000_000])
  aligned = Alignment([even(10_000_000), weak_blue], none, false)
  expect aligned.reaches == reaches_of([100, 30]) and aligned.shared.white == whole(30)
}

test "a white that's asked for has to be within every reach" {
  screens = [even(10_000_000), even(8_000_000)]
  white = whole(each(1, 80))
  aligned = Alignment(screens, white, false)
  expect aligned.shared.white == white and aligned.reaches == reaches_of([100, 80])
  expect Alignment(screens, whole(81), false) fails :too_dim(_, _)
}

test "a reach has to be at least 1" {
  expect Alignment([even(10_000_000), even(100_000)], none, false).shared.white == whole(1)
  expect Alignment([even(10_000_000), even(99_999)], none, false) fails :too_dim(_, _)
}

test "a white with no positive luminance is refused" {
  first = each(even(-10_000_000), even(10_000_000, [0, 0]))
  expect Alignment([first, first], none, each(false, true)) fails :no_luminance
}

test "a screen that can't mix the white at all falls short, or if it's vivid has no reach" {
  screens = [even(10_000_000), even(-10_000_000)]
  expect Alignment(screens, none, false) fails :too_dull([false, true])
  expect Alignment(screens, none, true).reaches == [some(whole(100)), none]
}

// A screen that's roughly diagonal, so that most sets of them can be aligned.
data Drawn { strengths: [u16; 3], strays: [i8; 6], middle: Light, top: u8 }

fn Drawn.screen(self) -> Screen {
  (d, s) = (@strengths.map(n => 9_000_000 + 200 * i32(n)), @strays.map(n => 10_007 * i32(n)))
  matrix = Matrix { red: [d[0], s[0], s[1]], green: [s[2], d[1], s[3]], blue: [s[4], s[5], d[2]] }
  top = 100_000_000 - 200_003 * i32(@top)
  screen_of(matrix, [0, min(i32(@middle), top), top])
}

test "nothing is clipped, and 1 cd/m² more would be too much for a screen" (drawn: [Drawn; 3]) {
  screens = drawn.map(one => one.screen())
  aligned = Alignment(screens, none, false) catch e {
    expect e is :too_dull(_)
    return
  }

  grid = Grid { steps: 3 }
  expect aligned.tables(grid).all(table => table.clipped.is_empty())
  brighter = aligned.shared.with_white(aligned.shared.white.add_int(1))
  expect screens.any(target => {
    Table(Link { source: :shared(brighter), target }, grid).clipped.has(26)
  })
}
