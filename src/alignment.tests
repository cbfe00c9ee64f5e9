import ./curve { Light }
import ./fixed
import ./fixtures { diagonal, screen_of }
import ./matrix { Matrix }
import ./tags

// A screen whose white has this many units of X, Y and Z.
fn even(units: i32, samples: [i32] = fixtures.straight) -> Screen {
  screen_of(diagonal(units, units, units), samples)
}

fn whole(n: Int) -> Integer { Integer.from_int(n) }

fn reaches_of(numbers: [Int]) -> List<Reach> { numbers.map(n => some(whole(n))) }

test "the shared white is the lowest reach, which may need all of a channel" {
  aligned = Alignment([even(8_099_999), even(8_000_000)], none, :least)
  expect aligned.reaches == reaches_of([80, 80])
  expect aligned.shared.white == whole(80)
  expect aligned.tables(Grid { steps: 2 })[1].entries[7] == [65_535; 3]
}

test "a reach goes by the channel that runs out first, at the top of its curve" {
  weak_blue = screen_of(diagonal(9_000_000, 9_000_000, 6_000_000), [0, 50_000_000])
  aligned = Alignment([even(10_000_000), weak_blue], none, :least)
  expect aligned.reaches == reaches_of([100, 30]) and aligned.shared.white == whole(30)
}

test "a white that's asked for has to be within every reach" {
  screens = [even(10_000_000), even(8_000_000)]
  white = whole(each(1, 80))
  aligned = Alignment(screens, white, :least)
  expect aligned.shared.white == white and aligned.reaches == reaches_of([100, 80])
  expect Alignment(screens, whole(81), :least) fails :too_dim(_, _)
}

test "a reach has to be at least 1" {
  expect Alignment([even(10_000_000), even(100_000)], none, :least).shared.white == whole(1)
  expect Alignment([even(10_000_000), even(99_999)], none, :least) fails :too_dim(_, _)
}

test "a white with no positive luminance is refused" {
  first = each(even(-10_000_000), even(10_000_000, [0, 0]))
  choice = each(ShareChoice.least, :vivid([0; 3]))
  expect Alignment([first, first], none, choice) fails :no_luminance
}

test "a screen that can't mix the white at all falls short, or if it's vivid has no reach" {
  screens = [even(10_000_000), even(-10_000_000)]
  expect Alignment(screens, none, :least) fails :too_dull([false, true])
  expect Alignment(screens, none, :vivid([0; 3])).reaches == [some(whole(100)), none]
}

// It needs 25% of white to show an even screen's red.
const greenish_red = Matrix {
  red: [10_000_000, 2_000_000, 0],
  green: [0, 10_000_000, 0],
  blue: [0, 0, 10_000_000],
}

fn clipped_counts(aligned: Alignment) -> List<Int> {
  aligned.tables(Grid { steps: 2 }).map(table => table.clipped.size)
}

test "pinned shares take the place of the least, vivid or not" {
  shares: [Share; 3] = each([2500, 0, 0], [2501, 1, 10_000])
  choice = each(ShareChoice.pinned(shares), :vivid(shares))
  aligned = Alignment([even(10_000_000), screen_of(greenish_red)], none, choice)
  expect aligned.shared.shares == shares and clipped_counts(aligned) == [0, 0]
}

test "too little white is refused, unless it's vivid" {
  screens = [even(10_000_000), screen_of(greenish_red)]
  expect Alignment(screens, none, :pinned([2499, 0, 0])) fails :too_little_white(
    [false, true],
    Percentages { shares: [2500, 0, 0] },
  )
  vivid = Alignment(screens, none, :vivid([2499, 0, 0]))
  expect vivid.shared.shares == [2499, 0, 0] and clipped_counts(vivid) == [0, 2]
}

test "no pinned shares are enough for a screen that falls short" {
  screens = [even(10_000_000), even(-10_000_000)]
  expect Alignment(screens, none, :pinned([10_000; 3])) fails :too_dull([false, true])
}

fn even_with_curve(channel: tags.Channel, samples: [i32]) -> Screen {
  var profile = fixtures.profile_of(diagonal(10_000_000, 10_000_000, 10_000_000))
  profile.set(tags.curve(channel), fixed.encode(samples))
  Screen.from_profile(profile)
}

test "too little white is refused, whatever any curve starts at" {
  raised = even_with_curve(each(tags.Channel.all), [i32(each(1, 50_000_000)), 100_000_000])
  (first, last) = each((raised, even(10_000_000)), (even(10_000_000), raised))
  screens = [first, screen_of(greenish_red), last]
  expect Alignment(screens, none, :pinned([2499, 0, 0])) fails :too_little_white(
    [false, true, false],
    Percentages { shares: [2500, 0, 0] },
  )
  expect clipped_counts(Alignment(screens, none, :pinned([2500, 0, 0])))[1] == 0
  expect Alignment([first, even(-10_000_000), last], none, :pinned([10_000; 3])) fails :too_dull([
    false,
    true,
    false,
  ])
}

test "any share will do for a primary that's never lit" {
  screens = [even_with_curve(:red, [0, 0]), screen_of(greenish_red)]
  aligned = Alignment(screens, none, :pinned([0, 0, 0]))
  expect aligned.shared.shares == [0, 0, 0] and clipped_counts(aligned) == [0, 0]
}

// A screen that's roughly diagonal, so that most sets of them can be aligned.
data Drawn { strengths: [u16; 3], strays: [i8; 6], middle: Light, top: u8 }

fn Drawn.screen(self) -> Screen {
  (d, s) = (@strengths.map(n => 9_000_000 + 200 * i32(n)), @strays.map(n => 10_007 * i32(n)))
  matrix = Matrix { red: [d[0], s[0], s[1]], green: [s[2], d[1], s[3]], blue: [s[4], s[5], d[2]] }
  top = 100_000_000 - 200_003 * i32(@top)
  screen_of(matrix, [0, min(i32(@middle), top), top])
}

test "nothing is clipped, and 1 cd/m² more would be too much for a screen" (drawn: [Drawn; 3]) {
  screens = drawn.map(one => one.screen())
  aligned = Alignment(screens, none, :least) catch e {
    expect e is :too_dull(_)
    return
  }

  grid = Grid { steps: 3 }
  expect aligned.tables(grid).all(table => table.clipped.is_empty())
  brighter = aligned.shared.with_white(aligned.shared.white.add_int(1))
  expect screens.any(target => {
    Table(Link { source: :shared(brighter), target }, grid).clipped.has(26)
  })
}

test "pinning the shares that were chosen changes nothing" (drawn: [Drawn; 3], is_vivid: Bool) {
  screens = drawn.map(one => one.screen())
  aligned = Alignment(screens, none, ShareChoice(is_vivid, none)) catch :too_dull(_) { return }
  again = Alignment(screens, none, ShareChoice(is_vivid, aligned.shared.shares))
  expect again.shared == aligned.shared and again.reaches == aligned.reaches
}

test "pinned shares are refused just when they would clip" (drawn: [Drawn; 2], shares: [Share; 3]) {
  screens = drawn.map(one => one.screen())
  vivid = Alignment(screens, none, :vivid(shares))
  if clipped_counts(vivid) == [0, 0] {
    expect Alignment(screens, none, :pinned(shares)).shared == vivid.shared
  } else {
    expect Alignment(screens, none, :pinned(shares)) fails :too_little_white(_, _) | :too_dull(_)
  }
}
