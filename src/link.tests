import big { Integer }
import ./fixtures { cliff, diagonal, screen_of, table_of }
import ./matrix { Matrix }
import ./report
import ./shared_screen { SharedScreen }

test "a brighter target is turned down, and nothing is clipped" {
  table = table_of(screen_of(diagonal(1, 1, 1)), screen_of(diagonal(3, 5, 1)), 2)
  expect table.entries[7] == [21_845, 13_107, 65_535]
  expect table.clipped.is_empty()
}

test "an entry that's clipped in several channels is counted once" {
  table = table_of(screen_of(diagonal(2, 2, 1)), screen_of(diagonal(1, 1, 1)), 2)
  expect table.clipped == [1, 2, 3, 5, 6, 7]
  expect table.entries[3] == [65_535, 65_535, 0]
}

test "a color that needs negative light is clipped" {
  washed_out = Matrix { red: [4, 1, 0], green: [0, 4, 0], blue: [0, 0, 4] }
  table = table_of(screen_of(diagonal(4, 4, 4)), screen_of(washed_out), 2)
  expect table.clipped == [1, 5]
  expect table.entries[1] == [65_535, 0, 0]
  expect table.entries[3] == [65_535, 49_151, 0]
}

test "clipping is counted even if it's too slight to survive rounding" {
  n = i32.max_value()
  table = table_of(screen_of(diagonal(n, n, n)), screen_of(diagonal(n - 1, n, n)), 2)
  expect table.clipped == [1, 3, 5, 7]
}

test "the range ends where the target's curves do" {
  narrow = screen_of(diagonal(1, 1, 1), [10_000_000, 90_000_000])
  table = table_of(screen_of(diagonal(1, 1, 1)), narrow, 3)
  expect table.clipped.size == 26 and not table.clipped.has(13)
}

test "a color that the target's curve jumps over is listed, though it's in range" {
  matrix = diagonal(10_000_000, 10_000_000, 10_000_000)
  table = table_of(screen_of(matrix), screen_of(matrix, cliff()), 3)
  expect table.clipped.is_empty()
  expect table.missed.size == 19
  expect table.missed.all(index => table.grid.signal(index).has(32_768))
}

test "so is one that a far brighter target can't be turned down to" {
  dim = screen_of(diagonal(10_000, 10_000, 10_000))
  table = table_of(dim, screen_of(diagonal(2_000_000_000, 10_000, 10_000)), 2)
  expect table.clipped.is_empty()
  expect table.missed == [1, 3, 5, 7]
}

test "a screen that's linked to itself needs no correction" (
  matrix: Matrix,
  lights: List<Light>,
  ends: [Light; 2],
) {
  if not matrix.is_invertible() { return }
  screen = screen_of(matrix, (lights + [ends[0], ends[1]]).sorted().map(light => i32(light)))
  table = table_of(screen, screen, 4)
  expect table.clipped.is_empty() and table.missed.is_empty()
  for index, entry in table.entries { expect entry == table.grid.signal(index) }
}

// This only ever runs the screens forward, so it shares no inverse with the code.
test "both screens show the same color for an entry that isn't listed" (from: Matrix, to: Matrix) {
  if not from.is_invertible() or not to.is_invertible() { return }
  source = screen_of(from, [0, 5_000_000, 30_000_000])
  target = screen_of(to, [0, 20_000_000, 100_000_000])
  half_step = 1222  // One drive adds at most 80,000,000 / 32,767.5 of the target's light.
  table = table_of(source, target, 4)
  for index, entry in table.entries {
    if table.clipped.has(index) {
      expect entry.has(0) or entry.has(65_535)
      continue
    }

    for axis in 0..3 {
      reach = Int(to.red[axis]).abs() + Int(to.green[axis]).abs() + Int(to.blue[axis]).abs()
      error = target.color_of(entry)[axis] - source.color_of(table.grid.signal(index))[axis]
      expect error.abs() <= half_step * reach
    }
  }
}

// A screen with sRGB's primaries and a gamma of 2.2, whose white has this many cd/m².
fn ordinary_screen(white: i32) -> Screen {
  matrix = Matrix {
    red: [41_240 * white, 21_260 * white, 1930 * white],
    green: [35_760 * white, 71_520 * white, 11_920 * white],
    blue: [18_050 * white, 7220 * white, 95_050 * white],
  }

  screen_of(matrix, List.filled_by(256, level => {
    i32(((F64(level) / 255.0).pow(2.2) * 1e8).round().to_int_clamped(0, 100_000_000))
  }))
}

test "ordinary screens miss no color, however far apart their brightness is" {
  table = table_of(ordinary_screen(each(1, 10, 100)), ordinary_screen(each(100, 1000, 10_000)), 9)
  expect table.clipped.is_empty() and table.missed.is_empty()
}

fn shared_table(first: Screen, white: Int, take target: Screen, steps: Int) -> Table {
  shared = SharedScreen.of(first, [0; 3], Integer.from_int(white)) else panic("it has a white")
  Table(Link { source: :shared(shared), target }, Grid { steps })
}

// Returns the report's line for each entry on either list.
fn entry_lines(table: Table) -> List<Text> {
  table.clipped.map(index => report.clipped_line(table, index))
    + table.missed.map(index => report.missed_line(table, index))
}

test "a shared screen that's the same as a real one gets the same table" (
  from: [i16; 9],
  to: Matrix,
  white: u8,
) {
  // Blue's luminance makes up the white, and the shared screen has to be scaled back to it.
  var numbers = from.map(number => 1000 * i32(number))
  numbers[7] = 100_000 * (i32(white) + 1) - numbers[1] - numbers[4]
  matrix = Matrix.from_numbers(numbers) else panic("there are nine")
  brighter = Matrix.from_numbers(numbers.map(number => 7 * number)) else panic("there are nine")
  if not matrix.is_invertible() or not to.is_invertible() { return }
  samples: List<i32> = [0, 20_000_000, 100_000_000]
  for target in [screen_of(to), screen_of(brighter), screen_of(matrix, samples)] {
    real = table_of(screen_of(matrix, samples), target, 3)
    shared = shared_table(screen_of(brighter, samples), Int(white) + 1, target, 3)
    expect shared.entries == real.entries
    expect shared.clipped == real.clipped and shared.missed == real.missed
  }
}

test "a shared screen isn't rounded to a matrix's units" {
  // The shared red's X is a third of a unit more than the target has.
  first = screen_of(diagonal(2_000_000_002, 300_000, 3))
  table = shared_table(first, 1, screen_of(diagonal(666_666_667, 100_000, 1)), 2)
  expect table.clipped == [1, 3, 5, 7]
  expect entry_lines(table).first() == "#ff0000  #ff0000  red <0.01% over"
}

test "a shared color that the target's curve jumps over is listed" {
  target = screen_of(diagonal(10_000_000, 10_000_000, 10_000_000), cliff())
  table = shared_table(screen_of(diagonal(3, 3, 3)), 25, target, 2)
  expect table.clipped.is_empty() and table.missed.size == 7
  expect entry_lines(table)[2] == "#ffff00  #7f7f00  X 25.00 low, Y 25.00 low"
}
