// The colors that a table samples: a cube with the same evenly spaced steps along each channel.
import ./curve { Drive, full_drive }
import ./screen { Signal }

// These are the sizes that a .cube file may have.
pub type Steps = Int where 2 <= it <= 256

pub data Grid { steps: Steps }

pub fn Grid.size(self) -> Int {
  // Nothing comes after white.
  claim result == @position(@steps - 1, @steps - 1, @steps - 1) + 1

  @steps * @steps * @steps
}

// Red changes fastest, and blue slowest.
pub fn Grid.signal(self, index: Size) -> Signal {
  [@drive(index), @drive(index / @steps), @drive(index / @steps / @steps)]
}

fn Grid.drive(self, position: Size) -> Drive {
  claim @is_step(result, position % @steps)

  last = @steps - 1
  Drive((position % @steps * full_drive + last / 2) / last)
}

// Where a .cube file has the entry for these steps of red, green and blue.
spec fn Grid.position(self, red: Int, green: Int, blue: Int) -> Int {
  red + @steps * (green + @steps * blue)
}

// The drive is the nearest one to this step's even share of the full drive.
spec fn Grid.is_step(self, drive: Int, step: Int) -> Bool {
  last = @steps - 1
  -last <= 2 * (drive * last - step * 65_535) <= last
}

// Each mix of steps is sampled, at the place where a .cube file has it.
pub proof fn no_color_is_skipped(grid: Grid, red: Size, green: Size, blue: Size) {
  require red < grid.steps, green < grid.steps, blue < grid.steps
  claim grid.position(red, green, blue) < grid.size()
  claim every channel, drive in grid.signal(grid.position(red, green, blue)) {
    grid.is_step(drive, [red, green, blue][channel])
  }

  splits(green, blue, grid.steps)
}

pub proof fn no_color_is_repeated(grid: Grid, earlier: Size, later: Size) {
  require earlier < later < grid.size()
  claim grid.signal(earlier) != grid.signal(later)
}

proof fn splits(low: Int, high: Int, steps: Steps) {
  require 0 <= low < steps, high >= 0
  claim (low + steps * high) % steps == low and (low + steps * high) / steps == high
}

test "a grid runs from black to white, with red changing fastest" {
  grid = Grid { steps: 3 }
  expect grid.size() == 27
  expect grid.signal(0) == [0, 0, 0]
  expect grid.signal(1) == [32_768, 0, 0]
  expect grid.signal(15) == [0, 65_535, 32_768]
  expect grid.signal(26) == [65_535, 65_535, 65_535]
}

test "the largest grid samples every 8-bit level" {
  for level in 0..256 { expect Grid { steps: 256 }.signal(level)[0] == level * 257 }
}
