// The colors that a table samples: a cube with the same evenly spaced steps along each channel.
import ./curve { Drive, full_drive }
import ./screen { Signal }

// These are the sizes that a .cube file may have.
pub type Steps = Int where 2 <= it <= 256

pub data Grid { steps: Steps }

pub fn Grid.size(self) -> Int { @steps * @steps * @steps }

// Red changes fastest, and blue slowest.
pub fn Grid.signal(self, index: Size) -> Signal {
  [@drive(index), @drive(index / @steps), @drive(index / @steps / @steps)]
}

fn Grid.drive(self, position: Size) -> Drive {
  last = @steps - 1
  Drive((position % @steps * full_drive + last / 2) / last)
}

test "a grid runs from black to white, with red changing fastest" {
  grid = Grid { steps: 3 }
  expect grid.size() == 27
  expect grid.signal(0) == [0, 0, 0]
  expect grid.signal(1) == [32_768, 0, 0]
  expect grid.signal(15) == [0, 65_535, 32_768]
  expect grid.signal(26) == [65_535, 65_535, 65_535]
}

test "the largest grid samples every 8-bit level" {
  for level in 0..256 { expect Grid { steps: 256 }.signal(level)[0] == level * 257 }
}
