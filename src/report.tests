import ./fixed
import ./fixtures { cliff, diagonal, profile_of, screen_of, table_of }
import ./matrix { Matrix }
import ./screen { Screen }

// Returns what `list_clipped` prints, without its heading and its blank line.
fn printed_clips(table: Table) -> List<Text> {
  var lines = List<Text>()
  list_clipped(table, line => if line.starts_with("#") { lines.push(line) })
  lines
}

test "each line says which channels are out of range, and how far" {
  washed_out = Matrix { red: [4, 1, 0], green: [0, 4, 0], blue: [0, 0, 4] }
  table = table_of(screen_of(diagonal(4, 4, 6)), screen_of(washed_out), 2)
  expect printed_clips(table) == [
    "#ff0000  #ff0000  green 25.00% under",
    "#0000ff  #0000ff  blue 50.00% over",
    "#ff00ff  #ff00ff  green 25.00% under, blue 50.00% over",
    "#00ffff  #00ffff  blue 50.00% over",
    "#ffffff  #ffbfff  blue 50.00% over",
  ]
  expect summary(table) == "Clipped to the second screen's range: 5 of 8 sampled colors."
}

test "the slightest clipping isn't shown as none" {
  n = i32.max_value()
  table = table_of(screen_of(diagonal(n, n, n)), screen_of(diagonal(n - 1, n, n)), 2)
  expect printed_clips(table).first() == "#ff0000  #ff0000  red <0.01% over"
}

test "every clipped entry has a line of its own, with a reason" (from: Matrix, to: Matrix) {
  if not from.is_invertible() or not to.is_invertible() { return }
  table = table_of(screen_of(from), screen_of(to), 3)
  lines = printed_clips(table)
  expect lines.size == Set.of(lines.map(line => copy line[..7])).size == table.clipped.size
  expect lines.all(line => line.ends_with("over") or line.ends_with("under"))
  expect summary(table).contains(": {lines.size} of 27 ")
}

test "a color between steps says which of X, Y and Z are off, and how far" {
  source = screen_of(diagonal(2_500_000, 8_000_000, 10_000_000))
  target = screen_of(diagonal(10_000_000, 10_000_000, 5_000_000), cliff())
  table = table_of(source, target, 2)
  var lines = List<Text>()
  list_missed(table, line => lines.push(line))
  expect lines == [
    "color    sent as  in range, but the nearest step is off by this many cd/m²",
    "#ff0000  #7f0000  X 25.00 low",
    "#00ff00  #00ff00  Y 20.00 high",
    "#ffff00  #7fff00  X 25.00 low, Y 20.00 high",
    "",
  ]
  expect table.clipped == [4, 5, 6, 7]
}

test "a color that's only off in Z says so" {
  source = screen_of(diagonal(10_000_000, 10_000_000, 9_900_000))
  target = screen_of(diagonal(10_000_000, 10_000_000, 10_000_000), cliff())
  table = table_of(source, target, 2)
  expect table.missed == [4, 5, 6, 7]
  expect missed_line(table, 4) == "#0000ff  #0000ff  Z 1.00 high"
}

test "a channel is measured against the ends of its own curve on the second screen" {
  var profile = profile_of(diagonal(1, 1, 1))
  source = Screen.from_profile(profile)
  profile.set(tags.curve(:green), fixed.encode([10_000_000, 80_000_000]))
  profile.set(tags.curve(:blue), fixed.encode([30_000_000, 60_000_000]))
  lines = printed_clips(table_of(source, Screen.from_profile(profile), 2))
  expect lines.first() == "#000000  #000000  green 10.00% under, blue 30.00% under"
  expect lines.last() == "#ffffff  #ffffff  green 20.00% over, blue 40.00% over"
}
