import ./curve { Curve }

const fewest = """
  red,green,blue,X,Y,Z
  0,0,0,1,1,1
  255,0,0,42,21,3
  0,255,0,37,73,13
  0,0,255,19,8,96.00001

  """

test "the matrix is the three primaries, less the glow of black" {
  expect calibrate(fewest).matrix == Matrix {
    red: [4_100_000, 2_000_000, 200_000],
    green: [3_600_000, 7_200_000, 1_200_000],
    blue: [1_800_000, 700_000, 9_500_001],
  }
}

test "with no readings between black and full, a curve is the power law" {
  samples = calibrate(fewest).curves[each(0..3)]
  expect samples.size == 256
  expect (samples[0], samples[51], samples[255]) == (0, 2_899_119, 100_000_000)
}

test "readings may come in any order, and repeats are averaged" {
  calibration = calibrate("{fewest}100,0,0, 9, 5, 1\n50,0,0,3,2,1\n100,0,0,9,7,1\n")
  expect (calibration.curves[0][50], calibration.curves[0][100]) == (5_000_000, 25_000_000)
  expect calibration.curves[1] == calibrate(fewest).curves[1]
}

test "repeats of black and of a primary are averaged in each of X, Y and Z" {
  // Black becomes (2, 3, 4), and red (44, 25, 9).
  expect calibrate("{fewest}0,0,0,3,5,7\n255,0,0,46,29,15\n").matrix == Matrix {
    red: [4_200_000, 2_200_000, 500_000],
    green: [3_500_000, 7_000_000, 900_000],
    blue: [1_700_000, 500_000, 9_200_001],
  }
}

test "a channel that's no brighter than black is refused, however often it was read" {
  dim = "red,green,blue,X,Y,Z\n0,0,0,0.1,0.1,0.1\n255,0,0,41,21,2\n0,255,0,36,72,12\n"
  dead = "0,0,255,0.11,0.1,0.12\n".repeat(each(1..=7))
  expect calibrate("{dim}{dead}") fails MeasurementError.no_light(:blue)
}

test "a flat stretch isn't backward, however often its levels were read" {
  text = """
    red,green,blue,X,Y,Z
    0,0,0,0.1,0.1,0.1
    255,0,0,44,25.7,3.8
    0,255,0,36,72,12
    0,0,255,18,7,95

    """
  lower = "16,0,0,0.2,0.174,0.1\n".repeat(each(1..=3))
  higher = "17,0,0,0.2,0.174,0.1\n".repeat(each(1..=3))
  expect Curve(calibrate("{text}{lower}{higher}").curves[0]) succeeds
}

// A colorimeter's reading, in cd/m².
type Measured = Decimal(3)

// One row of red for each reading, with the same value in X, Y and Z.
fn red_rows(level: Level, thousandths: [Int]) -> Text {
  thousandths.map(Measured.units).map(value => "{level},0,0,{value},{value},{value}\n").join("")
}

// What a build makes of these rows, or why it refuses them.
fn outcome(rows: Str) -> Text {
  text = "red,green,blue,X,Y,Z\n0,255,0,36,72,12\n0,0,255,18,7,95\n{rows}"
  built = calibrate(text) catch e { return "{e}" }
  "{built.matrix} {built.curves}"
}

test "repeats act exactly as one reading of their mean" (
  black: u8,
  rises: [u16; 3],
  errors: [List<i8>; 4],
) {
  // A dead channel is on the edge of being refused, and a range of 25.6 cd/m² puts many shares on
  // the edge between two samples.
  range = each(0, 25_600, Int(rises[2]))
  var once = "", repeated = ""
  for at, (level, rise) in [(0, 0), (16, Int(rises[0])), (17, Int(rises[1])), (255, range)] {
    mean = black + rise
    readings = errors[at].map(error => mean + error) + [mean - errors[at].sum(error => Int(error))]
    once += red_rows(level, [mean])
    repeated += red_rows(level, readings)
  }

  expect outcome(repeated) == outcome(once)
}

test "a screen that follows the power law gets it back, whichever levels were read" (
  levels: List<u8>,
) {
  var text = "{fewest}"
  for level in levels { text += "{level},0,0,1,{1.0 + 20.0 * power_law(level)},1\n" }

  for level, sample in calibrate(text).curves[0] {
    // The sample is rounded by up to half a unit. So is the reading below it, and that error grows
    // with the curve's slope.
    below = Int(levels.filter(each => 0 < each <= level).max() else u8(max(level, 1)))
    growth = (F64(level) / F64(below)).pow(1.2)
    expect (F64(sample) - 1e8 * power_law(level)).abs() <= 0.5 + 0.5 * growth
  }
}

fn power_law(level: Int) -> F64 { (F64(level) / 255.0).pow(2.2) }

test "patches that mix channels are counted, and change nothing" {
  expect calibrate("{fewest}255,255,255,95,100,108\n9,9,0,1,1,1\n")
    == Calibration { ..calibrate(fewest), unused_patches: 2 }
}

test "readings that run backward make a curve that's refused" {
  rows = each("100,0,0,9,6,1\n200,0,0,9,5.999,1", "9,0,0,1,0.99,1", "250,0,0,42,21.01,3")
  expect Curve(calibrate("{fewest}{rows}").curves[0]) fails :backward(_, _)
}

test "a dip counts if it reaches a sample's eighth decimal place" {
  dipping = "{fewest}100,0,0,9,6,1\n101,0,0,9,"
  expect Curve(calibrate("{dipping}5.9999998,1").curves[0]) fails :backward(102, 256)
  expect Curve(calibrate("{dipping}5.99999998,1").curves[0]) succeeds
}

test "a curve runs backward only if its readings do" (
  readings: Map<u8, u8>,
  is_rising: Bool,
  channel: Channel,
) {
  levels = readings.keys().filter(level => 0 < level < 255).sorted()
  var lights = levels.map(level => Int(readings[level]) % 23)
  if is_rising { lights.sort() }

  // Each channel's luminance runs from 1 to 21.
  var text = fewest.replace("37,73,", "37,21,").replace("19,8,", "19,21,")
  for at, level in levels {
    sent = Channel.all.map(each => if each == channel { "{level}" } else { "0" })
    text += "{sent.join(",")},0,{lights[at]},0\n"
  }

  samples = calibrate(text).curves[Int(channel)]
  expect samples.is_sorted() == (lights.is_sorted() and lights.all(light => 1 <= light <= 21))
  for at, level in levels { expect samples[level] == (lights[at] - 1) * 5_000_000 }
}

test "measurements that can't describe a screen are refused" {
  expect calibrate("red,green,blue,X,Y,Z") fails MeasurementError.no_black
  expect calibrate(fewest.replace("0,255,0", "0,254,0")) fails MeasurementError.no_full_level(
    :green
  )
  expect calibrate(fewest.replace("19,8,", "19,1,")) fails MeasurementError.no_light(:blue)
  expect calibrate(fewest.replace("42", "21476")) fails MeasurementError.too_large(:red)
  expect calibrate("{fewest}5,0,0,1,1e6,1") fails MeasurementError.too_large(:red)
}

test "a cell that isn't a level or a number is refused, with its line" {
  row = each(
    "256,0,0,1,1,1",
    "-1,0,0,1,1,1",
    "5,0,0,1,NaN,1",
    "5,0,0,inf,1,1",
    "5,0,0,1,,1",
    "5,0,0,1,1e300,1",
  )
  expect calibrate("{fewest}{row}") fails csv.RecordError { line: 6, .. }
}

// Each row changes the profile, and the later ones could go missing without a refusal.
fn telling_rows() -> List<Text> {
  fewest.lines().map(row => copy row) + ["64,0,0,3,2,1", "128,0,0,9,6,1", "192,0,0,21,12,2"]
}

table Note | typed: Str {
  empty    | ""
  word     | "warm"
  ditto    | `"`
  quoted   | `"warm, 27"" screen"`
  opening  | `"warm`
  closing  | `27"`
}

table Break | typed: Str {
  lf        | "\n"
  cr_lf     | "\r\n"
  cr        | "\r"
}

test "whatever the notes hold, every row is read or the file is refused" (
  notes: [Note; 2],
  ending: Break,
) {
  // The rows from the first note to the second end in the same way.
  rows = telling_rows()
  first = each(0..7)
  second = each(first + 1..8)
  var text = ""
  for at, row in rows {
    note = if at == first { notes[0] } else if at == second { notes[1] } else { Note.empty }
    text += "{row},{note.typed}{if first <= at < second { ending.typed } else { "\n" }}"
  }

  built = calibrate(text) catch _ { return }
  expect built == calibrate(rows.join("\n"))
}

test "a line break in any cell is refused, with the line where the first such cell opens" (
  inside: Break,
  has_cr_lf: Bool,
  has_blank_lines: Bool,
  is_closed: Bool,
) {
  (row, column) = (each(0..7), each(0..7))
  ending = if has_cr_lf { "\r\n" } else { "\n" }
  var text = "\u{feff}", line = 0
  for at, plain in telling_rows() {
    if has_blank_lines { text += ending }
    var cells = plain.split(',').map(cell => "\"{cell}\"") + ["{Note.quoted.typed}"]
    if at == row { line = text.count("\n") + 1 }
    if at == row or at == 7 {
      cells[column] = "\"1{inside.typed}{if is_closed { "\"" } else { "" }}"
    }

    text += "{cells.join(",")}{ending}"
  }

  message = {
    _ = calibrate(text)
    "it was built"
  } catch e {
    "{e}"
  }

  expect message
    == "a cell can't hold a line break, but the quote on line {line} isn't closed there"
}
