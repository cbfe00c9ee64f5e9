// What a colorimeter read. Readings are kept in fixed point and not as floats, so that repeats add
// up exactly, and two means that are equal come out equal.

// CIE X, Y and Z, each in Units.
pub data Reading { x: Units, y: Units, z: Units }

// An amount of light in cd/m², in fixed point with twelve decimal places.
pub type Units = Int where -max_units <= it <= max_units

pub const reading_units_per_candela = 1_000_000_000_000

// This is far more than a profile can hold, and leaves room to subtract one reading from another.
const max_units = 1_000_000 * reading_units_per_candela

type MeasuredCandelas = Decimal(12)

// One of a reading's numbers, as a file gives it. Any further decimal places are rounded.
pub data Cell { units: Units }

pub Cell is Shown {
  fn text(self) -> Text { MeasuredCandelas.units(@units).text() }
}

pub Cell is FromText {
  misfit = "must be a number from -1,000,000 to 1,000,000"

  fn read(text: Str) -> Cell? {
    candelas = try MeasuredCandelas.from_float(try text.to_float(), :half_up)
    Cell { units: try Units.of(candelas.units) }
  }
}

type Hundredths = Decimal(2)

// Gives an amount of light in cd/m², as a message shows it.
pub fn to_two_places(units: Int) -> Text {
  hundredths = units.mul_div(100, reading_units_per_candela, :half_up) else never
  Hundredths.units(hundredths).text()
}

pub fn mean(repeats: [Units]) -> Units {
  require repeats.size > 0
  claim is_nearest(result, repeats.sum(), repeats.size)

  var total: i128 = 0
  for units in repeats { total += units }

  Units(total.div_round(repeats.size, :half_up) else never)
}

// No whole number is nearer to the fraction, and a half goes away from 0. So there's just one.
pub spec fn is_nearest(whole: Int, numerator: Int, denominator: Int) -> Bool {
  outward = 2 * (whole * denominator - numerator) * (if numerator < 0 { -1 } else { 1 })
  -denominator < outward <= denominator
}

expect Cell.read("1") == Cell { units: reading_units_per_candela }
expect Cell.read("19999.999") == Cell { units: 19_999_999_000_000_000 }
expect Cell.read("-1.26e-11") == Cell { units: -13 }
expect Cell.read("1000000") is not none
expect Cell.read("1000000.001") is none
expect mean([max_units; 10]) == max_units
expect to_two_places(-4_999_999_999) == "0.00"
expect to_two_places(-5_000_000_000) == "-0.01"
