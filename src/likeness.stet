// How near two colors have to be, to look the same. The bound doesn't depend on either screen, so
// a very bright one can't loosen it.
import ./curve { full_light }
import ./matrix { Color, Coordinate, units_per_candela }

// 1 cd/m², in a Color's units.
pub const candela = units_per_candela * full_light

// Each of X, Y and Z is within 0.1% of what's wanted, or within 0.01 cd/m².
pub spec fn looks_same(wanted: Color, shown: Color) -> Bool {
  every axis in 0..3 {
    error = max(shown[axis] - wanted[axis], wanted[axis] - shown[axis])
    1000 * error <= max(wanted[axis], -wanted[axis]) or 100 * error <= candela
  }
}

pub fn is_match(wanted: Color, shown: Color) -> Bool {
  claim result == looks_same(wanted, shown)

  [0, 1, 2].all(axis => is_near(wanted[axis], shown[axis]))
}

pub fn is_near(wanted: Coordinate, shown: Coordinate) -> Bool {
  (shown - wanted).abs() <= max(wanted.abs() / 1000, candela / 100)
}

expect candela == 10_000_000_000_000

test "a color may be off by 0.1%, or by 0.01 cd/m² if that's more" {
  (level, allowed) = each((200 * candela, candela / 5), (2 * candela, candela / 100))
  axis = each(0..3)
  direction = each(-1, 1)
  wanted: Color = [level; 3]
  var shown = copy wanted
  shown[axis] += direction * allowed
  expect is_match(wanted, shown)
  shown[axis] += direction
  expect not is_match(wanted, shown)
}
