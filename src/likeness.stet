// How near two colors have to be, to look the same. The bound doesn't depend on either screen, so
// a very bright one can't loosen it.
import big { Integer }
import ./curve { full_light }
import ./exact { ExactColor, FineColor }
import ./matrix { Color, Coordinate, units_per_candela }

// 1 cd/m², in a Color's units.
pub const candela = units_per_candela * full_light

// Each of X, Y and Z is within 0.1% of what's wanted, or within 0.01 cd/m².
pub spec fn looks_same(wanted: ExactColor, shown: Color) -> Bool {
  every axis in 0..3 {
    (goal, got) = (wanted.along(axis), shown[axis] * wanted.divisor)
    error = max(got - goal, goal - got)
    1000 * error <= max(goal, -goal) or 100 * error <= candela * wanted.divisor
  }
}

pub fn is_match(wanted: Color, shown: Color) -> Bool {
  claim result == looks_same(exact.of_color(wanted), shown)

  [0, 1, 2].all(axis => is_near(wanted[axis], shown[axis]))
}

pub fn is_near(wanted: Coordinate, shown: Coordinate) -> Bool {
  (shown - wanted).abs() <= max(wanted.abs() / 1000, candela / 100)
}

pub fn is_fine_match(wanted: FineColor, shown: Color) -> Bool {
  claim result == looks_same(wanted.exact(), shown)

  [0, 1, 2].all(axis => is_fine_near(wanted.xyz[axis], wanted.divisor, shown[axis]))
}

// What's wanted is to be divided by the divisor.
pub fn is_fine_near(wanted: Integer, divisor: Integer, shown: Coordinate) -> Bool {
  error = divisor.mul_int(shown).sub(wanted).abs()
  error.compare(divisor.mul_int(candela / 100)) <= 0
    or error.mul_int(1000).compare(wanted.abs()) <= 0
}

expect candela == 10_000_000_000_000

test "a color may be off by 0.1%, or by 0.01 cd/m² if that's more" {
  (level, allowed) = each((200 * candela, candela / 5), (2 * candela, candela / 100))
  axis = each(0..3)
  direction = each(-1, 1)
  wanted: Color = [level; 3]
  fine = FineColor([Integer.from_int(7 * level); 3], 7)
  var shown = copy wanted
  shown[axis] += direction * allowed
  expect is_match(wanted, shown) and is_fine_match(fine, shown)
  shown[axis] += direction
  expect not is_match(wanted, shown) and not is_fine_match(fine, shown)
}
