// How near two colors have to be, to look the same. The bound doesn't depend on either screen, so
// a very bright one can't loosen it.
import big { Integer }
import ./big_amount { BigColor }
import ./curve { full_light }
import ./matrix { Coordinate, QuickColor, units_per_candela }
import ./spec_amount { SpecColor }

// 1 cd/m², in a QuickColor's units.
pub const candela = units_per_candela * full_light

// Each of X, Y and Z is within 0.1% of what's wanted, or within 0.01 cd/m².
pub spec fn looks_same(wanted: SpecColor, shown: QuickColor) -> Bool {
  every axis in 0..3 {
    (goal, got) = (wanted.along(axis), shown[axis] * wanted.divisor)
    error = max(got - goal, goal - got)
    1000 * error <= max(goal, -goal) or 100 * error <= candela * wanted.divisor
  }
}

pub fn is_match(wanted: QuickColor, shown: QuickColor) -> Bool {
  claim result == looks_same(spec_amount.of_color(wanted), shown)

  [0, 1, 2].all(axis => is_near(wanted[axis], shown[axis]))
}

pub fn is_near(wanted: Coordinate, shown: Coordinate) -> Bool {
  (shown - wanted).abs() <= max(wanted.abs() / 1000, candela / 100)
}

pub fn is_big_match(wanted: BigColor, shown: QuickColor) -> Bool {
  claim result == looks_same(wanted.to_spec(), shown)

  [0, 1, 2].all(axis => is_big_near(wanted.xyz[axis], wanted.divisor, shown[axis]))
}

// What's wanted is to be divided by the divisor.
pub fn is_big_near(wanted: Integer, divisor: Integer, shown: Coordinate) -> Bool {
  error = divisor.mul_int(shown).sub(wanted).abs()
  error.compare(divisor.mul_int(candela / 100)) <= 0
    or error.mul_int(1000).compare(wanted.abs()) <= 0
}

expect candela == 10_000_000_000_000

test "a color may be off by 0.1%, or by 0.01 cd/m² if that's more" {
  (level, allowed) = each((200 * candela, candela / 5), (2 * candela, candela / 100))
  axis = each(0..3)
  direction = each(-1, 1)
  wanted: QuickColor = [level; 3]
  big_wanted = BigColor([Integer.from_int(7 * level); 3], 7)
  var shown = copy wanted
  shown[axis] += direction * allowed
  expect is_match(wanted, shown) and is_big_match(big_wanted, shown)
  shown[axis] += direction
  expect not is_match(wanted, shown) and not is_big_match(big_wanted, shown)
}
