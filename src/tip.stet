// Where a cutting tip sits on the rotor.
import vectors { vec2 }
import ./geometry { Point, direction }

// `distance` is in millimeters from the rotor's center, and `degrees` go counterclockwise from its
// first corner. It's written as DISTANCE@DEGREES, with every digit that it has, so a tip that's
// printed and typed back in is the same tip.
pub data Tip { distance: F64, degrees: F64 }

pub Tip is Shown, FromText {
  misfit = "must be MM@DEGREES, as in 11.5@120, with an angle from -360 to 360"

  fn text(self) -> Text { "{@distance}@{@degrees}" }

  fn read(text: Str) -> Tip? {
    (before, after) = text.cut('@')
    distance = try before.to_float()
    degrees = try (try after).to_float()
    if not (distance.is_finite() and distance >= 0.0 and degrees.abs() <= 360.0) { return none }
    Tip { distance, degrees }
  }
}

// In radians. Degrees that differ by a whole turn give the same angle, to the last bit.
pub fn Tip.angle(self) -> F64 { @degrees.floor_mod(360.0).to_radians() }

// Whether the angles differ by whole turns. Typed ones such as 0.1 and -359.9 don't leave the same
// remainder as floats, but their difference rounds to exactly 360.
pub fn Tip.shares_angle(self, other: Tip) -> Bool { (@degrees - other.degrees) % 360.0 == 0.0 }

// The tip's position in the rotor's own coordinates. At distance 0, its angle makes no difference.
pub fn Tip.point(self) -> Point {
  if @distance == 0.0 { vec2(0.0, 0.0) } else { direction(@angle()).scale(@distance) }
}

// An exact length, whose units are micrometers.
pub type Millimeters = Decimal(3)

// The finest step that the machinist can measure.
pub type TipStep = Millimeters where 0.001 <= it <= 1, "must be from 0.001 to 1 mm"

pub const finest_step: TipStep = 0.001

// The distance is a whole number of steps, as nearly as a float can be.
pub spec fn Tip.is_on_step(self, step: TipStep) -> Bool {
  any count: Int { identical(@distance, F64(count * step.units) / 1000.0) }
}

pub spec fn are_on_step(tips: [Tip], step: TipStep) -> Bool {
  every tip in tips { tip.is_on_step(step) }
}

// Returns the tip that's `count` steps from the rotor's center. Multiplying in micrometers keeps
// stray digits out of its distance.
pub fn Tip.at_steps(count: Int, step: TipStep, degrees: F64) -> Tip {
  claim result.is_on_step(step)

  Tip { distance: F64(count * step.units) / 1000.0, degrees }
}

test "a tip on a step is printed with just the digits of that multiple" (step: TipStep, n: u32) {
  exact = Millimeters.units(Int(n) * step.units).text().without_trailing_zeros()
  expect "{Tip.at_steps(n, step, 7.25)}" == "{exact}@7.25"
}

test "a tip in whole micrometers reads back as it's printed" (micrometers: u32, millidegrees: u32) {
  tip = Tip { distance: F64(micrometers) / 1000.0, degrees: F64(millidegrees % 360_000) / 1000.0 }
  expect Tip.read("{tip}") == tip
}

// A suggestion may keep the machinist's own angle, which can have any digits at all.
test "any tip that can be typed reads back as it's printed" (distance: F64, degrees: F64) {
  tip = Tip { distance: distance.abs(), degrees: each(degrees % 360.0, 1.0 / degrees % 360.0) }
  if tip.distance.is_finite() and tip.degrees.is_finite() { expect Tip.read("{tip}") == tip }
}

test "angles are shared just if they're typed whole turns apart" (drawn: u64, places: u8) {
  scale = 10.pow(Int(places) % 13)
  units = Int(drawn % u64(360 * scale))
  at = Tip { distance: 1.0, degrees: F64(units) / F64(scale) }
  for off in -1..=1 {
    other = Tip { distance: 2.0, degrees: F64(units + off - each(0, 360) * scale) / F64(scale) }
    expect at.shares_angle(other) == (off == 0) and other.shares_angle(at) == (off == 0)
  }
}

test "a malformed tip is refused" {
  expect Tip.read(each("", "5", "5@", "@5", "-1@0", "5@361", "nan@0", "inf@0", "5@nan", "1@2@3"))
    is none
}
