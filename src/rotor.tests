import ./geometry { Sides }
import ./motion

const square = Polygon { sides: 4, side_length: 20.0 }

test "a square's rotor is the Reuleaux triangle" {
  rotor = Rotor.new(square, 0)
  corners = [0.0, 1.0, 2.0].map(third => direction(tau * third / 3.0).scale(20.0 / 3.0.sqrt()))
  for arc in rotor.arcs {
    expect corners.any(corner => (arc.center - corner).length() < 1e-9)
    expect arc.radius == 0.0 or arc.radius.is_near(20.0, 1e-9)
  }
}

test "a triangle's rotor is a lens as long as the triangle is high" {
  rotor = Rotor.new(Polygon { sides: 3, side_length: 2.0 }, 0)
  expect (rotor.extent(0.0) + rotor.extent(pi)).is_near(3.0.sqrt(), 1e-12)
}

test "a fully rounded rotor is the inscribed circle" {
  for arc in Rotor.new(square, 100).arcs {
    expect arc.center.length() < 1e-9 and arc.radius.is_near(10.0, 1e-9)
  }
}

test "the outline is closed and convex" (sides: Sides, rounding: Rounding) {
  arcs = Rotor.new(Polygon { sides, side_length: 20.0 }, rounding).arcs
  for index, arc in arcs {
    expect arc.radius >= 0.0
    expect (arc.end() - arcs[(index + 1) % arcs.size].start()).length() < 1e-9
  }
}

// An arc that's slid along the outline still fits at its middle, and is at its worst at its ends.
test "the fit is refused if one arc is just past the tolerance, even only at its ends" (
  sides: Sides,
  rounding: Rounding,
  which: u16,
) {
  var rotor = Rotor.new(Polygon { sides, side_length: 20.0 }, rounding)
  half_turned = pi / F64(rotor.arcs.size)
  flaw = 1.01 * motion.tolerance * each(1.0, -1.0)
  edit arc = rotor.arcs[Int(which) % rotor.arcs.size]
  if each(true, false) {
    arc.radius += flaw
  } else {
    arc.center += arc.from.rotate(direction(half_turned + pi / 2.0)).scale(flaw / half_turned.sin())
  }

  expect not motion.fits_all_round(rotor)
}
