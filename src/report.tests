import math { tau }
import vectors { vec2 }
import ./geometry { Polygon, Sides, direction }
import ./model
import ./readback { Curve, between, decimal, extent, table_curves }
import ./rotor { Rounding }
import ./setups { Setup, Spots, job_for }

fn outline_for(sides: Sides, side_length: F64, rounding: Rounding) -> Text {
  outline(Rotor(Polygon { sides, side_length }, rounding))
}

test "a length is the nearest of four places, and zero has no sign" {
  expect [1.23456, -1.23454, -0.00004, -0.0, -0.00006].map(millimeters => length(millimeters))
    == ["1.2346", "-1.2345", "0.0000", "0.0000", "-0.0001"]
}

test "the table gives the tips and the opening, with the play, but the exact guide's rotor" {
  job = job_for(hole: 19.0, play: 0.05)
  tips = [Tip { distance: 9.0, degrees: 0.0 }, Tip { distance: 1.23456, degrees: -7.5 }]
  expect sheet(job, Bit { source: :given, tips }) == """
    Sheet for your tips: --tip 9@0 --tip 1.23456@-7.5
      Opening: 4 sides of 20.1000 mm
      Start:   11.5470,0.0000
      Arc:     to -5.7735,10.0000 radius 20.0000 center -5.7735,-10.0000
      Arc:     to -5.7735,-10.0000 radius 20.0000 center 11.5470,0.0000
      Arc:     to 11.5470,0.0000 radius 20.0000 center -5.7735,10.0000

    """
}

test "a rounded lens starts where its first corner's arc ends" {
  expect outline_for(3, 20.0, 20) == """
      Start:   7.5056,1.0000
      Arc:     to -7.5056,1.0000 radius 15.0111 center 0.0000,-12.0000
      Arc:     to -7.5056,-1.0000 radius 1.1547 center -6.9282,0.0000
      Arc:     to 7.5056,-1.0000 radius 15.0111 center 0.0000,12.0000
      Arc:     to 7.5056,1.0000 radius 1.1547 center 6.9282,0.0000

    """
}

test "a round rotor is one arc from the x axis, on every guide" {
  guide = Polygon { sides: each(3..=64), side_length: each(1.0, 10_000.0) }
  radius = guide.inradius().to_fixed(4)
  expect outline(Rotor(guide, 100))
    == "  Start:   {radius},0.0000\n  Arc:     to {radius},0.0000 radius {radius} center 0.0000,0.0000\n"
}

// Each arc has its ends on its circle, and the whole goes round the center just once.
fn expect_closed(curves: [Curve]) {
  expect curves[0].start == curves[curves.size - 1].end
  var turned = 0.0
  for curve in curves {
    expect (curve.start - curve.center).length().is_near(curve.radius, 0.0002)
    expect (curve.end - curve.center).length().is_near(curve.radius, 0.0002)
    if curves.size > 1 { expect 0.0 < curve.span() < tau / 2.0 }
    turned += curve.start.cross(curve.end).atan2(curve.start.dot(curve.end)).floor_mod(tau)
  }

  if curves.size > 1 { expect turned.is_near(tau, 1e-9) }
}

// The smallest guide has arcs of only 0.00015 mm. One that rounding closed up, or turned backward,
// would be read as a whole circle.
test "every guide's table is closed, with one line for each circle and none for a sharp corner" {
  (sides, rounding) = (each(3..=64), each(0, 1, 99))
  curves = table_curves(outline_for(sides, each(1.0, 10_000.0), rounding))
  expect_closed(curves)

  // A corner's two pieces are one arc, and so are the two in the middle if the sides are even.
  circles = if sides % 2 == 0 { sides - 2 } else { sides - 1 }
  per_corner = if rounding == 0 { circles - 1 } else { circles }
  expect curves.size == per_corner * (sides - 1)
  for index, curve in curves {
    next = curves[(index + 1) % curves.size]
    expect (curve.radius, curve.center) != (next.radius, next.center)
  }

  // The first corner is at the start, or else it's the last arc.
  last = curves[curves.size - 1]
  corner = if rounding == 0 { last.end } else { last.center }
  expect corner.x > 0.0 and corner.y == 0.0
}

// A side of 20.0001 puts the Reuleaux triangle's corners on a tie between two roundings.
test "a rotor made from the table alone touches every side of the guide and crosses none" (
  sides: Sides,
  rounding: Rounding,
  size: u32,
  turned: u16,
) {
  side_length = each(1.0, 20.0001, 10_000.0 - F64(size % 99_990_001) / 10_000.0)
  guide = Polygon { sides, side_length }
  curves = table_curves(outline(Rotor(guide, rounding)))
  expect_closed(curves)

  // Its center is where the pushes of all the sides balance.
  angles = guide.side_angles()
  extents = angles.map(angle => extent(curves, angle - tau * F64(turned) / 65521.0))
  var center = vec2(0.0, 0.0)
  for side, angle in angles {
    center -= direction(angle).scale(2.0 * extents[side] / F64(sides))
  }

  for side, angle in angles {
    expect (center.dot(direction(angle)) + extents[side]).is_near(guide.inradius(), 0.001)
  }
}

fn expect_depth_is_true(job: Job, tips: [Tip]) {
  line = between(outcome(job, Trial(job, :given, tips)), "Outside: ", "\n")
  said = if line == "nothing" { 0.0 } else { decimal(between(line, "up to ", " mm past")) }
  seen = tips.map(tip => model.rattled_distance(job.rotor, job.hole, job.play, tip)).max()
    else panic("there are tips")

  // It's rounded up to a micrometer.
  expect said - 0.001 <= seen <= said + 0.000001
}

test "the depth is the farthest that any tip gets from the hole, as the rotor rattles" (
  setup: Setup,
  looseness: u8,
  spots: Spots,
) {
  job = Setup { ..setup, sides: each(3, 4, setup.sides) }.loose_job(looseness)
  expect_depth_is_true(job, spots.map(spot => spot.tip(job)))
}

// The corners matter most with few sides, and for a tip that's near a corner of the rotor.
test "the printed depth is right for a tip that follows the guide into its corners" {
  guide = Polygon { sides: each(3..=7), side_length: each(20.0, 10_000.0) }
  job = Job(Rotor(guide, each(0, 30)), guide.side_length * each(1.0, 0.7), 10, each(0.0, 0.3))
  expect_depth_is_true(job, [Tip { distance: job.rotor.extent(0.0), degrees: each(0.0, 3.0) }])
}
