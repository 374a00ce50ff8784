import ./geometry { Sides }
import ./rotor { Rounding }

const square = Polygon { sides: 4, side_length: 20.0 }

test "the Reuleaux triangle's center follows its known path" {
  poses = solve_turn(Rotor.new(square, 0))
  expect (poses[0].center - vec2(0.0, 10.0 - 20.0 / 3.0.sqrt())).length() < 1e-9

  // It's farthest out when a corner points along a diagonal.
  diagonal = 20.0 * (0.5 + 3.0.sqrt() / 6.0 - 0.5.sqrt())
  expect poses[steps_per_turn / 8].center.length().is_near(diagonal, 1e-9)
  expect wander(poses).is_near(diagonal, 1e-9)
}

// This measures points of the outline against the lines between the guide's corners, so it relies
// on neither `extent` nor `gaps`.
test "at any heading, the outline touches every side and crosses none" (
  sides: Sides,
  rounding: Rounding,
  turned: u16,
) {
  guide = Polygon { sides, side_length: 20.0 }
  rotor = Rotor.new(guide, rounding)
  pose = solve_pose(rotor, tau * F64(turned) / 65521.0)
  corners = List.filled_by(sides, corner => {
    direction(pi * F64(2 * corner - 1) / F64(sides) - pi / 2.0).scale(guide.circumradius())
  })

  for side, corner in corners {
    along = (corners[(side + 1) % sides] - corner).scale(1.0 / 20.0)
    outward = vec2(along.y, -along.x).rotate(direction(-pose.heading))
    var gap = F64.infinity()
    for arc in rotor.arcs {
      // An arc is nearest to a line at one of its ends, or where it faces the line.
      faces_side = arc.from.cross(outward) >= 0.0 and outward.cross(arc.to) >= 0.0
      nearest = if faces_side { arc.center + outward.scale(arc.radius) } else { arc.start() }
      gap = min(gap, along.cross(pose.place(nearest) - corner))
    }

    expect gap.abs() <= 1e-6
  }
}

test "every guide has a snug turn, even the largest" {
  rotor = Rotor.new(Polygon { sides: each(3..=64), side_length: 10_000.0 }, 0)
  poses = solve_turn(rotor)
  expect (poses[0].center - poses[steps_per_turn].center).length() <= tolerance
}

test "a guide of any size has a snug turn, with any rounding" (
  sides: Sides,
  rounding: Rounding,
  micrometers: u32,
) {
  side_length = 10_000.0 - F64(micrometers % 9_999_001) / 1000.0
  expect fits_all_round(Rotor.new(Polygon { sides, side_length }, rounding))
}

// `fits_all_round` and `Pace` both rely on this.
test "each side keeps to one arc for a whole phase, and then has another" (
  sides: Sides,
  phase: u16,
) {
  rotor = Rotor.new(Polygon { sides, side_length: 20.0 }, 0)
  for angle in rotor.guide.side_angles() {
    [first, last, next] = [0.000001, 0.999999, 1.000001].map(share => {
      rotor.arc_facing(angle - heading_in_phase(rotor, Int(phase), share))
    }) else panic("there are three arcs")

    expect first == last and next.from != last.from
  }
}

test "between two steps, the rotor has turned part of the way and is still snug" {
  rotor = Rotor.new(Polygon { sides: each(3, 4, 5, 64), side_length: 10_000.0 }, each(0, 40))
  pose = pose_at(rotor, 100.4)
  expect pose.heading.to_degrees().is_near(90.0 - 25.1, 1e-9)
  expect is_snug(rotor, pose)
}

// The sweep relies on this bound to know which cells an edge can't have reached between two poses.
test "no point is bent from its course by more than the bound" (
  sides: Sides,
  rounding: Rounding,
  spot: (i8, i8),
  turned: u16,
) {
  rotor = Rotor.new(Polygon { sides, side_length: 20.0 }, rounding)
  point = vec2(F64(spot.0), F64(spot.1)).scale(rotor.guide.inradius() / 50.0)
  bound = Pace(rotor).bend(point.length())
  poses = [-0.1, 0.0, 0.1].map(offset => pose_at(rotor, F64(turned) / 45.5 + offset))
  on_plate = poses[1].place(point)
  path = each(
    poses.map(pose => pose.place(point)),
    poses.map(pose => (on_plate - pose.center).rotate(direction(-pose.heading))),
  )

  // The last term is for rounding, which is all that moves a round rotor's center.
  expect (path[0] - path[1].scale(2.0) + path[2]).length() <= bound * 0.1 * 0.1 + 1e-11
}

// The path repeats for each corner. This takes many looks in each phase of one such lap, even where
// a phase is shorter than a step.
test "the center's pace is within its bounds on every guide, and comes near them" {
  sides = each(3..=64)
  rotor = Rotor.new(Polygon { sides, side_length: 20.0 }, each(0, 60))
  pace = Pace(rotor)
  tick = F64(steps_per_turn) / F64(rotor.arcs.size) / 20.0
  centers = List.filled_by(20 * sides + 2, index => pose_at(rotor, F64(index) * tick).center)
  var speed = 0.0, swerve = 0.0
  for index in 2..centers.size {
    later = centers[index] - centers[index - 1]
    speed = max(speed, later.length() / tick)
    swerve = max(swerve, (later - centers[index - 1] + centers[index - 2]).length() / tick / tick)
  }

  expect pace.speed / 2.5 < speed <= pace.speed
  expect pace.swerve / 1.5 < swerve <= pace.swerve
}

test "a rotor that's off its path isn't snug" {
  rotor = Rotor.new(square, 0)
  pose = solve_pose(rotor, 0.3)
  expect is_snug(rotor, pose)
  expect not is_snug(rotor, Pose { ..pose, center: pose.center + vec2(0.000002, 0.0) })
}
