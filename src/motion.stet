// Where the rotor's center has to be as it turns, and how well it then fits the guide.
import math { pi, tau }
import vectors { vec2 }
import ./geometry { Point, Polygon, direction }
import ./rotor { Rotor }

// How far the rotor may stand off a side of the guide or cross it, in millimeters. The claims
// on tips spell out this figure, which README.md promises, so that a change here fails their
// proofs.
pub const tolerance = 0.000001

// A turn is followed in steps of a quarter of a degree. The claims on drilling spell this out too.
pub const steps_per_turn = 1440

// The rotor turns by this many radians in a step.
const spin = tau / F64(steps_per_turn)

// Where the rotor's center is, and the angle at which its first corner points.
pub data Pose { center: Point, heading: F64 }

// Returns where a point of the rotor is in this pose.
pub fn Pose.place(self, point: Point) -> Point { @center + point.rotate(direction(@heading)) }

// The rotor starts with its first corner up, and turns clockwise, as a drill does.
fn heading_at(moment: F64) -> F64 { pi / 2.0 - tau * moment / F64(steps_per_turn) }

// Returns the gap between the rotor and each side, which is negative where it crosses one.
fn gaps(rotor: Rotor, pose: Pose) -> List<F64> {
  inradius = rotor.guide.inradius()
  rotor.guide.side_angles().map(angle => {
    inradius - pose.center.dot(direction(angle)) - rotor.extent(angle - pose.heading)
  })
}

// Returns the point that's `along(angle)` out toward each of two sides, which face those angles.
// These are the bottom side and the one most nearly square to it, which keeps rounding small.
fn from_two_sides(guide: Polygon, along: fn(F64) -> F64) -> Point {
  y = -along(guide.side_angle(0))
  angle = guide.side_angle((guide.sides + 2) / 4)
  vec2((along(angle) - y * angle.sin()) / angle.cos(), y)
}

// Touching two sides fixes the center, and the rotor's shape then makes it touch the rest.
fn solve_pose(rotor: Rotor, heading: F64) -> Pose {
  inradius = rotor.guide.inradius()
  center = from_two_sides(rotor.guide, angle => inradius - rotor.extent(angle - heading))
  Pose { center, heading }
}

// A turn has a phase for each arc, while that arc is on the bottom side. Sides are a whole number
// of arcs apart, so every side keeps to one arc for a phase. Returns the heading at a share of one.
fn heading_in_phase(rotor: Rotor, phase: Int, share: F64) -> F64 {
  rotor.guide.side_angle(0) - tau * (F64(phase) + share) / F64(rotor.arcs.size)
}

// Returns the rotor's pose at any moment, which is counted in steps from the start of the turn.
pub fn pose_at(rotor: Rotor, moment: F64) -> Pose { solve_pose(rotor, heading_at(moment)) }

fn is_snug(rotor: Rotor, pose: Pose) -> Bool {
  gaps(rotor, pose).all(gap => -tolerance <= gap <= tolerance)
}

// Whether the rotor is snug at every heading, and not just at the steps. In a phase, each gap is a
// constant plus a sine wave of the heading. Three values fix such a curve, and it's nowhere in the
// phase more than 3.5 times the largest of these three.
pub fn fits_all_round(rotor: Rotor) -> Bool {
  for phase in 0..rotor.arcs.size {
    for sixths in [1.0, 3.0, 5.0] {
      pose = solve_pose(rotor, heading_in_phase(rotor, phase, sixths / 6.0))
      if not gaps(rotor, pose).all(gap => gap.abs() <= tolerance / 4.0) { return false }
    }
  }

  true
}

// Returns the rotor's pose at each step of one turn. The last is the first again, a turn later.
// The claims on the fit only say that it's checked here, since the prover can't follow sines.
pub fn solve_turn(rotor: Rotor) -> List<Pose> {
  claim result.size == steps_per_turn + 1
  claim every pose in result { is_snug(rotor, pose) }
  claim fits_all_round(rotor)

  poses = List.filled_by(steps_per_turn + 1, step => pose_at(rotor, F64(step)))
  if not (fits_all_round(rotor) and poses.all(pose => is_snug(rotor, pose))) {
    panic("the rotor doesn't fit its guide")
  }

  poses
}

// Returns the farthest that the rotor's center gets from the guide's.
pub fn wander(poses: [Pose]) -> F64 {
  var farthest = 0.0
  for pose in poses { farthest = max(farthest, pose.center.length()) }
  farthest
}

// Bounds on the center's motion at every moment of the turn, between the steps too. `speed` is in
// millimeters per step, and `swerve`, its acceleration, in millimeters per step squared.
pub data Pace { speed: F64, swerve: F64 }

// In a phase, the rotor's extent toward each side is a constant plus a sine wave of the heading. So
// the center is at `fixed + spoke * cos(t) + tangent * sin(t)`, t radians from the phase's middle.
// Its velocity doesn't jump between phases, since the outline has no gaps.
pub fn Pace.new(rotor: Rotor) -> Pace {
  largest_sine = (pi / F64(rotor.arcs.size)).sin()
  var speed = 0.0, swerve = 0.0
  for phase in 0..rotor.arcs.size {
    heading = heading_in_phase(rotor, phase, 0.5)
    spoke = from_two_sides(rotor.guide, angle => {
      -rotor.arc_facing(angle - heading).center.dot(direction(angle - heading))
    })

    tangent = from_two_sides(rotor.guide, angle => {
      -rotor.arc_facing(angle - heading).center.cross(direction(angle - heading))
    })

    speed = max(speed, tangent.length() + spoke.length() * largest_sine)
    swerve = max(swerve, spoke.length() + tangent.length() * largest_sine)
  }

  Pace { speed: speed * spin, swerve: swerve * spin * spin }
}

// Bounds the acceleration, in millimeters per step squared, of any point within `radius` of the
// rotor's center. That goes for a point of the rotor, and for one of the plate as the rotor sees
// it.
pub fn Pace.bend(self, radius: F64) -> F64 {
  // These are the centrifugal and Coriolis accelerations, and the center's own. A point of the
  // plate may be farther out for part of a step, by so little that it adds less than 1%.
  1.01 * (radius * spin * spin + 2.0 * @speed * spin + @swerve)
}
