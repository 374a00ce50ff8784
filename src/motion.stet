// Where the rotor's center has to be as it turns, and how well it then fits the guide.
import math { pi, tau }
import vectors { vec2 }
import ./geometry { Point, direction }
import ./rotor { Rotor }

// How far the rotor may stand off a side of the guide or cross it, in millimeters.
pub const tolerance = 0.000001

// A turn is followed in steps of a quarter of a degree.
pub const steps_per_turn = 1440

// Where the rotor's center is, and the angle at which its first corner points.
pub data Pose { center: Point, heading: F64 }

// Returns where a point of the rotor is in this pose.
pub fn Pose.place(self, point: Point) -> Point { @center + point.rotate(direction(@heading)) }

// The rotor starts with its first corner up, and turns clockwise, as a drill does.
fn heading_at(moment: F64) -> F64 { pi / 2.0 - tau * moment / F64(steps_per_turn) }

// Returns the gap between the rotor and each side, which is negative where it crosses one.
fn gaps(rotor: Rotor, pose: Pose) -> List<F64> {
  inradius = rotor.guide.inradius()
  rotor.guide.side_angles().map(angle => {
    inradius - pose.center.dot(direction(angle)) - rotor.extent(angle - pose.heading)
  })
}

// Touching two sides fixes the center, and the rotor's shape then makes it touch the rest. These
// are the bottom side and the one most nearly square to it, which keeps rounding small.
fn solve_pose(rotor: Rotor, heading: F64) -> Pose {
  inradius = rotor.guide.inradius()
  y = rotor.extent(rotor.guide.side_angle(0) - heading) - inradius
  angle = rotor.guide.side_angle((rotor.guide.sides + 2) / 4)
  x = (inradius - rotor.extent(angle - heading) - y * angle.sin()) / angle.cos()
  Pose { center: vec2(x, y), heading }
}

// Returns the rotor's pose at any moment, which is counted in steps from the start of the turn.
pub fn pose_at(rotor: Rotor, moment: F64) -> Pose { solve_pose(rotor, heading_at(moment)) }

fn is_snug(rotor: Rotor, pose: Pose) -> Bool {
  gaps(rotor, pose).all(gap => -tolerance <= gap <= tolerance)
}

// Returns the rotor's pose at each step of one turn. The last is the first again, a turn later.
pub fn solve_turn(rotor: Rotor) -> List<Pose> {
  claim result.size == steps_per_turn + 1
  claim every pose in result { is_snug(rotor, pose) }

  poses = List.filled_by(steps_per_turn + 1, step => pose_at(rotor, F64(step)))
  if not poses.all(pose => is_snug(rotor, pose)) { panic("the rotor doesn't fit its guide") }
  poses
}

// Returns the farthest that the rotor's center gets from the guide's.
pub fn wander(poses: [Pose]) -> F64 {
  var farthest = 0.0
  for pose in poses { farthest = max(farthest, pose.center.length()) }
  farthest
}

// Bounds the acceleration, in millimeters per step squared, of any point within `radius` of the
// rotor's center. That goes for a point of the rotor, and for one of the plate as the rotor sees
// it.
pub fn bend(poses: [Pose], radius: F64) -> F64 {
  var speed = 0.0, swerve = 0.0
  for step in 2..poses.size {
    earlier = poses[step - 1].center - poses[step - 2].center
    later = poses[step].center - poses[step - 1].center
    speed = max(speed, later.length())
    swerve = max(swerve, (later - earlier).length())
  }

  // These are the centrifugal and Coriolis accelerations, and the center's own. Doubling them
  // allows for what happens between the steps.
  spin = tau / F64(steps_per_turn)
  2.0 * (radius * spin * spin + 2.0 * speed * spin + swerve)
}
