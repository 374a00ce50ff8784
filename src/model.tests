// Slow models of the cut, and of how far a tip goes. They share just the rotor's shape with the
// real code, and have their own poses and their own idea of what's in the hole. The two that are
// passed the job's poses are the exception.
import math { pi }
import vectors { vec2 }
import ./geometry { Point, Polygon }
import ./motion { Pose }
import ./rotor { Rotor }
import ./tip { Millimeters, Tip, TipStep }

const steps = 1440

fn unit(angle: F64) -> Point { vec2(angle.cos(), angle.sin()) }

fn outward(sides: Int, side: Int) -> F64 { 2.0 * pi * F64(side) / F64(sides) - pi / 2.0 }

// How far a point is past the nearest side, which is negative if it's inside.
pub fn past_sides(polygon: Polygon, point: Point) -> F64 {
  var farthest = -F64.infinity()
  for side in 0..polygon.sides {
    farthest = max(farthest, point.dot(unit(outward(polygon.sides, side))))
  }

  farthest - polygon.side_length / 2.0 / (pi / F64(polygon.sides)).tan()
}

// Where the first corner points after some share of a turn.
pub fn heading_after(turns: F64) -> F64 { pi / 2.0 - 2.0 * pi * turns }

// The rotor's center is where the pushes of all the sides balance.
pub fn center_after(rotor: Rotor, turns: F64) -> Point {
  var center = vec2(0.0, 0.0)
  for side in 0..rotor.guide.sides {
    angle = outward(rotor.guide.sides, side)
    push = 2.0 * rotor.extent(angle - heading_after(turns)) / F64(rotor.guide.sides)
    center -= unit(angle).scale(push)
  }

  center
}

// The farthest that a tip is seen past the hole's sides in a turn, as the rotor rattles. The shifts
// that the play allows fill a small polygon of the guide's shape, so this tries each of its
// corners.
pub fn rattled_past_sides(rotor: Rotor, hole: Polygon, play: F64, tip: Tip) -> F64 {
  half_side = pi / F64(hole.sides)
  var farthest = -F64.infinity()

  // A prime number of moments puts them between the steps.
  for moment in 0..1009 {
    turns = F64(moment) / 1009.0
    along = unit(heading_after(turns) + tip.degrees.to_radians())
    at = center_after(rotor, turns) + along.scale(tip.distance)
    for side in 0..hole.sides {
      shift = unit(outward(hole.sides, side) + half_side).scale(play / half_side.cos())
      farthest = max(farthest, past_sides(hole, at + shift))
    }
  }

  farthest
}

// The farthest that a tip is seen past the hole's sides in these poses, with no play.
pub fn stepped_past_sides(poses: [Pose], hole: Polygon, tip: Tip) -> F64 {
  poses.map(pose => past_sides(hole, pose.place(tip.point()))).max() else panic("a turn has poses")
}

// How far a point is from the nearest point of a polygon, which is 0 if it's inside.
fn distance_from(corners: [Point], point: Point) -> F64 {
  var nearest = F64.infinity(), is_inside = true
  for index, start in corners {
    side = corners[(index + 1) % corners.size] - start
    share = ((point - start).dot(side) / side.length_squared()).clamp(0.0, 1.0)
    nearest = min(nearest, (point - start - side.scale(share)).length())
    if side.cross(point - start) < 0.0 { is_inside = false }
  }

  if is_inside { 0.0 } else { nearest }
}

// Closes in on the top of a hump that's between these two shares of a turn.
fn peak(from: F64, to: F64, height: fn(F64) -> F64) -> F64 {
  var low = from, high = to
  for _ in 0..40 {
    third = (high - low) / 3.0
    if height(low + third) < height(high - third) { low += third } else { high -= third }
  }

  height(low)
}

// The farthest that a tip is seen from the hole in a turn, with the rotor in any corner of its
// play. This looks at many moments, and then more closely around the worst of them.
pub fn rattled_distance(rotor: Rotor, hole: Polygon, play: F64, tip: Tip) -> F64 {
  half_side = pi / F64(hole.sides)
  spokes = List.filled_by(hole.sides, side => unit(outward(hole.sides, side) + half_side))
  corners = spokes.map(spoke => spoke.scale(hole.side_length / 2.0 / half_side.sin()))
  shifts = spokes.map(spoke => spoke.scale(play / half_side.cos()))
  turns = List.filled_by(1009, moment => F64(moment) / 1009.0)
  seen = turns.map(share => distance_after(rotor, corners, shifts, tip, share))
  var farthest = 0.0
  for moment in List.filled_by(1009, moment => moment).sorted_by(moment => -seen[moment])[..8] {
    (from, to) = (turns[moment] - 1.0 / 1009.0, turns[moment] + 1.0 / 1009.0)
    closer = peak(from, to, share => distance_after(rotor, corners, shifts, tip, share))
    farthest = max(farthest, max(seen[moment], closer))
  }

  farthest
}

fn distance_after(rotor: Rotor, corners: [Point], shifts: [Point], tip: Tip, turns: F64) -> F64 {
  along = unit(heading_after(turns) + tip.degrees.to_radians())
  at = center_after(rotor, turns) + along.scale(tip.distance)
  shifts.map(shift => distance_from(corners, at + shift)).max() else panic("a hole has corners")
}

// Rounds a tip by hand: reads its printed distance, and takes off what's over a whole step.
pub fn rounded_down(tip: Tip, step: TipStep) -> Tip {
  exact = Millimeters.read("{tip.distance}") else panic("{tip} isn't in whole micrometers")
  over = Millimeters.units(exact.units % step.units)
  Tip.read("{exact - over}@{tip.degrees}") else panic("{tip} can't be typed in")
}

// A cutting edge's root and direction at each step. Between two steps, a point that it watches is
// less than `slack` from a straight line.
pub type Track { places: List<(Point, Point)>, length: F64, slack: F64 }

pub fn Track.new(rotor: Rotor, tip: Tip) -> Track {
  places = List.filled_by(steps + 1, step => {
    turns = F64(step) / F64(steps)
    (center_after(rotor, turns), unit(heading_after(turns) + tip.degrees.to_radians()))
  })

  // The center swings around the centers of the arcs, so the farthest of those sets the scale.
  swing = rotor.arcs.map(arc => arc.center.length()).max() else panic("a rotor has arcs")
  Track { places, length: tip.distance, slack: 1e-5 * (tip.distance + 2.0 * swing) + 1e-7 }
}

// The first step in which an edge may pass over a point, and the first in which one certainly does.
pub data Passes { possible: Int, certain: Int }

// This stands for no step at all.
pub const no_step = steps + 1

pub fn first_passes(tracks: [Track], point: Point) -> Passes {
  var possible = no_step, certain = no_step
  for track in tracks {
    Track { length, slack, .. } = track
    var last_x = 0.0, last_y = 0.0
    for step, (root, along) in track.places {
      if step >= certain or length == 0.0 { break }
      x = along.x * (point.x - root.x) + along.y * (point.y - root.y)
      y = along.x * (point.y - root.y) - along.y * (point.x - root.x)
      if step > 0 and (y < slack or last_y < slack) and (y > -slack or last_y > -slack) {
        // Only the part of the straight move that's within `slack` of the edge's line can matter.
        (from, to) = if y == last_y {
          (0.0, 1.0)
        } else {
          ((-slack - last_y) / (y - last_y), (slack - last_y) / (y - last_y))
        }

        one = last_x + (x - last_x) * from.clamp(0.0, 1.0)
        other = last_x + (x - last_x) * to.clamp(0.0, 1.0)
        (near, far) = (min(one, other), max(one, other))
        if far > -slack and near < length + slack { possible = min(possible, step) }
        if y * last_y < 0.0 and near > slack and far < length - slack { certain = step }
      }

      last_x = x
      last_y = y
    }
  }

  Passes { possible, certain }
}

// A second model of the cut, which watches one point from the rotor's own point of view. The point
// is cut if it's on the edge, or passes from one side to the other, between the center and the tip.
// This returns by how much it does at best, in millimeters, which is negative for a miss.
//
// `first_passes` is only certain of a point that changes sides, so it may leave one in doubt that's
// exactly on the edge as the turn starts and ends. This one settles those, but doesn't say in which
// step a point is cut.
pub fn deepest_pass(poses: [Pose], tip: Tip, point: Point) -> F64 {
  var deepest = -F64.infinity(), previous: Point? = none
  for pose in poses {
    angle = -pose.heading - tip.degrees.to_radians()
    seen = (point - pose.center).rotate(unit(angle))
    if seen.y.abs() < 1e-9 { deepest = max(deepest, min(seen.x, tip.distance - seen.x)) }
    if previous is some(last) and (last.y < 0.0) != (seen.y < 0.0) {
      along = last.x + (seen.x - last.x) * last.y / (last.y - seen.y)
      deepest = max(deepest, min(along, tip.distance - along))
    }

    previous = seen
  }

  deepest
}
