// The shape that turns snugly inside a regular polygon.
//
// A convex shape can turn in a regular n-gon, touching every side, just when its radius of
// curvature averages the polygon's inradius and, as a function of the direction that its outline
// faces, has no harmonics but those next to a multiple of n (Meissner, 1909). A cosine of frequency
// n - 1 qualifies, and still does if it's held constant over each of n steps per period. That makes
// an outline of circular arcs with n - 1 corners: a lens in a triangle, and the Reuleaux triangle
// in a square.
import math { pi, tau }
import vectors { vec2 }
import ./geometry { Point, Polygon, direction }

// How round the corners are, in percent. At 0 they're sharp, and at 100 the rotor is a circle.
pub type Rounding = Int where 0 <= it <= 100

// A piece of the outline, which runs counterclockwise from where it faces the unit vector `from` to
// where it faces `to`. A sharp corner is an arc with no radius.
pub data Arc { center: Point, radius: F64, from: Point, to: Point }

pub fn Arc.start(self) -> Point { @center + @from.scale(@radius) }
pub fn Arc.end(self) -> Point { @center + @to.scale(@radius) }

// The rotor's center is its origin, and its first corner lies along the x axis. Each arc turns
// through the same angle.
pub type Rotor { pub readonly guide: Polygon, pub readonly arcs: List<Arc> }

pub fn Rotor.new(guide: Polygon, rounding: Rounding) -> Rotor {
  count = guide.sides * (guide.sides - 1)
  var arcs = List<Arc>(), joint = vec2(0.0, 0.0), center_sum = vec2(0.0, 0.0)
  for index in 0..count {
    radius = arc_radius(guide, rounding, index % guide.sides)
    from = direction(tau * F64(index) / F64(count))
    to = direction(tau * F64(index + 1) / F64(count))
    arc = Arc { center: joint - from.scale(radius), radius, from, to }
    joint = arc.end()
    center_sum += arc.center
    arcs.push(arc)
  }

  middle = center_sum.scale(1.0 / F64(count))
  for edit arc in arcs { arc.center -= middle }
  Rotor { guide, arcs }
}

// The radius of the arc that's `step` arcs past the middle of a corner.
fn arc_radius(guide: Polygon, rounding: Rounding, step: Int) -> F64 {
  // Counting from the nearer corner makes a sharp one's radius exactly 0, and never just below it.
  from_corner = min(step, guide.sides - 1 - step)
  half_step = pi / F64(guide.sides)
  wave = (F64(2 * from_corner + 1) * half_step).cos() / half_step.cos()
  guide.inradius() * (1.0 - wave * F64(100 - rounding) / 100.0)
}

pub fn Rotor.corner_count(self) -> Int { @guide.sides - 1 }

// The outline as a machinist would make it, from the end of the first corner round to there again.
// Neighboring arcs of one circle are joined, and sharp corners are left out. A round rotor has no
// corner to end, so it's one arc from the x axis.
pub fn Rotor.joined_arcs(self) -> List<Arc> {
  // Neighbors meet at a tangent, so they're on one circle just if they have one radius. And
  // `arc_radius` gives those the very same number.
  first = @arcs.find_where(arc => arc.radius != @arcs[0].radius) else 0
  var joined = List<Arc>()
  for arc in @arcs[first..] + @arcs[..first] {
    if edit joined.last() is some(last) and last.radius == arc.radius {
      last.to = arc.to
    } else {
      joined.push(arc)
    }
  }

  joined.filter(arc => arc.radius > 0.0)
}

pub fn Rotor.arc_facing(self, angle: F64) -> Arc {
  index = (angle / tau * F64(@arcs.size)).floor().to_int() else panic("an angle is finite")
  @arcs[index.floor_mod(@arcs.size)]
}

// The point of the outline that faces this angle, and so would touch a wall there.
pub fn Rotor.point_facing(self, angle: F64) -> Point {
  arc = @arc_facing(angle)
  arc.center + direction(angle).scale(arc.radius)
}

// How far the rotor extends from its center toward a wall at this angle.
pub fn Rotor.extent(self, angle: F64) -> F64 { @point_facing(angle).dot(direction(angle)) }

// How far a point lies beyond the rotor's outline, which is negative if it's inside. That's also
// the most by which it ever passes a wall that the rotor turns against.
pub fn Rotor.distance_outside(self, point: Point) -> F64 {
  var farthest = -F64.infinity()
  for arc in @arcs {
    offset = point - arc.center
    is_faced = arc.from.cross(offset) >= 0.0 and offset.cross(arc.to) >= 0.0

    // Otherwise the arc's worst wall is at one of its ends, and the next arc tries the other end.
    along = if is_faced { offset.length() } else { offset.dot(arc.from) }
    farthest = max(farthest, along - arc.radius)
  }

  farthest
}

// How far a point of the rotor ever gets past a side of the hole as it turns in the exact guide,
// which is negative if it stays inside. The hole has the guide's shape and center.
pub fn Rotor.past_sides_without_play(self, hole: Polygon, point: Point) -> F64 {
  @distance_outside(point) + @guide.inradius() - hole.inradius()
}
