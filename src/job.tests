import math { pi }
import vectors { vec2 }
import ./geometry { Point, Sides }
import ./rotor { Rounding }

fn job_for(sides: Sides, rounding: Rounding, resolution: Resolution) -> Job {
  Job(Rotor(Polygon { sides, side_length: 20.0 }, rounding), 20.0, resolution)
}

fn share_cut(plate: Plate) -> F64 { F64(plate.tally().cut) / F64(plate.starting_total) }

test "the Reuleaux triangle cuts its known share of the square" {
  plate = job_for(4, 0, 400).drill([Tip { distance: 11.547, degrees: 0.0 }])
  expect share_cut(plate).is_near(2.0 * 3.0.sqrt() + pi / 6.0 - 3.0, 0.0002)
  expect plate.tally().gouged == 0
}

test "a lens cuts the whole triangle" {
  expect share_cut(job_for(3, 0, 100).drill([Tip { distance: 8.66, degrees: 0.0 }])) > 0.9995
}

test "a round rotor cuts a circle, even past the guide" {
  distance = each(6.0, 25.0)
  plate = job_for(4, 100, 100).drill([Tip { distance, degrees: 33.0 }])
  tally = plate.tally()
  circle = pi * distance * distance
  expect plate.area(tally.cut + tally.gouged).is_near(circle, circle / 100.0)
}

test "three tips finish in a third of a turn" {
  tips = [0.0, 120.0, 240.0].map(degrees => Tip { distance: 11.5, degrees })
  for cell in job_for(4, 0, 40).drill(tips).cells {
    if cell is :cut(step) { expect step <= 481 }
  }
}

// A slow model, which watches one point from the rotor's own point of view. The point is cut if it
// passes from one side of the cutting edge to the other, between the center and the tip. This
// returns by how much it does at best, in millimeters, which is negative for a miss.
fn deepest_pass(job: Job, tip: Tip, point: Point) -> F64 {
  var deepest = -F64.infinity(), previous: Point? = none
  for pose in job.poses {
    angle = -pose.heading - tip.degrees.to_radians()
    seen = (point - pose.center).rotate(vec2(angle.cos(), angle.sin()))
    if previous is some(last) and (last.y < 0.0) != (seen.y < 0.0) {
      along = last.x + (seen.x - last.x) * last.y / (last.y - seen.y)
      deepest = max(deepest, min(along, tip.distance - along))
    }

    previous = seen
  }

  deepest
}

type FewSides = Int where 3 <= it <= 7

test "the cut matches a model that follows each cell" (
  sides: FewSides,
  rounding: Rounding,
  tenths: u8,
  degrees: u8,
) {
  job = job_for(sides, rounding, 10)
  tip = Tip { distance: F64(tenths) / 10.0, degrees: F64(degrees) }
  plate = job.drill([tip])
  middle = F64(plate.width - 1) / 2.0

  // A stride keeps this quick, and the inputs move it over different cells.
  for index in Int(degrees) % 11..plate.cells.size by 11 {
    offset = vec2(F64(index % plate.width) - middle, F64(index / plate.width) - middle)
    depth = deepest_pass(job, tip, offset.scale(plate.cell_size))

    // The two ways of filling in between steps differ by less than this.
    if depth.abs() > 0.001 { expect plate.cells[index].is_removed() == (depth > 0.0) }
  }
}

// How far the tip gets past the hole's sides, by looking at each step.
fn measured_overcut(job: Job, tip: Tip) -> F64 {
  var worst = -F64.infinity()
  normals = job.hole.side_angles().map(angle => vec2(angle.cos(), angle.sin()))
  for pose in job.poses {
    at = pose.place(tip.point())
    for normal in normals { worst = max(worst, at.dot(normal) - job.hole.inradius()) }
  }

  worst
}

test "the overcut is the farthest that the tip gets past the hole" (
  sides: FewSides,
  rounding: Rounding,
  tenths: u8,
  degrees: u8,
  shrink: u8,
) {
  guide = Polygon { sides, side_length: 20.0 }
  job = Job(Rotor(guide, rounding), 20.0 - F64(shrink) / 50.0, 10)
  tip = Tip { distance: F64(tenths) / 10.0, degrees: F64(degrees) }

  // The steps can only miss the very worst moment, and not by much.
  expect -1e-9 <= job.overcut(tip) - measured_overcut(job, tip) <= 0.001
}

test "the longest safe tip stays inside, and a micrometer more wouldn't" (
  sides: FewSides,
  rounding: Rounding,
  degrees: u8,
) {
  job = job_for(sides, rounding, 10)
  tip = job.longest_safe_tip(F64(degrees))
  expect measured_overcut(job, tip) < 0.0
  expect not job.is_safe(Tip { ..tip, distance: tip.distance + 0.001 })
}

test "a tip that grazes the hole is neither safe nor outside" {
  job = job_for(4, 100, 10)
  tip = Tip { distance: 10.0, degrees: 0.0 }
  expect not job.is_safe(tip) and not job.cuts_outside(tip)
}

test "a hole has to hold the center's path" {
  rotor = Rotor(Polygon { sides: 4, side_length: 20.0 }, 0)
  expect Job(rotor, 3.094, 10) fails HoleTooSmall { .. }
  expect Job(rotor, 3.095, 10).corner_tips().size == 3
}
