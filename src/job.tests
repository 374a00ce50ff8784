import math { pi }
import vectors { vec2 }
import ./geometry { Point, Sides }
import ./rotor { Rounding }

fn job_for(sides: Sides, rounding: Rounding, resolution: Resolution) -> Job {
  Job(Rotor(Polygon { sides, side_length: 20.0 }, rounding), 20.0, resolution)
}

fn share_cut(plate: Plate) -> F64 { F64(plate.tally().cut) / F64(plate.starting_total) }

test "the Reuleaux triangle cuts its known share of the square" {
  plate = job_for(4, 0, 400).drill([Tip { distance: 11.547, degrees: 0.0 }])
  expect share_cut(plate).is_near(2.0 * 3.0.sqrt() + pi / 6.0 - 3.0, 0.0002)
  expect plate.tally().gouged == 0
}

test "a lens cuts the whole triangle" {
  expect share_cut(job_for(3, 0, 100).drill([Tip { distance: 8.66, degrees: 0.0 }])) > 0.9995
}

test "a round rotor cuts a circle, even past the guide" {
  distance = each(6.0, 25.0)
  plate = job_for(4, 100, 100).drill([Tip { distance, degrees: 33.0 }])
  tally = plate.tally()
  circle = pi * distance * distance
  expect plate.area(tally.cut + tally.gouged).is_near(circle, circle / 100.0)
}

test "three tips finish in a third of a turn" {
  tips = [0.0, 120.0, 240.0].map(degrees => Tip { distance: 11.5, degrees })
  for cell in job_for(4, 0, 40).drill(tips).cells {
    if cell is :cut(step) { expect step <= 481 }
  }
}

// A slow model, which watches one point from the rotor's own point of view. The point is cut if it
// passes from one side of the cutting edge to the other, between the center and the tip. This
// returns by how much it does at best, in millimeters, which is negative for a miss.
fn deepest_pass(job: Job, tip: Tip, point: Point) -> F64 {
  var deepest = -F64.infinity(), previous: Point? = none
  for pose in job.poses {
    angle = -pose.heading - tip.degrees.to_radians()
    seen = (point - pose.center).rotate(vec2(angle.cos(), angle.sin()))
    if previous is some(last) and (last.y < 0.0) != (seen.y < 0.0) {
      along = last.x + (seen.x - last.x) * last.y / (last.y - seen.y)
      deepest = max(deepest, min(along, tip.distance - along))
    }

    previous = seen
  }

  deepest
}

type FewSides = Int where 3 <= it <= 7

test "the cut matches a model that follows each cell" (
  sides: FewSides,
  rounding: Rounding,
  tenths: u8,
  degrees: u8,
) {
  job = job_for(sides, rounding, 10)
  tip = Tip { distance: F64(tenths) / 10.0, degrees: F64(degrees) }
  plate = job.drill([tip])
  middle = F64(plate.width - 1) / 2.0

  // A stride keeps this quick, and the inputs move it over different cells.
  for index in Int(degrees) % 11..plate.cells.size by 11 {
    offset = vec2(F64(index % plate.width) - middle, F64(index / plate.width) - middle)
    depth = deepest_pass(job, tip, offset.scale(plate.cell_size))

    // The two ways of filling in between steps differ by less than this.
    if depth.abs() > 0.001 { expect plate.cells[index].is_removed() == (depth > 0.0) }
  }
}
