import vectors { vec2 }
import ./geometry { Point, direction }
import ./model
import ./readback { between, point_of }
import ./setups { job_for }

// The points that the first animation in some markup moves through.
fn followed(markup: Str) -> List<Point> {
  between(markup, "values=\"", "\"").split(';').map(value => point_of(value))
}

// Where a viewer has something that follows these points, after a share of a turn.
fn shown_after(points: [Point], turns: F64) -> Point {
  position = turns * F64(points.size - 1)
  index = position.floor().to_int() else panic("a share is finite")
  points[index].mix(points[index + 1], position - F64(index))
}

test "the Reuleaux triangle is drawn as arcs from corner to corner" {
  path = rotor_outline(job_for().rotor)
  expect path.starts_with("M11.54701 ")
  expect path.count("A20 20 0 0 1 ") == 6
  expect path.contains(" -5.7735 10A") and path.contains(" -5.7735 -10A")
}

test "the drawn rotor follows the solved path, and ends where it began" {
  job = job_for()
  markup = rotor(job, [], 0.05)
  centers = followed(markup)
  expect centers.size == 361 and centers[0] == centers[360]
  for frame, center in centers {
    expect (center - job.poses[4 * frame].center).length() < 1e-5
  }

  expect markup.contains("from=\"90\" to=\"-270\"")
}

// A viewer moves the dot in a straight line from each point to the next. With this many sides the
// path is all but a circle, and a pixel of its close-up is a sixtieth of the radius.
test "the dot stays on the center's path, even with the most sides" {
  job = job_for(sides: 64)
  radius = motion.wander(job.poses)
  points = followed(center_path(job, 0.05))
  for index in 1..points.size {
    expect points[index - 1].mix(points[index], 0.5).length().is_near(radius, radius / 60.0)
  }
}

test "on every guide, all that moves is drawn where the model has it" {
  job = job_for(sides: each(3..=64), rounding: each(0, 60))
  centers = [followed(center_path(job, 0.05)), followed(rotor(job, [], 0.05))]
  rings = contacts(job, 0.05)
    .lines()
    .filter(line => line.starts_with("<circle"))
    .map(line => followed(line))

  // This is a pixel of the center's close-up, and the rounding of the picture's numbers.
  slack = motion.wander(job.poses) / 60.0 + 1e-5

  // A prime number of moments puts them between the steps.
  for moment in 0..101 {
    turns = F64(moment) / 101.0
    center = model.center_after(job.rotor, turns)
    for points in centers {
      expect (shown_after(points, turns) - center).length() <= slack
    }

    // Each ring is within a hundredth of a side.
    heading = model.heading_after(turns)
    for side, angle in job.rotor.guide.side_angles() {
      touching = center + job.rotor.point_facing(angle - heading).rotate(direction(heading))
      expect (shown_after(rings[side], turns) - touching).length() <= 0.2
    }
  }
}

test "the center's path is drawn all the way round" {
  job = job_for(sides: each(3..=64))
  path = between(center_path(job, 0.05), " d=\"M", "Z").split('L').map(value => point_of(value))
  for step, point in path {
    expect (point - model.center_after(job.rotor, F64(step) / 1440.0)).length() < 1e-5
  }

  // What's left to close the path is no more than a step.
  expect path.size * job.rotor.corner_count() >= 1440
}

test "each contact stays on its own side of the guide" {
  rings = contacts(job_for(), 0.05).lines().filter(line => line.starts_with("<circle"))
  expect rings.size == 4
  for side, outward in [vec2(0.0, -1.0), vec2(1.0, 0.0), vec2(0.0, 1.0), vec2(-1.0, 0.0)] {
    expect followed(rings[side]).all(point => point.dot(outward) == 10.0)
  }
}
