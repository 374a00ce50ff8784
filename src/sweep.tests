import math { pi }
import ./geometry { Polygon, direction }

// Returns how many cells an edge cuts in some steps. They're centered on the odd millimeters.
fn cells_cut(steps: Int, bend: F64, edge_at: fn(F64) -> Edge) -> Int {
  var plate = Plate.new(Polygon { sides: 4, side_length: 20.0 }, 10, 0.0)
  for step in 1..=steps {
    stroke = Stroke { before: edge_at(F64(step - 1)), after: edge_at(F64(step)), bend }
    sweep(edit plate, stroke, u16(step), point => passes_over(stroke, point, edge_at))
  }

  plate.tally().cut
}

fn upright(moment: F64, x: F64, y: F64) -> Edge {
  Edge { moment, root: vec2(x, y), along: vec2(0.0, 1.0), length: 6.0 }
}

test "an edge that slides sideways cuts a rectangle" {
  expect cells_cut(1, 0.0, moment => upright(moment, 4.0 * moment, 0.0)) == 6
}

test "a level edge that slides upward cuts a rectangle" {
  along = vec2(each(1.0, -1.0), 0.0)
  expect cells_cut(1, 0.0, moment => Edge {
    moment,
    root: vec2(0.0, 4.0 * moment),
    along,
    length: 6.0,
  }) == 6
}

test "an edge that pivots on its middle cuts a bow tie" {
  corner = vec2(6.0, 4.0)
  angle = corner.y.atan2(corner.x)
  cut = cells_cut(1, corner.length() * 4.0 * angle * angle, moment => {
    along = direction(angle * (1.0 - 2.0 * moment))
    Edge { moment, root: along.scale(-corner.length()), along, length: 2.0 * corner.length() }
  })

  // On each side there are two cells at 3 mm, four at 5 mm, and two at 7 mm under the ends' arcs.
  expect cut == 16
}

test "a cell that's exactly on the edge between two steps is cut" {
  expect cells_cut(2, 0.0, moment => upright(moment, moment, 0.0)) == 3
}

test "a cell that's exactly on the edge as it starts or stops is cut" {
  (from, by) = each((1.0, 1.0), (1.0, -1.0), (0.0, 1.0), (2.0, -1.0))
  expect cells_cut(1, 0.0, moment => upright(moment, from + by * moment, 0.0)) == 3
}

test "an edge that turns back within a step cuts as far as it gets" {
  (farthest, cut) = each((0.999999, 0), (1.0, 3), (3.1, 3))
  expect cells_cut(1, 4.0, moment => upright(moment, farthest - 2.0 * (moment - 0.3).powi(2), 0.0))
    == cut
}

test "an edge's ends follow their curves, whether those take in a cell or go around it" {
  // Halfway along, the edge is lifted by `lift`, as it crosses a column of cells.
  (lift, cut) = each((0.999999, 3), (1.0, 4), (1.000001, 3))
  expect cells_cut(
    1,
    9.0,
    moment => upright(moment, 2.0 * moment, 4.0 * lift * moment * (1.0 - moment)),
  ) == cut
}

// An edge whose root is thrown along a parabola, while it turns steadily by up to half a radian.
data Throw { root: (i8, i8), velocity: (i8, i8), pull: (i8, i8), angle: i8, spin: i8, length: u8 }

fn millimeters(sixty_fourths: (i8, i8)) -> Point {
  vec2(F64(sixty_fourths.0), F64(sixty_fourths.1)).scale(1.0 / 64.0)
}

fn Throw.edge_at(self, moment: F64) -> Edge {
  velocity = millimeters(@velocity) + millimeters(@pull).scale(moment / 2.0)
  Edge {
    moment,
    root: millimeters(@root) + velocity.scale(moment),
    along: direction(F64(@angle) * pi / 128.0 + F64(@spin) / 256.0 * moment),
    length: F64(@length) / 32.0,
  }
}

// The claims take `Nearby` on trust, so this asks about every cell of the plate.
test "each cell that an edge passes over is nearby" (throw: Throw) {
  var plate = Plate.new(Polygon { sides: 4, side_length: 20.0 }, 41, 20.0)

  // No cell is 40 mm from the root.
  spin = F64(throw.spin).abs() / 256.0
  pull = millimeters(throw.pull).length()
  speed = millimeters(throw.velocity).length() + pull
  bend = 40.0 * spin * spin + 2.0 * speed * spin + pull

  stroke = Stroke { before: throw.edge_at(0.0), after: throw.edge_at(1.0), bend }
  sweep(edit plate, stroke, 1, point => passes_over(stroke, point, moment => throw.edge_at(moment)))
  for index, cell in plate.cells {
    center = plate.center(index / plate.width, index % plate.width)
    expect cell.is_removed() == passes_over(stroke, center, moment => throw.edge_at(moment))
  }
}
