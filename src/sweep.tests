import ./geometry { Polygon, direction }

// Returns how many cells an edge cuts in some steps. They're centered on the odd millimeters.
fn cells_cut(steps: Int, bend: F64, edge_at: fn(F64) -> Edge) -> Int {
  var plate = Plate.new(Polygon { sides: 4, side_length: 20.0 }, 10, 0.0)
  for step in 1..=steps {
    stroke = Stroke { before: edge_at(F64(step - 1)), after: edge_at(F64(step)), bend }
    sweep(edit plate, stroke, u16(step), point => passes_over(stroke, point, edge_at))
  }

  plate.tally().cut
}

fn upright(moment: F64, x: F64, y: F64) -> Edge {
  Edge { moment, root: vec2(x, y), along: vec2(0.0, 1.0), length: 6.0 }
}

test "an edge that slides sideways cuts a rectangle" {
  expect cells_cut(1, 0.0, moment => upright(moment, 4.0 * moment, 0.0)) == 6
}

test "so does a level one" {
  along = vec2(each(1.0, -1.0), 0.0)
  expect cells_cut(1, 0.0, moment => Edge {
    moment,
    root: vec2(0.0, 4.0 * moment),
    along,
    length: 6.0,
  }) == 6
}

test "an edge that pivots on its middle cuts a bow tie" {
  corner = vec2(6.0, 4.0)
  angle = corner.y.atan2(corner.x)
  cut = cells_cut(1, corner.length() * 4.0 * angle * angle, moment => {
    along = direction(angle * (1.0 - 2.0 * moment))
    Edge { moment, root: along.scale(-corner.length()), along, length: 2.0 * corner.length() }
  })

  // On each side there are two cells at 3 mm, four at 5 mm, and two at 7 mm under the ends' arcs.
  expect cut == 16
}

test "a cell that's exactly on the edge between two steps is cut" {
  expect cells_cut(2, 0.0, moment => upright(moment, moment, 0.0)) == 3
}

test "a cell that's exactly on the edge as it starts or stops is cut" {
  (from, by) = each((1.0, 1.0), (1.0, -1.0), (0.0, 1.0), (2.0, -1.0))
  expect cells_cut(1, 0.0, moment => upright(moment, from + by * moment, 0.0)) == 3
}

test "an edge that turns back within a step cuts as far as it gets" {
  (farthest, cut) = each((0.999999, 0), (1.0, 3), (3.1, 3))
  expect cells_cut(1, 4.0, moment => upright(moment, farthest - 2.0 * (moment - 0.3).powi(2), 0.0))
    == cut
}

test "an edge's ends follow their curves, whether those take in a cell or go around it" {
  // Halfway along, the edge is lifted by `lift`, as it crosses a column of cells.
  (lift, cut) = each((0.999999, 3), (1.0, 4), (1.000001, 3))
  expect cells_cut(
    1,
    9.0,
    moment => upright(moment, 2.0 * moment, 4.0 * lift * moment * (1.0 - moment)),
  ) == cut
}
