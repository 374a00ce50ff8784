import vectors { vec2 }
import ./geometry { Polygon }

// Its hole's cells are centered on the odd millimeters.
fn small_plate() -> Plate { Plate.new(Polygon { sides: 4, side_length: 20.0 }, 10, 0.0) }

test "an edge that slides sideways cuts a rectangle" {
  var plate = small_plate()
  before = Edge { root: vec2(0.0, 0.0), tip: vec2(0.0, 6.0) }
  sweep(edit plate, before, Edge { root: vec2(4.0, 0.0), tip: vec2(4.0, 6.0) }, 1)
  expect plate.tally().cut == 6
}

test "an edge that pivots on its middle cuts a bow tie" {
  var plate = small_plate()
  before = Edge { root: vec2(-6.0, -4.0), tip: vec2(6.0, 4.0) }
  sweep(edit plate, before, Edge { root: vec2(-6.0, 4.0), tip: vec2(6.0, -4.0) }, 1)

  // On each side there are two cells at 3 mm, and four at 5 mm.
  expect plate.tally().cut == 12
}

test "a cell that's exactly on the edge between two steps is cut" {
  var plate = small_plate()
  edges = [0.0, 1.0, 2.0].map(x => Edge { root: vec2(x, 0.0), tip: vec2(x, 6.0) })
  for step in 1..3 { sweep(edit plate, edges[step - 1], edges[step], u16(step)) }
  expect plate.tally().cut == 3
}
