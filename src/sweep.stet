// Removes the cells that a straight cutting edge passes over.
import ./geometry { Point }
import ./plate { Plate, only_loses_cells }

pub data Edge { root: Point, tip: Point }

// Removes each cell whose center the edge crosses as it moves from `before` to `after`.
//
// That's the inside of the quadrilateral between them, by the even-odd rule. It's often a bow tie,
// since the rotor's center circles against its turn, and two triangles would then cover too much.
pub fn sweep(edit plate: Plate, before: Edge, after: Edge, step: u16) {
  claim only_loses_cells(old plate, plate)

  corners = [
    plate.to_grid(before.root),
    plate.to_grid(before.tip),
    plate.to_grid(after.tip),
    plate.to_grid(after.root),
  ]
  lowest = min(min(corners[0].y, corners[1].y), min(corners[2].y, corners[3].y))
  highest = max(max(corners[0].y, corners[1].y), max(corners[2].y, corners[3].y))
  for row in next_center(lowest)..next_center(highest) {
    var columns = [0; 4], count = 0
    for side in 0..4 {
      if crossing(corners[side], corners[(side + 1) % 4], F64(row)) is some(x) {
        columns[count] = next_center(x)
        count += 1
      }
    }

    columns[..count].sort()
    for pair in 0..count by 2 {
      plate.remove_run(row, columns[pair], columns[pair + 1], step)
    }
  }
}

// The first row or column whose center is at or past this coordinate.
fn next_center(coordinate: F64) -> Int {
  coordinate.ceil().to_int() else panic("a cutting edge stays on the plate")
}

// Returns the x at which the line from a to b crosses this height. Its lower end counts and its
// upper end doesn't. The answer is the same in either direction, to the last bit, so no cell can
// slip between one step and the next.
fn crossing(a: Point, b: Point, y: F64) -> F64? {
  (low, high) = if a.y < b.y { (a, b) } else { (b, a) }
  if not (low.y <= y < high.y) { return none }
  low.x + (high.x - low.x) * (y - low.y) / (high.y - low.y)
}
