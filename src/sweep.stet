// Removes the cells that a straight cutting edge passes over.
import vectors { vec2 }
import ./geometry { Point }
import ./plate { Plate, after_pass, only_loses_cells }

// An edge that comes this near to a cell's center, in millimeters, passes over it. That's more than
// the rounding in a pose, so no cell slips between a turn's end and its start. And it's much less
// than `motion.tolerance`, by which a safe tip clears the hole's sides.
const graze = 0.00000001

// In this share of a step, even the longest edge moves by less than `graze`.
const instant = 1e-12

// Where a cutting edge is at a moment, which is counted in steps. It runs from `root` for `length`
// millimeters, along the unit vector `along`.
pub data Edge { moment: F64, root: Point, along: Point, length: F64 }

fn Edge.tip(self) -> Point { @root + @along.scale(@length) }

// In an edge's own coordinates, it lies on the x axis from 0 to its length.
fn Edge.to_own(self, point: Point) -> Point {
  vec2(@along.dot(point - @root), @along.cross(point - @root))
}

// Whether the point is on the edge, or within 0.00000001 mm of it. That's spelled out, so that a
// slip in `graze` can't change the claims too.
spec fn Edge.is_on(self, point: Point) -> Bool {
  own = @to_own(point)
  -0.00000001 <= own.y <= 0.00000001 and -0.00000001 <= own.x <= @length + 0.00000001
}

// An edge's move from one moment to another. `bend` bounds the acceleration, in millimeters per
// step squared, of the edge's points, and of the cells that it meets as they're seen from the edge.
pub data Stroke { before: Edge, after: Edge, bend: F64 }

fn Stroke.duration(self) -> F64 { @after.moment - @before.moment }

// The farthest that such a point can be from where a steady, straight move would have it.
fn Stroke.stray(self) -> F64 { @bend * @duration() * @duration() / 8.0 }

// Whether the point starts and ends off the same side or end of the edge, too far to stray within
// 0.0000001 mm of it. The limit of 10 km keeps rounding smaller than that.
spec fn Stroke.is_clear_of(self, point: Point) -> Bool {
  (start, end) = (@before.to_own(point), @after.to_own(point))
  (stray, length) = (@stray(), @before.length)
  if not (0.0 <= stray <= 1e7
      and 0.0 <= length <= 1e7
      and start.x.abs() <= 1e7
      and start.y.abs() <= 1e7
      and end.x.abs() <= 1e7
      and end.y.abs() <= 1e7) {
    return false
  }

  room = stray + 0.0000001
  (start.y > room and end.y > room)
    or (start.y < -room and end.y < -room)
    or (start.x < -room and end.x < -room)
    or (start.x > length + room and end.x > length + room)
}

// How far past an edge's two positions the sweep looks for cells, in a stroke of one step. The
// plate has to reach that far.
pub fn overhang(bend: F64) -> F64 { bend / 8.0 + graze }

// The cells that are near enough to a stroke to be worth a look. The edge stays in a box around its
// two positions, and also in a thin band along the first of them. This is in the grid's units.
type Nearby {
  first_row: Size,
  end_row: Size,
  first_column: Size,
  end_column: Size,
  root: Point,
  along: Point,
  near_side: F64,
  far_side: F64,
}

fn Nearby.new(plate: Plate, stroke: Stroke) -> Nearby {
  Stroke { before, after, .. } = stroke
  margin = stroke.stray() + graze
  low = before.root.min(before.tip()).min(after.root).min(after.tip())
  high = before.root.max(before.tip()).max(after.root).max(after.tip())
  (first_column, first_row) = next_cell(plate, low - vec2(margin, margin))
  (end_column, end_row) = next_cell(plate, high + vec2(margin, margin))

  root_moved = before.to_own(after.root).y
  tip_moved = before.to_own(after.tip()).y
  Nearby {
    first_row,
    end_row,
    first_column,
    end_column,
    root: plate.to_grid(before.root),
    along: before.along,
    near_side: (min(min(root_moved, tip_moved), 0.0) - margin) / plate.cell_size,
    far_side: (max(max(root_moved, tip_moved), 0.0) + margin) / plate.cell_size,
  }
}

// The first column of this row that's in the band, and the one after the last.
fn Nearby.columns(self, row: Int) -> (Int, Int) {
  // A level band's sides meet the row at infinity, so the box alone limits its columns.
  rise = @along.x * (F64(row) - @root.y)
  one = next_center(@root.x + (rise - @near_side) / @along.y, @first_column, @end_column)
  other = next_center(@root.x + (rise - @far_side) / @along.y, @first_column, @end_column)
  (min(one, other), max(one, other))
}

pub spec fn is_nearby(plate: Plate, stroke: Stroke, row: Int, column: Int) -> Bool {
  nearby = Nearby(plate, stroke)
  nearby.first_row <= row < nearby.end_row
    and nearby.columns(row).0 <= column < nearby.columns(row).1
}

// Up to the cell at `end`, each nearby cell that's passed has been removed. The rest are unchanged.
spec fn is_swept(
  before: Plate,
  after: Plate,
  stroke: Stroke,
  step: u16,
  end: (Int, Int),
  is_passed: fn(Point) -> Bool,
) -> Bool {
  every row in 0..before.width {
    every column in 0..before.width {
      cell = before.at(row, column)
      is_done = row < end.0 or row == end.0 and column < end.1
      is_cut = is_done
        and not cell.is_removed()
        and is_nearby(before, stroke, row, column)
        and is_passed(before.center(row, column))
      after.at(row, column) == if is_cut { after_pass(cell, step) } else { cell }
    }
  }
}

// Removes each cell whose center the edge passes over in this stroke. It asks `is_passed` about the
// nearby ones, which is `passes_over` for the edge's own motion.
pub fn sweep(edit plate: Plate, stroke: Stroke, step: u16, is_passed: fn(Point) -> Bool) {
  claim only_loses_cells(old plate, plate)
  claim is_swept(old plate, plate, stroke, step, (plate.width, 0), is_passed)

  nearby = Nearby(plate, stroke)
  for row in nearby.first_row..nearby.end_row {
    invariant is_swept(old plate, plate, stroke, step, (row, 0), is_passed)

    (first, end) = nearby.columns(row)
    for column in first..end {
      invariant is_swept(old plate, plate, stroke, step, (row, column), is_passed)

      if plate.cells[row * plate.width + column].is_removed() { continue }
      if is_passed(plate.center(row, column)) { plate.remove(row, column, step) }
    }
  }
}

// Whether the edge passes over the point in this stroke, even at its very start or end. `edge_at`
// says where the edge is at any moment in between.
//
// It follows the point in the edge's own coordinates. If the stroke's ends don't settle whether it
// meets the edge, this looks at each half of the stroke.
pub fn passes_over(stroke: Stroke, point: Point, edge_at: fn(F64) -> Edge) -> Bool {
  claim if stroke.before.is_on(point) { result }
  claim if stroke.is_clear_of(point) { not result }

  Stroke { before, after, .. } = stroke
  start = before.to_own(point)
  end = after.to_own(point)

  // The point stays between `low` and `high`. The farther that a coordinate moves, the less it can
  // overshoot its ends, and one that moves by four times the stray has no time to turn back.
  overshoot = (end - start).map(moved => max(stroke.stray() - moved.abs() / 4.0, 0.0))
  low = start.min(end) - overshoot
  high = start.max(end) + overshoot
  prove if stroke.is_clear_of(point) { 0.0 <= overshoot.x <= stroke.stray() }
  prove if stroke.is_clear_of(point) { 0.0 <= overshoot.y <= stroke.stray() }
  proof stays_clear(start.y, end.y, overshoot.y, stroke.stray(), 0.0)
  proof stays_clear(start.x, end.x, overshoot.x, stroke.stray(), before.length)
  if low.y > graze or high.y < -graze or high.x < -graze or low.x > before.length + graze {
    return false
  }

  changes_side = (start.y < 0.0) != (end.y < 0.0)
  if changes_side and 0.0 <= low.x and high.x <= before.length { return true }
  if stroke.duration() < instant { return true }

  middle = edge_at((before.moment + after.moment) / 2.0)
  passes_over(Stroke { ..stroke, after: middle }, point, edge_at)
    or passes_over(Stroke { ..stroke, before: middle }, point, edge_at)
}

// Rounding can't bring a coordinate that's clear of the range from 0 to `length` into it.
proof fn stays_clear(start: F64, end: F64, overshoot: F64, stray: F64, length: F64) {
  spec fits = 0.0 <= overshoot <= stray
    and stray <= 1e7
    and 0.0 <= length <= 1e7
    and start.abs() <= 1e7
    and end.abs() <= 1e7
  spec room = stray + 0.0000001
  claim if fits and start > room and end > room { min(start, end) - overshoot > graze }
  claim if fits and start > length + room and end > length + room {
    min(start, end) - overshoot > length + graze
  }

  claim if fits and start < -room and end < -room { max(start, end) + overshoot < -graze }
}

// The first column and row whose centers are at or past this point. Clamping them to the plate
// would lose cuts unnoticed.
fn next_cell(plate: Plate, point: Point) -> (Int, Int) {
  at = plate.to_grid(point)
  (some(column), some(row)) = (
    at.x.ceil().to_int(0, plate.width),
    at.y.ceil().to_int(0, plate.width),
  ) else panic("the plate is too small for the cut")
  (column, row)
}

// The first row or column from `first` on whose center is at or past this coordinate, or else
// `end`.
fn next_center(coordinate: F64, first: Int, end: Int) -> Int {
  coordinate.ceil().to_int_clamped(first, end)
}
