// The material: a square grid of cells, centered on the requested hole.
import vectors { vec2 }
import ./geometry { Point, Polygon, direction }

// How many cells span the circle that's inscribed in the hole.
pub type Resolution = Int where 10 <= it <= 1000

// A center this near to the hole's outline, in cells, is on it. That's far more than the rounding,
// which would otherwise decide about the center that an odd grid has on a triangle's apex.
const on_outline = 1e-10

// A removed cell holds the step of the turn that removed it.
pub type Cell =
  | uncut        // in the hole, and still there
  | cut(u16)     // in the hole, and removed
  | surround     // outside the hole, and still there
  | gouged(u16)  // outside the hole, and removed

pub fn Cell.is_removed(self) -> Bool { self is :cut(_) | :gouged(_) }
fn Cell.is_in_hole(self) -> Bool { self is :uncut | :cut(_) }

// What a cell becomes when an edge passes over it at this step. It stays on its side of the hole's
// outline, and only the first pass counts.
pub spec fn after_pass(cell: Cell, step: u16) -> Cell {
  match cell {
    :uncut => :cut(step)
    :surround => :gouged(step)
    :cut(_) | :gouged(_) => cell
  }
}

// The cells are in rows of `width`, from the bottom left. `starting_total` is how many of them the
// hole had before any was cut.
pub type Plate {
  pub readonly width: Size,
  pub readonly cell_size: F64,
  pub readonly cells: List<Cell>,
  pub readonly starting_total: Size,
}
  claim @cells.size == @width * @width
  claim @cells.count(cell => cell.is_in_hole()) == @starting_total
  claim every method { only_loses_cells(old self, self) }

// A removed cell never returns, or changes the step that removed it. No cell moves, or changes
// sides of the hole's outline.
pub spec fn only_loses_cells(before: Plate, after: Plate) -> Bool {
  after.starting_total == before.starting_total
    and after.width == before.width
    and identical(after.cell_size, before.cell_size)
    and after.cells.size == before.cells.size
    and every index, cell in before.cells {
      after.cells[index].is_in_hole() == cell.is_in_hole()
        and if cell is :cut(_) | :gouged(_) { after.cells[index] == cell }
    }
}

// Makes a whole plate that covers the hole, and everything within `reach` of its center. A cell is
// in the hole if its center is inside the outline, and not on it, where no safe tip could cut it.
// The hole's cells are the same whatever the reach.
pub fn Plate.new(hole: Polygon, resolution: Resolution, reach: F64) -> Plate {
  claim every cell in result.cells { not cell.is_removed() }

  inradius = hole.inradius()
  cell_size = 2.0 * inradius / F64(resolution)
  margin = (max(reach, hole.circumradius()) - inradius) / cell_size
  width = resolution + 2 * (margin.ceil().to_int() else panic("a reach is finite"))
  normals = hole.side_angles().map(angle => direction(angle))
  inside = inradius - on_outline * cell_size
  cells: List<Cell> = List.filled_by(width * width, index => {
    center = cell_center(width, cell_size, index / width, index % width)
    if normals.all(normal => center.dot(normal) <= inside) { :uncut } else { :surround }
  })

  starting_total = cells.count(cell => cell.is_in_hole())
  Plate { width, cell_size, cells, starting_total }
}

fn cell_center(width: Int, cell_size: F64, row: Int, column: Int) -> Point {
  middle = F64(width - 1) / 2.0
  vec2(F64(column) - middle, F64(row) - middle).scale(cell_size)
}

pub spec fn Plate.at(self, row: Int, column: Int) -> Cell {
  @cells.get(row * @width + column) else :surround
}

// Where a cell's center is, in millimeters.
pub fn Plate.center(self, row: Size, column: Size) -> Point {
  cell_center(@width, @cell_size, row, column)
}

// Converts a point to the grid's units, in which a cell's center is at (column, row).
pub fn Plate.to_grid(self, point: Point) -> Point {
  point.map(coordinate => coordinate / @cell_size + F64(@width - 1) / 2.0)
}

// The area of this many cells, in square millimeters.
pub fn Plate.area(self, cell_count: Int) -> F64 { F64(cell_count) * @cell_size * @cell_size }

// Removes a cell at this step of the turn, unless it's gone already.
pub fn Plate.remove(edit self, row: Size, column: Size, step: u16) {
  require row < @width, column < @width

  claim every y in 0..@width {
    every x in 0..@width {
      @at(y, x)
        == if y == row and x == column {
          after_pass((old self).at(y, x), step)
        } else {
          (old self).at(y, x)
        }
    }
  }

  index = row * @width + column
  match @cells[index] {
    :uncut => @cells[index] = :cut(step)
    :surround => @cells[index] = :gouged(step)
    :cut(_) | :gouged(_) => {}
  }
}

// How many cells are in each state. Gouged cells were never part of the hole's total.
pub data Tally { cut: Size, uncut: Size, gouged: Size }

pub fn Plate.tally(self) -> Tally {
  claim result.cut + result.uncut == @starting_total
  claim result.uncut == @cells.count(cell => cell.is_in_hole() and not cell.is_removed())
  claim (result.gouged == 0) == every cell in @cells { cell is not :gouged(_) }

  Tally {
    cut: @cells.count(cell => cell is :cut(_)),
    uncut: @cells.count(cell => cell is :uncut),
    gouged: @cells.count(cell => cell is :gouged(_)),
  }
}
