import math { pi }
import ./geometry { Sides }
import ./setups { ManyCells }

const square = Polygon { sides: 4, side_length: 20.0 }

test "a square hole is a whole number of cells, whatever the reach" {
  resolution = each(10, 11, 64)
  plate = Plate.new(square, resolution, each(0.0, 31.0))
  expect plate.tally() == Tally { cut: 0, uncut: resolution * resolution, gouged: 0 }
  expect plate.area(plate.starting_total).is_near(400.0, 1e-9)
}

test "a hole's cells add up to its area" (sides: Sides) {
  plate = Plate.new(Polygon { sides, side_length: 2.0 }, 100, 0.0)
  area = F64(sides) / (pi / F64(sides)).tan()
  expect plate.area(plate.starting_total).is_near(area, area / 200.0)
}

// This counts in half cells from the middle, so it's all in whole numbers and nothing is rounded.
// The base is at -resolution, and the apex at twice the resolution.
test "a triangle's cells are those strictly inside it, at any size" (
  resolution: ManyCells,
  micrometers: u32,
) {
  side_length = each(20.0, 1.0 + F64(micrometers % 9_999_001) / 1000.0)
  plate = Plate.new(Polygon { sides: 3, side_length }, resolution, 0.0)
  for index, cell in plate.cells {
    x = 2 * (index % plate.width) - (plate.width - 1)
    y = 2 * (index / plate.width) - (plate.width - 1)
    depth = 2 * resolution - y
    expect (cell is :uncut) == (y > -resolution and depth > 0 and 3 * x * x < depth * depth)
  }
}

test "the cell on a triangle's apex is outside the hole, and the one below it inside" {
  resolution = each(11, 35, 101)
  plate = Plate.new(Polygon { sides: 3, side_length: each(1.0, 20.0, 10_000.0) }, resolution, 0.0)
  middle = plate.width / 2
  apex = (middle + resolution) * plate.width + middle
  expect plate.cells[apex] == :surround and plate.cells[apex - plate.width] == :uncut
}

test "just the given cells are removed, and each keeps the step that first removed it" {
  var plate = Plate.new(square, 10, 0.0)
  expect plate.width == 16
  for column in 2..5 { plate.remove(3, column, 7) }
  for column in 4..6 { plate.remove(3, column, 9) }
  expect plate.cells[49..55] == [:surround, :gouged(7), :cut(7), :cut(7), :cut(9), :uncut]
  expect plate.tally() == Tally { cut: 3, uncut: 97, gouged: 1 }
}

test "the grid's units put a cell's center at its column and row" {
  plate = Plate.new(square, 10, 0.0)
  expect (plate.to_grid(vec2(-9.0, 1.0)) - vec2(3.0, 8.0)).length() < 1e-12
  expect (plate.center(8, 3) - vec2(-9.0, 1.0)).length() < 1e-12
}
