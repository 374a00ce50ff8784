import math { pi }
import sim
import tasks
import ./geometry { Sides }
import ./model { Track, no_step }
import ./plate { Cell }
import ./rotor { Rounding }
import ./setups { FewCells, FewSides, Setup, Spot, Spots, job_for }

fn share_cut(plate: Plate) -> F64 { F64(plate.tally().cut) / F64(plate.starting_total) }

// Where each cell's center is, in the order of the plate's cells.
fn centers(plate: Plate) -> List<Point> {
  middle = F64(plate.width - 1) / 2.0
  List.filled_by(plate.cells.size, index => {
    vec2(F64(index % plate.width) - middle, F64(index / plate.width) - middle)
      .scale(plate.cell_size)
  })
}

// Compares each cell, and the step that removed it, with the model. It also looks at the ring of
// places just off the plate, where nothing may be cut. Returns how many cells were left in doubt.
fn compare_with_model(job: Job, tips: [Tip]) -> Int {
  plate = job.drill(tips)
  tracks = tips.map(tip => Track(job.rotor, tip))
  cell_size = 2.0 * job.hole.inradius() / F64(job.resolution)
  middle = F64(plate.width - 1) / 2.0
  var in_doubt = 0
  for row in -1..=plate.width {
    for column in -1..=plate.width {
      center = vec2(F64(column) - middle, F64(row) - middle).scale(cell_size)
      is_on_plate = 0 <= row < plate.width and 0 <= column < plate.width
      cell: Cell = if is_on_plate { plate.cells[row * plate.width + column] } else { :surround }

      expect (cell is :uncut | :cut(_)) == (model.past_sides(job.hole, center) < -1e-10 * cell_size)

      passes = model.first_passes(tracks, center)
      removed_at = if cell is :cut(step) | :gouged(step) { Int(step) } else { no_step }
      expect passes.possible <= removed_at <= passes.certain
      if passes.possible < no_step and passes.certain == no_step { in_doubt += 1 }
    }
  }

  in_doubt
}

// Returns the tip that's exactly over this point after some share of a turn. It doesn't use the
// job's poses.
fn tip_over(rotor: Rotor, point: Point, turns: F64) -> Tip {
  heading = model.heading_after(turns)
  offset = point - model.center_after(rotor, turns)
  degrees = (offset.y.atan2(offset.x) - heading).to_degrees().floor_mod(360.0)
  Tip { distance: offset.length(), degrees }
}

fn cell_at(plate: Plate, point: Point) -> Cell {
  index = centers(plate).find_min_by(center => (center - point).length())
  plate.cells[index else panic("a plate has cells")]
}

test "the Reuleaux triangle cuts its known share of the square" {
  plate = job_for(cells: 400).drill([Tip { distance: 11.547, degrees: 0.0 }])
  expect share_cut(plate).is_near(2.0 * 3.0.sqrt() + pi / 6.0 - 3.0, 0.0002)
  expect plate.tally().gouged == 0
}

test "a lens cuts the whole triangle" {
  expect share_cut(job_for(sides: 3, cells: 100).drill([Tip { distance: 8.66, degrees: 0.0 }]))
    > 0.9995
}

test "a round rotor cuts a circle, even past the guide" {
  distance = each(6.0, 25.0)
  plate = job_for(rounding: 100, cells: 100).drill([Tip { distance, degrees: 33.0 }])
  tally = plate.tally()
  circle = pi * distance * distance
  expect plate.area(tally.cut + tally.gouged).is_near(circle, circle / 100.0)
}

test "the shortest edge cuts the cell that a round rotor turns on, and no edge cuts none" {
  job = job_for(sides: each(3, 4, 64), rounding: 100, cells: 11)
  expect job.drill([Tip { distance: 0.000001, degrees: 0.0 }]).tally().cut == 1
  expect job.drill([Tip { distance: 0.0, degrees: 0.0 }]).tally().cut == 0
}

test "three tips finish in a third of a turn" {
  tips = [0.0, 120.0, 240.0].map(degrees => Tip { distance: 11.5, degrees })
  for cell in job_for(cells: 40).drill(tips).cells {
    if cell is :cut(step) { expect step <= 481 }
  }
}

// At a multiple of 45 degrees, an edge can start along a whole line of cells' centers.
test "the cut matches a model that follows each cell" (
  sides: FewSides,
  rounding: Rounding,
  resolution: FewCells,
  tenths: u8,
  degrees: u8,
) {
  job = job_for(sides, rounding, cells: resolution)
  tip = Tip { distance: F64(tenths) / 10.0, degrees: each(F64(degrees), 45.0 * F64(degrees % 8)) }

  plate = job.drill([tip])
  for index, center in centers(plate) {
    depth = model.deepest_pass(job.poses, tip, center)

    // The model fills in between steps with straight lines, which are off by less than this.
    if depth.abs() > 0.001 { expect plate.cells[index].is_removed() == (depth > 0.0) }
  }
}

test "several tips, in a hole of any size, cut what the model does" (setup: Setup, spots: Spots) {
  job = setup.job()
  _ = compare_with_model(job, spots.map(spot => spot.tip(job)))
}

test "the model is sure of nearly every cell, even in the smallest hole" {
  (sides, rounding) = each((3, 0), (4, 30), (7, 0), (12, 99))
  job = Setup { sides, rounding, size: :largest, shrink: each(0, 128, 255), cells: 13 }.job()
  spots = [Spot { reach: 40, angle: 3 }, Spot { reach: 110, angle: -50 }]
  expect compare_with_model(job, spots.map(spot => spot.tip(job))) <= 2
}

// Chance seldom puts an edge exactly on a cell, so this draws the cell and the moment, and aims.
test "a cell is gone by the time that an edge has been over it" (
  sides: Sides,
  rounding: Rounding,
  resolution: FewCells,
  cell: u16,
  moment: u16,
) {
  side_length = each(1.0, 10_000.0)
  job = job_for(sides, rounding, guide: side_length, cells: resolution)
  points = centers(job.drill([]))
  point = points[Int(cell) % points.size]
  turns = each(0.0, F64(moment) / 65535.0)
  aimed = tip_over(job.rotor, point, turns)

  // The cell is under the tip itself, or under the edge behind it. An edge needs some length, even
  // for the cell that a round rotor turns on.
  tip = Tip { ..aimed, distance: max(aimed.distance, 1e-12) + side_length * each(0.0, 0.3) }
  match cell_at(job.drill([tip]), point) {
    :cut(step) | :gouged(step) => expect F64(step) <= turns * 1440.0 + 1.0
    :uncut | :surround => panic("--tip {tip} leaves the cell at {point}")
  }
}

test "in a smaller hole, a cell is gone by the time that any of several edges has been over it" (
  setup: Setup,
  others: Spots,
  cell: u16,
  moment: u16,
) {
  job = setup.job()
  points = centers(job.drill([]))
  point = points[Int(cell) % points.size]
  turns = F64(moment) / 65535.0
  aimed = tip_over(job.rotor, point, turns)
  var tips = others.map(spot => spot.tip(job))
  tips.insert(Int(cell) % (tips.size + 1), Tip { ..aimed, distance: max(aimed.distance, 1e-12) })
  expect cell_at(job.drill(tips), point) is :cut(step) | :gouged(step)
    and F64(step) <= turns * 1440.0 + 1.0
}

// With many sides and a small hole, the center strays by several cells between two steps.
test "the plate has room for the longest tip, and a bare one for any safe tip" {
  sides = each(3, 4, 5, 61, 64)
  setup = Setup { sides, rounding: each(0, 100), size: :largest, shrink: each(0, 255), cells: 10 }
  job = Job(setup.rotor(), setup.job().hole.side_length, 150)
  longest = Tip { distance: (2.0 * job.hole.circumradius()).ceil(), degrees: 7.0 }
  expect job.drill([longest]).tally().gouged > 0

  var plate = job.drill([])
  job.turn(edit plate, [job.longest_safe_tip(0.0), job.longest_safe_tip(180.0)])
  expect plate.tally().gouged == 0
}

test "a plate that's too small stops the turn, and loses no cut quietly" {
  job = job_for(rounding: 100)
  sim.allow_panics(1)
  expect tasks.isolated(() => {
    // Its outermost centers are 15 mm from the middle, and the next would be at 17 mm.
    var plate = job.drill([])
    job.turn(edit plate, [Tip { distance: 17.1, degrees: 0.0 }])
  }) fails tasks.StopReport { .. }
}

test "a round rotor cuts the cells within its tip's circle, and no others" (
  sides: FewSides,
  resolution: FewCells,
  cell: u16,
  degrees: u8,
) {
  job = job_for(sides, rounding: 100, cells: resolution)
  points = centers(job.drill([]))
  radius = points[Int(cell) % points.size].length()
  distance = radius + each(0.0, -0.000001)
  if distance <= 0.0 { return }

  plate = job.drill([Tip { distance, degrees: F64(degrees) }])
  for index, center in centers(plate) {
    expect plate.cells[index].is_removed() == (center.length() < distance + 1e-9)
  }
}

test "a tip cuts the same cells, at the same steps, a whole turn of degrees away" (
  sides: FewSides,
  rounding: Rounding,
  resolution: FewCells,
  tenths: u8,
  degrees: u8,
) {
  job = job_for(sides, rounding, cells: resolution)
  distance = F64(tenths) / 10.0
  (one, other) = each((0.0, 360.0), (0.0, -360.0), (F64(degrees), F64(degrees) - 360.0))
  expect job.drill([Tip { distance, degrees: one }]).cells
    == job.drill([Tip { distance, degrees: other }]).cells
}
