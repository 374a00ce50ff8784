// Turns the rotor, and removes the cells that its tips' edges pass over.
part of job

// Returns the plate after one whole turn, which is all that these tips will ever cut.
pub fn Job.drill(self, tips: [Tip]) -> Plate {
  claim only_loses_cells(@fresh_plate(tips), result)

  // It's 1440, and not `motion.steps_per_turn`, so that coarser steps would fail the proof.
  claim @has_turned(@fresh_plate(tips), result, tips, 1440)

  var plate = @fresh_plate(tips)
  @turn(edit plate, tips)
  plate
}

// Returns a whole plate with room for these tips, and for any safe tip that the search then tries
// on it. Both ends of a safe edge stay in the hole.
fn Job.fresh_plate(self, tips: [Tip]) -> Plate {
  claim every cell in result.cells { not cell.is_removed() }

  longest = longest_edge(tips)
  reach = max(longest + motion.wander(@poses), @hole.circumradius())
  bend = @pace.bend(max(longest, 2.0 * @hole.circumradius()))
  Plate.new(@hole, @resolution, reach + sweep.overhang(bend))
}

// Turns the rotor once. It panics unless the plate covers all that the tips reach.
pub fn Job.turn(self, edit plate: Plate, tips: [Tip]) {
  claim only_loses_cells(old plate, plate)

  // That's every quarter of a degree, whatever `motion.steps_per_turn` says.
  claim @has_turned(old plate, plate, tips, 1440)

  bend = @pace.bend(longest_edge(tips))
  var edges = tips.map(tip => edge_of(tip, @poses[0], 0.0))
  for step in 1..@poses.size {
    invariant only_loses_cells(old plate, plate)
    invariant @has_turned(old plate, plate, tips, step - 1)
    invariant edges.size == tips.size

    spec start = plate
    for index, tip in tips {
      invariant only_loses_cells(old plate, plate)
      invariant every row in 0..plate.width {
        every column in 0..plate.width {
          plate.at(row, column).is_removed()
            == (start.at(row, column).is_removed()
              or any at in 0..index { @cuts(old plate, tips, at, step, row, column) })
        }
      }

      invariant edges.size == tips.size
      invariant every at in 0..index { identical(edges[at], @edge_after(tips[at], step)) }
      invariant every at in index..tips.size {
        identical(edges[at], @edge_after(tips[at], step - 1))
      }

      stroke = Stroke { before: edges[index], after: edge_of(tip, @poses[step], F64(step)), bend }
      edges[index] = stroke.after

      // A tip at the rotor's center has no edge.
      spec earlier = plate
      if tip.distance > 0.0 {
        sweep.sweep(edit plate, stroke, u16(step), point => @passes_over(tip, stroke, point))
      }

      prove every row in 0..plate.width {
        every column in 0..plate.width {
          plate.at(row, column).is_removed()
            == (earlier.at(row, column).is_removed()
              or @cuts(old plate, tips, index, step, row, column))
        }
      }
    }
  }
}

// The cells that are gone are those that were before, and those that any tip cuts in these steps.
spec fn Job.has_turned(self, before: Plate, after: Plate, tips: [Tip], steps: Int) -> Bool {
  every row in 0..before.width {
    every column in 0..before.width {
      after.at(row, column).is_removed()
        == (before.at(row, column).is_removed() or any step in 1..steps + 1 {
          any index in 0..tips.size { @cuts(before, tips, index, step, row, column) }
        })
    }
  }
}

// Whether one of the tips has its edge pass over a cell's center in this step.
spec fn Job.cuts(
  self,
  plate: Plate,
  tips: [Tip],
  index: Int,
  step: Int,
  row: Size,
  column: Size,
) -> Bool {
  opaque
  tip = tips[index]
  bend = @pace.bend(longest_edge(tips))
  stroke = Stroke { before: @edge_after(tip, step - 1), after: @edge_after(tip, step), bend }
  tip.distance > 0.0
    and sweep.is_nearby(plate, stroke, row, column)
    and @passes_over(tip, stroke, plate.center(row, column))
}

spec fn Job.edge_after(self, tip: Tip, steps: Int) -> Edge {
  edge_of(tip, @poses[steps], F64(steps))
}

// This is asked about every nearby cell, and a run takes a fifth longer if it isn't inline.
inline fn Job.passes_over(self, tip: Tip, stroke: Stroke, point: Point) -> Bool {
  sweep.passes_over(stroke, point, moment => edge_of(tip, motion.pose_at(@rotor, moment), moment))
}

fn longest_edge(tips: [Tip]) -> F64 {
  var longest = 0.0
  for tip in tips { longest = max(longest, tip.distance) }
  longest
}

fn edge_of(tip: Tip, pose: Pose, moment: F64) -> Edge {
  along = direction(pose.heading + tip.angle())
  Edge { moment, root: pose.center, along, length: tip.distance }
}
