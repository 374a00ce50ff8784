// That the saved animation shows what the report says.
import server/scenarios
import ../main { drill, pictured_report, saved, with_tool }
import ../material
import ../readback { between, paints }
import ../rotor { Rounding }
import ../setups { FewSides, GuideSize, SomeCells, job_for }
import ../tip { Tip }

test "saves a picture with a panel for each set of tips" with scenarios {
  with_tool(() => {
    expect drill("--cells 40 --tip 8@30").exit_code == 0
    picture = saved("out.svg")
    expect picture.contains(">Your tips<") and picture.contains(">Suggested tips<")
  })
}

test "the picture shows the cells that the report counts" (
  sides: FewSides,
  rounding: Rounding,
  cells: SomeCells,
  shrink: u8,
  spots: [(u8, u8); 2],
) with scenarios {
  // Any rotor's center stays in these holes, and the longest of the tips is within their limit.
  hole = 20.0 - F64(shrink) / 50.0
  tips = spots[..each(1, 2)].map(spot => "--tip {F64(spot.0) / 15.0}@{spot.1}").join(" ")
  with_tool(() => {
    _ = pictured_report(
      "--sides {sides} --rounding {rounding} --cells {cells} --hole {hole} {tips}"
    )
  })
}

// Chance seldom makes a tip graze the hole, so these end within a few tolerances of a lens's own
// corner. That runs along the sides, and on an odd grid it meets the cell on the apex.
test "the picture shows every removed cell as gone, however slightly a tip leaves the hole" (
  size: GuideSize,
  fewest: SomeCells,
  excess: i8,
) with scenarios {
  cells = fewest + each(0, 1)
  side_length = size.side_length
  job = job_for(sides: 3, guide: side_length, cells: cells)
  tip = Tip { distance: side_length * 3.0.sqrt() / 4.0 + F64(excess) * 2e-8, degrees: 0.0 }
  plate = job.drill([tip])
  with_tool(() => {
    _ = pictured_report("--sides 3 --guide {side_length} --cells {cells} --tip {tip}")
    picture = saved("out.svg")
    painted = paints(between(picture, "<g id=\"cells0\">", "</g>"), plate.width)
    for index, cell in plate.cells {
      is_gone = painted.get(index) is some(paint) and paint.color != material.leftover_color
      expect is_gone == cell.is_removed()
    }
  })
}
