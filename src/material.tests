import ./readback { between, decimal, paints }
import ./setups { job_for }
import ./tip { Tip }

test "each cell is drawn once, in its own color, from the frame that removes it" {
  job = job_for(sides: each(3, 4, 7), cells: 30)
  plate = job.drill([Tip { distance: each(0.0, 6.0, 12.5), degrees: 10.0 }])
  painted = paints(draw(plate, Timeline { turns: 2 }), plate.width)
  last = last_cutting_frame(plate)
  for index, cell in plate.cells {
    if cell is :surround {
      expect not painted.has(index)
      continue
    }

    paint = painted.get(index) else panic("a cell isn't drawn")
    shown_step = paint.start * 2880.0
    match cell {
      :cut(step) | :gouged(step) => {
        expect paint.color == if cell is :cut(_) { cut_color } else { gouge_color }
        expect F64(step) - 0.1 < shown_step < F64(step) + 3.1
        expect step <= 4 * last
      }
      else => expect paint.color == leftover_color and shown_step.is_near(F64(4 * last), 0.1)
    }
  }
}

test "a cell's square is drawn around its center" {
  job = job_for(sides: 3, rounding: 100, guide: each(1.0, 10_000.0), hole: 1.0, cells: each(10, 11))
  plate = job.drill([])
  drawing = draw(plate, Timeline { turns: 1 })
  scale = decimal(between(drawing, "scale(", ")"))
  [right, up] = between(drawing, ") translate(", ")").words().map(word => decimal(word))
    else panic("a shift is two numbers")
  center = plate.center(2, 5)
  expect ((5.5 + right) * scale).is_near(center.x, 1e-12)
  expect ((2.5 + up) * scale).is_near(center.y, 1e-12)
}
