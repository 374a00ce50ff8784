import ./geometry { Polygon }
import ./job { Job }
import ./rotor { Rotor }
import ./tip { Tip }

fn between(text: Str, start: Str, end: Str) -> Str {
  rest = text.cut_text(start).1 else panic("there's no {start}")
  rest.cut_text(end).0
}

fn whole(text: Str) -> Int { text.to_int() else panic("{text} isn't a whole number") }

// How a cell is drawn: its color, and how far through the loop it appears.
data Paint { color: Text, start: F64 }

// Reads a drawing back into cells.
fn paints(drawing: Str, width: Int) -> Map<Int, Paint> {
  var painted = Map<Int, Paint>()
  for line in drawing.lines().filter(line => line.starts_with("<path")) {
    expect line.contains("values=\"hidden;visible\"")
    start = between(line, "keyTimes=\"0;", "\"").to_float() else panic("a time is a number")
    for run in between(line, " d=\"", "z\"").split('z') {
      first = whole(between(run, " ", "h")) * width + whole(between(run, "M", " "))
      for index in first..first + whole(between(run, "h", "v")) {
        expect not painted.has(index)
        painted[index] = Paint { color: between(line, "fill=\"", "\""), start }
      }
    }
  }

  painted
}

test "each cell is drawn once, in its own color, from the frame that removes it" {
  job = Job(Rotor(Polygon { sides: each(3, 4, 7), side_length: 20.0 }, 0), 20.0, 30)
  plate = job.drill([Tip { distance: each(0.0, 6.0, 12.5), degrees: 10.0 }])
  painted = paints(draw(plate, Timeline { turns: 2 }), plate.width)
  last = last_cutting_frame(plate)
  for index, cell in plate.cells {
    if cell is :surround {
      expect not painted.has(index)
      continue
    }

    paint = painted.get(index) else panic("a cell isn't drawn")
    shown_step = paint.start * 2880.0
    match cell {
      :cut(step) | :gouged(step) => {
        expect paint.color == if cell is :cut(_) { cut_color } else { gouge_color }
        expect F64(step) - 0.1 < shown_step < F64(step) + 3.1
        expect step <= 4 * last
      }
      else => expect paint.color == leftover_color and shown_step.is_near(F64(4 * last), 0.1)
    }
  }
}
