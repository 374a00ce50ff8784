// Helpers that read the program's output back, for the tests of several modules.
import vectors { vec2 }
import ./geometry { Point }

pub fn between(text: Str, start: Str, end: Str) -> Str {
  rest = text.cut_text(start).1 else panic("there's no {start}")
  rest.cut_text(end).0
}

pub fn whole(text: Str) -> Int { text.to_int() else panic("{text} isn't a whole number") }

pub fn decimal(text: Str) -> F64 { text.to_float() else panic("{text} isn't a number") }

pub fn point_of(text: Str) -> Point {
  [x, y] = text.words().map(word => decimal(word)) else panic("{text} isn't a point")
  vec2(x, y)
}

// How a cell is drawn: its color, and how far through the loop it appears.
pub data Paint { color: Text, start: F64 }

// Reads a drawing back into cells.
pub fn paints(drawing: Str, width: Int) -> Map<Int, Paint> {
  var painted = Map<Int, Paint>()
  for line in drawing.lines().filter(line => line.starts_with("<path")) {
    expect line.contains("values=\"hidden;visible\"")
    start = decimal(between(line, "keyTimes=\"0;", "\""))
    for run in between(line, " d=\"", "z\"").split('z') {
      first = whole(between(run, " ", "h")) * width + whole(between(run, "M", " "))
      for index in first..first + whole(between(run, "h", "v")) {
        expect not painted.has(index)
        painted[index] = Paint { color: between(line, "fill=\"", "\""), start }
      }
    }
  }

  painted
}
