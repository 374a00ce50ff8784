// Helpers that read the program's output back, for the tests of several modules.
import math { tau }
import vectors { vec2 }
import ./geometry { Point, direction }
import ./tip { Tip }

pub fn between(text: Str, start: Str, end: Str) -> Str {
  rest = text.cut_text(start).1 else panic("there's no {start}")
  rest.cut_text(end).0
}

pub fn whole(text: Str) -> Int { text.to_int() else panic("{text} isn't a whole number") }

pub fn decimal(text: Str) -> F64 { text.to_float() else panic("{text} isn't a number") }

pub fn point_of(text: Str) -> Point {
  [x, y] = text.words().map(word => decimal(word)) else panic("{text} isn't a point")
  vec2(x, y)
}

// The section of a report that begins with this heading.
pub fn section(report: Str, heading: Str) -> Text {
  "{heading}:{between(report, "{heading}:", "\n\n")}"
}

// A report as it would be with no sheet.
pub fn without_table(report: Str) -> Text { report.cut_text("\nSheet for ").0 }

// What the first line with this label says, in a report or one of its sections.
pub fn entry(report: Str, label: Str) -> Text { between(report, "{label}:", "\n").trim() }

// The tips on the first line of one of the report's sections.
pub fn printed_tips(text: Str) -> List<Tip> {
  words = between(text, "tips: ", "\n").words().filter(word => word != "--tip")
  words.map(word => Tip.read(word) else panic("{word} can't be typed in"))
}

// How a cell is drawn: its color, and how far through the loop it appears.
pub data Paint { color: Text, start: F64 }

// Reads a drawing back into cells.
pub fn paints(drawing: Str, width: Int) -> Map<Int, Paint> {
  var painted = Map<Int, Paint>()
  for line in drawing.lines().filter(line => line.starts_with("<path")) {
    expect line.contains("values=\"hidden;visible\"")
    start = decimal(between(line, "keyTimes=\"0;", "\""))
    for run in between(line, " d=\"", "z\"").split('z') {
      first = whole(between(run, " ", "h")) * width + whole(between(run, "M", " "))
      for index in first..first + whole(between(run, "h", "v")) {
        expect not painted.has(index)
        painted[index] = Paint { color: between(line, "fill=\"", "\""), start }
      }
    }
  }

  painted
}

// An arc that runs counterclockwise, and all the way round if it ends where it starts.
pub data Curve { start: Point, end: Point, radius: F64, center: Point }

// The angle from the curve's start round to this direction.
fn Curve.angle_to(self, toward: Point) -> F64 {
  from = @start - @center
  from.cross(toward).atan2(from.dot(toward)).floor_mod(tau)
}

pub fn Curve.span(self) -> F64 {
  if @start == @end { tau } else { @angle_to(@end - @center) }
}

// How far an outline extends from the origin toward a wall at this angle.
pub fn extent(curves: [Curve], angle: F64) -> F64 {
  toward = direction(angle)
  var farthest = -F64.infinity()
  for curve in curves {
    farthest = max(farthest, curve.end.dot(toward))
    if curve.angle_to(toward) <= curve.span() {
      farthest = max(farthest, curve.center.dot(toward) + curve.radius)
    }
  }

  farthest
}

// Makes a rotor from the printed table alone.
pub fn table_curves(printed: Str) -> List<Curve> {
  var start = point_of(between(printed, "Start:", "\n").replace(",", " ")), curves = List<Curve>()
  for line in printed.replace(",", " ").lines().filter(line => line.starts_with("  Arc:")) {
    end = point_of(between(line, " to ", " radius "))
    radius = decimal(between(line, " radius ", " center "))
    curves.push(Curve { start, end, radius, center: point_of(between(line, " center ", "\n")) })
    start = end
  }

  curves
}

// Whether the tags nest, their quotes pair up, and there's nothing that XML would want escaped.
pub fn is_well_formed(markup: Str) -> Bool {
  var open = List<Text>()
  for piece in markup.split('<').list()[1..] {
    (tag, some(_)) = piece.cut('>') else return false
    if tag.count("\"") % 2 != 0 { return false }
    if tag.strip_prefix("/") is some(name) {
      if open.pop() != "{name}" { return false }
    } else if not tag.ends_with("/") {
      open.push(tag.cut(' ').0)
    }
  }

  open.is_empty() and not markup.contains("&")
}
