import math { pi, tau }
import ./geometry { direction }
import ./job { Play }
import ./readback { Curve, between, decimal, extent, is_well_formed, point_of, table_curves }
import ./setups { Setup, job_for }

fn usual_bit(job: Job) -> Bit { Bit { source: :default, tips: job.default_tips() } }

fn attribute(element: Str, name: Str) -> Text { between(element, " {name}=\"", "\"") }

fn group(markup: Str, id: Str) -> Text { between(markup, "<g id=\"{id}\"", "</g>") }

// The points of some path data that has only moves and lines.
fn path_points(path: Str) -> List<Point> {
  path.trim_chars("Z").replace("L", "M")[1..].split('M').map(point => point_of(point))
}

// Works out each arc's center from its ends and its radius, as a viewer does.
fn path_curves(path: Str) -> List<Curve> {
  expect path.ends_with("Z")
  pieces = path[1..path.size - 1].split('A').list()
  var start = point_of(pieces[0]), curves = List<Curve>()
  for piece in pieces[1..] {
    [wide, high, "0", "0", "1", x, y] = piece.words().list() else panic("{piece} isn't a left turn")
    expect wide == high
    (end, radius) = (vec2(decimal(x), decimal(y)), decimal(wide))
    half = (end - start).scale(0.5)
    inward = vec2(-half.y, half.x).scale((radius * radius / half.dot(half) - 1.0).sqrt())
    curves.push(Curve { start, end, radius, center: start + half + inward })
    start = end
  }

  curves
}

test "the drawn rotor is the table's, with y up" (setup: Setup, looseness: u8, turned: u16) {
  job = setup.loose_job(looseness)
  bit = usual_bit(job)
  rotor = group(draw(job, bit), "rotor")
  expect attribute(rotor, "transform").ends_with(") scale(1 -1)")
  drawn = path_curves(attribute(rotor, "d"))
  printed = table_curves(report.sheet(job, bit))
  for index in 0..17 {
    angle = tau * (F64(index) / 17.0 + F64(turned) / 65521.0)
    expect extent(drawn, angle).is_near(extent(printed, angle), 0.0003)
  }
}

test "the drawn opening has the play, and each part has a cross on its center" {
  job = job_for(play: 0.05)
  markup = draw(job, usual_bit(job))
  expect attribute(group(markup, "opening"), "d")
    == "M10.05 -10.05L10.05 10.05L-10.05 10.05L-10.05 -10.05Z"
  expect group(markup, each("opening", "rotor")).contains("d=\"M-1.5 0L1.5 0M0 -1.5L0 1.5\"")
}

test "the rotor carries each tip and its edge, counterclockwise from the x axis" {
  tips = [Tip { distance: 5.0, degrees: 90.0 }, Tip { distance: 8.0, degrees: -60.0 }]
  rotor = group(draw(job_for(), Bit { source: :given, tips }), "rotor")
  expect rotor.count("class=\"edge\"") == 2 and rotor.count("<circle") == 2
  expect rotor.contains("d=\"M0 0L0 5\"") and rotor.contains("cx=\"0\" cy=\"5\"")
  expect rotor.contains("d=\"M0 0L4 -6.9282\"") and rotor.contains("cx=\"4\" cy=\"-6.9282\"")
}

fn texts(markup: Str) -> List<Str> { markup.lines().filter(line => line.starts_with("<text")) }

test "the captions give the opening, the play, the hole and every tip" {
  job = job_for(hole: 18.5, play: 0.05)
  tips = List.filled_by(each(1, 40), index => Tip { distance: 1.0 / 3.0, degrees: F64(index) })
  lines = texts(draw(job, Bit { source: :suggested, tips })).map(line => between(line, ">", "<"))
  expect lines[..3]
    == ["Opening: 4 sides of 20.1000 mm", "Play: 0.05 mm at each side", "Hole: 4 sides of 18.5 mm"]
  expect lines[3..].join(" ")
    .starts_with("With suggested tips, in mm@degrees: {tips.map(tip => "{tip}").join(" ")} Print")
}

// The corners of a rectangle on the page, around something that's drawn there.
data Bounds { low: Point, high: Point }

fn bounds_of(points: [Point]) -> Bounds {
  var low = points[0], high = points[0]
  for point in points {
    low = low.min(point)
    high = high.max(point)
  }

  Bounds { low, high }
}

fn part_bounds(drawing: Str) -> Bounds {
  var points = List<Point>()
  for line in drawing.lines().filter(line => line.starts_with("<path")) {
    path = attribute(line, "d")
    if path.contains("A") {
      angles = [0.0, 0.5 * pi, pi, 1.5 * pi]
      points.extend(angles.map(angle => direction(angle).scale(extent(path_curves(path), angle))))
    } else {
      points.extend(path_points(path))
    }
  }

  center = point_of(between(drawing, "translate(", ")"))
  bounds_of(points.map(point => center + vec2(point.x, -point.y)))
}

fn text_bounds(line: Str, size: F64) -> Bounds {
  width = 0.62 * size * F64(between(line, ">", "<").size)
  shift = if attribute(line, "text-anchor") == "middle" { width / 2.0 } else { 0.0 }
  start = vec2(decimal(attribute(line, "x")) - shift, decimal(attribute(line, "y")))
  Bounds { low: start - vec2(0.0, size), high: start + vec2(width, 0.25 * size) }
}

// Reads the page back, and checks that it's at full size, with everything on it and apart.
fn expect_laid_out(markup: Str) -> Point {
  expect is_well_formed(markup) and not markup.contains("<animate")
  (width, height) = (between(markup, " width=\"", "mm\""), between(markup, " height=\"", "mm\""))
  expect attribute(markup, "viewBox") == "0 0 {width} {height}"
  page = vec2(decimal(width), decimal(height))

  bar = bounds_of(path_points(attribute(between(markup, "id=\"bar\"", "/>"), "d")))
  label = between(between(markup, "id=\"bar\"", "/text>"), "start\">", " mm<")
  expect (bar.high.x - bar.low.x).is_near(decimal(label), 0.0001)

  (opening, rotor) = (part_bounds(group(markup, "opening")), part_bounds(group(markup, "rotor")))
  expect opening.high.x + 5.0 < rotor.low.x

  line_width = decimal(attribute(group(markup, "rotor"), "stroke-width"))
  expect line_width >= max(0.05, page.x / 10_000.0)

  size = decimal(attribute(markup, "font-size"))
  expect size >= 3.0
  things = texts(markup).map(line => text_bounds(line, size)) + [bar, opening, rotor]
  for index, Bounds { low, high } in things {
    expect 5.0 < low.x and high.x < page.x - 5.0 and 5.0 < low.y and high.y < page.y - 5.0
    for other in things[..index] {
      expect high.x < other.low.x
        or other.high.x < low.x
        or high.y < other.low.y
        or other.high.y < low.y
    }
  }

  page
}

test "nothing runs off the page or into anything else" (setup: Setup, looseness: u8) {
  job = setup.loose_job(looseness)
  _ = expect_laid_out(draw(job, usual_bit(job)))
}

test "the page holds the most tips, the longest numbers, and the smallest and largest guides" {
  job = job_for(
    sides: each(3, 4, 64),
    rounding: each(0, 100),
    guide: each(1.0, 10_000.0),
    play: each(0.0, 0.1, 1e-300),
  )
  odd = Tip { distance: 0.0000012345678901234567, degrees: -0.0000012345678901234567 }
  _ = expect_laid_out(draw(job, Bit {
    source: :given,
    tips: job.default_tips() + List.filled(99, odd),
  }))
}

test "a bit of an ordinary size fits on A4 paper" {
  job = job_for(sides: each(3, 4, 6), guide: each(1.0, 20.0, 40.0), play: 0.05)
  page = expect_laid_out(draw(job, usual_bit(job)))
  expect page.x <= 210.0 and page.y <= 297.0
}
