// Draws the sheet's template, to be printed at full size. All lengths are millimeters on the paper,
// so the page grows to hold the parts, and nothing is ever shrunk to fit.
import vectors { vec2 }
import ./bit { Bit }
import ./geometry { Point }
import ./job { Job }
import ./machine
import ./report
import ./svg { number, pair }
import ./tip { Tip }

// These are for a small page. A large one has them several times over, to be read as a whole.
const margin = 10.0
const font_size = 3.5
const line_height = 5.5
const bar_length = 50.0
const smallest_slot = 25.0

// A character of a monospace font is about 0.6 of the font's size wide, and this allows for more.
const character_width = 0.65 * font_size

// Lines of this many characters fit on an ordinary sheet of paper.
const columns = 70

fn captions(job: Job, bit: Bit) -> List<Text> {
  opening = job.opening()
  var lines: List<Text> = [
    "Opening: {opening.sides} sides of {report.length(opening.side_length)} mm",
    "Play: {job.play} mm at each side",
    "Hole: {job.hole.sides} sides of {job.hole.side_length} mm",
    "With {bit.source.word} tips, in mm@degrees:",
  ]

  for tip in bit.tips {
    word = "{tip}"
    edit last = lines[lines.size - 1]
    if last.size + 1 + word.size <= columns { last.add(" {word}") } else { lines.push(word) }
  }

  lines + ["Print at 100%, and measure this bar to check:"]
}

// The width of the parts' lines. It's usually 0.25 mm, which would swamp a tiny rotor, and vanish
// when a huge page is seen whole. A printer's own dot is about 0.05 mm.
fn pen(job: Job) -> F64 {
  inradius = job.rotor.guide.inradius()
  max((inradius / 30.0).clamp(0.05, 0.25), inradius / 600.0)
}

// Draws a part with its center marked, at this place on the page. The part's own y points up.
fn part(job: Job, id: Str, center: Point, drawing: Str) -> Text {
  arm = number(max(0.15 * job.rotor.guide.inradius(), 4.0 * pen(job)))
  """
    <g id="{id}" transform="translate({pair(center)}) scale(1 -1)" fill="none" stroke="black" stroke-width="{number(pen(job))}" stroke-linejoin="round">
    {drawing}
    <path class="center" d="M-{arm} 0L{arm} 0M0 -{arm}L0 {arm}"/>
    </g>
    """
}

fn rotor_with_tips(job: Job, tips: [Tip]) -> Text {
  var drawing = "<path d=\"{machine.rotor_outline(job.rotor)}\"/>"
  for tip in tips {
    at = tip.point()
    drawing.add("""

      <path class="edge" d="M0 0L{pair(at)}"/>
      <circle cx="{number(at.x)}" cy="{number(at.y)}" r="{number(2.0 * pen(job))}" fill="black" stroke="none"/>
      """)
  }

  drawing
}

fn text(at: Point, anchor: Str, words: Str) -> Text {
  "<text x=\"{number(at.x)}\" y=\"{number(at.y)}\" text-anchor=\"{anchor}\">{words}</text>"
}

// The bar starts at `left`, and has a tick at each end.
fn scale_bar(left: Point, zoom: F64) -> Text {
  right = left + vec2(bar_length * zoom, 0.0)
  tick = vec2(0.0, 1.5 * zoom)
  ticks = [left, right].map(end => "M{pair(end - tick)}L{pair(end + tick)}").join("")
  """
    <path id="bar" fill="none" stroke="black" stroke-width="{number(0.2 * zoom)}" d="M{pair(left)}L{pair(right)}{ticks}"/>
    {text(right + vec2(3.0, 1.2).scale(zoom), "start", "{number(bar_length * zoom)} mm")}
    """
}

// From the top, the page has the captions, the scale bar, and the two parts with their names.
pub fn draw(job: Job, bit: Bit) -> Text {
  proved require bit.stays_inside(job)
  proved require bit.has_edge()

  // The circle around the opening also holds the rotor, and a safe tip is on the rotor.
  radius = job.opening().circumradius()
  zoom = (radius / 50.0).ceil()
  (gap, leading) = (margin * zoom, line_height * zoom)

  var pieces = List<Text>(), y = gap, widest = 0.0
  for line in captions(job, bit) {
    y += leading
    pieces.push(text(vec2(gap, y), "start", line))
    widest = max(widest, F64(line.size) * character_width * zoom)
  }

  pieces.push(scale_bar(vec2(gap, y + leading), zoom))

  slot = max(2.0 * radius, smallest_slot * zoom)
  left = vec2(gap + slot / 2.0, y + leading + gap + radius)
  right = left + vec2(slot + gap, 0.0)
  below = vec2(0.0, radius + leading)
  pieces.extend([
    part(job, "opening", left, "<path d=\"{svg.outline(job.opening().corners())}\"/>"),
    part(job, "rotor", right, rotor_with_tips(job, bit.tips)),
    text(left + below, "middle", "Opening"),
    text(right + below, "middle", "Rotor"),
  ])

  width = (max(widest, 2.0 * slot + gap) + 2.0 * gap).ceil()
  height = (left.y + below.y + gap).ceil()
  """
    <svg xmlns="http://www.w3.org/2000/svg" viewBox="0 0 {width} {height}" width="{width}mm" height="{height}mm" font-family="monospace" font-size="{number(font_size * zoom)}" fill="black">
    <title>A template for the opening and the rotor</title>
    <rect width="{width}" height="{height}" fill="white"/>
    {pieces.join("\n")}
    </svg>

    """
}
