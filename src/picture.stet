// Lays out the animation: a panel for each set of tips, side by side.
import vectors { vec2 }
import ./geometry { Point }
import ./job { Job }
import ./machine
import ./material
import ./report
import ./search { Trial }
import ./svg { Timeline, number, pair }

pub data Panel { title: Str, trial: read Trial }

const margin = 30
const panel_width = 520
const height = 860
const paper_color = "#f7f5f0"
const plate_color = "#c3cbd4"
const ink_color = "#1d2733"

// A square part of the plate, in millimeters.
data Window { center: Point, size: F64 }

// Returns a window that holds the guide and all that the panels cut, so that they share a scale.
fn whole_window(job: Job, panels: [Panel]) -> Window {
  var shown = job.rotor.guide
  for panel in panels {
    for tip in panel.trial.tips {
      reached = job.hole.grown(job.overcut(tip))
      if reached.side_length > shown.side_length { shown = reached }
    }
  }

  var low = vec2(0.0, 0.0), high = vec2(0.0, 0.0)
  for corner in shown.grown(0.2 * shown.inradius()).corners() {
    low = low.min(corner)
    high = high.max(corner)
  }

  Window { center: low.mix(high, 0.5), size: (high - low).max_abs_component() }
}

// Shows a window of a drawing that's in millimeters with y up, as a square of `size` pixels.
fn view(x: Int, y: Int, size: Int, window: Window, background: Str, drawing: Str) -> Text {
  scale = F64(size) / window.size
  """
    <svg x="{x}" y="{y}" width="{size}" height="{size}">
    <rect width="{size}" height="{size}" fill="{background}"/>
    <g transform="translate({size / 2} {size / 2}) scale({pair(vec2(scale, -scale))}) translate({pair(-window.center)})">
    {drawing}
    </g></svg>
    """
}

fn draw_panel(job: Job, panel: Panel, window: Window, timeline: Timeline) -> Text {
  plate = panel.trial.plate
  pixel = window.size / F64(panel_width)
  scene = [
    machine.guide_frame(job),
    material.draw(plate, timeline),
    machine.outlines(job, pixel),
    machine.center_path(job, pixel),
    machine.rotor(job, panel.trial.tips, pixel),
    machine.contacts(job, pixel),
  ].join("\n")
  """
    <text y="112" font-size="20" font-weight="bold">{panel.title}</text>
    <text x="{panel_width}" y="112" font-size="16" text-anchor="end">{report.amount(plate, plate.tally().uncut)} left uncut</text>
    {view(0, 126, panel_width, window, plate_color, scene)}
    """
}

pub fn draw(job: Job, panels: [Panel]) -> Text {
  var last_frame = 0
  for panel in panels {
    last_frame = max(last_frame, material.last_cutting_frame(panel.trial.plate))
  }

  timeline = Timeline(last_frame)
  window = whole_window(job, panels)
  var body = ""
  for index, panel in panels {
    x = margin + index * (panel_width + margin)
    body.add("<g transform=\"translate({x})\">\n{draw_panel(job, panel, window, timeline)}\n</g>\n")
  }

  width = margin + panels.size * (panel_width + margin)
  heading = "Drilling {hole_name(job.hole.sides)}"
  """
    <svg xmlns="http://www.w3.org/2000/svg" viewBox="0 0 {width} {height}" width="{width}" height="{height}" font-family="Helvetica, Arial, sans-serif" fill="{ink_color}">
    <title>{heading}</title>
    <rect width="{width}" height="{height}" fill="{paper_color}"/>
    <text x="{margin}" y="48" font-size="28" font-weight="bold">{heading}</text>
    <text x="{margin}" y="74" font-size="15">A rotor with {job.rotor.corner_count()} corners turns in a guide with {job.hole.sides} sides of {number(job.rotor.guide.side_length)} mm.</text>
    {body}</svg>

    """
}

fn hole_name(sides: Int) -> Text {
  match sides {
    3 => "a triangular hole"
    4 => "a square hole"
    5 => "a pentagonal hole"
    6 => "a hexagonal hole"
    else => "a hole with {sides} sides"
  }
}
