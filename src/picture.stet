// Lays out the animation: a panel for each set of tips, side by side.
import vectors { vec2 }
import ./geometry { Point }
import ./job { Job }
import ./machine
import ./material
import ./motion
import ./plate { Plate }
import ./report
import ./svg { Timeline, number, pair }
import ./tip { Tip }
import ./trial { Trial }

const margin = 30
const panel_width = 520
const main_top = 126
const inset_size = 156
const inset_gap = 14
const inset_top = main_top + panel_width + inset_gap
const height = inset_top + inset_size + 44
const paper_color = "#f7f5f0"
const plate_color = "#c3cbd4"
const ink_color = "#1d2733"

// A square part of the plate, in millimeters.
data Window { center: Point, size: F64 }

// Returns a window that holds the guide and all that the trials cut, so that their panels share
// a scale.
fn whole_window(job: Job, trials: [Trial]) -> Window {
  var shown = job.rotor.guide
  for trial in trials {
    for tip in trial.tips {
      reached = job.hole.grown(job.past_sides_without_play(tip))
      if reached.side_length > shown.side_length { shown = reached }
    }
  }

  var low = vec2(0.0, 0.0), high = vec2(0.0, 0.0)
  for corner in shown.grown(0.2 * shown.inradius()).corners() {
    low = low.min(corner)
    high = high.max(corner)
  }

  Window { center: low.mix(high, 0.5), size: (high - low).max_abs_component() }
}

// Views are clipped groups. A nested <svg> would be simpler, but may get a clock of its own.
fn clip_square(size: Int) -> Text {
  "<clipPath id=\"square{size}\"><rect width=\"{size}\" height=\"{size}\"/></clipPath>"
}

// Shows a window of a drawing that's in millimeters with y up, as a square of `size` pixels.
fn view(x: Int, y: Int, size: Int, window: Window, background: Str, drawing: Str) -> Text {
  scale = F64(size) / window.size
  """
    <g transform="translate({x} {y})" clip-path="url(#square{size})">
    <rect width="{size}" height="{size}" fill="{background}"/>
    <g transform="translate({size / 2} {size / 2}) scale({pair(vec2(scale, -scale))}) translate({pair(-window.center)})">
    {drawing}
    </g></g>
    """
}

// A window on the hole's bottom right corner, with enough cells in it to show a shape.
fn corner_window(job: Job, plate: Plate) -> Window {
  size = max(0.25 * job.hole.side_length, 8.0 * plate.cell_size)
  Window { center: job.hole.grown(-0.25 * size).corners()[0], size }
}

// The plate, which `cells` draws, with the machine at work on it.
fn scene(job: Job, tips: [Tip], cells: Str, pixel: F64) -> Text {
  [
    machine.guide_frame(job),
    cells,
    machine.outlines(job, pixel),
    machine.rotor(job, tips, pixel),
    machine.center_path(job, pixel),
    machine.contacts(job, pixel),
  ].join("\n")
}

// `id` names the panel's cells, which are drawn once and used again in the close-up.
fn main_view(job: Job, trial: Trial, id: Str, window: Window, timeline: Timeline) -> Text {
  cells = "<g id=\"{id}\">{material.draw(trial.plate, timeline)}</g>"
  drawing = scene(job, trial.tips, cells, window.size / F64(panel_width))
  view(0, main_top, panel_width, window, plate_color, drawing)
}

fn corner_view(job: Job, trial: Trial, id: Str) -> Text {
  window = corner_window(job, trial.plate)
  drawing = scene(job, trial.tips, "<use href=\"#{id}\"/>", window.size / F64(inset_size))
  inset(0, window, plate_color, drawing, "A corner, close up")
}

fn center_view(job: Job) -> Text {
  wander = motion.wander(job.poses)

  // A round rotor's center stays put, and the window still needs a size.
  window = Window { center: vec2(0.0, 0.0), size: max(2.6 * wander, 0.05) }
  drawing = machine.center_path(job, window.size / F64(inset_size))
  caption = "Center: up to {wander.to_fixed(3)} mm off"
  inset(inset_size + inset_gap, window, material.cut_color, drawing, caption)
}

fn inset(x: Int, window: Window, background: Str, drawing: Str, caption: Str) -> Text {
  """
    {view(x, inset_top, inset_size, window, background, drawing)}
    <text x="{x}" y="{inset_top + inset_size + 18}" font-size="12">{caption}</text>
    """
}

// A key to the colors, which also gives their areas.
fn legend(job: Job, trial: Trial) -> Text {
  plate = trial.plate
  tally = plate.tally()
  outside = if trial.leaves_hole(job) { report.area(plate, tally.gouged) } else { "nothing" }
  rows: List<(Str, Str, Text)> = [
    (material.cut_color, "Cut", report.amount(plate, tally.cut)),
    (material.leftover_color, "Left uncut", report.amount(plate, tally.uncut)),
    (material.gouge_color, "Cut outside the hole", outside),
    (
      machine.contact_color,
      "Touches every side",
      "within {motion.tolerance.without_exponent()} mm",
    ),
  ]

  var markup = ""
  for index, (color, name, value) in rows {
    markup.add("""
      <g transform="translate({2 * (inset_size + inset_gap)} {inset_top + 41 * index})" font-size="12">
      <rect width="10" height="32" fill="{color}"/>
      <text x="17" y="12" font-weight="bold">{name}</text><text x="17" y="29">{value}</text>
      </g>

      """)
  }

  markup
}

// Lists as many tips as fit beside a title.
fn tip_summary(tips: [Tip]) -> Text {
  listed = tips.map(tip => "{tip}").join(", ")
  if listed.size <= 50 { listed } else { tips.size.with_noun("tip", "tips") }
}

fn draw_panel(job: Job, trial: Trial, index: Int, window: Window, timeline: Timeline) -> Text {
  id = "cells{index}"
  """
    <g transform="translate({margin + index * (panel_width + margin)})">
    <text y="{main_top - 12}" font-size="20" font-weight="bold">{trial.source.title}</text>
    <text x="{panel_width}" y="{main_top - 12}" font-size="13" text-anchor="end">{tip_summary(trial.tips)}</text>
    {main_view(job, trial, id, window, timeline)}
    {corner_view(job, trial, id)}
    {center_view(job)}
    {legend(job, trial)}</g>

    """
}

pub fn draw(job: Job, trials: [Trial]) -> Text {
  var last_frame = 0
  for trial in trials {
    last_frame = max(last_frame, material.last_cutting_frame(trial.plate))
  }

  timeline = Timeline(last_frame)
  window = whole_window(job, trials)
  var body = ""
  for index, trial in trials { body.add(draw_panel(job, trial, index, window, timeline)) }

  width = margin + trials.size * (panel_width + margin)
  heading = "Drilling {hole_name(job.hole.sides)}"
  """
    <svg xmlns="http://www.w3.org/2000/svg" viewBox="0 0 {width} {height}" width="{width}" height="{height}" font-family="Helvetica, Arial, sans-serif" fill="{ink_color}">
    <title>{heading}</title>
    <defs>{clip_square(panel_width)}{clip_square(inset_size)}</defs>
    <rect width="{width}" height="{height}" fill="{paper_color}"/>
    <text x="{margin}" y="48" font-size="28" font-weight="bold">{heading}</text>
    <text x="{margin}" y="74" font-size="15">A rotor with {job.rotor.corner_count()} corners turns in a guide with {job.hole.sides} sides of {number(job.rotor.guide.side_length)} mm.</text>
    {body}</svg>

    """
}

fn hole_name(sides: Int) -> Text {
  match sides {
    3 => "a triangular hole"
    4 => "a square hole"
    5 => "a pentagonal hole"
    6 => "a hexagonal hole"
    else => "a hole with {sides} sides"
  }
}
