// Draws a plate's cells as they disappear.
import ./plate { Cell, Plate }
import ./svg { Timeline, frames_per_turn }

pub const cut_color = "#14202e"
pub const leftover_color = "#ffa41b"
pub const gouge_color = "#e0313f"

// Cells are drawn in layers, by what becomes of them and in which frame.
type Layer = untouched | leftover | cut(Int) | gouged(Int)

fn layer_of(cell: Cell) -> Layer {
  match cell {
    :surround => :untouched
    :uncut => :leftover
    :cut(step) => :cut(svg.frame_of(step))
    :gouged(step) => :gouged(svg.frame_of(step))
  }
}

// The last frame in which any cell is removed, or 0 if none is.
pub fn last_cutting_frame(plate: Plate) -> Int {
  var last = 0
  for cell in plate.cells {
    if layer_of(cell) is :cut(frame) | :gouged(frame) { last = max(last, frame) }
  }

  last
}

// Returns each layer's path data, which has a rectangle for each run of cells in a row.
fn trace_layers(plate: Plate) -> Map<Layer, Text> {
  var paths = Map<Layer, Text>()
  for row in 0..plate.width {
    cells = plate.cells[row * plate.width..(row + 1) * plate.width]
    var first = 0
    for end in 1..=cells.size {
      layer = layer_of(cells[first])
      if end < cells.size and layer_of(cells[end]) == layer { continue }
      paths.get_or_insert(layer, "").add("M{first} {row}h{end - first}v1h{first - end}z")
      first = end
    }
  }

  paths
}

// Draws the cells in millimeters, over a background that stands for the whole plate. Each removed
// cell shows from its frame on, and the leftover ones light up when the cutting is over.
pub fn draw(plate: Plate, timeline: Timeline) -> Text {
  var layers = ""
  for layer, path in trace_layers(plate) {
    (color, frame) = match layer {
      :untouched => continue
      :leftover => (leftover_color, last_cutting_frame(plate))
      :cut(frame) => (cut_color, frame)
      :gouged(frame) => (gouge_color, frame)
    }

    layers.add("<path fill=\"{color}\" d=\"{path}\">{timeline.show_from(frame)}</path>\n")
  }

  // Smoothed edges would let the plate show through between neighboring layers.
  shift = svg.number(-F64(plate.width) / 2.0)
  """
    <g shape-rendering="crispEdges" transform="scale({plate.cell_size.without_exponent()}) translate({shift} {shift})">
    {layers}</g>
    """
}
