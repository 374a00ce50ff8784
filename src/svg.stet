// Pieces of SVG that the rest of the picture shares: numbers, outlines and timing.
//
// The picture is built as Text, since Html refuses data in an animation's attributes. Nothing is
// escaped, so only numbers and the program's own words may go into it.
import ./geometry { Point }
import ./motion

pub const frames_per_turn = 360
pub const steps_per_frame = motion.steps_per_turn / frames_per_turn
const seconds_per_turn = 12

// The frame in which a step's work first shows. Frame 0 is the untouched plate.
pub fn frame_of(step: Int) -> Int { step.ceil_div(steps_per_frame) }

pub fn number(value: F64) -> Text { value.round_to(5).without_exponent() }
pub fn pair(point: Point) -> Text { "{number(point.x)} {number(point.y)}" }

// The path data of a closed outline through these points.
pub fn outline(points: [Point]) -> Text { "M{points.map(point => pair(point)).join("L")}Z" }

// Moves its parent element through these points, at equal intervals, in every turn.
pub fn follow(points: [Point]) -> Text {
  values = points.map(point => pair(point)).join(";")
  """
    <animateTransform attributeName="transform" type="translate" values="{values}" dur="{seconds_per_turn}s" repeatCount="indefinite"/>
    """
}

// Rotates its parent element steadily between two angles, in every turn.
pub fn spin(from: F64, to: F64) -> Text {
  """
    <animateTransform attributeName="transform" type="rotate" from="{number(from.to_degrees())}" to="{number(to.to_degrees())}" dur="{seconds_per_turn}s" repeatCount="indefinite"/>
    """
}

// The loop lasts whole turns, so that the rotor never jumps. When it starts over, so does the job,
// on a fresh plate. A viewer that doesn't animate shows the finished hole.
pub data Timeline { turns: Int }

// Leaves at least half a turn after the last cut, to look at what's left.
pub fn Timeline.new(last_cutting_frame: Int) -> Timeline {
  Timeline { turns: if last_cutting_frame <= frames_per_turn / 2 { 1 } else { 2 } }
}

// Hides its parent element until this frame, and shows it for the rest of the loop.
pub fn Timeline.show_from(self, frame: Int) -> Text {
  start = number(F64(frame) / F64(@turns * frames_per_turn))
  """
    <animate attributeName="visibility" values="hidden;visible" keyTimes="0;{start}" calcMode="discrete" dur="{@turns * seconds_per_turn}s" repeatCount="indefinite"/>
    """
}
