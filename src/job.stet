// A rotor that's set up to drill a hole. This file accepts the setup, reach.stet measures how far a
// tip goes in it, and drilling.stet works out what the tips cut.
part drilling, reach

import vectors { vec2 }
import ./geometry { Point, Polygon, direction }
import ./limits { holds_center }
import ./motion { Pace, Pose }
import ./plate { Plate, Resolution, only_loses_cells }
import ./rotor { Rotor }
import ./sweep { Edge, Stroke }
import ./tip { Tip, TipStep, are_on_step, finest_step }

// How much farther out each side of the real opening is than the guide's, in millimeters. The rotor
// can rattle that far toward any side. Its poses and the cells that it cuts take no account of it.
pub type Play = F64 where 0.0 <= it <= 10.0, "must be from 0 to 10 mm"

pub type Job {
  pub readonly rotor: Rotor,
  pub readonly poses: List<Pose>,
  pace: Pace,
  pub readonly hole: Polygon,
  pub readonly resolution: Resolution,
  pub readonly play: Play,
}
  claim @poses.size == motion.steps_per_turn + 1

  // The rotor's center stays in the hole as it rattles, so there's a safe tip at every angle.
  claim @rotor.past_sides_without_play(@hole, vec2(0.0, 0.0)) + @play <= -motion.tolerance

// The rotor's center could leave the hole. limits.stet says what hole or play would do.
pub data HoleTooSmall {}

// `hole_side` is the length of a side of the hole, which has the guide's shape and center.
pub fn Job.new(take rotor: Rotor, hole_side: F64, resolution: Resolution, play: Play = 0.0) -> Job {
  claim succeeds == holds_center(rotor, hole_side, play)
  claim if succeeds { identical(result.play, play) }

  poses = motion.solve_turn(rotor)
  hole = Polygon { sides: rotor.guide.sides, side_length: hole_side }
  if not holds_center(rotor, hole_side, play) { fail HoleTooSmall {} }

  pace = Pace(rotor)
  Job { rotor, poses, pace, hole, resolution, play }
}

// The opening to make, which is the guide with the play.
pub fn Job.opening(self) -> Polygon { @rotor.guide.grown(@play) }
