// The limits on the hole and the play, and the advice that's given when they're passed. The rotor's
// center has to stay in the hole as it rattles, or it would take every cutting edge out with it.
import vectors { vec2 }
import ./geometry { Polygon }
import ./motion
import ./rotor { Rotor }

// Whether the rotor's center stays in a hole of this size as it rattles.
pub fn holds_center(rotor: Rotor, hole_side: F64, play: F64) -> Bool {
  center_past_sides_without_play(rotor, hole_side) + play <= -motion.tolerance
}

// The play that takes the center right up to that limit, which is negative if it's past it anyway.
pub fn most_play(rotor: Rotor, hole_side: F64) -> F64 {
  -center_past_sides_without_play(rotor, hole_side) - motion.tolerance
}

// The side of the hole that has the center right at that limit, with this play. It's found by
// scaling a hole with `hole_side`, and which one that is only changes the answer's last bits.
pub fn smallest_hole(rotor: Rotor, hole_side: F64, play: F64) -> F64 {
  inradius = Polygon { ..rotor.guide, side_length: hole_side }.inradius()
  needed_inradius =
    inradius + center_past_sides_without_play(rotor, hole_side) + play + motion.tolerance
  hole_side * needed_inradius / inradius
}

fn center_past_sides_without_play(rotor: Rotor, hole_side: F64) -> F64 {
  rotor.past_sides_without_play(Polygon { ..rotor.guide, side_length: hole_side }, vec2(0.0, 0.0))
}

// Says what to change, for a hole and a play that don't hold the center.
pub fn advice(rotor: Rotor, hole_side: F64, play: F64) -> Text {
  play_limit = most_play(rotor, hole_side)
  if play > 0.0 and play_limit > 0.0 {
    most = advised_play(rotor, hole_side, play_limit)
    return "--play must be at most {most} mm, or it could carry the rotor's center out of the hole"
  }

  shortest = advised_hole(rotor, play, smallest_hole(rotor, hole_side, play))
  largest = rotor.guide.side_length
  if shortest > largest {
    both = "--hole {largest} --play {advised_play(rotor, largest, most_play(rotor, largest))}"
    return "--hole and --play must both change, or the rotor's center would wander out of the hole: try {both}"
  }

  condition = if play > 0.0 { " with this --play" } else { "" }
  "--hole must be at least {shortest} mm{condition}, or the rotor's center would wander out of it"
}

// Rounds the most play for this hole down to whole micrometers. A limit that's within rounding of a
// whole one may itself be refused, so this tries it, and steps down until it's accepted.
fn advised_play(rotor: Rotor, hole_side: F64, limit: F64) -> F64 {
  claim holds_center(rotor, hole_side, result)

  var micrometers = (limit * 1000.0).floor()
  while not holds_center(rotor, hole_side, micrometers / 1000.0) { micrometers -= 1.0 }
  micrometers / 1000.0
}

// Rounds the smallest hole for this play up to whole micrometers. Its last bit may still get that
// hole refused, so this tries it, and steps up until it's accepted.
fn advised_hole(rotor: Rotor, play: F64, limit: F64) -> F64 {
  claim holds_center(rotor, result, play)

  var micrometers = (limit * 1000.0).ceil()
  while not holds_center(rotor, micrometers / 1000.0, play) { micrometers += 1.0 }
  micrometers / 1000.0
}
