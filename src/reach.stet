// Measures how far a tip goes in a turn, and finds the longest tips that are safe.
part of job

// A depth is found to within this many millimeters, which is about the rounding in a pose.
const negligible = 1e-12

// How far the tip ever gets past a side of the hole in the exact guide, which is negative if it
// stays inside. This is exact for the whole turn, and depends on neither the steps nor the cells.
pub fn Job.past_sides_without_play(self, tip: Tip) -> F64 {
  @rotor.past_sides_without_play(@hole, tip.point())
}

// How far it can get as the rotor rattles. The hole's sides are parallel to the opening's, so the
// play takes a tip just that much farther toward each of them.
pub fn Job.past_sides_with_play(self, tip: Tip) -> F64 { @past_sides_without_play(tip) + @play }

// The farthest that the tip gets from the nearest point of the hole as the rotor rattles, which is
// negative if it stays inside. Beside a side, that's `past_sides_with_play`. But it can be more in
// the wedge beyond a corner, so this halves the turn until no span could hide a deeper moment
// there.
pub fn Job.past_sides_or_corners_with_play(self, tip: Tip) -> F64 {
  // The shifts that the play allows fill a polygon of the hole's shape, so they come to the same as
  // moving its sides in. The tip's path is alike at every corner, so one will do.
  corner = @hole.grown(-@play).corners()[0]
  (from, to) = (direction(@hole.side_angle(0)), direction(@hole.side_angle(1)))
  past_sides = @past_sides_with_play(tip)
  var deepest = past_sides, spans: List<(F64, F64)> = [(0.0, F64(motion.steps_per_turn))]
  while spans.pop() is some((start, end)) {
    ends = [start, end].map(moment => motion.pose_at(@rotor, moment).place(tip.point()) - corner)

    // In this span the tip strays no farther than this from the straight line between its ends.
    stray = @pace.bend(tip.distance) * (end - start) * (end - start) / 8.0
    misses_wedge = ends.all(at => from.cross(at) < -stray) or ends.all(at => at.cross(to) < -stray)
    if misses_wedge { continue }

    depths = ends.map(at => {
      if from.cross(at) >= 0.0 and at.cross(to) >= 0.0 { at.length() } else { past_sides }
    })

    seen = max(depths[0], depths[1])
    deepest = max(deepest, seen)
    if seen + stray > deepest + negligible {
      middle = (start + end) / 2.0
      spans.extend([(start, middle), (middle, end)])
    }
  }

  deepest
}

// Whether the tip stays in the hole, with the tolerance to spare. Its whole edge then does, since
// the hole is convex and the rotor's center stays in it.
pub fn Job.is_safe(self, tip: Tip) -> Bool { @past_sides_with_play(tip) <= -motion.tolerance }

pub spec fn are_safe(job: Job, tips: [Tip]) -> Bool {
  every tip in tips { job.is_safe(tip) }
}

// Whether the tip passes a side by more than the tolerance. One that just grazes the hole's side
// isn't safe enough to suggest, and may still remove a cell outside: see `Trial.cuts_outside`.
pub fn Job.passes_a_side(self, tip: Tip) -> Bool { @past_sides_with_play(tip) > motion.tolerance }

pub fn Job.any_passes_a_side(self, tips: [Tip]) -> Bool {
  // The figure is spelled out, so that a slip in `motion.tolerance` can't change the claim too.
  claim result == any tip in tips { @past_sides_without_play(tip) + @play > 0.000001 }

  tips.any(tip => @passes_a_side(tip))
}

// Returns the safe tip that's farthest out at this angle, in whole steps. So a coarse step rounds
// the finest one's tip down, even if the multiple above is nearer, since that one isn't safe.
pub fn Job.longest_safe_tip(self, degrees: F64, step: TipStep = finest_step) -> Tip {
  claim @is_safe(result) and result.is_on_step(step)
  claim identical(result.degrees, degrees)

  micrometers_across =
    (2000.0 * @hole.circumradius()).to_int() else panic("a hole's size is finite")
  var safe = 0, too_long = micrometers_across.ceil_div(step.units)
  while too_long - safe > 1 {
    // It starts at the rotor's center, which the claim on Job says is safe.
    invariant @is_safe(Tip.at_steps(safe, step, degrees))

    middle = (safe + too_long) / 2
    if @is_safe(Tip.at_steps(middle, step, degrees)) { safe = middle } else { too_long = middle }
  }

  Tip.at_steps(safe, step, degrees)
}

// Returns the longest safe tip that's `offset` degrees past one of the rotor's corners.
pub fn Job.tip_near_corner(self, corner: Int, offset: F64, step: TipStep = finest_step) -> Tip {
  claim @is_safe(result) and result.is_on_step(step)

  degrees = 360.0 * F64(corner) / F64(@rotor.corner_count()) + offset
  @longest_safe_tip(degrees.floor_mod(360.0).round_to(3), step)
}

// The tips that are used if none are given, with one toward each of the rotor's corners.
pub fn Job.default_tips(self, step: TipStep = finest_step) -> List<Tip> {
  claim are_safe(self, result) and are_on_step(result, step)
  claim result.size == @rotor.guide.sides - 1

  // This says "safe" again, in figures, so that a slip in `is_safe` or its tolerance would show.
  claim every tip in result { @past_sides_without_play(tip) + @play <= -0.000001 }

  List.filled_by(@rotor.corner_count(), corner => @tip_near_corner(corner, 0.0, step))
}
