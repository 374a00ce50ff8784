// Looks for tip positions that leave less uncut.
//
// A longer edge cuts all that a shorter one at the same angle does, so only the longest safe tip at
// each angle is worth trying. And over a whole turn each of the rotor's corners follows the same
// path, so only the angles around one corner differ.
import ./job { Job, are_safe }
import ./plate { Plate }
import ./tip { Tip, TipStep, are_on_step, finest_step }
import ./trial { Trial }

// How many angles are tried on each side of a corner.
const angles_per_side = 24

// Returns safe tips that do better than the first ones, which are the machinist's or else the
// default ones, or none if it finds none. They're no more in number. Any safe tips are better than
// ones that cut outside the hole. They're rounded to the step before they're judged, but the search
// for their angles takes no account of it.
pub fn suggest(job: Job, first: Trial, step: TipStep = finest_step) -> Trial? {
  // This says "safe" in figures, so that a slip in `is_safe` or its tolerance would show.
  claim if result is some(found) {
    every tip in found.tips {
      job.past_sides_without_play(tip) + job.play <= -0.000001 and not job.passes_a_side(tip)
    }
  }

  claim if result is some(found) {
    min(1, first.tips.size) <= found.tips.size <= first.tips.size
  }

  claim if result is some(found) { found.source == :suggested and are_on_step(found.tips, step) }
  claim if result is some(found) { identical(found.plate, job.drill(found.tips)) }

  // This one is checked below, since only geometry says that a safe tip removes no cell outside.
  claim if result is some(found) {
    every cell in found.plate.cells { cell is not :gouged(_) }
  }

  claim if result is some(found) {
    found.plate.tally().uncut < first.plate.tally().uncut
      or job.any_passes_a_side(first.tips)
      or first.plate.tally().gouged > 0
  }

  claim if job.any_passes_a_side(first.tips) { result is not none }
  claim if first.plate.tally().gouged > 0 { result is not none }

  // She's never left with more uncut than if she'd just made each tip as long as is safe.
  claim (result?.plate else first.plate).tally().uncut
    <= job.drill(resize(job, first.tips, step)).tally().uncut

  // Nor than if she'd taken as many of the default tips.
  claim (result?.plate else first.plate).tally().uncut
    <= job.drill(job.default_tips(step).first_items(first.tips.size)).tally().uncut

  // On a tie, the machinist keeps her own angles, and the default tips come last.
  resized = Trial(job, :suggested, resize(job, first.tips, step))
  moved = Trial(job, :suggested, resize(job, place_tips(job, first.tips.size), step))
  defaults = Trial(job, :suggested, job.default_tips(step).first_items(first.tips.size))
  best = better_of(better_of(resized, moved), defaults)

  tally = best.plate.tally()
  if tally.gouged > 0 { panic("a safe tip removed a cell outside the hole") }

  is_better = tally.uncut < first.plate.tally().uncut or first.cuts_outside(job)
  if is_better { best } else { none }
}

// Returns the one that leaves less uncut, or the first on a tie.
fn better_of(take first: Trial, take second: Trial) -> Trial {
  if second.plate.tally().uncut < first.plate.tally().uncut { second } else { first }
}

// Makes each tip as long as is safe, in whole steps. Those that share an angle would then be in one
// place, so only the first of them is kept.
fn resize(job: Job, tips: [Tip], step: TipStep) -> List<Tip> {
  claim min(1, tips.size) <= result.size <= tips.size
  claim are_safe(job, result) and are_on_step(result, step)
  claim every kept in result {
    any tip in tips { identical(kept.degrees, tip.degrees) }
  }

  claim every tip in tips {
    any kept in result {
      identical(kept.degrees, tip.degrees) or kept.shares_angle(tip)
    }
  }

  var resized = List<Tip>()
  for tip in tips {
    if resized.any(kept => kept.shares_angle(tip)) { continue }
    resized.push(job.longest_safe_tip(tip.degrees, step))
  }

  resized
}

// Places up to `count` tips. They go to the corners in turn, to share the load.
fn place_tips(job: Job, count: Size) -> List<Tip> {
  claim are_safe(job, result)
  claim min(1, count) <= result.size <= count

  var tips = add_greedily(job, count)
  reconsider(job, edit tips)

  // More tips would cut nothing new, but those that are left over can balance the bare corners.
  for corner in tips.size..min(count, job.rotor.corner_count()) {
    tips.push(job.tip_near_corner(corner, 0.0))
  }

  tips
}

// Adds each tip where it cuts the most of what the earlier ones leave, while that's anything.
fn add_greedily(job: Job, count: Size) -> List<Tip> {
  claim are_safe(job, result) and result.size <= count

  var plate = job.drill([]), tips = List<Tip>()
  while tips.size < count {
    tip = best_tip(job, plate, tips.size, plate.tally().uncut) else break
    job.turn(edit plate, [tip])
    tips.push(tip)
  }

  tips
}

// An early tip was placed with no thought for the later ones, so this moves one tip at a time until
// no move helps. Each move leaves fewer cells uncut, so it ends.
fn reconsider(job: Job, edit tips: List<Tip>) {
  claim tips.size == (old tips).size
  claim if are_safe(job, old tips) { are_safe(job, tips) }

  var has_moved = tips.size > 1
  while has_moved {
    has_moved = false
    for index in 0..tips.size {
      others = job.drill(tips[..index] + tips[index + 1..])
      if best_tip(job, others, index, uncut_after(job, others, tips[index])) is some(better) {
        tips[index] = better
        has_moved = true
      }
    }
  }
}

// Returns the tip near this corner that leaves the least of the plate uncut, if that's fewer cells
// than `to_beat`. Of equally good tips, the nearest to the corner wins.
fn best_tip(job: Job, plate: Plate, corner: Int, to_beat: Int) -> Tip? {
  claim if result is some(tip) { job.is_safe(tip) }

  spacing = 180.0 / F64(job.rotor.corner_count() * angles_per_side)
  var best: Tip? = none, least_uncut = to_beat
  for index in 0..2 * angles_per_side {
    offset = spacing * F64(if index % 2 == 0 { -index / 2 } else { (index + 1) / 2 })
    tip = job.tip_near_corner(corner, offset)
    uncut = uncut_after(job, copy plate, tip)
    if uncut < least_uncut {
      best = tip
      least_uncut = uncut
    }
  }

  best
}

fn uncut_after(job: Job, take plate: Plate, tip: Tip) -> Int {
  job.turn(edit plate, [tip])
  plate.tally().uncut
}
