import ./model
import ./rotor { Rounding }
import ./setups { FewSides, Setup, Spot, job_for }

test "a tip gets as far past the sides as it's seen to at the steps" (
  sides: FewSides,
  rounding: Rounding,
  tenths: u8,
  degrees: u8,
  shrink: u8,
) {
  job = job_for(sides, rounding, hole: 20.0 - F64(shrink) / 50.0)
  tip = Tip { distance: F64(tenths) / 10.0, degrees: F64(degrees) }

  // The steps can only miss the very worst moment, and not by much.
  expect -1e-9
    <= job.past_sides_without_play(tip) - model.stepped_past_sides(job.poses, job.hole, tip)
    <= 0.001
}

test "with the play, a tip gets as far past the sides as the model has it rattle" (
  sides: FewSides,
  rounding: Rounding,
  spot: Spot,
  hundredths: u8,
) {
  play = F64(hundredths) / 120.0
  job = job_for(sides, rounding, play: play)
  tip = spot.tip(job)
  seen = model.rattled_past_sides(job.rotor, job.hole, play, tip)
  expect -1e-9 <= job.past_sides_with_play(tip) - seen <= 0.001
}

test "how far a tip gets past the sides or corners is exact, far within the report's rounding" (
  sides: FewSides,
  rounding: Rounding,
  spot: Spot,
  hundredths: u8,
) {
  (side_length, play) = (each(20.0, 10_000.0), F64(hundredths) / 120.0)
  job = job_for(sides, rounding, guide: side_length, play: play)
  tip = spot.tip(job)
  expect max(job.past_sides_or_corners_with_play(tip), 0.0)
    .is_near(model.rattled_distance(job.rotor, job.hole, play, tip), 1e-8)
}

test "the longest safe tip stays inside, and a micrometer more wouldn't" (
  sides: FewSides,
  rounding: Rounding,
  degrees: u8,
) {
  job = job_for(sides, rounding)
  tip = job.longest_safe_tip(F64(degrees))
  expect model.stepped_past_sides(job.poses, job.hole, tip) < 0.0
  expect not job.is_safe(Tip { ..tip, distance: tip.distance + 0.001 })
}

test "a step rounds a tip down, even where the multiple above is nearer" {
  (step, distance): (TipStep, F64) =
    each((0.001, 11.547), (0.003, 11.547), (0.05, 11.5), (0.1, 11.5), (0.3, 11.4), (1, 11.0))
  expect job_for().default_tips(step)
    == [0.0, 120.0, 240.0].map(degrees => Tip { distance, degrees })
}

test "a tip that would only graze the hole on its step is a whole step shorter" {
  expect job_for(rounding: 100).longest_safe_tip(0.0, 0.5).distance == 9.5
}

test "a tip is rounded to the nearest multiple of the step that's safe" (
  setup: Setup,
  looseness: u8,
  spot: Spot,
  step: TipStep,
) {
  job = setup.loose_job(looseness)
  unrounded = job.longest_safe_tip(spot.tip(job).degrees)
  rounded = job.longest_safe_tip(unrounded.degrees, step)
  expect rounded == model.rounded_down(unrounded, step) and job.is_safe(rounded)
  expect not job.is_safe(Tip { ..rounded, distance: rounded.distance + F64(step.units) / 1000.0 })
}

test "a tip that grazes the hole isn't safe, but doesn't pass a side" {
  job = job_for(rounding: 100)
  tip = Tip { distance: 10.0, degrees: 0.0 }
  expect not job.is_safe(tip) and not job.passes_a_side(tip)
}
