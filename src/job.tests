import ./model
import ./setups { Setup, Spot }

test "play changes neither the rotor's path nor the cells" (
  setup: Setup,
  looseness: u8,
  spot: Spot,
) {
  (exact, loose) = (setup.job(), setup.loose_job(looseness))
  tips = [spot.tip(exact)]
  expect loose.poses == exact.poses and loose.drill(tips).cells == exact.drill(tips).cells
}

test "each side of the opening is the play past the guide's" (setup: Setup, looseness: u8) {
  job = setup.loose_job(looseness)
  for corner in job.opening().corners() {
    expect model.past_sides(job.rotor.guide, corner).is_near(job.play, 1e-9)
  }
}
