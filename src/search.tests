import ./geometry { Polygon }
import ./model
import ./motion
import ./rotor { Rotor, Rounding }
import ./setups { FewSides, Setup, SomeSides, Spots, job_for }

fn suggested_tips(job: Job, tips: [Tip], step: TipStep = finest_step) -> List<Tip>? {
  suggest(job, Trial(job, :given, tips), step)?.tips
}

type Degrees = Decimal(3)

// An angle in exact thousandths of a degree, from 0 up to a whole turn.
fn exact_angle(tip: Tip) -> Int {
  exact = Degrees.read("{tip.degrees}") else panic("{tip} has too many digits")
  exact.units.floor_mod(360_000)
}

// One of two angles, as it is or a turn back.
data Spelling { is_second: Bool, is_turned_back: Bool }
type Spellings = List<Spelling> where 2 <= it.size <= 4

test "a timid tip is moved out to the rotor's corner" {
  expect suggested_tips(job_for(cells: 60), [Tip { distance: 8.0, degrees: 30.0 }])
    == [Tip { distance: 11.547, degrees: 0.0 }]
}

test "a tip that cuts outside is pulled in, though it left nothing uncut" {
  expect suggested_tips(job_for(cells: 60), [Tip { distance: 14.0, degrees: 120.0 }])
    == [Tip { distance: 11.547, degrees: 120.0 }]
}

test "nothing beats the Reuleaux triangle's own corners" {
  job = job_for(cells: 60)
  expect suggested_tips(job, job.default_tips()) is none
}

test "on rounded corners, tips do better at different angles" {
  job = job_for(rounding: 30, cells: 60)
  first = Trial(job, :default, job.default_tips())
  found = suggest(job, first) else panic("nothing was suggested")
  expect found.tips.size == 3
  expect found.plate.tally().uncut < first.plate.tally().uncut * 9 / 10
}

test "two tips straddle a rounded corner, though one alone is best on it" {
  job = job_for(rounding: 30, cells: 200)
  expect place_tips(job, 1).map(tip => tip.degrees) == [0.0]
  [first, second] = place_tips(job, 2) else panic("there should be two tips")
  expect first.degrees > 350.0 and 120.0 < second.degrees < 130.0
}

test "a suggestion is no more tips, and none is ever seen outside the hole" (
  sides: FewSides,
  rounding: Rounding,
  shrink: u8,
  spots: [(u8, u8); 2],
) {
  rotor = Rotor(Polygon { sides, side_length: 20.0 }, rounding)
  hole = Polygon { sides, side_length: 20.0 - F64(shrink) / each(30.0, 14.0) }
  job = Job(rotor, hole.side_length, 12) catch _ {
    // A hole is only refused if the rotor's center would wander out of it.
    expect motion.wander(motion.solve_turn(rotor)) >= hole.inradius() - motion.tolerance
    return
  }

  tips =
    spots.map(((tenths, degrees)) => Tip { distance: F64(tenths) / 10.0, degrees: F64(degrees) })
  found = suggest(job, Trial(job, :given, tips)) else return
  expect 1 <= found.tips.size <= 2
  expect found.plate.cells == job.drill(found.tips).cells
  expect found.tips.all(tip => model.stepped_past_sides(job.poses, job.hole, tip) < 0.0)
}

test "on any guide, a suggestion reads back as it's printed, and the model keeps it inside" (
  setup: Setup,
  spots: Spots,
) {
  job = setup.job()
  found = suggest(job, Trial(job, :given, spots.map(spot => spot.tip(job)))) else return
  typed = found.tips.map(tip => Tip.read("{tip}") else panic("{tip} can't be typed in"))
  expect typed == found.tips
  expect typed.all(tip => tip.distance == (tip.distance * 1000.0).round() / 1000.0)
  for tip in typed {
    expect model.rattled_past_sides(job.rotor, job.hole, 0.0, tip) < -0.00000099
  }
}

test "no default or suggested tip leaves the hole, however the rotor rattles" (
  setup: Setup,
  sides: SomeSides,
  looseness: u8,
  spots: Spots,
) {
  job = Setup { ..setup, sides }.loose_job(looseness)
  suggested = suggested_tips(job, spots.map(spot => spot.tip(job))) else []
  for tip in job.default_tips() + suggested {
    expect model.rattled_past_sides(job.rotor, job.hole, job.play, tip) < -0.00000099
  }
}

test "a step shortens the search's tips and leaves their angles, until the default ones do better" {
  job = job_for(sides: 3, rounding: 20, cells: 20)
  timid = [90.0, 270.0].map(degrees => Tip { distance: 1.0, degrees })
  (step, distance, angles): (TipStep, F64, [F64; 2]) =
    each((0.001, 7.975, [356.25, 183.75]), (0.05, 7.95, [356.25, 183.75]), (1, 8.0, [0.0, 180.0]))
  expect suggested_tips(job, timid, step) == angles.map(degrees => Tip { distance, degrees })
}

test "the default tips are suggested in order, and no more of them than she gave" {
  job = job_for(sides: 3, rounding: 20, cells: 30)
  count = each(1, 2)
  tips = List.filled_by(count, index => Tip { distance: 8.0, degrees: 20.0 + F64(index) })
  defaults: List<Tip> = [Tip { distance: 8.0, degrees: 0.0 }, Tip { distance: 8.0, degrees: 180.0 }]
  expect suggested_tips(job, tips, 0.5) is some(found) and found[..] == defaults.first_items(count)
}

test "nothing is suggested if rounding takes away the gain" {
  job = job_for(cells: 60)
  tips = [Tip { distance: each(11.0, 11.2), degrees: 0.0 }]
  expect suggested_tips(job, tips) is not none
  expect suggested_tips(job, tips, 1) is none
}

test "a tip that cuts outside is pulled in, even if no whole step is safe" {
  job = job_for(guide: 1.0)
  expect suggested_tips(job, [Tip { distance: 0.7, degrees: 30.0 }], 1)
    == [Tip { distance: 0.0, degrees: 30.0 }]
}

test "a step suggests what rounding by hand and drilling again would" (
  setup: Setup,
  sides: SomeSides,
  looseness: u8,
  spots: Spots,
  step: TipStep,
) {
  job = Setup { ..setup, sides }.loose_job(looseness)
  first = Trial(job, :given, spots.map(spot => spot.tip(job)))

  // A spot's angle goes once round in 128 units.
  firsts = spots.group_by(spot => Int(spot.angle).floor_mod(128)).values().map(alike => alike[0])
  own = firsts.map(spot => model.rounded_down(job.longest_safe_tip(spot.tip(job).degrees), step))
  moved = place_tips(job, spots.size).map(tip => model.rounded_down(tip, step))
  best = if job.drill(moved).tally().uncut < job.drill(own).tally().uncut { moved } else { own }
  is_better = job.drill(best).tally().uncut < first.plate.tally().uncut or first.cuts_outside(job)
  var expected = if is_better { some(best) } else { none }

  defaults = job.default_tips().first_items(spots.size).map(tip => model.rounded_down(tip, step))
  if job.drill(defaults).tally().uncut < job.drill(expected else first.tips).tally().uncut {
    expected = defaults
  }

  expect suggest(job, first, step)?.tips == expected

  for tip in job.default_tips(step) + best {
    expect model.rattled_past_sides(job.rotor, job.hole, job.play, tip) < -0.00000099
  }
}

test "no two suggested tips share an angle, however hers are spelled, and no cut is lost" (
  sides: FewSides,
  rounding: Rounding,
  angles: (u32, u32),
  spellings: Spellings,
) {
  job = job_for(sides, rounding)
  tips = spellings.map(spelling => {
    angle = Int(if spelling.is_second { angles.1 } else { angles.0 }) % 360_001
    turn = if spelling.is_turned_back { 360_000 } else { 0 }
    Tip { distance: job.hole.circumradius(), degrees: F64(angle - turn) / 1000.0 }
  })

  found = suggest(job, Trial(job, :given, tips)) else panic("her tips cut outside")
  expect Set.of(found.tips.map(tip => exact_angle(tip))).size == found.tips.size
  all_resized = tips.map(tip => job.longest_safe_tip(tip.degrees))
  expect found.plate.tally().uncut <= job.drill(all_resized).tally().uncut
}

test "no two default tips share an angle" {
  tips = job_for(sides: each(3..=64), cells: 60).default_tips()
  expect Set.of(tips.map(tip => exact_angle(tip))).size == tips.size
}
