import ./geometry { Sides }
import ./job { HoleTooSmall, Job }
import ./model
import ./rotor { Rounding }
import ./tip { Tip }

test "a hole has to hold the center's path" {
  rotor = Rotor(Polygon { sides: 4, side_length: 20.0 }, 0)
  expect Job(rotor, 3.094, 10) fails HoleTooSmall {}
  expect Job(rotor, 3.095, 10).default_tips().size == 3

  lens = Rotor(Polygon { sides: 3, side_length: 20.0 }, 0)
  expect Job(lens, 20.0 - 242.0 / 30.0, 12) fails HoleTooSmall {}
}

test "the smallest hole that's accepted is just large enough for the center's path" (
  sides: Sides,
  rounding: Rounding,
) {
  rotor = Rotor(Polygon { sides, side_length: 10_000.0 }, rounding)
  shortest = smallest_hole(rotor, 1e-9, 0.0)
  expect Job(rotor, shortest * 0.9999, 10) fails HoleTooSmall {}
  hole = Job(rotor, shortest * 1.0001, 10).hole

  // The path repeats for each corner, so one lap is enough.
  lap = List.filled_by(
    400,
    moment => model.center_after(rotor, F64(moment) / 400.0 / F64(sides - 1)),
  )
  nearest = lap.map(center => model.past_sides(hole, center)).max() else panic("a lap has points")
  expect -0.001 * hole.inradius() - motion.tolerance < nearest < 0.0
}

test "the most play that's accepted takes the center right up to the hole's side" {
  rotor = Rotor(Polygon { sides: each(3, 4, 5, 7), side_length: 14.0 }, each(0, 50, 100))
  hole = Polygon { ..rotor.guide, side_length: 8.5 }
  center = Tip { distance: 0.0, degrees: 0.0 }
  room = -model.rattled_past_sides(rotor, hole, 0.0, center)
  expect Job(rotor, 8.5, 10, room) fails HoleTooSmall {}
  expect Job(rotor, 8.5, 10, room - 0.001).is_safe(center)
}
