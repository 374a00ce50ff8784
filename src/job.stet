// A rotor that's set up to drill a hole.
import ./geometry { Polygon }
import ./motion { Pose }
import ./plate { Plate, Resolution }
import ./rotor { Rotor }
import ./sweep { Edge }
import ./tip { Tip }

pub type Job {
  pub readonly rotor: Rotor,
  pub readonly poses: List<Pose>,
  pub readonly hole: Polygon,
  pub readonly resolution: Resolution,
}

// `hole_side` is the length of a side of the hole, which has the guide's shape and center.
pub fn Job.new(take rotor: Rotor, hole_side: F64, resolution: Resolution) -> Job {
  poses = motion.solve_turn(rotor)
  hole = Polygon { sides: rotor.guide.sides, side_length: hole_side }
  Job { rotor, poses, hole, resolution }
}

// Returns the plate after one whole turn, which is all that these tips will ever cut.
pub fn Job.drill(self, tips: [Tip]) -> Plate {
  var reach = 0.0
  for tip in tips { reach = max(reach, tip.distance) }
  var plate = Plate.new(@hole, @resolution, reach + motion.wander(@poses))
  @turn(edit plate, tips)
  plate
}

// Turns the rotor once, on a plate that has to cover all that the tips reach.
pub fn Job.turn(self, edit plate: Plate, tips: [Tip]) {
  points = tips.map(tip => tip.point())
  for step in 1..@poses.size {
    before = @poses[step - 1]
    after = @poses[step]
    for point in points {
      from = Edge { root: before.center, tip: before.place(point) }
      sweep.sweep(edit plate, from, Edge { root: after.center, tip: after.place(point) }, u16(step))
    }
  }
}
