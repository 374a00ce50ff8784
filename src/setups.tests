// The jobs and tips that tests start from: plain ones, and drawn ones over all the guides and holes
// that the command takes.
import ./geometry { Polygon, Sides }
import ./job { Job, Play }
import ./limits
import ./plate { Resolution }
import ./rotor { Rotor, Rounding }
import ./tip { Tip }

// The slower that a test is for each side or cell, the smaller the range that it draws from.
pub type FewSides = Int where 3 <= it <= 8
pub type SomeSides = Int where 3 <= it <= 12
pub type FewCells = Int where 10 <= it <= 13
pub type SomeCells = Int where 10 <= it <= 25
pub type ManyCells = Int where 10 <= it <= 60

// The parameters are the command's options, with the same defaults, except for a coarse grid.
pub fn job_for(
  sides: Sides = 4,
  rounding: Rounding = 0,
  guide: F64 = 20.0,
  hole: F64? = none,
  cells: Resolution = 10,
  play: Play = 0.0,
) -> Job {
  Job(Rotor(Polygon { sides, side_length: guide }, rounding), hole else guide, cells, play)
}

pub table GuideSize | side_length: F64 {
  usual             | 20.0
  smallest          | 1.0
  odd               | 137.9
  largest           | 10_000.0
}

// As `shrink` grows, the hole goes from the guide's size down to the smallest that's accepted.
pub data Setup { sides: Sides, rounding: Rounding, size: GuideSize, shrink: u8, cells: FewCells }

pub fn Setup.rotor(self) -> Rotor {
  Rotor(Polygon { sides: @sides, side_length: @size.side_length }, @rounding)
}

pub fn Setup.job(self) -> Job {
  rotor = @rotor()
  smallest = max(1.0, limits.smallest_hole(rotor, 1.0, 0.0) + 0.000001)
  guide = @size.side_length
  Job(rotor, guide * (smallest / guide).pow(F64(@shrink) / 255.0), @cells) catch _ {
    panic("a hole that's larger than the shortest is refused")
  }
}

// As `looseness` grows, the play goes from none up to the most that's accepted.
pub fn Setup.loose_job(self, looseness: u8) -> Job {
  hole_side = @job().hole.side_length
  most = min(10.0, 0.999999 * limits.most_play(@rotor(), hole_side))
  play = Play.of(most * F64(looseness) / 255.0) else panic("an accepted hole has no room at all")
  Job(@rotor(), hole_side, @cells, play) catch _ { panic("less than the most play is refused") }
}

// `reach` goes up to twice the distance to the hole's corner, and `angle` from -360 to 360 degrees.
pub data Spot { reach: u8, angle: i8 }
pub type Spots = List<Spot> where 1 <= it.size <= 3

pub fn Spot.tip(self, job: Job) -> Tip {
  distance = 2.0 * job.hole.circumradius() * F64(@reach) / 255.0
  Tip { distance, degrees: 360.0 * F64(@angle) / 128.0 }
}
