import ./geometry { Polygon }
import ./job { Play }
import ./rotor { Rotor, Rounding }
import ./search

fn square_job(rounding: Rounding, play: Play) -> Job {
  Job(Rotor(Polygon { sides: 4, side_length: 20.0 }, rounding), 20.0, 40, play)
}

fn on_corner(distance: F64) -> List<Tip> { [Tip { distance, degrees: 0.0 }] }

fn bit_for(job: Job, source: Source, tips: [Tip]) -> Bit {
  first = Trial(job, source, tips)
  choose(job, first, search.suggest(job, first))
}

test "her tips are the ones to make, though others would cut more" {
  tips = on_corner(each(0.0, 9.0, 11.489))
  expect bit_for(square_job(0, 0.05), :given, tips) == Bit { source: :given, tips }
}

test "her tips give way if any cuts outside, even if only the play lets it" {
  bit = bit_for(square_job(0, 0.05), :given, on_corner(9.0) + on_corner(each(11.49, 13.0)))
  expect bit == Bit { source: :suggested, tips: on_corner(11.489) }
}

test "a tip that only grazes the hole gives way just if it removes a cell outside" {
  cells = each(34, 35)
  job = Job(Rotor(Polygon { sides: 3, side_length: 20.0 }, 0), 20.0, cells)
  expect bit_for(job, :given, on_corner(8.660255)).source
    == if cells == 35 { Source.suggested } else { Source.given }
}

test "the default tips are the ones to make, unless some are suggested" {
  sharp = square_job(0, 0.0)
  tips = sharp.default_tips()
  expect bit_for(sharp, :default, tips) == Bit { source: :default, tips }

  rounded = square_job(30, 0.0)
  found =
    search.suggest(rounded, Trial(rounded, :default, rounded.default_tips())) else panic("none are")
  expect bit_for(rounded, :default, rounded.default_tips())
    == Bit { source: :suggested, tips: found.tips }
}
