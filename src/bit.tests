import ./search
import ./setups { job_for }

fn on_corner(distance: F64) -> List<Tip> { [Tip { distance, degrees: 0.0 }] }

fn bit_for(job: Job, source: Source, tips: [Tip]) -> Bit {
  first = Trial(job, source, tips)
  choose(job, first, search.suggest(job, first))
}

test "her tips are the ones to make, though others would cut more" {
  tips = on_corner(each(0.0, 9.0, 11.489))
  expect bit_for(job_for(cells: 40, play: 0.05), :given, tips) == Bit { source: :given, tips }
}

test "her tips give way if any cuts outside, even if only the play lets it" {
  bit = bit_for(
    job_for(cells: 40, play: 0.05),
    :given,
    on_corner(9.0) + on_corner(each(11.49, 13.0)),
  )
  expect bit == Bit { source: :suggested, tips: on_corner(11.489) }
}

test "a tip that only grazes the hole gives way just if it removes a cell outside" {
  cells = each(34, 35)
  job = job_for(sides: 3, cells: cells)
  expect bit_for(job, :given, on_corner(8.660255)).source
    == if cells == 35 { Source.suggested } else { Source.given }
}

test "the default tips are the ones to make, unless some are suggested" {
  sharp = job_for(cells: 40)
  tips = sharp.default_tips()
  expect bit_for(sharp, :default, tips) == Bit { source: :default, tips }

  rounded = job_for(rounding: 30, cells: 40)
  found =
    search.suggest(rounded, Trial(rounded, :default, rounded.default_tips())) else panic("none are")
  expect bit_for(rounded, :default, rounded.default_tips())
    == Bit { source: :suggested, tips: found.tips }
}
