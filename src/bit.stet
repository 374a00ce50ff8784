// Chooses the tips that go on the sheet.
import ./job { Job }
import ./tip { Tip }
import ./trial { Source, Trial }

// The tips to make, and whose they are.
pub data Bit { source: Source, tips: List<Tip> }

// No tip passes a side of the hole by more than 0.000001 mm, even with the play. The figure is
// spelled out, so that a slip in `motion.tolerance` can't change the claims too.
pub spec fn Bit.stays_inside(self, job: Job) -> Bool {
  every tip in @tips { not (job.past_sides_without_play(tip) + job.play > 0.000001) }
}

// A tip at distance 0 has no edge, so a bit with only those would cut nothing.
pub fn Bit.has_edge(self) -> Bool {
  claim result == any tip in @tips { tip.distance > 0.0 }

  @tips.any(tip => tip.distance > 0.0)
}

// `first` has the machinist's tips, or else the default ones. Hers stay unless they cut outside,
// and the default ones give way to any suggestion.
pub fn choose(job: Job, first: Trial, suggestion: Trial?) -> Bit {
  proved require first.source != :suggested
  proved require if first.cuts_outside(job) { suggestion is not none }
  proved require if suggestion is some(found) { not job.any_passes_a_side(found.tips) }

  claim result.stays_inside(job)
  claim if first.source == :given and not first.cuts_outside(job) {
    result.source == :given and identical(result.tips, first.tips)
  } else if suggestion is some(found) {
    result.source == :suggested and identical(result.tips, found.tips)
  } else {
    first.source == :default and result.source == :default and identical(result.tips, first.tips)
  }

  if suggestion is some(found) and (first.source == :default or first.cuts_outside(job)) {
    return Bit { source: :suggested, tips: found.tips }
  }

  Bit { source: first.source, tips: first.tips }
}
