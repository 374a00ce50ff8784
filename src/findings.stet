// Works out all that a run prints and draws: drills the first tips, looks for better ones, and
// picks the ones to make.
import ./bit { Bit }
import ./job { Job }
import ./search
import ./tip { Tip, TipStep, are_on_step }
import ./trial { Trial }

// `trials` has the machinist's tips or else the default ones, and then any that are suggested.
pub type Findings { pub readonly trials: List<Trial>, pub readonly bit: Bit }

pub fn Findings.new(job: Job, given: [Tip], step: TipStep) -> Findings {
  first = first_trial(job, given, step)
  suggestion = search.suggest(job, first, step)
  to_make = bit.choose(job, first, suggestion)

  var trials: List<Trial> = [first]
  if take suggestion is some(found) { trials.push(found) }
  Findings { trials, bit: to_make }
}

pub fn Findings.has_suggestion(self) -> Bool { @trials.any(trial => trial.source == :suggested) }

// Drills the tips that the machinist gave, or the default ones if she gave none.
fn first_trial(job: Job, given: [Tip], step: TipStep) -> Trial {
  claim result.tips.size > 0
  claim if given.is_empty() {
    result.source == :default and are_on_step(result.tips, step)
  } else {
    result.source == :given and identical(result.tips, given)
  }

  if given.is_empty() { return Trial(job, :default, job.default_tips(step)) }
  Trial(job, :given, given)
}
