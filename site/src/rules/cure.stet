// Sees each fault of a verdict through to a clean stroke: the pen, then the paper, then the ink.
//
// The verdict's clean stroke was written with a stand-in for each faulty thing: a borrowed pen or
// sheet, or a sample. The cure replaces those one at a time with what she's keeping.
import ./check { afresh }
import ./finding { Finding }
import ./notebook { Notebook, Step, Trial }
import ./recipe { ProvenMix, Recipe }
import ./setup { Respect, Setup, most_tries }

// What she says that she has done.
pub type Deed = mend | use_another | mix_inkwell(Recipe)

// At the first two, it's her turn to do something. The others are endings.
pub type Stage = mending(Respect) | mixing | cured | past_mending(Respect) | mixed_wrong

// `good_at` is the latest clean stroke that counts, and `left` has the faults still to be cured.
pub data Cure { finding: Finding, good_at: Size, left: List<Respect>, stage: Stage }

pub fn has_begun(trials: [Trial]) -> Bool { trials.any(trial => trial.step.setup.has_remedy()) }

// The trials that looked for the fault.
pub fn before_cure(trials: [Trial]) -> [Trial] {
  trials[..trials.find_where(trial => trial.step.setup.has_remedy()) else trials.size]
}

// What those trials found, if they've found it yet.
pub fn verdict(trials: [Trial]) -> Finding? {
  before = before_cure(trials)
  :complete(found) = finding.weigh(before, try check.counted_at(before)) else return none
  found
}

// How far the cure has got. That's none unless there's a verdict that blames something.
pub fn progress(trials: [Trial]) -> Cure? {
  found = try verdict(trials)
  if found.faults.is_empty() { return none }
  good_at = try check.counted_at(trials)
  good = trials[good_at].step.setup
  left = [Respect.pen, :paper, :ink].filter(respect => good.has_stand_in(respect))
  Cure { finding: found, good_at, left, stage: stage_of(good, trials[trials.size - 1].step.setup) }
}

fn stage_of(good: Setup, last: Setup) -> Stage {
  for tool in [Respect.pen, :paper] {
    if good.has_stand_in(tool) {
      return if last.source_of(tool).tries() < most_tries {
        :mending(tool)
      } else {
        :past_mending(tool)
      }
    }
  }

  if not good.has_stand_in(:ink) {
    :cured
  } else if last.dose is none {
    :mixing
  } else {
    :mixed_wrong
  }
}

// The trial that tests a deed, or none if it isn't the turn for that.
pub fn step_after(deed: Deed, trials: [Trial]) -> Step? {
  cure = try progress(trials)
  (good, last) = (trials[cure.good_at].step.setup, trials[trials.size - 1].step.setup)
  setup = match (cure.stage, deed) {
    (:mending(tool), :mend) => good.with_source(tool, :mended(last.source_of(tool).tries() + 1))
    (:mending(tool), :use_another) =>
      good.with_source(tool, :another(last.source_of(tool).tries() + 1))
    (:mixing, :mix_inkwell(dose)) if good.sample == dose.mix => Setup { ..good, sample: none, dose }
    else => return none
  }

  afresh(Step { from: cure.good_at, setup, pour: :nothing })
}

// A remedy is only tried in its turn, and nothing else is once the cure has begun.
pub fn is_in_turn(step: Step, earlier: [Trial]) -> Bool {
  if not step.setup.has_remedy() { return not has_begun(earlier) }
  if step.setup.dose is some(dose) { return step_after(:mix_inkwell(dose), earlier) == step }
  step_after(:mend, earlier) == step or step_after(:use_another, earlier) == step
}

// The thing whose remedy a step tests, if it does.
pub fn tried_in(step: Step, trials: [Trial]) -> Respect? {
  if step.setup.has_remedy() { step.change_in(trials) } else { none }
}

pub fn failed_try_at(tool: Respect, trials: [Trial]) -> Size? {
  trials.find_last_where(trial => trial.look != :clean and tried_in(trial.step, trials) == tool)
}

// The mix that she may scale to her inkwell now.
pub fn mix_to_scale(notebook: Notebook) -> ProvenMix? {
  cure = try progress(notebook.trials)
  if cure.stage != :mixing or notebook.pending is not none { return none }
  recipe.proven_mix(notebook, cure.good_at)
}
