// Sees each fault of a verdict through to a clean stroke: the pen, then the paper, then the ink.
//
// The verdict's clean stroke was written with a stand-in for each faulty thing: a borrowed pen or
// sheet, or a sample. The cure replaces those one at a time with what she's keeping.
import ./check { afresh, is_as_mixed }
import ./dilution { is_in_range }
import ./finding { Fault, Finding }
import ./notebook { Notebook, Step, Trial }
import ./recipe { ProvenMix, Recipe }
import ./setup { Respect, Setup, most_tries }

part proofs/cure

// What she says that she has done.
pub type Deed = mend | use_another | mix_inkwell(Recipe)

// At the first two, it's her turn to do something. The others are endings.
pub type Stage = mending(Respect) | mixing | cured | past_mending(Respect) | mixed_wrong

// `good_at` is the latest clean stroke that counts, and `left` has the faults still to be cured.
pub data Cure { finding: Finding, good_at: Size, left: List<Respect>, stage: Stage }

const order = [Respect.pen, :paper, :ink]

pub fn has_begun(trials: [Trial]) -> Bool { trials.any(trial => trial.step.setup.has_remedy()) }

// The trials that looked for the fault.
pub fn before_cure(trials: [Trial]) -> [Trial] {
  trials[..trials.find_where(trial => trial.step.setup.has_remedy()) else trials.size]
}

// What those trials found, if they've found it yet.
pub fn verdict(trials: [Trial]) -> Finding? {
  before = before_cure(trials)
  :complete(found) = finding.weigh(before, try check.counted_at(before)) else return none
  found
}

// How far the cure has got. That's none unless there's a verdict that blames something.
pub fn progress(trials: [Trial]) -> Cure? {
  found = try verdict(trials)
  if found.faults.is_empty() { return none }
  good_at = try check.counted_at(trials)
  good = trials[good_at].step.setup
  left = order.filter(respect => good.has_stand_in(respect))
  Cure { finding: found, good_at, left, stage: stage_of(good, trials[trials.size - 1].step.setup) }
}

fn stage_of(good: Setup, last: Setup) -> Stage {
  match order.first_where(respect => good.has_stand_in(respect)) {
    none => :cured
    some(:ink) => if last.dose is none { :mixing } else { :mixed_wrong }
    some(tool) if last.source_of(tool).tries() < most_tries => :mending(tool)
    some(tool) => :past_mending(tool)
  }
}

// The trial that tests a deed, or none if it isn't the turn for that.
pub fn step_after(deed: Deed, trials: [Trial]) -> Step? {
  claim if deed is :mend | :use_another {
    (result is not none) == (progress(trials)?.stage is some(:mending(_)))
  }

  claim if deed is :mix_inkwell(dose) {
    is_due = progress(trials) is some(due)
      and due.stage == :mixing
      and trials[due.good_at].step.setup.sample == dose.mix
    if is_due { result?.setup.dose == dose } else { result is none }
  }

  claim if result is some(step) {
    step.setup.has_remedy()
      and step.from == check.counted_at(trials)
      and step.pour == if step.setup.sample is some(mix) { :fresh(mix) } else { :nothing }
  }

  cure = try progress(trials)
  (good, last) = (trials[cure.good_at].step.setup, trials[trials.size - 1].step.setup)
  setup = match (cure.stage, deed) {
    (:mending(tool), :mend) => good.with_source(tool, :mended(last.source_of(tool).tries() + 1))
    (:mending(tool), :use_another) =>
      good.with_source(tool, :another(last.source_of(tool).tries() + 1))
    (:mixing, :mix_inkwell(dose)) if good.sample == dose.mix => Setup { ..good, sample: none, dose }
    else => return none
  }

  afresh(Step { from: cure.good_at, setup, pour: :nothing })
}

// A remedy is only tried in its turn, and nothing else is once the cure has begun.
pub fn is_in_turn(step: Step, earlier: [Trial]) -> Bool {
  if not step.setup.has_remedy() { return not has_begun(earlier) }
  step_after(:mend, earlier) == step
    or step_after(:use_another, earlier) == step
    or (step.setup.dose is some(dose) and step_after(:mix_inkwell(dose), earlier) == step)
}

// The thing whose remedy a step tests, if it does.
pub fn tried_in(step: Step, trials: [Trial]) -> Respect? {
  if step.setup.has_remedy() { step.change_in(trials) } else { none }
}

pub fn failed_try_at(tool: Respect, trials: [Trial]) -> Size? {
  trials.find_last_where(trial => trial.look != :clean and tried_in(trial.step, trials) == tool)
}

// The bad stroke and the clean one that show a fault. Until it's cured, those are its latest failed
// try, if it has one, and the trial which that was compared with.
pub fn Cure.strokes_for(self, fault: Fault, trials: [Trial]) -> (Size, Size) {
  if @left.has(fault.respect) and failed_try_at(fault.respect, trials) is some(at) {
    (at, trials[at].step.from else panic("a try is compared with an earlier trial"))
  } else {
    (fault.at, @finding.clean_at)
  }
}

// The mix that she may scale to her inkwell now.
pub fn mix_to_scale(notebook: Notebook) -> ProvenMix? {
  claim (result is not none)
    == (progress(notebook.trials)?.stage == :mixing and notebook.pending is none)
  claim if result is not none { notebook.dose() is none }

  cure = try progress(notebook.trials)
  if cure.stage != :mixing or notebook.pending is not none { return none }
  recipe.proven_mix(notebook, cure.good_at)
}

// The rest is what must hold of every notebook, even one that was edited by hand.

// "Cured" means just this: her last stroke tested a remedy, and was clean, from her inkwell, with
// nothing borrowed.
pub proof fn is_cured_by_a_clean_stroke(notebook: Notebook) {
  spec is_earned = notebook.trials.last() is some(last)
    and last.step.setup.has_remedy()
    and last.look == :clean
    and last.step.setup.sample is none
    and last.step.setup.pen != :borrowed
    and last.step.setup.paper != :borrowed
  claim (progress(notebook.trials)?.stage == :cured) == is_earned
  claim if is_earned { notebook.pending is none }

  keeps_its_shape(notebook.trials)
}

// No trial follows the one from the mixed inkwell, so there's no second dose.
pub proof fn doses_once(notebook: Notebook) {
  spec trials = notebook.trials
  claim every at in 0..trials.size {
    if trials[at].step.setup.dose is not none {
      at == trials.size - 1
        and notebook.pending is none
        and is_safe_dose(trials[at].step, trials[..at])
    }
  }

  claim if notebook.pending is some(step) { is_safe_dose(step, trials) }

  keeps_its_shape(trials)
}

// Its mix has written cleanly, never topped up, with the pen and paper that she's keeping.
spec fn is_safe_dose(step: Step, earlier: [Trial]) -> Bool {
  dose = step.setup.dose else return true
  step.setup.pen != :borrowed and step.setup.paper != :borrowed and any at in 0..earlier.size {
    earlier[at].look == :clean
      and earlier[at].step.setup
        == Setup { pen: step.setup.pen, paper: step.setup.paper, sample: dose.mix }
      and is_as_mixed(earlier[at].step, earlier[..at])
  }
}

// The pen, paper or ink that a remedy's trial tests is unlike any that came before it.
pub proof fn tries_something_new(notebook: Notebook) {
  claim if notebook.pending is some(step) {
    step.change_in(notebook.trials) is some(changed)
      and every trial in notebook.trials { step.setup.differs_in(trial.step.setup, changed) }
  }

  keeps_its_shape(notebook.trials)
}

pub proof fn adds_seven_at_most(notebook: Notebook) {
  claim notebook.trials.size <= before_cure(notebook.trials).size + 7

  keeps_its_shape(notebook.trials)
}
