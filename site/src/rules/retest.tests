// Generated sittings, compared with README.md's rules for the two samples that a search ends
// between.
import random
import ./helpers { bad_looks, older_sitting, sitting, topped_up }
import ./mix { Additive, Mix }
import ./notebook { Notebook, Step, Trial }
import ./plan

// A sample that failed with the borrowed pen and paper.
data Failure { mix: Mix, needs_more: Bool, is_topped_up: Bool }

fn strength(mix: Mix) -> F64 { F64(mix.added) / F64(mix.ink) }

fn borrowed_sample(step: Step) -> Mix? {
  if step.setup.pen == :borrowed and step.setup.paper == :borrowed {
    step.setup.sample
  } else {
    none
  }
}

// Whether a step changes the ink to a mix that has already failed with its pen and paper.
fn is_repeat(step: Step, earlier: [Trial]) -> Bool {
  step.change_in(earlier) == :ink
    and earlier.any(trial => trial.look != :clean and trial.step.setup.writes_like(step.setup))
}

// The failures whose answers haven't been replaced.
fn failures(trials: [Trial]) -> List<Failure> {
  flags = topped_up(trials.map(trial => trial.step))
  var found = List<Failure>()
  for at, trial in trials {
    mix = borrowed_sample(trial.step) else continue
    if is_repeat(trial.step, trials[..at]) {
      found.retain(it => not (it.is_topped_up and it.mix.writes_like(mix)))
    }

    if trial.look == :clean { continue }
    is_thick = trial.look is :ragged | :split | :dry | :clotted
    needs_more = is_thick == (mix.additive == :water)
    found.push(Failure { mix, needs_more, is_topped_up: flags[at] })
  }

  found
}

// Of the samples that each search lies between, those that were topped up.
fn topped_up_ends(trials: [Trial]) -> List<Mix> {
  var ends = List<Mix>()
  for additive in Additive.all {
    tried = failures(trials).filter(it => it.mix.additive == additive)
    low = tried.filter(it => it.needs_more).map(it => strength(it.mix)).max() else continue
    high = tried.filter(it => not it.needs_more).map(it => strength(it.mix)).min() else continue
    for it in tried {
      if it.is_topped_up and strength(it.mix) == if it.needs_more { low } else { high } {
        ends.push(it.mix)
      }
    }
  }

  ends
}

fn notebooks(seed: Int) -> List<Notebook> {
  (sitting(seed) + older_sitting(seed)).map(((notebook, _)) => notebook)
}

test "the ink is never given up between two samples while either was topped up" (seed: Int) {
  for notebook in notebooks(seed) {
    if plan.next(notebook) == :beyond_mixing { expect topped_up_ends(notebook.trials) == [] }
  }
}

test "only such a sample is repeated, the weaker first, and no later one is topped up" (seed: Int) {
  for notebook in notebooks(seed) {
    :write(step) = plan.next(notebook) else continue
    trials = notebook.trials
    if is_repeat(step, trials) {
      mix = borrowed_sample(step) else panic("{step} repeats a stroke with her own things")
      expect topped_up_ends(trials).has(mix)
      expect topped_up_ends(trials).all(end => strength(end) >= strength(mix))
    }

    steps = trials.map(trial => trial.step) + [step]
    for at, later in steps {
      if is_repeat(later, trials[..at]) { expect not topped_up(steps)[at..].has(true) }
    }
  }
}

// The totals were recorded from the page before it repeated any sample, when each run that gets a
// repeat was given up.
test "answers that reached a verdict without a repeat take the same trials and drops as ever" {
  set_time_limit(120s)

  var verdicts = 0, trials = 0, ink = 0, added = 0
  for seed in 0..5000 {
    var rng = random.new(seed), notebook = Notebook()
    while plan.next(notebook) is :write(step) and not is_repeat(step, notebook.trials) {
      if step.pour is not :fresh(_) and step.setup.sample is not none and rng.chance(0.1) {
        notebook.doubt_dish()
      } else {
        bad = bad_looks[rng.below(bad_looks.size)]
        plan.answer(edit notebook, if rng.chance(0.12) { :clean } else { bad })
      }
    }

    if plan.next(notebook) is not :found(_) { continue }
    verdicts += 1
    trials += notebook.trials.size
    ink += notebook.ink_used()
    added += notebook.trials.sum(trial => Int(trial.step.setup.sample?.added else 0))
  }

  expect (verdicts, trials, ink, added) == (2859, 15543, 51270, 37432)
}
