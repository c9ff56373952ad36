// The steps behind cure.stet's lemmas.
part of cure

// How many remedies had been tried by the time of this one.
spec fn remedies_in(setup: Setup) -> Int {
  setup.pen.tries() + setup.paper.tries() + if setup.dose is none { 0 } else { 1 }
}

spec fn has_no_more_tries(setup: Setup, later: Setup) -> Bool {
  setup.pen.tries() <= later.pen.tries() and setup.paper.tries() <= later.paper.tries()
}

// A trial that failed is like the latest clean one, but for the thing whose turn it is.
spec fn is_like(good: Setup, last: Setup) -> Bool {
  if good.dose is not none { return false }
  if good.pen == :borrowed { return last == Setup { ..good, pen: last.pen } }
  if good.paper == :borrowed { return last == Setup { ..good, paper: last.paper } }
  good.sample is not none and last.dose is not none and last.has_tools_of(good)
}

// What's true of the trials once a remedy has been tried.
spec fn is_under_way(trials: [Trial]) -> Bool {
  last = trials.last() else return false
  good_at = check.counted_at(trials) else return false
  setup = last.step.setup
  setup.has_remedy()
    and (setup.dose is none
      or (setup.sample is none and setup.pen != :borrowed and setup.paper != :borrowed))
    and if last.look == :clean {
      good_at == trials.size - 1
    } else {
      is_like(trials[good_at].step.setup, setup)
    }
}

// By induction on the trials: each remedy takes the cure one further, and leaves the verdict alone.
pub proof fn keeps_its_shape(trials: [Trial]) {
  require every at in 0..trials.size { is_in_turn(trials[at].step, trials[..at]) }
  claim if has_begun(trials) {
    verdict(trials) is some(found) and not found.faults.is_empty()
  }

  claim if has_begun(trials) { is_under_way(trials) }
  claim if trials.last() is some(last) {
    trials.size == before_cure(trials).size + remedies_in(last.step.setup)
  }

  claim every at in 0..trials.size - 1 { trials[at].step.setup.dose is none }
  claim if trials.last() is some(last) {
    every trial in trials { has_no_more_tries(trial.step.setup, last.step.setup) }
  }

  claim if is_in_range(before_cure(trials)) { is_in_range(trials) }

  if trials.last() is some(last) {
    spec before = trials[..trials.size - 1]
    keeps_its_shape(before)
    if last.step.setup.has_remedy() {
      counts_the_last(trials)
      goes_one_further(before, last.step)
    }
  }
}

proof fn counts_the_last(trials: [Trial]) {
  require trials.size > 0
  claim check.counted_at(trials)
    == if check.counts_as_clean(trials, trials.size - 1) {
      some(trials.size - 1)
    } else {
      check.counted_at(trials[..trials.size - 1])
    }
}

proof fn goes_one_further(before: [Trial], step: Step) {
  require step.setup.has_remedy() and is_in_turn(step, before)
  require not has_begun(before) or is_under_way(before)
  claim verdict(before) is some(found) and not found.faults.is_empty()
  claim check.counted_at(before) is some(good_at)
    and is_like(before[good_at].step.setup, step.setup)
  claim step.setup.sample is none or step.pour is :fresh(_)
  claim step.setup.dose is none
    or (step.setup.sample is none and step.setup.pen != :borrowed and step.setup.paper != :borrowed)
  claim before.last() is some(last)
    and last.step.setup.dose is none
    and has_no_more_tries(last.step.setup, step.setup)
    and remedies_in(step.setup) == remedies_in(last.step.setup) + 1
}
