// Why the trials before the cure end. Every step that the plan takes `is_progress`, and each such
// step lowers a count of the trials that can still follow. None of this runs.
//
// countdown/before_retest.stet counts up to the first retest. A search has 9 mixes at most, so:
//
//     63  for the searches with her own things, where borrowing may follow each mix. That's 3 × 9
//         with both her own, and 2 × 9 with each alone.
//   +  2  for borrowing a pen and paper before any of those
//   + 18  for a search with water and one with stock, on the borrowed things
//   +  1  for the stroke from the inkwell
//   +  6  for putting her things back after a clean stroke
//   = 90
//   +  2  for trial 1 and the one check
//   = 92
//
// countdown/after_retest.stet counts from there on:
//
//     120  for the fresh mixes that can narrow the two searches, which is 60 each
//   +   6  for putting her things back
//   = 126
//   +  86  for the trials before the first retest, which is the 92 less the 6 that they left unused
//   +  86  for a retest of each of those
//   = 298
//
// These limits are loose. slow/longest_run.stet finds the real one, from a model.
import ./check { afresh, is_trusted }
import ./cure { has_begun }
import ./dilution { falls_short, is_in_range, overshoots, share }
import ./look { Look }
import ./mix { Additive }
import ./notebook { Step, Trial, first_step }
import ./retest { has_retest, is_replaced, unreplaced }
import ./setup { Respect, Setup, Source }

part countdown/before_retest, countdown/after_retest, proofs/countdown

// This is written out again, so that a slip in setup.stet's can't move what's proved.
const ink_alone = Setup { pen: :borrowed, paper: :borrowed, sample: none }

// The kinds of step that bring the end nearer. It's proved that the plan takes no other.
pub spec fn is_progress(step: Step, trials: [Trial]) -> Bool {
  if not is_before_cure(step, trials) { return false }
  if trials.is_empty() { return step == first_step }
  if not needs_no_second_check(step, trials) { return false }
  if latest_clean(trials) is some(good) {
    return not step.is_retest and any respect: Respect {
      is_untested(respect, good, trials) and step.setup == good.with_own(respect)
    }
  }

  if check_due(trials) is some(due) { return step == due }
  if step.is_retest or has_retest(trials) {
    is_retesting(step, trials)
  } else {
    is_searching(step, trials)
  }
}

spec fn is_before_cure(step: Step, trials: [Trial]) -> Bool {
  not step.setup.has_remedy() and not has_begun(trials)
}

pub spec fn needs_no_second_check(step: Step, trials: [Trial]) -> Bool {
  is_trusted(step, trials) or not (has_clean(trials) or has_retest(trials))
}

// A new mix for this pen and paper, which brings the end nearer before a retest or after one.
pub spec fn goes_on_mixing(step: Step, trials: [Trial], bench: Setup) -> Bool {
  if not has_retest(trials) { return is_next_mix(step, trials, bench) }
  step.pour is :fresh(_)
    and step.setup.has_tools_of(bench)
    and changes_ink(step, trials)
    and is_narrowing(step, trials)
}

// Every trial so far was progress, or tested a remedy. That doesn't depend on how the last one came
// out.
pub spec fn is_on_course(trials: [Trial]) -> Bool {
  every at in 0..trials.size {
    trials[at].step.setup.has_remedy() or is_progress(trials[at].step, trials[..at])
  }
}

// By induction on the trials: those so far and those that can follow never pass the limit.
pub proof fn is_short(trials: [Trial]) {
  require is_on_course(trials) and not has_begun(trials)
  claim is_in_range(trials) and stays_on_borrowed(trials)
  claim if has_retest(trials) {
    trials.size + left_after_retest(trials) <= 298 and trials.size <= 298
  } else {
    trials.size + trials_left(trials) <= 92 and trials.size <= 92
  }

  if trials.last() is some(last) {
    spec before = trials[..trials.size - 1]
    is_short(before)
    if has_retest(trials) { retesting_counts_down(before, last) } else { counts_down(before, last) }
  }
}

// Until the inkwell has been tried on the borrowed things, there's only one search.
pub proof fn has_one_additive(trials: [Trial]) {
  require is_on_course(trials) and not has_begun(trials)
  claim if not has_tried_alone(trials) and latest_clean(trials) is none {
    every trial in trials {
      trial.step.setup.sample is none
        or trial.step.setup.sample?.additive == trials[trials.size - 1].step.setup.sample?.additive
    }
  }

  if not trials.is_empty() {
    spec before = trials[..trials.size - 1]
    has_one_additive(before)
  }
}

// The rest is what both counts go by.

// Each change is put back once, and a clean stroke starts that again with one change fewer. So
// that's 3 + 2 + 1 trials at most.
spec fn left_after_clean(good: Setup, trials: [Trial]) -> Int {
  claim 0 <= result <= 6

  untested = one_if(is_untested(:ink, good, trials))
    + one_if(is_untested(:pen, good, trials))
    + one_if(is_untested(:paper, good, trials))
  changes = 2 - own_tools(good) + one_if(good.sample is not none)
  untested + if changes == 3 { 3 } else if changes == 2 { 1 } else { 0 }
}

spec fn has_clean(trials: [Trial]) -> Bool {
  any trial in trials { trial.look == :clean }
}

// The latest clean stroke that counts.
pub spec fn latest_clean(trials: [Trial]) -> Setup? {
  last = trials.last() else return none
  before = trials[..trials.size - 1]
  if last.look == :clean and is_trusted(last.step, before) {
    some(last.step.setup)
  } else {
    latest_clean(before)
  }
}

// The check that the latest clean stroke is waiting for.
pub spec fn check_due(trials: [Trial]) -> Step? {
  claim if result is some(due) {
    due.pour is :fresh(_)
      and due.setup.sample is not none
      and any trial in trials { trial.look == :clean and trial.step.setup == due.setup }
  }

  last = trials.last() else return none
  before = trials[..trials.size - 1]
  if last.look == :clean {
    if is_trusted(last.step, before) { none } else { some(afresh(last.step)) }
  } else {
    if check_due(before) == last.step { none } else { check_due(before) }
  }
}

// Whether her own ink, pen or paper has yet to be tried in the place of a clean stroke's.
pub spec fn is_untested(respect: Respect, good: Setup, trials: [Trial]) -> Bool {
  not good.is_own(respect) and every trial in trials {
    trial.look == :clean or not trial.step.setup.writes_like(good.with_own(respect))
  }
}

pub spec fn changes_ink(step: Step, trials: [Trial]) -> Bool {
  step.from is some(from)
    and trials.get(from) is some(earlier)
    and step.setup.sole_difference(earlier.step.setup) == :ink
}

spec fn one_if(condition: Bool) -> Int {
  if condition { 1 } else { 0 }
}

spec fn own_tools(setup: Setup) -> Int { one_if(setup.pen == :own) + one_if(setup.paper == :own) }

spec fn has_tried_alone(trials: [Trial]) -> Bool {
  any trial in trials { trial.step.setup == ink_alone }
}

// Once the ink has been changed on the borrowed pen and paper, the mixing stays there.
pub spec fn is_mixing_on_borrowed(trials: [Trial]) -> Bool {
  last = trials.last() else return false
  own_tools(last.step.setup) == 0 and changes_ink(last.step, trials[..trials.size - 1])
}
