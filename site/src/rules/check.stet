// Which clean strokes count.
//
// A pen takes ink from the dish that nobody can count. So once more has been poured into a sample
// that a pen has been in, its proportions aren't quite those in the notebook. If such a topped-up
// sample writes cleanly, it's mixed afresh for a check, and the check's answer counts in its place.
import ./notebook { Step, Trial }

// The sample was mixed afresh for this step or an earlier one, and nothing has been poured since.
pub spec fn is_as_mixed(step: Step, earlier: [Trial]) -> Bool {
  is_kept_as_mixed = any mixed_at in 0..earlier.size {
    earlier[mixed_at].step.pour is :fresh(_)
      and every later in mixed_at + 1..earlier.size { earlier[later].step.pour == :nothing }
  }

  step.pour is :fresh(_) or (step.pour == :nothing and is_kept_as_mixed)
}

// A clean stroke from the inkwell needs no check, and nor does one from such a sample.
pub spec fn is_trusted(step: Step, earlier: [Trial]) -> Bool {
  step.setup.sample is none or is_as_mixed(step, earlier)
}

pub spec fn has_none_that_count(trials: [Trial]) -> Bool {
  every at in 0..trials.size {
    trials[at].look != :clean or not is_trusted(trials[at].step, trials[..at])
  }
}

pub fn is_topped_up(step: Step, earlier: [Trial]) -> Bool {
  claim result != is_trusted(step, earlier)

  if step.setup.sample is none { return false }
  if step.pour != :nothing { return step.pour is not :fresh(_) }
  earlier.last_where(trial => trial.step.pour != :nothing)?.step.pour is not some(:fresh(_))
}

pub fn counts_as_clean(trials: [Trial], at: Size) -> Bool {
  require at < trials.size

  trials[at].look == :clean and not is_topped_up(trials[at].step, trials[..at])
}

// The latest clean stroke that counts.
pub fn counted_at(trials: [Trial]) -> Size? {
  claim if result is some(at) { at < trials.size and counts_as_clean(trials, at) }
  claim every later in (result else -1) + 1..trials.size { not counts_as_clean(trials, later) }

  for at in reverse 0..trials.size {
    if counts_as_clean(trials, at) { return at }
  }

  none
}

// The latest clean stroke, if it doesn't count and has yet to be checked. That's the last trial,
// except in a notebook that was saved before there were checks.
pub fn unchecked_at(trials: [Trial]) -> Size? {
  at = try trials.find_last_where(trial => trial.look == :clean)
  again = afresh(trials[at].step)
  is_checked = trials[at + 1..].any(trial => trial.step == again)
  if counts_as_clean(trials, at) or is_checked { none } else { at }
}

// The same step, with its sample mixed afresh.
pub fn afresh(step: Step) -> Step {
  if step.setup.sample is some(mix) { Step { ..step, pour: :fresh(mix) } } else { step }
}
