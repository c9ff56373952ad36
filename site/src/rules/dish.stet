// When the next trial can use the sample that's in the dish, and when it has to mix one afresh.
import ./check { afresh, is_topped_up }
import ./mix { Mix }
import ./notebook { Notebook, Step, Trial }
import ./retest { has_retest }
import ./setup { Setup }

// A step that leaves the sample as it is, unless that has to be mixed again.
pub fn step_to(notebook: Notebook, from: Size, setup: Setup) -> Step {
  kept = Step { from, setup, pour: :nothing }
  is_barred = is_topped_up(kept, notebook.trials) and not may_top_up(notebook.trials)
  if notebook.dish() != setup.sample or is_barred { afresh(kept) } else { kept }
}

// No topped-up sample is used after a clean stroke or a retest, so there's never a second check,
// and the retests run out.
pub fn may_top_up(trials: [Trial]) -> Bool {
  trials.all(trial => trial.look != :clean) and not has_retest(trials)
}

// The sample after a stroke from the inkwell is always a fresh one. Its proportions still follow on
// from the last sample's, so that the stroke doesn't change which mixes get tried.
pub fn latest_sample(notebook: Notebook) -> Mix? {
  claim if notebook.dish() is not none { result == notebook.dish() }

  if notebook.is_dish_in_doubt { return none }
  notebook.trials.last_where(trial => trial.step.setup.sample is not none)?.step.setup.sample
}
