import ./helpers { bad_looks, older_sitting, sitting, topped_up }
import ./look { Look }
import ./notebook { Notebook }
import ./plan

fn is_check_of(step: Step, checked: Step) -> Bool {
  step.from == checked.from and step.setup == checked.setup and step.pour is :fresh(_)
}

fn expect_checked_once(notebook: Notebook) {
  steps = notebook.trials.map(trial => trial.step)
  clean_at = notebook.trials.find_last_where(trial => trial.look == :clean) else return
  is_trusted = not topped_up(steps)[clean_at]
  is_checked = steps[clean_at + 1..].any(step => is_check_of(step, steps[clean_at]))
  match plan.next(notebook) {
    :write(step) => {
      expect is_check_of(step, steps[clean_at]) == (not is_trusted and not is_checked)
      expect topped_up(steps + [step]).last() == false
    }
    :found(finding) => expect is_trusted and finding.clean_at == clean_at
    :beyond_mixing => expect not is_trusted and is_checked
  }
}

test "a topped-up clean stroke is checked once, in a new notebook or an older one" (seed: Int) {
  for (notebook, _) in sitting(seed) + older_sitting(seed) { expect_checked_once(notebook) }
}

test "older notebooks include some that went on after a topped-up clean stroke" {
  expect List.filled_by(50, seed => older_sitting(seed)[0].0).any(notebook => {
    unchecked_at(notebook.trials) is some(at) and at + 2 < notebook.trials.size
  })
}

test "after a failed check, the search goes as if that had been the stroke's answer" (
  seed: Int,
  more: List<Look>,
) {
  (notebook, _) =
    sitting(seed).first_where(((it, _)) => unchecked_at(it.trials) is not none) else return
  looks = [bad_looks[seed.floor_mod(bad_looks.size)]] + more
  var checked = copy notebook, corrected = Notebook()
  plan.answer(edit checked, looks[0])

  // The check's sample is fresh, so it's never retested.
  for trial in checked.trials.filter(trial => trial.look != :clean) {
    step = trial.step
    if not corrected.allows(step) { panic("the check doesn't follow on from {corrected}") }
    corrected.record(step, trial.look)
  }

  while plan.next(checked) is :write(step) {
    // Losing the count before each trial has every sample mixed afresh.
    corrected.doubt_dish()
    expect plan.next(corrected) is :write(other) and other.setup == step.setup
    look = looks[checked.trials.size % looks.size]
    plan.answer(edit checked, look)
    plan.answer(edit corrected, look)
  }

  expect plan.next(corrected) is not :write(_)
}
