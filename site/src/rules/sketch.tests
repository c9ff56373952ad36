import ./check
import ./helpers { sitting }
import ./notebook { Notebook }
import ./plan
import ./retest

fn has_clean(notebook: Notebook) -> Bool { check.counted_at(notebook.trials) is not none }

test "the sketch allows each step that the plan takes" (seed: Int) {
  set_time_limit(120s)

  var mixes: Mixes = Map()
  for (notebook, _) in sitting(seed) {
    if has_clean(notebook) { continue }
    :write(step) = plan.next(notebook) else continue
    if step.is_retest or retest.has_retest(notebook.trials) { continue }
    var sketch = Sketch()
    for trial in notebook.trials.filter(trial => trial.look != :clean) {
      sketch.record(edit mixes, trial.step.setup, trial.look)
    }

    expect sketch.choices(edit mixes).has(step.setup)
  }
}

// The most trials that can follow an answer, if each of them is either clean or not.
fn most_after(notebook: Notebook, look: Look) -> Int {
  var later = copy notebook
  plan.answer(edit later, look)
  if plan.next(later) is not :write(_) { return 0 }
  1 + max(most_after(later, :clean), most_after(later, :dry))
}

test "four trials at most follow a clean stroke if the ink has failed alone, and else five" (
  seed: Int,
) {
  set_time_limit(120s)

  for (notebook, _) in sitting(seed) {
    if has_clean(notebook) { continue }
    has_failed = notebook.trials.any(trial => trial.step.setup == ink_alone)

    // A topped-up sample has to be clean twice.
    var before = copy notebook
    if plan.next(before) is :write(step) and check.is_topped_up(step, before.trials) {
      plan.answer(edit before, :clean)
    }

    expect most_after(before, :clean) <= if has_failed { 4 } else { 5 }
  }
}
