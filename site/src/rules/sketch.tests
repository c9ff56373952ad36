import ./helpers { sitting }
import ./notebook { Notebook }
import ./plan

fn has_clean(notebook: Notebook) -> Bool { notebook.trials.any(trial => trial.look == :clean) }

test "the sketch allows each step that the plan takes" (seed: Int) {
  set_time_limit(120s)

  var mixes: Mixes = Map()
  for (notebook, _) in sitting(seed) {
    if has_clean(notebook) { continue }
    :write(step) = plan.next(notebook) else continue
    var sketch = Sketch()
    for trial in notebook.trials { sketch.record(edit mixes, trial.step.setup, trial.look) }
    expect sketch.choices(edit mixes).has(step.setup)
  }
}

// The most trials that can follow an answer, if each of them is either clean or not.
fn most_after(notebook: Notebook, look: Look) -> Int {
  var later = copy notebook
  plan.answer(edit later, look)
  if plan.next(later) is not :write(_) { return 0 }
  1 + max(most_after(later, :clean), most_after(later, :dry))
}

test "four trials at most follow a clean stroke if the ink has failed alone, and else five" (
  seed: Int,
) {
  set_time_limit(120s)

  for (notebook, _) in sitting(seed) {
    if has_clean(notebook) { continue }
    has_failed = notebook.trials.any(trial => trial.step.setup == ink_alone)
    expect most_after(notebook, :clean) <= if has_failed { 4 } else { 5 }
  }
}
