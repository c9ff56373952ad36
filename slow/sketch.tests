import /site/src/rules/check
import /site/src/rules/helpers { sitting }
import /site/src/rules/notebook { Notebook }
import /site/src/rules/plan
import /site/src/rules/retest

fn has_clean(notebook: Notebook) -> Bool { check.counted_at(notebook.trials) is not none }

fn sketch_of(notebook: Notebook, edit memo: Memo) -> Sketch {
  var sketch = Sketch()
  for trial in notebook.trials.filter(trial => trial.look != :clean) {
    sketch.record(edit memo, trial.step.setup, trial.look)
  }

  sketch
}

test "the sketch allows each step that the plan takes before a retest" (seed: Int) {
  set_time_limit(120s)

  var memo = Memo {}
  for (notebook, _) in sitting(seed) {
    if has_clean(notebook) { continue }
    :write(step) = plan.next(notebook) else continue
    if step.is_retest or retest.has_retest(notebook.trials) { continue }
    expect sketch_of(notebook, edit memo).choices(edit memo).has(step.setup)
  }
}

// The most trials that can follow, if none of them is clean.
fn most_failures(notebook: Notebook) -> Int {
  var most = 0
  for look in [Look.dry, :pale] {
    var later = copy notebook
    if plan.answer(edit later, look) { most = max(most, 1 + most_failures(later)) }
  }

  most
}

test "the sketch counts all the trials that can follow from a first retest" (seed: Int) {
  set_time_limit(120s)

  (notebook, _) = sitting(seed)
      .first_where(((it, _)) => { plan.next(it) is :write(step) and step.is_retest })
    else return
  var memo = Memo {}
  sketch = sketch_of(notebook, edit memo)
  expect sketch.choices(edit memo) == []
  expect most_failures(notebook) <= sketch.most_from_retest(edit memo)
}

// The most trials that can follow an answer, if each of them is either clean or not.
fn most_after(notebook: Notebook, look: Look) -> Int {
  var later = copy notebook
  plan.answer(edit later, look)
  if plan.next(later) is not :write(_) { return 0 }
  1 + max(most_after(later, :clean), most_after(later, :dry))
}

test "four trials at most follow a clean stroke if the ink has failed alone, and else five" (
  seed: Int,
) {
  set_time_limit(120s)

  for (notebook, _) in sitting(seed) {
    if has_clean(notebook) { continue }
    has_failed = notebook.trials.any(trial => trial.step.setup == ink_alone)

    // A topped-up sample has to be clean twice.
    var before = copy notebook
    if plan.next(before) is :write(step) and check.is_topped_up(step, before.trials) {
      plan.answer(edit before, :clean)
    }

    expect most_after(before, :clean) <= if has_failed { 4 } else { 5 }
  }
}
