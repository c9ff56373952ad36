import ../rules/look { Look }
import ../rules/notebook { Notebook }
import ../rules/plan

// The drops of a liquid that the tasks tell her to pour.
fn drops_asked(tasks: [Text], liquid: Str) -> Int {
  var total = 0
  for count in 1..=40 {
    total += count * tasks.count(task => task.contains(" {drops_of(count, liquid)} "))
  }

  total
}

test "following the words fills the dish as the notebook says, and never the inkwell" (
  first: Look,
  more: List<Look>,
) {
  looks = [first] + more
  var notebook = Notebook(), ink = 0, water = 0, stock = 0
  while plan.next(notebook) is :write(step) {
    tasks = brief(step, notebook.trials).tasks
    expect not tasks.any(task => task.contains("to the inkwell"))
    if tasks.any(task => task.starts_with("Throw the old sample away")) {
      (ink, water, stock) = (0, 0, 0)
    }

    ink += drops_asked(tasks, "ink")
    water += drops_asked(tasks, "water")
    stock += drops_asked(tasks, "stock")
    if step.setup.sample is some(mix) {
      expect ink == mix.ink
      expect (water, stock)
        == if mix.additive == :water { (Int(mix.added), 0) } else { (0, Int(mix.added)) }
    }

    plan.answer(edit notebook, looks[notebook.trials.size % looks.size])
  }
}
