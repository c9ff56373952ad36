import ./helpers { watered }

fn sample_step(from: Size, mix: Mix, pour: Pour) -> Step {
  Step { from, setup: Setup { ..own_setup, sample: mix }, pour }
}

// The dish ends with ten drops of ink and five of water.
fn three_trials() -> Notebook {
  var notebook = Notebook()
  for step in [
    first_step,
    sample_step(0, watered(10, 2), :fresh(watered(10, 2))),
    sample_step(1, watered(10, 5), :more_additive(3)),
  ] {
    if not notebook.allows(step) { panic("the example breaks the rules") }
    notebook.record(step, :dry)
  }

  notebook
}

test "the first trial is with the apprentice's own things" {
  expect Notebook().allows(first_step)
  expect not Notebook().allows(Step { ..first_step, setup: Setup { ..own_setup, pen: :borrowed } })
  expect not three_trials().allows(first_step)
}

test "a trial has to change one thing, and no more" {
  notebook = three_trials()
  new_pen = Setup { ..own_setup, pen: :borrowed }
  expect notebook.allows(Step { from: 0, setup: new_pen, pour: :nothing })
  expect not notebook.allows(Step { from: 0, setup: own_setup, pour: :nothing })
  expect not notebook.allows(Step { from: 2, setup: new_pen, pour: :nothing })
  expect not notebook.allows(Step { from: 3, setup: new_pen, pour: :nothing })
}

test "a larger sample of the same proportions is no change" {
  expect not three_trials().allows(sample_step(2, watered(20, 10), :fresh(watered(20, 10))))
}

test "the drops have to add up, so a mix can't be thickened by wishing" {
  notebook = three_trials()
  expect notebook.allows(sample_step(2, watered(14, 5), :more_ink(4)))
  expect notebook.allows(sample_step(2, watered(10, 3), :fresh(watered(10, 3))))
  expect not notebook.allows(sample_step(2, watered(14, 5), :more_ink(3)))
  expect not notebook.allows(sample_step(1, watered(10, 3), :more_additive(1)))
}

test "a dish that's in doubt has to be mixed afresh" {
  var notebook = three_trials()
  notebook.doubt_dish()
  expect not notebook.allows(sample_step(2, watered(14, 5), :more_ink(4)))
  expect notebook.allows(sample_step(2, watered(14, 5), :fresh(watered(14, 5))))
}

test "a correction drops the later trials, but doesn't take their drops back out of the dish" {
  var notebook = three_trials()
  notebook.correct(1, :pale)
  expect notebook.trials.map(trial => trial.look) == [:dry, :pale]
  expect notebook.dish() is none
}

test "giving the same answer again changes nothing" {
  var notebook = three_trials()
  notebook.correct(1, :dry)
  expect notebook == three_trials()
}

test "only ink counts as taken from the inkwell" { expect three_trials().ink_used() == 10 }
