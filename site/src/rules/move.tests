// How each move bears on the count of the ink that's been drawn from the inkwell.
import json
import ./helpers { after, curing_sitting, going_on, ink_and_pen }
import ./notebook { Uncounted }

// These samples take 10, 6 and 16 drops of ink.
const topped_up = [Look.clotted, :feathered, :clean, :clean]

test "ink is counted, whether it starts a sample or is added, and water and stock aren't" {
  expect after(topped_up).ink_drawn() == 32
  expect after([:clotted, :dry, :dry]).ink_drawn() == 10
  expect after([:pale, :pale, :pale]).ink_drawn() == 10
}

test "the ink of dropped trials is still gone" {
  once = going_on(topped_up, [:correct(1, :clean)])
  expect (once.ink_used(), once.ink_drawn()) == (10, 32)

  twice = going_on(topped_up, [:correct(1, :clean), :correct(0, :pale), :answer(:clean)])
  expect (twice.ink_used(), twice.ink_drawn()) == (10, 42)
}

test "the count is lost with a trial that draws ink, if that's left unanswered" {
  for notebook in [
    going_on([:clotted], [:correct(0, :pale)]),
    going_on([:clotted, :feathered], [:spill]),
    going_on(ink_and_pen, [:press(:mend), :take_back]),
    going_on(ink_and_pen, [:press(:mend), :take_back, :press(:mend), :answer(:clean)]),
  ] {
    expect notebook.ink_drawn() fails Uncounted.left_unanswered
  }
}

test "it isn't lost with a trial that draws none, or by a move that changes nothing" {
  expect going_on([:clotted, :dry], [:spill, :answer(:clean)]).ink_drawn() == 20
  expect going_on([:clotted, :dry], [:correct(1, :clean)]).ink_drawn() == 10
  expect going_on([:clotted], [:correct(0, :clotted), :take_back]).ink_drawn() == 0
  expect going_on(ink_and_pen, [:press(:mend), :correct(0, :dry)]).ink_drawn() == 20
}

test "a spilled fresh sample keeps its trial and loses the count, wherever it comes" (seed: Int) {
  for (before, _) in curing_sitting(seed) {
    :write(step) = plan.next(before) else continue
    if step.pour is not :fresh(_) { continue }
    var notebook = copy before
    make_move(edit notebook, :spill)
    expect plan.next(notebook) == :write(step)
    expect notebook.ink_drawn() fails Uncounted.left_unanswered
  }
}

test "starting over begins a new count" {
  again: List<Move> = [:start_over, :answer(:clotted), :answer(:clean)]
  expect going_on(topped_up, [:correct(1, :clean)] + again).ink_drawn() == 10
  expect going_on([:clotted, :feathered], [:spill] + again).ink_drawn() == 10
}

test "an older page's notebook has no count, unless it was empty" {
  var begun = json.decode<Notebook>(
    `{"trials":[{"step":{"setup":{"pen":"own","paper":"own"},"pour":"nothing"},"look":"clotted"}],"is_dish_in_doubt":true}`
  )
  make_move(edit begun, :answer(:clean))
  expect begun.ink_drawn() fails Uncounted.older_notebook

  var empty = json.decode<Notebook>(`{"trials":[],"is_dish_in_doubt":true}`)
  for look in topped_up { make_move(edit empty, :answer(look)) }
  expect empty.ink_drawn() == 32
}
