import random { Rng }
import ./check
import ./cure
import ./look { Look }
import ./mix { Drops, Mix }
import ./move { Move, make_move }
import ./notebook { Notebook, Step, Trial }
import ./plan
import ./setup { Respect }

pub fn watered(ink: Drops, added: Drops) -> Mix { Mix { ink, added, additive: :water } }

pub fn stocked(ink: Drops, added: Drops) -> Mix { Mix { ink, added, additive: :stock } }

// Answers that reach a verdict. The first blames her pen and ink, with a mix of 10 : 5, and the
// second her paper too, with one of 10 : 2.
pub const ink_and_pen = [Look.clotted, :dry, :split, :clean, :clean, :clotted]
pub const all_three = [Look.clotted, :split, :beaded, :clean, :split, :clotted]

pub fn after(looks: [Look]) -> Notebook {
  var notebook = Notebook()
  for look in looks {
    if not plan.answer(edit notebook, look) { panic("the trials were over before the answers") }
  }

  notebook
}

pub fn going_on(looks: [Look], moves: [Move]) -> Notebook {
  var notebook = after(looks)
  for move in moves { make_move(edit notebook, move) }
  notebook
}

// Whether each step's sample has had anything poured into it after a pen was dipped in it.
pub fn topped_up(steps: [Step]) -> List<Bool> {
  var flags = List<Bool>(), is_dish_topped_up = false
  for step in steps {
    match step.pour {
      :fresh(_) => is_dish_topped_up = false
      :more_ink(_) | :more_additive(_) => is_dish_topped_up = true
      :nothing => {}
    }

    flags.push(is_dish_topped_up and step.setup.sample is not none)
  }

  flags
}

// The trials whose answers no retest has replaced.
pub fn still_counting(trials: [Trial]) -> List<Trial> {
  var kept = List<Trial>()
  for at, is_topped_up in topped_up(trials.map(trial => trial.step)) {
    setup = trials[at].step.setup
    is_retested = trials[at + 1..].any(it => it.step.is_retest and it.step.setup.writes_like(setup))
    if not (is_topped_up and is_retested) { kept.push(trials[at]) }
  }

  kept
}

pub const bad_looks = Look.all.filter(look => look != :clean)

// A long sitting with spills and changed answers, as each move and the notebook that it's made on.
pub fn sitting(seed: Int) -> List<(Notebook, Move)> {
  var rng = random.new(seed)
  sitting_from(Notebook(), 150, edit rng)
}

// A shorter one, which goes on from a notebook that was saved before there were checks.
pub fn older_sitting(seed: Int) -> List<(Notebook, Move)> {
  var rng = random.new(seed), notebook = Notebook()
  while notebook.trials.last()?.look != :clean
    and plan.answer(edit notebook, random_look(edit rng)) {}

  while older_step(notebook) is some(step) and rng.chance(0.9) {
    if not notebook.allows(step) { panic("the older plan breaks the rules") }
    notebook.record(step, if rng.chance(0.4) { :clean } else { random_look(edit rng) })
    if rng.chance(0.1) { notebook.doubt_dish() }
  }

  sitting_from(notebook, 40, edit rng)
}

pub const cure_length = 25

// A sitting as far as its last verdict that blames something, and then `cure_length` more moves.
pub fn curing_sitting(seed: Int) -> List<(Notebook, Move)> {
  var rng = random.new(seed), moves = sitting(seed)
  at = moves.find_last_where(((it, _)) => cure.progress(it.trials) is not none) else return []
  var notebook = moves[at].0
  moves.truncate(at)
  for _ in 0..cure_length {
    move = random_cure_move(edit rng, notebook)
    moves.push((notebook, move))
    make_move(edit notebook, move)
  }

  moves
}

// Only moves that the page offers.
fn random_cure_move(edit rng: Rng, notebook: Notebook) -> Move {
  so_far = cure.progress(notebook.trials) else return random_move(edit rng, notebook)
  look = if rng.chance(0.4) { Look.clean } else { random_look(edit rng) }
  if notebook.pending is not none {
    if can_spill(notebook) and rng.chance(0.2) { return :spill }
    return if rng.chance(0.2) { :take_back } else { :answer(look) }
  }

  if rng.chance(0.85) {
    if so_far.stage is :mending(_) {
      return :press(if rng.chance(0.5) { :mend } else { :use_another })
    }

    if cure.mix_to_scale(notebook) is some(proven) {
      return :press(:mix_inkwell(proven.scaled(rng.between(40, 20_000), none)))
    }
  }

  :correct(notebook.trials.size - 1, look)
}

// That plan put her own things back after any clean stroke.
fn older_step(notebook: Notebook) -> Step? {
  from = try notebook.trials.find_last_where(trial => trial.look == :clean)
  good = notebook.trials[from].step.setup
  respect = try [Respect.pen, :paper, :ink].first_where(respect => {
    not notebook.trials.any(trial => trial.step.setup.writes_like(good.with_own(respect)))
  })

  step = Step { from, setup: good.with_own(respect), pour: :nothing }
  if notebook.allows(step) { step } else { check.afresh(step) }
}

fn sitting_from(take start: Notebook, length: Int, edit rng: Rng) -> List<(Notebook, Move)> {
  var notebook = start, moves = List<(Notebook, Move)>()
  for _ in 0..length {
    move = random_move(edit rng, notebook)
    moves.push((notebook, move))
    make_move(edit notebook, move)
  }

  moves
}

fn random_move(edit rng: Rng, notebook: Notebook) -> Move {
  last = notebook.trials.last() else return :answer(random_look(edit rng))
  is_over = plan.next(notebook) is not :write(_)
  if rng.chance(if is_over { 0.4 } else { 0.01 }) { return :start_over }
  if is_over or rng.chance(0.05) {
    return :correct(rng.below(notebook.trials.size), random_look(edit rng))
  }

  if can_spill(notebook) and rng.chance(0.2) { return :spill }

  if check.unchecked_at(notebook.trials) is not none and rng.chance(0.5) { return :answer(:clean) }

  // A search only runs to one of its ends if the same look keeps coming.
  :answer(if last.look != :clean and rng.chance(0.4) { last.look } else { random_look(edit rng) })
}

// Clean strokes are rare, so that most runs get far.
fn random_look(edit rng: Rng) -> Look {
  if rng.chance(0.06) { :clean } else { bad_looks[rng.below(bad_looks.size)] }
}

// Any sample can be spilled.
fn can_spill(notebook: Notebook) -> Bool {
  plan.next(notebook) is :write(step) and step.setup.sample is not none
}
