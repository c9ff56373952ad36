// The record of the trials. Its claims are the studio's rules, so no code can write down a trial
// that breaks them, and a saved notebook that breaks them isn't loaded.
import json { Json }
import ./cure { Deed, has_begun, is_in_turn }
import ./look { Look }
import ./mix { Mix, Pour }
import ./recipe { Recipe }
import ./setup { Respect, Setup, own_setup }

// What to do for one trial. `from` is the place in the notebook of the trial that it's compared
// with, which only the first one lacks. retest.stet says what a retest is.
pub data Step { from: Size?, setup: Setup, pour: Pour, is_retest: Bool = false }
  where not is_retest or pour is :fresh(_)

pub data Trial { step: Step, look: Look }

// The one respect in which a step differs from the trial that it's compared with.
pub fn Step.change_in(self, trials: [Trial]) -> Respect? {
  @setup.sole_difference(trials[try @from].step.setup)
}

pub const first_step = Step { from: none, setup: own_setup, pour: :nothing }

// Why there's no telling how much ink has left the inkwell: a trial that draws some was left
// unanswered, or trial 1 is from before the page kept count.
pub type Uncounted = left_unanswered | older_notebook

// The ink that was drawn for trials which the notebook doesn't list.
pub type Unlisted = drops(Size) | unknown(Uncounted)

// What an ending that gives up has her start over with. One that offers her own ink thinned offers
// other ink as well, so the page never knows what's in the jar, or whether she made one.
pub type Jar = thinned | other_ink

// The dish is in doubt when it may not hold what the last trial left in it. `pending` is the
// trial that tests a remedy, from when she says that it's done until she answers.
// `is_spill_noted` says that the next trial's own fresh sample was spilled. `jar` is what she was
// offered just before these trials.
pub type Notebook {
  pub readonly trials: List<Trial>,
  pub readonly is_dish_in_doubt: Bool,
  pub readonly pending: Step? = none,
  pub readonly unlisted: Unlisted = :unknown(:older_notebook),
  pub readonly is_spill_noted: Bool = false,
  pub readonly jar: Jar? = none,
}
  // After the first, each trial differs from an earlier one in exactly one respect.
  claim every at in 0..@trials.size { changes_one_thing(@trials[at].step, @trials, at) }
  // Each sample is the one before it plus the drops that were poured, or else a fresh one.
  claim every at in 0..@trials.size { adds_up(@trials[at].step, sample_before(@trials, at)) }
  // Each remedy is tried in its turn, after the verdict.
  claim every at in 0..@trials.size { is_in_turn(@trials[at].step, @trials[..at]) }
  claim if @pending is some(step) { step.setup.has_remedy() and is_in_turn(step, @trials) }

pub Notebook is Json

pub fn Notebook.new() -> Notebook {
  Notebook { trials: [], is_dish_in_doubt: false, unlisted: :drops(0) }
}

fn changes_one_thing(step: Step, trials: [Trial], at: Size) -> Bool {
  require at <= trials.size

  from = step.from else return at == 0 and step == first_step
  from < at and step.setup.sole_difference(trials[from].step.setup) is not none
}

fn adds_up(step: Step, dish: Mix?) -> Bool {
  sample = step.setup.sample else return step.pour == :nothing
  step.pour.applied_to(dish) == sample
}

fn sample_before(trials: [Trial], at: Size) -> Mix? {
  require at <= trials.size

  if at == 0 { none } else { trials[at - 1].step.setup.sample }
}

// The sample that the next trial may use or add to.
pub fn Notebook.dish(self) -> Mix? {
  if @is_dish_in_doubt { none } else { sample_before(@trials, @trials.size) }
}

pub fn Notebook.allows(self, step: Step) -> Bool {
  // A sample whose count was lost is never written with again.
  claim if result and @is_dish_in_doubt and step.setup.sample is not none { step.pour is :fresh(_) }

  changes_one_thing(step, @trials, @trials.size)
    and adds_up(step, @dish())
    and if @is_curing() { @pending == step } else { not step.setup.has_remedy() }
}

// Whether she has pressed one of the cure's buttons, and not taken that back.
pub fn Notebook.is_curing(self) -> Bool { @pending is not none or has_begun(@trials) }

pub fn Notebook.record(edit self, step: Step, look: Look) {
  proved require @allows(step)
  claim @trials == old @trials + [Trial { step, look }]

  // An older page may have saved the empty notebook.
  if @trials.is_empty() { @unlisted = :drops(0) }
  @trials.push(Trial { step, look })
  @is_dish_in_doubt = false
  @is_spill_noted = false
  @pending = none
}

// Writes down that a remedy is done, if it's the turn for that.
pub fn Notebook.press(edit self, deed: Deed) {
  claim @trials == old @trials
    and @pending == if old @pending is none { cure.step_after(deed, @trials) } else { old @pending }

  if @pending is none { @pending = cure.step_after(deed, @trials) }
}

pub fn Notebook.take_back(edit self) {
  claim @trials == old @trials and @pending is none

  if @pending is not none { @is_spill_noted = false }
  @pending = none
}

// How many trials came before the latest press that stands. What she did because of their answers
// can't be undone, so neither can they.
pub fn Notebook.settled(self) -> Size {
  claim every at in 0..@trials.size {
    is_acted_on = any later in at + 1..@trials.size { @trials[later].step.setup.has_remedy() }
    (at < result) == (is_acted_on or @pending is not none)
  }

  if @pending is not none {
    @trials.size
  } else if has_begun(@trials) {
    @trials.size - 1
  } else {
    0
  }
}

// For a sample that was spilled, miscounted or left to dry.
pub fn Notebook.doubt_dish(edit self) {
  claim @dish() is none and @trials == old @trials

  @is_dish_in_doubt = true
}

// For a fresh sample, which is just mixed again. Doubting the dish could change its drops.
pub fn Notebook.note_spill(edit self) { @is_spill_noted = true }

// For a trial that's left unanswered, whose ink she may or may not have drawn.
pub fn Notebook.doubt_ink_drawn(edit self) { @unlisted = :unknown(:left_unanswered) }

pub fn Notebook.would_correct(self, at: Size, look: Look) -> Bool {
  require at < @trials.size

  look != @trials[at].look and at >= @settled()
}

// Changes the answer for a trial, and drops the later ones, which were planned from the wrong
// answer. Drops that were poured since can't be taken back, so the dish can no longer be trusted.
pub fn Notebook.correct(edit self, at: Size, look: Look) {
  require at < @trials.size
  claim if look == old @trials[at].look or at < old @settled() {
    self == old self
  } else {
    @trials == (old @trials)[..at] + [Trial { step: old @trials[at].step, look }]
      and @dish() is none
  }

  // The ink of the dropped trials doesn't go back in the inkwell.
  claim @ink_count() == (old self).ink_count()

  if not @would_correct(at, look) { return }
  if @unlisted is :drops(so_far) { @unlisted = :drops(so_far + ink_in(@trials[at + 1..])) }
  @trials.truncate(at + 1)
  @trials[at].look = look
  @is_spill_noted = false
  @is_dish_in_doubt = true
}

// Clearing the notebook doesn't empty the dish.
pub fn Notebook.start_over(edit self, jar: Jar?) {
  claim @trials.is_empty() and @is_dish_in_doubt and @pending is none

  @jar = jar
  @trials.clear()
  @is_spill_noted = false
  @pending = none
  @unlisted = :drops(0)
  @is_dish_in_doubt = true
}

// The recipe that she has mixed her inkwell to. Its trial is the last that there can be.
pub fn Notebook.dose(self) -> Recipe? { (@pending else (try @trials.last()).step).setup.dose }

// The drops that the recorded samples have taken from the inkwell.
pub fn Notebook.ink_used(self) -> Int { ink_in(@trials) }

fn ink_in(trials: [Trial]) -> Int { trials.sum(trial => Int(trial.step.pour.ink())) }

// All the drops that samples have taken from the inkwell since before trial 1, listed or not.
pub fn Notebook.ink_drawn(self) -> Int {
  claim if succeeds { result == @ink_count() } else { @ink_count() is none }

  match @unlisted {
    :drops(dropped) => @ink_used() + dropped
    :unknown(why) => fail why
  }
}

// The same for claims, where none means that there's no telling.
pub spec fn Notebook.ink_count(self) -> Int? {
  :drops(dropped) = @unlisted else return none
  @trials.sum(trial => Int(trial.step.pour.ink())) + dropped
}
