// What she has to do for a trial, before it's put into words.
import ./mix { Additive, Drops }
import ./notebook { Notebook, Step }
import ./setup { Source }

pub type Vessel = inkwell | dish

// Everything that a trial can ask of her. Drops only ever go into the dish, and a pen is wiped
// before every dip, since a wet one would carry some of the sample into the inkwell, and a crusted
// one would spoil a stroke that others are compared with.
pub type Chore =
  | empty_dish
  | empty_dish_if_used
  | start_sample(ink: Drops)
  | add_ink(Drops)
  | add(Additive, Drops)
  | borrow_pen
  | borrow_paper
  | take_another_pen
  | take_another_paper
  | take_own_things
  | take_jar_if_made
  | wipe_and_dip(pen: Source, Vessel)
  | write_on(paper: Source)
  | write_first_stroke

pub fn chores(step: Step, notebook: Notebook) -> List<Chore> {
  // The drops that she's told to pour, with any that she keeps, make exactly the step's sample.
  claim if notebook.allows(step) and step.setup.sample is some(mix) {
    kept = if step.pour is :fresh(_) { none } else { notebook.dish() }
    (kept?.ink else 0) + result.sum(ink_poured) == mix.ink
      and (kept?.added else 0) + result.sum(additive_poured) == mix.added
      and every chore in result {
        if chore is :add(additive, _) { additive == mix.additive }
      }
  }

  claim if step.setup.sample is none { result.sum(ink_poured) + result.sum(additive_poured) == 0 }

  // The dish is emptied before a fresh sample if it may have been used, and at once if the notebook
  // is about to forget that. It's never emptied later than that, or of a sample that's needed.
  spec shows_sample = any trial in notebook.trials { trial.step.setup.sample is not none }
  claim if (shows_sample or notebook.is_spill_noted) and step.pour is :fresh(_) {
    is_emptying(result[0])
  }

  claim if notebook.is_dish_in_doubt and not shows_sample { is_emptying(result[0]) }
  claim every at, chore in result {
    if is_emptying(chore) and notebook.allows(step) {
      at == 0 and (step.pour is :fresh(_) or step.setup.sample is none)
    }
  }

  // Every trial ends by wiping the step's pen, dipping it in the step's ink, and writing one
  // stroke.
  spec vessel = if step.setup.sample is none { Vessel.inkwell } else { :dish }
  claim result.size >= 2 and result[result.size - 2] == :wipe_and_dip(step.setup.pen, vessel)
  claim result[result.size - 1]
    == if notebook.trials.is_empty() { :write_first_stroke } else { :write_on(step.setup.paper) }
  claim result.count(chore => chore is :wipe_and_dip(_, _) | :write_on(_) | :write_first_stroke)
    == 2

  claim never panics

  var list = emptying(step, notebook) + pouring(step)
  dip = Chore.wipe_and_dip(step.setup.pen, if step.setup.sample is none { :inkwell } else { :dish })
  last = notebook.trials.last() else {
    things = if notebook.jar is none { Chore.take_own_things } else { :take_jar_if_made }
    return list + [things, dip, :write_first_stroke]
  }

  if step.setup.pen == :borrowed and last.step.setup.pen == :own { list.push(:borrow_pen) }
  if step.setup.paper == :borrowed and last.step.setup.paper == :own { list.push(:borrow_paper) }
  if is_new(step.setup.pen, last.step.setup.pen) { list.push(:take_another_pen) }
  if is_new(step.setup.paper, last.step.setup.paper) { list.push(:take_another_paper) }
  list + [dip, :write_on(step.setup.paper)]
}

fn is_new(source: Source, before: Source) -> Bool { source is :another(_) and source != before }

spec fn ink_poured(chore: Chore) -> Int {
  match chore {
    :start_sample(drops) | :add_ink(drops) => drops
    else => 0
  }
}

spec fn additive_poured(chore: Chore) -> Int {
  if chore is :add(_, drops) { drops } else { 0 }
}

spec fn is_emptying(chore: Chore) -> Bool { chore is :empty_dish | :empty_dish_if_used }

// A changed answer or a new start can leave a sample in the dish that the notebook doesn't show. It
// has to go at once, since the next answer clears the doubt.
fn emptying(step: Step, notebook: Notebook) -> List<Chore> {
  if notebook.is_spill_noted and step.pour is :fresh(_) {
    [:empty_dish]
  } else if notebook.trials.any(trial => trial.step.setup.sample is not none) {
    if step.pour is :fresh(_) { [:empty_dish] } else { [] }
  } else if notebook.is_dish_in_doubt {
    [:empty_dish_if_used]
  } else {
    []
  }
}

fn pouring(step: Step) -> List<Chore> {
  sample = step.setup.sample else return []
  match step.pour {
    :nothing => []
    :more_ink(drops) => [:add_ink(drops)]
    :more_additive(drops) => [:add(sample.additive, drops)]
    :fresh(mix) => [:start_sample(mix.ink), :add(mix.additive, mix.added)]
  }
}
