// Everything that she can do to her notebook. The page changes it in no other way.
import ./check
import ./countdown { is_on_course }
import ./cure { Deed, before_cure, has_begun }
import ./dilution { is_in_range }
import ./giving_up
import ./look { Look }
import ./notebook { Notebook }
import ./plan
import ./retest { has_retest }
import ./setup { Setup }

pub type Move =
  | answer(Look)
  | spill
  | correct(at: Size, look: Look)
  | press(Deed)
  | take_back
  | start_over

pub fn make_move(edit notebook: Notebook, move: Move) {
  claim if is_on_course(old notebook.trials) { is_on_course(notebook.trials) }

  // A dose stays in the notebook, unless she starts over or takes it back before its trial.
  claim if old notebook.dose() is some(dose) and move != :start_over {
    notebook.dose() == dose or (move == :take_back and old notebook.pending is not none)
  }

  // The count of the ink that's been drawn begins at nothing, and grows by just what each answered
  // trial asks for. A changed answer puts none back. It's lost just when she goes on from a trial
  // that asks for ink without answering it, and doesn't come back.
  spec asked = if plan.next(old notebook) is :write(step) { Int(step.pour.ink()) } else { 0 }
  claim if move == :start_over {
    notebook.ink_count() == 0
  } else if move is :answer(_) and (old notebook.trials).is_empty() {
    notebook.ink_count() == 0
  } else if (old notebook).ink_count() is some(drawn) {
    if move is :answer(_) {
      notebook.ink_count() == drawn + asked
    } else if asked > 0 and (move == :spill or notebook != old notebook) {
      notebook.ink_count() is none
    } else {
      notebook.ink_count() == drawn
    }
  } else {
    notebook.ink_count() is none
  }

  // A spilled fresh sample is mixed again for the same trial. After any other spill, the dish isn't
  // trusted.
  claim if move == :spill {
    if plan.next(old notebook) is :write(step) and step.pour is :fresh(_) {
      notebook.is_spill_noted and plan.next(notebook) == :write(step)
    } else {
      notebook.dish() is none
    }
  }

  // A jar comes only of starting over where the page gave up, and lasts until the next new start.
  claim if move == :start_over {
    (notebook.jar is not none) == (plan.next(old notebook) == :beyond_mixing)
  } else {
    notebook.jar == old notebook.jar
  }

  spec before = notebook.trials
  proof if is_on_course(before) and not has_begun(before) { countdown.is_short(before) }
  proof cure.keeps_its_shape(before)
  if is_leaving_trial(notebook, move)
      and plan.next(notebook) is :write(step)
      and step.pour.ink() > 0 {
    notebook.doubt_ink_drawn()
  }

  match move {
    :answer(look) => plan.answer(edit notebook, look)
    :spill => if is_next_sample_fresh(notebook) {
      notebook.note_spill()
    } else {
      notebook.doubt_dish()
    }
    :correct(at, look) => notebook.correct(at, look)
    :press(deed) => notebook.press(deed)
    :take_back => notebook.take_back()
    :start_over => notebook.start_over(giving_up.jar_offered(notebook))
  }
}

fn is_next_sample_fresh(notebook: Notebook) -> Bool {
  plan.next(notebook) is :write(step) and step.pour is :fresh(_)
}

// Whether a move goes on from the trial that's shown, if one is, without an answer to it.
fn is_leaving_trial(notebook: Notebook, move: Move) -> Bool {
  match move {
    :spill => true
    :correct(at, look) => notebook.would_correct(at, look)
    :take_back => notebook.pending is not none
    :answer(_) | :press(_) | :start_over => false
  }
}

// The notebook that a sitting leaves. Its claims cover any moves at all.
pub fn after_moves(moves: [Move]) -> Notebook {
  // An answer adds a trial unless they're over, so this says that they end.
  claim before_cure(result.trials).size <= 298 and result.trials.size <= 305
  claim if not has_retest(result.trials) {
    before_cure(result.trials).size <= 92 and result.trials.size <= 99
  }

  claim is_in_range(result.trials)

  // No second search begins until the ink has been tried unmixed, with a good pen on good paper.
  spec has_water = any trial in result.trials { trial.step.setup.sample?.additive == :water }
  spec has_stock = any trial in result.trials { trial.step.setup.sample?.additive == :stock }
  claim if has_water and has_stock and check.has_none_that_count(result.trials) {
    any trial in result.trials {
      trial.step.setup == Setup { pen: :borrowed, paper: :borrowed, sample: none }
    }
  }

  var notebook = Notebook()
  for move in moves {
    // A spill or a changed answer keeps the earlier steps as they were planned.
    invariant is_on_course(notebook.trials)

    make_move(edit notebook, move)
  }

  // The cure adds seven trials to the search's.
  proof cure.adds_seven_at_most(notebook)
  proof cure.keeps_its_shape(notebook.trials)
  proof countdown.is_short(before_cure(notebook.trials))
  proof countdown.has_one_additive(before_cure(notebook.trials))
  proof countdown.finds_latest_clean(notebook.trials)
  notebook
}
