// Giving up on an ink: what has to be true before the page does, and what its ending goes by.
// plan.stet's `next` claims that it keeps to the spec functions here.
import ./check { has_none_that_count }
import ./dilution { falls_short, has_run_out, is_in_range }
import ./mix { Additive }
import ./notebook { Jar, Notebook, Trial }
import ./plan
import ./retest { unreplaced }
import ./setup { Setup, ink_alone }

// She's never told to give up on her ink after a clean stroke that counts, or while her pen or
// paper is in play.
pub spec fn is_ink_alone_to_blame(trials: [Trial]) -> Bool {
  last = trials.last() else return false
  last.step.setup.pen == :borrowed
    and last.step.setup.paper == :borrowed
    and has_none_that_count(trials)
}

// Nor after a clean stroke that doesn't count, until the latest has had its check.
pub spec fn is_clean_stroke_refuted(trials: [Trial]) -> Bool {
  at = trials.find_last_where(trial => trial.look == :clean) else return true
  any later in at + 1..trials.size {
    trials[later].step.setup == trials[at].step.setup and trials[later].step.pour is :fresh(_)
  }
}

// Nor before it has failed straight from the inkwell, with a good pen on good paper.
pub spec fn has_failed_unmixed(trials: [Trial]) -> Bool {
  any trial in trials {
    trial.step.setup == Setup { pen: :borrowed, paper: :borrowed, sample: none }
      and trial.look != :clean
  }
}

// Nor while the samples on that pen and paper all point to a kind of mix that she hasn't tried
// there.
pub spec fn is_tried_or_doubted(additive: Additive, trials: [Trial]) -> Bool {
  any trial in trials {
    trial.step.setup.pen == :borrowed
      and trial.step.setup.paper == :borrowed
      and trial.step.setup.sample is some(mix)
      and (mix.additive == additive
        or trial.look.lean == if additive == :water { :too_thin } else { :too_thick })
  }
}

// Nor before each search that the strokes there call for is down to its finest step. The stroke
// from the inkwell calls for one. The samples call for an additive if one of them needed more of
// it, or if none needed more of the other.
pub spec fn has_searched_to_the_end(trials: [Trial]) -> Bool {
  wants_water = any trial in trials { falls_short(trial, ink_alone, :water) is not none }
  wants_stock = any trial in trials { falls_short(trial, ink_alone, :stock) is not none }
  is_water_done = if wants_water or not wants_stock { has_run_out(:water, ink_alone, trials) }
  is_stock_done = if wants_stock or not wants_water { has_run_out(:stock, ink_alone, trials) }
  is_inkwell_heeded(trials) and is_water_done and is_stock_done
}

pub spec fn is_inkwell_heeded(trials: [Trial]) -> Bool {
  any trial in trials {
    trial.step.setup == ink_alone
      and trial.look.lean is some(lean)
      and has_run_out(if lean == :too_thick { :water } else { :stock }, ink_alone, trials)
  }
}

// Whether the strongest mix still needed more of an additive, with a good pen on good paper.
pub fn stops_short(trials: [Trial], additive: Additive) -> Bool {
  claim if is_in_range(trials) {
    result == any trial in unreplaced(trials) {
      falls_short(trial, ink_alone, additive) is not none
        and trial.step.setup.sample is some(mix)
        and mix.added == 2 * mix.ink
    }
  }

  dilution.bracket(unreplaced(trials), ink_alone, additive).low >= dilution.largest_share
}

// The jar that she's told to start over with, if the page has given up.
pub fn jar_offered(notebook: Notebook) -> Jar? {
  if plan.next(notebook) != :beyond_mixing { return none }
  if stops_short(notebook.trials, :water) { :thinned } else { :other_ink }
}
