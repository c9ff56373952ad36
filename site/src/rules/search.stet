// What she tries while no clean stroke counts.
//
// She borrows a good pen and good paper, one after the other. If the stroke is still bad, the ink
// is at fault, and she tunes a sample of it, on her own paper if that made no difference.
//
// If the mixes run out, her own pen or paper may have misled the search. So she writes straight
// from the inkwell with the borrowed ones, and only if that fails does the search go on with them.
import ./check { has_none_that_count }
import ./countdown {
  check_due, goes_on_mixing, is_progress, latest_clean, needs_no_second_check, stays_on_borrowed,
}
import ./dilution { additive_for, has_run_out, is_in_range, is_tried }
import ./dish { latest_sample, may_top_up, step_to }
import ./giving_up { has_searched_to_the_end, is_inkwell_heeded, is_tried_or_doubted }
import ./look { Look }
import ./mix { Additive }
import ./notebook { Notebook, Step, Trial }
import ./retest { unreplaced }
import ./setup { Respect, Setup, ink_alone }

part proofs/search

// The trial that follows a bad stroke, or none once the search has run out.
pub fn next_step(notebook: Notebook) -> Step? {
  proved require not notebook.trials.is_empty() and not notebook.is_curing()
  proved require has_none_that_count(notebook.trials)
  proved require latest_clean(notebook.trials) is none and check_due(notebook.trials) is none
  claim if result is some(step) {
    notebook.allows(step) and needs_no_second_check(step, notebook.trials) and not step.is_retest
  }

  claim if result is some(step)
      and is_in_range(notebook.trials)
      and stays_on_borrowed(notebook.trials) {
    is_progress(step, notebook.trials)
  }

  match tool_to_borrow(notebook.trials[notebook.trials.size - 1]) {
    some(tool) => mix_or_borrow(notebook, tool)
    none => search_with_both_borrowed(notebook)
  }
}

// The last stroke was with her own pen or paper. She borrows one if the strokes call for that, or
// if she can't mix.
fn mix_or_borrow(notebook: Notebook, tool: Respect) -> Step {
  proved require has_none_that_count(notebook.trials)

  trials = notebook.trials
  last_at = trials.size - 1
  if not calls_for_borrowing(trials) and may_mix(trials) {
    if tune(notebook, last_at) is some(step) { return step }
  }

  step_to(notebook, last_at, trials[last_at].step.setup.with_borrowed(tool))
}

// With nothing left to borrow, she takes the first of these that's open to her.
fn search_with_both_borrowed(notebook: Notebook) -> Step? {
  proved require has_none_that_count(notebook.trials)

  trials = notebook.trials
  last_at = trials.size - 1
  if may_mix(trials) {
    // 1. The next mix with her own things, where borrowing made no difference.
    if alike_before_borrowing(trials) is some(at) and tune(notebook, at) is some(step) {
      return step
    }

    // 2. The next mix with the borrowed things.
    if tune(notebook, last_at) is some(step) { return step }
  }

  // 3. The stroke from the inkwell.
  alone_at = ink_alone_at(trials) else return step_to(notebook, last_at, ink_alone)

  // 4. The mixes that this stroke and the samples point to.
  mix_after_inkwell(notebook, alone_at)
}

// The stroke from the inkwell with the borrowed pen and paper, if she has written it.
pub fn ink_alone_at(trials: [Trial]) -> Size? {
  trials.find_where(trial => trial.step.setup == ink_alone)
}

// Once a search has run out, nothing new is mixed until she has written that stroke.
fn may_mix(trials: [Trial]) -> Bool {
  ink_alone_at(trials) is not none or not have_mixes_run_out(trials)
}

// Whether a search has come to its end, on any pen and paper. This is only asked before the stroke
// from the inkwell, and retests come after that. So no answer has been replaced yet, and there's no
// need for `unreplaced`.
fn have_mixes_run_out(trials: [Trial]) -> Bool {
  trials.any(trial => {
    mix = trial.step.setup.sample else return false
    dilution.bracket(trials, trial.step.setup, mix.additive).next_pour(none) is none
  })
}

// The likelier culprit goes first.
fn tool_to_borrow(trial: Trial) -> Respect? {
  match (trial.step.setup.pen, trial.step.setup.paper) {
    (:own, :own) => if trial.look.suspect == :paper { :paper } else { :pen }
    (:own, _) => :pen
    (_, :own) => :paper
    else => none
  }
}

fn calls_for_borrowing(trials: [Trial]) -> Bool {
  last = trials[trials.size - 1]
  if trials.size == 1 {
    return not (last.look.is_telltale and last.look.suspect == :ink)
  }

  if has_changed_tool(trials, last) { return true }

  // Bad ink can hide a fault of the pen or the paper, which then shows as the mix gets better.
  last.look.is_telltale and last.look.suspect != :ink and not comes_from_ink(trials, last.look)
}

fn has_changed_tool(trials: [Trial], trial: Trial) -> Bool {
  trial.step.change_in(trials) is some(:pen | :paper)
}

// Whether this look has shown even with a good pen on good paper.
fn comes_from_ink(trials: [Trial], look: Look) -> Bool {
  trials.any(trial => trial.look == look and tool_to_borrow(trial) is none)
}

// If she has just borrowed something, this is the first earlier trial with the same ink and the
// same look. Whatever was borrowed after that one made no difference.
fn alike_before_borrowing(trials: [Trial]) -> Size? {
  claim if result is some(at) { at < trials.size }
  claim if result is some(at) {
    not trials[at].step.setup.differs_in(trials[trials.size - 1].step.setup, :ink)
  }

  claim if countdown.is_mixing_on_borrowed(trials) { result is none }

  last_at = trials.size - 1
  last = trials[last_at]
  if not has_changed_tool(trials, last) { return none }
  trials[..last_at].find_where(trial => {
    trial.look == last.look and not trial.step.setup.differs_in(last.step.setup, :ink)
  })
}

// The stroke from the inkwell says which additive to search with. Its mark can mislead, so the
// other is searched too, unless it's only the first that a sample has asked for more of.
fn mix_after_inkwell(notebook: Notebook, alone_at: Size) -> Step? {
  require not notebook.is_curing()
  proved require has_none_that_count(notebook.trials)
  require notebook.trials.get(alone_at) is some(alone)
    and alone.step.setup == ink_alone
    and alone.look != :clean
  claim if result is some(step) {
    notebook.allows(step) and needs_no_second_check(step, notebook.trials) and not step.is_retest
  }

  claim if result is none {
    every additive: Additive { is_tried_or_doubted(additive, unreplaced(notebook.trials)) }
  }

  claim if result is none and is_in_range(notebook.trials) {
    has_searched_to_the_end(unreplaced(notebook.trials))
  }

  claim if result is some(step) and is_in_range(notebook.trials) {
    goes_on_mixing(step, notebook.trials, ink_alone)
  }

  first = additive_for(try notebook.trials[alone_at].look.lean)
  if tune_with(notebook, alone_at, first) is some(step) { return step }

  second = first.opposite()
  tried = unreplaced(notebook.trials)
  prove if is_in_range(notebook.trials) { is_inkwell_heeded(tried) } by {
    heeds_inkwell(notebook.trials, alone_at)
  }

  is_first_wanted = dilution.bracket(tried, ink_alone, first).has_fallen_short()
  is_second_wanted = dilution.bracket(tried, ink_alone, second).has_fallen_short()
  if is_first_wanted and not is_second_wanted { return none }
  tune_with(notebook, alone_at, second)
}

// Changes the ink of a trial that came out badly, if there's a mix left to try on its pen and
// paper.
fn tune(notebook: Notebook, from: Size) -> Step? {
  proved require has_none_that_count(notebook.trials)

  trial = notebook.trials[from]
  lean = try trial.look.lean
  tune_with(notebook, from, trial.step.setup.sample?.additive else additive_for(lean))
}

fn tune_with(notebook: Notebook, from: Size, additive: Additive) -> Step? {
  require not notebook.is_curing()
  require from < notebook.trials.size and notebook.trials[from].look != :clean
  proved require has_none_that_count(notebook.trials)
  claim if result is some(step) {
    notebook.allows(step) and needs_no_second_check(step, notebook.trials) and not step.is_retest
  }

  claim if result is none {
    is_tried(additive, notebook.trials[from].step.setup, unreplaced(notebook.trials))
  }

  claim if result is none and is_in_range(notebook.trials) {
    has_run_out(additive, notebook.trials[from].step.setup, unreplaced(notebook.trials))
  }

  claim if result is some(step) and is_in_range(notebook.trials) {
    goes_on_mixing(step, notebook.trials, notebook.trials[from].step.setup)
      and step.setup.sample?.additive == additive
  }

  bench = notebook.trials[from].step.setup
  tried = unreplaced(notebook.trials)
  proof dilution.ends_are_off_half(tried, bench, additive)
  proof countdown.keeps_fresh_ends(notebook.trials, bench, additive)
  proof rules_out_failed_mix(notebook.trials, from, additive)
  left = dilution.bracket(tried, bench, additive)
  (pour, mix) =
    try left.next_pour(if may_top_up(notebook.trials) { latest_sample(notebook) } else { none })
  proof if bench.sample is some(before) { dilution.alike_mixes_have_one_share(mix, before) }
  setup = Setup { ..bench, sample: mix }
  Step { from, setup, pour: if notebook.dish() is none { :fresh(mix) } else { pour } }
}
