// Decides what the apprentice should try next.
//
// She borrows a good pen and good paper, one after the other. If the stroke is still bad, the ink
// is at fault, and she tunes a sample of it, on her own paper if that made no difference. Once a
// stroke is clean, her own things go back one at a time, to see which of the changes were needed.
// A clean stroke from a topped-up sample has to pass a check first.
//
// If the mixes run out, her own pen or paper may have misled the search. So she writes straight
// from the inkwell with the borrowed ones, and only if that fails does the search go on with them.
// The ink isn't given up while retest.stet has a sample to mix afresh.
//
// After the verdict, she only writes to test a remedy, which cure.stet sees to.
import ./check { afresh, has_none_that_count, is_topped_up }
import ./countdown { goes_on_mixing, is_progress, needs_no_second_check, stays_on_borrowed }
import ./cure
import ./dilution { additive_for, has_run_out, is_in_range, is_tried }
import ./finding { Finding, is_fair }
import ./giving_up {
  has_failed_unmixed, has_searched_to_the_end, is_clean_stroke_refuted, is_ink_alone_to_blame,
  is_inkwell_heeded, is_tried_or_doubted,
}
import ./look { Look }
import ./mix { Additive, Mix }
import ./notebook { Notebook, Step, Trial, first_step }
import ./retest { has_retest, is_due, is_topped_up_end, unreplaced }
import ./setup { Respect, Setup, ink_alone }

part proofs/plan

// `beyond_mixing` means that no mix that's worth trying is left, even with a good pen and paper.
pub type Next = write(Step) | found(Finding) | beyond_mixing

pub fn next(notebook: Notebook) -> Next {
  claim match result {
    :write(step) => notebook.allows(step)
    :found(found) => is_fair(found, notebook.trials)
    :beyond_mixing => is_ink_alone_to_blame(notebook.trials) and has_failed_unmixed(notebook.trials)
  }

  // A retest only comes where the searches have run out, as they must before the ink is given up.
  spec is_retest = result is :write(planned) and planned.is_retest
  claim if is_retest {
    is_ink_alone_to_blame(notebook.trials) and has_failed_unmixed(notebook.trials)
  }

  claim if result == :beyond_mixing or is_retest {
    every additive: Additive { is_tried_or_doubted(additive, unreplaced(notebook.trials)) }
  }

  claim if (result == :beyond_mixing or is_retest) and is_in_range(notebook.trials) {
    has_searched_to_the_end(unreplaced(notebook.trials))
  }

  // It's never given up between a too thick sample and a too thin one while either was topped up.
  claim if result == :beyond_mixing {
    every at in 0..notebook.trials.size { not is_topped_up_end(notebook.trials, at) }
  }

  // The weakest such sample is mixed afresh, with the same pen and paper.
  claim if result is :write(step) and step.is_retest {
    any at in 0..notebook.trials.size {
      is_due(notebook.trials, at) and step.setup == notebook.trials[at].step.setup
    }
  }

  claim if result is :write(step)
      and is_in_range(notebook.trials)
      and stays_on_borrowed(notebook.trials)
      and not notebook.is_curing() {
    is_progress(step, notebook.trials)
  }

  // A clean stroke that doesn't count is checked next: the same counts mixed afresh, with the same
  // pen and paper, and compared with the same trial.
  claim if notebook.trials.last() is some(last)
      and last.step.setup.sample is some(mix)
      and last.look == :clean
      and has_none_that_count(notebook.trials) {
    result == :write(Step { from: last.step.from, setup: last.step.setup, pour: :fresh(mix) })
  }

  // No sample is topped up after a clean stroke or a retest.
  claim if result is :write(step) { needs_no_second_check(step, notebook.trials) }

  // The ink isn't given up after a clean stroke, unless the latest one has failed its check.
  claim if result == :beyond_mixing { is_clean_stroke_refuted(notebook.trials) }

  // Once the cure has begun, she writes just when she has said that a remedy is done.
  claim if notebook.pending is some(step) {
    result == :write(step)
  } else if notebook.is_curing() {
    result is :found(_)
  }

  claim never panics

  trials = notebook.trials
  if notebook.pending is some(step) { return :write(step) }
  if cure.has_begun(trials) {
    proof cure.keeps_its_shape(trials)
    return :found(cure.verdict(trials) else panic("a cure follows a verdict"))
  }

  proof countdown.finds_latest_clean(trials)
  proof countdown.finds_check_due(trials)
  if trials.is_empty() { return :write(first_step) }
  if check.counted_at(trials) is some(clean_at) { return put_back(notebook, clean_at) }
  if check.unchecked_at(trials) is some(clean_at) { return :write(afresh(trials[clean_at].step)) }

  prove countdown.check_due(trials) is none
  last_at = trials.size - 1
  tool = tool_to_borrow(trials[last_at])
  alone_at = trials.find_where(trial => trial.step.setup == ink_alone)
  may_mix = alone_at is not none or not have_mixes_run_out(trials)
  if may_mix and (tool is none or not calls_for_borrowing(trials)) {
    if tune(notebook, trial_to_tune(trials)) is some(step) { return :write(step) }
  }

  if tool is some(borrowed) {
    return :write(step_to(notebook, last_at, trials[last_at].step.setup.with_borrowed(borrowed)))
  }

  if may_mix and tune(notebook, last_at) is some(step) { return :write(step) }
  at = alone_at else return :write(step_to(notebook, last_at, ink_alone))
  if last_resort(notebook, at) is some(step) { return :write(step) }
  doubted = trials[retest.due_at(trials) else return :beyond_mixing].step
  :write(Step { ..afresh(doubted), from: at, is_retest: true })
}

// Writes down how the planned stroke came out. Returns false if the trials were already over.
pub fn answer(edit notebook: Notebook, look: Look) -> ignorable Bool {
  claim if next(old notebook) is :write(step) {
    result and notebook.trials == old notebook.trials + [Trial { step, look }]
  } else {
    not result and notebook == old notebook
  }

  :write(step) = next(notebook) else return false
  notebook.record(step, look)
  true
}

fn put_back(notebook: Notebook, clean_at: Size) -> Next {
  match finding.weigh(notebook.trials, clean_at) {
    :complete(found) => :found(found)
    :untested(respect) => {
      good = notebook.trials[clean_at].step.setup
      :write(step_to(notebook, clean_at, good.with_own(respect)))
    }
  }
}

// A step that leaves the sample as it is, unless that has to be mixed again.
fn step_to(notebook: Notebook, from: Size, setup: Setup) -> Step {
  kept = Step { from, setup, pour: :nothing }
  is_barred = is_topped_up(kept, notebook.trials) and not may_top_up(notebook.trials)
  if notebook.dish() != setup.sample or is_barred { afresh(kept) } else { kept }
}

// No topped-up sample is used after a clean stroke or a retest, so there's never a second check,
// and the retests run out.
fn may_top_up(trials: [Trial]) -> Bool {
  trials.all(trial => trial.look != :clean) and not has_retest(trials)
}

// The likelier culprit goes first.
fn tool_to_borrow(trial: Trial) -> Respect? {
  match (trial.step.setup.pen, trial.step.setup.paper) {
    (:own, :own) => if trial.look.suspect == :paper { :paper } else { :pen }
    (:own, _) => :pen
    (_, :own) => :paper
    else => none
  }
}

fn calls_for_borrowing(trials: [Trial]) -> Bool {
  last = trials[trials.size - 1]
  if trials.size == 1 {
    return not (last.look.is_telltale and last.look.suspect == :ink)
  }

  if has_changed_tool(trials, last) { return true }

  // Bad ink can hide a fault of the pen or the paper, which then shows as the mix gets better.
  last.look.is_telltale and last.look.suspect != :ink and not comes_from_ink(trials, last.look)
}

fn has_changed_tool(trials: [Trial], trial: Trial) -> Bool {
  trial.step.change_in(trials) is some(:pen | :paper)
}

// Whether this look has shown even with a good pen on good paper.
fn comes_from_ink(trials: [Trial], look: Look) -> Bool {
  trials.any(trial => trial.look == look and tool_to_borrow(trial) is none)
}

// Whether a search has come to its end, on any pen and paper.
fn have_mixes_run_out(trials: [Trial]) -> Bool {
  trials.any(trial => {
    mix = trial.step.setup.sample else return false
    dilution.bracket(trials, trial.step.setup, mix.additive).next_pour(none) is none
  })
}

// After borrowing, the ink is tuned from the first trial that had the same ink and the same look,
// since whatever was borrowed after that one made no difference.
fn trial_to_tune(trials: [Trial]) -> Size {
  claim result < trials.size
  claim not trials[result].step.setup.differs_in(trials[trials.size - 1].step.setup, :ink)
  claim if countdown.is_mixing_on_borrowed(trials) { result == trials.size - 1 }

  last_at = trials.size - 1
  last = trials[last_at]
  if not has_changed_tool(trials, last) { return last_at }
  trials.find_where(trial => {
    trial.look == last.look and not trial.step.setup.differs_in(last.step.setup, :ink)
  }) else last_at
}

// The stroke from the inkwell says which additive to search with. Its mark can mislead, so the
// other is searched too, unless it's only the first that a sample has asked for more of.
fn last_resort(notebook: Notebook, alone_at: Size) -> Step? {
  require not notebook.is_curing()
  proved require has_none_that_count(notebook.trials)
  require notebook.trials.get(alone_at) is some(alone)
    and alone.step.setup == ink_alone
    and alone.look != :clean
  claim if result is some(step) {
    notebook.allows(step) and needs_no_second_check(step, notebook.trials) and not step.is_retest
  }

  claim if result is none {
    every additive: Additive { is_tried_or_doubted(additive, unreplaced(notebook.trials)) }
  }

  claim if result is none and is_in_range(notebook.trials) {
    has_searched_to_the_end(unreplaced(notebook.trials))
  }

  claim if result is some(step) and is_in_range(notebook.trials) {
    goes_on_mixing(step, notebook.trials, ink_alone)
  }

  first = additive_for(try notebook.trials[alone_at].look.lean)
  if tune_with(notebook, alone_at, first) is some(step) { return step }

  second = first.opposite()
  tried = unreplaced(notebook.trials)
  prove if is_in_range(notebook.trials) { is_inkwell_heeded(tried) } by {
    heeds_inkwell(notebook.trials, alone_at)
  }

  is_first_wanted = dilution.bracket(tried, ink_alone, first).has_fallen_short()
  is_second_wanted = dilution.bracket(tried, ink_alone, second).has_fallen_short()
  if is_first_wanted and not is_second_wanted { return none }
  tune_with(notebook, alone_at, second)
}

// Changes the ink of a trial that came out badly, if there's a mix left to try on its pen and
// paper.
fn tune(notebook: Notebook, from: Size) -> Step? {
  proved require has_none_that_count(notebook.trials)

  trial = notebook.trials[from]
  lean = try trial.look.lean
  tune_with(notebook, from, trial.step.setup.sample?.additive else additive_for(lean))
}

fn tune_with(notebook: Notebook, from: Size, additive: Additive) -> Step? {
  require not notebook.is_curing()
  require from < notebook.trials.size and notebook.trials[from].look != :clean
  proved require has_none_that_count(notebook.trials)
  claim if result is some(step) {
    notebook.allows(step) and needs_no_second_check(step, notebook.trials) and not step.is_retest
  }

  claim if result is none {
    is_tried(additive, notebook.trials[from].step.setup, unreplaced(notebook.trials))
  }

  claim if result is none and is_in_range(notebook.trials) {
    has_run_out(additive, notebook.trials[from].step.setup, unreplaced(notebook.trials))
  }

  claim if result is some(step) and is_in_range(notebook.trials) {
    goes_on_mixing(step, notebook.trials, notebook.trials[from].step.setup)
      and step.setup.sample?.additive == additive
  }

  bench = notebook.trials[from].step.setup
  tried = unreplaced(notebook.trials)
  proof dilution.ends_are_off_half(tried, bench, additive)
  proof countdown.keeps_fresh_ends(notebook.trials, bench, additive)
  proof rules_out_failed_mix(notebook.trials, from, additive)
  left = dilution.bracket(tried, bench, additive)
  (pour, mix) =
    try left.next_pour(if may_top_up(notebook.trials) { latest_sample(notebook) } else { none })
  proof if bench.sample is some(before) { dilution.alike_mixes_have_one_share(mix, before) }
  setup = Setup { ..bench, sample: mix }
  Step { from, setup, pour: if notebook.dish() is none { :fresh(mix) } else { pour } }
}

// The sample after a stroke from the inkwell is always a fresh one. Its proportions still follow on
// from the last sample's, so that the stroke doesn't change which mixes get tried.
fn latest_sample(notebook: Notebook) -> Mix? {
  claim if notebook.dish() is not none { result == notebook.dish() }

  if notebook.is_dish_in_doubt { return none }
  notebook.trials.last_where(trial => trial.step.setup.sample is not none)?.step.setup.sample
}
