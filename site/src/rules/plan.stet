// Decides what the apprentice should try next. The first of these that applies decides.
//
// 1. After the verdict, she only writes to test a remedy, which cure.stet sees to.
// 2. Once a clean stroke counts, her own things go back one at a time, to see which of the changes
//    were needed. That gives the verdict.
// 3. A clean stroke from a topped-up sample has to pass a check before it counts.
// 4. Otherwise, she borrows and mixes in the order that search.stet gives.
// 5. When that runs out, retest.stet may have a sample to mix afresh. If not, the ink is given up.
import ./check { afresh, has_none_that_count }
import ./countdown { is_progress, needs_no_second_check, stays_on_borrowed }
import ./cure
import ./dilution { is_in_range }
import ./dish { step_to }
import ./finding { Finding, is_fair }
import ./giving_up {
  has_failed_unmixed, has_searched_to_the_end, is_clean_stroke_refuted, is_ink_alone_to_blame,
  is_tried_or_doubted,
}
import ./look { Look }
import ./mix { Additive }
import ./notebook { Notebook, Step, Trial, first_step }
import ./retest { is_due, is_topped_up_end, unreplaced }
import ./search

// `beyond_mixing` means that no mix that's worth trying is left, even with a good pen and paper.
pub type Next = write(Step) | found(Finding) | beyond_mixing

pub fn next(notebook: Notebook) -> Next {
  claim match result {
    :write(step) => notebook.allows(step)
    :found(found) => is_fair(found, notebook.trials)
    :beyond_mixing => is_ink_alone_to_blame(notebook.trials) and has_failed_unmixed(notebook.trials)
  }

  // A retest only comes where the searches have run out, as they must before the ink is given up.
  spec is_retest = result is :write(planned) and planned.is_retest
  claim if is_retest {
    is_ink_alone_to_blame(notebook.trials) and has_failed_unmixed(notebook.trials)
  }

  claim if result == :beyond_mixing or is_retest {
    every additive: Additive { is_tried_or_doubted(additive, unreplaced(notebook.trials)) }
  }

  claim if (result == :beyond_mixing or is_retest) and is_in_range(notebook.trials) {
    has_searched_to_the_end(unreplaced(notebook.trials))
  }

  // It's never given up between a too thick sample and a too thin one while either was topped up.
  claim if result == :beyond_mixing {
    every at in 0..notebook.trials.size { not is_topped_up_end(notebook.trials, at) }
  }

  // The weakest such sample is mixed afresh, with the same pen and paper.
  claim if result is :write(step) and step.is_retest {
    any at in 0..notebook.trials.size {
      is_due(notebook.trials, at) and step.setup == notebook.trials[at].step.setup
    }
  }

  claim if result is :write(step)
      and is_in_range(notebook.trials)
      and stays_on_borrowed(notebook.trials)
      and not notebook.is_curing() {
    is_progress(step, notebook.trials)
  }

  // A clean stroke that doesn't count is checked next: the same counts mixed afresh, with the same
  // pen and paper, and compared with the same trial.
  claim if notebook.trials.last() is some(last)
      and last.step.setup.sample is some(mix)
      and last.look == :clean
      and has_none_that_count(notebook.trials) {
    result == :write(Step { from: last.step.from, setup: last.step.setup, pour: :fresh(mix) })
  }

  // No sample is topped up after a clean stroke or a retest.
  claim if result is :write(step) { needs_no_second_check(step, notebook.trials) }

  // The ink isn't given up after a clean stroke, unless the latest one has failed its check.
  claim if result == :beyond_mixing { is_clean_stroke_refuted(notebook.trials) }

  // Once the cure has begun, she writes just when she has said that a remedy is done.
  claim if notebook.pending is some(step) {
    result == :write(step)
  } else if notebook.is_curing() {
    result is :found(_)
  }

  claim never panics

  trials = notebook.trials
  proof countdown.finds_latest_clean(trials)
  proof countdown.finds_check_due(trials)
  if notebook.is_curing() { return go_on_curing(notebook) }
  if trials.is_empty() { return :write(first_step) }
  if check.counted_at(trials) is some(clean_at) { return put_back(notebook, clean_at) }
  if check.unchecked_at(trials) is some(clean_at) { return :write(afresh(trials[clean_at].step)) }

  if search.next_step(notebook) is some(step) { return :write(step) }
  retest_or_give_up(trials)
}

// The verdict stays up, except while a remedy is waiting for its trial.
fn go_on_curing(notebook: Notebook) -> Next {
  if notebook.pending is some(step) { return :write(step) }
  proof cure.keeps_its_shape(notebook.trials)
  :found(cure.verdict(notebook.trials) else panic("a cure follows a verdict"))
}

fn put_back(notebook: Notebook, clean_at: Size) -> Next {
  match finding.weigh(notebook.trials, clean_at) {
    :complete(found) => :found(found)
    :untested(respect) => {
      good = notebook.trials[clean_at].step.setup
      :write(step_to(notebook, clean_at, good.with_own(respect)))
    }
  }
}

// A retest is compared with the stroke from the inkwell, which every search has had by its end.
fn retest_or_give_up(trials: [Trial]) -> Next {
  doubted = trials[retest.due_at(trials) else return :beyond_mixing].step
  :write(Step { ..afresh(doubted), from: search.ink_alone_at(trials), is_retest: true })
}

// Writes down how the planned stroke came out. Returns false if the trials were already over.
pub fn answer(edit notebook: Notebook, look: Look) -> ignorable Bool {
  claim if next(old notebook) is :write(step) {
    result and notebook.trials == old notebook.trials + [Trial { step, look }]
  } else {
    not result and notebook == old notebook
  }

  :write(step) = next(notebook) else return false
  notebook.record(step, look)
  true
}
