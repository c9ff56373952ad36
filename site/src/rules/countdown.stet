// Why the trials before the cure end. `trials_left` is the most that can still follow before a
// retest, and `left_after_retest` the most after one. Each drops with each trial. None of this
// runs.
import ./check { afresh, is_trusted }
import ./cure { has_begun }
import ./dilution { falls_short, is_in_range, overshoots, share }
import ./look { Look }
import ./mix { Additive }
import ./notebook { Step, Trial, first_step }
import ./retest { has_retest, is_replaced, unreplaced }
import ./setup { Respect, Setup, Source }

part proofs/countdown

// The kinds of step that bring the end nearer. It's proved that the plan takes no other.
pub spec fn is_progress(step: Step, trials: [Trial]) -> Bool {
  if not is_before_cure(step, trials) { return false }
  if trials.is_empty() { return step == first_step }
  if not needs_no_second_check(step, trials) { return false }
  if latest_clean(trials) is some(good) {
    return not step.is_retest and any respect: Respect {
      is_untested(respect, good, trials) and step.setup == good.with_own(respect)
    }
  }

  if check_due(trials) is some(due) { return step == due }
  if step.is_retest or has_retest(trials) {
    is_retesting(step, trials)
  } else {
    is_searching(step, trials)
  }
}

spec fn is_before_cure(step: Step, trials: [Trial]) -> Bool {
  not step.setup.has_remedy() and not has_begun(trials)
}

pub spec fn needs_no_second_check(step: Step, trials: [Trial]) -> Bool {
  is_trusted(step, trials) or not (has_clean(trials) or has_retest(trials))
}

spec fn is_searching(step: Step, trials: [Trial]) -> Bool {
  last = trials.last() else return false
  is_borrowing = step.setup.sample == last.step.setup.sample
    and own_tools(step.setup) < own_tools(last.step.setup)
  is_inkwell_tried = step.setup == ink_alone
    and changes_ink(step, trials)
    and not has_tried_alone(trials)
    and own_tools(last.step.setup) == 0

  // Water and stock only change places on the borrowed things, once the inkwell has been tried
  // there. And once she's mixing on those, she doesn't mix for her own again.
  is_same_additive = last.step.setup.sample is none
    or last.step.setup.sample?.additive == step.setup.sample?.additive
  may_mix = if own_tools(step.setup) == 0 {
    is_same_additive or has_tried_alone(trials)
  } else {
    is_same_additive and not is_mixing_on_borrowed(trials)
  }

  is_mixing = may_mix and is_next_mix(step, trials, step.setup)
  is_before_cure(step, trials) and (is_borrowing or is_inkwell_tried or is_mixing)
}

// From the first retest on, each trial is a fresh sample on the borrowed things. It replaces an
// answer, or narrows what the fresh samples have left.
spec fn is_retesting(step: Step, trials: [Trial]) -> Bool {
  mix = step.setup.sample else return false
  replaces_an_answer = any at in 0..trials.size {
    is_replaceable(trials, at) and trials[at].step.setup == step.setup
  }

  step.pour is :fresh(_)
    and share(mix) <= 6666
    and step.setup.has_tools_of(ink_alone)
    and changes_ink(step, trials)
    and has_tried_alone(trials)
    and if step.is_retest { replaces_an_answer } else { is_narrowing(step, trials) }
}

// So the mixing stays there until a stroke is clean, and no check is needed.
pub spec fn stays_on_borrowed(trials: [Trial]) -> Bool {
  if has_retest(trials) and latest_clean(trials) is none {
    is_mixing_on_borrowed(trials) and has_tried_alone(trials) and check_due(trials) is none
  }
}

spec fn is_replaceable(trials: [Trial], at: Int) -> Bool {
  trials.get(at) is some(trial)
    and not is_trusted(trial.step, trials[..at])
    and not is_replaced(trials, at)
}

// No retest replaces a fresh sample's answer, so what those rule out stays ruled out.
spec fn fresh_ends(trials: [Trial], pen: Source, paper: Source, additive: Additive) -> (Int, Int) {
  bench = Setup { pen, paper, sample: none }
  last = trials.last() else return (0, 10_000)
  (low, high) = fresh_ends(trials[..trials.size - 1], pen, paper, additive)
  if last.step.pour is not :fresh(_) { return (low, high) }
  (
    max(low, falls_short(last, bench, additive) else 0),
    min(high, overshoots(last, bench, additive) else 10_000),
  )
}

spec fn is_narrowing(step: Step, trials: [Trial]) -> Bool {
  mix = step.setup.sample else return false
  (low, high) = fresh_ends(trials, step.setup.pen, step.setup.paper, mix.additive)
  narrows(share(mix), low, high)
}

// A new mix is at least a third of the finest step from each end of its range.
pub spec fn narrows(tried: Int, low: Int, high: Int) -> Bool {
  low + 110 <= tried <= min(high - 110, 6666)
}

const ink_alone = Setup { pen: :borrowed, paper: :borrowed, sample: none }

// A new mix for this pen and paper, which brings the end nearer before a retest or after one.
pub spec fn goes_on_mixing(step: Step, trials: [Trial], bench: Setup) -> Bool {
  if not has_retest(trials) { return is_next_mix(step, trials, bench) }
  step.pour is :fresh(_)
    and step.setup.has_tools_of(bench)
    and changes_ink(step, trials)
    and is_narrowing(step, trials)
}

// A mix that shortens the search on this pen and paper, however it comes out.
spec fn is_next_mix(step: Step, trials: [Trial], bench: Setup) -> Bool {
  mix = step.setup.sample else return false
  low = low_end(trials, bench.pen, bench.paper, mix.additive)
  high = high_end(trials, bench.pen, bench.paper, mix.additive)
  step.setup.has_tools_of(bench) and changes_ink(step, trials) and shortens(share(mix), low, high)
}

pub spec fn shortens(tried: Int, low: Int, high: Int) -> Bool {
  low < tried < high
    and tried <= 6666
    and mixes_left(tried, high) < mixes_left(low, high)
    and mixes_left(low, tried) < mixes_left(low, high)
}

// A search has four rungs to climb. After it overshoots, each mix takes a third off its range.
pub spec fn mixes_left(low: Int, high: Int) -> Int {
  claim 0 <= result <= 9

  if high == 10_000 {
    if low > 6336 {
      0
    } else if low > 4670 {
      6
    } else if low > 3003 {
      7
    } else if low > 1336 {
      8
    } else {
      9
    }
  } else {
    gap = high - low
    if gap < 330 {
      0
    } else if gap < 494 {
      1
    } else if gap < 740 {
      2
    } else if gap < 1109 {
      3
    } else if gap < 1663 {
      4
    } else if gap < 2494 {
      5
    } else if gap < 3740 {
      6
    } else if gap < 5609 {
      7
    } else {
      8
    }
  }
}

// The strongest sample that fell short.
pub spec fn low_end(trials: [Trial], pen: Source, paper: Source, additive: Additive) -> Int {
  claim result >= 0
  claim every trial in trials {
    (falls_short(trial, Setup { pen, paper, sample: none }, additive) else 0) <= result
  }

  last = trials.last() else return 0
  max(
    low_end(trials[..trials.size - 1], pen, paper, additive),
    falls_short(last, Setup { pen, paper, sample: none }, additive) else 0,
  )
}

// The weakest that overshot, or the whole dish if none has.
pub spec fn high_end(trials: [Trial], pen: Source, paper: Source, additive: Additive) -> Int {
  claim result <= 10_000
  claim every trial in trials {
    (overshoots(trial, Setup { pen, paper, sample: none }, additive) else 10_000) >= result
  }

  claim if is_in_range(trials) { result <= 6666 or result == 10_000 }

  last = trials.last() else return 10_000
  min(
    high_end(trials[..trials.size - 1], pen, paper, additive),
    overshoots(last, Setup { pen, paper, sample: none }, additive) else 10_000,
  )
}

spec fn has_clean(trials: [Trial]) -> Bool {
  any trial in trials { trial.look == :clean }
}

// The latest clean stroke that counts.
pub spec fn latest_clean(trials: [Trial]) -> Setup? {
  last = trials.last() else return none
  before = trials[..trials.size - 1]
  if last.look == :clean and is_trusted(last.step, before) {
    some(last.step.setup)
  } else {
    latest_clean(before)
  }
}

// The check that the latest clean stroke is waiting for.
pub spec fn check_due(trials: [Trial]) -> Step? {
  claim if result is some(due) {
    due.pour is :fresh(_)
      and due.setup.sample is not none
      and any trial in trials { trial.look == :clean and trial.step.setup == due.setup }
  }

  last = trials.last() else return none
  before = trials[..trials.size - 1]
  if last.look == :clean {
    if is_trusted(last.step, before) { none } else { some(afresh(last.step)) }
  } else {
    if check_due(before) == last.step { none } else { check_due(before) }
  }
}

// Whether her own ink, pen or paper has yet to be tried in the place of a clean stroke's.
pub spec fn is_untested(respect: Respect, good: Setup, trials: [Trial]) -> Bool {
  not good.is_own(respect) and every trial in trials {
    trial.look == :clean or not trial.step.setup.writes_like(good.with_own(respect))
  }
}

pub spec fn changes_ink(step: Step, trials: [Trial]) -> Bool {
  step.from is some(from)
    and trials.get(from) is some(earlier)
    and step.setup.sole_difference(earlier.step.setup) == :ink
}

spec fn one_if(condition: Bool) -> Int {
  if condition { 1 } else { 0 }
}

spec fn own_tools(setup: Setup) -> Int { one_if(setup.pen == :own) + one_if(setup.paper == :own) }

spec fn has_tried_alone(trials: [Trial]) -> Bool {
  any trial in trials { trial.step.setup == ink_alone }
}

// Once the ink has been changed on the borrowed pen and paper, the mixing stays there.
pub spec fn is_mixing_on_borrowed(trials: [Trial]) -> Bool {
  last = trials.last() else return false
  own_tools(last.step.setup) == 0 and changes_ink(last.step, trials[..trials.size - 1])
}

pub spec fn trials_left(trials: [Trial]) -> Int {
  if trials.is_empty() { return 92 }
  if latest_clean(trials) is some(good) { return left_after_clean(good, trials) }

  // A check can come out too thick or too thin, and until a stroke is clean, it may be yet to come.
  if check_due(trials) is some(step) {
    return 1 + max(
      left_in_search(trials + [Trial { step, look: :dry }]),
      left_in_search(trials + [Trial { step, look: :pale }]),
    )
  }

  left_in_search(trials) + one_if(not has_clean(trials))
}

spec fn left_in_search(trials: [Trial]) -> Int {
  claim 6 <= result <= 90

  last = trials.last() else return 90

  // There's a search with each additive, the stroke from the inkwell, and putting her things back.
  on_borrowed = search_left(trials, :borrowed, :borrowed, :water)
    + search_left(trials, :borrowed, :borrowed, :stock)
    + one_if(not has_tried_alone(trials))
    + 6
  if is_mixing_on_borrowed(trials) { return on_borrowed }
  own_searches = if last.step.setup.sample is some(mix) {
    own_searches_left(trials, mix.additive)
  } else {
    63
  }

  own_tools(last.step.setup) + own_searches + on_borrowed
}

spec fn search_left(trials: [Trial], pen: Source, paper: Source, additive: Additive) -> Int {
  opaque

  claim 0 <= result <= 9

  mixes_left(low_end(trials, pen, paper, additive), high_end(trials, pen, paper, additive))
}

// Each of these mixes may be followed by borrowing whatever was her own.
spec fn own_searches_left(trials: [Trial], additive: Additive) -> Int {
  3 * search_left(trials, :own, :own, additive)
    + 2 * search_left(trials, :borrowed, :own, additive)
    + 2 * search_left(trials, :own, :borrowed, additive)
}

// That's a retest for each topped-up sample, the mixes that can narrow each search, and putting her
// things back.
spec fn left_after_retest(trials: [Trial]) -> Int {
  if latest_clean(trials) is some(good) { return left_after_clean(good, trials) }
  replaceable(trials, trials.size) + room_left(trials, :water) + room_left(trials, :stock) + 6
}

// How many of the first trials have an answer that a retest could yet replace.
spec fn replaceable(trials: [Trial], count: Int) -> Int {
  claim 0 <= result <= max(count, 0)

  if count <= 0 {
    0
  } else {
    replaceable(trials, count - 1) + one_if(is_replaceable(trials, count - 1))
  }
}

spec fn room_left(trials: [Trial], additive: Additive) -> Int {
  opaque

  claim 0 <= result <= 60

  (low, high) = fresh_ends(trials, :borrowed, :borrowed, additive)
  max(min(high - 110, 6666) - max(low, 0), 0) / 110
}

// Each change is put back once, and a clean stroke starts that again with one change fewer.
spec fn left_after_clean(good: Setup, trials: [Trial]) -> Int {
  claim 0 <= result <= 6

  untested = one_if(is_untested(:ink, good, trials))
    + one_if(is_untested(:pen, good, trials))
    + one_if(is_untested(:paper, good, trials))
  changes = 2 - own_tools(good) + one_if(good.sample is not none)
  untested + if changes == 3 { 3 } else if changes == 2 { 1 } else { 0 }
}

// Every trial so far was progress, or tested a remedy. That doesn't depend on how the last one came
// out.
pub spec fn is_on_course(trials: [Trial]) -> Bool {
  every at in 0..trials.size {
    trials[at].step.setup.has_remedy() or is_progress(trials[at].step, trials[..at])
  }
}

pub proof fn counts_down(trials: [Trial], trial: Trial) {
  require is_in_range(trials) and is_progress(trial.step, trials)
  require not has_retest(trials + [trial])
  claim is_in_range(trials + [trial])
  claim 0 <= trials_left(trials + [trial]) < trials_left(trials)

  if trials.is_empty() or latest_clean(trials) is not none { return }
  if check_due(trials) is not none {
    goes_by_lean(trials, trial, if trial.look.lean == :too_thick { :dry } else { :pale })
  } else {
    searching_counts_down(trials, trial)
    if trial.look == :clean {
      check_counts_down(trials, trial, :dry)
      check_counts_down(trials, trial, :pale)
    }
  }
}

proof fn retesting_counts_down(trials: [Trial], trial: Trial) {
  require is_in_range(trials) and is_progress(trial.step, trials) and stays_on_borrowed(trials)
  require has_retest(trials + [trial])
  claim is_in_range(trials + [trial]) and stays_on_borrowed(trials + [trial])
  claim 0 <= left_after_retest(trials + [trial]) < left_after_retest(trials)
  claim has_retest(trials)
    or (trials_left(trials) >= 6 and left_after_retest(trials) <= trials.size + 126)

  if latest_clean(trials) is none {
    replaces_for_good(trials, trial, trials.size)
    room_shrinks(trials, trial, :water)
    room_shrinks(trials, trial, :stock)
  }
}

pub proof fn is_short(trials: [Trial]) {
  require is_on_course(trials) and not has_begun(trials)
  claim is_in_range(trials) and stays_on_borrowed(trials)
  claim if has_retest(trials) {
    trials.size + left_after_retest(trials) <= 298 and trials.size <= 298
  } else {
    trials.size + trials_left(trials) <= 92 and trials.size <= 92
  }

  if trials.last() is some(last) {
    spec before = trials[..trials.size - 1]
    is_short(before)
    if has_retest(trials) { retesting_counts_down(before, last) } else { counts_down(before, last) }
  }
}

// Until the inkwell has been tried on the borrowed things, there's only one search.
pub proof fn has_one_additive(trials: [Trial]) {
  require is_on_course(trials) and not has_begun(trials)
  claim if not has_tried_alone(trials) and latest_clean(trials) is none {
    every trial in trials {
      trial.step.setup.sample is none
        or trial.step.setup.sample?.additive == trials[trials.size - 1].step.setup.sample?.additive
    }
  }

  if not trials.is_empty() {
    spec before = trials[..trials.size - 1]
    has_one_additive(before)
  }
}
