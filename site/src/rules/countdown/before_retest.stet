// The count of the trials before any retest. No answer has been replaced, so a search's range only
// shrinks.
part of countdown

// Each trial borrows something, or is the stroke from the inkwell, or tries a mix that shortens a
// search.
spec fn is_searching(step: Step, trials: [Trial]) -> Bool {
  last = trials.last() else return false
  is_borrowing = step.setup.sample == last.step.setup.sample
    and own_tools(step.setup) < own_tools(last.step.setup)
  is_inkwell_tried = step.setup == ink_alone
    and changes_ink(step, trials)
    and not has_tried_alone(trials)
    and own_tools(last.step.setup) == 0

  // Water and stock only change places on the borrowed things, once the inkwell has been tried
  // there. And once she's mixing on those, she doesn't mix for her own again.
  is_same_additive = last.step.setup.sample is none
    or last.step.setup.sample?.additive == step.setup.sample?.additive
  may_mix = if own_tools(step.setup) == 0 {
    is_same_additive or has_tried_alone(trials)
  } else {
    is_same_additive and not is_mixing_on_borrowed(trials)
  }

  is_mixing = may_mix and is_next_mix(step, trials, step.setup)
  is_before_cure(step, trials) and (is_borrowing or is_inkwell_tried or is_mixing)
}

// A mix that shortens the search on this pen and paper, however it comes out.
spec fn is_next_mix(step: Step, trials: [Trial], bench: Setup) -> Bool {
  mix = step.setup.sample else return false
  low = low_end(trials, bench.pen, bench.paper, mix.additive)
  high = high_end(trials, bench.pen, bench.paper, mix.additive)
  step.setup.has_tools_of(bench) and changes_ink(step, trials) and shortens(share(mix), low, high)
}

pub spec fn shortens(tried: Int, low: Int, high: Int) -> Bool {
  low < tried < high
    and tried <= 6666
    and mixes_left(tried, high) < mixes_left(low, high)
    and mixes_left(low, tried) < mixes_left(low, high)
}

// The most trials that can follow before a retest. The 92 is trial 1, the check and
// `left_in_search`.
pub spec fn trials_left(trials: [Trial]) -> Int {
  if trials.is_empty() { return 92 }
  if latest_clean(trials) is some(good) { return left_after_clean(good, trials) }

  // A check can come out too thick or too thin, and until a stroke is clean, it may be yet to come.
  if check_due(trials) is some(step) {
    return 1 + max(
      left_in_search(trials + [Trial { step, look: :dry }]),
      left_in_search(trials + [Trial { step, look: :pale }]),
    )
  }

  left_in_search(trials) + one_if(not has_clean(trials))
}

// The 90 is 2 for borrowing, 63 for the searches with her own things, and 25 on the borrowed ones.
spec fn left_in_search(trials: [Trial]) -> Int {
  claim 6 <= result <= 90

  last = trials.last() else return 90

  // There's a search with each additive, the stroke from the inkwell, and putting her things back,
  // which come to 9 + 9 + 1 + 6.
  on_borrowed = search_left(trials, :borrowed, :borrowed, :water)
    + search_left(trials, :borrowed, :borrowed, :stock)
    + one_if(not has_tried_alone(trials))
    + 6
  if is_mixing_on_borrowed(trials) { return on_borrowed }
  own_searches = if last.step.setup.sample is some(mix) {
    own_searches_left(trials, mix.additive)
  } else {
    63
  }

  own_tools(last.step.setup) + own_searches + on_borrowed
}

// Each of these mixes may be followed by borrowing whatever was her own. So these come to
// 3 × 9 + 2 × 9 + 2 × 9, or 63, at most.
spec fn own_searches_left(trials: [Trial], additive: Additive) -> Int {
  3 * search_left(trials, :own, :own, additive)
    + 2 * search_left(trials, :borrowed, :own, additive)
    + 2 * search_left(trials, :own, :borrowed, additive)
}

spec fn search_left(trials: [Trial], pen: Source, paper: Source, additive: Additive) -> Int {
  opaque

  claim 0 <= result <= 9

  mixes_left(low_end(trials, pen, paper, additive), high_end(trials, pen, paper, additive))
}

// A search has four rungs to climb. After it overshoots, each mix takes a third off its range.
pub spec fn mixes_left(low: Int, high: Int) -> Int {
  claim 0 <= result <= 9

  if high == 10_000 {
    if low > 6336 {
      0
    } else if low > 4670 {
      6
    } else if low > 3003 {
      7
    } else if low > 1336 {
      8
    } else {
      9
    }
  } else {
    gap = high - low
    if gap < 330 {
      0
    } else if gap < 494 {
      1
    } else if gap < 740 {
      2
    } else if gap < 1109 {
      3
    } else if gap < 1663 {
      4
    } else if gap < 2494 {
      5
    } else if gap < 3740 {
      6
    } else if gap < 5609 {
      7
    } else {
      8
    }
  }
}

// The strongest sample that fell short.
pub spec fn low_end(trials: [Trial], pen: Source, paper: Source, additive: Additive) -> Int {
  claim result >= 0
  claim every trial in trials {
    (falls_short(trial, Setup { pen, paper, sample: none }, additive) else 0) <= result
  }

  last = trials.last() else return 0
  max(
    low_end(trials[..trials.size - 1], pen, paper, additive),
    falls_short(last, Setup { pen, paper, sample: none }, additive) else 0,
  )
}

// The weakest that overshot, or the whole dish if none has.
pub spec fn high_end(trials: [Trial], pen: Source, paper: Source, additive: Additive) -> Int {
  claim result <= 10_000
  claim every trial in trials {
    (overshoots(trial, Setup { pen, paper, sample: none }, additive) else 10_000) >= result
  }

  claim if is_in_range(trials) { result <= 6666 or result == 10_000 }

  last = trials.last() else return 10_000
  min(
    high_end(trials[..trials.size - 1], pen, paper, additive),
    overshoots(last, Setup { pen, paper, sample: none }, additive) else 10_000,
  )
}

// Each trial that's progress leaves fewer to follow.
pub proof fn counts_down(trials: [Trial], trial: Trial) {
  require is_in_range(trials) and is_progress(trial.step, trials)
  require not has_retest(trials + [trial])
  claim is_in_range(trials + [trial])
  claim 0 <= trials_left(trials + [trial]) < trials_left(trials)

  if trials.is_empty() or latest_clean(trials) is not none { return }
  if check_due(trials) is not none {
    goes_by_lean(trials, trial, if trial.look.lean == :too_thick { :dry } else { :pale })
  } else {
    searching_counts_down(trials, trial)
    if trial.look == :clean {
      check_counts_down(trials, trial, :dry)
      check_counts_down(trials, trial, :pale)
    }
  }
}
