// The count of the trials from the first retest on. A retest can widen a search's range again, so
// this goes by the fresh samples alone.
part of countdown

// From the first retest on, each trial is a fresh sample on the borrowed things. It replaces an
// answer, or narrows what the fresh samples have left.
spec fn is_retesting(step: Step, trials: [Trial]) -> Bool {
  mix = step.setup.sample else return false
  replaces_an_answer = any at in 0..trials.size {
    is_replaceable(trials, at) and trials[at].step.setup == step.setup
  }

  step.pour is :fresh(_)
    and share(mix) <= 6666
    and step.setup.has_tools_of(ink_alone)
    and changes_ink(step, trials)
    and has_tried_alone(trials)
    and if step.is_retest { replaces_an_answer } else { is_narrowing(step, trials) }
}

// So the mixing stays on the borrowed things until a stroke is clean, and no check is needed.
pub spec fn stays_on_borrowed(trials: [Trial]) -> Bool {
  if has_retest(trials) and latest_clean(trials) is none {
    is_mixing_on_borrowed(trials) and has_tried_alone(trials) and check_due(trials) is none
  }
}

spec fn is_replaceable(trials: [Trial], at: Int) -> Bool {
  trials.get(at) is some(trial)
    and not is_trusted(trial.step, trials[..at])
    and not is_replaced(trials, at)
}

spec fn is_narrowing(step: Step, trials: [Trial]) -> Bool {
  mix = step.setup.sample else return false
  (low, high) = fresh_ends(trials, step.setup.pen, step.setup.paper, mix.additive)
  narrows(share(mix), low, high)
}

// A new mix is at least a third of the finest step from each end of its range.
pub spec fn narrows(tried: Int, low: Int, high: Int) -> Bool {
  low + 110 <= tried <= min(high - 110, 6666)
}

// No retest replaces a fresh sample's answer, so what those rule out stays ruled out.
spec fn fresh_ends(trials: [Trial], pen: Source, paper: Source, additive: Additive) -> (Int, Int) {
  bench = Setup { pen, paper, sample: none }
  last = trials.last() else return (0, 10_000)
  (low, high) = fresh_ends(trials[..trials.size - 1], pen, paper, additive)
  if last.step.pour is not :fresh(_) { return (low, high) }
  (
    max(low, falls_short(last, bench, additive) else 0),
    min(high, overshoots(last, bench, additive) else 10_000),
  )
}

// The most trials that can follow. That's a retest for each topped-up sample, the mixes that can
// narrow each search, and putting her things back. The last three terms come to 126 at most.
spec fn left_after_retest(trials: [Trial]) -> Int {
  if latest_clean(trials) is some(good) { return left_after_clean(good, trials) }
  replaceable(trials, trials.size) + room_left(trials, :water) + room_left(trials, :stock) + 6
}

// How many of the first trials have an answer that a retest could yet replace.
spec fn replaceable(trials: [Trial], count: Int) -> Int {
  claim 0 <= result <= max(count, 0)

  if count <= 0 {
    0
  } else {
    replaceable(trials, count - 1) + one_if(is_replaceable(trials, count - 1))
  }
}

// How many more mixes can narrow a search. Each takes at least 110 off a range of 6666, so that's
// 60 at most.
spec fn room_left(trials: [Trial], additive: Additive) -> Int {
  opaque

  claim 0 <= result <= 60

  (low, high) = fresh_ends(trials, :borrowed, :borrowed, additive)
  max(min(high - 110, 6666) - max(low, 0), 0) / 110
}

// Each trial that's progress leaves fewer to follow. The last claim joins this count to the one
// before a retest.
proof fn retesting_counts_down(trials: [Trial], trial: Trial) {
  require is_in_range(trials) and is_progress(trial.step, trials) and stays_on_borrowed(trials)
  require has_retest(trials + [trial])
  claim is_in_range(trials + [trial]) and stays_on_borrowed(trials + [trial])
  claim 0 <= left_after_retest(trials + [trial]) < left_after_retest(trials)
  claim has_retest(trials)
    or (trials_left(trials) >= 6 and left_after_retest(trials) <= trials.size + 126)

  if latest_clean(trials) is none {
    replaces_for_good(trials, trial, trials.size)
    room_shrinks(trials, trial, :water)
    room_shrinks(trials, trial, :stock)
  }
}
