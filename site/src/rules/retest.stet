// Which bad strokes are written again before the ink is given up.
//
// A topped-up sample isn't quite what the notebook says. So if a search with the borrowed pen and
// paper runs out between a too thick sample and a too thin one, it may have stepped over the right
// mix. Each of the two that was topped up is mixed afresh for a retest, whose answer replaces its
// own.
import ./check { is_topped_up, is_trusted }
import ./dilution { additive_for, falls_short, overshoots, share }
import ./notebook { Trial }
import ./setup { ink_alone }

pub fn has_retest(trials: [Trial]) -> Bool { trials.any(trial => trial.step.is_retest) }

// Only a topped-up sample's answer is replaced, by a retest of its mix with its pen and paper.
pub spec fn is_replaced(trials: [Trial], at: Int) -> Bool {
  trials.get(at) is some(trial)
    and not is_trusted(trial.step, trials[..at])
    and any other in trials {
      other.step.is_retest and other.step.setup.writes_like(trial.step.setup)
    }
}

// With the borrowed pen and paper, this is the strongest sample that needed more of its additive
// while another had too much, or the weakest that had too much while another needed more.
spec fn is_end(trials: [Trial], at: Int) -> Bool {
  mix = trials.get(at)?.step.setup.sample else return false
  is_low_end = falls_short(trials[at], ink_alone, mix.additive) is not none
    and any other in 0..trials.size {
      not is_replaced(trials, other)
        and overshoots(trials[other], ink_alone, mix.additive) is not none
    }
    and every other in 0..trials.size {
      is_replaced(trials, other)
        or (falls_short(trials[other], ink_alone, mix.additive) else 0) <= share(mix)
    }

  is_high_end = overshoots(trials[at], ink_alone, mix.additive) is not none
    and any other in 0..trials.size {
      not is_replaced(trials, other)
        and falls_short(trials[other], ink_alone, mix.additive) is not none
    }
    and every other in 0..trials.size {
      is_replaced(trials, other)
        or (overshoots(trials[other], ink_alone, mix.additive) else 10_000) >= share(mix)
    }

  not is_replaced(trials, at) and (is_low_end or is_high_end)
}

pub spec fn is_topped_up_end(trials: [Trial], at: Int) -> Bool {
  is_end(trials, at) and not is_trusted(trials[at].step, trials[..at])
}

// Of all those, this has the least water or stock.
pub spec fn is_due(trials: [Trial], at: Int) -> Bool {
  mix = trials.get(at)?.step.setup.sample else return false
  is_topped_up_end(trials, at) and every other in 0..trials.size {
    if is_topped_up_end(trials, other) and trials[other].step.setup.sample is some(its) {
      share(mix) <= share(its)
    }
  }
}

// The retest whose answer replaces a trial's.
pub fn replaced_by(trials: [Trial], at: Size) -> Size? {
  require at < trials.size
  claim (result is not none) == is_replaced(trials, at)

  setup = trials[at].step.setup
  retest_at = try trials.find_where(it => it.step.is_retest and it.step.setup.writes_like(setup))
  if is_topped_up(trials[at].step, trials[..at]) { retest_at } else { none }
}

// The trials that a search goes by, which are those whose answers haven't been replaced.
pub fn unreplaced(trials: [Trial]) -> List<Trial> {
  claim every at in 0..trials.size { is_replaced(trials, at) or result.has(trials[at]) }
  claim every trial in result {
    any at in 0..trials.size { trials[at] == trial and not is_replaced(trials, at) }
  }

  claim if not has_retest(trials) { result == trials }

  var kept = List<Trial>()
  for at, trial in trials {
    if replaced_by(trials, at) is none { kept.push(trial) }
  }

  kept
}

// A replaced answer leaves its retest's in its place, so a mix that has failed isn't tried as a new
// one.
pub proof fn keeps_each_mix(trials: [Trial], at: Size) {
  require at < trials.size
  claim any kept in 0..trials.size {
    not is_replaced(trials, kept)
      and trials[kept].step.setup.writes_like(trials[at].step.setup)
      and (kept == at or is_trusted(trials[kept].step, trials[..kept]))
  }
}

// The trial to retest, once the searches have run out. The one with less water or stock goes first.
pub fn due_at(trials: [Trial]) -> Size? {
  claim if result is some(at) {
    is_due(trials, at)
  } else {
    every at in 0..trials.size { not is_topped_up_end(trials, at) }
  }

  var weakest: (Size, Int)? = none
  for at in 0..trials.size {
    invariant if weakest is some((best, least)) {
      best < at and topped_up_end(trials, best) == least
    }

    invariant every other in 0..at {
      if topped_up_end(trials, other) is some(end) { weakest is some((_, least)) and least <= end }
    }

    tried = topped_up_end(trials, at) else continue
    if weakest is not some((_, least)) or tried < least { weakest = (at, tried) }
  }

  weakest?.0
}

// The share of a trial's sample, if that was topped up and is one of the two that its search lies
// between.
fn topped_up_end(trials: [Trial], at: Size) -> Int? {
  require at < trials.size
  claim (result is not none) == is_topped_up_end(trials, at)
  claim if result is some(end) {
    trials[at].step.setup.sample is some(mix) and end == share(mix)
  }

  trial = trials[at]
  (mix, lean) = (try trial.step.setup.sample, try trial.look.lean)
  if not trial.step.setup.has_tools_of(ink_alone) { return none }
  if not is_topped_up(trial.step, trials[..at]) or replaced_by(trials, at) is not none {
    return none
  }

  left = dilution.bracket(unreplaced(trials), ink_alone, mix.additive)
  high = try left.high
  end = if additive_for(lean) == mix.additive { left.low } else { high }
  if left.has_fallen_short() and share(mix) == end { end } else { none }
}
