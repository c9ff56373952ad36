// Which bad strokes are written again before the ink is given up.
//
// A topped-up sample isn't quite what the notebook says. So if a search with the borrowed pen and
// paper runs out between a too thick sample and a too thin one, it may have stepped over the right
// mix. Each of the two that was topped up is mixed afresh for a retest, whose answer replaces its
// own.
import ./check { is_topped_up }
import ./dilution { cure_for, share }
import ./notebook { Trial }
import ./setup { ink_alone }

pub fn has_retest(trials: [Trial]) -> Bool { trials.any(trial => trial.step.is_retest) }

// The retest whose answer replaces a trial's.
pub fn replaced_by(trials: [Trial], at: Size) -> Size? {
  require at < trials.size

  setup = trials[at].step.setup
  retest_at = try trials.find_where(it => it.step.is_retest and it.step.setup.writes_like(setup))
  if is_topped_up(trials[at].step, trials[..at]) { retest_at } else { none }
}

// The trials that a search goes by, which are those whose answers haven't been replaced.
pub fn standing(trials: [Trial]) -> List<Trial> {
  var kept = List<Trial>()
  for at, trial in trials {
    if replaced_by(trials, at) is none { kept.push(trial) }
  }

  kept
}

// The trial to retest, once the searches have run out. The one with less water or stock goes first.
pub fn due_at(trials: [Trial]) -> Size? {
  var weakest: (Size, Int)? = none
  for at in 0..trials.size {
    tried = topped_up_end(trials, at) else continue
    if weakest is not some((_, least)) or tried < least { weakest = (at, tried) }
  }

  weakest?.0
}

// The share of a trial's sample, if that was topped up and is one of the two that its search lies
// between.
fn topped_up_end(trials: [Trial], at: Size) -> Int? {
  require at < trials.size

  trial = trials[at]
  (mix, lean) = (try trial.step.setup.sample, try trial.look.lean)
  if not trial.step.setup.has_tools_of(ink_alone) { return none }
  if not is_topped_up(trial.step, trials[..at]) or replaced_by(trials, at) is not none {
    return none
  }

  left = dilution.bracket(standing(trials), ink_alone, mix.additive)
  high = try left.high
  end = if cure_for(lean) == mix.additive { left.low } else { high }
  if left.has_fallen_short() and share(mix) == end { end } else { none }
}
