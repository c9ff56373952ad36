// The history of the search for a mix, for the page to draw.
import ./check
import ./dilution { Bracket }
import ./look { Look }
import ./mix { Additive, Mix }
import ./notebook { Step, Trial }
import ./retest

// `left` is the range that was still open when this mix was chosen. It has no look until it's
// written.
pub data Attempt {
  number: Int,
  mix: Mix,
  left: Bracket,
  look: Look?,
  is_topped_up: Bool,
  replaced_by: Size? = none,
}

// The attempts that were made with one additive.
pub data Search { key additive: Additive, attempts: List<Attempt> }

// Water and stock have a search each, in the order that they were first tried.
pub fn searches(trials: [Trial], planned: Step?) -> List<Search> {
  var by_additive = Map<Additive, List<Attempt>>()
  for made in attempts(trials, planned) {
    by_additive.get_or_insert(made.mix.additive, []).push(made)
  }

  by_additive.map((additive, made) => Search { additive, attempts: made })
}

// The trials that tried a new mix, or checked or retested one, along with the planned step if that
// does too.
fn attempts(trials: [Trial], planned: Step?) -> List<Attempt> {
  var found = List<Attempt>()
  for at, trial in trials {
    if attempt(trials[..at], trial.step, trial.look) is some(made) {
      found.push(Attempt { ..made, replaced_by: retest.replaced_by(trials, at) })
    }
  }

  if planned is some(step) and attempt(trials, step, none) is some(made) { found.push(made) }
  found
}

fn attempt(earlier: [Trial], step: Step, look: Look?) -> Attempt? {
  mix = try step.setup.sample
  if step.change_in(earlier) != :ink { return none }

  // A retest opens its own mix again.
  others = retest.unreplaced(earlier).filter(trial => trial.step.setup != step.setup)
  left = dilution.bracket(others, step.setup, mix.additive)
  Attempt {
    number: earlier.size + 1,
    mix,
    left,
    look,
    is_topped_up: check.is_topped_up(step, earlier),
  }
}
