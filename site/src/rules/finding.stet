// What the trials show once a stroke has come out clean.
import ./check { counts_as_clean, is_trusted }
import ./countdown { is_untested }
import ./notebook { Trial }
import ./setup { Respect }

// `at` is a trial that was just like the clean one but for the apprentice's own ink, pen or paper,
// and that came out badly.
pub data Fault { respect: Respect, at: Size }

// There are no faults if the clean stroke was written with all her own things.
pub data Finding { clean_at: Size, faults: List<Fault> }

pub type Evidence = complete(Finding) | untested(Respect)

// The ink comes last, so that the dish is finished with before the pen goes back to the inkwell.
const order_of_return = [Respect.pen, :paper, :ink]

// Looks for proof that each change behind a clean stroke was needed. If there's none yet for one of
// them, it says which of her own things to try again.
pub fn weigh(trials: [Trial], clean_at: Size) -> Evidence {
  require clean_at < trials.size and counts_as_clean(trials, clean_at)
  claim match result {
    :complete(finding) => finding.clean_at == clean_at and is_fair(finding, trials)
    :untested(respect) => is_untested(respect, trials[clean_at].step.setup, trials)
  }

  good = trials[clean_at].step.setup
  var faults = List<Fault>()
  for respect in order_of_return {
    if good.is_own(respect) { continue }
    restored = good.with_own(respect)
    at = trials.find_where(trial => trial.look != :clean and trial.step.setup.writes_like(restored))
    faults.push(Fault { respect, at: at else return :untested(respect) })
  }

  :complete(Finding { clean_at, faults })
}

// Nothing is blamed without a bad stroke that differs from the clean one in that thing alone, and
// nothing is cleared unless the clean stroke was written with it. That stroke's sample, if it had
// one, was never topped up.
pub spec fn is_fair(finding: Finding, trials: [Trial]) -> Bool {
  clean = trials.get(finding.clean_at) else return false
  is_blame_earned = every fault in finding.faults {
    trials.get(fault.at) is some(bad)
      and bad.look != :clean
      and bad.step.setup.is_own(fault.respect)
      and bad.step.setup.sole_difference(clean.step.setup) == fault.respect
  }

  is_rest_cleared = every respect: Respect {
    clean.step.setup.is_own(respect) or any fault in finding.faults { fault.respect == respect }
  }

  is_sound = clean.look == :clean and is_trusted(clean.step, trials[..finding.clean_at])
  is_sound and is_blame_earned and is_rest_cleared
}
