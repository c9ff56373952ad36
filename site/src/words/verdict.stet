// Puts an ending into words.
import ../rules/finding { Finding }
import ../rules/notebook { Trial }
import ../rules/setup { Respect }

fn blamed(finding: Finding, is_blamed: Bool) -> List<Respect> {
  Respect.all.filter(respect => finding.faults.any(it => it.respect == respect) == is_blamed)
}

fn listed(respects: [Respect]) -> Text {
  match respects.map(respect => respect.name) {
    [only] => only
    [first, second] => "{first} and {second}"
    else => "ink, pen and paper"
  }
}

pub fn headline(finding: Finding) -> Text {
  culprits = blamed(finding, true)
  if culprits.is_empty() { "Nothing needs mending" } else { "It's your {listed(culprits)}" }
}

pub fn acquittal(finding: Finding) -> Text {
  cleared = blamed(finding, false)
  if cleared.is_empty() { return "Each of the three spoiled a stroke by itself." }
  "Trial {finding.clean_at + 1} came out clean with your own {listed(cleared)}."
}

// Why the page gives up. A clean stroke can only be here if it failed its check.
pub fn reason_to_give_up(trials: [Trial]) -> Text {
  outcome = if trials.any(trial => trial.look == :clean) {
    "One topped-up sample wrote cleanly, but failed its check. No other did"
  } else {
    "No sample wrote cleanly"
  }

  "{outcome}, even with a good pen on good paper. Its gum may have spoiled, or its soot clumped. If a stroke was hard to judge, look at it again."
}
