// Puts an ending into words.
import ../rules/finding { Finding }
import ../rules/giving_up { stops_short }
import ../rules/mix { Additive, Mix }
import ../rules/notebook { Trial }
import ../rules/setup { Respect }

fn blamed(finding: Finding, is_blamed: Bool) -> List<Respect> {
  Respect.all.filter(respect => finding.faults.any(it => it.respect == respect) == is_blamed)
}

pub fn listed(respects: [Respect]) -> Text {
  match respects.map(respect => respect.name) {
    [only] => only
    [first, second] => "{first} and {second}"
    else => "ink, pen and paper"
  }
}

pub fn headline(finding: Finding) -> Text {
  culprits = blamed(finding, true)
  if culprits.is_empty() { "Nothing needs mending" } else { "It's your {listed(culprits)}" }
}

pub fn acquittal(finding: Finding) -> Text {
  cleared = blamed(finding, false)
  if cleared.is_empty() { return "Each of the three spoiled a stroke by itself." }
  "Trial {finding.clean_at + 1} came out clean with your own {listed(cleared)}."
}

// How to bring the rest of her ink to where the thinned jar has ended up.
pub fn old_ink(dose: Mix?) -> Text {
  thinning = "If you used the thinned jar, your old ink is still dried down. To make more, mix one part of your old ink with two of water."
  mix = dose else return thinning
  added = "{mix.added.with_noun("part", "parts")} of {mix.additive.name}"
  "{thinning} Then add {added} to every {mix.ink} of the thinned ink."
}

// Why the page gives up. A clean stroke can only be here if it failed its check.
pub fn reason_to_give_up(trials: [Trial]) -> Text {
  outcome = if trials.any(trial => trial.look == :clean) {
    "One topped-up sample wrote cleanly, but failed its check. No other wrote cleanly"
  } else {
    "No sample wrote cleanly"
  }

  stops = Additive.all.filter(additive => stops_short(trials, additive))
  cause = if stops.is_empty() {
    "Its gum"
  } else {
    "{stops.map(additive => where_it_stopped(additive)).join(" ")} Failing that, the ink's gum"
  }

  "{outcome}, even with a good pen on good paper. {cause} may have spoiled, or its soot clumped. If a stroke was hard to judge, look at it again."
}

table where_it_stopped(additive: Additive) -> Text {
  :water => "A sample with two parts of water to one of ink was still too thick with those, and this page mixes no further. The ink may only have dried down."
  :stock => "A sample with two parts of stock to one of ink was still too thin with those, and this page mixes no further. The bottle itself may be too thin."
}
