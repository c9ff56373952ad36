// Puts a finding into words.
import ../rules/finding { Finding }
import ../rules/setup { Respect }

fn blamed(finding: Finding, is_blamed: Bool) -> List<Respect> {
  Respect.all.filter(respect => finding.faults.any(it => it.respect == respect) == is_blamed)
}

fn listed(respects: [Respect]) -> Text {
  match respects.map(respect => respect.name) {
    [only] => only
    [first, second] => "{first} and {second}"
    else => "ink, pen and paper"
  }
}

pub fn headline(finding: Finding) -> Text {
  culprits = blamed(finding, true)
  if culprits.is_empty() { "Nothing needs mending" } else { "It's your {listed(culprits)}" }
}

pub fn acquittal(finding: Finding) -> Text {
  cleared = blamed(finding, false)
  if cleared.is_empty() { return "Each of the three spoiled a stroke by itself." }
  "Trial {finding.clean_at + 1} came out clean with your own {listed(cleared)}."
}
