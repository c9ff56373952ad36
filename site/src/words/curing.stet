// Puts the cure into words.
import ../rules/cure { Cure }
import ../rules/finding { Fault, Finding }
import ../rules/notebook { Step, Trial }
import ../rules/setup { Respect, Setup, most_tries }
import ./amounts { dose_done }
import ./names { whose }
import ./remedies { Remedy }
import ./verdict

fn another(tool: Respect) -> Str {
  if tool == :pen { "another pen" } else { "another sheet" }
}

// The heading and the reason for a trial that tests a remedy.
pub fn purpose(step: Step, from: Size, changed: Respect) -> (Text, Text) {
  if step.setup.dose is some(dose) {
    return (
      "Try the mixed inkwell",
      "{dose_done(dose)} Trial {from + 1} came out clean with a sample of that mix. If this one is clean too, your ink is cured.",
    )
  }

  source = step.setup.source_of(changed)
  (
    if source is :mended(_) { "Try the mended {changed.name}" } else { "Try {another(changed)}" },
    "Trial {from + 1} came out clean with the borrowed {changed.name}. If this one is clean too, your {changed.name} is cured. This is try {source.tries()} of {most_tries}.",
  )
}

// The remedy for the latest mark that a faulty pen or paper has left.
pub fn remedy_for(fault: Fault, trials: [Trial]) -> Remedy {
  look = trials[cure.failed_try_at(fault.respect, trials) else fault.at].look
  if fault.respect == :pen { remedies.for_pen(look) } else { remedies.for_paper(look) }
}

// What's cured, and what's left.
pub fn standing(so_far: Cure) -> Text {
  cured = so_far.finding.faults.map(fault => fault.respect).filter(it => not so_far.left.has(it))
  done = match cured.size {
    0 => "Nothing is cured yet."
    1 => "Your {cured[0].name} is cured."
    else => "Your {verdict.listed(cured)} are cured."
  }

  if so_far.left.is_empty() { return "{done} Nothing is left to do." }
  "{done} Left to cure: {so_far.left.map(it => "your {it.name}").join(", then ")}."
}

// How the last trial came out, if it tested a remedy.
pub fn last_outcome(trials: [Trial]) -> Text? {
  last = try trials.last()
  tried = try cure.tried_in(last.step, trials)
  outcome = "Trial {trials.size} came out {last.look.name}"
  if tried == :ink { return "{outcome} from the mixed inkwell." }
  source = last.step.setup.source_of(tried)
  sentence = "{outcome} with {whose(source)} {tried.name}."
  if last.look == :clean { return sentence }
  left = most_tries - source.tries()
  "{sentence} You have {if left == 0 { "no tries" } else { left.with_noun("try", "tries") }} left."
}

// All that she did, in order.
pub fn deeds(finding: Finding, trials: [Trial]) -> List<Text> {
  var done = List<Text>()
  for fault in finding.faults {
    for at, trial in trials {
      if cure.tried_in(trial.step, trials) != fault.respect { continue }
      done.push(
        "{deed(fault, trial.step.setup, trials[..at])} Trial {at + 1} came out {trial.look.name}."
      )
    }
  }

  done
}

fn deed(fault: Fault, setup: Setup, earlier: [Trial]) -> Text {
  if setup.dose is some(dose) { return dose_done(dose) }
  if setup.source_of(fault.respect) is :another(_) { return "You took {another(fault.respect)}." }
  "You mended the {fault.respect.name}: {remedy_for(fault, earlier).title.lower_ascii()}."
}
