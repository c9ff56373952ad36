// Puts the cure into words.
import ../rules/cure { Cure }
import ../rules/finding { Fault }
import ../rules/notebook { Step, Trial }
import ../rules/setup { Respect, Setup, most_tries }
import ./amounts { dose_done }
import ./names { whose }
import ./remedies { Remedy }
import ./verdict

// Such as "the mended pen".
pub fn tool_of(setup: Setup, tool: Respect) -> Text { "{whose(setup.source_of(tool))} {tool.name}" }

// The heading and the reason for a trial that tests a remedy.
pub fn purpose(step: Step, from: Size, changed: Respect) -> (Text, Text) {
  if step.setup.dose is some(dose) {
    return (
      "Try the mixed inkwell",
      "{dose_done(dose)} Trial {from + 1} came out clean with a sample of that mix. If this one is clean too, your ink is cured.",
    )
  }

  source = step.setup.source_of(changed)
  (
    if source is :mended(_) {
      "Try the mended {changed.name}"
    } else {
      "Try another {if changed == :pen { "pen" } else { "sheet" }}"
    },
    "Trial {from + 1} came out clean with the borrowed {changed.name}. If this one is clean too, your {changed.name} is cured. This is try {source.tries()} of {most_tries}.",
  )
}

// The remedy for the latest mark that a faulty pen or paper has left.
pub fn remedy_for(fault: Fault, trials: [Trial]) -> Remedy {
  look = trials[cure.failed_try_at(fault.respect, trials) else fault.at].look
  if fault.respect == :pen { remedies.for_pen(look) } else { remedies.for_paper(look) }
}

// What's cured, and what's left.
pub fn standing(so_far: Cure) -> Text {
  cured = so_far.finding.faults.map(fault => fault.respect).filter(it => not so_far.left.has(it))
  done = match cured.size {
    0 => "Nothing is cured yet."
    1 => "Your {cured[0].name} is cured."
    else => "Your {verdict.listed(cured)} are cured."
  }

  if so_far.left.is_empty() { return "{done} Nothing is left to do." }
  "{done} Left to cure: {so_far.left.map(it => "your {it.name}").join(", then ")}."
}

// How the last trial came out, if it was a try.
pub fn last_try(trials: [Trial]) -> Text? {
  last = try trials.last()
  tool = try cure.tried_in(last.step, trials)
  if tool == :ink { return none }
  outcome = "Trial {trials.size} came out {last.look.name} with {tool_of(last.step.setup, tool)}."
  left = most_tries - last.step.setup.source_of(tool).tries()
  if last.look == :clean or left == 0 { return outcome }
  "{outcome} You have {left.with_noun("try", "tries")} left."
}
