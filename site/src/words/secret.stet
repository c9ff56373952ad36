// Tells her what was wrong with the practice desk, and how well she read its strokes.
import ../rules/notebook { Trial }
import ../rules/setup { Respect }
import ../rules/trouble { Trouble }

pub fn disclosure(trouble: Trouble) -> Text {
  culprits = trouble.culprits().map(respect => culprit(trouble, respect))
  "This desk had {culprits.join(" and ")}."
}

fn culprit(trouble: Trouble, respect: Respect) -> Text {
  match respect {
    :ink => "ink that was too {if trouble.best_thinness > 0 { "thick" } else { "thin" }}"
    :pen => "a faulty pen"
    :paper => "faulty paper"
  }
}

pub fn marking(trouble: Trouble, trials: [Trial]) -> Text {
  var slips = List<Text>()
  for at, trial in trials {
    actual = trouble.look_of(trial.step.setup)
    if actual != trial.look {
      slips.push("Trial {at + 1} was {actual.name}, and you called it {trial.look.name}.")
    }
  }

  if slips.is_empty() { "You read every stroke correctly." } else { slips.join(" ") }
}
