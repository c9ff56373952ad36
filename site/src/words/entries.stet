// The notebook's trials, as rows to read.
import fields
import ../rules/look { Look }
import ../rules/notebook { Step, Trial }
import ./names { choice_of }

// `changed` names the column that differs from the trial in `compared_with`.
pub data Entry {
  number: Int,
  look: Look,
  ink: Text,
  pen: Text,
  paper: Text,
  changed: Text,
  compared_with: Text,
  poured: Text,
}

pub Entry is fields.Fields

pub fn entries(trials: [Trial]) -> List<Entry> {
  List.filled_by(trials.size, at => {
    step = trials[at].step
    Entry {
      number: at + 1,
      look: trials[at].look,
      ink: choice_of(step.setup, :ink),
      pen: choice_of(step.setup, :pen),
      paper: choice_of(step.setup, :paper),
      changed: step.change_in(trials)?.name else "",
      compared_with: if step.from is some(from) { "Trial {from + 1}" } else { "—" },
      poured: poured(step),
    }
  })
}

fn poured(step: Step) -> Text {
  sample = step.setup.sample else return "—"
  match step.pour {
    :nothing => "—"
    :more_ink(drops) => "+{drops} ink"
    :more_additive(drops) => "+{drops} {sample.additive.name}"
    :fresh(mix) => "Fresh: {mix.ink} ink, {mix.added} {mix.additive.name}"
  }
}
