// Tries every run of the plan's model, and prints the most trials that one can take.
import /site/src/rules/look { Look }
import ./sketch { Memo, Sketch, kind_of }

const every_look = Look.all.filter(look => look != :clean)
const kinds = every_look.filter(look => kind_of(look) == look)

fn most_trials(from: Sketch, looks: [Look], edit memo: Memo, edit known: Map<u64, u8>) -> Int {
  fingerprint = from.fingerprint()
  if known.get(fingerprint) is some(count) { return count }

  choices = from.choices(edit memo)
  retesting = if choices.is_empty() { from.most_from_retest(edit memo) } else { 0 }

  // Any last stroke may be clean, and sketch.tests checks how many can follow that.
  var most = if retesting > 0 { retesting + 4 } else { 0 }
  for setup in choices {
    most = max(most, 1 + if from.unmixed is none { 5 } else { 4 })
    for look in looks {
      var later = copy from
      later.record(edit memo, setup, look)
      most = max(most, 1 + most_trials(later, kinds, edit memo, edit known))
    }
  }

  known[fingerprint] = u8(most)
  most
}

fn main() -> u8 {
  var memo = Memo {}, known = Map<u64, u8>()

  // The model leaves out the one check.
  most = 1 + most_trials(Sketch(), every_look, edit memo, edit known)
  Console.print("No run has more than {most} trials. The model has {known.size} states.")

  // README.md gives this number, and giving_up.tests plays a run of one fewer on the page.
  if most == 76 { 0 } else { 1 }
}
