// Tries every run of the plan's model, and prints the most trials that one can take.
import /site/src/rules/look { Look }
import /site/src/rules/sketch { Mixes, Sketch, kind_of }

const every_look = Look.all.filter(look => look != :clean)
const kinds = every_look.filter(look => kind_of(look) == look)

fn most_trials(from: Sketch, looks: [Look], edit mixes: Mixes, edit known: Map<u64, u8>) -> Int {
  fingerprint = from.fingerprint()
  if known.get(fingerprint) is some(count) { return count }

  var most = 0
  for setup in from.choices(edit mixes) {
    // The stroke may be clean, and sketch.tests checks how many can follow that.
    most = max(most, 1 + if from.unmixed is none { 5 } else { 4 })
    for look in looks {
      var later = copy from
      later.record(edit mixes, setup, look)
      most = max(most, 1 + most_trials(later, kinds, edit mixes, edit known))
    }
  }

  known[fingerprint] = u8(most)
  most
}

fn main() -> u8 {
  var mixes: Mixes = Map(), known = Map<u64, u8>()

  // The model leaves out the one check.
  most = 1 + most_trials(Sketch(), every_look, edit mixes, edit known)
  Console.print("The longest run has {most} trials. The model has {known.size} states.")

  // README.md gives this number, and giving_up.tests plays such a run on the page.
  if most == 51 { 0 } else { 1 }
}
