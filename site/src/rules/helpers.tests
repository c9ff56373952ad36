import ./look { Look }
import ./mix { Drops, Mix }
import ./notebook { Notebook }
import ./plan

pub fn watered(ink: Drops, added: Drops) -> Mix { Mix { ink, added, additive: :water } }

pub fn stocked(ink: Drops, added: Drops) -> Mix { Mix { ink, added, additive: :stock } }

pub fn after(looks: [Look]) -> Notebook {
  var notebook = Notebook()
  for look in looks {
    if not plan.answer(edit notebook, look) { panic("the trials were over before the answers") }
  }

  notebook
}
