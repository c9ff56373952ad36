import ./look { Look }
import ./mix { Drops, Mix }
import ./notebook { Notebook }
import ./plan

pub fn watered(ink: Drops, added: Drops) -> Mix { Mix { ink, added, additive: :water } }

pub fn stocked(ink: Drops, added: Drops) -> Mix { Mix { ink, added, additive: :stock } }

// Returns false if the trials are over.
pub fn answer(edit notebook: Notebook, look: Look) -> Bool {
  :write(step) = plan.next(notebook) else return false
  notebook.record(step, look)
  true
}

pub fn after(looks: [Look]) -> Notebook {
  var notebook = Notebook()
  for look in looks {
    if not answer(edit notebook, look) { panic("the trials were over before the answers") }
  }

  notebook
}
