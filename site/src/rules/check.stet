// Which clean strokes can be trusted.
//
// A pen takes ink from the dish that nobody can count, so once a sample has been topped up, its
// proportions aren't quite those in the notebook.
import ./notebook { Step, Trial }

// The sample was mixed afresh for this step or an earlier one, and nothing has been poured since.
pub spec fn is_as_mixed(step: Step, earlier: [Trial]) -> Bool {
  is_kept_as_mixed = any mixed_at in 0..earlier.size {
    earlier[mixed_at].step.pour is :fresh(_)
      and every later in mixed_at + 1..earlier.size { earlier[later].step.pour == :nothing }
  }

  step.pour is :fresh(_) or (step.pour == :nothing and is_kept_as_mixed)
}
