// The amounts that she types for a recipe: how long they hold, and what they come to.
import ../rules/notebook { Notebook, Trial, Unlisted }
import ../rules/recipe { ProvenMix, Recipe }
import ./amounts { read_volume, subtraction }

// The milliliters that she has typed, and whether the ink's are from before trial 1.
pub data Typed { ink: Text, capacity: Text = "", is_from_start: Bool = false }

// What she typed holds until this changes, in any tab, since more ink may have been drawn by then.
// The trials change with each answer. But a tab that missed a changed answer can wake to the same
// trials as it had, and then only `unlisted` shows that ink was drawn in between. A dose changes
// neither until its trial is answered, so "Not done yet" brings the amounts back.
pub fn basis_of(notebook: Notebook) -> (List<Trial>, Unlisted) {
  (notebook.trials, notebook.unlisted)
}

// `sum` shows how the samples were taken off, if they were.
pub type Outcome = problem(Text) | scaled(recipe: Recipe, sum: Text?)

// What she typed is checked before anything is taken off it.
pub fn Typed.outcome(self, proven: ProvenMix, notebook: Notebook) -> Outcome {
  if @ink.is_blank() {
    return :problem("Say how much ink you have, and the recipe will be scaled to it.")
  }

  ink = read_volume(@ink) else return :problem(unreadable)
  capacity = read_volume(@capacity)
  if capacity is none and not @capacity.is_blank() { return :problem(unreadable) }
  if capacity is some(brim) and ink > brim {
    return :problem("That's more ink than the inkwell holds.")
  }

  if not @is_from_start { return :scaled(proven.scaled(ink, capacity), none) }

  match recipe.remainder(ink, notebook) {
    :left(left) => :scaled(proven.scaled(left, capacity), subtraction(ink, left))
    :too_little => ask_to_measure(
      "After the samples, less than 2 ml is left, which is too little to scale a recipe to."
    )
    :unknown(:left_unanswered) => ask_to_measure(
      "You left a trial unanswered after it asked for ink from the inkwell, so the page can't tell how much the samples took."
    )
    :unknown(:older_notebook) => ask_to_measure(
      "You began these trials before this page kept count of all the ink that's drawn, so it can't tell how much the samples took."
    )
  }
}

const unreadable = "Give each amount as a number from 2 to 1000, such as 12 or 7.5."

fn ask_to_measure(reason: Str) -> Outcome {
  :problem("{reason} Untick the box, and measure what's there now.")
}
