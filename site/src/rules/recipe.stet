// Scales a sample up to the inkwell. This is the only place that says to put anything in it.
import json { Json }
import ./check { is_as_mixed }
import ./mix { Mix, dish_size }
import ./notebook { Notebook, Uncounted }

// That's for a standard dropper.
pub const drops_per_ml = 20

// A volume in such drops, up to a liter. Less than a dishful might need only part of a drop added.
pub type Volume = Int where dish_size <= it <= 1000 * drops_per_ml

// What the samples have left of the ink that she started with.
pub type Remainder = left(Volume) | too_little | unknown(Uncounted)

pub fn remainder(started_with: Volume, notebook: Notebook) -> Remainder {
  claim match result {
    :left(left) => notebook.ink_count() == started_with - left
    :too_little => notebook.ink_count() is some(drawn) and started_with - drawn < 2 * drops_per_ml
    :unknown(_) => notebook.ink_count() is none
  }

  // The recipe is never for ink that a listed sample has taken.
  claim if result is :left(left) { left + notebook.ink_used() <= started_with }

  drawn = notebook.ink_drawn() catch why { return :unknown(why) }
  :left(Volume.of(started_with - drawn) else return :too_little)
}

// A sample that wrote a clean stroke with nothing borrowed, and was never topped up. Only
// `proven_mix` makes one, and only one makes a Recipe.
pub type ProvenMix { pub readonly mix: Mix }

pub fn proven_mix(notebook: Notebook, at: Size) -> ProvenMix? {
  claim result?.mix
    == if notebook.trials.get(at) is some(trial)
        and trial.look == :clean
        and trial.step.setup.pen != :borrowed
        and trial.step.setup.paper != :borrowed
        and is_as_mixed(trial.step, notebook.trials[..at]) {
          trial.step.setup.sample
        } else {
          none
        }

  trial = try notebook.trials.get(at)
  if not check.counts_as_clean(notebook.trials, at) { return none }
  if trial.step.setup.has_stand_in(:pen) or trial.step.setup.has_stand_in(:paper) { return none }
  ProvenMix { mix: try trial.step.setup.sample }
}

// All in drops. `set_aside` is the ink to pour off first, to make room.
pub type Recipe {
  pub readonly mix: Mix,
  pub readonly set_aside: Int,
  pub readonly kept: Int,
  pub readonly added: Int,
} where 0 <= set_aside <= 1000 * drops_per_ml

// The notebook keeps the one that she followed.
pub Recipe is Json

// `ink` is what's in the inkwell now, and `capacity` is the most that it holds.
pub fn ProvenMix.scaled(self, ink: Volume, capacity: Volume?) -> Recipe {
  claim result.mix == @mix and result.added >= 1
  claim result.set_aside >= 0 and result.kept >= 0 and result.set_aside + result.kept == ink

  // It's within half a drop of the sample's proportions. An exact half goes down, since a drop can
  // be added later but not taken out.
  claim (2 * result.added - 1) * @mix.ink
    < 2 * result.kept * @mix.added
    <= (2 * result.added + 1) * @mix.ink

  // The inkwell never overflows, and no ink is poured off that there would have been room for.
  claim if capacity is some(brim) { result.kept + result.added <= brim }
  claim if result.set_aside > 0 {
    capacity is some(brim) and (result.kept + 1) * @mix.total() > brim * @mix.ink
  }

  kept = if capacity is some(brim) { min(ink, brim * @mix.ink / @mix.total()) } else { ink }
  added = (kept * @mix.added + (@mix.ink - 1) / 2) / @mix.ink
  Recipe { mix: @mix, set_aside: ink - kept, kept, added }
}
