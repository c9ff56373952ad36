// A sample of ink in a small dish, counted in whole drops.

// The dish holds about two milliliters, so a sample never costs much ink.
pub const dish_size = 40

pub type Drops = Int where 1 <= it <= dish_size

// What's mixed into ink from the inkwell. Water thins it, and stock, which is thick ink from the
// bottle, thickens it.
pub type Additive = water | stock

pub fn Additive.opposite(self) -> Additive {
  if self == :water { :stock } else { :water }
}

pub data Mix { ink: Drops, added: Drops, additive: Additive } where ink + added <= dish_size

pub fn Mix.total(self) -> Int { @ink + @added }

// Two mixes write alike if their proportions are the same, whatever their sizes.
pub fn Mix.writes_like(self, other: Mix) -> Bool {
  @additive == other.additive and @added * other.ink == other.added * @ink
}

pub spec fn is_thicker(mix: Mix, other: Mix) -> Bool {
  match (mix.additive, other.additive) {
    (:water, :water) => mix.added * other.ink < other.added * mix.ink
    (:stock, :stock) => mix.added * other.ink > other.added * mix.ink
    (:stock, :water) => true
    (:water, :stock) => false
  }
}

// Everything that can be done to the dish before a stroke. There's no way to take a drop out.
pub type Pour = nothing | more_ink(Drops) | more_additive(Drops) | fresh(Mix)

// The drops that a pour draws from the inkwell.
pub fn Pour.ink(self) -> Size {
  match self {
    :fresh(mix) => mix.ink
    :more_ink(drops) => drops
    :nothing | :more_additive(_) => 0
  }
}

// Returns what's in the dish after a pour. That's none if the dish would overflow, or if there was
// no counted sample to add to.
pub fn Pour.applied_to(self, dish: Mix?) -> Mix? {
  // Each count goes up by exactly what was poured.
  claim if result is some(after) {
    match self {
      :fresh(mix) => after == mix
      :nothing => dish == after
      :more_ink(drops) => dish is some(before) and has_gained(before, after, drops, 0)
      :more_additive(drops) => dish is some(before) and has_gained(before, after, 0, drops)
    }
  }

  // A mix gets thicker only by ink, whether from the inkwell or the bottle, or by starting afresh.
  claim if dish is some(before) and result is some(after) and is_thicker(after, before) {
    self is :fresh(_) | :more_ink(_) or (self is :more_additive(_) and before.additive == :stock)
  }

  match self {
    :nothing => dish
    :more_ink(drops) => (try dish).plus(drops, 0)
    :more_additive(drops) => (try dish).plus(0, drops)
    :fresh(mix) => mix
  }
}

spec fn has_gained(before: Mix, after: Mix, ink: Int, added: Int) -> Bool {
  after.additive == before.additive
    and after.ink == before.ink + ink
    and after.added == before.added + added
}

fn Mix.plus(self, ink: Size, added: Size) -> Mix? {
  if @total() + ink + added > dish_size { return none }
  Mix { ..self, ink: @ink + ink, added: @added + added }
}
