import ../desk
import ../rules/cure
import ../rules/mix { Mix }
import ../rules/recipe { ProvenMix, Recipe, Volume, drops_per_ml }
import ../words/amounts { milliliters, read_volume }
import ../words/names { drops_of }
import ./tally { Tally }
import ./tasks { Tasks }

// The milliliters that she has typed, and whether the ink's are from before trial 1.
pub data Typed { ink: Text, capacity: Text = "", is_from_start: Bool = false }

// The sample that wrote cleanly, and the amounts for her inkwell once it's their turn.
pub view InkRecipe(mix: Mix, edit typed: Typed) {
  <div class="stack">
    <h3>
      if mix.additive == :water { "Thin your ink" } else { "Thicken your ink" }
    </h3>
    <p class="proportions">
      "The sample that wrote cleanly had {drops_of(mix.added, mix.additive.name)} to {mix.ink} of ink."
    </p>
    <Tally mix={mix} pour={:nothing}/>
    if cure.mix_to_scale(desk.notebook) is some(proven) {
      <Amounts proven={proven} typed={edit @typed}/>
    } else {
      <p class="aside">
        "It was tuned with something borrowed, so the amounts wait until this mix has written cleanly with the pen and paper that you're keeping. If you've already changed your inkwell, start over instead."
      </p>
    }
  </div>
}

view Amounts(proven: ProvenMix, edit typed: Typed) {
  live ink = read_volume(@typed.ink)
  live capacity = read_volume(@typed.capacity)
  live remainder = if @typed.is_from_start and @ink is some(ink) {
    some(recipe.remainder(ink, desk.notebook))
  } else {
    none
  }

  live problem = if @typed.ink.is_blank() {
    "Say how much ink you have, and the recipe will be scaled to it."
  } else if @ink is none or (@capacity is none and not @typed.capacity.is_blank()) {
    "Give each amount as a number from 2 to 1000, such as 12 or 7.5."
  } else if @ink is some(ink) and @capacity is some(capacity) and ink > capacity {
    "That's more ink than the inkwell holds."
  } else if @remainder is some(remainder) {
    amounts.refusal(remainder)
  } else {
    none
  }

  live ink_now = if @remainder is some(:left(left)) { some(left) } else { @ink }
  live scaled = if @problem is none and @ink_now is some(ink_now) {
    some(proven.scaled(ink_now, @capacity))
  } else {
    none
  }

  <div class="fields">
    <label>
      "Ink in your inkwell, in ml"
      <input inputmode="decimal" autocomplete="off" value={edit @typed.ink}/>
    </label>
    <div class="from-start">
      <label>
        <input
          type="checkbox"
          aria-describedby="from-start-hint"
          checked={edit @typed.is_from_start}
        />
        "I measured this before trial 1"
      </label>
      <small id="from-start-hint" class="muted">
        "If you've started over, that's the new trial 1."
      </small>
    </div>
    <label>
      "The most it holds, in ml (optional)"
      <input inputmode="decimal" autocomplete="off" value={edit @typed.capacity}/>
    </label>
  </div>
  <div class="recipe stack" role="status">
    if @problem is some(problem) { <p class="muted">{problem}</p> }
    if @problem is none and @ink is some(ink) and @remainder is some(:left(left)) {
      <p class="subtraction">{amounts.subtraction(ink, left)}</p>
      <p class="alert warning">
        "Samples from before a Start over aren't taken off. If you measured before one, untick the box, and measure what's there now."
      </p>
    }
    if @scaled is some(scaled) { <Scaled recipe={scaled}/> }
  </div>
  <div class="row">
    <button
      class="primary"
      disabled={@scaled is none}
      on.click={if @scaled is some(dose) { desk.press(:mix_inkwell(dose)) }}
    >
      "I've mixed my inkwell"
    </button>
  </div>
}

view Scaled(recipe: Recipe) {
  <p class="dose">
    <b>"{milliliters(recipe.added)} of {recipe.mix.additive.name}"</b>
    " to {milliliters(recipe.kept)} of ink"
  </p>
  <p class="aside">"If you've already poured this recipe, don't pour it again."</p>
  <Tasks tasks={amounts.recipe_tasks(recipe)}/>
  <small class="muted">
    "That counts {drops_per_ml} drops to the milliliter. If your dropper differs, measure in milliliters."
  </small>
}
