import ../desk
import ../rules/recipe { ProvenMix, Recipe, Volume, drops_per_ml }
import ../words/amounts { milliliters, read_volume }
import ../words/names { drops_of }
import ./tally { Tally }
import ./tasks { Tasks }

// The sample that wrote cleanly, scaled to whatever is in the inkwell.
pub view InkRecipe(proven: ProvenMix, children: view()) {
  var typed_ink = if desk.mode == :practice { "10" } else { "" }
  var typed_capacity = ""

  live mix = proven.mix
  live ink = read_volume(@typed_ink)
  live capacity = read_volume(@typed_capacity)
  live problem = if @typed_ink.is_blank() {
    "Say how much ink you have, and the recipe will be scaled to it."
  } else if @ink is none or (@capacity is none and not @typed_capacity.is_blank()) {
    "Give each amount as a number from 2 to 1000, such as 12 or 7.5."
  } else if @ink is some(ink) and @capacity is some(capacity) and ink > capacity {
    "That's more ink than the inkwell holds."
  } else {
    none
  }

  <div class="stack">
    <h3>
      if @mix.additive == :water { "Thin your ink" } else { "Thicken your ink" }
    </h3>
    <p class="proportions">
      "The sample that wrote cleanly had {drops_of(@mix.added, @mix.additive.name)} to {@mix.ink} of ink."
    </p>
    <Tally mix={@mix} pour={:nothing}/>
    children()
    <div class="fields">
      <label>
        "Ink in your inkwell, in ml"
        <input inputmode="decimal" autocomplete="off" value={edit @typed_ink}/>
      </label>
      <label>
        "The most it holds, in ml (optional)"
        <input inputmode="decimal" autocomplete="off" value={edit @typed_capacity}/>
      </label>
    </div>
    <div class="recipe stack" role="status">
      if @problem is some(problem) {
        <p class="muted">{problem}</p>
      } else if @ink is some(ink) {
        <Scaled recipe={proven.scaled(ink, @capacity)}/>
      }
    </div>
  </div>
}

view Scaled(recipe: Recipe) {
  <p class="dose">
    <b>"{milliliters(recipe.added)} of {recipe.additive.name}"</b>
    " to {milliliters(recipe.kept)} of ink"
  </p>
  <Tasks tasks={amounts.recipe_tasks(recipe)}/>
  <small class="muted">
    "That counts {drops_per_ml} drops to the milliliter. If your dropper differs, measure in milliliters."
  </small>
}
