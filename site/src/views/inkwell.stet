import ../desk
import ../rules/cure
import ../rules/mix { Mix }
import ../rules/recipe { ProvenMix, Recipe, drops_per_ml }
import ../words/amounts { milliliters }
import ../words/names { drops_of }
import ../words/typed { Typed }
import ./tally { Tally }
import ./tasks { Tasks }

// The sample that wrote cleanly, and the amounts for her inkwell once it's their turn.
pub view InkRecipe(mix: Mix, edit typed: Typed) {
  <div class="stack">
    <h3>
      if mix.additive == :water { "Thin your ink" } else { "Thicken your ink" }
    </h3>
    <p class="proportions">
      "The sample that wrote cleanly had {drops_of(mix.added, mix.additive.name)} to {mix.ink} of ink."
    </p>
    <Tally mix={mix} pour={:nothing}/>
    if cure.mix_to_scale(desk.notebook) is some(proven) {
      <Amounts proven={proven} typed={edit @typed}/>
    } else {
      <p class="aside">
        "It was tuned with something borrowed, so the amounts wait until this mix has written cleanly with the pen and paper that you're keeping. If you've already changed your inkwell, start over instead."
      </p>
    }
  </div>
}

view Amounts(proven: ProvenMix, edit typed: Typed) {
  live outcome = @typed.outcome(proven, desk.notebook)

  <Fields typed={edit @typed}/>
  <div class="recipe stack" role="status">
    match @outcome {
      :problem(problem) => <p class="muted">{problem}</p>
      :scaled(recipe, sum) => <Scaled recipe={recipe} sum={sum}/>
    }
  </div>
  <div class="row">
    <button
      class="primary"
      disabled={@outcome is :problem(_)}
      on.click={if @outcome is :scaled(dose, _) { desk.press(:mix_inkwell(dose)) }}
    >
      "I've mixed my inkwell"
    </button>
  </div>
}

view Fields(edit typed: Typed) {
  <div class="fields">
    <label>
      "Ink in your inkwell, in ml"
      <input inputmode="decimal" autocomplete="off" value={edit @typed.ink}/>
    </label>
    <div class="from-start">
      <label>
        <input
          type="checkbox"
          aria-describedby="from-start-hint"
          checked={edit @typed.is_from_start}
        />
        "I measured this before trial 1"
      </label>
      <small id="from-start-hint" class="muted">
        "If you've started over, that's the new trial 1."
      </small>
    </div>
    <label>
      "The most it holds, in ml (optional)"
      <input inputmode="decimal" autocomplete="off" value={edit @typed.capacity}/>
    </label>
  </div>
}

view Scaled(recipe: Recipe, sum: Text?) {
  if sum is some(subtraction) {
    <p class="subtraction">{subtraction}</p>
    <p class="alert warning">
      "Samples from before a Start over aren't taken off. If you measured before one, untick the box, and measure what's there now."
    </p>
  }
  <p class="dose">
    <b>"{milliliters(recipe.added)} of {recipe.mix.additive.name}"</b>
    " to {milliliters(recipe.kept)} of ink"
  </p>
  <p class="aside">"If you've already poured this recipe, don't pour it again."</p>
  <Tasks tasks={amounts.recipe_tasks(recipe)}/>
  <small class="muted">
    "That counts {drops_per_ml} drops to the milliliter. If your dropper differs, measure in milliliters."
  </small>
}
