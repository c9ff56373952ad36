import ../rules/look { Look }
import ../words/names { look_sign, look_title }
import ./stroke { Stroke }

// Choosing and confirming are two presses, so that a double click can't answer two trials.
pub view Picker(question: Str, confirm: Str, on.pick: Look) {
  var chosen: Look? = none

  <form class="picker" on.submit={if @chosen is some(look) { on.pick(look) }}>
    <fieldset>
      <legend>{question}</legend>
      <div class="choices">
        for look in Look.all {
          <label>
            <input
              type="radio"
              name="look"
              aria-label={look_title(look)}
              aria-description={look_sign(look)}
              checked={@chosen == look}
              on.change={@chosen = look}
            />
            <Stroke look={look}/>
            <span><b>{look_title(look)}</b><small>{look_sign(look)}</small></span>
          </label>
        }
      </div>
    </fieldset>
    <div class="decision">
      <p>
        if @chosen is some(look) {
          "{look_title(look)}. {look_sign(look)}."
        } else {
          "If two fit, choose the fault that's worse."
        }
      </p>
      <button class="primary" disabled={@chosen is none}>{confirm}</button>
    </div>
  </form>
}
