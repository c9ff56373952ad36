// The trial that's to be written next.
import ../desk
import ../rules/notebook { Step }
import ../words/briefing
import ./bench { Bench }
import ./picker { Picker }
import ./practice { WrittenStroke }
import ./standing { Standing }
import ./tally { Tally }
import ./tasks { Tasks }

pub view NextTrial(step: Step) {
  live trials = desk.notebook.trials
  live words = briefing.brief(step, desk.notebook)
  live changed = step.change_in(@trials)

  <section class="spread">
    <div class="stack">
      <hgroup>
        <p class="eyebrow">
          "Trial {@trials.size + 1}"
          if step.from is some(from) and @changed is some(changed) {
            " · like trial {from + 1}, but for the {changed.name}"
          }
        </p>
        <h2 id="heading" tabindex="-1">{@words.title}</h2>
        <p class="reason">{@words.reason}</p>
      </hgroup>
      <Standing/>
      <Bench setup={step.setup} changed={@changed}/>
      if desk.secret is some(trouble) {
        if step.setup.sample is some(mix) { <Tally mix={mix} pour={step.pour}/> }
        <WrittenStroke trouble={trouble} setup={step.setup} at={@trials.size}/>
      } else {
        <Instructions step={step} tasks={@words.tasks}/>
      }
      if desk.notebook.pending is not none {
        <button class="link" on.click={desk.take_back()}>"Not done yet"</button>
      }
    </div>
    <Picker
      key={(@trials.size, step)}
      question="Which stroke is most like yours?"
      confirm="That's my stroke"
      on.pick={desk.answer(value)}
    />
  </section>
}

view Instructions(step: Step, tasks: [Text]) {
  if desk.notebook.is_spill_noted {
    <p class="alert" role="status">
      "The spill is noted. This is still the same trial, so do its tasks again."
    </p>
  }
  <Tasks tasks={tasks}/>
  if step.setup.sample is some(mix) {
    <Tally mix={mix} pour={step.pour}/>
    <button class="link" on.click={desk.report_spill()}>
      "Spilled, dried or lost count? Mix it afresh"
    </button>
  } else if step.from is none {
    <p class="aside">
      "You may need a dropper, a small dish, water or your bottle of ink, and the loan of a good pen and a scrap of good paper. Nothing goes into your inkwell until a sample has written cleanly."
    </p>
    <button class="link" on.click={desk.switch_to(:practice)}>
      "No ink at hand? Find the hidden fault at a practice desk"
    </button>
  }
}
