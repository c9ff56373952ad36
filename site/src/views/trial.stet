// The trial that's to be written next.
import ../desk
import ../rules/notebook { Step }
import ../words/briefing
import ./picker { Picker }

pub view NextTrial(step: Step) {
  live trials = desk.notebook.trials
  live words = briefing.brief(step, @trials)

  <section class="spread">
    <div class="stack">
      <hgroup>
        <p class="eyebrow">
          "Trial {@trials.size + 1}"
          if step.from is some(from) and briefing.change_in(step, @trials) is some(changed) {
            " · like trial {from + 1}, but for the {changed.name}"
          }
        </p>
        <h2 id="heading" tabindex="-1">{@words.title}</h2>
        <p class="reason">{@words.reason}</p>
      </hgroup>
      <ol class="tasks">
        for i, task in @words.tasks key i { <li>{task}</li> }
      </ol>
      if step.setup.sample is not none and step.pour is not :fresh(_) {
        <button class="link lost" on.click={desk.doubt_dish()}>
          "Spilled, dried or lost count? Mix it afresh"
        </button>
      }
    </div>
    <Picker
      key={(@trials.size, step)}
      question="Which stroke is most like yours?"
      confirm="That's my stroke"
      on.pick={desk.answer(value)}
    />
  </section>
}
