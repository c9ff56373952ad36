// How the trials end: what's at fault, the strokes that show it, and what to do.
import ../desk
import ../rules/finding { Fault, Finding }
import ../rules/giving_up
import ../rules/setup { Respect }
import ../words/curing
import ../words/names { choice_of, look_title }
import ../words/remedies { Remedy }
import ../words/typed { Typed }
import ../words/verdict
import ./inkwell { InkRecipe }
import ./standing { Standing }
import ./stroke { Stroke }
import ./tasks { Tasks }

// The verdict stays up between the cure's trials, until that ends.
pub view Verdict(finding: Finding, edit typed: Typed) {
  match desk.progress?.stage {
    some(:cured) => <Cured finding={finding}/>
    some(:past_mending(tool)) => <NotCured
      title="Show your teacher"
      respect={tool}
      remedy={remedies.for_failed_tries}
    >
      "This needs a master's eye."
    </NotCured>
    some(:mixed_wrong) => <NotCured
      title="The inkwell isn't right yet"
      respect={:ink}
      remedy={remedies.for_wrong_dose}
    >
      "Its sample wrote cleanly, so the amounts may have been off."
    </NotCured>
    some(:mending(_) | :mixing) | none => <Faults finding={finding} typed={edit @typed}/>
  }
}

view Faults(finding: Finding, edit typed: Typed) {
  <Heading title={verdict.headline(finding)}>{verdict.acquittal(finding)}</Heading>
  if curing.last_outcome(desk.notebook.trials) is some(outcome) {
    <p class="last-try">{outcome}</p>
  }
  if finding.faults.is_empty() {
    <Ending at={finding.clean_at}>
      <div class="stack">
        <OldInk/>
        <p>
          "If the trouble comes back, as it may when the ink has stood open or the weather turns, start over with the stroke that went wrong."
        </p>
      </div>
    </Ending>
  }
  for fault in finding.faults key fault.respect {
    <section class="spread">
      <Evidence fault={fault}/>
      if fault.respect != :ink {
        <Mending fault={fault}/>
      } else if desk.notebook.trials.get(finding.clean_at)?.step.setup.sample is some(mix) {
        <InkRecipe mix={mix} typed={edit @typed}/>
      }
    </section>
  }
}

view Mending(fault: Fault) {
  so_far = desk.progress else return
  remedy = curing.remedy_for(fault, desk.notebook.trials)

  <div class="stack">
    if so_far.left.has(fault.respect) {
      <h3>{remedy.title}</h3>
      <Tasks tasks={remedy.tasks}/>
    } else {
      <p class="alert success">"Your {fault.respect.name} is cured, so it needs nothing more."</p>
    }
    if so_far.stage == :mending(fault.respect) {
      <div class="row">
        <button class="primary" on.click={desk.press(:mend)}>"I've mended it"</button>
        <button on.click={desk.press(:use_another)}>"I'll use another"</button>
      </div>
    }
  </div>
}

view Cured(finding: Finding) {
  trials = desk.notebook.trials

  <Heading title="Cured">
    "Your last stroke was clean, from your inkwell, with nothing borrowed."
  </Heading>
  <section class="spread">
    <div class="mount">
      <Figure at={0} caption="Your first stroke"/>
      <Figure at={trials.size - 1} caption="Your last stroke"/>
    </div>
    <div class="stack">
      <h3>"What you did"</h3>
      <Tasks tasks={curing.deeds(finding, trials)}/>
      <OldInk/>
    </div>
  </section>
}

view OldInk() {
  if desk.notebook.jar == :thinned {
    <p class="old-ink alert">{verdict.old_ink(desk.notebook.dose()?.mix)}</p>
  }
}

view NotCured(title: Str, respect: Respect, remedy: Remedy, children: view()) {
  trials = desk.notebook.trials

  <Heading title={title}>
    if curing.last_outcome(trials) is some(outcome) { "{outcome} " }
    children()
  </Heading>
  <Ending at={trials.size - 1} respect={respect}><Advice remedy={remedy}/></Ending>
}

pub view BeyondMixing() {
  <Heading title="Mixing didn't cure this ink">
    {verdict.reason_to_give_up(desk.notebook.trials)}
  </Heading>
  <Ending at={desk.notebook.trials.size - 1}>
    <div class="stack">
      if giving_up.jar_offered(desk.notebook) == :thinned {
        <Advice remedy={remedies.for_dried_ink}/>
        <p class="aside">"Try the jar first. “Try other ink” is for when the jar fails."</p>
      }
      <Advice remedy={remedies.for_hopeless_ink}/>
    </div>
  </Ending>
}

view Heading(title: Str, children: view()) {
  <hgroup>
    <p class="eyebrow">"After {desk.notebook.trials.size.with_noun("trial", "trials")}"</p>
    <h2 id="heading" tabindex="-1">{title}</h2>
    <p class="reason">children()</p>
  </hgroup>
  <Standing/>
}

view Ending(at: Int, respect: Respect = :ink, children: view()) {
  <section class="spread">
    <div class="mount"><Exhibit at={at} respect={respect}/></div>
    children()
  </section>
}

view Evidence(fault: Fault) {
  so_far = desk.progress else return
  (bad_at, clean_at) = so_far.strokes_for(fault, desk.notebook.trials)

  <div class="mount">
    <Exhibit at={bad_at} respect={fault.respect}/>
    <Exhibit at={clean_at} respect={fault.respect}/>
    <p>"Only the {fault.respect.name} differs between these two."</p>
  </div>
}

view Exhibit(at: Int, respect: Respect) {
  trial = desk.notebook.trials.get(at) else return

  <Figure at={at} caption={choice_of(trial.step.setup, respect)}/>
}

view Figure(at: Int, caption: Str) {
  trial = desk.notebook.trials.get(at) else return

  <figure>
    <Stroke look={trial.look}/>
    <figcaption>
      <b>"Trial {at + 1}: {look_title(trial.look)}"</b>
      " "
      <span>{caption}</span>
    </figcaption>
  </figure>
}

view Advice(remedy: Remedy) {
  <div class="stack">
    <h3>{remedy.title}</h3>
    <Tasks tasks={remedy.tasks}/>
  </div>
}
