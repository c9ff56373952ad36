// A troubleshooter for a calligrapher's ink, reed pen and paper.
import icons { Icon }
import site
import widgets/dialog
import widgets/tabs
import ./desk { Mode }
import ./views/closing_in { ClosingIn }
import ./views/history { History }
import ./views/practice { Disclosure }
import ./views/trial { NextTrial }
import ./views/verdict { BeyondMixing, Verdict }
import ./words/typed { Typed, basis_of }

const config = site.Config { base: "./" }

action ask_to_start_over() {
  skip if running

  is_sure = await dialog.confirm(
    "Start over?",
    detail: "This clears your trials, and what they've shown. An earlier measurement of your ink won't do for the new trials, since the page forgets what the samples took.",
    accept: "Clear my trials",
    is_destructive: true,
  )

  if is_sure { desk.start_over() }
}

view Page() {
  <div class="ebru"></div>
  <main>
    <Masthead/>
    if desk.has_lost_trials {
      <p class="alert warning" role="alert">
        "Your saved trials couldn't be read, so the notebook starts again."
      </p>
    }
    <tabs.Panel id="desks"><Desk key={(desk.mode, desk.practice_seed)}/></tabs.Panel>
    <dialog.ConfirmDialog/>
  </main>
}

view Masthead() {
  <header class="masthead">
    <hgroup>
      <h1>"Tuning Ink to Paper"</h1>
      <p>"A troubleshooter for " <i lang="tr">"mürekkep, kalem ve kâğıt"</i></p>
    </hgroup>
    if desk.mode == :practice {
      <button class="small" on.click={desk.start_over()}>
        <Icon name={icons.shuffle}/>"New desk"
      </button>
    } else if not desk.notebook.trials.is_empty() {
      <button class="small" on.click={ask_to_start_over()}>
        <Icon name={icons.rotate_ccw}/>
        "Start over"
      </button>
    }
    <tabs.Tabs
      id="desks"
      aria-label="Desk"
      items={Mode.all}
      selected={desk.mode}
      on.select={desk.switch_to(value)}
    >
      view label(mode) { {mode.title} }
    </tabs.Tabs>
  </header>
}

view Desk() {
  <div class="desk">
    // A new key starts Next afresh, which clears the typed amounts.
    <Next key={basis_of(desk.notebook)}/>
    if desk.next is not :write(_) and desk.secret is some(trouble) {
      <Disclosure trouble={trouble}/>
    }
    <ClosingIn/>
    if not desk.notebook.trials.is_empty() { <History/> }
  </div>
}

// The typed amounts are kept here, so that they outlast the verdict's view while a dose is tried.
view Next() {
  var typed = Typed { ink: if desk.mode == :practice { "10" } else { "" } }

  match desk.next {
    :write(step) => <NextTrial step={step}/>
    :found(finding) => <Verdict finding={finding} typed={edit @typed}/>
    :beyond_mixing => <BeyondMixing/>
  }
}
