// A troubleshooter for a calligrapher's ink, reed pen and paper.
import site
import widgets/dialog
import ./desk
import ./views/closing_in { ClosingIn }
import ./views/history { History }
import ./views/trial { NextTrial }
import ./views/verdict { BeyondMixing, Verdict }

const config = site.Config { base: "./" }

action ask_to_start_over() {
  skip if running

  is_sure = await dialog.confirm(
    "Start over?",
    detail: "This clears your trials, and what they've shown.",
    accept: "Clear my trials",
    is_destructive: true,
  )

  if is_sure { desk.start_over() }
}

// Each new step is read from its heading, which on a phone is well above the button just pressed.
task show_heading {
  restart on desk.next

  if desk.notebook.trials.is_empty() { return }
  Window.focus("heading")
}

view Page() {
  <div class="ebru"></div>
  <main>
    <header class="masthead">
      <hgroup>
        <h1>"Tuning Ink to Paper"</h1>
        <p>"A troubleshooter for " <i lang="tr">"mürekkep, kalem ve kâğıt"</i></p>
      </hgroup>
      if not desk.notebook.trials.is_empty() {
        <button class="ghost" on.click={ask_to_start_over()}>"Start over"</button>
      }
    </header>
    match desk.next {
      :write(step) => <NextTrial step={step}/>
      :found(finding) => <Verdict finding={finding}/>
      :beyond_mixing => <BeyondMixing/>
    }
    <ClosingIn/>
    if not desk.notebook.trials.is_empty() { <History/> }
    <dialog.ConfirmDialog/>
  </main>
}
