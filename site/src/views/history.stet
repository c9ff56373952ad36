// The trials so far, any of which can be judged again.
import extra/data_table
import widgets/dialog
import ../desk
import ../rules/look { Look }
import ../words/amounts { dose_done }
import ../words/entries { Entry }
import ../words/names { drops_of, look_title }
import ./picker { Picker }
import ./practice { WrittenStroke }
import ./stroke { Stroke }

// The order of the trials is the story, so no column sorts.
const columns = [
  data_table.column("look", "Stroke", sortable: false),
  data_table.column("ink", "Ink", sortable: false),
  data_table.column("pen", "Pen", sortable: false),
  data_table.column("paper", "Paper", sortable: false),
  data_table.column("compared_with", "Compared with", sortable: false),
  data_table.column("poured", "Drops poured", sortable: false),
  data_table.actions_column("Corrections", width: 130),
]

pub view History() {
  var correcting: Size? = none

  live rows = entries.entries(desk.notebook.trials)
  live settled = desk.notebook.settled()
  live table = data_table.table(@rows, entry => "{entry.number}", columns)

  // Another tab may have replaced the trial that's being corrected.
  task close_when_outdated {
    restart on desk.notebook

    @correcting = none
  }

  fn correct(at: Size, look: Look) {
    desk.correct(at, look)
    @correcting = none
  }

  <section class="history part stack">
    <header>
      <h3>"Your notebook"</h3>
      if desk.notebook.ink_used() > 0 {
        <p class="muted">
          "These samples took {drops_of(desk.notebook.ink_used(), "ink")} from the inkwell."
        </p>
      }
    </header>
    if desk.notebook.dose() is some(dose) { <p class="dosed">{dose_done(dose)}</p> }
    if @settled > 0 {
      <p class="settled muted">
        "Mending and pouring can't be undone, so the answers from before your latest remedy, up to trial {@settled}, can't be changed."
      </p>
    }
    <data_table.Table table={@table} label="Trials">
      view cell(entry, field) {
        match field {
          "look" => <Outcome entry={entry}/>
          "actions" => if entry.number > @settled {
            <button
              class="ghost small"
              aria-label="Look again at trial {entry.number}"
              on.click={@correcting = entry.number - 1}
            >
              "Look again"
            </button>
          }
          else => if field == entry.changed {
            <mark>{@table.cell_text(entry, field)}</mark>
          } else {
            {@table.cell_text(entry, field)}
          }
        }
      }
    </data_table.Table>
    if @table.page_count > 1 { <data_table.Footer table={@table}/> }
    if @correcting is some(at) {
      <Correction at={at} on.pick={correct(at, value)} on.close={@correcting = none}/>
    }
  </section>
}

view Outcome(entry: Entry) {
  <span class="outcome">
    <span class="thumbnail"><Stroke look={entry.look}/></span>
    <b>"{entry.number}. {look_title(entry.look)}"</b>
  </span>
}

view Correction(at: Size, on.pick: Look, on.close) {
  trial = desk.notebook.trials.get(at) else return

  <dialog.Dialog class="correction" aria-label="Look again" on.close={on.close()}>
    <header>
      <h3>"You called trial {at + 1} {trial.look.name}"</h3>
      <button class="ghost" on.click={on.close()}>"Keep that"</button>
    </header>
    if desk.secret is some(trouble) {
      <WrittenStroke trouble={trouble} setup={trial.step.setup} at={at}/>
    } else if trial.step.setup.has_remedy() {
      <p class="aside">
        "A new answer changes only this trial. If you've mended something or changed your inkwell since you wrote it, start over instead."
      </p>
    } else {
      <p class="aside">
        "A new answer drops any later trials, and the next sample is mixed afresh. If you've already mended something or changed your inkwell, start over instead."
      </p>
    }
    <Picker question="Which is it most like?" confirm="Change my answer" on.pick={on.pick(value)}/>
  </dialog.Dialog>
}
