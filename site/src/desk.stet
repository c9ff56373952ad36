// The page's state. Her own notebook is saved in the browser, and is the same in every tab. The
// practice desk has another, which lasts until the page is reloaded.
import storage
import ./rules/cure { Deed }
import ./rules/look { Look }
import ./rules/move { Move, after_moves, make_move }
import ./rules/notebook { Notebook }
import ./rules/plan
import ./rules/trouble { Trouble }

pub table Mode | title: Str {
  own          | "My desk"
  practice     | "Practice"
}

live saved = storage.slot("notebook", Notebook())
var practice_notebook = Notebook()

pub var mode = Mode.own
pub var practice_seed = new_seed()

// A tab that was open when the saved trials were damaged still has them.
pub live has_lost_trials = @saved.is_unreadable and @saved.found is none

// Lost trials may have left a sample in the dish, just as cleared ones may.
live own_notebook = if @has_lost_trials { after_moves([:start_over]) } else { @saved.value }

pub live notebook = if @mode == :own { @own_notebook } else { @practice_notebook }
pub live next = plan.next(@notebook)
pub live progress = cure.progress(@notebook.trials)

// What's secretly wrong, if this is the practice desk.
pub live secret = if @mode == :practice { some(Trouble.from_seed(@practice_seed)) } else { none }

fn new_seed() -> Int { Random.below(1_000_000) }

fn change(move: Move) {
  // The change was meant for what's on screen, so it's dropped if another tab has got there first.
  seen = @saved.value
  match @mode {
    :own => @saved.change(latest => if latest == seen { make_move(edit latest, move) })
    :practice => make_move(edit @practice_notebook, move)
  }

  // Each step is read from its heading, which on a phone is well above the button just pressed.
  Window.focus("heading")
}

pub fn switch_to(chosen: Mode) { @mode = chosen }

pub fn answer(look: Look) { change(:answer(look)) }

pub fn report_spill() { change(:spill) }

pub fn correct(at: Size, look: Look) { change(:correct(at, look)) }

pub fn press(deed: Deed) { change(:press(deed)) }

pub fn take_back() { change(:take_back) }

pub fn start_over() {
  // A new practice desk has its own ink, so no jar carries over.
  if @mode == :practice {
    @practice_seed = new_seed()
    @practice_notebook = Notebook()
  }

  change(:start_over)
}
