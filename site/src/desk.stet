// The page's state. The notebook is saved in the browser, and every tab shows the same one.
import storage
import ./rules/look { Look }
import ./rules/notebook { Notebook }
import ./rules/plan

live saved = storage.slot("notebook", Notebook())

pub live notebook = @saved.value
pub live next = plan.next(@notebook)

// A change is dropped if another tab has got there first, since it was meant for what's on screen.
fn change(make_change: pure fn(edit Notebook)) {
  seen = @notebook
  @saved.change(latest => if latest == seen { make_change(edit latest) })
}

pub fn answer(look: Look) { change(it => plan.answer(edit it, look)) }

pub fn doubt_dish() { change(it => it.doubt_dish()) }

pub fn correct(at: Size, look: Look) { change(it => it.correct(at, look)) }

pub fn start_over() { @saved.set(Notebook()) }
