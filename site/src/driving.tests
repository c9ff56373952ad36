// The steps, answers and expectations that the page tests share.
import test_tabs { BrowserTab, css, open_tab }
import ./labels
import ./rules/helpers
import ./rules/mix { Additive, Mix }
import ./rules/move { Move }
import ./rules/setup { Setup, Source }

pub const ink_and_pen = helpers.ink_and_pen.map(look => labels.card(look))
pub const all_three = helpers.all_three.map(look => labels.card(look))

// Her pen splits, her paper beads, and her ink is clean from 47.5% to 52.5% of water. Each stroke
// takes 0.6 of a drop, so trial 6's 10 : 10 really holds 52.8%.
pub const due_a_retest = [
  "Clotted", "Clotted", "Split", "Beaded", "Dry", "Feathered", "Dry", "Clean", "Dry", "Dry",
  "Clotted",
]

// As the page saved ink_and_pen before there were cures, or a count of the ink drawn.
pub const uncured: Str = embed "uncured.json"

pub fn answer(tab: BrowserTab, looks: [Str]) {
  for look in looks {
    tab.click(look)
    tab.click(labels.confirm_stroke)
  }
}

pub fn correct(tab: BrowserTab, number: Int, look: Str) {
  tab.click(labels.look_again(number))
  tab.click(css("dialog input[aria-label={look}]"))
  tab.click(labels.change_answer)
}

// Presses one of the cure's buttons for each of `looks`, and answers its trial.
pub fn try_out(tab: BrowserTab, button: Str, looks: [Str]) {
  for look in looks {
    tab.click(button)
    answer(tab, [look])
  }
}

pub fn start_over(tab: BrowserTab) {
  tab.click(labels.start_over)
  tab.click(labels.clear_trials)
}

pub fn mix_inkwell(tab: BrowserTab, milliliters: Str) {
  tab.type(labels.ink_field, milliliters)
  tab.click(labels.mix_inkwell)
}

// Makes one of the rules' moves on the page.
pub fn play(tab: BrowserTab, move: Move) {
  match move {
    :answer(look) => answer(tab, [labels.card(look)])
    :spill => tab.click(labels.spill)
    :correct(at, look) => correct(tab, at + 1, labels.card(look))
    :press(:mend) => tab.click(labels.mend)
    :press(:use_another) => tab.click(labels.use_another)
    :press(:mix_inkwell(dose)) => mix_inkwell(tab, (F64(dose.kept) / 20.0).to_fixed(2))
    :take_back => tab.click(labels.not_done)
    :start_over => start_over(tab)
  }
}

pub fn open_after(looks: [Str]) -> BrowserTab {
  tab = open_tab("/")
  answer(tab, looks)
  tab
}

pub fn open_saved(notebook: Str) -> BrowserTab {
  tab = open_tab("/")
  tab.store(:local, "notebook", notebook)
  tab.reload()
  tab
}

pub fn text_of(tab: BrowserTab, selector: Str) -> Text { tab.texts(css(selector)).join(" | ") }

pub const throw_away = "Throw the old sample away, and rinse the dish. Don't pour it back."

pub const throw_away_if_mixed =
  "Throw the old sample away, if you mixed one, and rinse the dish. Don't pour it back."

pub fn start_sample(ink: Int) -> Text {
  "With a clean dropper, put {ink} drops of ink from the inkwell in a clean, dry dish."
}

// The page is at this trial, which begins by emptying the dish and mixing these drops.
pub fn expect_fresh(tab: BrowserTab, trial: Int, ink: Int, added: Int, additive: Str = "water") {
  expect text_of(tab, ".eyebrow").starts_with("Trial {trial} ")
  expect tab.count(css(".recipe")) == 0
  expect tab.texts(css(".tasks li"))[..3]
    == [throw_away, start_sample(ink), "Add {added} drops of {additive} to the dish, and stir."]
}

// What the page says to write with, or none if the trials are over.
pub fn bench(tab: BrowserTab) -> Setup? {
  [ink, pen, paper] = tab.texts(css(".bench b")) else return none
  Setup { pen: source(pen), paper: source(paper), sample: sample(ink) }
}

fn source(text: Str) -> Source {
  if text == "Borrowed" { :borrowed } else { :own }
}

fn sample(text: Str) -> Mix? {
  [ink, _, _, added, additive] = text.words().list() else return none
  Mix {
    ink: try ink.to_int(),
    added: try added.to_int(),
    additive: try Additive.from_name(additive),
  }
}

// Answers each trial as `desk` would write it, and returns what they were written with.
pub fn work_through(tab: BrowserTab, desk: fn(Setup) -> Str) -> ignorable List<Setup> {
  var written = List<Setup>()
  while bench(tab) is some(setup) {
    answer(tab, [desk(setup)])
    written.push(setup)
  }

  written
}
