// Generated sittings, played on the page itself.
import test_tabs { BrowserTab, css, open_tab }
import ./driving { answer, bench, correct, text_of }
import ./rules/helpers { sitting }
import ./rules/look { Look }
import ./rules/move { Move, make_move }
import ./rules/notebook { Notebook }
import ./rules/plan
import ./rules/setup { Respect }
import ./words/briefing
import ./words/names { look_title }
import ./words/remedies

// All that the page may say of the inkwell before a sample has written cleanly, apart from the
// tasks of a trial, which words/briefing.tests follows. None of these puts anything in it.
const harmless = [
  "From the inkwell",
  "Try water on a few drops of it, and leave the inkwell alone.",
  "of ink from the inkwell.",
  "Nothing goes into your inkwell until a sample has written cleanly.",
  "After each dip, touch it to the lika, the silk in the inkwell, to shed the excess.",
  "Leave the inkwell as it is, and show your teacher these trials.",
  "Start over here, with that jar as your inkwell.",
]

fn expect_harmless(text: Str, tasks: [Text]) {
  var rest: Text = text
  for phrase in tasks { rest = rest.replace(phrase, "") }
  for phrase in harmless { rest = rest.replace(phrase, "") }
  expect rest.lines().filter(line => line.contains("inkwell")) == []
}

fn play(tab: BrowserTab, move: Move) {
  match move {
    :answer(look) => answer(tab, [look_title(look)])
    :spill => tab.click("Spilled, dried or lost count? Mix it afresh")
    :correct(at, look) => correct(tab, at + 1, look_title(look))
    :start_over => {
      tab.click("Start over")
      tab.click("Clear my trials")
    }
  }
}

fn expect_shown(tab: BrowserTab, notebook: Notebook) {
  :write(step) = plan.next(notebook) else return expect_ending(tab, notebook)
  words = briefing.brief(step, notebook)
  expect text_of(tab, "#heading, .reason") == "{words.title} | {words.reason}"
  expect tab.texts(css(".tasks li")) == words.tasks
  expect bench(tab) == step.setup
  expect tab.count(css(".tally i")) == (step.setup.sample?.total() else 0)
  expect_harmless(tab.screen(), words.tasks)
}

fn expect_ending(tab: BrowserTab, notebook: Notebook) {
  expect bench(tab) is none

  // A sample that was clean is no reason for a recipe, if the unmixed ink was clean after it.
  clean = notebook.trials.last_where(trial => trial.look == :clean)
  if clean?.step.setup.sample is some(mix) {
    expect text_of(tab, ".proportions").ends_with(" of {mix.additive.name} to {mix.ink} of ink.")
    expect text_of(tab, ".proportions").contains(" had {mix.added} drop")
  } else {
    expect_harmless(tab.screen(), [])
  }
}

// A sitting on the page takes seconds, so there are only a few.
const seeds = [0, 3, 4, 7]

test "the page shows what was planned, and leaves the inkwell alone until a sample is clean"
    with test_tabs {
  set_time_limit(120s)

  tab = open_tab("/")
  for (before, move) in sitting(each(seeds)) {
    var notebook = copy before
    make_move(edit notebook, move)
    play(tab, move)
    expect_shown(tab, notebook)
  }
}

test "those sittings reach a recipe, a remedy, and ink that's given up" {
  endings = seeds.flat_map(seed => sitting(seed)).map(((notebook, _)) => plan.next(notebook))
  expect endings.has(:beyond_mixing)
  for respect in Respect.all {
    expect endings.any(
      it => it is :found(found) and found.faults.map(fault => fault.respect) == [respect]
    )
  }
}

test "no remedy puts anything in the inkwell" {
  look = each(Look.all)
  for remedy in [remedies.for_pen(look), remedies.for_paper(look), remedies.for_hopeless_ink] {
    expect_harmless(remedy.tasks.join("\n"), [])
  }
}
