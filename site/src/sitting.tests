// Generated sittings, played on the page itself.
import json
import test_tabs { BrowserTab, css, open_tab }
import ./driving { answer, bench, open_saved, play, text_of }
import ./labels
import ./rules/cure
import ./rules/finding { Finding }
import ./rules/helpers { after, cure_length, curing_sitting, sitting, still_counting }
import ./rules/look { Look }
import ./rules/mix { Additive }
import ./rules/move { Move, make_move }
import ./rules/notebook { Notebook, Trial }
import ./rules/plan
import ./rules/setup { Respect }
import ./words/briefing
import ./words/names { proportions }
import ./words/remedies

// All that the page may say of the inkwell before a sample has written cleanly, apart from the
// tasks of a trial, which words/briefing.tests follows. None of these puts anything in it.
const harmless = [
  "From the inkwell",
  "Try water on a few drops of it, and leave the inkwell alone.",
  "of ink from the inkwell.",
  "If you've already changed your inkwell, start over instead.",
  "Nothing goes into your inkwell until a sample has written cleanly.",
  "After each dip, touch it to the lika, the silk in the inkwell, to shed the excess.",
  "Leave the inkwell as it is, and show your teacher these trials.",
  "Start over here, with that jar as your inkwell.",
]

fn expect_harmless(text: Str, tasks: [Text]) {
  var rest: Text = text
  for phrase in tasks { rest = rest.replace(phrase, "") }
  for phrase in harmless { rest = rest.replace(phrase, "") }
  expect rest.lines().filter(line => line.contains("inkwell")) == []
}

fn expect_shown(tab: BrowserTab, notebook: Notebook) {
  expect_rows(tab, notebook.trials)
  :write(step) = plan.next(notebook) else return expect_ending(tab, notebook)
  words = briefing.brief(step, notebook)
  expect text_of(tab, "#heading, .reason") == "{words.title} | {words.reason}"
  expect tab.texts(css(".tasks li")) == words.tasks
  expect bench(tab) == step.setup
  expect tab.is_visible(labels.spill) == (step.setup.sample is not none)
  expect tab.count(css(".tally i")) == (step.setup.sample?.total() else 0)
  expect_harmless(tab.screen(), words.tasks)
}

// Adding up the notebook's "Drops poured" column has to give its "Ink" column.
fn expect_rows(tab: BrowserTab, trials: [Trial]) {
  inks = tab.texts(css("tbody td:nth-child(2)"))
  expect inks.size == trials.size

  var dish = Map<Text, Int>()
  for at, poured in tab.texts(css("tbody td:nth-child(6)")) {
    if poured.starts_with("Fresh: ") { dish.clear() }
    for amount in poured.replace("Fresh: ", "").split(',') {
      [count, liquid] = amount.words().list() else continue
      dish.get_or_insert(liquid, 0) += count.to_int() else panic("{count} isn't a count")
    }

    if trials[at].step.setup.sample is some(mix) {
      expect inks[at] == "{mix.ink} ink : {mix.added} {mix.additive.name}"
      expect inks[at] == dish.map((liquid, count) => "{count} {liquid}").join(" : ")
    } else {
      expect (inks[at], poured) == ("From the inkwell", "—")
    }
  }
}

// Each thing is either blamed, with its pair of strokes, or cleared by the clean one.
fn expect_verdict(tab: BrowserTab, finding: Finding, trials: [Trial]) {
  for respect in Respect.all {
    is_blamed = finding.faults.any(fault => fault.respect == respect)
    expect text_of(tab, "#heading").contains(respect.name) == is_blamed
    expect text_of(tab, ".reason").contains(respect.name) != is_blamed
  }

  if finding.faults.size < 3 {
    expect text_of(tab, ".reason").starts_with("Trial {finding.clean_at + 1} came out clean")
  }

  if finding.faults.is_empty() { return }
  sample = trials[finding.clean_at].step.setup.sample
  expect tab.texts(css("figcaption")) == finding.faults.flat_map(fault => {
    (own, changed) = if fault.respect == :ink and sample is some(mix) {
      ("From the inkwell", proportions(mix))
    } else {
      ("Your own", "Borrowed")
    }

    [
      "Trial {fault.at + 1}: {labels.card(trials[fault.at].look)} {own}",
      "Trial {finding.clean_at + 1}: Clean {changed}",
    ]
  })
}

// Whether two parts of an additive left one of these marks, with the borrowed pen and paper.
fn has_two_parts(additive: Additive, looks: [Look], trials: [Trial]) -> Bool {
  still_counting(trials).any(trial => {
    setup = trial.step.setup
    mix = setup.sample else return false
    (setup.pen, setup.paper) == (:borrowed, :borrowed)
      and (mix.additive, mix.added) == (additive, 2 * mix.ink)
      and looks.has(trial.look)
  })
}

// Whether the strongest mix with water was still too thick, whether the strongest with stock was
// still too thin, and whether a stroke was clean.
fn facts_of(trials: [Trial]) -> (Bool, Bool, Bool) {
  (
    has_two_parts(:water, [:ragged, :split, :dry, :clotted], trials),
    has_two_parts(:stock, [:feathered, :beaded, :flooded, :pale], trials),
    trials.any(trial => trial.look == :clean),
  )
}

fn expect_given_up(tab: BrowserTab, trials: [Trial]) {
  (is_thick, is_thin, has_clean) = facts_of(trials)
  reason = text_of(tab, ".reason")
  expect reason.contains("two parts of water") == is_thick
  expect reason.contains("may only have dried down") == is_thick
  expect reason.contains("two parts of stock") == is_thin
  expect reason.contains("bottle itself may be too thin") == is_thin
  expect reason.contains("mixes no further") == (is_thick or is_thin)
  expect reason.contains("No sample wrote cleanly") != has_clean
  expect tab.screen().contains("is for when the jar fails") == is_thick
  expect text_of(tab, ".spread h3")
    == if is_thick { "Thin some in a jar | Try other ink" } else { "Try other ink" }
}

fn expect_ending(tab: BrowserTab, notebook: Notebook) {
  expect bench(tab) is none
  if plan.next(notebook) is :found(finding) {
    expect_verdict(tab, finding, notebook.trials)
  } else {
    expect_given_up(tab, notebook.trials)
  }

  // A sample that was clean is no reason for a recipe, if the unmixed ink was clean after it.
  clean = notebook.trials.last_where(trial => trial.look == :clean)
  if plan.next(notebook) is :found(_) and clean?.step.setup.sample is some(mix) {
    if clean?.step.setup.pen == :borrowed or clean?.step.setup.paper == :borrowed {
      expect_harmless(tab.screen(), [])
    }

    expect text_of(tab, ".proportions").ends_with(" of {mix.additive.name} to {mix.ink} of ink.")
    expect text_of(tab, ".proportions").contains(" had {mix.added} drop")
  } else {
    expect_harmless(tab.screen(), [])
  }
}

// A sitting on the page takes seconds, so there are only a few.
const seeds = [0, 1, 3, 8]

test "the page shows what was planned, and leaves the inkwell alone until a sample is clean"
    with test_tabs {
  set_time_limit(120s)

  tab = open_tab("/")
  for (before, move) in sitting(each(seeds)) {
    var notebook = copy before
    make_move(edit notebook, move)
    play(tab, move)
    expect_shown(tab, notebook)
  }
}

test "those sittings reach a recipe, a remedy, a retest, and ink that's given up" {
  endings = seeds.flat_map(seed => sitting(seed)).map(((notebook, _)) => plan.next(notebook))
  expect endings.has(:beyond_mixing) and endings.any(it => it is :write(step) and step.is_retest)
  for respect in Respect.all {
    expect endings.any(
      it => it is :found(found) and found.faults.map(fault => fault.respect) == [respect]
    )
  }
}

const buttons = [labels.mend, labels.use_another, labels.mix_inkwell, labels.not_done]

// `settled` and `dose` come of the buttons that were pressed, and not of the notebook.
fn expect_cure_shown(tab: BrowserTab, notebook: Notebook, settled: Int, dose: Int?) {
  stage = if notebook.pending is none { cure.progress(notebook.trials)?.stage } else { none }
  is_mending = stage is some(:mending(_))
  expect buttons.map(button => tab.is_visible(button))
    == [is_mending, is_mending, stage == :mixing, notebook.pending is not none]
  expect tab.count(css(".recipe")) == Int(stage == :mixing)
  expect tab.screen().contains("Cured") == (stage == :cured)
  expect tab.count(css("tbody button")) == notebook.trials.size - settled
  expect tab.count(css(".settled")) == Int(settled > 0)
  dosed = text_of(tab, ".dosed").replace(",", "")
  expect dosed.words().list().filter_map(word => word.to_int()).first() == dose
  if plan.next(notebook) is :write(step) {
    expect tab.texts(css(".tasks li")) == briefing.brief(step, notebook).tasks
  }
}

const cure_seeds = [0, 4, 6, 8]

fn cure_moves(seed: Int) -> List<(Notebook, Move)> {
  moves = curing_sitting(seed)
  moves[moves.size - cure_length..]
}

test "the page offers just the buttons whose turn it is, all through a cure" with test_tabs {
  set_time_limit(120s)

  moves = cure_moves(each(cure_seeds))
  tab = open_saved(json.encode(moves[0].0))
  var presses = List<(Int, Int?)>()
  for (before, move) in moves {
    var notebook = copy before
    make_move(edit notebook, move)
    play(tab, move)
    match move {
      :press(:mix_inkwell(dose)) => presses.push((before.trials.size, dose.added))
      :press(_) => presses.push((before.trials.size, none))
      :take_back => _ = presses.pop()
      else => {}
    }

    (settled, dose) = presses.last() else (0, none)
    expect_cure_shown(tab, notebook, settled, dose)
  }
}

test "those cures reach every ending" {
  stages = cure_seeds
    .flat_map(seed => cure_moves(seed))
    .filter_map(((it, _)) => cure.progress(it.trials)?.stage)
  expect stages.has(:cured)
    and stages.has(:mixed_wrong)
    and stages.any(it => it is :past_mending(_))
}

// The moves of a cure, each with the notebook that it leaves, and whether her milliliters still
// hold. She types them whenever she's shown a recipe, and they hold until a trial asks for ink.
fn measured_moves(seed: Int) -> List<(Notebook, Move, Bool)> {
  var moves = List<(Notebook, Move, Bool)>(), is_measured = false
  for (before, move) in cure_moves(seed) {
    var notebook = copy before
    make_move(edit notebook, move)
    if cure.mix_to_scale(before) is not none { is_measured = true }
    if plan.next(notebook) is :write(step) and step.pour.ink() > 0 { is_measured = false }
    moves.push((notebook, move, is_measured))
  }

  moves
}

// The seeds of cures that come back to a recipe after she has measured, and then drawn more ink.
fn remeasuring_seeds() -> List<Int> {
  List.filled_by(300, seed => seed).filter(seed => {
    if curing_sitting(seed).is_empty() { return false }
    recipes = measured_moves(seed).filter(((it, _, _)) => cure.mix_to_scale(it) is not none)
    recipes.size > 1 and recipes[1..].any(((_, _, is_measured)) => not is_measured)
  })
}

test "milliliters get no recipe once a later trial has asked for ink, in her tab or another"
    with test_tabs {
  set_time_limit(120s)

  chosen = remeasuring_seeds()
  expect chosen.size >= 8
  for seed in chosen[..8] {
    hers = open_tab("/", browser: "{seed}")
    hers.store(:local, "notebook", json.encode(cure_moves(seed)[0].0))
    tabs = [hers, open_tab("/", browser: "{seed}")]
    for (_, move, is_measured) in measured_moves(seed) {
      for tab in tabs {
        if tab.count(css(".recipe")) == 1 { tab.type(labels.ink_field, "10") }
      }

      play(hers, move)
      for tab in tabs { expect is_measured or tab.count(css(".dose")) == 0 }
    }
  }
}

test "every ticked recipe warns of Start over between its sum and its amounts, and no other does"
    with test_tabs {
  set_time_limit(120s)

  tab = open_tab("/")
  var sums = 0
  for seed in 0..150 {
    (notebook, _) =
      sitting(seed).first_where(((it, _)) => cure.mix_to_scale(it) is not none) else continue
    tab.store(:local, "notebook", json.encode(notebook))
    tab.reload()
    tab.type(labels.ink_field, "100")
    expect not text_of(tab, ".recipe").contains("Start over")

    tab.click(labels.from_start_box)
    if tab.count(css(".dose")) == 0 { continue }
    sums += 1
    expect text_of(tab, ".subtraction + .warning:has(+ .dose)").contains("before a Start over")
  }

  expect sums >= 5
}

// Some of the notebooks in which the ink was given up, for each set of facts that they can show.
fn given_up_notebooks() -> Map<(Bool, Bool, Bool), List<Notebook>> {
  var by_facts = Map<(Bool, Bool, Bool), List<Notebook>>()
  for seed in 0..1500 {
    for (notebook, _) in sitting(seed) {
      if plan.next(notebook) != :beyond_mixing { continue }
      edit alike = by_facts.get_or_insert(facts_of(notebook.trials), [])
      if alike.size < 4 { alike.push(notebook) }
    }
  }

  by_facts
}

test "the reason for giving up says just what the trials showed" with test_tabs {
  set_time_limit(120s)

  by_facts = given_up_notebooks()
  expect by_facts.size == 8

  tab = open_tab("/")
  for notebook in by_facts.values().flatten() {
    tab.store(:local, "notebook", json.encode(notebook))
    expect text_of(tab, ".eyebrow") == "After {notebook.trials.size} trials"
    expect_ending(tab, notebook)
  }
}

test "whatever jar an ending has her make, the next trials follow on from it" with test_tabs {
  set_time_limit(120s)

  others = endings_after_a_change() + [after([:clotted])]
  tab = open_tab("/")
  for notebook in given_up_notebooks().values().flatten() + others {
    tab.store(:local, "notebook", json.encode(notebook))
    tasks = text_of(tab, ".tasks")
    play(tab, :start_over)
    expect text_of(tab, ".tasks").contains("jar as your inkwell")
      == tasks.contains("jar as your inkwell")
    answer(tab, ["Clean"])
    expect tab.screen().contains("still dried down")
      == tasks.contains("two of water in a clean jar")
  }
}

test "no remedy puts anything in the inkwell" {
  look = each(Look.all)
  for remedy in [
    remedies.for_pen(look),
    remedies.for_paper(look),
    remedies.for_dried_ink,
    remedies.for_hopeless_ink,
  ] {
    expect_harmless(remedy.tasks.join("\n"), [])
  }
}

// All that an ending may say of a sample or the dish. None of these relies on what's in the dish.
const apart_from_the_dish = [
  "The sample that wrote cleanly had",
  "No sample wrote cleanly",
  "One topped-up sample wrote cleanly, but failed its check.",
  "A sample with two parts of",
  "These samples took",
]

// The notebooks that come of changing one answer, at any point in a sitting.
fn changed_notebooks(seed: Int) -> List<Notebook> {
  var changed = List<Notebook>()
  for (before, _) in sitting(seed) {
    for at, trial in before.trials {
      for look in [Look.clean, :dry].filter(other => other != trial.look) {
        var notebook = copy before
        make_move(edit notebook, :correct(at, look))
        changed.push(notebook)
      }
    }
  }

  changed
}

// A notebook for each kind of ending, which a changed answer has led straight to.
fn endings_after_a_change() -> List<Notebook> {
  var by_faults = Map<List<Respect>?, Notebook>()
  for seed in 0..20 {
    for notebook in changed_notebooks(seed) {
      match plan.next(notebook) {
        :found(finding) => by_faults[finding.faults.map(fault => fault.respect)] = notebook
        :beyond_mixing => by_faults[none] = notebook
        :write(_) => {}
      }
    }
  }

  by_faults.values()
}

test "no ending sends her back to a sample whose count was lost" with test_tabs {
  set_time_limit(120s)

  // The three things can be blamed in eight ways, or the ink can be given up.
  endings = endings_after_a_change()
  expect endings.size == 9

  for at, notebook in endings {
    tab = open_tab("/", browser: "{at}")
    tab.store(:local, "notebook", json.encode(notebook))
    expect text_of(tab, ".eyebrow").starts_with("After ")
    if tab.count(css(".recipe")) > 0 { tab.type(labels.ink_field, "10") }

    var rest = tab.screen()
    for phrase in apart_from_the_dish { rest = rest.replace(phrase, "") }
    expect rest.lines().filter(line => line.contains("sample") or line.contains("dish")) == []
  }
}

test "unreadable trials leave her where starting over would, unless the tab still has them"
    with test_tabs {
  set_time_limit(120s)

  var notebook = after([:clotted, :dry, :pale])
  saved = json.encode(notebook)
  cut = each(0, saved.size / 2, saved.size - 1)
  is_reloaded = each(false, true)
  look = each(Look.ragged, Look.clotted)

  tab = open_tab("/")
  tab.store(:local, "notebook", saved)
  tab.store(:local, "notebook", saved.first_bytes(cut))
  if is_reloaded {
    tab.reload()
    make_move(edit notebook, :start_over)
  }

  expect_shown(tab, notebook)
  expect text_of(tab, ".alert").contains("the notebook starts again") == is_reloaded

  play(tab, :answer(look))
  make_move(edit notebook, :answer(look))
  expect_shown(tab, notebook)
}
