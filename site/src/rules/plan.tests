import ./finding { Fault }
import ./helpers { after, sitting, stocked, watered }
import ./look { Lean }
import ./retest { has_retest }
import ./setup { Respect, Setup, ink_alone, own_setup }

fn step_after(looks: [Look]) -> Step {
  :write(step) = next(after(looks)) else panic("there's no next step")
  step
}

fn found(clean_at: Size, faults: [(Respect, Size)]) -> Next {
  :found(Finding { clean_at, faults: faults.map(((respect, at)) => Fault { respect, at }) })
}

test "a clean first stroke blames nothing" { expect next(after([:clean])) == found(0, []) }

test "the likelier culprit is borrowed first" {
  expect step_after([:ragged]).setup == Setup { ..own_setup, pen: :borrowed }
  expect step_after([:feathered]).setup == Setup { ..own_setup, paper: :borrowed }
}

test "a stroke that only ink can cause goes straight to a sample" {
  expect step_after([:clotted]).pour == :fresh(watered(10, 2))
  expect step_after([:pale]).pour == :fresh(stocked(10, 2))
}

test "a pen is blamed when another writes cleanly" {
  expect next(after([:ragged, :clean])) == found(1, [(:pen, 0)])
}

test "a pen that was borrowed along the way isn't blamed until hers has been tried again" {
  expect step_after([:ragged, :ragged, :clean])
    == Step { from: 2, setup: Setup { ..own_setup, paper: :borrowed }, pour: :nothing }
  expect next(after([:ragged, :ragged, :clean, :clean])) == found(3, [(:paper, 0)])
  expect next(after([:ragged, :ragged, :clean, :split])) == found(2, [(:pen, 3), (:paper, 1)])
}

test "the ink is tuned on her own pen and paper, if borrowing made no difference" {
  step = step_after([:ragged, :ragged, :ragged])
  expect step.from == 0 and step.setup == Setup { ..own_setup, sample: watered(10, 2) }
  expect next(after([:ragged, :ragged, :ragged, :clean])) == found(3, [(:ink, 0)])
}

test "a borrowed pen that helped is kept while the ink is tuned" {
  expect step_after([:split, :dry, :dry]).setup
    == Setup { pen: :borrowed, paper: :own, sample: watered(10, 2) }
}

test "a split that shows once the ink flows sends her back to the pen, with the same sample" {
  setup = Setup { pen: :borrowed, paper: :own, sample: watered(10, 2) }
  expect step_after([:clotted, :split]) == Step { from: 1, setup, pour: :nothing }
}

test "a mark that outlasts a good pen and paper is mixed for, without borrowing again" {
  for look in [Look.ragged, :split, :dry] {
    expect step_after([look, look, look, look]).setup
      == Setup { ..own_setup, sample: watered(10, 5) }
  }

  for look in [Look.feathered, :beaded, :flooded] {
    expect step_after([look, look, look, look]).setup
      == Setup { ..own_setup, sample: stocked(10, 5) }
  }
}

test "a lost sample is mixed again before the pen is changed" {
  var notebook = after([:clotted, :split])
  notebook.doubt_dish()
  expect next(notebook) is :write(step) and step.pour == :fresh(watered(10, 2))
}

test "ink that no water helps is tried with a good pen and paper before it's given up" {
  looks = List.filled(5, Look.clotted)
  expect step_after(looks).setup.pen == :borrowed
  expect step_after(looks + [:clotted, :clotted])
    == Step { from: 6, setup: ink_alone, pour: :nothing }
  expect next(after(looks + [:clotted, :clotted, :clotted])) == :beyond_mixing
}

test "the stroke from the inkwell doesn't change the mixes that follow it" {
  // Her own search closes on 16 : 5 and 14 : 5, and the last sample is tried on the borrowed
  // things.
  looks = [Look.clotted, :clotted, :pale, :pale, :clotted, :pale, :pale, :pale]
  expect step_after(looks).setup == ink_alone
  expect step_after(looks + [:clotted]).pour == :fresh(watered(24, 5))
  expect step_after(looks + [:clotted, :clotted]).pour == :more_additive(2)
}

// Whether the samples so far leave nothing to try on her own pen and paper.
fn has_own_search_ended(trials: [Trial]) -> Bool {
  Additive.all.any(
    additive => dilution.bracket(trials, own_setup, additive).next_pour(none) is none
  )
}

test "once her own search has ended, nothing new is mixed until the inkwell has had a fair trial" (
  first: Look,
  more: List<Look>,
) {
  looks = [first] + more
  var notebook = Notebook()
  while next(notebook) is :write(step) {
    if step.setup == Setup { pen: :borrowed, paper: :borrowed, sample: none } { return }
    if step.setup.sample is not none and has_own_search_ended(notebook.trials) {
      expect step.change_in(notebook.trials) != :ink
    }

    answer(edit notebook, looks[notebook.trials.size % looks.size])
  }
}

// The shares of an additive that were tried with a good pen and paper, and that came out one way.
fn shares_that(lean: Lean, additive: Additive, trials: [Trial]) -> List<Int> {
  trials.filter_map(trial => {
    mix = try trial.step.setup.sample
    if not trial.step.setup.has_tools_of(ink_alone) or mix.additive != additive { return none }
    if trial.look.lean == lean { some(10_000 * mix.added / mix.total()) } else { none }
  })
}

// How wide a range of mixes lies between the strongest that fell short and the weakest that
// overshot.
fn width_left(fell_short: [Int], overshot: [Int]) -> Int {
  (overshot.min() else 6666) - (fell_short.max() else 0)
}

test "ink is given up only when each search that the samples point to is down to its finest step" (
  first: Look,
  more: List<Look>,
) {
  looks = ([first] + more).map(look => if look == :clean { Look.ragged } else { look })
  var notebook = Notebook()
  while answer(edit notebook, looks[notebook.trials.size % looks.size]) {}

  needs_water = shares_that(:too_thick, :water, notebook.trials)
  needs_stock = shares_that(:too_thin, :stock, notebook.trials)
  if needs_stock.is_empty() or not needs_water.is_empty() {
    expect width_left(needs_water, shares_that(:too_thin, :water, notebook.trials)) <= 370
  }

  if needs_water.is_empty() or not needs_stock.is_empty() {
    expect width_left(needs_stock, shares_that(:too_thick, :stock, notebook.trials)) <= 370
  }
}

test "whatever she answers, the trials come to an end" (
  first: Look,
  more: List<Look>,
  spills: u64,
) {
  looks = [first] + more
  var notebook = Notebook()
  for count in 0..=76 {
    if (spills >> (count % 64)) & 1 == 1 { notebook.doubt_dish() }
    if not answer(edit notebook, looks[count % looks.size]) { return }
    expect notebook.trials.size <= 51 or has_retest(notebook.trials)
  }

  panic("76 trials weren't enough")
}

test "spills and changed answers don't take it past the longest run" (seed: Int) {
  for (notebook, _) in sitting(seed) {
    expect notebook.trials.size <= if has_retest(notebook.trials) { 76 } else { 51 }
  }
}
