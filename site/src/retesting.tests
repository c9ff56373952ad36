// A search that runs out between two samples, where one was topped up, worked through on the page.
import test_tabs { BrowserTab, css }
import ./driving { answer, correct, due_a_retest, expect_fresh, open_after, open_saved, text_of }

with test_tabs

// As an older page saved due_a_retest, when it had given up.
const given_up: Str = embed "given_up_topped_up.json"

// This runs out between 13 : 10 and 13 : 11, which were both topped up.
const both_topped_up = [
  "Clotted", "Split", "Beaded", "Dry", "Dry", "Feathered", "Dry", "Feathered", "Clotted",
]

fn expect_fresh_on_borrowed(
  tab: BrowserTab,
  trial: Int,
  ink: Int,
  added: Int,
  additive: Str = "water",
) {
  expect_fresh(tab, trial, ink, added, additive: additive)
  expect tab.texts(css(".tasks li"))[3..] == [
    "Wipe the borrowed pen clean, and dip it in the dish.",
    "Write the stroke on the borrowed paper.",
  ]
}

fn expect_given_up(tab: BrowserTab, trials: Int) {
  expect text_of(tab, ".eyebrow, #heading") == "After {trials} trials | Mixing didn't cure this ink"
}

test "ink isn't given up on a topped-up sample, whose mix is clean when it's fresh" {
  tab = if each(false, true) { open_saved(given_up) } else { open_after(due_a_retest) }
  expect_fresh_on_borrowed(tab, 12, 10, 10)
  answer(tab, ["Clean", "Split", "Beaded"])
  expect text_of(tab, ".eyebrow, #heading") == "After 14 trials | It's your ink, pen and paper"
  expect text_of(tab, ".proportions")
    == "The sample that wrote cleanly had 10 drops of water to 10 of ink."
}

test "the retest says why, and the chart shows which answer it replaces" {
  tab = open_after(due_a_retest)
  expect text_of(tab, ".eyebrow, #heading")
    == "Trial 12 · like trial 11, but for the ink | Retest it with a fresh sample"
  expect text_of(tab, ".reason")
    == "The search has run out between a mix that was too thick and one that was too thin. Trial 6 was one of them, and came out feathered. But its sample was topped up after a pen had taken some, so its proportions may be off. Mix the same drops afresh, and this answer will replace that one."

  answer(tab, ["Dry"])
  expect text_of(tab, ".reason") == "Trial 12 came out dry. The mix needs more water."
  expect text_of(tab, ".closing-in li:nth-child(3) :is(b, small)")
    == "6. Feathered | Topped up, so trial 12's answer replaces this one."

  // The scale ends at two thirds water, so trial 10's 9/19 is at 71%, and a half at 75%.
  expect [8, 9].map(row => tab.attribute(css(".closing-in li:nth-child({row}) .open"), "style"))
    == [some("left: 71%; width: 29%;"), some("left: 75%; width: 25%;")]
}

test "changing a retest's answer goes on from the new one" {
  tab = open_after(due_a_retest + ["Feathered"])
  correct(tab, 12, "Dry")
  tab.reload()
  expect_fresh_on_borrowed(tab, 13, 10, 20)
}

test "a fresh answer that leans the same way ends the search" {
  expect_given_up(open_after(due_a_retest + ["Feathered"]), 12)
}

test "one that leans the other way reopens it" {
  expect_fresh_on_borrowed(open_after(due_a_retest + ["Dry"]), 13, 10, 20)
}

test "if both were topped up, the one with less water goes first" {
  tab = open_after(both_topped_up)
  expect_fresh_on_borrowed(tab, 10, 13, 10)
  answer(tab, ["Dry"])
  expect_fresh_on_borrowed(tab, 11, 13, 11)
  answer(tab, ["Feathered"])
  expect_given_up(tab, 11)
}

test "samples with stock are retested too" {
  tab = open_after([
    "Pale", "Beaded", "Split", "Feathered", "Feathered", "Dry", "Feathered", "Dry", "Pale",
  ])
  for (trial, stock, look) in [(10, 10, "Feathered"), (11, 11, "Dry")] {
    expect text_of(tab, "#heading") == "Retest it with a fresh sample"
    expect_fresh_on_borrowed(tab, trial, 13, stock, additive: "stock")
    answer(tab, [look])
  }

  expect_given_up(tab, 11)
  expect text_of(tab, ".spread h3") == "Try other ink"
}
