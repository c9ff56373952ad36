// She reports a spill on a trial whose sample was to be mixed afresh anyway.
import test_tabs { BrowserTab, css }
import ./driving {
  answer, correct, due_a_retest, expect_fresh, ink_and_pen, open_after, text_of, throw_away,
}
import ./labels

with test_tabs

const noted = "The spill is noted. This is still the same trial, so do its tasks again."

// Reports a spill, which has to leave her at the same trial, with the same tasks.
fn expect_kept(tab: BrowserTab, sample: Str) {
  trial = "hgroup, .standing, .bench, .tasks, .history"
  before = text_of(tab, trial)
  expect not tab.is_visible(noted)
  tab.click(labels.spill)
  expect tab.is_visible(noted) and text_of(tab, trial) == before
  expect tab.texts(css(".bench b"))[0] == sample
  expect text_of(tab, ".tasks li:first-child") == throw_away
}

test "after a spilled first sample, she's asked to measure" {
  tab = open_after(["Clotted"])
  tab.click(labels.spill)
  if each(false, true) { tab.reload() }
  expect tab.is_visible(noted)
  expect_fresh(tab, 2, 10, 2)

  answer(tab, ["Clean"])
  tab.reload()
  tab.type(labels.ink_field, "3")
  tab.click(labels.from_start_box)
  expect text_of(tab, ".recipe")
    == "You left a trial unanswered after it asked for ink from the inkwell, so the page can't tell how much the samples took. Untick the box, and measure what's there now."
  expect tab.is_disabled(labels.mix_inkwell)

  tab.click(labels.from_start_box)
  tab.type(labels.ink_field, "2")
  expect text_of(tab, ".recipe li:first-child").starts_with("Add 8 drops of water ")
}

test "a spilled check is the same check" {
  tab = open_after(["Clotted", "Dry", "Clean"])
  expect_kept(tab, "10 ink : 5 water")
  expect text_of(tab, "#heading") == "Check it with a fresh sample"
}

test "a spilled retest is the same retest, even after a reload" {
  tab = open_after(due_a_retest)
  expect_kept(tab, "10 ink : 10 water")
  tab.reload()
  expect text_of(tab, "#heading") == "Retest it with a fresh sample" and tab.is_visible(noted)
  expect text_of(tab, ".bench b") == "10 ink : 10 water | Borrowed | Borrowed"
  expect_fresh(tab, 12, 10, 10)
  answer(tab, ["Feathered"])
  expect text_of(tab, ".eyebrow, #heading") == "After 12 trials | Mixing didn't cure this ink"
}

test "a spilled try uses up no try, and can still be taken back" {
  tab = open_after(ink_and_pen)
  tab.click(labels.mend)
  expect_kept(tab, "10 ink : 5 water")
  for button in [labels.not_done, labels.mend] { tab.click(button) }
  expect text_of(tab, ".reason").ends_with("This is try 1 of 3.") and not tab.is_visible(noted)
}

test "a spilled sample that follows on from one before the inkwell's stroke keeps its drops" {
  tab = open_after([
    "Clotted", "Clotted", "Pale", "Pale", "Clotted", "Pale", "Pale", "Pale", "Clotted",
  ])
  expect_kept(tab, "24 ink : 5 water")
}

test "the note goes with its trial, and the new sample can be added to" {
  tab = open_after(["Clotted"])
  tab.click(labels.spill)
  if each(false, true) {
    answer(tab, ["Dry"])
    expect text_of(tab, ".tasks li:first-child") == "Add 3 drops of water to the dish, and stir."
  } else {
    correct(tab, 1, "Pale")
  }

  expect not tab.is_visible(noted)
}

test "a trial from the inkwell has nothing to spill, and nor has Practice" {
  tab = open_after([])
  expect not tab.is_visible(labels.spill)
  answer(tab, ["Ragged"])
  expect not tab.is_visible(labels.spill)

  tab.click(labels.practice)
  for look in ["Clotted", "Dry"] {
    answer(tab, [look])
    expect tab.count(css(".tally")) == 1 and not tab.is_visible(labels.spill)
  }
}
