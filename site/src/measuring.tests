// She gives the ink that she started with, and the page takes off what the samples drew.
import test_tabs { BrowserTab, css, open_tab }
import ./driving {
  answer, correct, ink_and_pen, open_after, open_saved, start_over, text_of, try_out, uncured,
}
import ./labels

with test_tabs

// Like ink_and_pen, this gives 10 : 5, from two samples of 10 drops.
const ink_at_fault = ["Clotted", "Dry", "Clean", "Clean"]

const too_little =
  "After the samples, less than 2 ml is left, which is too little to scale a recipe to."

const left_unanswered = "You left a trial unanswered after it asked for ink from the inkwell, so the page can't tell how much the samples took."

fn give_start(tab: BrowserTab, milliliters: Str) {
  tab.type(labels.ink_field, milliliters)
  tab.click(labels.from_start_box)
}

// The sum, if there is one, and the tasks that pour something.
fn amounts(tab: BrowserTab) -> List<Text> {
  tab.texts(css(".subtraction, .recipe li:not(:last-child)"))
}

fn expect_refused(tab: BrowserTab, reason: Str) {
  expect text_of(tab, ".recipe") == "{reason} Untick the box, and measure what's there now."
  expect tab.is_disabled(labels.mix_inkwell)
}

test "the recipe is scaled to what the samples have left" {
  warning = "If you've already poured this recipe, don't pour it again."
  tab = open_after(ink_at_fault)
  tab.type(labels.ink_field, "10")
  expect not tab.is_checked(labels.from_start_box) and tab.is_visible(warning)
  expect amounts(tab) == ["Add 100 drops of water to the inkwell, which makes 15 ml in all."]

  tab.click(labels.from_start_box)
  expect text_of(tab, ".dose") == "4.5 ml of water to 9 ml of ink" and tab.is_visible(warning)
  expect amounts(tab) == [
    "10 ml, less 20 drops for samples, leaves 9 ml.",
    "Add 90 drops of water to the inkwell, which makes 13.5 ml in all.",
  ]

  tab.type(labels.ink_field, "10,09")
  expect text_of(tab, ".subtraction") == "10.05 ml, less 20 drops for samples, leaves 9.05 ml."
}

test "ticking the box changes no trial, verdict or proportion" {
  tab = open_after(ink_at_fault)
  rest = "hgroup, .standing, figcaption, .proportions, .closing-in, .history"
  before = (text_of(tab, rest), tab.stored(:local, "notebook"))
  give_start(tab, "10")
  expect (text_of(tab, rest), tab.stored(:local, "notebook")) == before
}

test "room is made only for what's left" {
  tab = open_after(["Clotted", "Clean"])
  give_start(tab, "10")
  tab.type(labels.capacity_field, "11.4")
  expect amounts(tab) == [
    "10 ml, less 10 drops for samples, leaves 9.5 ml.",
    "Add 38 drops of water to the inkwell, which makes 11.4 ml in all.",
  ]

  tab.type(labels.capacity_field, "11")
  expect amounts(tab)[1..] == [
    "To make room, pour 0.35 ml of ink into a jar, which leaves 9.15 ml.",
    "Add 37 drops of water to the inkwell, which makes 11 ml in all.",
  ]

  tab.click(labels.mix_inkwell)
  expect text_of(tab, ".dosed")
    == "You poured off 0.35 ml of ink, and added 37 drops of water to the inkwell."
}

test "stock isn't taken off" {
  tab = open_after(["Pale", "Clean"])
  give_start(tab, "5")
  expect amounts(tab) == [
    "5 ml, less 10 drops for samples, leaves 4.5 ml.",
    "Add 18 drops of stock to the inkwell, which makes 5.4 ml in all.",
  ]
}

test "ink that was added to the dish is" {
  tab = open_after(["Clotted", "Feathered", "Clean", "Clean"])
  give_start(tab, "10")
  expect amounts(tab) == [
    "10 ml, less 32 drops for samples, leaves 8.4 ml.",
    "Add 21 drops of water to the inkwell, which makes 9.45 ml in all.",
  ]
}

test "and so are the samples of her tries" {
  tab = open_after(ink_and_pen)
  try_out(tab, labels.mend, ["Ragged", "Clean"])
  give_start(tab, "10")
  expect amounts(tab) == [
    "10 ml, less 40 drops for samples, leaves 8 ml.",
    "Add 80 drops of water to the inkwell, which makes 12 ml in all.",
  ]
}

test "less than 2 ml left gives no amounts" {
  tab = open_after(ink_at_fault)
  give_start(tab, "3")
  expect amounts(tab) == [
    "3 ml, less 20 drops for samples, leaves 2 ml.",
    "Add 20 drops of water to the inkwell, which makes 3 ml in all.",
  ]

  tab.type(labels.ink_field, "2.95")
  expect_refused(tab, too_little)
  tab.click(labels.from_start_box)
  expect amounts(tab) == ["Add 29 drops of water to the inkwell, which makes 4.4 ml in all."]
}

test "a liter is scaled too, and samples that took more than she typed leave nothing" {
  tab = open_after(["Clotted"] + List.filled(4, "Feathered"[..]) + ["Clean", "Clean"])
  expect tab.is_visible("These samples took 87 drops of ink from the inkwell.")
  give_start(tab, "1000")
  expect amounts(tab) == [
    "1000 ml, less 87 drops for samples, leaves 995.65 ml.",
    "Add 642 drops of water to the inkwell, which makes 1027.75 ml in all.",
  ]

  tab.type(labels.ink_field, "2")
  expect_refused(tab, too_little)
}

test "what she types is checked before anything is taken off" {
  tab = open_after(ink_at_fault)
  if each(false, true) { tab.click(labels.from_start_box) }
  for (ink, capacity, problem) in [
    ("", "", "Say how much ink you have, and the recipe will be scaled to it."),
    ("1.95", "", "Give each amount as a number from 2 to 1000, such as 12 or 7.5."),
    ("1000.5", "", "Give each amount as a number from 2 to 1000, such as 12 or 7.5."),
    ("10", "big", "Give each amount as a number from 2 to 1000, such as 12 or 7.5."),
    ("12", "11.5", "That's more ink than the inkwell holds."),
  ] {
    tab.type(labels.ink_field, ink)
    tab.type(labels.capacity_field, capacity)
    expect text_of(tab, ".recipe") == problem and tab.is_disabled(labels.mix_inkwell)
  }
}

test "the box is remembered as long as the milliliters" {
  tab = open_after(ink_at_fault)
  give_start(tab, "10")
  tab.click(labels.mix_inkwell)
  tab.click(labels.not_done)
  expect tab.value(labels.ink_field) == "10" and tab.is_checked(labels.from_start_box)
  expect amounts(tab)[1].starts_with("Add 90 drops of water ")

  match each("reload", "practice", "start over") {
    "reload" => tab.reload()
    "practice" => for title in [labels.practice, labels.own_desk] { tab.click(title) }
    else => {
      start_over(tab)
      answer(tab, ink_at_fault)
    }
  }

  expect tab.value(labels.ink_field) == "" and not tab.is_checked(labels.from_start_box)
}

test "changing a try's answer clears the amounts, since more tries draw more ink" {
  tab = open_after(ink_and_pen)
  try_out(tab, labels.mend, ["Clean"])
  tab.type(labels.ink_field, "3")
  tab.type(labels.capacity_field, "20")
  if each(false, true) { tab.click(labels.from_start_box) }
  correct(tab, 7, "Ragged")
  try_out(tab, labels.mend, ["Ragged", "Clean"])
  expect amounts(tab) == [] and tab.is_disabled(labels.mix_inkwell)
  expect (
    tab.value(labels.ink_field),
    tab.value(labels.capacity_field),
    tab.is_checked(labels.from_start_box),
  ) == ("", "", false)

  tab.type(labels.ink_field, "2")
  expect amounts(tab) == ["Add 20 drops of water to the inkwell, which makes 3 ml in all."]
  for button in [labels.mix_inkwell, labels.not_done] { tab.click(button) }
  expect tab.value(labels.ink_field) == "2"
}

test "a tab that missed a try being taken back forgets its amounts too" {
  tab = open_after(ink_and_pen)
  try_out(tab, labels.mend, ["Clean"])
  tab.type(labels.ink_field, "3")

  // Elsewhere, she ends up with the same trials.
  other = open_tab("/", browser: "other")
  other.store(:local, "notebook", tab.stored(:local, "notebook") else panic("nothing was saved"))
  correct(other, 7, "Ragged")
  for button in [labels.mend, labels.not_done] { other.click(button) }
  correct(other, 7, "Clean")
  tab.store(:local, "notebook", other.stored(:local, "notebook") else panic("nothing was saved"))
  expect tab.value(labels.ink_field) == ""
}

test "she's warned twice that a measurement from before Start over won't do" {
  tab = open_after(["Clotted"] + List.filled(4, "Feathered"[..]) + ["Clean", "Clean"])
  tab.click(labels.start_over)
  expect text_of(tab, "dialog").contains(
    "An earlier measurement of your ink won't do for the new trials, since the page forgets what the samples took."
  )

  tab.click(labels.clear_trials)
  answer(tab, ["Clotted", "Clean"])
  give_start(tab, "10")
  expect tab.texts(css(".recipe > p:not(.aside), .recipe li:first-child")) == [
    "10 ml, less 10 drops for samples, leaves 9.5 ml.",
    "Samples from before a Start over aren't taken off. If you measured before one, untick the box, and measure what's there now.",
    "1.9 ml of water to 9.5 ml of ink",
    "Add 38 drops of water to the inkwell, which makes 11.4 ml in all.",
  ]

  tab.click(labels.from_start_box)
  tab.type(labels.ink_field, "5.15")
  expect amounts(tab) == ["Add 21 drops of water to the inkwell, which makes 6.2 ml in all."]
  expect not text_of(tab, ".recipe").contains("Start over")
}

test "Practice has the box too" {
  tab = open_after([])
  tab.click(labels.practice)
  answer(tab, ink_at_fault)
  expect not tab.is_checked(labels.from_start_box)
  tab.click(labels.from_start_box)
  expect text_of(tab, ".subtraction") == "10 ml, less 20 drops for samples, leaves 9 ml."
}

test "the ink of trials that a changed answer dropped comes off, though it isn't listed" {
  tab = open_after(["Clotted", "Feathered", "Clean", "Clean"])
  correct(tab, 2, "Clean")
  tab.reload()
  give_start(tab, "10")
  expect tab.is_visible("These samples took 10 drops of ink from the inkwell.")
  expect amounts(tab) == [
    "10 ml, less 32 drops for samples, leaves 8.4 ml.",
    "Add 34 drops of water to the inkwell, which makes 10.1 ml in all.",
  ]
}

test "looking again keeps the count, if it changes nothing" {
  tab = open_after(["Clotted"])
  correct(tab, 1, "Clotted")
  answer(tab, ["Clean"])
  give_start(tab, "10")
  expect amounts(tab) == [
    "10 ml, less 10 drops for samples, leaves 9.5 ml.",
    "Add 38 drops of water to the inkwell, which makes 11.4 ml in all.",
  ]
}

test "a try that's taken back may have drawn its ink, so she's asked to measure" {
  tab = open_after(ink_and_pen)
  for button in [labels.mend, labels.not_done, labels.mend] { tab.click(button) }
  answer(tab, ["Clean"])
  tab.reload()
  give_start(tab, "10")
  expect tab.is_visible("These samples took 30 drops of ink from the inkwell.")
  expect_refused(tab, left_unanswered)
  tab.click(labels.from_start_box)
  expect amounts(tab) == ["Add 100 drops of water to the inkwell, which makes 15 ml in all."]
}

test "so may a trial that she leaves by a spill or a changed answer" {
  tab = open_after(["Clotted", "Feathered"])
  if each(false, true) {
    tab.click(labels.spill)
    answer(tab, ["Clean"])
  } else {
    correct(tab, 2, "Clean")
  }

  give_start(tab, "10")
  expect_refused(tab, left_unanswered)
}

test "an older page's notebook may have dropped trials, so she's asked to measure" {
  tab = open_saved(uncured)
  try_out(tab, labels.mend, ["Clean"])
  give_start(tab, "10")
  expect_refused(
    tab,
    "You began these trials before this page kept count of all the ink that's drawn, so it can't tell how much the samples took.",
  )
  tab.click(labels.from_start_box)
  expect amounts(tab) == ["Add 100 drops of water to the inkwell, which makes 15 ml in all."]
}
