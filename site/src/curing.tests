// Each fault is seen through to a clean stroke, on the page.
import test_tabs { BrowserTab, css, open_tab }
import ./driving {
  all_three, answer, correct, expect_fresh, ink_and_pen, open_after, open_saved, start_over,
  text_of, try_out, uncured,
}
import ./labels

with test_tabs

// As the page saved ink_and_pen with a mended pen and a dose, before there were retests.
const half_cured: Str = embed "half_cured.json"

// The remedies that have buttons.
fn turn(tab: BrowserTab) -> Text { text_of(tab, ".stack:has(> .row > button) > h3") }

// The trials that have "Look again".
fn open_to_change(tab: BrowserTab) -> Text { text_of(tab, "tr:has(td button) .outcome") }

fn expect_over(tab: BrowserTab) {
  expect tab.count(css(".recipe, .proportions, .picker")) == 0
  for button in [labels.mend, labels.use_another, labels.mix_inkwell, labels.not_done] {
    expect not tab.is_visible(button)
  }
}

test "a mended pen is tried, and a clean stroke cures it" {
  tab = open_after(["Split", "Clean"])
  expect (text_of(tab, "#heading"), turn(tab)) == ("It's your pen", "Close the slit")
  expect text_of(tab, ".standing") == "Nothing is cured yet. Left to cure: your pen."
  expect tab.is_visible(labels.use_another)

  tab.click(labels.mend)
  expect tab.is_focused(css("#heading"))
  expect text_of(tab, ".eyebrow, #heading")
    == "Trial 3 · like trial 2, but for the pen | Try the mended pen"
  expect text_of(tab, ".reason")
    == "Trial 2 came out clean with the borrowed pen. If this one is clean too, your pen is cured. This is try 1 of 3."
  expect text_of(tab, ".standing") == "Nothing is cured yet. Left to cure: your pen."
  expect text_of(tab, ".bench b") == "From the inkwell | Mended | Your own"
  expect tab.count(css(".borrowed")) == 0
  expect tab.texts(css(".tasks li")) == [
    "Wipe the mended pen clean, and dip it in the inkwell.",
    "Write the stroke on your own paper.",
  ]

  answer(tab, ["Clean"])
  expect text_of(tab, ".eyebrow, #heading") == "After 3 trials | Cured"
  expect text_of(tab, ".standing") == "Your pen is cured. Nothing is left to do."
  expect text_of(tab, "figcaption")
    == "Trial 1: Split Your first stroke | Trial 3: Clean Your last stroke"
  expect text_of(tab, ".tasks li") == "You mended the pen: close the slit. Trial 3 came out clean."
  expect_over(tab)
}

test "a try that fails brings the remedy for its mark, and the third ends it" {
  tab = open_after(["Feathered", "Clean"])
  expect (text_of(tab, "#heading"), turn(tab)) == ("It's your paper", "Coat the sheet again")

  tab.click(labels.use_another)
  expect text_of(tab, ".eyebrow, #heading")
    == "Trial 3 · like trial 2, but for the paper | Try another sheet"
  expect text_of(tab, ".bench b") == "From the inkwell | Your own | Another"
  expect tab.texts(css(".tasks li")) == [
    "Take another sheet of coated paper, one that you can keep and haven't tried yet.",
    "Wipe your own pen clean, and dip it in the inkwell.",
    "Write the stroke on your new paper.",
  ]

  answer(tab, ["Beaded"])
  expect turn(tab) == "Chalk the sheet"
  expect text_of(tab, ".last-try")
    == "Trial 3 came out beaded with your new paper. You have 2 tries left."

  tab.click(labels.mend)
  expect text_of(tab, ".eyebrow") == "Trial 4 · like trial 2, but for the paper"
  answer(tab, ["Dry"])
  expect turn(tab) == "Burnish the sheet"
  expect text_of(tab, ".last-try")
    == "Trial 4 came out dry with the mended paper. You have 1 try left."
  expect text_of(tab, "tbody td:nth-child(4)") == "Your own | Borrowed | Another | Mended"

  try_out(tab, labels.mend, ["Dry"])
  expect text_of(tab, ".eyebrow, #heading") == "After 5 trials | Show your teacher"
  expect text_of(tab, ".reason").starts_with("Trial 5 came out dry with the mended paper.")
  expect text_of(tab, ".standing") == "Nothing is cured yet. Left to cure: your paper."
  expect text_of(tab, "tbody td:nth-child(5)") == "— | Trial 1 | Trial 2 | Trial 2 | Trial 2"
  expect_over(tab)
}

test "every try mixes its sample afresh, and the ink is cured last" {
  tab = open_after(ink_and_pen)
  expect text_of(tab, "#heading") == "It's your ink and pen"
  expect_waiting(tab, 5)
  tab.click(labels.mend)
  expect text_of(tab, ".eyebrow") == "Trial 7 · like trial 5, but for the pen"
  expect_fresh(tab, 7, 10, 5)

  answer(tab, ["Ragged"])
  expect turn(tab) == "Recut the tip"
  expect_waiting(tab, 5)
  tab.click(labels.mend)
  expect text_of(tab, ".eyebrow") == "Trial 8 · like trial 5, but for the pen"
  expect_fresh(tab, 8, 10, 5)

  answer(tab, ["Clean"])
  tab.type(labels.ink_field, "10")
  expect text_of(tab, ".recipe li:first-child").starts_with("Add 100 drops of water ")
  tab.click(labels.mix_inkwell)
  expect text_of(tab, ".eyebrow") == "Trial 9 · like trial 8, but for the ink"
  expect text_of(tab, ".bench b") == "From the mixed inkwell | Mended | Your own"

  answer(tab, ["Clean"])
  tab.reload()
  expect text_of(tab, ".eyebrow, #heading") == "After 9 trials | Cured"
  expect tab.texts(css(".tasks li")) == [
    "You mended the pen: close the slit. Trial 7 came out ragged.",
    "You mended the pen: recut the tip. Trial 8 came out clean.",
    "You added 100 drops of water to the inkwell. Trial 9 came out clean.",
  ]

  expect tab.is_visible("These samples took 40 drops of ink from the inkwell.")
  expect text_of(tab, ".closing-in b") == "2. Dry | 3. Split"
}

test "only the remedy whose turn it is has buttons" {
  tab = open_after(all_three)
  expect text_of(tab, ".spread h3") == "Close the slit | Chalk the sheet | Thin your ink"
  expect turn(tab) == "Close the slit"
  expect text_of(tab, ".standing")
    == "Nothing is cured yet. Left to cure: your pen, then your paper, then your ink."

  tab.click(labels.mend)
  expect text_of(tab, ".eyebrow") == "Trial 7 · like trial 4, but for the pen"
  expect text_of(tab, ".bench b") == "10 ink : 2 water | Mended | Borrowed"
  expect_fresh(tab, 7, 10, 2)

  answer(tab, ["Clean"])
  expect text_of(tab, ".spread h3") == "Chalk the sheet | Thin your ink"
  expect turn(tab) == "Chalk the sheet"
  expect text_of(tab, ".standing") == "Your pen is cured. Left to cure: your paper, then your ink."
  expect text_of(tab, ".spread .success") == "Your pen is cured, so it needs nothing more."

  tab.click(labels.use_another)
  tab.reload()
  expect text_of(tab, ".eyebrow") == "Trial 8 · like trial 7, but for the paper"
  expect text_of(tab, ".bench b") == "10 ink : 2 water | Mended | Another"
  expect_fresh(tab, 8, 10, 2)

  answer(tab, ["Clean"])
  tab.type(labels.ink_field, "10")
  try_out(tab, labels.mix_inkwell, ["Clean"])
  expect text_of(tab, ".eyebrow, #heading") == "After 9 trials | Cured"
  expect text_of(tab, ".standing") == "Your ink, pen and paper are cured. Nothing is left to do."
  expect text_of(tab, ".tasks li:nth-child(2)") == "You took another sheet. Trial 8 came out clean."
  expect tab.is_visible("These samples took 30 drops of ink from the inkwell.")
}

// The strokes of one of the verdict's faults, and its remedy's title or that it's cured.
fn shown_of(tab: BrowserTab, number: Int) -> Text {
  text_of(tab, ".spread:nth-of-type({number}) :is(figcaption, h3, .success)")
}

test "a remedy stands beside the latest failed try, and a cured pen has just its first strokes" {
  tab = open_after(ink_and_pen)
  first_strokes = "Trial 3: Split Your own | Trial 5: Clean Borrowed"
  ink = shown_of(tab, 2)
  expect shown_of(tab, 1) == "{first_strokes} | Close the slit"

  try_out(tab, labels.mend, ["Ragged"])
  expect shown_of(tab, 1) == "Trial 7: Ragged Mended | Trial 5: Clean Borrowed | Recut the tip"
  expect tab.attribute(css(".spread:first-of-type figure:first-child svg"), "data-look") == "ragged"

  if each(false, true) {
    try_out(tab, labels.use_another, ["Dry"])
    expect shown_of(tab, 1) == "Trial 8: Dry Another | Trial 5: Clean Borrowed | Clear the slit"
  }

  try_out(tab, each(labels.mend, labels.use_another), ["Clean"])
  expect shown_of(tab, 1) == "{first_strokes} | Your pen is cured, so it needs nothing more."
  expect tab.count(css(".spread:first-of-type :is(li, button)")) == 0
  expect shown_of(tab, 2) == ink
}

test "the paper's failed try stands beside the trial that cured the pen" {
  tab = open_after(all_three)
  first_strokes = text_of(tab, "figcaption")
  try_out(tab, labels.mend, ["Clean", "Dry"])
  expect shown_of(tab, 2) == "Trial 8: Dry Mended | Trial 7: Clean Borrowed | Burnish the sheet"

  try_out(tab, labels.use_another, ["Clean"])
  expect text_of(tab, "figcaption") == first_strokes
  expect text_of(tab, ".spread :is(h3, .success)")
    == "Your pen is cured, so it needs nothing more. | Your paper is cured, so it needs nothing more. | Thin your ink"
}

test "a press that's taken back costs no try" {
  tab = open_after(["Split"])
  expect not tab.is_visible(labels.not_done)
  answer(tab, ["Clean"])
  verdict = tab.screen()
  tab.click(each(labels.mend, labels.use_another))
  expect open_to_change(tab) == ""
  tab.click(labels.not_done)
  expect tab.screen() == verdict and open_to_change(tab) == "1. Split | 2. Clean"
  tab.click(labels.mend)
  expect text_of(tab, ".reason").ends_with("This is try 1 of 3.")
}

fn expect_waiting(tab: BrowserTab, water: Int) {
  expect text_of(tab, ".proportions")
    == "The sample that wrote cleanly had {water} drops of water to 10 of ink."
  expect tab.count(css(".recipe, input")) == 0 and not tab.is_visible(labels.mix_inkwell)
  expect text_of(tab, ".spread .aside")
    == "It was tuned with something borrowed, so the amounts wait until this mix has written cleanly with the pen and paper that you're keeping. If you've already changed your inkwell, start over instead."
}

test "the recipe waits until its mix has written cleanly with what she's keeping" {
  tab = open_after(all_three)
  expect_waiting(tab, 2)
  try_out(tab, labels.mend, ["Ragged"])
  expect_waiting(tab, 2)
  try_out(tab, labels.mend, ["Clean"])
  expect_waiting(tab, 2)
  try_out(tab, labels.use_another, ["Clean"])
  expect turn(tab) == "Thin your ink"
  tab.type(labels.ink_field, "10")
  expect text_of(tab, ".recipe li:first-child").starts_with("Add 40 drops of water ")

  tab.click(labels.mix_inkwell)
  expect text_of(tab, ".eyebrow") == "Trial 10 · like trial 9, but for the ink"
  expect text_of(tab, ".bench b") == "From the mixed inkwell | Mended | Another"
  expect text_of(tab, ".standing") == "Your pen and paper are cured. Left to cure: your ink."
  expect text_of(tab, ".dosed") == "You added 40 drops of water to the inkwell."
}

// With only the ink at fault, and 10 ml in an inkwell that holds 11.
fn open_mixed() -> BrowserTab {
  tab = open_after(["Clotted", "Clean"])
  expect tab.is_disabled(labels.mix_inkwell)
  tab.type(labels.ink_field, "10")
  tab.type(labels.capacity_field, "11")
  expect tab.texts(css(".recipe li")) == [
    "To make room, pour 0.85 ml of ink into a jar, which leaves 9.15 ml.",
    "Add 37 drops of water to the inkwell, which makes 11 ml in all.",
    "Turn the lika, the silk inside, until it's evenly soaked, and let it stand.",
  ]

  tab.click(labels.mix_inkwell)
  tab
}

test "the dose is saved, and isn't asked for again" {
  tab = open_mixed()
  tab.reload()
  done = "You poured off 0.85 ml of ink, and added 37 drops of water to the inkwell."
  expect text_of(tab, ".eyebrow, #heading")
    == "Trial 3 · like trial 2, but for the ink | Try the mixed inkwell"
  expect text_of(tab, ".reason")
    == "{done} Trial 2 came out clean with a sample of that mix. If this one is clean too, your ink is cured."
  expect text_of(tab, ".dosed") == done
  expect tab.count(css(".recipe")) == 0
  expect tab.texts(css(".tasks li")) == [
    "Wipe your own pen clean, and dip it in the inkwell.",
    "Write the stroke on your own paper.",
  ]
}

test "a clean stroke from the mixed inkwell cures the ink" {
  tab = open_mixed()
  answer(tab, ["Clean"])
  expect text_of(tab, ".eyebrow, #heading") == "After 3 trials | Cured"
  expect_over(tab)
}

test "any other sends her back to the start, with the inkwell as it now is" {
  tab = open_mixed()
  answer(tab, ["Dry"])
  expect text_of(tab, "#heading, .spread h3")
    == "The inkwell isn't right yet | Add nothing by guess"
  expect text_of(tab, ".reason")
    == "Trial 3 came out dry from the mixed inkwell. Its sample wrote cleanly, so the amounts may have been off."
  expect text_of(tab, ".tasks li:last-child")
    .starts_with("Start over here, with the inkwell as it now is")
  expect text_of(tab, ".standing") == "Nothing is cured yet. Left to cure: your ink."
  expect_over(tab)
}

test "a pen that's past mending leaves no recipe" {
  tab = open_after(ink_and_pen)
  try_out(tab, labels.use_another, ["Split", "Dry", "Pale"])
  expect text_of(tab, "#heading") == "Show your teacher"
  expect_over(tab)
}

test "a dose that's taken back brings the recipe back" {
  tab = open_mixed()
  is_reloaded = each(false, true)
  if is_reloaded { tab.reload() }
  tab.click(labels.not_done)
  expect turn(tab) == "Thin your ink" and tab.count(css(".dosed")) == 0
  expect text_of(tab, ".dose")
    == if is_reloaded { "" } else { "1.85 ml of water to 9.15 ml of ink" }
}

test "a recipe that's offered again says not to pour it twice" {
  tab = open_mixed()
  tab.click(labels.not_done)
  expect text_of(tab, ".recipe .aside")
    == "If you've already poured this recipe, don't pour it again."
}

test "the amounts that were typed for one inkwell aren't offered for the next" {
  tab = open_mixed()
  start_over(tab)
  answer(tab, ["Clotted", "Clean"])
  expect tab.is_disabled(labels.mix_inkwell) and tab.count(css(".dosed")) == 0
}

test "only a trial since the latest press can be looked at again" {
  tab = open_after(ink_and_pen)
  expect tab.count(css(".settled")) == 0
  try_out(tab, labels.mend, ["Ragged", "Clean"])
  expect open_to_change(tab) == "8. Clean" and tab.count(css(".recipe")) == 1
  expect text_of(tab, ".settled")
    == "Mending and pouring can't be undone, so the answers from before your latest remedy, up to trial 7, can't be changed."

  correct(tab, 8, "Split")
  expect_waiting(tab, 5)
  expect turn(tab) == "Close the slit"
  tab.click(labels.mend)
  expect text_of(tab, ".reason").ends_with("This is try 3 of 3.")
  tab.click(labels.not_done)
  expect open_to_change(tab) == "8. Split"
}

test "changing the mixed inkwell's answer doesn't take back its dose" {
  tab = open_after(ink_and_pen)
  try_out(tab, labels.mend, ["Ragged", "Clean"])
  tab.type(labels.ink_field, "10")
  try_out(tab, labels.mix_inkwell, ["Clean"])
  expect open_to_change(tab) == "9. Clean"
  tab.click(labels.look_again(9))
  expect text_of(tab, "dialog .aside").starts_with("A new answer changes only this trial.")
  tab.click(labels.keep_answer)

  correct(tab, 9, "Dry")
  expect text_of(tab, "#heading") == "The inkwell isn't right yet"
  expect text_of(tab, ".dosed") == "You added 100 drops of water to the inkwell."
  expect_over(tab)
}

test "a notebook from before there were cures opens at its verdict, with nothing done" {
  tab = open_saved(uncured)
  expect text_of(tab, ".eyebrow, #heading") == "After 6 trials | It's your ink and pen"
  expect turn(tab) == "Close the slit"
  expect_waiting(tab, 5)
}

test "a notebook from before there were retests goes on with its cure" {
  tab = open_saved(half_cured)
  expect text_of(tab, ".dosed") == "You added 100 drops of water to the inkwell."
  answer(tab, ["Clean"])
  expect text_of(tab, ".eyebrow, #heading") == "After 8 trials | Cured"
}

test "two tabs can't both dose the inkwell" {
  (first, second) = (open_after(["Clotted", "Clean"]), open_after([]))
  first.type(labels.ink_field, "10")
  second.type(labels.ink_field, "20")
  first.click(labels.mix_inkwell)
  expect text_of(second, ".dosed") == "You added 40 drops of water to the inkwell."
  expect not second.is_visible(labels.mix_inkwell)
}

test "a press is dropped if another tab pressed a moment before" {
  ahead = open_mixed().stored(:local, "notebook") else panic("nothing was saved")
  tab = open_tab("/", browser: "behind")
  answer(tab, ["Clotted", "Clean"])
  tab.type(labels.ink_field, "20")
  tab.store(:local, "notebook", ahead, is_heard: false)
  tab.click(labels.mix_inkwell)
  expect text_of(tab, ".dosed").ends_with("added 37 drops of water to the inkwell.")
}
