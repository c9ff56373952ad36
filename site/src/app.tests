import test_tabs { BrowserTab, css, open_tab }
import ./driving {
  answer, expect_fresh, open_after, start_over, start_sample, text_of, throw_away_if_mixed,
}
import ./labels

with test_tabs

test "the page asks which of nine strokes is hers, and waits for a choice" {
  tab = open_tab("/")
  expect tab.count(css(".picker svg.stroke")) == 9
  expect tab.is_disabled(labels.confirm_stroke)
  tab.click("Split")
  expect text_of(tab, ".decision p") == "Split. A bare line down the middle."
  expect tab.attribute(css("label:has(:checked) svg"), "data-look") == "split"
}

test "each step says what changes, why, and what to do" {
  tab = open_after(["Ragged"])
  expect text_of(tab, ".eyebrow") == "Trial 2 · like trial 1, but for the pen"
  expect text_of(tab, "#heading") == "Borrow a good pen"
  expect text_of(tab, ".tasks li:first-child").starts_with("Borrow a reed")
  expect tab.is_focused(css("#heading"))

  answer(tab, ["Ragged"])
  expect text_of(tab, ".eyebrow") == "Trial 3 · like trial 2, but for the paper"
  expect tab.texts(css(".tasks li")) == [
    "Borrow a scrap of coated paper that's known to take ink well.",
    "Wipe the borrowed pen clean, and dip it in the inkwell.",
    "Write the stroke on the borrowed paper.",
  ]

  answer(tab, ["Ragged"])
  expect text_of(tab, ".eyebrow") == "Trial 4 · like trial 1, but for the ink"
  expect text_of(tab, "#heading") == "Thin a small sample"
  expect text_of(tab, ".reason")
    .starts_with("A good pen and paper didn't cure it. The ink seems too thick.")
  expect tab.texts(css(".tasks li")) == [
    start_sample(10),
    "Add 2 drops of water to the dish, and stir.",
    "Wipe your own pen clean, and dip it in the dish.",
    "Write the stroke on your own paper.",
  ]
}

test "a sample is thinned with water, and thickened again with ink" {
  tab = open_after(["Clotted", "Dry"])
  expect text_of(tab, "#heading") == "Try a thinner mix"
  expect text_of(tab, ".reason") == "Trial 2 came out dry. The mix needs more water."
  expect text_of(tab, ".tasks li:first-child") == "Add 3 drops of water to the dish, and stir."

  answer(tab, ["Pale"])
  expect text_of(tab, "#heading") == "Try a thicker mix"
  expect text_of(tab, ".reason").contains("too much water")
  expect text_of(tab, ".tasks li:first-child")
    == "With a clean dropper, add 3 drops of ink from the inkwell to the dish, and stir."
}

test "thin ink is thickened with stock" {
  tab = open_after(["Pale", "Pale"])
  expect text_of(tab, "#heading") == "Try a thicker mix"
  expect text_of(tab, ".tasks li:first-child") == "Add 3 drops of stock to the dish, and stir."
  answer(tab, ["Dry"])
  expect text_of(tab, "#heading") == "Try a thinner mix"
  expect text_of(tab, ".reason") == "Trial 3 came out dry. That was too much stock."
}

test "what was borrowed goes back once a stroke is clean" {
  tab = open_after(["Ragged", "Ragged", "Clean"])
  expect text_of(tab, "#heading") == "Go back to your own pen"
  expect text_of(tab, ".tasks li:first-child")
    == "Wipe your own pen clean, and dip it in the inkwell."
}

test "a sample whose count is lost is mixed afresh, even after a reload" {
  tab = open_after(["Clotted", "Dry"])
  tab.click(labels.spill)
  tab.reload()
  expect_fresh(tab, 3, 10, 5)
}

test "a double click answers only one trial" {
  tab = open_tab("/")
  tab.click("Ragged")
  tab.double_click(labels.confirm_stroke)
  expect text_of(tab, ".eyebrow").starts_with("Trial 2 ")
  expect tab.is_disabled(labels.confirm_stroke)
}

test "a choice made in one tab isn't carried over to a trial that another tab has moved on to" {
  first = open_tab("/")
  first.click("Pale")
  _ = open_after(["Ragged"])
  expect text_of(first, "#heading") == "Borrow a good pen"
  expect first.is_disabled(labels.confirm_stroke)
}

test "an answer isn't put down for a trial that another tab reached a moment before" {
  ahead = open_after(["Clotted", "Dry"]).stored(:local, "notebook")
  tab = open_tab("/", browser: "behind")
  answer(tab, ["Clotted"])
  tab.store(:local, "notebook", ahead else panic("nothing was saved"), is_heard: false)

  // She means trial 2. Taken for trial 3, it would give a recipe for a mix that she never tried.
  answer(tab, ["Clean"])
  expect text_of(tab, ".outcome") == "1. Clotted | 2. Dry"
  expect tab.count(css(".recipe")) == 0
}

test "starting over asks first" {
  tab = open_after(["Ragged"])
  tab.click(labels.start_over)
  tab.click(labels.cancel)
  expect text_of(tab, "#heading") == "Borrow a good pen"
  start_over(tab)
  expect text_of(tab, "#heading") == "Write one test stroke"
}

test "starting over empties the dish, and wipes the pen before it goes in the inkwell" {
  tab = open_tab("/")
  expect tab.count(css(".tasks li")) == 3
  answer(tab, ["Clotted", "Dry"])
  start_over(tab)
  expect tab.texts(css(".tasks li"))[..3] == [
    throw_away_if_mixed,
    "Take the ink, pen and paper that gave you trouble.",
    "Wipe your own pen clean, and dip it in the inkwell.",
  ]
}

test "the first stroke is written with a wiped pen, even in a browser that has no notebook" {
  // Her pen has been in a sample, which this other browser knows nothing of.
  _ = open_after(["Clotted", "Dry"])
  expect open_tab("/", browser: "phone").texts(css(".tasks li")) == [
    "Take the ink, pen and paper that gave you trouble.",
    "Wipe your own pen clean, and dip it in the inkwell.",
    "Write the letter nun as on the cards, or any long curve and a dot, and let it dry.",
  ]
}

test "an answer that couldn't be saved says so, and lasts until a reload" {
  warning = "Your changes couldn't be saved on this device."
  tab = open_after(["Clotted"])
  expect not tab.screen().contains(warning)
  tab.set_storage_full(true)
  answer(tab, ["Dry"])
  expect text_of(tab, ".eyebrow").starts_with("Trial 3 ") and tab.screen().contains(warning)
  tab.reload()
  expect text_of(tab, ".eyebrow").starts_with("Trial 2 ")
}

test "a saved notebook whose drops don't add up isn't loaded" {
  tab = open_after(["Clotted", "Dry", "Dry"])
  saved = tab.stored(:local, "notebook") else panic("nothing was saved")
  tab.store(:local, "notebook", saved.replace(`"added":5`, `"added":4`))
  tab.reload()
  expect text_of(tab, "#heading") == "Write one test stroke"
  expect text_of(tab, ".alert").starts_with("Your saved trials couldn't be read")
  answer(tab, ["Dry"])
  expect tab.count(css(".alert")) == 0
}

test "a saved notebook with a trial that changes two things isn't loaded" {
  tab = open_after(["Ragged", "Ragged", "Ragged"])
  saved = tab.stored(:local, "notebook") else panic("nothing was saved")
  tab.store(:local, "notebook", saved.replace(`"from":1`, `"from":0`))
  tab.reload()
  expect text_of(tab, "#heading") == "Write one test stroke"
  expect text_of(tab, ".alert").starts_with("Your saved trials couldn't be read")
}

test "the sample of a notebook that can't be read is thrown away" {
  tab = open_after(["Clotted", "Dry"])
  tab.store(:local, "notebook", "damaged")
  tab.reload()
  expect text_of(tab, ".tasks li:first-child") == throw_away_if_mixed
}

fn expect_fits(tab: BrowserTab, go_on: fn()) {
  go_on()
  expect not tab.overflows_horizontally(css("html"))
  expect 0.0 <= tab.bounding_box(css("#heading")).y < 400.0
}

test "every screen fits a narrow phone, and each step starts in view" {
  set_time_limit(120s)

  tab = open_tab("/")
  tab.resize(340, 640)
  for look in [
    "Split", "Feathered", "Clotted", "Dry", "Pale", "Clean", "Clean", "Split", "Beaded",
  ] {
    expect_fits(tab, () => answer(tab, [look]))
  }

  for button in [labels.mend, labels.use_another, labels.mix_inkwell] {
    if tab.count(css(".recipe")) == 1 { tab.type(labels.ink_field, "10") }
    expect_fits(tab, () => tab.click(button))
    expect_fits(tab, () => answer(tab, ["Clean"]))
  }
}

test "nothing breaks under random use" {
  set_time_limit(120s)

  open_after(["Clotted", "Dry"]).run_random_steps(150)
}
