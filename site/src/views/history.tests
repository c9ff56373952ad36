import test_tabs { BrowserTab, css, open_tab }
import ../driving {
  answer, correct, expect_fresh, open_after, start_sample, text_of, throw_away_if_mixed,
}
import ../labels

with test_tabs

fn column(tab: BrowserTab, number: Int) -> Text { text_of(tab, "tbody td:nth-child({number})") }

test "the notebook lists each trial, what changed, and every pour" {
  tab = open_after(["Ragged", "Ragged", "Ragged", "Dry", "Pale", "Clean"])
  expect text_of(tab, ".outcome")
    == "1. Ragged | 2. Ragged | 3. Ragged | 4. Dry | 5. Pale | 6. Clean"
  expect column(tab, 3) == "Your own | Borrowed | Borrowed | Your own | Your own | Your own"
  expect column(tab, 4) == "Your own | Your own | Borrowed | Your own | Your own | Your own"
  expect column(tab, 5) == "— | Trial 1 | Trial 2 | Trial 1 | Trial 4 | Trial 5"
  expect column(tab, 6) == "— | — | — | Fresh: 10 ink, 2 water | +3 water | +3 ink"
  expect text_of(tab, "mark")
    == "Borrowed | Borrowed | 10 ink : 2 water | 10 ink : 5 water | 13 ink : 5 water"
  expect tab.is_visible("These samples took 13 drops of ink from the inkwell.")
}

test "a corrected answer drops the later trials, and never adds to the old sample" {
  tab = open_after(["Clotted", "Pale", "Pale"])
  correct(tab, 2, "Dry")
  expect text_of(tab, ".outcome") == "1. Clotted | 2. Dry"
  expect tab.is_focused(css("#heading"))
  expect_fresh(tab, 3, 10, 5)
}

test "a sample that's dropped from the notebook is still thrown away" {
  for (look, then) in [
    ("Clotted", start_sample(10)),
    ("Ragged", "Borrow a reed of about the same width that's known to write well."),
  ] {
    tab = open_tab("/", browser: look)
    answer(tab, ["Pale", "Dry"])
    correct(tab, 1, look)
    tab.reload()
    expect tab.texts(css(".tasks li"))[..2] == [throw_away_if_mixed, then]
  }
}

test "taking back a clean stroke takes back the recipe" {
  tab = open_after(["Clotted", "Clean"])
  expect tab.count(css(".recipe")) == 1
  correct(tab, 2, "Dry")
  expect tab.count(css(".recipe")) == 0
}

test "backing out, or giving the same answer, loses nothing" {
  tab = open_after(["Clotted", "Dry"])
  tab.click(labels.look_again(1))
  tab.click(labels.keep_answer)
  correct(tab, 1, "Clotted")
  expect tab.count(css("dialog")) == 0
  expect text_of(tab, ".outcome") == "1. Clotted | 2. Dry"
  expect text_of(tab, ".tasks li:first-child") == "Add 3 drops of water to the dish, and stir."
}

test "a correction is called off if another tab changes the notebook" {
  first = open_after(["Clotted", "Dry"])
  first.click(labels.look_again(2))
  expect first.count(css("dialog")) == 1
  correct(open_after([]), 1, "Pale")
  expect first.count(css("dialog")) == 0
}
