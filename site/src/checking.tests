// A topped-up sample that writes cleanly is mixed afresh and checked, worked through on the page.
import test_tabs { css }
import ./driving { answer, correct, expect_fresh, open_after, open_saved, text_of }
import ./labels

with test_tabs

// As the page saved them before there were checks. Both had ended with a recipe.
const unchecked_recipe: Str = embed "unchecked_recipe.json"
const unchecked_twice: Str = embed "unchecked_twice.json"

test "a check that passes gives the verdict and the recipe" {
  tab = open_after(["Clotted", "Dry", "Clean"])
  expect text_of(tab, ".eyebrow, #heading")
    == "Trial 4 · like trial 2, but for the ink | Check it with a fresh sample"
  expect text_of(tab, ".reason").starts_with("Trial 3 came out clean, but its sample was topped up")
  expect_fresh(tab, 4, 10, 5)
  expect tab.texts(css(".tasks li"))[3..]
    == ["Wipe your own pen clean, and dip it in the dish.", "Write the stroke on your own paper."]

  answer(tab, ["Clean"])
  expect text_of(tab, "#heading, .reason")
    == "It's your ink | Trial 4 came out clean with your own pen and paper."
  expect text_of(tab, "figcaption b") == "Trial 1: Clotted | Trial 4: Clean"
  expect text_of(tab, "tbody tr:last-child td").contains("Trial 2 | Fresh: 10 ink, 5 water")
  expect tab.is_visible("These samples took 20 drops of ink from the inkwell.")
  for (ink, drops) in [("10", 100), ("2.05", 20)] {
    tab.type(labels.ink_field, ink)
    expect text_of(tab, ".recipe li:first-child").starts_with("Add {drops} drops of water ")
  }
}

test "after a check that fails, every sample is mixed afresh, and there's no second check" {
  // At half a drop a stroke, this dish of 10 : 10 holds 51.3% water, and a recipe would give 50%.
  tab = open_after(["Clotted", "Dry", "Dry", "Clean"])
  expect_fresh(tab, 5, 10, 10)
  answer(tab, ["Dry"])
  expect_fresh(tab, 6, 10, 20)
  answer(tab, ["Feathered"])
  expect_fresh(tab, 7, 10, 13)
  answer(tab, ["Feathered"])
  expect_fresh(tab, 8, 10, 11)
  answer(tab, ["Clean"])
  expect text_of(tab, ".eyebrow, #heading") == "After 8 trials | It's your ink"
  tab.type(labels.ink_field, "10")
  expect text_of(tab, ".dose") == "11 ml of water to 10 ml of ink"
}

test "a sample that was topped up for an earlier trial is checked, with the borrowed pen" {
  tab = open_after(["Clotted", "Dry", "Split", "Clean"])
  expect text_of(tab, ".eyebrow") == "Trial 5 · like trial 3, but for the pen"
  expect text_of(tab, ".bench b") == "10 ink : 5 water | Borrowed | Your own"
  expect_fresh(tab, 5, 10, 5)
  answer(tab, ["Clean", "Clotted"])
  expect text_of(tab, ".eyebrow, #heading") == "After 6 trials | It's your ink and pen"
  expect text_of(tab, "figcaption b")
    == "Trial 3: Split | Trial 5: Clean | Trial 6: Clotted | Trial 5: Clean"
}

test "a sample that was never topped up needs no check" {
  expect text_of(open_after(["Clotted", "Clean"]), ".eyebrow, .proportions")
    == "After 2 trials | The sample that wrote cleanly had 2 drops of water to 10 of ink."
}

test "a sample that was mixed afresh after a spill needs no check" {
  tab = open_after(["Clotted", "Dry"])
  tab.click(labels.spill)
  answer(tab, ["Clean"])
  expect text_of(tab, ".eyebrow, .proportions")
    == "After 3 trials | The sample that wrote cleanly had 5 drops of water to 10 of ink."
}

test "changing a check's answer takes back the recipe" {
  tab = open_after(["Clotted", "Dry", "Clean", "Clean"])
  correct(tab, 4, "Feathered")
  expect_fresh(tab, 5, 10, 3)
  answer(tab, ["Clean"])
  expect text_of(tab, ".eyebrow, .proportions")
    == "After 5 trials | The sample that wrote cleanly had 3 drops of water to 10 of ink."
}

test "a clean stroke that failed its check doesn't stop the page giving up, and isn't denied" {
  tab = open_after(["Clotted", "Dry", "Clean"] + List.filled(6, "Dry"[..]))
  expect text_of(tab, ".eyebrow, #heading") == "After 9 trials | Mixing didn't cure this ink"
  expect text_of(tab, ".reason").starts_with(
    "One topped-up sample wrote cleanly, but failed its check. No other wrote cleanly, even with a good pen on good paper."
  )
}

test "a search that turns round doesn't deny a clean stroke that failed its check" {
  tab = open_after(
    ["Ragged", "Split", "Dry", "Feathered", "Clean"] + List.filled(4, "Feathered"[..])
  )
  expect text_of(tab, ".reason").starts_with(
    "With a good pen and paper, every sample with water came out too thin, but for one that then failed its check."
  )
}

test "a saved notebook whose recipe came from a topped-up sample goes on with the check" {
  tab = open_saved(unchecked_recipe)
  expect text_of(tab, ".outcome") == "1. Clotted | 2. Dry | 3. Clean"
  expect text_of(tab, ".eyebrow") == "Trial 4 · like trial 2, but for the ink"
  expect text_of(tab, ".reason")
    .ends_with("If you've already changed your inkwell, start over instead.")
  expect_fresh(tab, 4, 10, 5)
}

test "in a saved notebook with two clean strokes from one sample, it's the later that's checked" {
  tab = open_saved(unchecked_twice)
  expect text_of(tab, ".eyebrow") == "Trial 8 · like trial 5, but for the pen"
  expect text_of(tab, ".reason").starts_with("Trial 6 came out clean")
  expect text_of(tab, ".bench b") == "10 ink : 5 water | Your own | Borrowed"
  expect_fresh(tab, 8, 10, 5)
  answer(tab, ["Clean"])
  expect text_of(tab, "#heading, .reason")
    == "It's your ink and paper | Trial 8 came out clean with your own pen."

  // If the check fails, trial 5 doesn't count either, and so her pen isn't blamed.
  correct(tab, 8, "Dry")
  expect text_of(tab, "#heading") == "Borrow a good pen"
  answer(tab, ["Dry"])
  expect_fresh(tab, 10, 10, 10)
}
