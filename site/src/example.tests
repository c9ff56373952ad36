// The example in README.md, step by step.
import test_tabs { css, open_tab }
import ./driving { answer, expect_fresh, start_sample, text_of }
import ./labels

test "README.md's example goes from the first stroke to Cured" with test_tabs {
  tab = open_tab("/")
  expect text_of(tab, "#heading") == "Write one test stroke"
  answer(tab, ["Clotted"])

  expect text_of(tab, "#heading") == "Thin a small sample"
  expect tab.texts(css(".tasks li"))[..2]
    == [start_sample(10), "Add 2 drops of water to the dish, and stir."]
  answer(tab, ["Dry"])

  expect text_of(tab, "#heading, .tasks li:first-child")
    == "Try a thinner mix | Add 3 drops of water to the dish, and stir."
  answer(tab, ["Clean"])

  expect text_of(tab, "#heading") == "Check it with a fresh sample"
  expect_fresh(tab, 4, 10, 5)
  answer(tab, ["Clean"])

  tab.type(labels.ink_field, "10")
  expect text_of(tab, "#heading, .dose") == "It's your ink | 5 ml of water to 10 ml of ink"
  expect text_of(tab, ".recipe li:first-child").starts_with("Add 100 drops of water ")
  tab.click(labels.mix_inkwell)

  expect text_of(tab, "#heading") == "Try the mixed inkwell"
  answer(tab, ["Clean"])
  expect text_of(tab, ".eyebrow, #heading") == "After 5 trials | Cured"
}
