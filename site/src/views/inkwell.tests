import test_tabs { css }
import ../driving { answer, correct, expect_fresh, open_after, text_of, try_out }
import ../labels

with test_tabs

test "the recipe is the clean sample, scaled to the inkwell" {
  tab = open_after(["Clotted", "Dry", "Pale", "Clean", "Clean"])
  expect text_of(tab, "#heading") == "It's your ink"
  expect text_of(tab, ".proportions")
    == "The sample that wrote cleanly had 5 drops of water to 13 of ink."
  expect text_of(tab, ".recipe").starts_with("Say how much ink you have")

  // 200 drops times 5/13 is 76.9.
  tab.type(labels.ink_field, "10")
  expect text_of(tab, ".dose") == "3.85 ml of water to 10 ml of ink"
  expect text_of(tab, ".recipe li:first-child")
    == "Add 77 drops of water to the inkwell, which makes 13.85 ml in all."
}

test "an inkwell that would overflow has some ink poured off first" {
  tab = open_after(["Pale", "Pale", "Clean", "Clean"])
  tab.type(labels.ink_field, "10,5")
  tab.type(labels.capacity_field, "12")
  expect tab.is_visible("Thicken your ink")
  expect text_of(tab, ".dose") == "4 ml of stock to 8 ml of ink"
  expect tab.texts(css(".recipe li"))[..2] == [
    "To make room, pour 2.5 ml of ink into a jar, which leaves 8 ml.",
    "Add 80 drops of stock to the inkwell, which makes 12 ml in all.",
  ]
}

test "amounts that make no sense get a sentence, and no recipe" {
  tab = open_after(["Clotted", "Clean"])
  for (ink, capacity) in [("a lot", ""), ("0", ""), ("10", "big")] {
    tab.type(labels.ink_field, ink)
    tab.type(labels.capacity_field, capacity)
    expect text_of(tab, ".recipe").starts_with("Give each amount as a number")
    expect tab.is_disabled(labels.mix_inkwell)
  }

  tab.type(labels.capacity_field, "9")
  expect text_of(tab, ".recipe") == "That's more ink than the inkwell holds."
  expect tab.is_disabled(labels.mix_inkwell)
  tab.type(labels.capacity_field, "10")
  expect text_of(tab, ".dose") == "1.65 ml of water to 8.3 ml of ink"
}

test "milliliters are typed with no unit, and are rounded down to whole drops" {
  tab = open_after(["Clotted", "Clean"])
  tab.type(labels.ink_field, "10 ml")
  expect text_of(tab, ".recipe")
    == "Give each amount as a number from 2 to 1000, such as 12 or 7.5."
  expect tab.is_disabled(labels.mix_inkwell)
  tab.type(labels.ink_field, "2.04")
  expect text_of(tab, ".dose") == "0.4 ml of water to 2 ml of ink"
}

test "there's no recipe until the ink has been shown to need one" {
  tab = open_after(["Split", "Dry", "Dry"])
  for look in ["Dry", "Clean", "Clean"] {
    answer(tab, [look])
    expect tab.count(css(".recipe")) == 0
  }

  answer(tab, ["Split"])
  expect tab.count(css(".recipe")) == 0
  expect text_of(tab, ".aside").starts_with("It was tuned with something borrowed")
  try_out(tab, labels.mend, ["Clean"])
  expect tab.count(css(".recipe")) == 1
}

test "a recipe isn't checked with a dish that has moved on since its sample" {
  // Trial 7 adds 3 drops of water to the 10 : 2 that trial 5 was written with.
  tab = open_after(["Ragged", "Ragged", "Ragged", "Split", "Dry", "Dry", "Dry"])
  correct(tab, 5, "Clean")
  expect text_of(tab, "#heading, .proportions")
    == "It's your ink and pen | The sample that wrote cleanly had 2 drops of water to 10 of ink."
  expect tab.attribute(css(".tally"), "aria-label") == "Drops in the sample"
  tab.click(labels.mend)
  expect_fresh(tab, 6, 10, 2)
}

test "a small dose is rounded to the nearest drop" {
  tab = open_after(["Clotted"] + List.filled(4, "Feathered"[..]) + ["Clean", "Clean"])
  expect text_of(tab, ".proportions")
    == "The sample that wrote cleanly had 1 drop of water to 31 of ink."

  // These need 1.29 and 1.94 drops.
  tab.type(labels.ink_field, "2")
  expect text_of(tab, ".recipe li:first-child").starts_with("Add 1 drop of water ")
  tab.type(labels.ink_field, "3")
  expect text_of(tab, ".recipe li:first-child").starts_with("Add 2 drops of water ")

  tab.type(labels.capacity_field, "3")
  expect tab.texts(css(".recipe li"))[..2] == [
    "To make room, pour 0.1 ml of ink into a jar, which leaves 2.9 ml.",
    "Add 2 drops of water to the inkwell, which makes 3 ml in all.",
  ]
}
