import test_tabs { BrowserTab, css }
import ../driving { answer, open_after, text_of }

with test_tabs

// Returns how many drops of a liquid are drawn, and how many of them are marked as new.
fn drawn(tab: BrowserTab, liquid: Str) -> (Int, Int) {
  (tab.count(css("[data-liquid={liquid}] i")), tab.count(css("[data-liquid={liquid}] i.new")))
}

test "the bench shows what to write with, and marks the one thing that changes" {
  tab = open_after([])
  expect text_of(tab, ".bench b") == "From the inkwell | Your own | Your own"
  expect tab.count(css(".changed")) == 0

  answer(tab, ["Beaded"])
  expect text_of(tab, ".bench b") == "From the inkwell | Your own | Borrowed"
  expect text_of(tab, ".changed small") == "paper · changes"
  expect text_of(tab, ".bench li:has(.borrowed) b") == "Borrowed"

  answer(tab, ["Dry", "Dry"])
  expect text_of(tab, ".bench b") == "10 ink : 2 water | Your own | Borrowed"
  expect text_of(tab, ".changed small") == "ink · changes"
}

test "every drop in the dish is drawn and added up" {
  tab = open_after(["Clotted"])
  expect (drawn(tab, "ink"), drawn(tab, "water")) == ((10, 10), (2, 2))
  expect text_of(tab, ".sum") == "10 | 2"

  answer(tab, ["Dry"])
  expect (drawn(tab, "ink"), drawn(tab, "water")) == ((10, 0), (5, 3))
  expect text_of(tab, ".sum") == "10 | 2 + 3 = 5"

  answer(tab, ["Pale"])
  expect (drawn(tab, "ink"), drawn(tab, "water")) == ((13, 3), (5, 0))
  expect text_of(tab, ".sum") == "10 + 3 = 13 | 5"

  answer(tab, ["Split"])
  expect (drawn(tab, "ink"), drawn(tab, "water")) == ((13, 0), (5, 0))
}
