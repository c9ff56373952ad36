// Each fault is seen through to a clean stroke, on the page.
import test_tabs { BrowserTab, css }
import ./driving { answer, open_after, text_of }

with test_tabs

const mend = "I've mended it"
const use_another = "I'll use another"
const not_done = "Not done yet"

const ink_and_pen = ["Clotted", "Dry", "Split", "Clean", "Clean", "Clotted"]
const all_three = ["Clotted", "Split", "Beaded", "Clean", "Split", "Clotted"]

// The remedies that have buttons.
fn turn(tab: BrowserTab) -> Text { text_of(tab, ".stack:has(> .row > button) > h3") }

fn expect_fresh(tab: BrowserTab, ink: Int, water: Int) {
  expect tab.texts(css(".tasks li"))[..3] == [
    "Throw the old sample away, and rinse the dish. Don't pour it back.",
    "With a clean dropper, put {ink} drops of ink from the inkwell in a clean, dry dish.",
    "Add {water} drops of water to the dish, and stir.",
  ]
}

test "a mended pen is tried" {
  tab = open_after(["Split", "Clean"])
  expect (text_of(tab, "#heading"), turn(tab)) == ("It's your pen", "Close the slit")
  expect text_of(tab, ".standing") == "Nothing is cured yet. Left to cure: your pen."
  expect tab.is_visible(use_another)

  tab.click(mend)
  expect tab.is_focused(css("#heading"))
  expect text_of(tab, ".eyebrow, #heading")
    == "Trial 3 · like trial 2, but for the pen | Try the mended pen"
  expect text_of(tab, ".reason")
    == "Trial 2 came out clean with the borrowed pen. If this one is clean too, your pen is cured. This is try 1 of 3."
  expect text_of(tab, ".standing") == "Nothing is cured yet. Left to cure: your pen."
  expect text_of(tab, ".bench b") == "From the inkwell | Mended | Your own"
  expect tab.count(css(".borrowed")) == 0
  expect tab.texts(css(".tasks li")) == [
    "Wipe the mended pen clean, and dip it in the inkwell.",
    "Write the stroke on your own paper.",
  ]
}

test "a try that fails brings the remedy for its mark" {
  tab = open_after(["Feathered", "Clean"])
  expect (text_of(tab, "#heading"), turn(tab)) == ("It's your paper", "Coat the sheet again")

  tab.click(use_another)
  expect text_of(tab, ".eyebrow, #heading")
    == "Trial 3 · like trial 2, but for the paper | Try another sheet"
  expect text_of(tab, ".bench b") == "From the inkwell | Your own | Another"
  expect tab.texts(css(".tasks li")) == [
    "Take another sheet of coated paper, one that you can keep and haven't tried yet.",
    "Wipe your own pen clean, and dip it in the inkwell.",
    "Write the stroke on your new paper.",
  ]

  answer(tab, ["Beaded"])
  expect turn(tab) == "Chalk the sheet"
  expect text_of(tab, ".last-try")
    == "Trial 3 came out beaded with your new paper. You have 2 tries left."

  tab.click(mend)
  expect text_of(tab, ".eyebrow") == "Trial 4 · like trial 2, but for the paper"
  answer(tab, ["Dry"])
  expect turn(tab) == "Burnish the sheet"
  expect text_of(tab, ".last-try")
    == "Trial 4 came out dry with the mended paper. You have 1 try left."
  expect text_of(tab, "tbody td:nth-child(4)") == "Your own | Borrowed | Another | Mended"
}

test "every try mixes its sample afresh" {
  tab = open_after(ink_and_pen)
  tab.click(mend)
  expect text_of(tab, ".eyebrow") == "Trial 7 · like trial 5, but for the pen"
  expect_fresh(tab, 10, 5)

  answer(tab, ["Ragged"])
  expect turn(tab) == "Recut the tip"
  tab.click(mend)
  expect text_of(tab, ".eyebrow") == "Trial 8 · like trial 5, but for the pen"
  expect_fresh(tab, 10, 5)
}

test "only the remedy whose turn it is has buttons" {
  tab = open_after(all_three)
  expect text_of(tab, ".spread h3") == "Close the slit | Chalk the sheet | Thin your ink"
  expect turn(tab) == "Close the slit"
  expect text_of(tab, ".standing")
    == "Nothing is cured yet. Left to cure: your pen, then your paper, then your ink."

  tab.click(mend)
  expect text_of(tab, ".eyebrow") == "Trial 7 · like trial 4, but for the pen"
  expect text_of(tab, ".bench b") == "10 ink : 2 water | Mended | Borrowed"
  expect_fresh(tab, 10, 2)

  answer(tab, ["Clean"])
  expect text_of(tab, ".spread h3") == "Close the slit | Chalk the sheet | Thin your ink"
  expect turn(tab) == "Chalk the sheet"
  expect text_of(tab, ".standing") == "Your pen is cured. Left to cure: your paper, then your ink."
  expect text_of(tab, ".spread .success") == "Your pen is cured, so it needs nothing more."

  tab.click(use_another)
  tab.reload()
  expect text_of(tab, ".eyebrow") == "Trial 8 · like trial 7, but for the paper"
  expect text_of(tab, ".bench b") == "10 ink : 2 water | Mended | Another"
  expect_fresh(tab, 10, 2)
}

test "a press that's taken back costs no try" {
  tab = open_after(["Split"])
  expect not tab.is_visible(not_done)
  answer(tab, ["Clean"])
  verdict = tab.screen()
  tab.click(each(mend, use_another))
  tab.click(not_done)
  expect tab.screen() == verdict
  tab.click(mend)
  expect text_of(tab, ".reason").ends_with("This is try 1 of 3.")
}
