// She starts over with a jar, after the page has given up on her ink.
import test_tabs { BrowserTab, css }
import ./driving { answer, correct, mix_inkwell, open_after, start_over, text_of, try_out }
import ./labels

with test_tabs

const dried_down = ["Clotted", "Clotted", "Clotted", "Dry", "Dry", "Dry", "Dry", "Clotted"]
const too_thin = List.filled(8, "Pale"[..])

const take_jar = "Take the pen and paper that gave you trouble. If you made a jar of ink, use that jar as your inkwell from now on. If not, take the same ink as before."

const make_more = "If you used the thinned jar, your old ink is still dried down. To make more, mix one part of your old ink with two of water."

fn open_with_jar(looks: [Str]) -> BrowserTab {
  tab = open_after(looks)
  start_over(tab)
  tab
}

test "trial 1 uses the jar, and a clean stroke says how to thin the rest" {
  tab = open_with_jar(dried_down)
  if each(false, true) { tab.reload() }
  expect tab.texts(css(".tasks li"))[1] == take_jar
  answer(tab, ["Clean"])
  expect text_of(tab, "#heading, .old-ink") == "Nothing needs mending | {make_more}"
}

test "a jar that's cured by a dose gives that dose's proportions too" {
  (look, additive) = each(("Clotted", "water"), ("Pale", "stock"))
  tab = open_with_jar(dried_down)
  answer(tab, [look, "Clean"])
  mix_inkwell(tab, "10")
  answer(tab, ["Clean"])
  expect text_of(tab, "#heading, .old-ink")
    == "Cured | {make_more} Then add 2 parts of {additive} to every 10 of the thinned ink."
}

test "a cure with no dose has only the jar's proportions, even after a changed answer" {
  tab = open_with_jar(dried_down)
  answer(tab, ["Clean"])
  correct(tab, 1, "Split")
  answer(tab, ["Clean"])
  try_out(tab, labels.mend, ["Clean"])
  expect text_of(tab, "#heading, .old-ink") == "Cured | {make_more}"
}

test "a jar of other ink is used too, but says nothing of dried ink" {
  tab = open_with_jar(too_thin)
  expect tab.is_visible(take_jar)
  answer(tab, ["Clean"])
  expect text_of(tab, "#heading") == "Nothing needs mending" and not tab.screen().contains("dried")
}

test "no jar is mentioned on a first visit, or after one more Start over" {
  tab = open_after([])
  if each(false, true) {
    answer(tab, dried_down)
    start_over(tab)
    answer(tab, ["Clean"])
    start_over(tab)
  }

  expect not tab.screen().contains("jar")
  answer(tab, ["Clean"])
  expect not tab.screen().contains("jar")
}

test "no jar follows a pen that's past mending" {
  tab = open_after(["Split", "Clean"])
  try_out(tab, labels.mend, ["Split", "Split", "Split"])
  expect text_of(tab, ".eyebrow, #heading") == "After 5 trials | Show your teacher"
  start_over(tab)
  expect text_of(tab, "#heading") == "Write one test stroke" and not tab.screen().contains("jar")
  answer(tab, ["Clean"])
  expect not tab.screen().contains("jar")
}

test "a new practice desk has new ink, and no jar" {
  tab = open_after([])
  tab.click(labels.practice)
  answer(tab, dried_down)
  tab.click(labels.another_desk)
  answer(tab, ["Clean"])
  expect text_of(tab, "#heading") == "Nothing needs mending" and not tab.screen().contains("jar")
}
