import test_tabs { css }
import ../driving { open_after, text_of }

with test_tabs

test "a faulty pen is shown by its pair of strokes, with the remedy for its mark" {
  tab = open_after(["Split", "Clean"])
  expect text_of(tab, "#heading") == "It's your pen"
  expect text_of(tab, ".reason") == "Trial 2 came out clean with your own ink and paper."
  expect text_of(tab, "figcaption") == "Trial 1: Split Your own | Trial 2: Clean Borrowed"
  expect tab.attribute(css("figure:first-child svg"), "data-look") == "split"
  expect tab.is_visible("Close the slit")
}

test "two faults each get the remedy for the mark that they left alone" {
  tab = open_after(["Ragged", "Beaded", "Clean", "Dry"])
  expect text_of(tab, "#heading") == "It's your pen and paper"
  expect text_of(tab, "figcaption b")
    == "Trial 4: Dry | Trial 3: Clean | Trial 2: Beaded | Trial 3: Clean"
  expect text_of(tab, ".spread h3") == "Clear the slit | Chalk the sheet"
}

test "all three can be at fault" {
  tab = open_after(["Split", "Beaded", "Dry", "Clean", "Split", "Beaded"])
  expect text_of(tab, "#heading") == "It's your ink, pen and paper"
}

test "a clean first stroke needs no remedy" {
  tab = open_after(["Clean"])
  expect text_of(tab, ".eyebrow, #heading") == "After 1 trial | Nothing needs mending"
}

test "ink that no mix cures is left as it is" {
  tab = open_after(List.filled(8, "Clotted"[..]))
  expect text_of(tab, "#heading") == "Mixing didn't cure this ink"
  expect text_of(tab, ".stack:last-child > .tasks li:first-child")
    .starts_with("Leave the inkwell as it is")
}

test "ink that was still too thick with two parts of water is tried again in a watered jar" {
  tab = open_after(["Clotted", "Clotted", "Clotted", "Dry", "Dry", "Dry", "Dry", "Clotted"])
  expect text_of(tab, ".eyebrow, #heading") == "After 8 trials | Mixing didn't cure this ink"
  expect text_of(tab, ".reason").contains(
    "A sample with two parts of water to one of ink was still too thick with those, and this page mixes no further. The ink may only have dried down."
  )
  expect text_of(tab, ".spread h3") == "Thin some in a jar | Try other ink"
  expect text_of(tab, ".aside") == "Try the jar first. “Try other ink” is for when the jar fails."
  expect tab.texts(css(".tasks li"))[..2] == [
    "With a clean spoon, put one spoonful of ink and two of water in a clean jar, and stir.",
    "Start over here, with that jar as your inkwell.",
  ]
}

test "ink that was still too thin with two parts of stock points to the bottle" {
  tab = open_after(List.filled(8, "Pale"[..]))
  expect text_of(tab, ".eyebrow, #heading") == "After 8 trials | Mixing didn't cure this ink"
  expect text_of(tab, ".reason").contains(
    "A sample with two parts of stock to one of ink was still too thin with those, and this page mixes no further. The bottle itself may be too thin."
  )
  expect text_of(tab, ".spread h3") == "Try other ink"
}
