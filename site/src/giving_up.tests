// Desks whose strokes mislead the search, worked through on the page.
import test_tabs { BrowserTab, css, open_tab }
import ./driving {
  answer, expect_fresh, mix_inkwell, open_after, open_saved, play, text_of, try_out, work_through,
}
import ./labels
import ./rules/look { Look }
import ./rules/mix { Mix }
import ./rules/move { Move }
import ./rules/setup { Setup }

with test_tabs

// As the page saved it when it gave up after five Pale and nine Dry.
const given_up_too_soon: Str = embed "given_up_too_soon.json"

fn sound_ink(setup: Setup) -> Str {
  mix = setup.sample else return "Clean"
  if mix.additive == :stock { "Dry" } else { "Feathered" }
}

// A mix that's clean from a share of an eighth to a fifth.
fn by_share(mix: Mix, below: Str, above: Str) -> Str {
  if mix.added * 8 < mix.total() {
    below
  } else if mix.added * 5 > mix.total() {
    above
  } else {
    "Clean"
  }
}

fn thick_ink(setup: Setup, unmixed: Str) -> Str {
  mix = setup.sample else return unmixed
  if mix.additive == :stock { "Dry" } else { by_share(mix, "Dry", "Feathered") }
}

fn ragged_thin_ink(setup: Setup) -> Str {
  mix = setup.sample else return "Ragged"
  if mix.additive == :water { "Feathered" } else { by_share(mix, "Feathered", "Dry") }
}

fn sodden_reed(setup: Setup) -> Str {
  if setup.pen == :own { "Pale" } else { sound_ink(setup) }
}

test "a sodden reed isn't taken for bad ink" {
  tab = open_tab("/")
  written = work_through(tab, sodden_reed)
  expect text_of(tab, "#heading, .spread h3") == "It's your pen | Dry the reed"
  expect tab.count(css(".recipe")) == 0
  expect written.size <= 10
}

test "the stroke from the inkwell says what it's for, and doesn't call the last one clean" {
  tab = open_after(["Pale", "Pale", "Pale", "Pale", "Pale", "Dry", "Dry"])
  expect text_of(tab, ".eyebrow, #heading")
    == "Trial 8 · like trial 7, but for the ink | Try the ink unmixed"
  expect text_of(tab, ".reason")
    == "Trial 7 came out dry. Your own pen or paper may have misled the mixing. If this one is clean, there's nothing wrong with your ink."
  expect tab.texts(css(".tasks li")) == [
    "Wipe the borrowed pen clean, and dip it in the inkwell.",
    "Write the stroke on the borrowed paper.",
  ]

  answer(tab, ["Clean"])
  expect text_of(tab, "#heading") == "Go back to your own pen"
}

test "a sticky sheet isn't taken for bad ink" {
  tab = open_tab("/")
  written =
    work_through(tab, setup => if setup.paper == :own { "Clotted" } else { sound_ink(setup) })
  expect text_of(tab, "#heading, .spread h3") == "It's your paper | Burnish the sheet"
  expect tab.count(css(".recipe")) == 0
  expect written.size <= 10
}

test "thick ink is found behind a sodden reed" {
  tab = open_tab("/")
  work_through(tab, setup => if setup.pen == :own { "Pale" } else { thick_ink(setup, "Dry") })
  expect text_of(tab, "#heading, .spread h3")
    == "It's your ink and pen | Dry the reed | Thin your ink"
}

test "thin ink that writes ragged is thickened" {
  tab = open_tab("/")
  work_through(tab, ragged_thin_ink)
  expect text_of(tab, "#heading, .spread h3") == "It's your ink | Thicken your ink"
  expect text_of(tab, ".proportions")
    == "The sample that wrote cleanly had 2 drops of stock to 10 of ink."
  expect text_of(tab, ".chart h4") == "With water | With stock"
  expect text_of(tab, "[data-additive=water] .mix")
    == "10 ink : 2 water | 16 ink : 2 water | 25 ink : 2 water | 20 ink : 1 water | 31 ink : 1 water"
  expect text_of(tab, ".chart[data-additive=stock] .mix") == "10 ink : 2 stock"
}

test "thick ink that writes flooded is thinned" {
  tab = open_tab("/")
  work_through(tab, setup => thick_ink(setup, "Flooded"))
  expect text_of(tab, "#heading, .spread h3") == "It's your ink | Thin your ink"
  expect text_of(tab, ".proportions")
    == "The sample that wrote cleanly had 2 drops of water to 10 of ink."
}

test "a search that turns round says why, and starts in a clean dish" {
  for (unmixed, mixed, heading, reason, added) in [
    (
      "Ragged",
      "Feathered",
      "Thicken a small sample",
      "every sample with water came out too thin. The ink may be too thin after all. Try a few drops of it with stock, which is thick ink from the bottle.",
      "stock",
    ),
    (
      "Flooded",
      "Dry",
      "Thin a small sample",
      "every sample with stock came out too thick. The ink may be too thick after all. Try a few drops of it with water.",
      "water",
    ),
  ] {
    tab = open_tab("/", browser: added)
    answer(tab, List.filled(3, unmixed) + List.filled(7, mixed))
    expect text_of(tab, ".eyebrow") == "Trial 11 · like trial 3, but for the ink"
    expect text_of(tab, "#heading") == heading
    expect text_of(tab, ".reason") == "With a good pen and paper, {reason}"
    expect_fresh(tab, 11, 10, 2, additive: added)
  }
}

test "a search that the inkwell interrupted is finished, if its sample asked for more" {
  // Her own search ends at 31 : 1 stock, which is pale with a good pen and paper. No water helps.
  tab = open_after(["Pale", "Dry", "Dry", "Dry", "Dry", "Dry", "Pale", "Pale"])
  answer(tab, List.filled(5, "Dry"[..]))
  expect text_of(tab, "#heading") == "Thicken a small sample"
  expect text_of(tab, ".reason").starts_with(
    "With a good pen and paper, water didn't cure it, and a sample with stock still came out too thin."
  )
}

test "spoiled ink is tried unmixed with a good pen and paper, and no stock is wasted on it" {
  tab = open_tab("/")
  written = work_through(tab, _ => "Clotted")
  expect text_of(tab, "#heading") == "Mixing didn't cure this ink"
  expect written.has(Setup { pen: :borrowed, paper: :borrowed, sample: none })
  expect not written.any(setup => setup.sample?.additive == :stock)
}

test "ink that only needs water goes straight to its check and its recipe" {
  tab = open_after(["Ragged", "Ragged", "Ragged", "Ragged", "Feathered", "Clean", "Clean"])
  expect text_of(tab, ".eyebrow, #heading") == "After 7 trials | It's your ink"
  expect text_of(tab, ".proportions")
    == "The sample that wrote cleanly had 5 drops of water to 13 of ink."
  tab.type(labels.ink_field, "13")
  expect text_of(tab, ".dose") == "5 ml of water to 13 ml of ink"
}

test "a saved notebook that was given up too soon goes on" {
  tab = open_saved(given_up_too_soon)
  expect tab.count(css(".outcome")) == 14
  expect text_of(tab, ".eyebrow").starts_with("Trial 15 ")
  work_through(tab, sodden_reed)
  expect text_of(tab, "#heading") == "It's your pen"
}

// A script has a card's label for each answer, and "(spill)" for each spill.
fn open_played(script: Str) -> BrowserTab {
  tab = open_tab("/")
  for word in script.words() { play(tab, move_for(word)) }
  tab
}

fn move_for(word: Str) -> Move {
  if word == "(spill)" { return :spill }
  :answer(Look.all.first_where(look => labels.card(look) == word) else panic("{word} isn't a card"))
}

// The answers of these three runs contradict each other, and were found by searching for long ones.
test "a long run comes to an end, with every mix charted" {
  set_time_limit(120s)

  moves = """
    Feathered Ragged Feathered Pale Flooded Pale Split Split Split Flooded Pale Dry Clotted
    Clotted Pale Flooded Pale Flooded Feathered Pale Beaded Clotted Ragged Dry Clotted Split
    Split Clotted Split Ragged Split Flooded Split Ragged Clean Clean Feathered Clean Pale
    Feathered
    """
  tab = open_played(moves)
  expect text_of(tab, ".eyebrow") == "After 40 trials"
  expect tab.count(css("[data-additive=water] li")) == 8
  expect tab.count(css("[data-additive=stock] li")) == 20
}

// Its three spills lead it back to mixes that it tried on another pen or paper.
test "the longest run without a retest has 51 trials before its cure" {
  set_time_limit(120s)

  moves = """
    Clotted Ragged Ragged Dry Beaded Feathered Feathered Dry Dry Split Dry Dry Split Feathered
    Feathered (spill) Split Dry Dry Split Feathered Feathered (spill) Split Ragged Split Feathered
    Feathered Beaded Dry Split Feathered Split Split Split Ragged Feathered Feathered Feathered
    Feathered Ragged Ragged (spill) Feathered Ragged Ragged Ragged Ragged Clean Clean Feathered
    Clean Pale Feathered
    """
  tab = open_played(moves)
  expect text_of(tab, ".eyebrow") == "After 51 trials"

  try_out(tab, labels.mend, ["Dry", "Dry", "Clean"])
  mix_inkwell(tab, "1000")
  answer(tab, ["Clean"])
  expect text_of(tab, ".eyebrow, #heading") == "After 55 trials | Cured"
}

// Its retests keep leaning the other way, and reopening the search.
test "the longest run that's been found has 75 trials before its cure" {
  set_time_limit(120s)

  moves = """
    Clotted Dry Dry Split Flooded Flooded (spill) Split Dry Flooded Beaded Flooded Flooded Flooded
    Dry (spill) Flooded (spill) Split Dry Split Flooded Flooded Beaded Beaded (spill) Dry Split
    Beaded Beaded Beaded Beaded Split Beaded Beaded Beaded Beaded Split Beaded Beaded Beaded Dry
    Dry Dry Dry Dry Dry Dry Dry Dry Dry Dry Dry Dry Dry Dry Dry Dry Pale Dry Dry Dry Dry Dry Dry
    Dry Dry Dry Dry Dry Dry Pale Dry Dry Clean Feathered Clean Pale Feathered
    """
  expect text_of(open_played(moves), ".eyebrow") == "After 75 trials"
}
