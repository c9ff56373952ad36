import test_tabs { BrowserTab, css }
import ../driving { answer, open_after, text_of }
import ../labels
import ../rules/look { Look }

with test_tabs

fn written(tab: BrowserTab) -> Look? {
  if tab.count(css(".written svg")) == 0 { return none }
  Look.from_name(try tab.attribute(css(".written svg"), "data-look"))
}

fn read_every_stroke(tab: BrowserTab) {
  while written(tab) is some(look) { answer(tab, [labels.card(look)]) }
}

test "reading each practice stroke correctly finds what was hidden, and cures it" {
  set_time_limit(120s)

  tab = open_after([])
  tab.click(labels.go_to_practice)
  var headings = Set<Text>()
  for desk in 0..8 {
    read_every_stroke(tab)
    heading = text_of(tab, "#heading")
    disclosure = text_of(tab, ".disclosure p")
    expect disclosure.ends_with("You read every stroke correctly.")
    for thing in ["ink", "pen", "paper"] {
      expect heading.contains(thing) == disclosure.contains(thing)
    }

    expect tab.is_visible("Thin your ink") == disclosure.contains("too thick")
    headings.add(heading)

    trials = tab.count(css(".outcome"))
    faults = ["ink", "pen", "paper"].count(thing => disclosure.contains(thing))
    for _ in 0..faults {
      tab.click(css(".spread .row button:{if desk % 2 == 0 { "first" } else { "last" }}-child"))
      read_every_stroke(tab)
    }

    expect text_of(tab, ".eyebrow, #heading") == "After {trials + faults} trials | Cured"
    expect text_of(tab, ".disclosure p") == disclosure
    tab.click(labels.another_desk)
  }

  expect headings.size > 1
}

test "a misread stroke is pointed out, and can be looked at again" {
  tab = open_after([])
  tab.click(labels.practice)
  actual = written(tab) else panic("no stroke was written")
  answer(tab, ["Clean"])
  expect text_of(tab, ".disclosure p")
    .ends_with("Trial 1 was {actual.name}, and you called it clean.")
  tab.click(labels.look_again(1))
  expect written(tab) == actual
}

test "practice leaves her own notebook alone, and waits while she goes back to it" {
  tab = open_after(["Clotted", "Dry"])
  tab.click(labels.practice)
  tab.click(labels.new_desk)
  answer(tab, ["Split"])
  tab.click("Pale")
  tab.click(labels.own_desk)
  expect text_of(tab, ".outcome") == "1. Clotted | 2. Dry"
  expect tab.is_disabled(labels.confirm_stroke)
  tab.click(labels.practice)
  expect text_of(tab, ".outcome") == "1. Split"
}

test "a topped-up sample is checked at the practice desk too" {
  tab = open_after([])
  tab.click(labels.practice)
  answer(tab, ["Clotted", "Dry", "Clean"])
  expect text_of(tab, "#heading") == "Check it with a fresh sample"
  expect tab.count(css(".tally i.new")) == 15 and written(tab) is not none
  answer(tab, ["Clean"])
  expect text_of(tab, ".dose") == "5 ml of water to 10 ml of ink"
}

test "each answer is marked by the desk as it then was" {
  tab = open_after([])
  tab.click(labels.practice)
  read_every_stroke(tab)
  trials = tab.count(css(".outcome"))
  tab.click(css(".spread .row button:first-child"))
  tab.click(labels.not_done)
  tab.click(css(".spread .row button:first-child"))
  expect written(tab) == :clean
  answer(tab, ["Dry"])
  expect text_of(tab, ".disclosure p")
    == "{text_of(tab, ".disclosure b")} Trial {trials + 1} was clean, and you called it dry."
}
