import test_tabs { BrowserTab, css }
import ../driving { answer, open_after, text_of }

with test_tabs

fn style(tab: BrowserTab, row: Int, part: Str) -> Text {
  tab.attribute(css(".closing-in li:nth-child({row}) .{part}"), "style") else panic("no style")
}

test "the chart appears with the first sample" {
  tab = open_after(["Dry", "Dry"])
  expect tab.count(css(".closing-in")) == 0
  answer(tab, ["Dry"])
  expect text_of(tab, ".closing-in b") == "4. Next"
}

test "each bar spans what was left, and marks the mix that was tried" {
  tab = open_after(["Clotted", "Dry", "Pale"])
  expect text_of(tab, ".closing-in b") == "2. Dry | 3. Pale | 4. Next"
  expect text_of(tab, ".closing-in .mix")
    == "10 ink : 2 water | 10 ink : 5 water | 13 ink : 5 water"

  // The scale ends at two thirds water, so a sixth is at 25%, a third at 50%, and 5/18 at 41.7%.
  expect [1, 2, 3].map(row => style(tab, row, "open"))
    == ["left: 0%; width: 100%;", "left: 25%; width: 75%;", "left: 25%; width: 25%;"]
  expect [1, 2, 3].map(row => style(tab, row, "nokta"))
    == ["left: 25%;", "left: 50%;", "left: 41.7%;"]
}

test "stock and water are charted apart, each on its own scale" {
  tab = open_after(["Pale", "Pale", "Pale", "Pale", "Pale", "Dry", "Dry", "Dry", "Dry"])
  expect text_of(tab, ".chart h4") == "With stock | With water"
  expect text_of(tab, "[data-additive=stock] .mix")
    == "10 ink : 2 stock | 10 ink : 5 stock | 10 ink : 10 stock | 10 ink : 20 stock"
  expect text_of(tab, "[data-additive=stock] .scale span") == "No stock | Two parts stock"
  expect text_of(tab, "[data-additive=water] b") == "9. Dry | 10. Next"
  expect text_of(tab, "[data-additive=water] .mix") == "10 ink : 2 water | 10 ink : 5 water"
  expect text_of(tab, "[data-additive=water] .scale span") == "No water | Two parts water"
}

test "a change of pen isn't drawn as a new mix" {
  expect text_of(open_after(["Clotted", "Split", "Clean"]), ".closing-in b") == "2. Split"
}

test "a check has a row of its own, and it's the check's answer that narrows the range" {
  tab = open_after(["Clotted", "Dry", "Clean", "Feathered", "Clean"])
  expect text_of(tab, ".closing-in b") == "2. Dry | 3. Clean | 4. Feathered | 5. Clean"
  expect text_of(tab, ".closing-in .mix")
    == "10 ink : 2 water | 10 ink : 5 water | 10 ink : 5 water | 10 ink : 3 water"
  expect [2, 3, 4].map(row => style(tab, row, "open"))
    == ["left: 25%; width: 75%;", "left: 25%; width: 75%;", "left: 25%; width: 25%;"]
  expect text_of(tab, ".closing-in .clean b") == "5. Clean"
  expect text_of(tab, ".closing-in li:has(small) :is(b, small)")
    == "3. Clean | Topped up, so this stroke doesn't count by itself."
}
