// A topped-up sample that writes cleanly is mixed afresh and checked, worked through on the page.
import test_tabs { css }
import ./driving { open_after }

with test_tabs

test "a topped-up sample gives no recipe, since the pen has taken ink that wasn't counted" {
  // At half a drop a stroke, this dish of 10 : 10 holds 51.3% water, and the recipe would give 50%.
  tab = open_after(["Clotted", "Dry", "Dry", "Clean"])
  expect tab.count(css(".recipe")) == 0
}
