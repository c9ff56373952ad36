test "no two looks are drawn alike" {
  expect Set.of(Look.all.map(look => layers(look, 1).map(it => it.path).join(""))).size == 9
}

test "a seed always gives the same stroke, and another seed gives another" {
  expect layers(:ragged, 1) == layers(:ragged, 1)
  expect layers(:ragged, 1) != layers(:ragged, 2)
}

test "every stroke is drawn with real numbers" (look: Look, seed: Int) {
  for layer in layers(look, seed) { expect not layer.path.lower_ascii().contains("nan") }
}
