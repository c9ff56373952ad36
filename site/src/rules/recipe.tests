import ./helpers { after, watered }

fn amounts(mix: Mix, ink: Volume, capacity: Volume?) -> (Int, Int, Int) {
  recipe = ProvenMix { mix }.scaled(ink, capacity)
  (recipe.set_aside, recipe.kept, recipe.added)
}

test "only a sample that wrote cleanly, and was never topped up, can be scaled up" {
  notebook = after([:clotted, :dry, :clean, :clean])
  expect proven_mix(notebook, 3)?.mix == watered(10, 5)
  expect proven_mix(notebook, 2) is none
  expect proven_mix(notebook, 1) is none
  expect proven_mix(notebook, 4) is none
  expect proven_mix(after([:ragged, :clean]), 1) is none
}

test "nor can one that was written with something borrowed" {
  expect proven_mix(after([:clotted, :split, :clean, :clotted]), 2) is none
  expect proven_mix(after([:clotted, :beaded, :clean, :clotted]), 2) is none
}

test "the proportions are the sample's, rounded to the nearest drop, with a half going down" {
  expect amounts(watered(10, 5), 200, none) == (0, 200, 100)
  expect amounts(watered(13, 5), 200, none) == (0, 200, 77)
  expect amounts(watered(13, 5), 201, none) == (0, 201, 77)
  expect amounts(watered(10, 5), 43, none) == (0, 43, 21)
}

test "ink is set aside only when the mix wouldn't fit" {
  expect amounts(watered(10, 5), 200, 300) == (0, 200, 100)
  expect amounts(watered(10, 5), 200, 240) == (40, 160, 80)
}
