import ./helpers { stocked, watered }

test "a pour adds its drops to what's there" {
  expect Pour.more_additive(3).applied_to(watered(10, 2)) == watered(10, 5)
  expect Pour.more_ink(4).applied_to(watered(10, 5)) == watered(14, 5)
  expect Pour.nothing.applied_to(watered(10, 5)) == watered(10, 5)
}

test "a fresh sample replaces what's there" {
  expect Pour.fresh(watered(9, 1)).applied_to(watered(10, 20)) == watered(9, 1)
  expect Pour.fresh(watered(9, 1)).applied_to(none) == watered(9, 1)
}

test "the dish can be filled, but not past its brim" {
  expect Pour.more_ink(10).applied_to(watered(10, 20)) == watered(20, 20)
  expect Pour.more_ink(11).applied_to(watered(10, 20)) is none
}

test "nothing can be added to a sample that wasn't counted" {
  expect Pour.more_ink(1).applied_to(none) is none
  expect Pour.more_additive(1).applied_to(none) is none
}

test "mixes write alike when their proportions and their additives match" {
  expect watered(10, 5).writes_like(watered(20, 10))
  expect not watered(10, 5).writes_like(watered(11, 5))
  expect not watered(10, 5).writes_like(stocked(10, 5))
}
