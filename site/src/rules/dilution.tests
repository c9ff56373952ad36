import ./helpers { stocked, watered }
import ./look { Look }
import ./notebook { Step }
import ./setup { own_setup }

fn tried(mix: Mix, look: Look, bench: Setup = own_setup) -> Trial {
  Trial { step: Step { from: 0, setup: Setup { ..bench, sample: mix }, pour: :fresh(mix) }, look }
}

fn pour_after(trials: [Trial], dish: Mix?, additive: Additive = :water) -> (Pour, Mix)? {
  bracket(trials, own_setup, additive).next_pour(dish)
}

test "the first sample is ten drops of ink and two of the additive" {
  expect pour_after([], none) == (:fresh(watered(10, 2)), watered(10, 2))
  expect pour_after([], none, additive: :stock) == (:fresh(stocked(10, 2)), stocked(10, 2))
}

test "a sample that's still too thick gets more water" {
  expect pour_after([tried(watered(10, 2), :dry)], watered(10, 2))
    == (:more_additive(3), watered(10, 5))
}

test "a sample that went too far is brought back with ink" {
  trials = [tried(watered(10, 2), :dry), tried(watered(10, 5), :pale)]
  expect pour_after(trials, watered(10, 5)) == (:more_ink(3), watered(13, 5))
}

test "too much stock is brought back with ink from the inkwell" {
  trials = [tried(stocked(10, 2), :pale), tried(stocked(10, 5), :clotted)]
  expect pour_after(trials, stocked(10, 5), additive: :stock) == (:more_ink(3), stocked(13, 5))
}

test "a full dish gives way to a fresh sample" {
  trials = [tried(watered(10, 2), :dry), tried(watered(28, 12), :pale)]
  expect pour_after(trials, watered(28, 12)) == (:fresh(watered(10, 3)), watered(10, 3))
}

test "samples on another paper rule nothing out" {
  elsewhere = Setup { ..own_setup, paper: :borrowed }
  trials = [tried(watered(10, 2), :dry), tried(watered(10, 5), :pale, bench: elsewhere)]
  expect bracket(trials, own_setup, :water) == Bracket { additive: :water, low: 1666, high: none }
}

test "the search ends at two parts of water to one of ink" {
  expect pour_after([tried(watered(10, 20), :dry)], watered(10, 20)) is none
}

test "the search ends when the answers leave no room, or contradict each other" {
  expect pour_after([tried(watered(10, 5), :dry), tried(watered(20, 11), :pale)], none) is none
  expect pour_after([tried(watered(10, 5), :dry), tried(watered(10, 2), :pale)], none) is none
}

test "a search goes on while its range is 3.3% of the dish wide, or 3.75% next to unmixed ink" {
  var shares = Set.of([0])
  for total in 11..=dish_size {
    for ink in 10..total { shares.add(share(watered(ink, total - ink))) }
  }

  for low in shares {
    for high in shares {
      if low >= high or high > largest_share { continue }
      is_over = Bracket { additive: :water, low, high }.next_pour(none) is none
      expect is_over == (high - low < if low == 0 { 375 } else { 330 })
    }
  }
}

test "shares put mixes in the order of their exact proportions" (a: Mix, b: Mix) {
  expect (share(a) < share(b)) == (a.added * b.ink < b.added * a.ink)
}
