// Shows that the dish can make a mix in the middle third of any range that's still wide.
part of dilution

// Drops are whole, so no mix is very near half and half without being just that.
pub spec fn is_off_half(share: Int) -> Bool { share <= 4871 or share == 5000 or share >= 5128 }

// Enough of the fresh samples to cover the range, as drops of ink and of additive, weakest first.
const stones = [
  (39, 1), (27, 1), (21, 1), (17, 1), (14, 1), (12, 1), (21, 2), (28, 3), (25, 3), (15, 2),
  (34, 5), (31, 5), (23, 4), (16, 3), (10, 2), (14, 3), (13, 3), (29, 7), (31, 8), (29, 8),
  (17, 5), (16, 5), (28, 9), (12, 4), (17, 6), (27, 10), (23, 9), (17, 7), (14, 6), (20, 9),
  (19, 9), (27, 13), (10, 5), (21, 11), (20, 11), (14, 8), (22, 13), (21, 13), (17, 11),
  (12, 8), (23, 16), (11, 8), (12, 9), (18, 14), (16, 13), (13, 11), (17, 15), (12, 11),
  (20, 19), (10, 10), (19, 20), (10, 11), (14, 16), (16, 19), (17, 21), (14, 18), (12, 16),
  (13, 18), (16, 23), (10, 15), (14, 22), (14, 23), (14, 24), (14, 25), (14, 26), (13, 25),
]

// Fresh samples lie within 110 of each other, but for the first and those on each side of a half.
fn is_close(least: Int, mix: Mix) -> Bool {
  is_after_gap = share(mix) == 250
    or (share(mix) == 5000 and least > 4871)
    or (share(mix) == 5128 and least > 5000)
  mix.ink >= 10 and least <= share(mix) and (share(mix) <= least + 110 or is_after_gap)
}

proof fn has_a_close_mix(least: Int, additive: Additive) {
  require 1 <= least <= 6578
  claim any mix: Mix { mix.additive == additive and is_close(least, mix) }

  if stones.find_where(stone => stone.1 * 10_000 / (stone.0 + stone.1) >= least) is some(at) {
    prove is_close(least, Mix { ink: stones[at].0, added: stones[at].1, additive }) by { cases at }
  }
}

proof fn target_has_a_mix(left: Bracket, least: Int, greatest: Int) {
  require left.target() == (least, greatest)

  spec is_spaced = is_off_half(left.low) and is_off_half(left.high else 6666)
  claim if is_spaced and is_wide(left.low, left.high else 6666) {
    any mix: Mix {
      mix.additive == left.additive
        and mix.ink >= 10
        and left.has(mix)
        and least <= share(mix) <= greatest
    }
  }

  if not is_wide(left.low, left.high else 6666) { return }
  if left.high is none {
    prove share(Mix { ink: 10, added: 2, additive: left.additive }) == 1666
    prove share(Mix { ink: 10, added: 5, additive: left.additive }) == 3333
    prove share(Mix { ink: 10, added: 10, additive: left.additive }) == 5000
    prove share(Mix { ink: 10, added: 20, additive: left.additive }) == 6666
  } else {
    has_a_close_mix(least, left.additive)
  }
}

pub proof fn ends_are_off_half(trials: [Trial], bench: Setup, additive: Additive) {
  spec left = bracket(trials, bench, additive)
  claim is_off_half(left.low) and is_off_half(left.high else 6666)
}
