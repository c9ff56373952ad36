// Closes in on the right mix, by keeping the range of mixes that no stroke has ruled out.
import ./countdown { high_end, low_end, narrows, shortens }
import ./look { Lean }
import ./mix { Additive, Mix, Pour, dish_size }
import ./notebook { Trial }
import ./setup { Setup }

part proofs/dilution

// A share is how much of a mix is the additive, in ten-thousandths. Any two different proportions
// that fit in the dish have different shares.
pub const whole_share = 10_000

pub fn share(mix: Mix) -> Int { mix.added * whole_share / mix.total() }

pub proof fn alike_mixes_have_one_share(mix: Mix, other: Mix) {
  claim if mix.writes_like(other) { share(mix) == share(other) }

  if mix.writes_like(other) {
    equal_fractions(mix.added * whole_share, mix.total(), other.added * whole_share, other.total())
  }
}

proof fn equal_fractions(a: Int, b: Int, c: Int, d: Int) {
  require a >= 0 and b > 0 and c >= 0 and d > 0 and a * d == c * b
  claim a / b == c / d

  prove (a / b) * b * d <= a * d < (a / b + 1) * b * d
}

// Until a sample goes too far, the search climbs through 2, 5, 10 and 20 drops to ten of ink.
const rungs = [1666, 3333, 5000, 6666]

pub const largest_share = 6666

// Mixes that are closer than this are too alike for a stroke to tell apart.
const finest_gap = 330

// With less ink than this, one drop would be too large a step.
const least_fresh_ink = 10

pub table additive_for(lean: Lean) -> Additive {
  :too_thick => :water
  :too_thin  => :stock
}

// The right share is above `low`, and below `high` once some sample has gone too far.
pub data Bracket { additive: Additive, low: Int, high: Int? }

pub fn Bracket.has(self, mix: Mix) -> Bool {
  mix.additive == @additive and @low < share(mix) < (@high else whole_share)
}

// Whether some sample has asked for more of the additive.
pub fn Bracket.has_fallen_short(self) -> Bool { @low > 0 }

// Works out what's left from the samples that were written with the same pen and paper as `bench`.
pub fn bracket(trials: [Trial], bench: Setup, additive: Additive) -> Bracket {
  claim result.additive == additive
  claim 0 <= result.low <= whole_share and 0 <= (result.high else 0) <= whole_share

  // Nothing is ruled out without a sample on this pen and paper.
  claim result.low == 0 or any trial in trials { falls_short(trial, bench, additive) == result.low }
  claim result.high is none
    or any trial in trials { overshoots(trial, bench, additive) == result.high }

  // A sample that failed there rules out itself and everything beyond it.
  claim result.low == low_end(trials, bench.pen, bench.paper, additive)
  claim (result.high else 10_000) == high_end(trials, bench.pen, bench.paper, additive)
    and result.high != 10_000

  var left = Bracket { additive, low: 0, high: none }
  for trial in trials {
    tried = trial.step.setup.sample else continue
    lean = trial.look.lean else continue
    if not trial.step.setup.has_tools_of(bench) or tried.additive != additive { continue }
    if additive_for(lean) == additive {
      left.low = max(left.low, share(tried))
    } else {
      left.high = min(left.high else whole_share, share(tried))
    }
  }

  left
}

pub spec fn is_tried(additive: Additive, bench: Setup, trials: [Trial]) -> Bool {
  any trial in trials { has_sample_of(additive, bench, trial) }
}

spec fn has_sample_of(additive: Additive, bench: Setup, trial: Trial) -> Bool {
  trial.step.setup.has_tools_of(bench) and trial.step.setup.sample?.additive == additive
}

// The share of a sample on this pen and paper, if it needed more of the additive.
pub spec fn falls_short(trial: Trial, bench: Setup, additive: Additive) -> Int? {
  mix = try trial.step.setup.sample
  needs_more = trial.look.lean == if additive == :water { :too_thick } else { :too_thin }
  if has_sample_of(additive, bench, trial) and needs_more { some(share(mix)) } else { none }
}

// The same, if it had too much.
pub spec fn overshoots(trial: Trial, bench: Setup, additive: Additive) -> Int? {
  mix = try trial.step.setup.sample
  needs_less = trial.look.lean == if additive == :water { :too_thin } else { :too_thick }
  if has_sample_of(additive, bench, trial) and needs_less { some(share(mix)) } else { none }
}

// A range of 3.3% of the dish, or 3.75% next to unmixed ink, with up to two parts of the additive.
// These are README.md's numbers, written out so that a change to the code's can't move them.
pub spec fn is_wide(weakest: Int, strongest: Int) -> Bool {
  weakest >= 0 and strongest - weakest >= 330 and 375 <= strongest <= 6666
}

// Whichever wide range of mixes might have been clean, a sample on this pen and paper says
// otherwise.
pub spec fn has_run_out(additive: Additive, bench: Setup, trials: [Trial]) -> Bool {
  every weakest in 0..=6666 {
    every strongest in 0..=6666 {
      if is_wide(weakest, strongest) {
        any trial in trials {
          (falls_short(trial, bench, additive) else 0) > weakest
            or (overshoots(trial, bench, additive) else 10_000) < strongest
        }
      }
    }
  }
}

// No sample has more than two parts of water or stock to one of ink.
pub spec fn is_in_range(trials: [Trial]) -> Bool {
  every trial in trials {
    if trial.step.setup.sample is some(mix) { share(mix) <= 6666 }
  }
}

// Returns the least and greatest share that are worth trying next, or none if the search is over.
fn Bracket.target(self) -> (Int, Int)? {
  high = @high else {
    rung = try rungs.first_where(rung => rung - @low >= finest_gap)
    return (rung, rung)
  }

  gap = high - @low
  if gap < finest_gap { return none }
  (@low + gap / 3, high - gap / 3)
}

// Returns what to pour next and the mix that it makes. It adds to the dish if it can, and otherwise
// starts the smallest fresh sample that will do.
pub fn Bracket.next_pour(self, dish: Mix?) -> (Pour, Mix)? {
  claim if result is some((pour, mix)) { pour.applied_to(dish) == mix and @has(mix) }
  claim if @low == 0 and @high is none { result is not none }
  claim if result is none and is_off_half(@low) and is_off_half(@high else 6666) {
    not is_wide(@low, @high else 6666)
  }

  claim if result is some((_, mix)) and @low >= 0 and (@high else 0) <= 6666 {
    shortens(share(mix), @low, @high else 10_000) and narrows(share(mix), @low, @high else 10_000)
  }

  (least, greatest) = try @target()
  for pour in possible_pours(@additive) {
    mix = pour.applied_to(dish) else continue
    if @has(mix) and least <= share(mix) <= greatest { return (pour, mix) }
  }

  proof target_has_a_mix(self, least, greatest)
  none
}

// The cheapest come first.
fn possible_pours(additive: Additive) -> List<Pour> {
  // This one reaches the first rung, so a search can always begin.
  spec opening = Pour.fresh(Mix { ink: 10, added: 2, additive })
  claim result.has(opening)
  claim every mix: Mix {
    if mix.additive == additive and mix.ink >= least_fresh_ink { result.has(:fresh(mix)) }
  }

  var pours = List<Pour>()
  for drops in 1..dish_size { pours.extend([:more_additive(drops), :more_ink(drops)]) }
  for total in least_fresh_ink + 1..=dish_size {
    invariant every mix: Mix {
      if mix.additive == additive and mix.ink >= least_fresh_ink and mix.total() < total {
        pours.has(:fresh(mix))
      }
    }

    for ink in least_fresh_ink..total {
      invariant every mix: Mix {
        is_done = mix.total() < total or (mix.total() == total and mix.ink < ink)
        if mix.additive == additive and mix.ink >= least_fresh_ink and is_done {
          pours.has(:fresh(mix))
        }
      }

      pours.push(:fresh(Mix { ink, added: total - ink, additive }))
    }
  }

  pours
}
