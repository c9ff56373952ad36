// Closes in on the right mix, by keeping the range of mixes that no stroke has ruled out.
import ./look { Lean }
import ./mix { Additive, Mix, Pour, dish_size }
import ./notebook { Trial }
import ./setup { Setup }

// A share is how much of a mix is the additive, in ten-thousandths. Any two different proportions
// that fit in the dish have different shares.
pub const whole_share = 10_000

pub fn share(mix: Mix) -> Int { mix.added * whole_share / mix.total() }

pub proof fn alike_mixes_have_one_share(mix: Mix, other: Mix) {
  claim if mix.writes_like(other) { share(mix) == share(other) }

  if mix.writes_like(other) {
    equal_fractions(mix.added * whole_share, mix.total(), other.added * whole_share, other.total())
  }
}

proof fn equal_fractions(a: Int, b: Int, c: Int, d: Int) {
  require a >= 0 and b > 0 and c >= 0 and d > 0 and a * d == c * b
  claim a / b == c / d

  prove (a / b) * b * d <= a * d < (a / b + 1) * b * d
}

// Until a sample goes too far, the search climbs through 2, 5, 10 and 20 drops to ten of ink.
const rungs = [1666, 3333, 5000, 6666]

pub const largest_share = 6666

// Mixes that are closer than this are too alike for a stroke to tell apart.
const finest_gap = 330

// With less ink than this, one drop would be too large a step.
const least_fresh_ink = 10

pub table cure_for(lean: Lean) -> Additive {
  :too_thick => :water
  :too_thin  => :stock
}

// The right share is above `low`, and below `high` once some sample has gone too far.
pub data Bracket { additive: Additive, low: Int, high: Int? }

pub fn Bracket.has(self, mix: Mix) -> Bool {
  mix.additive == @additive and @low < share(mix) < (@high else whole_share)
}

// Whether some sample has asked for more of the additive.
pub fn Bracket.has_fallen_short(self) -> Bool { @low > 0 }

// Works out what's left from the samples that were written with the same pen and paper as `bench`.
pub fn bracket(trials: [Trial], bench: Setup, additive: Additive) -> Bracket {
  claim result.additive == additive
  claim 0 <= result.low <= whole_share and 0 <= (result.high else 0) <= whole_share
  claim every trial in trials { respects(result, trial, bench) }
  claim is_earned(result, trials, bench)

  var left = Bracket { additive, low: 0, high: none }
  for trial in trials {
    tried = trial.step.setup.sample else continue
    lean = trial.look.lean else continue
    if not trial.step.setup.has_tools_of(bench) or tried.additive != additive { continue }
    if cure_for(lean) == additive {
      left.low = max(left.low, share(tried))
    } else {
      left.high = min(left.high else whole_share, share(tried))
    }
  }

  left
}

// A sample that failed on this pen and paper rules out itself and everything beyond it.
spec fn respects(left: Bracket, trial: Trial, bench: Setup) -> Bool {
  tried = trial.step.setup.sample else return true
  lean = trial.look.lean else return true
  if not trial.step.setup.has_tools_of(bench) or tried.additive != left.additive { return true }
  if cure_for(lean) == left.additive {
    share(tried) <= left.low
  } else {
    (left.high else whole_share) <= share(tried)
  }
}

// Nothing is ruled out without a sample on this pen and paper.
spec fn is_earned(left: Bracket, trials: [Trial], bench: Setup) -> Bool {
  is_low_earned = left.low == 0 or any trial in trials {
    has_sample_of(left.additive, bench, trial)
      and trial.look.lean is some(lean)
      and cure_for(lean) == left.additive
  }

  is_low_earned and (left.high is none or is_tried(left.additive, bench, trials))
}

pub spec fn is_tried(additive: Additive, bench: Setup, trials: [Trial]) -> Bool {
  any trial in trials { has_sample_of(additive, bench, trial) }
}

spec fn has_sample_of(additive: Additive, bench: Setup, trial: Trial) -> Bool {
  trial.step.setup.has_tools_of(bench) and trial.step.setup.sample?.additive == additive
}

// Returns the least and greatest share that are worth trying next, or none if the search is over.
fn Bracket.target(self) -> (Int, Int)? {
  high = @high else {
    rung = try rungs.first_where(rung => rung - @low >= finest_gap)
    return (rung, rung)
  }

  gap = high - @low
  if gap < finest_gap { return none }
  (@low + gap / 3, high - gap / 3)
}

// Returns what to pour next and the mix that it makes. It adds to the dish if it can, and otherwise
// starts the smallest fresh sample that will do.
pub fn Bracket.next_pour(self, dish: Mix?) -> (Pour, Mix)? {
  claim if result is some((pour, mix)) { pour.applied_to(dish) == mix and @has(mix) }
  claim if @low == 0 and @high is none { result is not none }

  (least, greatest) = try @target()
  for pour in possible_pours(@additive) {
    mix = pour.applied_to(dish) else continue
    if @has(mix) and least <= share(mix) <= greatest { return (pour, mix) }
  }

  none
}

// The cheapest come first.
fn possible_pours(additive: Additive) -> List<Pour> {
  // This one reaches the first rung, so a search can always begin.
  spec opening = Pour.fresh(Mix { ink: 10, added: 2, additive })
  claim result.has(opening)

  var pours = List<Pour>()
  for drops in 1..dish_size { pours.extend([:more_additive(drops), :more_ink(drops)]) }
  for total in least_fresh_ink + 1..=dish_size {
    invariant total <= 12 or pours.has(opening)

    for ink in least_fresh_ink..total {
      pours.push(:fresh(Mix { ink, added: total - ink, additive }))
    }
  }

  pours
}
