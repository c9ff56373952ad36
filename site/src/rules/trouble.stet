// A make-believe desk with something wrong with it, for practice and for testing the plan.
import random
import ./dilution
import ./look { Look }
import ./setup { Respect, Setup }

// `pen` and `paper` are the marks that her own leave, if they're faulty. `best_thinness` is where
// the ink writes best, as a share of water, or of stock if it's negative. It writes cleanly as far
// as `leeway` to either side of that.
pub data Trouble { pen: Look?, paper: Look?, best_thinness: Int, leeway: Int = 250 }

pub const pen_faults = [Look.ragged, :split, :flooded, :dry]
pub const paper_faults = [Look.ragged, :feathered, :beaded, :dry]

// Beyond this, the ink is so bad that it hides any fault of the pen or the paper.
const far_off = 2500

fn thinness(setup: Setup) -> Int {
  mix = setup.sample else setup.dose?.mix else return 0
  if mix.additive == :water { dilution.share(mix) } else { -dilution.share(mix) }
}

// How a stroke comes out at this desk. A pen or paper that's mended or replaced has no fault, and
// the mixed inkwell writes as its sample did.
pub fn Trouble.look_of(self, setup: Setup) -> Look {
  excess_water = thinness(setup) - @best_thinness
  if excess_water > far_off { return :pale }
  if excess_water < -far_off { return :clotted }
  if setup.pen == :own and @pen is some(look) { return look }
  if setup.paper == :own and @paper is some(look) { return look }
  if excess_water > @leeway { :feathered } else if excess_water < -@leeway { :dry } else { :clean }
}

pub fn Trouble.culprits(self) -> List<Respect> {
  Respect.all.filter(respect => match respect {
    :ink => @best_thinness.abs() > @leeway
    :pen => @pen is not none
    :paper => @paper is not none
  })
}

// Most desks have one thing wrong, which is usually the ink. A second fault is always a telltale,
// since one that looks like bad ink takes too many trials to make a good exercise.
pub fn Trouble.from_seed(seed: Int) -> Trouble {
  var rng = random.new(seed)
  pen = rng.choice(pen_faults)
  paper = rng.choice(paper_faults)
  best_thinness = if rng.chance(0.75) { rng.between(900, 4500) } else { -rng.between(900, 3000) }

  match rng.below(10) {
    0 | 1 => Trouble { pen, paper: none, best_thinness: 0 }
    2 | 3 => Trouble { pen: none, paper, best_thinness: 0 }
    4 => Trouble { pen: :split, paper: none, best_thinness }
    5 => Trouble { pen: none, paper: :beaded, best_thinness }
    else => Trouble { pen: none, paper: none, best_thinness }
  }
}
