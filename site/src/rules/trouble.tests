import ./cure
import ./helpers { bad_looks, watered }
import ./mix { Pour }
import ./notebook { Notebook }
import ./plan { Next }
import ./recipe

// Follows the plan to its end, reading every stroke correctly. `unmixed` is the mark that bad ink
// leaves straight from the inkwell, if that isn't the usual one.
fn work_through(trouble: Trouble, unmixed: Look? = none) -> (Notebook, Next) {
  var notebook = Notebook()
  loop {
    next = plan.next(notebook)
    :write(step) = next else return (notebook, next)
    usual = trouble.look_of(step.setup)
    notebook.record(step, if step.setup.sample is none { unmixed else usual } else { usual })
  }
}

// Returns how many trials it took.
fn expect_found(trouble: Trouble, unmixed: Look? = none) -> Int {
  (notebook, next) = work_through(trouble, unmixed: unmixed)
  :found(finding) = next else panic("nothing was found for {trouble}")
  expect Set.of(finding.faults.map(fault => fault.respect)) == Set.of(trouble.culprits())
  notebook.trials.size
}

fn or_sound(faults: [Look]) -> List<Look?> { faults.map(look => some(look)) + [none] }

// The longest cases have all three faults, with a pen and a paper that both mimic bad ink.
test "every mixture of faults is told apart" {
  set_time_limit(120s)

  for pen in or_sound(bad_looks) {
    for paper in or_sound(bad_looks) {
      for best_thinness in -6600..=6600 by 300 {
        expect expect_found(Trouble { pen, paper, best_thinness }) <= 24
      }
    }
  }
}

test "a fault of the ink alone takes nine trials at most, wherever its best mix lies" {
  for best_thinness in -6660..=6660 by 20 {
    expect expect_found(Trouble { pen: none, paper: none, best_thinness }) <= 9
  }
}

// The totals were recorded from the page, so a change to any of these searches will show here.
test "ink that only needs mixing takes the same trials and drops as ever, and then its check" {
  var trials = 0, drops = 0, checks = 0, drops_in_checks = 0
  for best_thinness in -6660..=6660 by 20 {
    (notebook, _) = work_through(Trouble { pen: none, paper: none, best_thinness })
    trials += notebook.trials.size
    drops += notebook.ink_used()
    if notebook.trials.count(trial => trial.look == :clean) == 2 {
      checks += 1
      drops_in_checks += notebook.trials.last()?.step.setup.sample?.ink else 0
    }
  }

  expect (trials - checks, drops - drops_in_checks) == (3487, 9882)
  expect (trials, drops) == (4045, 17_928)
}

test "sound ink is cleared, whatever marks her pen and paper leave" {
  for pen in or_sound(bad_looks) {
    for paper in or_sound(bad_looks) {
      expect expect_found(Trouble { pen, paper, best_thinness: 0 }) <= 11
    }
  }
}

test "ink that mixing would cure is cured, whatever mark it leaves unmixed" {
  set_time_limit(120s)

  unmixed = each(bad_looks)
  for pen in or_sound(bad_looks) {
    for paper in or_sound(bad_looks) {
      limit = if pen is none and paper is none { 19 } else { 24 }
      for strength in 300..=6600 by 300 {
        for best_thinness in [strength, -strength] {
          expect expect_found(Trouble { pen, paper, best_thinness }, unmixed: unmixed) <= limit
        }
      }
    }
  }
}

fn drops_taken(trouble: Trouble, unmixed: Look? = none) -> Int {
  work_through(trouble, unmixed: unmixed).0.ink_used()
}

test "the samples take 50 drops at most for ink that only needs mixing, and 133 for several faults" {
  set_time_limit(120s)

  var most_for_ink = 0, most = 0
  for best_thinness in -6660..=6660 by 20 {
    most_for_ink = max(most_for_ink, drops_taken(Trouble { pen: none, paper: none, best_thinness }))
  }

  for unmixed in or_sound(bad_looks) {
    for pen in or_sound(bad_looks) {
      for paper in or_sound(bad_looks) {
        for best_thinness in -6600..=6600 by 300 {
          if best_thinness == 0 { continue }
          most = max(most, drops_taken(Trouble { pen, paper, best_thinness }, unmixed: unmixed))
        }
      }
    }
  }

  expect (most_for_ink, most) == (50, 133)
}

// A clean range that's 3.3% of the dish wide. The weakest of these ends 3.75% from unmixed ink, and
// the strongest at two parts to one.
const narrowest = 165
const weakest = 375 - narrowest
const strongest = 6666 - narrowest

test "the narrowest clean range is found, wherever it lies" {
  for strength in weakest..=strongest {
    for best_thinness in [strength, -strength] {
      expect expect_found(Trouble { pen: none, paper: none, best_thinness, leeway: narrowest })
        <= 10
    }
  }
}

test "the narrowest clean range is found behind any pen, paper and misleading mark" {
  set_time_limit(120s)

  unmixed = each(or_sound(bad_looks))
  for pen in or_sound(bad_looks) {
    for paper in or_sound(bad_looks) {
      for strength in weakest..=strongest by 233 {
        for best_thinness in [strength, -strength] {
          trouble = Trouble { pen, paper, best_thinness, leeway: narrowest }
          expect expect_found(trouble, unmixed: unmixed) <= 26
        }
      }
    }
  }
}

test "ink that's past saving is given up" {
  expect work_through(Trouble { pen: none, paper: none, best_thinness: 8000 }).1 == :beyond_mixing
}

test "every practice desk has something to find, and doesn't take long" (seed: Int) {
  expect 1 < expect_found(Trouble.from_seed(seed)) <= 14
}

test "every practice desk is cured, with one more trial for each fault" (
  seed: Int,
  is_mended: Bool,
) {
  trouble = Trouble.from_seed(seed)
  var notebook = work_through(trouble).0
  for _ in trouble.culprits() {
    notebook.press(
      if cure.mix_to_scale(notebook) is some(proven) {
        :mix_inkwell(proven.scaled(200, none))
      } else if is_mended {
        :mend
      } else {
        :use_another
      }
    )

    step = notebook.pending else panic("there's nothing to try")
    notebook.record(step, trouble.look_of(step.setup))
  }

  expect cure.progress(notebook.trials)?.stage == :cured
}

// What's really in the dish, in drops.
type Dish { ink: F64 = 0.0, added: F64 = 0.0 }

fn Dish.pour(edit self, pour: Pour) {
  match pour {
    :nothing => {}
    :more_ink(drops) => @ink += F64(drops)
    :more_additive(drops) => @added += F64(drops)
    :fresh(mix) => self = Dish { ink: F64(mix.ink), added: F64(mix.added) }
  }
}

// Takes a stroke's worth, and returns its share of the additive.
fn Dish.dip(edit self, drops: F64) -> Int {
  part = @added / (@ink + @added)
  @ink -= drops * (1.0 - part)
  @added -= drops * part
  (part * 10_000.0 + 0.001).to_int() else panic("the dish is empty")
}

// Follows the plan at a desk where each stroke takes `drops` from the dish.
fn work_through_taking(trouble: Trouble, drops: F64) -> (Notebook, Next) {
  var notebook = Notebook(), dish = Dish {}
  loop {
    next = plan.next(notebook)
    :write(step) = next else return (notebook, next)
    dish.pour(step.pour)
    drift = if step.setup.sample is some(mix) {
      (dish.dip(drops) - dilution.share(mix)) * if mix.additive == :water { 1 } else { -1 }
    } else {
      0
    }

    as_it_writes = Trouble { ..trouble, best_thinness: trouble.best_thinness - drift }
    notebook.record(step, as_it_writes.look_of(step.setup))
  }
}

fn with_tools_cured(take notebook: Notebook, trouble: Trouble) -> Notebook {
  loop {
    notebook.press(:mend)
    step = notebook.pending else return notebook
    notebook.record(step, trouble.look_of(step.setup))
  }
}

test "a recipe's mix writes cleanly, however much ink each stroke takes from the dish" {
  set_time_limit(120s)

  drops = each(0.1, 0.25, 0.5, 1.0)
  for pen in or_sound(pen_faults) {
    for paper in or_sound(paper_faults) {
      for best_thinness in -6600..=6600 by 50 {
        trouble = Trouble { pen, paper, best_thinness }
        (notebook, next) = work_through_taking(trouble, drops)
        :found(finding) = next else panic("{trouble} was given up")
        if not finding.faults.any(fault => fault.respect == :ink) { continue }
        proven = cure.mix_to_scale(with_tools_cured(notebook, trouble)) else {
          panic("there's no recipe for {trouble}")
        }

        mended = Setup { pen: :borrowed, paper: :borrowed, sample: proven.mix }
        expect (trouble, trouble.look_of(mended)) == (trouble, Look.clean)
      }
    }
  }
}

test "ink that mixing would cure isn't given up, whatever her pen and paper, and each stroke takes" {
  set_time_limit(120s)

  drops = each(0.5, 0.6, 0.75, 1.0)
  for pen in or_sound(pen_faults) {
    for paper in or_sound(paper_faults) {
      for best_thinness in -6600..=6600 by 50 {
        trouble = Trouble { pen, paper, best_thinness }
        expect (trouble, work_through_taking(trouble, drops).1) != (trouble, Next.beyond_mixing)
      }
    }
  }
}

test "ink that only needs mixing still gets its recipe when strokes take ink from the dish" {
  drops = each(0.1, 0.25, 0.5, 1.0)
  for best_thinness in -6400..=6400 by 20 {
    trouble = Trouble { pen: none, paper: none, best_thinness }
    :found(finding) = work_through_taking(trouble, drops).1 else panic("{trouble} was given up")
    blamed = finding.faults.map(fault => fault.respect)
    expect blamed.has(:ink) == trouble.culprits().has(:ink)

    // Bad strokes aren't checked. At a whole drop, one can get her paper blamed too (see
    // README.md).
    if drops <= 0.5 { expect blamed == trouble.culprits() }
  }
}

test "ink that's clean from 51% to 56% of water fails its check at 10 : 10, and gets 10 : 11" {
  (notebook, _) = work_through_taking(Trouble { pen: none, paper: none, best_thinness: 5350 }, 0.5)
  expect notebook.trials[3..5].map(trial => (trial.step.setup.sample, trial.look))
    == [(some(watered(10, 10)), Look.clean), (some(watered(10, 10)), Look.dry)]
  expect recipe.proven_mix(notebook, notebook.trials.size - 1)?.mix == watered(10, 11)
}
