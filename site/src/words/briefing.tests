import ../rules/helpers { curing_sitting, older_sitting, sitting, still_counting, topped_up }
import ../rules/look { Lean, Look }
import ../rules/move { Move, make_move }
import ../rules/notebook { Uncounted }
import ../rules/plan
import ../rules/setup { Respect, Source }

data Dish { ink: Int = 0, water: Int = 0, stock: Int = 0 }

// Someone who has nothing to go by but the sentences. `wet_pens` have been in the dish.
type Apprentice {
  dish: Dish = Dish {},
  ink_drawn: Int = 0,
  wet_pens: Set<Source> = Set(),
  has_borrowed_pen: Bool = false,
  has_borrowed_paper: Bool = false,
  replaced: List<Respect> = [],
  pen: Source? = none,
  is_dipped_in_dish: Bool = false,
  paper: Source? = none,
}

// She knows these sentences word for word, and none of them puts anything in the inkwell. Any other
// fails the test, so a new one has to be added here, along with what it does.
fn Apprentice.follow(edit self, task: Str) {
  count = task.words().list().filter_map(word => word.to_int()).first() else 0
  drops = if count == 1 { "1 drop" } else { "{count} drops" }
  if task == "With a clean dropper, put {drops} of ink from the inkwell in a clean, dry dish." {
    if @dish != Dish {} { panic("she wasn't told what to do with the old sample") }
    @dish.ink = count
    @ink_drawn += count
  } else if task
      == "With a clean dropper, add {drops} of ink from the inkwell to the dish, and stir." {
    @dish.ink += count
    @ink_drawn += count
  } else if task == "Add {drops} of water to the dish, and stir." {
    @dish.water += count
  } else if task == "Add {drops} of stock to the dish, and stir." {
    @dish.stock += count
  } else {
    match task {
      "Throw the old sample away, and rinse the dish. Don't pour it back." => @dish = Dish {}
      "Throw the old sample away, if you mixed one, and rinse the dish. Don't pour it back." => @dish = Dish {}
      "Borrow a reed of about the same width that's known to write well." =>
        @has_borrowed_pen = true
      "Borrow a scrap of coated paper that's known to take ink well." => @has_borrowed_paper = true
      "Wipe your own pen clean, and dip it in the inkwell." => @wipe_and_dip(:own, false)
      "Wipe your own pen clean, and dip it in the dish." => @wipe_and_dip(:own, true)
      "Wipe the borrowed pen clean, and dip it in the inkwell." => @wipe_and_dip(:borrowed, false)
      "Wipe the borrowed pen clean, and dip it in the dish." => @wipe_and_dip(:borrowed, true)
      "Take another reed of about the same width, one that you can keep and haven't tried yet." =>
        @replaced.push(:pen)
      "Take another sheet of coated paper, one that you can keep and haven't tried yet." =>
        @replaced.push(:paper)
      "Wipe the mended pen clean, and dip it in the inkwell." => @wipe_and_dip(:mended(1), false)
      "Wipe the mended pen clean, and dip it in the dish." => @wipe_and_dip(:mended(1), true)
      "Wipe your new pen clean, and dip it in the inkwell." => @wipe_and_dip(:another(1), false)
      "Wipe your new pen clean, and dip it in the dish." => @wipe_and_dip(:another(1), true)
      "Write the stroke on the mended paper." => @paper = :mended(1)
      "Write the stroke on your new paper." => @paper = :another(1)
      "Write the stroke on your own paper." => @paper = :own
      "Write the stroke on the borrowed paper." => @paper = :borrowed
      "Take the ink, pen and paper that gave you trouble."
          | "Take the pen and paper that gave you trouble. If you made a jar of ink, use that jar as your inkwell from now on. If not, take the same ink as before." => {
        @pen = :own
        @is_dipped_in_dish = false
      }
      "Write the letter nun as on the cards, or any long curve and a dot, and let it dry." => {
        if @wet_pens.has(:own) { panic("her pen carried a sample into the inkwell") }
        @paper = :own
      }
      else => panic("she doesn't know this sentence: {task}")
    }
  }
}

fn Apprentice.wipe_and_dip(edit self, pen: Source, is_in_dish: Bool) {
  if is_in_dish { _ = @wet_pens.add(pen) } else { _ = @wet_pens.swap_remove(pen) }
  @pen = pen
  @is_dipped_in_dish = is_in_dish
}

// The sentences don't number her tries.
fn unnumbered(source: Source) -> Source {
  match source {
    :mended(_) => :mended(1)
    :another(_) => :another(1)
    else => source
  }
}

// Does what the page says for the next trial, which has to leave her with just what was planned.
fn Apprentice.prepare(edit self, notebook: Notebook) {
  :write(step) = plan.next(notebook) else return
  @pen = none
  @paper = none
  @replaced.clear()
  for task in brief(step, notebook).tasks { @follow(task) }

  expect @pen == unnumbered(step.setup.pen) and @paper == unnumbered(step.setup.paper)
  expect @pen != :borrowed or @has_borrowed_pen
  expect @paper != :borrowed or @has_borrowed_paper
  expect @replaced == [Respect.pen, :paper].filter(tool => {
    step.change_in(notebook.trials) == tool and step.setup.source_of(tool) is :another(_)
  })

  expect @is_dipped_in_dish == (step.setup.sample is not none)
  if step.setup.sample is some(mix) {
    expect @dish
      == if mix.additive == :water {
        Dish { ink: mix.ink, water: mix.added }
      } else {
        Dish { ink: mix.ink, stock: mix.added }
      }
  }
}

test "following the words sets up each trial as planned, and never alters the inkwell" (seed: Int) {
  // An empty notebook doesn't show where her pens have been.
  var apprentice = Apprentice { wet_pens: Set.of([Source.own, :borrowed]) }
  apprentice.prepare(Notebook())
  for (before, move) in if each(false, true) { curing_sitting(seed) } else { sitting(seed) } {
    var notebook = copy before
    make_move(edit notebook, move)
    if move == :spill { apprentice.dish.water += 1 }

    // She does the tasks as soon as she sees them, even if she then changes an earlier answer.
    if notebook != before or move == :spill { apprentice.prepare(notebook) }
  }
}

// One apprentice does a trial's tasks as soon as she sees them, and another only if she goes on to
// answer it. The page can't tell them apart, so it has to have a count just when they agree.
// Returns the kinds of count that it had.
fn check_ink_drawn(moves: [(Notebook, Move)]) -> ignorable Set<Text> {
  var apprentice = Apprentice {}, eager = 0, tardy = 0, kinds = Set<Text>()
  for (before, move) in moves {
    var notebook = copy before
    make_move(edit notebook, move)
    if notebook == before { continue }

    apprentice.ink_drawn = 0
    apprentice.prepare(before)
    eager += apprentice.ink_drawn
    if move is :answer(_) { tardy += apprentice.ink_drawn }
    if move == :start_over { (eager, tardy) = (0, 0) }

    if eager == tardy {
      expect notebook.ink_drawn() == eager
      kinds.add(if eager == notebook.ink_used() { "listed" } else { "with dropped trials" })
    } else {
      expect notebook.ink_drawn() fails Uncounted.left_unanswered
      kinds.add("none")
    }
  }

  kinds
}

test "the ink that's taken off is what the words had her draw" (seed: Int) {
  check_ink_drawn(if each(false, true) { curing_sitting(seed) } else { sitting(seed) })
}

test "the sittings reach every kind of count" {
  var kinds = Set<Text>()
  for seed in 0..20 {
    for kind in check_ink_drawn(sitting(seed)) { kinds.add(kind) }
  }

  expect kinds.size == 3
}

// The part of the ink that's water, or that's stock if it's negative.
fn thinness(setup: Setup) -> F64 {
  mix = setup.sample else return 0.0
  F64(mix.added) / F64(mix.ink + mix.added) * if mix.additive == :water { 1.0 } else { -1.0 }
}

// This is README.md's list, and not the rules' table.
fn lean_of(look: Look) -> Lean? {
  match look {
    :ragged | :split | :dry | :clotted => :too_thick
    :feathered | :beaded | :flooded | :pale => :too_thin
    :clean => none
  }
}

fn has_good_tools(trial: Trial) -> Bool {
  trial.step.setup.pen == :borrowed and trial.step.setup.paper == :borrowed
}

// How the samples with an additive came out, with a good pen and paper.
fn leans_with(additive: Additive, trials: [Trial]) -> List<Lean?> {
  trials
    .filter(trial => has_good_tools(trial) and trial.step.setup.sample?.additive == additive)
    .map(trial => lean_of(trial.look))
}

// One was clean, and the next, which was its check, leaned as all the others did.
fn is_all_but_one(leans: [Lean?], lean: Lean) -> Bool {
  leans.has(none) and leans.last() == some(some(lean)) and leans.count(it => it != lean) == 1
}

// A clean stroke that failed its check doesn't count either.
fn is_every_failure(additive: Additive, lean: Lean, trials: [Trial]) -> Bool {
  Set.of(leans_with(additive, trials).filter(it => it is not none)) == Set.of([some(lean)])
}

// Every heading and reason that the page has, and whether it would be true of this step.
fn statements(step: Step, trials: [Trial]) -> List<(Text, Text, Bool)> {
  from = step.from else panic("only the first step is compared with nothing")
  (before, now, look) = (trials[from].step.setup, step.setup, trials[from].look)
  outcome = "Trial {from + 1} came out {look.name}."
  (was_thick, was_thin) = (lean_of(look) == :too_thick, lean_of(look) == :too_thin)
  (has_water, has_stock) = (now.sample?.additive == :water, now.sample?.additive == :stock)
  is_ink_changed = now.pen == before.pen and now.paper == before.paper
  is_begun = is_ink_changed and before.sample is none and step.pour is :fresh(_)
  is_going_on = is_ink_changed and before.sample?.additive == now.sample?.additive
  is_thinned = is_going_on and was_thick and thinness(now) > thinness(before)
  is_thickened = is_going_on and was_thin and thinness(now) < thinness(before)
  has_ink_failed = trials.any(it => has_good_tools(it) and it.step.setup.sample is none)
    and trials.all(it => it.look != :clean or it.step.setup.sample is not none)
  clean_at = trials.find_last_where(it => it.look == :clean) else 0
  poured = trials[..clean_at + 1].last_where(it => it.step.pour != :nothing)?.step.pour
  (watered, stocked) = (leans_with(:water, trials), leans_with(:stock, trials))
  counting = still_counting(trials)
  flags = topped_up(trials.map(it => it.step))
  old_at = List.filled_by(trials.size, at => flags[at] and trials[at].step.setup == now).find(true)
  old_trial = trials[old_at else 0]
  leans_so_far = leans_with(now.sample?.additive else :water, counting)

  seems_thick =
    "The ink seems too thick. Try water on a few drops of it, and leave the inkwell alone."
  seems_thin =
    "The ink seems too thin. Try a few drops of it with stock, which is thick ink from the bottle."
  turn_to_water = "The ink may be too thick after all. Try a few drops of it with water."
  turn_to_stock = "The ink may be too thin after all. Try a few drops of it with stock, which is thick ink from the bottle."
  can_turn = is_begun and has_ink_failed and has_good_tools(trials[from])

  [
    (
      "Check it with a fresh sample",
      "Trial {clean_at + 1} came out clean, but its sample was topped up after a pen had taken some, so its proportions may be off. It only counts if the same drops, mixed afresh, are clean too. If you've already changed your inkwell, start over instead.",
      trials[clean_at].look == :clean
        and poured is some(:more_ink(_) | :more_additive(_))
        and now == trials[clean_at].step.setup
        and step.pour is :fresh(_),
    ),
    (
      "Retest it with a fresh sample",
      "The search has run out between a mix that was too thick and one that was too thin. Trial {(old_at else 0) + 1} was one of them, and came out {old_trial.look.name}. But its sample was topped up after a pen had taken some, so its proportions may be off. Mix the same drops afresh, and this answer will replace that one.",
      old_at is not none
        and counting.has(old_trial)
        and step.pour is :fresh(_)
        and leans_so_far.has(:too_thick)
        and leans_so_far.has(:too_thin),
    ),
    (
      "Borrow a good pen",
      "{outcome} If the stroke changes now, the pen had a hand in it.",
      look != :clean and before.pen == :own and now == Setup { ..before, pen: :borrowed },
    ),
    (
      "Borrow a good sheet",
      "{outcome} If the stroke changes now, the paper had a hand in it.",
      look != :clean and before.paper == :own and now == Setup { ..before, paper: :borrowed },
    ),
    (
      "Go back to your own pen",
      "{outcome} If this one is clean too, there's nothing wrong with your pen.",
      look == :clean and before.pen == :borrowed and now == Setup { ..before, pen: :own },
    ),
    (
      "Go back to your own paper",
      "{outcome} If this one is clean too, there's nothing wrong with your paper.",
      look == :clean and before.paper == :borrowed and now == Setup { ..before, paper: :own },
    ),
    (
      "Go back to your own ink",
      "{outcome} If this one is clean too, there's nothing wrong with your ink.",
      look == :clean and before.sample is not none and now == Setup { ..before, sample: none },
    ),
    (
      "Try the ink unmixed",
      "{outcome} Your own pen or paper may have misled the mixing. If this one is clean, there's nothing wrong with your ink.",
      look != :clean
        and is_ink_changed
        and now.sample is none
        and has_good_tools(trials[from])
        and trials.any(it => it.step.setup.sample is not none and not has_good_tools(it)),
    ),
    ("Thin a small sample", "{outcome} {seems_thick}", is_begun and has_water and was_thick),
    ("Thicken a small sample", "{outcome} {seems_thin}", is_begun and has_stock and was_thin),
    (
      "Thin a small sample",
      "A good pen and paper didn't cure it. {seems_thick}",
      is_begun and has_water and was_thick and has_ink_failed,
    ),
    (
      "Thicken a small sample",
      "A good pen and paper didn't cure it. {seems_thin}",
      is_begun and has_stock and was_thin and has_ink_failed,
    ),
    (
      "Thin a small sample",
      "With a good pen and paper, every sample with stock came out too thick. {turn_to_water}",
      can_turn and has_water and was_thin and Set.of(stocked) == Set.of([some(Lean.too_thick)]),
    ),
    (
      "Thin a small sample",
      "With a good pen and paper, every sample with stock came out too thick, but for one that then failed its check. {turn_to_water}",
      can_turn and has_water and was_thin and is_all_but_one(stocked, :too_thick),
    ),
    (
      "Thicken a small sample",
      "With a good pen and paper, every sample with water came out too thin. {turn_to_stock}",
      can_turn and has_stock and was_thick and Set.of(watered) == Set.of([some(Lean.too_thin)]),
    ),
    (
      "Thicken a small sample",
      "With a good pen and paper, every sample with water came out too thin, but for one that then failed its check. {turn_to_stock}",
      can_turn and has_stock and was_thick and is_all_but_one(watered, :too_thin),
    ),
    (
      "Thin a small sample",
      "With a good pen and paper, every sample with stock that still counts came out too thick. {turn_to_water}",
      can_turn and has_water and was_thin and is_every_failure(:stock, :too_thick, counting),
    ),
    (
      "Thicken a small sample",
      "With a good pen and paper, every sample with water that still counts came out too thin. {turn_to_stock}",
      can_turn and has_stock and was_thick and is_every_failure(:water, :too_thin, counting),
    ),
    (
      "Thin a small sample",
      "With a good pen and paper, stock didn't cure it, and a sample with water still came out too thick. {turn_to_water}",
      can_turn and has_water and was_thin and not stocked.is_empty() and watered.has(:too_thick),
    ),
    (
      "Thicken a small sample",
      "With a good pen and paper, water didn't cure it, and a sample with stock still came out too thin. {turn_to_stock}",
      can_turn and has_stock and was_thick and not watered.is_empty() and stocked.has(:too_thin),
    ),
    ("Try a thinner mix", "{outcome} The mix needs more water.", is_thinned and has_water),
    ("Try a thinner mix", "{outcome} That was too much stock.", is_thinned and has_stock),
    ("Try a thicker mix", "{outcome} The mix needs more stock.", is_thickened and has_stock),
    (
      "Try a thicker mix",
      "{outcome} That was too much water, and water can't be taken back out.",
      is_thickened and has_water,
    ),
  ]
}

// Returns which of the statements were made.
fn check_statements(seed: Int) -> ignorable Set<Int> {
  var made = Set<Int>()
  for (notebook, _) in sitting(seed) + older_sitting(seed) {
    :write(step) = plan.next(notebook) else continue
    words = brief(step, notebook)
    expect (words.title == "Write one test stroke") == notebook.trials.is_empty()
    if notebook.trials.is_empty() { continue }

    at = statements(step, notebook.trials).find((words.title, words.reason, true))
      else panic("this isn't true after {notebook.trials}: {words}")
    made.add(at)

    // What's added to the dish has to move it the way that the heading says.
    is_thinner = (step.pour is :more_additive(_)) == (step.setup.sample?.additive == :water)
    if step.pour is :more_ink(_) | :more_additive(_) {
      expect words.title == if is_thinner { "Try a thinner mix" } else { "Try a thicker mix" }
    }
  }

  made
}

test "each heading and reason is true of the drops and the notebook" (seed: Int) {
  check_statements(seed)
}

test "the sittings reach all 24 headings and reasons" {
  var made = Set<Int>()
  for seed in 0..200 {
    for at in check_statements(seed) { made.add(at) }
  }

  expect made.size == 24
}
