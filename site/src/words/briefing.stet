// Puts a planned step into words.
import ../rules/check
import ../rules/chore { Chore, chores }
import ../rules/dilution { additive_for, share }
import ../rules/mix { Additive, Mix }
import ../rules/notebook { Notebook, Step, Trial }
import ../rules/retest
import ../rules/setup { Setup }
import ./curing
import ./names { drops_of, whose }

pub data Briefing { title: Text, reason: Text, tasks: List<Text> }

pub fn brief(step: Step, notebook: Notebook) -> Briefing {
  (title, reason) = purpose(step, notebook.trials)
  Briefing { title, reason, tasks: chores(step, notebook).map(sentence) }
}

fn purpose(step: Step, trials: [Trial]) -> (Text, Text) {
  from = step.from
    else return (
      "Write one test stroke",
      "Is it the ink, the reed or the paper? Change one thing at a time, and the strokes will tell you.",
    )

  if check.unchecked_at(trials) is some(at) and step == check.afresh(trials[at].step) {
    return (
      "Check it with a fresh sample",
      "Trial {at + 1} came out clean, but its sample was topped up after a pen had taken some, so its proportions may be off. It only counts if the same drops, mixed afresh, are clean too. If you've already changed your inkwell, start over instead.",
    )
  }

  if step.is_retest and retest.due_at(trials) is some(at) {
    return (
      "Retest it with a fresh sample",
      "The search has run out between a mix that was too thick and one that was too thin. Trial {at + 1} was one of them, and came out {trials[at].look.name}. But its sample was topped up after a pen had taken some, so its proportions may be off. Mix the same drops afresh, and this answer will replace that one.",
    )
  }

  earlier = trials[from]
  changed = step.change_in(trials) else panic("a step has to change one thing")
  if step.setup.has_remedy() { return curing.purpose(step, from, changed) }

  outcome = "Trial {from + 1} came out {earlier.look.name}."
  if step.setup.is_own(changed) and earlier.look != :clean {
    return (
      "Try the ink unmixed",
      "{outcome} Your own pen or paper may have misled the mixing. If this one is clean, there's nothing wrong with your ink.",
    )
  }

  if step.setup.is_own(changed) {
    return (
      "Go back to your own {changed.name}",
      "{outcome} If this one is clean too, there's nothing wrong with your {changed.name}.",
    )
  }

  if changed == :ink and step.setup.sample is some(mix) {
    before = earlier.step.setup.sample
    if before is none and earlier.look.lean is some(lean) and additive_for(lean) != mix.additive {
      return (mixing_title(mix, before), turning_reason(mix.additive, step.setup, trials))
    }

    lead = if before is none and trials.size > 1 {
      "A good pen and paper didn't cure it."
    } else {
      outcome
    }

    return (mixing_title(mix, before), "{lead} {mixing_reason(mix, earlier)}")
  }

  (
    "Borrow a good {if changed == :pen { "pen" } else { "sheet" }}",
    "{outcome} If the stroke changes now, the {changed.name} had a hand in it.",
  )
}

fn mixing_title(mix: Mix, earlier: Mix?) -> Text {
  before = earlier else {
    return if mix.additive == :water { "Thin a small sample" } else { "Thicken a small sample" }
  }

  is_thinner = (share(mix) > share(before)) == (mix.additive == :water)
  if is_thinner { "Try a thinner mix" } else { "Try a thicker mix" }
}

fn mixing_reason(mix: Mix, earlier: Trial) -> Text {
  is_too_thick = earlier.look.lean == :too_thick
  if earlier.step.setup.sample is none {
    if is_too_thick {
      "The ink seems too thick. Try water on a few drops of it, and leave the inkwell alone."
    } else {
      "The ink seems too thin. Try a few drops of it with stock, which is thick ink from the bottle."
    }
  } else if is_too_thick {
    if mix.additive == :water { "The mix needs more water." } else { "That was too much stock." }
  } else if mix.additive == :water {
    "That was too much water, and water can't be taken back out."
  } else {
    "The mix needs more stock."
  }
}

// Why a search begins that goes against the mark that the ink leaves unmixed.
fn turning_reason(additive: Additive, bench: Setup, trials: [Trial]) -> Text {
  dropped = additive.opposite()
  fault = if additive == :water { "too thick" } else { "too thin" }
  evidence = if dilution.bracket(retest.unreplaced(trials), bench, dropped).has_fallen_short() {
    "{dropped.name} didn't cure it, and a sample with {additive.name} still came out {fault}"
  } else if retest.has_retest(trials) {
    "every sample with {dropped.name} that still counts came out {fault}"
  } else if trials.any(trial => was_clean_with(dropped, bench, trial)) {
    "every sample with {dropped.name} came out {fault}, but for one that then failed its check"
  } else {
    "every sample with {dropped.name} came out {fault}"
  }

  liquid = if additive == :water { "water" } else { "stock, which is thick ink from the bottle" }
  "With a good pen and paper, {evidence}. The ink may be {fault} after all. Try a few drops of it with {liquid}."
}

fn was_clean_with(additive: Additive, bench: Setup, trial: Trial) -> Bool {
  trial.look == :clean
    and trial.step.setup.has_tools_of(bench)
    and trial.step.setup.sample?.additive == additive
}

fn sentence(chore: Chore) -> Text {
  match chore {
    :empty_dish => "Throw the old sample away, and rinse the dish. Don't pour it back."
    :empty_dish_if_used =>
      "Throw the old sample away, if you mixed one, and rinse the dish. Don't pour it back."
    :start_sample(drops) =>
      "With a clean dropper, put {drops_of(drops, "ink")} from the inkwell in a clean, dry dish."
    :add_ink(drops) =>
      "With a clean dropper, add {drops_of(drops, "ink")} from the inkwell to the dish, and stir."
    :add(additive, drops) => "Add {drops_of(drops, additive.name)} to the dish, and stir."
    :borrow_pen => "Borrow a reed of about the same width that's known to write well."
    :borrow_paper => "Borrow a scrap of coated paper that's known to take ink well."
    :take_another_pen =>
      "Take another reed of about the same width, one that you can keep and haven't tried yet."
    :take_another_paper =>
      "Take another sheet of coated paper, one that you can keep and haven't tried yet."
    :take_own_things => "Take the ink, pen and paper that gave you trouble."
    :take_jar_if_made => "Take the pen and paper that gave you trouble. If you made a jar of ink, use that jar as your inkwell from now on. If not, take the same ink as before."
    :wipe_and_dip(pen, vessel) => "Wipe {whose(pen)} pen clean, and dip it in the {vessel.name}."
    :write_on(paper) => "Write the stroke on {whose(paper)} paper."
    :write_first_stroke =>
      "Write the letter nun as on the cards, or any long curve and a dot, and let it dry."
  }
}
