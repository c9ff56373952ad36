// The steps behind countdown.stet's lemmas.
part of countdown

pub proof fn finds_latest_clean(trials: [Trial]) {
  claim (latest_clean(trials) is none) == every trial in trials { trial.look != :clean }
  claim every at in 0..trials.size {
    if trials[at].look == :clean
        and every later in at + 1..trials.size { trials[later].look != :clean } {
      latest_clean(trials) == trials[at].step.setup
    }
  }

  claim if latest_clean(trials) is some(good) {
    any trial in trials { trial.step.setup == good }
  }

  if not trials.is_empty() { finds_latest_clean(trials[..trials.size - 1]) }
}

proof fn search_narrows(
  trials: [Trial],
  trial: Trial,
  pen: Source,
  paper: Source,
  additive: Additive,
) {
  require is_in_range(trials) and is_in_range(trials + [trial])

  spec (before, now) =
    (search_left(trials, pen, paper, additive), search_left(trials + [trial], pen, paper, additive))
  claim now <= before
  claim if trial.step.setup.sample is some(mix)
      and is_next_mix(trial.step, trials, trial.step.setup) {
    if trial.step.setup.pen == pen
        and trial.step.setup.paper == paper
        and mix.additive == additive {
      before > 0 and (trial.look == :clean or now < before)
    }
  }
}

proof fn searching_counts_down(trials: [Trial], trial: Trial) {
  require is_in_range(trials) and is_in_range(trials + [trial]) and is_progress(trial.step, trials)
  require not trials.is_empty() and latest_clean(trials) is none
  claim trials_left(trials + [trial]) < trials_left(trials)

  search_narrows(trials, trial, :own, :own, :water)
  search_narrows(trials, trial, :own, :own, :stock)
  search_narrows(trials, trial, :own, :borrowed, :water)
  search_narrows(trials, trial, :own, :borrowed, :stock)
  search_narrows(trials, trial, :borrowed, :own, :water)
  search_narrows(trials, trial, :borrowed, :own, :stock)
  search_narrows(trials, trial, :borrowed, :borrowed, :water)
  search_narrows(trials, trial, :borrowed, :borrowed, :stock)
}
