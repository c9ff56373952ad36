// The steps behind countdown.stet's lemmas.
part of countdown

// These tie the specs to what check.stet finds.

spec fn counts(trials: [Trial], at: Int) -> Bool {
  trials.get(at) is some(trial) and trial.look == :clean and is_trusted(trial.step, trials[..at])
}

pub proof fn finds_latest_clean(trials: [Trial]) {
  claim (latest_clean(trials) is none) == every at in 0..trials.size { not counts(trials, at) }
  claim every at in 0..trials.size {
    if counts(trials, at) and every later in at + 1..trials.size { not counts(trials, later) } {
      latest_clean(trials) == trials[at].step.setup
    }
  }

  claim if latest_clean(trials) is some(good) {
    any trial in trials { trial.step.setup == good }
  }

  if not trials.is_empty() { finds_latest_clean(trials[..trials.size - 1]) }
}

pub proof fn finds_check_due(trials: [Trial]) {
  claim every at in 0..trials.size {
    if trials[at].look == :clean
        and every later in at + 1..trials.size { trials[later].look != :clean } {
      is_checked = any later in at + 1..trials.size {
        trials[later].step == afresh(trials[at].step)
      }

      check_due(trials)
        == if counts(trials, at) or is_checked { none } else { some(afresh(trials[at].step)) }
    }
  }

  if not trials.is_empty() { finds_check_due(trials[..trials.size - 1]) }
}

// These are for the count before a retest.

proof fn search_narrows(
  trials: [Trial],
  trial: Trial,
  pen: Source,
  paper: Source,
  additive: Additive,
) {
  require is_in_range(trials) and is_in_range(trials + [trial])

  spec (before, now) =
    (search_left(trials, pen, paper, additive), search_left(trials + [trial], pen, paper, additive))
  claim now <= before
  claim if trial.step.setup.sample is some(mix)
      and is_next_mix(trial.step, trials, trial.step.setup) {
    if trial.step.setup.pen == pen
        and trial.step.setup.paper == paper
        and mix.additive == additive {
      before > 0 and (trial.look == :clean or now < before)
    }
  }
}

proof fn searching_counts_down(trials: [Trial], trial: Trial) {
  require is_in_range(trials) and is_in_range(trials + [trial]) and is_searching(trial.step, trials)
  claim left_in_search(trials) > 6
  claim trial.look == :clean or left_in_search(trials + [trial]) < left_in_search(trials)

  search_narrows(trials, trial, :own, :own, :water)
  search_narrows(trials, trial, :own, :own, :stock)
  search_narrows(trials, trial, :own, :borrowed, :water)
  search_narrows(trials, trial, :own, :borrowed, :stock)
  search_narrows(trials, trial, :borrowed, :own, :water)
  search_narrows(trials, trial, :borrowed, :own, :stock)
  search_narrows(trials, trial, :borrowed, :borrowed, :water)
  search_narrows(trials, trial, :borrowed, :borrowed, :stock)
}

proof fn goes_by_lean(trials: [Trial], trial: Trial, look: Look) {
  spec alike = Trial { ..trial, look }
  claim if trial.look.lean == look.lean {
    left_in_search(trials + [trial]) == left_in_search(trials + [alike])
  }
}

// A failed check takes the search as far as the same answer to the stroke that it checks would
// have.
proof fn check_counts_down(trials: [Trial], clean: Trial, look: Look) {
  require is_in_range(trials) and is_in_range(trials + [clean]) and is_searching(clean.step, trials)
  require clean.look == :clean and look != :clean

  spec failed = Trial { step: afresh(clean.step), look }
  claim left_in_search(trials + [clean] + [failed]) < left_in_search(trials)

  searching_counts_down(trials, failed)
  skips_clean(trials, clean, failed)
}

proof fn skips_clean(trials: [Trial], clean: Trial, later: Trial) {
  require clean.look == :clean and clean.step.setup == later.step.setup

  spec (with_clean, without) = (trials + [clean] + [later], trials + [later])
  claim left_in_search(with_clean) == left_in_search(without)

  prove every pen: Source {
    every paper: Source {
      every additive: Additive {
        search_left(with_clean, pen, paper, additive) == search_left(without, pen, paper, additive)
      }
    }
  } by {
    clean_rules_nothing_out(trials, clean, later, pen, paper, additive)
  }
}

proof fn clean_rules_nothing_out(
  trials: [Trial],
  clean: Trial,
  later: Trial,
  pen: Source,
  paper: Source,
  additive: Additive,
) {
  require clean.look == :clean
  claim search_left(trials + [clean] + [later], pen, paper, additive)
    == search_left(trials + [later], pen, paper, additive)
}

// These are for the count after one.

proof fn replaces_for_good(trials: [Trial], trial: Trial, count: Int) {
  require 0 <= count <= trials.size

  spec is_hit = trial.step.is_retest and any at in 0..count {
    is_replaceable(trials, at) and trials[at].step.setup == trial.step.setup
  }

  claim replaceable(trials + [trial], count) + one_if(is_hit) <= replaceable(trials, count)

  if count > 0 { replaces_for_good(trials, trial, count - 1) }
}

proof fn fresh_ends_are_earned(trials: [Trial], bench: Setup, additive: Additive) {
  spec low = fresh_ends(trials, bench.pen, bench.paper, additive).0
  spec high = fresh_ends(trials, bench.pen, bench.paper, additive).1
  claim low == 0 or any at in 0..trials.size {
    trials[at].step.pour is :fresh(_) and falls_short(trials[at], bench, additive) == low
  }

  claim high == 10_000 or any at in 0..trials.size {
    trials[at].step.pour is :fresh(_) and overshoots(trials[at], bench, additive) == high
  }

  if not trials.is_empty() {
    fresh_ends_are_earned(trials[..trials.size - 1], bench, additive)
  }
}

pub proof fn keeps_fresh_ends(trials: [Trial], bench: Setup, additive: Additive) {
  spec ends = fresh_ends(trials, bench.pen, bench.paper, additive)
  spec left = dilution.bracket(unreplaced(trials), bench, additive)
  claim ends.0 <= left.low and (left.high else 10_000) <= ends.1

  fresh_ends_are_earned(trials, bench, additive)
}

proof fn room_shrinks(trials: [Trial], trial: Trial, additive: Additive) {
  require is_retesting(trial.step, trials)

  spec (before, now) = (room_left(trials, additive), room_left(trials + [trial], additive))
  claim now <= before
  claim if not trial.step.is_retest and trial.step.setup.sample?.additive == additive {
    before > 0 and (trial.look == :clean or now < before)
  }
}
