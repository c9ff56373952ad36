// The steps behind search.stet's claims.
part of search

proof fn heeds_inkwell(trials: [Trial], alone_at: Size) {
  require trials.get(alone_at) is some(alone) and alone.step.setup == ink_alone
  claim if trials[alone_at].look.lean is some(lean)
      and has_run_out(additive_for(lean), ink_alone, unreplaced(trials)) {
    is_inkwell_heeded(unreplaced(trials))
  }
}

proof fn rules_out_failed_mix(trials: [Trial], from: Size, additive: Additive) {
  require from < trials.size and trials[from].look != :clean and has_none_that_count(trials)

  spec bench = trials[from].step.setup
  claim if bench.sample is some(mix) {
    not dilution.bracket(unreplaced(trials), bench, additive).has(mix)
  }

  retest.keeps_each_mix(trials, from)
  if bench.sample is some(mix) {
    prove every trial in trials {
      if trial.step.setup.sample is some(other) and other.writes_like(mix) {
        dilution.share(other) == dilution.share(mix)
      }
    } by {
      if trial.step.setup.sample is some(other) { dilution.alike_mixes_have_one_share(other, mix) }
    }
  }
}
