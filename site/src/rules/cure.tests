import json
import ./helpers { after, all_three, curing_sitting, going_on, ink_and_pen, watered }
import ./look { Look }
import ./move { Move }
import ./plan

const mend = Move.press(:mend)
const use_another = Move.press(:use_another)

fn stage(notebook: Notebook) -> Stage? { progress(notebook.trials)?.stage }

test "there's no cure without a verdict that blames something" {
  for looks in [
    List<Look>(),
    [:clean],
    [:split],
    [:ragged, :ragged, :clean],
    List.filled(8, Look.pale),
  ] {
    expect stage(after(looks)) is none
    expect going_on(looks, [mend, use_another]) == after(looks)
  }
}

test "a try is like the latest clean stroke that counts, with its sample mixed afresh" {
  mix = watered(10, 5)
  expect plan.next(going_on(ink_and_pen, [mend, :answer(:ragged), use_another])) == :write(Step {
    from: 4,
    setup: Setup { pen: :another(2), paper: :own, sample: mix },
    pour: :fresh(mix),
  })
}

test "the pen is cured before the paper, and the paper before the ink" {
  expect stage(after(all_three)) == :mending(:pen)
  expect stage(going_on(all_three, [mend, :answer(:clean)])) == :mending(:paper)
  expect stage(going_on(all_three, [mend, :answer(:clean), mend, :answer(:clean)])) == :mixing
  expect stage(going_on([:split, :clean], [mend, :answer(:clean)])) == :cured
}

test "each thing has three tries of its own" {
  twice: List<Move> = [mend, :answer(:dry), use_another, :answer(:dry), mend]
  expect stage(going_on(all_three, twice + [:answer(:dry)])) == :past_mending(:pen)
  expect stage(going_on(all_three, twice + [:answer(:clean)] + twice)) == :mending(:paper)

  ended = twice + [:answer(:clean)] + twice + [:answer(:dry)]
  expect stage(going_on(all_three, ended)) == :past_mending(:paper)
  expect going_on(all_three, ended + [mend, :answer(:clean)]) == going_on(all_three, ended)
}

fn mixing(notebook: Notebook) -> Move {
  proven = mix_to_scale(notebook) else panic("there's no recipe")
  :press(:mix_inkwell(proven.scaled(200, none)))
}

test "the inkwell is dosed once, in its turn, and with the mix that wrote cleanly" {
  mix = mixing(after([:clotted, :dry, :clean, :clean]))
  expect going_on(ink_and_pen, [mix]) == after(ink_and_pen)
  expect going_on([:clotted, :clean], [mix]) == after([:clotted, :clean])

  dosed = [mend, :answer(:clean), mix, :answer(each(Look.clean, Look.dry))]
  expect going_on(ink_and_pen, dosed).dose()?.added == 100
  expect mix_to_scale(going_on(ink_and_pen, dosed[..3])) is none
  expect mix_to_scale(going_on(ink_and_pen, dosed)) is none
  expect going_on(ink_and_pen, dosed[..] + [mix, mend]) == going_on(ink_and_pen, dosed)
}

test "the verdict stays as it was" {
  expect plan.next(going_on(all_three, [mend, :answer(:clean)])) == plan.next(after(all_three))
}

test "a press can be taken back, but not replaced, until its trial is answered" {
  // She may have mixed the try's sample.
  var taken_back = after(ink_and_pen)
  taken_back.doubt_ink_drawn()
  expect going_on(ink_and_pen, [mend, :take_back]) == taken_back
  expect going_on([:split, :clean], [mend, :take_back]) == after([:split, :clean])
  expect going_on(ink_and_pen, [mend, use_another]) == going_on(ink_and_pen, [mend])
  expect going_on(ink_and_pen, [mend, :answer(:dry), :take_back])
    == going_on(ink_and_pen, [mend, :answer(:dry)])
}

test "no answer from before the latest press can be changed" {
  expect going_on(ink_and_pen, [mend, :correct(5, :clean)]) == going_on(ink_and_pen, [mend])
  tried = [mend, :answer(:dry), mend, :answer(:dry)]
  expect going_on(ink_and_pen, tried + [:correct(6, :clean)]) == going_on(ink_and_pen, tried)
  expect stage(going_on(ink_and_pen, tried + [:correct(7, :clean)])) == :mixing
}

test "starting over forgets a press" {
  expect going_on(ink_and_pen, [mend, :start_over]) == going_on([], [:start_over])
}

test "a saved cure reads back, unless it's out of turn" {
  notebook = going_on(ink_and_pen, [mend, :answer(:dry), use_another])
  saved = json.encode(notebook)
  expect json.try_decode<Notebook>(saved) == notebook
  expect json.try_decode<Notebook>(saved.replace(`"another":2`, `"another":1`)) is none
  expect json.try_decode<Notebook>(saved.replace(`"look":"clotted"`, `"look":"clean"`)) is none
}

// README.md's rules for the cure, from the verdict's faults and her answers since. It gives the
// stage, the faults that are left, and the trial that the next one is to be like.
fn plain_model(found: Finding, answers: [Look], first_at: Int) -> (Stage, List<Respect>, Int) {
  var left =
    [Respect.pen, :paper, :ink].filter(it => found.faults.any(fault => fault.respect == it))
  var like: Int = found.clean_at, failures = 0
  for at, look in answers {
    if look == :clean {
      _ = left.remove(0)
      (like, failures) = (first_at + at, 0)
    } else {
      failures += 1
    }
  }

  reached: Stage = match left.first() {
    none => :cured
    some(:ink) => if failures == 0 { :mixing } else { :mixed_wrong }
    some(tool) => if failures < 3 { :mending(tool) } else { :past_mending(tool) }
  }

  (reached, left, like)
}

// Returns the stages that it reached.
fn check_cure(seed: Int) -> ignorable Set<Stage> {
  var reached = Set<Stage>(), found: Finding? = none, first_at = 0
  for (notebook, _) in curing_sitting(seed) {
    trials = notebook.trials
    if not notebook.is_curing() {
      found = if plan.next(notebook) is :found(it) and not it.faults.is_empty() {
        some(it)
      } else {
        none
      }

      first_at = trials.size
    }

    so_far = progress(trials) else {
      expect found is none
      continue
    }

    expect so_far.finding == found
    answers = trials[first_at..].map(trial => trial.look)
    expect (so_far.stage, so_far.left, Int(so_far.good_at))
      == plain_model(so_far.finding, answers, first_at)
    reached.add(so_far.stage)

    for fault in so_far.finding.faults {
      // The fault whose turn it is has a failed try just if the last answer was one.
      has_failed =
        so_far.left.first() == fault.respect and answers.last() is some(look) and look != :clean
      expect so_far.strokes_for(fault, trials)
        == if has_failed {
          (trials.size - 1, so_far.good_at)
        } else {
          (fault.at, so_far.finding.clean_at)
        }
    }

    step = notebook.pending else continue
    expect (step.from, step.change_in(trials)) == (some(so_far.good_at), some(so_far.left[0]))
    expect trials.all(trial => step.setup.differs_in(trial.step.setup, so_far.left[0]))
    expect json.try_decode<Notebook>(json.encode(notebook)) == notebook
  }

  reached
}

test "the cure goes as a plain model of its rules does" (seed: Int) { check_cure(seed) }

test "the sittings reach every stage" {
  var reached = Set<Stage>()
  for seed in 0..100 {
    for it in check_cure(seed) { reached.add(it) }
  }

  expect reached.size == 7
}
