# Tuning Ink to Paper

A troubleshooter for an apprentice in a Turkish calligraphy studio, whose strokes have gone wrong and who can't tell whether it's the ink, the reed pen or the coated paper. It's one web page, with no server of its own.

Write a test stroke, and choose the drawn one that's most like it. The page has you change one thing and write again. If the ink is at fault, it closes in on the right mix in a small dish, drop by drop. A clean sample that was topped up is mixed afresh and checked. The verdict has the pair of strokes that shows each fault, and a remedy or a recipe that's scaled to your inkwell. Then it takes you through curing each one, until a stroke from your inkwell is clean.

- **My desk** is for real ink. You may need a dropper, a dish, water or thick stock ink, and the loan of a good pen and paper. Your trials are saved in the browser.
- **Practice** hides a fault in a make-believe desk and writes the strokes for you, so you can try the page with no ink at all.
- **Look again**, in the notebook, changes an earlier answer, unless a remedy has been done since. **Mix it afresh** is for a sample that was spilled or miscounted, and My desk has it on every trial with a sample. If that was a fresh one, the trial stays as it is, the page says that the spill is noted, and the tasks begin by throwing the sample away. A changed answer, **Start over** or saved trials that can't be read can leave a sample in the dish that the notebook no longer shows. If it shows none, the next trial begins by throwing away any that you mixed.

It's written in Stet, whose pages are experimental. It has been tried only in Chromium.

    stet run --watch    # serves it at http://127.0.0.1:8080, and needs Node 22.15 or later
    stet test           # runs the tests, some of them in Chromium
    stet prove          # proves the claims
    stet release        # writes the site to site/dist

The built site needs a static host, and any will do. It doesn't run when it's opened as a file.

After a change to the plan, find its longest run again. That takes about five minutes, and 6 GB.

    stet build slow/longest_run.stet && tmp/longest_run

## The check

Each stroke takes some ink from the dish, and nobody can count how much. So a sample is **topped up** once anything has been poured into it after a pen was dipped in it, and its clean strokes don't count, whether for blaming, clearing or giving up.

- When a topped-up sample writes cleanly, the next trial is a **check**: the same counts mixed afresh, with the same pen and paper, and compared with the same earlier trial. If it's clean, the verdict and the recipe rest on it.
- If it isn't, the search goes on from the check's answer. Every later sample is mixed afresh, so there's no second check.
- A clean stroke from the inkwell, or from a sample that was never topped up, needs no check.
- A saved notebook whose recipe came from a topped-up sample goes on with the check of its latest clean stroke. So a check says to start over if you've already changed your inkwell.

## The retest

A search with the borrowed pen and paper can run out between a too thick sample and a too thin one. If either was topped up, it may have stepped over the right mix.

- Just where the page would give up, each of the two that was topped up gets a **retest**: the same counts mixed afresh, with the borrowed pen and paper, and compared with the stroke from the inkwell on those. The one with less water or stock goes first, even if both searches have such a pair.
- The retest's answer replaces those of that mix's topped-up samples on that pen and paper. A clean one counts, and needs no check. One that leans the other way reopens the search, which can end in further retests.
- No later sample is topped up.
- The two are the strongest sample that needed more and the weakest that had too much, even where answers contradict each other. A search that lacks either has no retest, and the stroke from the inkwell isn't a sample.

## The cure

After a verdict that blames something, the faults are cured in turn: pen, then paper, then ink. Each screen says what's cured and what's left.

- **A pen or paper.** "I've mended it" and "I'll use another" each lead to a **try**: a trial like the latest clean one that counts, but for that thing, with any sample mixed afresh. Each try's pen or paper counts as different from all before it. Clean cures it, and the verdict then shows just its first pair of strokes and that it's cured. Any other answer brings the remedy for the new mark, beside that try and the trial that it was compared with. One thing's third failed try ends with "Show your teacher", and no recipe.
- **The ink.** The recipe gives its proportions but no amounts until its mix has written cleanly with the pen and paper that you're keeping. With its amounts, it says not to pour it again if you already have. "I've mixed my inkwell" saves the ink poured off and the drops added, and the recipe isn't offered again. The next trial is from the mixed inkwell, which counts as a different ink from both the sample and the old inkwell. Any answer but Clean ends with "The inkwell isn't right yet".
- **"Not done yet"** takes back any of those three buttons, until its trial is answered. Mending and pouring can't be undone, so trials from before the latest press that stands lose "Look again".
- **In Practice,** either button removes that thing's hidden fault, and the mixed inkwell writes as its sample did.
- **A notebook that was saved before there were cures** opens with nothing done yet. So a recipe that waits says to start over if you've already changed your inkwell.

## The ink that you started with

Ink is hard to measure again in the lika. So you can give the milliliters that you began with, and tick **I measured this before trial 1**. The page takes off the drops that samples have drawn from the inkwell since, shows the sum, and scales the recipe to the rest. Water and stock aren't taken off. The box changes no trial, verdict or proportion, and is remembered as long as the milliliters are.

- What you type is checked first, as it is with the box unticked.
- **A changed answer clears the typed amounts and the tick,** in every open tab, since the trials that follow may draw more ink. "Not done yet" brings them back after a dose.
- **The samples of trials that a changed answer dropped are taken off too,** since their ink is just as gone. So the sum can take off more than "These samples took", which is a total of the listed trials.
- **Start over begins a new count,** from the new trial 1. The page can't know when you measured, so it warns you. Start over's question says that an earlier measurement won't do for the new trials. Every ticked recipe says, between its sum and its amounts, that samples from before a Start over aren't taken off, and to untick and measure if you measured before one.

In three cases it gives no amounts, says why, and asks you to untick the box and measure what's there now:

1. Less than 2 ml is left.
2. A trial that told you to draw ink was left unanswered, by a changed answer, "Mix it afresh" or "Not done yet". The page can't know whether you drew it. Leaving a trial that draws no ink does no harm.
3. The notebook's trial 1 was answered on an older version of the page, which kept no record of dropped or unanswered trials.

## Limits

- **It doesn't ask about the dish when you come back.** It shows the saved trial's tasks again, whether or not you've poured them. After a failed save, or a browser's crash, that can be an earlier trial. "Mix it afresh" puts it right, if you notice. A browser whose storage was cleared looks like a first visit.
- **Where answers contradict each other, a later clean stroke counts, with no warning,** even if its mix, pen and paper have already failed together.
- **Dropped trials can't be recovered.** A changed answer drops all later ones, and Start over clears whatever is saved when you confirm.
- **It only knows of a dose if you press the button.** If you pour and don't press it, or press "Not done yet" after pouring, the recipe is offered again. So is the recipe of an older notebook with only the ink at fault. All that the page can do then is say not to pour it again.
- **What a dipped pen takes isn't taken off** the ink that you started with. Nor is ink that dries or is spilled, or drops that you draw beyond what a trial asks for, as when you miscount, or do its tasks twice without pressing "Mix it afresh".
- **The milliliters that you type aren't kept** after a reload or a visit to Practice, so after either, "Not done yet" brings the recipe back with empty fields and the box unticked. They're read as whole drops, rounded down, so 2.04 ml counts as 2.
- **A tab that was frozen can keep its milliliters,** if it wakes to exactly the trials and count of ink that it had, as when you started over in another tab and gave the same answers.
- **Other droppers put a ticked recipe off.** The samples are taken off at 20 drops to the milliliter, whatever drew them, so measuring the dose in milliliters doesn't put it right. If your dropper differs, untick the box and measure what's there.
- **The samples can empty a small inkwell,** and the page doesn't warn you. It first asks how much ink you have after the last sample.
- **High contrast hides** the drawn drops, the bars of "Closing in", and the mark on the chosen card. The counts and your choice are still given in words.
- **A bad stroke from a topped-up sample is only retested where the page would give up.** Elsewhere it counts for narrowing and for blame. On the make-believe desk, with only the ink at fault, nothing else gets blamed if a stroke takes up to half a drop. At a whole drop, about 3 inks in 1,000 get sound paper blamed as well.
- **The trials can take a while, and some ink.** No run has more than 76 before its cure, or 51 without a retest. The cure adds seven at most, and up to six fresh samples. Before the cure, on the make-believe desk, ink that only needs mixing takes up to nine trials and 50 drops from the inkwell. Several faults at once took as many as 24 trials and 133 drops, which is nearly 7 ml.

## When it gives up on an ink

"Too thick" here means ragged, split, dry or clotted, and "too thin" means feathered, beaded, flooded or pale. The page says "Try other ink" only when no clean stroke counts, and all of these have happened **with a borrowed pen on borrowed paper**:

1. The ink has failed straight from the inkwell. If you haven't written that stroke when the mixes first run out, you write it before anything new is mixed. If it's clean, your own things go back, and they get the blame.
2. The search that this stroke calls for has run out: with water if it was too thick, and with stock if it was too thin.
3. The search with the other has run out too, if the samples point to it. They point to stock if every one with water was too thin, or if one with stock was still too thin. They point to water if every one with stock was too thick, or if one with water was still too thick.
4. No search lies between a too thick sample and a too thin one while either was topped up.

An answer that a retest has replaced counts for none of these, or for what the ending says.

A search runs out when the mixes that are left, up to two parts of water or stock to one of ink, span less than its finest step. That's 3.3% of the dish, or 3.75% next to unmixed ink. **A clean range that's narrower than this step can be missed.**

If a sample with two parts of water was still too thick with the borrowed things, the ending says so, that the page mixes no further, and that the ink may only have dried down. Ahead of "Try other ink", it has you put one spoonful of ink and two of water in a jar, and start over with that. It says that other ink is for when the jar fails. If two parts of stock was still too thin, it says that the bottle itself may be too thin. A search can also run out less than a step short of two parts, and then the ending says neither.

After Start over from any ending that gives up on the ink, trial 1 says to use your jar as the inkwell, if you made one. If that ending offered the thinned jar, "Nothing needs mending" and "Cured" add that, if you used it, your old ink is still dried down. They say how to make more: one part of it to two of water, and then any dose's proportions. This lasts until the next Start over. A new desk in Practice has new ink, and no jar.

Water and stock never share a dish. Going from one to the other starts a fresh sample, and so does going on after a stroke from the inkwell. A saved notebook that was given up sooner than this goes on with the missing trials.

## The rules, and what's proved

The proofs are about the notebook: the trials that the page plans, and the answers and presses that it records. They can't say what you really poured. **That the page shows what was planned, in the right words and amounts, and that each button does what it says, is only tested.**

These six rules are proved:

1. **Each trial after the first differs from an earlier one in exactly one respect:** the ink, the pen or the paper.
2. **Drops are counted exactly.** Each sample is either fresh, or the one before it plus the drops that were poured. It gets thicker only by adding ink, from the inkwell or the bottle, or by starting afresh. Once you report a lost count or change an answer, no trial uses the old sample again.
3. **The inkwell isn't altered before a sample succeeds.** A trial's tasks only ever pour into the dish. A recipe comes only from a sample that wrote cleanly, with nothing borrowed, and was never topped up.
4. **"Cured" means that your last stroke tested a remedy and was clean, from your inkwell, with nothing borrowed.** Such a stroke always ends the cure that way.
5. **A notebook records one dose of your inkwell at most,** of a mix that wrote cleanly with the pen and paper that you're keeping. While it has a dose, it offers no other. Only Start over, or "Not done yet" before the dose's trial, takes the dose out. The page knows of a dose only by the button, so this can't stop you pouring twice (see Limits).
6. **Curing adds seven trials at most.**

So are the rules below.

**The trials**

- They end. Whatever you answer, spill or change, the notebook never lists more than 298 before the cure, or 305 in all. Without a retest, those are 92 and 99. The real limit before the cure is 76 at most, which is only tested.
- Planning the next trial never crashes.
- The drops in a trial's tasks, with any that are kept in the dish, make exactly its sample.
- The tasks end by wiping the trial's pen, dipping it in the trial's ink, and writing one stroke. After trial 1, they name its paper too.
- If the notebook shows an earlier sample, you empty the dish before a fresh one. If it shows none, you empty the dish straight after a changed answer or a new start.
- If you report spilling a fresh sample, the trial stays the same, and its tasks begin by emptying the dish.
- If your last stroke was clean, and no clean stroke counts yet, the next trial is its check. Once any stroke has been clean, or there has been a retest, no trial uses a topped-up sample.

**The verdict and the cure**

- Nothing is blamed without a bad stroke and a clean one that differ in that thing alone. Nothing is cleared unless that clean stroke was written with it. The clean stroke is never from a topped-up sample, though the bad one may be.
- A remedy's trial is compared with the latest clean stroke that counts. Any sample for it is mixed afresh, and the pen, paper or ink that it tests counts as a new one.
- You can change any answer until you say that you've done a later remedy, and not while that stands.

**Giving up on an ink**

- The page gives up only if no clean stroke counts, and the latest clean one, if there was any, has failed its check. Your last stroke was with a borrowed pen and paper, and the ink has failed unmixed with those.
- It never gives up between a too thick sample and a too thin one, of one search on that pen and paper, while either was topped up and hasn't been retested.
- A retest is of such a sample, the one with the least water or stock, mixed afresh with the same pen and paper. It only comes when no clean stroke counts, the ink has failed unmixed with the borrowed things, and the searches have run out as the next two rules say. Both go by the answers that no retest has replaced.
- It never gives up while the samples on that pen and paper all point to water, or all to stock, and you haven't tried that there.
- Each search that's called for goes down to its finest step first. So, up to two parts of water or stock, a sample on the borrowed things has spoken against every range of mixes that's as wide as that step.
- While no clean stroke counts, you don't try both water and stock until you've tried the ink unmixed with a borrowed pen and paper.
- No sample has more than two parts of water or stock to one of ink.
- The notebook notes a jar just when you start over where the page gave up, and keeps it until the next Start over. Which jar it was, and what the page says of it, are only tested.

**The amounts**

- A recipe is within half a drop of the sample's proportions, and an exact half goes down.
- If you say what the inkwell holds, the recipe never overflows it. It pours off no more ink than the exact proportions call for, rounded up to a whole drop.
- The count of the ink drawn starts at nothing, and grows by just the ink that each answered trial asks for. A changed answer puts none back.
- If you leave a trial that asks for ink unanswered, the count is lost until the notebook starts again. Leaving a trial that asks for none keeps it. That it's kept when "Look again" changes nothing is only tested.
- What's left of the ink that you started with is exactly that, less the count. It's refused just when there's no count, or less than 2 ml is left. That the ticked box scales the recipe to what's left is only tested.

Where those proofs stop:

- **Saved notebooks.** One isn't loaded if a trial doesn't change exactly one thing, if its drops don't add up, or if a remedy is out of its turn. But a saved dose's amounts, the saved count of ink, the jar, and which fresh samples were retests are taken on trust. If an older version saved it, or it was edited by hand, these aren't proved of it: the limits on its trials, the unmixed stroke before a second search, and the limit of two parts. The finest step is, if its samples keep within two parts.
- **Three things that the proofs take from the code** are only tested: which marks are too thick or too thin, a mix's share of the dish, and how much ink each kind of pour draws.

## What's only tested

- **That no run has more than 76 trials before its cure.** slow/longest_run.stet tries all 170 million states of a model of the plan, adds one trial for the check, and finds none longer. The longest real run that's been found has 75, and the longest without a retest has 51. Page tests play both, whose answers contradict each other. That the model allows every step of the real plan up to a retest, that it counts all that can follow one, and how many trials can follow a clean stroke, are tested on generated sittings.
- **That the trials find the fault.** On the make-believe desk they find exactly what was hidden, for every mark that a pen or a paper can leave, with 45 strengths of ink, and whatever mark bad ink leaves unmixed. **The worst case there takes 24 trials.** Ink that only needs mixing takes nine at most, or 19 if its mark is misleading, and sound ink is cleared in 11. That desk's clean range is 5% of the dish wide. One of 3.3% is found too: at every strength in ten trials if only the ink is bad, and at 28 strengths each way in 26 trials behind any pen, paper and misleading mark.
- **That the recipe's mix writes cleanly** on that desk when each stroke takes from a tenth of a drop to a whole one. That's before its drops are rounded, which in a very small inkwell can still take it out of the clean range.
- **That ink that mixing would cure isn't given up** on that desk when strokes take up to a whole drop, at 265 strengths, with any of its usual faults of pen and paper. Generated sittings are also compared with a plain model of the retest.
- **That retests change no verdict that was reached without them.** 2,859 generated runs have the same totals of trials and drops as before there were any.
- **That the search goes on from a failed check** as if that had been the first answer, and that notebooks from before there were checks go on with one.
- **The order of the cure, its three tries, and what's called cured or left.** Generated cures are compared with a plain model of the rules above, and four are played on the page, where just the buttons whose turn it is may show. A practice desk that's read correctly is cured in one more trial for each fault.
- **That typed milliliters get no recipe once a later trial has asked for ink,** in generated cures with two tabs open, and that each ticked recipe warns of Start over.
- **Which strokes stand beside each fault** during the cure, in those generated cures and on the page.
- **That the box scales the recipe to what's left,** that it changes nothing else, and that the amounts are as they were without it. In generated sittings, the count is compared with what two make-believe apprentices drew. One does a trial's tasks as soon as she sees them, and the other only if she answers it. The page has to have their count when they agree, and none when they don't.
- **That the ending says where the mixing stopped,** and only when it did.
- **That nothing new is mixed between the first search running out and the stroke from the inkwell.**
- **The words,** in generated sittings with spills, changed answers and new starts. A make-believe apprentice who knows each task word for word has to end up with the planned drops, pen and paper, and never mix into an old sample that should have gone or dip a wet pen in the inkwell. She follows generated cures too. Each of the 24 headings and reasons before the cure has to be true of the drops and the notebook. Four sittings are also played on the page, where every mention of the inkwell, outside those tasks and a screen with a recipe, has to be on a list of harmless ones. None of the nine verdicts and endings before the cure, reached by a changed answer, sends you back to what's in the dish.
- **All else that's shown:** the drawn drops, the chart, the notebook, the verdict, the choice of remedy, and the reading and printing of milliliters. So are reloads, saved trials that can't be read, two tabs at once, and a narrow phone.

## What's neither

- Which marks point to which faults, and the remedies, are general craft lore that no calligrapher has reviewed. The make-believe desk rests on the same beliefs.
- The page trusts that what you borrow is good, and that all drops are the same size, at 20 to the milliliter. It takes your word that you've mended or mixed. It trusts too that a stroke leaves the proportions in the dish as they were.
- Drawing drops from the inkwell doesn't count as altering it, since that leaves its mix as it was.
- It tries up to two parts of water or stock to one of ink, and scales recipes for 2 to 1,000 ml.

## The code

The page is all in site/src.

| | |
|-|-|
| rules/ | The rules and their claims, with no vars or views. Start with notebook.stet, and then plan.stet. check.stet says which clean strokes count, retest.stet says which bad ones are written again, cure.stet says whose turn it is after the verdict, countdown.stet shows why the trials end, and sketch.stet and sketch_retests.stet are the model for the longest run. |
| words/ | Turns steps, findings, recipes and the cure into sentences. |
| drawing/ | Sweeps a broad nib through the letter nun, and spoils it in eight ways. |
| desk.stet | The state, and saving it. |
| app.stet, views/ | The page. |

It uses Stet's look, tabs, dialog, icons and data table. It leaves out extra/undo, because going back to an earlier state would pretend that poured drops had left the dish, and toasts, because the one notice has to stay until it's read.
