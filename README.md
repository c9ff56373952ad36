# Tuning Ink to Paper

This page is for an apprentice in a Turkish calligraphy studio, whose strokes have gone wrong and who can't tell whether it's the ink, the reed pen or the coated paper.

You write a test stroke, and choose the drawn one that's most like it. The page has you change one thing and write again, until it can say what's at fault. If that's the ink, it finds the right mix in a small dish, drop by drop, and scales it to your inkwell. Then it takes you through curing each fault, until a stroke from your inkwell is clean.

## Running it

It's one web page, with no server of its own. It's written in Stet, whose pages are experimental, and it has been tried only in Chromium.

    stet run --watch    # serves it at http://127.0.0.1:8080, and needs Node 22.15 or later
    stet test           # runs the tests, some of them in Chromium
    stet prove          # proves the claims
    stet release        # writes the site to site/dist

The built site needs a static host, and any will do. It doesn't run when it's opened as a file.

The page has two desks. **My desk** is for real ink, and saves your trials in the browser. You may need a dropper, a dish, water or thick ink from the bottle, and the loan of a good pen and paper. **Practice** hides a fault in a make-believe desk and writes the strokes for you, so you can try the page with no ink at all.

## An example

Say that your ink has thickened. To follow along, open the page at My desk, and give each answer by choosing its card and pressing "That's my stroke".

1. The page says "Write one test stroke". Answer **Clotted**.
2. It says "Thin a small sample", and has you put 10 drops of ink and 2 of water in a dish. Answer **Dry**.
3. It says "Try a thinner mix", and has you add 3 more drops of water. Answer **Clean**.
4. It says "Check it with a fresh sample", since your pen had already taken some ink from that dish. You mix 10 drops of ink and 5 of water afresh. Answer **Clean**.
5. It says "It's your ink". Type **10** in "Ink in your inkwell, in ml". The recipe is "5 ml of water to 10 ml of ink", or 100 drops. Press **I've mixed my inkwell**.
6. It says "Try the mixed inkwell". Answer **Clean**, and it says "Cured".

## Some terms

- A **trial** is one stroke and your answer, and the **notebook** lists the trials.
- A stroke is **too thick** if it's ragged, split, dry or clotted, and **too thin** if it's feathered, beaded, flooded or pale.
- A **sample** is a few drops of your ink in the dish, with water to thin it, or with **stock**, which is thick ink from the bottle, to thicken it.
- A sample is **topped up** once anything has been poured into it after a pen was dipped in it. Each stroke takes some ink that nobody can count, so its proportions may be off.
- The **borrowed things** are a pen and a paper that are known to be good.
- A **search** closes in on the right mix with water, or with stock, on one pen and paper. It **runs out** when the mixes that are left, up to two parts of water or stock to one of ink, span less than its finest step. That's 3.3% of the dish, or 3.75% next to unmixed ink. By then, a sample has spoken against every range of mixes that's as wide as that step.
- The **verdict** says what's at fault. For each fault, it has the pair of strokes that shows it, and a remedy or a recipe. A **dose** is a recipe that you've said you poured.

## What's proved, and what's only tested

The proofs are about the notebook: the trials that the page plans, and the answers and presses that it records. They can't say what you really poured. These are the main rules that are proved:

1. **Each trial after the first differs from an earlier one in exactly one respect:** the ink, the pen or the paper.
2. **Drops are counted exactly.** Each sample is either fresh, or the one before it plus the drops that were poured. It gets thicker only by adding ink, from the inkwell or the bottle, or by starting afresh.
3. **The inkwell isn't altered before a sample succeeds.** A trial's tasks only ever pour into the dish. A recipe comes only from a sample that wrote cleanly, with nothing borrowed, and was never topped up.
4. **"Cured" means that your last stroke tested a remedy and was clean, from your inkwell, with nothing borrowed.** Such a stroke always ends the cure that way.
5. **A notebook records one dose at most,** of a mix that wrote cleanly with the pen and paper that you're keeping. While it has a dose, it offers no other. Only Start over, or "Not done yet" before the dose's trial, takes the dose out.
6. **The trials end.** Whatever you answer, spill or change, the notebook never lists more than 298 before the cure, and the cure adds seven at most.

**Under "The rules" below, each rule that's proved is marked so. The rest are only tested,** and so are these:

- **That the page shows what was planned,** in the right words and amounts, and that each button does what it says.
- **That the trials find the fault** that's hidden in a make-believe desk.
- **Three things that the proofs take from the code:** which marks are too thick or too thin, a mix's share of the dish, and how much ink each kind of pour draws.

These are neither proved nor tested:

- Which marks point to which faults, and the remedies, are general craft lore that no calligrapher has reviewed. The make-believe desk rests on the same beliefs.
- The page trusts that what you borrow is good, that all drops are the same size, at 20 to the milliliter, and that a stroke leaves the proportions in the dish as they were. It takes your word that you've mended or mixed.
- Drawing drops from the inkwell doesn't count as altering it, since that leaves its mix as it was.

## The rules

### The trials

- **Proved:** The drops in a trial's tasks, with any that are kept in the dish, make exactly its sample. No sample has more than two parts of water or stock to one of ink.
- **Proved:** The tasks end by wiping the trial's pen, dipping it in the trial's ink, and writing one stroke. After trial 1, they name its paper too.
- **Proved:** Planning the next trial never crashes. Without a retest, which is explained below, there are 92 trials at most before the cure.
- Water and stock never share a dish. Going from one to the other starts a fresh sample, and so does going on after a stroke from the inkwell.

### The check and the verdict

A clean stroke from a topped-up sample doesn't count, whether for blaming, clearing or giving up. One from the inkwell, or from a sample that was never topped up, counts at once.

- **Proved:** If your last stroke was clean, and no clean stroke counts yet, the next trial is its **check**. That's the same drops mixed afresh, with the same pen and paper, and compared with the same earlier trial.
- If the check is clean, the verdict and the recipe rest on it. If it isn't, the search goes on as if that had been the first answer.
- **Proved:** Once any stroke has been clean, or there has been a retest, no trial uses a topped-up sample. So there's no second check.
- **Proved:** Nothing is blamed without a bad stroke and a clean one that differ in that thing alone. Nothing is cleared unless that clean stroke was written with it. The clean stroke is never from a topped-up sample, though the bad one may be.

### Giving up on an ink

**Proved:** The page gives up only if no clean stroke counts, and the latest clean one, if there was any, has failed its check. Your last stroke was with the borrowed things, and all of these hold **with those things**:

1. The ink has failed straight from the inkwell.
2. The search that this stroke calls for has run out: with water if it was too thick, and with stock if it was too thin.
3. Each search that the samples point to has been tried, and has run out too. They point to stock if one with stock was still too thin, or if none with water was still too thick. They point to water if one with water was still too thick, or if none with stock was still too thin.
4. No search lies between a too thick sample and a too thin one while either was topped up. Those two are the strongest sample that needed more and the weakest that had too much, even where answers contradict each other. The stroke from the inkwell isn't a sample.

If you haven't written that stroke from the inkwell when a search first runs out, you write it before anything new is mixed. If it's clean, your own things go back, and they get the blame. **Proved:** While no clean stroke counts, you don't try both water and stock until you've written it.

Where only the fourth condition fails, the search may have stepped over the right mix. So each of those two samples that was topped up gets a **retest**.

- **Proved:** A retest is of such a sample, mixed afresh with the same pen and paper. The one with the least water or stock goes first, even if both searches have such a pair. It only comes when no clean stroke counts and the first three conditions hold.
- It's compared with the stroke from the inkwell on the borrowed things. Its answer replaces those of that mix's topped-up samples there, which then count for none of the conditions, or for what the ending says.
- A clean retest counts, and needs no check. One that leans the other way reopens the search, which can end in further retests.

The ending is "Mixing didn't cure this ink", and its advice is "Try other ink".

- If a sample with two parts of water was still too thick with the borrowed things, it says so, that the page mixes no further, and that the ink may only have dried down. It first has you put one spoonful of ink and two of water in a jar, and start over with that. It says that other ink is for when the jar fails.
- If two parts of stock was still too thin, it says that the bottle itself may be too thin. A search can also run out less than a step short of two parts, and then the ending says neither.
- **Proved:** The notebook notes a jar just when you start over where the page gave up, and keeps it until the next Start over.
- Trial 1 then says to use your jar as the inkwell, if you made one. If the ending offered the thinned jar, "Nothing needs mending" and "Cured" add that, if you used it, your old ink is still dried down. They say how to make more: one part of it to two of water, and then any dose's proportions. A new desk in Practice has new ink, and no jar.

### The cure

After a verdict that blames something, the faults are cured in turn: pen, then paper, then ink. Each screen says what's cured and what's left.

- For a pen or paper, "I've mended it" and "I'll use another" each lead to a **try**, which is a trial with that thing in place of the borrowed one. Clean cures it, and the verdict then shows just its first pair of strokes and that it's cured. Any other answer brings the remedy for the new mark, beside that try and the trial that it was compared with. One thing's third failed try ends with "Show your teacher", and no recipe.
- For the ink, the recipe gives its proportions but no amounts until its mix has written cleanly with the pen and paper that you're keeping. With its amounts, it says not to pour it again if you already have. "I've mixed my inkwell" saves the ink poured off and the drops added. The next trial is from the mixed inkwell, and any answer but Clean ends with "The inkwell isn't right yet".
- **Proved:** A remedy's trial is compared with the latest clean stroke that counts, and any sample for it is mixed afresh. The pen, paper or ink that it changes counts as different from all before it.
- "Not done yet" takes back any of those three buttons, until its trial is answered.
- In Practice, either button for a pen or paper removes its hidden fault, and the mixed inkwell writes as its sample did.

### The recipe's amounts

The page scales recipes for 2 to 1,000 ml. What you type is read as whole drops, rounded down, so 2.04 ml counts as 2.

- **Proved:** A recipe is within half a drop of the sample's proportions, and an exact half goes down.
- **Proved:** If you say what the inkwell holds, the recipe never overflows it. It pours off no more ink than the exact proportions call for, rounded up to a whole drop.
- A changed answer clears what you typed and ticked, in every open tab, since the trials that follow may draw more ink. So does Start over, a reload or a visit to Practice. Otherwise, "Not done yet" brings them back after a dose.

Ink is hard to measure again in the lika, the silk that holds it. So you can give the milliliters that you began with, and tick **I measured this before trial 1**. The page checks what you typed, takes off the ink that samples have drawn since, shows the sum, and scales the recipe to the rest. Water and stock aren't taken off, and the box affects only the amounts.

- **Proved:** The count of the ink drawn starts at nothing, and grows by just the ink that each answered trial asks for. A changed answer puts none back, so the sum can take off more than "These samples took", which is a total of the listed trials.
- **Proved:** If you leave a trial that asks for ink unanswered, by a changed answer, "Mix it afresh" or "Not done yet", the count is lost until the notebook starts again. Leaving a trial that asks for none keeps it.
- A "Look again" that changes nothing keeps the count too.
- **Proved:** What's left is exactly what you started with, less the count. It's refused just when there's no count, or less than 2 ml is left.
- When it's refused, the page gives no amounts, says why, and asks you to untick the box and measure what's there now.
- Start over begins a new count, and the page can't know when you measured. So Start over's question says that an earlier measurement won't do for the new trials. Every ticked recipe says, between its sum and its amounts, that samples from before a Start over aren't taken off, and to untick and measure if you measured before one.

### Changed answers and spills

**Look again**, in the notebook, changes an earlier answer and drops the later trials. **Mix it afresh** is for a sample that was spilled or miscounted, and My desk has it on every trial with a sample. If that was a fresh one, the page says that the spill is noted.

- **Proved:** You can change any answer until you say that you've done a later remedy, and not while that stands, since mending and pouring can't be undone.
- **Proved:** Once you report a lost count or change an answer, no trial uses the old sample again.
- **Proved:** If the spilled sample was a fresh one, the trial stays the same, and its tasks begin by emptying the dish.
- **Proved:** If the notebook shows an earlier sample, you empty the dish before a fresh one. If it shows none, you empty the dish straight after a changed answer or a new start, in case you mixed one.

### Saved and older notebooks

A saved notebook isn't loaded if a trial doesn't change exactly one thing, if its drops don't add up, or if a remedy is out of its turn. Opening one that can't be read leaves you where Start over would. A notebook from an older version of the page goes on like this:

- If its recipe came from a topped-up sample, it goes on with the check of its latest clean stroke. If it's from before there were cures, it opens with nothing done yet, and offers its recipe again if only the ink was at fault. That's why a check, and a recipe that waits, say to start over if you've already changed your inkwell.
- If it was given up sooner than the rules above allow, it goes on with the missing trials.
- If its trial 1 was answered before the page kept a record of dropped and unanswered trials, it has no count of the ink drawn.

The proofs take a saved dose's amounts, the saved count of ink, the jar, and which fresh samples were retests on trust. If an older version saved a notebook, or it was edited by hand, these aren't proved of it: the limits on its trials, the unmixed stroke before a second search, and the limit of two parts. That a search has really run out is proved, if its samples keep within two parts.

## Limits

- **A clean range of mixes that's narrower than a search's finest step can be missed.**
- **A bad stroke from a topped-up sample is only retested where the page would give up.** Elsewhere it counts for narrowing and for blame. On the make-believe desk, with only the ink at fault, nothing else gets blamed if a stroke takes up to half a drop. At a whole drop, about 3 inks in 1,000 get sound paper blamed as well.
- **Where answers contradict each other, a later clean stroke counts, with no warning,** even if its mix, pen and paper have already failed together.
- **The trials can take a while.** No run has more than 76 before its cure, or 51 without a retest, which is only tested. On the make-believe desk, ink that only needs mixing takes up to nine, and several faults at once took as many as 24.
- **The samples can empty a small inkwell,** and the page doesn't warn you, since it first asks how much you have after the last one. On that desk, ink that only needs mixing takes up to 50 drops, and several faults took as many as 133, which is nearly 7 ml. The cure adds up to six fresh samples.
- **It doesn't ask about the dish when you come back.** It shows the saved trial's tasks again, whether or not you've poured them. After a failed save, or a browser's crash, that can be an earlier trial. "Mix it afresh" puts it right, if you notice. A browser whose storage was cleared looks like a first visit.
- **Dropped trials can't be recovered,** and Start over clears whatever is saved when you confirm.
- **It only knows of a dose if you press the button.** If you pour and don't press it, or press "Not done yet" after pouring, the recipe is offered again. All that the page can do then is say not to pour it twice.
- **What a dipped pen takes isn't taken off** the ink that you started with. Nor is ink that dries or is spilled, or drops that you draw beyond what a trial asks for, as when you miscount, or do its tasks twice without pressing "Mix it afresh".
- **Other droppers put a ticked recipe off.** The samples are taken off at 20 drops to the milliliter, whatever drew them, so measuring the dose in milliliters doesn't put it right. If your dropper differs, untick the box and measure what's there.
- **A tab that was frozen can keep its milliliters,** if it wakes to exactly the trials and count of ink that it had, as when you started over in another tab and gave the same answers.
- **High contrast hides** the drawn drops, the bars of "Closing in", and the mark on the chosen card. The counts and your choice are still given in words.

## How the rest is tested

- **The trials find exactly what was hidden** on the make-believe desk, for every mark that a pen or a paper can leave, with 45 strengths of ink, and whatever mark bad ink leaves unmixed. Sound ink is cleared in 11 trials, and ink that only needs mixing takes 19 at most if its mark is misleading. That desk's clean range is 5% of the dish wide. One of 3.3% is found too: at every strength in ten trials if only the ink is bad, and at 28 strengths each way in 26 trials behind any pen, paper and misleading mark.
- **Strokes that take up to a whole drop from the dish** are tried on that desk too. Ink that mixing would cure isn't given up, at 265 strengths, with any of the desk's usual faults of pen and paper. The recipe's mix writes cleanly, though in a very small inkwell, rounding its drops can still take it out of the clean range.
- **The limit of 76 trials** comes from a model of the plan, which has 170 million states, with one trial added for the check. That the model allows every step of the real plan up to a retest, that it counts all that can follow one, and how many trials can follow a clean stroke, are tested on generated sittings. The longest real run that's been found has 75 trials, and the longest without a retest has 51. Page tests play both, whose answers contradict each other.
- **The retest and the cure** are compared with plain models of their rules, in generated sittings. Four cures are played on the page, where just the buttons whose turn it is may show. A practice desk that's read correctly is cured in one more trial for each fault.
- **The count of the ink drawn** is compared with what two make-believe apprentices drew. One does a trial's tasks as soon as she sees them, and the other only if she answers it. The page has to have their count when they agree, and none when they don't. In generated cures with two tabs open, typed milliliters get no recipe once a later trial has asked for ink.
- **The words** are followed by a make-believe apprentice, in generated sittings with spills, changed answers, new starts and cures. She has to end up with the planned drops, pen and paper, and never mix into an old sample that should have gone or dip a wet pen in the inkwell. Each of the 24 headings and reasons before the cure has to be true of the drops and the notebook.
- **Four sittings are played on the page,** where every mention of the inkwell, outside a trial's tasks and a screen with a recipe, has to be on a list of harmless ones. None of the nine verdicts and endings before the cure, reached by a changed answer, sends you back to what's in the dish.
- **Page tests read back all else that's shown,** and play the example above. They also cover reloads, a failed save, older notebooks and those that can't be read, two tabs at once, and a narrow phone.

## The code

The page is all in site/src, and its tests are beside it.

| Where | What's there |
|-|-|
| rules/ | The rules and their claims, with no vars or views. Start with notebook.stet, and then plan.stet, which picks the next trial. search.stet gives the order of borrowing and mixing, check.stet says which clean strokes count, retest.stet says which bad ones are written again, giving_up.stet says what must hold before an ink is given up, and cure.stet says whose turn it is after the verdict. |
| rules/countdown.stet, rules/countdown/ | The argument that the trials end, and how its limits add up. |
| rules/proofs/ | The steps behind the proofs. |
| words/ | Turns steps, findings, recipes and the cure into sentences. typed.stet works out what the typed amounts come to. |
| drawing/ | Sweeps a broad nib through the letter nun, and spoils it in eight ways. |
| desk.stet | The state, and saving it. |
| app.stet, views/ | The page. |
| labels.tests, driving.tests | The labels of the controls, and the steps that the page tests share. |

The model of the longest run is apart from the page, in slow/. `stet test` checks it against the plan, but doesn't search it. So after a change to the plan, find the longest run again, which takes about five minutes and 6 GB.

    stet build slow/longest_run.stet && tmp/longest_run

The page uses Stet's look, tabs, dialog, icons and data table. It leaves out extra/undo, because going back to an earlier state would pretend that poured drops had left the dish, and toasts, because the one notice has to stay until it's read.
