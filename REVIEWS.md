# Reviews

## 2027-01-09, of 989229e

**No bug was found.**

### What was tried

All of it was on the release build, in Chromium.

- About 2,900 random sittings, with spills, changed answers, "Not done yet", new starts and reloads. They were compared with a model that knows only what the page shows: the drops in the dish, the one thing that changes, each fault's strokes and remedy, "Cured", the ink drawn, and some 2,000 recipes, ticked and unticked.
- 22 odd ways to type milliliters, and both sides of 2 ml left.
- Two tabs, with a changed answer and a dose in the other. Storage that's full, blocked, damaged, cleared or edited by hand.
- The run of 51 trials, whose slowest answer took 0.2 s, and a changed answer on the notebook's second page.
- Whether the second half of a double click could land on another button, for 11 presses at seven window sizes. It never did.

### For the owner to decide

README.md gives each of these as a rule or a limit, so none counts as a bug. The first three overdose her inkwell when the box is ticked.

1. **After Start over, the earlier samples aren't taken off.** She has 10 ml. Clotted, Feathered four times, Clean and Clean take 87 drops. She starts over, answers Clotted and Clean, types 10 and ticks the box. The page says "less 10 drops" and adds 38 drops of water. She has 5.15 ml, which needs 21. The only warning is the gray hint under the box, and the page itself tells her to start over in several places. Should a notebook that follows cleared samples warn her more plainly?
2. **She can't report spilling a fresh sample.** "Mix it afresh" isn't offered on a trial that mixes one, so she just does its tasks again. She has 3 ml, answers Clotted, spills trial 2's sample, mixes it again and answers Clean. Ticked, the page says "leaves 2.5 ml" and adds 10 drops. She has 2 ml, which needs 8. Nothing on the page says that a repeat spoils the sum, though a spill on a trial that only adds ink makes it refuse.
3. **Trials that weren't saved drop out of the count.** She has 5 ml and answers Clotted. Storage fills, and she answers Dry, Clean and Clean, and is told that they couldn't be saved. After a reload she's at trial 2 with no notice, and does them again. Ticked, the page adds 40 drops to "4 ml". She has 3 ml, which needs 30. A dose that wasn't saved is likewise offered again, with only the line about not pouring it twice.
4. **One slip costs her the box for the whole notebook.** After Clotted, she changes trial 1 to Pale without drawing anything, and answers Clean. Ticked, she gets no amounts, and has to measure in the lika. "I've mended it" and then "Not done yet" does the same on a try with a sample. So does the changed answer in Practice, which shows no tasks and has no ink to measure. It's safe, but should the page ask whether she drew the ink?
5. **"If your dropper differs, measure in milliliters" doesn't put a ticked recipe right.** The samples were drawn with that dropper, and are still taken off at 20 drops to the milliliter. With one that gives 15, the 87 drops above are 5.8 ml, and the page takes off 4.35.

The limits that the owner has settled in tickets aren't raised again: answers that contradict each other, bad strokes from a topped-up sample, what a dipped pen takes, dropped trials, and typed milliliters that aren't kept.

## 2027-01-09, a second review, of fe09541

**No bug was found.** The first point for the owner comes closest.

### What was tried

This looked where the review above didn't. The page was the release build, in Chromium.

- **Older notebooks.** About 1,600 random ones, saved by builds of five earlier versions, were opened and played to an ending. All opened, no bar in "Closing in" was empty or missed its mix, and the ticked box always refused.
- **Practice.** 867 desks, half of them with misread strokes and "Look again". The marking was always right, each desk that was read correctly was cured, and her own notebook was untouched.
- **The plan, called directly.** 360,000 make-believe desks, with strengths of ink between those that the tests use, were all judged rightly, in 24 trials at most. So were 60,000 whose faults hide each other in other ways, in 27 at most. Then the same with strokes that take ink from the dish, which gave point 1. slow/longest_run.stet still finds 51.
- **The browser.** Back, with and without its cache, after another tab had answered or dosed. A frozen tab, the keyboard alone, a 320-pixel phone, the print styles, high contrast, and an imitation of a browser's translator, which left no stale amounts.

### For the owner to decide

1. **Ink that mixing would cure can still get "Try other ink".** Her pen splits, her paper beads, and her ink is clean from 47.5% to 52.5% of water. Each stroke takes 0.6 of a drop from the dish. She rightly answers Clotted, Clotted, Split, Beaded, Dry, Feathered, Dry, Clean, Dry, Dry and Clotted. The page says "Mixing didn't cure this ink", and blames neither the pen nor the paper. A fresh 10 : 10 is clean, but trial 6's was topped up after four strokes, and really held 52.8%.
   - On 15,384 make-believe desks with a faulty pen or paper, it gave up on none at half a drop a stroke, 36 at three quarters, and 138 at a whole drop. With other marks for bad ink, it gave up on 25 of 60,000 at half a drop.
   - You've settled that bad strokes from a topped-up sample count, so this isn't called a bug. But the only cost that README.md gives for that is sound paper being blamed, and the test of such desks with a faulty pen or paper skips any that's given up. Should a topped-up stroke be enough to give up on?
2. **An old measurement comes back as a recipe after more ink has been drawn.** She answers Clotted, Dry, Split, Clean, Clean and Clotted, mends the pen, and answers Clean. She measures 3 ml and types it, unticked. Then she changes trial 7 to Ragged, and needs two more tries, Ragged and Clean, which draw 20 drops. The recipe is back at once with her 3 ml, and adds 30 drops. She has 2 ml, which needs 20. Nothing says to measure again.
3. **The jar never leads back to her inkwell.** Clotted three times, Dry four times and Clotted send her to thin some in a jar, and start over with it. Trial 1 then says to take the ink "that gave you trouble". If she uses the jar and it's Clean, the page says "Nothing needs mending", with the rest of her ink still dried down and no recipe for it.
4. **The samples can empty a small inkwell, and the page doesn't warn her.** With a dry pen, feathering paper and ink that needs about 6% of water, 22 right answers draw 124 drops, or 6.2 ml. The page takes inkwells from 2 ml, but first asks how much she has after the last sample. README.md gives the cost as a limit.
5. **It can't be opened as a file.** SPEC.md says "with no server". site/dist/index.html, opened from the disk, says "This page doesn't run from a file. Put it on a web server." Any static host will do, but README.md doesn't say that one is needed.
6. **High contrast hides the drawn drops, the bars of "Closing in", and the mark on the chosen card.** The counts and her choice are still given in words.
