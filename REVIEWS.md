# Reviews

## 2027-01-09, of 989229e

**No bug was found.**

### What was tried

All of it was on the release build, in Chromium.

- About 2,900 random sittings, with spills, changed answers, "Not done yet", new starts and reloads. They were compared with a model that knows only what the page shows: the drops in the dish, the one thing that changes, each fault's strokes and remedy, "Cured", the ink drawn, and some 2,000 recipes, ticked and unticked.
- 22 odd ways to type milliliters, and both sides of 2 ml left.
- Two tabs, with a changed answer and a dose in the other. Storage that's full, blocked, damaged, cleared or edited by hand.
- The run of 51 trials, whose slowest answer took 0.2 s, and a changed answer on the notebook's second page.
- Whether the second half of a double click could land on another button, for 11 presses at seven window sizes. It never did.

### For the owner to decide

README.md gives each of these as a rule or a limit, so none counts as a bug. The first three overdose her inkwell when the box is ticked.

1. **After Start over, the earlier samples aren't taken off.** She has 10 ml. Clotted, Feathered four times, Clean and Clean take 87 drops. She starts over, answers Clotted and Clean, types 10 and ticks the box. The page says "less 10 drops" and adds 38 drops of water. She has 5.15 ml, which needs 21. The only warning is the gray hint under the box, and the page itself tells her to start over in several places. Should a notebook that follows cleared samples warn her more plainly?
2. **She can't report spilling a fresh sample.** "Mix it afresh" isn't offered on a trial that mixes one, so she just does its tasks again. She has 3 ml, answers Clotted, spills trial 2's sample, mixes it again and answers Clean. Ticked, the page says "leaves 2.5 ml" and adds 10 drops. She has 2 ml, which needs 8. Nothing on the page says that a repeat spoils the sum, though a spill on a trial that only adds ink makes it refuse.
3. **Trials that weren't saved drop out of the count.** She has 5 ml and answers Clotted. Storage fills, and she answers Dry, Clean and Clean, and is told that they couldn't be saved. After a reload she's at trial 2 with no notice, and does them again. Ticked, the page adds 40 drops to "4 ml". She has 3 ml, which needs 30. A dose that wasn't saved is likewise offered again, with only the line about not pouring it twice.
4. **One slip costs her the box for the whole notebook.** After Clotted, she changes trial 1 to Pale without drawing anything, and answers Clean. Ticked, she gets no amounts, and has to measure in the lika. "I've mended it" and then "Not done yet" does the same on a try with a sample. So does the changed answer in Practice, which shows no tasks and has no ink to measure. It's safe, but should the page ask whether she drew the ink?
5. **"If your dropper differs, measure in milliliters" doesn't put a ticked recipe right.** The samples were drawn with that dropper, and are still taken off at 20 drops to the milliliter. With one that gives 15, the 87 drops above are 5.8 ml, and the page takes off 4.35.

The limits that the owner has settled in tickets aren't raised again: answers that contradict each other, bad strokes from a topped-up sample, what a dipped pen takes, dropped trials, and typed milliliters that aren't kept.
