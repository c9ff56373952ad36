# Tuning Ink to Paper

A troubleshooter for an apprentice in a Turkish calligraphy studio, whose strokes have gone wrong and who can't tell whether it's the ink, the reed pen or the coated paper. It's one web page, with no server.

Write a test stroke, and choose the drawn one that's most like it. The page has you change one thing and write again. If the ink is at fault, it closes in on the right mix in a small dish, drop by drop. It ends with the pair of strokes that shows each fault, and a remedy or a recipe that's scaled to your inkwell.

- **My desk** is for real ink. You may need a dropper, a dish, water or thick stock ink, and the loan of a good pen and paper. Your trials are saved in the browser.
- **Practice** hides a fault in a make-believe desk and writes the strokes for you, so you can try the page with no ink at all.
- **Look again**, in the notebook, changes an earlier answer. **Mix it afresh** is for a sample that was spilled or miscounted.

It's written in Stet, whose pages are experimental. It has been tried only in Chromium.

    stet run --watch    # serves it at http://127.0.0.1:8080, and needs Node 22.15 or later
    stet test           # runs the tests, some of them in Chromium
    stet prove          # proves the claims
    stet release        # writes the site to site/dist

## The rules, and what's proved

1. **Each trial after the first differs from an earlier one in exactly one respect:** the ink's proportions, the pen or the paper. That's proved of every notebook, and of every step that the page plans. A saved notebook that breaks this rule or the next isn't loaded.
2. **Drops are counted exactly.** It's proved that each sample is either fresh, or the one before it plus the drops that were poured, and that it gets thicker only by adding ink (from the inkwell or the bottle) or by starting afresh. Once a count is lost or an answer is changed, the old sample is never used again.
3. **The inkwell isn't altered before a sample succeeds.** A trial can only pour into the dish, and it's proved that a recipe can only be made from a sample that's recorded as clean. That the page's sentences say the same is tested.

These are proved too:

- Nothing is blamed without a bad stroke and a clean one that differ in that thing alone, and nothing is cleared unless a clean stroke was written with it.
- The page gives up on an ink only if no stroke was clean, and the last was with a borrowed pen and paper.
- A recipe has the sample's proportions, rounded down by less than a drop. If you say what the inkwell holds, it never overflows that, and pours off no more ink than it must.
- Planning the next step never panics.

## What's only tested

- **That the trials end, and find the fault.** They end for generated sequences of answers. On the make-believe desk they find exactly what was hidden, for every combination of its pen and paper faults with 45 strengths of ink. Ink that only needs mixing takes nine trials at most, and the worst case of three faults takes 23.
- **All that's shown:** the instructions, the drawn drops, the chart, the notebook, the choice of remedy, and the reading and printing of milliliters. So are reloads, two tabs at once, and a narrow phone.

## What's neither

- Which marks point to which faults, and the remedies, are general craft lore that no calligrapher has reviewed. The make-believe desk rests on the same beliefs.
- The page trusts that what you borrow is good, and that all drops are the same size, at 20 to the milliliter. It doesn't count the ink that a stroke takes from the dish.
- Drawing a few drops from the inkwell doesn't count as altering it, since that leaves its mix as it was.
- It tries up to two parts of water or stock to one of ink, and scales recipes for 2 to 1,000 ml.

## The code

Everything is in site/src.

| | |
|-|-|
| rules/ | The rules and their claims, with no vars or views. Start with notebook.stet, and then plan.stet. |
| words/ | Turns steps, findings and recipes into sentences. |
| drawing/ | Sweeps a broad nib through the letter nun, and spoils it in eight ways. |
| desk.stet | The state, and saving it. |
| app.stet, views/ | The page. |

It uses Stet's look, tabs, dialog, icons and data table. It leaves out extra/undo, because going back to an earlier state would pretend that poured drops had left the dish, and toasts, because the one notice has to stay until it's read.
