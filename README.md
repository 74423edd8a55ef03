# Arch of Snow Blocks

This is a puzzle about why arches stand. Three roped climbers have a pile of sawn snow wedges and a crevasse in their way. You order and flip the wedges until they make an arch that lands on the far ledge, and then send the climbers over. An orange thrust line shows the path by which weight presses through the blocks. If it can't stay inside the snow, the arch hinges open, and the more snow it has to spare, the more stars you earn.

## Running it

The game is a web page of HTML and SVG. It's written in Stet, whose pages are experimental, and it needs Node 22.15 or later to serve it.

    stet run --watch

Open http://127.0.0.1:8080. You're at The Doorstep, where the wedges C, D and A are laid already. Click B and then E in the pile, and press Send the climbers. Once they're over, you have three stars, and the page says:

> At its tightest, the line had 135 mm of snow to spare.

Route lists the eight charted crevasses, and after those come as many more as you like, each made from its number. Click a block or its card to flip it, and drag it to move it. Drag along the chart to replay a crossing. If you're stuck, try Swap leader, Hint or Nudge. `?` opens the help, which lists the keys.

## What's proved and what's only tested

Each rule is given once below, under the way that it's checked. Those in bold must always hold.

The proofs are about the calculations behind the page, for every pile, order and party. Three things are only tested, even where a rule is proved:

- Each control runs the right calculation on the right arch, leader and guide, and the answer is drawn, worded and stored as it was given.
- The joints, the weights, the gap and the snow to spare are measured rightly. The proofs take those figures as given.
- A calculation always ends with an answer, and doesn't panic.

A sum or an index that isn't proved is guarded, so it would panic and not wrap. In game, scenery, uncharted, panel and route, it's proved that even the largest crevasse number overflows nothing.

The tests compare the calculations with plain models that use none of the page's code, and they play the page itself: at random, in two tabs at once, and with its storage full. They use Chromium and its simulated fingers. No other browser, real phone or screen reader has been tried, and the nudge's real worker has been tried only by hand.

### Building an arch

These rules are proved:

- **Each block is used at most once,** and the arch is made of just the wedges that were laid, in their order.
- Adding, moving, flipping or taking out a wedge does that to it alone.
- An arch can be crossed just when it has landed. That's when its angles add up to the far ledge's, no block doubles back, and the gap is at most 25 cm. The Bend and Gap checks go by the same rule.
- A hint keeps as much of the start of your arch as matches the guide's, lays the guide's next wedge, and gives away no more.

These are only tested:

- Each crevasse has a guide's arch, which stands in the order that the climbers start with. An uncharted one is checked for that as it's made.
- A mouse picks a block up by moving it, and a finger by resting on it.
- **A block that's put down where it was picked up changes nothing.** That means within 6 px of the press, whichever part of it is held.
- A wedge that's still in hand when you go to another crevasse is left behind.
- Each thing that you do to a wedge is one change, and so is Clear, a hint, a swap, Best arch or a nudge's Do it. A change is saved, it calls the climbers back, and Undo reverses it.
- Undo goes back any number of changes, as far as your arrival at the crevasse, the last reload or another tab's change.
- Only the keys for Undo and Redo repeat when they're held. Only the first of several quick clicks counts on Nudge or on the button to send.

### Crossing

The blocks are rigid, and can't pull on each other, slide or be crushed. The far ledge is cut or packed to meet the arch, and neither ledge gives. That's the classic model of a masonry arch, and it says nothing about whether real snow is safe.

These rules are proved. A search proposes each line and each set of hinges, and a proved check is run on them at every position. If that check failed, the page would panic and give no verdict.

- **The arch stands only if the page finds a thrust line through every joint, at each tested position of the climbers.** The positions are 5 cm apart, from when all three are on the near ledge until all three are on the far one.
- An arch falls only at the first of those positions where no line whatever fits, so never because the search missed one.
- A collapse blames four different corners of the joints, and no line can stay in the snow at all four.

These are only tested:

- The verdicts agree with the plain model, down to the position at which an arch falls. Of the 64,884 arches that land on the map, `stet test` crosses a sample behind each leader, and slow/every-arch.sh crosses them all.
- Of the lines that fit, the one that's drawn keeps farthest from the joints' ends, to within 2 mm or so. It's drawn straight from joint to joint.
- **A collapse is shown at the joints that the calculation blamed.** Its hinges are the only dots in the picture, and the line that came nearest to fitting is dashed.
- The arch folds at those four hinges and nowhere else. Each keeps opening, until the fastest has turned by 20° or one would start to shut again. The rope stays out of the blocks meanwhile, and the fall after that is just for show.

### Leaders

These rules are proved:

- **Whoever leads, the same three climbers cross, each once** and with their own weight. Nothing else about the crevasse changes.
- A swap sends the leader to the back of the rope, and the other two move up.

These are only tested:

- **They cross in the order that the heading and the picture show,** each in their own clothes and pack. The heading lists the weights with the leader first, and is marked for a screen reader to announce.
- Each crevasse starts with the yellow jacket in front, and a swap works whether or not the arch lands.
- Changing the wedges leaves the leader alone, and so do Clear, Hint and Do it. So the guide's arch may earn fewer than three stars behind another leader.

### Stars and best arches

These rules are proved:

- A crossing's margin is the least snow to spare at any tested position, and a collapse has none.
- Any crossing earns a star. Two take two fifths of the guide's margin, and three take four fifths.
- Recording a first or a better crossing keeps its margin, stars, arch and leader as the crevasse's one score. So does a tie with an older score that has no arch. Any other crossing changes nothing, and no other crevasse's score is touched.

These are only tested:

- Every finished crossing is recorded, by the margin of its own crevasse's guide in the first order, whoever led. For a crossing that's skipped to its end, it's proved that it's recorded. Hints and nudges cost no stars.
- **Only a better crossing replaces a best arch,** whatever another tab does, and even across a killed browser.
- **A best arch that's sent again earns exactly the score that's kept with it.** So Best arch lays it with its leader in front. That button sends nobody, and is disabled if no arch is kept or both are in place already.

### Nudges

Nudge says how many changes your arch is from one that will do, and marks a wedge. Show me says the change and outlines the arch that it would make, and Do it makes it. An arch will do if, behind the present leader, it would earn more stars than the route shows here. A nudge's change is flipping one wedge, moving one anywhere, taking one out, or adding one anywhere, unflipped.

These rules are proved:

- The count of changes between two arches is never more than the true fewest, and the change that's advised takes exactly one off it. That there is such a change is checked on every call.
- A search goes through a list of arches, and finds the one with the fewest changes that stands with the margin that's asked for. Of several, it takes the one with the most to spare, and then the first as a word, with capitals before the small letters that stand for flipped wedges.

These are only tested:

- **A nudge's count is the true fewest,** and doing as it says that many times gives an arch that will do. This rests on the list having every arch that lands, and on the aim staying the nearest along the way.
- Of the changes that would help, it picks one for the earliest letter. Adding or moving comes before flipping, taking out comes last, and of several places it picks the first from the near ledge.
- If the laid arch will do, the nudge says so and offers nothing more. If none will behind this leader, it says to swap.
- **A nudge never speaks of an earlier arch, leader, score or crevasse.** It starts again when the arch, the leader or the stars change in any tab, and in a tab that slept through that, its button does nothing else. While a wedge in hand shows another arch, it waits for the drop.
- **Until Do it, a nudge changes nothing that's saved.**
- It ends when you close it, press Escape, send the climbers, leave, reload or have three stars here. An Escape that closes a dialog or a tooltip, or puts back a wedge, does only that.
- Nudge is disabled with three stars, and while the climbers are walking or falling. Once a crossing is over, it calls them back.
- The search runs in a worker, and following the advice takes no new one. If the worker can't be loaded, the page holds still while it searches.

### Saving

The browser keeps a journal of the latest arch, the latest leader and the score at each crevasse. It's in local storage, where every version of the page finds it. Each save also makes a safe copy, which outlasts a killed browser.

These rules are proved:

- An arch that's saved as a word reads back the same.
- Keeping the latest arch and leader at one crevasse changes no other crevasse's, and no score.
- When the safe copy takes over, its arches and leaders are kept, and each crevasse has the better of the two scores. A tie leaves the copy's best arch.
- Before a control saves an arch, it calls the step that catches up with other tabs. What that step does isn't proved.

These are only tested:

- **Scores, arches and leaders that are five seconds old survive a killed browser.** They may come back a moment after the page opens, which may be at an earlier crevasse. The safe copy takes over only when local storage has fallen behind it.
- Tabs that are at the same crevasse share its arch and its leader.
- **A tab that slept doesn't erase another's arch.** Each control changes the newest saved arch and leader. So Clear, Hint and Best arch still replace that arch, and Undo brings it back.
- A journal may name any crevasse. A number below 1 opens the first, and so does going on from the largest number. A sample of the uncharted ones is tested to stay the same under saved journals.
- Any saved arch is read by skipping whatever isn't a wedge or names one twice. One that has no leader saved with it has the yellow jacket in front.

### The screen

These rules are only tested, by measuring the page in Chromium:

- **No control covers another,** on any screen from 320 px wide and 200 px high. Each can be reached, the panel's sentences can be read whole, and the picture is at least 100 px high. Where that can't all fit, the page scrolls.
- A hint's toast lies over the picture, and the notice of a failed save has a row at the foot of the page.
- At 844 by 390 and 390 by 844, the arch, every card, both checks, Swap leader and the button to send are in sight together. On a phone, Swap leader takes no height, since it's beside the crevasse's name or at the left of the picture.
- A short screen that's at least 480 px wide has the panel beside the picture, and a narrower one has it below the cards.
- The view pulls back to keep every block and a nudge's outline in sight, until the arch falls. It holds still while a block is dragged, and makes room at the drop.
- **The label of every enabled button has a contrast of at least 4.5 to 1,** under the pointer too.

## Limits

The calculation has these limits:

- Positions between the tested ones aren't tried. On the map, 143 of the 6,502 arches that stand in the first order would fall where a climber steps onto a joint.
- The snow to spare is searched for in whole millimeters, and can come out 3 or 4 mm short.
- A few collapses fold by less than 1°, or have a hinge where the dashed line is over 2 cm inside the snow.
- At some uncharted crevasses, such as 14, 17 and 29, every arch that lands stands.

The controls and the screen have these:

- A finger that rests on a card and then lifts flips it.
- A block that's held by its very end can change places after 7 px.
- A phone on its side needs from 305 to 405 px of height before the page stops scrolling. Under 480 px wide it needs up to 825 px, so on a short screen the picture and the cards aren't in sight together.
- In a browser that has no CSS anchor positioning, a hint's toast can lie over the tools for its five seconds.
- In forced colors, only the picture and the words show the hinges.

Nudges have these:

- A change other than the one advised may take a new search, which on a desktop is up to a second or two at the largest of the first 1,500 crevasses.
- A nudge waits for as long as the download of its worker stalls.
- It doesn't mention that a swap would be quicker than its changes.
- If a score that was written by hand has more snow than its stars call for, a nudge can lead to a crossing that earns more stars and still doesn't replace it.

Saving has these:

- A journal that can't be read opens as a new game, unannounced.
- Once the notice of a failed save is dismissed, it isn't repeated while saves keep failing.
- A reload opens the crevasse that any tab went to last.
- Two tabs that save within a few milliseconds can lose one change.
- After a killed browser, a change that's made in the moment before the journal comes back is dropped, unless it's a better score.
- A version of the page that has no Swap leader drops every saved leader when it saves, whether it's a rollback or an old tab.

## The code

    stet test --scripts  # runs the tests and the scripts in test/, some of them in Chromium
    stet prove           # proves the claims
    stet release         # writes the site to site/dist

The program and its tests are in site/src. A calculation's own tests are in the .tests file that has its name, and the last column names those that open the page.

| Subject | Code (.stet) | Page tests (.tests) |
|-|-|-|
| Building an arch | layout, arch, crevasse, game, plan, bench, blocks | building, hints, undo |
| Dragging | drag | drag |
| Crossing | thrust, statics, balance, crossing, attempt, panel, words, replay | attempt, replay |
| A collapse | fall, wreck | wreck |
| Leaders | lineup | leader |
| Stars and best arches | journal | scoring, best |
| Nudges | changes, shortest, landings, scout, nudge, nudge_controls | nudge, nudge_controls |
| The crevasses | charted, uncharted, route | route |
| Saving | journal, saving | saving, tabs, asleep |
| The picture and the screen | app, scene, scenery, spot, forces, walk, party, climbers | scene, climbers, sight |
| The keys and the help | tools, help | tools, help |

The page tests share helpers.tests. plain.tests, plain_changes.tests and play.tests hold the models, and survey.tests compares whole crossings with the first of those. The models and the spec functions repeat the code on purpose, so that one slip can't change both. Keep them apart from it.

site/style.css has the colors and the page's three layouts, and its top names every screen size that the styles go by. A .css file in site/src styles only the views in the .stet file of its name.

The scripts in test/ drive the built site in a real Chromium. layout.mjs measures eleven states of the page at 98 sizes, contrast.mjs measures the buttons' colors in those states, and killed.mjs kills the browser five seconds after play.

slow/every-arch.sh takes about 8 minutes, so run it by hand after changing the calculation, the crevasses or the fold. It runs the tests that have "sample" in their titles, with their limits raised.

The page uses Stet's look, sortable, undo, dialog, shortcuts, toasts, notices, tooltips and icons. It leaves out extra/zoomable, since the view fits the arch by itself and a drag there moves a block.
