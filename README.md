# Arch of Snow Blocks

Three roped climbers have a pile of sawn snow wedges and a crevasse in their way. Chain the wedges into an arch, send the climbers over, and watch the thrust line shift inside the snow. If it can't stay inside, the arch hinges open.

It's a web page of HTML and SVG, written in Stet, whose pages are experimental. It has been tried only in Chromium.

    stet run --watch     # serves it at http://127.0.0.1:8080, and needs Node 22.15 or later
    stet test --scripts  # runs the tests and the scripts in test/, some of them in Chromium
    stet prove           # proves the claims
    slow/every-arch.sh   # tests every arch that lands on the map behind each leader, in about 8 minutes
    stet release         # writes the site to site/dist

## Playing

1. **Land the arch.** Click a wedge in the pile to add it. Click a block or its card to flip it, and drag it to move it. The angles have to add up to the far ledge's, and the arch has to end in the ring.
2. **Send the climbers.** The orange line is the path by which weight presses through the blocks.
3. **Look back.** Drag along the chart to replay the crossing. After a collapse, the four hinges are marked by red dots, and the line that came nearest to fitting is dashed.
4. **Swap the leader,** since it matters where the heaviest walks. Swap leader sends the first climber to the back of the rope, and the other two move up.
5. **Ask for a nudge,** if you're stuck. Nudge says how many changes your own arch is from a crossing, or from another star, and marks a wedge. Show me says the change and outlines the arch that it would make, and Do it makes it.

There are eight charted crevasses, and after them as many more as you like, each made from its number. At each, the browser keeps your latest arch and leader, and your best score with the arch and the leader that earned it, which Best arch brings back. Tabs that are at the same crevasse share its arch and its leader. Undo goes back as far as your arrival at the crevasse, the last reload or another tab's change, however many changes that takes. `?` lists the keys, of which only Undo and Redo repeat when they're held.

## The rules

- **Each block is used at most once.**
- **The arch stands only if the page finds a thrust line through every joint, at each tested position of the climbers.** A position is tested every 5 cm, from when all three are on the near ledge until all three are on the far one.
- **A collapse is shown at the joints that the calculation blamed.**
- **The same three climbers cross, each once, in the order that the heading and the picture show.**
- **With the order that a crevasse starts with, every verdict and margin is what it was before leaders could be swapped.**
- **An arch that the page kept as best, sent again, earns exactly the score that's kept with it.** So it's kept with its leader, whom Best arch puts in front. Every finished crossing is scored, by its own crevasse's guide.
- **Only a better crossing replaces a best arch,** whatever is done in this tab or another, and even across a killed browser.
- **Scores, best arches, latest arches and leaders that are five seconds old survive a killed browser.** They may come back a moment after the page opens, and it may open at an earlier crevasse.
- **A tab that slept doesn't erase another's arch.** Each control changes the newest saved arch and leader, as it would in a tab that was awake. So Clear, Hint and Best arch still replace that arch, and Undo brings it back.
- **A block that's put down where it was picked up changes nothing.**
- **No control covers another,** on any screen from 320 px wide and 200 px high. Each can be reached, the panel's sentences can be read whole, and the picture is at least 100 px high. Where that can't all fit, the page scrolls.
- **The label of every enabled button has a contrast of at least 4.5 to 1,** under the pointer too.
- **A nudge's count is the true fewest.** Doing as it says that many times gives an arch that, sent, earns more stars here.
- **A nudge never speaks of an earlier arch, leader, score or crevasse.**
- **Until Do it, a nudge changes nothing that's saved.**

The brief leaves the rest open, and these were decided here.

- The blocks are rigid, and can't pull on each other, slide or be crushed. The ledges never give. That's the classic model of a masonry arch, and it says nothing about whether real snow is safe.
- An arch lands when its last face is parallel to the far ledge's, within 25 cm of it, and no block doubles back. The ledge is then cut or packed to meet it.
- Many lines may fit. The one that's drawn keeps farthest from the joints' ends, to within 2 mm or so, and is drawn straight from one joint to the next.
- A collapse folds at its four hinges, each opening all the time, until the fastest has turned by 20°. It stops sooner if a hinge would start to shut again, so a few folds are too slight to see, though their hinges are marked like any other.
- Each crevasse has a guide's arch, which is known to stand with the order that the crevasse starts with. Any crossing earns a star. Two take two fifths of the snow that the guide's arch has to spare in that order, and three take four fifths, whoever leads.
- A hint keeps as much of the start of your arch as matches the guide's, and lays the guide's next wedge. It costs no stars.
- A first or a better crossing is kept with its arch, flips included, and its leader. A crevasse has one score, whoever led. A tie, a worse crossing or a collapse changes none of that.
- A score from an older journal has no arch until a crossing ties or beats it, and then has that crossing's arch, leader and stars. A kept arch that was written by hand is read as a latest arch is, skipping whatever isn't a wedge or names one twice.
- Best arch is one change like any other: it's saved, it calls the climbers back, and Undo reverses it. It sends nobody, and is disabled when no arch is kept or that arch is already laid with its leader in front.
- The view pulls back to keep every block and a nudge's outline on the screen, and clear of the heading and the cards, until the arch falls. It holds still while a block is dragged in the picture, and makes room at the drop.
- At 844 by 390 and 390 by 844, the arch, every card, both checks, Swap leader and the button to send are in sight together. A short screen that's at least 480 px wide has the panel beside the picture, and a narrower one has it below the cards.
- A hint's toast lies over the picture, and the notice of a failed save has a row at the foot of the page, so that neither covers a button.
- A finger picks a block up by resting on it, and a mouse by moving it. It stays in its place while the pointer is within 6 px of where it was pressed, whichever part of it is held.
- A wedge that's still in hand when you go to another crevasse is left behind.
- The journal is in local storage, where older versions of the page kept it and still find it. Each save also makes a copy that outlasts a killed browser, and that copy is used only when local storage has fallen behind it.
- A saved journal may name any crevasse. A number below 1 opens the first, and so does going on from the largest number that there is.

### Leaders

- A swap works at every crevasse, whether or not the arch lands. It's saved, it calls the climbers back, and Undo reverses it. Three swaps bring back the first order.
- Each climber keeps their own weight, clothes and pack, and the rope keeps its length. The heading lists the weights with the leader first, and a screen reader hears it change.
- Each crevasse starts with the yellow jacket in front, and so does every arch and best arch in an older journal.
- Laying, moving, flipping and taking out wedges leave the leader alone, and so do Clear, Hint and Do it. So the hints lead to the guide's arch, which may earn fewer than three stars behind another leader.
- On a phone the button takes no height, since the row of tools is full. It's beside the crevasse's name, or on a phone on its side at the left of the picture, where no block goes.

### Nudges

- A change is flipping one wedge, moving one to any place, taking one out, or adding one from the pile at any place, unflipped. An arch will do if, sent behind the present leader, it would earn more stars than the route shows here. A swap isn't one of a nudge's changes.
- A nudge aims at the arch that will do and takes the fewest changes. Of several, it takes the one with the most snow to spare, and then the first as a word, with all capitals before small letters.
- Of the changes that bring that arch one nearer, it picks one for the wedge with the earliest letter. Adding or moving comes before flipping, taking out comes last, and of several places it picks the first from the near ledge.
- Do it is one change like any other. If the laid arch will do already, the nudge says so and offers nothing more. Nudges cost no stars.
- If no arch will do behind this leader, as for the third star at crevasse 6239 behind the red jacket, the nudge says to swap. The guide's arch always does in the first order.
- A nudge stays on, and starts again from its count whenever the arch, the leader or the stars here change, in any tab. In a tab that slept through such a change, its button does only that.
- It ends when you close it, press Escape, send the climbers, leave the crevasse or reload, or when there are three stars here. An Escape that closes a dialog or a tooltip, or puts back a wedge that's in hand, does only that.
- While a wedge in hand makes another arch in the picture, a nudge waits for the drop.
- Nudge is disabled with three stars here, and while the climbers are walking or falling. Once a crossing is over, it calls them back.
- The search runs in a worker, and following its advice takes no new one. If the worker can't be loaded, the page holds still while it searches.
- The second click of a double click on its button is ignored, as it is on the button to send.

## Limits

- Positions between the tested ones aren't tried. On the map, 143 of the 6,502 arches that stand in the first order would fall where a climber steps onto a joint.
- A few collapses fold by less than 1°, or have a hinge where the dashed line is over 2 cm inside the snow.
- At some uncharted crevasses, such as 14, 17 and 29, every arch that lands stands.
- Blocks never slide or crush, however hard or aslant the line presses.
- The page scrolls on a screen that's too short for it. A phone on its side needs from 305 to 405 px of height, by its width and by what the panel says. Under 480 px wide it needs up to 825 px, so on a short screen the picture and the cards aren't in sight together.
- In a browser that has no CSS anchor positioning, a hint's toast can lie over the tools for its five seconds.
- In forced colors, only the picture and the words show the hinges.
- A journal that can't be read opens as a new game, unannounced.
- Once the notice of a failed save is dismissed, it isn't repeated while saves keep failing.
- A reload opens the crevasse that any tab went to last.
- Two tabs that save within a few milliseconds can lose one change.
- After a killed browser, a change that's made in the moment before the journal comes back is dropped, unless it's a better score.
- A rollback to the page from before leaders could be swapped drops them all when it saves, those of the best arches too. So can a tab that still has that page.
- The snow to spare is searched for in whole millimeters, and can come out 3 or 4 mm short.
- Any other change than the one advised may take a new search. On a desktop that's up to a second or two at the largest of the first 1,500 crevasses, and it hasn't been timed on a real phone.
- A nudge waits for as long as the download of its worker stalls.
- A nudge doesn't mention that a swap would be quicker than its changes.
- A nudge goes by the stars that the route shows. If a score that was written by hand has more snow than its stars call for, a crossing with less can earn more stars and still not replace it.

## What's proved

The proofs are about the calculations behind the page, for every pile, order and party. Three things are only tested, for all of the rules below:

- **The page around them.** That means that each control runs the right calculation on the right arch, leader and guide, and that the answer is drawn, worded and stored as it was given.
- **The measuring.** The proofs take as given where the joints are, what the blocks weigh, the gap to the far ledge, and the snow to spare at each position.
- **That there's always an answer.** The proofs don't rule out a calculation that panics or never ends.

**Building**

- No wedge is laid twice, and the arch is made of just the wedges that were laid, in their order.
- Adding, moving, flipping or taking out a wedge does that to it alone. The others keep their order, and stay the same way up.
- A hint keeps all of the start that matches the guide's arch, lays the guide's next wedge, and gives away no more.

**Crossing**

- An arch can be crossed just when it has landed: its angles add up to the far ledge's, no block doubles back, and the gap is at most 25 cm. The Bend and Gap checks go by that same rule.
- If an arch stands, then at every tested position a thrust line passes through every joint, pressing it shut. The positions are 5 cm apart, and go on until the last climber is over.
- An arch falls only at the first tested position where **no thrust line whatever** fits, so never because the search missed one.
- A collapse blames four different corners of the joints, in order from the near ledge. No line can stay in the snow at all four.

**Leading**

- Whoever leads, the same three climbers are on the rope, each once and with their own weight, and nothing else about the crevasse changes.
- A swap sends the leader to the back and moves the other two up.
- With the first climber in front, the crevasse is exactly what it would be with no swapping, and so is every crossing.

**Scoring**

- A crossing's margin is the least snow to spare at any tested position. A collapse has no margin.
- Two stars take two fifths of the guide's margin, and three take four fifths.
- Recording a first or a better crossing keeps its arch, leader, margin and stars. So does recording a tie with an old score that has no arch. Any other crossing changes nothing, and no other crevasse's score is touched.
- Skipping to the end of a crossing that stood always sends its margin to be recorded. That watching it to the end does so too is only tested.

**Nudging**

- The count of changes from one arch to another is never more than the true fewest.
- Until the arch that's aimed at is laid, a nudge has a change to advise, and that change takes exactly one off the count. That there is such a change is checked on every call. Which one it picks, of several, is only tested.
- The arch that a search finds does stand, with at least the margin that was asked for.
- A search goes through a list of arches. If any of those has that margin, it finds the one that takes the fewest changes. Of several, it takes the one with the most to spare, and then the first as a word.

So a nudge's count is proved to be the fewest only among the listed arches, at the time of the search. It's only tested that the list has every arch that lands, and that the arch found stays the nearest as you follow the advice.

**Saving**

- An arch that's written as a word, to be saved, reads back the same.
- Keeping the latest arch and leader at one crevasse changes no other crevasse's, and no score.
- When the copy takes over from a journal that has fallen behind, its arches and leaders are kept, and each crevasse has the better of the two scores, with its arch and leader. A tie leaves the copy's best arch. That it takes over at the right time is only tested.
- Before a control saves the latest arch and leader, it calls the step that catches up with other tabs. What that step does isn't proved, so it's only tested that a tab never erases another's arch or score.

A very large crevasse number can't overflow a sum in the files game, scenery, uncharted, panel and route. In the others, that's only tested.

## What's checked as it runs

- A search proposes each line and each set of hinges, and a proved check is run on them at every position. If that check failed, the page would panic and give no verdict.
- An uncharted crevasse is crossed by its guide's arch as it's made, and is thrown away unless that stands.
- Sums and indexes in the other files are guarded wherever they aren't proved, so they'd panic and not wrap.

That both of those searches always end with an answer is only tested.

## What's only tested

site/src/plain.tests works out the same arches in a second way, in floating point and with none of the page's code. It finds 64,884 that land at the charted crevasses, of which 6,502 stand in the first order. `stet test` checks that they all land, and behind each leader it crosses every one at the first three crevasses and about 150 at each of the rest. slow/every-arch.sh crosses them all.

- **Turning wedges into joints and weights, and measuring the gap,** which use floating point. They're compared with that model, and with figures worked out by hand.
- **The verdicts as a whole.** They agree with the model on those arches and on generated ones, down to the position at which each falls. They also agree with trying every four hinges, and with the known least thickness of a half circle.
- **The snow to spare.** At each position on the map it's less than 3 mm below the model's best, and less than 1 mm above. A generated arch is allowed more below where its line runs almost along a joint, which magnifies the rounding. That never affects whether it stands.
- **That there's a way across** each charted crevasse, and that a sample of the uncharted ones haven't changed under saved journals.
- **The fold.** Each of those collapses opens at all four blamed corners and nowhere else, and no blamed joint turns back. The rope stays out of the blocks meanwhile. After that fold, the tumbling blocks and the swinging rope are just for show.
- **What a nudge aims at.** Its list has every arch that lands in that model, on the map and at four crevasses past it. Its counts agree with trying every change between all arches of four wedges, and its aim with crossing every arch that's as near, from a few starts at each of crevasses 1 to 15, and behind the other leaders at five of those. A new search from part of the way finds the aim that the page keeps.
- **What a nudge says and saves.** After every event in a test, an arch that it aims at has to earn more stars here, and the arch that it speaks of has to be the one that's shown. Tests read back its words, marks and outline, end it in each way that there is, and change the arch, the leader and the stars under it from tabs that it does and doesn't hear. No real screen reader has been tried, and the real worker only by hand.
- **Who's shown leading.** Tests read back the heading, and each climber's place, jacket and pack, after each swap. The heading is marked for a screen reader to announce, but no real one has been tried.
- **Everything else that's drawn or said.** Tests read back the line, the blocks, the climbers, the chart and the hinges' marks, which are the only dots in a collapse. After every event in a test, the crossing that's shown has to be of the arch and the order that are shown.
- **What's in sight.** Generated arches are inside the view, and a few extreme ones are measured in Chromium on screens of several shapes. That the letters by a dashed line are easy to read was judged by eye, and tests only check that they're drawn over it.
- **That nothing covers a control, and that labels can be read.** test/layout.mjs measures eleven states of the page at 77 sizes, and test/contrast.mjs each enabled button's colors in those states. A card's handle and cross count as parts of it, and only a dialog's own controls count while it's open.
- **Surviving a killed browser.** test/killed.mjs kills a real Chromium five seconds after play. Other tests take local storage back to drawn points of drawn play, and cross before the copy has come back.
- **The scores that the page saves.** After every event in a test, a finished crossing has to be in the journal with its own crevasse's stars, unless a better one is. Tests end a crossing in each way that there is, and at crevasses 1 to 9 they send kept arches again and compare the scores. At crevasse 2 they do so with a kept leader too.
- **Clicking, dragging by mouse and by finger, the keys, Undo and saving.** After every event in a test, the arch and the leader that are shown have to be those that are saved. The tests include random play against a model, two tabs at once, each control in a tab that slept, held keys, blocks that are put down where they were picked up, 1,001 steps of Undo, leaving with a wedge in hand, full storage, and journals that were written by hand. The fingers are Chromium's simulated ones, and not a real phone's.

## The code

It's all in site/src.

| Part | Files |
|-|-|
| The rules | layout (the order of the wedges), arch (their shape), thrust (the search), statics (the checks), balance (one position), crossing (every position), lineup (who walks where), crevasse (landing) and journal (scores, best arches and leaders) |
| Finding a nudge | changes (counting them, with its proof in shortest), landings (the arches that land) and scout (the nearest that will do) |
| The puzzles | charted and uncharted |
| Where things are drawn | spot, walk and fall |
| The state | game, saving (the journal and its copy), plan (a drag that's under way), attempt (a crossing that's being played) and nudge |
| The picture | scene, scenery, blocks, forces, wreck, party and climbers |
| The controls | app, bench, panel, nudging, replay, tools, route, help and words |

The page uses Stet's look, sortable, undo, dialog, shortcuts, toasts, notices, tooltips and icons. It leaves out extra/zoomable, since the view fits the arch by itself and a drag there moves a block.
