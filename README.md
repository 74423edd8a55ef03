# Arch of Snow Blocks

Three roped climbers have a pile of sawn snow wedges and a crevasse in their way. Chain the wedges into an arch, send the climbers over, and watch the thrust line shift inside the snow. If it can't stay inside, the arch hinges open.

It's a web page of HTML and SVG, written in Stet, whose pages are experimental. It has been tried only in Chromium.

    stet run --watch    # serves it at http://127.0.0.1:8080, and needs Node 22.15 or later
    stet test           # runs the tests, some of them in Chromium
    stet prove          # proves the claims
    slow/every-arch.sh  # tests every arch that lands on the map, in a few minutes
    stet release        # writes the site to site/dist

## Open questions

The brief doesn't settle these. Each says what the page does today, and what it could do.

1. **Should the arch that earned a best score be kept?** Only the score and the latest arch are. So an arch that you improve for the worse, clear or replace by a hint is lost once you leave the crevasse or reload. The journal could keep its word with the score, and offer it back.
2. **Should a position also be tested wherever a climber steps onto a joint?** On the map, 143 of the 6,502 arches that stand have no line at such a place, between two tested positions. FDACBE at crevasse 2 is one. Testing there would turn some crossings that have earned a star into collapses.
3. **Should a collapse always be seen to fold?** Of the 58,382 on the map, 270 fold by less than 1° before the blocks fall, such as ADIHebCGF at crevasse 8. In 431, such as AFBHDgE at crevasse 5, the dashed line is over 2 cm inside the snow at one of the hinges. Their hinges are rightly blamed, but another four might be too, and the page could look for those that show best.
4. **Should every uncharted crevasse have an arch that falls?** At 14, 17 and 29, every arch that lands stands. Throwing those away would change crevasses that journals have been saved at.
5. **Should blocks be able to slide, or be crushed?** They can't, so a line may press at any slant and with any force. On the map, the line of an arch that stands presses on a joint at up to 43° from square, which takes a friction of 0.93, and pushes the ledges apart by up to 1.3 tonnes. A limit would be a second way to fall, which the brief doesn't have.
6. **Should the journal outlast a crash?** It's in local storage, where a browser that's killed can lose the last minute, and two tabs that save within a few milliseconds can lose one change. `storage.records` wouldn't, but saved journals would have to be moved there.
7. **Should the snow to spare be measured more finely?** The search rounds to whole millimeters, and has come out 3.9 mm short on a made-up arch, though under 3 mm on each one that was tried from the game. A finer search would shift the stars' thresholds, and change some uncharted crevasses.

## Playing

1. **Land the arch.** Click a wedge in the pile to add it. Click a block or its card to flip it, and drag it to move it. The angles have to add up to the far ledge's, and the arch has to end in the ring.
2. **Send the climbers.** The orange line is the path by which weight presses through the blocks.
3. **Look back.** Drag along the chart to replay the crossing. After a collapse, the four hinges are marked by red dots, and the line that came nearest to fitting is dashed.

There are eight charted crevasses, and after them as many more as you like, each made from its number. The browser keeps your latest arch and your best score at each, and tabs that are at the same crevasse share its arch. Undo goes back as far as your arrival at the crevasse, the last reload or another tab's change. `?` lists the keys, of which only Undo and Redo repeat when they're held.

## The rules

- **Each block is used at most once.**
- **The arch stands only if the page finds a thrust line through every joint, at each tested position of the climbers.** A position is tested every 5 cm, from when all three are on the near ledge until all three are on the far one.
- **A collapse is shown at the joints that the calculation blamed.**

The brief leaves the rest open, and these were decided here.

- The blocks are rigid, and can't pull on each other, slide or be crushed. The ledges never give. That's the classic model of a masonry arch, and it says nothing about whether real snow is safe.
- An arch lands when its last face is parallel to the far ledge's, within 25 cm of it, and no block doubles back. The ledge is then cut or packed to meet it.
- Many lines may fit. The one that's drawn keeps farthest from the joints' ends, to within 2 mm or so, and is drawn straight from one joint to the next.
- A collapse folds at its four hinges, each opening all the time, until the fastest has turned by 20°. It stops sooner if a hinge would start to shut again, so a few folds are too slight to see, though their hinges are marked like any other.
- Each crevasse has a guide's arch, which is known to stand. Any crossing earns a star. Two take two fifths of the snow that the guide's arch has to spare, and three take four fifths.
- A hint keeps as much of the start of your arch as matches the guide's, and lays the guide's next wedge. It costs no stars.
- A wedge that's still in hand when you go to another crevasse is left behind.
- A saved journal may name any crevasse. A number below 1 opens the first, and so does going on from the largest number that there is.

## What's proved

These hold for every pile, order and party, whenever the calculation returns. They're about the joints and weights as it has them, in whole millimeters and kilograms.

**Building**

- No wedge is in the player's order twice, and the arch is made of just the wedges in that order.
- Adding, moving, flipping or taking out a wedge does that to it alone. The others keep their order, and stay the same way up.
- A hint keeps all of the start that matches the guide's arch, lays the guide's next wedge, and gives away no more.
- An arch that's written as a word, to be saved, reads back the same.

**Crossing**

- There's a crossing just when the arch has landed: its angles add up to the far ledge's, the top of each joint is farther across than the last, and the gap is at most 25 cm. The Bend and Gap checks are met by that same rule. Measuring the gap is only tested.
- If a crossing stands, it has a line for every tested position, and each line passes through every joint, pressing it shut. The positions are 5 cm apart, and go on until the last climber is over.
- If a crossing fails, it names four different corners of the arch's joints, in order from the near ledge. With the climbers where they then are, **no thrust line whatever** stays in the snow at those four corners, so it's those ends of the joints that are to blame. There's a line for every position before that one. So an arch never falls because the search missed a line.

**Scoring**

- A crossing's margin is the least of those at its positions, and a collapse has none. Measuring each of those is only tested.
- The stars are those that the rule above gives, for a margin and the guide's. That the page passes in the right two is only tested.
- The journal keeps a first or a better crossing with its margin and its stars, and changes nothing else. A worse crossing never replaces a better one.

No sum with a crevasse's number overflows in game, scenery, uncharted, panel or route. The number also passes through app, scene, plan and journal, where that's only tested.

## What's checked as it runs

- A search proposes each line and each set of hinges, and a proved check is run on them at every position. If that check failed, the page would panic and give no verdict.
- An uncharted crevasse is crossed by its guide's arch as it's made, and is thrown away unless that stands.
- Sums and indexes in the other files are guarded wherever they aren't proved, so they'd panic and not wrap.

That both of those searches always end with an answer is only tested.

## What's only tested

site/src/plain.tests works out the same arches in a second way, in floating point and with none of the page's code. It finds 64,884 that land at the charted crevasses, of which 6,502 stand. `stet test` checks that they all land, and crosses every one at the first three crevasses and about 150 at each of the rest. slow/every-arch.sh crosses them all.

- **Turning wedges into joints and weights, and measuring the gap,** which use floating point. They're compared with that model, and with figures worked out by hand.
- **The verdicts as a whole.** They agree with the model on those arches and on generated ones, down to the position at which each falls. They also agree with trying every four hinges, and with the known least thickness of a half circle.
- **The snow to spare.** At each position on the map it's less than 3 mm below the model's best, and less than 1 mm above. A generated arch is allowed more below where its line runs almost along a joint, which magnifies the rounding. That never affects whether it stands.
- **That there's a way across** each charted crevasse, and that a sample of the uncharted ones haven't changed under saved journals.
- **The fold.** Each of those collapses opens at all four blamed corners and nowhere else, and no blamed joint turns back. After that fold, the tumbling blocks and the swinging rope are just for show.
- **Everything else that's drawn or said.** Tests read back the line, the blocks, the climbers, the chart and the hinges' marks, which are the only dots in a collapse. After every event in a test, the crossing that's shown has to be of the arch that's shown.
- **Clicking, dragging by mouse and by finger, the keys, Undo and saving.** After every event in a test, the arch that's shown has to be the one that's saved. The tests include random play against a model, two tabs at once, held keys, leaving with a wedge in hand, full storage, and journals that were written by hand. The fingers are Chromium's simulated ones, and not a real phone's.

## The code

It's all in site/src.

| Part | Files |
|-|-|
| The rules | layout (the order of the wedges), arch (their shape), thrust (the search), statics (the checks), balance (one position), crossing (every position), crevasse (landing) and journal (scores) |
| The puzzles | charted and uncharted |
| Where things are drawn | spot, walk and fall |
| The state | game, plan (a drag that's under way) and attempt (a crossing that's being played) |
| The picture | scene, scenery, blocks, forces, wreck, party and climbers |
| The controls | app, bench, panel, replay, tools, route, help and words |

The page uses Stet's look, sortable, undo, dialog, shortcuts, toasts, tooltips and icons. It leaves out extra/zoomable, since the view fits the arch by itself and a drag there moves a block.
