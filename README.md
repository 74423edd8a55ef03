# Arch of Snow Blocks

Three roped climbers have a pile of sawn snow wedges and a crevasse in their way. Chain the wedges into an arch, send the climbers over, and watch the thrust line shift inside the snow. If it can't stay inside, the arch hinges open.

It's a web page of HTML and SVG, written in Stet, whose pages are experimental. It has been tried only in Chromium.

    stet run --watch    # serves it at http://127.0.0.1:8080, and needs Node 22.15 or later
    stet test           # runs the tests, some of them in Chromium
    stet prove          # proves the claims
    stet release        # writes the site to site/dist

## Playing

1. **Land the arch.** Click a wedge in the pile to add it. Click a block or its card to flip it, and drag it to move it. The angles have to add up to the far ledge's, and the arch has to end in the ring.
2. **Send the climbers.** The orange line is the path by which weight presses through the blocks.
3. **Look back.** Drag along the chart to replay the crossing. After a collapse, the four hinges are marked.

There are eight charted crevasses, and after them as many more as you like, each made from its number. Your arches and best crossings are kept in the browser. `?` lists the keys.

## The rules

- **Each block is used at most once.**
- **The arch stands only if the page finds a thrust line through every joint, at each tested position of the climbers.** A position is tested every 5 cm, from when all three are on the near ledge until all three are on the far one.
- **A collapse is shown at the joints that the calculation blamed.**

The brief leaves the rest open, and these were decided here.

- The blocks are rigid, and can't pull on each other, slide or be crushed. The ledges never give. That's the classic model of a masonry arch, and it says nothing about whether real snow is safe.
- An arch lands when its last face is parallel to the far ledge's, within 25 cm of it, and no block doubles back. The ledge is then cut or packed to meet it.
- Many lines may fit. The one that's drawn keeps farthest from the joints' ends, to within 2 mm or so, and is drawn straight from one joint to the next.
- Each crevasse has a guide's arch, which is known to stand. Any crossing earns a star. Two take two fifths of the snow that the guide's arch has to spare, and three take four fifths.
- A hint keeps as much of the start of your arch as matches the guide's, and lays the guide's next wedge. It costs no stars.

## What's proved

These hold for every pile, order and party, whenever the calculation returns. They're about the joints and weights as it has them, in whole millimeters and kilograms.

- No wedge is in the player's order twice, and the arch is made of just the wedges in that order.
- If a crossing stands, it has a line for every tested position, and each line passes through every joint, pressing it shut. The positions are 5 cm apart, and go on until the last climber is over.
- If a crossing fails, it names four corners of the arch's joints, and **no thrust line whatever** passes through all of those joints with the climbers where they then are. There's a line for every position before that one. So an arch never falls because the search missed a line.
- There's a crossing only for an arch that has landed. Measuring the gap and finding a block that doubles back are only tested.
- A worse crossing never replaces a better one in the journal.

A search proposes each line and each set of hinges, and a proved check is run on them at every position. That the search always ends with an answer that passes the check is only tested.

## What's only tested

- **Turning wedges into joints and weights,** which uses floating point. It's compared with figures worked out by hand.
- **The verdicts as a whole.** They agree with trying every four hinges, and with the known least thickness of a half circle. At the first three crevasses, the counts of arches that land and stand match those of a separate program, which isn't kept here.
- **The snow to spare, and the stars that come from it.**
- **That there's a way across** each charted crevasse. An uncharted one is checked as it's made.
- **Everything that's drawn or said.** Tests read back the line, the blocks, the climbers, the chart and the hinges' marks, and check that the arch folds at the blamed corners and nowhere else. After that fold, the tumbling blocks and the swinging rope are just for show.
- **Clicking, dragging, the keys, Undo and saving.**

## The code

It's all in site/src.

| Part | Files |
|-|-|
| The rules | layout (the order of the wedges), arch (their shape), thrust (the search), statics (the checks), balance (one position), crossing (every position), crevasse (landing) and journal (scores) |
| The puzzles | charted and uncharted |
| Where things are drawn | spot, walk and fall |
| The state | game, plan (a drag that's under way) and attempt (a crossing that's being played) |
| The picture | scene, scenery, blocks, forces, wreck, party and climbers |
| The controls | app, bench, panel, replay, tools, route, help and words |

The page uses Stet's look, sortable, undo, dialog, shortcuts, toasts, tooltips and icons. It leaves out extra/zoomable, since the view fits the arch by itself and a drag there moves a block.
