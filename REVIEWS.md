# Reviews

## 2027-01-09, at 16c5180

There are two small bugs. I found no wrong verdict, blamed joint or nudge, and no panic.

### What I tried

- The built page in Chromium: 1,874 random steps in two tabs at once, with keys pressed in the middle of drags. After each step, both tabs showed the saved arch and leader, and no score had gone down.
- Held keys, double clicks, full and blocked storage, a spoiled journal, and the build from before leaders (ac0fb0b), both as an open tab and as a rollback.
- Nudges with the real worker and with none. At crevasse 2641, which has the most arches to search of the first 3,000, one took under a second.
- 6,491 crossings at crevasses 1 to 120, behind each leader, against a model of my own. Verdicts and hinges agreed, allowing 1.5 mm for rounding. The snow to spare was at most 2.4 mm short and 0.6 mm over.
- 137,000 crossings at crevasses 1 to 400 with their folds, looking for a panic or a fold that can't be drawn.
- Eleven screen sizes, from 568 by 320 to 1024 by 768. I tried no real phone, screen reader or other browser.

### Bugs

1. **Undo stops after 1,000 changes, and the earlier arch is lost.**
   - Input: open crevasse 2 with FDACEB laid. Clear the arch, press Swap leader 1,000 times, and press Undo until it's disabled.
   - Right answer: FDACEB, since README.md says that Undo goes back as far as your arrival at the crevasse.
   - What it did: it stopped at the empty arch. It takes a long sitting at one crevasse to get there.
2. **The button on the notice of a failed save can't be read.**
   - Input: open crevasse 2 with FBCAD laid, fill the site's local storage, and add E.
   - Right answer: "Your changes couldn't be saved on this device." has a button whose label can be read, like every other.
   - What it did: "Dismiss" is rgb(11, 21, 48) on rgb(22, 36, 74), a contrast of 1.2 to 1, and looks like a blank blob. It still works.

### For the owner to decide

- **Should best arches survive a rollback?** At crevasse 2, FDACEB earns 6 mm behind the red jacket. Serve ac0fb0b, flip a wedge, and serve this build again. Best arch now puts the yellow jacket in front and collapses, while the score stays 6 mm. README.md gives this limit for an old tab that's left open, but when I tried that, the old tab's saves were refused with a notice and the leaders were kept.
- **Should a journal that can't be read be mentioned?** With one bad value, such as `"leaders":[[4,3]]`, the page opens as a new game and says nothing. The next change replaces the journal, and the scores are left only under `journal.unread`. I got there only by editing it by hand.
- **Should a failed save be mentioned again?** Once that notice is dismissed, a three-star crossing that isn't saved brings no new one. It's saved at the next change after there's room.
- **May rounding cost a star?** At crevasse 4, AbEDFCh behind the green jacket is told that it has 31 mm and that another star takes 32. A line with 32.4 mm exists. That happened to 14 of the 2,494 arches that stood in my sample.
- **May an arch stand that would fall between tested positions?** At crevasse 2, FDABCE earns a star with 1 mm, and no line fits when a climber is exactly on a joint. SPEC.md allows that. At crevasses 1 to 7, in the first order, no such arch has over 2 mm.
- **Should Hint say that its arch is meant for the yellow jacket?** At crevasse 2, behind the red one, every hint leads to 37 mm and two stars. Then Hint is disabled, and nothing says that a swap would earn the third.
- **Is a collapse that doesn't visibly fold good enough?** At crevasse 8, GEHfADICB opens by about 0.01 mm before it drops. Its four hinges are marked. About 1 in 250 collapses on the map open by under 5 mm.
- **Should Send be in sight on a short phone that's upright?** At 375 by 667 and 390 by 664, the page has to be scrolled by up to 115 px to show all of the button, and by up to 144 px after a crossing.
- **Should fast clicks on a nudge count?** README.md says that the second click of a double click is ignored. So are the third and the fourth, so someone who keeps clicking quickly gets no further than Show me.

## 2027-01-09, a second look, at 4a3d492

There are two more bugs, both in the controls. I found no wrong verdict, score or nudge, and no panic. The code hasn't changed since the review above, so its two bugs are still open.

### What I tried

All of it was in the built page in Chromium, with simulated fingers. I tried no real phone, screen reader or other browser.

- 180 nudges from random arches, at 60 uncharted crevasses from 16 to 10,007, for each star and with random leaders. Each count agreed with a search of my own, each of the 778 changes did what its words said, and each last arch earned another star. My model agreed with those margins, allowing for rounding.
- Pressing blocks away from their middles, dragging cards between a phone's wrapped rows, dragging in a scrolled page, and turning the phone during a drag.
- Screens that are shorter or larger than those above, from 427 by 200 to 5120 by 1300, forced colors, a route of 300 stops, and a processor that's six times slower.
- Held Enter, Caps Lock, a Russian layout, keys in the replay slider and during a move by the keys, and double clicks on a button that changes.
- Going back to a cached page, a frozen tab, site data cleared during play, and a killed browser.
- A worker whose file is cut short, wrong, refused or stalled, and 150 quick swaps during a nudge.

### Bugs

1. **Pressing a block near its end, without dragging it anywhere, reorders the arch.**
   - Input: at 390 by 844, open crevasse 2 with FBCADE laid. Rest a finger on block C in the picture, an eighth of its length from the end by B. Lift it after 0.4 s, without moving it.
   - Right answer: FBCADE, as when the finger rests on C's middle. README.md says that a click flips a block and a drag moves it, and this one was put down where it was picked up.
   - What it did: it laid and saved FCBADE. Undo brings the arch back. With a mouse, a click near that end that slips 6 px *away* from B does the same. Of 150 such presses on the guide's arches at five crevasses, 13 moved a block, and some did at each crevasse.
2. **On a short screen on its side, buttons cover the cards and the result can't be read.**
   - Input: at 640 by 280, which is about what a 640 by 360 phone has under its browser's bars, open crevasse 8 with IdFaEBHCG laid. Tap the corner of G's card where its cross belongs.
   - Right answer: G is taken out. README.md says that on a phone on its side, the arch, the checks and the button stay in sight of every card.
   - What it did: it sent the climbers. Nudge and Send cover most of the cards H, C and G, and the page doesn't scroll. At 640 by 300 they still cover those three crosses.
   - At 640 by 320 and 800 by 280, the sentence with the result has no height at all. At crevasse 2, FDACEB behind the red jacket should say that it had 6 mm and that another star takes 22. The only figure that shows is the last step's "92 mm to spare".
   - A zoomed desktop gets the same layout. At 427 by 200, which is a 1280 by 600 window at 300%, there's no picture and no Swap leader, and nothing scrolls.

### For the owner to decide

- **Should a score survive a browser that's killed?** README.md names this gap. I earned three stars at crevasse 1 and killed Chromium 20 s later. It opened with no score, and without the last wedge. `stet doc PAGES.saving` describes storage that survives this.
- **Should a nudge give up on a worker that never arrives?** If the request for its file stalls, the nudge still says "Looking for the nearest arch…" after 70 s, and closing it and asking again doesn't help. If the request fails, the page searches by itself at once, as README.md says.
- **Should a reload stay at its own tab's crevasse?** With one tab at crevasse 2, go to crevasse 5 in another. Flip a wedge in the first and reload it, and it opens crevasse 5. No arch is lost.
- **Should the cards mark hinges in forced colors?** There every card has a black bar down both sides, so the blamed joints look like the rest. The picture and the words are still right.
- **Is it all right that two tabs that save at once lose a change?** README.md names this gap too. Adding C in one tab and D in another at the same moment kept only one, in each of 30 tries, with no notice. The tabs did agree afterward. It took a script to press them that close together.
