# Reviews

## 2027-01-09, at 16c5180

There are two small bugs. I found no wrong verdict, blamed joint or nudge, and no panic.

### What I tried

- The built page in Chromium: 1,874 random steps in two tabs at once, with keys pressed in the middle of drags. After each step, both tabs showed the saved arch and leader, and no score had gone down.
- Held keys, double clicks, full and blocked storage, a spoiled journal, and the build from before leaders (ac0fb0b), both as an open tab and as a rollback.
- Nudges with the real worker and with none. At crevasse 2641, which has the most arches to search of the first 3,000, one took under a second.
- 6,491 crossings at crevasses 1 to 120, behind each leader, against a model of my own. Verdicts and hinges agreed, allowing 1.5 mm for rounding. The snow to spare was at most 2.4 mm short and 0.6 mm over.
- 137,000 crossings at crevasses 1 to 400 with their folds, looking for a panic or a fold that can't be drawn.
- Eleven screen sizes, from 568 by 320 to 1024 by 768. I tried no real phone, screen reader or other browser.

### Bugs

1. **Undo stops after 1,000 changes, and the earlier arch is lost.**
   - Input: open crevasse 2 with FDACEB laid. Clear the arch, press Swap leader 1,000 times, and press Undo until it's disabled.
   - Right answer: FDACEB, since README.md says that Undo goes back as far as your arrival at the crevasse.
   - What it did: it stopped at the empty arch. It takes a long sitting at one crevasse to get there.
2. **The button on the notice of a failed save can't be read.**
   - Input: open crevasse 2 with FBCAD laid, fill the site's local storage, and add E.
   - Right answer: "Your changes couldn't be saved on this device." has a button whose label can be read, like every other.
   - What it did: "Dismiss" is rgb(11, 21, 48) on rgb(22, 36, 74), a contrast of 1.2 to 1, and looks like a blank blob. It still works.

### For the owner to decide

- **Should best arches survive a rollback?** At crevasse 2, FDACEB earns 6 mm behind the red jacket. Serve ac0fb0b, flip a wedge, and serve this build again. Best arch now puts the yellow jacket in front and collapses, while the score stays 6 mm. README.md gives this limit for an old tab that's left open, but when I tried that, the old tab's saves were refused with a notice and the leaders were kept.
- **Should a journal that can't be read be mentioned?** With one bad value, such as `"leaders":[[4,3]]`, the page opens as a new game and says nothing. The next change replaces the journal, and the scores are left only under `journal.unread`. I got there only by editing it by hand.
- **Should a failed save be mentioned again?** Once that notice is dismissed, a three-star crossing that isn't saved brings no new one. It's saved at the next change after there's room.
- **May rounding cost a star?** At crevasse 4, AbEDFCh behind the green jacket is told that it has 31 mm and that another star takes 32. A line with 32.4 mm exists. That happened to 14 of the 2,494 arches that stood in my sample.
- **May an arch stand that would fall between tested positions?** At crevasse 2, FDABCE earns a star with 1 mm, and no line fits when a climber is exactly on a joint. SPEC.md allows that. At crevasses 1 to 7, in the first order, no such arch has over 2 mm.
- **Should Hint say that its arch is meant for the yellow jacket?** At crevasse 2, behind the red one, every hint leads to 37 mm and two stars. Then Hint is disabled, and nothing says that a swap would earn the third.
- **Is a collapse that doesn't visibly fold good enough?** At crevasse 8, GEHfADICB opens by about 0.01 mm before it drops. Its four hinges are marked. About 1 in 250 collapses on the map open by under 5 mm.
- **Should Send be in sight on a short phone that's upright?** At 375 by 667 and 390 by 664, the page has to be scrolled by up to 115 px to show all of the button, and by up to 144 px after a crossing.
- **Should fast clicks on a nudge count?** README.md says that the second click of a double click is ignored. So are the third and the fourth, so someone who keeps clicking quickly gets no further than Show me.
