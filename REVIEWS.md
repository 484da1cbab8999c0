# Reviews

## 2027-01-09, a second look
One small bug was found, which loses nothing. The two in the review below are still open. All of this was tried on the page from `stet build`, in Chromium, and none of it on a real GPU or phone.

### Bugs
**1. Deleting an entry can hide most of the notebook, and a search then misses a name that's there.**
- Input: keep 51 entries, named "e1" to "e51" in that order. Open the notebook, set "Rows per page" to 10, and delete "e51". Then type "e1" in "Find a name".
- Right answer: all 50 that are left can be reached, and the search finds "e1". The notebook's ticket says "An entry never changes or disappears unless I replace or delete it."
- What it did: it listed "e50" to "e41" as if they were all, with no count and no buttons for other pages. The search listed "e19" to "e10", and not "e1". Closing the notebook and opening it again showed all 50.

### For the owner to decide
- **"Symmetry" can say "None" of a figure that's exactly symmetric.** Choose Triangles and Clear. From the root, draw one stick up and then one up and to the right. From the root again, draw two in a line down and to the left. A half turn takes every stick to a stick in each of generations 4 to 60, and in the last, which has 99,666 pieces. The page says "None", since it never names a symmetry that generation 1 lacked, and README.md doesn't say so. It named too little for 151 of 643 random pieces, most of them figures that soon stop. Should it name a symmetry that comes later, or say that it means those of the start?
- **A double click on "Compare" or "Open" plants a rival.** The first click closes the notebook, and the second lands on the figure. At 1280 by 800, with Toothpick paused in generation 64, comparing the only entry that way went back to generation 15 with a second family. Opening it gave the entry a rival, with no message. The entry itself is unchanged, and Undo takes the rival away. Should that second click be ignored?
- **A crash of the browser can lose your latest figure, without a word.** README.md says that a crash hasn't been tried. Chromium was killed 2 seconds after a "Surprise me" figure was paused, and came back with the figure before that one. Killed 8 seconds after a pause in generation 41, it came back in generation 12. After 20 seconds nothing was lost. Should the table outlast a crash, as the entries do?
- **A plain mouse wheel doesn't reach the older repeats.** When Toothpick's box runs short, a window 1280 wide shows 4 of the 12 buttons whole. The row has no scrollbar, and the wheel has to scroll sideways to move it. Should it have a scrollbar, or wrap?

### What was tried, and held
- 643 random pieces were drawn on the pad with the mouse, on both lattices, some with capped ends or a ring of seeds, and grown for up to 70 generations. Their copied births all matched a separate model in Python, and so did 671 repeats. None lost a symmetry, or was said to have more folds or mirrors than its sticks had.
- All nine of the gallery's figures were grown until the box ran short, and each listed repeat was true of the copied births.
- One stick was grown to generation 50,000. Its births, totals and CSV added up, it could be kept and compared, and a reload took 2 seconds.
- Killing Chromium 0.5, 3 and 8 seconds after keeping, replacing and deleting entries lost no entry, and brought back none that had gone.
- With storage blocked, and with it really full, the page said so and asked before a reload. A replacement that couldn't be stored left the old entry.
- A double tap on "Delete", with the question's own "Delete" coming up under the finger, deleted nothing. A double click or two Enters on "Keep it" replaced nothing.
- Links with a query, with index.html or with a stray last character, Back and Forward after a link, coming Back to a tab after another had kept an entry, shortcuts with modifiers, and a finger that leaves the pad.

## 2027-01-09, after the Erase tool
Two bugs were found, and neither gives a wrong count. Nothing was tried on a real GPU or phone.

### Bugs
**1. A link that's within all the limits freezes the page for over half a minute.**
- Input: `link.write` of this recipe, opened in a tab that's already open. It's forged, and 172,845 characters long.
  - The piece is `Piece.of_walks(:triangular, "000 001 005 111 555")`, with nothing capped. The box has 300,000, the first dye is 0, and the generation is 20,000.
  - For k in `0..500`, there's a seed at (k % 25 * 300, k / 25 * 300), with turn 0, `after` 0 and family k + 1.
  - For k in `0..5000`, there's a wall from (-100, k) to that same point, with `after` 100 + k.
- Right answer: it's refused within a few seconds, since its box runs short in generation 10. The notebook's ticket says "No link may crash or hang the page", and README.md gives about 5 seconds for the heaviest link.
- What it did: the page from `stet build` answered nothing for 33 seconds in Chromium, and 39 on a busy machine. Then it refused the link, and kept the table. With Toothpick's piece it took 8 seconds.

**2. On a phone held sideways, the symmetry can't be read, and on a smaller one nor can the box's count.**
- Input: any figure, in a window of 844 by 390, or 800 by 360.
- Right answer: all four numbers over the figure can be read, as they can at 360 by 640 and 667 by 375. The symmetry is what SPEC.md has her watch, and it's named nowhere else.
- What it did: at 844 by 390 the color buttons cover the symmetry. At 800 by 360 they cover the number under "In the box", and the symmetry is cut off below the figure, where no scrolling reaches it.

### For the owner to decide
README.md allows each of these, but they could hurt. "The race" is Toothpick with a rival planted 80 to the right after generation 20, which has 626 pieces in generation 30.
- **Looking back in an idle tab deletes the figure that another tab stored.** Leave Star paused in one tab. Make the race in a second, and close that, which doesn't ask. In the first, click a bar of the skyline. The race is gone for good, without a word. "Start over" and Undo do the same there. Should these count as "the later change", when that tab has nothing of your own?
- **Opening a link and leaving loses your own figure, unasked.** Make the race and close the tab. Open someone's link, and then reload. Nothing asks, Undo is off, and the race is gone, since the link's figure has become your latest. Should leaving ask while only Undo has a figure that you never kept?
- **An erased wall can still have changed the race.** In the race, click bar 1, put a post on each end of the toothpick, and erase both. The posts brought the rival forward, as the page said, and it stays there. So generation 30 has 1,054 pieces, and not 626. Should erasing give a seed its generation back?

### What was tried, and held
- 4,000 random runs of 30 steps on the rules, from eight of the gallery's figures: seeds, bent walls drawn while the figure grows, erasing, going back and changes of piece. Each step was written down and grown again, and erasing never changed an earlier piece.
- 24 random runs of 25 steps on the page. After each step, its link gave the same table in another browser. Undo and a reload each brought back the right one.
- In Chromium: a drag that's let go outside the figure, two mouse buttons at once, shortcuts in a dialog, odd names, 51 entries and deleting the only one on the last page, a reload just after deleting, and eight small windows.
- Reloading, going back, erasing and Undo with 299,694 pieces each took under 3 seconds. So did reloading a thin figure of 17,723 generations. With a scribble of some 140,000 sticks of wall, it took 4.

### What's called proved
In a copy, three slips were made together, and every claim was still proved. None is in the program. README.md now calls these jobs only tested.
- Growing a figure again left out the walls of generations 0 and 1, which after an erasing is all of them.
- Writing an experiment down left out each wall that was drawn after the start.
- Keeping an entry wrote over another if its key was taken.
