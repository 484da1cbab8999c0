# Reviews

## 2027-01-09, after the Erase tool
Two bugs were found, and neither gives a wrong count. Nothing was tried on a real GPU or phone.

### Bugs
**1. A link that's within all the limits freezes the page for over half a minute.**
- Input: `link.write` of this recipe, opened in a tab that's already open. It's forged, and 172,845 characters long.
  - The piece is `Piece.of_walks(:triangular, "000 001 005 111 555")`, with nothing capped. The box has 300,000, the first dye is 0, and the generation is 20,000.
  - For k in `0..500`, there's a seed at (k % 25 * 300, k / 25 * 300), with turn 0, `after` 0 and family k + 1.
  - For k in `0..5000`, there's a wall from (-100, k) to that same point, with `after` 100 + k.
- Right answer: it's refused within a few seconds, since its box runs short in generation 10. The notebook's ticket says "No link may crash or hang the page", and README.md gives about 5 seconds for the heaviest link.
- What it did: the page from `stet build` answered nothing for 33 seconds in Chromium, and 39 on a busy machine. Then it refused the link, and kept the table. With Toothpick's piece it took 8 seconds.

**2. On a phone held sideways, the symmetry can't be read, and on a smaller one nor can the box's count.**
- Input: any figure, in a window of 844 by 390, or 800 by 360.
- Right answer: all four numbers over the figure can be read, as they can at 360 by 640 and 667 by 375. The symmetry is what SPEC.md has her watch, and it's named nowhere else.
- What it did: at 844 by 390 the color buttons cover the symmetry. At 800 by 360 they cover the number under "In the box", and the symmetry is cut off below the figure, where no scrolling reaches it.

### For the owner to decide
README.md allows each of these, but they could hurt. "The race" is Toothpick with a rival planted 80 to the right after generation 20, which has 626 pieces in generation 30.
- **Looking back in an idle tab deletes the figure that another tab stored.** Leave Star paused in one tab. Make the race in a second, and close that, which doesn't ask. In the first, click a bar of the skyline. The race is gone for good, without a word. "Start over" and Undo do the same there. Should these count as "the later change", when that tab has nothing of your own?
- **Opening a link and leaving loses your own figure, unasked.** Make the race and close the tab. Open someone's link, and then reload. Nothing asks, Undo is off, and the race is gone, since the link's figure has become your latest. Should leaving ask while only Undo has a figure that you never kept?
- **An erased wall can still have changed the race.** In the race, click bar 1, put a post on each end of the toothpick, and erase both. The posts brought the rival forward, as the page said, and it stays there. So generation 30 has 1,054 pieces, and not 626. Should erasing give a seed its generation back?

### What was tried, and held
- 4,000 random runs of 30 steps on the rules, from eight of the gallery's figures: seeds, bent walls drawn while the figure grows, erasing, going back and changes of piece. Each step was written down and grown again, and erasing never changed an earlier piece.
- 24 random runs of 25 steps on the page. After each step, its link gave the same table in another browser. Undo and a reload each brought back the right one.
- In Chromium: a drag that's let go outside the figure, two mouse buttons at once, shortcuts in a dialog, odd names, 51 entries and deleting the only one on the last page, a reload just after deleting, and eight small windows.
- Reloading, going back, erasing and Undo with 299,694 pieces each took under 3 seconds. So did reloading a thin figure of 17,723 generations. With a scribble of some 140,000 sticks of wall, it took 4.

### What's called proved
In a copy, three slips were made together, and every claim was still proved. None is in the program. README.md now calls these jobs only tested.
- Growing a figure again left out the walls of generations 0 and 1, which after an erasing is all of them.
- Writing an experiment down left out each wall that was drawn after the start.
- Keeping an entry wrote over another if its key was taken.
