# Reviews

## 2027-01-07, at 71aad77
Squares are (column, row), from 0, and the corner is (17, 10). Cases start from the sample and its cloudburst, unless they say otherwise. Those given as keys or files were run in the built program.

### Bug: one nearly dry drain stops a relief pipe from working
**Input.** Lay README.md's own relief pipe, which is size 2 from (18, 10) to (18, 14). The corner peaks at 27.4 cm, with 475 m² flooded. Now press `d` on (18, 13), a lawn above the flood, and run it again.

**Right answer.** About 27.4 cm still, since that drain takes almost nothing. README.md says that two pipes carry about as much as one of their summed size, and that a relief pipe may have drains on it. None of its four limits warns of this: there's no branch, and the drain's shortest way is straight down its own pipe. A drain on any other one square of that pipe raises the peak by 1 cm at most.

**What it did.** 30.4 cm and 550 m², the same as with no relief pipe. At 0:30 the corner has 29.1 cm and the old pipe is full, while the relief pipe is full down to (18, 12), 1% full on (18, 13) and 3% full on (18, 14). The only sign is that the arrow on (18, 12) now points west. Residents would conclude that a second pipe is useless.

A larger pipe does it too. With the corner at size 9 and the relief pipe at size 4, drains on (18, 13) and (18, 14) take the peak from 23.9 cm to 30.3.

### For the owner to decide
These follow the rules as they're written, but could mislead someone or lose their work.

1. **Widening a pipe can deepen the flood.** Make the corner size 9, and lay size 9 from (16, 7) to (8, 7) and from (7, 11) to (7, 14). The corner peaks at 23.3 cm. Widen (17, 11) to size 6, and it peaks at 25.7. The three squares below it still carry only 40 L/s, but two other lines have turned round. The message only gives the new rate.
2. **A drain on a side branch undoes most of a relief pipe,** as README.md warns. Size 9 from the corner to (21, 10) and on to (21, 14) gives 15.6 cm. `d` on (19, 9) makes that 28.7.
3. **Where the ground beside a building ties for lowest, all of its water comes down on one square,** which nothing on the screen marks, and no rule says which. On a new map, every building's south side ties. Roof (8, 2) to (15, 5) there, and lower (8, 7) by 40 cm: it floods to 37.8 cm. Its mirror image, with the dip on (15, 7), floods to 22.8.
4. **An empty cell in the rain's row moves the later bars up.** Two showers, saved from a spreadsheet as `rain,10,45,60,20,,,,,15,60,75,30,10`, open as one, and peak at 27.8 cm. With zeros in those cells, it's 22.2. A decimal comma, as in `rain 7,5`, makes two bars. Neither gives a warning.
5. **A file that's cut off just after a grid opens as if it were whole.** The first 35 lines of the sample's file have no pipes, and peak at 36.1 cm. It even opens if the cut is inside the last height, so that 990 reads as 99.
6. **On level ground, no manhole ever spills,** since none is below a drain. With all of the sample's heights at 1000 and 20 minutes at 300 mm an hour, not a liter came up. So a group with a flat street would never see a full pipe back up through one.
7. **The backlog never shows.** Make the corner size 9, run to 0:30, and make it size 1. The 690 L that no longer fit count as stored, but the panel just says "pipe full".
8. **Ctrl-C loses unsaved work without asking.**

### What else was tried, with no bug found
- **Resizing:** narrowing a full pipe and taking that back, and the pen running off the end of a pipe.
- **The editors:** `n` twice and then undo, tipping out a tank after the run, and 18,000 random keys at 80 and 130 columns. Nothing panicked.
- **Files:** saving and opening through links, a dangling link, a loop of links, a hard link, folders, pipes and devices, and under long or odd names. Files that were cut short, doubled, padded, or had other separators, line ends or huge numbers.
- **The model,** by a scratch caller: about 9,000 variations of the sample's pipes, and 300 random maps crowded with pipes, roofs and fixes, on which the liters always added up. On the slowest of those, skipping through the largest storm took 14 s.
