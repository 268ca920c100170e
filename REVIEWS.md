# Reviews

## 2027-01-07, at 71aad77
Squares are (column, row), from 0, and the corner is (17, 10). Cases start from the sample and its cloudburst, unless they say otherwise. Those given as keys or files were run in the built program.

### Bug: one nearly dry drain stops a relief pipe from working
**Input.** Lay README.md's own relief pipe, which is size 2 from (18, 10) to (18, 14). The corner peaks at 27.4 cm, with 475 m² flooded. Now press `d` on (18, 13), a lawn above the flood, and run it again.

**Right answer.** About 27.4 cm still, since that drain takes almost nothing. README.md says that two pipes carry about as much as one of their summed size, and that a relief pipe may have drains on it. None of its four limits warns of this: there's no branch, and the drain's shortest way is straight down its own pipe. A drain on any other one square of that pipe raises the peak by 1 cm at most.

**What it did.** 30.4 cm and 550 m², the same as with no relief pipe. At 0:30 the corner has 29.1 cm and the old pipe is full, while the relief pipe is full down to (18, 12), 1% full on (18, 13) and 3% full on (18, 14). The only sign is that the arrow on (18, 12) now points west. Residents would conclude that a second pipe is useless.

A larger pipe does it too. With the corner at size 9 and the relief pipe at size 4, drains on (18, 13) and (18, 14) take the peak from 23.9 cm to 30.3.

### For the owner to decide
These follow the rules as they're written, but could mislead someone or lose their work.

1. **Widening a pipe can deepen the flood.** Make the corner size 9, and lay size 9 from (16, 7) to (8, 7) and from (7, 11) to (7, 14). The corner peaks at 23.3 cm. Widen (17, 11) to size 6, and it peaks at 25.7. The three squares below it still carry only 40 L/s, but two other lines have turned round. The message only gives the new rate.
2. **A drain on a side branch undoes most of a relief pipe,** as README.md warns. Size 9 from the corner to (21, 10) and on to (21, 14) gives 15.6 cm. `d` on (19, 9) makes that 28.7.
3. **Where the ground beside a building ties for lowest, all of its water comes down on one square,** which nothing on the screen marks, and no rule says which. On a new map, every building's south side ties. Roof (8, 2) to (15, 5) there, and lower (8, 7) by 40 cm: it floods to 37.8 cm. Its mirror image, with the dip on (15, 7), floods to 22.8.
4. **An empty cell in the rain's row moves the later bars up.** Two showers, saved from a spreadsheet as `rain,10,45,60,20,,,,,15,60,75,30,10`, open as one, and peak at 27.8 cm. With zeros in those cells, it's 22.2. A decimal comma, as in `rain 7,5`, makes two bars. Neither gives a warning.
5. **A file that's cut off just after a grid opens as if it were whole.** The first 35 lines of the sample's file have no pipes, and peak at 36.1 cm. It even opens if the cut is inside the last height, so that 990 reads as 99.
6. **On level ground, no manhole ever spills,** since none is below a drain. With all of the sample's heights at 1000 and 20 minutes at 300 mm an hour, not a liter came up. So a group with a flat street would never see a full pipe back up through one.
7. **The backlog never shows.** Make the corner size 9, run to 0:30, and make it size 1. The 690 L that no longer fit count as stored, but the panel just says "pipe full".
8. **Ctrl-C loses unsaved work without asking.**

### What else was tried, with no bug found
- **Resizing:** narrowing a full pipe and taking that back, and the pen running off the end of a pipe.
- **The editors:** `n` twice and then undo, tipping out a tank after the run, and 18,000 random keys at 80 and 130 columns. Nothing panicked.
- **Files:** saving and opening through links, a dangling link, a loop of links, a hard link, folders, pipes and devices, and under long or odd names. Files that were cut short, doubled, padded, or had other separators, line ends or huge numbers.
- **The model,** by a scratch caller: about 9,000 variations of the sample's pipes, and 300 random maps crowded with pipes, roofs and fixes, on which the liters always added up. On the slowest of those, skipping through the largest storm took 14 s.

## 2027-01-07, again, at 9a4e30e
This looked where the review above didn't: water on the street, manholes, tanks, dye and the terminal. The code hasn't changed, so that review's bug is still open. The bug and the five points for the owner were seen in the built program.

### Bug: moving a whole street by one square turns 1.5 cm into an 11 cm flood
**Input.** Press `l` and `n`, for an even slope of 1%, and lay out a building, and a street that runs down from it to a dip:
1. Roof (10, 2) to (17, 4).
2. On each square from (10, 5) to (10, 11), press `p`, `-` and `-`. Press `-` six more times on (10, 11), which is the dip.
3. Lay size 9 from (10, 10) to (10, 14), and press `d` on (10, 10), just above the dip.
4. On the storm screen, press `0`, and make the first 12 bars 15 mm an hour. The lawns soak all of that up.

Run it, and read the dip's peak. Then build exactly the same one row further north, with the pipe still reaching the creek.

**Right answer.** The same peak both times. The slope, the roof, the street and the rain are the same, and about 3 liters a second reach a drain that NOTES.md says takes 25. No rule makes a drain's work depend on which row it's in.

**What it did.** One row north, about a fifth of the water runs past the drain, though its pipe is all but empty. One row south is as bad, with 11.1 cm too.

| The dip's peak, in cm | As above | One row north |
|-|-|-|
| That hour of rain | 1.5, and nothing is flooded | 11.1, a flood |
| The same for six hours | 9.0 | 35.0 |
| The cloudburst | 24.3 | 35.2 |
| That hour, with a tank in place of the drain | 1.5, and the tank holds 11,225 L | 11.1, and it holds 8,802 L |
| That hour, with neither | 35.8 | 35.8 |

Turned to run east, the street with the tank gives 1.5 or 11.1 cm by its column. So residents who compare two places for a drain or a tank can get an answer that only depends on whether the row or column is odd, with no warning.

### For the owner to decide
These follow the rules as they're written, but could mislead someone or lose their work.

1. **A manhole can pump a flood uphill,** because the "highest drain upstream" counts even when it's dry. Make (17, 14) size 1, and the corner ends with 30.9 cm. Put a manhole there too, and press `+` nine times, to 123 cm above the creek. At 1:20, 40 minutes after the rain, it's still spilling, though the corner's water stands at only 58 cm. The corner ends with 9.1 cm.
2. **A pipe from a flood to a tank carries nothing if the tank's ground is any higher than the drain's,** however far the water rises above it. On a new map, roof (4, 2) to (7, 4), lower (4, 5) by 40 cm, and lay size 9 from a drain there to a tank on (10, 5). With the tank's ground 5 cm below the drain's, the dip stays dry. With it 5 cm above, the dip floods to 35.9 cm, the same as with no tank, and the tank is under a third full. README.md warns of dead ends only under "Relief pipes", and the help says that a tank on a pipe "takes the overflow".
3. **Undo brings back dye and barrels that were taken off since.** Dye the building at (20, 1) and give it barrels. Pave (20, 1), take the dye and the barrels off the building, and undo the paving. That one square has both again, so the next run has 656 L of violet that nobody asked for.
4. **`q` doesn't always warn.** In a window under 80 by 24, its question isn't drawn, so `q` seems to do nothing, and a second one loses the work. It also quits without asking if the saved file has since been replaced, when the screen has the only copy.
5. **Saving a spreadsheet's file turns its commas into spaces.** Open c.csv, and press `S` and Enter. It's replaced without a question, and is no longer CSV.

### What else was tried, with no bug found
- **Fixes and dye,** by a scratch caller: a garden and a tank on each open square of the sample, and barrels on each building. None raised the corner's peak, or any other by as much as 1 cm. The 20 buildings' shares of violet add up to their share when all are dyed, which is 25.9%.
- **Odd maps:** a cut outfall, a map that's all roof, and the largest storm shed into one dyed courtyard. The liters added up, and nothing panicked.
- **The terminal:** the clock's speed, with keys held down too, shrinking the window to one cell and back, `NO_COLOR`, a closed terminal, SIGTERM, and redirected input and output.
- **Files:** a name that isn't UTF-8, and a save that fails partway at a limit on file size, which left the old file whole and nothing beside it. Saving keeps a file's mode, but I too ran as root, so being refused permission is still untried.
