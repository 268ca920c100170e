# Notes

## Rules that must always hold
1. Every liter of rain is stored, soaked away or discharged. None is lost or made up, whatever I add or remove while it rains.
2. A pipe never takes more than it can carry, whichever way its water goes. What it can't accept takes another way, stays upstream or spills to the street. What no longer fits after a resize waits under its square, as a backlog.
3. Both neighborhoods get the same storm, and nothing that I add changes the untouched one.
4. Dye never changes the flow.
5. Violet water only comes from roofs that I dyed, and none of it goes missing.
6. Water on the street only runs downhill.
7. The ways in force never take water round in a circle in the pipes. A resize may turn a pipe round, and its water can then go back the way it came.
8. Opening what I saved gives exactly the same layout, storm, fixes and dye, and so the same floods, to the liter.
9. A save or an open that fails or is cancelled loses nothing, on the screen or on the disk.
10. Every rule holds for any file that opens, whoever wrote it.
11. A resize before the run is over never moves the clock, or lowers a peak.
12. After a rewind, the floods are exactly those of a neighborhood that always had those sizes.
13. Apart from rounding, a street floods alike on odd and even rows and columns, and when mirrored east to west. Pipes that don't reach the creek keep their tie rule.
14. No manhole lifts water above the level of a drain upstream.

## Other rules
- The map is 24 by 15 squares of 5 m, with the creek along its south edge. The creek never backs up. No water crosses the other edges.
- A storm has 24 bars of 1 to 60 minutes, each of up to 300 mm an hour. The same rain falls on every square, in whole liters. A run ends an hour after the last rain, even if water is still standing.
- "Untouched" is the same roofs, paving, drains and pipes, with no barrels, gardens or tanks. So a bigger pipe or a relief pipe goes into both neighborhoods.
- A resize is `1` to `9`, or the pen repeating that, on a square that has a pipe of another size. It counts at once in both neighborhoods, for the ways that the pipes run too, and the run carries on. So does taking one back with `u`, which shows no message. Once the run is over, either goes to 0:00.
- Water that no longer fits in a resized pipe is that square's backlog. It goes back into the pipe as soon as there's room, after the water from upstream and before the drain's. Making the pipe larger again lets it back in at once.
- Any other change to the layout or the storm, or taking one back, starts both neighborhoods again. Fixes and dye stay, so a fix that was added during one run is there from the start of the next. A new map has none, and undo brings them back.
- The storm and the layout each have their own undo, which goes back one change at a time to the start, and never touches the other. A key that leaves the storm as it was isn't a change. Saving leaves both as they are, and opening a file empties both.
- Roof squares that share a side are one building. It sheds onto the lowest garden or tank beside it that has room, and when all are full, onto the lowest of them. With none, it sheds onto the lowest ground there. Squares that tie share its water equally, and take turns at the odd liters. Water that's standing on a garden's or a tank's square counts against its room, and the buildings beside it each have an equal part of what's left. Street water goes around buildings.
- A lawn soaks up 15 mm an hour, and holds 3 mm that never runs off. Paving soaks up nothing, and holds 5 liters a square. A drain, a garden or a tank on the square takes that water too.
- Street water moves at most one square in three seconds, so a drain, a garden or a tank gets all that reaches its square, up to its rate and its room. Where it has several ways to go, odd liters wait until they can be shared, so a square can keep a few more than its film, or than the level beside it.
- Pipe sizes 1 to 9 carry 10, 20, 30, 40, 60, 80, 120, 160 and 240 liters a second. A pipe holds three seconds' flow on each square.
- Pipes that touch are joined, and run the shortest way to the creek, whatever the ground does. What that can't accept takes the pipe's other ways, which share it as a fork does, before a tank or a manhole gets any. Pipes that don't reach the creek run to their lowest square and back up from there. If several are equally low, it's the furthest north, and then west.
- Where two ways are equally short, the pipe forks, and its water is split in proportion to the room in the next square of each. Tanks or manholes on those squares share its overflow in the same way. The layout screen names just one of the ways.
- A pipe with several ways first sends down each only what would get all the way to the creek, and leaves room for the drains and pipes that join it further on. What's left after that goes wherever the next square has room.
- Pipes that meet share the room in proportion to what they bring, except that one which has another way gives way to the others. A drain takes up to 25 liters a second, of the room that's left.
- The layout screen says "No drain feeds this pipe" where no drain's water can get to, even as overflow. A tank's water doesn't count, and in such a pipe only takes the shortest way.
- Water only comes up through manholes, and only from a pipe that a drain feeds. A drain is upstream of a manhole if its water can get there by any way, even as overflow. Drains and manholes can't be under a roof.
- A barrel holds 400 liters for each square of roof, and doesn't empty during a run. Roof that's added to a building later has no barrel or dye until you press `b` or `v` on the new part.
- A garden holds 5,000 liters and soaks away 100 mm an hour. A tank holds 15,000 liters. Each takes up to 50 liters a second from its square.
- A tank on a pipe also takes what that pipe can't accept, and lets out 2 liters a second while the pipe is under half full. Elsewhere it stays full.
- A fix that's removed or replaced tips its water out on its square.
- "Stored" is all the water that's still on roofs and streets, or in pipes, their backlogs and fixes. A flood is 5 cm or more, and "Flooded" is the area that has had one during the run.
- Peaks are measured every three seconds, so water that's just been tipped out can be deeper than its square's peak. "Deepest" counts the water on roofs too.
- On the map of changes, up to 9 cm has its sign. Higher by 10 cm or more reads "++", lower by 10 to 99 cm is a bare number, and lower by 100 cm or more reads "--".
- A square's "violet" is the dyed share of its water when that first reached its peak. "in floods" is the dyed water on the squares that are flooded now. The maps show dye from 0.2%.
- Dye marks the rain that falls after it's applied, in both neighborhoods. There's one violet, so dye one building at a time to see its share.
- Unsaved work is any difference in layout, storm, fixes or dye from what was last saved or opened, or else from the sample. `q` and `O` ask just when there is some, and name it. A `*` follows the title while there is.
- Once there's a file, its name replaces the title. A name that doesn't fit, there or in a message, loses its beginning.
- `S` and `O` pause the storm, and it stays paused whatever the answer. They offer the last name saved or opened, which typing or pasting adds to. A name is taken as it's typed, from the folder where the program was started.
- Only `y` agrees to a question about a file. Any other key cancels, and does nothing else. Ctrl-C still quits at once.
- `S` asks before it replaces a file, unless that's the last one saved or opened, by any name, and still has the same bytes.
- `O` asks about unsaved work before it reads the file. Both neighborhoods then start dry and paused at 0:00. The screen, the cursor and the speed stay as they were, and the pen is lifted.
- Only an ordinary file, or a link to one, is opened or replaced, and never a folder, a pipe or a device. 1 MB is 1,000,000 bytes.
- A refusal counts blank lines too. It names an entry only in a row of a grid that has all 24. A file that ends too soon is faulted on the line after its last.
