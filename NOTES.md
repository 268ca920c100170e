# Notes

## Rules that must always hold
1. Every liter of rain is stored, soaked away or discharged. None is lost or made up, whatever is added or removed while it rains.
2. A pipe never takes more than it can carry, whichever way its water goes. What it can't accept takes another way, stays upstream or spills to the street.
3. The ways in force never take water round in a circle in the pipes.
4. No manhole lifts water above the level of a drain upstream.
5. Water on the street only runs downhill.
6. Apart from rounding, and a dead end's choice between equally low squares, a street floods alike on odd and even rows and columns, and when mirrored east to west.
7. Both neighborhoods get the same storm, and no fix changes the untouched one.
8. Dye never changes the flow. It only comes from roofs that were dyed, and none of it goes missing.
9. A resize before the run is over never moves the clock or lowers a peak, and what no longer fits waits under its square. After a rewind, the floods are exactly those of a neighborhood that always had those sizes.
10. Opening what was saved gives exactly the same layout, storm, fixes and dye, and so the same floods, to the liter. A save or an open that fails or is cancelled loses nothing, on the screen or on the disk.
11. Every rule holds for any file that opens, whoever wrote it.

## Other rules
These are the ones that neither SPEC.md nor README.md gives.

### Rain, roofs and streets
- The map is 24 by 15 squares of 5 m. The creek along its south edge never backs up, and no water crosses the other edges.
- The same rain falls on every square, in whole liters. A run ends an hour after the last rain, even if water is still standing.
- Roof squares that share a side are one building. It sheds onto the lowest garden or tank beside it that has room, and when all are full, onto the lowest of them. With none, it sheds onto the lowest ground there. Squares that tie share its water equally, and take turns at the odd liters. Water that's standing on a garden's or a tank's square counts against its room, and the buildings beside it each have an equal part of what's left.
- A lawn soaks up 15 mm an hour, and holds 3 mm that never runs off. Paving soaks up nothing, and holds 5 liters a square. A drain, a garden or a tank on the square takes that water too.
- Street water moves at most one square in three seconds. Where it has several ways to go, odd liters wait until they can be shared, so a square can keep a few more than its film, or than the level beside it.

### Pipes
- Sizes 1 to 9 carry 10, 20, 30, 40, 60, 80, 120, 160 and 240 liters a second.
- Pipes that touch are joined, and run to the creek whatever the ground does. Those that don't reach it run to their lowest square, and back up from there. If several are equally low, it's the furthest north, and then west.
- A pipe with several ways first sends down each only what would get all the way to the creek, and leaves room for the drains and pipes that join it further on. What's left goes wherever the next square has room. Equally short ways make a fork, which splits its water in proportion to the room in the next square of each, and the layout screen names just one of them. Longer ways, tanks and manholes share the overflow in the same way.
- Pipes that meet share the room in proportion to what they bring, except that one which has another way gives way to the others. Any backlog goes in next, and then a drain takes up to 25 liters a second of the room that's left.
- A drain feeds a pipe, and is upstream of its manhole, if its water can get there by any way, even as overflow. Water only comes up through a manhole, and only from a pipe that a drain feeds. The layout screen says "No drain feeds this pipe" of any other, where a tank's water only takes the shortest way.

### Fixes and dye
- A barrel holds 400 liters for each square of roof, and doesn't empty during a run. Roof that's added to a building later has no barrel or dye until you press `b` or `v` on the new part.
- A garden holds 5,000 liters and soaks away 100 mm an hour. A tank holds 15,000 liters. Each takes up to 50 liters a second from its square.
- A tank on a pipe also takes what that pipe can't accept, and lets out 2 liters a second while the pipe is under half full. Elsewhere it stays full.
- Dye marks the rain that falls after it's applied, in both neighborhoods. There's one violet, so dye one building at a time to see its share.

### Changes and undo
- Giving a pipe the size that it has isn't a resize, and taking a resize back shows no message. Making a pipe larger lets its backlog in at once.
- Any other change to the layout or the storm, or taking one back, starts both neighborhoods again. Fixes and dye stay, so a fix that was added during one run is there from the start of the next. A new map has none, and undo brings them back.
- The storm and the layout each have their own undo, which goes back one change at a time to the start, and never touches the other. A key that leaves the storm as it was isn't a change.

### The figures on the screen
- "Stored" is all the water that's still on roofs and streets, or in pipes, their backlogs and fixes. "Flooded" is the area that has had a flood during the run, and "Deepest" counts the water on roofs too. Water that's just been tipped out can be deeper than its square's peak, until the next tick.
- On the map of changes, up to 9 cm has its sign. Higher by 10 cm or more reads "++", lower by 10 to 99 cm is a bare number, and lower by 100 cm or more reads "--".
- A square's "violet" is the dyed share of its water when that first reached its peak. "in floods" is the dyed water on the squares that are flooded now. The maps show dye from 0.2%.

### Saving and opening
- Unsaved work is any difference in layout, storm, fixes or dye from what was last saved or opened, or else from the sample. `q` and `O` name it when they ask, and `O` asks before it reads the file.
- `S` and `O` pause the storm, and it stays paused whatever the answer. They offer the last name saved or opened, which typing or pasting adds to. A name is taken as it's typed, from the folder where the program was started. Only `y` agrees to their questions. Any other key cancels, and does nothing else.
- `S` knows the last file by any name, and goes by its bytes to tell whether it has changed. Only an ordinary file, or a link to one, is opened or replaced, and never a folder, a pipe or a device.
- Opening a file empties both undos and lifts the pen, but keeps the screen, the cursor and the speed.
- Once there's a file, its name replaces the title. A name that doesn't fit, there or in a message, loses its beginning.
- 1 MB is 1,000,000 bytes. A refusal's line number counts blank lines too, and it names an entry only in a row of a grid that has all 24. A file that ends too soon is faulted on the line after its last.
