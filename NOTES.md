# Notes

## Open questions
- **What is "untouched"?** It's taken to be the same roofs, paving, drains and pipes, with no barrels, gardens or tanks. So a bigger pipe goes into both neighborhoods, and isn't something that the comparison shows.
- **Should a layout be saved?** SPEC.md doesn't call for files, so the program touches none, and a layout lasts until you quit.

## Rules that must always hold
1. Every liter of rain is stored, soaked away or discharged. None is lost or made up, whatever I add or remove while it rains.
2. A pipe never takes more than it can carry. What it can't accept stays upstream or spills to the street.
3. Both neighborhoods get the same storm, and nothing that I add changes the untouched one.
4. Dye never changes the flow.
5. Violet water only comes from roofs that I dyed, and none of it goes missing.
6. Water on the street only runs downhill.
