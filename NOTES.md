# Notes

## Open questions about the spec
None.

## Rules that must always hold
These hold whatever I close. Rules 4, 6 and 7 are about the rows that aren't inside closed rows, and a closed row scores the highest of its own score and those inside it.

1. The outline never takes more lines than I have.
2. I never see a row without all of its ancestors, or a row from inside a closed row unless the focus is inside that row too.
3. The row that I'm focused on is there whenever it and its ancestors fit.
4. When I ask for the focus's neighbors, I see each one that there's room for, whatever the scores and whatever I saw last time. Those are the ones that are *kept*.
5. No row is lost or counted twice: the rows that I see and the counts on summaries, crowded rows and closed rows add up to the whole tree.
6. If all the rows fit, I see them all. Otherwise, no other choice of rows that fits, follows the rules above and is no more crowded is worth more than the one I get. So however large the bonus, if none of the rows that I saw last time scores above 0 now, my rows have as high a total score as a new viewport would give me.
7. The display doesn't flicker. A row that I saw last time, and that still scores above 0, stays unless the alternative beats its bonus, or a kept neighbor needs the room. An exact tie is settled as README.md says, so where last time's rows no longer fit together, it can go to a choice that shows at least as many of them. If my ids are distinct, folding the same frame again, asking for neighbors both times or neither, changes nothing.
8. If I import the package as README.md shows, nothing in the package stops me from proving and releasing my tool, web page or library, or stops others from adding my library, whatever my type of id, and on a machine that has never proved it.

## Other rules
- When only some of the summaries fit, the rows are chosen first. Of the lines that are left, a hidden run that ends the tree gets one first, and then the other runs get them from the top. A run without one is counted on the row below it, or on the row above if it ends the tree.
- A closed row's bonus goes by its own id, whether it was open or closed when it was shown. The rows inside it don't pass a bonus on to it.
