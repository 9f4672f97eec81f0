# Notes

## Open questions about the spec
None.

## Rules that must always hold
These hold whatever I close. A closed row scores the highest of its own score and those inside it, and rules 5 to 7 and 11 are about the rows that aren't inside closed rows.

1. The outline never takes more lines than I have.
2. I never see a row without all of its ancestors.
3. The row that I'm focused on is there whenever it and its ancestors fit.
4. No row is lost or counted twice: the rows that I see and the counts on summaries, crowded rows and closed rows add up to the whole tree.
5. No other choice of rows that fits, keeps those rules, has the neighbors that are kept and is no more crowded is worth more than the one I get.
6. The display doesn't flicker: a row that I saw last time, and that still scores above 0, keeps its place unless the alternative beats its bonus, or a neighbor that's kept needs the room. An exact tie is settled as README.md says, so where last time's rows no longer fit together, it can go to a choice that keeps at least as many of them.
7. However large the bonus, if none of the rows that I saw last time scores above 0 now, my rows have as high a total score as a new viewport would give me.
8. If my ids are distinct, folding the same frame again, asking for neighbors both times or neither, changes nothing.
9. I never see a row from inside a closed row, unless the focus is inside that row too.
10. If I import the package as README.md shows, nothing in the package stops me from proving and releasing my tool, web page or library, or stops others from adding my library, whatever my type of id, and on a machine that has never proved it.
11. When I ask for the focus's neighbors, I see each one that there's room for, whatever the scores and whatever I saw last time. Those are the ones that are *kept*.

## Other rules
- If all the rows that aren't inside closed rows fit, showing them comes before rule 5, so even rows with negative scores appear.
- In a tree that doesn't fit, a row with a negative score counts against the total, so lines may be left unused. With no negative scores, every line is used.
- The rows that were shown last time win a tie even with a bonus of 0.
- A focus whose path doesn't fit is passed over: it opens nothing, and the rows are chosen as if there were no focus.
- When only some of the summaries fit, the rows are chosen first. Of the lines that are left, the last run gets one first, and then the others from the top. A run without one is counted on the row below it, or on the last row if there's none below.
- An ancestor or the focus gets the bonus as any other row does: if the last successful fold showed it, and it scores above 0 now.
- A focus whose path fits opens the closed rows that it's inside, for that fold alone, and they have their own scores. A closed row that has the focus itself stays closed.
- A closed row's bonus goes by its own id, whether it was open or closed when it was shown. The rows inside it don't count as shown, and don't pass a bonus on to it.
- A shown closed row takes one line, with the count inside kept apart from any counts above and below. With no rows inside, it's an ordinary row.
- The rows that a line hides are all those that it counts: above, inside and below. Which of them score above 0, and which is highest, goes by their own scores, and the earliest wins a tie.
- The focus's neighbors are the nearest rows that aren't inside closed rows, at any depth.
- There's room for a neighbor if it fits with the focus, the ancestors of both and a line for every summary. The row after is tried first, and if it's kept, the row before has to fit along with it. A neighbor with no room is an ordinary row.
- Asking for neighbors lasts for one fold, and does nothing without a focus whose path fits. At the next fold, they count as shown, like any other row.
