# Notes

## Open questions about the spec
None.

## Rules that must always hold
1. The outline never takes more lines than I have.
2. I never see a row without all of its ancestors.
3. The row that I'm focused on is there whenever it and its ancestors fit.
4. No row is lost or counted twice: the rows that I see and the counts in the summaries add up to the whole tree.
5. No other choice of rows that fits, keeps those rules and is no more crowded is worth more than the one I get.
6. The display doesn't flicker: a row that I saw last time, and that still scores above 0, keeps its place unless the alternative beats its bonus. An exact tie is settled as README.md says, so where last time's rows no longer fit together, it can go to a choice that keeps at least as many of them.
7. However large the bonus, if none of the rows that I saw last time scores above 0 now, my rows have as high a total score as a new viewport would give me.
8. If my ids are distinct, folding the same frame again changes nothing.

## Other rules
- Showing the whole of a tree that fits comes before rule 5, so even rows with negative scores appear.
- In a tree that doesn't fit, a row with a negative score counts against the total, so lines may be left unused. With no negative scores, every line is used.
- The rows that were shown last time win a tie even with a bonus of 0.
- A focus whose path doesn't fit is passed over, and the rows are chosen as if there were no focus.
- When only some of the summaries fit, the rows are chosen first. Of the lines that are left, the last run gets one first, and then the others from the top. A run without one is counted on the row below it, or on the last row if there's none below.
- An ancestor or the focus gets the bonus as any other row does: if the last successful fold showed it, and it scores above 0 now.
