# Notes

## Open questions about the spec
1. **What if the focus's path fits, but not with its summaries?** The budget, the focus and the exact count can't all hold there if every summary takes a line. All three are kept, and a summary that has no line shares a row's. As few as possible do that, so a row off the path is only shown if it would otherwise be a hidden run by itself. The alternative is to crowd more summaries, to make room for other valuable rows.
2. **What if there are rows, but the budget is 0?** No answer can both fit and count them, so the call is refused.
3. **Does a hidden run stop where the indentation changes?** Here it doesn't. All the rows between two shown rows get one summary, which leaves more lines for rows than a summary for each level would.
4. **Whose bonus does the alternative have to beat, when several rows are at stake?** Whole choices are compared, so it has to beat the bonuses of all the rows that it drops. A row can still lose a tie if the winner keeps at least as many of last time's rows, as when the budget shrinks and one of two equal rows has to go.
5. **Should a repeated id be refused?** It's accepted, and can change the display when the same frame is folded again.
6. **Should there be a limit on the rows times the budget?** There's none, so a budget of tens of thousands that's just short of the tree takes seconds and gigabytes. A limit would turn that into a refusal.

## Rules that must always hold
1. The outline never takes more lines than I have.
2. I never see a row without all of its ancestors.
3. The row that I'm focused on is there whenever it and its ancestors fit.
4. No row is lost or counted twice: the rows that I see and the counts in the summaries add up to the whole tree.
5. No other choice of rows that fits, keeps those rules and is no more crowded is worth more than the one I get.
6. The display doesn't flicker: a row that I saw last time, and that still scores above 0, keeps its place unless the alternative beats its bonus.
7. However large the bonus, if none of the rows that I saw last time scores above 0 now, my rows have as high a total score as a new viewport would give me.
8. If my ids are distinct, folding the same frame again changes nothing.

## Other rules
- Showing the whole of a tree that fits comes before rule 5, so even rows with negative scores appear.
- In a tree that doesn't fit, a row with a negative score counts against the total, so lines may be left unused. With no negative scores, every line is used.
- Of choices that are worth the same, bonuses included, the one that keeps more of the rows that were shown last time wins, even with a bonus of 0. If that's a tie too, the one that shows the earlier rows wins.
- A focus whose path doesn't fit is passed over, and the rows are chosen as if there were no focus.
- When only some of the summaries fit, the rows are chosen first. Of the lines that are left, the last run gets one first, and then the others from the top. A run without one is counted on the row below it, or on the last row if there's none below.
- The bonus goes to each row that the last successful fold showed and that scores above 0 now, including ancestors and the focus. Rows with the same id all get it, where they score above 0.
