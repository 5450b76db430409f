# Notes

## Open questions
None.

## Rules that must always hold
1. No scene is scheduled twice.
2. No scene is scheduled outside its permit, or in weather that doesn't suit it.
3. A morning's choice never depends on weather that hasn't happened yet. So days are planned in date order, with none twice.
4. No other way of choosing has a higher chance of finishing.
5. The chance is exact: it's just what I get by following the sheet, with the daily chances as I wrote them.
6. An impossible shoot has a chance of exactly zero, and a possible one never does.
7. The sheet has a best call for every morning that it can lead to.
8. Every extra day and longer permit is valued, and its gain is exactly what that change alone adds.
9. Every extra day is valued alone, with its ending permits, with its starting permits and with both, and no line is given twice.
10. Everything above the table of values is written before any extra day or longer permit is valued. A description with a mistake prints nothing on standard output.

## Other rules
- Days are independent: one day's weather says nothing about another's.
- A shoot has at most 20 scenes, and more are refused.
- With no spare day listed, the extra day is the day after the last, and has the last day's forecast.
- A permit belongs to one scene, so a longer permit is valued for one scene at a time.
- Between choices with equal chances, shooting beats waiting. Then the scene that suits the fewest kinds of weather goes first, and then the one that's listed first.
- The sheet has rows only for mornings that following it can reach. It stops once the shoot is finished or lost, and leaves out weather that has no chance that day. A crew that departs from it lists the remaining days and scenes, and runs the command again.
- Percentages are rounded half up to two places, but only an exact 0 or 1 prints as 0% or 100%. Others print as <0.01% or >99.99%.
- A gain is in percentage points, and the largest comes first. Among equal gains, extra days come first, by date and then alone, ending, starting and both. Longer permits follow, by scene and then by date.
- A longer permit adds one shooting day: the nearest before or after one of the permit's ranges.
- An extra day's ending permits cover the nearest shooting day before it, and its starting permits the nearest after it, but neither covers the day itself. A spare day isn't a shooting day. On a line that names them, each gains just that one date.
- An extra day's line is left out if its group of permits is empty, or has the same scenes as an earlier line for that day. A line's letters are in order, with none twice.
- An impossible shoot gets a reason and the values of extensions, but no sheet.
- Lines end with LF or CR LF. Any other line break between two pieces of text is refused, even in a comment.
- A line with a control character or a mark of text direction is refused, unless it's a comment. The message names the first one by its code point, in at least four upper-case hex digits.
- A kind of weather can't be called `any`, or have `|`, `,` or `#` in its name. It's matched exactly, so `Sun` isn't `sun`.
- A shoot needs at least one day and one scene. A date or a scene's name that's listed twice is refused, and names that differ only in case, spacing or invisible characters are the same.
- Every kind of space, such as a no-break one, is read as a plain space.
