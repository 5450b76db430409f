# Notes

## Open questions
None.

## Rules that must always hold
1. No scene is scheduled twice.
2. No scene is scheduled outside its permit, or in weather that doesn't suit it.
3. A morning's choice never depends on weather that hasn't happened yet. So days are planned in date order, with none twice.
4. No other way of choosing has a higher chance of finishing.
5. The chance is exact: it's just what I get by following the sheet, with the daily chances as I wrote them.
6. An impossible shoot has a chance of exactly zero, and a possible one never does.
7. The sheet has a best call for every morning that it can lead to.
8. Every extra day and longer permit is valued, and its gain is exactly what that change alone adds.
9. Every extra day is valued alone, with its ending permits, with its starting permits and with both, and no line is given twice.
10. Everything above the table of values is written before any extra day or longer permit is valued, and before any expected cost is worked out. A description with a mistake prints nothing on standard output.
11. Costs never lower the chance of finishing, and no way of choosing with that chance has a lower expected cost. Every call is legal, starred or not.
12. The expected cost and each scene's chance of being unshot are exactly what I get by following the sheet. Each saving is exactly what that change alone saves.
13. A shoot with no pickup line has no costs, savings or stars in its report, and spends no time on them. Nothing is left off its rows.
14. A scene is never left off a row while its permit still covers that day or a later shooting day. A scene that has run out still counts under PICKUPS.
15. Whatever script the names are in, every table's columns appear in the order of their headings, and each call appears under its own weather.
16. A page that ignores a scene always warns a crew that hasn't shot it.

## Other rules
- Days are independent: one day's weather says nothing about another's.
- A shoot has at most 20 scenes, and more are refused.
- With no spare day listed, the extra day is the day after the last, and has the last day's forecast.
- A permit belongs to one scene, so a longer permit is valued for one scene at a time.
- Between choices with equal chances, even of zero, the lowest expected cost goes first, if there are pickup lines. Then shooting beats waiting. Then the scene that suits the fewest kinds of weather goes first, and then the one that's listed first.
- The sheet has rows only for mornings that following it can reach. It stops once the shoot is finished, or with no pickup line once it's lost, and leaves out weather that has no chance that day.
- Once scenes that have run out are left off, a crew that missed one can have the same letters as a crew that can still finish. Each then has its own row, and the first crew's has a `+`, as in `BC+`. One row for both would break rule 5, 7, 11 or 12.
- A page's rows are in alphabetical order of the letters that are shown, with `none` last. A `+` row comes just after the row with the same letters.
- A page's `Ignore` line names just the scenes that were left off one of its rows, in order. Rule 16's warning comes straight after it, before any line about `+` rows. The lines below the rows don't affect the widths of the columns.
- Percentages are rounded half up to two places, but only an exact 0 or 1 prints as 0% or 100%. Others print as <0.01% or >99.99%.
- A gain is in percentage points, and the largest comes first. Among equal gains, the larger exact saving comes first. Then extra days come first, by date and then alone, ending, starting and both. Longer permits follow, by scene and then by date.
- A longer permit adds one shooting day: the nearest before or after one of the permit's ranges. A table with a `Permit for` line says that another day may gain more, and no other table does.
- An extra day's ending permits cover the nearest shooting day before it, and its starting permits the nearest after it, but neither covers the day itself. A spare day isn't a shooting day. On a line that names them, each gains just that one date.
- An extra day's line is left out if its group of permits is empty, or has the same scenes as an earlier line for that day. A line's letters are in order, with none twice.
- An impossible shoot gets a reason and the values of extensions. It gets a sheet only if it has a pickup line.
- Expected costs and savings have two places, with halves rounded away from zero. A negative saving keeps its sign, even as -0.00.
- Under PICKUPS, the scene with the largest exact chance of being unshot comes first, and ties go by letter.
- A cost may have leading zeros. A pickup line with no name is accepted even if every scene has its own.
- Pickup lines are matched to scenes once the whole file is read. So a line that can't be read is reported first, then the first pickup line that's repeated or names no scene, and then a scene with no cost.
- Lines end with LF or CR LF. Any other line break between two pieces of text is refused, even in a comment.
- A line with a control character or a mark of text direction is refused, unless it's a comment. The message names the first one by its code point, in at least four upper-case hex digits.
- Wherever the report prints a name that has a character in U+0590–08FF, FB1D–FDFF, FE70–FEFC, 10800–10FFF or 1E800–1EFFF, one left-to-right mark (U+200E) follows the whole name. It takes no width in a column. Other names get no mark, and nor do messages about mistakes.
- A kind of weather can't be called `any`, or have `|`, `,` or `#` in its name. It's matched exactly, so `Sun` isn't `sun`.
- A shoot needs at least one day and one scene. A date or a scene's name that's listed twice is refused.
- Scenes' names match apart from case and invisible characters. The amount of space between words doesn't matter, but a missing space makes a different name, since `1 2` and `12` may be different scenes. Case is matched by no one language's rules, so `Kapı` and `KAPI` differ too.
- Every kind of space, such as a no-break one, is read as a plain space.
