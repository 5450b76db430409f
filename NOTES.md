# Notes

## Open questions
None.

## Rules that must always hold
1. No scene is scheduled twice, outside its permit or in weather that doesn't suit it, even by a starred call.
2. A morning's choice never depends on weather that hasn't happened yet. So days are planned in date order, with none twice.
3. No other way of choosing has a higher chance of finishing, whatever the costs. No way with the same chance has a lower expected cost.
4. The chance of finishing, the expected cost and each scene's chance of being unshot are exactly what a crew gets by following the sheet, with the daily chances as they were written.
5. An impossible shoot has a chance of exactly zero, and a possible one never does.
6. The sheet has a best call for every morning that it can lead to.
7. Every longer permit is valued, and every extra day is valued alone, with its ending permits, with its starting permits and with both. No line is given twice, and each gain and saving is exactly that of its change alone.
8. Everything above the table of values is written before any extra day or longer permit is valued, and before any expected cost is worked out. A description with a mistake prints nothing on standard output.
9. Costs, savings and stars are only worked out or shown for a shoot with a pickup line.
10. A scene is only left off a row if the shoot has a pickup line and the scene has run out. It still counts under PICKUPS, and the page always warns a crew that hasn't shot it.
11. Whatever script the names are in, every table's columns appear in the order of their headings, and each call appears under its own weather.

## Other rules
These are the ones that neither SPEC.md nor README.md gives.

### Reading a description
- Lines end with LF or CR LF. Any other line break between two pieces of text is refused, even in a comment.
- Every kind of space, such as a no-break one, is read as a plain space.
- A line with a control character or a mark of text direction is refused, unless it's a comment. The message names the first one by its code point, in at least four upper-case hex digits.
- A kind of weather can't be called `any`, or have `|`, `,` or `#` in its name. It's matched exactly, so `Sun` isn't `sun`.
- A shoot needs at least one day and one scene. A date that's listed twice is refused.
- A cost may have leading zeros. A pickup line with no name is accepted even if every scene has its own.
- Pickup lines are matched to scenes once the whole file is read. So a line that can't be read is reported first, then the first pickup line that's repeated or names no scene, and then a scene with no cost.

### The table of values
- Among lines with equal gains and equal exact savings, extra days come first, by date and then alone, ending, starting and both. Longer permits follow, by scene and then by date.
- An extra day's line is left out if its group of permits is empty, or has the same scenes as an earlier line for that day.
- Only a table with a `Permit for` line says that another day may gain more.

### Pickups and the sheet
- Under PICKUPS, scenes go by their exact chances of being unshot, and ties go by letter.
- Between choices with equal chances and equal expected costs, shooting beats waiting. Then the scene that suits the fewest kinds of weather goes first, and then the one that's listed first.
- A `+` row comes just after the row with the same letters. One row for both crews would break rule 3, 4 or 6.
- An `Ignore` line's letters are in order. Rule 10's warning comes straight after that line, before any line about `+` rows. The lines below the rows don't affect the widths of the columns.

### Numbers and names in the report
- A percentage is rounded half up. One that would round to 0.00% or 100.00%, but isn't exactly that, prints as <0.01% or >99.99%.
- A negative saving keeps its sign, even as -0.00.
- A name is right-to-left if it has a character in U+0590–08FF, FB1D–FDFF, FE70–FEFC, 10800–10FFF or 1E800–1EFFF. Its one mark follows the whole name, and takes no width in a column. Messages about mistakes have no marks.
