# Saving Scenes for Rain

`coverset` is a command for a film's location manager. You list the scenes, the weather that each
needs, their permits and each day's forecast. It works out the exact chance of finishing the shoot
when indoor scenes, called *cover sets*, are held in reserve for bad weather.

It prints that chance, what an extra day or a longer permit would add to it, and a sheet that says
what to shoot each morning. Given the cost of coming back for each scene, it also prices the
[pickups](#pickups). Before you rely on a report, read
[what it can't tell you](#what-the-report-cant-tell-you).

## Running it

From this folder, build the command and run it on an example with twelve scenes:

    stet release -o out/coverset
    out/coverset examples/lighthouse.shoot

With no file, it reads standard input. This shoot has one outdoor scene and one cover set:

    out/coverset <<END
    weather sun rain
    day 2027-05-03 sun 60% rain 40%
    day 2027-05-04 sun 1/3 rain 2/3
    scene Harbor chase | sun | 2027-05-03..2027-05-04
    scene Kitchen | any
    END

```
2 scenes in 2 days, Mon 2027-05-03 to Tue 2027-05-04
Chance of finishing: 73.33% (exactly 11/15)

SCENES
   Scene         Weather  Permit
A  Harbor chase  sun      2027-05-03..2027-05-04
B  Kitchen       any      not needed

VALUE OF AN EXTRA DAY OR A LONGER PERMIT
Change                        Date            Chance   Gain  Exact gain
Extra day, with permit for A  Wed 2027-05-05  82.22%  8.89%  4/45
Extra day                     Wed 2027-05-05  73.33%     0%  0
Each line is one change on its own, so the gains can't be added together.
No spare day is listed, so an extra day has the last day's forecast.

DECISION SHEET
Each morning, find the row for the scenes that are left, and shoot the one
under that day's weather. The chance is that of finishing, before the weather
is known. "lost" means that the shoot can no longer be finished.
If a day doesn't go as the sheet says, its later rows may be wrong for you.
List the days and scenes that are left, and run the command again.

Mon 2027-05-03  chance  sun  rain
AB              73.33%  A    B

Tue 2027-05-04  chance  sun  rain
A               33.33%  A    lost
B                 100%  B    B
```

The sheet says to shoot the harbor chase (A) if Monday is sunny, and the kitchen (B) if it rains.
The crew shoots at most one scene a day, and learns each day's weather that morning. "wait" means
that it shoots nothing that day. The sheet only has rows for the mornings that following it can lead
to, and it stops once the shoot is finished or lost.

An impossible shoot has a chance of exactly 0. Its report gives a reason, and still shows whether an
extra day or a longer permit would rescue it.

## Describing a shoot

A description is a text file with these kinds of line:

| Line | Meaning |
|-|-|
| `weather sun cloud rain` | Your own kinds of weather, one word each. This line comes first. |
| `day DATE sun 62.5% rain 3/8` | A shooting day. Its chances add up to exactly 100%, and weather that's left out has none. A date that isn't listed is a day off. |
| `spare DATE sun 50% rain 50%` | A day that isn't in the shoot, to be valued as an extra day. |
| `scene NAME \| sun cloud` | A scene, and the weather that suits it. A cover set has `any`. |
| `scene NAME \| sun \| DATE DATE..DATE` | A scene that's only permitted on these dates. A range includes both ends. |
| `pickup 10000 \| NAME` | What it costs if that scene is still unshot after the last day. |
| `pickup 2000` | That cost for every scene with no line of its own. |

Dates are written as 2027-05-03. Blank lines, and lines that start with `#`, are skipped. A comment
needs a line of its own. A shoot can have up to 20 scenes, and more are refused.

Each scene needs a name of its own. Names match apart from case and invisible characters, both here
and on a pickup line. The amount of space between words doesn't matter, but a missing space makes a
different name, so `INT.KITCHEN` isn't `INT. KITCHEN`. Case is matched by no one language's rules,
so `Kapı` and `KAPI` differ too.

Names can be in any script. The report follows a right-to-left name, such as a Hebrew or Arabic one,
with an invisible left-to-right mark (U+200E), which keeps the columns in order. A description can't
have that mark, so type such a name, or copy it from the description and not from the report.

## Extra days and longer permits

Each line in the table of values is one change to the shoot. Its gain is in percentage points, and
the largest comes first.

Every spare day is valued as an extra day. If you list none, the extra day is the day after the
last, and has the last day's forecast. It's valued alone, with its *ending* permits, with its
*starting* permits, and with both. Ending permits cover the nearest shooting day before it, and
starting permits the nearest after it, but not the day itself. Each gains just that one date. Other
spare days don't count as shooting days.

A longer permit adds one shooting day to one scene's permit. That day is the nearest before or after
one of the permit's ranges.

## Pickups

A crew that can't finish shoots what it can, and comes back later for the rest, as *pickups*. To
price them, add lines like these to the two-day shoot above:

    pickup 2000
    pickup 10000 | Harbor chase

They go anywhere after the weather line, and if there are any, every scene needs a cost. A cost is
plain digits, from 0 to 999999999.

The report is the same above the table of values. Below that, you get:

```
VALUE OF AN EXTRA DAY OR A LONGER PERMIT
Change                        Date            Chance   Gain  Saving  Exact gain
Extra day, with permit for A  Wed 2027-05-05  82.22%  8.89%  888.89  4/45
Extra day                     Wed 2027-05-05  73.33%     0%    0.00  0
...

PICKUPS
Expected cost: 2666.67 (exactly 8000/3)
   Scene          Cost  Unshot  Exactly
A  Harbor chase  10000  26.67%  4/15
B  Kitchen        2000      0%  0

DECISION SHEET
...
Tue 2027-05-04  chance  sun  rain
A               33.33%  A    wait*
B                 100%  B    B
```

- The highest chance of finishing still comes first. Only between choices with exactly equal
  chances, including zero, is the lowest expected cost taken. A scene that costs 0 still has to be
  shot for the shoot to be finished.
- A saving is the shoot's expected cost, less that of the shoot with just that change. It can be
  negative, since a change may open a costly way to finish. Among equal gains, the largest saving
  comes first.
- Unshot is a scene's chance of being left at the end, if the crew follows the sheet. The likeliest
  pickup comes first.
- The sheet never says "lost". A call that leaves no chance of finishing has a star, and the sheet
  carries on. An impossible shoot only gets a sheet if it has pickup lines.

### Scenes that have run out

A scene has *run out* once its permit covers neither that day nor any later shooting day. Spare
days, days off and the weather play no part. It still counts under PICKUPS, but the crew can do
nothing about it, so the sheet leaves it off the rows. Here the harbor is only permitted on Monday:

    weather sun rain
    day 2027-05-03 sun 60% rain 40%
    day 2027-05-04 sun 1/3 rain 2/3
    scene Harbor chase | sun | 2027-05-03
    scene Kitchen | any
    pickup 2000

That shoot's page for Tuesday ignores it:

```
Tue 2027-05-04  chance  sun    rain
B                 100%  B      B
none                0%  wait*  wait*
Ignore A: no permit left.
If an ignored scene is unshot, your chance is 0%, whatever your row says.
```

To find your row, take the scenes that are unshot, and drop those on the page's `Ignore` line. If
that drops them all, use the row `none`, which comes last. The others are in alphabetical order.
If you dropped any, your chance is 0%, whatever the row says.

A crew that has missed a scene may then have the same letters as one that can still finish. Their
chances differ, and their calls may too, since the first crew only has costs left to save. So each
has a row, and the one for the crew that missed a scene has a `+`. Take this shoot:

    weather sun rain
    day 2027-05-03 sun 50% rain 50%
    day 2027-05-04 sun 100%
    day 2027-05-05 sun 10% rain 90%
    scene Harbor chase | sun | 2027-05-03
    scene Signpost | sun | 2027-05-04
    scene Stunt | sun
    pickup 1000
    pickup 50000 | Stunt

On Tuesday, a crew that shot the harbor chase goes on to the signpost (B). One that was rained out
can't finish, so it shoots the costly stunt (C):

```
Tue 2027-05-04  chance  sun
BC              10.00%  B
BC+                 0%  C*
Ignore A: no permit left.
If an ignored scene is unshot, your chance is 0%, whatever your row says.
If an ignored scene is unshot and your letters have a + row, use that one.
```

With `pickup 2000`, the lighthouse example's sheet has 348 rows, and its last page has 15.

## What the report can't tell you

- **Spells of bad weather can make the real chance lower.** One day's weather is taken to be
  independent of another's, and the report doesn't say so. One scene that needs sun, in three days
  that each have an even chance of it, gets 87.50%. If one spell decides all three days, it's 50%.
- **The sheet may be wrong once you depart from it.** After a broken camera, say, your row may be
  missing, or be meant for another crew. It may even show 0% when you could still finish. List the
  days and scenes that are left, and run the command again.
- **Weather that you gave no chance has no call.** After `day 2027-05-03 sun 100%`, that page has no
  column for rain. If it rains anyway, the sheet names no cover set, even when one is free.
- **A small chance of finishing outranks any cost.** The sheet will leave a costly scene at risk to
  keep a 1% chance of finishing, and the report doesn't show what giving up would have saved.
- **A tie may decide which of two like scenes is at risk.** With `pickup 2000`, the lighthouse
  example leaves Coast road unshot 4.47% of the time, and Beach walk 0.63%. They differ only in
  name, and swapping their lines swaps those figures.
- **A permit that scenes share can be understated.** A permit belongs to one scene, and a longer one
  is valued for one scene at a time. No line shows one more day for a whole location.
- **A longer permit is only tried on the nearest days,** so another day may gain more.

## Time and memory

A dozen scenes in three weeks take about a second, but a large shoot can take minutes and many
gigabytes. The command sets no limit on either. Everything above the table of values, including the
chance, is printed before that table or any cost is worked out.

- Each further scene doubles the time and the memory, and pickup lines about double both again.
- The shoot is planned again for each line in the table of values, so the time grows with the days,
  the spare days and the separate dates or ranges in the permits.
- Memory grows with the days and with the digits in the chances.
- Every mix of missed scenes is worked out, so a short sheet may not be a quick one. If 20 scenes
  each have just one day on which they can be shot, 39 rows stand for a million mornings.

These figures are from one run each of a release build. Two scenes in three need sun, and the rest
are cover sets. Each day has `sun 63% rain 37%`, except in the last row, which has
`sun 63.1234567% rain 36.8765433%`.

| Scenes | Days | Each scene's permit | Without pickup lines | With them |
|-|-|-|-|-|
| 12 | 21 | one range | 0.4 seconds, under 20 MB | 0.9 seconds, 21 MB |
| 12 | 28 | three separate days a week | 6 seconds, under 20 MB | 12 seconds, 27 MB |
| 12 | 90 | three separate days a week | 2 minutes, 60 MB | 3.5 minutes, 120 MB |
| 16 | 22 | one range | 11 seconds, 170 MB | 22 seconds, 330 MB |
| 16 | 60 | not needed | 2 seconds, 0.5 GB | 5 seconds, 1 GB |
| 16 | 120 | not needed | 4 seconds, 1.4 GB | 10 seconds, 2.7 GB |
| 20 | 24 | not needed | 13 seconds, 3 GB | 29 seconds, 6 GB |
| 20 | 24 | one range | 4.5 minutes, 3 GB | 9 minutes, 6 GB |
| 20 | 60 | not needed | 35 seconds, 8 GB | 90 seconds, 16 GB |
| 16 | 60 | not needed | 4 seconds, 1.2 GB | 9 seconds, 2.4 GB |

## Exit codes

| Code | Meaning |
|-|-|
| 0 | The report was printed, even if the shoot is impossible. |
| 1 | The description has a mistake. |
| 2 | An argument is wrong, or the file can't be read. |
| 3 | The output couldn't be written. If that happens above the table of values, even with a closed pipe, the command stops there. |
| 101 | One of the [checks at run time](#whats-checked-at-run-time) failed. |
| 141 | The reader left after the part above the table of values, as `head` does. There's no message. |

## What's proved

These hold for every shoot, on any run that gets as far as an answer, taking each day's weather to
be independent. Reading the scenes, permits and costs from your file, and putting each answer in its
place in the report, are [only tested](#whats-only-tested). `stet prove --list-claims` lists the
claims.

**Reading** (src/shoot_file.stet, src/chance.stet)

- A day that's accepted has exactly the date and the chances that are written for it. They add up to
  100%, and weather that's left out has none.
- Every shoot that's planned has its days in date order, with none twice, even with an extra day.

**Planning** (src/plan.stet, src/outlooks.stet, src/strategies.stet, src/shoot.stet,
src/scene_set.stet)

- The planner only chooses a scene that's still to be shot, within its permit and in weather that
  suits it.
- Its choices are made from the day, that morning's weather and the scenes that are left. A crew
  that follows them finishes with exactly the chance that it works out.
- No way of choosing from the weather so far has a higher chance.
- The chance is exactly zero if no possible weather lets the shoot be finished, and above zero
  otherwise.
- All of that holds with costs too. Among the ways of choosing that have the highest chance, the
  planner's has the lowest expected cost. A way with a lower chance may cost less.

**The decision sheet,** before any scene is left off its rows (src/sheet.stet, src/sheet_rules.stet,
src/pickups.stet)

- Until the shoot is finished or called "lost", there's one row for every morning that the sheet can
  lead to, with its exact chance and a call for each kind of weather that can happen. There's no
  other row.
- Each call, starred or not, is to wait or to shoot a scene that's left, within its permit and in
  weather that suits it. No other such choice has a higher chance.
- A call is "lost" when no choice leaves any chance of finishing, and only then. If the shoot has
  costs, that call is starred instead.
- A crew that follows the sheet finishes with exactly the planner's chance.
- With costs, that crew has exactly the planner's expected cost. Each scene is listed once, with
  exactly that crew's chance of leaving it unshot.
- With no costs, no row of a possible shoot's sheet has a scene that has run out.

**Leaving scenes off a page,** before it's turned into text (src/short_sheet.stet)

- A scene is ignored just when some row had it, and its permit covers neither that day nor a later
  shooting day. Each row shows all its other scenes.
- Each row is one that some crew is sent to. No two have the same letters, unless just one has a
  `+`. A row only has a `+` if a crew that can still finish has those letters too.
- A crew that has followed the sheet so far, and finds its row as described above, gets the same
  chance and calls as before any scene was left off. That relies on a check, made whenever rows are
  merged, that they agree.
- A crew that hasn't shot a scene that has run out has no chance of finishing, whether or not it has
  followed the sheet (src/sheet_rules.stet).

**Extra days and longer permits,** before they're turned into text (src/extensions.stet,
src/extension_rules.stet)

- Every spare day is valued, or the day after the last if there are none. It's valued alone, with
  all its ending permits, with all its starting permits, and with both groups together.
- A longer permit is valued for the nearest shooting day before and after each range in a scene's
  permit, unless the permit covers that day already.
- There's no other line, and none is given twice. A line's scenes are in order, with none twice.
- Each chance is the best for the shoot with just that change, and its gain is exact.
- With costs, each saving is exactly the shoot's expected cost, less that of the changed shoot.

**Printing** (src/main.stet)

- The report's first part is printed before any extra day or longer permit is valued, and before any
  expected cost is worked out. It's only tested that this part has everything above the table of
  values.

**Showing a chance or a cost** (src/chance.stet, src/money.stet)

- A fraction is written exactly. A percentage is 0% just when the chance is zero, and 100% only when
  it's certain. Any other is rounded to the nearest hundredth, but never shown as 0.00% or 100.00%.
- An expected cost or a saving is rounded to the nearest hundredth, with halves away from zero.
  Writing it with its point and its sign is only tested.

## What's only tested

- **The rest of reading a file is only tested.** Tests check that a valid one is accepted, that each
  day's line ends up in the shoot, and that each scene gets its weather, its permit and its cost.
  They also check that no scene is listed twice, and the messages for mistakes.
- **So is the report's text.** That covers which number, date, name or letter goes where, that
  fractions are in lowest terms, the heading and reason for an impossible shoot, and the exit codes.
- **So are the warnings.** A page that ignores a scene warns a crew that hasn't shot it. With that
  warning, no crew is told a better chance than it has, even if it has departed from the sheet. The
  table of values says so whenever some day for a permit wasn't tried.
- **So is the layout of right-to-left names.** A small model of a screen checks that they move no
  other column.
- **So is the order of things.** That covers how ties are broken between equal chances and costs,
  and the order of the table of values, of the pickups and of a page's rows.

The tests write generated shoots of up to 6 scenes and 17 days as files, with spare days, and read
the printed report as a user would. They follow its sheet through every run of weather, and compare
its chance and its whole table of values with an exhaustive search. With pickup lines, they also
compare every call with that search's, and the PICKUPS section with what following the sheet leaves.

Whole reports are checked exactly in src/cases/, and the tests' models and helpers are in
src/testing/. If you change a sentence that recurs in reports, change src/testing/wording.tests too,
and save examples/lighthouse.report again, since the built program's report has to match it. Run
`stet prove --thorough` and `stet test --thorough --scripts` to check everything.

## What's checked at run time

The proofs of exactness rely on two checks that are made on every call: that dividing by a common
factor leaves no remainder, and that a denominator is above zero and a chance is at most 1. Every
run also checks that no extra day or longer permit lowers the chance, and working out the pickups
checks that the sheet has each row and call that it looks up. Rows that are merged are checked to
have the same chance and calls. A check that failed would stop the command with exit code 101,
though the part above the table of values may have been printed by then.
