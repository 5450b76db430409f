# Saving Scenes for Rain

`coverset` works out the exact chance of finishing a location shoot when indoor scenes are held in
reserve for bad weather. It prints that chance, what an extra day or a longer permit would add to
it, and a sheet that says what to shoot each morning.

    stet release -o out/coverset
    out/coverset examples/lighthouse.shoot

With no file, it reads standard input:

    out/coverset <<END
    weather sun rain
    day 2027-05-03 sun 60% rain 40%
    day 2027-05-04 sun 1/3 rain 2/3
    scene Harbor chase | sun | 2027-05-03..2027-05-04
    scene Kitchen | any
    END

```
2 scenes in 2 days, Mon 2027-05-03 to Tue 2027-05-04
Chance of finishing: 73.33% (exactly 11/15)

SCENES
   Scene         Weather  Permit
A  Harbor chase  sun      2027-05-03..2027-05-04
B  Kitchen       any      not needed

VALUE OF AN EXTRA DAY OR A LONGER PERMIT
Change                        Date            Chance   Gain  Exact gain
Extra day, with permit for A  Wed 2027-05-05  82.22%  8.89%  4/45
Extra day                     Wed 2027-05-05  73.33%     0%  0
Each line is one change on its own, so the gains can't be added together.
No spare day is listed, so an extra day has the last day's forecast.

DECISION SHEET
Each morning, find the row for the scenes that are left, and shoot the one
under that day's weather. The chance is that of finishing, before the weather
is known. "lost" means that the shoot can no longer be finished.

Mon 2027-05-03  chance  sun  rain
AB              73.33%  A    B

Tue 2027-05-04  chance  sun  rain
A               33.33%  A    lost
B                 100%  B    B
```

The crew shoots at most one scene a day, and learns each day's weather that morning. One day's
weather is taken to be independent of another's.

## Describing a shoot

| Line | Meaning |
|-|-|
| `weather sun cloud rain` | Your own kinds of weather, one word each. This line comes first. |
| `day DATE sun 62.5% rain 3/8` | A shooting day. Its chances add up to exactly 100%, and weather that's left out has none. A date that isn't listed is a day off. |
| `spare DATE sun 50% rain 50%` | A day that isn't in the shoot, to be valued as an extra day. |
| `scene NAME \| sun cloud` | A scene, and the weather that suits it. A cover set has `any`. |
| `scene NAME \| sun \| DATE DATE..DATE` | A scene that's only permitted on these dates. A range includes both ends. |

Dates are written as 2027-05-03. Blank lines, and lines that start with `#`, are skipped.

A dozen scenes over a few weeks take under a second. Each further scene doubles the work, and the
limit is 20. With a permit on every scene, 16 scenes in 22 days took 16 seconds, and 20 scenes in 24
days took 7 minutes and 3 GB.

The exit code is 0 for a report, even of an impossible shoot, 1 for a mistake in the description,
2 for a wrong argument or an unreadable file, and 3 if the output couldn't be written.

## What's proved

These hold of the planner, for every shoot that it's given. The claims are in src/plan.stet,
src/strategies.stet, src/shoot.stet and src/scene_set.stet.

- It only chooses a scene that's still to be shot, within its permit and in weather that suits it.
- Its choices are made from the day, that morning's weather and the scenes that are left. A crew
  that follows them finishes with exactly the chance that it works out.
- No way of choosing from the weather so far has a higher chance.
- The chance is exactly zero if no possible weather lets the shoot be finished, and above zero
  otherwise.

## What's only tested, or checked at run time

Reading the file, rounding percentages, picking and printing the sheet's rows, explaining an
impossible shoot, and setting up each extra day or longer permit and working out its gain are only
tested. On small generated shoots, the tests follow the printed sheet through every run of weather,
and compare the chances and gains with an exhaustive search.

Every run checks that reducing a fraction leaves no remainder, that no chance is above 1, and that
no extra day or longer permit lowers the chance.
