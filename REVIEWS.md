# Reviews

## 2027-01-08, at 31fe278

**No bug found.**

### What was tried

- 4,000 random shoots of up to 8 scenes and 11 days, against a separate model in exact fractions.
  About 3,000 had pickup lines and 1,500 were impossible. They had shuffled lines, spare days,
  overlapping permits, leap days, ties, and costs from 0 to 999999999. Every chance, gain, saving,
  pickup, row, call and `Ignore` line matched, and so did their order.
- The given cases. All match, with those in turns.jsonl in place of the two that they replace.
- About 80 odd files: malformed chances, dates, ranges and costs, 3,000-digit fractions, the years
  0000 and 9999, look-alike and wide names, control characters, UTF-16, and one shoot given twice.
  Also the report piped back in, a folder, closed input and output, and a full disk. None panicked
  or was misread.
- Large shoots, up to 20 scenes in 24 days and 12 scenes in 365. Times and memory were near those
  in README.md, and a 21st scene is refused.

### Gaps for the owner to decide

Each follows from something that README.md or NOTES.md says, but could hurt a user.

1. **A crew that has departed from the sheet can be shown 100% when it can't finish.**

       weather sun rain
       day 2027-05-03 sun 60% rain 40%
       day 2027-05-04 sun 1/3 rain 2/3
       scene Harbor | sun | 2027-05-03
       scene Kitchen | any
       pickup 2000

   Say that Monday is lost to a broken camera, which leaves A and B. Tuesday's page says `Ignore A`,
   so the crew finds the row `B  100%  B  B`, with no star and no `+` row. Its true chance is 0.
   Only NOTES.md says that such a crew has to run the command again. Should the sheet say so?
2. **A small chance of finishing outranks any cost.** Take a Monday that's sure to be sunny, and a
   Tuesday with a 1% chance of sun. A stunt needs sun and costs 50000 to pick up. A sign needs sun,
   is permitted only on Monday and costs 100. The sheet shoots the sign, for a 1% chance and an
   expected cost of 49500. Shooting the stunt would cost 100, and the report doesn't show that.
3. **A permit that scenes share is understated.** Take two days of `sun 50% rain 50%`, and two scenes
   on one pier, one for sun and one for rain, both permitted only on the first day. Each longer
   permit shows a gain of 25%. One more day for the pier gains 50%, and no line shows that.
4. **Days are taken to be independent, and the report doesn't say so.** One scene that needs sun, in
   three days of `sun 1/2 rain 1/2`, gets 87.50%. If one spell decides all three days, it's 50%.
5. **Some shoots take minutes.** With four runs sharing the machine, 12 scenes in 90 days, each
   permitted on three separate days a week, took nearly 4 minutes. 20 scenes with one permitted day
   each took 5 minutes and 2.5 GB, or with a pickup line 10 minutes and 5 GB, for 39 rows. The chance
   itself came within 10 seconds.
6. **The `+` rows still need an answer** (first in NOTES.md). They're right, but the ticket didn't
   ask for them. They're 70 of the 348 rows on the lighthouse's sheet with `pickup 2000`.

## 2027-01-08, a second review, at 518e092

**One bug found,** in how the sheet reads. No number was wrong.

### Bug: with Hebrew or Arabic weather, the calls appear under the wrong weather

The first kind of weather here is Hebrew for sun, and the second is Hebrew for rain:

    weather שמש גשם
    day 2027-05-03 שמש 60% גשם 40%
    day 2027-05-04 שמש 1/3 גשם 2/3
    scene Harbor | שמש
    scene Kitchen | any

- **The right answer** has Monday's A under sun and B under rain. README.md allows "your own kinds
  of weather", the sheet says to "shoot the one under that day's weather", and SPEC.md says that no
  scene is scheduled in unsuitable weather.
- **What the program did.** It exits with 0 and no warning. Where right-to-left text is laid out
  properly, every page's weather is in reverse order, and its calls aren't. In English, it shows:

      Mon 2027-05-03  chance  rain  sun
      AB              73.33%  A     B

      Tue 2027-05-04  chance  rain  sun
      A               33.33%  A     lost
      B                 100%  B     B

  So the crew is sent to the harbor in rain, and told to give up in sun.
- **How it was seen.** The report was drawn with Pango, GTK's text layout. FriBiDi gives the same
  order, for Arabic too. The bytes are in the right order, so comparing text won't show this, and
  nor will a terminal that ignores direction. A left-to-right mark after the name is refused.

### What was tried

- 300 random shoots of the size that SPEC.md describes: 9 to 13 scenes, with 2 to 7 kinds of
  weather, and 208 with pickup lines. Nothing failed in these comparisons:
  - With the build from before the ticket. Reports with no pickup line, and everything above the
    sheet, are the same. All 131,129 old rows lead to the same chance and calls on the shorter
    sheet. Those calls are legal, and none waits when a scene could be shot.
  - With the scenes and the weather shuffled. The chance, cost, gains and savings are the same.
  - With 990 lines from the table of values written into the file. Each gains and saves what it said.
  - With the build from `stet release`, whose reports are the same.
- The lighthouse example cut short at each of its 1,383 bytes. It's refused with nothing printed,
  except for 91 cuts that leave a valid smaller shoot.
- Links, a named pipe, a terminal, odd file names, input a byte at a time, non-blocking pipes, a
  reader that stalls for 70 seconds, a file replaced during the run, signals, and output that fails
  partway. Each gave the whole report or a failing exit status.
- Up to 27 kinds of weather, 100 spare days, chances with 14 decimal places, and 12 scenes in 1,000
  days. None took a minute.

### More gaps for the owner to decide

The six above are still open.

7. **Which scene looks at risk can depend on the order of the file.** With `pickup 2000`, the
   lighthouse's Coast road is second under PICKUPS at 4.47%, and Beach walk is seventh at 0.63%.
   They differ only in name, and swapping their lines swaps the figures. Both are right for the
   sheet, but the report doesn't say that a tie decided them. Shuffling changed such a figure in 68
   of the 208 shoots.
8. **A longer permit can look worthless when it isn't.** Take a Monday of `sun 10% rain 90%`, a
   Tuesday of `rain 100%`, a Wednesday of `sun 100%`, and a scene that needs sun and is permitted on
   Monday. The only permit line is Tuesday's, which gains 0%. A permit for Wednesday would gain 90%.
   The report doesn't say that only the nearest day is tried.
9. **Weather that was given no chance has no call.** After `day 2027-05-03 sun 100%`, that page has
   no column for rain. If it rains anyway, the sheet names no cover set, even when one is free.
10. **Does "spacing" include a missing space?** NOTES.md says that names that differ only in case or
    spacing are the same. But `INT. KITCHEN` and `INT.KITCHEN` count as two scenes, which made a
    one-day shoot impossible, and a pickup line for one doesn't find the other. Turkish `Kapı` and
    `KAPI` count as two as well.
11. **Memory grows with the days, and README.md doesn't say so.** Its largest figure is 6 GB. With
    no permits or pickup lines, 20 scenes in 60 days took over 8 GB, and 12 scenes in 365 days, with
    chances to 14 decimal places, took 4 GB.
