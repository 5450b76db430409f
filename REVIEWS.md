# Reviews

## 2027-01-08, at 31fe278

**No bug found.**

### What was tried

- 4,000 random shoots of up to 8 scenes and 11 days, against a separate model in exact fractions.
  About 3,000 had pickup lines and 1,500 were impossible. They had shuffled lines, spare days,
  overlapping permits, leap days, ties, and costs from 0 to 999999999. Every chance, gain, saving,
  pickup, row, call and `Ignore` line matched, and so did their order.
- The given cases. All match, with those in turns.jsonl in place of the two that they replace.
- About 80 odd files: malformed chances, dates, ranges and costs, 3,000-digit fractions, the years
  0000 and 9999, look-alike and wide names, control characters, UTF-16, and one shoot given twice.
  Also the report piped back in, a folder, closed input and output, and a full disk. None panicked
  or was misread.
- Large shoots, up to 20 scenes in 24 days and 12 scenes in 365. Times and memory were near those
  in README.md, and a 21st scene is refused.

### Gaps for the owner to decide

Each follows from something that README.md or NOTES.md says, but could hurt a user.

1. **A crew that has departed from the sheet can be shown 100% when it can't finish.**

       weather sun rain
       day 2027-05-03 sun 60% rain 40%
       day 2027-05-04 sun 1/3 rain 2/3
       scene Harbor | sun | 2027-05-03
       scene Kitchen | any
       pickup 2000

   Say that Monday is lost to a broken camera, which leaves A and B. Tuesday's page says `Ignore A`,
   so the crew finds the row `B  100%  B  B`, with no star and no `+` row. Its true chance is 0.
   Only NOTES.md says that such a crew has to run the command again. Should the sheet say so?
2. **A small chance of finishing outranks any cost.** Take a Monday that's sure to be sunny, and a
   Tuesday with a 1% chance of sun. A stunt needs sun and costs 50000 to pick up. A sign needs sun,
   is permitted only on Monday and costs 100. The sheet shoots the sign, for a 1% chance and an
   expected cost of 49500. Shooting the stunt would cost 100, and the report doesn't show that.
3. **A permit that scenes share is understated.** Take two days of `sun 50% rain 50%`, and two scenes
   on one pier, one for sun and one for rain, both permitted only on the first day. Each longer
   permit shows a gain of 25%. One more day for the pier gains 50%, and no line shows that.
4. **Days are taken to be independent, and the report doesn't say so.** One scene that needs sun, in
   three days of `sun 1/2 rain 1/2`, gets 87.50%. If one spell decides all three days, it's 50%.
5. **Some shoots take minutes.** With four runs sharing the machine, 12 scenes in 90 days, each
   permitted on three separate days a week, took nearly 4 minutes. 20 scenes with one permitted day
   each took 5 minutes and 2.5 GB, or with a pickup line 10 minutes and 5 GB, for 39 rows. The chance
   itself came within 10 seconds.
6. **The `+` rows still need an answer** (first in NOTES.md). They're right, but the ticket didn't
   ask for them. They're 70 of the 348 rows on the lighthouse's sheet with `pickup 2000`.
