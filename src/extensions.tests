import ./testing/samples { Sample, SampleDay, date_number }
import ./shoot_file

// Friday, Saturday and Monday.
const calendar = """
  weather sun rain
  day 2027-05-07 sun 50% rain 50%
  day 2027-05-08 sun 50% rain 50%
  day 2027-05-10 sun 25% rain 75%
  """

fn gains(lines: Str) -> List<Text> {
  value_all(Plan(shoot_file.parse("{calendar}\n{lines}"))).map(valuation => {
    gain = valuation.gain.fraction()
    match valuation.extension {
      :extra_day(day, carried) => "day {day.date.day} with {carried}: {gain}"
      :longer_permit(scene, date) => "permit {scene} on {date.day}: {gain}"
    }
  })
}

test "with no spare days, the extra day follows the last and has its forecast" {
  expect gains("scene Beach | sun") == ["day 11 with []: 3/64"]
}

test "each spare day is valued alone, wherever it falls" {
  spares =
    "spare 2027-05-09 sun 1/3 rain 2/3\nspare 2027-05-12 sun 100%\nspare 2027-05-01 rain 100%"
  expect gains("scene Beach | sun\n{spares}")
    == ["day 12 with []: 3/16", "day 9 with []: 1/16", "day 1 with []: 0"]
}

test "a spare day takes its place in the calendar" {
  shoot = shoot_file.parse("{calendar}\nscene Beach | sun\nspare 2027-05-09 sun 100%")
  expect extended(shoot, extra_days(shoot)[0]).days.map(day => day.date.day) == [7, 8, 9, 10]
}

test "a permit grows by one shooting day at either end, skipping days off" {
  expect gains("scene Pier | sun | 2027-05-08")
    == ["permit 0 on 7: 1/4", "permit 0 on 10: 1/8", "day 11 with []: 0"]
}

test "a gap in a permit is offered once, and a permit that ends with the shoot is carried over" {
  expect gains("scene Pier | sun | 2027-05-07 2027-05-10")
    == ["permit 0 on 8: 3/16", "day 11 with [0]: 3/32", "day 11 with []: 0"]
}

test "no day is offered after the calendar's last" {
  expect gains("scene Beach | sun\nday 9999-12-31 rain 100%").is_empty()
}

fn day_after(day: SampleDay) -> SampleDay { SampleDay { ..day, date: day.date + 1 } }

test "each valuation matches an exhaustive search of the changed shoot" (seed: u64) {
  sample = Sample(seed)
  for valuation in value_all(Plan(sample.shoot())) {
    var changed = copy sample
    match valuation.extension {
      :extra_day(day, carried) => {
        spare = sample.spare_days.first_where(listed => listed.date == date_number(day.date))
        changed.days.push(spare else day_after(sample.days[sample.days.size - 1]))
        changed.days.sort_by(listed => listed.date)
        for scene in carried { changed.permit_also(scene, date_number(day.date)) }
      }
      :longer_permit(scene, date) => changed.permit_also(scene, date_number(date))
    }

    expect valuation.chance == changed.best_chance()
    expect valuation.chance.minus(valuation.gain) == sample.best_chance()
  }
}
