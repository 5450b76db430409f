// A slow model of the table of values. Its rows have one space between words.
import ../chance { Chance }
import ../money { Money }
import ./samples { Sample, SampleDay, dated }
import ./wording { letter_of, nearest_days_note, no_spare_note, one_change_note }

// A line that the table of values should have, and the shoot after that change.
pub data Offer { label: Text, date: Int, changed: Sample }

// The nearest shooting day before a date if the step is -1, or after it if the step is 1.
fn nearest_day(sample: Sample, date: Int, step: Int) -> Int? {
  distances = sample.days.map(day => (day.date - date) * step).filter(distance => distance > 0)
  distances.min().map(distance => date + distance * step)
}

// True if the scene's permit covers the nearest shooting day on this side, but not the date.
fn stops_short(sample: Sample, scene: Int, date: Int, step: Int) -> Bool {
  nearest = nearest_day(sample, date, step) else return false
  sample.scenes[scene].is_permitted(nearest) and not sample.scenes[scene].is_permitted(date)
}

pub fn extra_day_offers(sample: Sample) -> List<Offer> {
  last = sample.days[sample.days.size - 1]
  var offers = List<Offer>(), extras = copy sample.spare_days
  if extras.is_empty() { extras.push(SampleDay { ..last, date: last.date + 1 }) }
  sides: List<List<Int>> = [[], [-1], [1], [-1, 1]]
  for extra in extras {
    date = extra.date
    for steps in sides {
      var changed = Sample { ..sample, days: (sample.days + [extra]).sorted_by(day => day.date) }
      var carried = ""
      for id in 0..sample.scenes.size {
        if not steps.any(step => stops_short(sample, id, date, step)) { continue }
        carried += letter_of(id)
        changed.permit_also(id, date)
      }

      if carried.is_empty() and not steps.is_empty() { continue }
      label: Text = if steps.is_empty() {
        "Extra day"
      } else {
        "Extra day, with permit for {carried}"
      }

      if offers.any(offer => offer.date == date and offer.label == label) { continue }
      offers.push(Offer { label, date, changed })
    }
  }

  offers
}

pub fn permit_offers(sample: Sample) -> List<Offer> {
  var offers = List<Offer>()
  for id, scene in sample.scenes {
    spans = scene.permit else continue
    for date in sample.days.map(day => day.date) {
      is_beside = spans.any(((first, last)) => {
        nearest_day(sample, first, -1) == date or nearest_day(sample, last, 1) == date
      })

      if scene.is_permitted(date) or not is_beside { continue }
      var changed = copy sample
      changed.permit_also(id, date)
      offers.push(Offer { label: "Permit for Scene {id}", date, changed })
    }
  }

  offers
}

data ValueRow { text: Text, gain: Chance, saving: Money? }

pub fn expected_rows(sample: Sample) -> List<Text> {
  best = sample.best_chance()
  var rows = (extra_day_offers(sample) + permit_offers(sample)).map(offer => {
    chance = offer.changed.best_chance()
    gain = chance.minus(best) else panic("an extension never does harm")
    var text = "{offer.label} {dated(offer.date)} {chance.percent()} {gain.percent()}"
    var saving: Money? = none
    if not sample.costs.is_empty() {
      amount = sample.expected_cost().minus(offer.changed.expected_cost())
      text += " {amount.rounded()}"
      saving = amount
    }

    ValueRow { text: "{text} {gain.fraction()}", gain, saving }
  })

  // Sorts are stable, so equal gains go by saving, and then in the order of the offers.
  rows.sort_with(
    (a, b) => a.saving is some(own) and b.saving is some(other) and own.is_above(other)
  )
  rows.sort_with((a, b) => a.gain.is_above(b.gain))
  rows.map(row => row.text)
}

pub fn expected_footnotes(sample: Sample) -> List<Text> {
  var footnotes: List<Text> = [one_change_note]
  if not permit_offers(sample).is_empty() { footnotes.push(nearest_days_note) }
  if sample.spare_days.is_empty() { footnotes.push(no_spare_note) }
  footnotes
}
