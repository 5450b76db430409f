// Small generated shoots, and a slow model of them that calls none of the program's logic.
import big { Nat }
import random
import time { Date }
import ./chance { Chance }
import ./shoot { Day, Scene, Shoot, Span, Weather }

pub const weather_names: List<Text> = ["sun", "cloud", "rain"]

// A day's chances are in sixths. Dates are days of May 2027.
pub data SampleDay { date: Int, sixths: List<Int> }
pub data SampleScene { suits: List<Weather>, permit: List<(Int, Int)>? }
pub data Sample { days: List<SampleDay>, scenes: List<SampleScene> }

pub fn may(day: Int) -> Date { Date.of(2027, 5, day) else panic("May has that day") }

// Draws up to four scenes and five days. Dates have gaps, and some weather has no chance.
pub fn Sample.new(seed: u64) -> Sample {
  var rng = random.new(seed), sample = Sample { days: [], scenes: [] }, date = 1
  scene_count = rng.below(5)
  for _ in 0..min(scene_count + rng.below(4), 5) {
    date += if rng.below(4) == 0 { 2 } else { 1 }
    sun = rng.below(7)
    cloud = rng.below(7 - sun)
    sample.days.push(SampleDay { date, sixths: [sun, cloud, 6 - sun - cloud] })
  }

  needs: List<List<Weather>> = [[0], [0], [0, 1], [0, 1], [1, 2], [2], [0, 1, 2], [0, 1, 2]]
  for _ in 0..scene_count {
    var spans = List<(Int, Int)>()
    for _ in 0..rng.below(3) {
      first = 1 + rng.below(date)
      spans.push((first, first + rng.below(4)))
    }

    permit = if spans.is_empty() { none } else { some(spans) }
    sample.scenes.push(SampleScene { suits: needs[rng.below(needs.size)], permit })
  }

  sample
}

pub fn Sample.shoot(self) -> Shoot {
  days = @days.map(day => Day {
    date: may(day.date),
    weights: day.sixths.map(n => Nat.from_u64(u64(n))),
  })

  var scenes = List<Scene>()
  for id, scene in @scenes {
    permit = scene.permit.map(spans => spans.map(((first, last)) => Span {
      first: may(first),
      last: may(last),
    }))

    scenes.push(Scene { name: "Scene {id}", suits: scene.suits, permit })
  }

  Shoot { weather_names, days, scenes }
}

pub fn Sample.allows(self, scene: Int, day: Int, weather: Weather) -> Bool {
  if not @scenes[scene].suits.has(weather) { return false }
  spans = @scenes[scene].permit else return true
  spans.any(((first, last)) => first <= @days[day].date <= last)
}

// Tries every choice in every run of weather, and counts the rolls of a die that finish.
fn Sample.best_rolls(self, day: Int, shot: [Int]) -> Int {
  if day == @days.size {
    return if shot.size == @scenes.size { 1 } else { 0 }
  }

  var total = 0
  for weather, sixths in @days[day].sixths {
    var best = @best_rolls(day + 1, shot)
    for scene in 0..@scenes.size {
      if not shot.has(scene) and @allows(scene, day, weather) {
        best = max(best, @best_rolls(day + 1, shot + [scene]))
      }
    }

    total += sixths * best
  }

  total
}

pub fn Sample.chance_of_rolls(self, rolls: Int) -> Chance {
  Chance(Nat.from_u64(u64(rolls)), Nat.from_u64(6).pow(@days.size))
}

pub fn Sample.best_chance(self) -> Chance { @chance_of_rolls(@best_rolls(0, [])) }
