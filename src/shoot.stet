// A shoot as the location manager describes it, and the rule for when a scene may be shot.
import big { Nat }
import time { Date }
import ./chance { add_up }
import ./scene_set { SceneId, SceneSet, max_scenes }

// A kind of weather, by its position in `Shoot.weather_names`.
pub type Weather = Size

// The chance of each kind of weather is its weight, divided by the total of the day's weights.
pub data Day { date: Date, weights: List<Nat> }

// A run of dates, including both ends.
pub data Span { first: Date, last: Date }

// A scene that needs no permit has none, and may be shot on any day.
pub data Scene { name: Text, suits: List<Weather>, permit: List<Span>? }

pub const max_cost = 999_999_999

// What it costs to come back for a scene that's still unshot after the last day.
pub type Cost = Int where 0 <= it <= max_cost

// Spare days aren't part of the shoot, but could be added to it. If there are costs, each scene
// has one.
pub data Shoot {
  weather_names: List<Text>,
  days: List<Day>,
  spare_days: List<Day> = [],
  scenes: Scenes,
  costs: Costs? = none,
}

pub type Scenes = List<Scene> where it.size <= max_scenes
pub type Costs = List<Cost> where it.size <= max_scenes

pub fn Shoot.has_costs(self) -> Bool { @costs is not none }

// The days are in date order, and no date is listed twice, whether as a day or as a spare day.
pub spec fn Shoot.has_valid_calendar(self) -> Bool {
  is_in_date_order(@days)
    and @spare_days.all_distinct(spare => spare.date)
    and every spare in @spare_days { not has_date(@days, spare.date) }
}

pub spec fn is_in_date_order(days: [Day]) -> Bool {
  every later in 0..days.size {
    every earlier in 0..later { days[earlier].date < days[later].date }
  }
}

pub spec fn has_date(days: [Day], date: Date) -> Bool {
  any day in days { day.date == date }
}

pub fn Day.total_weight(self) -> Nat {
  claim result.value() == @weights.sum(weight => weight.value())

  add_up(@weights)
}

pub fn Day.possible_weather(self) -> List<Weather> {
  claim every weather: Weather {
    result.has(weather) == (weather < @weights.size and @weights[weather].value() > 0)
  }

  var possible = List<Weather>()
  for weather, weight in @weights {
    if not weight.is_zero() { possible.push(weather) }
  }

  possible
}

pub fn Scene.is_permitted(self, date: Date) -> Bool {
  spans = @permit else return true
  spans.any(span => span.first <= date and date <= span.last)
}

pub fn Scene.allows(self, date: Date, weather: Weather) -> Bool {
  // **Permits and weather.** A scene may be shot just when the weather suits it, and the date is
  // within its permit, if it has one.
  claim result
    == (@suits.has(weather) and match @permit {
      some(spans) => any span in spans { not (date < span.first or span.last < date) }
      none => true
    })

  @suits.has(weather) and @is_permitted(date)
}

pub fn Shoot.all_scenes(self) -> SceneSet {
  claim every scene in 0..max_scenes { result.has(scene) == (scene < @scenes.size) }

  SceneSet.first(@scenes.size)
}

// True if the scene's permit covers neither this shooting day nor a later one.
pub fn Shoot.has_run_out(self, scene: SceneId, day: Size) -> Bool {
  require scene < @scenes.size, day < @days.size
  claim result
    == every later in day..@days.size { not @scenes[scene].is_permitted(@days[later].date) }

  // **Nothing is given up.** No weather would let a scene that has run out be shot.
  claim if result {
    every later in day..@days.size {
      every weather: Weather { not @scenes[scene].allows(@days[later].date, weather) }
    }
  }

  not @days[day..].any(later => @scenes[scene].is_permitted(later.date))
}
