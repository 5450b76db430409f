// The words and tables that the command prints.
import time { Date }
import zone
import ./plan { Plan }
import ./shoot { Day, Scene, Shoot }

pub fn render(shoot: Shoot) -> Text {
  require not shoot.days.is_empty()

  plan = Plan(shoot)
  var sections: List<Text> = [summary(plan)]
  if plan.chance().is_zero() { sections.push(obstacles(shoot)) }
  sections.join("\n")
}

fn summary(plan: Plan) -> Text {
  days = plan.shoot.days
  scenes = plan.shoot.scenes.size.with_noun("scene", "scenes")
  dates = "{long_date(days[0].date)} to {long_date(days[days.size - 1].date)}"
  chance = plan.chance()
  """
    {scenes} in {days.size.with_noun("day", "days")}, {dates}
    Chance of finishing: {chance.percent()} (exactly {chance.fraction()})

    """
}

// Says why a shoot whose chance is zero can't be finished.
fn obstacles(shoot: Shoot) -> Text {
  var reasons = ""
  if shoot.scenes.size > shoot.days.size { reasons += "There are more scenes than days.\n" }
  for scene in shoot.scenes {
    if not shoot.days.any(day => scene.is_permitted(day.date)) {
      reasons += "The permit for {scene.name} covers no shooting day.\n"
    } else if not shoot.days.any(day => might_be_shot(scene, day)) {
      reasons += "The weather for {scene.name} has no chance on any day that it may be shot.\n"
    }
  }

  if reasons.is_empty() { reasons = "Too many scenes depend on the same days.\n" }
  "THIS SHOOT IS IMPOSSIBLE\n{reasons}"
}

fn might_be_shot(scene: Scene, day: Day) -> Bool {
  day.possible_weather().any(weather => scene.allows(day.date, weather))
}

fn long_date(date: Date) -> Text { zone.format("%a %F", date.start_of_day()) }
