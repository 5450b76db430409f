import ./testing/samples { Sample, SampleDay, SampleScene }
import ./shoot { Cost }

const sun = 0
const rain = 2
const indoor = SampleScene { suits: [0, 1, 2], permit: none }
const outdoor = SampleScene { suits: [sun], permit: none }

// Plans for the days numbered from 1 on, each as likely to be sunny as wet.
fn plan_for(day_count: Size, scenes: List<SampleScene>, costs: List<Cost> = []) -> Plan {
  days = List.filled_by(day_count, day => SampleDay { date: day + 1, faces: [3, 0, 3] })
  Plan(Sample { days, scenes, costs }.shoot())
}

test "the cover set is saved for rain" {
  plan = plan_for(2, [indoor, outdoor])
  expect plan.choice(0, sun, SceneSet.first(2)) == 1
  expect plan.choice(0, rain, SceneSet.first(2)) == 0
  expect plan.chance().fraction() == "3/4"
}

test "a cover set is shot in the sun if its permit is about to end" {
  plan = plan_for(3, [outdoor, SampleScene { ..indoor, permit: [(1, 1)] }])
  expect plan.choice(0, sun, SceneSet.first(2)) == 1
  expect plan.chance().fraction() == "3/4"
}

test "a tie goes to the scene that suits the least weather, and then to the first listed" {
  days = List.filled_by(4, day => SampleDay { date: day + 1, faces: [6, 0, 0] })
  plan = Plan(Sample { days, scenes: [indoor, outdoor, outdoor] }.shoot())
  expect plan.chance().is_certain()
  expect plan.choice(0, sun, SceneSet.first(3)) == 1
}

test "an impossible shoot has a chance of exactly zero" {
  first_day_only = SampleScene { ..indoor, permit: [(1, 1)] }
  expect plan_for(0, [indoor]).chance().is_zero()
  expect plan_for(1, [indoor, indoor]).chance().is_zero()
  expect plan_for(9, [first_day_only, first_day_only]).chance().is_zero()
  expect plan_for(9, [SampleScene { suits: [1], permit: none }]).chance().is_zero()
}

test "the chance stays exact when the weights outgrow 64 bits" {
  expect plan_for(31, [outdoor]).chance().fraction() == "2147483647/2147483648"
}

test "the chance is the best that an exhaustive search finds" (seed: u64) {
  sample = Sample(seed)
  expect Plan(sample.shoot()).chance() == sample.best_chance()
}

test "many generated shoots are neither impossible nor certain" {
  chances = List.filled_by(100, seed => Plan(Sample(u64(seed)).shoot()).chance())
  expect chances.count(chance => not chance.is_zero() and not chance.is_certain()) >= 40
  expect chances.count(chance => chance.is_zero()) >= 5
}

test "between equal chances, even of zero, the costlier scene is shot first" {
  expect plan_for(each(1..=3), [outdoor, outdoor], [5, 6]).choice(0, sun, SceneSet.first(2)) == 1
  expect plan_for(1, [outdoor, indoor], [5, 6]).choice(0, sun, SceneSet.first(2)) == 1
}

test "the highest chance comes first, whatever it costs" {
  plan = plan_for(2, [outdoor, SampleScene { ..outdoor, permit: [(1, 1)] }], [999_999_999, 0])
  expect plan.choice(0, sun, SceneSet.first(2)) == 1
  expect plan.expected_cost()?.fraction() == "999999999/2"
}

test "the expected cost stays exact when the weights outgrow 64 bits" {
  expect plan_for(70, [outdoor], [999_999_999]).expected_cost()?.fraction()
    == "999999999/1180591620717411303424"
}

test "a shoot with no costs gets no cost outlooks" {
  expect plan_for(2, [indoor, outdoor]).cost_outlooks is none
}

test "the expected cost is the one that an exhaustive search finds" (seed: u64) {
  sample = each(Sample.short(seed), Sample.long(seed)).with_costs(seed)
  plan = Plan(sample.shoot())
  expect plan.chance() == sample.best_chance()
  expect plan.expected_cost() == sample.expected_cost()
}
