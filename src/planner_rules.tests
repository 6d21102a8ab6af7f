// Checks the rules in NOTES.md on random seasons, by asking the model of drops for a better plan.
import random
import ./drawn {
  close_plantings, dry_season, emptied_seasons, growing_season, quick_crop, seasons, two_storms,
  with_emptyings, with_limits, with_ties,
}
import ./drops { harmless_ways, standings, ways_to_empty, ways_to_hold_instead }
import ./floodings { Flooding, could_end_shortage, floodings_of, planting_day }
import ./ledger { DayPlan }
import ./planner
import ./planner_tests/depth { expect_no_needless_depth }
import ./planner_tests/own_water { expect_no_crop_drained }
import ./planner_tests/sharing { expect_water_shared }
import ./planner_tests/shortages { expect_no_needless_shortage }
import ./plans { plan_for }
import ./samples { drained_at, june, paddy, weather }
import ./scheme { Day, Field, Scheme, Volume }

// Whether a field that was planted today, or in the six days before, is this one or could have
// given its water to it.
fn shares_with_a_planting(scheme: Scheme, plan: [DayPlan], today: Size, at: Size) -> Bool {
  var ways = harmless_ways(scheme, plan, 0, today)
  ways.block(:outside)
  for planting in 0..scheme.fields.size {
    if today - planting_day(scheme, planting) is not 0..=6 { continue }
    if ways.leads(:pool(today, planting), :pool(today, at)) { return true }
  }

  false
}

// Every choice of flooding days for one field or two.
fn flooding_choices(scheme: Scheme, today: Size) -> List<List<Flooding>> {
  var floodings = List<Flooding>(), choices = List<List<Flooding>>()
  for at in 0..scheme.fields.size { floodings += floodings_of(scheme, at, today) }
  for one in floodings {
    choices.push([one])
    for other in floodings {
      if other.field > one.field { choices.push([one, other]) }
    }
  }

  choices
}

fn expect_no_better_pair(scheme: Scheme) {
  plan = plan_for(scheme)
  for today in 0..plan.size {
    for at, field in standings(scheme, plan, today) {
      if field.shortfall() == 0 or not shares_with_a_planting(scheme, plan, today, at) { continue }
      better = flooding_choices(scheme, today)
        .filter(floodings => could_end_shortage(scheme, plan, floodings, today, at))
      expect (today, at, better) == (today, at, [])
    }
  }
}

test "no planting is short if other flooding days for two fields would end that and harm no other" (
  seed: u64,
) {
  set_time_limit(120s)
  var rng = random.new(seed)
  for _ in 0..5 {
    expect_no_better_pair(close_plantings(edit rng, 4, 6, plantings: 2))
  }

  scheme = close_plantings(edit rng, 4, 14, plantings: 2)
  expect_no_better_pair(scheme)
  expect_no_better_pair(with_ties(scheme))
}

test "a field is flooded for a planting that could only be flooded from it" {
  var rng = random.new(1676)
  expect_no_better_pair(with_ties(close_plantings(edit rng, 4, 6, plantings: 2)))
}

test "a planting's shortage is ended on one day though it couldn't be the day before" {
  var rng = random.new(8383)
  expect_no_better_pair(close_plantings(edit rng, 4, 6, plantings: 2))
}

test "a flooding starts later so that the field beside can be flooded, below a harvested field" {
  var rng = random.new(5850)
  expect_no_better_pair(close_plantings(edit rng, 4, 14, plantings: 2))
}

test "a harvested field's water isn't kept from a pair for an earlier crop that never gets it" {
  seed: u64 = each(15697, 18283, 18383)
  var rng = random.new(seed)
  expect_no_better_pair(dry_season(edit rng, 4, 20, plantings: 2))
}

test "flooding two fields together keeps the other rules" (seed: u64) {
  var rng = random.new(seed)
  for _ in 0..10 {
    scheme = close_plantings(edit rng, 6, 12, plantings: 4)
    expect_no_needless_shortage(scheme)
    expect_no_crop_drained(scheme)
    expect_no_needless_depth(scheme)
    expect_water_shared(scheme)
  }
}

test "within the limits, no other flooding days for two fields would end a shortage" (seed: u64) {
  set_time_limit(120s)
  var rng = random.new(seed)
  for days in [6, 6, 6, 14] {
    scheme = close_plantings(edit rng, 4, days, plantings: 2)
    expect_no_better_pair(with_limits(edit rng, scheme))
  }
}

fn expect_emptied_first(scheme: Scheme) {
  plan = plan_for(scheme)
  for today in 0..plan.size {
    for at, field in standings(scheme, plan, today) {
      if not field.is_emptied or field.account.water == 0 { continue }
      if not ways_to_empty(scheme, plan, today, today).leads(:pool(today, at), :outside) {
        continue
      }

      // It's been held back, so no other field can hold that water in its place.
      expect scheme.days[today + 1..].any(day => day.rain > 0)
      season = ways_to_hold_instead(scheme, plan, today)
      expect not season.leads(:pool(today, at), :inlet(today + 1, at))
    }
  }
}

test "an emptied field only keeps water that no other could take, however deep" (seed: u64) {
  set_time_limit(120s)
  for scheme in emptied_seasons(seed) { expect_emptied_first(scheme) }
}

test "between two storms, an emptied field holds no water that another could" (seed: u64) {
  var rng = random.new(seed)
  for _ in 0..10 {
    for fields in [3, 5] {
      scheme = two_storms(edit rng, fields)
      expect_emptied_first(with_emptyings(edit rng, scheme))
    }
  }
}

// Every crop wants water on every day and there's no rain, so no later day has a field flooded or
// held back. Half of these have limits.
fn steady_season(edit rng: random.Rng) -> Scheme {
  scheme = growing_season(edit rng, 8, 10)
  if rng.below(2) == 0 { scheme } else { with_limits(edit rng, scheme) }
}

fn misses_on(scheme: Scheme, plan: [DayPlan], today: Size) -> List<(Volume, Volume)> {
  standings(scheme, plan, today).map(field => (field.shortfall(), field.excess()))
}

test "an emptying costs no target of the days before it" (seed: u64) {
  var rng = random.new(seed)
  for _ in 0..20 {
    usual = steady_season(edit rng)
    scheme = with_emptyings(edit rng, usual)
    (usual_plan, plan) = (plan_for(usual), plan_for(scheme))
    for today, day in scheme.days {
      if scheme.fields.any(field => field.empty_on == day.date) { break }
      expect misses_on(scheme, plan, today) == misses_on(usual, usual_plan, today)
    }
  }
}

test "turns only leave a field deeper past its maximum on a day with an emptying" (seed: u64) {
  var rng = random.new(seed)
  for _ in 0..20 {
    usual = steady_season(edit rng)
    scheme = with_emptyings(edit rng, usual)
    plan = plan_for(scheme)
    for today in 0..plan.size {
      fields = standings(scheme, plan, today)
      if fields.any(field => field.is_emptied) { continue }
      expect fields.all(
        field => field.excess() == 0 or field.account.received <= field.account.released
      )
    }
  }
}

fn expect_losses_left(seed: u64) {
  var rng = random.new(seed)
  for _ in 0..20 {
    var scheme = dry_season(edit rng, 8, 10, plantings: 2)
    for edit field in scheme.fields { field = Field { ..field, has_canal_gate: true, bund: 200 } }
    for edit day in scheme.days { day.supply = 1_000_000 }
    scheme = with_emptyings(edit rng, scheme)
    plan = plan_for(scheme)
    for today in 0..plan.size {
      for field in standings(scheme, plan, today) {
        if field.is_emptied and field.unmet_losses > 0 {
          expect field.account.released <= field.account.received
        }
      }
    }
  }
}

test "an emptied field's losses are left to it if the canal has enough for every crop" (seed: u64) {
  expect_losses_left(seed)
}

test "an emptied field keeps its losses even if its water was only stored for a crop below" {
  expect_losses_left(1110097620656377553)
}

// If an emptied field lets out some of what it would have lost, none of that day's turns drains it.
fn expect_losses_not_drained(scheme: Scheme) {
  plan = plan_for(scheme)
  for today in 0..plan.size {
    var ways = harmless_ways(scheme, plan, today, today)
    ways.block(:outside)
    for at, field in standings(scheme, plan, today) {
      if not field.is_emptied or field.unmet_losses == 0 { continue }
      if field.account.released <= field.account.received { continue }
      expect not ways.leads(:ditch(today), :pool(today, at))
    }
  }
}

test "an emptied field's losses don't go to the ditch" (seed: u64) {
  set_time_limit(120s)
  for scheme in emptied_seasons(seed) { expect_losses_not_drained(scheme) }
}

test "an emptied field's losses aren't drained when another has enough for the crop below" {
  fields = [
    Field {
      ..paddy("f0", 33.03, [:ditch, :field(1)], gate: true),
      area: 1359,
      bund: 143.22,
      seepage: 0.48,
      planted: june(-12),
      empty_on: june(1),
    },
    Field {
      ..drained_at(3, paddy("f1", 37.25, [:field(2)])),
      area: 2080,
      bund: 81.03,
      seepage: 4.41,
      planted: june(-9),
      empty_on: june(1),
    },
    Field {
      ..drained_at(2, paddy("f2", 0, [:ditch])),
      area: 4858,
      bund: 56.07,
      seepage: 0.17,
      planted: june(1),
      empty_on: june(3),
    },
  ]

  days = [
    Day { ..weather(0, evaporation: 3.59, supply: 17), gate_hours: 20, ditch_limit: 20 },
    Day { ..weather(1, evaporation: 6.32, supply: 0), gate_hours: 20, ditch_limit: 30 },
    Day { ..weather(2, evaporation: 1.86, supply: 150), gate_hours: 20, ditch_limit: 5 },
    Day { ..weather(3, evaporation: 10.69, supply: 192), gate_hours: 20, ditch_limit: 45 },
    Day { ..weather(4, evaporation: 11.12, supply: 0), gate_hours: 20, ditch_limit: 25 },
  ]

  expect_losses_not_drained(Scheme { fields, stages: quick_crop, days })
}

test "an emptying outside the forecast changes no turn" (seed: u64) {
  set_time_limit(120s)
  var rng = random.new(seed)
  for usual in seasons(seed) {
    var scheme = copy usual
    for edit field in scheme.fields {
      field.empty_on = june(if rng.below(2) == 0 { -1 } else { usual.days.size })
    }

    expect planner.schedule(scheme) == planner.schedule(usual)
  }
}

test "with emptyings, no other flooding days for two fields would end a shortage" (seed: u64) {
  set_time_limit(120s)
  var rng = random.new(seed)
  for days in [6, 6, 6, 14] {
    scheme = close_plantings(edit rng, 4, days, plantings: 2)
    expect_no_better_pair(with_emptyings(edit rng, scheme))
  }
}

test "a flooded field that's filled to its bund for a refill can still store more" {
  fields = [
    Field {
      ..paddy("f0", 0, [:field(3), :field(1)], gate: true),
      area: 1829,
      bund: 112.78,
      seepage: 3.48,
      planted: june(3),
      empty_on: june(5),
    },
    Field {
      ..paddy("f1", 25.6, [:field(2), :field(3)]),
      area: 4820,
      bund: 59.2,
      seepage: 7.75,
      planted: june(-9),
      empty_on: june(2),
    },
    Field {
      ..paddy("f2", 38.7, [:field(3)], gate: true),
      area: 1101,
      bund: 57.16,
      seepage: 3.33,
      planted: june(-3),
      empty_on: june(2),
    },
    Field {
      ..paddy("f3", 0, [:ditch]),
      area: 3937,
      bund: 63.68,
      seepage: 1.76,
      planted: june(4),
      empty_on: june(3),
    },
  ]

  days = [
    weather(0, evaporation: 0.56, supply: 56),
    weather(1, evaporation: 3.76, supply: 146),
    weather(2, evaporation: 0.16, supply: 234),
    weather(3, evaporation: 6.36, supply: 222),
    weather(4, evaporation: 11.49, supply: 124),
    weather(5, evaporation: 6.03, supply: 488),
  ]

  expect_no_better_pair(Scheme { fields, stages: quick_crop, days })
}
