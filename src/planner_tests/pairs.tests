// No planting goes short when other flooding days for two fields would give it enough (rule 9 in
// NOTES.md).
import random
import ../drawn { close_plantings, dry_season, quick_crop, with_emptyings, with_limits, with_ties }
import ../drops { harmless_ways, standings }
import ../floodings { Flooding, could_end_shortage, floodings_of, planting_day }
import ../ledger { DayPlan }
import ../plans { meets_every_target, outcome, plan_for, turn_volumes }
import ../samples { june, paddy, planting, weather, with_ranges }
import ../scheme { Area, Field, Outlet, Scheme, Supply, Volume }
import ./depth { expect_no_needless_depth }
import ./own_water { expect_no_crop_drained }
import ./sharing { expect_water_shared }
import ./shortages { expect_no_needless_shortage }

// The canal feeds a field that's planted on the third day, which feeds one that's planted on the
// second.
fn neighbours(upper_area: Area, lower_area: Area, supplies: [Supply]) -> Scheme {
  top = Field { ..planting(upper_area, 2, gate: true), outlets: [:field(1)] }
  with_ranges([top, planting(lower_area, 1)], supplies)
}

// The same scheme, with seedlings that want exactly 20 mm.
fn exactly(take scheme: Scheme) -> Scheme {
  scheme.stages[0].high = 20
  scheme
}

test "a planting is flooded earlier, to leave room in the field above for that one's own water" {
  expect meets_every_target(neighbours(500, 2000, [150, 250, 0]))
  expect turn_volumes(exactly(neighbours(500, 2000, [31, 250, 0]))) == [[31, 31], [75, 41], [16]]
}

test "a planting isn't flooded ahead if the water only lasts for both in the field above" {
  expect meets_every_target(neighbours(500, 1000, [60, 0, 0]))
  expect turn_volumes(exactly(neighbours(500, 1000, [58, 0, 0]))) == [[58], [28], [8]]
}

test "two plantings are flooded together though another crop is short anyway" {
  var scheme = exactly(neighbours(500, 1000, [58, 0, 0]))
  scheme.fields[1].has_canal_gate = true
  scheme.fields.push(Field { ..paddy("hill", 28), planted: june(-2) })
  expect turn_volumes(scheme) == [[58], [28], [8]]
  expect outcome(scheme) == [[54, 0, 20], [22, 20, 12], [10, 20, 4]]
}

test "a field that needs no flooding for itself stores water for a planting below" {
  expect turn_volumes(exactly(neighbours(1000, 4000, [138, 0, 50]))) == [[138], [112], [50, 32]]
}

test "two plantings are flooded together with a crop between them" {
  var scheme = exactly(neighbours(500, 1000, [74, 0, 0]))
  scheme.fields.insert(1, Field { ..paddy("middle", 28, [:field(2)]), planted: june(-2) })
  expect turn_volumes(scheme) == [[74], [36, 28], [16, 8]]
}

test "a field that's weeks from planting isn't flooded to store water for a crop below" {
  top = Field { ..planting(1000, 24, gate: true), outlets: [:field(1)] }
  scheme = exactly(with_ranges([top, Field { ..paddy("low", 20), planted: june(-11) }], [500, 0]))
  expect turn_volumes(scheme) == [[8, 8], []]
}

test "if there isn't enough for two plantings, the earlier day comes first" {
  expect outcome(exactly(neighbours(500, 1000, [40, 0, 0]))) == [[0, 28], [0, 20], [0, 12]]
  expect outcome(exactly(neighbours(1000, 4000, [138, 0, 0])))[1] == [10, 80]
}

// An empty field above a crop that's short on the second day, unless water is stored for it. The
// crop has been in the ground for so many days by then.
fn empty_above_a_crop(days_to_planting: Int, crop_age: Int) -> Scheme {
  top = Field { ..planting(1000, days_to_planting, gate: true), outlets: [:field(1)] }
  crop = Field { ..paddy("crop", 20), planted: june(1 - crop_age) }
  exactly(with_ranges([top, crop], [500, 0]))
}

test "a field stores water for a planting only in its own last week, and the planting's first" {
  expect turn_volumes(empty_above_a_crop(7, crop_age: 6)) == [[24, 8], [8]]
  expect turn_volumes(empty_above_a_crop(8, crop_age: 6)) == [[8, 8], []]
  expect turn_volumes(empty_above_a_crop(7, crop_age: 7)) == [[8, 8], []]
}

// The planting loses nothing but evaporation, so it has enough without the empty field's help.
test "a field stores water for an older crop only if that shares its water with a planting" {
  (outlets, stored): (List<Outlet>, Volume) = each(([], 0), ([:field(2)], 8))
  top = Field { ..planting(1000, 7, gate: true), outlets: [:field(2)] }
  new = Field { ..paddy("new", 36, outlets, gate: true), bund: 36 }
  crop = Field { ..paddy("crop", 20), seepage: 20, planted: june(-9) }
  expect outcome(with_ranges([top, new, crop], [500, 0]))[0][0] == stored
}

test "two plantings are flooded together among 198 crops that use up the canal" {
  var scheme = exactly(neighbours(500, 1000, [58, 0, 0].map(own => Supply(own + 198 * 8))))
  scheme.fields += List.filled(198, Field { ..paddy("crop", 20, gate: true), planted: june(-8) })
  expect meets_every_target(scheme)
}

test "each of a hundred pairs is flooded together, if they don't compete" {
  var scheme = exactly(neighbours(500, 2000, [15_000, 25_000, 0]))
  pair = copy scheme.fields
  for top in 2..200 by 2 {
    scheme.fields += [Field { ..pair[0], outlets: [:field(top + 1)] }, copy pair[1]]
  }

  expect meets_every_target(scheme)
}

// Whether a field that was planted today, or in the six days before, is this one or could have
// given its water to it.
fn shares_with_a_planting(scheme: Scheme, plan: [DayPlan], today: Size, at: Size) -> Bool {
  var ways = harmless_ways(scheme, plan, 0, today)
  ways.block(:outside)
  for planting in 0..scheme.fields.size {
    if today - planting_day(scheme, planting) is not 0..=6 { continue }
    if ways.leads(:pool(today, planting), :pool(today, at)) { return true }
  }

  false
}

// Every choice of flooding days for one field or two.
fn flooding_choices(scheme: Scheme, today: Size) -> List<List<Flooding>> {
  var floodings = List<Flooding>(), choices = List<List<Flooding>>()
  for at in 0..scheme.fields.size { floodings += floodings_of(scheme, at, today) }
  for one in floodings {
    choices.push([one])
    for other in floodings {
      if other.field > one.field { choices.push([one, other]) }
    }
  }

  choices
}

// No planting, or crop that it could give water to, is short if other flooding days for two fields
// would end that and harm no other. This is tried on two plantings with no rain, against plans that
// keep the other fields wet on the same nights. Pairs in a large scheme have only examples.
fn expect_no_better_pair(scheme: Scheme) {
  plan = plan_for(scheme)
  for today in 0..plan.size {
    for at, field in standings(scheme, plan, today) {
      if field.shortfall() == 0 or not shares_with_a_planting(scheme, plan, today, at) { continue }
      better = flooding_choices(scheme, today)
        .filter(floodings => could_end_shortage(scheme, plan, floodings, today, at))
      expect (today, at, better) == (today, at, [])
    }
  }
}

test "no planting is short if other flooding days for two fields would end that and harm no other" (
  seed: u64,
) {
  set_time_limit(120s)
  var rng = random.new(seed)
  for _ in 0..5 {
    expect_no_better_pair(close_plantings(edit rng, 4, 6, plantings: 2))
  }

  scheme = close_plantings(edit rng, 4, 14, plantings: 2)
  expect_no_better_pair(scheme)
  expect_no_better_pair(with_ties(scheme))
}

test "within the limits, no other flooding days for two fields would end a shortage" (seed: u64) {
  set_time_limit(120s)
  var rng = random.new(seed)
  for days in [6, 6, 6, 14] {
    scheme = close_plantings(edit rng, 4, days, plantings: 2)
    expect_no_better_pair(with_limits(edit rng, scheme))
  }
}

test "with emptyings, no other flooding days for two fields would end a shortage" (seed: u64) {
  set_time_limit(120s)
  var rng = random.new(seed)
  for days in [6, 6, 6, 14] {
    scheme = close_plantings(edit rng, 4, days, plantings: 2)
    expect_no_better_pair(with_emptyings(edit rng, scheme))
  }
}

test "flooding two fields together keeps the other rules" (seed: u64) {
  var rng = random.new(seed)
  for _ in 0..10 {
    scheme = close_plantings(edit rng, 6, 12, plantings: 4)
    expect_no_needless_shortage(scheme)
    expect_no_crop_drained(scheme)
    expect_no_needless_depth(scheme)
    expect_water_shared(scheme)
  }
}

test "a field is flooded for a planting that could only be flooded from it" {
  var rng = random.new(1676)
  expect_no_better_pair(with_ties(close_plantings(edit rng, 4, 6, plantings: 2)))
}

test "a planting's shortage is ended on one day though it couldn't be the day before" {
  var rng = random.new(8383)
  expect_no_better_pair(close_plantings(edit rng, 4, 6, plantings: 2))
}

test "a flooding starts later so that the field beside can be flooded, below a harvested field" {
  var rng = random.new(5850)
  expect_no_better_pair(close_plantings(edit rng, 4, 14, plantings: 2))
}

test "a harvested field's water isn't kept from a pair for an earlier crop that never gets it" {
  seed: u64 = each(15697, 18283, 18383)
  var rng = random.new(seed)
  expect_no_better_pair(dry_season(edit rng, 4, 20, plantings: 2))
}

test "a flooded field that's filled to its bund for a refill can still store more" {
  fields = [
    Field {
      ..paddy("f0", 0, [:field(3), :field(1)], gate: true),
      area: 1829,
      bund: 112.78,
      seepage: 3.48,
      planted: june(3),
      empty_on: june(5),
    },
    Field {
      ..paddy("f1", 25.6, [:field(2), :field(3)]),
      area: 4820,
      bund: 59.2,
      seepage: 7.75,
      planted: june(-9),
      empty_on: june(2),
    },
    Field {
      ..paddy("f2", 38.7, [:field(3)], gate: true),
      area: 1101,
      bund: 57.16,
      seepage: 3.33,
      planted: june(-3),
      empty_on: june(2),
    },
    Field {
      ..paddy("f3", 0, [:ditch]),
      area: 3937,
      bund: 63.68,
      seepage: 1.76,
      planted: june(4),
      empty_on: june(3),
    },
  ]

  days = [
    weather(0, evaporation: 0.56, supply: 56),
    weather(1, evaporation: 3.76, supply: 146),
    weather(2, evaporation: 0.16, supply: 234),
    weather(3, evaporation: 6.36, supply: 222),
    weather(4, evaporation: 11.49, supply: 124),
    weather(5, evaporation: 6.03, supply: 488),
  ]

  expect_no_better_pair(Scheme { fields, stages: quick_crop, days })
}
