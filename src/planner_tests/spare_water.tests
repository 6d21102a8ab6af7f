// A top-up gives way to a planting (rule 8 in NOTES.md), and water isn't left to dry up in an idle
// field while a crop goes short.
import random
import ../drawn { dry_season, with_emptyings, with_limits, with_ties }
import ../drops { reached_from_idle_fields, standings }
import ../plans { meets_every_target, outcome, plan_for, turn_volumes }
import ../samples { emptied_on, june, paddy, planting, scheme_of, weather, with_ranges }
import ../scheme { Field, Scheme, Supply }

// A tillering crop with a canal gate, at its minimum of 30 mm.
fn old_crop(planted: Int = -21) -> Field {
  Field { ..paddy("old", 30, gate: true), area: 5000, planted: june(planted) }
}

test "a top-up gives way to a planting" {
  scheme = with_ranges([old_crop(), planting(1000, 1, gate: true)], [116, 0])
  expect turn_volumes(scheme) == [[80, 36], []]
  expect outcome(scheme) == [[190, 28], [150, 20]]
}

test "a top-up gives up its room under a bund to a planting's water" {
  top = Field { ..paddy("top", 28, [:field(1)], gate: true), bund: 140 }
  var scheme = with_ranges([top, Field { ..planting(3000, 2), bund: 32 }], [28, 120, 0])
  expect turn_volumes(scheme) == [[28, 28], [120, 92], [12]]

  // The top-up and the planting's water both have to pass through the narrow field.
  narrow = Field { ..planting(800, 9, gate: true), bund: 145, outlets: [:field(1), :field(2)] }
  below = Field { ..old_crop(), has_canal_gate: false }
  scheme = with_ranges([narrow, below, planting(1000, 1)], [500, 0])
  expect turn_volumes(scheme) == [[116, 80, 36], []]
}

test "a top-up gives way even if it would have dried up after a harvest, before the planting" {
  fields = [old_crop(planted: -43), planting(1000, 7, gate: true)]
  scheme = with_ranges(fields, [124, 0, 0, 0, 0, 0, 0, 0])
  expect turn_volumes(scheme)[0] == [40, 84]
  expect outcome(scheme)[7] == [0, 20]
}

test "a harvested field's water is moved early to a planting below that loses less" {
  top = Field { ..old_crop(planted: -43), outlets: [:field(1)] }
  expect outcome(with_ranges([top, planting(2500, 5)], [100, 0, 0, 0, 0, 0]))[5] == [0, 50]
}

test "a planting doesn't take what an earlier day's target needs" {
  scheme = with_ranges([old_crop(), planting(1000, 2, gate: true)], [80, 0, 0])
  expect turn_volumes(scheme) == [[80], [], []]
}

// The first field is harvested on the second day, and is dry a week later. The one beside it loses
// a millimetre a day, and is down to its minimum on day 16. The canal only runs on the first day.
fn long_after_a_harvest(supply: Supply, below: List<Field>) -> Scheme {
  beside = Field { ..old_crop(), area: 2000, start: 47, outlets: [:field(2)] }
  fields: List<Field> = [Field { ..old_crop(planted: -43), seepage: 7 }, beside]
  var scheme = with_ranges(fields + below, [supply] + List.filled(16, Supply(0)))
  for edit day in scheme.days { day.evaporation = 1 }
  scheme
}

test "a top-up gives way to a planting even if it dried up over a week before" {
  expect meets_every_target(long_after_a_harvest(61, [planting(1000, 16)]))
}

test "a top-up that would dry up is spare for flooding, if the way is too narrow for one day" {
  narrow = Field { ..planting(100, 30), outlets: [:field(3)] }
  expect meets_every_target(long_after_a_harvest(62, [narrow, planting(1000, 16)]))
}

test "a top-up that would dry up after a harvest gives way to a growing crop" {
  fields = [
    Field { ..old_crop(planted: -43), seepage: 12 },
    Field { ..old_crop(), area: 1000, start: 62 },
  ]
  expect meets_every_target(with_ranges(fields, [116, 0, 0, 0, 0, 0]))
}

test "water isn't left to dry up in a field that's weeks from planting, above a crop that needs it" {
  fields = [Field { ..paddy("empty", 10, [:field(1)]), planted: june(30) }, paddy("low", 36)]
  expect meets_every_target(with_ranges(fields, [0, 0, 0]))
}

test "what would dry up on an emptying day goes to a crop that's short later" {
  top = Field { ..emptied_on(0, paddy("top", 5, [:field(1)])), planted: june(each(-200, 5)) }
  days = [0, 1].map(day => weather(day, evaporation: 5))
  expect outcome(scheme_of([top, paddy("low", 45)], days)) == [[0, 45], [0, 40]]
}

// This is tried on seasons with no rain, and only counts what a field lost on a day that it ended
// dry. It leaves out the week before that field's planting, and water that a short crop, full to
// its bund, would have to store and let out again.
fn expect_no_water_left_to_dry(scheme: Scheme) {
  plan = plan_for(scheme)
  for today in 0..plan.size {
    supplied = reached_from_idle_fields(scheme, plan, today)
    for at, field in standings(scheme, plan, today) {
      if field.shortfall() > 0 { expect not supplied.has(:pool(today, at)) }
    }
  }
}

fn expect_harvested_losses_used(seed: u64) {
  var rng = random.new(seed)
  for plantings in 0..3 {
    for fields in [3, 4, 8] {
      scheme = dry_season(edit rng, fields, 20, plantings)
      expect_no_water_left_to_dry(scheme)
      expect_no_water_left_to_dry(with_ties(scheme))
    }
  }
}

test "no crop is short of water that dried up in a harvested field, however long before" (
  seed: u64,
) {
  expect_harvested_losses_used(seed)
}

test "no crop is short of water that dried up in a field over a week before it's planted" (
  seed: u64,
) {
  var rng = random.new(seed)
  for fields in [2, 3, 4, 8] {
    var scheme = dry_season(edit rng, fields, 20, plantings: 0)
    for edit field in scheme.fields {
      if rng.below(3) == 0 { field.planted = june(8 + rng.below(16)) }
    }

    expect_no_water_left_to_dry(scheme)
    expect_no_water_left_to_dry(with_ties(scheme))
  }
}

test "within the limits, no crop is short of water that dried up in a harvested field" (seed: u64) {
  var rng = random.new(seed)
  for plantings in 0..3 {
    for fields in [3, 4, 8] {
      scheme = dry_season(edit rng, fields, 20, plantings)
      expect_no_water_left_to_dry(with_limits(edit rng, scheme))
    }
  }
}

fn expect_emptied_losses_used(seed: u64) {
  var rng = random.new(seed)
  for plantings in 0..3 {
    for fields in [3, 4, 8] {
      scheme = dry_season(edit rng, fields, 20, plantings)
      expect_no_water_left_to_dry(with_emptyings(edit rng, scheme))
    }
  }
}

test "no crop is short of water that dried up in an emptied field" (seed: u64) {
  expect_emptied_losses_used(seed)
}

test "losses aren't kept for an earlier crop that the field would have to stay wet to supply" {
  expect_harvested_losses_used(2054326181641536982)
}

test "an emptied field's losses aren't stored in a short crop that would have to let them out" {
  expect_emptied_losses_used(7075023951156303478)
}
