// A crop that ends a day too shallow has let out none of its own water (rule 7 in NOTES.md).
import random
import ../drawn {
  dry_season, emptied_seasons, limited_seasons, seasons, two_storms, with_limits, with_ties,
}
import ../drops { standings }
import ../plans { outcome, plan_for, turn_volumes }
import ../samples { june, lower, paddy, planting, seedlings, upper, with_ranges }
import ../scheme { Field, Scheme, Stage, Supply }
import ./shortages { expect_no_needless_shortage }

test "a crop isn't drained below its minimum for a planting" {
  top = Field { ..paddy("top", 30, [:field(1)], gate: true), area: 500 }
  scheme = with_ranges([top, planting(4000, 2)], [500, 0, 0])
  expect turn_volumes(scheme) == [[9], [], [2]]
  expect outcome(scheme) == [[20, 0], [16, 0], [10, 0]]
}

test "a planting that's short keeps the water that it stored, though the crop below is short too" {
  expect outcome(seedlings([upper(), lower()], [141, 0, 0, 0]))
    == [[117, 30], [93, 30], [69, 30], [53, 22]]

  // This one is only short on the day of the planting.
  expect outcome(seedlings([Field { ..upper(), planted: june(1) }, lower()], [93, 0]))
    == [[69, 30], [53, 22]]
}

// The top field wants 50 to 70 mm. The one below can store nothing, and wants as much on the second
// day, when the canal is closed.
fn deepening(supply: Supply) -> Scheme {
  top = Field { ..paddy("top", 50, [:field(1)], gate: true), planted: june(-21) }
  var scheme = seedlings([top, lower(planted: -13)], [supply, 0])
  scheme.stages.push(Stage { name: "tillering", days: 30, low: 50, high: 70 })
  scheme
}

test "only what's stored above a crop's minimum goes to a shorter crop below" {
  expect turn_volumes(deepening(500)) == [[36, 8], [12]]
  expect outcome(deepening(500)) == [[70, 30], [50, 34]]
}

test "a crop that's short keeps what earlier turns brought it" {
  expect turn_volumes(deepening(20)) == [[20, 8], []]
  expect outcome(deepening(20)) == [[54, 30], [46, 22]]
}

// The same with a third field like the top one. Neither is due a turn on the first day.
fn deepening_beside_another(supply: Supply) -> Scheme {
  var scheme = deepening(supply)
  scheme.fields[0].start = 58
  scheme.fields.push(Field { ..scheme.fields[0], name: "beside", outlets: [] })
  scheme
}

test "water that can't be stored for the shortest crop is shared equally by the others" {
  expect outcome(deepening_beside_another(14)) == [[53, 30, 53], [45, 22, 45]]
}

test "the crops that stay short share the cost of one that keeps its own water" {
  var scheme = deepening_beside_another(42)
  scheme.stages[1].high = 90
  expect outcome(scheme)[1] == [50, 45, 45]
}

test "a crop shares what the day's turns bring it, and goes short with the one below" {
  scheme = with_ranges([paddy("top", 20, [:field(1)], gate: true), paddy("low", 20)], [8])
  expect turn_volumes(scheme) == [[8, 4]]
  expect outcome(scheme) == [[16, 16]]
}

pub fn expect_no_crop_drained(scheme: Scheme) {
  plan = plan_for(scheme)
  for today in 0..plan.size {
    for field in standings(scheme, plan, today) {
      if field.shortfall() > 0 { expect field.account.released <= field.account.received }
    }
  }
}

test "a crop that ends a day too shallow has let out no more than it took in" (seed: u64) {
  for scheme in seasons(seed) { expect_no_crop_drained(scheme) }
}

test "within the limits, no short crop lets out its own water" (seed: u64) {
  set_time_limit(120s)
  for scheme in limited_seasons(seed) { expect_no_crop_drained(scheme) }
}

test "with emptyings, no short crop lets out its own water" (seed: u64) {
  set_time_limit(120s)
  for scheme in emptied_seasons(seed) { expect_no_crop_drained(scheme) }
}

test "a harvested field's water doesn't go to a planting past a crop that was short before" {
  var rng = random.new(9124)
  scheme = dry_season(edit rng, 24, 20, plantings: 12)
  expect_no_crop_drained(scheme)
  expect_no_needless_shortage(scheme)
}

test "a short crop that's full to its bund isn't drained for a later day's sake" {
  var rng = random.new(2718)
  expect_no_crop_drained(dry_season(edit rng, 8, 10, plantings: 4))
}

test "a later day's flooding doesn't pass stored water through a crop that was short" {
  var rng = random.new(110931)
  scheme = with_ties(dry_season(edit rng, 12, 14, plantings: 6))
  expect_no_crop_drained(scheme)
  expect_no_crop_drained(with_limits(edit rng, scheme))
}

test "a harvested field isn't emptied through a crop that was short before" {
  for scheme in seasons(15078558061095104801) { expect_no_crop_drained(scheme) }
}

fn expect_no_crop_drained_between_storms(seed: u64) {
  var rng = random.new(seed)
  for _ in 0..10 {
    scheme = two_storms(edit rng, 4)
    expect_no_crop_drained(with_limits(edit rng, scheme))
  }
}

test "between two storms, no short crop lets out its own water" (seed: u64) {
  expect_no_crop_drained_between_storms(seed)
}

test "no short crop is drained to ease a deep field, when the storm's rounds are used up" {
  expect_no_crop_drained_between_storms(5028876)
}
