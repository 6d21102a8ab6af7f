// A field is only left too deep for want of a safe turn, or to spare a bund (rule 5 in NOTES.md).
import random
import ../drawn {
  emptied_seasons, limited_seasons, random_scheme, rota_scheme, seasons, two_storms, with_limits,
  with_ties,
}
import ../drops { could_overtop, harmless_ways, standing, standings }
import ../plans { outcome, plan_for, spills, turn_volumes }
import ../samples { june, paddy, scheme_of, weather, with_ditch }
import ../scheme { Depth, Field, Scheme, Stage, Supply, Volume }

test "a field stays too deep rather than overtop the one below" {
  low = Field { ..paddy("low", 120, [:ditch]), area: 100 }
  scheme = scheme_of([paddy("top", 120, [:field(1)]), low], [weather(0, rain: 10), weather(1)])

  // The low field is drained to the bottom of its range, to make the most room for the second day.
  expect outcome(scheme) == [[128, 4], [117, 8]]
}

test "a second outlet is used when the first is full" {
  fields = [paddy("a", 120, [:field(1), :field(2)]), paddy("b", 75), paddy("c", 45)]
  expect outcome(scheme_of(fields, [weather(0)])) == [[80, 80, 80]]
}

test "a field is lowered early when its way out is too narrow for one day" {
  low = Field { ..paddy("low", 0, [:ditch]), bund: 60, planted: june(9) }
  scheme = scheme_of([paddy("top", 80, [:field(1)]), low], [weather(0), weather(1, rain: 40)])
  expect outcome(scheme).map(day => day[0]) == [60, 80]
}

test "a field is lowered before a day on which the ditch is full" {
  scheme = scheme_of([paddy("a", 70, [:ditch])], [weather(0), weather(1, rain: 40)])
  expect turn_volumes(with_ditch(scheme, [none, 5])) == [[25], [5]]
}

test "a spill comes first in the ditch, and may leave no room for a turn" {
  (limit, turns): (Supply, List<Volume>) = each((25, [5]), (20, []), (19, []))
  scheme = scheme_of([paddy("a", 140, [:ditch])], [weather(0, rain: 30)])
  expect turn_volumes(with_ditch(scheme, [limit])) == [turns]
}

// The low field has no outlet. Water is let into it while it's dry, before the first storm, and
// held back from it for the second. That leaves it room for 5 mm on the fourth day.
test "room that's left under a bund goes to the earliest field that's too deep" {
  fields = [
    Field { ..paddy("top", 15, [:field(1)]), bund: 120, planted: june(2) },
    Field { ..paddy("low", 0), bund: 135, seepage: 5, planted: june(6) },
  ]

  stages: List<Stage> = [
    Stage { name: "seedling", days: 3, low: 20, high: 35 },
    Stage { name: "tillering", days: 9, low: 90, high: 90 },
  ]

  rains: List<Depth> = [0, 0, 95, 0, 0, 0, 0, 20]
  scheme = Scheme { fields, stages, days: List.filled_by(8, day => weather(day, rains[day])) }
  expect spills(scheme) == [0, 0, 0, 0, 0, 0, 0, 0]
  expect outcome(scheme)[3] == [55, 130]
}

// If a field is too deep although a safe change that day would help, its water is a danger to a
// bund.
//
// It's known to fail on rare seeds. Easing can't go back for a storm that has used up its five
// rounds, so a field may stay deeper than the bund needs. That's what seed 6713549779481719492
// meets between two storms, within the limits. A few schemes with emptyings fail after just one
// round, such as one of `emptied_seasons(4958)`, and the cause of those hasn't been traced.
pub fn expect_no_needless_depth(scheme: Scheme) {
  plan = plan_for(scheme)
  for today in 0..plan.size {
    that_day = harmless_ways(scheme, plan, today, today)
    for at, field in standings(scheme, plan, today) {
      if field.excess() == 0 or not that_day.can_help(field, :pool(today, at)) { continue }

      // A turn would help, so the field has been held back. That water has to be a danger to a
      // bund, and have no way around the night that's safe for the rest of the season.
      expect could_overtop(scheme, plan, today, at)
      season = harmless_ways(scheme, plan, today, plan.size - 1)
      expect not season.leads(:pool(today, at), :inlet(today + 1, at))
    }
  }
}

// Rare seeds can fail, as `expect_no_needless_depth` explains.
test "a field is only left too deep for want of a safe turn, or to spare a bund" (seed: u64) {
  for scheme in seasons(seed) { expect_no_needless_depth(scheme) }
}

// Rare seeds can fail, as `expect_no_needless_depth` explains.
test "within the limits, no field is needlessly too deep" (seed: u64) {
  set_time_limit(120s)
  for scheme in limited_seasons(seed) { expect_no_needless_depth(scheme) }
}

// Rare seeds can fail, as `expect_no_needless_depth` explains.
test "with emptyings, no field is needlessly too deep" (seed: u64) {
  set_time_limit(120s)
  for scheme in emptied_seasons(seed) { expect_no_needless_depth(scheme) }
}

fn expect_little_held_back(seed: u64) {
  var rng = random.new(seed)
  for _ in 0..10 {
    for fields in [2, 3, 4] {
      scheme = two_storms(edit rng, fields)
      expect_no_needless_depth(scheme)
      expect_no_needless_depth(with_ties(scheme))
    }
  }
}

// Rare seeds can fail, as `expect_no_needless_depth` explains.
test "between two storms, no more is held back than a bund needs" (seed: u64) {
  expect_little_held_back(seed)
}

// Rare seeds can fail, as `expect_no_needless_depth` explains.
test "within the limits, no more is held back between two storms than a bund needs" (seed: u64) {
  var rng = random.new(seed)
  for _ in 0..10 {
    scheme = two_storms(edit rng, 4)
    expect_no_needless_depth(with_limits(edit rng, scheme))
  }
}

test "water isn't still held back once easing or a later turn has made room under the bund" {
  seed: u64 = each(100, 983040007, 13714230122065446827, 14336114257981372535)
  expect_little_held_back(seed)
}

test "a field that's too deep isn't given water to pass on to a planting" {
  var rng = random.new(23031)
  expect_no_needless_depth(rota_scheme(edit rng, 24, 20))
}

test "a field isn't left too deep for a storm when the one above has room for that water" {
  var rng = random.new(42860)
  expect_no_needless_depth(random_scheme(edit rng, 5, 6))
}

test "room that's made on an earlier day goes to that day's deep field first" {
  var flooding = random.new(322564), storm = random.new(110871)
  expect_no_needless_depth(with_ties(random_scheme(edit flooding, 5, 6)))
  expect_no_needless_depth(with_ties(rota_scheme(edit storm, 12, 14)))
}

test "a field isn't left too deep because it can use the water later" {
  var rng = random.new(67926)
  scheme = random_scheme(edit rng, 5, 6)
  plan = plan_for(scheme)
  season = harmless_ways(scheme, plan, 1, plan.size - 1)
  expect not season.can_help(standing(scheme, plan, 1, 2), :pool(1, 2))
}

test "a field isn't left too deep behind a gate that a storm's changes have freed" {
  (seed, fields): (u64, Int) = each((239366, 4), (242249, 4), (268261, 3), (302711, 4))
  var rng = random.new(seed)
  scheme = two_storms(edit rng, fields)
  expect_no_needless_depth(with_limits(edit rng, scheme))
}

test "going back for a freed gate doesn't use up the storm's rounds" {
  var rng = random.new(each(283607, 431519))
  scheme = two_storms(edit rng, 4)
  expect_no_needless_depth(with_limits(edit rng, scheme))
}
