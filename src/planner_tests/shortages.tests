// No crop is short of water that a safe turn could have brought it (rules 5 and 6 in NOTES.md).
import random
import ../drawn { emptied_seasons, limited_seasons, random_scheme, rota_scheme, seasons, with_ties }
import ../drops { harmless_ways, standings }
import ../ledger { Turn }
import ../planner
import ../plans { outcome, plan_for, spills, turn_volumes }
import ../samples { drained_at, fed_at, june, paddy, scheme_of, weather, with_hours }
import ../scheme { Field, Scheme }

test "canal water is passed down to a field that has no gate" {
  fields = [paddy("top", 40, [:field(1)], gate: true), paddy("low", 30)]
  expect planner.schedule(scheme_of(fields, [weather(0, supply: 10)])) == [
    [
      Turn { from: :canal, to: :field(0), volume: 10 },
      Turn { from: :field(0), to: :field(1), volume: 10 },
    ],
  ]
}

test "a field gives what it can spare, but isn't taken below its range" {
  fields = [paddy("top", 60, [:field(1)]), paddy("low", 0)]
  expect outcome(scheme_of(fields, [weather(0, evaporation: 5)])) == [[40, 10]]
}

test "a field goes short if its gate is too small, and a second gate makes that up" {
  low = fed_at(0.5, paddy("low", 10))
  expect outcome(scheme_of([low], [weather(0, supply: 99), weather(1)])) == [[22], [22]]

  top = drained_at(1, paddy("top", 40, [:field(1)], gate: true))
  expect outcome(scheme_of([top, low], [weather(0, supply: 30)])) == [[40, 40]]
}

test "a field is filled ahead of the days when the canal is closed" {
  days = [0, 1, 2].map(day => weather(day, evaporation: 10, supply: if day == 0 { 99 } else { 0 }))
  expect outcome(scheme_of([paddy("a", 50, gate: true)], days)) == [[60], [50], [40]]
}

test "filling ahead stops at the top of the range" {
  days = [weather(0, supply: 99), weather(1, evaporation: 50)]
  expect outcome(scheme_of([paddy("a", 50, gate: true)], days)) == [[80], [30]]
}

test "a field is filled before a day with few hours" {
  days = [0, 1, 2].map(day => weather(day, evaporation: 10, supply: 99))
  scheme = scheme_of([fed_at(2, paddy("a", 50))], days)
  expect turn_volumes(with_hours(scheme, [24, 1, 0])) == [[18], [2], []]
}

test "a top-up goes to another field if that one will need it more" {
  leaky = Field { ..paddy("leaky", 50, gate: true), seepage: 10 }
  days = [weather(0, supply: 20), weather(1)]
  expect outcome(scheme_of([paddy("a", 30, gate: true), leaky], days)) == [[40, 50], [40, 40]]
}

test "a target is met by changing a turn from weeks before" {
  days =
    List.filled_by(30, day => weather(day, evaporation: 1, supply: if day == 0 { 99 } else { 0 }))
  depths = outcome(scheme_of([paddy("a", 45, gate: true)], days))
  expect (depths[0], depths[29]) == ([69], [40])
}

test "water that's held back to spare a bund serves a crop that's short in the meantime" {
  fields = [
    paddy("top", 110, [:field(1), :field(2)]),
    Field { ..paddy("fallow", 60), bund: 100, planted: june(9) },
    Field { ..paddy("leaky", 80), seepage: 10 },
  ]

  scheme = scheme_of(fields, [weather(0), weather(1, evaporation: 40), weather(2, rain: 70)])
  expect outcome(scheme) == [[90, 70, 80], [40, 30, 40], [110, 100, 100]]
  expect spills(scheme) == [0, 0, 0]
}

// No safe change to a day's turns would help a field that's too shallow that day, and harm no
// other.
pub fn expect_no_needless_shortage(scheme: Scheme) {
  plan = plan_for(scheme)
  for today in 0..plan.size {
    supplied = harmless_ways(scheme, plan, today, today).reached_from(:outside)
    for at, field in standings(scheme, plan, today) {
      if field.shortfall() > 0 { expect not supplied.has(:pool(today, at)) }
    }
  }
}

test "no field is too shallow when a change that day would help it and harm no other" (seed: u64) {
  for scheme in seasons(seed) { expect_no_needless_shortage(scheme) }
}

test "within the limits, no crop is needlessly short" (seed: u64) {
  set_time_limit(120s)
  for scheme in limited_seasons(seed) { expect_no_needless_shortage(scheme) }
}

test "with emptyings, no crop is needlessly short" (seed: u64) {
  set_time_limit(120s)
  for scheme in emptied_seasons(seed) { expect_no_needless_shortage(scheme) }
}

test "a field isn't kept wet at the cost of short crops that stored water has passed through" {
  var rng = random.new(278739)
  expect_no_needless_shortage(rota_scheme(edit rng, 4, 4))
}

test "water that's held back in a field that spills anyway still serves the crop below" {
  var rng = random.new(17476)
  expect_no_needless_shortage(random_scheme(edit rng, 12, 14))
}

test "water that's held back isn't left to soak into a dry field above a short crop" {
  var rng = random.new(11682)
  expect_no_needless_shortage(with_ties(random_scheme(edit rng, 12, 14)))
}
