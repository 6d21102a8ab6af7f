// Scarce water and scarce room go to the fields that are furthest from their ranges.
import random
import ../drawn { emptied_seasons, limited_seasons, random_scheme, rota_scheme, seasons }
import ../drops { harmless_ways, standings }
import ../plans { outcome, plan_for }
import ../samples { june, paddy, scheme_of, weather, with_ditch }
import ../scheme { Field, Scheme, Volume }

test "scarce water leaves the fields equally far below their ranges" {
  large = Field { ..paddy("large", 20, gate: true), area: 3000 }
  fields = [paddy("a", 10, gate: true), large, paddy("c", 38, gate: true)]
  expect outcome(scheme_of(fields, [weather(0, supply: 50)])) == [[30, 90, 38]]
}

test "a field that passes on scarce water keeps none of it while the one below is shorter" {
  top = Field { ..paddy("top", 30, [:field(1)], gate: true), bund: 100 }
  low = Field { ..paddy("low", 20), area: 10_000, planted: june(1) }
  days = [0, 1].map(day => weather(day, evaporation: 10, supply: 500))
  expect outcome(scheme_of([top, low], days)) == [[40, 150], [30, 110]]
}

test "two fields share the room in the one below" {
  fields = [paddy("a", 120, [:field(2)]), paddy("b", 110, [:field(2)]), paddy("c", 130, [:ditch])]
  expect outcome(scheme_of(fields, [weather(0)])) == [[105, 105, 80]]
}

test "the room is still shared if a crop further down takes the water" {
  narrow = Field { ..paddy("narrow", 40, [:field(3)]), bund: 80 }
  fields = [paddy("a", 100, [:field(2)]), paddy("b", 130, [:field(2)]), narrow, paddy("low", 0)]
  expect outcome(scheme_of(fields, [weather(0)])) == [[95, 95, 40, 40]]
}

test "scarce room in the ditch leaves the fields equally far above their ranges" {
  large = Field { ..paddy("large", 100, [:ditch]), area: 3000 }
  fields = [paddy("a", 110, [:ditch]), large, paddy("c", 82, [:ditch])]
  expect outcome(with_ditch(scheme_of(fields, [weather(0)]), [50])) == [[90, 270, 82]]
}

// Whether the first amount lies no more than a millimetre deeper on its field than the second.
fn is_within_a_millimetre(
  amount: Volume,
  field: Field,
  other_amount: Volume,
  other: Field,
) -> Bool {
  amount.units * other.area <= (other_amount + other.volume(1)).units * field.area
}

// Before rain, water and room go wherever they spare a bund, so shares are only compared after it.
fn last_rain(scheme: Scheme) -> Size { scheme.days.find_last_where(day => day.rain > 0) else 0 }

// This compares what each field gains by one day's turns. Sharing between days has only examples.
pub fn expect_water_shared(scheme: Scheme) {
  plan = plan_for(scheme)
  for today in last_rain(scheme)..plan.size {
    ways = harmless_ways(scheme, plan, today, today)
    fields = standings(scheme, plan, today)
    for from, gainer in fields {
      if gainer.account.received <= gainer.account.released { continue }

      // A field that's full to its bund may only be getting back its own water, which was let out
      // earlier for a later day's sake. The last day has no such changes.
      if gainer.room <= 0 and today < plan.size - 1 { continue }
      reached = ways.reached_from(:pool(today, from))
      for at, field in fields {
        if field.shortfall() == 0 or not reached.has(:pool(today, at)) { continue }
        expect is_within_a_millimetre(
          field.shortfall(),
          scheme.fields[at],
          gainer.shortfall(),
          scheme.fields[from],
        )
      }
    }
  }
}

test "no field gains water that could have gone to one that's over a millimetre shorter" (
  seed: u64,
) {
  for scheme in seasons(seed) { expect_water_shared(scheme) }
}

test "within the limits, scarce water is shared" (seed: u64) {
  set_time_limit(120s)
  for scheme in limited_seasons(seed) { expect_water_shared(scheme) }
}

test "with emptyings, scarce water is shared" (seed: u64) {
  set_time_limit(120s)
  for scheme in emptied_seasons(seed) { expect_water_shared(scheme) }
}

test "water that's let into a field to drain the one above is shared with a short crop below" {
  var rng = random.new(509784)
  expect_water_shared(random_scheme(edit rng, 5, 6))
}

test "water is still shared equally after a harvested field couldn't be emptied for a planting" {
  var rng = random.new(16646)
  expect_water_shared(rota_scheme(edit rng, 12, 14))
}

test "a harvested field doesn't give up its losses once another's water has been stored in it" {
  for scheme in seasons(7001) { expect_water_shared(scheme) }
}

fn expect_room_shared(scheme: Scheme) {
  plan = plan_for(scheme)
  for today in last_rain(scheme)..plan.size {
    ways = harmless_ways(scheme, plan, today, today)
    fields = standings(scheme, plan, today)
    for from, field in fields {
      if field.excess() == 0 { continue }
      reached = ways.reached_from(:pool(today, from))
      for at, gainer in fields {
        if gainer.account.released <= gainer.account.received or not reached.has(:pool(today, at)) {
          continue
        }

        // An emptying keeps its room, however deep another field is.
        if gainer.is_emptied and not field.is_emptied { continue }
        expect is_within_a_millimetre(
          field.excess(),
          scheme.fields[from],
          gainer.excess(),
          scheme.fields[at],
        )
      }
    }
  }
}

test "no field gains room that could have gone to one that's over a millimetre deeper" (seed: u64) {
  for scheme in seasons(seed) { expect_room_shared(scheme) }
}

test "within the limits, scarce room is shared, and so is the ditch" (seed: u64) {
  set_time_limit(120s)
  for scheme in limited_seasons(seed) { expect_room_shared(scheme) }
}

test "with emptyings, scarce room is shared, and so is the ditch" (seed: u64) {
  set_time_limit(120s)
  for scheme in emptied_seasons(seed) { expect_room_shared(scheme) }
}
