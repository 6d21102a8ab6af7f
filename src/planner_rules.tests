// Checks the rules in NOTES.md on random seasons, by asking the model of drops for a better plan.
import random
import ./drawn { random_scheme, rota_scheme, seasons }
import ./drops { Standing, harmless_ways, standing, ways_before_rain }
import ./ledger { DayPlan }
import ./planner
import ./scheme { Field, Scheme, Volume }

fn plan_for(scheme: Scheme) -> List<DayPlan> { ledger.carry_out(scheme, planner.schedule(scheme)) }

fn standings(scheme: Scheme, plan: [DayPlan], today: Size) -> List<Standing> {
  List.filled_by(scheme.fields.size, at => standing(scheme, plan, today, at))
}

fn expect_no_needless_shortage(scheme: Scheme) {
  plan = plan_for(scheme)
  for today in 0..plan.size {
    supplied = harmless_ways(scheme, plan, today, today).reached_from(:outside)
    for at, field in standings(scheme, plan, today) {
      if field.shortfall() > 0 { expect not supplied.has(:pool(today, at)) }
    }
  }
}

test "no field is too shallow when a change that day would help it and harm no other" (seed: u64) {
  for scheme in seasons(seed) { expect_no_needless_shortage(scheme) }
}

test "a field isn't kept wet at the cost of short crops that stored water has passed through" {
  var rng = random.new(278739)
  expect_no_needless_shortage(rota_scheme(edit rng, 4, 4))
}

test "water that's held back in a field that spills anyway still serves the crop below" {
  var rng = random.new(17476)
  expect_no_needless_shortage(random_scheme(edit rng, 12, 14))
}

fn expect_no_needless_spill(scheme: Scheme) {
  plan = plan_for(scheme)
  for today, day_plan in plan {
    if day_plan.spills.is_empty() { continue }
    ways = ways_before_rain(scheme, plan, today)
    for at, account in day_plan.accounts {
      if account.spilled_out > 0 { expect not ways.leads(:inlet(today, at), :outside) }
    }
  }
}

test "no bund is overtopped that a change to the earlier turns would have spared" (seed: u64) {
  for scheme in seasons(seed) { expect_no_needless_spill(scheme) }
}

test "dry fields are still used for a storm when no more can be held back above short crops" {
  var rng = random.new(469292)
  expect_no_needless_spill(random_scheme(edit rng, 5, 6))
}

// Whether the first amount lies no more than a millimetre deeper on its field than the second.
fn is_within_a_millimetre(
  amount: Volume,
  field: Field,
  other_amount: Volume,
  other: Field,
) -> Bool {
  amount.units * other.area <= (other_amount + other.volume(1)).units * field.area
}

fn expect_water_shared(scheme: Scheme) {
  plan = plan_for(scheme)
  for today in 0..plan.size {
    ways = harmless_ways(scheme, plan, today, today)
    fields = standings(scheme, plan, today)
    for from, gainer in fields {
      if gainer.account.received <= gainer.account.released { continue }

      // A field that's full to its bund may only be getting back its own water, which was let out
      // earlier for a later day's sake. The last day has no such changes.
      if gainer.room <= 0 and today < plan.size - 1 { continue }
      reached = ways.reached_from(:pool(today, from))
      for at, field in fields {
        if field.shortfall() == 0 or not reached.has(:pool(today, at)) { continue }
        expect is_within_a_millimetre(
          field.shortfall(),
          scheme.fields[at],
          gainer.shortfall(),
          scheme.fields[from],
        )
      }
    }
  }
}

test "no field gains water that could have gone to one that's over a millimetre shorter" (
  seed: u64,
) {
  for scheme in seasons(seed) { expect_water_shared(scheme) }
}

test "water that's let into a field to drain the one above is shared with a short crop below" {
  var rng = random.new(509784)
  expect_water_shared(random_scheme(edit rng, 5, 6))
}

fn expect_room_shared(scheme: Scheme) {
  plan = plan_for(scheme)
  for today in reverse 0..plan.size {
    ways = harmless_ways(scheme, plan, today, today)
    fields = standings(scheme, plan, today)
    for from, field in fields {
      if field.excess() == 0 { continue }
      reached = ways.reached_from(:pool(today, from))
      for at, gainer in fields {
        if gainer.account.released <= gainer.account.received or not reached.has(:pool(today, at)) {
          continue
        }

        expect is_within_a_millimetre(
          field.excess(),
          scheme.fields[from],
          gainer.excess(),
          scheme.fields[at],
        )
      }
    }

    // Before such a storm, the room goes to whichever field's bund is in danger.
    if fields.any(field => field.is_filled_by_rain()) { return }
  }
}

test "no field gains room that could have gone to one that's over a millimetre deeper" (seed: u64) {
  for scheme in seasons(seed) { expect_room_shared(scheme) }
}
