// An emptied field keeps what that day's losses take, unless a crop is short of it.
import random
import ../drawn { dry_season, emptied_seasons, quick_crop, with_emptyings }
import ../drops { harmless_ways, standings }
import ../ledger { Turn }
import ../planner
import ../plans { outcome, plan_for }
import ../samples { drained_at, emptied_on, june, paddy, scheme_of, weather }
import ../scheme { Day, Field, Scheme }

test "an emptied field keeps what it will lose, if the canal has enough for the crop below" {
  fields = [emptied_on(0, paddy("top", 20, [:field(1)])), paddy("low", 10, gate: true)]
  expect planner.schedule(scheme_of(fields, [weather(0, evaporation: 5, supply: 20)])) == [
    [
      Turn { from: :canal, to: :field(1), volume: 20 },
      Turn { from: :field(0), to: :field(1), volume: 15 },
    ],
  ]
}

test "a crop takes water that's soon to be let out anyway, rather than an emptied field's losses" {
  fields = [
    Field { ..emptied_on(0, paddy("emptied", 10, [:field(2)])), seepage: 10 },
    emptied_on(1, paddy("next", 80, [:field(2)])),
    Field { ..paddy("low", 30), bund: 40 },
  ]
  expect outcome(scheme_of(fields, [weather(0), weather(1)])) == [[0, 70, 40], [0, 70, 40]]
}

// These seasons have no rain or limits, and every field has its own gate on an ample canal.
fn expect_losses_left(seed: u64) {
  var rng = random.new(seed)
  for _ in 0..20 {
    var scheme = dry_season(edit rng, 8, 10, plantings: 2)
    for edit field in scheme.fields { field = Field { ..field, has_canal_gate: true, bund: 200 } }
    for edit day in scheme.days { day.supply = 1_000_000 }
    scheme = with_emptyings(edit rng, scheme)
    plan = plan_for(scheme)
    for today in 0..plan.size {
      for field in standings(scheme, plan, today) {
        if field.is_emptied and field.unmet_losses > 0 {
          expect field.account.released <= field.account.received
        }
      }
    }
  }
}

test "an emptied field's losses are left to it if the canal has enough for every crop" (seed: u64) {
  expect_losses_left(seed)
}

test "an emptied field keeps its losses even if its water was only stored for a crop below" {
  expect_losses_left(1110097620656377553)
}

// If an emptied field lets out some of what it would have lost, none of that day's turns drains it.
fn expect_losses_not_drained(scheme: Scheme) {
  plan = plan_for(scheme)
  for today in 0..plan.size {
    var ways = harmless_ways(scheme, plan, today, today)
    ways.block(:outside)
    for at, field in standings(scheme, plan, today) {
      if not field.is_emptied or field.unmet_losses == 0 { continue }
      if field.account.released <= field.account.received { continue }
      expect not ways.leads(:ditch(today), :pool(today, at))
    }
  }
}

test "an emptied field's losses don't go to the ditch" (seed: u64) {
  set_time_limit(120s)
  for scheme in emptied_seasons(seed) { expect_losses_not_drained(scheme) }
}

test "an emptied field's losses aren't drained when another has enough for the crop below" {
  fields = [
    Field {
      ..paddy("f0", 33.03, [:ditch, :field(1)], gate: true),
      area: 1359,
      bund: 143.22,
      seepage: 0.48,
      planted: june(-12),
      empty_on: june(1),
    },
    Field {
      ..drained_at(3, paddy("f1", 37.25, [:field(2)])),
      area: 2080,
      bund: 81.03,
      seepage: 4.41,
      planted: june(-9),
      empty_on: june(1),
    },
    Field {
      ..drained_at(2, paddy("f2", 0, [:ditch])),
      area: 4858,
      bund: 56.07,
      seepage: 0.17,
      planted: june(1),
      empty_on: june(3),
    },
  ]

  days = [
    Day { ..weather(0, evaporation: 3.59, supply: 17), gate_hours: 20, ditch_limit: 20 },
    Day { ..weather(1, evaporation: 6.32, supply: 0), gate_hours: 20, ditch_limit: 30 },
    Day { ..weather(2, evaporation: 1.86, supply: 150), gate_hours: 20, ditch_limit: 5 },
    Day { ..weather(3, evaporation: 10.69, supply: 192), gate_hours: 20, ditch_limit: 45 },
    Day { ..weather(4, evaporation: 11.12, supply: 0), gate_hours: 20, ditch_limit: 25 },
  ]

  expect_losses_not_drained(Scheme { fields, stages: quick_crop, days })
}
