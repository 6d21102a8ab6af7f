// Checks the rules in NOTES.md on random seasons, by asking the model of drops for a better plan.
import random
import ./drawn {
  dry_season, emptied_seasons, growing_season, quick_crop, seasons, two_storms, with_emptyings,
  with_limits,
}
import ./drops { harmless_ways, standings, ways_to_empty, ways_to_hold_instead }
import ./ledger { DayPlan }
import ./planner
import ./plans { plan_for }
import ./samples { drained_at, june, paddy, weather }
import ./scheme { Day, Field, Scheme, Volume }

fn expect_emptied_first(scheme: Scheme) {
  plan = plan_for(scheme)
  for today in 0..plan.size {
    for at, field in standings(scheme, plan, today) {
      if not field.is_emptied or field.account.water == 0 { continue }
      if not ways_to_empty(scheme, plan, today, today).leads(:pool(today, at), :outside) {
        continue
      }

      // It's been held back, so no other field can hold that water in its place.
      expect scheme.days[today + 1..].any(day => day.rain > 0)
      season = ways_to_hold_instead(scheme, plan, today)
      expect not season.leads(:pool(today, at), :inlet(today + 1, at))
    }
  }
}

test "an emptied field only keeps water that no other could take, however deep" (seed: u64) {
  set_time_limit(120s)
  for scheme in emptied_seasons(seed) { expect_emptied_first(scheme) }
}

test "between two storms, an emptied field holds no water that another could" (seed: u64) {
  var rng = random.new(seed)
  for _ in 0..10 {
    for fields in [3, 5] {
      scheme = two_storms(edit rng, fields)
      expect_emptied_first(with_emptyings(edit rng, scheme))
    }
  }
}

// Every crop wants water on every day and there's no rain, so no later day has a field flooded or
// held back. Half of these have limits.
fn steady_season(edit rng: random.Rng) -> Scheme {
  scheme = growing_season(edit rng, 8, 10)
  if rng.below(2) == 0 { scheme } else { with_limits(edit rng, scheme) }
}

fn misses_on(scheme: Scheme, plan: [DayPlan], today: Size) -> List<(Volume, Volume)> {
  standings(scheme, plan, today).map(field => (field.shortfall(), field.excess()))
}

test "an emptying costs no target of the days before it" (seed: u64) {
  var rng = random.new(seed)
  for _ in 0..20 {
    usual = steady_season(edit rng)
    scheme = with_emptyings(edit rng, usual)
    (usual_plan, plan) = (plan_for(usual), plan_for(scheme))
    for today, day in scheme.days {
      if scheme.fields.any(field => field.empty_on == day.date) { break }
      expect misses_on(scheme, plan, today) == misses_on(usual, usual_plan, today)
    }
  }
}

test "turns only leave a field deeper past its maximum on a day with an emptying" (seed: u64) {
  var rng = random.new(seed)
  for _ in 0..20 {
    usual = steady_season(edit rng)
    scheme = with_emptyings(edit rng, usual)
    plan = plan_for(scheme)
    for today in 0..plan.size {
      fields = standings(scheme, plan, today)
      if fields.any(field => field.is_emptied) { continue }
      expect fields.all(
        field => field.excess() == 0 or field.account.received <= field.account.released
      )
    }
  }
}

fn expect_losses_left(seed: u64) {
  var rng = random.new(seed)
  for _ in 0..20 {
    var scheme = dry_season(edit rng, 8, 10, plantings: 2)
    for edit field in scheme.fields { field = Field { ..field, has_canal_gate: true, bund: 200 } }
    for edit day in scheme.days { day.supply = 1_000_000 }
    scheme = with_emptyings(edit rng, scheme)
    plan = plan_for(scheme)
    for today in 0..plan.size {
      for field in standings(scheme, plan, today) {
        if field.is_emptied and field.unmet_losses > 0 {
          expect field.account.released <= field.account.received
        }
      }
    }
  }
}

test "an emptied field's losses are left to it if the canal has enough for every crop" (seed: u64) {
  expect_losses_left(seed)
}

test "an emptied field keeps its losses even if its water was only stored for a crop below" {
  expect_losses_left(1110097620656377553)
}

// If an emptied field lets out some of what it would have lost, none of that day's turns drains it.
fn expect_losses_not_drained(scheme: Scheme) {
  plan = plan_for(scheme)
  for today in 0..plan.size {
    var ways = harmless_ways(scheme, plan, today, today)
    ways.block(:outside)
    for at, field in standings(scheme, plan, today) {
      if not field.is_emptied or field.unmet_losses == 0 { continue }
      if field.account.released <= field.account.received { continue }
      expect not ways.leads(:ditch(today), :pool(today, at))
    }
  }
}

test "an emptied field's losses don't go to the ditch" (seed: u64) {
  set_time_limit(120s)
  for scheme in emptied_seasons(seed) { expect_losses_not_drained(scheme) }
}

test "an emptied field's losses aren't drained when another has enough for the crop below" {
  fields = [
    Field {
      ..paddy("f0", 33.03, [:ditch, :field(1)], gate: true),
      area: 1359,
      bund: 143.22,
      seepage: 0.48,
      planted: june(-12),
      empty_on: june(1),
    },
    Field {
      ..drained_at(3, paddy("f1", 37.25, [:field(2)])),
      area: 2080,
      bund: 81.03,
      seepage: 4.41,
      planted: june(-9),
      empty_on: june(1),
    },
    Field {
      ..drained_at(2, paddy("f2", 0, [:ditch])),
      area: 4858,
      bund: 56.07,
      seepage: 0.17,
      planted: june(1),
      empty_on: june(3),
    },
  ]

  days = [
    Day { ..weather(0, evaporation: 3.59, supply: 17), gate_hours: 20, ditch_limit: 20 },
    Day { ..weather(1, evaporation: 6.32, supply: 0), gate_hours: 20, ditch_limit: 30 },
    Day { ..weather(2, evaporation: 1.86, supply: 150), gate_hours: 20, ditch_limit: 5 },
    Day { ..weather(3, evaporation: 10.69, supply: 192), gate_hours: 20, ditch_limit: 45 },
    Day { ..weather(4, evaporation: 11.12, supply: 0), gate_hours: 20, ditch_limit: 25 },
  ]

  expect_losses_not_drained(Scheme { fields, stages: quick_crop, days })
}

test "an emptying outside the forecast changes no turn" (seed: u64) {
  set_time_limit(120s)
  var rng = random.new(seed)
  for usual in seasons(seed) {
    var scheme = copy usual
    for edit field in scheme.fields {
      field.empty_on = june(if rng.below(2) == 0 { -1 } else { usual.days.size })
    }

    expect planner.schedule(scheme) == planner.schedule(usual)
  }
}
