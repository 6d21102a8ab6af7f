// An emptying comes before other fields' maximums that day, but after bunds and earlier days.
import random
import ../drawn {
  emptied_seasons, growing_season, seasons, two_storms, with_emptyings, with_limits,
}
import ../drops { standings, ways_to_empty, ways_to_hold_instead }
import ../ledger { DayPlan }
import ../planner
import ../plans { outcome, plan_for, spills, spills_by_field, turn_volumes }
import ../samples { drained_at, emptied_on, growing, june, paddy, rained_on, scheme_of, weather }
import ../scheme { Day, Field, Outlet, Scheme, Supply, Volume }

test "an emptying takes the room under a bund before a field that's deeper" {
  fields = [
    paddy("deep", 150, [:field(2)]),
    emptied_on(0, paddy("emptied", 40, [:field(2)])),
    paddy("low", 100, [:ditch]),
  ]
  expect outcome(scheme_of(fields, [weather(0)])) == [[140, 0, 80]]
}

test "an emptying takes the ditch's room before a field that's deeper" {
  fields = [paddy("deep", 150, [:ditch]), emptied_on(0, paddy("emptied", 40, [:ditch]))]
  expect outcome(scheme_of(fields, [Day { ..weather(0), ditch_limit: 50 }])) == [[140, 0]]
}

test "a deep field doesn't use up the range that an emptying needs in the one below" {
  fields = [
    paddy("deep", 150, [:field(2)]),
    emptied_on(0, paddy("emptied", 50, [:field(2)])),
    paddy("low", 10),
  ]
  expect outcome(scheme_of(fields, [weather(0)])) == [[130, 0, 80]]
}

test "an emptying stops at the bund below" {
  fields = [emptied_on(0, paddy("top", 80, [:field(1)])), paddy("low", 80)]
  expect outcome(scheme_of(fields, [weather(0, rain: 10)])) == [[30, 150]]
}

test "the fields at an emptied one's outlets end up equally too deep" {
  top = emptied_on(0, paddy("top", 60, [:field(1), :field(2)]))
  expect outcome(scheme_of([top, paddy("a", 90), paddy("b", 70)], [weather(0)])) == [[0, 110, 110]]
}

test "a field passes on an emptying's water only as far as the next one's maximum" {
  fields = [
    emptied_on(0, paddy("top", 60, [:field(1)])),
    paddy("middle", 80, [:field(2)]),
    paddy("low", 70),
  ]
  expect outcome(scheme_of(fields, [weather(0)])) == [[0, 130, 80]]
}

test "water passes through an emptied field" {
  fields = [emptied_on(0, paddy("top", 10, [:field(1)], gate: true)), paddy("low", 0)]
  expect outcome(scheme_of(fields, [weather(0, supply: 30)])) == [[0, 40]]
}

test "two emptyings share the room that there is" {
  fields = [
    emptied_on(0, paddy("a", 60, [:field(2)])),
    emptied_on(0, paddy("b", 40, [:field(2)])),
    paddy("low", 80),
  ]
  expect outcome(scheme_of(fields, [weather(0)])) == [[15, 15, 150]]
}

test "one emptied field drains through another, but isn't emptied at its cost" {
  (outlets, ends): (List<Outlet>, List<Volume>) = each(([:ditch], [0, 0]), ([], [60, 40]))
  fields = [emptied_on(0, paddy("top", 60, [:field(1)])), emptied_on(0, paddy("low", 40, outlets))]
  expect outcome(scheme_of(fields, [weather(0)])) == [ends]
}

test "an emptying gives way to a bund that later rain would overtop, but no further" {
  fields = [emptied_on(0, paddy("top", 60, [:field(1)])), paddy("low", 60)]
  expect outcome(scheme_of(fields, [weather(0), weather(1, rain: 50)])) == [[20, 100], [70, 150]]
}

test "a storm's water is held in any other field before an emptied one" {
  fields = [
    emptied_on(0, paddy("top", 60, [:field(1)])),
    Field { ..paddy("middle", 80, [:field(2)]), bund: 200 },
    Field { ..paddy("low", 40), bund: 100 },
  ]
  expect outcome(scheme_of(fields, [weather(0), weather(1, rain: 50)]))[0] == [0, 130, 50]
}

test "a field that drains beside an emptied one holds a storm's water back in its place" {
  fields = [
    emptied_on(0, paddy("emptied", 30, [:field(2)])),
    paddy("other", 100, [:field(2)]),
    Field { ..paddy("low", 30), bund: 100 },
  ]
  expect outcome(scheme_of(fields, [weather(0), weather(1, rain: 40)]))[0] == [0, 100, 60]
}

test "the later of two emptyings gives way to a bund, though neither field can be refilled" {
  fields = [
    emptied_on(0, growing("a", 50, [:field(2)])),
    emptied_on(1, growing("b", 50, [:field(2)])),
    growing("c", 50),
  ]

  scheme = rained_on(fields, 30, 70, [0, 0, 0, 60])
  expect turn_volumes(scheme) == [[42], [22], [], []]
  expect outcome(scheme) == [[0, 42, 84], [0, 12, 98], [0, 4, 90], [52, 56, 142]]
  expect spills(scheme) == [0, 0, 0, 0]
}

test "one emptying gives way to a bund, along with the deep field beside it" {
  fields = [
    Field { ..emptied_on(0, growing("a", 70, [:field(2)])), area: 4000 },
    Field { ..drained_at(1, growing("b", 70, [:field(2)])), area: 4000 },
    Field { ..growing("c", 40, bund: 120), area: 2000, planted: june(-100) },
  ]

  expect spills(rained_on(fields, 20, 40, [0, 0, 10, 0, 0, 0, 80])).sum() == 0
}

// On the second day, the top field gives the crop some of its losses. It gets them back on the
// third.
test "an emptied field that has its losses back can still hold water for a storm" {
  fields = [
    Field {
      ..emptied_on(1, paddy("top", 20, [:field(1)])),
      area: 4000,
      bund: 140,
      seepage: 5,
      planted: june(3),
    },
    Field { ..emptied_on(0, growing("crop", 40, [:field(2)], bund: 120)), area: 2000, seepage: 1 },
    Field { ..paddy("low", 50), bund: 140, seepage: 2, planted: june(3) },
  ]

  expect spills_by_field(rained_on(fields, 20, 60, [10, 0, 70, 70]))[3] == [0, 80, 143]
}

// An emptied field keeps no water that a safe change could let out, however deep that leaves other
// fields from that day on. Before rain, this leaves out holding water back where a short crop could
// take it.
//
// It's known to fail on rare seeds. A storm that has used up its five rounds can leave water in an
// emptied field, as with seed 104060 between two storms. And the model can find a change that rule
// 7 forbids, by storing water in a short crop that's full to its bund, as with seed 4532 there. Not
// every failure has been traced to one of those: see `emptied_seasons(1427)`.
fn expect_emptied_first(scheme: Scheme) {
  plan = plan_for(scheme)
  for today in 0..plan.size {
    for at, field in standings(scheme, plan, today) {
      if not field.is_emptied or field.account.water == 0 { continue }
      if not ways_to_empty(scheme, plan, today, today).leads(:pool(today, at), :outside) {
        continue
      }

      // It's been held back, so no other field can hold that water in its place.
      expect scheme.days[today + 1..].any(day => day.rain > 0)
      season = ways_to_hold_instead(scheme, plan, today)
      expect not season.leads(:pool(today, at), :inlet(today + 1, at))
    }
  }
}

// Rare seeds can fail, as `expect_emptied_first` explains.
test "an emptied field only keeps water that no other could take, however deep" (seed: u64) {
  set_time_limit(120s)
  for scheme in emptied_seasons(seed) { expect_emptied_first(scheme) }
}

// Rare seeds can fail, as `expect_emptied_first` explains.
test "between two storms, an emptied field holds no water that another could" (seed: u64) {
  var rng = random.new(seed)
  for _ in 0..10 {
    for fields in [3, 5] {
      scheme = two_storms(edit rng, fields)
      expect_emptied_first(with_emptyings(edit rng, scheme))
    }
  }
}

test "a field is lowered ahead of its emptying through a small gate, but not below its range" {
  fields = [emptied_on(2, drained_at(1, paddy("a", 80, [:ditch])))]
  expect outcome(scheme_of(fields, [weather(0), weather(1), weather(2)])) == [[64], [40], [16]]
}

test "a field below takes an emptying's water early, but is only too deep from that day" {
  fields = [emptied_on(1, drained_at(2, paddy("top", 80, [:field(1)]))), paddy("low", 60)]
  expect outcome(scheme_of(fields, [weather(0), weather(1)])) == [[60, 80], [12, 128]]
}

test "a field isn't lowered early into a dry one for an emptying" {
  low = Field { ..paddy("low", 0), seepage: 5, planted: june(30) }
  fields = [emptied_on(1, drained_at(2, paddy("top", 80, [:field(1)]))), low]
  expect outcome(scheme_of(fields, [weather(0), weather(1)])) == [[80, 0], [32, 43]]
}

// A dry field that's planted on the last of five days, and loses 5 mm on each.
fn planting_emptied_on(day: Int, supplies: [Supply]) -> Scheme {
  field = Field { ..emptied_on(day, paddy("a", 0, [:ditch], gate: true)), planted: june(4) }
  scheme_of([field], List.filled_by(5, at => weather(at, evaporation: 5, supply: supplies[at])))
}

test "a field is flooded for its planting only after it's been emptied" {
  expect outcome(planting_emptied_on(1, [99, 99, 99, 0, 0])) == [[0], [0], [50], [45], [40]]
}

test "a field isn't flooded if that water would only be let out again" {
  expect planner.schedule(planting_emptied_on(2, [99, 99, 99, 0, 0])).all(turns => turns.is_empty())
}

test "an emptied crop shares the next day's water like any other, and isn't a planting" {
  harvested = Field { ..paddy("top", 10, [:field(1)]), seepage: 10, planted: june(-200) }
  fields = [
    harvested,
    paddy("middle", 40, [:field(2), :field(3)]),
    emptied_on(0, paddy("emptied", 0)),
    Field { ..paddy("leaky", 80), seepage: 40 },
  ]
  expect outcome(scheme_of(fields, [weather(0), weather(1)])) == [[0, 45, 0, 45], [0, 40, 5, 5]]
}

// Every crop wants water on every day and there's no rain, so no later day has a field flooded or
// held back. Half of these have limits.
fn steady_season(edit rng: random.Rng) -> Scheme {
  scheme = growing_season(edit rng, 8, 10)
  if rng.below(2) == 0 { scheme } else { with_limits(edit rng, scheme) }
}

fn misses_on(scheme: Scheme, plan: [DayPlan], today: Size) -> List<(Volume, Volume)> {
  standings(scheme, plan, today).map(field => (field.shortfall(), field.excess()))
}

// This only holds for steady seasons. Elsewhere an emptying can take away the reason for a flooding
// that would have served an earlier day too.
test "an emptying costs no target of the days before it" (seed: u64) {
  var rng = random.new(seed)
  for _ in 0..20 {
    usual = steady_season(edit rng)
    scheme = with_emptyings(edit rng, usual)
    (usual_plan, plan) = (plan_for(usual), plan_for(scheme))
    for today, day in scheme.days {
      if scheme.fields.any(field => field.empty_on == day.date) { break }
      expect misses_on(scheme, plan, today) == misses_on(usual, usual_plan, today)
    }
  }
}

test "turns only leave a field deeper past its maximum on a day with an emptying" (seed: u64) {
  var rng = random.new(seed)
  for _ in 0..20 {
    usual = steady_season(edit rng)
    scheme = with_emptyings(edit rng, usual)
    plan = plan_for(scheme)
    for today in 0..plan.size {
      fields = standings(scheme, plan, today)
      if fields.any(field => field.is_emptied) { continue }
      expect fields.all(
        field => field.excess() == 0 or field.account.received <= field.account.released
      )
    }
  }
}

test "an emptying outside the forecast changes no turn" (seed: u64) {
  set_time_limit(120s)
  var rng = random.new(seed)
  for usual in seasons(seed) {
    var scheme = copy usual
    for edit field in scheme.fields {
      field.empty_on = june(if rng.below(2) == 0 { -1 } else { usual.days.size })
    }

    expect planner.schedule(scheme) == planner.schedule(usual)
  }
}
