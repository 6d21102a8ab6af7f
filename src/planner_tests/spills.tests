// No bund is overtopped that other turns could harmlessly have spared (rule 13 in NOTES.md).
import random
import ../drawn {
  emptied_seasons, limited_seasons, random_scheme, rota_scheme, seasons, terraced_seasons, terraces,
  with_emptyings, with_limits, with_ties,
}
import ../drops { ways_before_rain }
import ../ledger { Turn }
import ../one_turn { sparings }
import ../planner
import ../plans { outcome, plan_for, spills, spills_by_field }
import ../samples { drained_at, growing, june, paddy, rained_on, scheme_of, weather, with_ditch }
import ../scheme { Depth, Field, Scheme, Volume }
import ./own_water { expect_no_crop_drained }
import ./shortages { expect_no_needless_shortage }

test "a field is lowered ahead of a storm, but not below its range" {
  fields = [paddy("a", 80, [:ditch])]
  storm = scheme_of(fields, [weather(0), weather(1, rain: 100)])
  expect (outcome(storm), spills(storm)) == ([[50], [80]], [0, 0])

  deluge = scheme_of(fields, [weather(0), weather(1, rain: 120)])
  expect (outcome(deluge), spills(deluge)) == ([[40], [80]], [0, 10])
}

test "lowering for a storm starts earlier through a small gate" {
  days = [weather(0), weather(1), weather(2), weather(3, rain: 100)]
  scheme = scheme_of([drained_at(0.5, paddy("a", 80, [:ditch]))], days)
  expect (outcome(scheme)[2], spills(scheme)) == ([44], [0, 0, 0, 0])
}

test "room is made for a spill that can't be stopped" {
  fields = [paddy("top", 40, [:field(1)]), Field { ..paddy("low", 80, [:ditch]), bund: 190 }]
  scheme = scheme_of(fields, [weather(0), weather(1, rain: 120)])
  expect spills_by_field(scheme)[1] == [10, 0]
}

test "a field is lowered into a dry one ahead of a storm" {
  fields = [paddy("top", 80, [:field(1)]), Field { ..paddy("dry", 0), planted: june(9) }]
  scheme = scheme_of(fields, [weather(0, evaporation: 5), weather(1, rain: 100)])
  expect (outcome(scheme), spills(scheme)) == ([[50, 20], [120, 150]], [0, 0])
}

test "a field is left too deep with all the water that would have spilled into it" {
  fields = [
    Field { ..paddy("top", 80, [:field(1)]), bund: 100 },
    Field { ..paddy("low", 80), bund: 181 },
  ]
  scheme = scheme_of(fields, [weather(0), weather(1, rain: 60)])
  expect (outcome(scheme)[0], spills(scheme)) == ([40, 120], [0, 0])
}

test "a field isn't lowered into one that would be overtopped in its place" {
  fields = [
    Field { ..paddy("spiller", 40, [:field(2)]), bund: 100 },
    paddy("top", 80, [:field(3), :field(2)]),
    paddy("low", 40),
    Field { ..paddy("full", 40), bund: 40 },
  ]

  // The low field has just the room for its rain and the spill that can't be stopped.
  scheme = scheme_of(fields, [weather(0), weather(1, rain: 85)])
  expect spills_by_field(scheme)[1] == [25, 15, 0, 100]
}

test "a release is held back if the next day's rain would then overtop the field below" {
  low = Field { ..paddy("low", 40), bund: 100 }
  scheme = scheme_of([paddy("top", 110, [:field(1)]), low], [weather(0), weather(1, rain: 40)])
  expect (outcome(scheme), spills(scheme)) == ([[90, 60], [130, 100]], [0, 0])
}

test "holding back stops after a few rounds, if the crop that takes the water would spill it again" {
  fields = [
    paddy("top", 110, [:field(1), :field(2)]),
    Field { ..paddy("leaky", 80, [:field(2)]), bund: 90, seepage: 10 },
    Field { ..paddy("fallow", 60), bund: 119.99, planted: june(9) },
  ]

  scheme = scheme_of(fields, [weather(0), weather(1, evaporation: 40), weather(2, rain: 70)])
  expect outcome(scheme)[1] == [40, 30.05, 39.95]
  expect spills(scheme) == [0, 0, 10.06]
}

test "the ditch's room goes to a field that would be overtopped, before one that's too deep" {
  fields = [Field { ..paddy("low bund", 80, [:ditch]), bund: 100 }, paddy("deep", 100, [:ditch])]
  scheme = with_ditch(scheme_of(fields, [weather(0), weather(1, rain: 40)]), [25, 0])
  expect (outcome(scheme)[0], spills(scheme)) == ([60, 95], [0, 0])
}

test "water that would spill goes ahead, as far as the field below keeps room for its own rain" {
  (bund, sent, spilled): (Depth, Volume, List<Volume>) =
    each((125, 10, [20, 0, 15]), (115, 5, [20, 5, 25]))
  fields = [
    growing("a", 38, [:field(2)], bund: 90),
    growing("b", 58, [:field(2)], bund: 120),
    growing("c", 38, bund: bund),
  ]

  scheme = rained_on(fields, 30, 70, [0, 80])
  expect planner.schedule(scheme) == [[Turn { from: :field(1), to: :field(2), volume: sent }], []]
  expect spills_by_field(scheme) == [[0, 0, 0], spilled]
}

test "water goes ahead on the first day of a storm, to spare a bund on the second" {
  fields = [
    growing("a", 40, [:field(2)]),
    growing("b", 30, [:field(2)]),
    growing("c", 30, [:field(3)]),
    Field { ..growing("d", 30, bund: 200), area: 4000 },
  ]

  expect spills_by_field(rained_on(fields, 30, 70, [80, 80])) == [[0, 0, 0, 0], [34, 0, 34, 34]]
}

// No earlier turns could have spared a bund without making a field short or overtopping another.
// This leaves out holding water back where a short crop could take it, as in a field that's emptied
// and can't be refilled.
//
// It's known to fail on a few schemes in a million, where several turns would have to change. The
// planner gives up on a spill after five rounds and five passes, but no such scheme has been traced
// to that.
fn expect_no_needless_spill(scheme: Scheme) {
  plan = plan_for(scheme)
  for today, day_plan in plan {
    if day_plan.spills.is_empty() { continue }
    ways = ways_before_rain(scheme, plan, today)
    for at, account in day_plan.accounts {
      if account.spilled_out > 0 { expect not ways.leads(:inlet(today, at), :outside) }
    }
  }
}

// Rare seeds can fail, as `expect_no_needless_spill` explains.
test "no bund is overtopped that a change to the earlier turns would have spared" (seed: u64) {
  for scheme in seasons(seed) { expect_no_needless_spill(scheme) }
}

// Rare seeds can fail, as `expect_no_needless_spill` explains.
test "within the limits, no bund is needlessly overtopped" (seed: u64) {
  set_time_limit(120s)
  for scheme in limited_seasons(seed) { expect_no_needless_spill(scheme) }
}

// Rare seeds can fail, as `expect_no_needless_spill` explains.
test "with emptyings, no bund is needlessly overtopped" (seed: u64) {
  set_time_limit(120s)
  for scheme in emptied_seasons(seed) { expect_no_needless_spill(scheme) }
}

test "dry fields are still used for a storm when no more can be held back above short crops" {
  var rng = random.new(469292)
  expect_no_needless_spill(random_scheme(edit rng, 5, 6))
}

test "a harvested field that was emptied for a planting can still hold water for a storm" {
  var rng = random.new(4387)
  expect_no_needless_spill(with_ties(rota_scheme(edit rng, 8, 10)))
}

test "a short crop isn't drained to spare a bund" {
  var rng = random.new(10496)
  scheme = rota_scheme(edit rng, 24, 20)
  expect_no_crop_drained(scheme)
  expect_no_needless_spill(scheme)
}

// The rules for short crops come first, so a change doesn't count if a short crop could then have
// had more that day, or lets out its own water.
//
// It's known to fail on about one scheme in a million. A storm that has used up its five rounds
// fences off the short crops, and can then keep a spill that one turn would have made smaller.
fn expect_no_turn_to_spare_a_bund(scheme: Scheme) {
  expect sparings(scheme, plan_for(scheme)).filter(each => not each.wrongs_a_crop) == []
}

// Rare seeds can fail, as `expect_no_turn_to_spare_a_bund` explains.
test "no bund is overtopped that a harmless change to one turn would spare" (seed: u64) {
  set_time_limit(120s)
  var rng = random.new(seed)
  for _ in 0..50 {
    scheme = terraces(edit rng, 6, 6)
    expect_no_turn_to_spare_a_bund(scheme)
    expect_no_turn_to_spare_a_bund(with_limits(edit rng, scheme))
  }
}

// Rare seeds can fail, as `expect_no_turn_to_spare_a_bund` explains.
test "no one turn would spare a bund, even where emptied fields can't be refilled" (seed: u64) {
  set_time_limit(120s)
  var rng = random.new(seed)
  for _ in 0..100 {
    var scheme = terraces(edit rng, 5, 8)
    if rng.below(4) > 0 {
      for edit field in scheme.fields { field.has_canal_gate = false }
      for edit day in scheme.days[..scheme.days.size - 1] { day.rain = 0 }
    }

    scheme = with_emptyings(edit rng, scheme)
    if rng.below(3) == 0 { scheme = with_limits(edit rng, scheme) }
    expect_no_turn_to_spare_a_bund(scheme)
  }
}

fn drawn_terraces(seed: u64, max_fields: Int, max_days: Int) -> List<Scheme> {
  var rng = random.new(seed)
  terraced_seasons(edit rng, max_fields, max_days)
}

test "a crop that's short later still holds water back when the storm's rounds are used up" {
  for scheme in drawn_terraces(3903, 10, 16) { expect_no_turn_to_spare_a_bund(scheme) }
}

test "a storm's last round keeps no water from a crop that's short sooner, and drains none" {
  (seed, fields, days): (u64, Int, Int) = each((875, 16, 30), (1015888, 10, 16), (1028331, 10, 16))
  for scheme in drawn_terraces(seed, fields, days) {
    expect_no_needless_shortage(scheme)
    expect_no_crop_drained(scheme)
  }
}

test "a field that takes water ahead sends on what would spill from it in turn" {
  seed: u64 = each(1030494, 1035266)
  for scheme in drawn_terraces(seed, 10, 16) { expect_no_turn_to_spare_a_bund(scheme) }
}
