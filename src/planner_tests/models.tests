// Tries the planner on random schemes, against answers that are worked out without it.
import random
import time
import ../drawn {
  depth_below, dry_season, growing_season, random_day, random_scheme, rota_scheme, with_limits,
}
import ../drops { harmless_ways, most_through, standing }
import ../ledger { Account, DayPlan, Turn }
import ../one_turn { possible_turns }
import ../planner
import ../plans { plan_for }
import ../samples { june, paddy, weather }
import ../scheme { Day, Depth, Field, Scheme, Stage, Target, Volume }

// How far the field ends from its range. If it should be flooded and has run dry, the losses that
// it had no water for count too, since its crop went without.
fn distance(field: Field, day: Day, target: Target, account: Account) -> Volume {
  if account.water >= target.low { return max(account.water - target.high, 0) }
  full_losses = field.volume(day.evaporation) + field.volume(field.seepage)
  target.low - account.water + full_losses - account.evaporated - account.seeped
}

fn distances(scheme: Scheme, day: Day, accounts: [Account]) -> List<Volume> {
  List.filled_by(accounts.size, at => {
    field = scheme.fields[at]
    distance(field, day, field.target_on(day.date, scheme.stages), accounts[at])
  })
}

test "the ledger accepts every plan" (seed: u64) {
  var rng = random.new(seed)
  for _ in 0..10 {
    scheme = random_scheme(edit rng, 12, 14)
    expect plan_for(scheme).size == scheme.days.size
  }
}

// Each base-3 digit of `choice` makes one turn a drop smaller, the same or a drop larger.
fn nudged(planned: [Turn], possible: [Turn], choice: Int) -> List<Turn> {
  var turns = List<Turn>(), digits = choice
  for turn in possible {
    volume =
      planned.filter(each => (each.from, each.to) == (turn.from, turn.to)).sum(each => each.volume)
    changed = volume + Volume.units(digits % 3 - 1)
    if changed > 0 { turns.push(Turn { ..turn, volume: changed }) }
    digits /= 3
  }

  turns
}

fn expect_no_better_turns(scheme: Scheme) {
  possible = possible_turns(scheme.fields)
  plan = plan_for(scheme)

  // Before the last rain, a field may have been left too deep to spare a bund.
  last_rain = scheme.days.find_last_where(day => day.rain > 0) else 0
  for today in last_rain..plan.size {
    day = scheme.days[today]
    starts = plan[today].accounts.map(account => account.start)
    planned = distances(scheme, day, plan[today].accounts)
    if planned.sum() == 0 { continue }
    for choice in 0..3.pow(possible.size) {
      turns = nudged(plan[today].turns, possible, choice)
      accounts = (ledger.settle(scheme.fields, day, starts, turns).accounts) catch _ { continue }
      other = distances(scheme, day, accounts)
      expect other.sum() >= planned.sum()
    }
  }
}

test "no safe change to a day's turns brings the fields closer to their ranges" (seed: u64) {
  var rng = random.new(seed)
  expect_no_better_turns(random_scheme(edit rng, 4, 5))
  expect_no_better_turns(rota_scheme(edit rng, 4, 8))
  scheme = random_scheme(edit rng, 4, 5)
  expect_no_better_turns(with_limits(edit rng, scheme))
}

// For each field, whether some nudge brings it closer to its range and takes no other further off.
fn helped_by_a_nudge(scheme: Scheme, plan: DayPlan) -> List<Bool> {
  day = scheme.days[0]
  possible = possible_turns(scheme.fields)
  starts = plan.accounts.map(account => account.start)
  before = distances(scheme, day, plan.accounts)
  var helped = List.filled(before.size, false)
  for choice in 0..3.pow(possible.size) {
    turns = nudged(plan.turns, possible, choice)
    accounts = (ledger.settle(scheme.fields, day, starts, turns).accounts) catch _ { continue }
    after = distances(scheme, day, accounts)
    if List.filled_by(after.size, at => after[at] > before[at]).has(true) { continue }
    for at, off in after {
      if off < before[at] { helped[at] = true }
    }
  }

  helped
}

// The planner's turns are spoiled by leaving some out, so that both answers come up.
fn expect_drops_match_nudges(edit rng: random.Rng, scheme: Scheme) {
  turns = planner.schedule(scheme)[0].filter(_ => rng.below(3) > 0)
  plan = ledger.carry_out(scheme, [turns]) catch _ { return }
  ways = harmless_ways(scheme, plan, 0, 0)
  for at, is_helped in helped_by_a_nudge(scheme, plan[0]) {
    expect ways.can_help(standing(scheme, plan, 0, at), :pool(0, at)) == is_helped
  }
}

test "the model of drops finds just the help that trying every nudge does" (seed: u64) {
  var rng = random.new(seed)
  for _ in 0..5 {
    scheme = random_scheme(edit rng, 3, 1)
    expect_drops_match_nudges(edit rng, scheme)
    limited = with_limits(edit rng, scheme)
    expect_drops_match_nudges(edit rng, limited)
  }
}

// The fields that the ledger would let `from` send one more drop to, after the day's other turns.
fn safely_supplied(fields: [Field], day: Day, plan: DayPlan, from: Size) -> List<Size> {
  starts = plan.accounts.map(account => account.start)
  var supplied = List<Size>()
  for to in fields[from].outlets {
    :field(below) = to else continue
    turns = plan.turns + [Turn { from: :field(from), to, volume: Volume.units(1) }]
    passed_on = ledger.settle(fields, day, starts, turns) catch _ { continue }
    supplied += [below] + safely_supplied(fields, day, passed_on, below)
  }

  supplied
}

fn expect_no_crop_short_below_spare_water(scheme: Scheme) {
  for today, plan in plan_for(scheme) {
    day = scheme.days[today]
    minimums = scheme.fields.map(field => field.target_on(day.date, scheme.stages).low)
    for from, account in plan.accounts {
      if account.water <= minimums[from] { continue }
      for at in safely_supplied(scheme.fields, day, plan, from) {
        expect plan.accounts[at].water >= minimums[at]
      }
    }
  }
}

test "no crop is short while a field that could supply it is above its minimum" (seed: u64) {
  var rng = random.new(seed)
  for _ in 0..10 {
    expect_no_crop_short_below_spare_water(random_scheme(edit rng, 12, 14))
    expect_no_crop_short_below_spare_water(rota_scheme(edit rng, 12, 14))
  }
}

// Takes random turns, keeping those that the ledger accepts, and returns the day's accounts.
fn random_turns(
  edit rng: random.Rng,
  fields: [Field],
  day: Day,
  starts: [Volume],
) -> List<Account> {
  var turns = List<Turn>()
  for turn in possible_turns(fields) {
    wanted = Volume.units(rng.below(3_000_000))
    volume = min(wanted, most_through(fields, day, turn.from, turn.to) else wanted)
    tried = turns + [Turn { ..turn, volume }]
    accounts = (ledger.settle(fields, day, starts, tried).accounts) catch _ { continue }
    if is_flooded(fields, accounts) { turns = tried }
  }

  ledger.settle(fields, day, starts, turns).accounts
}

// Whether every field has at least a millimetre of water, and none has spilled.
fn is_flooded(fields: [Field], accounts: [Account]) -> Bool {
  for at, field in fields {
    if accounts[at].spilled_out > 0 or accounts[at].water < field.volume(1) { return false }
  }

  true
}

// Runs a scheme by random turns, and then gives each field its own stages of one day each, with
// narrow ranges around the depths that came out. So a plan that meets them all is known to exist.
fn solvable_scheme(edit rng: random.Rng, has_limits: Bool) -> Scheme {
  var drawn = Scheme { ..random_scheme(edit rng, 6, 1), days: [] }
  for _ in 0..20 { drawn.days.push(random_day(edit rng, 0)) }
  if has_limits { drawn = with_limits(edit rng, drawn) }
  var fields = copy drawn.fields
  var days = List<Day>(), history = List<List<Volume>>()
  var starts = fields.map(field => field.volume(field.start))
  for offered in drawn.days {
    day = Day { ..offered, date: june(days.size) }
    accounts = random_turns(edit rng, fields, day, starts)
    if not is_flooded(fields, accounts) { continue }
    starts = accounts.map(account => account.water)
    days.push(day)
    history.push(starts)
  }

  var stages = List<Stage>()
  for at, edit field in fields {
    field.planted = june(-stages.size)
    for water in history {
      depth = Depth.units(water[at].units / field.area)
      low = max(depth - depth_below(edit rng, 30), 0.01)
      stages.push(Stage {
        name: "day",
        days: 1,
        low,
        high: depth + 0.01 + depth_below(edit rng, 30),
      })
    }
  }

  Scheme { fields, stages, days }
}

fn expect_no_miss(scheme: Scheme) {
  for today, day in plan_for(scheme) {
    expect distances(scheme, scheme.days[today], day.accounts).sum() == 0
    expect day.accounts.all(account => account.spilled_out == 0)
  }
}

test "if some plan keeps every field flooded, in range and under its bund, so does ours" (
  seed: u64,
) {
  var rng = random.new(seed)
  for _ in 0..5 {
    for has_limits in [false, true] { expect_no_miss(solvable_scheme(edit rng, has_limits)) }
  }
}

// The first field is dry until it's planted on the last day, and can pass water to the growing
// crops in all the others. They want an exact depth, so none is topped up with what it could store.
fn planting_scheme(edit rng: random.Rng) -> Scheme {
  var scheme = rota_scheme(edit rng, 4, 8)
  depth = 1 + depth_below(edit rng, 40)
  scheme.stages = [Stage { name: "growing", days: 100, low: depth, high: depth }]
  for edit day in scheme.days { day.rain = 0 }
  for at in 1..scheme.fields.size {
    scheme.fields[rng.below(at)].outlets.push_unique(:field(at))
    scheme.fields[at].start = depth
    scheme.fields[at].planted = june(-10)
  }

  planted = june(scheme.days.size - 1)
  scheme.fields[0] = Field { ..scheme.fields[0], start: 0, planted, has_canal_gate: true }
  scheme.days[0].supply = Volume(rng.below(600))
  scheme
}

// Whether every target can be met with the first field flooded from the first day. Then all the
// fields want standing water, and the test above shows that the planner finds a plan if there's
// one.
fn has_enough_for_all(scheme: Scheme) -> Bool {
  waiting = Stage { name: "waiting", days: scheme.days.size - 1, low: 0.01, high: 1000 }
  var flooded = Scheme { ..scheme, stages: [waiting] + scheme.stages }
  flooded.fields[0].planted = june(0)
  for today, day in plan_for(flooded) {
    if distances(flooded, flooded.days[today], day.accounts).sum() > 0 { return false }
  }

  true
}

fn uses_up_a_gate(scheme: Scheme, day: Day, turns: [Turn]) -> Bool {
  turns.any(turn => most_through(scheme.fields, day, turn.from, turn.to) == turn.volume)
    or day.gate_hours == 0
}

// This is tried on one planting, with no rain and exact depths. Other cases have only examples.
fn expect_enough_stored(scheme: Scheme) {
  if not has_enough_for_all(scheme) { return }
  var was_short = false
  for today, day in plan_for(scheme) {
    missed = distances(scheme, scheme.days[today], day.accounts)
    expect missed[0] == 0

    // A crop that went short before the flooding catches up no faster than its gates allow.
    is_catching_up = was_short and uses_up_a_gate(scheme, scheme.days[today], day.turns)
    if day.accounts[0].start > 0 and not is_catching_up { expect missed.sum() == 0 }
    was_short = missed.sum() > 0
  }
}

test "a crop that was short before a flooding may stay short, if its gate passes no more" {
  var rng = random.new(78351)
  scheme = planting_scheme(edit rng)
  expect_enough_stored(with_limits(edit rng, scheme))
}

test "if there's enough for a planting and the crops below, none is short while it's stored" (
  seed: u64,
) {
  var rng = random.new(seed)
  for _ in 0..50 { expect_enough_stored(planting_scheme(edit rng)) }
}

// A dry season that ends on the day of its one planting, and the field that's planted.
fn season_until_planting(edit rng: random.Rng) -> (Scheme, Size) {
  var scheme = dry_season(edit rng, 4, 10, plantings: 0)
  at = rng.below(scheme.fields.size)
  scheme.fields[at].start = 0
  scheme.fields[at].planted = june(scheme.days.size - 1)
  (scheme, at)
}

// The turns if that field wanted standing water for some days before it's planted. The planner
// meets those days' needs as it would any crop's.
fn turns_if_flooded(scheme: Scheme, at: Size, days_ahead: Size) -> List<List<Turn>> {
  before = scheme.stages + [Stage { name: "no crop", days: 100, low: 0, high: 1000 }]
  waiting = Stage { name: "waiting", days: days_ahead, low: 0.01, high: 1000 }
  var flooded = Scheme { ..scheme, stages: before + [waiting] + scheme.stages }
  first_day = time.days_between(june(0), scheme.fields[at].planted) - days_ahead
  flooded.fields[at].planted = june(first_day - before.sum(stage => stage.days))
  planner.schedule(flooded)
}

// How far these turns leave each field from its range, by day and then by field.
fn misses_by(scheme: Scheme, turns: [List<Turn>]) -> List<List<Volume>> {
  plan = ledger.carry_out(scheme, turns)
  List.filled_by(plan.size, today => distances(scheme, scheme.days[today], plan[today].accounts))
}

// Whether the field stays wet from its flooding until it's planted, for seven nights at most.
fn is_one_flooding(plan: [DayPlan], at: Size) -> Bool {
  are_wet = plan[..plan.size - 1].map(day => day.accounts[at].water > 0)
  are_wet.is_sorted() and are_wet.count(is_wet => is_wet) <= 7
}

// Whether both plans keep each harvested field wet on the same nights. The planner doesn't look for
// the best choice of those.
fn wets_same_harvested_fields(scheme: Scheme, plan: [DayPlan], other: [DayPlan]) -> Bool {
  for today, day in scheme.days[..plan.size - 1] {
    for at, field in scheme.fields {
      if day.date < field.planted or field.stage_on(day.date, scheme.stages) is not none {
        continue
      }

      (one, another) = (plan[today].accounts[at], other[today].accounts[at])
      if (one.water > 0) != (another.water > 0) { return false }
    }
  }

  true
}

// The misses for each day that the flooding could start on. A plan that also helps an earlier day's
// crop isn't counted, since no field has to be flooded or emptied for that.
fn misses_if_flooded(scheme: Scheme, at: Size) -> List<List<List<Volume>>> {
  ours = plan_for(scheme)
  last = scheme.days.size - 1
  earlier = misses_by(scheme, ours.map(day => day.turns))[..last]
  var choices = List<List<List<Volume>>>()
  for days_ahead in 1..min(scheme.days.size, 8) {
    turns = turns_if_flooded(scheme, at, days_ahead)
    plan = ledger.carry_out(scheme, turns)
    if is_one_flooding(plan, at) and wets_same_harvested_fields(scheme, plan, ours) {
      choices.push(misses_by(scheme, turns))
    }
  }

  choices.filter(misses => misses[..last] == earlier)
}

fn expect_flooded_in_time(scheme: Scheme, at: Size) {
  last = scheme.days.size - 1
  if misses_by(scheme, planner.schedule(scheme))[last][at] == 0 { return }
  for other in misses_if_flooded(scheme, at) { expect other.any(day => day.sum() > 0) }
}

test "a planting isn't short if flooding it from some day would meet every target" (seed: u64) {
  set_time_limit(120s)
  var rng = random.new(seed)
  for _ in 0..50 {
    (scheme, at) = season_until_planting(edit rng)
    exact = scheme.stages.map(stage => Stage { ..stage, low: 30, high: 30 })
    expect_flooded_in_time(Scheme { ..scheme, stages: exact }, at)
    expect_flooded_in_time(scheme, at)
  }
}

// A crop and a planting. The canal's only full day is over a week before the planting, and the
// losses are low enough for that water to last.
fn dwindling_season(edit rng: random.Rng) -> Scheme {
  var scheme = dry_season(edit rng, 1, 1, plantings: 0)
  scheme.days = List.filled_by(9 + rng.below(2), day => {
    supply = if day == 0 { 500 } else if rng.below(3) == 0 { rng.below(100) } else { 0 }
    weather(day, evaporation: depth_below(edit rng, 4), supply: Volume(supply))
  })

  scheme.fields = [
    Field { ..scheme.fields[0], seepage: 0, planted: june(-rng.below(14)), outlets: [:field(1)] },
    Field { ..paddy("new", 0), area: 500 + rng.below(4500), planted: june(scheme.days.size - 1) },
  ]

  scheme
}

test "a planting isn't short if flooding it with water from over a week before would do" (
  seed: u64,
) {
  set_time_limit(120s)
  var rng = random.new(seed)
  for _ in 0..50 { expect_spare_water_used(dwindling_season(edit rng), 1) }
}

fn meets_every_target(scheme: Scheme, turns: [List<Turn>]) -> Bool {
  misses_by(scheme, turns).all(day => day.sum() == 0)
}

// This is tried on one planting in up to eight dry days, with no miss before it.
fn expect_flooded_for_the_days_after(seed: u64, has_limits: Bool = false) {
  var rng = random.new(seed)
  for _ in 0..50 {
    // It's no longer than flooding looks back.
    var scheme = growing_season(edit rng, 4, 8)
    if has_limits { scheme = with_limits(edit rng, scheme) }
    (at, planted) = (rng.below(scheme.fields.size), rng.below(scheme.days.size))
    scheme.fields[at].start = 0
    scheme.fields[at].planted = june(planted)

    // A field isn't flooded for a crop that's short before the planting.
    ours = misses_by(scheme, planner.schedule(scheme))
    first_miss = ours.find_where(day => day.sum() > 0) else continue
    if first_miss < planted { continue }
    for days_ahead in 1..=planted {
      turns = turns_if_flooded(scheme, at, days_ahead)
      if is_one_flooding(ledger.carry_out(scheme, turns)[..planted + 1], at) {
        expect not meets_every_target(scheme, turns)
      }
    }
  }
}

test "no crop is short in the days after a planting if flooding it would meet every target" (
  seed: u64,
) {
  set_time_limit(120s)
  expect_flooded_for_the_days_after(seed)
}

test "a planting is flooded for a crop that it only shared the canal with on the planting day" {
  expect_flooded_for_the_days_after(7821700327282563101)
}

fn is_no_worse(misses: [List<Volume>], others: [List<Volume>]) -> Bool {
  for today, day in misses {
    for at, miss in day {
      if miss > others[today][at] { return false }
    }
  }

  true
}

// This is tried on one planting with no rain, against plans that have the same misses on earlier
// days, and keep harvested fields wet on the same nights.
fn expect_spare_water_used(scheme: Scheme, at: Size) {
  last = scheme.days.size - 1
  ours = misses_by(scheme, planner.schedule(scheme))
  if ours[last][at] == 0 { return }
  for other in misses_if_flooded(scheme, at) {
    if is_no_worse(other, ours) { expect other[last][at] == ours[last][at] }
  }
}

test "a planting isn't short of water or room that no target up to that day needs" (seed: u64) {
  set_time_limit(120s)
  var rng = random.new(seed)
  for _ in 0..50 {
    (scheme, at) = season_until_planting(edit rng)
    expect_spare_water_used(scheme, at)
  }
}

fn expect_flooded_within_limits(seed: u64) {
  var rng = random.new(seed)
  for _ in 0..25 {
    (scheme, at) = season_until_planting(edit rng)
    limited = with_limits(edit rng, scheme)
    expect_flooded_in_time(limited, at)
    expect_spare_water_used(limited, at)
    storing = planting_scheme(edit rng)
    expect_enough_stored(with_limits(edit rng, storing))
  }
}

test "a planting isn't short if flooding it from another day would do, within the limits" (
  seed: u64,
) {
  set_time_limit(120s)
  expect_flooded_within_limits(seed)
}

test "no crop is short after a planting if a flooding within the limits would do" (seed: u64) {
  set_time_limit(120s)
  expect_flooded_for_the_days_after(seed, has_limits: true)
}

fn expect_drained_fields_in_range(seed: u64) {
  var rng = random.new(seed)
  for _ in 0..10 {
    scheme = random_scheme(edit rng, 12, 14)
    for today, day in plan_for(scheme) {
      for at, field in scheme.fields {
        if not field.outlets.has(:ditch) { continue }
        expect day.accounts[at].water <= field.target_on(june(today), scheme.stages).high
      }
    }
  }
}

test "a field that can drain to the ditch is never too deep" (seed: u64) {
  expect_drained_fields_in_range(seed)
}

test "a field isn't left too deep to save canal water ahead of a storm" {
  expect_drained_fields_in_range(128849018882)
}
