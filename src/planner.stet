// Chooses the turns. The ledger checks them afterward, so a slip here can't overtop a bund.
//
// The season is one flow network, with a layer for each day. The days are planned in order, and
// each may change the turns of those before it.
//
// Three changes can put water where an earlier day couldn't: flooding a dry field, ahead of
// planting or to make room for a storm, taking a flooding back, and leaving a field too deep to
// spare a bund. If that could help a field that missed its range, the planner goes back to that
// day.
//
// An emptying is the one target that may leave other fields too deep on its own day.
part easing, emptying, layers, nights, own_water, pairs, sharing, spare, storms

import time
import ./flow { Arc, ArcId, Direction, Goal, Mark, Network, NodeId, Search, unlimited }
import ./ledger { DayPlan, Turn }
import ./progress
import ./scheme { Day, Field, Outlet, Scheme, Source, Volume }
import ./waste

// Water that's stored in a field, from the day that it's flooded to the day that it's wanted.
data Store { flooded: Size, wanted: Size }

const max_soaking_days = 7

// A crop that ended a day too shallow. Its `water` is its pool's amount plus its overnight flow,
// and would have been `enough` at its minimum.
data ShortCrop { field: Size, pool: NodeId, overnight: ArcId?, water: Volume, enough: Volume }

fn Layer.short_pools(self) -> List<NodeId> { @short_crops.map(crop => crop.pool) }

type Planner {
  network: Network,
  canal: NodeId,
  ditch: NodeId,
  has_limits: Bool,
  layers: List<Layer> = [],
  dry_nights: List<Map<Size, DryNight>> = [],  // for each day that's ended, by field
  stores: Map<Size, Store> = Map(),  // the latest of each field that has had one
  returns_left: List<Size>,  // how often we may still go back from each day for its rain
  refloods_left: List<Size>,  // how often each day may still change the flooding of pairs
  last_storm: Size? = none,  // the latest day whose rain has come to the last resorts
}

fn Planner.new(day_count: Size, has_limits: Bool) -> Planner {
  var network = Network.new()
  canal = network.add_node()
  ditch = network.add_node()
  Planner {
    network,
    canal,
    ditch,
    has_limits,
    returns_left: List.filled(day_count, Size(max_returns)),
    refloods_left: List.filled(day_count, Size(max_refloods)),
  }
}

// The field's store if it holds one today, or else one that's yet to be flooded.
fn Planner.store_of(self, at: Size) -> Store {
  if @stores.get(at) is some(store) and store.flooded < @today() <= store.wanted { return store }
  Store { flooded: @today(), wanted: @today() }
}

// The nights that the field's flooding could begin on, or be brought forward to.
fn Planner.flood_starts(self, at: Size) -> List<DryNight> {
  @dry_since(at, @store_of(at).wanted - max_soaking_days).filter(night => night.may_be_flooded())
}

// Finds spare water for a planting that would otherwise be short today, or that's storing water
// when a crop below would be. It's flooded some days early if need be. Returns whether any was
// found.
fn Planner.soak_ahead(edit self, fields: [Field], plots: [Plot], at: Size, spare: Spare) -> Bool {
  claim @is_no_drier(old self)

  var served: List<Size> = [at]
  if @store_of(at).flooded < @today() { served += fields_below(fields, [at]) }
  goals = @too_shallow(served.map(each => plots[each])).map(plot => plot.goal(:fill))
  if goals.is_empty() { return false }

  // A field that was flooded just now may be able to store the water for this one too.
  before = @shortfall(goals)
  @fill_ahead(goals, at, spare)
  @soak_for(goals, fields, at, spare) or @shortfall(goals) < before
}

// A planting doesn't have enough while a crop that it shares its water with is short, that day or
// in the days after. This floods such plantings earlier, and returns whether that found more water.
fn Planner.soak_for_sharers(edit self, fields: [Field], plots: [Plot], spare: Spare) -> Bool {
  claim @is_no_drier(old self)

  plantings = List
    .filled_by(plots.size, at => Size(at))
    .filter(at => plots[at].least > 0 and @is_planting(at, plots[at]))
  if plantings.is_empty() { return false }
  goals = @too_shallow(plots).map(plot => plot.goal(:fill))
  sharers = @network.able_to_fill(goals.map(goal => goal.node))
  sharing = plantings.filter(at => {
    sharers.has(plots[at].pool) or @flood_starts(at).any(night => sharers.has(night.arc.to))
  })

  before = @shortfall(goals)

  // The other kinds of spare water have been shared out already.
  if not sharing.is_empty() { @fill_from_stubble(goals, spare.stubble_losses) }
  for at in sharing { _ = @soak_for(goals, fields, at, spare) }

  @shortfall(goals) < before
}

// Floods the field and returns true, if that brings the goals closer. It costs those days' losses,
// so it starts as late as it can.
fn Planner.soak_for(edit self, goals: [Goal], fields: [Field], at: Size, spare: Spare) -> Bool {
  claim @is_no_drier(old self)

  starts = @flood_starts(at)
  first = starts.first() else return false
  if @shortfall(goals) == 0 or not @may_supply(starts, @crops_dry_after(first, fields), spare) {
    return false
  }

  var store = @store_of(at), has_soaked = false
  for start in reverse starts {
    if @shortfall(goals) == 0 { break }
    if not @soak_from(start, fields, goals, spare) { continue }
    store.flooded = min(store.flooded, start.day)
    @stores[at] = store
    has_soaked = true
  }

  has_soaked
}

// The later nights on which the crops below the night's field were dry.
fn Planner.crops_dry_after(self, start: DryNight, fields: [Field]) -> List<DryNight> {
  fields_below(fields, [start.field])
    .flat_map(at => @dry_since(at, start.day + 1))
    .filter(night => night.wanted_water)
}

// Keeps a field wet from this night on and returns true, if that brings the goals closer.
fn Planner.soak_from(
  edit self,
  start: DryNight,
  fields: [Field],
  goals: [Goal],
  spare: Spare,
) -> Bool {
  claim @is_no_drier(old self)

  nights = @dry_since(start.field, start.day).filter(night => night.may_be_flooded())
  if @try_soaking(start.field, goals, nights, spare) { return true }

  // It may only help by keeping the crops below from running dry, so that they need no refilling.
  crops_dry = @crops_dry_after(start, fields)
  not crops_dry.is_empty() and @try_soaking(start.field, goals, nights + crops_dry, spare)
}

fn Planner.shortfall(self, goals: [Goal]) -> Volume { goals.sum(goal => @network.gap(goal, :fill)) }

// Makes these nights wet for a planting and returns true, if that brings the goals closer. Else it
// changes nothing.
fn Planner.try_soaking(
  edit self,
  at: Size,
  goals: [Goal],
  nights: [DryNight],
  spare: Spare,
) -> Bool {
  claim @is_no_drier(old self)

  losses = nights.map(night => night.losses_covered)
  before = @shortfall(goals)

  @network.begin_trial()
  for night in nights { _ = @network.add_arc(night.arc) }
  if @is_worth_soaking(goals, spare) {
    @fill_ahead(losses, at, spare)
    if @shortfall(losses) == 0 { @fill_ahead(goals, at, spare) }
  }

  if @shortfall(goals) == before {
    @network.cancel_trial()
    return false
  }

  @network.keep_trial()
  for night in nights { @mark_wet(night) }

  true
}

// The fields that water from the `sources` can run down to.
fn fields_below(fields: [Field], sources: [Size]) -> List<Size> {
  var is_below = List.filled(fields.size, false), below = List<Size>()
  for at, field in fields {
    if is_below[at] { below.push(at) } else if not sources.has(at) { continue }
    for outlet in field.outlets {
      if outlet is :field(next) { is_below[next] = true }
    }
  }

  below
}

// The first day, from `since` to yesterday, on which a crop that went short could now get more, or
// has had more out of turn, since water passed through it on the way to a later day.
fn Planner.first_day_to_relieve(edit self, since: Size) -> Size? {
  for day in since..@today() {
    if @layers[day].short_crops.any(crop => @water_of(crop.pool, crop.overnight) != crop.water) {
      return day
    }

    if @drains_a_short_crop(@layers[day]) { return day }

    // To draw on the next morning is to take what a field has left over its minimum. An idle pool
    // has only what it was going to lose.
    var sources =
      @layers[day + 1].mornings.map(morning => Goal { node: morning.inlet, level: -unlimited })
    sources += @layers[day].idle_pools
    sources += [Goal { node: @canal, level: -unlimited }, Goal { node: @ditch, level: 0 }]
    if @network.can_reroute(Search { direction: :fill }, @layers[day].short_pools(), sources) {
      return day
    }
  }

  none
}

fn earliest(days: [Size?]) -> Size? { days.filter_map(day => day).min() }

// Gives the plantings what they need of the spare water. Returns the plots that have a share in it.
fn Planner.soak_plantings(
  edit self,
  fields: [Field],
  plots: [Plot],
  plantings: [Size],
  spare: Spare,
) -> List<Plot> {
  claim @is_no_drier(old self)

  var soaked = List<Size>()
  for at in plantings {
    if @soak_ahead(fields, plots, at, spare) { soaked.push(at) }
  }

  if not soaked.is_empty() { @meet_targets(plots) }
  if not @soak_for_sharers(fields, plots, spare) {
    return fields_below(fields, soaked).map(at => plots[at])
  }

  @meet_targets(plots)
  plots
}

// Floods the dry fields that need it. Returns the day to plan again from, if other crops have a
// claim on that water, or on the room that the flooded fields now have.
fn Planner.store_for_plantings(edit self, fields: [Field], plots: [Plot]) -> Size? {
  claim @is_no_drier(old self)
  claim if result is some(again) {
    any day in 0..min(again, @dry_nights.size) {
      @dry_nights[day].size < (old @dry_nights)[day].size
    }
  }

  plantings = List.filled_by(plots.size, at => Size(at)).filter(at => @is_planting(at, plots[at]))
  if plantings.is_empty() or @too_shallow(plots).is_empty() { return none }
  dry_before = @dry_counts()
  unsoaked = plots.map(plot => Goal { node: plot.pool, level: @network.held(plot.pool) })
  deep_nights = @deep_nights(@within_days(max_soaking_days + 1, :empty).first_arc)
  var spare = @spare(plots, plantings)
  var sharers = @soak_plantings(fields, plots, plantings, spare)

  // A field that gives up its losses can store no more, so that's the last resort.
  spare.stubble_losses = @stubble_losses(spared: plantings)
  supplied = @supplied_by(spare.stubble_losses.map(loss => loss.node), plantings, plots)
  if not supplied.is_empty() {
    sharers += @soak_plantings(fields, plots, supplied, spare)

    // Trying to empty a field can change today's turns, even if it gains nothing.
    @even_out(:fill, plots)
    @even_out(:empty, plots)
  }

  flooded =
    try List.filled_by(dry_before.size, day => @dry_nights[day].size < dry_before[day]).find(true)
  @day_to_share_from(flooded, unsoaked, deep_nights, not @too_shallow(sharers).is_empty())
}

// The day to plan again from, now that the nights from `flooded` on have been changed. The
// `unsoaked` levels of today's plots and the deep nights are from before that.
fn Planner.day_to_share_from(
  edit self,
  flooded: Size,
  unsoaked: [Goal],
  deep_nights: [DeepNight],
  must_share: Bool,
) -> Size? {
  // Nothing changes for the days up to the first flooded night, and going back mustn't undo it.
  earlier = earliest([
    @first_day_to_relieve(flooded + 1),
    @first_day_to_drain(deep_nights.filter(night => night.day > flooded)),
  ])

  if earlier is none and not must_share { return none }

  // The fields stay wet, but today's water goes back where it came from, to be shared in its turn.
  @network.reroute(Search { direction: :empty }, unsoaked, [Goal { node: @canal, level: 0 }])
  @network.reroute(Search { direction: :empty }, unsoaked, unsoaked)
  max(earlier else @today(), flooded + 1)
}

// Forgets the turns from this day on, and returns its mornings. Earlier days keep their turns, and
// so the water that they stored.
fn Planner.go_back_to(edit self, day: Size) -> List<Morning> {
  layer = @layers[day]
  @layers.truncate(day)
  @network.cut_back_to(layer.start)
  @dry_nights.truncate(day)
  for morning in layer.mornings { @network.set_ceiling(morning.inlet, unlimited) }
  layer.mornings
}

// Returns the mornings of the first day that's still to be planned.
fn Planner.plan_day(edit self, scheme: Scheme, day: Day, mornings: [Morning]) -> List<Morning> {
  proved require @layers.size == @dry_nights.size
  claim @layers.size == @dry_nights.size <= (old @layers).size + 1
  claim @refloods_left.sum() < (old @refloods_left).sum()
    or (@refloods_left == old @refloods_left
      and (@returns_left.sum() < (old @returns_left).sum()
        or (@returns_left == old @returns_left
          and progress.is_further(@dry_counts(), (old self).dry_counts()))))

  today = @layers.size
  may_go_back = @returns_left[today] > 0
  storm = Storm { fields: scheme.fields, day, mornings }
  is_hard = @prepare_for_rain(storm, may_go_back)
  if is_hard { @last_storm = max(@last_storm else 0, today) }

  // After going back, easing waits for the last storm, or it would undo what that one calls for.
  is_last_storm = @last_storm == today
  eased = if is_last_storm { @ease_earlier_days(storm, may_go_back) } else { none }
  @network.stop_stretching()
  plots = @open_day(scheme, day, mornings)
  if may_go_back
      and (is_hard or is_last_storm)
      and earliest([eased, @first_day_to_relieve(0)]) is some(again) {
    @returns_left[today] -= 1
    return @go_back_to(again)
  }

  due_a_turn = @too_shallow(plots)
  @meet_targets(plots)
  if @store_for_plantings(scheme.fields, plots) is some(again) { return @go_back_to(again) }
  @share_stubble_losses(plots)
  @return_own_water(plots)
  if @reflood_pairs(plots) is some(again) { return @go_back_to(again) }
  @top_up(due_a_turn)
  @limit_own_water(scheme.fields, plots)

  // Any later day may make room under a bund, so this waits for the last.
  if today == scheme.days.size - 1
      and @last_storm is some(last)
      and @returns_left[last] > 0
      and @first_day_held_in_vain(scheme.days, last) is some(again) {
    @returns_left[last] -= 1
    return @go_back_to(again)
  }

  @end_day(plots)
}

// Returns the turns for each day of the forecast.
pub fn schedule(scheme: Scheme) -> List<List<Turn>> {
  claim terminates

  var planner = Planner.new(scheme.days.size, scheme.has_limits())
  var mornings = scheme.fields.map(field => {
    Morning { inlet: planner.network.add_node(field.volume(field.start)), overnight: none }
  })

  while scheme.days.get(planner.layers.size) is some(day) {
    decreases (
      planner.refloods_left.sum(),
      planner.returns_left.sum(),
      progress.work_left(planner.dry_counts(), scheme.days.size),
    )

    spec before = planner.dry_counts()
    mornings = planner.plan_day(scheme, day, mornings)
    proof if progress.is_further(planner.dry_counts(), before) {
      progress.work_falls(planner.dry_counts(), before, scheme.days.size)
    }
  }

  planner.leave_emptied_their_losses()
  planner.layers.map(layer => waste.cut_out(planner.turns(layer.gates), scheme.fields.size))
}
