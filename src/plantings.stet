// Floods a dry field ahead of its planting, if it would otherwise be short.
part of planner

const max_flooding_days = 7

// Water that's stored in a field, from the day that it's flooded to the day that it's wanted.
data Store { flooded: Size, wanted: Size }

// The field's store if it holds one today, or else one that's yet to be flooded.
fn Planner.store_of(self, at: Size) -> Store {
  if @stores.get(at) is some(store) and store.flooded < @today() <= store.wanted { return store }
  Store { flooded: @today(), wanted: @today() }
}

// Whether the field has only lately come to want water, or is storing some for when it will.
fn Planner.is_planting(self, at: Size, plot: Plot) -> Bool {
  recent = @layers.last_items(max_flooding_days + 1)
  @store_of(at).flooded < @today()
    or (plot.wants_water() and recent.any(layer => layer.was_fallow(at)))
}

// Floods the dry fields that need it. Returns the day to plan again from, if other crops have a
// claim on that water, or on the room that the flooded fields now have.
fn Planner.flood_plantings(edit self, fields: [Field], plots: [Plot]) -> Size? {
  claim @is_no_drier(old self)
  claim if result is some(again) {
    any day in 0..min(again, @dry_nights.size) {
      @dry_nights[day].size < (old @dry_nights)[day].size
    }
  }

  plantings = List.filled_by(plots.size, at => Size(at)).filter(at => @is_planting(at, plots[at]))
  if plantings.is_empty() or @too_shallow(plots).is_empty() { return none }
  dry_before = @dry_counts()
  unflooded = plots.map(plot => Goal { node: plot.pool, level: @network.held(plot.pool) })
  deep_nights = @deep_nights(@within_days(max_flooding_days + 1, :empty).first_arc)
  var spare = @spare(plots, plantings)
  var sharers = @hand_out_spare(fields, plots, plantings, spare)

  // A field that gives up its losses can store no more, so that's the last resort.
  spare.idle_losses = @idle_losses(spared: plantings)
  supplied = @supplied_by(spare.idle_losses.map(loss => loss.node), plantings, plots)
  if not supplied.is_empty() {
    sharers += @hand_out_spare(fields, plots, supplied, spare)

    // Trying to empty a field can change today's turns, even if it gains nothing.
    @even_out(:fill, plots)
    @even_out(:empty, plots)
  }

  flooded =
    try List.filled_by(dry_before.size, day => @dry_nights[day].size < dry_before[day]).find(true)
  @day_to_share_from(flooded, unflooded, deep_nights, not @too_shallow(sharers).is_empty())
}

// Gives the plantings what they need of the spare water. Returns the plots that have a share in it.
fn Planner.hand_out_spare(
  edit self,
  fields: [Field],
  plots: [Plot],
  plantings: [Size],
  spare: Spare,
) -> List<Plot> {
  claim @is_no_drier(old self)

  var helped = List<Size>()
  for at in plantings {
    if @supply_planting(fields, plots, at, spare) { helped.push(at) }
  }

  if not helped.is_empty() { @meet_targets(plots) }
  if not @supply_sharers(fields, plots, spare) {
    return fields_below(fields, helped).map(at => plots[at])
  }

  @meet_targets(plots)
  plots
}

// Finds spare water for a planting that would otherwise be short today, or that's storing water
// when a crop below would be. It's flooded some days early if need be. Returns whether any was
// found.
fn Planner.supply_planting(
  edit self,
  fields: [Field],
  plots: [Plot],
  at: Size,
  spare: Spare,
) -> Bool {
  claim @is_no_drier(old self)

  var served: List<Size> = [at]
  if @store_of(at).flooded < @today() { served += fields_below(fields, [at]) }
  goals = @too_shallow(served.map(each => plots[each])).map(plot => plot.goal(:fill))
  if goals.is_empty() { return false }

  // A field that was flooded just now may be able to store the water for this one too.
  before = @net_need(goals)
  @fill_ahead(goals, at, spare)
  @flood_as_late_as_possible(goals, fields, at, spare) or @net_need(goals) < before
}

// A planting doesn't have enough while a crop that it shares its water with is short, that day or
// in the days after. This floods such plantings earlier, and returns whether that found more water.
fn Planner.supply_sharers(edit self, fields: [Field], plots: [Plot], spare: Spare) -> Bool {
  claim @is_no_drier(old self)

  plantings = List
    .filled_by(plots.size, at => Size(at))
    .filter(at => plots[at].wants_water() and @is_planting(at, plots[at]))
  if plantings.is_empty() { return false }
  goals = @too_shallow(plots).map(plot => plot.goal(:fill))
  sharers = @network.able_to_fill(goals.map(goal => goal.node))
  sharing = plantings.filter(at => {
    sharers.has(plots[at].pool) or @flood_starts(at).any(night => sharers.has(night.morning))
  })

  before = @net_need(goals)

  // The other kinds of spare water have been shared out already.
  if not sharing.is_empty() { @fill_from_idle_losses(goals, spare.idle_losses) }
  for at in sharing { _ = @flood_as_late_as_possible(goals, fields, at, spare) }

  @net_need(goals) < before
}

// The nights that the field's flooding could begin on, or be brought forward to.
fn Planner.flood_starts(self, at: Size) -> List<Night> {
  @dry_since(at, @store_of(at).wanted - max_flooding_days).filter(night => night.may_be_flooded())
}

// Floods the field and returns true, if that brings the goals closer. It costs those days' losses,
// so it starts as late as it can.
fn Planner.flood_as_late_as_possible(
  edit self,
  goals: [Goal],
  fields: [Field],
  at: Size,
  spare: Spare,
) -> Bool {
  claim @is_no_drier(old self)

  starts = @flood_starts(at)
  first = starts.first() else return false
  if @net_need(goals) == 0 or not @may_supply(starts, @crops_dry_after(first, fields), spare) {
    return false
  }

  var store = @store_of(at), has_flooded = false
  for start in reverse starts {
    if @net_need(goals) == 0 { break }
    if not @flood_from_night(start, fields, goals, spare) { continue }
    store.flooded = min(store.flooded, start.day)
    @stores[at] = store
    has_flooded = true
  }

  has_flooded
}

// Keeps a field wet from this night on and returns true, if that brings the goals closer.
fn Planner.flood_from_night(
  edit self,
  start: Night,
  fields: [Field],
  goals: [Goal],
  spare: Spare,
) -> Bool {
  claim @is_no_drier(old self)

  nights = @dry_since(start.field, start.day).filter(night => night.may_be_flooded())
  if @try_wetting_nights(start.field, goals, nights, spare) { return true }

  // It may only help by keeping the crops below from running dry, so that they need no refilling.
  crops_dry = @crops_dry_after(start, fields)
  not crops_dry.is_empty() and @try_wetting_nights(start.field, goals, nights + crops_dry, spare)
}

// Makes these nights wet for a planting and returns true, if that brings the goals closer. Else it
// changes nothing.
fn Planner.try_wetting_nights(
  edit self,
  at: Size,
  goals: [Goal],
  nights: [Night],
  spare: Spare,
) -> Bool {
  claim @is_no_drier(old self)

  losses = nights.map(night => night.losses_covered())
  before = @net_need(goals)

  @network.begin_trial()
  for night in nights { _ = @network.add_arc(night.arc()) }
  if @is_worth_flooding(goals, spare) {
    @fill_ahead(losses, at, spare)
    if @net_need(losses) == 0 { @fill_ahead(goals, at, spare) }
  }

  if @net_need(goals) == before {
    @network.cancel_trial()
    return false
  }

  @network.keep_trial()
  for night in nights { @mark_wet(night) }

  true
}

// What the goals lack in all, less what any of them has over its level.
fn Planner.net_need(self, goals: [Goal]) -> Volume { goals.sum(goal => @network.gap(goal, :fill)) }

// The later nights on which the crops below the night's field were dry.
fn Planner.crops_dry_after(self, start: Night, fields: [Field]) -> List<Night> {
  fields_below(fields, [start.field])
    .flat_map(at => @dry_since(at, start.day + 1))
    .filter(night => night.plot.wants_water())
}

// The fields that water from the `sources` can run down to.
fn fields_below(fields: [Field], sources: [Size]) -> List<Size> {
  var is_below = List.filled(fields.size, false), below = List<Size>()
  for at, field in fields {
    if is_below[at] { below.push(at) } else if not sources.has(at) { continue }
    for outlet in field.outlets {
      if outlet is :field(next) { is_below[next] = true }
    }
  }

  below
}
