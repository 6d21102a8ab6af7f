// Changes the turns of earlier days, so that a day's rain fits under the bunds.
part of planner

// Stopping a spill makes room where it would have landed, which may let another be stopped. That
// too can go on a drop at a time, so the fields are gone over this many times at most.
const max_passes = 5

// A day whose rain is about to fall, however little that is.
data Storm { fields: [Field], day: Day, mornings: [Morning] }

// The most that the field can begin the day with, for its own rain to fit under its bund.
fn Storm.brim(self, at: Size) -> Goal {
  field = @fields[at]
  Goal { node: @mornings[at].inlet, level: field.capacity() - field.volume(@day.rain) }
}

fn Storm.brims(self) -> List<Goal> { List.filled_by(@fields.size, at => @brim(at)) }

// Each field's brim, less what would now spill into it. The `spared` field is taken not to spill.
fn Planner.safe_levels(self, storm: Storm, spared: Size? = none) -> List<Goal> {
  var levels = storm.brims()
  for at, field in storm.fields {
    spill = @network.gap(levels[at], :empty)
    if spill > 0 and spared != at and field.spillway() is :field(below) {
      levels[below].level -= spill
    }
  }

  levels
}

// Prevents what spills it can. Returns whether it came to the last resorts.
fn Planner.prevent_spills(edit self, storm: Storm, may_go_back: Bool) -> Bool {
  claim @is_no_drier(old self)

  // Each field's own rain comes first, since that may stop the spills that would reach the others.
  @lower_to(Search { direction: :empty }, storm.brims(), @safe_levels(storm))
  levels = @safe_levels(storm)
  @lower_to(Search { direction: :empty }, levels, levels)

  if not may_go_back { @fence_off_short_crops() }
  if levels.all(level => @network.gap(level, :empty) <= 0) { return false }

  // Other changes may have covered a dry night's losses, and the searches would stop at that night.
  _ = @carry_over(@all_dry_nights())
  @stop_spills(storm)
  @send_spills_ahead(storm)
  true
}

fn Planner.is_still_short(self, crop: ShortCrop) -> Bool {
  @water_of(crop.pool, @network.elastic_arc_from(crop.pool)) < crop.enough
}

// From now on, water is only held back within reach of a short crop if it goes to that crop, the
// earliest first.
fn Planner.fence_off_short_crops(edit self) {
  @network.fence_off(@layers.map(layer => {
    layer.short_crops.filter(crop => @is_still_short(crop)).map(crop => crop.pool)
  }))
}

// Takes the fields that would spill one at a time, from the top down. So each can use the room
// that its own spill would have filled, and none is lowered for a spill that could be stopped.
fn Planner.stop_spills(edit self, storm: Storm) {
  claim @is_no_drier(old self)

  for _ in 0..max_passes {
    var levels = @safe_levels(storm), has_helped = false
    for at in 0..storm.fields.size {
      spill = @network.gap(levels[at], :empty)
      if spill <= 0 { continue }
      room = @safe_levels(storm, spared: at)
      @spare_bund(room[at], room)
      if @network.gap(room[at], :empty) == spill { continue }
      levels = @safe_levels(storm)
      has_helped = true
    }

    if not has_helped { return }
  }
}

// A field that takes water ahead may then have some to send on itself, so this takes passes too.
fn Planner.send_spills_ahead(edit self, storm: Storm) {
  claim @is_no_drier(old self)

  for _ in 0..max_passes {
    before = @spills(storm)
    for at in @spilling(storm) { @send_ahead(storm, at) }
    if @spills(storm) == before { return }
  }
}

// What each field would spill. It's negative for one that has room left.
fn Planner.spills(self, storm: Storm) -> List<Volume> {
  @safe_levels(storm).map(level => @network.gap(level, :empty))
}

// The fields that would spill. The smallest spills come first, since they're the soonest stopped.
fn Planner.spilling(self, storm: Storm) -> List<Size> {
  spills = @spills(storm)
  List
    .filled_by(spills.size, at => Size(at))
    .filter(at => spills[at] > 0)
    .sorted_by(at => spills[at])
}

// The fields that this one's spill would run into, from the top down. Each can take that water
// ahead of time and spill no more than it would have, as far as it keeps room for its own rain.
fn Planner.in_path_of_spill(self, storm: Storm, at: Size) -> List<Goal> {
  levels = @safe_levels(storm)
  var takers = List<Goal>(), from = at, passing = unlimited
  while storm.fields[from].spillway() is :field(below) and below > from {
    decreases storm.fields.size - from

    passing = min(passing, @network.gap(levels[from], :empty))
    if passing <= 0 { break }
    brim = storm.brim(below)
    takers.push(Goal { ..brim, level: min(brim.level, @network.held(brim.node) + passing) })
    from = below
  }

  takers
}

// Lowers a field that would still spill into those that its spill would reach anyway. They're taken
// one at a time, since what one takes no longer passes to the next. The furthest comes first, as
// that also spares the fields in between.
fn Planner.send_ahead(edit self, storm: Storm, at: Size) {
  claim @is_no_drier(old self)

  takers = @in_path_of_spill(storm, at)
  if takers.is_empty() { return }
  anyhow = Search { direction: :empty, may_stretch: true }
  if not @network.can_reroute(anyhow, [storm.mornings[at].inlet], takers) { return }
  for step in reverse 0..takers.size {
    taker = @in_path_of_spill(storm, at).get(step) else continue
    @spare_bund(@safe_levels(storm)[at], [taker])
  }
}

// The searches that may spare a bund, from the least harmful. A bund matters more than a range, so
// all but the first leave fields too deep on earlier days.
fn Planner.ways_to_spare(self) -> List<Search> {
  anyhow = Search { direction: :empty, may_stretch: true }
  var searches: List<Search> = [Search { direction: :empty }]

  // The shortest way may hold water in an early emptying. Easing that goes back, and forgets where
  // the water went instead. So from then on, the emptyings give way in turn, the latest first.
  has_gone_back = @rounds_left[@layers.size] < max_rounds
  for day, layer in reverse @layers {
    if has_gone_back and not layer.emptyings().is_empty() {
      searches.push(Search { ..anyhow, least_rank: rank_of(day, is_emptied: false) })
    }
  }

  searches + [anyhow]
}

// Lowers one field as far toward the goal as it can, by each of those searches in turn.
fn Planner.spare_bund(edit self, goal: Goal, room: [Goal]) {
  claim @is_no_drier(old self)

  searches = @ways_to_spare()
  var next = 0
  while next < searches.size and @network.gap(goal, :empty) > 0 {
    decreases searches.size - next

    // Most fields that would spill can't be lowered by any means, and one search shows that.
    takers = @all_takers(room)
    next += searches[next..].partition_point(
      search => not @network.can_reroute(search, [goal.node], takers)
    )
    search = searches.get(next) else return
    @stop_spill(search, goal, room)
    next += 1
  }
}

// Everywhere that a lowered field's water could end up.
fn Planner.all_takers(self, room: [Goal]) -> List<Goal> {
  var takers = room + [@less_watering(), @more_draining()] + @idle_losses_given_up()
  takers.reserve(@dry_nights.sum(fields => fields.size))
  for day, fields in @dry_nights {
    nights = @layers[day].nights
    for at in fields { takers.push(nights[at].losses_covered()) }
  }

  takers
}

// Lowers one field as far toward the goal as it can, into dry fields if there's no other way.
fn Planner.stop_spill(edit self, search: Search, goal: Goal, room: [Goal]) {
  claim @is_no_drier(old self)

  while @network.gap(goal, :empty) > 0 {
    decreases (@dry_total(), max(@network.gap(goal, :empty).units, 0))

    spill = @network.gap(goal, :empty)
    @lower_to(search, [goal], room)
    for loss in @idle_losses_given_up() {
      @network.reroute(search, [goal], [loss])
      if @network.gap(loss, :fill) <= 0 { @lower_to(search, [goal], room) }
    }

    var has_wetted = false
    if @network.gap(goal, :empty) > 0 {
      nights = @all_dry_nights()
      @network.reroute(search, [goal], nights.map(night => night.losses_covered()))
      has_wetted = @carry_over(nights)
    }

    // A crop that has had some of this water may leave less to fence off.
    is_refenced = @network.has_fence() and @network.gap(goal, :empty) < spill
    if is_refenced { @fence_off_short_crops() }
    if not has_wetted and not is_refenced { return }
  }
}

// Lets water stay for those of the nights whose losses are covered. Returns whether there were any.
fn Planner.carry_over(edit self, nights: [Night]) -> Bool {
  claim @is_no_drier(old self)
  claim if result { @dry_total() < (old self).dry_total() }

  covered = nights.filter(night => {
    @network.gap(night.losses_covered(), :fill) <= 0 and not @network.enters_a_zone(night.arc())
  })

  for night in covered {
    _ = @network.add_arc(night.arc())
    @mark_wet(night)
  }

  not covered.is_empty()
}

// Empties the nodes that are above their levels, by watering less, by draining more, and then into
// the nodes that have `room`.
fn Planner.lower_to(edit self, search: Search, levels: [Goal], room: [Goal]) {
  // Saving water isn't worth leaving a field too deep that could have drained.
  if not search.may_stretch { @network.reroute(search, levels, [@less_watering()]) }
  @network.reroute(search, levels, [@more_draining()])
  @network.reroute(search, levels, room + [@less_watering()])
}
