// Changes the turns of earlier days, so that a day's rain fits under the bunds.
part of planner

// A short crop takes the water that's held back above it, and then more may have to be held back.
// That can go on a drop at a time, so after this many rounds no more is held back above such crops.
const max_returns = 5

// Stopping a spill makes room where it would have landed, which may let another be stopped. That
// too can go on a drop at a time, so the fields are gone over this many times at most.
const max_passes = 5

// A day whose rain is about to fall, however little that is.
data Storm { fields: [Field], day: Day, mornings: [Morning] }

// The most that the field can begin the day with, for its own rain to fit under its bund.
fn Storm.brim(self, at: Size) -> Goal {
  field = @fields[at]
  Goal { node: @mornings[at].inlet, level: field.capacity() - field.volume(@day.rain) }
}

fn Storm.brims(self) -> List<Goal> { List.filled_by(@fields.size, at => @brim(at)) }

// Each field's brim, less what would now spill into it. The `spared` field is taken not to spill.
fn Planner.safe_levels(self, storm: Storm, spared: Size? = none) -> List<Goal> {
  var levels = storm.brims()
  for at, field in storm.fields {
    spill = @network.gap(levels[at], :empty)
    if spill > 0 and spared != at and field.spillway() is :field(below) {
      levels[below].level -= spill
    }
  }

  levels
}

// Prevents what spills it can. Returns whether it came to the last resorts.
fn Planner.prepare_for_rain(edit self, storm: Storm, may_go_back: Bool) -> Bool {
  claim @is_no_drier(old self)

  // Each field's own rain comes first, since that may stop the spills that would reach the others.
  @lower_to(storm.brims(), @safe_levels(storm), may_stretch: false)
  levels = @safe_levels(storm)
  @lower_to(levels, levels, may_stretch: false)

  @network.fence_off(if may_go_back { [] } else { @layers.flat_map(layer => layer.short_pools()) })
  if levels.all(level => @network.gap(level, :empty) <= 0) { return false }
  @stop_spills(storm)
  true
}

// Takes the fields that would spill one at a time, from the top down. So each can use the room
// that its own spill would have filled, and none is lowered for a spill that could be stopped.
fn Planner.stop_spills(edit self, storm: Storm) {
  claim @is_no_drier(old self)

  for _ in 0..max_passes {
    var levels = @safe_levels(storm), has_helped = false
    for at in 0..storm.fields.size {
      spill = @network.gap(levels[at], :empty)
      if spill <= 0 { continue }
      room = @safe_levels(storm, spared: at)
      if not @can_lower(room[at].node, room) { continue }
      @stop_spill(room[at], room, may_stretch: false)

      // A bund matters more than a range, so the last resort leaves fields too deep on earlier
      // days.
      @stop_spill(room[at], room, may_stretch: true)
      if @network.gap(room[at], :empty) == spill { continue }
      levels = @safe_levels(storm)
      has_helped = true
    }

    if not has_helped { return }
  }
}

// Most fields that would spill can't be lowered by any means, and one search shows that.
fn Planner.can_lower(edit self, inlet: NodeId, room: [Goal]) -> Bool {
  var partners = room + [Goal { node: @canal, level: 0 }, Goal { node: @ditch, level: unlimited }]
  partners += @stubble_to_refill()
  for nights in @dry_nights {
    for _, night in nights { partners.push(night.losses_covered) }
  }

  @network.can_reroute(Search { direction: :empty, may_stretch: true }, [inlet], partners)
}

// Lowers one field as far toward the goal as it can, into dry fields if there's no other way.
fn Planner.stop_spill(edit self, goal: Goal, room: [Goal], may_stretch: Bool) {
  claim @is_no_drier(old self)

  while @network.gap(goal, :empty) > 0 {
    decreases @dry_total()

    @lower_to([goal], room, may_stretch)
    for stubble in @stubble_to_refill() {
      @network.reroute(Search { direction: :empty, may_stretch }, [goal], [stubble])
      if @network.gap(stubble, :fill) <= 0 { @lower_to([goal], room, may_stretch) }
    }

    if @network.gap(goal, :empty) <= 0 { return }
    nights = @dry_nights.flat_map(nights => nights.values())
    losses = nights.map(night => night.losses_covered)
    @network.reroute(Search { direction: :empty, may_stretch }, [goal], losses)
    if not @carry_over(nights) { return }
  }
}

// Lets water stay for those of the nights whose losses are covered. Returns whether there were any.
fn Planner.carry_over(edit self, nights: [DryNight]) -> Bool {
  claim @is_no_drier(old self)
  claim if result { @dry_total() < (old self).dry_total() }

  covered = nights.filter(night => {
    @network.gap(night.losses_covered, :fill) <= 0 and not @network.is_fenced(night.arc.to)
  })

  for night in covered {
    _ = @network.add_arc(night.arc)
    @mark_wet(night)
  }

  not covered.is_empty()
}

// Empties the nodes that are above their levels, by watering less, by draining more, and then into
// the nodes that have `room`.
fn Planner.lower_to(edit self, levels: [Goal], room: [Goal], may_stretch: Bool) {
  search = Search { direction: :empty, may_stretch }
  less_watering = Goal { node: @canal, level: 0 }

  // Saving water isn't worth leaving a field too deep that could have drained.
  if not may_stretch { @network.reroute(search, levels, [less_watering]) }
  @network.reroute(search, levels, [Goal { node: @ditch, level: unlimited }])
  @network.reroute(search, levels, room + [less_watering])
}
