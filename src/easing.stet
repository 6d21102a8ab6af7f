// Takes back the depth that earlier days turn out not to need.
//
// Sparing a bund may leave more fields too deep than it has to, since it takes the shortest way.
// And a dry field that's been flooded can take water that had nowhere to go before.
part of planner

// A night that a field spent too deep, and how much it held.
data DeepNight { day: Size, pool: NodeId, morning: NodeId, arc: ArcId, water: Volume }

fn Planner.deep_nights(self, first_arc: ArcId = 0) -> List<DeepNight> {
  @network.stretched(first_arc).map(arc => {
    (pool, morning) = @network.ends(arc)
    day = @layers.partition_point(layer => layer.start.nodes <= pool) - 1
    DeepNight { day, pool, morning, arc, water: @network.flow(arc) }
  })
}

// The first day on which one of these fields could now be drained further, or has been out of turn.
fn Planner.first_day_to_drain(edit self, nights: [DeepNight], plots: [Plot]) -> Size? {
  var outlets = plots.map(plot => plot.goal(:empty))
  outlets += [Goal { node: @canal, level: 0 }, Goal { node: @ditch, level: unlimited }]
  for night in nights.sorted_by(night => night.day) {
    if @network.flow(night.arc) != night.water
        or @network.can_reroute(Search { direction: :empty }, [night.pool], outlets) {
      return night.day
    }
  }

  none
}

// Lowers the fields that ended earlier days too deep, where that harms no other and spills nothing.
// Returns the day to plan again from, if the days after a change have to make up for it.
fn Planner.ease_earlier_days(edit self, storm: Storm, may_go_back: Bool) -> Size? {
  claim @is_no_drier(old self)

  loop {
    decreases @dry_total()

    nights = @dry_nights.flat_map(nights => nights.values())
    mark = @network.mark()
    outside = @add_outside(@safe_levels(storm), nights)

    // Most nights have no way around them, and it would be slow to search from each.
    circuits = @network.circuits()
    for night in @deep_nights() {
      if circuits[night.pool] == circuits[night.morning] { _ = @network.ease(night.arc) }
    }

    again = if may_go_back { @ease_first_day(outside) } else { none }
    @network.cut_back_to(mark)
    if not @carry_over(nights) or again is not none { return again }
  }
}

// Adds a node by which water can go from any place that can spare it to any that can take it.
fn Planner.add_outside(edit self, levels: [Goal], nights: [DryNight]) -> NodeId {
  outside = @network.add_node()
  @join(outside, Goal { node: @canal, level: 0 }, least: -unlimited)
  @join(outside, Goal { node: @ditch, level: unlimited }, least: 0)
  for level in levels { @join(outside, level, least: 0) }
  for night in nights {
    @join(outside, night.losses_covered, night.losses_covered.level)
  }

  outside
}

// The arc's flow stands for what the node holds, so cutting it settles the node's new amount.
fn Planner.join(edit self, outside: NodeId, most: Goal, least: Volume) {
  flow = @network.held(most.node)
  _ = @network.add_arc(Arc { from: most.node, to: outside, flow, low: least, high: most.level })
}

// An earlier day comes first, so a field isn't kept too deep because it could use the water later.
// Returns the first morning that such a field now begins with less.
fn Planner.ease_first_day(edit self, outside: NodeId) -> Size? {
  var first: Size? = none
  can_drain = @network.able_to_fill([outside])
  for night in @deep_nights().filter(night => can_drain.has(night.pool)) {
    morning = night.day + 1
    if morning <= (first else morning) and @network.ease(night.arc, instead: outside) {
      first = morning
    }
  }

  first
}
