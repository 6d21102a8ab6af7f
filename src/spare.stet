// Finds water for a planting that no target up to today needs.
part of planner

// What's spare besides the canal's water.
data Spare {
  surplus: List<Goal>,  // what today's fields hold over their minimums, or have drained
  far_goals: Set<NodeId>,  // the nodes that it's worth searching the whole season for
  stubble_losses: List<List<Goal>> = [],  // for each of the last few days
}

// Whether the field has only lately come to want water, or is storing some for when it will.
fn Planner.is_planting(self, at: Size, plot: Plot) -> Bool {
  recent = @layers.last_items(max_soaking_days + 1)
  @store_of(at).flooded < @today() or (plot.least > 0 and recent.any(layer => layer.fallow.has(at)))
}

// A search of the days on which a field may be soaked.
fn Planner.soaking_search(self) -> Search { @within_days(max_soaking_days + 1, :fill) }

fn Planner.spare(edit self, plots: [Plot], plantings: [Size]) -> Spare {
  sources = plots.map(plot => plot.goal(:fill)) + [Goal { node: @ditch, level: 0 }]
  surplus = sources.filter(source => @network.gap(source, :fill) < 0)

  // On the planting day itself, even a top-up from weeks before gives way. Such searches are slow,
  // so they're only made for the fields that some water can reach.
  planted_today =
    plantings.filter(at => plots[at].least > 0 and @layers[@today() - 1].fallow.has(at))
  var far_goals = Set<NodeId>()
  if planted_today.is_empty() { return Spare { surplus, far_goals } }
  supplied =
    @network.in_reach(Search { direction: :empty }, surplus.map(goal => goal.node) + [@canal])
  for at in planted_today {
    pools = @flood_starts(at).map(night => night.arc.from) + [plots[at].pool]
    if pools.any(pool => supplied.has(pool)) { far_goals.extend(pools) }
  }

  Spare { surplus, far_goals }
}

// What harvested fields lost on each of the last few days, which may have come from a top-up.
fn Planner.stubble_losses(edit self, plantings: [Size]) -> List<List<Goal>> {
  first_day = max(@today() - max_soaking_days, 0)
  if @layers[first_day..].all(layer => layer.stubble.is_empty()) { return [] }

  // A planting doesn't come before a crop that went short on an earlier day.
  needed = @network.able_to_fill(@layers.flat_map(layer => layer.short_pools()))
  @layers[first_day..]
    .map(layer => {
      layer.stubble
        .filter(each => not plantings.has(each.field) and not needed.has(each.pool))
        .map(each => Goal { node: each.pool, level: each.dry })
    })
    .filter(losses => not losses.is_empty())
}

// What would let each harvested field that has given up its losses keep water overnight again.
fn Planner.stubble_to_refill(self) -> List<Goal> {
  @layers
    .flat_map(layer => layer.stubble.map(each => Goal { node: each.pool, level: each.wet }))
    .filter(goal => @network.gap(goal, :fill) > 0)
}

// Fills the nodes with spare water. Top-ups are only taken back for what the canal can't supply.
fn Planner.fill_ahead(edit self, goals: [Goal], spare: Spare) {
  search = @soaking_search()
  canal = Goal { node: @canal, level: -unlimited }
  @network.reroute(search, goals, [canal])
  if goals.any(goal => spare.far_goals.has(goal.node)) {
    @network.reroute(Search { direction: :fill }, goals, spare.surplus + [canal])
  } else {
    @network.reroute(search, goals, spare.surplus)
  }

  // A field can give up a day's losses once it keeps nothing overnight, so the latest day goes
  // first.
  for losses in reverse spare.stubble_losses {
    unmet = goals.filter(goal => @network.gap(goal, :fill) > 0).map(goal => goal.node)
    in_reach = @network.in_reach(search, unmet)
    for loss in losses {
      if in_reach.has(loss.node) and @shortfall(goals) > 0 and @network.bypass(loss.node) {
        @network.reroute(search, goals, [loss])
      }
    }
  }
}
