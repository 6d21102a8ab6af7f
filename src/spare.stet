// Finds water for a planting that no target up to today needs.
part of planner

// What's spare besides the canal's water.
data Spare {
  surplus: List<Goal>,              // what today's fields hold over their minimums, or have drained
  fallow_losses: List<List<Goal>>,  // for each of the last few days
}

// Whether the field has only lately come to want water, or is storing some for when it will.
fn Planner.is_planting(self, at: Size, plot: Plot) -> Bool {
  recent = @layers.last_items(max_soaking_days + 1)
  @store_of(at).flooded < @today()
    or (plot.least > 0 and recent.any(layer => layer.fallow_losses.has(at)))
}

// A search of the days on which a field may be soaked.
fn Planner.soaking_search(self) -> Search { @within_days(max_soaking_days + 1, :fill) }

fn Planner.spare(edit self, plots: [Plot], plantings: [Size]) -> Spare {
  first_arc = @soaking_search().first_arc
  first_day = max(@today() - max_soaking_days, 0)

  // A planting doesn't come before a crop that went short on an earlier day.
  short_pools = @layers[first_day..].flat_map(layer => layer.short_pools())
  needed = @network.able_to_fill(short_pools, first_arc)

  // In a shortage, most water is out of reach, and it would be slow to search for it each time.
  thirsty = @too_shallow(plots).map(plot => plot.pool)
    + plantings.flat_map(at => @flood_starts(at)).map(night => night.losses_covered.node)
  in_reach = @network.able_to_fill(thirsty, first_arc).difference(needed)

  planted = Set.of(plantings)
  surplus = plots.map(plot => plot.goal(:fill)) + [Goal { node: @ditch, level: 0 }]
  Spare {
    surplus: @offers(surplus, in_reach),
    fallow_losses: @layers[first_day..].map(layer => {
      losses = layer.fallow_losses.filter_map((at, goal) => if planted.has(at) {
        none
      } else {
        some(goal)
      })

      @offers(losses, in_reach)
    }),
  }
}

// The sources that are among these nodes, and have something to give.
fn Planner.offers(self, sources: [Goal], nodes: Set<NodeId>) -> List<Goal> {
  sources.filter(source => nodes.has(source.node) and @network.gap(source, :fill) < 0)
}

// Fills the nodes with spare water. Top-ups are only taken back for what the canal can't supply.
fn Planner.fill_ahead(edit self, goals: [Goal], spare: Spare) {
  search = @soaking_search()
  @network.reroute(search, goals, [Goal { node: @canal, level: -unlimited }])
  @network.reroute(search, goals, spare.surplus)

  // A top-up may have dried up since a harvest. A fallow field can give up a day's losses once it
  // keeps nothing overnight, so the latest day goes first.
  for losses in reverse spare.fallow_losses {
    if @shortfall(goals) == 0 { return }
    @network.reroute(search, goals, losses.filter(loss => @network.carried_from(loss.node) == 0))
  }
}
