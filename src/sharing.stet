// Brings today's fields toward their ranges, and shares out water or room that's scarce.
part of planner

fn Planner.millimetres_off(self, plot: Plot, direction: Direction) -> Int {
  @network.gap(plot.goal(direction), direction).units.ceil_div(plot.millimetre.units)
}

fn Planner.furthest_off(self, plots: [Plot], direction: Direction) -> Int {
  claim result == 0 or any plot in plots { @millimetres_off(plot, direction) == result }

  plots.map(plot => @millimetres_off(plot, direction)).max() else 0
}

fn Planner.off_range(self, plots: [Plot], direction: Direction) -> List<Plot> {
  plots.filter(plot => @network.gap(plot.goal(direction), direction) > 0)
}

fn Planner.too_shallow(self, plots: [Plot]) -> List<Plot> { @off_range(plots, :fill) }
fn Planner.too_deep(self, plots: [Plot]) -> List<Plot> { @off_range(plots, :empty) }

// Brings the plots toward their ranges a millimetre at a time, always helping those that are
// furthest off. So when there isn't enough water or room for all, they end up equally far off.
// Each `step` reroutes toward its goals, which are so many millimetres off the plots' ranges.
fn Planner.help_furthest_first(
  edit self,
  direction: Direction,
  plots: [Plot],
  step: fn(edit Network, [Goal], Int),
) {
  var waiting = @off_range(plots, direction)
  var worst = @furthest_off(waiting, direction)
  while worst > 0 {
    decreases worst

    step(edit @network, waiting.map(plot => plot.goal(direction, worst - 1)), worst - 1)

    // If a plot is still that far off, nothing more can reach it.
    stuck = replace(edit worst, 0)
    waiting.clear()
    for plot in plots {
      off = @millimetres_off(plot, direction)
      if not (0 < off < stuck) { continue }
      waiting.push(plot)
      worst = max(worst, off)
    }
  }
}

// Shares among the plots what the partners have to offer.
fn Planner.share(edit self, search: Search, plots: [Plot], partners: [Goal]) {
  needy = @off_range(plots, search.direction)
  @help_furthest_first(search.direction, needy, (edit network, goals, _) => {
    network.reroute(search, goals, partners)
  })
}

// How far the plot may go for another's sake: to that level, but never past its `own` amount.
fn Plot.giving(self, direction: Direction, millimetres_off: Int, own: Volume) -> Goal {
  fair = @goal(direction, millimetres_off).level
  level = match direction {
    :fill => max(fair, own)
    :empty => min(fair, own)
  }

  Goal { node: @pool, level }
}

// Helps the plots that are furthest off at the cost of the others, which don't go past `kept`.
fn Planner.level_off(edit self, search: Search, plots: [Plot], kept: [Volume]) {
  @help_furthest_first(search.direction, plots, (edit network, goals, off) => {
    givers = List.filled_by(plots.size, at => plots[at].giving(search.direction, off, kept[at]))
    network.reroute(search, goals, givers)
  })
}

// A plot can gain more than its share by serving another, as when a crop below takes its surplus
// and uses up the room that others could have drained through. This passes what it gained by
// today's turns to the plots that are further off. An emptied field only shares room with another.
fn Planner.even_out(edit self, direction: Direction, plots: [Plot]) {
  own = @without_turns(plots)
  groups = List
    .filled_by(plots.size, at => Size(at))
    .group_by(at => direction is :empty and plots[at].is_emptied)
  for _, peers in groups {
    @level_off(@within_days(1, direction), peers.map(at => plots[at]), peers.map(at => own[at]))
  }
}

// How far back to look merely to save water. Such searches often find nothing, and would take
// most of the time if they covered the whole season. One that's needed for a target has no limit.
const days_to_save_water = 7

// Each source is only used for what the ones before it can't supply.
fn Planner.meet_targets(edit self, plots: [Plot]) {
  at_least = plots.map(plot => plot.goal(:fill))
  at_most = plots.map(plot => plot.goal(:empty))
  to_be_emptied = plots.filter(plot => plot.is_emptied).map(plot => plot.goal(:empty))

  @share(@within_days(days_to_save_water, :fill), plots, to_be_emptied)
  @share(@within_days(days_to_save_water, :fill), plots, at_most + [@less_draining()])
  @share(Search { direction: :fill }, plots, [@more_watering()])
  @share(Search { direction: :fill }, plots, at_least + [@less_draining()])

  @empty_fields(plots)
  @drain(plots, plots)

  @even_out(:fill, plots)
  @even_out(:empty, plots)
}

// Lowers the `drained` plots toward their ranges, and takes none of the `plots` past its maximum.
// Each outlet is only used for what the ones before it can't take.
fn Planner.drain(edit self, drained: [Plot], plots: [Plot]) {
  if @too_deep(drained).is_empty() { return }
  at_most = plots.map(plot => plot.goal(:empty))

  @share(@within_days(days_to_save_water, :empty), drained, [@less_watering()])
  @share(Search { direction: :empty }, drained, [@more_draining()])
  given_up = @layers.flat_map(layer => @losses_let_out(layer))
  @share(Search { direction: :empty }, drained, at_most + [@less_watering()] + given_up)
}

// Raises the plots toward the middle of their ranges with today's spare water, so that they
// can go some days without a turn. A later day takes this back if it needs the water or the room.
fn Planner.top_up(edit self, plots: [Plot]) {
  middles =
    plots.map(plot => Goal { node: plot.pool, level: (plot.least + plot.most).div(2, :down) })
  search = @within_days(1, :fill)
  @network.reroute(search, middles, [@less_draining()])
  @network.reroute(search, middles, [@more_watering()])
}
