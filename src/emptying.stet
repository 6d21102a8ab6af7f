// Empties a field for a day. That comes before every other field's maximum on that day.
part of planner

// No bund is higher than this.
const max_millimetres = 10_000

// Lets the water out of today's emptied fields, before any other field is drained. A field is only
// left too deep by what can go nowhere else.
fn Planner.empty_fields(edit self, plots: [Plot]) {
  emptied = plots.filter(plot => plot.is_emptied)
  if emptied.is_empty() { return }
  @drain(emptied, plots)
  @overfill(emptied, @plots_at_outlets(plots))

  // If those are full to their bunds, or the gates are used up, earlier turns may still help.
  others = plots.filter(plot => not plot.is_emptied)
  @share(Search { direction: :empty }, emptied, without_maximums(others))
}

fn without_maximums(plots: [Plot]) -> List<Goal> {
  plots.map(plot => Goal { node: plot.pool, level: unlimited })
}

// The plots that today's emptied fields have gates to, and that aren't emptied themselves.
fn Planner.plots_at_outlets(self, plots: [Plot]) -> List<Plot> {
  var below = List<Size>()
  for gate in @layers[@today()].gates {
    (:field(from), :field(to)) = (gate.from, gate.to) else continue
    if plots[from].is_emptied and not plots[to].is_emptied { below.push_unique(to) }
  }

  below.map(at => plots[at])
}

// Raises the `takers` past their maximums a millimetre at a time, so they end up equally far off.
fn Planner.overfill(edit self, emptied: [Plot], takers: [Plot]) {
  search = @within_days(1, :empty)
  for millimetres in 1..=max_millimetres {
    goals = @too_deep(emptied).map(plot => plot.goal(:empty))
    pools = goals.map(goal => goal.node)
    if not @network.can_reroute(search, pools, without_maximums(takers)) { return }
    @network.reroute(search, goals, takers.map(plot => plot.goal(:empty, millimetres)))
  }
}

// What would give each of that day's emptied fields back the losses that it let out for a crop.
fn Planner.losses_let_out(self, layer: Layer) -> List<Goal> {
  layer.emptyings().filter_map(night => {
    losses = night.losses_covered()
    if @network.gap(losses, :fill) <= 0 { return none }
    let_out = -@gains(layer)[night.field]
    if let_out <= 0 { return none }
    Goal { ..losses, level: min(losses.level, @network.held(losses.node) + let_out) }
  })
}

// Gives those losses back if the crop can have water that's drained to the ditch instead, or the
// canal's. Any later day may make that spare, so this waits for the last.
fn Planner.leave_emptied_their_losses(edit self) {
  for layer in @layers {
    search = Search { direction: :fill, first_arc: layer.start.arcs }
    goals = @losses_let_out(layer)
    @network.reroute(search, goals, [@less_draining()])
    @network.reroute(search, goals, [@more_watering()])
  }
}
