// Keeps a crop from going short by letting out its own water, which is what it would hold if the
// day's gates stayed shut.
//
// Sharing can store water in one crop for a shorter one below. But by morning that water is the
// first crop's own, and only the part above its minimum may go on.
part of planner

// Gives each short crop back what it has let out of its own, and shares the rest again.
fn Planner.return_own_water(edit self, plots: [Plot]) {
  own = @without_turns(plots)
  kept = List.filled_by(plots.size, at => {
    Goal { node: plots[at].pool, level: min(own[at], plots[at].least) }
  })

  if kept.all(goal => @network.gap(goal, :fill) <= 0) { return }
  @network.reroute(@within_days(1, :fill), kept, kept)
  @even_out(:fill, plots)
  @even_out_stores(plots)
  @even_out(:fill, plots)
}

// A crop that has kept what was stored for another may now have more than its share. If it has
// nothing over its minimum to pass on, earlier turns take that to the plots that are further off.
fn Planner.even_out_stores(edit self, plots: [Plot]) {
  own = @without_turns(plots)
  held = plots.map(plot => @network.held(plot.pool))
  may_give = List.filled_by(plots.size, at => {
    plots[at].wants_water() and own[at] <= held[at] <= plots[at].least
  })

  // Such a crop mustn't give by today's turns, so it lets out no more and takes in no less.
  gates = copy @layers[@today()].gates
  for gate in gates {
    flow = @network.flow(gate.arc)
    low: Volume = if gate.to is :field(to) and may_give[to] { flow } else { 0 }
    high = if gate.from is :field(from) and may_give[from] { flow } else { gate.limit }
    @network.set_bounds(gate.arc, low, high)
  }

  kept = List.filled_by(plots.size, at => if may_give[at] { Volume(0) } else { plots[at].least })
  @level_off(Search { direction: :fill }, plots, kept)
  for gate in gates { @network.set_bounds(gate.arc, 0, gate.limit) }
}

// Later days may swap what a field is sent today for water that it stores overnight. A short crop
// with room would have had both, but one that's full to its bund could be left letting out its own.
fn Planner.limit_own_water(edit self, fields: [Field], plots: [Plot]) {
  own = @without_turns(plots)
  var peaks = copy own
  for turn in @turns(@layers[@today()].gates) {
    if turn.to is :field(to) { peaks[to] += turn.volume }
  }

  for at, plot in plots {
    if @millimetres_off(plot, :fill) <= 0 or peaks[at] < fields[at].capacity() { continue }
    inlet = @layers[@today()].mornings[at].inlet
    gain = @network.held(plot.pool) - own[at]
    @network.set_ceiling(inlet, @carried(@network.elastic_arc_to(inlet)) + gain)
  }
}

// Whether a crop that was short on that day now lets out more than it takes in. A flooding for a
// later day can cause that, by storing water in the crop on the way.
fn Planner.drains_a_short_crop(self, layer: Layer) -> Bool {
  if layer.short_crops.is_empty() { return false }
  gains = @gains(layer)
  layer.short_crops.any(crop => gains[crop.field] < 0)
}
