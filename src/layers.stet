// Adds a day to the network, and reads its turns back.
//
// Each day becomes a layer of a flow network, with two nodes for each field. All that comes in
// arrives at its inlet, and passes to its pool along an arc that carries no more than the bund
// holds. The field's outlets lead from the pool, and what stays there faces the day's losses. A
// gate's arc carries no more than the gate passes that day.
part of planner

// The flow along a gate's arc is the volume of its turn.
data Gate { from: Source, to: Outlet, arc: ArcId, limit: Volume }

// One field on one day. Its pool has to hold from `least` to `most` for it to end the day in range.
data Plot {
  pool: NodeId,
  least: Volume,
  most: Volume,
  loss: Volume,
  millimetre: Volume,
  is_fallow: Bool,         // it would want no water, even if it weren't emptied
  is_planted_soon: Bool,   // so it may have to be flooded today
  is_newly_planted: Bool,  // today, or in the six days before
  is_emptied: Bool,
}

fn Plot.wants_water(self) -> Bool { @least > 0 }

// Whether the field has no use for water. It may be harvested, over a week from planting, at a
// stage that wants none, or being emptied.
fn Plot.is_idle(self) -> Bool { not @wants_water() and not @is_planted_soon }

// The level at which the plot is this many millimetres too shallow, or when emptying, too deep.
fn Plot.goal(self, direction: Direction, millimetres_off: Int = 0) -> Goal {
  level = match direction {
    :fill => @least - @millimetre * millimetres_off
    :empty => @most + @millimetre * millimetres_off
  }

  Goal { node: @pool, level }
}

fn plot_of(pool: NodeId, field: Field, day: Day, scheme: Scheme) -> Plot {
  target = field.target_on(day.date, scheme.stages)
  is_emptied = field.is_emptied_on(day.date)
  loss = field.volume(day.evaporation) + field.volume(field.seepage)

  // A field that may be dry isn't watered just to cover its losses.
  least: Volume = if target.low == 0 { 0 } else { target.low + loss }
  Plot {
    pool,
    least,
    most: target.high + loss,
    loss,
    millimetre: field.volume(1),
    is_fallow: field.stage_target_on(day.date, scheme.stages).low == 0,
    is_planted_soon: not is_emptied
      and 1 <= time.days_between(day.date, field.planted) <= max_flooding_days,
    is_newly_planted: 0 <= time.days_between(field.planted, day.date) < max_flooding_days,
    is_emptied,
  }
}

// One field between two days. The inlet holds its water, which came along the overnight arc.
data Morning { inlet: NodeId, overnight: ArcId? }

// One day's part of the network. It has no nights or short crops until the day has ended.
data Layer {
  start: Mark,
  mornings: List<Morning>,
  gates: List<Gate>,
  nights: List<Night> = [],      // by field
  idle_fields: List<Size> = [],  // an index, since it's slow to look through all the nights
  short_crops: List<ShortCrop> = [],
}

fn Layer.was_fallow(self, at: Size) -> Bool {
  @nights.get(at) is some(night) and night.plot.is_fallow
}

// The nights of the fields that had this day as their `empty_on`.
fn Layer.emptyings(self) -> List<Night> {
  @idle_fields.filter(at => @nights[at].plot.is_emptied).map(at => @nights[at])
}

// The day that was opened last.
fn Planner.today(self) -> Size { @layers.size - 1 }

// A search that only changes the turns of the latest days, counting today.
fn Planner.within_days(self, days: Int, direction: Direction) -> Search {
  Search { direction, first_arc: @layers.last_items(days)[0].start.arcs }
}

fn Planner.after_rain(self, fields: [Field], day: Day, mornings: [Morning]) -> DayPlan {
  ledger.after_rain(fields, day, mornings.map(morning => @network.held(morning.inlet)))
}

// Adds a layer for the day, with every gate shut.
fn Planner.open_day(edit self, scheme: Scheme, day: Day, mornings: [Morning]) -> List<Plot> {
  start = @network.mark()
  rained = @after_rain(scheme.fields, day, mornings)
  var plots = List<Plot>(), inlets = List<NodeId>()
  for at, account in rained.accounts {
    field = scheme.fields[at]
    pool = @network.add_node(account.water)
    plots.push(plot_of(pool, field, day, scheme))

    // A change to what a spilling field began with would change the spill, which is no turn of
    // ours. So its morning is cut off, and its gates lead to a dead end.
    if account.spilled_out > 0 {
      inlets.push(@network.add_node())
      continue
    }

    inlet = mornings[at].inlet
    _ = @network.add_arc(Arc { from: inlet, to: pool, flow: account.water, high: field.capacity() })
    inlets.push(inlet)
  }

  gates = @add_gates(scheme.fields, day, rained.spills, inlets, plots)
  @layers.push(Layer { start, mornings, gates })
  plots
}

// Where the day's turns to the ditch lead. If it has a limit, they share one arc from there.
fn Planner.add_drain(edit self, day: Day, spills: [Turn]) -> NodeId {
  room = ledger.ditch_room(day, spills) else return @ditch
  drain = @network.add_node()
  _ = @network.add_arc(Arc { from: drain, to: @ditch, high: room })
  drain
}

// The gates are listed from the canal down, so that water reaches a field before it's passed on.
fn Planner.add_gates(
  edit self,
  fields: [Field],
  day: Day,
  spills: [Turn],
  inlets: [NodeId],
  plots: [Plot],
) -> List<Gate> {
  supply = @network.add_node()
  _ = @network.add_arc(Arc { from: @canal, to: supply, high: day.supply })
  drain = @add_drain(day, spills)

  var gates = List<Gate>()
  for at, field in fields {
    if not field.has_canal_gate { continue }
    limit = day.gate_limit(field.canal_rate) else unlimited
    arc = @network.add_arc(Arc { from: supply, to: inlets[at], high: limit })
    gates.push(Gate { from: :canal, to: :field(at), arc, limit })
  }

  for at, field in fields {
    for outlet in field.outlets {
      to = match outlet {
        :ditch => drain
        :field(below) => inlets[below]
      }

      limit = day.gate_limit(field.outlet_rates.get(outlet)) else unlimited
      arc = @network.add_arc(Arc { from: plots[at].pool, to, high: limit })
      gates.push(Gate { from: :field(at), to: outlet, arc, limit })
    }
  }

  gates
}

fn Planner.turns(self, gates: [Gate]) -> List<Turn> {
  gates
    .map(gate => Turn { from: gate.from, to: gate.to, volume: @network.flow(gate.arc) })
    .filter(turn => turn.volume > 0)
}

// What each field takes in by that day's turns, less what it lets out.
fn Planner.gains(self, layer: Layer) -> List<Volume> {
  var gains = List.filled(layer.mornings.size, Volume(0))
  for turn in @turns(layer.gates) {
    if turn.from is :field(from) { gains[from] -= turn.volume }
    if turn.to is :field(to) { gains[to] += turn.volume }
  }

  gains
}

// What each plot would hold if today's gates stayed shut.
fn Planner.without_turns(self, plots: [Plot]) -> List<Volume> {
  gains = @gains(@layers[@today()])
  List.filled_by(plots.size, at => @network.held(plots[at].pool) - gains[at])
}
