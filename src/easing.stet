// Takes back the depth that earlier days turn out not to need.
//
// Sparing a bund may leave more fields too deep than it has to, since it takes the shortest way.
// And a dry field that's been flooded can take water that had nowhere to go before.
part of planner

// A night that a field spent too deep, and how much it held.
data DeepNight { day: Size, pool: NodeId, morning: NodeId, arc: ArcId, water: Volume }

// The earliest come first.
fn Planner.deep_nights(self, first_arc: ArcId = 0) -> List<DeepNight> {
  @network.stretched(first_arc)
    .map(arc => {
      (pool, morning) = @network.ends(arc)
      day = @layers.partition_point(layer => layer.start.nodes <= pool) - 1
      DeepNight { day, pool, morning, arc, water: @network.flow(arc) }
    })
    .sorted_by(night => night.day)
}

// The first day on which one of these fields could now be drained further, or has been out of turn.
fn Planner.first_day_to_drain(edit self, nights: [DeepNight]) -> Size? {
  for night in nights {
    // To empty into the next morning is to use what room a field has left in its range, or for an
    // emptying, under its bund.
    mornings = @layers[night.day + 1].mornings
    var outlets = mornings.map(morning => Goal { node: morning.inlet, level: unlimited })
    outlets += [@less_watering(), @more_draining()]
    is_emptied = @layers[night.day].emptyings().any(each => each.plot.pool == night.pool)
    search = @network.easing(night.arc, may_stretch: is_emptied)
    if @network.flow(night.arc) != night.water
        or @network.can_reroute(search, [night.pool], outlets) {
      return night.day
    }
  }

  none
}

// The mornings of the fields that are full to their bunds on this day, with nothing sent to them.
fn Planner.brimming(self, layer: Layer) -> List<NodeId> {
  fed = Set.of(@turns(layer.gates).map(turn => turn.to))
  var inlets = List<NodeId>()
  for at, morning in layer.mornings {
    if not fed.has(:field(at)) and @network.is_choked(morning.inlet) { inlets.push(morning.inlet) }
  }

  inlets
}

// The turns that are taken to be able to carry a night's water toward a bund. Easing can free a
// gate that was used up, so with limits, a way through earlier days is no reason to keep water
// back.
type Scope = whole_season | from_that_day

// The storm may hold the same water back again, so the narrower scope leaves it these rounds.
const spared_rounds = 3

fn Planner.scopes(self, storm_day: Size) -> List<Scope> {
  may_narrow = @has_limits and @rounds_left[storm_day] > spared_rounds
  if may_narrow { [:whole_season, :from_that_day] } else { [:whole_season] }
}

// The deep nights whose water could get to no field that later rain fills.
fn Planner.nights_that_spare_no_bund(edit self, days: [Day], scope: Scope) -> List<DeepNight> {
  var nights = @deep_nights(), filled_later = List<NodeId>()
  for day in reverse 0..@layers.size {
    if not filled_later.is_empty() and nights.any(night => night.day == day) {
      first = if scope is :whole_season { 0 } else { day }
      search = Search { direction: :fill, may_stretch: true, first_arc: @layers[first].start.arcs }
      dangers = @network.in_reach(search, filled_later)
      nights.retain(night => not (first <= night.day <= day and dangers.has(night.pool)))

      // If that covered all the earlier nights, these fields needn't be searched from again.
      if first == 0 { filled_later.clear() }
    }

    if days[day].rain > 0 { filled_later += @brimming(@layers[day]) }
  }

  nights
}

// The first day on which a field could be drained further, and its water could get to no field that
// later rain fills. That happens when other changes take away the reason for holding it back.
fn Planner.first_day_held_in_vain(edit self, days: [Day], storm_day: Size) -> Size? {
  for scope in @scopes(storm_day) {
    if @first_day_to_drain(@nights_that_spare_no_bund(days, scope)) is some(day) { return day }
  }

  none
}

// Lowers the fields that ended earlier days too deep, where that harms no other and spills nothing.
// Returns the day to plan again from, if the days after a change have to make up for it.
fn Planner.ease_earlier_days(edit self, storm: Storm, may_go_back: Bool) -> Size? {
  claim @is_no_drier(old self)

  loop {
    decreases @dry_total()

    nights = @all_dry_nights()
    mark = @network.mark()
    outside = @add_outside(@safe_levels(storm), nights)
    again = @ease_nights(outside, may_go_back) else @ease_emptyings(outside, may_go_back)
    @network.cut_back_to(mark)
    if not @carry_over(nights) or again is not none { return again }
  }
}

// Adds a node by which water can go from any place that can spare it to any that can take it.
fn Planner.add_outside(edit self, levels: [Goal], nights: [Night]) -> NodeId {
  outside = @network.add_node()
  @join(outside, @less_watering(), least: @more_watering().level)
  @join(outside, @more_draining(), least: @less_draining().level)
  for level in levels { @join(outside, level, least: 0) }
  for night in nights {
    @join(outside, night.losses_covered(), night.losses_covered().level)
  }

  outside
}

// The arc's flow stands for what the node holds, so cutting it settles the node's new amount.
fn Planner.join(edit self, outside: NodeId, most: Goal, least: Volume) {
  flow = @network.held(most.node)
  _ = @network.add_arc(Arc { from: most.node, to: outside, flow, low: least, high: most.level })
}

// An earlier day comes first, so a field isn't kept too deep because it could use the water later.
// Returns the morning that such a field now begins with less, and leaves the later nights alone.
fn Planner.ease_nights(edit self, outside: NodeId, may_go_back: Bool) -> Size? {
  // Most nights can't be eased, and it would be slow to search from each.
  circuits = @network.circuits()
  can_drain = @network.able_to_fill([outside])

  var again: Size? = none
  for night in @deep_nights() {
    if again is some(day) and night.day >= day { break }
    if circuits[night.pool] == circuits[night.morning] { _ = @network.ease(night.arc) }
    if may_go_back and can_drain.has(night.pool) and @network.ease(night.arc, instead: outside) {
      again = night.day + 1
    }
  }

  again
}

// Has other fields hold the water that's been held back in emptied ones, even if that leaves them
// too deep from that day on. Returns the morning to plan again from, as `ease_nights` does.
fn Planner.ease_emptyings(edit self, outside: NodeId, may_go_back: Bool) -> Size? {
  var has_eased = false
  for day in 0..@layers.size {
    var has_less = false
    for night in @layers[day].emptyings() {
      arc = @network.elastic_arc_from(night.plot.pool) else continue
      if @network.ease(arc, may_stretch: true) { has_eased = true }
      if may_go_back and @network.ease(arc, instead: outside, may_stretch: true) { has_less = true }
    }

    if has_less { return day + 1 }
  }

  // That took the shortest way, which may have left more fields too deep than it had to.
  if has_eased { @ease_nights(outside, may_go_back) } else { none }
}
