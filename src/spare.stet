// Finds water that no target up to today needs, for a planting or a short crop.
part of planner

// What's spare besides the canal's water.
data Spare {
  surplus: List<Goal>,        // what today's fields hold over their minimums, or have drained
  far_plantings: List<Size>,  // those that it's worth searching the whole season for
  idle_losses: List<Goal> = [],
}

// A search of the days on which a field may be flooded. Limits often leave the canal's spare water
// further back. If that weren't taken, every idle field would be tried by way of the canal.
fn Planner.flooding_search(self) -> Search {
  if @has_limits { Search { direction: :fill } } else { @within_days(max_flooding_days + 1, :fill) }
}

fn Planner.spare(edit self, plots: [Plot], plantings: [Size]) -> Spare {
  sources = plots.map(plot => plot.goal(:fill)) + [@less_draining()]
  surplus = sources.filter(source => @network.gap(source, :fill) < 0)

  // On the planting day itself, even a top-up from weeks before gives way. Such searches are slow,
  // so they're only made for the fields that some water can reach.
  planted_today =
    plantings.filter(at => plots[at].wants_water() and @layers[@today() - 1].was_fallow(at))
  far_plantings = @supplied_by(surplus.map(goal => goal.node) + [@canal], planted_today, plots)
  Spare { surplus, far_plantings }
}

// The goals that `goal_for` finds in the nights that had an idle loss, the earliest first.
fn Planner.idle_goals(self, goal_for: fn(Night) -> Goal?) -> List<Goal> {
  var goals = List<Goal>()
  for layer in @layers {
    for at in layer.idle_fields {
      night = layer.nights[at]
      if goal_for(night) is some(goal) and night.has_idle_loss() { goals.push(goal) }
    }
  }

  goals
}

// What idle fields have lost, but for the `spared` ones. It may have come from a top-up. A field
// can give up a day's losses once it keeps nothing overnight, so the latest come first.
fn Planner.idle_losses(self, spared: [Size] = []) -> List<Goal> {
  losses = @idle_goals(night => {
    loss = night.without_losses()
    if @network.gap(loss, :fill) < 0 and not spared.has(night.field) { loss } else { none }
  })

  losses.reversed()
}

// The crops that went short on earlier days, and the nodes that are known to be able to fill them.
data EarlierNeeds { pools: List<NodeId>, suppliers: Set<NodeId> = Set() }

fn Planner.needs_before(self, day: Size) -> EarlierNeeds {
  EarlierNeeds { pools: @layers[..day].flat_map(layer => layer.short_pools()) }
}

// Empties the idle field for that night, and returns whether it can now give up the loss.
// Today doesn't come before the `earlier` needs.
fn Planner.free_loss(edit self, loss: Goal, edit earlier: EarlierNeeds) -> Bool {
  // An unused overnight arc may be a supplier's only way, and the loss couldn't take that.
  is_supplier = earlier.suppliers.has(loss.node)
  if is_supplier and @network.elastic_arc_from(loss.node).map(arc => @network.flow(arc)) != 0 {
    return false
  }

  // Most fields can't be emptied, and that's much the quicker search.
  if not @network.may_bypass(loss.node) { return false }
  if @network.can_reroute(Search { direction: :fill }, earlier.pools, [loss]) {
    if not is_supplier { earlier.suppliers = @network.able_to_fill(earlier.pools) }
    return false
  }

  // No other node's water can pass through a supplier, so only this can close their ways.
  if is_supplier { earlier.suppliers.clear() }
  @network.bypass(loss.node)
}

// The plantings that water from the sources could get to, today or when they could be flooded.
fn Planner.supplied_by(
  edit self,
  sources: [NodeId],
  plantings: [Size],
  plots: [Plot],
) -> List<Size> {
  if plantings.is_empty() { return [] }
  supplied = @network.in_reach(Search { direction: :empty }, sources)
  plantings.filter(at => {
    supplied.has(plots[at].pool) or @flood_starts(at).any(night => supplied.has(night.plot.pool))
  })
}

// The nodes that could fill one of the goals that aren't met.
fn Planner.able_to_meet(edit self, goals: [Goal]) -> Set<NodeId> {
  @network.able_to_fill(goals.filter(goal => @network.gap(goal, :fill) > 0).map(goal => goal.node))
}

// Whether spare water could get to any of these nights, if they and the `others` were all wet. If
// not, no flooding can begin, and this one search saves a trial for each night.
fn Planner.may_supply(edit self, nights: [Night], others: [Night], spare: Spare) -> Bool {
  losses = nights.map(night => night.losses_covered())
  if losses.any(loss => @network.gap(loss, :fill) <= 0) { return true }
  pools = losses.map(loss => loss.node)
  sources = spare.surplus + [@more_watering()]

  @network.begin_trial()
  for night in nights + others { _ = @network.add_arc(night.arc()) }
  var found = @network.can_reroute(Search { direction: :fill }, pools, sources)
  if not found and not spare.idle_losses.is_empty() {
    in_reach = @network.able_to_fill(pools)
    found =
      spare.idle_losses.any(loss => in_reach.has(loss.node) and @network.may_bypass(loss.node))
  }

  @network.cancel_trial()
  found
}

// Drawing on idle fields is slow, and in vain if no spare water could then reach the goals.
fn Planner.is_worth_flooding(edit self, goals: [Goal], spare: Spare) -> Bool {
  if spare.idle_losses.is_empty() { return true }
  in_reach = @able_to_meet(goals)
  in_reach.has(@canal)
    or (spare.surplus + spare.idle_losses).any(source => in_reach.has(source.node))
}

// Frees each of the losses that could reach an unmet goal, and has `spend` use it. The crops that
// went short before the day `open_from` come first.
fn Planner.draw_on_losses(
  edit self,
  losses: [Goal],
  goals: [Goal],
  open_from: Size,
  spend: fn(edit Planner, Goal),
) {
  var in_reach = @able_to_meet(goals), earlier = @needs_before(open_from)
  for loss in losses {
    if not in_reach.has(loss.node) or not @free_loss(loss, edit earlier) { continue }
    spend(edit self, loss)
    if @network.gap(loss, :fill) < 0 { in_reach = @able_to_meet(goals) }
  }
}

// Shares what idle fields would have lost among the crops that are still short.
fn Planner.share_idle_losses(edit self, plots: [Plot]) {
  goals = @too_shallow(plots).map(plot => plot.goal(:fill))
  if goals.is_empty() { return }
  losses = @idle_losses()
  if losses.is_empty() { return }
  @draw_on_losses(losses, goals, @today(), (edit planner, loss) => {
    planner.share(Search { direction: :fill }, plots, [loss])
  })

  @even_out(:fill, plots)
  @even_out(:empty, plots)
}

// What would let each idle field that has given up its losses keep water overnight again.
fn Planner.idle_losses_given_up(self) -> List<Goal> {
  @idle_goals(night => {
    refilled = night.as_planned()
    if @network.gap(refilled, :fill) > 0 { refilled } else { none }
  })
}

// Fills the nodes with spare water, for this planting's sake. Top-ups are only taken back for what
// the canal can't supply.
fn Planner.fill_ahead(edit self, goals: [Goal], planting: Size, spare: Spare) {
  search = @flooding_search()
  @network.reroute(search, goals, [@more_watering()])
  if spare.far_plantings.has(planting) {
    @network.reroute(Search { direction: :fill }, goals, spare.surplus + [@more_watering()])
  } else {
    @network.reroute(search, goals, spare.surplus)
  }

  @fill_from_idle_losses(goals, spare.idle_losses)
}

// From the day `open_from` on, it's for the caller to go back for the crops that went short.
fn Planner.fill_from_idle_losses(
  edit self,
  goals: [Goal],
  losses: [Goal],
  open_from: Size? = none,
) {
  if losses.is_empty() { return }
  @draw_on_losses(losses, goals, open_from else @today(), (edit planner, loss) => {
    planner.network.reroute(Search { direction: :fill }, goals, [loss])
  })
}
