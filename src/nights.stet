// Ends a day, and joins its layer to the next.
//
// What a field has left is carried overnight, along an arc to the next day's inlet that keeps it in
// the field's range. So a day's needs can be met by changing earlier turns, as by filling a field
// before the canal closes, but never at the cost of an earlier day's target.
part of planner

// One field's night, as it was when its day ended.
//
// A pool's amount goes on counting what it carried over then, however that flow is changed later.
// So what the pool holds beyond that is what the field loses that day.
data Night {
  field: Size,
  day: Size,
  plot: Plot,
  evening: Volume,     // what the pool held, before the day's losses
  morning: NodeId,     // the next day's inlet
  has_been_dry: Bool,  // even if it's been flooded since. Only the layer's copy is kept up.
}

fn Night.carried_over(self) -> Volume { max(@evening - @plot.loss, 0) }

// The pool's level if the field loses nothing, what it did as the day ended, or all that it can.
fn Night.without_losses(self) -> Goal { Goal { node: @plot.pool, level: @carried_over() } }
fn Night.as_planned(self) -> Goal { Goal { node: @plot.pool, level: @evening } }

fn Night.losses_covered(self) -> Goal {
  Goal { node: @plot.pool, level: @carried_over() + @plot.loss }
}

// Whether the field may spend this night flooded ahead of its planting.
fn Night.may_be_flooded(self) -> Bool { not @plot.wants_water() and not @plot.is_emptied }

// Whether the field lost water that it had no use for, and may give that up for another's sake.
fn Night.has_idle_loss(self) -> Bool { @plot.is_idle() and @evening > @carried_over() }

// The overnight arc, with no flow yet. A dry night only gets it once its losses are covered.
fn Night.arc(self) -> Arc {
  Arc {
    from: @plot.pool,
    to: @morning,
    low: max(@plot.least - @plot.loss, 0),
    high: @plot.most - @plot.loss,
    is_elastic: true,
    rank: rank_of(@day, @plot.is_emptied),
    // A field that gives up its losses can keep nothing.
    toll: if @has_idle_loss() { @losses_covered().level } else { 0 },
  }
}

// The rank of an overnight arc. An earlier day's maximums come first, and on each day an emptying
// does.
fn rank_of(day: Size, is_emptied: Bool) -> Size {
  2 * day + (if is_emptied { 0 } else { 1 })
}

// Takes the day's losses from the field's plot, and carries the rest to a new inlet.
fn Planner.pass_night(edit self, at: Size, plot: Plot) -> Morning {
  evening = @network.held(plot.pool)
  is_dry = evening < plot.loss
  inlet = @network.add_node(max(evening - plot.loss, 0))
  night = Night { field: at, day: @today(), plot, evening, morning: inlet, has_been_dry: is_dry }
  @layers[@today()].nights.push(night)
  if plot.is_idle() { @layers[@today()].idle_fields.push(at) }

  // More water in a field that ran dry would be lost rather than stored, so it gets no arc.
  if is_dry {
    @dry_nights[@today()].add(at)
    return Morning { inlet, overnight: none }
  }

  Morning { inlet, overnight: @network.add_arc(Arc { ..night.arc(), flow: night.carried_over() }) }
}

// Records who went short or ran dry, and returns the next day's mornings.
fn Planner.end_day(edit self, plots: [Plot]) -> List<Morning> {
  proved require @layers.size == @dry_nights.size + 1
  claim @layers.size == @dry_nights.size == (old @layers).size
  claim every day, nights in old @dry_nights { @dry_nights[day].size == nights.size }

  @dry_nights.push(Set())
  var mornings = List<Morning>()
  for at, plot in plots {
    mornings.push(@pass_night(at, plot))
    if @millimetres_off(plot, :fill) <= 0 { continue }
    overnight = mornings[at].overnight
    water = @water_of(plot.pool, overnight)
    enough = water + @network.gap(plot.goal(:fill), :fill)
    crop = ShortCrop { field: at, pool: plot.pool, overnight, water, enough }
    @layers[@today()].short_crops.push(crop)
  }

  mornings
}

fn Planner.carried(self, overnight: ArcId?) -> Volume {
  overnight.map(arc => @network.flow(arc)) else 0
}

fn Planner.water_of(self, pool: NodeId, overnight: ArcId?) -> Volume {
  @network.held(pool) + @carried(overnight)
}

fn Planner.is_dry(self, night: Night) -> Bool { @dry_nights[night.day].has(night.field) }

// The field's dry nights from this day on.
fn Planner.dry_since(self, at: Size, day: Int) -> List<Night> {
  @layers[max(day, 0)..].filter_map(layer => {
    night = try layer.nights.get(at)
    if @is_dry(night) { night } else { none }
  })
}

fn Planner.all_dry_nights(self) -> List<Night> {
  var nights = List<Night>()
  for day, fields in @dry_nights {
    for at in fields { nights.push(@layers[day].nights[at]) }
  }

  nights
}

// The night's field now holds water until the morning. Its losses have to have been covered.
fn Planner.mark_wet(edit self, night: Night) {
  claim @is_no_drier(old self)
  claim @dry_total() < (old self).dry_total()

  if not @dry_nights[night.day].swap_remove(night.field) { panic("only a dry night becomes wet") }
}

// The night's field now keeps nothing until the morning. Its arc has to have been closed.
fn Planner.mark_dry(edit self, night: Night) {
  @dry_nights[night.day].add(night.field)
  @layers[night.day].nights[night.field].has_been_dry = true
}

// How many dry nights each day has, of those that have ended.
fn Planner.dry_counts(self) -> List<Int> { @dry_nights.map(nights => nights.size) }

spec fn Planner.dry_total(self) -> Int { @dry_nights.sum(nights => nights.size) }

spec fn Planner.is_no_drier(self, before: Planner) -> Bool {
  @dry_nights.size == before.dry_nights.size
    and every day, nights in @dry_nights { nights.size <= before.dry_nights[day].size }
}
