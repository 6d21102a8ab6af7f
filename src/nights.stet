// Ends a day, and joins its layer to the next.
//
// What's left is carried overnight, along an arc to the next day's inlet that keeps it in the
// field's range. So a day's needs can be met by changing earlier turns, as by filling a field
// before the canal closes, but never at the cost of an earlier day's target.
part of planner

// A night on which a field was dry. It could have this overnight arc, if its pool were first filled
// to cover the day's losses.
data DryNight {
  field: Size,
  day: Size,
  wanted_water: Bool,
  was_emptied: Bool,
  arc: Arc,
  losses_covered: Goal,
}

// Whether the field may spend this night flooded ahead of its planting.
fn DryNight.may_be_flooded(self) -> Bool { not @wanted_water and not @was_emptied }

// A harvested field that lost water on some day. One that's over a week from planting counts as
// harvested, and so does one that's being emptied. Its pool's amount is `wet` as the day ended, and
// would be `dry` without those losses.
data Stubble { field: Size, pool: NodeId, wet: Volume, dry: Volume }

// The rank of an overnight arc. An earlier day's maximums come first, and on each day an emptying
// does.
fn rank_of(day: Size, is_emptied: Bool) -> Size {
  2 * day + (if is_emptied { 0 } else { 1 })
}

// Takes the day's losses from the field's plot, and carries the rest to a new inlet.
fn Planner.pass_night(edit self, at: Size, plot: Plot) -> Morning {
  left = @network.held(plot.pool) - plot.loss
  flow = max(left, 0)
  inlet = @network.add_node(flow)
  low = max(plot.least - plot.loss, 0)
  high = plot.most - plot.loss
  rank = rank_of(@today(), plot.is_emptied)
  var arc = Arc { from: plot.pool, to: inlet, flow, low, high, is_elastic: true, rank }
  if plot.is_fallow { @layers[@today()].fallow.add(at) }
  if plot.least == 0 and not plot.is_planted_soon and @network.held(plot.pool) > flow {
    // The pool's amount still counts the flow. If it gives up its losses, it can keep nothing.
    stubble = Stubble { field: at, pool: plot.pool, wet: @network.held(plot.pool), dry: flow }
    @layers[@today()].stubble.push(stubble)
    arc.toll = flow + plot.loss
  }

  emptied = Goal { node: plot.pool, level: flow }
  night = DryNight {
    field: at,
    day: @today(),
    wanted_water: plot.least > 0,
    was_emptied: plot.is_emptied,
    arc: Arc { ..arc, flow: 0 },
    losses_covered: Goal { node: plot.pool, level: flow + plot.loss },
  }

  if plot.is_emptied { @layers[@today()].emptied[at] = night.losses_covered }
  if plot.is_planted_soon { @layers[@today()].eves.push(Eve { night, emptied }) }
  if left >= 0 { return Morning { inlet, overnight: @network.add_arc(arc) } }

  // More water in a field that ran dry would be lost rather than stored, so it gets no arc.
  if plot.least == 0 { @layers[@today()].idle_pools.push(emptied) }
  @dry_nights[@today()][at] = night
  Morning { inlet, overnight: none }
}

// Records who went short or ran dry, and returns the next day's mornings.
fn Planner.end_day(edit self, plots: [Plot]) -> List<Morning> {
  proved require @layers.size == @dry_nights.size + 1
  claim @layers.size == @dry_nights.size == (old @layers).size
  claim every day, nights in old @dry_nights { @dry_nights[day].size == nights.size }

  @dry_nights.push(Map())
  var mornings = List<Morning>()
  for at, plot in plots {
    mornings.push(@pass_night(at, plot))
    if @millimetres_off(plot, :fill) <= 0 { continue }
    overnight = mornings[at].overnight
    water = @water_of(plot.pool, overnight)
    enough = water + @network.gap(plot.goal(:fill), :fill)
    crop = ShortCrop { field: at, pool: plot.pool, overnight, water, enough }
    @layers[@today()].short_crops.push(crop)
  }

  mornings
}

fn Planner.carried(self, overnight: ArcId?) -> Volume {
  overnight.map(arc => @network.flow(arc)) else 0
}

fn Planner.water_of(self, pool: NodeId, overnight: ArcId?) -> Volume {
  @network.held(pool) + @carried(overnight)
}

// The field's dry nights from this day on.
fn Planner.dry_since(self, at: Size, day: Int) -> List<DryNight> {
  @dry_nights[max(day, 0)..].filter_map(nights => nights.get(at))
}

fn Planner.all_dry_nights(self) -> List<DryNight> {
  @dry_nights.flat_map(nights => nights.values())
}

// The night's field now holds water until the morning. Its losses have to have been covered.
fn Planner.mark_wet(edit self, night: DryNight) {
  claim @is_no_drier(old self)
  claim @dry_total() < (old self).dry_total()

  _ = @dry_nights[night.day].swap_remove(night.field) else panic("a night only becomes wet once")
}

// How many dry nights each day has, of those that have ended.
fn Planner.dry_counts(self) -> List<Int> { @dry_nights.map(nights => nights.size) }

spec fn Planner.dry_total(self) -> Int { @dry_nights.sum(nights => nights.size) }

spec fn Planner.is_no_drier(self, before: Planner) -> Bool {
  @dry_nights.size == before.dry_nights.size
    and every day, nights in @dry_nights { nights.size <= before.dry_nights[day].size }
}
