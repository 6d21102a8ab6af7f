// Chooses the turns. The ledger checks them afterward, so a slip here can't overtop a bund.
//
// The season is one flow network, with a layer for each day. The days are planned in order, and
// each may change the turns of those before it.
//
// An emptying is the one target that may leave other fields too deep on its own day.
part easing
part emptying
part going_back
part layers
part nights
part own_water
part pairs
part plantings
part rounds
part sharing
part spare
part storms

import time
import ./flow { Arc, ArcId, Direction, Goal, Mark, Network, NodeId, Search, unlimited }
import ./ledger { DayPlan, Turn }
import ./progress
import ./scheme { Day, Field, Outlet, Scheme, Source, Volume }
import ./waste

type Planner {
  network: Network,
  canal: NodeId,
  ditch: NodeId,
  has_limits: Bool,
  layers: List<Layer> = [],
  dry_nights: List<Set<Size>> = [],  // for each day that's ended, the fields that are dry
  stores: Map<Size, Store> = Map(),  // the latest of each field that has had one
  rounds_left: List<Size>,           // how often we may still go back from each day for its rain
  refloods_left: List<Size>,         // how often each day may still change the flooding of pairs
  last_storm: Size? = none,          // the latest day whose rain has come to the last resorts
}

fn Planner.new(day_count: Size, has_limits: Bool) -> Planner {
  var network = Network.new()
  canal = network.add_node()
  ditch = network.add_node()
  Planner {
    network,
    canal,
    ditch,
    has_limits,
    rounds_left: List.filled(day_count, Size(max_rounds)),
    refloods_left: List.filled(day_count, Size(max_refloods)),
  }
}

// The four ways for a change of turns to begin or end outside the fields. The canal and the ditch
// both start at 0, so to bring either back to that is to cancel turns that were planned before.
fn Planner.more_watering(self) -> Goal { Goal { node: @canal, level: -unlimited } }
fn Planner.less_watering(self) -> Goal { Goal { node: @canal, level: 0 } }
fn Planner.more_draining(self) -> Goal { Goal { node: @ditch, level: unlimited } }
fn Planner.less_draining(self) -> Goal { Goal { node: @ditch, level: 0 } }

// Returns the mornings of the first day that's still to be planned.
fn Planner.plan_day(edit self, scheme: Scheme, day: Day, mornings: [Morning]) -> List<Morning> {
  proved require @layers.size == @dry_nights.size
  claim @layers.size == @dry_nights.size <= (old @layers).size + 1
  claim @refloods_left.sum() < (old @refloods_left).sum()
    or (@refloods_left == old @refloods_left
      and (@rounds_left.sum() < (old @rounds_left).sum()
        or (@rounds_left == old @rounds_left
          and progress.is_further(@dry_counts(), (old self).dry_counts()))))

  earlier_days = @prepare_for_rain(Storm { fields: scheme.fields, day, mornings })
  plots = @open_day(scheme, day, mornings)
  if @round_for_rain(earlier_days) is some(round) { return @take_round(round) }

  due_a_turn = @too_shallow(plots)
  @meet_targets(plots)
  if @flood_plantings(scheme.fields, plots) is some(again) { return @go_back_to(again) }
  @share_idle_losses(plots)
  @return_own_water(plots)
  if @reflood_pairs(plots) is some(again) { return @go_back_to(again) }
  @top_up(due_a_turn)
  @limit_own_water(scheme.fields, plots)
  if @closing_round(scheme.days) is some(round) { return @take_round(round) }

  @end_day(plots)
}

// Returns the turns for each day of the forecast.
pub fn schedule(scheme: Scheme) -> List<List<Turn>> {
  claim terminates

  var planner = Planner.new(scheme.days.size, scheme.has_limits())
  var mornings = scheme.fields.map(field => {
    Morning { inlet: planner.network.add_node(field.volume(field.start)), overnight: none }
  })

  while scheme.days.get(planner.layers.size) is some(day) {
    decreases (
      planner.refloods_left.sum(),
      planner.rounds_left.sum(),
      progress.work_left(planner.dry_counts(), scheme.days.size),
    )

    spec before = planner.dry_counts()
    mornings = planner.plan_day(scheme, day, mornings)
    proof if progress.is_further(planner.dry_counts(), before) {
      progress.work_falls(planner.dry_counts(), before, scheme.days.size)
    }
  }

  planner.leave_emptied_their_losses()
  planner.layers.map(layer => waste.cut_out(planner.turns(layer.gates), scheme.fields.size))
}
