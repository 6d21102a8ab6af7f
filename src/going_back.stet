// Finds the day to plan again from, and goes back to it.
//
// Three changes can put water where an earlier day couldn't: flooding a dry field, ahead of
// planting or to make room for a storm, taking a flooding back, and leaving a field too deep to
// spare a bund. If that could help a field that missed its range, the planner goes back to that
// day.
part of planner

// A crop that ended a day too shallow. Its `water` is its pool's amount plus its overnight flow,
// and would have been `enough` at its minimum.
data ShortCrop { field: Size, pool: NodeId, overnight: ArcId?, water: Volume, enough: Volume }

fn Layer.short_pools(self) -> List<NodeId> { @short_crops.map(crop => crop.pool) }

// The first day, from `since` to yesterday, on which a crop that went short could now get more, or
// has had more out of turn, since water passed through it on the way to a later day.
fn Planner.first_day_to_relieve(edit self, since: Size) -> Size? {
  for day in since..@today() {
    if @layers[day].short_crops.is_empty() { continue }
    if @layers[day].short_crops.any(crop => @water_of(crop.pool, crop.overnight) != crop.water) {
      return day
    }

    if @drains_a_short_crop(@layers[day]) { return day }

    // To draw on the next morning is to take what a field has left over its minimum. One that ran
    // dry and wanted no water has only what it was going to lose.
    var sources =
      @layers[day + 1].mornings.map(morning => Goal { node: morning.inlet, level: -unlimited })
    sources += @layers[day].nights
      .filter(night => night.has_been_dry and not night.plot.wants_water())
      .map(night => night.without_losses())
    sources += [@more_watering(), @less_draining()]
    if @network.can_reroute(Search { direction: :fill }, @layers[day].short_pools(), sources) {
      return day
    }
  }

  none
}

fn earliest(days: [Size?]) -> Size? { days.filter_map(day => day).min() }

// The day to plan again from, now that the nights from `flooded` on have been changed. The
// `unflooded` levels of today's plots and the deep nights are from before that.
fn Planner.day_to_share_from(
  edit self,
  flooded: Size,
  unflooded: [Goal],
  deep_nights: [DeepNight],
  must_share: Bool,
) -> Size? {
  // Nothing changes for the days up to the first flooded night, and going back mustn't undo it.
  earlier = earliest([
    @first_day_to_relieve(flooded + 1),
    @first_day_to_drain(deep_nights.filter(night => night.day > flooded)),
  ])

  if earlier is none and not must_share { return none }

  // The fields stay wet, but today's water goes back where it came from, to be shared in its turn.
  @network.reroute(Search { direction: :empty }, unflooded, [@less_watering()])
  @network.reroute(Search { direction: :empty }, unflooded, unflooded)
  max(earlier else @today(), flooded + 1)
}

// Forgets the turns from this day on, and returns its mornings. Earlier days keep their turns, and
// so the water that they stored.
fn Planner.go_back_to(edit self, day: Size) -> List<Morning> {
  layer = @layers[day]
  @layers.truncate(day)
  @network.cut_back_to(layer.start)
  @dry_nights.truncate(day)
  for morning in layer.mornings { @network.set_ceiling(morning.inlet, unlimited) }
  layer.mornings
}
