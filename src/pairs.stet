// Changes the flooding of two fields together, to end a planting's shortage.
//
// Flooding one field at a time can use the water or the room that another then needs. There are too
// many choices of two fields and their days to try each. But a trial that fails shows which nodes
// lack water. That names the fields worth trying, and rules out any choice that brings too little.
part of planner

// Where three or more fields compete, only so many are tried, nearest first.
const max_rivals = 8

// Such a search also ends when it has had its share of effort, which is counted in the nodes that
// its trials found lacking. It may use what's left of the day's, or else the least.
const daily_effort = 10_000
const least_effort = 600

// Drying a night undoes the progress that src/progress.stet counts, so a day may only end shortages
// this many times, however often it's planned again. Random seasons need fewer than ten.
const max_refloods = 50

// Whether water stood in the field when that day was planned, rather than being sent there since.
fn Night.was_standing(self) -> Bool { @carried_over() > 0 }

// Other flooding days for one field or two, as the nights that they would spend the other way.
data Reflooding { wetted: List<Night> = [], dried: List<Night> = [] }

fn Reflooding.first_day(self) -> Size {
  (@wetted + @dried).map(night => night.day).min() else panic("it changes some night")
}

// What a failed trial shows. Each choice brings at most its gain to these nodes, and two can only
// succeed if their gains add up to the need.
data Bottleneck { nodes: Set<NodeId>, gains: List<Volume>, need: Volume }

// What one day's searches have in common.
data Outlook {
  plots: [Plot],
  weeks: Map<Size, List<Night>>,  // by field, the nights before its planting
  nights: Map<NodeId, Night>,     // the same nights, by the node at either end
  planting_nodes: List<NodeId>,   // where the newly planted fields have their water
  spare: Spare,
  effort_left: Int = daily_effort,
}

// One crop's shortage today, and what's known of it so far.
data Shortage {
  goal: Goal,
  rivals: List<Size> = [],  // the fields whose flooding could matter, nearest first
  choices: List<Reflooding> = [Reflooding {}],  // no change, and then each rival's in turn
  bottlenecks: List<Bottleneck> = [],
  effort: Int = 0,
}

fn Shortage.is_crowded(self) -> Bool { @rivals.size > 2 }

// A planting counts as short while a crop that it shares water with is.
fn Shortage.is_a_plantings(self, outlook: Outlook) -> Bool {
  @bottlenecks.any(each => outlook.planting_nodes.any(node => each.nodes.has(node)))
}

fn Shortage.rules_out(self, one: Size, other: Size) -> Bool {
  @bottlenecks.any(each => each.gains[one] + each.gains[other] < each.need)
}

// Each way for the field to be wet from some night of the week on, or from none. The nights before
// that are dried, back to one on which water came to stand there. The smallest changes come first.
fn Planner.refloodings(self, week: [Night]) -> List<Reflooding> {
  var found = List<Reflooding>()
  for first, night in week {
    if @is_dry(night) {
      found.push(Reflooding { wetted: week[first..].filter(each => @is_dry(each)) })
    } else if first == 0
        or @is_dry(week[first - 1])
        or week[first - 1].was_standing() != night.was_standing() {
      for start in first + 1..=week.size {
        wetted = week[start..].filter(each => @is_dry(each))
        found.push(Reflooding {
          wetted,
          dried: week[first..start].filter(each => not @is_dry(each)),
        })
      }
    }
  }

  found.sorted_by(choice => choice.wetted.size + choice.dried.size)
}

// The most that the nodes gain if this night is spent the other way. A wet night costs its losses,
// but can bring water in from outside them.
fn Planner.night_gain(self, night: Night, nodes: Set<NodeId>) -> Volume {
  arc = night.arc()
  brought: Volume = if nodes.has(arc.to) { arc.high } else { 0 }
  match (@is_dry(night), nodes.has(arc.from)) {
    (true, true) => @network.gap(night.losses_covered(), :empty)
    (true, false) => brought
    (false, true) => @network.gap(night.without_losses(), :empty)
    (false, false) => -brought
  }
}

fn Planner.gain(self, choice: Reflooding, nodes: Set<NodeId>) -> Volume {
  choice.wetted.sum(night => @night_gain(night, nodes))
    + choice.dried.sum(night => @night_gain(night, nodes))
}

// Records that these nodes needed more than the choices that were tried could bring them.
fn Planner.add_bottleneck(
  self,
  edit shortage: Shortage,
  outlook: Outlook,
  take nodes: Set<NodeId>,
  need: Volume,
) {
  for node in nodes {
    if shortage.rivals.size == max_rivals { break }
    if outlook.nights.get(node) is some(night) and @night_gain(night, nodes) > 0 {
      shortage.rivals.push_unique(night.field)
    }
  }

  shortage.effort += nodes.size
  gains = shortage.choices.map(choice => @gain(choice, nodes))
  shortage.bottlenecks.push(Bottleneck { nodes, gains, need })
}

fn Planner.add_choices(self, edit shortage: Shortage, week: [Night]) {
  for choice in @refloodings(week) {
    for edit each in shortage.bottlenecks { each.gains.push(@gain(choice, each.nodes)) }
    shortage.choices.push(choice)
  }
}

// Fills the goals with what the dried nights no longer lose, and with spare water. Returns those
// that aren't met.
fn Planner.make_up(edit self, goals: [Goal], change: Reflooding, spare: Spare) -> List<Goal> {
  search = Search { direction: :fill }
  @network.reroute(
    search,
    goals,
    change.dried.map(night => night.without_losses()) + [@more_watering()],
  )
  @network.reroute(search, goals, spare.surplus)
  @fill_from_idle_losses(goals, spare.idle_losses, open_from: change.first_day() + 1)
  goals.filter(goal => @network.gap(goal, :fill) > 0)
}

// Wets and dries the nights in the network, and then fills the goal. Returns what isn't met.
fn Planner.reflood(edit self, change: Reflooding, goal: Goal, spare: Spare) -> List<Goal> {
  var costs = change.wetted.map(night => night.losses_covered())
  for night in change.wetted { _ = @network.add_arc(night.arc()) }
  for night in change.dried {
    costs.push(Goal { node: night.morning, level: @network.held(night.morning) })
    @network.close(@network.elastic_arc_from(night.plot.pool) else panic("a wet night has an arc"))
  }

  // Failing before the goal is tried makes a smaller bottleneck, which rules out more.
  unmet = @make_up(costs, change, spare)
  if unmet.is_empty() { @make_up([goal], change, spare) } else { unmet }
}

// Saves what it can of the water that's left on the dried nights, and finds a place for any that
// they couldn't lose. Returns whether they're now dry.
fn Planner.dry_out(edit self, dried: [Night], plots: [Plot]) -> Bool {
  search = Search { direction: :empty }
  none_lost = dried.map(night => night.without_losses())
  crops = plots.filter(plot => plot.wants_water())
  @network.reroute(search, none_lost, [@less_watering()])
  @network.reroute(search, none_lost, crops.map(crop => crop.goal(:empty)))

  all_lost = dried.map(night => night.losses_covered())
  @network.reroute(search, all_lost, [@more_draining()])
  @network.reroute(search, all_lost, plots.map(plot => plot.goal(:empty)))
  all_lost.all(goal => @network.gap(goal, :empty) <= 0)
}

// An unrelated shortage could be ended, but is no planting's. No field is flooded for that.
type Verdict = ended | not_ended | unrelated

// Makes the change if that ends a planting's shortage. Else it changes nothing.
fn Planner.try_reflooding(
  edit self,
  change: Reflooding,
  edit shortage: Shortage,
  outlook: Outlook,
) -> Verdict {
  claim @dry_nights.size == (old @dry_nights).size
  claim if result != :ended { @dry_nights == old @dry_nights }

  @network.begin_trial()
  unmet = @reflood(change, shortage.goal, outlook.spare)
  if not unmet.is_empty() {
    (nodes, net_need) = (@able_to_meet(unmet), @net_need(unmet))
    @network.cancel_trial()
    need = @gain(change, nodes) + net_need
    @add_bottleneck(edit shortage, outlook, nodes, need)
    return :not_ended
  }

  is_related = shortage.is_a_plantings(outlook)
  if not is_related or not @dry_out(change.dried, outlook.plots) {
    @network.cancel_trial()
    return if is_related { :not_ended } else { :unrelated }
  }

  @network.keep_trial()
  for night in change.wetted { @mark_wet(night) }
  for night in change.dried { @mark_dry(night) }

  :ended
}

// Ends the shortage by reflooding two fields at most. Returns the first night that it changed.
fn Planner.end_shortage(edit self, edit shortage: Shortage, outlook: Outlook) -> Size? {
  claim @dry_nights.size == (old @dry_nights).size
  claim if result is none { @dry_nights == old @dry_nights }

  allowed = max(outlook.effort_left, least_effort)
  for rank in 0..max_rivals {
    rival = try shortage.rivals.get(rank)
    first = shortage.choices.size
    @add_choices(edit shortage, outlook.weeks.get(rival) else panic("a rival has a week"))

    // Each choice is tried alone, and then with each of the nearer fields' choices.
    for other in 0..first {
      for one in first..shortage.choices.size {
        if shortage.rules_out(one, other) { continue }
        if shortage.is_crowded() and shortage.effort > allowed { return none }
        both = [copy shortage.choices[one], copy shortage.choices[other]]
        change = Reflooding {
          wetted: both.flat_map(choice => choice.wetted),
          dried: both.flat_map(choice => choice.dried),
        }

        match @try_reflooding(change, edit shortage, outlook) {
          :ended => return change.first_day()
          :unrelated => return none
          :not_ended => {}
        }
      }
    }
  }

  none
}

fn Planner.outlook(edit self, plots: [Plot]) -> Outlook {
  before_plantings =
    @layers.flat_map(layer => layer.nights.filter(night => night.plot.is_planted_soon))
  var nights = Map<NodeId, Night>()
  var planting_nodes = plots.filter(plot => plot.is_newly_planted).map(plot => plot.pool)
  for night in before_plantings {
    for node in [night.plot.pool, night.morning] {
      nights[node] = night
      if plots[night.field].is_newly_planted { planting_nodes.push(node) }
    }
  }

  spare = Spare { ..@spare(plots, []), idle_losses: @idle_losses() }
  Outlook {
    plots,
    weeks: before_plantings.group_by(night => night.field),
    nights,
    planting_nodes,
    spare,
  }
}

// Ends what shortages it can, the plantings' own first. Returns the first night that it changed.
fn Planner.end_shortages(edit self, plots: [Plot]) -> Size? {
  claim @dry_nights.size == (old @dry_nights).size
  claim if result is none { @dry_nights == old @dry_nights }

  var outlook = @outlook(plots), changed: Size? = none
  for plot in @too_shallow(plots).sorted_by(plot => not plot.is_newly_planted) {
    // Once the day's effort is spent, a shortage that reaches across a large scheme is left.
    var shortage = Shortage { goal: plot.goal(:fill) }
    max_nodes: Size? = if outlook.effort_left > 0 { none } else { least_effort }
    nodes = @network.in_reach(Search { direction: :fill, max_nodes }, [plot.pool])
    if max_nodes is some(most) and nodes.size > most { continue }

    @add_bottleneck(edit shortage, outlook, nodes, @net_need([shortage.goal]))
    if @end_shortage(edit shortage, outlook) is some(night) {
      changed = min(changed else night, night)
    } else if shortage.is_crowded() or not plot.is_newly_planted {
      outlook.effort_left -= shortage.effort
    }
  }

  changed
}

// Returns the day to plan again from, if other crops have a claim on the water or the room.
fn Planner.reflood_pairs(edit self, plots: [Plot]) -> Size? {
  claim @dry_nights.size == (old @dry_nights).size
  claim @refloods_left.sum() < (old @refloods_left).sum()
    or (@refloods_left == old @refloods_left and result is none and @is_no_drier(old self))

  if not plots.any(plot => plot.is_newly_planted) or @too_shallow(plots).is_empty() { return none }
  if @refloods_left[@today()] == 0 { return none }

  unflooded = plots.map(plot => Goal { node: plot.pool, level: @network.held(plot.pool) })
  deep_nights = @deep_nights()
  changed = try @end_shortages(plots)
  @refloods_left[@today()] -= 1
  @meet_targets(plots)
  @day_to_share_from(changed, unflooded, deep_nights, not @too_shallow(plots).is_empty())
}
