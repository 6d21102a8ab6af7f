// A network in which water is already flowing, and can be rerouted. It knows nothing of paddies.
//
// Rerouting follows chains of changes, each of which sends more along an arc or takes back some of
// what the arc carries. If any chain could do what's asked, one is found, the shortest first.
part basins, bearings, fence, memory

import graph
import ./scheme { Volume }

// More than any scheme's water.
pub const unlimited: Volume = 45_000_000_000_000

pub type NodeId = Size
pub type ArcId = Size

// Rerouting never takes `flow` below `low` or above `high`. If it starts outside them, it can only
// get closer.
pub data Arc {
  from: NodeId,
  to: NodeId,
  flow: Volume = 0,
  low: Volume = 0,
  high: Volume = unlimited,
  is_elastic: Bool = false,  // whether a search may stretch it past `high`
  rank: Size = 0,            // a search may leave those of lower rank unstretched
  toll: Volume = 0,          // what `from` has to keep, for an elastic arc to carry any more
}

// A node, and the amount that it may be filled or emptied to.
pub data Goal { node: NodeId, level: Volume }

pub table Direction | sign: Int {
  fill              | 1
  empty             | -1
}

fn Direction.opposite(self) -> Direction {
  if self == :fill { :empty } else { :fill }
}

pub data Search {
  direction: Direction,
  may_stretch: Bool = false,
  least_rank: Size = 0,     // of the arcs that it may stretch
  first_arc: ArcId = 0,     // the arcs that were added before this one are left alone
  max_nodes: Size? = none,  // it goes no further once it has reached more than this
}

type Node {
  held: Volume,
  arcs: List<ArcId> = [],
  ceiling: Volume = unlimited,  // the most that an elastic arc may bring, however it stretches
  footing: Footing = Footing {},
  has_toll: Bool = false,  // whether an arc with a toll has ever left it

  // The rest is only used by searches.
  partner_level: Volume? = none,
  distance: Int? = none,
  least_steps: Int = 0,  // no chain from here to a partner is shorter
  next_arc: Size = 0,    // the arcs before this one are known to lead no nearer
}

// What something was before a change that may have to be undone.
type Undo = flow(ArcId, Volume) | held(NodeId, Volume) | added_arc | closed(ArcId, high: Volume)

pub type Network {
  nodes: List<Node> = [],
  arcs: List<Arc> = [],
  first_flows: List<Volume> = [],          // what each arc carried when it was added
  fenced: List<NodeId> = [],               // those that are in some zone
  fenced_for: List<List<NodeId>>? = none,  // the needy groups, until their zones may have changed
  trial: List<Undo>? = none,
  bearings: Bearings = Bearings { search: Search { direction: :fill } },
  basins: List<Basins> = [],
}

pub fn Network.new() -> Network { Network {} }

pub fn Network.add_node(edit self, held: Volume = 0) -> NodeId {
  @nodes.push(Node { held })
  @nodes.size - 1
}

// The arc's flow has already happened, so adding it doesn't change what its nodes hold.
pub fn Network.add_arc(edit self, arc: Arc) -> ArcId {
  id = @arcs.size
  @nodes[arc.from].arcs.push(id)
  @nodes[arc.to].arcs.push(id)
  if arc.toll > 0 { @nodes[arc.from].has_toll = true }
  @arcs.push(arc)
  @first_flows.push(arc.flow)
  @remember(:added_arc)
  @note(:arc(id))
  id
}

pub fn Network.set_bounds(edit self, arc: ArcId, low: Volume, high: Volume) {
  @arcs[arc].low = low
  @arcs[arc].high = high
  @note(:arc(arc))
}

pub fn Network.set_ceiling(edit self, node: NodeId, ceiling: Volume) {
  @nodes[node].ceiling = ceiling
  @note(:node(node))
}

// Returns the arc as it is now, and the flow that it was added with.
fn Network.remove_last_arc(edit self) -> (Arc, Volume) {
  (some(arc), some(first_flow)) = (@arcs.pop(), @first_flows.pop()) else panic("there's an arc")
  _ = @nodes[arc.from].arcs.pop()
  _ = @nodes[arc.to].arcs.pop()
  (arc, first_flow)
}

// How large a network was at some time.
pub data Mark { nodes: Size, arcs: Size }

pub fn Network.mark(self) -> Mark { Mark { nodes: @nodes.size, arcs: @arcs.size } }

// Removes the nodes that were added since the mark, with their arcs. Whatever was rerouted along
// such an arc goes back to the node that it left. The other arcs keep their flows, but any that
// were added since the mark get new ids.
pub fn Network.cut_back_to(edit self, mark: Mark) {
  var kept = List<(Arc, Volume)>()
  while @arcs.size > mark.arcs {
    (arc, first_flow) = @remove_last_arc()
    if max(arc.from, arc.to) < mark.nodes {
      kept.push((arc, first_flow))
    } else {
      @nodes[arc.from].held += arc.flow - first_flow
      @nodes[arc.to].held -= arc.flow - first_flow
    }
  }

  @nodes.truncate(mark.nodes)
  @note(:undone)
  for (arc, first_flow) in reverse kept {
    id = @add_arc(arc)
    @first_flows[id] = first_flow
  }
}

// The arcs that are added from now on, and all rerouting, are undone if the trial is canceled.
pub fn Network.begin_trial(edit self) { @trial = List<Undo>() }

pub fn Network.keep_trial(edit self) { @trial = none }

pub fn Network.cancel_trial(edit self) {
  changes = @trial.take() else panic("a trial was begun")
  for change in reverse changes {
    match change {
      :flow(arc, flow) => @arcs[arc].flow = flow
      :held(node, held) => @nodes[node].held = held
      :added_arc => _ = @remove_last_arc()
      :closed(arc, high) => @arcs[arc] = Arc { ..@arcs[arc], high, is_elastic: true }
    }
  }

  @note(:undone)
}

fn Network.remember(edit self, change: Undo) {
  if edit @trial is some(changes) { changes.push(change) }
}

pub fn Network.held(self, node: NodeId) -> Volume { @nodes[node].held }
pub fn Network.ends(self, arc: ArcId) -> (NodeId, NodeId) { (@arcs[arc].from, @arcs[arc].to) }
pub fn Network.flow(self, arc: ArcId) -> Volume { @arcs[arc].flow }

// Whether no arc can carry any more out of the node.
pub fn Network.is_choked(self, node: NodeId) -> Bool {
  @nodes[node].arcs.all(id => @arcs[id].from != node or @arcs[id].flow >= @arcs[id].high)
}

// How much has to move before the goal is reached. It's negative if the node is past it.
pub fn Network.gap(self, goal: Goal, direction: Direction) -> Volume {
  (goal.level - @held(goal.node)) * direction.sign
}

fn Arc.other_end(self, node: NodeId) -> NodeId {
  if node == @from { @to } else { @from }
}

// Whether it takes more flow, rather than less, to fill or empty this end of the arc.
fn Arc.helps_by_rising(self, node: NodeId, direction: Direction) -> Bool {
  (node == @to) == (direction == :fill)
}

// How much this arc can still do to fill or empty the node at one end of it.
fn Network.slack(self, id: ArcId, node: NodeId, search: Search) -> Volume {
  arc = @arcs[id]
  if not arc.helps_by_rising(node, search.direction) {
    return if @is_one_way(arc, search) { 0 } else { arc.flow - arc.low }
  }

  high = if search.may_stretch { @stretched_high(arc, search) } else { arc.high }
  if not arc.is_elastic {
    return if @drains_needy(arc) { 0 } else { high - arc.flow }
  }

  if arc.flow >= high or (arc.toll > 0 and @nodes[arc.from].kept(search) < arc.toll) { return 0 }
  min(high, @nodes[arc.to].ceiling) - arc.flow
}

// How much a node can give to one that's being filled, or take from one that's being emptied.
fn Node.offer(self, direction: Direction) -> Volume {
  level = @partner_level else return 0
  (@held - level) * direction.sign
}

// The least that the node may be left with, if it's a partner in this search.
fn Node.kept(self, search: Search) -> Volume {
  if search.direction is :fill { min(@held, @partner_level else @held) } else { @held }
}

// Where the arcs that the search may change begin, in the node's list.
fn Node.first_slot(self, search: Search) -> Size {
  if search.first_arc == 0 { 0 } else { @arcs.partition_point(id => id < search.first_arc) }
}

fn Network.set_partners(edit self, search: Search, partners: [Goal]) {
  for partner in partners {
    edit node = @nodes[partner.node]
    if not search.may_stretch or node.footing.may_keep_water() {
      node.partner_level = partner.level
    }
  }
}

fn Network.clear_partners(edit self, partners: [Goal]) {
  for partner in partners { @nodes[partner.node].partner_level = none }
}

// Fills or empties the nodes of `goals` as far toward their levels as it can. The water comes from
// or goes to the `partners`, which don't go past their own levels. No other node's amount changes.
pub fn Network.reroute(edit self, search: Search, goals: [Goal], partners: [Goal]) {
  claim terminates

  @set_partners(search, partners)

  var left = @shortfall(goals, search.direction)
  while left > 0 and partners.any(partner => @could_help(partner, search)) {
    decreases max(left.units, 0)

    unmet = goals.filter(goal => @gap(goal, search.direction) > 0)
    @take_bearings(search, partners)
    @serve_nearest(search, unmet, partners)
    still_left = @shortfall(unmet, search.direction)
    if still_left >= left { break }
    left = still_left
  }

  @clear_partners(partners)
}

// How much has to move for all the goals to be reached. One that's past its level counts as 0.
fn Network.shortfall(self, goals: [Goal], direction: Direction) -> Volume {
  goals.sum(goal => max(@gap(goal, direction), 0))
}

// The elastic arcs, from `first` on, that carry more than their `high`.
pub fn Network.stretched(self, first: ArcId = 0) -> List<ArcId> {
  var stretched = List<ArcId>()
  for id in first..@arcs.size {
    if @arcs[id].is_elastic and @arcs[id].flow > @arcs[id].high { stretched.push(id) }
  }

  stretched
}

// Labels the nodes, so that two have the same label if water can be rerouted from each to the
// other.
pub fn Network.circuits(self) -> List<u32> {
  search = Search { direction: :empty }
  ways = graph.Graph.filled_by(@nodes.size, (edit edges, node) => {
    for id in @nodes[node].arcs {
      if @slack(id, node, search) > 0 { edges.add(@arcs[id].other_end(node)) }
    }
  })

  ways.strongly_connected_components().labels
}

// A search for somewhere else to send the arc's flow. If it may stretch, that's only arcs of higher
// rank.
pub fn Network.easing(self, id: ArcId, may_stretch: Bool) -> Search {
  Search {
    direction: :empty,
    may_stretch,
    least_rank: if may_stretch { @arcs[id].rank + 1 } else { 0 },
  }
}

// Sends what it can of the arc's flow above `high` by other arcs, to the same end or else to the
// node `instead`. Returns whether it sent any.
pub fn Network.ease(
  edit self,
  id: ArcId,
  instead: NodeId? = none,
  may_stretch: Bool = false,
) -> Bool {
  arc = copy @arcs[id]
  if arc.flow <= arc.high { return false }
  start = Goal { node: arc.from, level: @held(arc.from) }
  end = match instead {
    some(node) => Goal { node, level: unlimited }
    none => Goal { node: arc.to, level: @held(arc.to) }
  }

  @shift(id, arc.high - arc.flow)
  @reroute(@easing(id, may_stretch), [start], [end])
  @shift(id, @gap(start, :empty))
  @flow(id) < arc.flow
}

// The first elastic arc that leaves the node, if it has one.
pub fn Network.elastic_arc_from(self, node: NodeId) -> ArcId? {
  @nodes[node].arcs.first_where(id => @arcs[id].is_elastic and @arcs[id].from == node)
}

pub fn Network.elastic_arc_to(self, node: NodeId) -> ArcId? {
  @nodes[node].arcs.first_where(id => @arcs[id].is_elastic and @arcs[id].to == node)
}

// Sends an elastic arc's flow back to the node that it left, and lets it carry no more.
pub fn Network.close(edit self, id: ArcId) {
  require @arcs[id].is_elastic and @arcs[id].low == 0

  @shift(id, -@flow(id))
  @remember(:closed(id, @arcs[id].high))
  @arcs[id] = Arc { ..@arcs[id], high: 0, is_elastic: false }
  @note(:arc(id))
}

fn Network.elastic_flows_from(self, node: NodeId) -> List<ArcId> {
  @nodes[node].arcs.filter(id => @arcs[id].is_elastic and @arcs[id].from == node and @flow(id) > 0)
}

// Sends what it can of the flow that leaves the node along elastic arcs by other ways. Returns
// whether none is left. It searches back from the far end, since little can reach a place where
// water is short.
pub fn Network.bypass(edit self, node: NodeId) -> Bool {
  for id in @elastic_flows_from(node) {
    arc = copy @arcs[id]
    start = Goal { node, level: @held(node) }
    end = Goal { node: arc.to, level: @held(arc.to) }
    @arcs[id].high = 0
    @shift(id, -arc.flow)
    @reroute(Search { direction: :fill }, [end], [start])
    @shift(id, @gap(end, :fill))
    @arcs[id].high = arc.high
    @note(:arc(id))
  }

  @elastic_flows_from(node).is_empty()
}

// Whether each of those flows has some other way, however narrow. No water is moved.
pub fn Network.may_bypass(edit self, node: NodeId) -> Bool {
  start = Goal { node, level: -unlimited }
  for id in @elastic_flows_from(node) {
    // There's no change to note, since the arc is put back as it was, and neither of the searches
    // in between leaves anything in a memory.
    high = replace(edit @arcs[id].high, 0)
    has_way = not @is_shut_in(node, @arcs[id].to)
      and @can_reroute(Search { direction: :fill }, [@arcs[id].to], [start])
    @arcs[id].high = high
    if not has_way { return false }
  }

  true
}

const nearby_nodes = 100

// Whether a short search shows that the node's water can't get to `end`. That's common behind
// used-up gates, where searching back from the end could cover the whole network.
fn Network.is_shut_in(edit self, node: NodeId, end: NodeId) -> Bool {
  reached = @in_reach(Search { direction: :empty, max_nodes: nearby_nodes }, [node])
  reached.size <= nearby_nodes and not reached.has(end)
}

// Moves water along one arc, whatever its bounds.
fn Network.shift(edit self, id: ArcId, amount: Volume) {
  arc = copy @arcs[id]
  @remember(:flow(id, arc.flow))
  for node in [arc.from, arc.to] { @remember(:held(node, @held(node))) }
  @arcs[id].flow += amount
  @nodes[arc.from].held -= amount
  @nodes[arc.to].held += amount
  @note(:arc(id))
  for node in [arc.from, arc.to] {
    if @nodes[node].has_toll { @note(:node(node)) }
  }
}

// Whether the partner has something to offer, and an arc to move it along. If none does, as when
// the canal is used up, this saves searching the whole network in vain.
fn Network.could_help(self, partner: Goal, search: Search) -> Bool {
  @gap(partner, search.direction) < 0 and @nodes[partner.node].arcs.any(id => {
    id >= search.first_arc and @slack(id, @arcs[id].other_end(partner.node), search) > 0
  })
}

// Whether the partners could fill or empty one of these nodes at all. No water is moved.
pub fn Network.can_reroute(edit self, search: Search, nodes: [NodeId], partners: [Goal]) -> Bool {
  @set_partners(search, partners)

  var reached = copy nodes
  found = @look_for_partners(search, @floor(search, partners), edit reached)
  for node in reached { @nodes[node].distance = none }
  @clear_partners(partners)
  found
}

// These nodes, and any that water could be rerouted from to fill them.
pub fn Network.able_to_fill(edit self, nodes: [NodeId]) -> Set<NodeId> {
  @in_reach(Search { direction: :fill }, nodes)
}

// These nodes, and any that could be their partners in the search.
pub fn Network.in_reach(edit self, search: Search, nodes: [NodeId]) -> Set<NodeId> {
  var reached = copy nodes
  _ = @measure_distances(search, edit reached)
  for node in reached { @nodes[node].distance = none }
  Set.of(reached)
}

spec fn Network.unvisited(self) -> Int { @nodes.count(node => node.distance is none) }

// A long search mostly waits for memory, unless it asks for each node's arcs a little ahead.
const nodes_ahead = 4

fn Network.prefetch_arcs(self, node: NodeId) {
  for id in @nodes[node].arcs.first_items(4) { @arcs.prefetch(id) }
}

// Searches outward from the nodes in `reached`, adding those that it meets, as far as the nearest
// partners that have something to offer. It skips the basins below the `floor`. Returns whether
// there are any such partners.
fn Network.measure_distances(
  edit self,
  search: Search,
  edit reached: List<NodeId>,
  floor: Int = 0,
) -> Bool {
  claim terminates

  for node in reached { @nodes[node].distance = 0 }

  var done = 0, distance = 0, found = false
  spec reachable = reached.size + @unvisited()
  while done < reached.size and not found {
    decreases reachable - done

    if search.max_nodes is some(most) and reached.size > most { break }
    distance += 1
    ring_end = reached.size
    for at in done..ring_end {
      node = reached[at]
      if reached.get(at + nodes_ahead) is some(soon) { @prefetch_arcs(soon) }
      for slot in @nodes[node].first_slot(search)..@nodes[node].arcs.size {
        // No node is reached twice.
        invariant reached.size + @unvisited() == reachable

        id = @nodes[node].arcs[slot]
        next = @arcs[id].other_end(node)
        if @nodes[next].distance is not none or not @leads_on(id, node, search, floor) { continue }
        @nodes[next].distance = distance
        reached.push(next)
        @nodes[next].arcs.prefetch(0)
        if @nodes[next].offer(search.direction) > 0 { found = true }
      }
    }

    done = ring_end
  }

  found
}

// Moves as much as the goal, the partner and every step between them allow.
fn Network.apply(edit self, search: Search, goal: Goal, chain: [Step], partner: NodeId) {
  var amount = min(@gap(goal, search.direction), @nodes[partner].offer(search.direction))
  for step in chain { amount = min(amount, @slack(step.arc, step.node, search)) }

  for step in chain {
    @remember(:flow(step.arc, @flow(step.arc)))
    edit arc = @arcs[step.arc]
    arc.flow += if arc.helps_by_rising(step.node, search.direction) { amount } else { -amount }
    @note(:chain_arc(step.arc))
  }

  for node in [goal.node, partner] { @remember(:held(node, @held(node))) }
  @nodes[goal.node].held += amount * search.direction.sign
  @nodes[partner].held -= amount * search.direction.sign

  // The node that gains may now have its toll. If that's a goal, its arc may be another's short
  // cut.
  if search.direction is :fill and @nodes[goal.node].has_toll { @note(:node(goal.node)) }
  if search.direction is :empty and @nodes[partner].has_toll { @note(:chain_end(partner)) }
}
