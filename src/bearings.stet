// Finds the shortest chains from the goals to the partners, and remembers how far apart they are.
//
// Rerouting along a shortest chain brings no node nearer to a partner. So a node's `least_steps`
// stays true, and leads straight to the next chain. That saves measuring the distances again, and
// gives just the chains that measuring would have: the shortest, in the order of their arcs.
part of flow

// Further than any chain is long.
const out_of_reach = 1 << 57

// What the nodes' `least_steps` hold for, and what they've cost.
data Bearings {
  search: Search,
  partners: List<Goal> = [],
  are_lost: Bool = false,      // whether the arcs have been changed, other than by rerouting
  learned: List<NodeId> = [],  // the nodes whose `least_steps` isn't 0
  last_reach: Int = 0,         // how many nodes the last measuring reached
  effort: Int = 0,             // how many nodes have been visited since the last survey
}

// Keeps what's known if it holds for this search, and else starts afresh.
fn Network.take_bearings(edit self, search: Search, partners: [Goal]) {
  if not @bearings.are_lost and @bearings.search == search and @bearings.partners == partners {
    return
  }

  // The network may have been cut back since these were learned.
  for node in @bearings.learned {
    if node < @nodes.size { @nodes[node].least_steps = 0 }
  }

  @bearings = Bearings { search, partners: copy partners }
}

fn Network.lose_bearings(edit self) { @bearings.are_lost = true }

fn Network.learn(edit self, node: NodeId, least_steps: Int) {
  edit known = @nodes[node]
  if least_steps <= known.least_steps { return }
  if known.least_steps == 0 { @bearings.learned.push(node) }
  known.least_steps = least_steps
  known.next_arc = known.first_slot(@bearings.search)
}

// Searches back from the partners, to learn just how far every node is from them.
fn Network.survey(edit self, search: Search, partners: [Goal]) {
  var reached =
    partners.map(partner => partner.node).filter(node => @nodes[node].offer(search.direction) > 0)
  @clear_partners(partners)
  _ = @measure_distances(Search { ..search, direction: search.direction.opposite() }, edit reached)
  for node in 0..@nodes.size { @learn(node, @nodes[node].distance.take() else out_of_reach) }
  @set_partners(search, partners)
  @bearings.effort = 0
}

// Searches outward from the goals, to learn how far the nearest is from a partner. Returns whether
// any can reach one.
fn Network.measure_from(edit self, search: Search, goals: [Goal], floor: Int) -> Bool {
  var reached = goals.map(goal => goal.node)
  found = @look_for_partners(search, floor, edit reached)
  steps = @nodes[reached.last() else return false].distance else 0
  for node in reached {
    distance = @nodes[node].distance.take() else 0
    if found { @learn(node, steps - distance) }
  }

  @bearings.last_reach = reached.size
  @bearings.effort += reached.size
  found
}

// Serves the goals that are nearest to a partner, if any can reach one.
fn Network.serve_nearest(edit self, search: Search, goals: [Goal], partners: [Goal]) {
  claim terminates

  if @bearings.effort > @nodes.size { @survey(search, partners) }
  floor = @floor(search, partners)
  open = goals.filter(goal => {
    @nodes[goal.node].least_steps < out_of_reach and not @is_below(floor, goal.node)
  })

  // The bearings may be out of date. They're mended on the way, while that's quicker than
  // measuring.
  left = @shortfall(open, search.direction)
  var spare = @bearings.last_reach / 2
  while spare > 0 and open.all(goal => @nodes[goal.node].least_steps > 0) {
    decreases spare

    spare -= max(@serve_by_bearings(search, open, floor), 1)
    if @shortfall(open, search.direction) < left { return }
  }

  if @measure_from(search, open, floor) { _ = @serve_by_bearings(search, open, floor) }
}

// Serves the goals that seem nearest. Returns how many dead ends it met.
fn Network.serve_by_bearings(edit self, search: Search, goals: [Goal], floor: Int) -> Int {
  claim terminates

  nearest = goals.map(goal => @nodes[goal.node].least_steps).min() else return 0
  effort = @bearings.effort
  for goal in goals {
    if @nodes[goal.node].least_steps == nearest < out_of_reach { @serve(search, goal, floor) }
  }

  @bearings.effort - effort
}

// One link in a chain of changes: an arc, and the end of it that's nearer to the goal.
data Step { node: NodeId, arc: ArcId }

// How far the nodes' `least_steps` can still rise, before all are past the `furthest`.
spec fn Network.room_to_learn(self, furthest: Int) -> Int {
  @nodes.sum(node => max(furthest + 1 - node.least_steps, 0))
}

// Each step is one nearer to a partner, along an arc that has slack.
spec fn Network.is_open_chain(self, chain: [Step], search: Search, furthest: Int) -> Bool {
  every at, step in chain {
    step.node < @nodes.size
      and step.arc < @arcs.size
      and @nodes[step.node].least_steps == furthest - at
      and @slack(step.arc, step.node, search) > 0
  }
}

// Uses up the chains that are as short as the goal's `least_steps`, until it's met or none is left.
fn Network.serve(edit self, search: Search, goal: Goal, floor: Int) {
  require @nodes[goal.node].least_steps >= 0
  claim terminates

  spec furthest = @nodes[goal.node].least_steps
  var chain = List<Step>(), node = goal.node
  while @gap(goal, search.direction) > 0 {
    invariant @nodes.size == (old @nodes).size and node < @nodes.size
    invariant @is_open_chain(chain, search, furthest)
    invariant 0 <= @nodes[node].least_steps == furthest - chain.size
    invariant @nodes[goal.node].least_steps == furthest
    decreases (
      max(@gap(goal, search.direction).units, 0),
      @room_to_learn(furthest),
      furthest - chain.size,
    )

    steps = @nodes[node].least_steps
    if node != goal.node and @nodes[node].offer(search.direction) > 0 {
      @apply(search, goal, chain, node)
      chain.clear()
      node = goal.node
    } else if @next_arc_from(node, search, floor) is some(arc) {
      chain.push(Step { node, arc })
      node = @arcs[arc].other_end(node)
      @learn(node, steps - 1)
    } else {
      @learn(node, max(@least_steps_beyond(node, search, floor), steps) + 1)
      @bearings.effort += 1
      node = (chain.pop() else return).node
    }
  }
}

inline fn Network.leads_on(self, id: ArcId, node: NodeId, search: Search, floor: Int) -> Bool {
  @slack(id, node, search) > 0 and not @is_below(floor, @arcs[id].other_end(node))
}

// An arc that has slack, and may lead a step nearer to a partner.
fn Network.next_arc_from(edit self, node: NodeId, search: Search, floor: Int) -> ArcId? {
  claim terminates

  steps = @nodes[node].least_steps
  if steps == 0 { return none }
  while @nodes[node].arcs.get(@nodes[node].next_arc) is some(id) {
    decreases max(@nodes[node].arcs.size - @nodes[node].next_arc, 0)

    next = @arcs[id].other_end(node)
    if @nodes[next].least_steps < steps and @leads_on(id, node, search, floor) { return id }

    @nodes[node].next_arc += 1
  }

  none
}

// The least of the `least_steps` of the nodes that are one step on from this one.
fn Network.least_steps_beyond(self, node: NodeId, search: Search, floor: Int) -> Int {
  var least = out_of_reach
  for id in @nodes[node].arcs[@nodes[node].first_slot(search)..] {
    steps = @nodes[@arcs[id].other_end(node)].least_steps
    if steps < least and @leads_on(id, node, search, floor) { least = steps }
  }

  least
}
