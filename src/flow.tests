import random

fn network_of(held: [Volume], arcs: [Arc]) -> Network {
  var network = Network.new()
  for amount in held { _ = network.add_node(amount) }
  for arc in arcs { _ = network.add_arc(arc) }
  network
}

fn Network.amounts(self) -> List<Volume> { @nodes.map(node => node.held) }

test "a chain moves no more than its narrowest arc allows" {
  var network = network_of([10, 0, 0], [Arc { from: 0, to: 1, high: 4 }, Arc { from: 1, to: 2 }])
  network.reroute(
    Search { direction: :fill },
    [Goal { node: 2, level: 9 }],
    [Goal { node: 0, level: 0 }],
  )
  expect network.amounts() == [6, 0, 4]
}

test "flow is taken back, but not below the arc's least" {
  var network = network_of([0, 10], [Arc { from: 0, to: 1, flow: 10, low: 7 }])
  network.reroute(
    Search { direction: :empty },
    [Goal { node: 1, level: 0 }],
    [Goal { node: 0, level: unlimited }],
  )
  expect (network.amounts(), network.flow(0)) == ([3, 7], 7)
}

test "an elastic arc stretches only when the search allows it" {
  may_stretch = each(false, true)
  var network = network_of([10, 0], [Arc { from: 0, to: 1, high: 0, is_elastic: true }])
  search = Search { direction: :fill, may_stretch }
  network.reroute(search, [Goal { node: 1, level: 10 }], [Goal { node: 0, level: 0 }])
  expect network.held(1) == if may_stretch { 10 } else { 0 }
}

fn Network.stretch_from_first(edit self, to: NodeId) {
  search = Search { direction: :empty, may_stretch: true }
  @reroute(search, [Goal { node: 0, level: 0 }], [Goal { node: to, level: unlimited }])
}

// Node 0 can stretch an arc to node 1, which can fill nodes 2 and 4. Each of those has a night.
fn forked() -> Network {
  network_of(
    [10, 0, 0, 0, 0, 0],
    [
      Arc { from: 0, to: 1, high: 0, is_elastic: true },
      Arc { from: 1, to: 2 },
      Arc { from: 2, to: 3, low: 4, high: 6, is_elastic: true },
      Arc { from: 1, to: 4 },
      Arc { from: 4, to: 5, low: 3, high: 6, is_elastic: true },
    ],
  )
}

test "water that's stretched into a fence only goes to a needy node, and on from there to its low" {
  (to, moved): (NodeId, Volume) = each((1, 0), (2, 10), (3, 4), (4, 0), (5, 0))
  var network = forked()
  network.fence_off([[2]])
  network.stretch_from_first(to)
  expect network.held(to) == moved
}

test "stretched water goes to the earliest group that it could fill, in the latest fence alone" {
  (groups, moved): (List<List<NodeId>>, Volume) =
    each(([], 10), ([[2], [4]], 0), ([[4], [2]], 3), ([[2, 4]], 3))
  var network = forked()
  network.fence_off([[2]])
  network.fence_off(groups)
  network.stretch_from_first(5)
  expect network.held(5) == moved
}

test "a needy node doesn't pass such water on to another, or take less because of it" {
  (needy, moved): (List<NodeId>, Volume) = each(([4], 10), ([2, 4], 0))
  other_way = each(Arc { from: 2, to: 4 }, Arc { from: 3, to: 1, flow: 10 })
  elastic = Arc { from: 0, to: 1, high: 0, is_elastic: true }
  arcs = [elastic, Arc { from: 1, to: 2 }, Arc { from: 3, to: 4 }, other_way]
  var network = network_of([10, 0, 0, 0, 0], arcs)
  network.fence_off([needy])
  network.stretch_from_first(4)
  expect network.held(4) == moved
}

test "a needy node passes no water on in a search that doesn't stretch, until the fence is gone" {
  var network = network_of([10, 0, 0], [Arc { from: 0, to: 1 }, Arc { from: 1, to: 2 }])
  (search, partners) = (Search { direction: :empty }, [Goal { node: 2, level: 10 }])
  network.fence_off([[1]])
  expect not network.can_reroute(search, [0], partners)
  network.stop_stretching()
  expect network.can_reroute(search, [0], partners)
}

test "an elastic arc doesn't stretch past its node's ceiling" {
  var network = network_of([10, 0], [Arc { from: 0, to: 1, high: 2, is_elastic: true }])
  network.set_ceiling(1, 4)
  search = Search { direction: :fill, may_stretch: true }
  network.reroute(search, [Goal { node: 1, level: 10 }], [Goal { node: 0, level: 0 }])
  expect network.held(1) == 4
}

test "an elastic arc carries no more once its node has given up the toll" {
  (level, moved): (Volume, Volume) = each((3, 10), (2, 0))
  elastic = Arc { from: 1, to: 2, is_elastic: true, toll: 3 }
  var network = network_of([10, level, 0], [Arc { from: 0, to: 1 }, elastic])
  network.reroute(
    Search { direction: :fill },
    [Goal { node: 2, level: 10 }],
    [Goal { node: 0, level: 0 }],
  )
  expect network.held(2) == moved
}

test "a node can't give its toll along the arc that it's kept for" {
  var network = network_of([3, 0], [Arc { from: 0, to: 1, is_elastic: true, toll: 3 }])
  expect not network.can_reroute(Search { direction: :fill }, [1], [Goal { node: 0, level: 0 }])
}

test "a canceled trial leaves no trace" {
  var network = network_of([10, 0, 0], [Arc { from: 0, to: 1, flow: 2 }])
  network.begin_trial()
  _ = network.add_arc(Arc { from: 1, to: 2 })
  network.reroute(
    Search { direction: :fill },
    [Goal { node: 2, level: 9 }],
    [Goal { node: 0, level: 0 }],
  )
  expect network.amounts() == [1, 0, 9]

  network.cancel_trial()
  expect (network.amounts(), network.arcs) == ([10, 0, 0], [Arc { from: 0, to: 1, flow: 2 }])
  expect network.nodes.map(node => node.arcs.size) == [1, 1, 0]
}

test "a closed arc gives back its flow and doesn't stretch, and a trial can undo that" {
  elastic = Arc { from: 0, to: 1, flow: 4, high: 6, is_elastic: true }
  var network = network_of([5, 4], [Arc { from: 1, to: 0 }, elastic])
  expect (network.elastic_arc_from(0), network.elastic_arc_from(1)) == (1, none)
  network.begin_trial()
  network.close(1)
  search = Search { direction: :fill, may_stretch: true }
  network.reroute(search, [Goal { node: 1, level: 4 }], [Goal { node: 0, level: 0 }])
  expect (network.amounts(), network.elastic_arc_from(0)) == ([9, 0], none)

  network.cancel_trial()
  expect (network.amounts(), network.arcs[1]) == ([5, 4], elastic)
}

test "a trial that's kept isn't undone with the next one" {
  arcs = [Arc { from: 0, to: 3 }, Arc { from: 0, to: 1 }, Arc { from: 1, to: 2 }]
  var network = network_of([10, 0, 0, 0], arcs)
  level: Volume = each(0, 9)
  network.begin_trial()
  network.reroute(
    Search { direction: :fill },
    [Goal { node: 2, level }],
    [Goal { node: 0, level: 0 }],
  )
  network.keep_trial()
  network.begin_trial()
  network.cancel_trial()
  expect network.held(2) == level
}

test "a node can be filled only along a chain with slack, and asking moves nothing" {
  var network = network_of([10, 0, 0], [Arc { from: 0, to: 1 }, Arc { from: 1, to: 2, high: 0 }])
  expect network.can_reroute(Search { direction: :fill }, [1, 2], [Goal { node: 0, level: 0 }])
  expect not network.can_reroute(Search { direction: :fill }, [2], [Goal { node: 0, level: 0 }])
  expect not network.can_reroute(Search { direction: :fill }, [1], [Goal { node: 0, level: 10 }])
  expect network.amounts() == [10, 0, 0]
}

test "a search goes no further once it's past its most nodes" {
  (max_nodes, reached): (Size?, Int) = each((none, 4), (4, 4), (2, 3), (1, 2))
  var network = network_of([0, 0, 0, 0], [0, 1, 2].map(from => Arc { from, to: from + 1 }))
  expect network.in_reach(Search { direction: :empty, max_nodes }, [0]).size == reached
}

test "a stretched arc is eased as far as another way allows, and no further than its most" {
  (room, left): (Volume, Volume) = each((0, 10), (4, 6), (9, 3))
  stretched = Arc { from: 0, to: 1, flow: 10, high: 3, is_elastic: true }
  var network =
    network_of([5, 10, 0], [stretched, Arc { from: 0, to: 2 }, Arc { from: 2, to: 1, high: room }])
  expect network.ease(0) == (room > 0)
  expect (network.flow(0), network.flow(2), network.amounts()) == (left, 10 - left, [5, 10, 0])
  expect network.stretched() == if left > 3 { [0] } else { [] }
}

test "an elastic arc is bypassed as far as another way allows, and a trial can undo that" {
  room: Volume = each(4, 10)
  elastic = Arc { from: 0, to: 1, flow: 10, is_elastic: true }
  var network = network_of([5, 10], [elastic, Arc { from: 0, to: 1, high: room }])
  network.begin_trial()
  expect network.bypass(0) == (room == 10)
  expect (network.flow(1), network.amounts()) == (room, [5, 10])
  network.cancel_trial()
  expect (network.arcs[0], network.flow(1), network.amounts()) == (elastic, 0, [5, 10])
}

test "an elastic arc may be bypassed if it's empty or has any other way, and asking moves nothing" {
  (flow, room): (Volume, Volume) = each((10, 0), (10, 4), (0, 0))
  elastic = Arc { from: 0, to: 1, flow, is_elastic: true }
  var network = network_of([5, 10], [elastic, Arc { from: 0, to: 1, high: room }])
  expect network.may_bypass(0) == (flow == 0 or room > 0)
  expect (network.arcs[0], network.flow(1), network.amounts()) == (elastic, 0, [5, 10])
}

test "an arc that's eased toward another node leaves its own end with less" {
  stretched = Arc { from: 0, to: 1, flow: 10, high: 3, is_elastic: true }
  var network = network_of([5, 10, 0], [stretched, Arc { from: 0, to: 2, high: 4 }])
  expect network.ease(0, instead: 2)
  expect (network.flow(0), network.amounts()) == (6, [5, 6, 4])
}

test "cutting back leaves rerouted water at the cut, and keeps a later arc between earlier nodes" {
  var network = network_of([10, 1], [])
  first = network.mark()
  _ = network.add_node(0)
  second = network.mark()
  _ = network.add_node(5)
  _ = network.add_arc(Arc { from: 2, to: 3, flow: 5 })
  _ = network.add_arc(Arc { from: 1, to: 2, flow: 2 })
  _ = network.add_arc(Arc { from: 0, to: 1 })
  network.reroute(
    Search { direction: :fill },
    [Goal { node: 3, level: 9 }],
    [Goal { node: 0, level: 0 }],
  )

  network.cut_back_to(second)
  expect network.amounts() == [6, 1, 4]
  expect network.arcs == [Arc { from: 1, to: 2, flow: 6 }, Arc { from: 0, to: 1, flow: 4 }]

  network.cut_back_to(first)
  expect (network.amounts(), network.arcs) == ([6, 5], [Arc { from: 0, to: 1, flow: 4 }])
  expect network.nodes.map(node => node.arcs) == [[0], [0]]
}

const node_count = 6
type Place = Int where 0 <= it < node_count
type Amount = Int where 0 <= it <= 6
data DrawnArc { from: Place, to: Place, flow: Amount, low: Amount, high: Amount }

// Nodes 0 and 1 give and nodes 2 and 3 take. The most that can move between them is the least that
// can cross from one side to the other of any split of the nodes.
fn narrowest_cut(arcs: [Arc], amounts: [Volume]) -> Volume {
  var narrowest = unlimited
  for split in 0..(1 << node_count) {
    gives = List.filled_by(node_count, node => ((split >> node) & 1) == 1)
    var width: Volume = 0
    for node, amount in amounts {
      if gives[node] != (node < 2) { width += amount }
    }

    for arc in arcs {
      if gives[arc.from] and not gives[arc.to] { width += max(arc.high - arc.flow, 0) }
      if gives[arc.to] and not gives[arc.from] { width += max(arc.flow - arc.low, 0) }
    }

    narrowest = min(narrowest, width)
  }

  narrowest
}

// Reroutes from the givers to the takers, checks that no more could go, and returns how much did.
fn checked_move(arcs: [Arc], amounts: [Volume], direction: Direction) -> Volume {
  before = network_of([amounts[0], amounts[1], 0, 0, 0, 0], arcs)
  givers = [Goal { node: 0, level: 0 }, Goal { node: 1, level: 0 }]
  takers = [Goal { node: 2, level: amounts[2] }, Goal { node: 3, level: amounts[3] }]
  var after = copy before
  match direction {
    :fill => after.reroute(Search { direction: :fill }, takers, givers)
    :empty => after.reroute(Search { direction: :empty }, givers, takers)
  }

  left = [after.held(0), after.held(1), amounts[2] - after.held(2), amounts[3] - after.held(3)]
  expect narrowest_cut(after.arcs, left) == 0
  for node, amount in amounts { expect 0 <= after.held(node) <= amount }
  expect (after.held(4), after.held(5)) == (0, 0)

  var expected = before.amounts()
  for id, arc in arcs {
    expect min(arc.low, arc.flow) <= after.flow(id) <= max(arc.high, arc.flow)
    expected[arc.from] -= after.flow(id) - arc.flow
    expected[arc.to] += after.flow(id) - arc.flow
  }

  expect after.amounts() == expected
  after.held(2) + after.held(3)
}

test "moves all that can be moved, within the bounds, and loses none" (
  drawn: List<DrawnArc>,
  drawn_amounts: [Amount; 4],
  direction: Direction,
) {
  amounts = drawn_amounts.map(amount => Volume(amount))
  arcs = drawn.map(arc => {
    low = Volume(min(arc.low, arc.high))
    Arc { from: arc.from, to: arc.to, flow: Volume(arc.flow), low, high: Volume(arc.high) }
  })

  // Only flows that start within their bounds are sure to fill the narrowest cut.
  widened =
    arcs.map(arc => Arc { ..arc, low: min(arc.low, arc.flow), high: max(arc.high, arc.flow) })
  expect checked_move(widened, amounts, direction) == narrowest_cut(arcs, amounts)
  expect checked_move(arcs, amounts, direction) <= narrowest_cut(arcs, amounts)
}

test "a flow that has come within its bounds isn't taken out of them again, even to move more" {
  (low, moved): (Volume, Volume) = each((0, 2), (1, 1))
  arcs = [
    Arc { from: 3, to: 0, flow: 1, high: 0 },
    Arc { from: 0, to: 2, low, high: 1 },
    Arc { from: 1, to: 2, high: 1 },
  ]

  expect checked_move(arcs, [1, 1, 1, 1], :fill) == moved
}

test "a node is choked if no arc can carry more out of it, whatever can come in" {
  network =
    network_of([0, 0, 0], [Arc { from: 0, to: 1 }, Arc { from: 1, to: 2, flow: 5, high: 5 }])
  expect (network.is_choked(0), network.is_choked(1), network.is_choked(2)) == (false, true, true)
}

test "a flow's other way is found however long it is, unless it's used up" {
  (length, high) = (each(1, nearby_nodes - 1, nearby_nodes, 2 * nearby_nodes), Volume(each(0, 1)))
  var arcs = List.filled_by(length, at => Arc { from: at, to: at + 1 })
  arcs.push(Arc { from: length, to: length + 1, high })
  arcs.push(Arc { from: 0, to: length + 1, flow: 5, is_elastic: true })
  var network = network_of(List.filled(length + 2, Volume(0)), arcs)
  expect network.may_bypass(0) == (high > 0)
}

// An arc of a chain, and the end of it that's nearer to the goal.
data Link { node: NodeId, arc: ArcId }

// The first of the shortest chains from the goal to a partner, and that partner.
fn Network.first_chain(self, search: Search, goal: NodeId) -> (List<Link>, NodeId)? {
  var chains = Map.of_pairs([(goal, List<Link>())]), waiting: List<NodeId> = [goal]
  while not waiting.is_empty() {
    node = waiting.remove(0)
    for arc in @nodes[node].arcs {
      next = @arcs[arc].other_end(node)
      if arc < search.first_arc or chains.has(next) or @slack(arc, node, search) <= 0 { continue }
      chain = chains[node] + [Link { node, arc }]
      if @nodes[next].offer(search.direction) > 0 { return (chain, next) }
      chains[next] = chain
      waiting.push(next)
    }
  }

  none
}

// Uses up one shortest chain at a time, and remembers nothing from one to the next.
fn Network.reroute_plainly(edit self, search: Search, goals: [Goal], partners: [Goal]) {
  direction = search.direction
  @set_partners(search, partners)
  loop {
    ways = goals
      .filter(goal => @gap(goal, direction) > 0)
      .filter_map(goal => @first_chain(search, goal.node).map(way => (goal, way.0, way.1)))
    (goal, chain, partner) = copy (ways.min_by(way => way.1.size) else return)
    var amount = min(@gap(goal, direction), @nodes[partner].offer(direction))
    for link in chain { amount = min(amount, @slack(link.arc, link.node, search)) }
    for link in chain {
      edit arc = @arcs[link.arc]
      arc.flow += if arc.helps_by_rising(link.node, direction) { amount } else { -amount }
    }

    @nodes[goal.node].held += amount * direction.sign
    @nodes[partner].held -= amount * direction.sign
  }
}

const drawn_nodes = 14

fn drawn_amount(edit rng: random.Rng) -> Volume { Volume(rng.below(7)) }

// Most arcs are short, so that chains are long.
fn drawn_arc(edit rng: random.Rng) -> Arc {
  from = rng.below(drawn_nodes)
  is_elastic = rng.below(3) == 0
  Arc {
    from,
    to: (from + 1 + rng.below(3)) % drawn_nodes,
    flow: drawn_amount(edit rng) * rng.below(2),
    high: drawn_amount(edit rng),
    is_elastic,
    rank: rng.below(3),
    toll: if is_elastic { drawn_amount(edit rng) * rng.below(2) } else { 0 },
  }
}

// Changes the network in one of the ways that could leave a search's memory out of date.
fn Network.disturb(edit self, edit rng: random.Rng) {
  (arc, node) = (rng.below(@arcs.size), rng.below(drawn_nodes))
  match rng.below(9) {
    0 => _ = @add_arc(drawn_arc(edit rng))
    1 => @set_bounds(arc, 0, drawn_amount(edit rng))
    2 => @set_ceiling(node, drawn_amount(edit rng) * 3)
    3 => @fence_off(List.filled(rng.below(2), [node]))
    4 => _ = @ease(arc, may_stretch: rng.below(2) == 0)
    5 => _ = @bypass(node)
    6 => if @arcs[arc].is_elastic { @close(arc) }
    7 => if @trial is none { @begin_trial() } else { @cancel_trial() }
    else => if @trial is none {
      mark = @mark()
      added = @add_node()
      _ = @add_arc(Arc { from: node, to: added })
      @reroute(
        Search { direction: :empty },
        [Goal { node: 0, level: 0 }],
        [Goal { node: added, level: 3 }],
      )
      @cut_back_to(mark)
    }
  }
}

test "whatever went before, rerouting takes the shortest chains, in the order of goals and arcs" (
  seed: u64,
) {
  var rng = random.new(seed)
  amounts = List.filled_by(drawn_nodes, _ => drawn_amount(edit rng))
  var network = network_of(amounts, List.filled_by(22, _ => drawn_arc(edit rng)))
  var search = Search { direction: :empty }, partners = List<Goal>()
  for _ in 0..300 {
    if rng.below(4) == 0 { network.disturb(edit rng) }

    // The same search and partners are often used for several calls, as when water is shared.
    if rng.below(3) == 0 {
      search = Search {
        direction: if rng.below(3) == 0 { :fill } else { :empty },
        may_stretch: rng.below(3) == 0,
        least_rank: rng.below(5) / 4,
        first_arc: 3 * (rng.below(5) / 4),
      }

      partners = List.filled_by(2, _ => {
        Goal { node: rng.below(drawn_nodes), level: drawn_amount(edit rng) }
      })
    }

    goals = List
      .filled_by(3, _ => Size(rng.below(drawn_nodes)))
      .filter(node => not partners.any(partner => partner.node == node))
      .map(node => Goal { node, level: network.held(node) + Volume(search.direction.sign) })
    var plain = copy network
    plain.reroute_plainly(search, goals, partners)
    expect network.can_reroute(search, goals.map(goal => goal.node), partners)
      == (plain.arcs != network.arcs)
    network.reroute(search, goals, partners)
    expect (network.arcs, network.amounts()) == (plain.arcs, plain.amounts())
  }
}

test "whatever went before, a fence stands where it would if it were the first" (seed: u64) {
  var rng = random.new(seed)
  amounts = List.filled_by(drawn_nodes, _ => drawn_amount(edit rng))
  var network = network_of(amounts, List.filled_by(14, _ => drawn_arc(edit rng)))
  groups = List.filled_by(2, _ => List.filled(1, Size(rng.below(drawn_nodes))))
  for _ in 0..100 {
    if rng.below(3) == 0 { network.disturb(edit rng) }
    direction: Direction = if rng.below(2) == 0 { :fill } else { :empty }
    ends = drawn_arc(edit rng)
    network.reroute(
      Search { direction, may_stretch: rng.below(2) == 0 },
      [Goal { node: ends.from, level: drawn_amount(edit rng) }],
      [Goal { node: ends.to, level: drawn_amount(edit rng) }],
    )

    var fresh = copy network
    fresh.fence_off([])
    fresh.fence_off(groups)
    network.fence_off(groups)
    expect network.nodes.map(node => node.footing) == fresh.nodes.map(node => node.footing)
  }
}
