// Remembers where water is shut in, so that searches which fail needn't each cover the same ground.
//
// A search that finds nowhere to empty its goals has found a basin. The basins are kept in order of
// height, so that no arc can carry water from one to a higher one. A later search skips those
// that are below all of its partners, which changes nothing that it finds.
part of flow

// The height of the nodes that are in no known basin.
const open_ground = Int.max_value()

data Basins {
  search: Search,                      // the one that they hold for
  heights: List<Int> = [open_ground],  // by basin
  by_node: List<u32> = [],             // a node that isn't listed is in the first
}

fn Basins.basin_of(self, node: NodeId) -> u32 { @by_node.get(node) else 0 }
fn Basins.height(self, node: NodeId) -> Int { @heights[@basin_of(node)] }

// Makes these nodes a basin, just below the `floor`. They can only be emptied to those below that.
fn Basins.add(edit self, nodes: [NodeId], floor: Int) {
  height = if floor == open_ground { @heights.size } else { floor }
  for edit each in @heights {
    if height <= each < open_ground { each += 1 }
  }

  for node in nodes {
    @by_node.grow_to(node + 1, 0)
    @by_node[node] = u32(@heights.size)
  }

  @heights.push(height)
}

// Searches of the whole season are the slow ones. In those that fill, the tolls depend on the
// partners, so what one finds wouldn't hold for the next.
fn Search.has_basins(self) -> Bool { @direction is :empty and @first_arc == 0 }

// The height below which the search has no partner. Its basins become the first in the list. Those
// of one other search are kept, since searches that stretch take turns with those that don't.
fn Network.floor(edit self, search: Search, partners: [Goal]) -> Int {
  if not search.has_basins() { return 0 }
  @basins.retain(each => each.search == search or each.search.may_stretch != search.may_stretch)
  if not @basins.any(each => each.search == search) { @basins.push(Basins { search }) }
  if @basins[0].search != search { @basins.reverse() }

  var floor = open_ground
  for partner in partners {
    if @nodes[partner.node].offer(:empty) > 0 {
      floor = min(floor, @basins[0].height(partner.node))
    }
  }

  floor
}

fn Network.is_below(self, floor: Int, node: NodeId) -> Bool {
  floor > 0 and @basins[0].height(node) < floor
}

// As `measure_distances`, and it remembers if the nodes that it reached are a basin.
fn Network.look_for_partners(
  edit self,
  search: Search,
  floor: Int,
  edit reached: List<NodeId>,
) -> Bool {
  reached.retain(node => not @is_below(floor, node))
  if reached.is_empty() { return false }
  found = @measure_distances(search, edit reached, floor)
  if not found and search.has_basins() and search.max_nodes is none {
    @basins[0].add(reached, floor)
  }

  found
}

fn Network.forget_basins(edit self) { @basins.clear() }

fn Network.forget_stretching_basins(edit self) {
  @basins.retain(each => not each.search.may_stretch)
}

// Keeps the basins in order, now that the arc may have gained slack.
fn Network.mend_basins(edit self, id: ArcId) {
  (from, to) = @ends(id)
  for kind in 0..@basins.size {
    for (near, far) in [(from, to), (to, from)] {
      if @climbs(kind, id, near, @basins[kind].height(far)) { @lift(kind, near, far) }
    }
  }
}

// Whether the node is below this height, and can be emptied along the arc.
fn Network.climbs(self, kind: Size, id: ArcId, node: NodeId, height: Int) -> Bool {
  @basins[kind].height(node) < height and @slack(id, node, @basins[kind].search) > 0
}

// Moves the node up into the other's basin, with all that could be emptied into it.
fn Network.lift(edit self, kind: Size, node: NodeId, other: NodeId) {
  (basin, height) = (@basins[kind].basin_of(other), @basins[kind].height(other))
  var waiting: List<NodeId> = [node]
  @basins[kind].by_node[node] = basin

  // No node is lifted twice.
  for _ in 0..@nodes.size {
    lifted = waiting.pop() else return
    for id in @nodes[lifted].arcs {
      next = @arcs[id].other_end(lifted)
      if not @climbs(kind, id, next, height) { continue }
      @basins[kind].by_node[next] = basin
      waiting.push(next)
    }
  }
}
