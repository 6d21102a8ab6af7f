// Keeps a search that may stretch arcs from leaving water where a needy node could have had it.
//
// The needy nodes come in groups, the most urgent first. Each group has a zone, of the nodes that
// could fill it but no earlier group. Only a stretched arc can bring more water into a zone, and
// that water has to serve the group. So it leaves the zone only by bringing an elastic arc up to
// its `low`. And no search at all may have a needy node pass on more, or take less from elsewhere.
part of flow

const no_zone = Int.max_value()

// Where a node stands in the fence.
data Footing {
  zone: Int = no_zone,
  is_needy: Bool = false,
  feeds_needy: Bool = false,  // whether it has an arc to a needy node
}

fn Footing.may_keep_water(self) -> Bool { @zone == no_zone or @is_needy }

// This takes the place of any earlier fence. Most changes are nowhere near that, and it can stay.
pub fn Network.fence_off(edit self, groups: [List<NodeId>]) {
  if @fenced_for is some(same) and same == groups { return }
  for node in @fenced { @nodes[node].footing = Footing {} }
  unfenced = replace(edit @fenced, [])
  for zone, needy in groups {
    // The earlier zones are still marked as visited, so the search stops at them.
    var reached = copy needy
    _ = @measure_distances(Search { direction: :fill }, edit reached)
    for node in reached {
      @nodes[node].footing.zone = min(@nodes[node].footing.zone, zone)
    }

    for node in needy { @mark_needy(node) }
    @fenced += reached
  }

  for node in @fenced { @nodes[node].distance = none }
  @note(:fence(unfenced))
  @fenced_for = copy groups
}

// The zones may have moved. The fence stands as it is, but the next `fence_off` builds it afresh.
fn Network.doubt_fence(edit self) { @fenced_for = none }

fn Network.touches_a_zone(self, id: ArcId) -> Bool {
  (from, to) = @ends(id)
  @has_fence() and min(@nodes[from].footing.zone, @nodes[to].footing.zone) != no_zone
}

fn Network.mark_needy(edit self, node: NodeId) {
  @nodes[node].footing.is_needy = true
  for id in @nodes[node].arcs.filter(id => @arcs[id].to == node) {
    edit feeder = @nodes[@arcs[id].from].footing
    if feeder.zone != no_zone { feeder.feeds_needy = true }
  }
}

pub fn Network.has_fence(self) -> Bool { not @fenced.is_empty() }

// Whether the arc leads into a zone, from outside the fence or from a later zone.
pub fn Network.enters_a_zone(self, arc: Arc) -> Bool {
  @nodes[arc.to].footing.zone < @nodes[arc.from].footing.zone
}

// Whether the search has to leave the arc all that it carries.
fn Network.is_one_way(self, arc: Arc, search: Search) -> Bool {
  if not @has_fence() { return false }
  (search.may_stretch and @enters_a_zone(arc))
    or (@nodes[arc.to].footing.feeds_needy and not arc.is_elastic)
}

fn Network.drains_needy(self, arc: Arc) -> Bool {
  @has_fence() and @nodes[arc.from].footing.is_needy
}

// The most that the arc may carry in a search that may stretch.
fn Network.stretched_high(self, arc: Arc, search: Search) -> Volume {
  leaves_a_zone = @nodes[arc.from].footing.zone < @nodes[arc.to].footing.zone
  if not arc.is_elastic {
    return if leaves_a_zone { 0 } else { arc.high }
  }

  if leaves_a_zone { arc.low } else if arc.rank >= search.least_rank { unlimited } else { arc.high }
}
