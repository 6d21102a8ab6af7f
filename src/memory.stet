// Keeps what the searches remember true as the network changes.
//
// There are three memories: the bearings, the basins and the fence. None of them updates another.
// Whatever changes the network calls `note`, which tells each memory what it has to know.
part of flow

type Change =
  | arc(ArcId)              // it was added, or its flow or its bounds were set
  | node(NodeId)            // its ceiling was set, or what it holds toward a toll has changed
  | fence(freed: [NodeId])  // a new one has taken the place of the one around these nodes
  | undone                  // earlier changes were taken back, and arcs or nodes may be gone
  | chain_arc(ArcId)        // rerouting has moved water along it, as part of a shortest chain
  | chain_end(NodeId)       // such a chain has filled this partner, which may now have its toll

inline fn Network.note(edit self, change: Change) {
  // Rerouting along a shortest chain brings no node nearer to a partner. Anything else might.
  if change is not :chain_arc(_) | :chain_end(_) { @lose_bearings() }

  match change {
    :arc(id) | :chain_arc(id) => @recheck(id)
    :node(node) | :chain_end(node) => @recheck_arcs_of(node)
    :fence(freed) => for node in freed { @recheck_arcs_of(node) }
    :undone => {
      @forget_basins()
      @doubt_fence()
    }
  }
}

// The arc's slack may have changed, in either direction.
fn Network.recheck(edit self, id: ArcId) {
  if @touches_a_zone(id) { @doubt_fence() }
  @mend_basins(id)
}

fn Network.recheck_arcs_of(edit self, node: NodeId) {
  for slot in 0..@nodes[node].arcs.size { @recheck(@nodes[node].arcs[slot]) }
}

// Call this when the searches that stretch are over for a while. It takes down the fence, and
// drops their basins, which are slow to keep up.
pub fn Network.stop_stretching(edit self) {
  @forget_stretching_basins()
  @fence_off([])
}
