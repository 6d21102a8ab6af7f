// Takes out of a day's turns whatever they carry from the canal through to the ditch.
//
// The planner changes turns along the shortest chain that meets a need, and all the ways to the
// ditch meet in one node. So a chain may water and drain one field, only to drain another less.
import ./flow { Arc, Goal, Network, Search, unlimited }
import ./ledger { Turn }

// Every field ends the day as it would have, and no turn is any larger.
pub fn cut_out(turns: [Turn], field_count: Size) -> List<Turn> {
  var network = Network.new()
  fields = List.filled_by(field_count, _ => network.add_node())
  (canal, ditch) = (network.add_node(), network.add_node())
  for turn in turns {
    from = if turn.from is :field(at) { fields[at] } else { canal }
    to = if turn.to is :field(at) { fields[at] } else { ditch }
    _ = network.add_arc(Arc { from, to, flow: turn.volume, high: 0 })
  }

  network.reroute(
    Search { direction: :fill },
    [Goal { node: canal, level: unlimited }],
    [Goal { node: ditch, level: -unlimited }],
  )

  List
    .filled_by(turns.size, arc => Turn { ..turns[arc], volume: network.flow(arc) })
    .filter(turn => turn.volume > 0)
}
