// A model of what other flooding days could do for a plan, which shares no code with the planner.
//
// Once it's settled which nights each field spends wet, whether a plan exists is a question of
// whether water can circulate within bounds. The model asks that afresh for every choice of days.
import graph
import time
import ./drops { Place, most_drained, most_through, standing }
import ./ledger { DayPlan }
import ./scheme { Outlet, Scheme, Source, Volume }

// The field is wet from the night of `start` until it's planted, and dry earlier in that week. A
// night after an emptying is no part of that.
pub data Flooding { field: Size, start: Int }

const any_amount: Volume = 10_000

data Pipe { from: Place, to: Place, least: Volume = 0, most: Volume = any_amount }

fn exact_pipe(from: Place, to: Place, flow: Volume) -> Pipe {
  Pipe { from, to, least: flow, most: flow }
}

// Whether each pipe can carry an amount within its bounds, with no place gaining or losing any.
fn can_circulate(pipes: [Pipe]) -> Bool {
  (source, sink) = (0, 1)
  var nodes = Map<Place, Int>(), edges = List<(Int, Int)>(), capacities = List<u32>()
  for pipe in pipes {
    from = copy nodes.get_or_insert(pipe.from, nodes.size + 2)
    to = copy nodes.get_or_insert(pipe.to, nodes.size + 2)
    edges += [(from, to), (source, to), (from, sink)]
    capacities += [pipe.most - pipe.least, pipe.least, pipe.least].map(each => u32(each.units))
  }

  network = graph.Network.from_edges(nodes.size + 2, edges) else panic("every place has a node")
  network.max_flow(source, sink, capacities).total == pipes.sum(pipe => pipe.least.units)
}

pub fn planting_day(scheme: Scheme, at: Size) -> Int {
  time.days_between(scheme.days[0].date, scheme.fields[at].planted)
}

fn gate_size(scheme: Scheme, day: Size, from: Source, to: Outlet) -> Volume {
  most_through(scheme.fields, scheme.days[day], from, to) else any_amount
}

// The ways into and out of a field on one day. It spills just what it does in the plan.
fn gate_pipes(scheme: Scheme, plan: [DayPlan], day: Size, at: Size) -> List<Pipe> {
  (field, account) = (scheme.fields[at], plan[day].accounts[at])
  (inlet, pool): (Place, Place) = (:inlet(day, at), :pool(day, at))
  start: Volume = if day == 0 { account.start } else { 0 }
  var pipes: List<Pipe> = [
    exact_pipe(:outside, inlet, start + account.rain + account.spilled_in),
    exact_pipe(inlet, :outside, account.spilled_out),
    Pipe {
      from: inlet,
      to: pool,
      least: if account.spilled_out > 0 { field.capacity() } else { 0 },
      most: field.capacity(),
    },
  ]

  has_spill = plan[day].accounts.map(each => each.spilled_out > 0)
  if field.has_canal_gate and not has_spill[at] {
    pipes.push(Pipe {
      from: :canal(day),
      to: inlet,
      most: gate_size(scheme, day, :canal, :field(at)),
    })
  }

  for outlet in field.outlets {
    most = gate_size(scheme, day, :field(at), outlet)
    match outlet {
      :ditch => pipes.push(Pipe { from: pool, to: :ditch(day), most })
      :field(below) => if not has_spill[below] {
        pipes.push(Pipe { from: pool, to: :inlet(day, below), most })
      }
    }
  }

  pipes
}

// Whether there's a plan with these floodings in which the `short` field has enough `today`, and no
// field is further from its range up to then. Other fields are wet on the same nights as they were.
pub fn could_end_shortage(
  scheme: Scheme,
  plan: [DayPlan],
  floodings: [Flooding],
  today: Size,
  short: Size,
) -> Bool {
  var pipes = List<Pipe>()
  for day in 0..=today {
    pipes.push(Pipe { from: :outside, to: :canal(day), most: scheme.days[day].supply })
    drained = most_drained(scheme.days[day], plan[day]) else any_amount
    pipes.push(Pipe { from: :ditch(day), to: :outside, most: drained })
    for at in 0..scheme.fields.size {
      pipes += gate_pipes(scheme, plan, day, at)
      now = standing(scheme, plan, day, at)
      lost = now.account.evaporated + now.account.seeped
      is_goal = (day, at) == (today, short)
      var is_wet = now.account.water > 0 or is_goal
      is_soon = day < today and planting_day(scheme, at) - day is 1..=7 and not now.is_emptied
      if is_soon and floodings.first_where(flooding => flooding.field == at) is some(flooding) {
        is_wet = day >= flooding.start
      }

      pool: Place = :pool(day, at)
      loss = lost + now.unmet_losses
      if not is_wet {
        // What dries up in the week before a planting needn't have gone to another field.
        is_kept = now.target.low > 0 or (is_soon and now.account.water == 0)
        least: Volume = if is_kept { lost } else { 0 }
        pipes.push(Pipe { from: pool, to: :outside, least, most: loss })
        continue
      }

      // A short crop that's full to its bund could only begin with more by letting out its own.
      var most = max(now.target.high, now.account.water)
      if day < today and (day + 1, at) != (today, short) {
        next = standing(scheme, plan, day + 1, at)
        gain = next.account.received - next.account.released
        if next.shortfall() > 0 and next.room <= 0 { most = min(most, now.account.water + gain) }
      }

      pipes.push(exact_pipe(pool, :outside, loss))
      pipes.push(Pipe {
        from: pool,
        to: if day == today { :outside } else { :inlet(day + 1, at) },
        least: if is_goal { now.target.low } else { min(now.target.low, now.account.water) },
        most,
      })
    }
  }

  can_circulate(pipes)
}

// The days that the field's flooding could start on, as far as they matter `today`. The last stands
// for no flooding ahead.
pub fn floodings_of(scheme: Scheme, at: Size, today: Size) -> List<Flooding> {
  planted = planting_day(scheme, at)
  (first, last) = (max(planted - 7, 0), min(planted, today))
  if first >= last { return [] }
  List.filled_by(last - first + 1, later => Flooding { field: at, start: first + later })
}
