// Finds whether it was a gate or the ditch that kept a field from its range.
//
// A way is a chain of gates by which a field could have been helped, but for their limits and the
// ditch's. Each field that it enters has room under its bund.
import ./ledger { DayPlan }
import ./scheme { Day, Outlet, Scheme, Source, Volume, gate_rate }

// From the worst to the best. A chain is as bad as its worst part.
pub table Way      | rank: Int {
  missing          | 0
  blocked_by_gates | 1
  blocked_by_ditch | 2
  open             | 3
}

fn worse(one: Way, other: Way) -> Way {
  if one.rank < other.rank { one } else { other }
}

fn better(one: Way, other: Way) -> Way {
  if one.rank > other.rank { one } else { other }
}

// Each field's best way on one day: to be filled if it's too shallow, or drained if it's too deep.
pub data BestWays { to_fill: List<Way>, to_drain: List<Way> }

// A day as it ended, with what went through each gate.
data Evening {
  scheme: read Scheme,
  day: Day,
  plan: read DayPlan,
  passed: Map<(Source, Outlet), Volume>,
}

// One gate, as a link in a chain.
fn Evening.link(self, from: Source, to: Outlet) -> Way {
  if to is :field(at) and @plan.accounts[at].peak() >= @scheme.fields[at].capacity() {
    return :missing
  }

  limit = @day.gate_limit(gate_rate(@scheme.fields, from, to)) else return :open
  if (@passed.get((from, to)) else 0) < limit { :open } else { :blocked_by_gates }
}

// These start at the canal if that has water left, or at a field that's above its minimum.
fn Evening.ways_to_fill(self) -> List<Way> {
  has_supply = ledger.from_canal(@plan.turns) < @day.supply
  var ways = List.filled(@scheme.fields.size, Way.missing)
  for at, field in @scheme.fields {
    if has_supply and field.has_canal_gate {
      ways[at] = better(ways[at], @link(:canal, :field(at)))
    }

    has_spare = @plan.accounts[at].water > field.target_on(@day.date, @scheme.stages).low
    so_far: Way = if has_spare { :open } else { ways[at] }
    for outlet in field.outlets {
      :field(below) = outlet else continue
      ways[below] = better(ways[below], worse(so_far, @link(:field(at), outlet)))
    }
  }

  ways
}

// Whether a way may end at this field. An emptying comes before any maximum but another emptying's.
fn Evening.takes_water(self, at: Size, from_emptying: Bool) -> Bool {
  field = @scheme.fields[at]
  (from_emptying and not field.is_emptied_on(@day.date))
    or @plan.accounts[at].water < field.target_on(@day.date, @scheme.stages).high
}

// These end at the ditch, or at a field that takes the water.
fn Evening.ways_to_drain(self, from_emptying: Bool) -> List<Way> {
  is_ditch_full = ledger.ditch_room(@day, @plan.spills) == ledger.to_ditch(@plan.turns)
  var ways = List.filled(@scheme.fields.size, Way.missing)
  for at, field in reverse @scheme.fields {
    for outlet in field.outlets {
      onward: Way = match outlet {
        :ditch => if is_ditch_full { :blocked_by_ditch } else { :open }
        :field(below) => if @takes_water(below, from_emptying) { :open } else { ways[below] }
      }

      ways[at] = better(ways[at], worse(@link(:field(at), outlet), onward))
    }
  }

  ways
}

pub fn best_on(scheme: Scheme, day: Day, plan: DayPlan) -> BestWays {
  var passed = Map<(Source, Outlet), Volume>()
  for turn in plan.turns { passed.get_or_insert((turn.from, turn.to), 0) += turn.volume }
  evening = Evening { scheme, day, plan, passed }
  var to_drain = evening.ways_to_drain(from_emptying: false)
  if scheme.fields.any(field => field.is_emptied_on(day.date)) {
    for at, way in evening.ways_to_drain(from_emptying: true) {
      if scheme.fields[at].is_emptied_on(day.date) { to_drain[at] = way }
    }
  }

  BestWays { to_fill: evening.ways_to_fill(), to_drain }
}
