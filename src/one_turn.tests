// A model of the rule that no bund is overtopped which changing one turn would spare. It makes each
// turn a drop larger or smaller, and has the ledger replay the season.
import ./drops { harmless_ways, standing }
import ./ledger { Account, DayPlan, Turn }
import ./scheme { Field, Scheme, Volume }

// Every turn that the connections allow, from the canal down, with no volume yet.
pub fn possible_turns(fields: [Field]) -> List<Turn> {
  var turns = List<Turn>()
  for at, field in fields {
    if field.has_canal_gate { turns.push(Turn { from: :canal, to: :field(at), volume: 0 }) }
    for to in field.outlets { turns.push(Turn { from: :field(at), to, volume: 0 }) }
  }

  turns
}

// The turns with the change's volume added to its gate's, in the order of the `possible` ones.
fn changed(turns: [Turn], change: Turn, possible: [Turn]) -> List<Turn> {
  all = turns + [change]
  possible
    .map(gate => {
      same = all.filter(turn => (turn.from, turn.to) == (gate.from, gate.to))
      Turn { ..gate, volume: same.sum(turn => turn.volume) }
    })
    .filter(turn => turn.volume != 0)
}

fn own_excess(field: Field, account: Account) -> Volume {
  max(account.start + account.rain - field.capacity(), 0)
}

// Whether a crop is shorter, a spill larger, or a field further over its bund from its own rain.
fn is_harmed(scheme: Scheme, today: Size, before: DayPlan, after: DayPlan) -> Bool {
  for at, field in scheme.fields {
    (was, now) = (before.accounts[at], after.accounts[at])
    if now.spilled_out > was.spilled_out or own_excess(field, now) > own_excess(field, was) {
      return true
    }

    if now.water < was.water
        and now.water < field.target_on(scheme.days[today].date, scheme.stages).low {
      return true
    }
  }

  false
}

fn total_spill(day: DayPlan) -> Volume { day.spills.sum(spill => spill.volume) }

// The plan with other turns on the `first` day, if that's safe, harmless and makes a spill smaller.
fn sparing_plan(scheme: Scheme, plan: [DayPlan], first: Size, turns: [Turn]) -> List<DayPlan>? {
  var days = List<DayPlan>(), starts = plan[first].accounts.map(account => account.start)
  var spares = false
  for today in first..plan.size {
    taken = if today == first { turns } else { plan[today].turns }
    day = ledger.settle(scheme.fields, scheme.days[today], starts, taken) catch _ { return none }
    if is_harmed(scheme, today, plan[today], day) { return none }
    if total_spill(day) < total_spill(plan[today]) { spares = true }
    starts = day.accounts.map(account => account.water)
    days.push(day)
  }

  if spares { plan[..first] + days } else { none }
}

// Whether a crop is short of water that the day's turns could have brought it, or left it.
fn wrongs_a_crop(scheme: Scheme, plan: [DayPlan], today: Size) -> Bool {
  supplied = harmless_ways(scheme, plan, today, today).reached_from(:outside)
  for at in 0..scheme.fields.size {
    crop = standing(scheme, plan, today, at)
    if crop.shortfall() == 0 { continue }
    if supplied.has(:pool(today, at)) or crop.account.released > crop.account.received {
      return true
    }
  }

  false
}

// A change to one turn that makes some spill smaller.
pub data Sparing { day: Size, change: Turn, wrongs_a_crop: Bool }

pub fn sparings(scheme: Scheme, plan: [DayPlan]) -> List<Sparing> {
  last_spill = plan.find_last_where(day => not day.spills.is_empty()) else return []
  possible = possible_turns(scheme.fields)
  var found = List<Sparing>()
  for day in 0..last_spill {
    for gate in possible {
      for drops in [-1, 1] {
        change = Turn { ..gate, volume: Volume.units(drops) }
        turns = changed(plan[day].turns, change, possible)
        other = sparing_plan(scheme, plan, day, turns) else continue
        wrongs = List.filled_by(plan.size, today => wrongs_a_crop(scheme, other, today))
        found.push(Sparing { day, change, wrongs_a_crop: wrongs.has(true) })
      }
    }
  }

  found
}
