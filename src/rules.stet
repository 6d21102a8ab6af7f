// What has to be true of every day of a plan. The ledger is proved to meet these definitions, which
// use none of its code. Amounts are in a Volume's smallest units.
import ./ledger { Account, DayPlan, Turn }
import ./scheme { Day, Depth, Field, Outlet, Scheme, Source }

pub spec fn volume_on(field: Field, depth: Depth) -> Int { field.area * depth.units }

pub spec fn sent_to(turns: [Turn], to: Outlet) -> Int {
  turns.sum(turn => if turn.to == to { turn.volume.units } else { 0 })
}

pub spec fn sent_from(turns: [Turn], from: Source) -> Int {
  turns.sum(turn => if turn.from == from { turn.volume.units } else { 0 })
}

pub spec fn sent_through(turns: [Turn], from: Source, to: Outlet) -> Int {
  turns.sum(turn => if turn.from == from and turn.to == to { turn.volume.units } else { 0 })
}

pub spec fn held(accounts: [Account]) -> Int { accounts.sum(account => account.water.units) }

// If a turn sends water into a field, there's room under its bund for what it began with, the rain
// and all that flows in.
pub spec fn respects_bunds(fields: [Field], day: Day, plan: DayPlan) -> Bool {
  plan.accounts.size == fields.size and every at in 0..fields.size {
    if sent_to(plan.turns, :field(at)) > 0 {
      plan.accounts[at].start.units
          + volume_on(fields[at], day.rain)
          + sent_to(plan.spills, :field(at))
          + sent_to(plan.turns, :field(at))
        <= volume_on(fields[at], fields[at].bund)
    }
  }
}

pub spec fn adds_up(account: Account) -> Bool {
  account.water
    == account.start
      + account.rain
      + account.spilled_in
      - account.spilled_out
      + account.received
      - account.released
      - account.evaporated
      - account.seeped
}

// Each field's account adds up, and agrees with the rain and with the spills and turns as listed.
pub spec fn accounts_for_each_field(fields: [Field], day: Day, plan: DayPlan) -> Bool {
  plan.accounts.size == fields.size and every at, account in plan.accounts {
    adds_up(account)
      and account.rain.units == volume_on(fields[at], day.rain)
      and account.spilled_in.units == sent_to(plan.spills, :field(at))
      and account.spilled_out.units == sent_from(plan.spills, :field(at))
      and account.received.units == sent_to(plan.turns, :field(at))
      and account.released.units == sent_from(plan.turns, :field(at))
  }
}

// What the fields began with, plus the rain and less the losses.
pub spec fn without_movements(accounts: [Account]) -> Int {
  accounts.sum(
    account => account.start.units
      + account.rain.units
      - account.evaporated.units
      - account.seeped.units
  )
}

// Moving water between fields doesn't change how much there is.
pub spec fn conserves_water(plan: DayPlan) -> Bool {
  held(plan.accounts)
    == without_movements(plan.accounts)
      + sent_from(plan.turns, :canal)
      - sent_to(plan.turns, :ditch)
      - sent_to(plan.spills, :ditch)
}

pub spec fn follows_a_connection(fields: [Field], turn: Turn) -> Bool {
  match turn.from {
    :canal => turn.to is :field(to) and to < fields.size and fields[to].has_canal_gate
    :field(from) => from < fields.size and fields[from].outlets.has(turn.to)
  }
}

// The turns use real gates and no more than the canal has, and no field is overdrawn.
pub spec fn can_be_carried_out(fields: [Field], day: Day, plan: DayPlan) -> Bool {
  sent_from(plan.turns, :canal) <= day.supply.units
    and every turn in plan.turns { turn.volume > 0 and follows_a_connection(fields, turn) }
    and every account in plan.accounts {
      account.water >= 0 and account.evaporated >= 0 and account.seeped >= 0
    }
}

// Whether the turn's gate can pass this much in the day's hours. A rate is in hundredths of a cubic
// metre, each of which is a thousand units.
pub spec fn gate_can_pass(fields: [Field], day: Day, turn: Turn, amount: Int) -> Bool {
  if day.gate_hours == 0 or not follows_a_connection(fields, turn) { return false }
  rate = match turn.from {
    :canal => if turn.to is :field(to) { fields[to].canal_rate } else { none }
    :field(from) => fields[from].outlet_rates.get(turn.to)
  }

  if rate is some(hourly) { amount <= hourly.units * 1000 * day.gate_hours } else { true }
}

// Whether the ditch can take this much from turns, after all the spills.
pub spec fn ditch_can_take(day: Day, spills: [Turn], amount: Int) -> Bool {
  limit = day.ditch_limit else return true
  amount == 0 or sent_to(spills, :ditch) + amount <= limit.units
}

// The day's turns together ask no gate for more than it can carry, nor the ditch.
pub spec fn respects_limits(fields: [Field], day: Day, spills: [Turn], turns: [Turn]) -> Bool {
  ditch_can_take(day, spills, sent_to(turns, :ditch)) and every turn in turns {
    gate_can_pass(fields, day, turn, sent_through(turns, turn.from, turn.to))
  }
}

spec fn before_spilling(account: Account) -> Int {
  account.start.units + account.rain.units + account.spilled_in.units
}

// Whether this turn can follow the `earlier` ones. Only the accounts' starts, rain and spills are
// read.
pub spec fn is_safe_turn(
  fields: [Field],
  day: Day,
  accounts: [Account],
  spills: [Turn],
  earlier: [Turn],
  turn: Turn,
) -> Bool {
  if accounts.size != fields.size or turn.volume <= 0 { return false }
  if not follows_a_connection(fields, turn) { return false }
  passed = sent_through(earlier, turn.from, turn.to) + turn.volume.units
  if not gate_can_pass(fields, day, turn, passed) { return false }
  available = match turn.from {
    :canal => day.supply.units
    :field(from) => before_spilling(accounts[from])
      - accounts[from].spilled_out.units
      + sent_to(earlier, :field(from))
  }

  if sent_from(earlier, turn.from) + turn.volume.units > available { return false }
  :field(to) =
    turn.to else return ditch_can_take(day, spills, sent_to(earlier, :ditch) + turn.volume.units)
  to < fields.size
    and before_spilling(accounts[to]) + sent_to(earlier, turn.to) + turn.volume.units
      <= volume_on(fields[to], fields[to].bund)
}

// Taken as they're numbered, the turns never wait for water that a later one brings.
pub spec fn are_safe_in_order(
  fields: [Field],
  day: Day,
  accounts: [Account],
  spills: [Turn],
  turns: [Turn],
) -> Bool {
  every at, turn in turns {
    is_safe_turn(fields, day, accounts, spills, turns[..at], turn)
  }
}

// A field loses the day's evaporation and seepage in full, or less only if it ends dry. Then
// evaporation comes first.
pub spec fn takes_the_losses(fields: [Field], day: Day, plan: DayPlan) -> Bool {
  plan.accounts.size == fields.size and every at, account in plan.accounts {
    evaporation = volume_on(fields[at], day.evaporation)
    seepage = volume_on(fields[at], fields[at].seepage)
    account.evaporated.units <= evaporation
      and account.seeped.units <= seepage
      and (account.seeped == 0 or account.evaporated.units == evaporation)
      and (account.water == 0
        or account.evaporated.units + account.seeped.units == evaporation + seepage)
  }
}

// Just what the rain and the spills from above put over the bund is spilled.
pub spec fn spills_the_excess(field: Field, account: Account) -> Bool {
  excess = account.start.units
    + account.rain.units
    + account.spilled_in.units
    - volume_on(field, field.bund)
  account.spilled_out.units == max(excess, 0)
}

// A spill runs along its field's first listed outlet, or leaves the scheme if there's none.
pub spec fn takes_the_first_outlet(fields: [Field], spill: Turn) -> Bool {
  :field(from) = spill.from else return false
  from < fields.size
    and spill.volume > 0
    and if fields[from].outlets.is_empty() {
      spill.to is :ditch
    } else {
      spill.to == fields[from].outlets[0]
    }
}

pub spec fn is_sound(fields: [Field], day: Day, plan: DayPlan) -> Bool {
  respects_bunds(fields, day, plan)
    and accounts_for_each_field(fields, day, plan)
    and every at, account in plan.accounts { spills_the_excess(fields[at], account) }
    and every spill in plan.spills { takes_the_first_outlet(fields, spill) }
    and conserves_water(plan)
    and takes_the_losses(fields, day, plan)
    and can_be_carried_out(fields, day, plan)
    and respects_limits(fields, day, plan.spills, plan.turns)
    and are_safe_in_order(fields, day, plan.accounts, plan.spills, plan.turns)
}

// What a field has to begin a day with: its starting depth, or what the day before left.
pub spec fn left_for(scheme: Scheme, plan: [DayPlan], today: Int, at: Int) -> Int {
  if today == 0 {
    volume_on(scheme.fields[at], scheme.fields[at].start)
  } else {
    plan[today - 1].accounts[at].water.units
  }
}

// Every day that's been planned is sound, and follows on from the one before.
pub spec fn is_sound_plan(scheme: Scheme, plan: [DayPlan]) -> Bool {
  plan.size <= scheme.days.size
    and every today, day_plan in plan { is_sound(scheme.fields, scheme.days[today], day_plan) }
    and every today, day_plan in plan {
      every at, account in day_plan.accounts {
        account.start.units == left_for(scheme, plan, today, at)
      }
    }
}
