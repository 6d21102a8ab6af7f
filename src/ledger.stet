// The water accounts. This module alone decides what a day does to the fields, and it refuses any
// turn that's unsafe or impossible, whoever proposed it.
//
// A day goes in this order: rain falls, what's over a bund spills, the turns are taken, and then
// evaporation and seepage take their share.
import ./rules { adds_up, held, sent_from, sent_through, sent_to, volume_on, without_movements }
import ./scheme { Day, Field, Outlet, Scheme, Source, Volume, gate_rate, spill_downhill }

pub data Turn { from: Source, to: Outlet, volume: Volume }

// One field's day.
pub data Account {
  start: Volume,
  rain: Volume,
  spilled_in: Volume = 0,
  spilled_out: Volume = 0,
  received: Volume = 0,
  released: Volume = 0,
  evaporated: Volume = 0,
  seeped: Volume = 0,
  water: Volume,  // what's there now, which is the closing balance once the day is settled
}

// A spill moves water as a turn does, but it's the rain's doing.
pub data DayPlan { spills: List<Turn>, turns: List<Turn>, accounts: List<Account> }

pub type Refusal =
  | no_water_moved
  | not_connected
  | over_supply
  | overdrawn
  | over_bund
  | over_gate
  | over_ditch

pub fn from_canal(turns: [Turn]) -> Volume {
  claim result.units == sent_from(turns, :canal)

  turns.sum(turn => if turn.from is :canal { turn.volume } else { 0 })
}

pub fn to_ditch(turns: [Turn]) -> Volume {
  claim result.units == sent_to(turns, :ditch)

  turns.sum(turn => if turn.to is :ditch { turn.volume } else { 0 })
}

// What the day's spills leave for turns in the ditch, or none if it takes any amount.
pub fn ditch_room(day: Day, spills: [Turn]) -> Volume? {
  day.ditch_limit.map(limit => max(limit - to_ditch(spills), 0))
}

// The most that the field could hold at any moment, in whichever order the gates are opened.
pub fn Account.peak(self) -> Volume { @start + @rain + @spilled_in + @received }

spec fn is_before_turns(account: Account, start: Volume) -> Bool {
  account.start == start
    and account.water >= 0
    and account.received == 0
    and account.released == 0
    and account.evaporated == 0
    and account.seeped == 0
}

// Opens the day's accounts: the rain has fallen and spilled, and no gate has been opened.
pub fn after_rain(fields: [Field], day: Day, starts: [Volume]) -> DayPlan {
  require starts.size == fields.size, starts.all(start => start >= 0)
  require spill_downhill(fields)
  claim result.turns == [] and rules.accounts_for_each_field(fields, day, result)
  claim rules.conserves_water(result)
  claim every at, account in result.accounts { rules.spills_the_excess(fields[at], account) }
  claim every spill in result.spills { rules.takes_the_first_outlet(fields, spill) }
  claim every at, account in result.accounts { is_before_turns(account, starts[at]) }

  var accounts = List<Account>()
  for at, field in fields {
    invariant accounts.size == at

    rain = field.volume(day.rain)
    accounts.push(Account { start: starts[at], rain, water: starts[at] + rain })
  }

  var spills = List<Turn>()
  for at, field in fields {
    invariant accounts.size == fields.size
    invariant every other, account in accounts {
      is_before_turns(account, starts[other])
        and adds_up(account)
        and account.rain.units == volume_on(fields[other], day.rain)
        and account.spilled_in.units == sent_to(spills, :field(other))
        and account.spilled_out.units == sent_from(spills, :field(other))
    }

    invariant every other, account in accounts {
      if other < at {
        rules.spills_the_excess(fields[other], account)
      } else {
        account.spilled_out == 0
      }
    }

    invariant held(accounts) == without_movements(accounts) - sent_to(spills, :ditch)

    spill = accounts[at].water - field.capacity()
    if spill <= 0 { continue }
    spills.push(Turn { from: :field(at), to: field.spillway(), volume: spill })
    accounts[at].spilled_out += spill
    accounts[at].water -= spill
    if field.spillway() is :field(below) {
      accounts[below].spilled_in += spill
      accounts[below].water += spill
    }
  }

  DayPlan { spills, turns: [], accounts }
}

fn is_connected(fields: [Field], turn: Turn) -> Bool {
  match turn.from {
    :canal => turn.to is :field(to) and to < fields.size and fields[to].has_canal_gate
    :field(from) => from < fields.size and fields[from].outlets.has(turn.to)
  }
}

// Whether `now` is what `before` becomes by these turns, with room for all that they bring.
spec fn follows_from(now: [Account], before: [Account], fields: [Field], turns: [Turn]) -> Bool {
  now.size == before.size == fields.size
    and every at, account in now {
      account.start == before[at].start
        and account.rain == before[at].rain
        and account.spilled_in == before[at].spilled_in
        and account.spilled_out == before[at].spilled_out
        and account.evaporated == 0
        and account.seeped == 0
        and account.received.units == sent_to(turns, :field(at))
        and account.released.units == sent_from(turns, :field(at))
        and adds_up(account)
        and account.water >= 0
        and (account.received == 0
          or (account.start + account.rain + account.spilled_in + account.received).units
            <= volume_on(fields[at], fields[at].bund))
    }
    and without_movements(now) == without_movements(before)
    and held(now) == held(before) + sent_from(turns, :canal) - sent_to(turns, :ditch)
    and every turn in turns { turn.volume > 0 and rules.follows_a_connection(fields, turn) }
}

fn take_turns(
  edit accounts: List<Account>,
  fields: [Field],
  day: Day,
  spills: [Turn],
  turns: [Turn],
) {
  proved require follows_from(accounts, accounts, fields, [])
  claim if succeeds { follows_from(accounts, old accounts, fields, turns) }
  claim if succeeds { sent_from(turns, :canal) <= day.supply.units }
  claim if succeeds { rules.respects_limits(fields, day, spills, turns) }
  claim succeeds == rules.are_safe_in_order(fields, day, old accounts, spills, turns)

  room_in_ditch = ditch_room(day, spills)
  var unused: Volume = day.supply, drained: Volume = 0
  var passed = Map<(Source, Outlet), Volume>()
  for done, turn in turns {
    invariant follows_from(accounts, old accounts, fields, turns[..done])
    invariant 0 <= unused.units == day.supply.units - sent_from(turns[..done], :canal)
    invariant 0 <= drained.units == sent_to(turns[..done], :ditch)
    invariant every from: Source, to: Outlet {
      (passed.get((from, to)) else 0).units == sent_through(turns[..done], from, to)
    }

    invariant rules.respects_limits(fields, day, spills, turns[..done])
    invariant every at in 0..done {
      rules.is_safe_turn(fields, day, old accounts, spills, turns[..at], turns[at])
    }

    if turn.volume <= 0 { fail Refusal.no_water_moved }
    if not is_connected(fields, turn) { fail Refusal.not_connected }
    through_gate = (passed.get((turn.from, turn.to)) else 0) + turn.volume
    if day.gate_limit(gate_rate(fields, turn.from, turn.to)) is some(most) and through_gate > most {
      fail Refusal.over_gate
    }

    passed[(turn.from, turn.to)] = through_gate
    match turn.from {
      :canal => {
        if turn.volume > unused { fail Refusal.over_supply }
        unused -= turn.volume
      }
      :field(from) => {
        if turn.volume > accounts[from].water { fail Refusal.overdrawn }
        accounts[from].released += turn.volume
        accounts[from].water -= turn.volume
      }
    }

    if turn.to is :field(to) {
      if accounts[to].peak() + turn.volume > fields[to].capacity() { fail Refusal.over_bund }
      accounts[to].received += turn.volume
      accounts[to].water += turn.volume
    } else {
      drained += turn.volume
      if room_in_ditch is some(most) and drained > most { fail Refusal.over_ditch }
    }
  }
}

// A field can't lose more than it holds. If it runs dry, evaporation is counted first.
fn after_losses(account: Account, field: Field, day: Day) -> Account {
  evaporated = min(account.water, field.volume(day.evaporation))
  seeped = min(account.water - evaporated, field.volume(field.seepage))
  Account { ..account, evaporated, seeped, water: account.water - evaporated - seeped }
}

// Works out one day, taking the turns in the order given.
pub fn settle(fields: [Field], day: Day, starts: [Volume], turns: [Turn]) -> DayPlan {
  require starts.size == fields.size, starts.all(start => start >= 0)
  claim if succeeds {
    result.turns == turns and rules.is_sound(fields, day, result)
  }

  claim if succeeds {
    every at, account in result.accounts { account.start == starts[at] }
  }

  // It refuses no safe turn, so the tests can ask it which turns are safe.
  spec opened = after_rain(fields, day, starts)
  claim succeeds == rules.are_safe_in_order(fields, day, opened.accounts, opened.spills, turns)

  morning = after_rain(fields, day, starts)
  var accounts = morning.accounts
  take_turns(edit accounts, fields, day, morning.spills, turns)
  for at, field in fields {
    invariant accounts.size == fields.size

    accounts[at] = after_losses(accounts[at], field, day)
  }

  DayPlan { spills: morning.spills, turns, accounts }
}

// Works out every day of the forecast. `schedule` has the turns for each.
pub fn carry_out(scheme: Scheme, schedule: [List<Turn>]) -> List<DayPlan> {
  require schedule.size == scheme.days.size
  claim if succeeds {
    result.size == scheme.days.size and rules.is_sound_plan(scheme, result)
  }

  claim if succeeds {
    every today, day_plan in result { day_plan.turns == schedule[today] }
  }

  var plan = List<DayPlan>(), starts = scheme.fields.map(field => field.volume(field.start))
  for today, turns in schedule {
    invariant plan.size == today and rules.is_sound_plan(scheme, plan)
    invariant every at, start in starts {
      start >= 0 and start.units == rules.left_for(scheme, plan, today, at)
    }

    settled = settle(scheme.fields, scheme.days[today], starts, turns)
    starts = settled.accounts.map(account => account.water)
    plan.push(settled)
  }

  plan
}
