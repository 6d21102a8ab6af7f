// The water accounts. This module alone decides what a day does to the fields, and it refuses any
// turn that's unsafe or impossible, whoever proposed it.
//
// A day goes in this order: rain falls, what's over a bund spills, the turns are taken, and then
// evaporation and seepage take their share.
import ./scheme { Day, Field, Outlet, Scheme, Source, Volume }

pub data Turn { from: Source, to: Outlet, volume: Volume }

// One field's day.
pub data Account {
  start: Volume,
  rain: Volume,
  spilled_in: Volume = 0,
  spilled_out: Volume = 0,
  received: Volume = 0,
  released: Volume = 0,
  evaporated: Volume = 0,
  seeped: Volume = 0,
  water: Volume,  // what's there now, which is the closing balance once the day is settled
}

// A spill moves water as a turn does, but it's the rain's doing.
pub data DayPlan { spills: List<Turn>, turns: List<Turn>, accounts: List<Account> }

pub type Refusal = no_water_moved | not_connected | over_supply | overdrawn | over_bund

pub fn from_canal(turns: [Turn]) -> Volume {
  turns.sum(turn => if turn.from is :canal { turn.volume } else { 0 })
}

pub fn to_ditch(turns: [Turn]) -> Volume {
  turns.sum(turn => if turn.to is :ditch { turn.volume } else { 0 })
}

// The most that the field could hold at any moment, in whichever order the gates are opened.
pub fn Account.peak(self) -> Volume { @start + @rain + @spilled_in + @received }

// Opens the day's accounts: the rain has fallen and spilled, and no gate has been opened.
pub fn after_rain(fields: [Field], day: Day, starts: [Volume]) -> DayPlan {
  var accounts = List<Account>()
  for at, field in fields {
    rain = field.volume(day.rain)
    accounts.push(Account { start: starts[at], rain, water: starts[at] + rain })
  }

  var spills = List<Turn>()
  for at, field in fields {
    spill = accounts[at].water - field.capacity()
    if spill <= 0 { continue }
    spills.push(Turn { from: :field(at), to: field.spillway(), volume: spill })
    accounts[at].spilled_out += spill
    accounts[at].water -= spill
    if field.spillway() is :field(below) {
      accounts[below].spilled_in += spill
      accounts[below].water += spill
    }
  }

  DayPlan { spills, turns: [], accounts }
}

fn is_connected(fields: [Field], turn: Turn) -> Bool {
  match turn.from {
    :canal => turn.to is :field(to) and to < fields.size and fields[to].has_canal_gate
    :field(from) => from < fields.size and fields[from].outlets.has(turn.to)
  }
}

fn take_turns(edit accounts: List<Account>, fields: [Field], supply: Volume, turns: [Turn]) {
  var unused = supply
  for turn in turns {
    if turn.volume <= 0 { fail Refusal.no_water_moved }
    if not is_connected(fields, turn) { fail Refusal.not_connected }
    match turn.from {
      :canal => {
        if turn.volume > unused { fail Refusal.over_supply }
        unused -= turn.volume
      }
      :field(from) => {
        if turn.volume > accounts[from].water { fail Refusal.overdrawn }
        accounts[from].released += turn.volume
        accounts[from].water -= turn.volume
      }
    }

    if turn.to is :field(to) {
      if accounts[to].peak() + turn.volume > fields[to].capacity() { fail Refusal.over_bund }
      accounts[to].received += turn.volume
      accounts[to].water += turn.volume
    }
  }
}

// A field can't lose more than it holds. If it runs dry, evaporation is counted first.
fn after_losses(account: Account, field: Field, day: Day) -> Account {
  evaporated = min(account.water, field.volume(day.evaporation))
  seeped = min(account.water - evaporated, field.volume(field.seepage))
  Account { ..account, evaporated, seeped, water: account.water - evaporated - seeped }
}

// Works out one day, taking the turns in the order given.
pub fn settle(fields: [Field], day: Day, starts: [Volume], turns: [Turn]) -> DayPlan {
  morning = after_rain(fields, day, starts)
  var accounts = morning.accounts
  take_turns(edit accounts, fields, day.supply, turns)
  for at, field in fields { accounts[at] = after_losses(accounts[at], field, day) }
  DayPlan { spills: morning.spills, turns, accounts }
}

// Works out every day of the forecast. `schedule` has the turns for each.
pub fn carry_out(scheme: Scheme, schedule: [List<Turn>]) -> List<DayPlan> {
  require schedule.size == scheme.days.size

  var plan = List<DayPlan>(), starts = scheme.fields.map(field => field.volume(field.start))
  for today, turns in schedule {
    settled = settle(scheme.fields, scheme.days[today], starts, turns)
    starts = settled.accounts.map(account => account.water)
    plan.push(settled)
  }

  plan
}
