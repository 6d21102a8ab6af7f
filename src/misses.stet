// Finds the fields and days on which a plan misses its targets, and why.
import ./ledger { Account, DayPlan }
import ./scheme { Field, Scheme, Target, Volume }
import ./ways { BestWays, Way }

pub table Problem | words: Str {
  too_shallow     | "too shallow"
  too_deep        | "too deep"
  overtopped      | "overtopped"
}

pub table Cause | words: Str {
  no_route      | "the canal doesn't reach it"
  canal_used_up | "the canal has no more"
  bunds_too_low | "no more fits under the bunds"
  no_outlet     | "it has no outlet"
  no_room_below | "no safe room downstream"
  gates_used_up | "the gates pass no more"
  ditch_full    | "the ditch takes no more"
  rain          | "rain"
  spill         | "rain and a spill from above"
}

// By how much the field had this problem on the account's day. It's positive only if it did.
pub fn Problem.amount(self, account: Account, target: Target) -> Volume {
  match self {
    :too_shallow => target.low - account.water
    :too_deep => account.water - target.high
    :overtopped => account.spilled_out
  }
}

// For each field, whether canal water can get to it, through other fields if need be.
fn reached_by_canal(fields: [Field]) -> List<Bool> {
  var reached = fields.map(field => field.has_canal_gate)
  for at, field in fields {
    for outlet in field.outlets {
      if reached[at] and outlet is :field(below) { reached[below] = true }
    }
  }

  reached
}

table cause_of_shortage(way: Way, is_reached: Bool, has_room: Bool, has_supply: Bool) -> Cause {
  :blocked_by_gates | _     | _    | _     => :gates_used_up
  _                 | false | _    | _     => :no_route
  _                 | true  | true | false => :canal_used_up
  _                 | _     | _    | _     => :bunds_too_low
}

table cause_of_depth(way: Way, has_outlet: Bool) -> Cause {
  :blocked_by_gates | _     => :gates_used_up
  :blocked_by_ditch | _     => :ditch_full
  _                 | false => :no_outlet
  _                 | true  => :no_room_below
}

// Days in a row on which a field has the same problem for the same cause. The field and the
// days are positions in the scheme's lists.
pub data Spell {
  field: Size,
  first_day: Size,
  last_day: Size,
  problem: Problem,
  cause: Cause,
  worst: Volume,
} where first_day <= last_day

spec fn names(spells: [Spell], field: Int, day: Int, problem: Problem) -> Bool {
  any spell in spells {
    spell.field == field and spell.problem == problem and spell.first_day <= day <= spell.last_day
  }
}

spec fn is_missed(scheme: Scheme, plan: [DayPlan], field: Int, day: Int, problem: Problem) -> Bool {
  if not (0 <= day < min(plan.size, scheme.days.size)) { return false }
  if not (0 <= field < min(plan[day].accounts.size, scheme.fields.size)) { return false }
  account = plan[day].accounts[field]
  target = scheme.fields[field].target_on(scheme.days[day].date, scheme.stages)
  match problem {
    :too_shallow => account.water < target.low
    :too_deep => account.water > target.high
    :overtopped => account.spilled_out > 0
  }
}

spec fn missed_by(scheme: Scheme, plan: [DayPlan], field: Int, day: Int, problem: Problem) -> Int {
  if not is_missed(scheme, plan, field, day, problem) { return 0 }
  account = plan[day].accounts[field]
  target = scheme.fields[field].target_on(scheme.days[day].date, scheme.stages)
  match problem {
    :too_shallow => target.low.units - account.water.units
    :too_deep => account.water.units - target.high.units
    :overtopped => account.spilled_out.units
  }
}

// The spell's `worst` is the largest miss of any of its days.
spec fn is_measured(spell: Spell, scheme: Scheme, plan: [DayPlan]) -> Bool {
  (every day in spell.first_day..=spell.last_day {
    missed_by(scheme, plan, spell.field, day, spell.problem) <= spell.worst.units
  })
    and any day in spell.first_day..=spell.last_day {
      missed_by(scheme, plan, spell.field, day, spell.problem) == spell.worst.units
    }
}

// Adds a spell of one day, or lengthens the last one if this carries on from it.
fn add_day(edit spells: List<Spell>, next: Spell) {
  proved require next.first_day == next.last_day
  claim every f: Int, d: Int, p: Problem {
    names(spells, f, d, p)
      == (names(old spells, f, d, p)
        or (f == next.field and d == next.first_day and p == next.problem))
  }

  if edit spells.last() is some(last)
      and (last.field, last.problem, last.cause) == (next.field, next.problem, next.cause)
      and last.last_day + 1 == next.first_day {
    last.last_day = next.last_day
    last.worst = max(last.worst, next.worst)
  } else {
    spells.push(next)
  }
}

// What the causes depend on: for each field whether the canal reaches it, and for each day whether
// the canal has water left, and the fields' ways.
data Conditions { is_reached: List<Bool>, has_supply: List<Bool>, ways: List<BestWays> }

fn Conditions.cause(
  self,
  problem: Problem,
  day: Size,
  at: Size,
  field: Field,
  account: Account,
) -> Cause {
  has_room = account.peak() < field.capacity()
  match problem {
    :too_shallow =>
      cause_of_shortage(@ways[day].to_fill[at], @is_reached[at], has_room, @has_supply[day])
    :too_deep => cause_of_depth(@ways[day].to_drain[at], not field.outlets.is_empty())
    :overtopped => if account.spilled_in > 0 { :spill } else { :rain }
  }
}

fn add_spells(
  edit spells: List<Spell>,
  scheme: Scheme,
  plan: [DayPlan],
  conditions: Conditions,
  at: Size,
  problem: Problem,
) {
  claim every f: Int, d: Int, p: Problem {
    names(spells, f, d, p)
      == (names(old spells, f, d, p)
        or (f == at and p == problem and is_missed(scheme, plan, f, d, p)))
  }

  proved require every spell in spells { is_measured(spell, scheme, plan) }
  claim every spell in spells { is_measured(spell, scheme, plan) }

  field = scheme.fields[at]
  for day, day_plan in plan {
    // Each spell so far has the amount of its worst day.
    invariant every spell in spells { is_measured(spell, scheme, plan) }

    account = day_plan.accounts[at]
    worst = problem.amount(account, field.target_on(scheme.days[day].date, scheme.stages))
    if worst <= 0 { continue }
    cause = conditions.cause(problem, day, at, field, account)
    add_day(edit spells, Spell { field: at, first_day: day, last_day: day, problem, cause, worst })
  }
}

// All that the plan misses and nothing else, by field and then by day.
pub fn spells(scheme: Scheme, plan: [DayPlan]) -> List<Spell> {
  claim every field: Int, day: Int, problem: Problem {
    names(result, field, day, problem) == is_missed(scheme, plan, field, day, problem)
  }

  claim every spell in result { is_measured(spell, scheme, plan) }

  has_supply =
    List.filled_by(plan.size, day => ledger.from_canal(plan[day].turns) < scheme.days[day].supply)
  conditions = Conditions {
    is_reached: reached_by_canal(scheme.fields),
    has_supply,
    ways: List.filled_by(plan.size, day => ways.best_on(scheme, scheme.days[day], plan[day])),
  }

  var found = List<Spell>()
  for at in 0..scheme.fields.size {
    invariant every f: Int, d: Int, p: Problem {
      names(found, f, d, p) == (f < at and is_missed(scheme, plan, f, d, p))
    }

    add_spells(edit found, scheme, plan, conditions, at, :too_shallow)
    add_spells(edit found, scheme, plan, conditions, at, :too_deep)
    add_spells(edit found, scheme, plan, conditions, at, :overtopped)
  }

  found.sorted_by(spell => (spell.field, spell.first_day))
}
