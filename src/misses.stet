// Finds the fields and days on which a plan misses its targets, and why.
import ./ledger { Account, DayPlan }
import ./scheme { Field, Scheme, Target, Volume }

pub table Problem | words: Str {
  too_shallow     | "too shallow"
  too_deep        | "too deep"
  overtopped      | "overtopped"
}

pub table Cause | words: Str {
  no_route      | "the canal doesn't reach it"
  canal_used_up | "the canal has no more"
  bunds_too_low | "no more fits under the bunds"
  no_outlet     | "it has no outlet"
  no_room_below | "no safe room downstream"
  rain          | "rain"
  spill         | "rain and a spill from above"
}

// By how much the field had this problem on the account's day. It's positive only if it did.
pub fn Problem.amount(self, account: Account, target: Target) -> Volume {
  match self {
    :too_shallow => target.low - account.water
    :too_deep => account.water - target.high
    :overtopped => account.spilled_out
  }
}

// `field` and `day` are positions in the scheme's lists.
pub data Miss { field: Size, day: Size, problem: Problem, amount: Volume }

// The misses of one field, in order of day.
pub fn of_field(scheme: Scheme, plan: [DayPlan], field: Size, problem: Problem) -> List<Miss> {
  var misses = List<Miss>()
  for day, day_plan in plan {
    target = scheme.fields[field].target_on(scheme.days[day].date, scheme.stages)
    amount = problem.amount(day_plan.accounts[field], target)
    if amount > 0 { misses.push(Miss { field, day, problem, amount }) }
  }

  misses
}

// For each field, whether canal water can get to it, through other fields if need be.
fn reached_by_canal(fields: [Field]) -> List<Bool> {
  var reached = fields.map(field => field.has_canal_gate)
  for at, field in fields {
    for outlet in field.outlets {
      if reached[at] and outlet is :field(below) { reached[below] = true }
    }
  }

  reached
}

table cause_of_shortage(is_reached: Bool, has_room: Bool, has_supply: Bool) -> Cause {
  false | _    | _     => :no_route
  true  | true | false => :canal_used_up
  _     | _    | _     => :bunds_too_low
}

// Days in a row on which a field has the same problem for the same cause.
pub data Spell {
  field: Size,
  first_day: Size,
  last_day: Size,
  problem: Problem,
  cause: Cause,
  worst: Volume,
}

fn add_to_spells(edit spells: List<Spell>, miss: Miss, cause: Cause) {
  Miss { field, day, problem, amount } = miss
  if edit spells.last() is some(spell)
      and (spell.field, spell.problem, spell.cause, spell.last_day + 1)
        == (field, problem, cause, day) {
    spell.last_day = day
    spell.worst = max(spell.worst, amount)
  } else {
    spells.push(Spell { field, first_day: day, last_day: day, problem, cause, worst: amount })
  }
}

// All that the plan misses, by field and then by day.
pub fn spells(scheme: Scheme, plan: [DayPlan]) -> List<Spell> {
  is_reached = reached_by_canal(scheme.fields)
  has_supply =
    List.filled_by(plan.size, day => ledger.from_canal(plan[day].turns) < scheme.days[day].supply)

  var found = List<Spell>()
  for at, field in scheme.fields {
    for problem in Problem.all {
      for miss in of_field(scheme, plan, at, problem) {
        account = plan[miss.day].accounts[at]
        has_room = account.peak() < field.capacity()
        cause: Cause = match problem {
          :too_shallow => cause_of_shortage(is_reached[at], has_room, has_supply[miss.day])
          :too_deep => if field.outlets.is_empty() { :no_outlet } else { :no_room_below }
          :overtopped => if account.spilled_in > 0 { :spill } else { :rain }
        }

        add_to_spells(edit found, miss, cause)
      }
    }
  }

  found.sorted_by(spell => (spell.field, spell.first_day))
}
