// Plans a scheme for the tests, as the command does, and picks out parts of the plan.
import ./ledger { DayPlan }
import ./misses
import ./planner
import ./scheme { Scheme, Volume }

// It fails if the ledger refuses one of the planner's turns.
pub fn plan_for(scheme: Scheme) -> List<DayPlan> {
  ledger.carry_out(scheme, planner.schedule(scheme))
}

// The volume in each field at the end of each day. It's also the depth, for an ordinary `paddy`.
pub fn outcome(scheme: Scheme) -> List<List<Volume>> {
  plan_for(scheme).map(day => day.accounts.map(account => account.water))
}

pub fn turn_volumes(scheme: Scheme) -> List<List<Volume>> {
  planner.schedule(scheme).map(turns => turns.map(turn => turn.volume))
}

pub fn spills_by_field(scheme: Scheme) -> List<List<Volume>> {
  plan_for(scheme).map(day => day.accounts.map(account => account.spilled_out))
}

// Each day's total.
pub fn spills(scheme: Scheme) -> List<Volume> { spills_by_field(scheme).map(day => day.sum()) }

pub fn meets_every_target(scheme: Scheme) -> Bool {
  misses.spells(scheme, plan_for(scheme)).is_empty()
}
