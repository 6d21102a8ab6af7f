// Plans a scheme for the tests, as the command does.
import ./ledger { DayPlan }
import ./planner
import ./scheme { Scheme }

// It fails if the ledger refuses one of the planner's turns.
pub fn plan_for(scheme: Scheme) -> List<DayPlan> {
  ledger.carry_out(scheme, planner.schedule(scheme))
}
